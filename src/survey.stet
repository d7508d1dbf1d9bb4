// Checks each database call that was found against the layout.
import ./finder { Call, Site }
import ./layout { Layout }
import ./parser
import ./placeholders { Verdict }
import ./resolver
import ./usage { Usage }

// What's known of one call, over all the variants of its SQL.
pub data Query { site: Site, usage: Usage, verdicts: List<Verdict> }

pub fn Query.has_problem(self) -> Bool {
  @usage.unchecked is not none
    or not @usage.ambiguities.is_empty()
    or @verdicts.any(verdict => verdict.is_mismatch())
}

pub fn examine_all(calls: [Call], layout: Layout) -> List<Query> {
  // No call is dropped, and one that couldn't be reconstructed or parsed comes out as unchecked.
  claim result.size == calls.size
  claim every at, call in calls { result[at].site == call.site }
  claim every at, call in calls {
    if call.unchecked is not none { result[at].usage.unchecked is not none }
  }

  claim every at, call in calls {
    every variant in call.variants {
      if parser.parse(variant.sql) fails { result[at].usage.unchecked is not none }
    }
  }

  // Each query is what `examine` makes of its call, so that function's claims hold of it.
  claim every at, call in calls { result[at] == examine(call, layout) }

  calls.map(call => examine(call, layout))
}

pub fn examine(call: Call, layout: Layout) -> Query {
  claim result.site == call.site
  claim if call.unchecked is not none { result.usage.unchecked is not none }
  claim every variant in call.variants {
    if parser.parse(variant.sql) fails { result.usage.unchecked is not none }
  }

  // A call does all that any of its variants does.
  claim every variant in call.variants {
    result.usage.includes(resolver.resolve(variant.sql, layout))
  }

  // It does nothing else, and isn't unchecked without a reason.
  claim every use in result.usage.uses {
    any variant in call.variants { resolver.resolve(variant.sql, layout).uses.has(use) }
  }

  claim every table in result.usage.tables {
    any variant in call.variants { resolver.resolve(variant.sql, layout).tables.has(table) }
  }

  claim every ambiguity in result.usage.ambiguities {
    any variant in call.variants {
      resolver.resolve(variant.sql, layout).ambiguities.has(ambiguity)
    }
  }

  claim if result.usage.unchecked is not none and call.unchecked is none {
    any variant in call.variants { resolver.resolve(variant.sql, layout).unchecked is not none }
  }

  // Each variant is judged by its own arguments. If it can't be, the call is unchecked.
  claim every variant in call.variants {
    if placeholders.check_rows(variant.sql, variant.rows) returns verdict {
      result.verdicts.has(verdict)
    } else {
      result.usage.unchecked is not none
    }
  }

  claim every verdict in result.verdicts {
    any variant in call.variants {
      placeholders.check_rows(variant.sql, variant.rows) returns found and found == verdict
    }
  }

  var usage = Usage { unchecked: call.unchecked }, verdicts = List<Verdict>()
  for variant in call.variants {
    usage.absorb(resolver.resolve(variant.sql, layout))

    // SQL that can't be split into tokens has just been marked as unchecked.
    verdict = placeholders.check_rows(variant.sql, variant.rows) catch _ { continue }
    verdicts.push_unique(verdict)
  }

  Query { site: call.site, usage, verdicts }
}
