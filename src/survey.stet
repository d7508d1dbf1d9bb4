// Checks each database call that was found against the layout.
import ./finder { Call, Site }
import ./layout { Layout }
import ./placeholders { Verdict }
import ./resolver
import ./usage { Usage }

// What's known of one call, over all the variants of its SQL.
pub data Query { site: Site, usage: Usage, verdicts: List<Verdict> }

pub fn Query.has_problem(self) -> Bool {
  @usage.unchecked is not none
    or not @usage.ambiguities.is_empty()
    or @verdicts.any(verdict => verdict.is_mismatch())
}

pub fn examine_all(calls: [Call], layout: Layout) -> List<Query> {
  calls.map(call => examine(call, layout))
}

fn examine(call: Call, layout: Layout) -> Query {
  var usage = Usage { unchecked: call.unchecked }, verdicts = List<Verdict>()
  for variant in call.variants {
    usage = resolver.resolve(variant.sql, layout, usage)

    // SQL that can't be split into tokens has just been marked as unchecked.
    found = placeholders.find(variant.sql) catch _ { continue }
    verdicts.push_unique(placeholders.check(found, variant.arguments))
  }

  Query { site: call.site, usage, verdicts }
}
