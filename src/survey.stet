// Checks each database call that was found against the layout.
import ./finder { Call, Site, Variant }
import ./gaps { Filled }
import ./layout { Layout }
import ./pasted_names
import ./parser
import ./placeholders { Arguments, Verdict }
import ./resolver
import ./tokens
import ./usage { Usage, Use }

// What's known of one call, over all the variants of its SQL.
pub data Query {
  site: Site,
  usage: Usage,
  verdicts: List<Verdict>,
  pasted: List<Text>,  // the values that were taken on trust
}

pub fn Query.has_problem(self) -> Bool {
  @usage.unchecked is not none
    or not @usage.ambiguities.is_empty()
    or not @pasted.is_empty()
    or @verdicts.any(verdict => verdict.is_mismatch())
}

pub fn examine_all(calls: [Call], layout: Layout) -> List<Query> {
  // No call is dropped, and one that couldn't be reconstructed or parsed comes out as unchecked.
  claim result.size == calls.size
  claim every at, call in calls { result[at].site == call.site }
  claim every at, call in calls {
    if call.unchecked is not none { result[at].usage.unchecked is not none }
  }

  claim every at, call in calls {
    every variant in call.variants {
      if parser.parse(variant.sql.fill().sql) fails { result[at].usage.unchecked is not none }
    }
  }

  // Each query is what `examine` makes of its call, so that function's claims hold of it.
  claim every at, call in calls { result[at] == examine(call, layout) }

  calls.map(call => examine(call, layout))
}

pub fn examine(call: Call, layout: Layout) -> Query {
  claim result.site == call.site
  claim if call.unchecked is not none { result.usage.unchecked is not none }
  claim every variant in call.variants {
    if parser.parse(variant.sql.fill().sql) fails { result.usage.unchecked is not none }
  }

  // A call does all that any of its variants does.
  claim every variant in call.variants {
    result.usage.includes(examine_variant(variant, layout).usage)
  }

  // It does nothing else, and isn't unchecked without a reason.
  claim every use in result.usage.uses {
    any variant in call.variants { examine_variant(variant, layout).usage.uses.has(use) }
  }

  claim every table in result.usage.tables {
    any variant in call.variants { examine_variant(variant, layout).usage.tables.has(table) }
  }

  claim every ambiguity in result.usage.ambiguities {
    any variant in call.variants {
      examine_variant(variant, layout).usage.ambiguities.has(ambiguity)
    }
  }

  claim if result.usage.unchecked is not none and call.unchecked is none {
    any variant in call.variants { examine_variant(variant, layout).usage.unchecked is not none }
  }

  // Each variant is judged by its own arguments. If it can't be, the call is unchecked.
  claim every variant in call.variants {
    if examine_variant(variant, layout).verdict is some(verdict) {
      result.verdicts.has(verdict)
    } else {
      result.usage.unchecked is not none
    }
  }

  claim every verdict in result.verdicts {
    any variant in call.variants { examine_variant(variant, layout).verdict == verdict }
  }

  // A gap that isn't a value leaves the call unchecked, whatever its other variants are.
  claim every variant in call.variants {
    if variant.sql.fill().blamed is not none { result.usage.unchecked is not none }
  }

  // It has just the pasted values that its variants have.
  claim every variant in call.variants {
    every name in examine_variant(variant, layout).filled.pasted { result.pasted.has(name) }
  }

  claim every name in result.pasted {
    any variant in call.variants { examine_variant(variant, layout).filled.pasted.has(name) }
  }

  // Whatever is taken for a value, a gap that could carry SQL is never passed in silence.
  claim every variant in call.variants {
    every gap in variant.sql.gaps {
      if gap.content is :anything {
        result.usage.unchecked is not none or result.pasted.has(gap.name)
      }
    }
  }

  // A call whose gap hides the application's own SQL is unchecked, wherever that gap is.
  claim every variant in call.variants {
    every gap in variant.sql.gaps {
      if gap.content is :own_sql { result.usage.unchecked is not none }
    }
  }

  findings = call.variants.map(variant => examine_variant(variant, layout))

  // A gap is blamed before whatever is wrong with the variants that could be reconstructed.
  partial = findings.first_where(finding => finding.filled.blamed is not none)
  var usage = Usage { unchecked: call.unchecked else partial?.usage.unchecked }
  var verdicts = List<Verdict>()
  for finding in findings {
    usage.absorb(finding.usage)
    if finding.verdict is some(verdict) { verdicts.push_unique(verdict) }
  }

  pasted = pasted_names.merge(findings.map(finding => finding.filled.pasted))
  Query { site: call.site, usage, verdicts, pasted }
}

// What's known of one variant.
data Finding { filled: Filled, usage: Usage, verdict: Verdict? }

fn examine_variant(variant: Variant, layout: Layout) -> Finding {
  claim result.filled == variant.sql.fill()
  claim result.usage == usage_of(result.filled, layout)
  claim result.verdict == judge(result.filled, variant.rows)
  claim if result.verdict is none or parser.parse(result.filled.sql) fails {
    result.usage.unchecked is not none
  }

  filled = variant.sql.fill()
  Finding { filled, usage: usage_of(filled, layout), verdict: judge(filled, variant.rows) }
}

fn usage_of(filled: Filled, layout: Layout) -> Usage {
  spec plain = resolver.resolve(filled.sql, layout)

  // SQL whose gaps are all values is treated like any other.
  claim if filled.blamed is none { result == plain }
  claim if tokens.split(filled.sql) fails { result.unchecked is not none }

  // With any other gap it's unchecked. It keeps what was found, but no use is certain.
  claim result.tables == plain.tables and result.ambiguities == plain.ambiguities
  claim if filled.blamed is not none {
    result.unchecked is not none
      and (every use in plain.uses { result.may_use(use.column, use.access) })
      and every use in result.uses { not use.is_certain and plain.may_use(use.column, use.access) }
  }

  found = resolver.resolve(filled.sql, layout)
  name = filled.blamed else return found
  Usage {
    ..found,
    uses: found.uses.map(use => Use { ..use, is_certain: false }),
    unchecked: "can't be reconstructed: it depends on `{name}`",
  }
}

fn judge(filled: Filled, rows: [Arguments]) -> Verdict? {
  // Unless there's a list of placeholders, values make no difference to the verdict.
  claim if filled.blamed is none and not filled.has_list {
    if placeholders.check_rows(filled.sql, rows) returns verdict {
      result == verdict
    } else {
      result is none
    }
  }

  claim if result is none and filled.blamed is none { tokens.split(filled.sql) fails }

  // Arguments are never passed as correct, or said to be miscounted, for placeholders we can't see.
  claim if filled.blamed is not none { result is none }
  claim if filled.has_list { result is none | some(:uncounted | :mixed_styles) }

  // Two styles are a mismatch, even if one of them is a list's.
  claim if result is some(verdict)
      and not rows.is_empty()
      and tokens.split(filled.sql) returns found {
    if placeholders.is_written_in_two_styles(found) { verdict is :mixed_styles }
  }

  if filled.blamed is not none { return none }

  // SQL that can't be split into tokens is unchecked.
  if filled.has_list {
    return placeholders.check_rows(filled.sql, [:unknown]) catch _ { none }
  }

  placeholders.check_rows(filled.sql, rows) catch _ { none }
}
