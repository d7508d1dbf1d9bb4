// The text that each command prints.
import printf
import ./impact { Impact, Target }
import ./layout { Column, Layout }
import ./placeholders { Verdict }
import ./survey { Query }
import ./usage { Access, Ambiguity, Use }

pub fn column_map(layout: Layout, queries: [Query]) -> Text {
  claim every column in layout.columns() {
    result.contains(column_section(column, users_by_column(queries)))
  }

  claim lists_ambiguities(result, queries) and lists_unchecked(result, queries)

  users = users_by_column(queries)
  columns = layout.columns().map(column => column_section(column, users))
  paragraphs([columns.join(""), ambiguous_section(queries), unchecked_section(queries)])
}

fn column_section(column: Column, users: Map<Column, List<Text>>) -> Text {
  claim if users.get(column) is some(lines) { result == section("{column}", lines) }

  if users.get(column) is some(lines) {
    section("{column}", lines)
  } else {
    section("{column}", ["no known use"])
  }
}

fn users_by_column(queries: [Query]) -> Map<Column, List<Text>> {
  // Each use is under its column, unless the query has the same one for certain.
  claim every query in queries {
    every use in query.usage.uses {
      if use.is_certain or not query.usage.uses.has(Use { ..use, is_certain: true }) {
        result.get(use.column) is some(lines) and lines.has(use_line(query, use))
      }
    }
  }

  var users = Map<Column, List<Text>>()
  for query in queries {
    for use in query.usage.uses {
      if query.usage.is_redundant(use) { continue }
      users.get_or_insert(use.column, []).push(use_line(query, use))
    }
  }

  users
}

fn use_line(query: Query, use: Use) -> Text {
  claim result.ends_with(" {query.site}")

  "{verb(use.access, use.is_certain).pad_end(9)} {query.site}"
}

pub fn impact_list(targets: [Target], queries: [Query]) -> Text {
  // It lists just the queries that `impact.of` chose, each under the right heading.
  claim if impact.of(targets, queries) returns found {
    result
      == impact_summary(targets, found)
        + after_gap(section("Affected", affected_lines(found.affected, targets)))
        + after_gap(section("Ambiguous names", ambiguous_lines(found.affected)))
        + after_gap(section("Unchecked", unchecked_lines(found.unchecked)))
  }

  // Whatever `impact.of` does, nobody is told that a change is safe for a query that it could
  // break.
  claim every query in queries {
    if query.usage.uses.any(
      use => targets.has(:column(use.column)) or targets.has(:table(use.column.table))
    ) {
      result.contains(entry(affected_line(query, targets)))
    }
  }

  claim lists_unchecked(result, queries)

  found = impact.of(targets, queries)
  paragraphs([
    impact_summary(targets, found),
    section("Affected", affected_lines(found.affected, targets)),
    ambiguous_section(found.affected),
    unchecked_section(found.unchecked),
  ])
}

fn impact_summary(targets: [Target], found: Impact) -> Text {
  functions = Set.of(found.affected.map(query => (query.site.file, query.site.function)))
  names = targets.map(target => "{target}").join(", ")
  summary = "Changing {names} affects {functions.size.with_noun("function", "functions")}, "
    + "with {found.unchecked.size.with_noun("query", "queries")} unchecked."

  "{printf.replace_control_chars(summary)}\n"
}

fn affected_lines(queries: [Query], targets: [Target]) -> List<Text> {
  claim result.size == queries.size
  claim every at, query in queries { result[at] == affected_line(query, targets) }

  queries.map(query => affected_line(query, targets))
}

fn affected_line(query: Query, targets: [Target]) -> Text {
  claim result.starts_with(about(query, ""))

  about(query, effects(query, targets))
}

// What a query does to the targets, such as "reads parcelas.id, writes parcelas.area".
fn effects(query: Query, targets: [Target]) -> Text {
  var phrases = List<Text>()
  for target in targets {
    uses = query.usage.uses.filter(
      use => target.covers(use.column) and not query.usage.is_redundant(use)
    )
    for use in uses {
      phrases.push_unique("{verb(use.access, use.is_certain)} {use.column}")
    }

    if uses.is_empty() and target is :table(table) and query.usage.tables.has(table) {
      phrases.push_unique("uses {table}")
    }
  }

  phrases.join(", ")
}

pub fn problem_list(queries: [Query]) -> Text {
  // Arguments that aren't known to fit are never passed over in silence.
  claim every query in queries {
    every verdict in query.verdicts {
      match verdict {
        :fits => true
        :uncounted => result.contains(entry("{query.site}"))
        else => result.contains(entry(mismatch_line(query, verdict)))
      }
    }
  }

  claim lists_ambiguities(result, queries) and lists_unchecked(result, queries)
  claim lists_pasted(result, queries)

  problems = queries.count(query => query.has_problem())
  paragraphs([
    "Found {queries.size.with_noun("query", "queries")}, {problems.with_commas()} with problems.\n",
    mismatch_section(queries),
    uncounted_section(queries),
    pasted_section(queries),
    ambiguous_section(queries),
    unchecked_section(queries),
  ])
}

fn mismatch_section(queries: [Query]) -> Text {
  claim every query in queries {
    every verdict in query.verdicts {
      if verdict.is_mismatch() { result.contains(entry(mismatch_line(query, verdict))) }
    }
  }

  section("Placeholders that don't match", mismatch_lines(queries))
}

fn mismatch_lines(queries: [Query]) -> List<Text> {
  claim every query in queries {
    every verdict in query.verdicts {
      if verdict.is_mismatch() { result.has(mismatch_line(query, verdict)) }
    }
  }

  var lines = List<Text>()
  for query in queries {
    for verdict in query.verdicts {
      if verdict.is_mismatch() { lines.push(mismatch_line(query, verdict)) }
    }
  }

  lines
}

fn mismatch_line(query: Query, verdict: Verdict) -> Text {
  claim result.starts_with(about(query, ""))

  about(query, "{verdict}")
}

fn uncounted_section(queries: [Query]) -> Text {
  claim every query in queries {
    if query.verdicts.has(:uncounted) { result.contains(entry("{query.site}")) }
  }

  uncounted = queries.filter(query => query.verdicts.has(:uncounted))
  section("Arguments that can't be counted", uncounted.map(query => "{query.site}"))
}

spec fn lists_pasted(text: [u8], queries: [Query]) -> Bool {
  every query in queries {
    if not query.pasted.is_empty() { text.contains(entry(pasted_line(query))) }
  }
}

fn pasted_section(queries: [Query]) -> Text {
  claim lists_pasted(result, queries)

  trusting = queries.filter(query => not query.pasted.is_empty())
  section("Values pasted into SQL", trusting.map(query => pasted_line(query)))
}

fn pasted_line(query: Query) -> Text {
  claim result.starts_with(about(query, ""))
  claim every name in query.pasted { result.contains(as_code(name)) }

  about(query, query.pasted.map(name => as_code(name)).join(", "))
}

fn as_code(name: Str) -> Text { "`{name}`" }

table verb(access: Access, is_certain: Bool) -> Str {
  :reads  | true  => "reads"
  :reads  | false => "may read"
  :writes | true  => "writes"
  :writes | false => "may write"
}

spec fn lists_ambiguities(text: [u8], queries: [Query]) -> Bool {
  every query in queries {
    every ambiguity in query.usage.ambiguities {
      text.contains(entry(ambiguous_line(query, ambiguity)))
    }
  }
}

fn ambiguous_section(queries: [Query]) -> Text {
  claim lists_ambiguities(result, queries)

  section("Ambiguous names", ambiguous_lines(queries))
}

fn ambiguous_lines(queries: [Query]) -> List<Text> {
  claim every query in queries {
    every ambiguity in query.usage.ambiguities { result.has(ambiguous_line(query, ambiguity)) }
  }

  var lines = List<Text>()
  for query in queries {
    for ambiguity in query.usage.ambiguities { lines.push(ambiguous_line(query, ambiguity)) }
  }

  lines
}

fn ambiguous_line(query: Query, ambiguity: Ambiguity) -> Text {
  claim result.starts_with(about(query, "{ambiguity.name} may be "))
  claim every field in ambiguity.candidates { result.contains("{field}") }

  candidates = ambiguity.candidates.map(field => "{field}").join(" or ")
  about(query, "{ambiguity.name} may be {candidates}")
}

spec fn lists_unchecked(text: [u8], queries: [Query]) -> Bool {
  every query in queries {
    if query.usage.unchecked is some(reason) { text.contains(entry(about(query, reason))) }
  }
}

fn unchecked_section(queries: [Query]) -> Text {
  claim lists_unchecked(result, queries)

  section("Unchecked", unchecked_lines(queries))
}

fn unchecked_lines(queries: [Query]) -> List<Text> {
  claim every query in queries {
    if query.usage.unchecked is some(reason) { result.has(about(query, reason)) }
  }

  claim result.size == queries.count(query => query.usage.unchecked is not none)

  queries.filter_map(query => about(query, try query.usage.unchecked))
}

fn about(query: Query, remark: Str) -> Text {
  claim result == "{query.site.file}:{query.site.line} {query.site.function}: {remark}"

  "{query.site}: {remark}"
}

// A line of a section. Names come from the input, so they're made safe to print.
fn entry(line: Str) -> Text {
  claim result == "  {line}\n" or line.chars.remaining().any(char => char.is_unsafe_to_print())

  "  {printf.replace_control_chars(line)}\n"
}

// A section with no lines is left out.
fn section(title: Str, lines: [Text]) -> Text {
  claim result
    == if lines.is_empty() {
      ""
    } else {
      printf.replace_control_chars(title) + "\n" + lines.flat_map(line => entry(line).bytes)
    }

  claim every line in lines { result.contains(entry(line)) }

  if lines.is_empty() { return "" }
  var text = "{printf.replace_control_chars(title)}\n"
  for line in lines { text.add(entry(line)) }
  text
}

spec fn after_gap(section: [u8]) -> [u8] {
  if section.is_empty() { "" } else { "\n" + section }
}

fn paragraphs(sections: [Text]) -> Text {
  claim if sections is [first, ..] and not first.is_empty() {
    result == first + sections[1..].flat_map(each => after_gap(each))
  }

  claim every section in sections { result.contains(section) }

  var text = ""
  for at, section in sections {
    invariant if at == 0 { text.is_empty() }

    if not text.is_empty() and not section.is_empty() { text.push('\n') }
    text.add(section)
  }

  text
}
