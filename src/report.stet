// The text that each command prints.
import printf
import ./impact { Target }
import ./layout { Column, Layout }
import ./survey { Query }
import ./usage { Access }

pub fn column_map(layout: Layout, queries: [Query]) -> Text {
  var users = Map<Column, List<Text>>()
  for query in queries {
    for use in query.usage.uses {
      if query.usage.is_redundant(use) { continue }
      users.get_or_insert(use.column, [])
        .push("{verb(use.access, use.is_certain).pad_end(9)} {query.site}")
    }
  }

  columns = layout.columns().map(column => {
    if users.get(column) is some(lines) {
      section("{column}", lines)
    } else {
      section("{column}", ["no known use"])
    }
  })

  paragraphs([columns.join(""), ambiguous_section(queries), unchecked_section(queries)])
}

pub fn impact_list(targets: [Target], queries: [Query]) -> Text {
  found = impact.of(targets, queries)
  functions = Set.of(found.affected.map(query => (query.site.file, query.site.function)))
  names = targets.map(target => "{target}").join(", ")
  summary = "Changing {names} affects {functions.size.with_noun("function", "functions")}, "
    + "with {found.unchecked.size.with_noun("query", "queries")} unchecked."

  paragraphs([
    "{printf.replace_control_chars(summary)}\n",
    section("Affected", found.affected.map(query => "{query.site}: {effects(query, targets)}")),
    ambiguous_section(found.affected),
    unchecked_section(found.unchecked),
  ])
}

// What a query does to the targets, such as "reads parcelas.id, writes parcelas.area".
fn effects(query: Query, targets: [Target]) -> Text {
  var phrases = List<Text>()
  for target in targets {
    uses = query.usage.uses.filter(
      use => target.covers(use.column) and not query.usage.is_redundant(use)
    )
    for use in uses {
      phrases.push_unique("{verb(use.access, use.is_certain)} {use.column}")
    }

    if uses.is_empty() and target is :table(table) and query.usage.tables.has(table) {
      phrases.push_unique("uses {table}")
    }
  }

  phrases.join(", ")
}

pub fn problem_list(queries: [Query]) -> Text {
  mismatches = queries.flat_map(query => {
    query.verdicts
      .filter(verdict => verdict.is_mismatch())
      .map(verdict => "{query.site}: {verdict}")
  })

  uncounted = queries.filter(query => query.verdicts.has(:uncounted)).map(query => "{query.site}")
  problems = queries.count(query => query.has_problem())
  paragraphs([
    "Found {queries.size.with_noun("query", "queries")}, {problems} with problems.\n",
    section("Placeholders that don't match", mismatches),
    section("Arguments that can't be counted", uncounted),
    ambiguous_section(queries),
    unchecked_section(queries),
  ])
}

table verb(access: Access, is_certain: Bool) -> Str {
  :reads  | true  => "reads"
  :reads  | false => "may read"
  :writes | true  => "writes"
  :writes | false => "may write"
}

fn ambiguous_section(queries: [Query]) -> Text {
  var lines = List<Text>()
  for query in queries {
    for ambiguity in query.usage.ambiguities {
      candidates = ambiguity.candidates.map(field => "{field}").join(" or ")
      lines.push("{query.site}: {ambiguity.name} may be {candidates}")
    }
  }

  section("Ambiguous names", lines)
}

fn unchecked_section(queries: [Query]) -> Text {
  section("Unchecked", queries.filter_map(query => "{query.site}: {try query.usage.unchecked}"))
}

// A section with no lines is left out. Names come from the input, so they're made safe to print.
fn section(title: Str, lines: [Text]) -> Text {
  if lines.is_empty() { return "" }
  var text = "{printf.replace_control_chars(title)}\n"
  for line in lines { text.add("  {printf.replace_control_chars(line)}\n") }
  text
}

fn paragraphs(sections: [Text]) -> Text { sections.filter(text => not text.is_empty()).join("\n") }
