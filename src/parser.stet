// Parses the subset of SQL that README.md describes, and refuses the rest.
import ./expressions
import ./reader { Reader }
import ./syntax { CommonTable, FromItem, Item, Join, Mention, Name, Relation, Select, Statement }
import ./writes

// This keeps the parser inside its stack. A query that nests deeper is reported as unchecked.
pub const max_nesting = 500

pub fn parse(sql: Str) -> List<Statement> {
  var input = Reader(sql), statements = List<Statement>()
  if disputed_mark(sql) is some(mark) {
    fail input.error("databases disagree on what {mark} means")
  }

  loop {
    while input.eat(";") {}
    if input.is_at_end() { return statements }

    if input.eat_any(["begin", "start transaction", "commit", "rollback"]) {
      _ = input.eat_any(["transaction", "work"])
    } else {
      statements.push(read_statement(edit input)) catch TooDeep(_) {
        fail input.error("it's nested too deeply")
      }
    }

    if not input.is_at_end() and not input.sees(";") { fail input.unexpected("the end") }
  }
}

// MySQL runs what's in /*! … */, and doesn't end a string at \'. PostgreSQL nests its comments, and
// ends a line at a carriage return. Any of those could hide a column from us.
fn disputed_mark(sql: Str) -> Str? {
  if sql.contains("/*!") { return "/*!" }
  if sql.contains("/*M!") { return "/*M!" }
  if sql.contains("--") and sql.count("\r") > sql.count("\r\n") { return "a lone CR" }

  parts = sql.split_text("/*").list()
  if parts.size > 2 and parts[1..parts.size - 1].any(part => not part.contains("*/")) {
    return "a nested /*"
  }

  (_, after) = sql.cut_text(`\'`)
  if (try after).contains("'") { `\'` } else { none }
}

pub fn sees_query(input: Reader) -> Bool { input.sees_any(["select", "with"]) }

pub fn read_statement(edit input: Reader) -> Statement {
  max_depth max_nesting

  if input.eat("with") {
    tables = read_common_tables(edit input)
    return :with_tables(tables, read_statement(edit input))
  }

  if writes.read(edit input) is some(write) { :write(write) } else { read_query(edit input) }
}

fn read_common_tables(edit input: Reader) -> List<CommonTable> {
  is_recursive = input.eat("recursive")
  var tables = List<CommonTable>()
  loop {
    name = input.name()
    columns: List<Text> = if input.sees("(") { read_names(edit input) } else { [] }
    input.need("as")
    tables.push(CommonTable { name, columns, statement: read_subquery(edit input), is_recursive })
    if not input.eat(",") { return tables }
  }
}

fn read_query(edit input: Reader) -> Statement {
  is_parenthesized = input.sees("(")
  first = read_branch(edit input)
  var others = List<Statement>()
  while input.eat_any(["union", "intersect", "except"]) {
    _ = input.eat_any(["all", "distinct"])
    others.push(read_branch(edit input))
  }

  var clauses = List<Mention>()
  sort_names = read_order(edit input, edit clauses)
  read_limits(edit input, edit clauses)
  if others.is_empty() and not is_parenthesized and first is :select(select) {
    return :select(Select { ..select, clauses: select.clauses + clauses, sort_names })
  }

  for column in sort_names { clauses.push(:column(Name { qualifier: none, column })) }
  :compound(first, others, clauses)
}

fn read_branch(edit input: Reader) -> Statement {
  if input.sees("(") { return read_subquery(edit input) }

  var clauses = List<Mention>()
  if input.eat("values") {
    expressions.read_list(edit input, edit clauses)
    return :values(clauses)
  }

  if not input.eat("select") { fail input.unexpected("a query") }
  if input.eat("distinct on (") {
    expressions.read_list(edit input, edit clauses)
    input.need(")")
  }

  _ = input.eat_any(["distinct", "all"])

  // SQL Server's `TOP (5) area` would be taken for a call and its alias.
  if input.sees("top (") { fail input.error("TOP isn't supported") }

  items = read_items(edit input)
  from: List<FromItem> = if input.eat("from") { read_from(edit input) } else { [] }
  if input.eat("where") { expressions.read_list(edit input, edit clauses) }
  if input.eat("group by") { read_group_keys(edit input, edit clauses) }
  if input.eat("having") { expressions.read_list(edit input, edit clauses) }
  :select(Select { items, from, clauses })
}

fn read_group_keys(edit input: Reader, edit clauses: List<Mention>) {
  loop {
    var mentions = List<Mention>()
    if expressions.read_named(edit input, edit mentions) is some(name) and name.qualifier is none {
      clauses.push(:group_key(name.column))
    } else {
      clauses.append(mentions)
    }

    if not input.eat(",") { return }
  }
}

fn read_subquery(edit input: Reader) -> Statement {
  input.need("(")
  statement = read_statement(edit input)
  input.need(")")
  statement
}

// Returns the keys that are bare names, and adds what the others mention to `clauses`.
fn read_order(edit input: Reader, edit clauses: List<Mention>) -> List<Text> {
  var names = List<Text>()
  if not input.eat("order by") { return names }
  loop {
    var mentions = List<Mention>()
    if expressions.read_named(edit input, edit mentions) is some(name) and name.qualifier is none {
      names.push(name.column)
    } else {
      clauses.append(mentions)
    }

    expressions.skip_sort_direction(edit input)
    if not input.eat(",") { return names }
  }
}

fn read_limits(edit input: Reader, edit clauses: List<Mention>) {
  while input.eat_any(["limit", "offset", "fetch first", "fetch next"]) {
    expressions.read_list(edit input, edit clauses)
    _ = input.eat_any(["rows only", "row only", "rows", "row"])
  }

  if input.eat_any(["for update", "for share"]) { _ = input.eat_any(["nowait", "skip locked"]) }
}

pub fn read_items(edit input: Reader) -> List<Item> {
  var items: List<Item> = [read_item(edit input)]
  while input.eat(",") { items.push(read_item(edit input)) }
  items
}

fn read_item(edit input: Reader) -> Item {
  if input.eat("*") { return :star(none) }
  if input.peek(1) == :symbol(".") and input.peek(2) == :symbol("*") {
    qualifier = input.name()
    input.need(". *")
    return :star(qualifier)
  }

  var mentions = List<Mention>()
  name = expressions.read_named(edit input, edit mentions)
  alias = read_alias(edit input)
  :value(alias else name?.column, alias is not none, mentions)
}

fn read_alias(edit input: Reader) -> Text? {
  if input.eat("as") or expressions.sees_name(input) { input.name() } else { none }
}

pub fn read_from(edit input: Reader) -> List<FromItem> {
  var from = List<FromItem>(), is_natural = false
  loop {
    relation: Relation = if input.sees("(") {
      :subquery(read_subquery(edit input))
    } else {
      has_schema = input.peek(1) == :symbol(".")
      name = read_table_name(edit input)
      if has_schema { :table(name) } else { :named(name) }
    }

    alias = read_alias(edit input)
      else if relation is :table(name) | :named(name) { name } else { "(subquery)" }
    join: Join = if from.is_empty() {
      :on([])
    } else if is_natural {
      :natural
    } else {
      read_join_condition(edit input)
    }

    from.push(FromItem { relation, alias, join })

    is_natural = input.eat("natural")
    if input.eat_any(["inner", "cross", "left", "right", "full"]) or is_natural {
      _ = input.eat("outer")
      input.need("join")
    } else if not input.eat_any([",", "join"]) {
      return from
    }
  }
}

pub fn read_table_name(edit input: Reader) -> Text {
  if not expressions.sees_name(input) { fail input.unexpected("a table") }
  input.table_name()
}

fn read_join_condition(edit input: Reader) -> Join {
  if input.eat("using") { return :using(read_names(edit input)) }
  var mentions = List<Mention>()
  if input.eat("on") { expressions.read(edit input, edit mentions) }
  :on(mentions)
}

pub fn read_names(edit input: Reader) -> List<Text> {
  input.need("(")
  var names: List<Text> = [input.name()]
  while input.eat(",") { names.push(input.name()) }
  input.need(")")
  names
}
