// The database's tables and their columns, read from CREATE TABLE statements.
import ./reader { Reader }

pub data Column { table: Text, name: Text }

Column is Shown {
  fn text(self) -> Text { "{@table}.{@name}" }
}

// Each table's columns, in the order that they were declared.
pub data Layout { tables: Map<Text, List<Text>> }

pub fn Layout.columns(self) -> List<Column> {
  claim every table, names in @tables {
    every name in names { result.has(Column { table, name }) }
  }

  claim every column in result {
    @tables.get(column.table) is some(names) and names.has(column.name)
  }

  var columns = List<Column>()
  for table, names in @tables {
    for name in names { columns.push(Column { table, name }) }
  }

  columns
}

// Statements that don't define columns are passed over, so that a schema dump can be used as it is.
// Those that define them in any other way are refused, or a `*` would stand for too few columns.
pub fn parse(sql: Str) -> Layout {
  var input = Reader(sql, is_layout: true), layout = Layout { tables: Map() }
  var dropped = Set<Text>()
  refuse_escaped_quotes(input, sql)
  while not input.is_at_end() {
    if input.eat_any(["create table", "create unlogged table", "create foreign table"]) {
      read_table(edit input, edit layout)
    } else if input.eat("alter table") {
      skip_alteration(edit input, layout)
    } else if input.eat_any(["drop table", "drop foreign table"]) {
      dropped.extend(read_dropped(edit input).filter(table => layout.tables.has(table)))
    } else if input.eat("create") {
      // A dump may create a table to stand in for a view, until the view can be created.
      if read_view_name(edit input) is some(view) and dropped.has(view) {
        layout.tables.retain((table, _) => table != view)
        _ = dropped.swap_remove(view)
      }
    } else {
      input.advance()
    }
  }

  if layout.tables.is_empty() { fail input.error("there's no CREATE TABLE statement") }
  layout
}

// MySQL doesn't end a string at \', so we could take columns for part of a string. Where others do
// end one there, as in '\'::text, some punctuation follows.
fn refuse_escaped_quotes(take input: Reader, sql: Str) {
  while not input.is_at_end() {
    is_quoted = input.peek() == :string and not input.rest().starts_with("$")
    start = input.offset()
    input.advance()
    if is_quoted
        and sql[start..input.offset()].contains(`\'`)
        and not input.sees_any([",", ")", ";", "::", "||"]) {
      fail input.error(`write '' in place of \'`)
    }
  }
}

fn read_table(edit input: Reader, edit layout: Layout) {
  _ = input.eat("if not exists")
  table = input.table_name()
  if layout.tables.has(table) { fail input.error("there are two tables named {table}") }

  input.need("(")
  var columns = List<Text>()
  loop {
    if input.sees("like") {
      fail input.error("list the columns of {table} in place of LIKE")
    }

    if not sees_constraint(input, columns) {
      name = input.name()
      if columns.has(name) { fail input.error("{table} has two columns named {name}") }
      columns.push(name)
    }

    while not input.sees_any([",", ")"]) { input.skip() }
    if not input.eat(",") { break }
  }

  input.need(")")
  if input.sees("inherits") {
    fail input.error("list the columns of {table} in place of INHERITS")
  }

  while not sees_end(input) {
    if input.sees_any(["as", "select"]) {
      fail input.error("list the columns of {table} in place of AS SELECT")
    }

    input.advance()
  }

  layout.tables[table] = columns
}

fn sees_constraint(input: Reader, columns: [Text]) -> Bool {
  if input.sees_any(["constraint", "primary key", "foreign key", "unique", "check"]) { return true }
  if not input.sees_any(["key", "index", "fulltext", "spatial", "exclude"]) { return false }

  // Those words may start `KEY por_zona (zona)`, or a column such as `key geometry(Point)`.
  match (input.peek(1), input.peek(2), input.peek(3)) {
    (some(:symbol("(") | :word("key" | "index" | "using")), _, _) => true
    (_, some(:word("using")), _) | (_, some(:symbol("(")), some(:symbol("("))) => true
    (_, some(:symbol("(")), some(:word(name) | :quoted(name))) => columns.has(name)
    else => false
  }
}

fn skip_alteration(edit input: Reader, layout: Layout) {
  while input.eat_any(["if exists", "only"]) {}
  columns = layout.tables.get(input.table_name()) else []
  loop {
    changes_columns = if input.eat("add") {
      not sees_constraint(input, columns)
    } else if input.eat_any(["drop key", "drop index"]) {
      sees_end(input) or input.sees_any([",", "cascade", "restrict"])
    } else if input.eat("drop") {
      not sees_constraint(input, columns)
    } else {
      input.sees_any(["rename", "change"])
    }

    if changes_columns {
      fail input.error("make this change in the CREATE TABLE statement")
    }

    while not sees_end(input) and not input.sees(",") { input.skip() }
    if not input.eat(",") { return }
  }
}

fn read_dropped(edit input: Reader) -> List<Text> {
  _ = input.eat("if exists")
  var tables = List<Text>()
  while eat_table_name(edit input) is some(table) {
    tables.push(table)
    if not input.eat(",") { break }
  }

  tables
}

// Reads what follows CREATE. Each database has its own options before VIEW, so any will do.
fn read_view_name(edit input: Reader) -> Text? {
  while not sees_end(input) and not input.sees("as") {
    if not input.eat_any(["view if not exists", "view"]) {
      input.advance()
    } else if eat_table_name(edit input) is some(name) {
      return name
    }
  }

  none
}

// This is for statements that define no columns, so one that we can't read isn't refused.
fn eat_table_name(edit input: Reader) -> Text? {
  if sees_end(input) {
    none
  } else {
    input.table_name() catch _ { none }
  }
}

// A layout that's written by hand may have no semicolons.
fn sees_end(input: Reader) -> Bool {
  input.is_at_end()
    or input.sees_any([";", "create", "alter table", "drop table", "drop foreign table"])
}
