// The database's tables and their columns, read from CREATE TABLE statements.
import ./reader { Reader }

pub data Column { table: Text, name: Text }

Column is Shown {
  fn text(self) -> Text { "{@table}.{@name}" }
}

// Each table's columns, in the order that they were declared.
pub data Layout { tables: Map<Text, List<Text>> }

pub fn Layout.columns(self) -> List<Column> {
  claim every table, names in @tables {
    every name in names { result.has(Column { table, name }) }
  }

  claim every column in result {
    @tables.get(column.table) is some(names) and names.has(column.name)
  }

  var columns = List<Column>()
  for table, names in @tables {
    for name in names { columns.push(Column { table, name }) }
  }

  columns
}

// Statements that don't define columns are passed over, so that a schema dump can be used as it is.
// Those that define them in any other way are refused, or a `*` would stand for too few columns.
pub fn parse(sql: Str) -> Layout {
  var input = Reader(sql), layout = Layout { tables: Map() }
  while not input.is_at_end() {
    if input.eat_any(["create table", "create unlogged table", "create foreign table"]) {
      read_table(edit input, edit layout)
    } else if input.eat("alter table") {
      skip_alteration(edit input)
    } else {
      input.advance()
    }
  }

  if layout.tables.is_empty() { fail input.error("there's no CREATE TABLE statement") }
  layout
}

fn read_table(edit input: Reader, edit layout: Layout) {
  _ = input.eat("if not exists")
  table = input.table_name()
  if layout.tables.has(table) { fail input.error("there are two tables named {table}") }

  input.need("(")
  var columns = List<Text>()
  loop {
    if input.sees("like") {
      fail input.error("list the columns of {table} in place of LIKE")
    }

    if not sees_constraint(input) {
      name = input.name()
      if columns.has(name) { fail input.error("{table} has two columns named {name}") }
      columns.push(name)
    }

    while not input.sees_any([",", ")"]) { input.skip() }
    if not input.eat(",") { break }
  }

  input.need(")")
  if input.sees("inherits") {
    fail input.error("list the columns of {table} in place of INHERITS")
  }

  layout.tables[table] = columns
}

fn sees_constraint(input: Reader) -> Bool {
  if input.sees_any(["key", "index"]) { return sees_index(input) }
  input.sees_any([
    "constraint", "primary key", "foreign key", "unique", "check", "exclude using", "fulltext key",
    "fulltext index", "spatial key", "spatial index",
  ])
}

// Tells MySQL's `KEY por_zona (zona)` from a column such as `key varchar(20)`.
fn sees_index(input: Reader) -> Bool {
  [1, 2].any(ahead => {
    input.peek(ahead) == :symbol("(") and input.peek(ahead + 1) is some(:word(_) | :quoted(_))
  })
}

fn skip_alteration(edit input: Reader) {
  while not input.is_at_end() and not input.sees(";") {
    changes_columns = if input.eat("add") {
      not sees_constraint(input) and not input.sees("generated")
    } else if input.eat("drop") {
      not sees_constraint(input) and not input.sees_any(["default", "not null", "index", "key"])
    } else if input.sees_any(["rename", "change"]) {
      true
    } else {
      input.advance()
      false
    }

    if changes_columns {
      fail input.error("make this change in the CREATE TABLE statement")
    }
  }
}
