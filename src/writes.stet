// Parses the statements that change rows.
import ./expressions
import ./parser
import ./reader { Reader }
import ./syntax { FromItem, Name, Write }

// Returns none, and consumes nothing, if some other kind of statement comes next.
pub fn read(edit input: Reader) -> Write? {
  var write = if input.eat_any(["replace into", "insert or replace into"]) {
    Write { ..read_insert(edit input), is_whole_row: true }
  } else if input.eat_any(["insert into", "insert ignore into", "insert or ignore into"]) {
    read_insert(edit input)
  } else if input.eat("update") {
    read_update(edit input)
  } else if input.eat("delete from") {
    read_delete(edit input)
  } else if input.eat_any(["truncate table", "truncate"]) {
    Write { targets: [read_target(edit input)], is_whole_row: true }
  } else {
    return none
  }

  if input.eat("where") { expressions.read(edit input, edit write.clauses) }
  if input.eat("returning") { write.returning = parser.read_items(edit input) }
  write
}

fn read_target(edit input: Reader) -> FromItem {
  table = parser.read_table_name(edit input)
  alias = if input.eat("as") { input.name() } else { table }
  FromItem { relation: :table(table), alias, join: :on([]) }
}

fn read_joined_targets(edit input: Reader) -> List<FromItem> {
  var targets = parser.read_from(edit input)

  // What's written is a stored table, even if a WITH has the same name.
  if targets[0].relation is :named(table) { targets[0].relation = :table(table) }
  targets
}

fn read_insert(edit input: Reader) -> Write {
  var write = Write { targets: [read_target(edit input)] }
  if input.sees("(") and not input.sees("( select") {
    write.assigned = read_columns(edit input)
  } else {
    write.is_whole_row = true
  }

  if not input.eat("default values") { write.new_rows = parser.read_statement(edit input) }
  if input.eat("on duplicate key update") { read_assignments(edit input, edit write) }
  if input.eat("on conflict") {
    if input.sees("(") { expressions.read(edit input, edit write.clauses) }
    if not input.eat("do nothing") {
      input.need("do update set")
      read_assignments(edit input, edit write)
    }
  }

  write
}

fn read_update(edit input: Reader) -> Write {
  var write = Write { targets: read_joined_targets(edit input) }
  input.need("set")
  read_assignments(edit input, edit write)
  if input.eat("from") { write.from = parser.read_from(edit input) }
  write
}

fn read_delete(edit input: Reader) -> Write {
  var write = Write { targets: read_joined_targets(edit input), is_whole_row: true }
  if input.eat("using") { write.from = parser.read_from(edit input) }
  write
}

fn read_assignments(edit input: Reader, edit write: Write) {
  loop {
    if input.sees("(") {
      write.assigned.append(read_columns(edit input))
    } else {
      var name = Name { qualifier: none, column: input.name() }
      if input.eat(".") { name = Name { qualifier: name.column, column: input.name() } }
      write.assigned.push(name)
    }

    input.need("=")
    expressions.read(edit input, edit write.clauses)
    if not input.eat(",") { return }
  }
}

fn read_columns(edit input: Reader) -> List<Name> {
  parser.read_names(edit input).map(column => Name { qualifier: none, column })
}
