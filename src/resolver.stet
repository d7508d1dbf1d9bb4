// Works out which of the layout's columns each name in a query means.
import ./layout { Column, Layout }
import ./naming
import ./parser
import ./scope { Field, Scope }
import ./syntax { CommonTable, FromItem, Item, Join, Mention, Name, Select, Statement, Write }
import ./usage { Usage }

type Resolver { layout: read Layout, usage: Usage }

pub fn resolve(sql: Str, layout: Layout) -> Usage {
  claim if parser.parse(sql) fails { result.unchecked is not none }

  // No column that a statement names is missed. `visit` claims the same of each subquery it's
  // given.
  claim if parser.parse(sql) returns statements {
    every statement in statements { naming.has_uses(result, statement, layout, Map()) }
  }

  statements = parser.parse(sql) catch e {
    return Usage { unchecked: "can't be parsed: {e.message}" }
  }

  var resolver = Resolver { layout, usage: Usage {} }
  for at, statement in statements {
    invariant every done in statements[..at] {
      naming.has_uses(resolver.usage, done, layout, Map())
    }

    _ = resolver.visit(statement, Scope {})
  }

  resolver.usage
}

// Returns the fields of the statement's result.
fn Resolver.visit(edit self, statement: Statement, outer: Scope) -> List<Field> {
  proved require outer.is_innermost()
  claim @keeps(old self)
  claim naming.has_uses(@usage, statement, @layout, outer.common_tables)

  match statement {
    :select(select) => @visit_select(select, outer)
    :write(write) => @visit_write(write, outer)
    :values(mentions) => {
      @visit_mentions(mentions, outer)
      []
    }
    :compound(first, others, clauses) => {
      outputs = @visit(first, outer)
      @finish_compound(outputs, others, clauses, outer)
      outputs
    }
    :with_tables(tables, body) => {
      var scope = copy outer
      for table in tables { @define(table, edit scope) }
      @visit(body, scope)
    }
  }
}

// Visits what follows the first query of a UNION, which gave `outputs`.
fn Resolver.finish_compound(
  edit self,
  outputs: [Field],
  others: [Statement],
  clauses: [Mention],
  outer: Scope,
) {
  proved require outer.is_innermost()
  claim @keeps(old self)

  for other in others { _ = @visit(other, outer) }
  var scope = outer.nested()
  scope.fields.append(aliased(outputs, "(result)", scope))
  @visit_mentions(clauses, scope)
}

fn Resolver.define(edit self, table: CommonTable, edit scope: Scope) {
  proved require scope.is_innermost()
  claim @keeps(old self)
  claim scope.is_innermost()

  if table.is_recursive and table.statement is :compound(first, others, clauses) {
    outputs = @visit(first, scope)
    scope.common_tables[table.name] = renamed(outputs, table.columns)
    @finish_compound(outputs, others, clauses, scope)
  } else {
    scope.common_tables[table.name] = renamed(@visit(table.statement, scope), table.columns)
  }
}

// Gives the first outputs these names.
fn renamed(outputs: [Field], names: [Text]) -> List<Field> {
  var fields = names.map(name => Field.computed(name))
  if outputs.size > names.size { fields.extend(outputs[names.size..]) }
  fields
}

fn Resolver.visit_select(edit self, select: Select, outer: Scope) -> List<Field> {
  proved require outer.is_innermost()
  claim @keeps(old self)
  claim naming.has_uses(@usage, :select(select), @layout, outer.common_tables)

  var scope = outer.nested()
  @join_all(select.from, edit scope)
  outputs = @visit_items(select.items, scope)

  scope.item_names = outputs.map(output => output.name)
  @visit_mentions(select.clauses, scope)
  for column in select.sort_names {
    name = Name { qualifier: none, column }
    is_output = outputs.count(output => output.name == column) == 1
    is_alias = select.items.any(item => item is :value(some(alias), true, _) and alias == column)

    // SQLite prefers a table's column to an output that has no alias, so that counts as read too.
    if not is_output or (not is_alias and scope.candidates(name).size == 1) {
      @usage.add_name(scope, name, :reads)
    }
  }

  outputs
}

fn Resolver.visit_write(edit self, write: Write, outer: Scope) -> List<Field> {
  proved require outer.is_innermost()
  claim @keeps(old self)
  claim naming.has_uses(@usage, :write(write), @layout, outer.common_tables)

  var scope = outer.nested()
  @join_all(write.targets, edit scope)
  targets = Scope { fields: scope.starred(none) }
  @assign(write, targets)

  if write.new_rows is some(rows) {
    _ = @visit(rows, outer)

    // ON CONFLICT calls the new row `excluded`. Using that reads nothing that's stored.
    for field in targets.fields {
      scope.fields.push(Field { ..field, alias: "excluded", column: none, is_merged: true })
    }
  }

  @join_all(write.from, edit scope)
  @visit_mentions(write.clauses, scope)
  @visit_items(write.returning, scope)
}

fn Resolver.assign(edit self, write: Write, targets: Scope) {
  proved require every field in targets.fields { field.depth == targets.fields[0].depth }
  claim @keeps(old self)
  claim every field in targets.fields {
    if not field.is_merged
        and field.column is some(column)
        and (write.is_whole_row
          or write.assigned.any(name => naming.is_name_of(name, field.alias, field.name))) {
      @usage.may_use(column, :writes)
    }
  }

  claim every name in write.assigned { @usage.has_doubts(targets, name) }

  if write.is_whole_row { @usage.add_fields(targets.fields, :writes) }
  for name in write.assigned { @usage.add_name(targets, name, :writes) }
}

fn Resolver.visit_items(edit self, items: [Item], scope: Scope) -> List<Field> {
  proved require scope.is_innermost()
  claim @keeps(old self)
  claim every field in scope.fields {
    if is_own(field, scope)
        and naming.is_selected(items, field.alias, field.name)
        and field.column is some(column) {
      @usage.may_use(column, :reads)
    }
  }

  var outputs = List<Field>()
  for item in items {
    match item {
      :star(qualifier) => {
        @usage.add_star(scope, qualifier)
        outputs.append(
          scope.starred(qualifier).filter(field => qualifier is not none or not field.is_merged)
        )
      }
      :value(name, _, mentions) => {
        @visit_mentions(mentions, scope)
        outputs.push(Field.computed(name else ""))
      }
    }
  }

  outputs
}

fn Resolver.visit_mentions(edit self, mentions: [Mention], scope: Scope) {
  proved require scope.is_innermost()
  claim @keeps(old self)
  claim every field in scope.fields {
    if is_own(field, scope)
        and naming.is_mentioned(mentions, field.alias, field.name)
        and field.column is some(column) {
      @usage.may_use(column, :reads)
    }
  }

  claim every mention in mentions {
    match mention {
      :column(name) => @usage.has_doubts(scope, name)
      :group_key(column) if not scope.item_names.has(column) =>
        @usage.has_doubts(scope, Name { qualifier: none, column })
      else => true
    }
  }

  for mention in mentions {
    match mention {
      :column(name) => @usage.add_name(scope, name, :reads)
      :keyword(column) => {
        name = Name { qualifier: none, column }
        if not scope.candidates(name).is_empty() { @usage.add_name(scope, name, :reads) }
      }
      :group_key(column) => @usage.add_group_key(scope, Name { qualifier: none, column })
      :star(qualifier) => @usage.add_star(scope, qualifier)
      :subquery(statement) => _ = @visit(statement, scope)
    }
  }
}

fn Resolver.join_all(edit self, items: [FromItem], edit scope: Scope) {
  proved require scope.is_innermost()
  claim @keeps(old self) and scope.extends(old scope)
  claim every item in items { @has_joined(item, scope) }

  for item in items { @join(item, edit scope) }
}

// Brings a table or a subquery into the scope, and reads what it's joined on.
fn Resolver.join(edit self, item: FromItem, edit scope: Scope) {
  proved require scope.is_innermost()
  claim @keeps(old self) and scope.extends(old scope)
  claim @has_joined(item, scope)

  var fields = match item.relation {
    :named(name) if scope.common_tables.has(name) =>
      aliased(scope.common_tables[name], item.alias, scope)
    :table(table) | :named(table) => @table_fields(table, item.alias, scope)
    :subquery(statement) => aliased(@visit(statement, scope.enclosing()), item.alias, scope)
  }

  @merge(item.join, scope.starred(none), edit fields)
  scope.fields.append(fields)
  if item.join is :on(mentions) { @visit_mentions(mentions, scope) }
}

// Reads the columns that USING or NATURAL shares between the earlier tables and the new `fields`.
fn Resolver.merge(edit self, join: Join, take earlier: List<Field>, edit fields: List<Field>) {
  proved require every field in fields { not field.is_merged and field.depth == fields[0].depth }
  claim @keeps(old self)
  claim every field in fields { field.depth == (old fields)[0].depth }
  claim every field in old fields {
    fields.has(field)
      or join is not :on(_)
        and if field.column is some(column) { @usage.may_use(column, :reads) } else { true }
  }

  left = Scope { fields: earlier }
  right = Scope { fields }
  shared_names: List<Text> = match join {
    :on(_) => []
    :using(names) => names
    :natural =>
      fields.map(field => field.name).filter(name => left.fields.any(field => field.name == name))
  }

  // Each database has its own way to name an expression that has no alias.
  if join is :natural and (left.fields + fields).any(field => field.name.is_empty()) {
    @usage.mark_unchecked("a NATURAL JOIN has a column with no name")
  }

  for at, column in shared_names {
    invariant every field in fields {
      if shared_names[..at].has(field.name) and field.column is some(stored) {
        @usage.may_use(stored, :reads)
      }
    }

    name = Name { qualifier: none, column }
    @usage.add_name(left, name, :reads)
    @usage.add_name(right, name, :reads)
  }

  for edit field in fields { field.is_merged = shared_names.has(field.name) }
}

fn Resolver.table_fields(edit self, table: Str, alias: Str, scope: Scope) -> List<Field> {
  names = @layout.tables.get(table) else {
    @usage.mark_unchecked("the layout has no table {table}")
    return []
  }

  @usage.tables.push_unique(table)
  names.map(name => Field { alias, name, column: Column { table, name }, depth: scope.depth })
}

fn aliased(outputs: [Field], alias: Str, scope: Scope) -> List<Field> {
  outputs.map(output => Field { ..output, alias, depth: scope.depth, is_merged: false })
}

// Whether all that `earlier` had found is still there.
spec fn Resolver.keeps(self, earlier: Resolver) -> Bool {
  identical(@layout, earlier.layout) and @usage.includes(earlier.usage)
}

// Whether a name in this query itself is sure to reach the field.
spec fn is_own(field: Field, scope: Scope) -> Bool {
  field.depth == scope.depth and not field.is_merged
}

// Whether each of a stored table's columns is in scope. One that USING has merged is already read.
spec fn Resolver.has_joined(self, source: FromItem, scope: Scope) -> Bool {
  if naming.stored_table(source, scope.common_tables) is some(table) {
    if @layout.tables.get(table) is some(columns) {
      @usage.tables.has(table) and every name in columns {
        column = Column { table, name }
        scope.fields.has(Field { alias: source.alias, name, column, depth: scope.depth })
          or source.join is not :on(_) and @usage.may_use(column, :reads)
      }
    } else {
      @usage.unchecked is not none
    }
  } else {
    true
  }
}
