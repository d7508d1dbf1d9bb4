// Which stored columns a statement plainly names, for the resolver's claims. This looks only at the
// syntax and the layout, and knows nothing of scopes, so it doesn't share the resolver's mistakes.
import ./layout { Column, Layout }
import ./scope { Field }
import ./syntax { FromItem, Item, Mention, Name, Statement, Write }
import ./usage { Usage }

// The results that WITH has named. Only their names matter here.
type CommonTables = Map<Text, List<Field>>

// The table of the database that an entry in FROM is, if it's one.
pub spec fn stored_table(source: FromItem, hidden: CommonTables) -> Text? {
  match source.relation {
    :table(table) => table
    :named(table) => if hidden.has(table) { none } else { table }
    :subquery(_) => none
  }
}

// Whether this is `column` or `alias.column`.
pub spec fn is_name_of(name: Name, alias: Text, column: Text) -> Bool {
  name.column == column and (name.qualifier is none or name.qualifier == alias)
}

// Whether the expressions have one of those, `*` or `alias.*`, outside their subqueries.
pub spec fn is_mentioned(mentions: [Mention], alias: Text, column: Text) -> Bool {
  any mention in mentions {
    match mention {
      :column(name) => is_name_of(name, alias, column)
      :keyword(word) | :group_key(word) => word == column
      :star(qualifier) => qualifier is none or qualifier == alias
      :subquery(_) => false
    }
  }
}

pub spec fn is_selected(items: [Item], alias: Text, column: Text) -> Bool {
  any item in items {
    match item {
      :star(qualifier) => qualifier is none or qualifier == alias
      :value(_, _, mentions) => is_mentioned(mentions, alias, column)
    }
  }
}

// Whether each column of these tables that the items or the clauses name is recorded as read.
// A table that the layout lacks may have any column, so it has to leave the query unchecked.
spec fn has_reads(
  usage: Usage,
  sources: [FromItem],
  items: [Item],
  clauses: [Mention],
  layout: Layout,
  hidden: CommonTables,
) -> Bool {
  every source in sources {
    if stored_table(source, hidden) is some(table) {
      if layout.tables.get(table) is some(columns) {
        usage.tables.has(table) and every name in columns {
          if is_selected(items, source.alias, name) or is_mentioned(clauses, source.alias, name) {
            usage.may_use(Column { table, name }, :reads)
          }
        }
      } else {
        usage.unchecked is not none
      }
    }
  }
}

// Whether each column that the statement assigns is recorded as written, and all of them if it adds
// or removes whole rows. This leaves out a target that's joined by USING or NATURAL.
spec fn has_writes(usage: Usage, write: Write, layout: Layout, hidden: CommonTables) -> Bool {
  every target in write.targets {
    if target.join is :on(_)
        and stored_table(target, hidden) is some(table)
        and layout.tables.get(table) is some(columns) {
      every name in columns {
        if write.is_whole_row or write.assigned.any(each => is_name_of(each, target.alias, name)) {
          usage.may_use(Column { table, name }, :writes)
        }
      }
    }
  }
}

// Whether the usage has all that a SELECT or a write names of its own tables.
pub spec fn has_uses(
  usage: Usage,
  statement: Statement,
  layout: Layout,
  hidden: CommonTables,
) -> Bool {
  match statement {
    :select(select) => has_reads(usage, select.from, select.items, select.clauses, layout, hidden)
    :write(write) => has_writes(usage, write, layout, hidden)
      and has_reads(usage, write.targets, write.returning, write.clauses, layout, hidden)
      and has_reads(usage, write.from, write.returning, write.clauses, layout, hidden)
    :compound(_, _, _) | :values(_) | :with_tables(_, _) => true
  }
}
