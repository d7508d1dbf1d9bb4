// Which stored columns a statement plainly names, for the resolver's claims. This looks only at the
// syntax and the layout, and knows nothing of scopes, so it doesn't share the resolver's mistakes.
import ./layout { Column, Layout }
import ./scope { Field }
import ./syntax { FromItem, Item, Mention, Name, Select, Write }
import ./usage { Usage }

// The results that WITH has named. Only their names matter here.
type CommonTables = Map<Text, List<Field>>

// The table of the database that an entry in FROM is, if it's one.
pub spec fn stored_table(source: FromItem, hidden: CommonTables) -> Text? {
  match source.relation {
    :table(table) => table
    :named(table) => if hidden.has(table) { none } else { table }
    :subquery(_) => none
  }
}

// Whether this is `column` or `alias.column`.
pub spec fn is_name_of(name: Name, alias: Text, column: Text) -> Bool {
  name.column == column and (name.qualifier is none or name.qualifier == alias)
}

// Whether the expressions have one of those, `*` or `alias.*`, outside their subqueries.
pub spec fn is_mentioned(mentions: [Mention], alias: Text, column: Text) -> Bool {
  any mention in mentions {
    match mention {
      :column(name) => is_name_of(name, alias, column)
      :star(qualifier) => qualifier is none or qualifier == alias
      :subquery(_) => false
    }
  }
}

pub spec fn is_selected(items: [Item], alias: Text, column: Text) -> Bool {
  any item in items {
    match item {
      :star(qualifier) => qualifier is none or qualifier == alias
      :value(_, _, mentions) => is_mentioned(mentions, alias, column)
    }
  }
}

// Whether each column of these tables that the items or the clauses name is recorded as read.
// A table that the layout lacks may have any column, so it has to leave the query unchecked.
pub spec fn has_reads(
  usage: Usage,
  sources: [FromItem],
  items: [Item],
  clauses: [Mention],
  layout: Layout,
  hidden: CommonTables,
) -> Bool {
  every source in sources {
    if stored_table(source, hidden) is some(table) {
      if layout.tables.get(table) is some(columns) {
        usage.tables.has(table) and every name in columns {
          if is_selected(items, source.alias, name) or is_mentioned(clauses, source.alias, name) {
            usage.may_use(Column { table, name }, :reads)
          }
        }
      } else {
        usage.unchecked is not none
      }
    }
  }
}
