// Decides which queries a proposed change affects.
import unicode
import ./layout { Column, Layout }
import ./survey { Query }

// Something that's going to change.
pub type Target = column(Column) | table(Text)

Target is Shown {
  fn text(self) -> Text {
    match self {
      :column(column) => "{column}"
      :table(table) => table
    }
  }
}

// Reads TABLE.COLUMN or TABLE. It's none if the layout has no such thing, so that a misspelled
// name can't look like a change that affects nothing.
pub fn Target.find(written: Str, layout: Layout) -> Target? {
  claim match result {
    some(:table(table)) => table == unicode.lower(written) and layout.tables.has(table)
    some(:column(column)) => "{column}" == unicode.lower(written) and layout.columns().has(column)
    none => not layout.tables.has(unicode.lower(written))
      and layout.columns().all(column => "{column}" != unicode.lower(written))
  }

  name = unicode.lower(written)
  if layout.tables.has(name) { return :table(name) }
  :column(try layout.columns().first_where(column => "{column}" == name))
}

pub fn Target.covers(self, column: Column) -> Bool {
  match self {
    :column(changed) => changed == column
    :table(table) => table == column.table
  }
}

fn Target.affects(self, query: Query) -> Bool {
  query.usage.uses.any(use => @covers(use.column))
    or (self is :table(table) and query.usage.tables.has(table))
}

// A query that's only partly understood may be in both lists.
pub data Impact { affected: List<Query>, unchecked: List<Query> }

pub fn of(targets: [Target], queries: [Query]) -> Impact {
  // No query that uses a changing column is left out, whether it reads, writes or only may.
  claim every query in queries {
    every use in query.usage.uses {
      if targets.has(:column(use.column)) or targets.has(:table(use.column.table)) {
        result.affected.has(query)
      }
    }
  }

  // Nor is one that only uses a changing table, as COUNT(*) does.
  claim every query in queries {
    if query.usage.tables.any(table => targets.has(:table(table))) { result.affected.has(query) }
  }

  // No query is listed without a reason.
  claim every query in result.affected {
    queries.has(query) and any target in targets {
      match target {
        :column(column) => query.usage.uses.any(use => use.column == column)
        :table(table) =>
          query.usage.tables.has(table) or query.usage.uses.any(use => use.column.table == table)
      }
    }
  }

  // Whatever changes, every unchecked query is listed.
  claim every query in queries {
    result.unchecked.has(query) == (query.usage.unchecked is not none)
  }

  Impact {
    affected: queries.filter(query => targets.any(target => target.affects(query))),
    unchecked: queries.filter(query => query.usage.unchecked is not none),
  }
}
