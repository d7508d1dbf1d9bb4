// What's kept of a parsed statement. Operators and constants are dropped, since only the names in
// an expression matter here.

pub data Name { qualifier: Text?, column: Text }

Name is Shown {
  fn text(self) -> Text {
    if @qualifier is some(table) { "{table}.{@column}" } else { @column }
  }
}

pub type Mention =
  | column(Name)
  | keyword(Text)  // a word that some database takes for a column, if a table has one of that name
  | group_key(Text)  // a bare name in GROUP BY, where an item's name beats an outer query's column
  | star(qualifier: Text?)
  | subquery(Statement)

// An entry in a select list. `name` is what the result calls it, if it has a name.
pub type Item = star(qualifier: Text?) | value(name: Text?, is_alias: Bool, mentions: List<Mention>)

pub type Relation =
  | table(Text)
  | named(Text)  // a table, unless a WITH has taken its name
  | subquery(Statement)

pub type Join =
  | on(List<Mention>)  // This is empty if there's no condition.
  | using(List<Text>)
  | natural

pub data FromItem { relation: Relation, alias: Text, join: Join }

pub data Select {
  items: List<Item>,
  from: List<FromItem>,
  clauses: List<Mention>,       // from WHERE, GROUP BY and the rest
  sort_names: List<Text> = [],  // bare names in ORDER BY, where an item's name beats a column's
}

// An INSERT, an UPDATE, a DELETE or a TRUNCATE.
pub data Write {
  targets: List<FromItem>,
  is_whole_row: Bool = false,  // whether it writes every column of its targets
  assigned: List<Name> = [],
  new_rows: Statement? = none,  // what an INSERT adds
  from: List<FromItem> = [],    // tables that are only read
  clauses: List<Mention> = [],
  returning: List<Item> = [],
}

// A subquery that WITH names. If `columns` is empty, they keep the names in its select list.
pub data CommonTable { name: Text, columns: List<Text>, statement: Statement, is_recursive: Bool }

pub type Statement =
  | select(Select)
  | compound(first: Statement, others: List<Statement>, clauses: List<Mention>)
  | values(List<Mention>)
  | write(Write)
  | with_tables(List<CommonTable>, body: Statement)
