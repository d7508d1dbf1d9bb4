// The names that one part of a query can see.
import ./layout { Column }
import ./syntax { Name }

// A column of a table or a subquery, under the alias that a FROM clause gave it.
pub data Field {
  alias: Text,
  name: Text,
  column: Column?,          // This is none for a value that a subquery works out.
  depth: Int,               // how many queries are around it
  is_merged: Bool = false,  // whether USING or NATURAL made it one with an earlier field
}

// A value in a query's result. It gets an alias and a depth if another query selects from that.
pub fn Field.computed(name: Str) -> Field { Field { alias: "", name, column: none, depth: 0 } }

Field is Shown {
  fn text(self) -> Text {
    column = @column else return "{@alias}.{@name} (of a subquery)"
    if column.table == @alias { "{column}" } else { "{column} (as {@alias})" }
  }
}

pub data Scope {
  fields: List<Field> = [],
  depth: Int = 0,
  item_names: List<Text> = [],  // names from the select list, which later clauses may use
  common_tables: Map<Text, List<Field>> = Map(),  // the results that WITH has named
}

// Whether no field is left over from a query inside this one, which would hide this one's own.
pub spec fn Scope.is_innermost(self) -> Bool {
  every field in @fields { field.depth <= @depth }
}

// Whether this is `earlier` with more tables joined to it.
pub spec fn Scope.extends(self, earlier: Scope) -> Bool {
  @is_innermost()
    and @depth == earlier.depth
    and identical(@common_tables, earlier.common_tables)
    and every field in earlier.fields { @fields.has(field) }
}

pub fn Scope.nested(self) -> Scope { Scope { ..self, depth: @depth + 1 } }

// Leaves out this query's own tables, which a subquery in its FROM clause can't see.
pub fn Scope.enclosing(self) -> Scope {
  Scope { ..self, fields: @fields.filter(field => field.depth < @depth) }
}

fn Field.answers_to(self, name: Name) -> Bool {
  claim if result { @name == name.column }
  claim if @name == name.column and name.qualifier is none { result == not @is_merged }
  claim if @name == name.column and name.qualifier is some(alias) { result == (@alias == alias) }

  @name == name.column
    and if name.qualifier is some(alias) { @alias == alias } else { not @is_merged }
}

// Everything that a name could mean. An inner query's fields hide those of the queries around it.
pub fn Scope.candidates(self, name: Name) -> List<Field> {
  claim every field in result { @fields.has(field) and field.answers_to(name) }

  // A field that answers to the name is only left out for one in a deeper query.
  claim every field in @fields {
    if field.answers_to(name) {
      result.has(field) == every other in @fields {
        if other.answers_to(name) { other.depth <= field.depth }
      }
    }
  }

  // `alias.name` is never taken for a column of some other table, and is found if it's there.
  claim if name.qualifier is some(alias) {
    result.all(field => field.alias == alias and field.name == name.column)
      and result.is_empty()
        == not @fields.any(field => field.alias == alias and field.name == name.column)
  }

  // A name that two fields answer to is ambiguous even if they're alike, as in `FROM t, t`.
  claim every field in result { result.count_of(field) == @fields.count_of(field) }

  innermost(@fields.filter(field => field.answers_to(name)))
}

// What `*` or `alias.*` stands for.
pub fn Scope.starred(self, qualifier: Text?) -> List<Field> {
  claim every field in result { @fields.has(field) }

  // `*` is each field of this query's own tables, and none of an outer query's.
  claim if qualifier is none {
    every field in @fields { result.has(field) == (field.depth == @depth) }
  }

  // `alias.*` is each field with that alias, in the innermost query that has the alias.
  claim if qualifier is some(alias) {
    every field in @fields {
      result.has(field)
        == (field.alias == alias and every other in @fields {
          if other.alias == alias { other.depth <= field.depth }
        })
    }
  }

  alias = qualifier else return @fields.filter(field => field.depth == @depth)
  innermost(@fields.filter(field => field.alias == alias))
}

fn innermost(fields: [Field]) -> List<Field> {
  deepest = fields.max_by(field => field.depth) else return []
  fields.filter(field => field.depth == deepest.depth)
}
