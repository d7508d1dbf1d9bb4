// The names that one part of a query can see.
import ./layout { Column }
import ./syntax { Name }

// A column of a table or a subquery, under the alias that a FROM clause gave it.
pub data Field {
  alias: Text,
  name: Text,
  column: Column?,          // This is none for a value that a subquery works out.
  depth: Int,               // how many queries are around it
  is_merged: Bool = false,  // whether USING or NATURAL made it one with an earlier field
}

// A value in a query's result. It gets an alias and a depth if another query selects from that.
pub fn Field.computed(name: Str) -> Field { Field { alias: "", name, column: none, depth: 0 } }

Field is Shown {
  fn text(self) -> Text {
    column = @column else return "{@alias}.{@name} (of a subquery)"
    if column.table == @alias { "{column}" } else { "{column} (as {@alias})" }
  }
}

pub data Scope {
  fields: List<Field> = [],
  depth: Int = 0,
  item_names: List<Text> = [],  // names from the select list, which later clauses may use
  common_tables: Map<Text, List<Field>> = Map(),  // the results that WITH has named
}

pub fn Scope.nested(self) -> Scope { Scope { ..self, depth: @depth + 1 } }

// Leaves out this query's own tables, which a subquery in its FROM clause can't see.
pub fn Scope.enclosing(self) -> Scope {
  Scope { ..self, fields: @fields.filter(field => field.depth < @depth) }
}

fn Field.answers_to(self, name: Name) -> Bool {
  claim if result { @name == name.column }
  claim if @name == name.column and name.qualifier is none and not @is_merged { result }

  @name == name.column
    and if name.qualifier is some(alias) { @alias == alias } else { not @is_merged }
}

// Everything that a name could mean. An inner query's fields hide those of the queries around it.
pub fn Scope.candidates(self, name: Name) -> List<Field> {
  claim every field in result { @fields.has(field) and field.answers_to(name) }

  // A field that answers to the name is only left out for one in a deeper query.
  claim every field in @fields {
    if field.answers_to(name) {
      result.has(field) == every other in @fields {
        if other.answers_to(name) { other.depth <= field.depth }
      }
    }
  }

  innermost(@fields.filter(field => field.answers_to(name)))
}

// What `*` or `alias.*` stands for.
pub fn Scope.starred(self, qualifier: Text?) -> List<Field> {
  alias = qualifier else return @fields.filter(field => field.depth == @depth)
  innermost(@fields.filter(field => field.alias == alias))
}

fn innermost(fields: [Field]) -> List<Field> {
  deepest = fields.max_by(field => field.depth) else return []
  fields.filter(field => field.depth == deepest.depth)
}
