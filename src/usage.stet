// What a query does to the layout's columns, and what couldn't be settled about it.
import ./layout { Column }
import ./scope { Field, Scope }
import ./syntax { Name }

pub type Access = reads | writes

// A use isn't certain if the column is one candidate for an ambiguous name.
pub data Use { column: Column, access: Access, is_certain: Bool }

pub data Ambiguity { name: Name, candidates: List<Field> }

pub data Usage {
  uses: List<Use> = [],
  tables: List<Text> = [],
  ambiguities: List<Ambiguity> = [],
  unchecked: Text? = none,  // the first reason why the query may use more than is listed here
}

pub fn Usage.mark_unchecked(edit self, reason: Str) {
  if @unchecked is none { @unchecked = reason }
}

pub fn Usage.add_name(edit self, scope: Scope, name: Name, access: Access) {
  candidates = scope.candidates(name)
  @add_fields(candidates, access, is_certain: candidates.size == 1)
  if candidates.size > 1 { @ambiguities.push_unique(Ambiguity { name, candidates }) }

  is_item = name.qualifier is none and scope.item_names.has(name.column)
  if candidates.is_empty() and not is_item { @mark_unchecked("its tables have no column {name}") }
}

pub fn Usage.add_star(edit self, scope: Scope, qualifier: Text?) {
  fields = scope.starred(qualifier)
  @add_fields(fields, :reads)
  if fields.is_empty() {
    @mark_unchecked("{Name { qualifier, column: "*" }} stands for no columns")
  }
}

pub fn Usage.add_fields(edit self, fields: [Field], access: Access, is_certain: Bool = true) {
  for field in fields {
    if field.column is some(column) { @uses.push_unique(Use { column, access, is_certain }) }
  }
}

// There's no need to say that a query may read a column, if it also certainly does.
pub fn Usage.is_redundant(self, use: Use) -> Bool {
  not use.is_certain and @uses.has(Use { ..use, is_certain: true })
}
