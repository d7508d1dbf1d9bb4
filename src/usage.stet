// What a query does to the layout's columns, and what couldn't be settled about it.
import ./layout { Column }
import ./scope { Field, Scope }
import ./syntax { Name }

pub type Access = reads | writes

// A use isn't certain if the column is one candidate for an ambiguous name, or if it was found in
// SQL with a gap that isn't a value.
pub data Use { column: Column, access: Access, is_certain: Bool }

pub data Ambiguity { name: Name, candidates: List<Field> }

pub data Usage {
  uses: List<Use> = [],
  tables: List<Text> = [],
  ambiguities: List<Ambiguity> = [],
  unchecked: Text? = none,  // the first reason why the query may use more than is listed here
}

// Whether all that `other` records is recorded here too, apart from why it's unchecked.
pub spec fn Usage.includes(self, other: Usage) -> Bool {
  (every use in other.uses { @uses.has(use) })
    and (every table in other.tables { @tables.has(table) })
    and (every ambiguity in other.ambiguities { @ambiguities.has(ambiguity) })
    and (other.unchecked is none or @unchecked is not none)
}

// Whether the column is used in this way, for certain or as a candidate.
pub spec fn Usage.may_use(self, column: Column, access: Access) -> Bool {
  any use in @uses { use.column == column and use.access == access }
}

// Whether a name that means several things is reported with them all, and one that means nothing
// has left the query unchecked.
pub spec fn Usage.has_doubts(self, scope: Scope, name: Name) -> Bool {
  candidates = scope.candidates(name)
  (candidates.size <= 1 or @ambiguities.has(Ambiguity { name, candidates }))
    and (not candidates.is_empty() or scope.item_names.has(name.column) or @unchecked is not none)
}

pub fn Usage.mark_unchecked(edit self, reason: Str) {
  if @unchecked is none { @unchecked = reason }
}

// Adds what another query does, since one call may run any of several.
pub fn Usage.absorb(edit self, other: Usage) {
  // Nothing is lost, and nothing is made up.
  claim @includes(old self) and @includes(other)
  claim every use in @uses { (old @uses).has(use) or other.uses.has(use) }
  claim every table in @tables { (old @tables).has(table) or other.tables.has(table) }
  claim every ambiguity in @ambiguities {
    (old @ambiguities).has(ambiguity) or other.ambiguities.has(ambiguity)
  }

  claim (@unchecked is none) == (old @unchecked is none and other.unchecked is none)

  for use in other.uses { @uses.push_unique(use) }
  for table in other.tables { @tables.push_unique(table) }
  for ambiguity in other.ambiguities { @ambiguities.push_unique(ambiguity) }
  if other.unchecked is some(reason) { @mark_unchecked(reason) }
}

pub fn Usage.add_name(edit self, scope: Scope, name: Name, access: Access) {
  // Each candidate counts as used, and none is picked as the certain one.
  claim every field in scope.candidates(name) {
    if field.column is some(column) {
      @uses.has(Use { column, access, is_certain: scope.candidates(name).size == 1 })
    }
  }

  claim every use in @uses {
    (old @uses).has(use)
      or use.access == access
        and use.is_certain == (scope.candidates(name).size == 1)
        and scope.candidates(name).any(field => field.column == use.column)
  }

  claim if scope.candidates(name).size > 1 {
    @ambiguities.has(Ambiguity { name, candidates: scope.candidates(name) })
  }

  // A name that means nothing we know may be a column that we don't know of.
  claim if scope.candidates(name).is_empty()
      and (name.qualifier is not none or not scope.item_names.has(name.column)) {
    @unchecked is not none
  }

  candidates = scope.candidates(name)
  @add_fields(candidates, access, is_certain: candidates.size == 1)
  if candidates.size > 1 { @ambiguities.push_unique(Ambiguity { name, candidates }) }

  is_item = name.qualifier is none and scope.item_names.has(name.column)
  if candidates.is_empty() and not is_item { @mark_unchecked("its tables have no column {name}") }
}

// In GROUP BY, a name from the select list hides the columns of outer queries.
pub fn Usage.add_group_key(edit self, scope: Scope, name: Name) {
  claim @includes(old self)
  claim scope.item_names.has(name.column) or @has_doubts(scope, name)
  claim every field in scope.candidates(name) {
    if field.depth == scope.depth and field.column is some(column) { @may_use(column, :reads) }
  }

  is_own = scope.candidates(name).any(field => field.depth == scope.depth)
  if is_own or not scope.item_names.has(name.column) { @add_name(scope, name, :reads) }
}

pub fn Usage.add_star(edit self, scope: Scope, qualifier: Text?) {
  // A bare star reads each column of each of the query's own tables.
  claim every field in scope.fields {
    if qualifier is none and field.depth == scope.depth and field.column is some(column) {
      @uses.has(Use { column, access: :reads, is_certain: true })
    }
  }

  // So does `alias.*`, for each column that it stands for.
  claim every field in scope.starred(qualifier) {
    if field.column is some(column) { @uses.has(Use { column, access: :reads, is_certain: true }) }
  }

  claim if scope.starred(qualifier).is_empty() { @unchecked is not none }

  fields = scope.starred(qualifier)
  @add_fields(fields, :reads)
  if fields.is_empty() {
    @mark_unchecked("{Name { qualifier, column: "*" }} stands for no columns")
  }
}

pub fn Usage.add_fields(edit self, fields: [Field], access: Access, is_certain: Bool = true) {
  claim every field in fields {
    if field.column is some(column) { @uses.has(Use { column, access, is_certain }) }
  }

  claim every use in @uses {
    (old @uses).has(use)
      or use.access == access
        and use.is_certain == is_certain
        and fields.any(field => field.column == use.column)
  }

  for field in fields {
    if field.column is some(column) { @uses.push_unique(Use { column, access, is_certain }) }
  }
}

// There's no need to say that a query may read a column, if it also certainly does.
pub fn Usage.is_redundant(self, use: Use) -> Bool {
  not use.is_certain and @uses.has(Use { ..use, is_certain: true })
}
