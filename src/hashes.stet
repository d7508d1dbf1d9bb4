// Tells what a # means in a layout. It starts a comment in MySQL, and is an operator in PostgreSQL.
import scan

const doubt = "# may be an operator or a comment here, so use parentheses or --"

type Statement = create_table | alter_table | other

// How far a table's column or constraint has got, or one change of an ALTER TABLE.
type Stage =
  | no_default
  | in_default
  | after_default
  | foreign_key  // It isn't a column, though it may say ON DELETE SET DEFAULT.

// Where the tokens so far have got to.
pub type Context {
  statement: Statement = :other,
  stage: Stage = :no_default,
  previous: Text = "",
  depth: Int = 0,                 // of brackets
  expression_depth: Int? = none,  // just outside an expression's parentheses, while they're open
  last_guess: Size? = none,       // where this statement has a # that may be meant the other way
}

pub fn Context.new() -> Context { Context {} }

// Whether the # that comes next starts a comment. Fails if either reading could be meant.
pub fn Context.starts_comment(edit self, input: scan.Scanner) -> Bool {
  if input.rest.starts_with("#>") { return false }
  if @expression_depth is none and @stage is :no_default | :foreign_key { return true }

  @last_guess = input.offset()
  if @expression_depth is not none { return false }
  (line, _) = input.rest.cut('\n')
  if line.has(',') { fail input.error(doubt) }
  true
}

// Moves past a token. `text` is empty unless that's a word or a symbol.
pub fn Context.advance(edit self, text: Str, input: scan.Scanner) {
  match (@previous[..], text) {
    (_, ";" | "create") => self = Context {}
    ("alter", "table") => self = Context { statement: :alter_table }
    ("create" | "unlogged" | "foreign", "table") => @statement = :create_table
    (_, "(" | "[") => {
      if text == "(" and @opens_expression() { @expression_depth = @expression_depth else @depth }
      @depth += 1
    }
    (_, ")" | "]") => {
      @depth -= 1
      if @expression_depth == @depth { @expression_depth = none }
      if @statement is :create_table and @depth == 0 { self = Context { last_guess: @last_guess } }

      // With one too many, the table would end before its last columns.
      if @depth < 0 and @last_guess is some(offset) { fail input.error_at(offset, doubt) }
    }
    else => if @is_in_definition() { @stage = @next_stage(text) }
  }

  @previous = text
}

// Whether we're in a column, a constraint or a change, and outside any brackets of its own.
fn Context.is_in_definition(self) -> Bool {
  (@statement, @depth) is (:create_table, 1) | (:alter_table, 0)
}

fn Context.opens_expression(self) -> Bool {
  @previous is "check" | "default"
    or @previous == "as" and @is_in_definition()
    or @stage is :in_default
}

fn Context.next_stage(self, text: Str) -> Stage {
  match (@stage, @previous[..], text) {
    (_, _, ",") | (_, "drop", "default") => :no_default
    (_, "default", "charset" | "character" | "collate") if @statement is :alter_table => :no_default
    (:no_default, "foreign", "key") | (:foreign_key, _, _) => :foreign_key
    (_, _, "default") => :in_default
    (:in_default, _, "references" | "identity" | "primary" | "unique" | "on") => :after_default
    else => @stage
  }
}
