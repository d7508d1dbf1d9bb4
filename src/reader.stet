// A position in a list of SQL tokens, for the parsers of layouts and queries.
import scan
import ./tokens { Kind, Token }

pub type Reader { sql: Str, tokens: List<Token>, pub readonly position: Size = 0 }

pub fn Reader.new(sql: Str, is_layout: Bool = false) -> Reader {
  Reader { sql, tokens: tokens.split(sql, is_layout) }
}

pub fn Reader.is_at_end(self) -> Bool { @position >= @tokens.size }

pub fn Reader.peek(self, ahead: Size = 0) -> Kind? { @tokens.get(@position + ahead)?.kind }

// The SQL as it's written, from the next token on.
pub fn Reader.rest(self) -> Str { @sql[@offset()..] }

pub fn Reader.offset(self) -> Size { @tokens.get(@position)?.offset else @sql.size }

pub fn Reader.advance(edit self) { @position += 1 }

// Whether these keywords or symbols come next. Spaces separate them, as in "group by".
pub fn Reader.sees(self, phrase: Str) -> Bool {
  var at = @position
  for part in phrase.words() {
    token = @tokens.get(at) else return false
    match token.kind {
      :word(text) | :symbol(text) if text == part => at += 1
      else => return false
    }
  }

  true
}

pub fn Reader.sees_any(self, phrases: [Str]) -> Bool { phrases.any(phrase => @sees(phrase)) }

pub fn Reader.eat(edit self, phrase: Str) -> Bool {
  if not @sees(phrase) { return false }
  @position += phrase.words().count()
  true
}

// Consumes the first of the phrases that comes next.
pub fn Reader.eat_any(edit self, phrases: [Str]) -> Bool {
  for phrase in phrases {
    if @eat(phrase) { return true }
  }

  false
}

pub fn Reader.need(edit self, phrase: Str) {
  if not @eat(phrase) { fail @unexpected("\"{phrase.upper_ascii()}\"") }
}

pub fn Reader.name(edit self) -> Text {
  some(:word(name) | :quoted(name)) = @peek() else fail @unexpected("a name")
  @advance()
  name
}

// Reads a name such as catastro.parcelas, and leaves out its schema.
pub fn Reader.table_name(edit self) -> Text {
  var name = @name()
  while @eat(".") { name = @name() }
  name
}

// Passes over one token, or over a pair of brackets and all that's in it.
pub fn Reader.skip(edit self) {
  var depth = 0
  loop {
    if @is_at_end() or @sees(";") { fail @unexpected("\")\"") }
    if @sees_any(["(", "["]) { depth += 1 }
    if @sees_any([")", "]"]) { depth -= 1 }
    @advance()
    if depth <= 0 { return }
  }
}

pub fn Reader.error(self, message: Str) -> scan.ParseError {
  scan.new(@sql).error_at(@offset(), message)
}

pub fn Reader.unexpected(self, wanted: Str) -> scan.ParseError {
  found = match @peek() {
    some(:word(text) | :quoted(text) | :symbol(text)) => "\"{text}\""
    some(:placeholder(_)) => "a placeholder"
    some(:string) => "a string"
    some(:number) => "a number"
    none => "the end"
  }

  @error("expected {wanted}, but found {found}")
}
