// Splits SQL into tokens. Names are put in lower case here, so nothing later has to think of case.
import scan
import unicode
import ./hashes

pub type Ordinal = Int where it >= 1

// Its mark is its first character.
pub type Placeholder =
  | positional(mark: Char)         // ? or %s
  | numbered(mark: Char, Ordinal)  // $1, :1 or ?1
  | named(mark: Char, Text)        // :zona or %(zona)s

pub type Kind =
  | word(Text)    // a keyword or a name
  | quoted(Text)  // a name in quotes, which is never a keyword
  | symbol(Text)
  | placeholder(Placeholder)
  | string
  | number

pub data Token { kind: Kind, offset: Size }

// Where a token is. It has no kind if it's a quote or a comment that's never closed.
pub data Span { kind: Kind?, start: Size, end: Size }

const tag_letters = ascii_set_where(c => c is 'a'..='z' | 'A'..='Z' | '_')

// A symbol comes before any other that it starts with.
const long_symbols: List<Text> = [
  "->>", "<->", "!~*", "->", "::", "<=", ">=", "<>", "!=", "||", "&&", "@>", "<@", "!~", "~*", "%%",
]

fn scanner(sql: Str) -> scan.Scanner {
  scan.new(sql, scan.Comments { line: "--", open: "/*", close: "*/" })
}

// In a query, # is always a symbol. In a layout it may start a comment, as hashes.stet decides.
pub fn split(sql: Str, is_layout: Bool = false) -> List<Token> {
  var input = scanner(sql)
  var tokens = List<Token>(), context = hashes.Context()
  while input.skip_to_token() is not none {
    offset = input.offset()
    if is_layout and input.rest.starts_with("#") and context.starts_comment(input) {
      _ = input.eat_until('\n')
      continue
    }

    kind = read_token(edit input)
    if is_layout {
      context.advance(if kind is :word(text) | :symbol(text) { text } else { "" }, input)
    }

    tokens.push(Token { kind, offset })
  }

  tokens
}

// Unlike `split`, this takes SQL that's unfinished.
pub fn spans(sql: Str) -> List<Span> {
  var input = scanner(sql), found = List<Span>()
  while input.skip_to_token() is not none {
    start = input.offset()
    kind = read_token(edit input) catch _ {
      return found + [Span { kind: none, start, end: sql.size }]
    }

    found.push(Span { kind, start, end: input.offset() })
  }

  found
}

fn read_token(edit input: scan.Scanner) -> Kind {
  if input.rest.starts_with("/*") { fail input.error("a comment is never closed") }
  if eat_placeholder(edit input) is some(placeholder) { return :placeholder(placeholder) }
  if eat_string(edit input) { return :string }
  if eat_number(edit input) { return :number }
  for quote in ["\"", "`"] {
    if input.eat(quote) {
      return :quoted(unicode.lower(read_quoted(edit input, quote)))
    }
  }

  word = read_word(edit input)
  if not word.is_empty() { return :word(unicode.lower(word)) }
  for symbol in long_symbols {
    if input.eat(symbol) { return :symbol(symbol) }
  }

  char = input.next() else panic("the caller saw a token here")
  :symbol("{char}")
}

fn read_word(edit input: scan.Scanner) -> Str {
  input.eat_chars_while(char => is_name_char(char) or char == '$')
}

// Outside ASCII, a name isn't limited to letters, so n° is one. U+FEFF is a byte-order mark.
fn is_name_char(char: Char) -> Bool {
  char is 'a'..='z' | 'A'..='Z' | '0'..='9' | '_'
    or Int(char) > 127 and not char.is_space() and char != '\u{feff}'
}

fn eat_placeholder(edit input: scan.Scanner) -> Placeholder? {
  var ahead = input
  placeholder = try read_placeholder(edit ahead)
  input = ahead
  placeholder
}

fn read_placeholder(edit input: scan.Scanner) -> Placeholder? {
  if input.eat("%(") {
    key = input.eat_until(')')
    return if input.eat(")s") { :named('%', key) } else { none }
  }

  mark = try input.next()
  if mark is not '%' | '?' | ':' | '$' { return none }

  name = input.eat_chars_while(is_name_char)
  if mark == '%' {
    return if name == "s" { :positional(mark) } else { none }
  }

  if name.to_int() is some(number) { return :numbered(mark, try Ordinal.of(number)) }

  if mark == '?' and name.is_empty() { return :positional(mark) }
  if mark == ':' and not name.is_empty() { :named(mark, name) } else { none }
}

fn eat_number(edit input: scan.Scanner) -> Bool {
  var number = input, word = copy input
  if not read_number(edit number) { return false }

  // The 2 in 2do_apellido, and the .2 in t.2do_apellido, are only where a name starts.
  _ = word.eat(".")
  _ = read_word(edit word)
  if word.offset() > number.offset() { return false }

  input = number
  true
}

fn read_number(edit input: scan.Scanner) -> Bool {
  if input.peek_byte() is not some('0'..='9' | '.') { return false }

  has_base = eat_digits(edit input, after: ["0x", "0X"], radix: 16)
    or eat_digits(edit input, after: ["0o", "0O"], radix: 8)
    or eat_digits(edit input, after: ["0b", "0B"], radix: 2)
  if has_base { return true }

  has_whole = eat_digits(edit input)
  has_fraction = input.eat(".") and eat_digits(edit input)
  _ = eat_digits(edit input, after: ["e", "e+", "e-", "E", "E+", "E-"])
  has_whole or has_fraction
}

// Consumes one of the prefixes with its digits, as in 1_000, or else nothing.
fn eat_digits(edit input: scan.Scanner, after: [Str] = [""], radix: Int = 10) -> Bool {
  start = input.offset()
  for prefix in after {
    var ahead = input
    if not ahead.eat(prefix) { continue }
    while not ahead.eat_chars_while(char => char.to_digit(radix) is not none).is_empty() {
      input = ahead
      if not ahead.eat("_") { break }
    }

    if input.offset() > start { return true }
  }

  false
}

fn eat_string(edit input: scan.Scanner) -> Bool {
  if input.rest.bytes is ['b' | 'B' | 'e' | 'E' | 'n' | 'N' | 'x' | 'X', '\'', ..] {
    _ = input.next()
  }

  if input.eat("'") {
    _ = read_quoted(edit input, "'")
    return true
  }

  // PostgreSQL's $tag$ … $tag$, which a schema dump puts around a function's body.
  var ahead = input
  if not ahead.eat("$") { return false }
  tag = "${ahead.eat_while(tag_letters)}$"
  if not ahead.eat("$") { return false }
  _ = ahead.eat_until_text(tag)
  if not ahead.eat(tag) { fail input.error("a quote is never closed") }

  input = ahead
  true
}

// Reads what follows an opening quote. A doubled quote stands for itself.
fn read_quoted(edit input: scan.Scanner, quote: Str) -> Text {
  start = input.offset()
  var text = ""
  loop {
    text.add(input.eat_until_text(quote))
    if not input.eat(quote) { fail input.error_at(start, "a quote is never closed") }
    if not input.eat(quote) { return text }
    text.add(quote)
  }
}
