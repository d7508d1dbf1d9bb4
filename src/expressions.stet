// Parses SQL expressions down to the names that they mention. Precedence doesn't matter for that,
// but every token has to be accounted for, so that syntax we don't know can't hide a column.
import ./parser
import ./reader { Reader }
import ./syntax { Mention, Name }

// Words that can't be a column or an alias unless they're quoted.
const reserved = word_set("""
  all and as asc between by case collate cross desc distinct else end escape except fetch for from
  full group having ilike in inner intersect into is join lateral left like limit natural not offset
  on or order outer returning right select set then union using values when where window with
  """)

const constants = word_set("null default current_date current_time current_timestamp")

const operators = word_set("""
  + - * / % %% ^ & | = < > <= >= <> != || && @> <@ <-> -> ->> ~ ~* !~ !~*
  and or is in like ilike glob regexp between escape div mod
  """)

fn word_set(words: Str) -> Set<Text> { Set.of(words.words().map(word => "{word}")) }

pub fn sees_name(input: Reader) -> Bool {
  match input.peek() {
    some(:word(word)) => not reserved.has(word)
    some(:quoted(_)) => true
    else => false
  }
}

pub fn read(edit input: Reader, edit found: List<Mention>) {
  max_depth parser.max_nesting

  loop {
    while input.eat_any(["not", "-", "+", "~"]) {}
    read_operand(edit input, edit found)
    read_suffixes(edit input, edit found)
    if not eat_operator(edit input) { return }
  }
}

pub fn read_list(edit input: Reader, edit found: List<Mention>) {
  read(edit input, edit found)
  while input.eat(",") { read(edit input, edit found) }
}

// Reads an expression, and returns its name if it's nothing but a column.
pub fn read_named(edit input: Reader, edit found: List<Mention>) -> Name? {
  start = input.position
  starts_with_name = sees_name(input)
  count = found.size
  read(edit input, edit found)
  [:column(name)] = found[count..] else return none
  name_size = if name.qualifier is none { 1 } else { 3 }
  if starts_with_name and input.position - start == name_size { name } else { none }
}

pub fn skip_sort_direction(edit input: Reader) {
  _ = input.eat_any(["asc", "desc"])
  _ = input.eat_any(["nulls first", "nulls last"])
}

fn eat_operator(edit input: Reader) -> Bool {
  is_phrase = input.eat_any([
    "is distinct from",
    "is not distinct from",
    "not in",
    "not like",
    "not ilike",
    "not between",
    "similar to",
    "at time zone",
  ])
  if is_phrase { return true }

  some(:word(text) | :symbol(text)) = input.peek() else return false
  operators.has(text) and input.eat(text)
}

fn read_operand(edit input: Reader, edit found: List<Mention>) {
  if input.eat("(") { return read_parenthesized(edit input, edit found) }
  if input.eat("case") { return read_case(edit input, edit found) }
  if input.eat("array [") {
    if not input.sees("]") { read_list(edit input, edit found) }
    return input.need("]")
  }

  if eat_constant(edit input, edit found) { return }
  if input.eat_any(["left (", "right (", "all (", "values ("]) {
    return read_call(edit input, edit found)
  }

  if not sees_name(input) { fail input.unexpected("an expression") }
  var name = Name { qualifier: none, column: input.name() }
  while input.eat(".") {
    if input.eat("*") { return found.push(:star(name.column)) }
    name = Name { qualifier: name.column, column: input.name() }
  }

  if not input.eat("(") { return found.push(:column(name)) }

  if name.column == "extract" {
    _ = input.name()  // a part of a date, such as YEAR
    input.need("from")
  }

  // COUNT(*) counts rows, and reads no column.
  if input.eat("*") and name.column != "count" { found.push(:star(none)) }
  read_call(edit input, edit found)
}

// Consumes one of these words, which SQLite doesn't reserve.
fn eat_keyword(edit input: Reader, words: [Str], edit found: List<Mention>) -> Bool {
  some(:word(word)) = input.peek() else return false
  if not input.eat_any(words) { return false }
  found.push(:keyword(word))
  true
}

fn eat_constant(edit input: Reader, edit found: List<Mention>) -> Bool {
  if eat_keyword(
    edit input,
    ["true", "false", "current_user", "localtime", "localtimestamp"],
    edit found,
  ) {
    return true
  }

  is_interval =
    input.sees("interval") and input.peek(1) is some(:string | :number | :placeholder(_))
  is_date = input.peek(1) == :string and input.sees_any(["date", "time", "timestamp"])
  if is_interval or is_date {
    word = input.name()

    // Unlike `date '2020-01-01'`, `date 'Fecha'` may be a column and its alias.
    if input.rest().bytes is ['\'', first, ..] and not first.is_digit() {
      found.push(:keyword(word))
    }
  }

  match input.peek() {
    some(:string | :number | :placeholder(_)) => input.advance()
    some(:word(word)) if constants.has(word) => input.advance()
    else => return false
  }

  if is_interval {
    _ = input.eat_any(["year", "month", "week", "day", "hour", "minute", "second"])
  }

  true
}

fn read_parenthesized(edit input: Reader, edit found: List<Mention>) {
  if parser.sees_query(input) {
    found.push(:subquery(parser.read_statement(edit input)))
  } else {
    read_list(edit input, edit found)
  }

  input.need(")")
}

fn read_case(edit input: Reader, edit found: List<Mention>) {
  if not input.sees("when") { read(edit input, edit found) }
  while input.eat("when") {
    read(edit input, edit found)
    input.need("then")
    read(edit input, edit found)
  }

  if input.eat("else") { read(edit input, edit found) }
  input.need("end")
}

// Reads what follows a function's opening parenthesis.
fn read_call(edit input: Reader, edit found: List<Mention>) {
  if parser.sees_query(input) { return read_parenthesized(edit input, edit found) }

  _ = input.eat_any(["distinct", "all"])
    or eat_keyword(edit input, ["both", "leading", "trailing"], edit found)
  while not input.sees(")") {
    read(edit input, edit found)
    skip_sort_direction(edit input)
    if input.eat("as") { skip_type(edit input) }
    if not input.eat_any([",", "from", "for", "order by", "separator"]) { break }
  }

  input.need(")")
  if input.eat("filter ( where") { read_parenthesized(edit input, edit found) }
  if input.eat_any(["over (", "within group ("]) { read_window(edit input, edit found) }
}

fn read_window(edit input: Reader, edit found: List<Mention>) {
  while input.eat_any(["partition by", "order by", ","]) {
    read(edit input, edit found)
    skip_sort_direction(edit input)
  }

  if input.eat_any(["rows", "range"]) {
    while eat_constant(edit input, edit found)
      or input.eat_any(["between", "and", "unbounded", "preceding", "following", "current row"]) {}
  }

  input.need(")")
}

fn read_suffixes(edit input: Reader, edit found: List<Mention>) {
  loop {
    if input.eat("::") {
      skip_type(edit input)
    } else if input.eat("collate") {
      _ = input.name()
    } else if input.eat("[") {
      read(edit input, edit found)
      input.need("]")
    } else {
      return
    }
  }
}

fn skip_type(edit input: Reader) {
  _ = input.name()
  _ = input.eat_any(["precision", "varying"])
  if input.sees("(") { input.skip() }
  _ = input.eat_any(["with time zone", "without time zone", "[ ]"])
}
