fn kinds(sql: Str) -> List<Kind> { split(sql).map(token => token.kind) }

test "names are put in lower case, with or without quotes" {
  expect kinds("AÑO \"Área \"\"m2\"\"\" `Order`")
    == [:word("año"), :quoted("área \"m2\""), :quoted("order")]
}

test "every style of placeholder is known" {
  expect kinds("? %s") == [:placeholder(:positional('?')), :placeholder(:positional('%'))]
  expect kinds(":Zona") == [:placeholder(:named(':', "Zona"))]
  expect kinds("%(Zona)s") == [:placeholder(:named('%', "Zona"))]

  mark: Char = each('$', ':', '?')
  expect kinds("{mark}2") == [:placeholder(:numbered(mark, 2))]
}

test "a cast and a remainder aren't placeholders" {
  expect kinds("a::text") == [:word("a"), :symbol("::"), :word("text")]
  expect kinds("a%size") == [:word("a"), :symbol("%"), :word("size")]
  expect kinds("a%%s") == [:word("a"), :symbol("%%"), :word("s")]
}

test "strings and comments hide what's in them" {
  expect kinds("'it''s ?' -- ?\n /* :a */ $f$ ; ' $f$") == [:string, :string]
}

test "a number is one token" { expect kinds(each("1", "1.", ".5", "1.5e-3")) == [:number] }

test "a number may have a base, or underscores between its digits" {
  number = each("0x1F", "0Xff_ff", "0b101", "0o17", "1_000", "1_0.0_1e+1_0", "1.e3", ".5E2")
  expect kinds(number) == [:number]
}

fn is_grouped(text: Str, radix: Int) -> Bool {
  text.split('_').all(group => group.parse_digits(radix) is not none)
}

fn is_number(word: Str) -> Bool {
  for (prefix, radix) in [("0x", 16), ("0o", 8), ("0b", 2)] {
    if word.strip_prefix(prefix) is some(rest) { return is_grouped(rest, radix) }
  }

  (mantissa, exponent) = word.cut('e')
  is_grouped(mantissa, 10) and is_grouped(exponent else "0", 10)
}

test "a word that starts with a digit is one number or one name, and is never split" {
  var word: Text = each("0", "2")
  for _ in 0..each(0..4) {
    word.add(each("1", "9", "e", "E", "x", "b", "o", "_", "$", "°"))
  }

  name = word.lower_ascii()
  kind: Kind = if is_number(name) { :number } else { :word(name) }
  expect kinds("{word}-a,{word}") == [kind, :symbol("-"), :word("a"), :symbol(","), kind]
  if kind is :word(_) { expect kinds("{word}.{word}") == [kind, :symbol("."), kind] }
}

test "a number with a point or a sign in it isn't the start of a name" {
  expect kinds(each("1.5and", "1.and", "1e+3and")) == [:number, :word("and")]
}

test "what's left open is refused" {
  expect split(each("a 'b", "a \"b", "a /* b", "a $$ b")) fails scan.ParseError { .. }
}

test "any text is split in order, or refused" (sql: Text) {
  tokens = split(sql) catch _ { return }
  expect tokens.map(token => token.offset).is_sorted()
}
