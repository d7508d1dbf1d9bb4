fn kinds(sql: Str) -> List<Kind> { split(sql).map(token => token.kind) }

test "names are put in lower case, with or without quotes" {
  expect kinds("AÑO \"Área \"\"m2\"\"\" `Order`")
    == [:word("año"), :quoted("área \"m2\""), :quoted("order")]
}

test "every style of placeholder is known" {
  expect kinds("? %s") == [:placeholder(:positional), :placeholder(:positional)]
  expect kinds(each("$2", ":2", "?2")) == [:placeholder(:numbered(2))]
  expect kinds(each(":Zona", "%(Zona)s")) == [:placeholder(:named("Zona"))]
}

test "a cast and a remainder aren't placeholders" {
  expect kinds("a::text") == [:word("a"), :symbol("::"), :word("text")]
  expect kinds("a%size") == [:word("a"), :symbol("%"), :word("size")]
  expect kinds("a%%s") == [:word("a"), :symbol("%%"), :word("s")]
}

test "strings and comments hide what's in them" {
  expect kinds("'it''s ?' -- ?\n /* :a */ $f$ ; ' $f$") == [:string, :string]
}

test "a number is one token" { expect kinds(each("1", "1.", ".5", "1.5e-3")) == [:number] }

test "what's left open is refused" {
  expect split(each("a 'b", "a \"b", "a /* b", "a $$ b")) fails scan.ParseError { .. }
}

test "any text is split in order, or refused" (sql: Text) {
  tokens = split(sql) catch _ { return }
  expect tokens.map(token => token.offset).is_sorted()
}
