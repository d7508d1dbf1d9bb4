import ./samples { template }

fn filled(sql: Str) -> Filled { template(sql).fill() }

test "quoted text and page bounds are taken on trust" {
  sql = each(
    "a = '«x»'",
    "ñ like '%«x»%' and b = %s",
    "a like '%(«x»)%'",
    "a = 'D''«x»'''",
    "a = N'-- \"«x»\"'",
    "/* ' */ \"'\" = '«x»'",
    "LIMIT «x»",
    "(select 1 limit /* c */ «x»)",
    "limit «x» offset 5",
    "limit «x», 5",
    "limit ?, «x»;",
    "offset «x» rows",
    "limit «x» for update",
  )
  expect filled(sql) == Filled { sql: sql.replace("«x»", "1"), pasted: ["x"] }
}

test "a number is a value that needs no trust" {
  sql = each("a=«n»", "a = -«n».5", "a = 20«n»", "'z_«n»'", "$$«n»$$", "limit «n» + 1", "a = '«n»")
  expect filled(sql) == Filled { sql: sql.replace("«n»", "1") }
}

test "a list of placeholders is a value, but in quotes it's text" {
  mark = each("?", "%s")
  expect filled("in («{mark}»)") == Filled { sql: "in ({mark})", has_list: true }
  expect filled("'«{mark}»'") == Filled { sql: "'{mark}'", pasted: [mark], has_list: mark == "%s" }
}

test "no gap is a value in a comment, a name or a placeholder" {
  name = each("x", "n", "?", "%s")
  sql = each(
    "/* '#' */ a",
    "a -- limit #",
    "a /* #",
    "\"#\"",
    "\"'#'\"",
    "\"a #",
    "`#`",
    "parcelas_#",
    "#_parcelas",
    "#do",
    "2do#",
    "\"a\"#",
    "limit#",
    "$#",
    "?#",
    "#?",
    "%s#",
    ":a#",
    "%(a#)s",
    "'%(a#)s'",
  )
  expect filled(sql.replace("#", "«{name}»")).blamed == name
}

test "a number isn't a value if it makes a name or a placeholder" {
  expect filled(each("p.«n»", "«n».area", "a = :«n»")).blamed == "n"
}

test "the first gap that isn't a value is blamed" {
  sql = each(
    "«x»",
    "id = «x»",
    "a = 'a' and «x» and b = 'b'",
    "a = ''«x»''",
    "a = $$'«x»'$$",
    "a = '«y»' and b = «n» and c in («?») order by «x», «z»",
    "a = '«y»' and b = '«n»«x»",
    "limit «x» + 1",
    "limit 1 + «x»",
    "limit «x»0",
    "limit «x»«y»",
    "limit «x»::int",
    "limit «y» «x»",
    "\"limit\" «x»",
    "t.offset «x» 5",
    "fetch first «x» rows only",
  )
  expect filled(sql).blamed == "x"
}

test "another gap is taken as one value, or else left out if it's at the very end" {
  (sql, expected) = each(
    ("select a from t where «x»", "select a from t where 1"),
    ("select «x» from t where b = '«y»' «z»\n ", "select 1 from t where b = '1' "),
    ("select a from t«x»", "select a from t"),
    ("select a from t_«n» where b", "select a from t_ 1  where b"),
    ("select a from t «x» «y»", "select a from t 1 "),
  )
  expect filled(sql).sql == expected
}

test "any template can be filled" (sql: Template) { expect sql.fill().sql.starts_with(sql.start) }
