fn names_in(expression: Str) -> Text {
  [:select(select)] = parse("select 1 where {expression}") else panic("it's one SELECT")
  select.clauses
    .filter_map(mention => if mention is :column(name) { "{name}" } else { none })
    .join(" ")
}

fn refusal(sql: Str) -> Text {
  _ = parse(sql) catch e { return e.message }
  "accepted"
}

test "an expression gives its columns, and none of its other words" {
  expression = each(
    "a + -t.b * 2 > c",
    "not a between t.b and c",
    "a is not null and t.b not in (1, ?, c)",
    "a is distinct from t.b or c not like 'x%' escape '!'",
    "case a when 1 then t.b else c end",
    "cast(a as numeric(10, 2)) = t.b::double precision + c",
    "extract(year from a) = substring(t.b from 1 for c)",
    "a > date '2020-01-01' - interval 3 day and left(t.b, 2) = c collate nocase",
    "count(*) filter (where a) > sum(distinct t.b order by c desc)",
    "sum(a) over (partition by t.b order by c rows between 1 preceding and current row)",
    "a = any(array[catastro.t.b]) and public.st_area(c) > current_date",
  )
  expect names_in(expression) == "a t.b c"
}

test "an item is named by its alias or its column" {
  [:select(select)] =
    parse("select a, t.b, c as d, e f, g + 1, (h), -(i), t.*, *") else panic("it's one SELECT")
  names = select.items.map(item => match item {
    :value(name, _, _) => name else "-"
    :star(_) => "*"
  })

  expect names.join(" ") == "a b d f - - - * *"
}

test "tables keep their aliases and how they're joined" {
  [:select(select)] = parse(
    "select 1 from s.a, b x left outer join c as y using (id) natural join d"
  ) else panic("it's one SELECT")
  expect select.from == [
    FromItem { relation: :table("a"), alias: "a", join: :on([]) },
    FromItem { relation: :named("b"), alias: "x", join: :on([]) },
    FromItem { relation: :named("c"), alias: "y", join: :using(["id"]) },
    FromItem { relation: :named("d"), alias: "d", join: :natural },
  ]
}

test "a script has several statements" {
  expect parse("select 1; select 2 union select 3;").size == 2
}

test "what's outside the subset is refused, and not half read" {
  expect refusal("call inscribir(1)") == `expected a query, but found "call"`
  expect refusal("select a from t connect by b") == `expected the end, but found "by"`
  expect refusal("select a into u from t") == `expected the end, but found "into"`
  expect refusal("select * from vecinas(1)") == `expected the end, but found "("`
  expect refusal("select a, from t") == `expected an expression, but found "from"`
  expect refusal("select a from where b") == `expected a table, but found "where"`
}

test "deep nesting is refused, and a long condition isn't" {
  expect refusal(each("select ", "", "select * from ") + "(".repeat(100_000))
    == "it's nested too deeply"
  expect refusal("select 1 where a" + " or a".repeat(5000)) == "accepted"
}

test "a transaction's bounds are passed over, but a procedural block isn't" {
  expect parse("begin transaction; select 1; commit").size == 1
  expect refusal("begin inscribir(1); end") == `expected the end, but found "inscribir"`
}

test "text that one database runs and another skips is refused" {
  expect refusal("select a /*! , b */ from t") == "databases disagree on what /*! means"
  expect refusal(`select 1 where a = '\'' or b -- '`) == `databases disagree on what \' means`
  expect refusal(`select 1 where a like ? escape '\'`) == "accepted"
}

test "a comment that some database ends elsewhere is refused" {
  expect refusal("select a -- x\r, b\nfrom t") == "databases disagree on what a lone CR means"
  expect refusal("select a /* x /* y */ -- */ , b\nfrom t")
    == "databases disagree on what a nested /* means"
  expect refusal("select a /*M! , b */ from t") == "databases disagree on what /*M! means"
}

test "a query that's accepted has the names that PostgreSQL's comments leave" {
  var expression = "a", expected = "a", depth = 0, is_line_comment = false
  for _ in 0..5 {
    mark = each("/*", "*/", "--", "\r", "\r\n")
    match mark {
      "/*" if not is_line_comment => depth += 1
      "*/" if depth > 0 => depth -= 1
      "--" if depth == 0 => is_line_comment = true
      "\r" | "\r\n" => is_line_comment = false
      else => {}
    }

    expression += " {mark} + b"
    if depth == 0 and not is_line_comment { expected += " b" }
  }

  if refusal("select 1 where {expression}") == "accepted" {
    expect names_in(expression) == expected
  }
}

expect names_in("a /* x */ + b -- y\r\n + /* z */ c") == "a b c"

test "TOP and a parenthesis are refused at the start of any select list" {
  place = each(
    "#",
    "select (#)",
    "select * from (#) s",
    "select 1 where exists (#)",
    "select 1 union all #",
    "with w as (#) select 1",
    "insert into u #",
    "update u set c = (#)",
    "select 1; #",
  )
  start = each("select", "select all", "select distinct", "select distinct on (b)")
  top = each("TOP (?)", "top(5)", "Top /* n */\n(1 + 1)", "top (5) percent", "top (select 1)")
  items = each("a", "a, b", "\"a\"", "t.a", "*", "-a", "max(a)")
  expect refusal(place.replace("#", "{start} {top} {items} from t")) == "TOP isn't supported"
}

test "top is an ordinary name anywhere else" {
  items = each("top", "top + (a)", "top, (a)", "top.a", "a top", "a, top(b)", "\"top\"(a)")
  expect refusal("select {items} from top") == "accepted"
}
