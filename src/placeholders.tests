fn verdict(sql: Str, arguments: Arguments) -> Text { "{check(find(sql, arguments), arguments)}" }

test "each ? or %s takes one argument" {
  sql = each("a = ? and b = '?' and c = ?", "a = %s and b like 'x%%' and c = %s")
  expect verdict(sql, :sequence(2)) == "the arguments fit"
  expect verdict(sql, :sequence(1)) == "2 placeholders, but 1 argument"
  expect verdict(sql, :sequence(3)) == "2 placeholders, but 3 arguments"
  expect verdict(sql, :mapping(["a", "c"]))
    == "the arguments have names, but the placeholders don't"
  expect verdict(sql, :unknown) == "the arguments can't be counted"
}

test "a query with no placeholders takes no arguments" {
  expect verdict("select 1", :sequence(0)) == "the arguments fit"
  expect verdict("select 1", :sequence(1)) == "0 placeholders, but 1 argument"
}

test "numbered placeholders take as many as the highest" {
  expect verdict("$2, $1, $2", :sequence(2)) == "the arguments fit"
  expect verdict("$2, $1, $2", :sequence(3)) == "2 placeholders, but 3 arguments"
}

test "each name needs a key, and spare keys do no harm" {
  sql = each(":a, :b, :a", "%(a)s, %(b)s, %(a)s")
  expect verdict(sql, :mapping(["b", "a", "c"])) == "the arguments fit"
  expect verdict(sql, :mapping(["A", "c"])) == "no argument for a, b"
  expect verdict(sql, :sequence(0)) == "2 placeholders, but 0 arguments"
  expect verdict(sql, :sequence(2)) == "the placeholders have names, but the arguments don't"
}

test "each form of placeholder is a style of its own" {
  forms = ["?", "%s", "$#", ":#", "?#", ":a#", "%(a#)s"]
  first = each(forms)
  second = each(forms)
  noise = each("", "'%(', ", "/* %( */ ", "'? $1 :1 :a', ")
  sql = noise + "{first.replace("#", "1")}, {first.replace("#", "2")}, {second.replace("#", "3")}"
  arguments: Arguments = each(:sequence(3), :mapping(["a1", "a2", "a3"]), :unknown)
  expect (verdict(sql, arguments) == "the placeholders mix styles") == (first != second)
}

test "%s counts inside quotes, but only in a query of that style" {
  expect verdict("a = %s and b like '%sur'", :sequence(1)) == "2 placeholders, but 1 argument"
  expect verdict("a = %s and b like '%%sur'", :sequence(1)) == "the arguments fit"
  expect verdict("a = ? and b < strftime('%s')", :sequence(1)) == "the arguments fit"
}

test "the lowest number that's skipped is named, unless the count is wrong" {
  mark = each("$", ":", "?")
  expect verdict("{mark}1, {mark}3", :sequence(3)) == "no placeholder for argument 2"
  expect verdict("$5, $2, $1, $5, $5", :sequence(5)) == "no placeholder for argument 3"
  expect verdict("$1, $3", :unknown) == "the arguments can't be counted"
  expect verdict("$1, $3", :sequence(2)) == "3 placeholders, but 2 arguments"
  expect verdict("$1, $3", :sequence(4)) == "3 placeholders, but 4 arguments"
}

test "every key is spare if there are no placeholders" {
  expect verdict("select 1", :mapping(["a"])) == "the arguments fit"
}

test "%(name)s needs its key even inside quotes or a comment" {
  sql = each("a = %(a)s and b like '%(b)s'", "a = %(a)s -- and b = %(b)s", "b = '%(b)s'")
  expect verdict(sql, :mapping(["a"])) == "no argument for b"
  expect verdict("a = %(a)s and b like '%sur'", :mapping(["a"])) == "the placeholders mix styles"
  expect verdict(each("a = :a and b = '%(b)s'", "b like '%sur'"), :mapping(["a"]))
    == "the arguments fit"
  expect verdict("a = 1 -- and b = %(b)s", :sequence(0)) == "the arguments fit"
}
