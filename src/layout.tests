fn columns_in(sql: Str) -> Text { parse(sql).columns().map(column => "{column}").join(" ") }

fn refusal(sql: Str) -> Text {
  _ = parse(sql) catch e { return "{e.line}: {e.message}" }
  "accepted"
}

test "columns are read in order, without their types and constraints" {
  sql = """
    CREATE TABLE IF NOT EXISTS catastro.Parcelas (
      id integer PRIMARY KEY,
      "Área" numeric(12, 2) CHECK ("Área" > 0),
      usos text[] DEFAULT ARRAY['a', 'b'],
      key varchar(20),
      CONSTRAINT una UNIQUE (id, key),
      KEY por_uso (usos)
    );
    create table zonas (id, nombre)
    """
  expect columns_in(sql)
    == "parcelas.id parcelas.área parcelas.usos parcelas.key zonas.id zonas.nombre"
}

test "the rest of a schema dump is passed over" {
  sql = """
    SET client_encoding = 'UTF8';
    CREATE FUNCTION f() RETURNS void AS $$ CREATE TABLE no (x int); $$ LANGUAGE sql;
    \\connect registro
    CREATE TABLE t (a int);
    ALTER TABLE t OWNER TO registro;
    ALTER TABLE ONLY t ADD CONSTRAINT k PRIMARY KEY (a);
    ALTER TABLE t ALTER COLUMN a DROP DEFAULT;
    CREATE VIEW v AS SELECT a FROM t;
    """
  expect columns_in(sql) == "t.a"
}

test "a layout that would be misread is refused, with its line" {
  expect refusal("") == "1: there's no CREATE TABLE statement"
  expect refusal("create table t (a);\ncreate table s.T (b)") == "2: there are two tables named t"
  expect refusal("create table t (a, A)") == "1: t has two columns named a"
  expect refusal("create table t (a int") == `1: expected ")", but found the end`
  expect refusal("create table t as select 1") == `1: expected "(", but found "as"`
  expect refusal("create table t (like u)") == "1: list the columns of t in place of LIKE"
  expect refusal("create table t (a) inherits (u)")
    == "1: list the columns of t in place of INHERITS"

  change = each("add b int", "add column b int", "drop column a", "rename a to b")
  expect refusal("create table t (a);\nalter table t {change};")
    == "2: make this change in the CREATE TABLE statement"
}

test "no column is lost, cut short or made up" {
  (definitions, expected) = each(
    ("n° int, área_m² int, precio$m2 int", "t.n° t.área_m² t.precio$m2"),
    ("a int, key geometry(Point, 4326)", "t.a t.key"),
    ("a int, fulltext por_a (a), key k using btree (a)", "t.a"),
    ("a int # uno, dos\n, b int", "t.a t.b"),
  )
  expect columns_in("create table t ({definitions})") == expected
}

test "a layout isn't accepted with some of its columns missing" {
  expect refusal(`create table t (a int comment 'd\'agua', b int comment 'd\'agua')`)
    == `1: write '' in place of \'`
  expect refusal("create table t (a int) as select b from u")
    == "1: list the columns of t in place of AS SELECT"
}

test "a column's name isn't taken for a change to its table" {
  expect columns_in("create table t (change int); alter table t add check (change > 0)")
    == "t.change"
}

test "a table has just the columns that it was written with, whatever is around them" {
  name = each(
    "b",
    "n°",
    "m²",
    "a\u{301}rea",
    "p$",
    "2do",
    "key",
    "index",
    "fulltext",
    "spatial",
    "exclude",
    "change",
    "generated",
  )
  definition = each(
    "",
    "varchar(20)",
    "geometry(Point, 4326)",
    "int references u (a)",
    "int comment 'd''agua, (x'",
    `text default '\'::text`,
    "int # d'agua, (x\n",
    "int -- d'agua, (x\n",
    "json check (a #> 'x' is null)",
  )
  constraint = each(
    "primary key (a)",
    "key (a)",
    "key k (a(10))",
    "index k ((a + 1))",
    "key k using btree (a)",
    "fulltext k (a)",
    "spatial key k (a)",
    "exclude (a with =)",
    "exclude using gist (a with =)",
  )
  sql = "\u{feff}# create table vieja (a);\ncreate table t (a int, {name} {definition}, {constraint}, z int) engine = x;"
  harmless = "alter table only t alter column {name} drop default, add {constraint}, drop key k;"
  expect columns_in(sql + harmless) == "t.a t.{name} t.z"

  for change in [
    "add {name} {definition}",
    "drop {name}",
    "drop {name} cascade",
    "change {name} c int",
  ] {
    expect refusal("{sql} alter table t add {constraint}, {change};")
      .ends_with("make this change in the CREATE TABLE statement")
  }
}

const doubtful_hash = "# may be an operator or a comment here, so use parentheses or --"

// Nothing here has any bearing on a # in the next statement.
fn each_preamble() -> Str {
  each("", "copy u from stdin; default :-( check (", "create domain d int default 0", "1) as")
}

test "no # in an expression's parentheses hides a column" {
  expression = each("a # 2", "(a # 2) # f(1, a#2)", "j #- array['a', 'b']", "a\n# 2", "a # ')'")
  clause = each(
    "check (@)",
    "default 0 not null check (@)",
    "default (@)",
    "default 1 + abs(@)",
    "default array[1, (@)]",
    "default case when true then (@) end",
    "references u (a) on delete set default default abs(@)",
    "generated always as (@) stored",
    "as (@)",
  ).replace("@", expression)
  gap = each(" ", "\n", " # d'agua, (x\n")
  columns = "a int,{gap}b int {clause},{gap}check ({expression}),{gap}z int"
  sql = "{each_preamble()}\ncreate table t ({columns}){gap}create table u (y int)"
  expect columns_in(sql) == "t.a t.b t.z u.y"
}

test "no # in an expression's parentheses hides a statement or a change" {
  sql = "create table t (a int); alter table t "
    + each("add constraint c check (a # 2 = 1)", "alter a set default abs(1 # 2)")
  expect columns_in("{sql}; create table u (y int)") == "t.a u.y"
  expect refusal("{sql}, add b int") == "1: make this change in the CREATE TABLE statement"

  domain = "create domain d int {each("check (value # 2 = 1)", "default (1 # 2)")}"
  expect columns_in("{domain}; create table u (y d)") == "u.y"
}

test "any other # starts a comment, unless it's between a column's DEFAULT and a comma" {
  // A comment goes at each mark in turn. A ! comes after a DEFAULT in its column.
  marked = """
    ~ {each_preamble()}
    create ~ unlogged table t ~ ( ~ a ~ numeric( ~ 9, ~ 2) ~ default ! 1 ! not null ! , ~
      "default" int ~ check ~ (a > 0) ~ , b int default (1) ! references u ( ! a) ! , ~
      c int[] default array[1 ! , 2 ! ] ! , d int generated always as ~ (a) ~ stored ~ ,
      e int generated by default ! as identity ( ! start with 1) ! ,
      foreign key ( ~ a) references u ( ~ a) on delete set default ~ , z int default 0 !
    ) ~ default charset = utf8 ~ partition by hash ( ~ a) ~ ; ~
    alter table t ~ alter a set default 1 ! , ~ alter b drop default ~ , default charset = utf8 ~ ,
      add foreign key (a) references u on delete set default ~ , alter c set default 1 !
    create ~ view v as ( ~ select a ~ from t); ~ insert into t values (default ~ , 1) ~
    """
  marks = marked.bytes.count(byte => byte is '~' | '!')
  chosen = each(0..marks)
  comment = each("# d'agua (x", "# 2,", "# d'agua, (x")

  var sql = "", seen = 0, expected = "accepted"
  for char in marked.chars {
    if char is not '~' | '!' {
      sql.push_char(char)
      continue
    }

    if seen == chosen {
      sql.add("{comment}\n")
      if char == '!' and comment.has(',') { expected = "{sql.count("\n")}: {doubtful_hash}" }
    }

    seen += 1
  }

  expect refusal(sql) == expected
  if expected == "accepted" {
    expect columns_in(sql) == "t.a t.default t.b t.c t.d t.e t.z"
  }
}

test "a table isn't cut short by a # that was meant the other way" {
  definition = each("check (a > 0 # 1) positivo\n)", "default 1 # (2\n+ 3)")
  expect refusal("create table t (\na int {definition},\nz int)") == "2: {doubtful_hash}"
}

test "a table that's dropped and then created as a view is left out, however that's written" {
  drop = each(
    "drop table v",
    "DROP TABLE IF EXISTS `V`",
    "drop table if exists x, s.v, y cascade",
    "drop foreign table v",
    "drop table v; drop view if exists v",
  )
  view = each(
    "view v",
    "or replace view s.\"V\" (b)",
    "temp view if not exists v",
    "materialized view v with (fillfactor = 70)",
    "algorithm=undefined definer=`r`@`%` sql security definer view `v`",
    "definer = 'r'@'h' view v",
    "definer = view@h view v",
    "definer = current_user() view v",
  )
  statements: List<Text> = [
    "create table t (a)",
    "create table v (b) engine = x",
    each("", "alter table t owner to r"),
    drop,
    "create table u (c)",
    "create table w (d)",
    "create {view} as select a from t",
  ]
  expect columns_in(statements.join(each(";\n", "\n"))) == "t.a u.c w.d"
}

test "a table is only left out if it's created, dropped and made a view, in that order" {
  created_at = each(0..4)
  var sql = "create table t (a);", is_dropped = false, is_view = false
  for at in 0..4 {
    statement = if at == created_at {
      "create table v (b)"
    } else {
      each(
        "drop table v",
        "create view v as select a from t",
        "drop table x",
        "drop view v",
        "create view x as select view v from v",
        "create index v on t (a)",
        "drop table [x]",
        "grant create view, select on t to r",
      )
    }

    if statement == "drop table v" and at > created_at { is_dropped = true }
    if statement.starts_with("create view v") and is_dropped { is_view = true }
    sql.add("{statement};")
  }

  expect columns_in(sql) == if is_view { "t.a" } else { "t.a v.b" }
}
