fn columns_in(sql: Str) -> Text { parse(sql).columns().map(column => "{column}").join(" ") }

fn refusal(sql: Str) -> Text {
  _ = parse(sql) catch e { return "{e.line}: {e.message}" }
  "accepted"
}

test "columns are read in order, without their types and constraints" {
  sql = """
    CREATE TABLE IF NOT EXISTS catastro.Parcelas (
      id integer PRIMARY KEY,
      "Área" numeric(12, 2) CHECK ("Área" > 0),
      usos text[] DEFAULT ARRAY['a', 'b'],
      key varchar(20),
      CONSTRAINT una UNIQUE (id, key),
      KEY por_uso (usos)
    );
    create table zonas (id, nombre)
    """
  expect columns_in(sql)
    == "parcelas.id parcelas.área parcelas.usos parcelas.key zonas.id zonas.nombre"
}

test "the rest of a schema dump is passed over" {
  sql = """
    SET client_encoding = 'UTF8';
    CREATE FUNCTION f() RETURNS void AS $$ CREATE TABLE no (x int); $$ LANGUAGE sql;
    \\connect registro
    CREATE TABLE t (a int);
    ALTER TABLE t OWNER TO registro;
    ALTER TABLE ONLY t ADD CONSTRAINT k PRIMARY KEY (a);
    ALTER TABLE t ALTER COLUMN a DROP DEFAULT;
    CREATE VIEW v AS SELECT a FROM t;
    """
  expect columns_in(sql) == "t.a"
}

test "a layout that would be misread is refused, with its line" {
  expect refusal("") == "1: there's no CREATE TABLE statement"
  expect refusal("create table t (a);\ncreate table s.T (b)") == "2: there are two tables named t"
  expect refusal("create table t (a, A)") == "1: t has two columns named a"
  expect refusal("create table t (a int") == `1: expected ")", but found the end`
  expect refusal("create table t as select 1") == `1: expected "(", but found "as"`
  expect refusal("create table t (like u)") == "1: list the columns of t in place of LIKE"
  expect refusal("create table t (a) inherits (u)")
    == "1: list the columns of t in place of INHERITS"

  change = each("add b int", "add column b int", "drop column a", "rename a to b")
  expect refusal("create table t (a);\nalter table t {change};")
    == "2: make this change in the CREATE TABLE statement"
}

test "no column is lost, cut short or made up" {
  (definitions, expected) = each(
    ("n° int, área_m² int, precio$m2 int", "t.n° t.área_m² t.precio$m2"),
    ("a int, key geometry(Point, 4326)", "t.a t.key"),
    ("a int, fulltext por_a (a), key k using btree (a)", "t.a"),
    ("a int # uno, dos\n, b int", "t.a t.b"),
  )
  expect columns_in("create table t ({definitions})") == expected
}

test "a layout isn't accepted with some of its columns missing" {
  expect refusal(`create table t (a int comment 'd\'agua', b int comment 'd\'agua')`)
    == `1: write '' in place of \'`
  expect refusal("create table t (a int) as select b from u")
    == "1: list the columns of t in place of AS SELECT"
}

test "a column's name isn't taken for a change to its table" {
  expect columns_in("create table t (change int); alter table t add check (change > 0)")
    == "t.change"
}

test "a table has just the columns that it was written with, whatever is around them" {
  name = each(
    "b",
    "n°",
    "m²",
    "a\u{301}rea",
    "p$",
    "key",
    "index",
    "fulltext",
    "spatial",
    "exclude",
    "change",
    "generated",
  )
  definition = each(
    "",
    "varchar(20)",
    "geometry(Point, 4326)",
    "int references u (a)",
    "int comment 'd''agua, (x'",
    `text default '\'::text`,
    "int # d'agua, (x\n",
    "int -- d'agua, (x\n",
    "json check (a #> 'x' is null)",
  )
  constraint = each(
    "primary key (a)",
    "key (a)",
    "key k (a(10))",
    "index k ((a + 1))",
    "key k using btree (a)",
    "fulltext k (a)",
    "spatial key k (a)",
    "exclude (a with =)",
    "exclude using gist (a with =)",
  )
  sql = "\u{feff}# create table vieja (a);\ncreate table t (a int, {name} {definition}, {constraint}, z int) engine = x;"
  harmless = "alter table only t alter column {name} drop default, add {constraint}, drop key k;"
  expect columns_in(sql + harmless) == "t.a t.{name} t.z"

  for change in [
    "add {name} {definition}",
    "drop {name}",
    "drop {name} cascade",
    "change {name} c int",
  ] {
    expect refusal("{sql} alter table t add {constraint}, {change};")
      .ends_with("make this change in the CREATE TABLE statement")
  }
}
