import ./samples { registry }
import ./usage { Access }

// The columns in alphabetical order, with a ? after any that's only a candidate.
fn listed(usage: Usage, access: Access) -> Text {
  usage.uses
    .filter(use => use.access == access)
    .map(use => if use.is_certain { "{use.column}" } else { "{use.column}?" })
    .sorted()
    .join(" ")
}

fn settled(sql: Str) -> Usage {
  usage = resolve(sql, registry())
  expect usage.unchecked == none
  expect usage.ambiguities == []
  usage
}

fn reads(sql: Str) -> Text { listed(settled(sql), :reads) }

fn writes(sql: Str) -> Text { listed(settled(sql), :writes) }

fn ambiguities(sql: Str) -> List<Text> {
  resolve(sql, registry()).ambiguities.map(found => {
    "{found.name}: {found.candidates.map(field => "{field}").join(", ")}"
  })
}

test "aliases lead to their tables" {
  expect reads("SELECT P.Area, nombre FROM parcelas p JOIN titulares AS t ON t.parcela_id = p.id")
    == "parcelas.area parcelas.id titulares.nombre titulares.parcela_id"
  expect reads("select parcelas.id from titulares parcelas, parcelas titulares") == "titulares.id"
}

test "a star reads each column that it stands for" {
  expect reads("select * from parcelas, zonas")
    == "parcelas.area parcelas.id parcelas.zona_id zonas.nombre zonas.zona_id"
  expect reads("select {each("z.*", "to_json(z.*)")} from parcelas, zonas z")
    == "zonas.nombre zonas.zona_id"
  expect reads("select 1 from parcelas where exists (select * from zonas)")
    == "zonas.nombre zonas.zona_id"
}

test "counting rows uses the table, but none of its columns" {
  expect settled("select count(*) from zonas") == Usage { tables: ["zonas"] }
}

test "a subquery looks at its own tables first, and then outward" {
  expect reads("select 1 from parcelas where 1 in (select id from titulares where area > 0)")
    == "parcelas.area titulares.id"
  expect reads("select x.id from (select area as id from parcelas) x") == "parcelas.area"
}

test "later clauses can use the names in the select list" {
  expect reads("select area as id from parcelas order by id") == "parcelas.area"
  expect reads("select area as id from parcelas order by id + 1") == "parcelas.area parcelas.id"
  expect reads("select sum(area) total from parcelas group by zona_id having total > 1")
    == "parcelas.area parcelas.zona_id"
  expect reads("select nombre from zonas union all (select nombre from titulares) order by nombre")
    == "titulares.nombre zonas.nombre"
}

test "ORDER BY may mean a table's column, though an output has its name" {
  expect reads("select (select z.nombre from titulares order by nombre) from zonas z")
    == "titulares.nombre zonas.nombre"
  expect reads("select z.nombre from zonas z, titulares order by nombre") == "zonas.nombre"
}

test "a column that a join shares is read on both sides, and isn't ambiguous" {
  join = each("join zonas using (zona_id)", "natural left join zonas")
  expect reads("select zona_id from parcelas {join}") == "parcelas.zona_id zonas.zona_id"
  expect ambiguities("select zona_id from (select * from parcelas {join}) x") == []
}

test "an ambiguous name has all its candidates" {
  sql = "select id from parcelas, zonas, titulares t, parcelas vecina"
  expect ambiguities(sql) == ["id: parcelas.id, titulares.id (as t), parcelas.id (as vecina)"]
  expect listed(resolve(sql, registry()), :reads) == "parcelas.id? titulares.id?"
  expect ambiguities("select area from parcelas, (select 1 as area) x")
    == ["area: parcelas.area, x.area (of a subquery)"]
  expect ambiguities("select * from parcelas, titulares order by id")
    == ["id: parcelas.id, titulares.id"]
}

test "what isn't understood leaves the query unchecked, and the rest is kept" {
  (sql, reason) = each(
    ("select area, x from parcelas, vista", "the layout has no table vista"),
    ("select area, x from parcelas", "its tables have no column x"),
    ("select area, parcelas.id from parcelas p", "its tables have no column parcelas.id"),
    ("select area, z.* from parcelas", "z.* stands for no columns"),
    (
      "select 1 from zonas natural join (select area::int from parcelas) x",
      "a NATURAL JOIN has a column with no name",
    ),
  )
  usage = resolve(sql, registry())
  expect usage.unchecked == reason and listed(usage, :reads) == "parcelas.area"
}

expect resolve("vacuum", registry()).unchecked
  == `can't be parsed: expected a query, but found "vacuum"`

test "an UPDATE writes what it sets, and reads the rest" {
  sql = each(
    "update parcelas p set zona_id = 1, area = area * 2 from zonas where nombre = ? returning p.id",
    "update parcelas p join zonas on nombre = ? set p.zona_id = 1, area = area * 2 where id = 1",
    "update parcelas set (zona_id, area) = (select id, area from zonas where nombre = ?)",
  )
  expect writes(sql) == "parcelas.area parcelas.zona_id"
  expect reads(sql) == "parcelas.area parcelas.id zonas.nombre"
}

test "an ambiguous name in SET may write each candidate" {
  usage = resolve("update parcelas, titulares set id = 1", registry())
  expect listed(usage, :writes) == "parcelas.id? titulares.id?"
}

test "an INSERT writes the columns that it lists" {
  sql = "insert into zonas (nombre) select nombre from titulares"
  expect writes(sql) == "zonas.nombre" and reads(sql) == "titulares.nombre"
}

test "an upsert also writes what it sets" {
  conflict = each(
    "on conflict (id) do update set area = excluded.zona_id",
    "on duplicate key update area = id",
  )
  sql = "insert into parcelas (id) values (?), (default) {conflict}"
  expect writes(sql) == "parcelas.area parcelas.id" and reads(sql) == "parcelas.id"
}

test "adding or removing whole rows writes every column" {
  sql = each(
    "insert into zonas values (1, 'Lima') on conflict do nothing",
    "insert into zonas default values",
    "insert into zonas (select 1, 'Lima')",
    "insert or replace into zonas (zona_id) values (1)",
    "delete from zonas",
    "truncate table zonas",
  )
  expect writes(sql) == "zonas.nombre zonas.zona_id" and reads(sql) == ""
}

test "a DELETE only reads the tables after USING" {
  sql = "delete from zonas z using parcelas p where p.zona_id = z.zona_id"
  expect writes(sql) == "zonas.nombre zonas.zona_id"
  expect reads(sql) == "parcelas.zona_id zonas.zona_id"
}

test "WITH names a subquery, which hides a table" {
  hiding = "with zonas as (select area as nombre from parcelas)"
  expect reads("{hiding} select * from zonas") == "parcelas.area"
  expect reads("{hiding} select nombre from public.zonas") == "parcelas.area zonas.nombre"
  expect writes("{hiding} update zonas set nombre = ''") == "zonas.nombre"
  expect reads("with zonas as (select nombre from zonas) select * from zonas") == "zonas.nombre"
}

test "a recursive WITH sees itself" {
  sql = """
    with recursive cadena (n) as (
      select id from parcelas union select parcela_id from titulares, cadena where n = 1
    ) select n from cadena
    """
  expect reads(sql) == "parcelas.id titulares.parcela_id"
}

test "a subquery in FROM doesn't see the tables beside it" {
  expect reads("select (select 1 from titulares, (select id as n) x) from parcelas")
    == "parcelas.id"
}

type SampleTable = parcelas | titulares | zonas
type SampleColumn = id | area | zona_id | nombre | parcela_id

test "a bare name means each joined table that has it" (
  first: SampleTable,
  others: List<SampleTable>,
  column: SampleColumn,
) {
  var from = List<Text>(), owners = List<Text>()
  for at, table in others + [first] {
    from.push("{table.name} t{at}")
    if registry().tables[table.name].has(column.name) {
      owners.push("{table.name}.{column.name} (as t{at})")
    }
  }

  sql = "select {column.name} from {from.join(", ")}"
  expected: List<Text> = if owners.size > 1 { ["{column.name}: {owners.join(", ")}"] } else { [] }
  expect ambiguities(sql) == expected
  expect (resolve(sql, registry()).unchecked is not none) == owners.is_empty()
}

test "an alias means the innermost table that has it" {
  expect reads("select 1 from parcelas a where exists (select a.* from zonas a)")
    == "zonas.nombre zonas.zona_id"
  expect reads("select 1 from zonas a where exists (select a.* from parcelas b)")
    == "zonas.nombre zonas.zona_id"
  expect reads("select 1 from parcelas a where exists (select a.id from titulares a)")
    == "titulares.id"
  expect reads("select zonas.zona_id from parcelas join zonas using (zona_id)")
    == "parcelas.zona_id zonas.zona_id"
}

test "a column is read in clauses that SQLite's test can't try" {
  sql = each(
    "select distinct on (area) 1 from parcelas",
    "select 1 offset (select area from parcelas) rows",
    "select 1 from parcelas fetch first (area) rows only for update skip locked",
    "select (array[1])[area] from parcelas",
    "select \"Area\" from (select area from parcelas)",
    "select percentile_cont(0.5) within group (order by area) from parcelas",
    "insert into parcelas as p (id) values (1) on conflict do update set id = p.area",
  )
  expect reads(sql) == "parcelas.area"
}

test "a star reads each column in any function but COUNT" {
  expect reads("select json_object(*) from zonas") == "zonas.nombre zonas.zona_id"
}

test "a column isn't missed for having a name that can be a keyword" {
  hitos = layout.parse("create table hitos (x, date, localtime, leading)")
  (item, column) =
    each(("localtime", "localtime"), ("max(leading)", "leading"), ("date 'Fecha'", "date"))
  expect listed(resolve("select {item} from hitos", hitos), :reads) == "hitos.{column}"
  expect resolve("select x 'Este' from hitos", hitos).unchecked is not none
  expect resolve("select x'ff', date '2020-01-01' from hitos", hitos) == Usage { tables: ["hitos"] }
}

test "GROUP BY means an alias before it means an outer query's column" {
  expect reads("select 1 from parcelas where 1 in (select nombre as area from zonas group by area)")
    == "zonas.nombre"
}
