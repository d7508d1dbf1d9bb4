import ./finder { Variant }
import ./samples { registry, template }

fn examined(variants: [Variant]) -> Query {
  site = Site { file: "a.py", line: 1, function: "f" }
  examine(Call { site, variants, unchecked: none }, registry())
}

test "a call does all that any of its variants does" {
  query = examined([
    Variant { sql: template("select area from parcelas where id = ?"), rows: [:sequence(1)] },
    Variant { sql: template("select nombre from titulares, zonas"), rows: [:sequence(1)] },
    Variant { sql: template("select 'never closed"), rows: [:sequence(0)] },
    Variant { sql: template("update parcelas set area = ?"), rows: [:unknown] },
  ])
  expect query.usage.uses.map(use => "{use.access} {use.column}") == [
    "reads parcelas.area",
    "reads parcelas.id",
    "reads titulares.nombre",
    "reads zonas.nombre",
    "writes parcelas.area",
  ]
  expect query.usage.tables == ["parcelas", "titulares", "zonas"]
  expect query.usage.ambiguities.map(ambiguity => "{ambiguity.name}") == ["nombre"]
  expect query.usage.unchecked == "can't be parsed: a quote is never closed"
  expect query.verdicts == [:fits, :wrong_count(0, 1), :uncounted]
}

// Each variant is given one argument.
fn examined_sql(variants: [Str]) -> Query {
  examined(variants.map(sql => Variant { sql: template(sql), rows: [:sequence(1)] }))
}

test "values are checked as if they were written out" {
  query = examined_sql(["select id from parcelas, zonas where nombre like '%«x»s' limit «n»"])
  written = examined_sql(["select id from parcelas, zonas where nombre like '%as' limit 20"])
  expect query.usage == written.usage and query.verdicts == [:wrong_count(0, 1)]
}

test "a list of placeholders can't be counted, but has a style" {
  mark = each("?", "%s")
  other = each("?", "%s", "«?»", "«%s»", "$1", ":1", "?1", ":a", "%(a)s")
  expected: Verdict = if other == mark or other == "«{mark}»" { :uncounted } else { :mixed_styles }
  expect examined_sql(["select {other} in («{mark}»)"]).verdicts == [expected]
}

test "another gap leaves only possible uses, and no verdict" {
  query = examined_sql(["select area, id, otra from parcelas, titulares where «x»"])
  expect query.usage.uses.map(use => "{use.column} {use.is_certain}")
    == ["parcelas.area false", "parcelas.id false", "titulares.id false"]
  expect query.usage.ambiguities.size == 1 and query.verdicts == []
  expect examined_sql(["select area from parcelas «x» where id = 1"]).usage.uses == []
}

test "the first gap that isn't a value comes before any other reason" {
  expect examined_sql(["copy", "select otra from parcelas «x»", "«y»"]).usage.unchecked
    == "can't be reconstructed: it depends on `x`"
}

test "a call has the pasted values of its reconstructed variants, once each and in order" {
  query = examined_sql([
    "select ?, '«a»', '«c»', '«a»'",
    "select ?, '«b»', '«n»' limit «c»",
    "select ?, '«d»', «e»",
  ])
  expect query.pasted == ["a", "b", "c"]
}

test "a pasted value is a problem, unless it's a number" {
  expect examined_sql(["select ?, '«x»'"]).has_problem()
  expect not examined_sql(["select ?, '«n»'"]).has_problem()
}
