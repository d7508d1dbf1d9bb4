import ./finder { Variant }
import ./samples { registry }

fn examined(variants: [Variant]) -> Query {
  site = Site { file: "a.py", line: 1, function: "f" }
  examine(Call { site, variants, unchecked: none }, registry())
}

test "a call does all that any of its variants does" {
  query = examined([
    Variant { sql: "select area from parcelas where id = ?", rows: [:sequence(1)] },
    Variant { sql: "select nombre from titulares, zonas", rows: [:sequence(1)] },
    Variant { sql: "select 'never closed", rows: [:sequence(0)] },
    Variant { sql: "update parcelas set area = ?", rows: [:unknown] },
  ])
  expect query.usage.uses.map(use => "{use.access} {use.column}") == [
    "reads parcelas.area",
    "reads parcelas.id",
    "reads titulares.nombre",
    "reads zonas.nombre",
    "writes parcelas.area",
  ]
  expect query.usage.tables == ["parcelas", "titulares", "zonas"]
  expect query.usage.ambiguities.map(ambiguity => "{ambiguity.name}") == ["nombre"]
  expect query.usage.unchecked == "can't be parsed: a quote is never closed"
  expect query.verdicts == [:fits, :wrong_count(0, 1), :uncounted]
}
