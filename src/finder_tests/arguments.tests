// Counting the arguments and the rows that a call passes.
import ../placeholders { Arguments }
import ./support { arguments, queries }

test "arguments are counted where they're written out" {
  expect arguments(each("c.execute('q')", "c.execute('q', None)", "read_sql('q', con)"))
    == [:sequence(0)]
  expect arguments(
    each(
      "c.execute('q', (a, f(b)))",
      "c.execute(query='q', vars=[a, *(b,)])",
      "read_sql('q', con, params=[a, b])",
      "c.executemany('q', [(1, 2), (a, b)])",
    )
  ) == [:sequence(2)]
  expect arguments(`c.execute('q', {'b': 1, **{'a': x}})`) == [:mapping(["a", "b"])]
}

test "other arguments aren't guessed at" {
  rest = each("row", "*row", "(a, *row)", "a, b", "zona=1", "**row", `{key: 1}`, `{**row}`)
  expect arguments("c.execute('q', {rest})") == [:unknown]
}

test "each variant of a query keeps the arguments that were collected with it" {
  code = """
    def buscar(c, zona, area):
        sql, filtros, valores = 'q', [], []
        if zona:
            filtros.append('a')
            valores.append(zona)
        if area:
            filtros += ['b']
            valores.extend([area.min, area.max])
        if filtros:
            sql += ' where ' + ' and '.join(filtros)
        c.execute(sql, tuple(valores))
    """
  expect queries(code) == "q | q where a | q where a and b | q where b"
  expect arguments(code) == [:sequence(0), :sequence(1), :sequence(3), :sequence(2)]
}

test "arguments that vary for one query aren't counted" {
  expect arguments("p = [1]\nif x: p.append(2)\nc.execute('q', p)") == [:unknown]
}

fn rows_after(lines: Str) -> List<Arguments> {
  arguments("p = [(1, 2)]\n{lines}\nc.executemany('q', p)")
}

test "rows that depend on a condition are only counted if they're all alike" {
  expect rows_after("p.append((3,))") == [:sequence(2), :sequence(1)]
  expect rows_after("if x: p.append((3, 4))") == [:sequence(2)]

  lines = each("if x: p.append((3,))", "p.append((3,))\nif x: p.append((4,))", "if x: p = []")
  expect rows_after(lines) == [:unknown]
}

test "each variant of a query keeps its own rows" {
  code = "q, p = 'a', [(1, 2), (3,)]\nif x: q, p = 'b', [()]\nc.executemany(q, p)"
  expect arguments(code) == [:sequence(2), :sequence(1), :sequence(0)]
}
