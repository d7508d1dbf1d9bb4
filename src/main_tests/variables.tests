// The reports on SQL that reaches its call through a variable.
import server/scenarios { run_command, write_file }
import ../main
import ./support { one_table, printed, run_on }

test "a comprehension and a later function see just the finished SQL" with scenarios {
  code = """
    SQL = "SELECT id FROM parcelas"
    SQL += " WHERE id = ?"
    def una(cur, id):
        cur.execute(SQL, (id,))
    def varias(cur, ids):
        sql = "SELECT area FROM parcelas"
        sql += " WHERE id = ?"
        return [cur.execute(sql, (i,)).fetchone() for i in ids]
    def reusar(cur, ids):
        sql = "SELECT COUNT(*) FROM parcelas"
        cur.execute(sql)
        sql = "SELECT zona FROM parcelas WHERE id = ?"
        return \{i: cur.execute(sql, (i,)).fetchone() for i in ids}
    def sobra(cur, id):
        cur.execute(SQL, (id, id))
    """
  expected = """
    Found 5 queries, 1 with problems.

    Placeholders that don't match
      a.py:15 sobra: 1 placeholder, but 2 arguments
    """
  expect run_on(code, "check", one_table) == printed(expected, exit_code: 1)
}

test "a call that may run with an earlier or a later text has the uses of each" with scenarios {
  code = """
    SQL = "SELECT area FROM parcelas"
    def correr(cur):
        cur.execute(SQL)
    correr(cur)
    SQL = "SELECT id FROM parcelas"
    correr(cur)
    def tarde(cur, ids):
        sql = "SELECT zona FROM parcelas"
        filas = (cur.execute(sql) for i in ids)
        next(filas)
        sql += " WHERE area > 0"
        return list(filas)
    """
  expected = """
    parcelas.id
      reads     a.py:3 correr
    parcelas.area
      reads     a.py:3 correr
      reads     a.py:9 tarde
    parcelas.zona
      reads     a.py:9 tarde
    """
  expect run_on(code, "map", one_table) == printed(expected)
}

test "a class's constant is followed, but not an import that two files fit" with scenarios {
  uso = """
    from consultas import LEER
    def leer(cur):
        cur.execute(LEER)
    def mandar(cx):
        cx.enviar(LEER)
    class Fichas:
        SQL = "SELECT area FROM parcelas"
        def todas(self, cur):
            cur.execute(self.SQL)
    """
  expected = """
    Changing parcelas.area affects 1 function, with 2 queries unchecked.

    Affected
      app/uso.py:9 Fichas.todas: reads parcelas.area

    Unchecked
      app/uso.py:3 leer: can't be reconstructed: it depends on `LEER`
      app/uso.py:5 mandar: looks like SQL, but wasn't traced to a database call
    """
  scenarios.run(main.main, autostart: false, files: [("t.sql", one_table)], () => {
    write_file("app/nuevo/consultas.py", `LEER = "SELECT id FROM parcelas"`)
    write_file("app/viejo/consultas.py", `LEER = "SELECT area FROM parcelas"`)
    write_file("app/.copia/uso.py", `cur.execute("SELECT area FROM parcelas")`)
    write_file("app/uso.py", uso)
    expect run_command("impact --layout t.sql --change parcelas.area app") == printed(expected)
  })
}

test "each query in a long function keeps its own text and arguments" with scenarios {
  var code = "def migrar(cur, zona):\n"
  for n in 1..=40 {
    update = "UPDATE parcelas SET area = ? WHERE id = {n}"
    sql = if n == 30 { "f\"{update} AND zona = '\{zona}'\"" } else { "\"{update}\"" }
    values = if n == 20 { "(20, 0)" } else { "({n},)" }
    code.add("    sql = {sql}\n    v{n} = {values}\n    cur.execute(sql, v{n})\n")
  }

  expected = """
    Found 40 queries, 2 with problems.

    Placeholders that don't match
      a.py:61 migrar: 1 placeholder, but 2 arguments

    Values pasted into SQL
      a.py:91 migrar: `zona`
    """
  expect run_on(code, "check", one_table) == printed(expected, exit_code: 1)
}
