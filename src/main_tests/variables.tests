// The reports on SQL that reaches its call through a variable.
import server/scenarios
import ./support { one_table, printed, run_on }

test "a comprehension and a later function see just the finished SQL" with scenarios {
  code = """
    SQL = "SELECT id FROM parcelas"
    SQL += " WHERE id = ?"
    def una(cur, id):
        cur.execute(SQL, (id,))
    def varias(cur, ids):
        sql = "SELECT area FROM parcelas"
        sql += " WHERE id = ?"
        return [cur.execute(sql, (i,)).fetchone() for i in ids]
    def reusar(cur, ids):
        sql = "SELECT COUNT(*) FROM parcelas"
        cur.execute(sql)
        sql = "SELECT zona FROM parcelas WHERE id = ?"
        return \{i: cur.execute(sql, (i,)).fetchone() for i in ids}
    def sobra(cur, id):
        cur.execute(SQL, (id, id))
    """
  expected = """
    Found 5 queries, 1 with problems.

    Placeholders that don't match
      a.py:15 sobra: 1 placeholder, but 2 arguments
    """
  expect run_on(code, "check", one_table) == printed(expected, exit_code: 1)
}

test "a call that may run with an earlier or a later text has the uses of each" with scenarios {
  code = """
    SQL = "SELECT area FROM parcelas"
    def correr(cur):
        cur.execute(SQL)
    correr(cur)
    SQL = "SELECT id FROM parcelas"
    correr(cur)
    def tarde(cur, ids):
        sql = "SELECT zona FROM parcelas"
        filas = (cur.execute(sql) for i in ids)
        next(filas)
        sql += " WHERE area > 0"
        return list(filas)
    """
  expected = """
    parcelas.id
      reads     a.py:3 correr
    parcelas.area
      reads     a.py:3 correr
      reads     a.py:9 tarde
    parcelas.zona
      reads     a.py:9 tarde
    """
  expect run_on(code, "map", one_table) == printed(expected)
}
