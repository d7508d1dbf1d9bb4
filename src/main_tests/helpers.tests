// The reports on an application whose own functions are named by --helper.
import server/scenarios
import ./support { one_table, printed, run_on }

test "a helper's callers are treated as running its SQL" with scenarios {
  code = "def f(): db.consultar('select area from parcelas where id = ?', (1, 2))"
  expect run_on(code, "impact --helper consultar -c parcelas.area").stdout
    .contains("a.py:1 f: reads parcelas.area")
  expect run_on(code, "check --helper consultar").stdout
    .contains("a.py:1 f: 1 placeholder, but 2 arguments")
}

const consultar_py = """
  def consultar(sql, valores=()):
      cur = conexion.cursor()
      cur.execute(sql, valores)
      return cur.fetchall()
  """

const fichas_py = """
  from db import consultar
  def ficha(i):
      return consultar("SELECT area FROM parcelas WHERE id = %s", (i,))
  def zonas():
      return consultar("SELECT DISTINCT zona FROM parcelas")
  """

test "check doesn't count a helper's own call" with scenarios {
  expect run_on(fichas_py, "check --helper consultar", one_table, [("db.py", consultar_py)])
    == printed("Found 2 queries, 0 with problems.")
}

test "a helper's own call isn't on an impact list" with scenarios {
  expected = """
    Changing parcelas.area affects 1 function, with 0 queries unchecked.

    Affected
      a.py:3 ficha: reads parcelas.area
    """
  expect run_on(fichas_py, "impact --change parcelas.area --helper consultar", one_table, [
    ("db.py", consultar_py),
  ]) == printed(expected)
}

test "a helper's calls with and without arguments aren't on the map" with scenarios {
  db = """
    def consultar(sql, valores=None):
        cur = conexion.cursor()
        if valores is None:
            cur.execute(sql)
        else:
            cur.execute(sql, valores)
        return cur.fetchall()
    """
  code = """
    import db
    def ficha(i):
        return db.consultar("SELECT area FROM parcelas WHERE id = %s", (i,))
    """
  expected = """
    parcelas.id
      reads     a.py:3 ficha
    parcelas.area
      reads     a.py:3 ficha
    parcelas.zona
      no known use
    """
  expect run_on(code, "map --helper consultar", one_table, [("db.py", db)]) == printed(expected)
}

test "a method may log its SQL, and run it in a try and a with" with scenarios {
  code = """
    import logging
    class Base:
        def correr(self, consulta, valores=None):
            logging.debug(consulta)
            try:
                with self.conexion.cursor() as cur:
                    cur.execute(consulta, valores or ())
            except Exception:
                self.conexion.rollback()
                raise
    def medir(base, i, area):
        base.correr("UPDATE parcelas SET area = %s WHERE id = %s", (area,))
    def vaciar(base):
        base.correr("DELETE FROM parcelas")
    """
  expected = """
    Found 2 queries, 1 with problems.

    Placeholders that don't match
      a.py:12 medir: 2 placeholders, but 1 argument
    """
  expect run_on(code, "check --helper correr", one_table) == printed(expected, exit_code: 1)
}

test "one helper may hand its SQL to another" with scenarios {
  db = """
    {consultar_py}
    def una(sql, valores=()):
        return consultar(sql, valores)[0]
    """
  code = """
    from db import una
    def ficha(i):
        return una("SELECT area FROM parcelas WHERE id = %s", (i,))
    """
  expect run_on(code, "check --helper una --helper consultar", one_table, [("db.py", db)])
    == printed("Found 1 query, 0 with problems.")
}

test "a function that isn't named as a helper is still reported" with scenarios {
  db = """
    {consultar_py}
    def ejecutar(orden):
        conexion.execute(orden)
    """
  expected = """
    Found 3 queries, 1 with problems.

    Unchecked
      db.py:6 ejecutar: can't be reconstructed: it depends on `orden`
    """
  expect run_on(fichas_py, "check --helper consultar", one_table, [("db.py", db)])
    == printed(expected, exit_code: 1)
}

test "a helper is reported for whatever its callers don't show" with scenarios {
  code = """
    def vigentes(sql, valores=()):
        cur.execute(sql + " AND area > 0", valores)
    def sueltas(sql, valores=()):
        cur.execute(sql)
    def lote(sql, filas):
        cur.executemany(sql, filas)
    def consultar(sql, valores=()):
        cur.execute(sql.strip(), valores or ())
        anotar("UPDATE parcelas SET area = 0")
    """
  expected = """
    Found 4 queries, 4 with problems.

    Unchecked
      a.py:2 vigentes: can't be reconstructed: it depends on `sql`
      a.py:4 sueltas: can't be reconstructed: it depends on `sql`
      a.py:6 lote: can't be reconstructed: it depends on `sql`
      a.py:9 consultar: looks like SQL, but wasn't traced to a database call
    """
  command = "check --helper vigentes --helper sueltas --helper lote --helper consultar"
  expect run_on(code, command, one_table) == printed(expected, exit_code: 1)
}
