// The reports on SQL that's given to a call which we don't know.
import server/scenarios { CommandResult, run_command, write_file }
import ../main
import ../samples { registry_sql }
import ./support { printed, run_on }

const untraced = "looks like SQL, but wasn't traced to a database call"

test "every command lists an unknown call" with scenarios {
  fichas = """
    from consultas import BASE
    def todas(cur):
        cur.execute(BASE)
    def algunas(cx, filtro):
        return cx.traer(consulta=BASE + " WHERE " + filtro)
    """
  listed = "\nUnchecked\n  web/fichas.py:5 algunas: {untraced}\n"
  scenarios.run(main.main, autostart: false, files: [("tablas.sql", registry_sql)], () => {
    write_file("web/consultas.py", "BASE = 'SELECT area FROM parcelas'")
    write_file("web/fichas.py", fichas)
    expect run_command("check -l tablas.sql web")
      == CommandResult { exit_code: 1, stdout: "Found 2 queries, 1 with problems.\n{listed}" }
    expect run_command("map -l tablas.sql web").stdout.ends_with(listed)
    expect run_command("impact -l tablas.sql -c zonas web").stdout.ends_with(listed)
  })
}

test "an unknown call is listed though another function runs the same SQL" with scenarios {
  code = """
    MEDIR = "UPDATE parcelas SET area = %s WHERE id = %s"
    def una(cur, a, i):
        cur.execute(MEDIR, (a, i))
    def lote(cur, filas):
        enviar(cur, MEDIR, filas)
    """
  expected = """
    Changing parcelas.area affects 1 function, with 1 query unchecked.

    Affected
      a.py:3 una: writes parcelas.area

    Unchecked
      a.py:5 lote: {untraced}
    """
  expect run_on(code, "impact -c parcelas.area") == printed(expected)
}

test "an unknown call is listed though its function has another unchecked query" with scenarios {
  code = """
    def cerrar(cur, tabla, filas):
        cur.execute("SELECT id FROM " + tabla)
        enviar(cur, "UPDATE parcelas SET area = %s", filas)
    """
  expected = """
    Changing parcelas.area affects 0 functions, with 2 queries unchecked.

    Unchecked
      a.py:2 cerrar: can't be reconstructed: it depends on `tabla`
      a.py:3 cerrar: {untraced}
    """
  expect run_on(code, "impact -c parcelas.area") == printed(expected)
}

const informe_py = """
  def informe(cx):
      q = "select area "
      q += "from parcelas"
      return cx.traer(q)
  """

test "an unknown call is listed though no piece of its SQL looks like SQL" with scenarios {
  expected = """
    Changing parcelas.area affects 0 functions, with 1 query unchecked.

    Unchecked
      a.py:4 informe: {untraced}
    """
  expect run_on(informe_py, "impact -c parcelas.area") == printed(expected)
}

test "a helper isn't an unknown call" with scenarios {
  expected = """
    Changing parcelas.area affects 1 function, with 0 queries unchecked.

    Affected
      a.py:4 informe: reads parcelas.area
    """
  expect run_on(informe_py, "impact -c parcelas.area --helper traer") == printed(expected)
}

test "a query that's built, logged and run is listed once" with scenarios {
  code = """
    def medir(cur):
        partes = []
        partes.append("SELECT area FROM parcelas")
        q = " ".join(partes)
        log.debug(q)
        print("select a parcel")
        cur.execute(q)
    def exportar(cur, tabla):
        q = "SELECT * FROM " + tabla
        log.debug(q)
        cur.execute(q)
    def pagina(cur):
        cur.execute(paginar("SELECT id FROM parcelas"))
    """
  expected = """
    Changing parcelas.area affects 1 function, with 2 queries unchecked.

    Affected
      a.py:7 medir: reads parcelas.area

    Unchecked
      a.py:11 exportar: can't be reconstructed: it depends on `tabla`
      a.py:13 pagina: can't be reconstructed: it depends on `paginar('SELECT id FROM parcelas')`
    """
  expect run_on(code, "impact -c parcelas.area") == printed(expected)
}
