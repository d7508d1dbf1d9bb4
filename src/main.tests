// These tests run the real main on a simulated machine. They cover the commands and their reports,
// and main_tests/ has a file for each other topic.
import server/scenarios { CommandResult, run_command, write_file }
import ./main_tests/support { printed, refusal, run_on }
import ./samples { registry_sql }

const parcelas_py = """
  def buscar(cur, id):
      cur.execute("SELECT * FROM parcelas WHERE id = %s", (id,))

  def medir(cur, id, area):
      cur.execute("UPDATE parcelas SET area = %s WHERE id = %s", (area,))
  """

const informes_py = """
  def listar(cur, filtro):
      cur.execute("SELECT nombre FROM titulares t, zonas WHERE t.nombre = %s", filtro)

  def exportar(cur, sql):
      cur.execute(sql)
      cur.execute("COPY parcelas TO STDOUT")
  """

fn with_registry(scene: fn()) {
  scenarios.run(
    main,
    autostart: false,
    files: [
      ("tablas.sql", registry_sql),
      ("app/parcelas.py", parcelas_py),
      ("app/viejo/informes.py", informes_py),
      ("app/docs/notas.txt", "cur.execute(sql)"),
      ("app/.venv/driver.py", "cur.execute(sql)"),
    ],
    scene,
  )
}

const ambiguous = """
  Ambiguous names
    app/viejo/informes.py:2 listar: nombre may be titulares.nombre (as t) or zonas.nombre

  """

const unchecked = """
  Unchecked
    app/viejo/informes.py:5 exportar: can't be reconstructed: it depends on `sql`
    app/viejo/informes.py:6 exportar: can't be parsed: expected a query, but found "copy"

  """

test "the map lists who reads and writes each column" with scenarios {
  columns = """
    parcelas.id
      reads     app/parcelas.py:2 buscar
      reads     app/parcelas.py:5 medir
    parcelas.area
      reads     app/parcelas.py:2 buscar
      writes    app/parcelas.py:5 medir
    parcelas.zona_id
      reads     app/parcelas.py:2 buscar
    titulares.id
      no known use
    titulares.nombre
      reads     app/viejo/informes.py:2 listar
    titulares.parcela_id
      no known use
    zonas.zona_id
      no known use
    zonas.nombre
      may read  app/viejo/informes.py:2 listar

    """
  with_registry(() => {
    for paths in ["app", "app/", "app/viejo app app/parcelas.py"] {
      expect run_command("map --layout tablas.sql {paths}")
        == CommandResult { stdout: "{columns}\n{ambiguous}\n{unchecked}" }
    }
  })
}

test "an impact list has the functions that use what changes" with scenarios {
  affected = """
    Changing parcelas.area, zonas.nombre affects 3 functions, with 2 queries unchecked.

    Affected
      app/parcelas.py:2 buscar: reads parcelas.area
      app/parcelas.py:5 medir: writes parcelas.area
      app/viejo/informes.py:2 listar: may read zonas.nombre

    """
  with_registry(() => {
    expect run_command("impact -l tablas.sql --change Parcelas.AREA -c zonas.nombre app")
      == CommandResult { stdout: "{affected}\n{ambiguous}\n{unchecked}" }
  })
}

test "unchecked queries are on every impact list" with scenarios {
  with_registry(() => {
    for column in samples.registry().columns() {
      expect run_command("impact -l tablas.sql -c {column} app").stdout.ends_with(unchecked)
    }
  })
}

test "a change to a table affects queries that use none of its columns" with scenarios {
  expected = """
    Changing zonas affects 1 function, with 0 queries unchecked.

    Affected
      z.py:2 f: uses zonas
      z.py:3 f: writes zonas.zona_id, writes zonas.nombre

    """
  with_registry(() => {
    write_file(
      "z.py",
      "def f():\n c.execute('select count(*) from zonas')\n c.execute('delete from zonas')",
    )
    expect run_command("impact -l tablas.sql -c zonas z.py") == CommandResult { stdout: expected }
  })
}

test "a change may name both a table and a column" with scenarios {
  tables = """
    CREATE TABLE parcelas (id int, area numeric, zona text);
    CREATE TABLE titulares (id int, nombre text, parcela_id int);
    """
  code = """
    def contar(cur): cur.execute("SELECT COUNT(*) FROM titulares")
    def vaciar(cur): cur.execute("TRUNCATE titulares")
    def listar(con): return pd.read_sql("SELECT id FROM parcelas p, titulares t WHERE p.zona = 'sur'", con)
    def medir(cur): cur.execute("SELECT area FROM parcelas")
    def cerrar(cur): cur.callproc("cerrar_anio")
    """
  expected = """
    Changing titulares, parcelas.zona affects 3 functions, with 1 query unchecked.

    Affected
      a.py:1 contar: uses titulares
      a.py:2 vaciar: writes titulares.id, writes titulares.nombre, writes titulares.parcela_id
      a.py:3 listar: may read titulares.id, reads parcelas.zona

    Ambiguous names
      a.py:3 listar: id may be parcelas.id (as p) or titulares.id (as t)

    Unchecked
      a.py:5 cerrar: can't be reconstructed: callproc hides what it runs
    """
  expect run_on(code, "impact -c Titulares -c parcelas.zona", tables) == printed(expected)
}

test "check lists each kind of problem" with scenarios {
  arguments = """
    Found 5 queries, 4 with problems.

    Placeholders that don't match
      app/parcelas.py:5 medir: 2 placeholders, but 1 argument

    Arguments that can't be counted
      app/viejo/informes.py:2 listar

    """
  with_registry(() => {
    expect run_command("check -l tablas.sql app")
      == CommandResult { exit_code: 1, stdout: "{arguments}\n{ambiguous}\n{unchecked}" }

    write_file("bien.py", "c.execute('select id from parcelas where area > ?', [1])")
    expect run_command("check -l tablas.sql bien.py")
      == CommandResult { stdout: "Found 1 query, 0 with problems.\n" }
  })
}

test "both of check's counts have commas" with scenarios {
  with_registry(() => {
    write_file("a.py", "c.execute(q)\n".repeat(1001))
    expect run_command("check -l tablas.sql a.py").stdout.lines()[0]
      == "Found 1,001 queries, 1,001 with problems."
  })
}

test "input that can't be used is refused" with scenarios {
  with_registry(() => {
    write_file("mal.sql", "create table t (a, a)")
    expect run_command("map -l mal.sql app") == refusal("mal.sql:1: t has two columns named a")
    expect run_command("map -l x app") == refusal("\"x\": no such file or folder")
    expect run_command("map -l tablas.sql app x") == refusal("\"x\": no such file or folder")
    expect run_command("map -l tablas.sql app/docs") == refusal("there are no Python files to read")
    expect run_command("impact -l tablas.sql -c parcelas.aria app")
      == refusal("the layout has no table or column parcelas.aria")
    expect run_command("impact -l tablas.sql app").exit_code == 2
    expect run_command("map -l tablas.sql").exit_code == 2
  })
}
