// These tests run the real main on a simulated machine. They cover the commands and their reports,
// and main_tests/ has a file for each other topic.
import server/scenarios { CommandResult, run_command, write_file }
import ./main_tests/support { one_table, printed, refusal, run_on }
import ./samples { registry_sql }

const parcelas_py = """
  def buscar(cur, id):
      cur.execute("SELECT * FROM parcelas WHERE id = %s", (id,))

  def medir(cur, id, area):
      cur.execute("UPDATE parcelas SET area = %s WHERE id = %s", (area,))
  """

const informes_py = """
  def listar(cur, filtro):
      cur.execute("SELECT nombre FROM titulares t, zonas WHERE t.nombre = %s", filtro)

  def exportar(cur, sql):
      cur.execute(sql)
      cur.execute("COPY parcelas TO STDOUT")
  """

fn with_registry(scene: fn()) {
  scenarios.run(
    main,
    autostart: false,
    files: [
      ("tablas.sql", registry_sql),
      ("app/parcelas.py", parcelas_py),
      ("app/viejo/informes.py", informes_py),
      ("app/docs/notas.txt", "cur.execute(sql)"),
      ("app/.venv/driver.py", "cur.execute(sql)"),
    ],
    scene,
  )
}

const ambiguous = """
  Ambiguous names
    app/viejo/informes.py:2 listar: nombre may be titulares.nombre (as t) or zonas.nombre

  """

const unchecked = """
  Unchecked
    app/viejo/informes.py:5 exportar: can't be reconstructed: it depends on `sql`
    app/viejo/informes.py:6 exportar: can't be parsed: expected a query, but found "copy"

  """

test "the map lists who reads and writes each column" with scenarios {
  columns = """
    parcelas.id
      reads     app/parcelas.py:2 buscar
      reads     app/parcelas.py:5 medir
    parcelas.area
      reads     app/parcelas.py:2 buscar
      writes    app/parcelas.py:5 medir
    parcelas.zona_id
      reads     app/parcelas.py:2 buscar
    titulares.id
      no known use
    titulares.nombre
      reads     app/viejo/informes.py:2 listar
    titulares.parcela_id
      no known use
    zonas.zona_id
      no known use
    zonas.nombre
      may read  app/viejo/informes.py:2 listar

    """
  with_registry(() => {
    for paths in ["app", "app/", "app/viejo app app/parcelas.py"] {
      expect run_command("map --layout tablas.sql {paths}")
        == CommandResult { stdout: "{columns}\n{ambiguous}\n{unchecked}" }
    }
  })
}

test "an impact list has the functions that use what changes" with scenarios {
  affected = """
    Changing parcelas.area, zonas.nombre affects 3 functions, with 2 queries unchecked.

    Affected
      app/parcelas.py:2 buscar: reads parcelas.area
      app/parcelas.py:5 medir: writes parcelas.area
      app/viejo/informes.py:2 listar: may read zonas.nombre

    """
  with_registry(() => {
    expect run_command("impact -l tablas.sql --change Parcelas.AREA -c zonas.nombre app")
      == CommandResult { stdout: "{affected}\n{ambiguous}\n{unchecked}" }
  })
}

test "unchecked queries are on every impact list" with scenarios {
  with_registry(() => {
    for column in samples.registry().columns() {
      expect run_command("impact -l tablas.sql -c {column} app").stdout.ends_with(unchecked)
    }
  })
}

test "a change to a table affects queries that use none of its columns" with scenarios {
  expected = """
    Changing zonas affects 1 function, with 0 queries unchecked.

    Affected
      z.py:2 f: uses zonas
      z.py:3 f: writes zonas.zona_id, writes zonas.nombre

    """
  with_registry(() => {
    write_file(
      "z.py",
      "def f():\n c.execute('select count(*) from zonas')\n c.execute('delete from zonas')",
    )
    expect run_command("impact -l tablas.sql -c zonas z.py") == CommandResult { stdout: expected }
  })
}

test "check lists each kind of problem" with scenarios {
  arguments = """
    Found 5 queries, 4 with problems.

    Placeholders that don't match
      app/parcelas.py:5 medir: 2 placeholders, but 1 argument

    Arguments that can't be counted
      app/viejo/informes.py:2 listar

    """
  with_registry(() => {
    expect run_command("check -l tablas.sql app")
      == CommandResult { exit_code: 1, stdout: "{arguments}\n{ambiguous}\n{unchecked}" }

    write_file("bien.py", "c.execute('select id from parcelas where area > ?', [1])")
    expect run_command("check -l tablas.sql bien.py")
      == CommandResult { stdout: "Found 1 query, 0 with problems.\n" }
  })
}

test "a helper's callers are treated as running its SQL" with scenarios {
  with_registry(() => {
    write_file("h.py", "def f(): db.consultar('select area from parcelas where id = ?', (1, 2))")
    expect run_command("impact -l tablas.sql --helper consultar -c parcelas.area h.py").stdout
      .contains("h.py:1 f: reads parcelas.area")
    expect run_command("check -l tablas.sql --helper consultar h.py").stdout
      .contains("h.py:1 f: 1 placeholder, but 2 arguments")
  })
}

test "input that can't be used is refused" with scenarios {
  with_registry(() => {
    write_file("mal.sql", "create table t (a, a)")
    expect run_command("map -l mal.sql app") == refusal("mal.sql:1: t has two columns named a")
    expect run_command("map -l x app") == refusal("\"x\": no such file or folder")
    expect run_command("map -l tablas.sql app x") == refusal("\"x\": no such file or folder")
    expect run_command("map -l tablas.sql app/docs") == refusal("there are no Python files to read")
    expect run_command("impact -l tablas.sql -c parcelas.aria app")
      == refusal("the layout has no table or column parcelas.aria")
    expect run_command("impact -l tablas.sql app").exit_code == 2
    expect run_command("map -l tablas.sql").exit_code == 2
  })
}

test "a candidate is only marked as one if the query doesn't use it for certain" with scenarios {
  columns = """
    parcelas.id
      may write a.py:1 <module>
      reads     a.py:1 <module>
    parcelas.area
      no known use
    parcelas.zona_id
      no known use
    titulares.id
      may write a.py:1 <module>
      may read  a.py:1 <module>

    """
  with_registry(() => {
    write_file("a.py", "c.execute('update parcelas p, titulares set id = id + p.id')")
    expect run_command("map -l tablas.sql a.py").stdout.starts_with(columns)
    expect run_command("impact -l tablas.sql -c parcelas.id a.py").stdout
      .contains("\n  a.py:1 <module>: may write parcelas.id, reads parcelas.id\n")
  })
}

const todo_py = "def todo(cur):\n    cur.execute('SELECT * FROM parcelas')"

fn all_read(columns: [Str]) -> CommandResult {
  sections = columns.map(column => "parcelas.{column}\n  reads     a.py:2 todo\n")
  CommandResult { stdout: sections.join("") }
}

test "# is an operator in the parentheses of a layout's expression" with scenarios {
  sql = """
    CREATE TABLE parcelas (
        id integer,
        marcas integer DEFAULT (1 # 2),
        zona text,
        clave integer GENERATED ALWAYS AS ((id # marcas)) STORED,
        area numeric,
        CONSTRAINT uno CHECK (((id # marcas) = 1))
    );
    """
  expect run_on(todo_py, "map", sql) == all_read(["id", "marcas", "zona", "clave", "area"])
}

test "# starts a comment elsewhere in a layout" with scenarios {
  sql = """
    # CREATE TABLE vieja (a int);
    CREATE TABLE parcelas ( # urbanas, rurales
        id int DEFAULT 0, # uno, dos
        zona text # norte, sur
        , area numeric DEFAULT 0 # en metros
    );
    """
  expect run_on(todo_py, "map", sql) == all_read(["id", "zona", "area"])
}

test "a layout is refused if its # could be either" with scenarios {
  sql = """
    CREATE TABLE parcelas (
        id integer,
        marcas integer DEFAULT 1 # 2,
        zona text,
        area numeric
    );
    """
  message = "# may be an operator or a comment here, so use parentheses or --"
  expect run_on(todo_py, "map", sql) == refusal("t.sql:3: {message}")
}

test "a skipped number is a mismatch" with scenarios {
  code = """
    def medir(cur, a, z, i):
        cur.execute("UPDATE parcelas SET area = $1 WHERE id = $3", (a, z, i))
    def buscar(cur, a, z, i):
        cur.execute("SELECT area FROM parcelas WHERE id = :3", (a, z, i))
    def corta(cur, a, i):
        cur.execute("UPDATE parcelas SET area = $1 WHERE id = $3", (a, i))
    def buena(cur, a, i):
        cur.execute("UPDATE parcelas SET area = $2 WHERE id = $1 AND area <> $2", (i, a))
    """
  expected = """
    Found 4 queries, 3 with problems.

    Placeholders that don't match
      a.py:2 medir: no placeholder for argument 2
      a.py:4 buscar: no placeholder for argument 1
      a.py:6 corta: 3 placeholders, but 2 arguments
    """
  expect run_on(code, "check") == printed(expected, exit_code: 1)
}

test "the first row that doesn't fit gives the mismatch" with scenarios {
  code = """
    def lote(cur):
        cur.executemany("UPDATE parcelas SET area = ? WHERE id = ?", [(1, 2), (3,), (4, 5, 6)])
    def nombres(cur):
        cur.executemany("UPDATE parcelas SET area = :a WHERE id = :i", [\{"a": 1, "i": 2}, \{"a": 3}])
    """
  expected = """
    Found 2 queries, 2 with problems.

    Placeholders that don't match
      a.py:2 lote: 2 placeholders, but 1 argument
      a.py:4 nombres: no argument for i
    """
  expect run_on(code, "check") == printed(expected, exit_code: 1)
}

test "rows are correct if they all fit, and uncounted if one can't be counted" with scenarios {
  code = """
    def sobra(cur):
        cur.executemany("UPDATE parcelas SET area = :a", [\{"a": 1}, \{"a": 2, "nota": 3}])
    def mezcla(cur, fila):
        cur.executemany("UPDATE parcelas SET area = ? WHERE id = ?", [(1, 2), fila])
    def suelto(cur):
        cur.execute("SELECT area FROM parcelas WHERE id = %s", (1))
    """
  expected = """
    Found 3 queries, 0 with problems.

    Arguments that can't be counted
      a.py:4 mezcla
      a.py:6 suelto
    """
  expect run_on(code, "check") == printed(expected)
}

const consultar_py = """
  def consultar(sql, valores=()):
      cur = conexion.cursor()
      cur.execute(sql, valores)
      return cur.fetchall()
  """

const fichas_py = """
  from db import consultar
  def ficha(i):
      return consultar("SELECT area FROM parcelas WHERE id = %s", (i,))
  def zonas():
      return consultar("SELECT DISTINCT zona FROM parcelas")
  """

test "check doesn't count a helper's own call" with scenarios {
  expect run_on(fichas_py, "check --helper consultar", one_table, [("db.py", consultar_py)])
    == printed("Found 2 queries, 0 with problems.")
}

test "a helper's own call isn't on an impact list" with scenarios {
  expected = """
    Changing parcelas.area affects 1 function, with 0 queries unchecked.

    Affected
      a.py:3 ficha: reads parcelas.area
    """
  expect run_on(fichas_py, "impact --change parcelas.area --helper consultar", one_table, [
    ("db.py", consultar_py),
  ]) == printed(expected)
}

test "one helper may hand its SQL to another" with scenarios {
  db = """
    {consultar_py}
    def una(sql, valores=()):
        return consultar(sql, valores)[0]
    """
  code = """
    from db import una
    def ficha(i):
        return una("SELECT area FROM parcelas WHERE id = %s", (i,))
    """
  expect run_on(code, "check --helper una --helper consultar", one_table, [("db.py", db)])
    == printed("Found 1 query, 0 with problems.")
}

test "a function that isn't named as a helper is still reported" with scenarios {
  db = """
    {consultar_py}
    def ejecutar(orden):
        conexion.execute(orden)
    """
  expected = """
    Found 3 queries, 1 with problems.

    Unchecked
      db.py:6 ejecutar: can't be reconstructed: it depends on `orden`
    """
  expect run_on(fichas_py, "check --helper consultar", one_table, [("db.py", db)])
    == printed(expected, exit_code: 1)
}

test "a method may log its SQL, and run it in a try and a with" with scenarios {
  code = """
    import logging
    class Base:
        def correr(self, consulta, valores=None):
            logging.debug(consulta)
            try:
                with self.conexion.cursor() as cur:
                    cur.execute(consulta, valores or ())
            except Exception:
                self.conexion.rollback()
                raise
    def medir(base, i, area):
        base.correr("UPDATE parcelas SET area = %s WHERE id = %s", (area,))
    def vaciar(base):
        base.correr("DELETE FROM parcelas")
    """
  expected = """
    Found 2 queries, 1 with problems.

    Placeholders that don't match
      a.py:12 medir: 2 placeholders, but 1 argument
    """
  expect run_on(code, "check --helper correr", one_table) == printed(expected, exit_code: 1)
}

test "a helper's calls with and without arguments aren't on the map" with scenarios {
  db = """
    def consultar(sql, valores=None):
        cur = conexion.cursor()
        if valores is None:
            cur.execute(sql)
        else:
            cur.execute(sql, valores)
        return cur.fetchall()
    """
  code = """
    import db
    def ficha(i):
        return db.consultar("SELECT area FROM parcelas WHERE id = %s", (i,))
    """
  expected = """
    parcelas.id
      reads     a.py:3 ficha
    parcelas.area
      reads     a.py:3 ficha
    parcelas.zona
      no known use
    """
  expect run_on(code, "map --helper consultar", one_table, [("db.py", db)]) == printed(expected)
}

test "a stand-in table that becomes a view isn't in the layout" with scenarios {
  tables = """
    DROP TABLE IF EXISTS `parcelas`;
    CREATE TABLE `parcelas` (`id` int(11) NOT NULL, `area` int(11)) ENGINE=InnoDB;
    -- Stand-in structure for view `grandes`
    CREATE TABLE `grandes` (`id` int(11), `area` int(11));
    CREATE TABLE chicas (id int);
    DROP TABLE IF EXISTS `grandes`;
    CREATE ALGORITHM=UNDEFINED DEFINER=`registro`@`%` SQL SECURITY DEFINER VIEW `grandes` AS SELECT id, area FROM parcelas WHERE area > 100;
    DROP TABLE chicas;
    CREATE OR REPLACE VIEW chicas AS SELECT id FROM parcelas WHERE area < 10;
    """
  code = """
    def mayores(cur): cur.execute("SELECT area FROM grandes")
    def menores(cur): cur.execute("SELECT id FROM chicas")
    def todas(cur): cur.execute("SELECT area FROM parcelas")
    """
  expected = """
    Changing parcelas.area affects 1 function, with 2 queries unchecked.

    Affected
      a.py:3 todas: reads parcelas.area

    Unchecked
      a.py:1 mayores: the layout has no table grandes
      a.py:2 menores: the layout has no table chicas
    """
  expect run_on(code, "impact --change parcelas.area", tables) == printed(expected)

  expect run_on(code, "impact --change grandes.area", tables)
    == refusal("the layout has no table or column grandes.area")
}

test "a select list that starts with TOP and a parenthesis is unchecked" with scenarios {
  tables = """
    CREATE TABLE parcelas (id int, area int, zona text, top int);
    """
  code = """
    def primeras(cur): cur.execute("SELECT TOP (?) area, zona FROM parcelas", (5,))
    def distintas(cur): cur.execute("select distinct top(5) area from parcelas")
    def dentro(cur): cur.execute("SELECT zona FROM parcelas WHERE id < (SELECT TOP (1) area FROM parcelas)")
    def columna(cur): cur.execute("SELECT top, area FROM parcelas")
    """
  expected = """
    Changing parcelas.area affects 1 function, with 3 queries unchecked.

    Affected
      a.py:4 columna: reads parcelas.area

    Unchecked
      a.py:1 primeras: can't be parsed: TOP isn't supported
      a.py:2 distintas: can't be parsed: TOP isn't supported
      a.py:3 dentro: can't be parsed: TOP isn't supported
    """
  expect run_on(code, "impact --change parcelas.area", tables) == printed(expected)
}

test "a name may start with digits" with scenarios {
  tables = """
    CREATE TABLE titulares (nombre text, 1er_apellido text, `2do_apellido` text, cuota int);
    """
  code = """
    def listar(cur): cur.execute("SELECT nombre, 1er_apellido, 2do_apellido FROM titulares")
    def materno(cur): cur.execute("SELECT t.2do_apellido FROM titulares t")
    def corregir(cur, a, b): cur.execute("UPDATE titulares SET 2do_apellido = ? WHERE 1er_apellido = ?", (a, b))
    def numeros(cur): cur.execute("SELECT cuota * 1e3, 1.5E-2, .5, 0x1F, 1_000 FROM titulares")
    """
  expected = """
    titulares.nombre
      reads     a.py:1 listar
    titulares.1er_apellido
      reads     a.py:1 listar
      reads     a.py:3 corregir
    titulares.2do_apellido
      reads     a.py:1 listar
      reads     a.py:2 materno
      writes    a.py:3 corregir
    titulares.cuota
      reads     a.py:4 numeros
    """
  expect run_on(code, "map", tables) == printed(expected)
}

test "two forms of placeholder in one query are a mismatch" with scenarios {
  code = """
    def simples(cur): cur.execute("SELECT id FROM parcelas WHERE zona = ? AND area = %s", ("sur", 5))
    def nombres(cur): cur.execute("SELECT id FROM parcelas WHERE zona = :z AND area = %(a)s", \{"z": "sur", "a": 5})
    def numeros(cur): cur.execute("SELECT id FROM parcelas WHERE zona = $1 AND area = :2", ("sur", 5))
    def lista(cur, z, ids): cur.execute("SELECT id FROM parcelas WHERE zona = %s AND id IN (" + ", ".join(["?"] * len(ids)) + ")", [z] + ids)
    def fecha(cur): cur.execute("SELECT strftime('%s', zona) FROM parcelas WHERE id = ?", (1,))
    def texto(cur): cur.execute("SELECT area::text FROM parcelas WHERE id = %(i)s AND zona <> ':z?'", \{"i": 1})
    """
  expected = """
    Found 6 queries, 4 with problems.

    Placeholders that don't match
      a.py:1 simples: the placeholders mix styles
      a.py:2 nombres: the placeholders mix styles
      a.py:3 numeros: the placeholders mix styles
      a.py:4 lista: the placeholders mix styles
    """
  expect run_on(code, "check", one_table) == printed(expected, exit_code: 1)
}

test "a comprehension and a later function see just the finished SQL" with scenarios {
  code = """
    SQL = "SELECT id FROM parcelas"
    SQL += " WHERE id = ?"
    def una(cur, id):
        cur.execute(SQL, (id,))
    def varias(cur, ids):
        sql = "SELECT area FROM parcelas"
        sql += " WHERE id = ?"
        return [cur.execute(sql, (i,)).fetchone() for i in ids]
    def reusar(cur, ids):
        sql = "SELECT COUNT(*) FROM parcelas"
        cur.execute(sql)
        sql = "SELECT zona FROM parcelas WHERE id = ?"
        return \{i: cur.execute(sql, (i,)).fetchone() for i in ids}
    def sobra(cur, id):
        cur.execute(SQL, (id, id))
    """
  expected = """
    Found 5 queries, 1 with problems.

    Placeholders that don't match
      a.py:15 sobra: 1 placeholder, but 2 arguments
    """
  expect run_on(code, "check", one_table) == printed(expected, exit_code: 1)
}

test "a call that may run with an earlier or a later text has the uses of each" with scenarios {
  code = """
    SQL = "SELECT area FROM parcelas"
    def correr(cur):
        cur.execute(SQL)
    correr(cur)
    SQL = "SELECT id FROM parcelas"
    correr(cur)
    def tarde(cur, ids):
        sql = "SELECT zona FROM parcelas"
        filas = (cur.execute(sql) for i in ids)
        next(filas)
        sql += " WHERE area > 0"
        return list(filas)
    """
  expected = """
    parcelas.id
      reads     a.py:3 correr
    parcelas.area
      reads     a.py:3 correr
      reads     a.py:9 tarde
    parcelas.zona
      reads     a.py:9 tarde
    """
  expect run_on(code, "map", one_table) == printed(expected)
}

test "both of check's counts have commas" with scenarios {
  with_registry(() => {
    write_file("a.py", "c.execute(q)\n".repeat(1001))
    expect run_command("check -l tablas.sql a.py").stdout.lines()[0]
      == "Found 1,001 queries, 1,001 with problems."
  })
}
