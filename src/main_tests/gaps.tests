// The reports on queries that have a part which can't be worked out.
import server/scenarios
import ./support { one_table, printed, run_on, two_tables }

test "a query with quoted text pasted in is checked" with scenarios {
  code = """
    def viejo(cur, dni):
        cur.execute("SELECT nombre FROM titulares WHERE dni = '%s'" % dni)
    def buscar(cur, texto):
        cur.execute(f"SELECT dni FROM titulares WHERE nombre LIKE '%\{texto}%'")
    def corregir(nuevo, dni):
        consultar("UPDATE titulares SET nombre = '" + nuevo + "' WHERE dni = '\{}'".format(dni))
    def ajena(cur, nombre):
        cur.execute(f"SELECT area FROM parcelas WHERE zona = 'D''\{nombre}'")
    """
  expected = """
    Changing titulares.nombre affects 3 functions, with 0 queries unchecked.

    Affected
      a.py:2 viejo: reads titulares.nombre
      a.py:4 buscar: reads titulares.nombre
      a.py:6 corregir: writes titulares.nombre
    """
  expect run_on(code, "impact --change titulares.nombre --helper consultar", two_tables)
    == printed(expected)
}

test "check lists the values that it took on trust" with scenarios {
  code = """
    def buscar(cur, texto, dni, i):
        cur.execute(f"SELECT id FROM titulares WHERE nombre = '\{texto}' AND dni IN ('\{dni}', '\{texto}') AND id > ?", (i,))
    def sobra(cur, zona, a):
        cur.execute(f"UPDATE parcelas SET area = ? WHERE zona = '\{zona}'", (a, zona))
    def pagina(cur, n, desde, valores):
        cur.execute(f"SELECT area FROM parcelas WHERE zona = ? LIMIT \{int(n)} OFFSET \{desde}", valores)
    def cruce(cur, dni):
        cur.execute("SELECT id FROM parcelas JOIN titulares ON parcela_id = parcelas.id WHERE dni = '%s'" % dni)
    """
  expected = """
    Found 4 queries, 4 with problems.

    Placeholders that don't match
      a.py:4 sobra: 1 placeholder, but 2 arguments

    Arguments that can't be counted
      a.py:6 pagina

    Values pasted into SQL
      a.py:2 buscar: `texto`, `dni`
      a.py:4 sobra: `zona`
      a.py:6 pagina: `desde`
      a.py:8 cruce: `dni`

    Ambiguous names
      a.py:8 cruce: id may be parcelas.id or titulares.id
    """
  expect run_on(code, "check", two_tables) == printed(expected, exit_code: 1)
}

const numbers_py = """
  def una(cur, i):
      cur.execute("SELECT area FROM parcelas WHERE id = %d" % i)
  def medir(cur, a, i):
      cur.execute(f"UPDATE parcelas SET area = \{a:.2f} WHERE id = ?", (i,))
  def sector(cur, z):
      n = int(z)
      cur.execute("SELECT id FROM parcelas WHERE zona = '" + str(n) + "'")
  def varias(cur, ids):
      marcas = ", ".join(["%s"] * len(ids))
      cur.execute(f"SELECT * FROM parcelas WHERE id IN (\{marcas})", ids)
  def zonas(cur, zs):
      cur.execute("SELECT area FROM parcelas WHERE zona IN (%s)" % ",".join("?" for _ in zs), zs)
  def alta(cur, n, i, z):
      cur.execute("INSERT INTO parcelas (id, zona) VALUES (" + ",".join("?" * n) + ")", (i, z))
  """

test "numbers and lists of placeholders aren't problems" with scenarios {
  expected = """
    Found 6 queries, 0 with problems.

    Arguments that can't be counted
      a.py:10 varias
      a.py:12 zonas
      a.py:14 alta
    """
  expect run_on(numbers_py, "check", one_table) == printed(expected)
}

test "a query with numbers or lists of placeholders is on the map" with scenarios {
  expected = """
    parcelas.id
      reads     a.py:2 una
      reads     a.py:4 medir
      reads     a.py:7 sector
      reads     a.py:10 varias
      writes    a.py:14 alta
    parcelas.area
      reads     a.py:2 una
      writes    a.py:4 medir
      reads     a.py:10 varias
      reads     a.py:12 zonas
    parcelas.zona
      reads     a.py:7 sector
      reads     a.py:10 varias
      reads     a.py:12 zonas
      writes    a.py:14 alta
    """
  expect run_on(numbers_py, "map", one_table) == printed(expected)
}

test "a query with another gap can be both affected and unchecked" with scenarios {
  code = """
    def ordenar(cur, zona, orden):
        cur.execute(f"SELECT area FROM parcelas WHERE zona = '\{zona}' ORDER BY \{orden}")
    def medir(cur, x):
        cur.execute("UPDATE parcelas SET area = 0 WHERE id = %s" % x)
    def filtrar(cur, resto):
        cur.execute("SELECT * FROM parcelas WHERE 1 = 1 " + resto)
    def contar(cur, filtro):
        cur.execute(f"SELECT id FROM parcelas WHERE \{filtro}")
    def exportar(cur, tabla):
        cur.execute(f"SELECT area FROM \{tabla} WHERE id = 1")
    """
  expected = """
    Changing parcelas.area affects 3 functions, with 5 queries unchecked.

    Affected
      a.py:2 ordenar: may read parcelas.area
      a.py:4 medir: may write parcelas.area
      a.py:6 filtrar: may read parcelas.area

    Unchecked
      a.py:2 ordenar: can't be reconstructed: it depends on `orden`
      a.py:4 medir: can't be reconstructed: it depends on `x`
      a.py:6 filtrar: can't be reconstructed: it depends on `resto`
      a.py:8 contar: can't be reconstructed: it depends on `filtro`
      a.py:10 exportar: can't be reconstructed: it depends on `tabla`
    """
  expect run_on(code, "impact --change parcelas.area", one_table) == printed(expected)
}

test "a gap in a name, a comment or a placeholder isn't a value" with scenarios {
  code = """
    def archivo(cur, anio):
        cur.execute("SELECT area FROM parcelas_%d" % anio)
    def columna(cur, campo):
        cur.execute(f'SELECT "\{campo}" FROM parcelas')
    def anotada(cur, nota):
        cur.execute(f"SELECT area /* '\{nota}' */ FROM parcelas")
    def entre(cur, filtro):
        cur.execute(f"SELECT id FROM parcelas WHERE zona = 'a' AND \{filtro} AND zona <> 'b'")
    def numerada(cur, n):
        cur.execute("SELECT area FROM parcelas WHERE id = $%d" % n, (1, 2))
    def propia(cur, i, int):
        cur.execute(f"SELECT area FROM parcelas WHERE id = \{int(i)}")
    def abierta(cur, resto):
        cur.execute("SELECT area FROM parcelas WHERE zona = '" + resto)
    """
  expected = """
    Found 7 queries, 7 with problems.

    Unchecked
      a.py:2 archivo: can't be reconstructed: it depends on `anio`
      a.py:4 columna: can't be reconstructed: it depends on `campo`
      a.py:6 anotada: can't be reconstructed: it depends on `nota`
      a.py:8 entre: can't be reconstructed: it depends on `filtro`
      a.py:10 numerada: can't be reconstructed: it depends on `n`
      a.py:12 propia: can't be reconstructed: it depends on `int(i)`
      a.py:14 abierta: can't be reconstructed: it depends on `resto`
    """
  expect run_on(code, "check", one_table) == printed(expected, exit_code: 1)
}

test "SQL that joins a gap, or that a loop adds to it, isn't quoted text" with scenarios {
  code = """
    def unir(cur, xs):
        cur.execute("SELECT id FROM parcelas WHERE zona = '" + "' OR area = '".join(xs) + "'")
    def sumar(cur, z, xs):
        t = z
        for x in xs:
            t += "' OR area = '" + x
        cur.execute("SELECT id FROM parcelas WHERE zona = '" + t + "'")
    def lista(cur, xs):
        cur.execute("SELECT area FROM parcelas WHERE zona IN ('" + "', '".join(xs) + "')")
    def escapar(cur, z):
        cur.execute("SELECT area FROM parcelas WHERE zona = '" + z.replace("'", "''") + "'")
    """
  expected = """
    Changing parcelas.area affects 2 functions, with 2 queries unchecked.

    Affected
      a.py:9 lista: reads parcelas.area
      a.py:11 escapar: reads parcelas.area

    Unchecked
      a.py:2 unir: can't be reconstructed: it depends on `xs`
      a.py:7 sumar: can't be reconstructed: it depends on `t`
    """
  expect run_on(code, "impact --change parcelas.area", one_table) == printed(expected)
}

test "each variant's gaps are judged by themselves" with scenarios {
  code = """
    def buscar(cur, zona, filtro, avanzada):
        q = "SELECT id FROM parcelas"
        if avanzada:
            q += " WHERE area > 0 AND " + filtro
        else:
            q += " WHERE zona = '" + zona + "'"
        cur.execute(q)
    """
  expected = """
    parcelas.id
      reads     a.py:7 buscar
    parcelas.area
      may read  a.py:7 buscar
    parcelas.zona
      reads     a.py:7 buscar

    Unchecked
      a.py:7 buscar: can't be reconstructed: it depends on `filtro`
    """
  expect run_on(code, "map", one_table) == printed(expected)
}

test "once a query is checked, its function's other SQL is listed" with scenarios {
  code = """
    def anotar(cur, dni):
        q = "SELECT nombre FROM titulares WHERE dni = '%s'" % dni
        log.debug(q)
        cur.execute(q)
    def aplazar(cur, dni, tarea):
        cur.execute("SELECT id FROM titulares WHERE dni = '%s'" % dni)
        tarea.sql = "UPDATE parcelas SET area = 0"
    def pasar(cur, i, sql):
        cur.execute("SELECT dni FROM titulares WHERE id = %d" % i)
        return partial(cur.execute, sql)
    """
  expected = """
    Changing parcelas.area affects 0 functions, with 2 queries unchecked.

    Unchecked
      a.py:7 aplazar: looks like SQL, but wasn't traced to a database call
      a.py:10 pasar: can't be reconstructed: execute is passed on
    """
  expect run_on(code, "impact --change parcelas.area", two_tables) == printed(expected)
}
