// How a query's SQL decides the columns that it's reported to use.
import server/scenarios
import ./support { printed, run_on }

test "a candidate is only marked as one if the query doesn't use it for certain" with scenarios {
  columns = """
    parcelas.id
      may write a.py:1 <module>
      reads     a.py:1 <module>
    parcelas.area
      no known use
    parcelas.zona_id
      no known use
    titulares.id
      may write a.py:1 <module>
      may read  a.py:1 <module>

    """
  code = "c.execute('update parcelas p, titulares set id = id + p.id')"
  expect run_on(code, "map").stdout.starts_with(columns)
  expect run_on(code, "impact -c parcelas.id").stdout
    .contains("\n  a.py:1 <module>: may write parcelas.id, reads parcelas.id\n")
}

test "a name may start with digits" with scenarios {
  tables = """
    CREATE TABLE titulares (nombre text, 1er_apellido text, `2do_apellido` text, cuota int);
    """
  code = """
    def listar(cur): cur.execute("SELECT nombre, 1er_apellido, 2do_apellido FROM titulares")
    def materno(cur): cur.execute("SELECT t.2do_apellido FROM titulares t")
    def corregir(cur, a, b): cur.execute("UPDATE titulares SET 2do_apellido = ? WHERE 1er_apellido = ?", (a, b))
    def numeros(cur): cur.execute("SELECT cuota * 1e3, 1.5E-2, .5, 0x1F, 1_000 FROM titulares")
    """
  expected = """
    titulares.nombre
      reads     a.py:1 listar
    titulares.1er_apellido
      reads     a.py:1 listar
      reads     a.py:3 corregir
    titulares.2do_apellido
      reads     a.py:1 listar
      reads     a.py:2 materno
      writes    a.py:3 corregir
    titulares.cuota
      reads     a.py:4 numeros
    """
  expect run_on(code, "map", tables) == printed(expected)
}

test "a select list that starts with TOP and a parenthesis is unchecked" with scenarios {
  tables = """
    CREATE TABLE parcelas (id int, area int, zona text, top int);
    """
  code = """
    def primeras(cur): cur.execute("SELECT TOP (?) area, zona FROM parcelas", (5,))
    def distintas(cur): cur.execute("select distinct top(5) area from parcelas")
    def dentro(cur): cur.execute("SELECT zona FROM parcelas WHERE id < (SELECT TOP (1) area FROM parcelas)")
    def columna(cur): cur.execute("SELECT top, area FROM parcelas")
    """
  expected = """
    Changing parcelas.area affects 1 function, with 3 queries unchecked.

    Affected
      a.py:4 columna: reads parcelas.area

    Unchecked
      a.py:1 primeras: can't be parsed: TOP isn't supported
      a.py:2 distintas: can't be parsed: TOP isn't supported
      a.py:3 dentro: can't be parsed: TOP isn't supported
    """
  expect run_on(code, "impact --change parcelas.area", tables) == printed(expected)
}

test "the map has the uses in joins, subqueries, unions and upserts" with scenarios {
  tables = """
    CREATE TABLE parcelas (id int, area numeric, zona text);
    CREATE TABLE zonas (zona text, tasa numeric);
    """
  code = """
    def tasar(cur): cur.execute("SELECT zona, area * tasa FROM parcelas JOIN zonas USING (zona)")
    def grandes(cur): cur.execute("WITH g AS (SELECT id FROM parcelas WHERE area > 100) SELECT * FROM g")
    def nombres(cur): cur.execute("SELECT zona FROM parcelas UNION SELECT z.zona FROM zonas z")
    def fijar(cur, z, t): cur.execute("INSERT INTO zonas (zona, tasa) VALUES (?, ?) ON CONFLICT (zona) DO UPDATE SET tasa = excluded.tasa", (z, t))
    def anular(cur): cur.execute("UPDATE parcelas SET area = 0 WHERE NOT EXISTS (SELECT 1 FROM zonas WHERE zona = parcelas.zona) RETURNING id")
    """
  expected = """
    parcelas.id
      reads     a.py:2 grandes
      reads     a.py:5 anular
    parcelas.area
      reads     a.py:1 tasar
      reads     a.py:2 grandes
      writes    a.py:5 anular
    parcelas.zona
      reads     a.py:1 tasar
      reads     a.py:3 nombres
      reads     a.py:5 anular
    zonas.zona
      reads     a.py:1 tasar
      reads     a.py:3 nombres
      writes    a.py:4 fijar
      reads     a.py:4 fijar
      reads     a.py:5 anular
    zonas.tasa
      reads     a.py:1 tasar
      writes    a.py:4 fijar
    """
  expect run_on(code, "map", tables) == printed(expected)
}
