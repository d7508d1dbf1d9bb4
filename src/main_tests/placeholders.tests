// What check says of a call's placeholders and arguments.
import server/scenarios
import ./support { one_table, printed, run_on }

test "a skipped number is a mismatch" with scenarios {
  code = """
    def medir(cur, a, z, i):
        cur.execute("UPDATE parcelas SET area = $1 WHERE id = $3", (a, z, i))
    def buscar(cur, a, z, i):
        cur.execute("SELECT area FROM parcelas WHERE id = :3", (a, z, i))
    def corta(cur, a, i):
        cur.execute("UPDATE parcelas SET area = $1 WHERE id = $3", (a, i))
    def buena(cur, a, i):
        cur.execute("UPDATE parcelas SET area = $2 WHERE id = $1 AND area <> $2", (i, a))
    """
  expected = """
    Found 4 queries, 3 with problems.

    Placeholders that don't match
      a.py:2 medir: no placeholder for argument 2
      a.py:4 buscar: no placeholder for argument 1
      a.py:6 corta: 3 placeholders, but 2 arguments
    """
  expect run_on(code, "check") == printed(expected, exit_code: 1)
}

test "two forms of placeholder in one query are a mismatch" with scenarios {
  code = """
    def simples(cur): cur.execute("SELECT id FROM parcelas WHERE zona = ? AND area = %s", ("sur", 5))
    def nombres(cur): cur.execute("SELECT id FROM parcelas WHERE zona = :z AND area = %(a)s", \{"z": "sur", "a": 5})
    def numeros(cur): cur.execute("SELECT id FROM parcelas WHERE zona = $1 AND area = :2", ("sur", 5))
    def lista(cur, z, ids): cur.execute("SELECT id FROM parcelas WHERE zona = %s AND id IN (" + ", ".join(["?"] * len(ids)) + ")", [z] + ids)
    def fecha(cur): cur.execute("SELECT strftime('%s', zona) FROM parcelas WHERE id = ?", (1,))
    def texto(cur): cur.execute("SELECT area::text FROM parcelas WHERE id = %(i)s AND zona <> ':z?'", \{"i": 1})
    """
  expected = """
    Found 6 queries, 4 with problems.

    Placeholders that don't match
      a.py:1 simples: the placeholders mix styles
      a.py:2 nombres: the placeholders mix styles
      a.py:3 numeros: the placeholders mix styles
      a.py:4 lista: the placeholders mix styles
    """
  expect run_on(code, "check", one_table) == printed(expected, exit_code: 1)
}

test "the first row that doesn't fit gives the mismatch" with scenarios {
  code = """
    def lote(cur):
        cur.executemany("UPDATE parcelas SET area = ? WHERE id = ?", [(1, 2), (3,), (4, 5, 6)])
    def nombres(cur):
        cur.executemany("UPDATE parcelas SET area = :a WHERE id = :i", [\{"a": 1, "i": 2}, \{"a": 3}])
    """
  expected = """
    Found 2 queries, 2 with problems.

    Placeholders that don't match
      a.py:2 lote: 2 placeholders, but 1 argument
      a.py:4 nombres: no argument for i
    """
  expect run_on(code, "check") == printed(expected, exit_code: 1)
}

test "rows are correct if they all fit, and uncounted if one can't be counted" with scenarios {
  code = """
    def sobra(cur):
        cur.executemany("UPDATE parcelas SET area = :a", [\{"a": 1}, \{"a": 2, "nota": 3}])
    def mezcla(cur, fila):
        cur.executemany("UPDATE parcelas SET area = ? WHERE id = ?", [(1, 2), fila])
    def suelto(cur):
        cur.execute("SELECT area FROM parcelas WHERE id = %s", (1))
    """
  expected = """
    Found 3 queries, 0 with problems.

    Arguments that can't be counted
      a.py:4 mezcla
      a.py:6 suelto
    """
  expect run_on(code, "check") == printed(expected)
}

test "each variant has its own arguments, and ?1 is a style of its own" with scenarios {
  code = """
    def buscar(cur, zona, area):
        sql, valores = "SELECT id FROM parcelas WHERE 1 = 1", []
        if zona:
            sql += " AND zona = ?"
            valores.append(zona)
        if area:
            sql += " AND area > ?"
            valores.append(area)
        cur.execute(sql, valores)
    def olvido(cur, i, zona):
        sql = "SELECT area FROM parcelas WHERE id > ?"
        if zona:
            sql += " AND zona = ?"
        cur.execute(sql, [i])
    def numeros(cur, i, z): cur.execute("SELECT area FROM parcelas WHERE zona = ?2 AND id = ?1", (i, z))
    def mezcla(cur, i, z): cur.execute("SELECT area FROM parcelas WHERE id = ?1 AND zona = ?", (i, z))
    def sin_nombre(cur, i): cur.execute("SELECT area FROM parcelas WHERE id = :i", (i,))
    """
  expected = """
    Found 5 queries, 3 with problems.

    Placeholders that don't match
      a.py:14 olvido: 2 placeholders, but 1 argument
      a.py:16 mezcla: the placeholders mix styles
      a.py:17 sin_nombre: the placeholders have names, but the arguments don't
    """
  expect run_on(code, "check", one_table) == printed(expected, exit_code: 1)
}
