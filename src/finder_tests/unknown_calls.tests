// Finding the SQL that no known call runs: at an unknown call, or else where it's written.
import ./support { calls_in, queries, sharing_sql, untraced_lines }

test "SQL that reaches no known call is unchecked" {
  code = each(
    "consultar('select a from t')",
    "run = c.execute\nrun('-- borra\\nDELETE FROM ' + t)",
    `def armar(): return f'UPDATE {t} SET a = 1'`,
    `c.execute(f'SELECT a FROM {t}')`,
  )
  expect queries(code) == "?"
  expect queries("q = 'SELECT a'\nconsultar(q)\nq = 'SELECT %s'\nc.execute(q % 'b')")
    == "? | SELECT b"
  expect queries("def f():\n  'SELECT a FROM t'\n  print('Select a parcel')") == ""
}

test "a string is listed at its calls, or where it's written if it reaches none" {
  code = """
    AREAS = "SELECT area FROM parcelas"
    VIEJA = "SELECT id FROM parcelas"
    def uno(cx):
        return cx.traer(AREAS)
    def dos(cx):
        return cx.traer(AREAS)
    """
  expect untraced_lines(code) == [2, 4, 6]
  expect untraced_lines(sharing_sql("enviar(Q)\nreturn 'SELECT b'")) == [4, 5]
}

test "an unknown call is listed once, whichever of its arguments have SQL" {
  line = each(
    "enviar(c, Q)",
    "x.enviar(c, consulta=Q)",
    "enviar(Q, 'DELETE FROM t')",
    "enviar(*(c, Q))",
    `enviar(**{'consulta': Q})`,
    "enviar(Q if x else y)",
    "x[0](Q.lower())",
    "x['a'] = enviar(Q)",
    "x.append(enviar(Q))",
    "x.cola.append(Q)",
    "mostrar(enviar(Q))",
    "[enviar(Q) for _ in x]",
    "c.execute('q', enviar(Q))",
    "preparar(Q).execute()",
  )
  expect untraced_lines(sharing_sql(line)) == [4]
}

test "no piece of partly known SQL is listed apart from its call" {
  expect untraced_lines("A = 'SELECT a'\nB = 'SELECT b'\nenviar(A + (x + B))") == [3]
}

test "an unknown call is listed if its argument only starts with SQL" {
  expression = each(
    "Q + x",
    "'select a ' + ('from t' + x)",
    `f'{Q} {x:d}'`,
    "Q % x",
    "'%s b %d' % (Q, x)",
    "'select %d %% 2 from %s' % (5, x)",
    `'%(q)s %(x)s' % {'x': x, 'q': Q}`,
    "Q.format(*x, **y)",
    `'{1} {0.a}'.format(x, Q)`,
    `'select {{a}} {f} {}'.format(x, f='from')`,
    "' '.join(['select a', 'from', x])",
    "' '.join([Q] + x)",
    "Q.replace('a', x).replace(x, y)",
    "text(dedent('select ' + x).upper().rstrip(', '))",
    `{'a': Q}['b' + x]`,
    "Q + 'x' * 1024 * 1024 * 1024 * 1024",
  )
  expect untraced_lines(sharing_sql("enviar({expression})")) == [4]
  expect untraced_lines(sharing_sql("log({expression})\nc.execute({expression})")) == []
  expect untraced_lines(sharing_sql("q = {expression}\nlog(q)\nc.execute(text(q))")) == []
}

test "an argument doesn't look like SQL unless its known start does" {
  expression = each(
    "x + Q",
    `f'select {x} from t'`,
    `f'{Q + x!r}'`,
    "'%s %s' % (x, Q)",
    "Q.join(x)",
    "' '.join([*x, Q])",
    "(Q + x)[0]",
    "len(Q + x)",
  )
  expect untraced_lines(sharing_sql("enviar({expression})")) == []
}

test "every kind of SQL is found at an unknown call, wherever it's split" {
  sql = each(
    "select a from t",
    "(UPDATE t",
    "/* a */TRUNCATE t",
    "with a as (",
    "Insert into t",
    "replace into t",
    "merge into t",
    "delete from t",
  )
  at = each(1..sql.size)
  expect untraced_lines("q = '{sql[..at]}'\nenviar(q + '{sql[at..]}')") == [2]
}

test "SQL is found at an unknown call, whatever stood before it in its literal" {
  expression = each(
    "';delete from t'.lstrip(';')",
    "'<pista> update t set a = 1'.replace('<pista>', '/*+ a */')",
    "'@insert into t'.replace('@', '')",
    "';update t /* {"a".repeat(2000)} */ set a = 1'.strip(';')",
    `'\f\xa0update t ' + 'set a = 1'`,
    "'%2sdelete ' % '' + 'from t'",
    "'%cpdate t set a = 1' % 'u'",
    "'/* a *' + '/ delete ' + 'from t'",
  )
  expect untraced_lines("q = {expression}\nenviar(q)") == [2]
}

test "a call isn't listed if it only builds a query, or a known call accounts for it" {
  lines = each(
    "log(Q)\nc.execute(text('SELECT a ' + 'FROM t'))",
    "log(Q)\n[c.execute(Q) for _ in x]",
    "log(Q)\nc.copy_expert(Q, x)",
    "q = Q\nif x: q += ' b'\nlog(q)\nc.execute(q)",
    "c.execute(sql=paginar(ordenar(Q)) + ' b')",
    "c.execute(' '.join(paginar(Q, n) for n in x))",
    "p = []\np.append(Q)\nx = '\{}'.format(Q) + str(Q) + x.replace('a', Q) * len(Q)",
    "print('select a parcel', 'ran ' + Q)",
  )
  expect untraced_lines(sharing_sql(lines)) == []
}

test "a known call only accounts for the same SQL in the same function" {
  lines = each(
    "enviar(Q)\nc.execute(Q + ' b')",
    "enviar(Q, Q + ' b')\nc.execute(Q)",
    "enviar(Q if x else Q + ' b')\nc.execute(Q)",
    "enviar(Q)\nc.execute('q', Q)",
    "enviar(Q)\ndef g(): c.execute(Q)",
    "def g(): enviar(Q)\ndef g(): c.execute(Q)",
  )
  expect untraced_lines(sharing_sql(lines)) == [4]
}

test "SQL isn't the same just because it starts the same" {
  lines = each(
    "enviar(Q + x)\nc.execute(Q)",
    "enviar(Q)\nc.execute(Q + x)",
    "enviar(Q + x)\nc.execute(Q + y)",
    "enviar(Q + x + 'a')\nc.execute(Q + x + 'b')",
    "enviar(Q + x)\nx = y\nc.execute(Q + x)",
    "if y: x = y; enviar(Q + x)\nelse: c.execute(Q + x)",
    "enviar(Q + next(x))\nc.execute(Q + next(x))",
    "[enviar(Q + t) for t in x]\n[c.execute(Q + t) for t in y]",
  )
  expect untraced_lines(sharing_sql(lines)) == [4]
}

test "an unknown call is listed if a comprehension only runs what replaced its SQL" {
  expect untraced_lines(sharing_sql("q = Q\nenviar(q)\nq = 'b'\n[c.execute(q) for _ in x]")) == [5]
}

test "a string is traced by a query whose gaps are all values" {
  code = "Q = 'SELECT a FROM t '\ndef f(c, x): c.execute(Q + #)"
  expect untraced_lines(code.replace("#", "'limit ' + x")) == []
  expect untraced_lines(code.replace("#", "x")) == [1]
}

test "logging a query with values adds no line, even if it's written twice" {
  sql = each(`"SELECT '%s'" % x`, `f'SELECT {x:d}'`, "Q + ' LIMIT ' + x")
  expect untraced_lines(sharing_sql("log({sql})\nc.execute({sql})")) == []
  expect untraced_lines(sharing_sql("q = {sql}\nlog(q)\nc.execute(q)")) == []
}

test "SQL that goes into a value is listed, since its query no longer is" {
  value = each("traer(Q)", "int(traer(Q))", "traer('SELECT b')", "traer(['SELECT b'])")
  expect untraced_lines(sharing_sql("c.execute('SELECT a LIMIT %s' % {value})")) == [4]
  expect untraced_lines(sharing_sql("c.execute('SELECT a_%s' % {value})")) == []
}

test "a function's other SQL is listed exactly when all its gaps are values" {
  other = each("y.sql = 'SELECT b'", "partial(c.execute, y)")
  (sql, count) = each(
    ("'SELECT %d' % x", 3),
    ("'COPY %d' % x", 3),
    ("'SELECT %s' % x", 2),
    ("('SELECT %d' if y else 'SELECT %s') % x", 2),
  )
  expect calls_in(sharing_sql("c.execute({sql})\n{other}")).size == count
}

test "SQL is found at an unknown call by way of any variable that's followed" {
  lines = each(
    "a, b = x, Q\nq = b\nenviar(q)",
    "d = \{}\nd['a'] = Q\nenviar(d[x])",
    "p = (Q, x)\nfor q in p:\n  enviar(q)",
    "q = Q\ndef g():\n  enviar(q)",
    "class Dao:\n  T = Q\n  def g(self): enviar(self.T)",
  )
  expect untraced_lines(sharing_sql(lines)) == [6]
}

test "an unknown call is listed though its variable can't be followed exactly" {
  lines = each(
    "q = Q\nfor t in x: q += t",
    "q = ''\nwhile x: q += Q",
    "for t in x:\n  q = Q\n  if t: break\n  q = ''",
    "p = [Q]\nfor t in x: p.append(t)\nq = ' '.join(p)",
    "p = [Q]\np.extend(x)\nq = ' '.join(p)",
    "q = Q\ntry: q = x()\nexcept E: pass",
    "q = Q\ntry: q = x.sql\nexcept E: pass",
    "q = Q\nwith x: q = y[0]",
    "match x:\n  case 1: q = Q",
    "q = Q\n" + "if x: q += ' b'\nif y: q += ' c'\n".repeat(15),
    "p = []\n" + "if x: p.append(Q)\nif y: p.append('c')\n".repeat(15) + "q = ' '.join(p)",
  )
  code = sharing_sql("{lines}\nenviar(q)")
  expect untraced_lines(code) == [code.lines().size]
  expect untraced_lines(sharing_sql("{lines}\nlog(q)\nc.execute(q)")) == []
}

test "an unknown call is listed inside a statement that changes its variable" {
  lines = each(
    "q = Q\npass\nwhile enviar(q): q = x",
    "q = ''\npass\nwhile enviar(q): q = Q",
    "q = Q\nc.execute(q)\nfor t in x: enviar(q); q += t",
    "q = ''\nwhile c.execute(Q):\n  for t in x: enviar(q); q += t\n  q = Q",
    "try: q = Q; return x()\nexcept E: raise\nfinally: enviar(q)",
  )
  expect untraced_lines(sharing_sql(lines)) == [6]
}

test "a variable isn't taken to hold SQL that was replaced or finished" {
  lines = each(
    "q = Q\nfor q, t in x: log(q)",
    "q = Q\nq, t = x\nlog(q)",
    "q = Q\nq = x\nlog(q, lambda: q)",
    "q = Q\nwith x as q: pass\nlog(q)",
    "q = Q\ntry:\n  q += ' b'\n  c.execute(q)\nexcept E: log(q)",
    "q = Q\nwith x:\n  q += y\n  c.execute(q)\nlog(q)",
  )
  expect untraced_lines(sharing_sql(lines)) == []
}

test "SQL that's too deep to put together is still listed at its unknown call" {
  start = each("Q", "'SELECT b'")
  expect untraced_lines(sharing_sql("enviar({start}{" + ' a'".repeat(600)})")) == [4]
}

test "SQL that's added to another scope's list doesn't stop the search" {
  adding = each("cola.append(Q)", "cola = []\nclass A: cola.append(Q)", "cola['a'] = Q")
  expect queries("Q = 'SELECT a'\n{adding}\nc.execute(Q, x.cola)") == "SELECT a"
}

test "an argument that Python can't print doesn't stop the search" {
  huge = "0x" + "f".repeat(5000)
  expression = each(
    "Q + (x{" - x".repeat(1500)})",
    "Q + (x - {huge})",
    "'SELECT %s %s' % ({huge}, x)",
    "'SELECT \{{"1".repeat(5000)}}'.format(x)",
  )
  expect queries(sharing_sql("enviar({expression})")) == "SELECT a FROM t | ?"
}
