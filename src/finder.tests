// These tests call the real finder.py. They cover reading files and finding known calls, and
// finder_tests/ has a file for each other topic.
import ./finder_tests/support {
  arguments, calls_in, in_function, queries, queries_in_files, sharing_sql, summary, templates,
  written,
}
import ./placeholders { Arguments }

test "a call belongs to the function that it's written in" {
  code = """
    db.execute("a")
    class Parcelas:
        async def buscar(self, inicial=db.execute("b")):
            await self.cursor.execute("c")
            def luego():
                return lambda: [pandas.read_sql("d", con) for _ in range(2)]
    """
  expect calls_in(code).map(call => "{call.site}") == [
    "app.py:1 <module>",
    "app.py:3 Parcelas",
    "app.py:4 Parcelas.buscar",
    "app.py:6 Parcelas.buscar.luego",
  ]
}

test "arguments are counted where they're written out" {
  expect arguments(each("c.execute('q')", "c.execute('q', None)", "read_sql('q', con)"))
    == [:sequence(0)]
  expect arguments(
    each(
      "c.execute('q', (a, f(b)))",
      "c.execute(query='q', vars=[a, *(b,)])",
      "read_sql('q', con, params=[a, b])",
      "c.executemany('q', [(1, 2), (a, b)])",
    )
  ) == [:sequence(2)]
  expect arguments(`c.execute('q', {'b': 1, **{'a': x}})`) == [:mapping(["a", "b"])]
}

test "other arguments aren't guessed at" {
  rest = each("row", "*row", "(a, *row)", "a, b", "zona=1", "**row", `{key: 1}`, `{**row}`)
  expect arguments("c.execute('q', {rest})") == [:unknown]
}

test "a conditional expression gives each of its queries" {
  expect queries("c.execute('a' if x else 'b' if y else other)") == "a | b | ?"
}

test "a call whose SQL can't be seen is unchecked" {
  expect calls_in("c.execute(armar(1))")[0].variants.map(each => each.sql.fill().blamed)
    == ["armar(1)"]
  expect queries(each("q.execute()", "c.execute(*a)", "c.execute(b'q')", "c.callproc('p')")) == "?"
}

test "a file that Python can't parse is unchecked" {
  [call] = calls_in("x = 1\nprint 'hola'") else panic("there's one entry for the file")
  expect "{call.site}" == "app.py:2 <file>"
  expect queries(
    each("print 'hola'", "\0", "# coding: runas", "(".repeat(1000), "x" + "+x".repeat(50_000))
  ) == "?"
}

test "a file is read in the encoding that it declares" {
  expect summary(calls_in(concat(["# coding: latin-1\nc.execute('a", [0xf1], "o')"]))) == "año"
  expect queries(`c.execute('\ud800')`) == `\ud800`
}

test "a string is rebuilt however it's put together" {
  expression = each(
    `'in ' '(?,' + '?)'`,
    `'in (%s,%s)' % ('?', '?')`,
    `'in (%(a)s,?)' % {'a': '?'}`,
    `'{} ({a},?)'.format('in', a='?')`,
    `f'{"in":3}(?,?)'`,
    `'in (' + ','.join(['?'] * 2) + ')'`,
    `'in (%s)' % ','.join('?' * 2)`,
    `sqlalchemy.text(textwrap.dedent('  IN (x,x) ').strip().lower().replace('x', '?'))`,
  )
  expect queries("c.execute({expression})") == "in (?,?)"
}

test "a string with an unknown part is unchecked" {
  expression = each(`'a' + t`, `'a%s' % t`, `f'a{t}'`, `'a{}'.format(t)`, `'a'.join(['b', t])`)
  [call] = calls_in("c.execute({expression})") else panic("there's one call")
  expect call.variants.map(variant => variant.sql.fill().blamed) == ["t"]
}

test "a string that Python couldn't build is unchecked" {
  expression =
    each(`'a' + 1`, `'%s %s' % 'a'`, `'{b}'.format()`, `'a'.join(['b'] * 99999999999999999999)`)
  expect queries("c.execute({expression})") == "?"
}

test "a variable is followed along each path" {
  (lines, expected) = each(
    ("sql = 'a'\nsql = 'b'\nsql += 'c'", "bc"),
    ("sql, t = 'a', 'b'\nsql, t = t, sql\nsql += t", "ba"),
    ("sql = 'a'\nif x: sql += 'b'\nif y: sql += 'c'", "a | ab | abc | ac"),
    ("sql = 'a'\nif x:\n  sql = 'b'\n  return", "a"),
    ("if x: sql = 'a'", "a | ?"),
    ("sql = 'a'\ntry: sql += 'b'\nexcept E: sql = 'c'", "ab | c"),
    ("sql = 'a'\nfor t in ['b', 'c']: c.execute(sql + t)", "ab | ac | a"),
    ("sql = 'a'\n[sql for sql in c.execute(sql)]\nsql = 'b'", "a | b"),
    ("sql = ('a', 'b')[x]", "a | b"),
  )
  expect queries(in_function(lines)) == expected
}

test "a change that isn't followed leaves the query unchecked" {
  change = each(
    "for t in x: sql += 'b'",
    "while x:\n  sql = 'b'\n  break",
    "for sql, t in x: pass",
    "t = sql = x",
    "with x as sql: pass",
    "with x:\n  sql = 'b'\n  y()\n  sql = 'a'",
    "try:\n  sql = 'b'\n  y()\n  sql = 'a'\nexcept E: pass",
    "match x:\n  case [sql]: pass",
    "[sql := t for t in x]",
    "def g():\n  nonlocal sql\n  sql = 'b'",
    "from elsewhere import sql",
    "if x: sql += 'b'\nif y: sql += 'c'\n".repeat(30),
  )
  expect queries(in_function("sql = 'a'\n{change}")).ends_with("?")
}

test "a function sees every value that an outer variable has once the function is defined" {
  (code, expected) = each(
    ("def f(): c.execute(Q)\nT = 'a'\nQ = T + 'b'", "ab"),
    ("Q = 'a'\ndef f(): c.execute(Q)\nf()\nQ = 'b'", "a | b"),
    ("Q = 'a'\nclass C:\n  Q = 'b'\n  def f(self): c.execute(Q)", "a"),
    ("Q = 'a'\ndef f(Q='b'): c.execute(Q)", "?"),
    ("Q = 'a'\n[c.execute(Q) for Q in x]", "?"),
    ("Q = 'a'\ndef f(): c.execute(Q)\ndef g():\n  global Q\n  Q = 'b'", "?"),
    ("Q = 'a'\nfrom local import *\ndef f(): c.execute(Q)", "a | ?"),
  )
  expect queries(code) == expected
}

test "a nested scope doesn't see an unfinished text, even beside one that isn't known" {
  call = each("[c.execute(q) for _ in y]", "def g(): c.execute(q)")
  (lines, expected) = each(
    ("q = 'a'\nq += x\n#", "a«x»"),
    ("if x:\n  q = 'a'\n  q += 'b'\n#", "ab"),
    ("q = x\nif x:\n  q = 'a'\n  q += 'b'\n#", "«x» | ab"),
    ("q = 'a'\nq += 'b'\nfor t in x: q = 'c'\n#", "ab | «q» | c"),
    ("with x:\n  q = 'a'\n  q += 'b'\n  #", "ab"),
    ("try:\n  q = 'a'\n  q += 'b'\n  #\nexcept E: pass", "ab"),
    ("from local import *\nq = 'a'\nq += 'b'\n#", "ab"),
  )
  expect templates(lines.replace("#", call)) == expected
}

test "a nested scope's query is unchecked after a change that isn't followed" {
  code = each(
    "q = 'a'\ndef g(): c.execute(q)\nq, t = x",
    "q = 'a'\ndef g(): c.execute(q)\nwith x as q: g()",
    "try:\n  q = 'a'\n  def g(): c.execute(q)\nexcept E as q: g()",
    "q = 'a'\nwhile [c.execute(q) for _ in y]: q = x",
  )
  expect queries(code) == "a | ?"
}

test "a nested scope that can't be reached is still reported" {
  expect queries("q = 'a'\nif x: q = 'b'; raise E; [c.execute(q) for _ in y]") == "a | b"
}

test "each variant of a query keeps the arguments that were collected with it" {
  code = """
    def buscar(c, zona, area):
        sql, filtros, valores = 'q', [], []
        if zona:
            filtros.append('a')
            valores.append(zona)
        if area:
            filtros += ['b']
            valores.extend([area.min, area.max])
        if filtros:
            sql += ' where ' + ' and '.join(filtros)
        c.execute(sql, tuple(valores))
    """
  expect queries(code) == "q | q where a | q where a and b | q where b"
  expect arguments(code) == [:sequence(0), :sequence(1), :sequence(3), :sequence(2)]
}

test "arguments that vary for one query aren't counted" {
  expect arguments("p = [1]\nif x: p.append(2)\nc.execute('q', p)") == [:unknown]
}

fn rows_after(lines: Str) -> List<Arguments> {
  arguments("p = [(1, 2)]\n{lines}\nc.executemany('q', p)")
}

test "rows that depend on a condition are only counted if they're all alike" {
  expect rows_after("p.append((3,))") == [:sequence(2), :sequence(1)]
  expect rows_after("if x: p.append((3, 4))") == [:sequence(2)]

  lines = each("if x: p.append((3,))", "p.append((3,))\nif x: p.append((4,))", "if x: p = []")
  expect rows_after(lines) == [:unknown]
}

test "each variant of a query keeps its own rows" {
  code = "q, p = 'a', [(1, 2), (3,)]\nif x: q, p = 'b', [()]\nc.executemany(q, p)"
  expect arguments(code) == [:sequence(2), :sequence(1), :sequence(0)]
}

test "a dict is followed as keys are set" {
  expect arguments("p = \{'a': 1}\np['b'] = x\nc.execute('q', p)") == [:mapping(["a", "b"])]
  expect queries("Q = \{'x': 'a', 'y': 'b'}\ndef f(): c.execute(Q['y'])") == "b"
  expect queries("Q = \{'x': 'a', 'y': 'b'}\ndef f(k): c.execute(Q[k])") == "a | b"
}

test "a list or a dict that grows keeps what's known of its earlier parts" {
  expect arguments("p = \{'a': 1}\np['a'] = []\nc.execute('q', p)") == [:unknown]
  expect arguments("p = ([],) + (1,)\nc.execute('q', p)") == [:unknown]

  big = "t = 'a' * 6_000_000\n"
  expect arguments("{big}p = [t]\np.append(t)\nc.execute('q', p)") == [:unknown]
  expect arguments("{big}p = \{'a': t}\np['a'] = 1\np['b'] = t\nc.execute('q', p)")
    == [:mapping(["a", "b"])]
}

test "a list that other code could change is unknown" {
  change = each(
    "ampliar(parts)",
    "other = parts\nother.append('b')",
    "other = parts if x else y\nother.append('b')",
    "add = parts.append\nadd('b')",
    "y.append(parts.pop())",
    "x and parts.append('b')",
    "parts.insert(0, 'b')",
    "parts[0] = 'b'",
    "parts[0] += 'b'",
    "for t in x: parts.append('b')",
    "[parts.append(t) for t in x]",
    "def g(): parts.append('b')",
    "rows = [['a']]\nrows[0].append('b')\nparts = rows[0]",
  )
  expect queries(in_function("parts = ['a']\n{change}\nsql = ''.join(parts)")) == "?"
}

test "a class's constant is followed unless something may replace it" {
  dao = "class Dao:\n  T = 'a'\n  def f(self): c.execute(self.T)\n"
  expect queries("{dao}c.execute(Dao.T + 'b')") == "a | ab"
  expect queries(dao + each("class Otro(Dao): T = 'b'", "  def g(self): self.T = 'b'")) == "?"
  expect queries("@dataclass\n{dao}") == "?"
}

test "a query isn't taken as settled if other code replaces a piece of it" {
  code = each(
    "class C(NamedTuple):\n  q: str = 'a'\n  def f(self): c.execute(self.q)",
    "class C:\n  q = 'a'\n  def f(self): c.execute(self.q)\nBase = C\nclass D(Base): q = 'b'",
    "def text(q): return q + 'b'\nc.execute(text('a'))",
    "P = ['a']\nclass C: P += ['b']\nc.execute(''.join(P))",
    "q = 'a'\nwith x as q, c.execute(q): pass",
  )
  expect queries(code).ends_with("?")
}

test "a function that passes execute on is unchecked" {
  expect queries("def f(c, sql):\n  run = c.execute\n  run(sql)") == "?"
  expect queries(each("c.execute.assert_called()", "self.execute = f", "x = c.executed")) == ""
}

test "a function is listed once, however it gets a known call to run its SQL" {
  name = each("execute", "executemany", "executescript", "read_sql", "callproc")
  way = each(
    "c.#(SQL)",
    "run = c.#\nrun(SQL)",
    "list(map(c.#, [SQL]))",
    "partial(c.#, SQL)()",
    "to_thread(x.cursor().#, SQL)",
    "(c.# if y else x.#)(SQL)",
    "Thread(target=c.#, args=(SQL,))",
  )
  code = sharing_sql(way.replace("#", name).replace("SQL", each("Q", "x", "x + Q", "'CALL p()'")))
  expect calls_in(code).map(call => call.site.function) == ["<module>", "f"]
}

test "a negative index picks one query" { expect queries("c.execute(('a', 'b')[-1])") == "b" }

test "an index picks what Python would, and one out of range is unchecked" {
  picked = ["?", "?", "a", "b", "c", "a", "b", "c", "?"]
  index = each(-5..=3)
  code =
    each("c.execute(('a', 'b', 'c')[{index}])", "Q, n = ['a', 'b', 'c'], {index}\nc.execute(Q[n])")
  expect queries(code) == picked[index + 5]
}

test "code that's very deep, or makes a huge value, doesn't lose the report" {
  code = each(
    "x = {"lambda: ".repeat(1200)}enviar('SELECT b')",
    "q = 'SELECT b'\n{"q += q\n".repeat(26)}c.execute(q)",
  )
  expect queries_in_files([("a.py", "c.execute('a')"), ("b.py", code)]) == "a | ?"
}

test "the text around a gap is kept, however it's put together" {
  expression = each(
    `'a' + x + '%b'`,
    `'%s%5s%%b' % ('a', x)`,
    `'a%(k)r%%%(j)s' % {'j': 'b', 'k': x}`,
    `'a%(k)s%%b' % x`,
    `'{1}{0.dni}%{k:{w}}'.format(x, 'a', k='b', w=1)`,
    `'a{k}%b'.format(**x)`,
    `'{0[0]}{1}%b'.format(['a'], x)`,
    `f'a{x.strip()!s:>9}%b'`,
    `'%s%%b' % f'a{x}'`,
    `(f'a{x}' + '%{}').format('b')`,
    `''.join(['a', str(x), '%b'])`,
    `'a@%c'.replace('@', x).replace('c', 'b')`,
    `text(dedent(f' A{x}%B,').lower().lstrip().strip(','))`,
  )
  expect templates("c.execute({expression})") == "a«x»%b"
}

test "nothing is kept of a text that's changed in an unknown way, or that Python couldn't build" {
  expression = each(
    `x + y`,
    `x % 'a'`,
    `x.join(['a', 'b'])`,
    `f'a{x}'[0]`,
    `f'a{x}'.replace(y, '')`,
    `f'a{x}' * 2`,
    `'%r' % ('a' + x)`,
    `'%.1s' % ('a' + x)`,
    `'a%s' % (x, 1)`,
    `'a%s%s' % (x,)`,
    `'a%s%' % x`,
    `'a{1}'.format(x)`,
    `'a{}{'.format(x)`,
  )
  expect templates("c.execute({expression})") == "«x»"
}

test "a text with a gap isn't empty if some of it is known" {
  test_it = "\nsql = 'a'\nif t: sql += t"
  expect queries(in_function("t = ' limit ' + x{test_it}")) == "a limit «x»"
  expect templates(in_function("t = '%s' % x{test_it}")) == "a | a«x»"
}

test "too many variants with gaps don't lose one that has none" {
  filters = "if x: sql += ' b' + x\nif y: sql += ' c' + y\n".repeat(6)
  expect queries(in_function("sql = 'a'\n{filters}sql += ' d'")) == "a d | ?"
}

test "gaps outside the SQL change nothing" {
  choices = "if x: p.append('b' + x)\nelse: p.append('c' + y)\n".repeat(12)
  expect arguments("p = []\n{choices}c.execute('q', p)") == [:sequence(12)]
  expect queries("c.execute('a'.format(x))") == "?"
}

test "a number is made by a format or a built-in" {
  (lines, name) = each(
    (`sql = '%d' % x`, "x"),
    (`sql = '%(a)-8.2f' % {'a': x}`, "x"),
    (`sql = '{:05d}'.format(x)`, "x"),
    (`sql = f'{x:>8.{y}f}'`, "x"),
    (`sql = f'{int(x, 16)!r:5}'`, "int(x, 16)"),
    (`sql = '%s' % len(x)`, "x"),
    ("n = float(x)\nt = str(n)\nsql = str(t).strip().replace('  ', ' ')", "float(x)"),
  )
  expect templates(in_function(lines)) == "«#{name}»"
}

test "nothing is a number if it could have other text in it" {
  expression = each(
    `'%x' % x`,
    `'%c' % int(x)`,
    `f'{int(x):c}'`,
    `f'{x:a>5d}'`,
    `f'{x:{y}d}'`,
    `f'{x:%Y-%m-%d}'`,
    `f'{x:.2}'`,
    `'{0.__doc__}'.format(int(x))`,
    `str(int(x) * y)`,
    `str(y[int(x)])`,
    `str(y.int(x))`,
    `y.str(int(x))`,
    `str(int(x)).replace('1', y)`,
  )
  expect not templates("c.execute({expression})").contains("#")
  expect templates("c.execute('%s' % (int(x) if y else x))") == "«#int(x)» | «x»"
}

test "the application's own int, len or str makes no number" {
  code = each(
    "def f(@): RUN",
    "def @(v): return v\ndef f(): RUN",
    "from otro import @\nRUN",
    "def g():\n  global @\n  @ = h\ndef f(): RUN",
    "[RUN for @ in y]",
  ).replace("@", each("int", "len", "str"))
  run = "c.execute('a ' + str(int(x)) + ' ' + str(len(x)))"
  expect queries(code.replace("RUN", run)).ends_with("?")
}

test "a number picks any item of a list" {
  expect templates("c.execute(('a', 'b')[int(x)] + y)") == "a«y» | b«y»"
}

test "a list of placeholders is made from a repeated list, a repeated string or a comprehension" {
  (lines, expected) = each(
    ("sql = ', '.join(['%s'] * len(x))", "«%sx»"),
    ("m = x * ('?', '?')\nsql = ','.join(m)", "«?x * ('?', '?')»"),
    ("sql = ' , '.join(list('?' * x))", "«?x»"),
    ("m = '?'\nsql = ','.join([m for t in x if t])", "«?[m for t in x if t]»"),
    ("sql = ('(%s)' % ','.join('?' * x)).replace('?', '%s')", "(«%sx»)"),
    ("sql = ('(' + '%s, ' * x).rstrip(', ') + ')'", "(«%sx»)"),
    ("sql = ('?,' * x)[:-1]", "«?('?,' * x)[:-1]»"),
    ("sql = '(' + '?, ' * x + '?)'", "(«?x», ?)"),
    ("sql = '(?' + ',?' * x + ')'", "(?,«?x»)"),
  )
  expect queries(in_function(lines)) == expected
}

test "nothing else is a list of placeholders" {
  lines = each(
    "sql = '?' * x",
    "sql = '?,?' * x",
    "sql = '(' + '?,' * x + ')'",
    "sql = '(' + ',?' * x + ')'",
    "sql = ','.join('%s' * x)",
    "sql = ' or '.join('?' * x)",
    "sql = y.join('?' * x)",
    "sql = ','.join(['?', '%s'] * x)",
    "sql = ','.join(['?', y] * x)",
    "sql = ','.join(['(?, ?)'] * x)",
    "sql = ','.join(['?'] * x + ['area'])",
    "sql = ','.join('?' if t else 'area' for t in x)",
    "sql = ','.join(t + ' = ?' for t in x)",
    "m = '?'\nsql = ','.join(m for m in x)",
    "m = ['?'] * x\nm.append('area')\nsql = ','.join(m)",
    "m = ['?'] * x\nm[0] = 'area'\nsql = ','.join(m)",
    "m = (['?'] * x,)\nampliar(m[0])\nsql = ','.join(m[0])",
    "sql = ','.join(['%s'] * x) % y",
    "sql = ','.join(['%s'] * x).upper()",
    "sql = ','.join('?' * x).replace('?', y)",
    "sql = ','.join('?' * x).replace('?', 'area')",
  )
  expect calls_in(in_function(lines))[0].variants.any(each => each.sql.fill().blamed is not none)
}

test "a list of placeholders that other code could change is any gap" {
  expect templates(in_function("m = ['?'] * x\nampliar(m)\nsql = ','.join(m)")) == "«x»"
}

test "a list of placeholders may be empty" {
  expect queries(in_function("sql = ','.join('?' * x)\nif not sql: sql = 'a'")) == "a | «?x»"
}

test "a gap has our own SQL if what joins it, or a loop adds, has a quote and a letter" {
  (text, has_sql) =
    each(("'a", true), ("ñ '", true), ("', '", false), ("'_1'", false), (`\" or \"`, false))
  lines = each(
    "sql = #.join(x)",
    "sql = ''.join(\{# + t for t in x})",
    "sql = ''.join(p for t in x for p in (#, t))",
    "sql = 'a'\nfor t in x: sql += # + t",
    "sql = y\nfor t in x:\n  c.execute(sql)\n  sql += #",
    "sql = y\nfor t in x: sql += #\n[c.execute(sql) for _ in y]",
    "try: sql = #.join(x); y()\nexcept E: c.execute(sql)",
    "sql = #.join(x)\n" + "if x: sql += 'b' + x\nif y: sql += 'c' + y\n".repeat(6),
  )
  code = in_function(lines.replace("#", "\"{text}\"")).replace("(sql)", "('%s' % sql)")
  call = calls_in(code)[0]
  expect call.variants.any(variant => written(variant.sql).contains("«!")) == has_sql
}
