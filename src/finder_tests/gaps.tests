// Keeping the text around a gap, and telling what the gap holds.
import ./support { arguments, calls_in, in_function, queries, templates, written }

test "a string with an unknown part is unchecked" {
  expression = each(`'a' + t`, `'a%s' % t`, `f'a{t}'`, `'a{}'.format(t)`, `'a'.join(['b', t])`)
  [call] = calls_in("c.execute({expression})") else panic("there's one call")
  expect call.variants.map(variant => variant.sql.fill().blamed) == ["t"]
}

test "the text around a gap is kept, however it's put together" {
  expression = each(
    `'a' + x + '%b'`,
    `'%s%5s%%b' % ('a', x)`,
    `'a%(k)r%%%(j)s' % {'j': 'b', 'k': x}`,
    `'a%(k)s%%b' % x`,
    `'{1}{0.dni}%{k:{w}}'.format(x, 'a', k='b', w=1)`,
    `'a{k}%b'.format(**x)`,
    `'{0[0]}{1}%b'.format(['a'], x)`,
    `f'a{x.strip()!s:>9}%b'`,
    `'%s%%b' % f'a{x}'`,
    `(f'a{x}' + '%{}').format('b')`,
    `''.join(['a', str(x), '%b'])`,
    `'a@%c'.replace('@', x).replace('c', 'b')`,
    `text(dedent(f' A{x}%B,').lower().lstrip().strip(','))`,
  )
  expect templates("c.execute({expression})") == "a«x»%b"
}

test "nothing is kept of a text that's changed in an unknown way, or that Python couldn't build" {
  expression = each(
    `x + y`,
    `x % 'a'`,
    `x.join(['a', 'b'])`,
    `f'a{x}'[0]`,
    `f'a{x}'.replace(y, '')`,
    `f'a{x}' * 2`,
    `'%r' % ('a' + x)`,
    `'%.1s' % ('a' + x)`,
    `'a%s' % (x, 1)`,
    `'a%s%s' % (x,)`,
    `'a%s%' % x`,
    `'a{1}'.format(x)`,
    `'a{}{'.format(x)`,
  )
  expect templates("c.execute({expression})") == "«x»"
}

test "a text with a gap isn't empty if some of it is known" {
  test_it = "\nsql = 'a'\nif t: sql += t"
  expect queries(in_function("t = ' limit ' + x{test_it}")) == "a limit «x»"
  expect templates(in_function("t = '%s' % x{test_it}")) == "a | a«x»"
}

test "too many variants with gaps don't lose one that has none" {
  filters = "if x: sql += ' b' + x\nif y: sql += ' c' + y\n".repeat(6)
  expect queries(in_function("sql = 'a'\n{filters}sql += ' d'")) == "a d | ?"
}

test "gaps outside the SQL change nothing" {
  choices = "if x: p.append('b' + x)\nelse: p.append('c' + y)\n".repeat(12)
  expect arguments("p = []\n{choices}c.execute('q', p)") == [:sequence(12)]
  expect queries("c.execute('a'.format(x))") == "?"
}

test "a number is made by a format or a built-in" {
  (lines, name) = each(
    (`sql = '%d' % x`, "x"),
    (`sql = '%(a)-8.2f' % {'a': x}`, "x"),
    (`sql = '{:05d}'.format(x)`, "x"),
    (`sql = f'{x:>8.{y}f}'`, "x"),
    (`sql = f'{int(x, 16)!r:5}'`, "int(x, 16)"),
    (`sql = '%s' % len(x)`, "x"),
    ("n = float(x)\nt = str(n)\nsql = str(t).strip().replace('  ', ' ')", "float(x)"),
  )
  expect templates(in_function(lines)) == "«#{name}»"
}

test "nothing is a number if it could have other text in it" {
  expression = each(
    `'%x' % x`,
    `'%c' % int(x)`,
    `f'{int(x):c}'`,
    `f'{x:a>5d}'`,
    `f'{x:{y}d}'`,
    `f'{x:%Y-%m-%d}'`,
    `f'{x:.2}'`,
    `'{0.__doc__}'.format(int(x))`,
    `str(int(x) * y)`,
    `str(y[int(x)])`,
    `str(y.int(x))`,
    `y.str(int(x))`,
    `str(int(x)).replace('1', y)`,
  )
  expect not templates("c.execute({expression})").contains("#")
  expect templates("c.execute('%s' % (int(x) if y else x))") == "«#int(x)» | «x»"
}

test "the application's own int, len or str makes no number" {
  code = each(
    "def f(@): RUN",
    "def @(v): return v\ndef f(): RUN",
    "from otro import @\nRUN",
    "def g():\n  global @\n  @ = h\ndef f(): RUN",
    "[RUN for @ in y]",
  ).replace("@", each("int", "len", "str"))
  run = "c.execute('a ' + str(int(x)) + ' ' + str(len(x)))"
  expect queries(code.replace("RUN", run)).ends_with("?")
}

test "a list of placeholders is made from a repeated list, a repeated string or a comprehension" {
  (lines, expected) = each(
    ("sql = ', '.join(['%s'] * len(x))", "«%sx»"),
    ("m = x * ('?', '?')\nsql = ','.join(m)", "«?x * ('?', '?')»"),
    ("sql = ' , '.join(list('?' * x))", "«?x»"),
    ("m = '?'\nsql = ','.join([m for t in x if t])", "«?[m for t in x if t]»"),
    ("sql = ('(%s)' % ','.join('?' * x)).replace('?', '%s')", "(«%sx»)"),
    ("sql = ('(' + '%s, ' * x).rstrip(', ') + ')'", "(«%sx»)"),
    ("sql = ('?,' * x)[:-1]", "«?('?,' * x)[:-1]»"),
    ("sql = '(' + '?, ' * x + '?)'", "(«?x», ?)"),
    ("sql = '(?' + ',?' * x + ')'", "(?,«?x»)"),
  )
  expect queries(in_function(lines)) == expected
}

test "nothing else is a list of placeholders" {
  lines = each(
    "sql = '?' * x",
    "sql = '?,?' * x",
    "sql = '(' + '?,' * x + ')'",
    "sql = '(' + ',?' * x + ')'",
    "sql = ','.join('%s' * x)",
    "sql = ' or '.join('?' * x)",
    "sql = y.join('?' * x)",
    "sql = ','.join(['?', '%s'] * x)",
    "sql = ','.join(['?', y] * x)",
    "sql = ','.join(['(?, ?)'] * x)",
    "sql = ','.join(['?'] * x + ['area'])",
    "sql = ','.join('?' if t else 'area' for t in x)",
    "sql = ','.join(t + ' = ?' for t in x)",
    "m = '?'\nsql = ','.join(m for m in x)",
    "m = ['?'] * x\nm.append('area')\nsql = ','.join(m)",
    "m = ['?'] * x\nm[0] = 'area'\nsql = ','.join(m)",
    "m = (['?'] * x,)\nampliar(m[0])\nsql = ','.join(m[0])",
    "sql = ','.join(['%s'] * x) % y",
    "sql = ','.join(['%s'] * x).upper()",
    "sql = ','.join('?' * x).replace('?', y)",
    "sql = ','.join('?' * x).replace('?', 'area')",
  )
  expect calls_in(in_function(lines))[0].variants.any(each => each.sql.fill().blamed is not none)
}

test "a list of placeholders that other code could change is any gap" {
  expect templates(in_function("m = ['?'] * x\nampliar(m)\nsql = ','.join(m)")) == "«x»"
}

test "a list of placeholders may be empty" {
  expect queries(in_function("sql = ','.join('?' * x)\nif not sql: sql = 'a'")) == "a | «?x»"
}

test "a gap has our own SQL if what joins it, or a loop adds, has a quote and a letter" {
  (text, has_sql) =
    each(("'a", true), ("ñ '", true), ("', '", false), ("'_1'", false), (`\" or \"`, false))
  lines = each(
    "sql = #.join(x)",
    "sql = ''.join(\{# + t for t in x})",
    "sql = ''.join(p for t in x for p in (#, t))",
    "sql = 'a'\nfor t in x: sql += # + t",
    "sql = y\nfor t in x:\n  c.execute(sql)\n  sql += #",
    "sql = y\nfor t in x: sql += #\n[c.execute(sql) for _ in y]",
    "try: sql = #.join(x); y()\nexcept E: c.execute(sql)",
    "sql = #.join(x)\n" + "if x: sql += 'b' + x\nif y: sql += 'c' + y\n".repeat(6),
  )
  code = in_function(lines.replace("#", "\"{text}\"")).replace("(sql)", "('%s' % sql)")
  call = calls_in(code)[0]
  expect call.variants.any(variant => written(variant.sql).contains("«!")) == has_sql
}
