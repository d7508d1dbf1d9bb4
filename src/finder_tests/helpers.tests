// Which of a helper's own calls are left out, and which are reported.
import ../finder { Source, find_calls }

// The lines that are reported if `h` and `k` are helpers.
fn lines_with_helpers(code: Str) -> List<Int> {
  find_calls([Source { name: "app.py", contents: code.bytes }], ["h", "k"])
    .map(call => call.site.line)
    .sorted()
}

// The body starts on line 2.
fn lines_in_helper(body: Str) -> List<Int> {
  lines_with_helpers("def h(q, v=None, x=0):\n " + body.replace("\n", "\n "))
}

test "a helper's call is left out wherever it hands on what it was given" {
  body = each(
    "c.execute(q, v)\nd.execute(q, v)",
    "c.execute(query=q, vars=v)",
    "return pd.read_sql(q, con, params=v)",
    "a = q\nb = v\nc.execute(a, b)",
    "for n in range(3):\n try: return c.execute(q, v)\n except E: k(q, v)",
    "log.debug('%s %r' % (q, v), v, extra=\{'v': v})\nanotar(q)\nc.execute(q, v)",
    "try: c.execute(q, v)\nexcept E: raise Fallo(q, v)",
    "c.execute(q, v)\nq = q[:80]\nv.clear()",
  )
  expect lines_in_helper(body) == []
}

test "a helper's calls may be the sides of a conditional expression" {
  expect lines_in_helper("return (c.execute(q, v) if v else\nc.execute(q))") == []
  expect lines_in_helper("return (c.execute(q, v) if x else\nc.execute(q))") == [3]
  expect lines_in_helper("return (c.execute(q) if v else\nc.execute(q, v))") == [2]
}

test "a call in a helper's lambda or comprehension is its own" {
  (body, count) = each(
    ("v = v or ()\nreintentar(lambda: c.execute(q, v))", 0),
    ("[c.execute(q, v) for c in x]", 0),
    ("[c.execute(q, v) for q in x]", 1),
    ("f(lambda v: c.execute(q, v))", 1),
    ("g = lambda: c.execute(q, v)\nq += 'a'\ng()", 1),
    ("g = lambda: c.execute(q, v)\nv.pop()\ng()", 1),
  )
  expect lines_in_helper(body).size == count
}

test "a helper's executemany is reported, unless its callers' rows are checked" {
  expect lines_in_helper("c.executemany(q, v)") == [2]

  code = "def executemany(q, v):\n c.executemany(q, v)\n c.execute(q, v)"
  calls = find_calls([Source { name: "app.py", contents: code.bytes }], ["executemany"])
  expect calls.map(call => call.site.line) == [3]
}

test "whatever else a helper does with SQL is reported" {
  other = each(
    "c.execute('SELECT a')",
    "c.execute('EXPLAIN ' + q, v)",
    "c.copy_expert(q, x)",
    "enviar('SELECT a')",
    "c.execute(q if enviar('SELECT a') else text(q), v)",
    "x.sql = 'SELECT a'",
    "partial(c.execute, x)",
  )
  expect lines_in_helper("c.execute(q, v)\n{other}") == [3]
}

test "a helper may trim or wrap its SQL, but not by the application's own function" {
  sql = each("q.strip()", "text(q)", "sqlalchemy.text(dedent(q).lstrip())")
  expect lines_in_helper("c.execute({sql}, v)") == []
  expect lines_in_helper("c.execute({sql}.strip('a'), v)") == [2]
  expect lines_with_helpers("def text(q): pass\ndef h(q): c.execute(text({sql}))") == [2]
}

test "a helper's call is reported if its SQL may not be the caller's" {
  change = each(
    "q += ' AND area > 0'",
    "q = q % v",
    "q = q.replace('a', 'b')",
    "q = q.format()",
    "q = Q[q]",
    "q = x",
    "q = q or x",
    "if x: q = 'a'",
    "if not q: q = 'a'",
    "if (q := x): pass",
    "for q in q: pass",
    "with x as q: pass",
    "def g(): nonlocal q; q = x",
  )
  expect lines_in_helper("{change}\nc.execute(q, v)") == [3]
  expect lines_in_helper("while x:\n c.execute(q, v)\n {change}") == [3]
}

test "a helper may supply empty arguments where its caller gave none" {
  body = each(
    "c.execute(q, v or \{})",
    "c.execute(q, v or None)",
    "c.execute(q, v if v is not None else tuple())",
    "v = v or []\nc.execute(q, v)",
    "if v == None: v = []\nc.execute(q, v)",
    "if not v: return c.execute(q)\nc.execute(q, v)",
    "if v and len(v) > 0: return c.execute(q, v)\nc.execute(q)",
    "if v is None or len(v) == 0: c.execute(q)",
    "try:\n v = v or ()\n c.execute(q, v)\nexcept E: c.execute(q, v)",
  )
  expect lines_in_helper(body) == []
}

test "a helper's call is reported if it may supply other arguments, or drop the caller's" {
  body = each(
    "\nc.execute(q, v or (1,))",
    "\nc.execute(q, x or v)",
    "\nc.execute(q, v and ())",
    "\nc.execute(q, () if v else v)",
    "\nc.execute(q, v if x else ())",
    "if v is None: v = [1]\nc.execute(q, v)",
    "if v is None or x: v = []\nc.execute(q, v)",
    "if v is None: c.execute(q, v)\nelse: c.execute(q)",
    "if v and x: c.execute(q, v)\nelse: c.execute(q)",
    "if v: c.execute(q, v)\nc.execute(q)",
    "if not v: v = []; completar(v)\nc.execute(q, v)",
    "try: w = v; v = (); f(); v = w\nexcept E: c.execute(q, v)",
  )
  expect lines_in_helper(body) == [3]
}

test "a helper's call is reported if its arguments may not be the caller's" {
  arguments = each("", "()", "x", "*v", "(v,)", "v + (1,)", "v[1:]", "tuple(v)", "v, x")
  expect lines_in_helper("c.execute(q, {arguments})") == [2]
}

test "a helper's call is reported if the arguments may have been changed first" {
  change = each(
    "v = ()",
    "if x: v.append(1)",
    "v.insert(0, 1)",
    "v['a'] = 1",
    "del v[0]",
    "completar(v)",
    "completar(v or [])",
    "w = v; w.pop()",
    "x = v; x += [1]",
    "x['v'] = v; completar(x)",
    "[v.pop() for _ in x]",
  )
  expect lines_in_helper("{change}\nc.execute(q, v)") == [3]
  expect lines_in_helper("while y:\n c.execute(q, v)\n {change}") == [3]
}

test "a helper takes its SQL first, and then its arguments" {
  (start, count) = each(
    ("async def h(q, /, v=[]):", 0),
    ("class A:\n def h(self, q, v):", 0),
    ("class A:\n @classmethod\n def h(cls, q, v):", 0),
    ("class A:\n @staticmethod\n def h(q, v):", 0),
    ("class A:\n def h(q, v):", 1),
    ("def h(c, q, v):", 1),
    ("def h(q, x, v):", 1),
    ("def h(q, v=(1,)):", 1),
    ("def h():", 1),
    ("def h(q, v):\n def g():", 1),
    ("def execute(q, v):", 1),
  )
  expect lines_with_helpers("{start} c.execute(q, v)").size == count
  expect lines_with_helpers("def h(q): c.executescript(q)") == []
}

test "a helper may take its arguments by * or by keyword" {
  (code, count) = each(
    ("def h(q, *v, **x): c.execute(q, *v, **x)", 0),
    ("def h(q, *, x=0, v=None): c.execute(q, v or ())", 0),
    ("def h(q, *, x=0): c.execute(q)", 0),
    ("def h(q, *v): c.execute(q, v)", 1),
    ("def h(q, *v): c.execute(q)", 1),
    ("def h(q, *v): c.execute(q, *v, 1)", 1),
    ("def h(q, *v): v[0].append(1); c.execute(q, *v)", 1),
    ("def h(q, *v): completar(*v); c.execute(q, *v)", 1),
    ("def h(q, *, v=(1,)): c.execute(q, v)", 1),
  )
  expect lines_with_helpers(code).size == count
}

test "one helper may call another by that one's own parameters" {
  (call, count) = each(
    ("k(q, w=v)", 0),
    ("k(w=v, s=q)", 0),
    ("k(q, v, True)", 0),
    ("k(q, v, **x)", 0),
    ("k(q, uno=v)", 1),
    ("k(q, x, v)", 1),
    ("k(w=q, s=v)", 1),
    ("k(q, **v)", 1),
  )
  code = "def k(s, w=(), uno=False): c.execute(s, w)\ndef h(q, v, **x): {call}"
  expect lines_with_helpers(code).size == count
}

const plain_helper = "def h(q, v=()): c.execute(q, v)\n"

test "a helper's call is reported if the helper may be called by another name" {
  use = each("from app import h as j", "j = h", "map(h, x)", "h.delay(x)", "app.h.delay(x)")
  expect lines_with_helpers("{plain_helper}{use}") == [1]
}

test "a helper's call is left out if its other uses are reported, or only share its name" {
  use = each("from app import h as k", "def f(h): g(h)", "def f():\n h = 1\n return h")
  expect lines_with_helpers("{plain_helper}{use}") == []
  expect lines_with_helpers("{plain_helper}partial(app.h, x)") == [2]
  expect lines_with_helpers("{plain_helper}import h, h as j; h.h('a')") == [2]
  expect lines_with_helpers("{plain_helper}def f(q, v): h(q, v)") == [2]
}

test "a helper's call is reported if a caller's keyword goes to another parameter" {
  helper = "def h(q, params=(), args=(), query=0): c.execute(q, params)\n"
  expect lines_with_helpers("{helper}h('a', params=(1,))") == [2]
  expect lines_with_helpers("{helper}h('a', args=(1,))") == [1, 2]
  expect lines_with_helpers("{helper}h(q=x, query='a')") == [1, 2]
}

test "the application's own decorator may change what a helper is given" {
  decorator = each("@d", "@m.d(3)")
  expect lines_with_helpers("{decorator}\n{plain_helper}") == []
  expect lines_with_helpers("{decorator}\n{plain_helper}def d(f): pass") == [2]
}
