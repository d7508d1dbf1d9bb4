// Following a query through the variables of functions, modules and classes.
import ./support { arguments, in_function, queries, templates }

test "a variable is followed along each path" {
  (lines, expected) = each(
    ("sql = 'a'\nsql = 'b'\nsql += 'c'", "bc"),
    ("sql, t = 'a', 'b'\nsql, t = t, sql\nsql += t", "ba"),
    ("sql = 'a'\nif x: sql += 'b'\nif y: sql += 'c'", "a | ab | abc | ac"),
    ("sql = 'a'\nif x:\n  sql = 'b'\n  return", "a"),
    ("if x: sql = 'a'", "a | ?"),
    ("sql = 'a'\ntry: sql += 'b'\nexcept E: sql = 'c'", "ab | c"),
    ("sql = 'a'\nfor t in ['b', 'c']: c.execute(sql + t)", "ab | ac | a"),
    ("sql = 'a'\n[sql for sql in c.execute(sql)]\nsql = 'b'", "a | b"),
    ("sql = ('a', 'b')[x]", "a | b"),
  )
  expect queries(in_function(lines)) == expected
}

test "a change that isn't followed leaves the query unchecked" {
  change = each(
    "for t in x: sql += 'b'",
    "while x:\n  sql = 'b'\n  break",
    "for sql, t in x: pass",
    "t = sql = x",
    "with x as sql: pass",
    "with x:\n  sql = 'b'\n  y()\n  sql = 'a'",
    "try:\n  sql = 'b'\n  y()\n  sql = 'a'\nexcept E: pass",
    "match x:\n  case [sql]: pass",
    "[sql := t for t in x]",
    "def g():\n  nonlocal sql\n  sql = 'b'",
    "from elsewhere import sql",
    "if x: sql += 'b'\nif y: sql += 'c'\n".repeat(30),
  )
  expect queries(in_function("sql = 'a'\n{change}")).ends_with("?")
}

test "a dict is followed as keys are set" {
  expect arguments("p = \{'a': 1}\np['b'] = x\nc.execute('q', p)") == [:mapping(["a", "b"])]
  expect queries("Q = \{'x': 'a', 'y': 'b'}\ndef f(): c.execute(Q['y'])") == "b"
  expect queries("Q = \{'x': 'a', 'y': 'b'}\ndef f(k): c.execute(Q[k])") == "a | b"
}

test "a list or a dict that grows keeps what's known of its earlier parts" {
  expect arguments("p = \{'a': 1}\np['a'] = []\nc.execute('q', p)") == [:unknown]
  expect arguments("p = ([],) + (1,)\nc.execute('q', p)") == [:unknown]

  big = "t = 'a' * 6_000_000\n"
  expect arguments("{big}p = [t]\np.append(t)\nc.execute('q', p)") == [:unknown]
  expect arguments("{big}p = \{'a': t}\np['a'] = 1\np['b'] = t\nc.execute('q', p)")
    == [:mapping(["a", "b"])]
}

test "a list that other code could change is unknown" {
  change = each(
    "ampliar(parts)",
    "other = parts\nother.append('b')",
    "other = parts if x else y\nother.append('b')",
    "add = parts.append\nadd('b')",
    "y.append(parts.pop())",
    "x and parts.append('b')",
    "parts.insert(0, 'b')",
    "parts[0] = 'b'",
    "parts[0] += 'b'",
    "for t in x: parts.append('b')",
    "[parts.append(t) for t in x]",
    "def g(): parts.append('b')",
    "rows = [['a']]\nrows[0].append('b')\nparts = rows[0]",
  )
  expect queries(in_function("parts = ['a']\n{change}\nsql = ''.join(parts)")) == "?"
}

test "a function sees every value that an outer variable has once the function is defined" {
  (code, expected) = each(
    ("def f(): c.execute(Q)\nT = 'a'\nQ = T + 'b'", "ab"),
    ("Q = 'a'\ndef f(): c.execute(Q)\nf()\nQ = 'b'", "a | b"),
    ("Q = 'a'\nclass C:\n  Q = 'b'\n  def f(self): c.execute(Q)", "a"),
    ("Q = 'a'\ndef f(Q='b'): c.execute(Q)", "?"),
    ("Q = 'a'\n[c.execute(Q) for Q in x]", "?"),
    ("Q = 'a'\ndef f(): c.execute(Q)\ndef g():\n  global Q\n  Q = 'b'", "?"),
    ("Q = 'a'\nfrom local import *\ndef f(): c.execute(Q)", "a | ?"),
  )
  expect queries(code) == expected
}

test "a nested scope doesn't see an unfinished text, even beside one that isn't known" {
  call = each("[c.execute(q) for _ in y]", "def g(): c.execute(q)")
  (lines, expected) = each(
    ("q = 'a'\nq += x\n#", "a«x»"),
    ("if x:\n  q = 'a'\n  q += 'b'\n#", "ab"),
    ("q = x\nif x:\n  q = 'a'\n  q += 'b'\n#", "«x» | ab"),
    ("q = 'a'\nq += 'b'\nfor t in x: q = 'c'\n#", "ab | «q» | c"),
    ("with x:\n  q = 'a'\n  q += 'b'\n  #", "ab"),
    ("try:\n  q = 'a'\n  q += 'b'\n  #\nexcept E: pass", "ab"),
    ("from local import *\nq = 'a'\nq += 'b'\n#", "ab"),
  )
  expect templates(lines.replace("#", call)) == expected
}

test "a nested scope's query is unchecked after a change that isn't followed" {
  code = each(
    "q = 'a'\ndef g(): c.execute(q)\nq, t = x",
    "q = 'a'\ndef g(): c.execute(q)\nwith x as q: g()",
    "try:\n  q = 'a'\n  def g(): c.execute(q)\nexcept E as q: g()",
    "q = 'a'\nwhile [c.execute(q) for _ in y]: q = x",
  )
  expect queries(code) == "a | ?"
}

test "a nested scope that can't be reached is still reported" {
  expect queries("q = 'a'\nif x: q = 'b'; raise E; [c.execute(q) for _ in y]") == "a | b"
}

test "a class's constant is followed unless something may replace it" {
  dao = "class Dao:\n  T = 'a'\n  def f(self): c.execute(self.T)\n"
  expect queries("{dao}c.execute(Dao.T + 'b')") == "a | ab"
  expect queries(dao + each("class Otro(Dao): T = 'b'", "  def g(self): self.T = 'b'")) == "?"
  expect queries("@dataclass\n{dao}") == "?"
}

test "a query isn't taken as settled if other code replaces a piece of it" {
  code = each(
    "class C(NamedTuple):\n  q: str = 'a'\n  def f(self): c.execute(self.q)",
    "class C:\n  q = 'a'\n  def f(self): c.execute(self.q)\nBase = C\nclass D(Base): q = 'b'",
    "def text(q): return q + 'b'\nc.execute(text('a'))",
    "P = ['a']\nclass C: P += ['b']\nc.execute(''.join(P))",
    "q = 'a'\nwith x as q, c.execute(q): pass",
  )
  expect queries(code).ends_with("?")
}
