// Following a name from one file into another.
import ../finder { Source, find_calls }
import ./support { queries_in_files }

test "a constant is followed into the module that it's imported from" {
  code = each(
    "from datos.consultas import Q as SQL\ndef f(): c.execute(SQL)",
    "from ..datos import consultas\nc.execute(consultas.Q)",
    "import datos.consultas\nc.execute(datos.consultas.Q)",
    "import datos.consultas as q\nc.execute(q.Q)",
    "from datos import Q\nc.execute(Q)",
  )
  expect queries_in_files([
    ("app/datos/__init__.py", "from .consultas import Q"),
    ("app/datos/consultas.py", "Q = 'a'"),
    ("app/otros/consultas.py", "Q = 'b'"),
    ("app/web/vistas.py", code),
  ]) == "a"
}

test "an import that could mean something else is unchecked" {
  other =
    each(("viejo/consultas.py", "Q = 'b'"), ("parche.py", "import consultas\nconsultas.Q = 'b'"))
  expect queries_in_files([
    ("consultas.py", "Q = 'a'"),
    ("f.py", "from consultas import Q\nc.execute(Q)"),
    other,
  ]) == "?"
  expect queries_in_files([("a.py", "from b import Q\nc.execute(Q)"), ("b.py", "from a import Q")])
    == "?"
  expect queries_in_files([
    ("a.py", "Q = ['a']\ndef f(): c.execute(Q[0])"),
    ("b.py", "from a import Q\nQ[0] = 'b'"),
  ]) == "?"
}

test "an import that a Python 2 file fits isn't followed to another file" {
  expect queries_in_files([
    ("nuevo/consultas.py", "Q = 'a'"),
    ("viejo/consultas.py", "Q = 'b'\nprint Q"),
    ("viejo/f.py", "from consultas import Q\nc.execute(Q)"),
  ]) == "? | ?"
}

test "import * only hides a built-in if one of the files has that name" {
  (other, expected) = each(("int = str", "?"), ("n = 1", "a «#int(x)»"))
  code = "from b import *\nc.execute('a %s' % int(x))"
  expect queries_in_files([("a.py", code), ("b.py", other)]) == expected
}

test "SQL is followed to an unknown call through a package that imports its own module" {
  expect queries_in_files([
    ("datos/__init__.py", "from . import consultas"),
    ("datos/consultas.py", "Q = 'SELECT a'\nc.execute(Q)"),
    ("vistas.py", "from datos import consultas\ndef f(): enviar(consultas.Q)"),
  ]) == "SELECT a | ?"
}

test "SQL is followed to an unknown call around a cycle of imports" {
  sources = [
    Source { name: "ajustes.py", contents: "Q = 'SELECT a'\nfrom local import Q\nenviar(Q)".bytes },
    Source { name: "local.py", contents: "from ajustes import Q\nQ += ' b'".bytes },
  ]
  expect find_calls(sources, []).map(call => "{call.site}") == ["ajustes.py:3 <module>"]
}
