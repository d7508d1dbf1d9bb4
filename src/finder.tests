// These tests call the real finder.py. They cover reading files and finding known calls, and
// finder_tests/ has a file for each other topic.
import ./finder_tests/support { calls_in, queries, queries_in_files, sharing_sql, summary }

test "a file is read in the encoding that it declares" {
  expect summary(calls_in(concat(["# coding: latin-1\nc.execute('a", [0xf1], "o')"]))) == "año"
  expect queries(`c.execute('\ud800')`) == `\ud800`
}

test "a file that Python can't parse is unchecked" {
  [call] = calls_in("x = 1\nprint 'hola'") else panic("there's one entry for the file")
  expect "{call.site}" == "app.py:2 <file>"
  expect queries(
    each("print 'hola'", "\0", "# coding: runas", "(".repeat(1000), "x" + "+x".repeat(50_000))
  ) == "?"
}

test "code that's very deep, or makes a huge value, doesn't lose the report" {
  code = each(
    "x = {"lambda: ".repeat(1200)}enviar('SELECT b')",
    "q = 'SELECT b'\n{"q += q\n".repeat(26)}c.execute(q)",
  )
  expect queries_in_files([("a.py", "c.execute('a')"), ("b.py", code)]) == "a | ?"
}

test "a call belongs to the function that it's written in" {
  code = """
    db.execute("a")
    class Parcelas:
        async def buscar(self, inicial=db.execute("b")):
            await self.cursor.execute("c")
            def luego():
                return lambda: [pandas.read_sql("d", con) for _ in range(2)]
    """
  expect calls_in(code).map(call => "{call.site}") == [
    "app.py:1 <module>",
    "app.py:3 Parcelas",
    "app.py:4 Parcelas.buscar",
    "app.py:6 Parcelas.buscar.luego",
  ]
}

test "a call whose SQL can't be seen is unchecked" {
  expect calls_in("c.execute(armar(1))")[0].variants.map(each => each.sql.fill().blamed)
    == ["armar(1)"]
  expect queries(each("q.execute()", "c.execute(*a)", "c.execute(b'q')", "c.callproc('p')")) == "?"
}

test "a function that passes execute on is unchecked" {
  expect queries("def f(c, sql):\n  run = c.execute\n  run(sql)") == "?"
  expect queries(each("c.execute.assert_called()", "self.execute = f", "x = c.executed")) == ""
}

test "a function is listed once, however it gets a known call to run its SQL" {
  name = each("execute", "executemany", "executescript", "read_sql", "callproc")
  way = each(
    "c.#(SQL)",
    "run = c.#\nrun(SQL)",
    "list(map(c.#, [SQL]))",
    "partial(c.#, SQL)()",
    "to_thread(x.cursor().#, SQL)",
    "(c.# if y else x.#)(SQL)",
    "Thread(target=c.#, args=(SQL,))",
  )
  code = sharing_sql(way.replace("#", name).replace("SQL", each("Q", "x", "x + Q", "'CALL p()'")))
  expect calls_in(code).map(call => call.site.function) == ["<module>", "f"]
}
