# Reviews

## 2027-01-08, of commit 798bd97
I read the Stet half and most of the Python half, and ran the built command on small applications: helpers, queries that are built under conditions, shared constants, subclasses, placeholders, and odd SQL and layouts. I also tried overlapping paths, two modules of one name, links, a Latin-1 file, files cut short and a piped layout, which were all handled. So were 30,000 queries (6 s), a script of 50,000 statements and the top of Python's own library. Nothing panicked. For bugs 1, 2, 3, 5 and 6, I ran the application on SQLite to see what it really does.

Unless it's given, the layout is:

    CREATE TABLE parcelas (id int, area int, zona text, titular_id int);
    CREATE TABLE titulares (id int, nombre text, `2do_apellido` text, `1er_apellido` text);

### Bugs, worst first
**1. A list or dict that's changed after `import *` hides a column, with no warning.**

    # base.py
    COLUMNAS = ["id"]
    def listar(cur):
        cur.execute("SELECT " + ", ".join(COLUMNAS) + " FROM parcelas")

    # lima.py
    from base import *
    COLUMNAS.append("area")

- Right: `listar` runs `SELECT id, area FROM parcelas`, so `impact --change parcelas.area` has to list it, at least as unchecked (rules 1 and 2, and "a list that other code could change" in NOTES.md). It does with `from base import COLUMNAS`.
- Got: "affects 0 functions, with 0 queries unchecked", and `check` exits with 0. The same goes for a dict and `ORDEN["campo"] = "area"`.

**2. A helper's own call is left out though the application's own decorator changes its SQL.** Run with `--helper consultar`:

    def con_filtro(filtro):
        def decorar(f):
            def g(sql, valores=()):
                return f(sql + filtro, valores)
            return g
        return decorar
    con_area = con_filtro(" AND area > 0")

    @con_area
    def consultar(sql, valores=()):
        return cur.execute(sql, valores)
    def buscar(z):
        return consultar("SELECT id FROM parcelas WHERE zona = ?", (z,))

- Right: the query reads `area`, so the own call has to stay unchecked (rule 13, and "one of the application's own decorators" in NOTES.md).
- Got: for `parcelas.area`, "affects 0 functions, with 0 queries unchecked", and `check` exits with 0. The same goes for a plain decorator that's imported as in `from util import con_area as filtrada`, even one that adds a placeholder and so makes every call fail.

**3. `check` passes a query that mixes `?` with `%s`, or `:name` with `%(name)s`.**

    cur.execute("SELECT id FROM parcelas WHERE zona = ? AND area = %s", ("sur", 5))
    cur.execute("SELECT id FROM parcelas WHERE zona = :z AND area = %(a)s", {"z": "sur", "a": 5})

- Right: "the placeholders mix styles", and exit code 1. NOTES.md says "Styles can't be mixed", README.md called that proved, and SQLite refuses both queries.
- Got: no problems, and exit code 0. `$1` with `:2` passes too. A list of `?` beside a `%s` is only uncounted, though NOTES.md calls it a mismatch.

**4. A selected column whose name starts with a digit is missed, with no warning.**

    def a(cur): cur.execute("SELECT nombre, 1er_apellido, 2do_apellido FROM titulares")

- Right: MySQL takes such names without quotes, so `impact --change titulares.2do_apellido` has to list `a`, as affected or unchecked (rules 1 and 2). This isn't among the cases in NOTES.md that depend on a database. I didn't run it on MySQL.
- Got: "affects 0 functions, with 0 queries unchecked", and `check` exits with 0.

**5. A correct call gets a mismatch if its SQL is built in two steps, and used in another scope.**

    SQL = "SELECT id FROM parcelas"
    SQL += " WHERE id = ?"
    def una(cur, id):
        cur.execute(SQL, (id,))

    def varias(cur, ids):
        sql = "SELECT area FROM parcelas"
        sql += " WHERE id = ?"
        return [cur.execute(sql, (i,)).fetchone() for i in ids]

- Right: no problems. Each call has one placeholder and one argument, and there's no condition.
- Got: "0 placeholders, but 1 argument" for both, and exit code 1, which would stop a good release. A comprehension gets the same if its function used `sql` for another query earlier.

**6. A test of a variable that the query is built from is ignored, so correct code fails `check`.**

    def cambiar(cur, id, area, zona):
        sets, vals = [], []
        if area:
            sets.append("area = ?"); vals.append(area)
        if zona:
            sets.append("zona = ?"); vals.append(zona)
        if not sets:
            return
        cur.execute("UPDATE parcelas SET " + ", ".join(sets) + " WHERE id = ?", vals + [id])

    def buscar(cur, zona):
        sql, valores = "SELECT id FROM parcelas", []
        if zona:
            sql += " WHERE zona = ?"
            valores.append(zona)
        if valores:
            cur.execute(sql, valores)
        else:
            cur.execute(sql)

- Right: no problems. NOTES.md takes both sides of a condition to be possible "unless it just tests a variable that the query is built from".
- Got: `cambiar` is unchecked, with `can't be parsed: expected "=", but found "id"`. `buscar` has "1 placeholder, but 0 arguments". The exit code is 1.

**7. A module's dict of queries takes minutes if it's filled one key at a time.** The file has `Q = {}`, then 2,000 lines like `Q["q7"] = "SELECT area FROM parcelas WHERE id=7"`, and 2,000 like `def f7(cur): cur.execute(Q["q7"])`.

- Right: seconds. With the dict as one literal, 3,000 queries take 1.2 s. This isn't among README.md's slow cases.
- Got: `check` took 3 min 22 s, and 36 s for 1,000. Every query was unchecked, with "it depends on `Q`", as it is with just one key.

**8. Some layouts are accepted with the wrong columns,** against rule 9.

- `CREATE FOREIGN TABLE p (id int) SERVER s; ALTER FOREIGN TABLE p ADD COLUMN area int;` should be refused, as `ALTER TABLE` is. `map` has no `p.area`, and takes `SELECT * FROM p` as checked.
- `CREATE TABLE p (id int, KEY por_zona (zona), zona text);` has two columns. `map` prints a third, `p.key`.

### Known gaps, for the owner to decide
README.md or NOTES.md allows for each of these. I tried them, and each could hurt a user.

**`check` exits with 0 for calls that would fail.** Should any of these stop a release?
- Uncounted arguments are listed, but aren't a problem. That takes in ordinary calls of a helper: `v = [z]; consultar(sql, v)` and `consultar(sql, valores=(z,))` both pass with two placeholders. The same list given to `execute` is a mismatch.
- `id = %s AND zona LIKE 'a%'` passes with no line, though some drivers need `%%`.
- So does `exec_driver_sql` with two placeholders and the rows `[(1, 2), (3,)]`. The other way round, SQLAlchemy's `execute` with three good rows is "2 placeholders, but 3 arguments".

**An impact list has no line at all for these.** Should any be affected or unchecked?
- `SELECT area FROM parcelas_lima`, where the layout attaches that as a partition of `parcelas`, and a read of a column that's generated from `area`.
- `DELETE FROM titulares`, where `ON DELETE SET NULL` writes `parcelas.titular_id`.
- An unknown call with SQL that doesn't look like SQL: `conn.fetch(f"select {campos}, area from parcelas")`, `cur.copy("COPY parcelas (area) TO STDOUT")`, `conn.fetch("CALL medir()")` and `enviar(cur, "CREATE VIEW v AS SELECT area FROM parcelas")`.
- A Python script in a given folder whose name has no `.py`, even with a `#!` line.
- Whatever SQL is carried in by `f"… zona = '{z}'"`, an ORM's `query(Parcela.area)`, and MySQL's `id--area`.
