# Reviews

Bugs 3, 4 and 5 of the first review, and 1 and 5 of the second, have been fixed. So has the first's bug 7, if the functions come after the dict is filled. README.md gives the other bugs and gaps as limits.

## 2027-01-08, of commit 798bd97
I read the Stet half and most of the Python half, and ran the built command on small applications: helpers, queries that are built under conditions, shared constants, subclasses, placeholders, and odd SQL and layouts. I also tried overlapping paths, two modules of one name, links, a Latin-1 file, files cut short and a piped layout, which were all handled. So were 30,000 queries (6 s), a script of 50,000 statements and the top of Python's own library. Nothing panicked. For bugs 1, 2, 3, 5 and 6, I ran the application on SQLite to see what it really does.

Unless it's given, the layout is:

    CREATE TABLE parcelas (id int, area int, zona text, titular_id int);
    CREATE TABLE titulares (id int, nombre text, `2do_apellido` text, `1er_apellido` text);

### Bugs, worst first
**1. A list or dict that's changed after `import *` hides a column, with no warning.**

    # base.py
    COLUMNAS = ["id"]
    def listar(cur):
        cur.execute("SELECT " + ", ".join(COLUMNAS) + " FROM parcelas")

    # lima.py
    from base import *
    COLUMNAS.append("area")

- Right: `listar` runs `SELECT id, area FROM parcelas`, so `impact --change parcelas.area` has to list it, at least as unchecked (rules 1 and 2, and "a list that other code could change" in NOTES.md). It does with `from base import COLUMNAS`.
- Got: "affects 0 functions, with 0 queries unchecked", and `check` exits with 0. The same goes for a dict and `ORDEN["campo"] = "area"`.

**2. A helper's own call is left out though the application's own decorator changes its SQL.** Run with `--helper consultar`:

    def con_filtro(filtro):
        def decorar(f):
            def g(sql, valores=()):
                return f(sql + filtro, valores)
            return g
        return decorar
    con_area = con_filtro(" AND area > 0")

    @con_area
    def consultar(sql, valores=()):
        return cur.execute(sql, valores)
    def buscar(z):
        return consultar("SELECT id FROM parcelas WHERE zona = ?", (z,))

- Right: the query reads `area`, so the own call has to stay unchecked (rule 13, and "one of the application's own decorators" in NOTES.md).
- Got: for `parcelas.area`, "affects 0 functions, with 0 queries unchecked", and `check` exits with 0. The same goes for a plain decorator that's imported as in `from util import con_area as filtrada`, even one that adds a placeholder and so makes every call fail.

**3. `check` passes a query that mixes `?` with `%s`, or `:name` with `%(name)s`.**

    cur.execute("SELECT id FROM parcelas WHERE zona = ? AND area = %s", ("sur", 5))
    cur.execute("SELECT id FROM parcelas WHERE zona = :z AND area = %(a)s", {"z": "sur", "a": 5})

- Right: "the placeholders mix styles", and exit code 1. NOTES.md says "Styles can't be mixed", README.md called that proved, and SQLite refuses both queries.
- Got: no problems, and exit code 0. `$1` with `:2` passes too. A list of `?` beside a `%s` is only uncounted, though NOTES.md calls it a mismatch.

**4. A selected column whose name starts with a digit is missed, with no warning.**

    def a(cur): cur.execute("SELECT nombre, 1er_apellido, 2do_apellido FROM titulares")

- Right: MySQL takes such names without quotes, so `impact --change titulares.2do_apellido` has to list `a`, as affected or unchecked (rules 1 and 2). This isn't among the cases in NOTES.md that depend on a database. I didn't run it on MySQL.
- Got: "affects 0 functions, with 0 queries unchecked", and `check` exits with 0.

**5. A correct call gets a mismatch if its SQL is built in two steps, and used in another scope.**

    SQL = "SELECT id FROM parcelas"
    SQL += " WHERE id = ?"
    def una(cur, id):
        cur.execute(SQL, (id,))

    def varias(cur, ids):
        sql = "SELECT area FROM parcelas"
        sql += " WHERE id = ?"
        return [cur.execute(sql, (i,)).fetchone() for i in ids]

- Right: no problems. Each call has one placeholder and one argument, and there's no condition.
- Got: "0 placeholders, but 1 argument" for both, and exit code 1, which would stop a good release. A comprehension gets the same if its function used `sql` for another query earlier.

**6. A test of a variable that the query is built from is ignored, so correct code fails `check`.**

    def cambiar(cur, id, area, zona):
        sets, vals = [], []
        if area:
            sets.append("area = ?"); vals.append(area)
        if zona:
            sets.append("zona = ?"); vals.append(zona)
        if not sets:
            return
        cur.execute("UPDATE parcelas SET " + ", ".join(sets) + " WHERE id = ?", vals + [id])

    def buscar(cur, zona):
        sql, valores = "SELECT id FROM parcelas", []
        if zona:
            sql += " WHERE zona = ?"
            valores.append(zona)
        if valores:
            cur.execute(sql, valores)
        else:
            cur.execute(sql)

- Right: no problems. NOTES.md takes both sides of a condition to be possible "unless it just tests a variable that the query is built from".
- Got: `cambiar` is unchecked, with `can't be parsed: expected "=", but found "id"`. `buscar` has "1 placeholder, but 0 arguments". The exit code is 1.

**7. A module's dict of queries takes minutes if it's filled one key at a time.** The file has `Q = {}`, then 2,000 lines like `Q["q7"] = "SELECT area FROM parcelas WHERE id=7"`, and 2,000 like `def f7(cur): cur.execute(Q["q7"])`.

- Right: seconds. With the dict as one literal, 3,000 queries take 1.2 s. This isn't among README.md's slow cases.
- Got: `check` took 3 min 22 s, and 36 s for 1,000. Every query was unchecked, with "it depends on `Q`", as it is with just one key.

**8. Some layouts are accepted with the wrong columns,** against rule 9.

- `CREATE FOREIGN TABLE p (id int) SERVER s; ALTER FOREIGN TABLE p ADD COLUMN area int;` should be refused, as `ALTER TABLE` is. `map` has no `p.area`, and takes `SELECT * FROM p` as checked.
- `CREATE TABLE p (id int, KEY por_zona (zona), zona text);` has two columns. `map` prints a third, `p.key`.

### Known gaps, for the owner to decide
README.md or NOTES.md allows for each of these. I tried them, and each could hurt a user.

**`check` exits with 0 for calls that would fail.** Should any of these stop a release?
- Uncounted arguments are listed, but aren't a problem. That takes in ordinary calls of a helper: `v = [z]; consultar(sql, v)` and `consultar(sql, valores=(z,))` both pass with two placeholders. The same list given to `execute` is a mismatch.
- `id = %s AND zona LIKE 'a%'` passes with no line, though some drivers need `%%`.
- So does `exec_driver_sql` with two placeholders and the rows `[(1, 2), (3,)]`. The other way round, SQLAlchemy's `execute` with three good rows is "2 placeholders, but 3 arguments".

**An impact list has no line at all for these.** Should any be affected or unchecked?
- `SELECT area FROM parcelas_lima`, where the layout attaches that as a partition of `parcelas`, and a read of a column that's generated from `area`.
- `DELETE FROM titulares`, where `ON DELETE SET NULL` writes `parcelas.titular_id`.
- An unknown call with SQL that doesn't look like SQL: `conn.fetch(f"select {campos}, area from parcelas")`, `cur.copy("COPY parcelas (area) TO STDOUT")`, `conn.fetch("CALL medir()")` and `enviar(cur, "CREATE VIEW v AS SELECT area FROM parcelas")`.
- A Python script in a given folder whose name has no `.py`, even with a `#!` line.
- Whatever SQL is carried in by `f"… zona = '{z}'"`, an ORM's `query(Parcela.area)`, and MySQL's `id--area`.

## 2027-01-08, a second review, of commit ff8f038
The code is the same, so I looked where the review above didn't: schema dumps as tools write them, one project inside another, `self` and `cls`, calls that are imported by name, pandas, and other shapes of long code. For bugs 1, 2 and 3, I ran the queries on SQLite. I ran no other database. Unless it's given, the layout has the tables above, without the two `apellido` columns.

These found nothing:
- 3,313 valid queries made by mutating tokens, against the columns that SQLite says they use. 692 were unchecked, and no other lost a column.
- 4,000 drawn functions that build SQL through loops, `try`, `with` and `match`, against what they really ran. 2,437 had an unchecked query, and no other lost a column. No wrong count of arguments went unlisted.
- 88 installed Python packages (23 s at most, and no panic), an `INSERT` of 200,000 rows, 400 `elif`s, file names that aren't UTF-8, and a repeated `--change`.

### Bugs, worst first
In bugs 1 to 6, **a silent miss** means that `impact --change parcelas.area` says "affects 0 functions, with 0 queries unchecked", and `check` exits with 0.

**1. A view is taken for a table if the layout first has a stand-in for it.** phpMyAdmin exports views in this shape:

    CREATE TABLE parcelas (id int, area int);
    CREATE TABLE grandes (id int, area int);
    DROP TABLE IF EXISTS grandes;
    CREATE VIEW grandes AS SELECT id, area FROM parcelas WHERE area > 100;

    def f(cur): cur.execute("SELECT area FROM grandes")

- Right: `f` reads `parcelas.area`, so it has to be at least unchecked (rule 1), as a query of any other view is. Refusing the layout would do too. NOTES.md says that other statements are passed over, but README.md doesn't list this as something that can go unseen.
- Got: a silent miss. `map` has "no known use" under `parcelas.area`.

**2. An import is followed into an old copy of the package, if the command is run from inside the package.**

    # registro/consultas.py
    CAMPOS = "id, area"

    # registro/respaldo/registro/consultas.py
    CAMPOS = "id"

    # registro/informes.py
    from registro.consultas import CAMPOS
    def listar(cur): cur.execute(f"SELECT {CAMPOS} FROM parcelas")

- Right: `listar` runs `SELECT id, area FROM parcelas`. Two of the given files are a `registro/consultas.py`, so NOTES.md makes it unchecked. It is, if the same folder is given from outside as `registro`.
- Got: a silent miss, after `cd registro` with the path `.`.

**3. `cls` and `self` are taken for the class that they're written in, when they're another.** Each of these two files shows it by itself.

    class Parcela:
        TABLA = "parcelas"
    class Titular:
        TABLA = "titulares"
        def relacionados(self, cur, cls):
            return cur.execute(f"SELECT * FROM {cls.TABLA}")

    class A:
        TABLA = "titulares"
        def todos(self, cur): cur.execute(f"SELECT * FROM {self.TABLA}")
    class B:
        TABLA = "parcelas"
        todos = A.todos

- Right: `Titular().relacionados(cur, Parcela)` and `B().todos(cur)` both run `SELECT * FROM parcelas`, so both have to be at least unchecked (rules 1 and 2). The first one's `cls` is an ordinary parameter, which NOTES.md makes a gap.
- Got: a silent miss. `map` says that both read `titulares`.

**4. A known call vanishes if it's imported by name and then passed on or renamed.**

    from functools import partial
    from pandas import read_sql
    from pandas import read_sql_query as leer2
    def informe(con):
        leer = partial(read_sql, con=con)
        return leer(open("informe.sql").read())
    def informe2(con):
        return leer2(open("informe.sql").read(), con)

- Right: both are unchecked (rule 2). README.md lists "a function that passes one of those calls on", and `partial(pd.read_sql, con=con)` does get "read_sql is passed on".
- Got: a silent miss, with "Found 0 queries". The same goes for `from db import execute` and `map(execute, open("cambios.sql"))`.

**5. The first column after `TOP (…)` is lost.**

    def top(cur): cur.execute("SELECT TOP (?) area, zona FROM parcelas", (5,))

- Right: SQL Server's `TOP` is outside the subset, so the query is unchecked (rule 2), as `SELECT TOP 5 area FROM parcelas` is.
- Got: a silent miss. `map` says that it reads just `zona`.

**6. With `--helper __call__`, the helper's own call is left out though none of its callers is seen.**

    class Db:
        def __call__(self, sql, valores=()): return cur.execute(sql, valores)
    db = Db()
    def f(): db(open("informe.sql").read())

- Right: the own call stays unchecked, since its helper has "callers that aren't seen" (README.md, and rule 13).
- Got: a silent miss, with "Found 0 queries".

**7. MySQL's `DELIMITER $$` drops a table from the layout.**

    CREATE TABLE parcelas (id int, area int);
    DELIMITER $$
    CREATE TRIGGER a BEFORE INSERT ON parcelas FOR EACH ROW BEGIN END $$
    CREATE TRIGGER b BEFORE UPDATE ON parcelas FOR EACH ROW BEGIN END $$
    DELIMITER ;
    CREATE TABLE titulares (id int, nombre text);
    DELIMITER $$
    CREATE TRIGGER c BEFORE INSERT ON titulares FOR EACH ROW BEGIN END $$
    CREATE TRIGGER d BEFORE UPDATE ON titulares FOR EACH ROW BEGIN END $$
    DELIMITER ;

- Right: two tables, with the triggers passed over (rule 9).
- Got: the layout is accepted without `titulares`. `map` doesn't show it, its queries are unchecked, and `--change titulares.nombre` is refused. The first six lines alone are refused, with "a quote is never closed".

**8. Constants that are chosen by one `if` take minutes.** The file has `if PG:` over 2,000 lines like `Q7 = 'SELECT area FROM parcelas WHERE id=7'`, an `else:` that sets the same names, and 2,000 lines like `def f7(cur): cur.execute(Q7)`.

- Right: seconds. With no `if`, 4,000 such constants take 2 s. There's one `if` and no unknown call, so this isn't among README.md's slow cases.
- Got: `check` gave the right answer after 3 min 5 s, and after about 50 s for 1,000.

### Known gaps, for the owner to decide
I tried each of these. They're documented or could be deliberate, and each could hurt a user.

**These are silent misses too.** Should they be unchecked?
- Schemas are ignored, so a view `publico.parcelas` is taken for the table `catastro.parcelas`. `SELECT zona FROM publico.parcelas` isn't listed, though the view filters by `area`.
- `from config import CAMPOS` is followed into `app/tests/config.py`, if only `app` is given and the real `config.py` is beside it.

**`check` exits with 0 for calls that would fail.** Should they stop a release?
- `SELECT p.id FROM parcelas p JOIN titulares t ON t.id = titular_id ORDER BY id` has no ambiguous name. Standard SQL agrees, but SQLite refuses it as ambiguous, and NOTES.md doesn't list it under "Databases".
- `INSERT INTO parcelas (id, area, zona) VALUES (?, ?)` with two arguments has no line.
- These wrong arguments are only uncounted: `dict(z=z)` for `:z` and `:i`, a list of one or two items for three placeholders, and a tuple of eleven items like `r.a if r.a else None` for twelve.

**`check` exits with 1 for correct code, and there's no way to accept a line.** Can it guard a release like that?
- `print("Select a parcel from the list")` and `cur.execute("PRAGMA foreign_keys = ON")` are each unchecked.
- If `if zona is not None:` adds a placeholder, and the same test then chooses between two calls of `execute`, both get a mismatch.
- asyncpg's `conn.execute("DELETE FROM parcelas WHERE id = ANY($1)", [a, b])` is "1 placeholder, but 2 arguments".

**Some schema dumps are refused.** Should they be read as they are?
- SQLite's own `.schema`, if there's an FTS5 table: "expected a name, but found a string".
- `CREATE TABLE lima PARTITION OF parcelas …`: `expected "(", but found "partition"`.
