# colmap

Finds the SQL in a Python application, and shows which functions a change to a column would affect. Python's `ast` module reconstructs the queries. The rest, from parsing the SQL to the reports, is written in Stet.

## Running it

`stet build` writes `tmp/main`, which needs the folder `tmp/main.foreign` beside it. Building takes Python 3.11 or later and a C compiler.

Each command takes a layout, which is a UTF-8 file of `CREATE TABLE` statements such as a schema dump, and the application's files or folders.

| Command | Prints |
|-|-|
| `map` | who reads and writes each column |
| `impact --change NAME` | the functions that use a `TABLE.COLUMN` or a whole `TABLE`, and every unchecked query. Repeat `--change` for more |
| `check` | placeholders that don't match their arguments, ambiguous names and unchecked queries |

    $ tmp/main impact --layout example/tablas.sql --change parcelas.area example/app
    Changing parcelas.area affects 2 functions, with 1 query unchecked.

    Affected
      example/app/registro.py:9 buscar: reads parcelas.area
      example/app/registro.py:13 medir: writes parcelas.area

    Unchecked
      example/app/registro.py:21 exportar: can't be reconstructed: it depends on `tabla`

    $ tmp/main check --layout example/tablas.sql example/app
    Found 4 queries, 3 with problems.

    Placeholders that don't match
      example/app/registro.py:13 medir: 2 placeholders, but 1 argument

    Ambiguous names
      example/app/registro.py:17 listar: id may be parcelas.id (as p) or titulares.id (as t)

    Unchecked
      example/app/registro.py:21 exportar: can't be reconstructed: it depends on `tabla`

If the application has a function of its own that's called like `execute`, such as `consultar(sql, valores)`, add `--helper consultar`.

The exit code is 1 if `check` finds a problem, 2 if the options, the layout or a named path can't be used, and otherwise 0.

## What it understands

- **Calls:** `execute`, `executemany`, `executescript`, `exec_driver_sql`, `read_sql` and `read_sql_query`.
- **Python:** literals, `+`, `%`, f-strings, `format`, `join` and the like; variables, lists and dicts that are built up under conditions; and the constants of modules and classes, even imported ones.
- **SQL:** `SELECT`, `INSERT`, `UPDATE`, `DELETE` and `TRUNCATE`, with aliases, joins, subqueries, `UNION`, `WITH`, upserts and `RETURNING`.
- **Placeholders:** `?`, `%s`, `$1`, `:1`, `:name` and `%(name)s`.

Any other query is listed as **unchecked**, for a person to look at. So is a file that can't be read or isn't Python 3.

An **unknown call**, such as `enviar(cur, MEDIR, filas)`, is one unchecked query if any argument looks like SQL once it's put together, or starts with such text and goes on with something unknown. It isn't listed if the same function gives the same SQL to a known call, or if it's inside a known call's SQL argument. Calls that build a query, such as `join`, `format` and `append`, aren't unknown calls, and nor is a `--helper`.

A string that looks like SQL, and isn't traced to any call, is listed where it's written. NOTES.md has the finer rules.

## What can still go unseen

- What an ORM, a trigger or a stored function does, and a variable that's changed by reflection, such as `setattr`.
- An unknown call whose SQL doesn't look like SQL. It has to start with `SELECT`, `UPDATE` or `TRUNCATE` in capitals, or in any case with `select … from`, `update … set`, `delete from`, `with … as (`, or `insert`, `replace` or `merge` and `into`. So `CALL medir()` is missed, and so are bytes.
- One where something unknown comes before that much is seen, as in `prefijo + MEDIR` or `f"select {campos} from parcelas"`, or whose first word is made by `replace` or from three or more pieces.
- One whose SQL arrives by a way that isn't followed, such as a parameter, a function's result, a file, an object's attribute, `import *`, or a list or dict that other code could change.
- One that's given its SQL inside a list or a dict, as in `enviar([MEDIR])`.
- A method of yours that looks like a call that builds a query, as `db.replace(MEDIR, filas)` and `cola.append(MEDIR)` do.

In those cases the string may be listed where it's written, but don't count on it. It isn't if it was traced to some other call, or if the function that it's written in has an unchecked known call.

## What's proved

- A call that couldn't be reconstructed, or whose SQL can't be parsed, is marked as unchecked, and every unchecked query is chosen for every impact list.
- A query that was found to use a changing column is chosen for the impact list, and none is chosen unless it was found to use something that changes.
- A bare `*` reads every column of the tables that were found in its query.
- A name's candidates are all the matching columns of the innermost query that has any. If there are several, each is recorded as a possible use, and the ambiguity is recorded with them all.
- With `?` or `%s`, a tuple or a list is passed as correct exactly when it has one argument for each placeholder that was found. In any style, a call that's passed as correct leaves none of those without a value.

The rest is only tested: finding and reconstructing calls, choosing the unknown calls to list, finding placeholders, parsing, putting a query's tables in scope, matching `alias.name` and `alias.*`, gathering the uses of a whole query, and printing. One test runs thousands of generated functions, and compares the map with the columns that SQLite says they used. Another compares the unknown calls that are listed with those that really got SQL.

The application is only parsed. The runtime lets the program read just the paths that it's given and write no file, and the Python half runs in a sandbox.
