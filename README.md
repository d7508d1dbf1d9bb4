# colmap

Finds the SQL in a Python application, and shows which functions a change to a column would affect. Python's `ast` module reconstructs the queries. The rest, from parsing the SQL to the reports, is written in Stet.

## Running it

`stet build` writes `tmp/main`, which needs the folder `tmp/main.foreign` beside it. Building takes Python 3.11 or later and a C compiler.

Each command takes a layout, which is a UTF-8 file of `CREATE TABLE` statements such as a schema dump, and the application's files or folders.

| Command | Prints |
|-|-|
| `map` | who reads and writes each column |
| `impact --change NAME` | the functions that use a `TABLE.COLUMN` or a whole `TABLE`, and every unchecked query. Repeat `--change` for more |
| `check` | placeholders that don't match their arguments, values pasted into SQL, ambiguous names and unchecked queries |

    $ tmp/main impact --layout example/tablas.sql --change parcelas.area example/app
    Changing parcelas.area affects 2 functions, with 1 query unchecked.

    Affected
      example/app/registro.py:9 buscar: reads parcelas.area
      example/app/registro.py:13 medir: writes parcelas.area

    Unchecked
      example/app/registro.py:21 exportar: can't be reconstructed: it depends on `tabla`

    $ tmp/main check --layout example/tablas.sql example/app
    Found 4 queries, 3 with problems.

    Placeholders that don't match
      example/app/registro.py:13 medir: 2 placeholders, but 1 argument

    Ambiguous names
      example/app/registro.py:17 listar: id may be parcelas.id (as p) or titulares.id (as t)

    Unchecked
      example/app/registro.py:21 exportar: can't be reconstructed: it depends on `tabla`

If the application has a function of its own that's called like `execute`, such as `consultar(sql, valores)`, add `--helper consultar`. Each query is then checked where the helper is called. Repeat `--helper` for more.

A helper's **own call**, such as the `cur.execute(sql, valores)` inside it, is left out if it only repeats what's reported at its callers. It then has no line, isn't counted, and has no effect on the exit code.

- It has to hand on the SQL and the arguments that the helper was given. The SQL is the first parameter, whatever that's named, or a method's first after `self` or `cls`.
- The helper may have several such calls, in a `with`, a `try` or an `if`. It may log the SQL, supply empty arguments where the caller gave none, or call another helper that `--helper` names.
- A call is still reported if the helper may have changed the SQL, or changed or dropped the arguments, or if it's an `executemany`. So is one whose helper may have callers that aren't seen, as after `from db import consultar as q`. "What can still go unseen" has the exceptions, and NOTES.md the finer rules.

The exit code is 1 if `check` finds a problem, 2 if the options, the layout or a named path can't be used, and otherwise 0.

## What it understands

- **Calls:** `execute`, `executemany`, `executescript`, `exec_driver_sql`, `read_sql` and `read_sql_query`. `callproc`, `copy_expert`, `copy_from`, `copy_to`, `read_sql_table` and `to_sql` are known calls too, but are always unchecked.
- **Python:** literals, `+`, `%`, f-strings, `format`, `join` and the like; variables, lists and dicts that are built up under conditions; and the constants of modules and classes, even imported ones.
- **SQL:** `SELECT`, `INSERT`, `UPDATE`, `DELETE` and `TRUNCATE`, with aliases, joins, subqueries, `UNION`, `WITH`, upserts and `RETURNING`.
- **Placeholders:** `?`, `%s`, `$1`, `:1`, `?1`, `:name` and `%(name)s`. Each is a style, and a query can only have one.

A **gap** is a part of a query that can't be worked out. If all its gaps are **values**, a query is checked like any other. There are four kinds:

- **Quoted text,** between two known single quotes, as in `LIKE '%{nombre}%'`.
- **A page bound,** which is the whole operand of `LIMIT` or `OFFSET`.
- **A number,** made by `%d`, `%f`, a format such as `{x:.2f}`, or the built-in `int`, `float` or `len`.
- **A list of placeholders,** such as `", ".join(["%s"] * len(ids))`. Its query's arguments can't be counted.

A gap in a comment or a quoted name isn't a value, and nor is one that runs into a name or a placeholder, as in `parcelas_%d`.

Nor is one that hides **your own SQL**. It does if the written text that joins it, or that a loop adds to it, has both a single quote and a letter, as in `"' OR area = '".join(xs)`. Joining with `"', '"`, or doubling quotes, still gives a value.

Quoted text and page bounds are **taken on trust**. They could carry SQL, and the columns in that wouldn't be seen. So unless they're numbers, `check` lists them under "Values pasted into SQL", and counts that as a problem.

Any other gap, even in `id = {x}`, leaves its query unchecked. The query still "may read" or "may write" the columns in its known text, if that can be parsed with one value for each gap, or else without a gap at its very end.

Any other query is listed as **unchecked**, for a person to look at. So is a file that can't be read or isn't Python 3, and a function that passes one of those calls on, as in `partial(cur.execute, sql)`.

An **unknown call**, such as `enviar(cur, MEDIR, filas)`, is one unchecked query if any argument looks like SQL once it's put together, or starts with such text and goes on with something unknown. It isn't listed if the same function gives the same SQL to a known call, or if it's inside a known call's SQL argument, unless that has gaps and they're all values, or is a helper's own call that's left out. Calls that build a query, such as `join`, `format` and `append`, aren't unknown calls, and nor is a `--helper`.

A string that looks like SQL, and isn't traced to any call, is listed where it's written. NOTES.md has the finer rules.

## What can still go unseen

- SQL that's carried in by pasted text or a page bound. Only `check` lists those queries, and `map` and `impact` take them as checked.
- Your own SQL in such text, if no one separator or loop gives it both a single quote and a letter. So it's missed if it's added by `replace`, by `*`, before the loop, or by a `join` whose quotes are in its items. It is too if it comes through a parameter or a function's result, or if the loop adds it to an attribute or a dict, or by a method other than `append` and `extend`.
- A helper's callers that use `getattr`, call an object whose `__call__` is the helper, or are in files that weren't given.
- What a decorator does to a helper's SQL, if it's another library's, or is yours but was assigned or imported under a new name.
- A known call that's imported by name and then passed on or renamed, as in `partial(read_sql, con=con)`, if its SQL isn't seen either.
- A change to a list or a dict by a file that gets it from `import *`.
- The right module, if the only given path that fits an import is another file's. That may be an old copy inside a package that's given as `.`, or a `tests/config.py` when the real one wasn't given.
- The right class, if a parameter named `cls` is another class, or another class borrows a method. `cls` and `self` are taken for the class that they're written in.
- A script in a given folder whose name doesn't end in `.py` or `.pyw`.
- What a view reads, if a table in the layout has its name, even in another schema. A stand-in table is only left out if it's dropped and then created as a view, outside `/*! … */`.
- What an ORM, a trigger or a stored function does, and a variable that's changed by reflection, such as `setattr`.
- A column that's only reached through a generated column, a partition or a cascading foreign key. A query that only reads a partition of `parcelas`, or a column that's generated from `area`, isn't on the list for `parcelas.area`.
- What only one database takes for a column. A read is missed in MySQL's `id--area`, in Firebird's `SELECT FIRST (5) area`, in SQLite's `ON` that names a later table's column which an outer query has too, and in PostgreSQL's `to_json(p)` if `p` also names an item of the select list. So is a column that a layout defines inside `/*! … */`.
- A layout's column that's hidden by a `#` that was meant the other way, as by apostrophes in two MySQL comments inside the parentheses of `CHECK`s, where `#` is an operator. NOTES.md says how `#` is read.
- A subclass of a class that a function was given or returns, a change to a list by your own `join` or `format`, and what a file's relative imports mean in a second folder that links to it.
- An unknown call whose SQL doesn't look like SQL. It has to start with `SELECT`, `UPDATE` or `TRUNCATE` in capitals, or in any case with `select … from`, `update … set`, `delete from`, `with … as (`, or `insert`, `replace` or `merge` and `into`. So `CALL`, `COPY` and `CREATE VIEW` are missed, and so are bytes.
- One where something unknown comes before that much is seen, as in `prefijo + MEDIR` or `f"select {campos} from parcelas"`, or whose first word is made by `replace`, by cutting a longer word, or from three or more pieces. The same goes if `strip` or `replace` takes away what's before that word, and the rest of the literal doesn't look like SQL by itself.
- One whose SQL arrives by a way that isn't followed, such as a parameter, a function's result, a file, an object's attribute, `import *`, or a list or dict that other code could change.
- One that's given its SQL inside a list or a dict, as in `enviar([MEDIR])`.
- One that SQL first reaches on a loop's third pass, or later.
- A method of yours that looks like a call that builds a query, as `db.replace(MEDIR, filas)` and `cola.append(MEDIR)` do.

In those cases the string may be listed where it's written, but don't count on it. It isn't if it was traced to some other call, or if the function that it's written in has an unchecked known call.

## Where `check` can be wrong

It exits with 0 for these, though they may fail:

- Wrong arguments that it only lists as uncounted. Those include a list variable or `valores=(z,)` that's given to a helper, `dict(z=z)`, a list whose length depends on a condition, and a tuple with over ten conditional items.
- `id = %s AND zona LIKE 'a%'`, where some drivers need `%%`.
- A row that doesn't fit, in any call but `executemany`, such as `exec_driver_sql` or a helper. There each tuple in `[(1, 2), (3,)]` is one argument.
- An `INSERT` whose columns and values differ in number.
- A name in `ORDER BY` that only SQLite finds ambiguous, as `id` is after `SELECT p.id` in a join.

It exits with 1 for these, though they're correct, and there's no way to accept a line:

- Text that only looks like SQL, as in `print("Select a parcel from the list")`, and harmless SQL outside the subset, such as a `PRAGMA`.
- A query that's guarded by a test of what it's built from, such as `if not sets: return`, or by an earlier test that's repeated.
- SQL that's built in two steps, and is then imported, read as `self.SQL`, or used by a function that's defined above the last step. The unfinished text is checked too, since those see every value that the variable ever has.
- A list of rows for SQLAlchemy's `execute`, or a list that's one argument of asyncpg's.

## Layouts that are misread or refused

- A column that `ALTER FOREIGN TABLE` adds is missed.
- `KEY por_zona (zona)` is taken for a column named `key` if it comes before `zona`.
- MySQL's `DELIMITER $$` is taken for a quote, which can hide a table or get the layout refused.
- SQLite's `.schema` is refused if it has an FTS5 table.
- A layout is refused if it gets columns from `LIKE`, `INHERITS`, `AS SELECT`, `PARTITION OF` or `ALTER TABLE`.

## Time and memory

A function with a thousand queries, or a few thousand appends to one list, takes about a second.

- One huge operation on a text, such as a `replace` or a format with a vast width, can use much memory.
- A partly known text that grows to megabytes, and is then given to an unknown call, can take about a minute.
- A thousand queries that each have their own variable can still take from ten seconds to minutes, if each sets `sql` under its own `if`, or if they're all in one block, such as a `with`, and each also gives its SQL and that variable to an unknown call.
- Two thousand queries take minutes if they're a module's constants that are all set under one `if`.
- So do those in a module's dict that's filled one key at a time, below the functions that use it. They're unchecked too.
- A pasted text that one loop hands through 600 variables takes about half a minute.

## What's proved

The proofs start from the calls that Python found and the statements that the parser made of them, and end at standard output and the exit code. A call's **variants** are the different texts that its SQL may have. A **verdict** says whether a variant's arguments fit, don't fit or can't be counted.

**Columns**
- A `SELECT` is recorded as reading, or maybe reading, each column of its own tables that its select list, `WHERE`, `GROUP BY` or `HAVING` names, whether by `name`, `alias.name`, `*` or `alias.*`. So is a write, for its `WHERE`, its `RETURNING` and the values that it sets. A table that isn't in the layout leaves the query unchecked.
- A write is recorded as writing, or maybe writing, each column that it assigns, and every column if it adds or removes whole rows. This leaves out a table that it joins by `USING` or `NATURAL`.
- `*` stands for just the columns of the query's own tables, and `alias.*` for just those of the innermost table with that alias. `alias.name` never means a column under another alias.
- When a name is looked up, its candidates are all the matching columns of the innermost query that has any. If there are several, each is recorded as a possible use, and the ambiguity is recorded with them all.

For a plain `SELECT` or write, the uses in the first two rules are proved to reach the reports. These are only tested:
- that the uses in every subquery, and in each part of a `UNION` or a `WITH`, reach them too
- that names in `ON`, `USING` and `ORDER BY`, and names from an outer query, are looked up
- that every ambiguous name in a query is found, and kept for the reports
- that no other column is recorded

**Arguments**
- For a query in one style: with `?` or `%s`, a tuple or a list is passed as correct exactly when it has one argument for each placeholder that was found. With numbers, it's exactly when they're all those from 1 to its length, and an argument that's reported as unused is the lowest that is. With names, a dict is passed as correct exactly when it has them all.
- An `executemany` is passed as correct exactly when each row that Python reports fits, and otherwise gets the verdict of the first that doesn't. That Python leaves out only rows that are like the one before is only tested.
- A query with two styles of placeholder outside its quotes and comments is never passed as correct, even if one is a list's. Its verdict is that they mix exactly when two of the placeholders that were found differ in their first character, or in being plain, numbered or named.
- Arguments that couldn't be counted are never passed as correct. `check` lists them, but they don't make it exit with 1.

**Gaps**
- A query whose gaps are all values has just the uses and ambiguous names of its text with `1` for each value and one placeholder for each list. With no list, it has that text's verdict on arguments too. With a list outside quotes, its arguments are never passed as correct. SQL with no gaps is left as it is.
- Any other gap leaves its call unchecked. That variant has no certain use, no verdict and no pasted values.
- So does a gap that Python takes for your own SQL, even in quotes.
- Unless Python takes it for a number or a list, each gap either leaves its call unchecked or is among its pasted values.

Which gaps are values depends on where each one is in the SQL, and on what Python says it holds. Finding both is only tested. So are the text that's parsed when a gap isn't a value, the order of the pasted names, and that other values than `1` would give the same uses.

**Reports**
- A call has all the uses, tables, ambiguous names, pasted values and verdicts on arguments that any of its variants has, and no others. It's unchecked if it couldn't be reconstructed, or if any variant can't be parsed or is otherwise unchecked.
- The printed impact list has a line under "Affected" for each query that was found to use a changing column or table, and for no other. A `--change` is taken for the table or column of that name, or is refused.
- All three commands print a line for every unchecked query. `map` and `check` print every ambiguous name that was found, with its candidates, and `impact` prints those of the affected queries.
- `map` prints each use under its column. `check` prints each call whose arguments don't fit or can't be counted, and each that has pasted values, with them all.
- Once it has printed its report, `check` exits with 1 if some query is unchecked, has an ambiguous name or a pasted value, or has arguments that don't fit, and otherwise with 0.

The counts in a report's first line, the words that describe a use or a problem, such as "reads" and "writes", and that `map` and `check` print nothing more, are only tested.

## What's only tested

Reading the options, the layout and the files, finding placeholders and parsing SQL are only tested. So is the whole Python half: finding and reconstructing calls, counting their arguments, and choosing the unknown calls to list and the helpers' own calls to leave out. Besides the examples in src/, these scripts in test/ each try dozens of generated cases, and most try thousands.

| Script | What it compares |
|-|-|
| against_sqlite.py | the map and an impact list, with the columns that SQLite says were used |
| arguments.py | what `check` says of arguments, with what SQLite says |
| percent.py | the same for `%s` and `%(name)s`, with what Python's `%` says |
| rows.py | the row that `check` blames in an `executemany`, with the first that SQLite refuses |
| pasted.py | the reports on queries with gaps, with those on the SQL that they really run |
| own_sql.py | the joined and looped texts in quotes that are unchecked, with those that really hide a column |
| nested.py | the texts that are found in comprehensions, functions and the like, with those that they really run |
| helpers.py | the helpers' own calls that are left out, with those that really ran just what the caller gave |
| keywords.py | the map, with SQLite, for a column that's named after each of the parser's words |
| overrides.py | an impact list, with what a package really selects when other code replaces a piece of its query |
| extremes.py | the files in the report, with those that were given, for very deep code and huge values |
| unknown_calls.py | the unknown calls that are listed, with those that really got SQL, through conditions, loops and handlers |
| sql_routes.py | the same, for every kind of SQL, split in two and passed through variables, classes and imports |
| every_call.py | the unknown calls that are listed, with those that a slow search of every call finds |
| known_calls.py | what's reported for known calls, with and without the search for unknown ones |
| guides.py | the same, with and without the shortcut for long scopes |
| growth.py | the work for a long scope, with the work for one of half its length |

The application is only parsed. The compiler checks that the Stet half writes no file and runs no program. At run time it may read just the paths that it's given, and the Python half runs in a sandbox. That the Python half runs none of the application is only tested.
