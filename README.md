# colmap

colmap shows which functions of a Python application would be affected by a change to a database column. It finds the SQL in the application's code, without running any of it, and works out the columns that each query reads and writes. It also checks each query's placeholders against its arguments.

It was written for a land registry that wants to restructure its parcel tables, and whose queries are scattered through years of code.

## Getting an impact list

Run `stet build` in this folder, which takes Python 3.11 or later and a C compiler. That writes the command as `tmp/main`, which needs the folder `tmp/main.foreign` beside it.

Give the command a layout, the column that's going to change, and the application's files or folders. A **layout** is a UTF-8 file of `CREATE TABLE` statements, such as a schema dump.

    $ tmp/main impact --layout example/tablas.sql --change parcelas.area example/app
    Changing parcelas.area affects 2 functions, with 1 query unchecked.

    Affected
      example/app/registro.py:9 buscar: reads parcelas.area
      example/app/registro.py:13 medir: writes parcelas.area

    Unchecked
      example/app/registro.py:21 exportar: can't be reconstructed: it depends on `tabla`

An **affected** query was found to use the column. Here `buscar` runs `SELECT *`, which counts as reading every column.

An **unchecked** query is one that colmap couldn't fully work out, so it may use any column, and a person has to look at it. It's on every impact list. Here `exportar` takes its table's name as a parameter.

A column's name is **ambiguous** if several of a query's tables have it. It's reported with all its candidates, and the query "may read" or "may write" each of them.

`--change` takes a `TABLE.COLUMN` or a whole `TABLE`, and can be repeated. Before you rely on a list, read [What can still go unseen](#what-can-still-go-unseen).

If the application has a function of its own that's called like `execute`, such as `consultar(sql, valores)`, add `--helper consultar`. Each query is then checked where that **helper** is called. This option can be repeated too.

## The other commands

`map` prints who reads and writes each column, and then the ambiguous names and the unchecked queries.

    $ tmp/main map --layout example/tablas.sql example/app | head -9
    parcelas.id
      reads     example/app/registro.py:9 buscar
      reads     example/app/registro.py:13 medir
      reads     example/app/registro.py:17 listar
    parcelas.partida
      reads     example/app/registro.py:9 buscar
    parcelas.area
      reads     example/app/registro.py:9 buscar
      writes    example/app/registro.py:13 medir

`check` prints the problems: placeholders that don't match their arguments, values that are pasted into SQL, ambiguous names and unchecked queries.

    $ tmp/main check --layout example/tablas.sql example/app
    Found 4 queries, 3 with problems.

    Placeholders that don't match
      example/app/registro.py:13 medir: 2 placeholders, but 1 argument

    Ambiguous names
      example/app/registro.py:17 listar: id may be parcelas.id (as p) or titulares.id (as t)

    Unchecked
      example/app/registro.py:21 exportar: can't be reconstructed: it depends on `tabla`

The exit code is 1 if `check` finds a problem, 2 if the options, the layout or a named path can't be used, and otherwise 0.

## What it understands

These are the main rules, and NOTES.md has the finer ones.

### Known calls

A **known call** is a call that colmap knows to reach the database, by its name. It reads the SQL of `execute`, `executemany`, `executescript`, `exec_driver_sql`, `read_sql`, `read_sql_query` and any helper. The other known calls are always unchecked: `callproc`, `copy_expert`, `copy_from`, `copy_to`, `read_sql_table` and `to_sql`.

- In Python, it follows literals, `+`, `%`, f-strings, `format`, `join` and the like. It also follows variables, lists and dicts that are built up under conditions, and the constants of modules and classes, even imported ones.
- In SQL, it parses `SELECT`, `INSERT`, `UPDATE`, `DELETE` and `TRUNCATE`, with aliases, joins, subqueries, `UNION`, `WITH`, upserts and `RETURNING`.
- It knows seven **styles** of placeholder: `?`, `%s`, `$1`, `:1`, `?1`, `:name` and `%(name)s`. A query can only have one style.

A query that can't be reconstructed or parsed is unchecked. So is a file that can't be read or isn't Python 3, and a function that passes a known call on, as in `partial(cur.execute, sql)`.

### Gaps

A **gap** is a part of a query that can't be worked out. If all its gaps are **values**, a query is checked like any other. There are four kinds of value.

- **Quoted text** is a gap between two known single quotes, as in `LIKE '%{nombre}%'`.
- A **page bound** is the whole operand of `LIMIT` or `OFFSET`.
- A **number** is made by `%d`, `%f`, a format such as `{x:.2f}`, or the built-in `int`, `float` or `len`.
- A **list of placeholders** is made by code such as `", ".join(["%s"] * len(ids))`. Its query's arguments can't be counted.

A gap in a comment or a quoted name isn't a value, and nor is one that runs into a name or a placeholder, as in `parcelas_%d`.

Nor is one that hides **your own SQL**. It does if the written text that joins it, or that a loop adds to it, has both a single quote and a letter, as in `"' OR area = '".join(xs)`. Joining with `"', '"`, or doubling quotes, still gives a value.

Quoted text and page bounds are **taken on trust**. They could carry SQL, and the columns in that wouldn't be seen. So unless they're numbers, `check` lists them under "Values pasted into SQL", and counts that as a problem.

Any other gap, even in `id = {x}`, leaves its query unchecked. The query still "may read" or "may write" the columns in its known text, if that can be parsed with one value for each gap, or else without a gap at its very end.

### Unknown calls

An **unknown call** is any other call, such as `enviar(cur, MEDIR, filas)`, apart from those that build a query, such as `join`, `format` and `append`. It's listed as one unchecked query if any argument looks like SQL once it's put together, or starts with such text and goes on with something unknown.

A text **looks like SQL** if it starts with `SELECT`, `UPDATE` or `TRUNCATE` in capitals. It also does if it starts, in capitals or not, with `select … from`, `update … set`, `delete from`, `with … as (`, or `insert`, `replace` or `merge` and then `into`.

An unknown call isn't listed if the same function gives the same SQL to a known call, as when it logs a query. Nor is it listed if it's inside a known call's SQL argument, unless that SQL has gaps and they're all values, or the known call is a helper's own and is left out.

A string that looks like SQL, and isn't traced to any call, is listed where it's written.

### A helper's own call

A helper's **own call** is a known call inside it, such as `cur.execute(sql, valores)`. It's left out if it only repeats what's reported at the helper's callers. It then has no line, isn't counted, and has no effect on the exit code.

- The call has to hand on the SQL and the arguments that the helper was given. The SQL is the first parameter, whatever that's named, or a method's first after `self` or `cls`.
- The helper may have several such calls, in a `with`, a `try` or an `if`. It may log the SQL, supply empty arguments where the caller gave none, or call another helper that `--helper` names.
- A call is still reported if the helper may have changed the SQL, or changed or dropped the arguments, or if it's an `executemany`. It's also reported if the helper may have callers that aren't seen, as after `from db import consultar as q`, though [some of those go unnoticed](#helpers).

## What can still go unseen

In these cases a function may use a column and yet be missing from its impact list. The likeliest groups come first, and so do the likeliest cases in each. A [misread layout](#layouts-that-are-refused-or-misread) can hide a use too.

### Work that's done outside your SQL

- colmap doesn't see what an ORM, a trigger or a stored function does.
- It misses a column that's only reached through a cascading foreign key, a generated column or a partition. So a query that only reads a partition of `parcelas`, or a column that's generated from `area`, isn't on the list for `parcelas.area`.

### SQL inside a pasted value

- SQL that's carried in by quoted text or a page bound isn't seen. Only `check` lists those queries, and `map` and `impact` take them as checked.
- Your own SQL in such text is missed if no one separator or loop gives it both a single quote and a letter. That happens if it's added by `replace`, by `*`, before the loop, or by a `join` whose quotes are in its items. It's also missed if it comes through a parameter or a function's result, or if the loop adds it to an attribute or a dict, or by a method other than `append` and `extend`.

### Calls that aren't recognized

- An unknown call is missed if its SQL arrives by a way that isn't followed, such as a parameter, a function's result, a file, an object's attribute, `import *`, or a list or dict that other code could change.
- An unknown call is missed if its SQL doesn't look like SQL, as with `CALL`, `COPY`, `CREATE VIEW` and bytes.
- A text doesn't look like SQL if something unknown comes before the words that would show it, as in `prefijo + MEDIR` or `f"select {campos} from parcelas"`.
- SQL isn't seen inside a list or a dict that's given to an unknown call, as in `enviar([MEDIR])`.
- A method of yours is passed over if it looks like a call that builds a query, as `db.replace(MEDIR, filas)` and `cola.append(MEDIR)` do.
- A known call that's imported by name and then passed on or renamed, as in `partial(read_sql, con=con)`, is missed unless its SQL is seen.
- An unknown call is missed if its SQL's first word is made by `replace`, by cutting a longer word, or from three or more pieces. The same goes if `strip` or `replace` takes away what's before that word, and the rest of the literal doesn't look like SQL by itself.
- An unknown call is missed if SQL first reaches it on a loop's third pass, or later.

In these cases the string may be listed where it's written, but don't count on it. It isn't if it was traced to some other call, or if the function that it's written in has an unchecked known call.

### Files, imports and classes

- A script in a given folder isn't read unless its name ends in `.py` or `.pyw`.
- An import is followed into the wrong module if the only given path that fits it is another file's. That may be a `tests/config.py` when the real one wasn't given, or an old copy inside a package that's given as `.`.
- A change to a list or a dict is missed if it's made by a file that gets it from `import *`.
- A change to a variable is missed if it's made by reflection, such as `setattr`. So is a change to a list by your own `join` or `format`.
- `cls` and `self` are taken for the class that they're written in. That's wrong if a parameter named `cls` is another class, or if another class borrows the method.
- A subclass isn't noticed if its base is a class that a function was given or returns.
- If a second folder links to a file, what the file's relative imports mean in that folder isn't seen.

### Helpers

- A helper's callers are missed if they're in files that weren't given, use `getattr`, or call an object whose `__call__` is the helper.
- What a decorator does to a helper's SQL is missed if the decorator is another library's, or is yours but was assigned or imported under a new name.

### SQL that databases read differently

- A read is missed in MySQL's `id--area`, and in Firebird's `SELECT FIRST (5) area`.
- A read is missed in SQLite's `ON` if it names a later table's column which an outer query has too.
- A read is missed in PostgreSQL's `to_json(p)` if `p` also names an item of the select list.

## Other limits

### Layouts that are refused or misread

- A layout is refused if it gets columns from `ALTER TABLE`, `LIKE`, `INHERITS`, `AS SELECT` or `PARTITION OF`. SQLite's `.schema` is refused if it has an FTS5 table.
- MySQL's `DELIMITER $$` is taken for a quote, which can hide a table or get the layout refused.
- What a view reads goes unseen if a table in the layout has its name, even in another schema. A stand-in table is only left out if it's dropped and then created as a view, outside `/*! … */`.
- A column is missed if `ALTER FOREIGN TABLE` adds it, or if it's defined inside `/*! … */`.
- `KEY por_zona (zona)` is taken for a column named `key` if it comes before `zona`.
- A column can be hidden by a `#` that's taken for an operator when it starts a comment, or the other way round. That happens with apostrophes in two MySQL comments inside the parentheses of `CHECK`s, where `#` is an operator. NOTES.md says how `#` is read.

### Calls that `check` passes, though they may fail

- Arguments that can't be counted are listed, but `check` exits with 0 even if they're wrong. Those include a list variable or `valores=(z,)` that's given to a helper, `dict(z=z)`, a list whose length depends on a condition, and a tuple with over ten conditional items.
- `id = %s AND zona LIKE 'a%'` passes, though some drivers need `%%` there.
- Only the rows of an `executemany` are checked. In any other call, such as `exec_driver_sql` or a helper, each tuple in `[(1, 2), (3,)]` is taken for one argument.
- An `INSERT` passes even if its columns and values differ in number.
- A name in `ORDER BY` passes if only SQLite finds it ambiguous, as it does `id` after `SELECT p.id` in a join.

### Correct code that `check` reports

`check` exits with 1 for these, and there's no way to accept a line.

- Harmless SQL outside the subset, such as a `PRAGMA`, is unchecked. So is text that only looks like SQL, as in `print("Select a parcel from the list")`.
- A query may be checked on a path that can't happen, if it's guarded by a test of what it's built from, such as `if not sets: return`, or by an earlier test that's repeated.
- SQL that's built in two steps keeps both its texts if it's imported, read as `self.SQL`, or used by a function that's defined above the last step. An import or `self.SQL` sees every value that the variable ever has, so the unfinished text is checked too.
- A list is miscounted if it holds the rows for SQLAlchemy's `execute`, or is one argument of asyncpg's.

### Time and memory

A function with a thousand queries, or a few thousand appends to one list, takes about a second. These shapes of code cost more.

- Two thousand queries take minutes if they're a module's constants that are all set under one `if`.
- Two thousand queries also take minutes if they're in a module's dict that's filled one key at a time, below the functions that use it. Those are unchecked too.
- A thousand queries that each have their own variable can take from ten seconds to minutes, if each sets `sql` under its own `if`, or if they're all in one block, such as a `with`, and each also gives its SQL and that variable to an unknown call.
- A huge operation on a text, such as a `replace` or a format with a vast width, can use much memory.
- A partly known text that grows to megabytes, and is then given to an unknown call, can take about a minute.
- A pasted text that one loop hands through 600 variables takes about half a minute.

## What's proved

colmap has two halves. Python's `ast` module reconstructs the queries, and the rest, from parsing the SQL to the reports, is written in Stet, whose compiler proves the rules below.

The proofs start from the calls that Python found and the statements that the parser made of them, and end at standard output and the exit code. A call's **variants** are the different texts that its SQL may have. A **verdict** says whether a variant's arguments fit, don't fit or can't be counted.

**Columns**
- A `SELECT` is recorded as reading, or maybe reading, each column of its own tables that its select list, `WHERE`, `GROUP BY` or `HAVING` names, whether by `name`, `alias.name`, `*` or `alias.*`. So is a write, for its `WHERE`, its `RETURNING` and the values that it sets. A table that isn't in the layout leaves the query unchecked.
- A write is recorded as writing, or maybe writing, each column that it assigns, and every column if it adds or removes whole rows. This leaves out a table that it joins by `USING` or `NATURAL`.
- `*` stands for just the columns of the query's own tables, and `alias.*` for just those of the innermost table with that alias. `alias.name` never means a column under another alias.
- When a name is looked up, its candidates are all the matching columns of the innermost query that has any. If there are several, each is recorded as a possible use, and the ambiguity is recorded with them all.

For a plain `SELECT` or write, the uses in the first two rules are proved to reach the reports. These four rules are only tested.
- The uses in every subquery, and in each part of a `UNION` or a `WITH`, reach the reports too.
- Names in `ON`, `USING` and `ORDER BY`, and names from an outer query, are looked up.
- Every ambiguous name in a query is found, and kept for the reports.
- No other column is recorded.

**Arguments**
- For a query in one style: with `?` or `%s`, a tuple or a list is passed as correct exactly when it has one argument for each placeholder that was found. With numbers, it's exactly when they're all those from 1 to its length, and an argument that's reported as unused is the lowest that is. With names, a dict is passed as correct exactly when it has them all.
- An `executemany` is passed as correct exactly when each row that Python reports fits, and otherwise gets the verdict of the first that doesn't. That Python leaves out only rows that are like the one before is only tested.
- A query with two styles of placeholder outside its quotes and comments is never passed as correct, even if one is a list's. Its verdict is that they mix exactly when two of the placeholders that were found differ in their first character, or in being plain, numbered or named.
- Arguments that couldn't be counted are never passed as correct. `check` lists them, but they don't make it exit with 1.

**Gaps**
- A query whose gaps are all values has just the uses and ambiguous names of its text with `1` for each value and one placeholder for each list. With no list, it has that text's verdict on arguments too. With a list outside quotes, its arguments are never passed as correct. SQL with no gaps is left as it is.
- Any other gap leaves its call unchecked. That variant has no certain use, no verdict and no pasted values.
- So does a gap that Python takes for your own SQL, even in quotes.
- Unless Python takes it for a number or a list, each gap either leaves its call unchecked or is among its pasted values.

Which gaps are values depends on where each one is in the SQL, and on what Python says it holds. Finding both is only tested. So are the text that's parsed when a gap isn't a value, the order of the pasted names, and that other values than `1` would give the same uses.

**Reports**
- A call has all the uses, tables, ambiguous names, pasted values and verdicts on arguments that any of its variants has, and no others. It's unchecked if it couldn't be reconstructed, or if any variant can't be parsed or is otherwise unchecked.
- The printed impact list has a line under "Affected" for each query that was found to use a changing column or table, and for no other. A `--change` is taken for the table or column of that name, or is refused.
- All three commands print a line for every unchecked query. `map` and `check` print every ambiguous name that was found, with its candidates, and `impact` prints those of the affected queries.
- `map` prints each use under its column. `check` prints each call whose arguments don't fit or can't be counted, and each that has pasted values, with them all.
- Once it has printed its report, `check` exits with 1 if some query is unchecked, has an ambiguous name or a pasted value, or has arguments that don't fit, and otherwise with 0.

The counts in a report's first line, the words that describe a use or a problem, such as "reads" and "writes", and that `map` and `check` print nothing more, are only tested.

## What's only tested

Reading the options, the layout and the files, finding placeholders and parsing SQL are only tested. So is the whole Python half: finding and reconstructing calls, counting their arguments, and choosing the unknown calls to list and the helpers' own calls to leave out. Besides the examples in src/, these scripts in test/ each try dozens of generated cases, and most try thousands.

| Script | What it compares |
|-|-|
| against_sqlite.py | the map and an impact list, with the columns that SQLite says were used |
| arguments.py | what `check` says of arguments, with what SQLite says |
| percent.py | the same for `%s` and `%(name)s`, with what Python's `%` says |
| rows.py | the row that `check` blames in an `executemany`, with the first that SQLite refuses |
| pasted.py | the reports on queries with gaps, with those on the SQL that they really run |
| own_sql.py | the joined and looped texts in quotes that are unchecked, with those that really hide a column |
| nested.py | the texts that are found in comprehensions, functions and the like, with those that they really run |
| helpers.py | the helpers' own calls that are left out, with those that really ran just what the caller gave |
| keywords.py | the map, with SQLite, for a column that's named after each of the parser's words |
| overrides.py | an impact list, with what a package really selects when other code replaces a piece of its query |
| extremes.py | the files in the report, with those that were given, for very deep code and huge values |
| unknown_calls.py | the unknown calls that are listed, with those that really got SQL, through conditions, loops and handlers |
| sql_routes.py | the same, for every kind of SQL, split in two and passed through variables, classes and imports |
| every_call.py | the unknown calls that are listed, with those that a slow search of every call finds |
| known_calls.py | what's reported for known calls, with and without the search for unknown ones |
| guides.py | the same, with and without the shortcut for long scopes |
| growth.py | the work for a long scope, with the work for one of half its length |

The application is only parsed. The compiler checks that the Stet half writes no file and runs no program. At run time it may read just the paths that it's given, and the Python half runs in a sandbox. That the Python half runs none of the application is only tested.

## Where things are

- src/main.stet is the command. It reads the layout by layout.stet, gets the calls from finder.stet, has survey.stet examine each one, and prints what report.stet makes of them.
- src/finder.py answers finder.stet, and src/reconstruct/ does its work. Start there with search.py, which has the steps in order, and evaluator.py, which works out an expression's values.
- A module's tests are in the .tests file beside it. main and finder have more, by topic, in src/main_tests/ and src/finder_tests/.
- The scripts in test/ share program.py to run the built command, drawn.py to call the Python half directly, and paths.py to run code along every path.

`stet prove --thorough` proves the claims, and `stet test --thorough --scripts` runs all the tests. NOTES.md has the rules that a change has to keep.
