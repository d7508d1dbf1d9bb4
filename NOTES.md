# Notes

## Rules that must always hold
Rules 1, 2, 6, 7 and 8 hold within the limits that README.md gives.

1. A function that reads or writes a column is on that column's impact list, as affected or unchecked, and one that has nothing to do with it isn't listed as affected.
2. A query that can't be reconstructed or parsed is on every impact list, as unchecked. That includes any query with a gap that isn't a value.
3. A query that selects every column counts as reading each one.
4. An ambiguous column name is reported with all its candidates, and is never settled by a guess.
5. A call is never passed as correct if it has more or fewer arguments than its query has placeholders, a positional argument with no placeholder, or two styles of placeholder. Nor is an `executemany` with a row that doesn't fit.
6. A function that hands SQL to an unknown call is listed for it, whatever other functions do with the same SQL.
7. A helper's own call is only left out if it repeats what's reported at its callers. Rules 2 and 5 depend on that.
8. A layout that's accepted gives each table just the columns that it was written with.
9. A query whose gaps are all values has just the uses and ambiguous names that it would have with those values written out. `check` never passes in silence a value that was taken on trust.
10. The application is only read. None of it is run or changed.

## Other rules
README.md defines the terms, and gives the main rules and the limits.

### Databases
- No one database or driver is assumed. The SQL is what PostgreSQL, MySQL and SQLite mostly share.
- MySQL's `VALUES(area)` counts as a read, its `DELETE FROM t USING t JOIN …` has ambiguous names, and an alias in `HAVING` also reads an outer column of that name.

### Layouts
- A layout's statements that define no columns, including its views, are passed over.
- A table that's dropped and then created as a view is a view, and isn't in the layout. One that's only dropped, or only shares a view's name, stays in it.
- In a layout, `#` is an operator in `#>`, and inside the parentheses of a `CHECK`, a `DEFAULT` or a generated column's expression, as in `DEFAULT abs(1 # 2)`. Elsewhere it starts a comment.
- A layout is refused if such a comment comes after `DEFAULT` in the same column's definition, or after `ALTER TABLE`'s `SET DEFAULT`, and there's a comma later on its line. So is one whose statement has a `)` too many after a `#` that's in an expression or follows `DEFAULT`.
- In a layout, a string with `\'` is refused unless `,`, `)`, `;`, `::` or `||` follows it.

### Columns
- Dropping, renaming and retyping a column all give the same impact list.
- A query that names something outside the layout is unchecked, since that may be a view over the column that changes.
- Names are compared and printed in lower case, even quoted ones. A schema, as in `catastro.parcelas`, is ignored, so a layout with two tables of one name is refused.
- An unquoted word that starts with digits is a name, as `2do_apellido` and `1AND` are, unless all of it is a number, such as `1e3`, `0x1F`, `0o17`, `0b101` or `1_000`.
- A word that only some databases reserve, such as `localtime` or `leading`, reads the column of that name if there is one. So does `date 'Fecha'`, but not `date '2020-01-01'`.
- A query is unchecked if databases disagree on its comments or strings: with `/*!`, `/*M!`, a nested `/*`, `--` and a lone carriage return, or `\'` before another quote.
- A query is unchecked if a select list starts with `TOP` and a parenthesis. Elsewhere `top` is an ordinary name.
- `COUNT(*)` reads no column, but a change to its whole table affects it.
- `DELETE`, `TRUNCATE`, `REPLACE` and an `INSERT` with no list of columns write every column. Any other `INSERT` writes those that it lists.
- `USING` and `NATURAL JOIN` read the shared column on both sides, and its name isn't ambiguous afterward.
- A query that's partly understood keeps the uses that were found, and is unchecked too. Only its first reason is printed.
- A `--change` that isn't in the layout is refused, and so are paths with no Python files, since an empty list would look safe.

### Placeholders
- Numbered placeholders take as many arguments as the highest number, and may be repeated or out of order. If that count is right but a number is skipped, the mismatch names the lowest unused argument.
- Named placeholders take a dict, which may have spare keys.
- Two styles in one query give "the placeholders mix styles", even if its arguments can't be counted.
- A placeholder inside quotes or a comment doesn't count, except for `%s` and `%(name)s` in a query that uses either elsewhere, and `%(name)s` in one that's given a dict and has no others.
- Arguments that can't be counted, or whose number varies for one query, are listed by `check` but don't make it exit with 1. That includes `(1)` for `(1,)`, which some drivers accept.
- Each row of an `executemany` is checked, whether it's a tuple, a list or a dict, and the first that doesn't fit gives the mismatch. The call is uncounted if it has no rows, if one can't be counted, or if they aren't all alike and their number or shapes depend on a condition, for one query.

### Python
- A call counts as one query, which does all that any of its variants does. Both sides of a condition are taken to be possible. One that just tests a variable that the query is built from only rules a side out if the `if`, or a statement around it, changes such a variable too.
- A list, set or dict comprehension, or a class's body, sees the values that an outer variable has where it's written. A function, a lambda or a generator sees those and any later ones.
- A query has a gap where it depends on a parameter, on an unknown function's result, on a list that other code could change (unless it gets that by `import *`), or on a variable that a loop, a `try` or a `with` may have left half changed. So does one where it has over 1,024 variants. SQL nested over 500 deep is unchecked.
- A value isn't followed past 10 million characters, or about 100,000 items.
- A query that goes through the application's own `text`, `dedent` or `str` keeps its uses, and is unchecked too. So does one that uses an annotated variable of a class with a base, since that may only be a field's default.
- A function that passes `execute` on is only listed for that if it's written after a dot, and the function has no other unchecked query.
- An import is followed if just one file's path, as it was given, fits its name, counting those that can't be read or parsed. `self.NAME` and `cls.NAME` are looked up in the class that they're written in, if that has no subclass or decorator, and nothing assigns to `.NAME`.
- In a folder, names that start with a dot are passed over. A link to a folder, or one that can't be followed, is unchecked. A file that's reached twice is read once.
- Code outside any function is listed as `<module>` or under its class, and a whole file as `<file>`.

### Gaps
- Both operands of `LIMIT {desde}, {n}` are page bounds. A gap in `LIMIT ({n})`, `LIMIT {n} + 1` or `FETCH FIRST` isn't one.
- A format that could add letters or quotes, such as `%x` or `{n:a>5d}`, makes no number. Nor does arithmetic, as in `int(p) * 20`, or the application's own `int`, `float`, `len` or `str`. `import *` only hides a built-in if one of the given files has that name.
- `"?," * n` is a list if its last comma is cut off, or another `?` follows it. A list in quotes is quoted text, and with `%s` its arguments are uncounted too. A list beside placeholders of another style is a mismatch.
- All the written text that one loop or comprehension puts in a variable or a list counts together as its own SQL, even known values, as in `for z in ["sur"]: t += "', '" + z`. A format's fields don't count, and nor does text from before the loop. A `join`'s separator counts by itself.
- A gap that's made from one with the application's own SQL has it too, even through a slice, a method or `sorted`. A number doesn't, and nor does an unknown function's result.
- Pasted text after `date` is taken to be a date, and not a column's alias.
- A gap is at the very end if only white space follows it, so not before a `;`. Just one is left out.
- A gap that runs into a name is a value beside that name, so `parcelas_%d` never means the table `parcelas_1`.
- A text that's changed in a way that isn't followed, as by a slice, `%r`, `%*d` or a loop, is one gap. So is `a + b` or `a if x else b` if neither is known, and it's named `a`.
- A call's pasted values are in an order that suits all its variants, if there is one.
- If its gaps give a query over 1,024 variants, it keeps those that have none.
- Only a variant whose gaps are all values traces its strings. If every variant in a function is like that, the function's untraced SQL and its passing on of `execute` are listed as if it had no gaps.

### Helpers
- Each of a helper's own calls is judged by itself, on every path that reaches it. It's left out even if the helper has no callers, but not if no path reaches it, or if its SQL or arguments are in a variable that a loop may have changed.
- A call in a lambda or a comprehension is the helper's own, and one in a nested `def` isn't.
- A method's first parameter is its receiver, whatever that's named, unless it's a `@staticmethod`.
- The SQL is still the caller's after `strip()`, `dedent`, `str` or `text`, unless that's the application's own function. Anything else changes it, even adding `" LIMIT 1"`.
- The arguments are the parameter after the SQL, or else `*args` if it's spread again, or else a keyword-only parameter. So `correr(sql, commit=False)` drops what its callers give, and its `execute(sql)` is reported.
- Empty arguments are `None`, `()`, `[]` or `{}`, written in the helper. It may tell that the caller gave none by their truth or their `len`, or by comparing them with `None`.
- `tuple(valores)` and `list(valores)` change the arguments, since they'd turn a dict into its keys. So may any call that's given them first, except a known call, a logger's method, `dumps` or a built-in such as `len` or `print`.
- All of a helper's calls are reported if it's imported under a name that `--helper` doesn't give, if its bare name is passed on, as in `map(consultar, lista)`, if it's used as in `db.consultar.delay(sql)`, or if it has a decorator that's named like one of the application's own functions or classes. They are too if a caller's keyword, such as `params`, is taken for the SQL or the arguments but goes to another parameter.
- Once its own calls are left out, a helper is listed for untraced SQL, or for passing `execute` on, like any other function.

### Unknown calls
- An unknown call inside a value is listed, as `traer` is in `execute("… LIMIT %d" % traer(MEDIR))`.
- A function isn't listed just for mentioning SQL that another function runs, as in `self.q = MEDIR` or `return MEDIR`.
- An unknown call is listed unless every SQL text that it may be given also goes to a known call in its function. A lambda or a comprehension is part of the function around it, and a nested `def` isn't.
- Two texts with an unknown part are the same SQL only if one expression made both, or two that are written alike, with no unknown call in them and no variable changed in between. Starting alike isn't enough.
- An import is followed into every file that fits it, and into a package's module even if its `__init__.py` imports that module too. A known call's query is unchecked there.
- What `*` or `**` spreads counts as arguments.
- `append` and `extend` only build a query when they're a statement on a plain variable, so `self.cola.append(MEDIR)` is an unknown call.
- An unknown call is listed even if a loop, a `try`, a `with` or too many variants would leave a known call's query unreconstructed. So is one whose argument has a piece of SQL, but is too deep to put together.
