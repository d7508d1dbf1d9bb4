#!/usr/bin/env python3
"""Compares the built program's map with what really happens when an application is run.

It makes up functions that build queries, runs each along every path, and asks SQLite's authorizer
which columns were read and written.
"""
import ast
import itertools
import random
import sqlite3
from collections import defaultdict
from textwrap import indent

from program import AFFECTED, AMBIGUOUS, UNCHECKED, run_on_code

TABLES = {
    "parcelas": ["id", "area", "zona_id"],
    "titulares": ["id", "nombre", "parcela_id"],
    "zonas": ["zona_id", "nombre"],
}
LAYOUT = "".join(f"CREATE TABLE {table} ({', '.join(columns)});\n" for table, columns in TABLES.items())
FUNCTIONS = 3000
UNFOLLOWED = (ast.For, ast.Try, ast.With)

rng = random.Random(1)


def column(sources):
    table, alias = rng.choice(sources)
    return rng.choice(["", f"{alias}.", f"{alias}."]) + rng.choice(TABLES[table])


def sort_key(sources):
    """SQLite and PostgreSQL disagree on when a bare key that two tables have is ambiguous, so
    SQLite can't judge those. src/resolver.tests has them."""
    key = column(sources)
    return key if sum(key in TABLES[table] for table, _ in sources) < 2 else sort_key(sources)


def condition(sources, depth):
    if depth < 2 and rng.random() < 0.4:
        return f"{column(sources)} IN ({select(sources, depth + 1)})"
    return f"coalesce({column(sources)}, 1) > {column(sources)}"


def select(outer=(), depth=0):
    own = [(rng.choice(list(TABLES)), alias) for alias in rng.sample("abc", rng.randint(1, 2))]
    sources = [*own, *outer]
    item = column(sources) if depth else rng.choice([column(own), f"{column(own)} AS id", "*", f"{own[0][1]}.*"])
    tables = " JOIN ".join(f"{table} {alias}" for table, alias in own)
    order = rng.choice(["", f" ORDER BY {sort_key(own)}", f" GROUP BY {column(own)}"])
    return f"SELECT {item} FROM {tables} WHERE {condition(sources, depth)}{order}"


def update():
    table = rng.choice(list(TABLES))
    sources = [(table, table)]
    return f"UPDATE {table} SET {rng.choice(TABLES[table])} = {column(sources)} WHERE {condition(sources, 0)}"


def nested():
    """A query that's made of others. Each column of a subquery is used, or SQLite might not look at it."""
    table, other = rng.sample(list(TABLES), 2)
    own, inner = [(table, table)], [(other, "a")]
    part = f"SELECT {column(inner)} AS n FROM {other} a WHERE {condition(inner, 1)}"
    alias = rng.choice(TABLES[table])
    return rng.choice([
        f"SELECT 1 FROM {table} WHERE 1 IN (SELECT {column(inner)} AS {alias} FROM {other} a GROUP BY {alias})",
        f"{part} {rng.choice(['UNION', 'UNION ALL', 'EXCEPT'])} SELECT {column(own)} FROM {table}",
        f"SELECT x.n FROM ({part}) x LEFT JOIN {table} ON {condition(own, 1)}",
        f"WITH x AS ({part}) SELECT * FROM x, {table} WHERE n > {column(own)}",
        f"WITH {table} AS (SELECT {column(inner)} AS n FROM {other} a) SELECT * FROM {table}",
        f"WITH RECURSIVE x (m) AS ({part} UNION SELECT {column(own)} FROM {table}, x WHERE m) SELECT m FROM x",
        f"SELECT DISTINCT 1 FROM {table} GROUP BY {column(own)} HAVING max({column(own)}) LIMIT 1 + EXISTS ({part})",
        f"SELECT CASE {column(own)} WHEN 1 THEN ({part}) END, sum(1) OVER (ORDER BY {column(own)}) FROM {table}",
        f"INSERT INTO {table} VALUES (({part}){', 1' * (len(TABLES[table]) - 1)})",
        f"DELETE FROM {table} WHERE {condition(own, 1)} RETURNING {rng.choice(['*', column(own)])}",
        f"UPDATE {table} SET {rng.choice(TABLES[table])} = n FROM ({part}) x RETURNING {column(own)}",
    ])


def block(depth):
    return "".join(statement(depth) for _ in range(rng.randint(1, 3)))


def statement(depth):
    """Python that changes or runs a query. Each BLOCK stands for more of the same."""
    name, flag = rng.choice(TABLES["parcelas"]), rng.choice("xyz")
    simple = [
        f"item = '{name}'",
        f"item += ' + {name}'",
        f"items.append('{name}')",
        "items = [item]",
        "item = items[0]",
        "c.execute(f'SELECT {item} FROM parcelas')",
        "c.execute('SELECT %s FROM parcelas' % ', '.join(items))",
        f"if {flag}: return",
        f"1 / {flag}",
    ]
    compound = [
        f"if {flag}:\nBLOCK",
        f"if {flag}:\nBLOCKelse:\nBLOCK",
        f"for _ in range(2 * {flag}):\nBLOCK",
        f"for item in ('1', '{name}'):\nBLOCK    if {flag}: break\nelse:\nBLOCK",
        "try:\nBLOCKexcept ZeroDivisionError:\nBLOCK",
        "try:\nBLOCKfinally:\nBLOCK",
        "with suppress(ZeroDivisionError):\nBLOCK",
    ]
    code = rng.choice(compound if depth < 2 and rng.random() < 0.4 else simple)
    while "BLOCK" in code:
        code = code.replace("BLOCK", indent(block(depth + 1), "    "), 1)
    return code + "\n"


def observe(function):
    """Returns what the function used over all its paths, and SQLite's complaint if it had one."""
    used = set()

    def authorize(action, table, name, *_):
        verb = {sqlite3.SQLITE_READ: "reads", sqlite3.SQLITE_UPDATE: "writes"}.get(action)
        if verb and name:
            used.add((verb, f"{table}.{name}"))
        elif action in (sqlite3.SQLITE_INSERT, sqlite3.SQLITE_DELETE):
            used.update(("writes", f"{table}.{each}") for each in TABLES[table])
        return sqlite3.SQLITE_OK

    database = sqlite3.connect(":memory:")
    database.executescript(LAYOUT)
    database.set_authorizer(authorize)
    for flags in itertools.product([0, 1], repeat=3):
        try:
            function(database, *flags)
        except ZeroDivisionError:
            pass
        except sqlite3.OperationalError as error:
            return used, str(error)
    return used, None


def changes_variable(block):
    return any(word in ast.unparse(block) for word in ["item =", "item +=", "items =", "items.append", "for item"])


bodies = {}
for number in range(FUNCTIONS):
    bodies[f"plain{number}"] = f"c.execute({rng.choice([select, select, update])()!r})\n"
    bodies[f"built{number}"] = f"item, items = '1', ['1']\n{block(0)}{block(0)}"
for number in range(FUNCTIONS):
    bodies[f"plain_nested{number}"] = f"c.execute({nested()!r})\n"

code = "from contextlib import suppress\n"
code += "".join(f"def {name}(c, x, y, z):\n{indent(body, '    ')}" for name, body in bodies.items())
exec(code, functions := {})

column_map, uses = run_on_code("map", LAYOUT, code), defaultdict(set)
ambiguous, unchecked = column_map.functions_under(AMBIGUOUS), column_map.functions_under(UNCHECKED)
for entry in column_map.entries:
    if entry.heading not in (AMBIGUOUS, UNCHECKED):
        uses[entry.function].add((entry.remark, entry.heading))

for name, body in bodies.items():
    used, complaint = observe(functions[name])
    context = f"{name}:\n{body}SQLite: {complaint or sorted(used)}\nthe map: {sorted(uses[name])}"
    if complaint:
        assert complaint.startswith("ambiguous") and name in ambiguous, context
    elif name.startswith("plain"):
        assert uses[name] == used, context
        assert name not in unchecked and name not in ambiguous, context
    elif name in unchecked:
        # Only a variable that changes in a loop, a try or a with is ever given up on.
        blocks = [node for node in ast.walk(ast.parse(body)) if isinstance(node, UNFOLLOWED)]
        assert any(map(changes_variable, blocks)), context
    else:
        assert used <= uses[name], context

# An impact list has just the functions that the map has for its column, and every unchecked one.
impact = run_on_code("impact -c titulares.id", LAYOUT, code)
assert impact.functions_under(AFFECTED) == {name for name in uses for _, used in uses[name] if used == "titulares.id"}
assert impact.functions_under(UNCHECKED) == unchecked
