#!/usr/bin/env python3
"""Compares what `check` says of a call's arguments with what SQLite says when the call is run.

It makes up functions that collect placeholders and arguments under conditions, with a few slips.
"""
import itertools
import random
import re
import sqlite3
from collections import defaultdict
from textwrap import indent

from program import MISMATCHED, UNCHECKED, UNCOUNTED, run_on_code

FUNCTIONS = 3000
LAYOUT = "CREATE TABLE parcelas (id int, area int);"
FLAGS = "xyz"

# Each # becomes a placeholder. Those in quotes and comments don't count.
CONDITIONS = [
    "id = #",
    "area BETWEEN # AND #",
    "id IN (SELECT # FROM parcelas LIMIT #)",
    "id != 'it''s ? :a ?9'",
    "/* ? :a */ id = #",
    "id > 0 -- ? :a\n",
]
APPENDS = ["values.append(1)", "values += [1]", "values.extend((1,))", "values = [*values, 1]"]
SETS = ["values[KEY] = 1", "values = {**values, KEY: 1}"]

rng = random.Random(1)


def additions(style):
    """Statements that add a condition and, most of the time, one argument for each placeholder."""
    condition, lines = rng.choice(CONDITIONS), []
    while "#" in condition:
        name = rng.choice("abc")
        condition = condition.replace("#", {"?": "?", "?1": f"?{rng.randint(1, 3)}", ":a": f":{name}"}[style], 1)
        for _ in range(rng.choices([0, 1, 2], weights=[1, 14, 1])[0]):
            lines.append(rng.choice(SETS if style == ":a" else APPENDS).replace("KEY", repr(name)))
    return "".join(f"{line}\n" for line in [f"sql += {' AND ' + condition!r}", *lines])


def body():
    style = rng.choice(["?", "?1", ":a"])
    code = f"sql, values = 'SELECT id FROM parcelas WHERE 1', {'{}' if style == ':a' else '[]'}\n" + additions(style)
    for flag in FLAGS[: rng.randint(0, 3)]:
        code += f"if {flag}:\n{indent(additions(style), '    ')}"
    passed = rng.choice(["values", "{**values}" if style == ":a" else "tuple(values)"])
    return code + f"c.execute(sql, {passed})\n"


class Cursor:
    """Notes SQLite's complaints, and each shape of arguments that a query gets."""

    def __init__(self):
        self.complaints, self.shapes = {}, defaultdict(set)

    def execute(self, sql, values):
        self.shapes[sql].add(frozenset(values) if isinstance(values, dict) else len(values))
        try:
            database.execute(sql, values)
        except sqlite3.ProgrammingError as error:
            self.complaints[sql] = str(error)

        # SQLite accepts a number that's skipped, but we don't. ?9 is only ever in quotes.
        numbers = set(re.findall(r"\?[1-3]", sql))
        if numbers and len(numbers) < len(values):
            self.complaints.setdefault(sql, "an argument isn't used")


bodies = {f"f{number}": body() for number in range(FUNCTIONS)}
code = "".join(f"def {name}(c, {', '.join(FLAGS)}):\n{indent(body, '    ')}" for name, body in bodies.items())
exec(code, functions := {})
database = sqlite3.connect(":memory:")
database.execute(LAYOUT)

report = run_on_code("check", LAYOUT, code)
mismatched, uncounted, unchecked = map(report.functions_under, [MISMATCHED, UNCOUNTED, UNCHECKED])
assert report.exit_code == 1 and not unchecked, unchecked
for name, body in bodies.items():
    cursor = Cursor()
    for flags in itertools.product([0, 1], repeat=len(FLAGS)):
        functions[name](cursor, *flags)

    # Arguments whose shape varies for one query aren't counted.
    varying = {sql for sql, shapes in cursor.shapes.items() if len(shapes) > 1}
    context = f"{name}:\n{body}SQLite: {cursor.complaints}"
    assert (name in mismatched) == bool(cursor.complaints.keys() - varying), context
    assert (name in uncounted) == bool(varying), context
