#!/usr/bin/env python3
"""Names a column after each word in the parser's source, and asks SQLite which queries read it.

The words come from the source so that a keyword that's added later is tried too.
"""
import re
import sqlite3
from contextlib import suppress
from pathlib import Path

from program import UNCHECKED, run_on_code

SOURCE = Path(__file__).resolve().parent.parent / "src"
PARSER = "".join((SOURCE / f"{name}.stet").read_text() for name in ["tokens", "expressions", "parser", "writes"])
WORDS = sorted({*re.findall(r"[a-z][a-z_]*", PARSER), *"abcdefghijklmnopqrstuvwxyz"})

# Each # is the word.
EXPRESSIONS = ["#", "# 'Nombre'", "1 + # 'Nombre'", "# - 1", "max(#)", "trim(# - 1)", "max(DISTINCT #)", "(SELECT #)"]
QUERIES = ["SELECT {} FROM t_#", "SELECT 1 FROM t_# GROUP BY {}", "SELECT 1 FROM t_# ORDER BY {}"]


def is_read(database, sql):
    columns = []

    def authorize(action, _, column, *__):
        columns.append(action == sqlite3.SQLITE_READ and column)
        return sqlite3.SQLITE_OK

    database.set_authorizer(authorize)
    database.execute(sql)
    return any(columns)


layout, cases = [], []
for word in WORDS:
    layout.append(f'CREATE TABLE t_{word} ("{word}");\n')
    database = sqlite3.connect(":memory:")
    database.execute(layout[-1])
    for sql in (query.format(each).replace("#", word) for query in QUERIES for each in EXPRESSIONS):
        with suppress(sqlite3.OperationalError):  # SQLite reserves the word, or refuses the query.
            cases.append((sql, is_read(database, sql)))

report = run_on_code("map", "".join(layout), "".join(f"c.execute({sql!r})\n" for sql, _ in cases))
reading = {entry.line for entry in report.entries if entry.remark == "reads"}
unchecked = report.lines_under(UNCHECKED)

wrong = [sql for line, (sql, reads) in enumerate(cases, 1) if line not in unchecked and reads != (line in reading)]
assert not wrong, f"the map is wrong for {len(wrong)} of {len(cases)} queries: {wrong}"
assert len(reading) > len(cases) * 0.8, "too few queries were understood to show anything"
