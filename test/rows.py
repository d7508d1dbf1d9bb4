#!/usr/bin/env python3
"""Gives `executemany` every short list of rows. `check` has to blame the first one that SQLite refuses."""
import itertools
import sqlite3

from program import run_on_code

LAYOUT = "CREATE TABLE parcelas (id int, area int);"
UNCOUNTABLE = ["fila", "(1)"]
ROWS = {
    "UPDATE parcelas SET area = ? WHERE id = ?": ["(1, 2)", "[1, 2]", "()", "(1,)", "(1, 2, 3)", "{'a': 1}"],
    "UPDATE parcelas SET area = ?2 WHERE id = ?1": ["(1, 2)", "(1,)", "[1, 2, 3]"],
    "UPDATE parcelas SET area = :a WHERE id = :i": [
        "{'a': 1, 'i': 2}", "{'i': 1, 'nota': 2, 'a': 3}", "{'a': 1}", "{}", "(1,)"
    ],
}
CORRECT, UNCOUNTED = None, ""

database = sqlite3.connect(":memory:")
database.execute(LAYOUT)


def remarks(calls):
    """Returns what `check` says of each call."""
    report = run_on_code("check", LAYOUT, "\n".join(calls))
    by_line = {entry.line: entry.remark for entry in report.entries if entry.function == "<module>"}
    assert report.exit_code == any(by_line.values()), report.text
    assert len(by_line) == len(report.entries), "a call is listed twice"
    return [by_line.get(line) for line, _ in enumerate(calls, 1)]


def is_refused(sql, row):
    try:
        database.executemany(sql, [eval(row)])
    except sqlite3.ProgrammingError:
        return True
    return False


for sql, choices in ROWS.items():
    alone = dict(zip(choices, remarks([f"c.execute({sql!r}, {row})" for row in choices])))
    assert all(bool(alone[row]) == is_refused(sql, row) for row in choices), alone

    expected = {}
    for size in range(5):
        for rows in itertools.product(choices + UNCOUNTABLE, repeat=size):
            call = f"c.executemany({sql!r}, [{', '.join(rows)}])"
            if not rows or any(row in UNCOUNTABLE for row in rows):
                expected[call] = UNCOUNTED
            else:
                expected[call] = next((alone[row] for row in rows if is_refused(sql, row)), CORRECT)

    for call, remark in zip(expected, remarks(expected)):
        assert remark == expected[call], f"{call}: expected {expected[call]!r}, but got {remark!r}"
