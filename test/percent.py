#!/usr/bin/env python3
"""Compares what `check` says of %s and %(name)s with Python's % operator, by which drivers fill them."""
import itertools

from program import MISMATCHED, run_on_code

PLACES = ["id = #", "id LIKE '#ur'", "id > 0 /* # */", "id > 0 -- #\n"]
STYLES = [
    (["%s", "%%s", "%%%s", "%(a)s"], [(1,) * size for size in range(5)]),
    (["%(a)s", "%(b)s", "%%(c)s", "%%%(c)s"], [dict.fromkeys(keys, 1) for keys in ["", "a", "b", "ab", "abc"]]),
]


def fits(sql, values):
    try:
        sql % values
    except (KeyError, TypeError):
        return False
    return True


cases = []
for marks, shapes in STYLES:
    conditions = [place.replace("#", mark) for place in PLACES for mark in marks]
    for first, second, values in itertools.product(conditions, conditions, shapes):
        cases.append((f"SELECT {marks[0]} FROM parcelas WHERE {first} AND {second}", values))

code = "".join(f"c.execute{case!r}\n" for case in cases)
refused = run_on_code("check", "CREATE TABLE parcelas (id int);", code).lines_under(MISMATCHED)

wrong = [case for line, case in enumerate(cases, 1) if fits(*case) == (line in refused)]
assert not wrong, f"the verdict is wrong for {len(wrong)} of {len(cases)} calls, such as {wrong[0]}"
