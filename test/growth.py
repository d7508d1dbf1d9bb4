#!/usr/bin/env python3
"""Checks that a scope that's twice as long takes about twice the work, whatever it repeats and wherever.

Work is counted in function calls, which is the same on every machine.
"""
import cProfile
import itertools
from textwrap import indent

import drawn

# A part with a # is repeated, with a new number each time.
SCRIPTS = [
    ["sql = 'SELECT #, ?'\nv = (#,)\nc.execute(sql, v)"],
    ["sql = 'SELECT #, ?'\nv# = (#,)\nc.execute(sql, v#)"],
    ["sql# = 'SELECT #, ?'\nv = (#,)\nc.execute(sql#, v)"],
    ["sql# = 'SELECT #, ?'\nv# = (#,)\nc.execute(sql#, v#)"],
    ["sql, v# = 'SELECT #, :a', {'a': x}\nprint(#)\nc.execute(sql, v#)"],
    ["sql = 'SELECT #, ?, ?'\na# = f()\nb# = g()\nc.execute(sql, (a#, b#))"],
    ["sql = 'SELECT #'\nv# = []\nif x:\n  sql += ', ?'\n  v#.append(x)\nc.execute(sql, v#)"],
    ["sql = 'SELECT #, ?'\nv# = [x]\ntry: c.execute(sql, v#)\nexcept E: raise"],
    ["t = 'a' if x else 'b'", "sql = f'SELECT #, ? FROM {t}'\nv# = (t,)\nc.execute(sql, v#)"],
    ["sql = 'SELECT ?'", "sql += ', #'\nv# = (#,)\nc.execute(sql, v#)"],
    ["v# = (#,)", "sql = 'SELECT #, ?'\nc.execute(sql, v#)"],
    ["sql = f'SELECT #, ? LIMIT {pasted}'\nv# = (#,)\nc.execute(sql, v#)"],
    ["sql = f\"SELECT #, ?, '{pasted}'\"\nv# = (#,)\nc.execute(sql, v#)"],
    ["sql = 'SELECT 1'", "sql += f', #, {pasted}'", "c.execute(sql)"],
    ["v = ['SELECT 1']", "v.append(f', #, {pasted}')", "c.execute(''.join(v))"],
    ["v = []", "v.append(#)", "c.execute('SELECT 1', v)"],
    ["v = []", "v += [#]\nv.extend([x])\nv = [*v, #]", "c.execute('SELECT 1', v)"],
    ["v = []", "v.append((#, x))", "c.executemany('SELECT 1', v)"],
    ["v = {}", "v['a#'] = x", "c.execute('SELECT 1', v)"],
    ["v = ['SELECT 1']", "v.append(', #')", "c.execute(''.join(v))"],
]
PLACES = [
    "@",
    "def f(c, x):\n @",
    "def f(c, x):\n with c:\n  @",
    "if x:\n @",
    "for x in y:\n @",
    "try:\n @except E: pass",
]


def work(script, place, length):
    steps = [part.replace("#", str(number)) for part in script for number in range(length if "#" in part else 1)]
    before, after = place.split("@")
    margin = before.rpartition("\n")[2]
    code = before.removesuffix(margin) + indent("\n".join(steps), margin) + "\n" + after
    with cProfile.Profile() as profile:
        calls = drawn.find_calls({"a.py": code})
    assert len(calls) == code.count("execute") and not any(call.unchecked for call in calls), code
    assert all(gap.name == "pasted" for call in calls for each in call.variants for gap in each.sql.gaps), code
    return sum(entry.callcount for entry in profile.getstats())


for script, place in itertools.product(SCRIPTS, PLACES):
    growth = work(script, place, 100) / work(script, place, 50)
    assert growth < 2.2, f"{growth:.1f} times the work for {script} in {place!r}"
