#!/usr/bin/env python3
"""Runs drawn helpers. A call that's left out must have been given just what the helper's caller gave."""
import copy
import itertools
import random
import re
import sys
from collections import defaultdict
from contextlib import suppress
from pathlib import Path
from textwrap import indent
from types import SimpleNamespace

from program import run

FILES = 2000

# A helper that's made of only these has to have no line in a report.
FAITHFUL = [
    "c.execute(q, v)",
    "c.execute(q.strip(), v or ())",
    "c.execute(q, {} if v is None else v)",
    "(c.execute(q, v) if v else\n c.execute(q))",
    "if v is not None: c.execute(q, v)",
    "if not v: return c.execute(q)",
    "(lambda: c.execute(q, v))()",
    "otra(q, valores=v)",
    "v = v or []",
    "if v is None: v = ()",
    "q = str(q)",
    "c.debug(q, v)",
    "if y: raise KeyError",
]
OTHERS = [
    *["p = q", "q = p", "w = v", "v = w", "v, w = w, v", "w = []", "c.execute(p, w)", "c.execute(q, w or v)"],
    *["q += ' LIMIT 1'", "q = q if x else 'b'", "v = ()", "v = v or [1]", "v = tuple(v)", "w += [1]"],
    *["v.append(1)", "w.insert(0, 1)", "v.clear()", "completar(v)", "completar(w or v)"],
    *["c.execute(q)", "c.executemany(q, v)", "otra(q)", "g = lambda: c.execute(q, v)", "g = lambda: v.pop()", "g()"],
    *["if v or x: return", "if v and y: return", "if w is None: v = None"],
]
BLOCKS = [
    "if x:\n#else:\n#",
    "with suppress(Exception):\n#",
    "try:\n#except Exception:\n#",
    "try:\n#finally:\n#",
]
OTHER_BLOCKS = ["for _ in 1, 2:\n#", "if v:\n#else:\n#", "if not w:\n#"]
GIVEN = [(), (None,), ([],), ({},), ((7,),), ([7, 8],), ({"a": 7},)]

rng = random.Random(5)


def drawn_block(statements, blocks, depth=0):
    code = ""
    for _ in range(rng.randint(1, 4 - depth)):
        if depth < 2 and rng.random() < 0.25:
            code += re.sub("#", lambda _: drawn_block(statements, blocks, depth + 1), rng.choice(blocks))
        else:
            code += rng.choice(statements) + "\n"
    return indent(code, "  ")


def really_run(code):
    """For each line that made a call, returns whether it always repeated the caller's."""
    repeats = defaultdict(lambda: True)

    def execute(sql, valores=None):
        repeats[sys._getframe(1).f_lineno] &= sql == "a" and (valores or None) == (given and given[0] or None)

    def executemany(*_):
        repeats[sys._getframe(1).f_lineno] = False

    cursor = SimpleNamespace(execute=execute, executemany=executemany, debug=lambda *_: None)
    names = {"c": cursor, "otra": execute, "completar": lambda v: v.append(1), "suppress": suppress}
    exec(code, names)
    for given, names["x"], names["y"] in itertools.product(GIVEN, [0, 1], [0, 1]):
        with suppress(Exception):
            names["consultar"]("a", *copy.deepcopy(given))
    return repeats


def reported(options=""):
    entries = run(f"map --helper otra {options}", "CREATE TABLE parcelas (id);", "app").entries
    return {(entry.file, entry.line): entry for entry in entries}


Path("app").mkdir()
Path("app/otra.py").write_text("def otra(sql, valores=None): c.execute(sql, valores)")
files = []
for number in range(FILES):
    is_faithful = number % 4 == 0
    body = drawn_block(FAITHFUL, BLOCKS) if is_faithful else drawn_block(FAITHFUL * 2 + OTHERS, BLOCKS + OTHER_BLOCKS)
    code = f"def consultar(q, v=None, p='b', w=None):\n{body}"
    Path(f"app/{number}.py").write_text(code)
    files.append((f"app/{number}.py", code, is_faithful))

unnamed, named = reported(), reported("--helper consultar")
assert named.items() <= unnamed.items(), named.items() - unnamed.items()

totals = {True: 0, False: 0}
for file, code, is_faithful in files:
    for line, repeats in really_run(code).items():
        assert (file, line) in unnamed, f"line {line} is left out without --helper:\n{code}"
        assert repeats or (file, line) in named, f"line {line} ran something else, but is left out:\n{code}"
        assert not is_faithful or (file, line) not in named, f"line {line} is reported:\n{code}"
        totals[repeats] += 1
assert min(totals.values()) > FILES / 4, f"too few calls were run to show anything: {totals}"
