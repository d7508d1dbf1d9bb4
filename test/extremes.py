#!/usr/bin/env python3
"""Nests and doubles code in each way that's followed. Every file has to be reported on, and soon."""
import itertools
from pathlib import Path

from program import run

# Each # is what's inside.
NESTINGS = ["lambda: #", "x if x else #", "-#", "#.strip()", "#.a", "#[0]", "# + x", "# % x", "#(q)"]
DOUBLINGS = [
    "q = q + q",
    "q = q + x + q",
    "q = q * 2",
    "q = f'{q}{q}'",
    "q = '%s%s%s' % (q, q, x)",
    "q = ' '.join([q, q])",
    "q = q.replace('i', 'ii')",
    "q = (q, q)",
    "p = (*p, *p, q)",
    "p = (*p, *p, q, *x)",
    "n = n * n",
]

# These are for the text around a known call's gaps.
GAP_DOUBLINGS = [
    "q = f'{q}{x}'.replace('i', 'ii')",
    "q = q.replace('i', q + x)",
    "q = (q + q + ' {}').format(x)",
    "q = (q + '?' * x).replace('?', '??')",
]

bodies = [f"{step}\n" * 50 + "CALL(q, (p, n))" for step in DOUBLINGS]
bodies += [f"{step}\n" * 50 + "c.execute(q)" for step in GAP_DOUBLINGS]
bodies.append("CALL(q, (b'0' * 1024 * 1024 * 1024 * 1024,))")
for nesting, depth in itertools.product(NESTINGS, [400, 1200, 5000]):
    before, after = nesting.split("#")
    bodies += [f"{before * depth}CALL(q){after * depth}", f"CALL(q, {before * depth}q{after * depth})"]

Path("app").mkdir()
for number, (body, call) in enumerate(itertools.product(bodies, ["c.execute", "enviar"])):
    Path(f"app/{number}.py").write_text("q, p, n = 'SELECT id FROM parcelas', (), 2\n" + body.replace("CALL", call))

report = run("map", "CREATE TABLE parcelas (id int);", "app", timeout=100)
missing = set(map(str, Path("app").iterdir())) - {entry.file for entry in report.entries}
assert not missing, missing
