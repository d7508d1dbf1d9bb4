#!/usr/bin/env python3
"""Runs functions that paste values into SQL, and compares their reports with those for the SQL that they really ran."""
import itertools
import random
import re
from collections import defaultdict
from types import SimpleNamespace

from program import MISMATCHED, PASTED, UNCHECKED, UNCOUNTED, run_on_code

FUNCTIONS = 1500
LAYOUT = "CREATE TABLE parcelas (id, area, zona); CREATE TABLE titulares (id, dni, nombre);"

# The conditions that each kind of value goes in, at the #, and the expressions that make one.
TEXT = ["dni = '#'", "nombre LIKE '%#%'", "zona = 'D''#' /* ' */", "area > date '#'"], ["t", "u", "str(t).strip()"]
BOUND = ["id IN (SELECT id FROM parcelas LIMIT #)", "(SELECT area LIMIT 1 OFFSET #)"], ["t", "u"]
NUMBER = ["area > #", "id=-#", "dni = 'n#'", "(SELECT dni LIMIT #)"], ["'%d' % n", "f'{n:.2f}'", "str(len(t))"]
LIST = ["id IN (#)", "coalesce(zona, #)"], ["','.join('?' * n)", "', '.join('?' for _ in t)", "'?,' * n + '?'"]
OTHER = ["id = #", "#", "id /* '#' */", '"#"', "dni = 'a' AND # AND 'b'", "(SELECT 1 LIMIT 1 + #)"], ["o"]
PLAIN = ["area = ? #", "nombre = 'a' #"], ["''"]

VALUES = {"t": "701", "u": "702", "n": 2, "o": "area"}

rng = random.Random(4)


def pasting(condition, value):
    before, after = condition.split("#")
    return rng.choice([
        f"q += {before!r} + ({value}) + {after!r}",
        f"q += {condition.replace('%', '%%').replace('#', '%s')!r} % ({value})",
        f"q += {condition.replace('%', '%%').replace('#', '%(v)s')!r} % {{'v': {value}}}",
        f"q = {'{}' + condition.replace('#', '{v}')!r}.format(q, v={value})",
        f"v = {value}; q = f{'{q}' + condition.replace('#', '{v}')!r}",
        f"q = ''.join([q, {before!r}, {value}, {after!r}])",
        f"q = (q + {condition!r}).replace('#', {value}).strip()",
    ])


def drawn_function(name):
    start = rng.choice(["SELECT 1 FROM parcelas,", "UPDATE parcelas SET area = 0 FROM"])
    code = f"def {name}(c, x, y, t, u, n, o):\n  q = '{start} titulares WHERE 1'\n"
    for flag in rng.sample(["if x: ", "if y: ", "", ""], rng.randint(1, 4)):
        conditions, values = rng.choice([TEXT, TEXT, BOUND, NUMBER, NUMBER, LIST, OTHER, PLAIN])
        code += f"  {flag}{pasting(' AND ' + rng.choice(conditions), rng.choice(values))}\n"
    return code + f"  c.execute(q, {rng.choice([(), (1,)])})\n"


def really_run(function):
    calls = []
    for flags in itertools.product([0, 1], repeat=2):
        function(SimpleNamespace(execute=lambda *call: calls.append(call)), *flags, **VALUES)
    return calls


def report(code, command):
    """Returns what's said of each function under each heading."""
    said = defaultdict(lambda: defaultdict(set))
    for entry in run_on_code(command, LAYOUT, code).entries:
        said[entry.function][entry.heading].add(entry.remark)
    return said


bodies = {f"f{number}": drawn_function(f"f{number}") for number in range(FUNCTIONS)}
code = "".join(bodies.values())
exec(code, functions := {})
ran = {name: really_run(functions[name]) for name in bodies}
written_out = "".join(
    f"def {name}(c, i): c.execute({[sql for sql, _ in calls]}[i], {calls[0][1]})\n" for name, calls in ran.items()
)

uses, expected_uses = report(code, "map"), report(written_out, "map")
problems, expected_problems = report(code, "check"), report(written_out, "check")
impact = report(code, "impact -c titulares.dni")
for name, body in bodies.items():
    context = f"{body}{dict(uses[name])}\n{dict(problems[name])}\nwritten out: {dict(expected_uses[name])}"
    if len(re.findall(r"\bo\b", body)) > 1:
        assert impact[name][UNCHECKED] == {"can't be reconstructed: it depends on `o`"}, context
        continue
    assert uses[name] == expected_uses[name] and UNCHECKED not in uses[name], context

    # The last run took every branch.
    names = dict.fromkeys("`t`" if value == "701" else "`u`" for value in re.findall("70[12]", ran[name][-1][0]))
    listed = [each for line in problems[name][PASTED] for each in line.split(", ")]
    assert sorted(listed) == sorted(names) and (listed == list(names) or " if " in body), context

    has_list = any(value in body for value in LIST[1])
    mismatches = set() if has_list else expected_problems[name][MISMATCHED]
    assert (UNCOUNTED in problems[name]) == has_list, context
    assert problems[name][MISMATCHED] == mismatches or has_list and " if " in body, context
