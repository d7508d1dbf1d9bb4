#!/usr/bin/env python3
"""Runs functions that put some text between their values, and paste the result in quotes.

One is unchecked exactly when the SQL that it really runs has a column in that text.
"""
import itertools
import re
from contextlib import suppress
from textwrap import indent
from types import SimpleNamespace

from program import run_on_code

SEPARATORS = ["' OR area = '", "', '", " y "]

# Each makes `t`. SEP is the separator, and HEAD, BODY and TAIL are its first character, its middle and its last.
BUILDS = [
    "t = SEP.join(xs)",
    "t = GLOBAL.join([z] + xs)",
    "t = (HEAD + BODY + TAIL + z).join(map(str, xs))",
    "t = SEP.join('Z' + x.replace(\"'\", \"''\") for x in xs)",
    "t = SEP.join(['%s'] * len(xs)) % tuple(xs)",
    "t = SEP.join('?' for x in xs).replace('?', z)",
    "t = ''.join([SEP + x for x in xs])",
    "x = \"d'a\"\nt = ''.join(f'{GLOBAL}{x}' for x in xs)",
    "t = ''.join(sorted(SEP + x for x in xs))",
    "t = z\nfor x in xs: t += SEP + x",
    "t = ''\nfor x in xs: t += (t and SEP) + x",
    "t = 'Z'\nfor x in xs: t = f'{t}{GLOBAL}{x}'",
    "t = z\nfor x in xs: t += (SEP + '%s') % x.strip('abc')",
    "t, p = z, list(xs)\nwhile p: t = ('{t}' + SEP + '{x}').format(t=t, x=p.pop())",
    "t = z\nfor x in xs:\n  t += HEAD\n  if x: t += BODY\n  t += TAIL + x",
    "t = z\nfor x in xs:\n  h = HEAD\n  p = BODY + TAIL + x\n  t += h + p",
    "t, s = '', ''\nfor x in xs:\n  t += s + x\n  s = SEP",
    "t = z\nfor y in xs:\n  p = y\n  for x in xs: p += SEP + x\n  t += p",
    "for y in xs:\n  t = SEP.join(xs)",
    "p = [z]\nfor x in xs: p.append(SEP + x)\nt = ''.join(p)",
    "p = []\nfor x in xs: p += [SEP, x]\nt = ''.join(each for each in p if each)",
    "p = []\nfor x in xs: p.append('Z' + x)\nt = SEP.join(p)",
]

# What then happens to `t`. The last few replace it.
ROUTES = [
    "pass",
    "t = z + t",
    "t = str(t).strip().replace('@', z)",
    "t = t.removesuffix('@')[:999]",
    "t = t or z",
    "t = '%9s' % t",
    "t = '{0[0]:9}'.format([t])",
    "p = [t]\nbool(p)\nt = p[0]",
    "if not z: t = xs[0]",
    "for y in xs: t += y",
    "u = z\nfor y in xs: u += t\nt = u",
    "u = z\nfor y in xs: u += ''.join(map(str, [t]))\nt = u",
    "with suppress(Exception):\n  u = t\n  1 / 0\n  u = z\nt = u",
    "t = str(len(t))",
    "t = buscar(t)",
    "u = z\nfor y in xs: u += buscar(t)\nt = u",
    "u, t = divmod(7, 2)",
    "for u, t in enumerate(z):\n  RUN",
]
RUN = "c.execute(f\"SELECT id FROM parcelas WHERE zona IN ('{t}')\")"

code, bodies = "".join(f"S{at} = {text!r}\n" for at, text in enumerate(SEPARATORS)), {}
for (at, text), build, route in itertools.product(enumerate(SEPARATORS), BUILDS, ROUTES):
    words = {"SEP": text, "HEAD": text[0], "BODY": text[1:-1], "TAIL": text[-1]}
    body = f"{build}\n{route}" + ("" if "RUN" in route else "\nRUN")
    body = re.sub("|".join(words), lambda word: repr(words[word[0]]), body)
    bodies[name := f"f{len(bodies)}"] = body.replace("GLOBAL", f"S{at}").replace("RUN", RUN)
    code += f"def {name}(c, z, xs):\n{indent(bodies[name], '  ')}\n"

report = run_on_code("impact -c parcelas.area", "CREATE TABLE parcelas (id, area, zona);", code)
reason = "can't be reconstructed: it depends on"
unchecked = {entry.function for entry in report.entries if entry.remark.startswith(reason)}

exec(code, functions := {"suppress": suppress, "buscar": lambda _: "sur"})
wrong = []
for name, body in bodies.items():
    functions[name](SimpleNamespace(execute=(ran := []).append), "sur", ["este", "oeste"])
    if ("area" in ran[0]) != (name in unchecked):
        wrong.append(body)

assert not wrong, f"the list is wrong for {len(wrong)} of {len(bodies)} functions, such as:\n{wrong[0]}"
