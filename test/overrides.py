#!/usr/bin/env python3
"""Runs packages in which a query seems to select id, but something makes it select area.

Each has to be on the impact list for area, as affected or as unchecked. Without that something, it
has to be on neither list.
"""
import itertools
import os
import re
import sys
from pathlib import Path
from types import SimpleNamespace

import program

PRELUDE = "from contextlib import nullcontext\nfrom dataclasses import dataclass\nfrom typing import NamedTuple\n"

# RUN[x] stands for each of these ways to select the column that x names.
RUNS = [r"c.execute('select ' + \1 + ' from parcelas')", r"[c.execute('select %s from parcelas' % \1) for _ in 'a']"]


def classes():
    """Like the next two, yields the code of a main.py and of a lib.py."""
    for field, receiver in itertools.product(["col = 'id'", "col: str = 'id'"], ["self", "cls"]):
        body = f":\n  {field}\n  def f({receiver}): RUN[{receiver}.col]\n"
        yield f"class C{body}C().f()", ""
        yield f"class C{body}each = C()\neach.col = 'area'\neach.f()", ""
        yield f"class C{body}C.col = 'area'\nC().f()", ""
        for base in ["B = C", "B: type = C", "A = C\nB = A", "B = C if c else object", "A = {1: C}\nB = A[1]"]:
            yield f"class C{body}{base}\nclass D(B): col = 'area'\nD().f()", ""
        if ":" in field:
            yield f"@dataclass\nclass C{body}C('area').f()", ""
            yield f"class C(NamedTuple){body}C('area').f()", ""


def wrappers():
    yield "from textwrap import dedent\nRUN[dedent('id')]", ""
    yield "import textwrap\nRUN[textwrap.dedent(str('id'))]", ""
    for name in ["text", "dedent", "str"]:
        function = f"def {name}(*_): return 'area'\n"
        method = f"class C:\n  {function}  def f(self): RUN[self.{name}('id')]\n"
        yield f"{function}RUN[{name}('id')]", ""
        yield f"from lib import {name}\nRUN[{name}('id')]", function
        yield f"import lib\nRUN[lib.{name}('id')]", function
        yield f"{method}C().f()", ""
        yield f"{method}class D(C): pass\nD().f()", ""


def variables():
    for change in ["", "class C: cols += ['area']", "class C: cols.append('area')", "more = cols\nmore += ['area']"]:
        yield f"cols = ['id']\n{change}\nRUN[','.join(cols)]", ""
    for name in ["other", "col"]:
        yield f"col = 'id'\nwith nullcontext('area') as {name}, nullcontext(RUN[col]): pass", ""


def selects_area(folder):
    queries = []
    sys.modules.pop("lib", None)
    sys.path[0] = str(folder)
    exec((folder / "main.py").read_text(), {"c": SimpleNamespace(execute=queries.append)})
    [sql] = queries
    return "area" in sql


def is_listed(folder):
    report = program.run("impact -c parcelas.area", "CREATE TABLE parcelas (id int, area int);", folder)
    return any(entry.file == f"{folder}/main.py" for entry in report.entries)


cases, wrong = list(itertools.product([*classes(), *wrappers(), *variables()], RUNS)), []
for number, ((code, library), run) in enumerate(cases):
    folder = Path(f"app{number}")
    folder.mkdir()
    (folder / "main.py").write_text(PRELUDE + re.sub(r"RUN\[(.*?)\]", run, code))
    (folder / "lib.py").write_text(library)
    if is_listed(folder) != selects_area(folder):
        wrong.append(code)

assert not wrong, f"the list is wrong for {len(wrong)} of {len(cases)} packages, such as:\n{wrong[0]}"

# Whatever state a module is in, another of the same name isn't taken for it.
STATES = {
    "good": lambda path: path.write_text("Q = 'select area from parcelas'"),
    "python2": lambda path: path.write_text("print Q"),
    "latin1": lambda path: path.write_bytes(b"Q = '\xf1'"),
    "broken_link": lambda path: path.symlink_to("gone.py"),
    "second_link": lambda path: path.symlink_to("a.py"),
    "pipe": os.mkfifo,
}
for state, call in itertools.product(STATES, ["c.execute", "enviar"]):
    folder = Path(f"{state}_{call}")
    (folder / "otro").mkdir(parents=True)
    (folder / "otro/lib.py").write_text("Q = 'select id from parcelas'")
    (folder / "a.py").write_text("Q = 'select area from parcelas'")
    (folder / "main.py").write_text(f"from lib import Q\n{call}(Q)")
    STATES[state](folder / "lib.py")
    assert is_listed(folder), folder
