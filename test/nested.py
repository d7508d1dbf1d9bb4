#!/usr/bin/env python3
"""Compares the texts that are found for a call in a nested scope with those that it can really run.

It makes up code that builds `q`, and runs it along every path. Once a function or a generator has
been defined, it's run again after each change.
"""
import random
import re
import sys
from collections import defaultdict
from contextlib import suppress
from itertools import count
from textwrap import indent

import drawn
from paths import explore

PROGRAMS = 3000

# Each # becomes a number of its own, so a text's last word tells which statement made it.
CHANGES = ["q = 'a#'; run()", "q += ' b#'; run()"]
RUN_AT_ONCE = [
    "[execute(q) for _ in 'a']",
    "{execute(q) for _ in 'a'}",
    "{1: [execute(q) for _ in 'a'] for _ in 'a'}",
    "class C: execute(q)",
]
RUN_LATER = [
    "def g(): execute(q)\nrun(g)",
    "def g(): [execute(q) for _ in 'a']\nrun(g)",
    "class C:\n  def g(self): execute(q)\nrun(C().g)",
    "run(lambda: execute(q))",
    "run(*[lambda: execute(q) for _ in 'a'])",
    "run((execute(q) for _ in count()).__next__)",
]
CONDITIONS = ["if choose(2):\nBLOCK", "if choose(2):\nBLOCKelse:\nBLOCK"]
OTHERS = [
    "for _ in range(choose(3)):\nBLOCK",
    "for _ in range(2):\nBLOCK    if choose(2): break\nBLOCKelse:\nBLOCK",
    "for q in ('a#', 'a#'):\n    run()\nBLOCK",
    "try:\nBLOCK    1 / choose(2)\nBLOCKexcept Exception:\nBLOCKfinally:\nBLOCK",
    "with suppress(Exception):\nBLOCK    1 / choose(2)\nBLOCK",
    "match choose(2):\n  case 1:\nBLOCK",
]
PLACES = ["if True:\n@", "def f():\n@f()\n"]
MAX_PATHS = 200

rng, numbers = random.Random(5), count()


def block(compounds, size, depth):
    code = ""
    for _ in range(size):
        kinds = compounds if depth < 2 and rng.random() < 0.25 else rng.choice([CHANGES, RUN_AT_ONCE + RUN_LATER])
        code += rng.choice(kinds).rstrip("\n") + "\n"
    return re.sub("BLOCK\n?", lambda _: indent(block(compounds, rng.randint(1, 3), depth + 1), "    "), code)


def really_run(code):
    """Returns the texts that each line ran, and whether every path was tried."""
    program, texts, defined = compile(code, "a.py", "exec"), defaultdict(set), []

    def run(*new):
        defined.extend(new)
        for function in defined:
            function()

    def execute(text):
        texts[sys._getframe(1).f_lineno].add(text)

    def run_program(choose):
        defined.clear()
        exec(program, dict(choose=choose, run=run, execute=execute, count=count, suppress=suppress))

    is_complete = explore(run_program, MAX_PATHS)
    return texts, is_complete


def last_words(texts):
    return {text.split()[-1] for text in texts}


for _ in range(PROGRAMS):
    is_followed_exactly = rng.random() < 0.5
    code = "q = 'a#'\n" + block(CONDITIONS if is_followed_exactly else CONDITIONS + OTHERS, 6, 0)
    code = re.sub("#", lambda _: str(next(numbers)), code)
    code = rng.choice([code, *(place.replace("@", indent(code, "    ")) for place in PLACES)])

    ran_by_line, is_complete = really_run(code)
    for call in drawn.find_calls({"a.py": code}):
        ran = ran_by_line.pop(call.site.line, set())
        found = {variant.sql.start for variant in call.variants if not variant.sql.gaps}
        has_gap = len(found) < len(call.variants)
        context = f"{code}line {call.site.line} ran {ran}, but has {found}"

        # Only a text that was added to may be hidden by a gap.
        assert all(has_gap and " " in text for text in ran - found), context
        if is_followed_exactly and is_complete:
            assert not has_gap and last_words(found) == last_words(ran), context
            assert found == ran or code.splitlines()[call.site.line - 1].strip() not in RUN_AT_ONCE, context
    assert not ran_by_line, code
