#!/usr/bin/env python3
"""Compares the unknown calls that are listed with those that get SQL when an application is run.

It makes up functions that share some constants, build texts and hand them to known and unknown
calls. Then it runs each along every path, where any call may fail, and notes what each call was given.
"""
import random
import re
import sys
from contextlib import suppress
from textwrap import indent

from paths import explore
from program import UNTRACED, run_on_code

FUNCTIONS = 3000
CONSTANTS = "LEER = 'select area from parcelas'\nMEDIR = 'UPDATE parcelas SET area = 1'\n"

# Each # becomes a number of its own, so two statements never build the same text by chance.
TEXTS = ["LEER", "MEDIR", "'select area# ' + 'from parcelas'", "f'SELECT area# FROM {t}'", "'aviso#'", "t"]
EXTENDED = [
    "q + ' a#'",
    "q + ' a#' + t",
    "f'{q} a# {n:d}'",
    "'%s a# %d' % (q, n)",
    "'{} a# {b}'.format(q, b=t)",
    "' '.join([q, 'a#', *t])",
    "(q + ' a# @').replace('@', t).strip()",
]
CHANGES = ["q = TEXT", "q = EXTENDED", "q += ' a#'", "q += t + ' a#'"]
CALLS = [
    "execute(q)",
    "execute(TEXT)",
    "enviar(t, q)",
    "enviar(t, TEXT, q)",
    "enviar(consulta=EXTENDED)",
    "anotar(q)\nexecute(q)",
]
COMPOUND = [
    "if choose(2):\nBLOCK",
    "if choose(2):\nBLOCKelse:\nBLOCK",
    "match choose(2):\n  case 1:\nBLOCK",
    "for _ in range(choose(3)):\nBLOCK",
    "for _ in range(choose(3)):\nBLOCK    if choose(2): break\nBLOCK",
    "try:\nBLOCK    choose(1)\nBLOCKexcept caught():\nBLOCK",
    "with suppress(caught()):\nBLOCKBLOCK",
]

rng = random.Random(1)


def block(depth):
    return "".join(statement(depth) for _ in range(rng.randint(1, 2)))


def statement(depth):
    kinds = COMPOUND if depth < 2 and rng.random() < 0.25 else rng.choice([CHANGES, CALLS])
    return filled(rng.choice(kinds), depth)


def filled(code, depth):
    code = code.replace("EXTENDED", rng.choice(EXTENDED)).replace("TEXT", rng.choice(TEXTS))
    code = code.replace("#", str(rng.getrandbits(32)))
    while "BLOCK" in code:
        code = code.replace("BLOCK", indent(block(depth + 1), "    "), 1)
    return code + "\n"


def observe(application, name):
    """Returns the texts that `execute` got over all paths, and each line and SQL of another call."""
    executed, handed = set(), set()

    def run_function(choose):
        def choose_or_fail(count):
            if (choice := choose(count + 1)) == count:
                raise OSError
            return choice

        def execute(text):
            executed.add(text)
            choose_or_fail(1)

        def enviar(*positional, **named):
            texts = [*positional, *named.values()]
            line = sys._getframe(1).f_lineno
            handed.update((line, text) for text in texts if text.upper().startswith(("SELECT", "UPDATE")))
            choose_or_fail(1)

        def caught():
            """A handler or a context manager may let a failure pass."""
            return OSError if choose_or_fail(2) else ()

        application.update(choose=choose_or_fail, execute=execute, enviar=enviar, anotar=enviar, caught=caught)
        with suppress(OSError):
            application[name]("t", 1)

    explore(run_function)
    return executed, handed


code, functions = CONSTANTS.splitlines(), {}
for number in range(FUNCTIONS):
    body = indent(filled("q = TEXT", 0) + block(0) + block(0), "    ").splitlines()
    functions[f"f{number}"] = dict(enumerate(body, start=len(code) + 2))
    code += [f"def f{number}(t, n):", *body]

exec("\n".join(code), application := {"suppress": suppress})

report = run_on_code("impact -c parcelas.area", "CREATE TABLE parcelas (area int);", "\n".join(code))
all_listed = [entry.line for entry in report.entries if entry.remark == UNTRACED]
for name, lines in functions.items():
    executed, handed = observe(application, name)
    expected = sorted({line for line, sql in handed if sql not in executed})
    listed = [line for line in all_listed if line in lines and re.search("enviar|anotar", lines[line])]
    body = "".join(f"{line} {text}\n" for line, text in lines.items())
    assert listed == expected, f"{name}:\n{body}when run: {expected}\nlisted: {listed}"
