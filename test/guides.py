#!/usr/bin/env python3
"""Checks that a guide only saves time, whichever variables are left to it."""
import ast
import random
from unittest.mock import patch

import drawn
from reconstruct import evaluator, flow

APPLICATIONS = 600

# One long scope, with more of what ties variables together or cuts a path short.
SCRIPT_GRAMMAR = {
    "NAME": ["a", "b", "q", "q", "r"],
    "ATOM": ["TEXT", "TEXT", "TEXT", "NAME", "x", "f()", "''", '"o\'"', "[]", "1", "True"],
    "CALL": ["c.execute(NAME, NAME)", "c.execute(f'{NAME} {NAME}')", "c.executemany(NAME, [NAME for _ in NAME])"],
    "SIMPLE": [
        *["NAME = ATOM", "NAME = EXPR", "NAME += TEXT", "CALL"] * 5,
        *["a, q = ATOM, ATOM", "NAME.append(ATOM)", "NAME = ATOM; CALL", "del NAME", "from z import *"],
        *["return", "break", "pass"],
    ],
    "COMPOUND": [
        *drawn.GRAMMAR["COMPOUND"],
        "if not NAME:\nBLOCKelif NAME:\nBLOCK",
        "while CALL:\nBLOCKelse:\nBLOCK",
        "try:\nBLOCKexcept E as NAME:\nBLOCKelse:\nBLOCKfinally:\nBLOCK",
    ],
}

rng = random.Random(3)


def some_names(scope, names):
    return scope.dependencies(ast.Name(name) for name in sorted(names) if rng.random() < 0.5 or not scope.body)


def compare(files):
    with patch.object(evaluator, "shared_names", lambda scope, names: names):
        expected = drawn.find_calls(files)
    with patch.object(evaluator, "shared_names", some_names):
        calls = drawn.find_calls(files)
    assert calls == expected, f"{drawn.listing(files)}{[pair for pair in zip(calls, expected) if pair[0] != pair[1]]}"


for _ in range(APPLICATIONS):
    compare(drawn.application(rng))

    max_states = rng.choice([2, 30])  # A low limit shows that both give up at the same point.
    with patch.dict(drawn.GRAMMAR, SCRIPT_GRAMMAR), patch.object(flow.Flow.merged, "__defaults__", (max_states,)):
        compare({"a.py": drawn.statements(rng, 20, 0)})
