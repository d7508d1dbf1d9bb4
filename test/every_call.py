#!/usr/bin/env python3
"""Checks that `calls_near_sql` only saves time, by comparing with a search that looks at every call."""
import random
from collections import Counter
from unittest.mock import patch

import drawn
from reconstruct import unknown_calls
from reconstruct.expressions import is_unfollowed_call
from reconstruct.findings import UNTRACED

APPLICATIONS = 2000


def every_call(evaluator):
    return {node: scope for scope in evaluator.application.scopes for node in scope.nodes if is_unfollowed_call(node)}


def untraced(files):
    return Counter(call.site for call in drawn.find_calls(files) if call.unchecked == UNTRACED)


rng, total = random.Random(1), 0
for _ in range(APPLICATIONS):
    files = drawn.application(rng)
    listed = untraced(files)
    with patch.object(unknown_calls, "calls_near_sql", every_call):
        expected = untraced(files)
    assert listed == expected, f"{drawn.listing(files)}missed: {expected - listed}\nextra: {listed - expected}"
    total += listed.total()

assert total > APPLICATIONS / 2, "too little SQL was drawn to show anything"
