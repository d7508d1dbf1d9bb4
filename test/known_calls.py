#!/usr/bin/env python3
"""Checks that looking for unknown calls never changes what's reported for a known call."""
import random
from collections import Counter
from unittest.mock import patch

import drawn
from reconstruct import keeping_starts, search, starts
from reconstruct.drivers import OPAQUE_CALLS
from reconstruct.findings import UNTRACED
from reconstruct.known_calls import KnownCalls

APPLICATIONS = 2000


def known_calls(files):
    calls = [call for call in drawn.find_calls(files) if call.unchecked != UNTRACED]
    assert all(call.variants or call.unchecked for call in calls), f"a call has no SQL:\n{drawn.listing(files)}"
    return Counter(map(repr, calls))


def without_search(files):
    """The search's way of evaluating is taken away too, so known calls can't come to depend on it."""
    with (
        patch.object(search, "unknown_calls_with_sql", return_value=([], set())) as stand_in,
        patch.object(starts, "apply", None),
        patch.object(keeping_starts.StartFlow, "__init__", None),
    ):
        calls = known_calls(files)
    stand_in.assert_called_once()
    return calls


def after_search(files):
    """The search normally comes last, which would hide anything that it leaves in a cache."""
    all_except = KnownCalls.all_except

    def search_first(calls, left_out):
        search.unknown_calls_with_sql(calls.evaluator.application, {*calls.argument_positions, *OPAQUE_CALLS}, left_out)
        return all_except(calls, left_out)

    with patch.object(KnownCalls, "all_except", search_first):
        return known_calls(files)


rng, total = random.Random(2), 0
for _ in range(APPLICATIONS):
    files = drawn.application(rng)
    expected = without_search(files)
    for calls in known_calls(files), after_search(files):
        assert calls == expected, f"{drawn.listing(files)}lost: {expected - calls}\ngained: {calls - expected}"
    total += expected.total()

assert total > APPLICATIONS, "too few known calls were drawn to show anything"
