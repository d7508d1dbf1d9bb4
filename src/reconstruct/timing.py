"""Works out which of a variable's values a nested scope may see, from when its code can run."""
import ast

from .flow import START
from .scopes import LOOPS, end_of, place_of
from .values import Unknown

# These run where they're written. A function, a lambda or a generator may run at any time after that.
RUN_AT_ONCE = (ast.ClassDef, ast.ListComp, ast.SetComp, ast.DictComp)


def values_seen(inner, flow, name):
    """`flow` follows the variable in its own scope, which is around the scope `inner`."""
    held = flow.held[name]
    if len(held) <= 1:
        return list(held)

    scopes = [inner]
    while scopes[-1].parent is not flow.scope:
        scopes.append(scopes[-1].parent)
    statement = flow.scope.statement_of(scopes[-1].node)
    seen = {state[name] for state in flow.paths_to(statement)}
    if not seen:  # A query in code that can't be reached is still reported.
        return list(held)

    # Where the flow lost track of the variable, an Unknown stands for values that may still be there.
    if any(isinstance(value, Unknown) for value in seen):
        start, end = stretch_before(flow.scope, name, statement)
        if any(start <= place <= end for place in flow.lost[name]):
            seen.update(values_given(held, start, end))

    if not all(isinstance(scope.node, RUN_AT_ONCE) for scope in scopes):
        for start, end in stretches_after(flow.scope, statement):
            seen.update(values_given(held, start, end))

    # This leaves out the Unknown that a variable starts with if it isn't a parameter.
    return [value for value in held if value in seen]


def values_given(held, start, end):
    return (value for value, places in held.items() if any(start <= place <= end for place in places))


def stretch_before(scope, name, statement):
    """The code that may have given the variable its value, from the last assignment that's sure to have run."""
    here = place_of(statement)
    start = max((start for start, end in scope.assigned_stretches[name] if start < here < end), default=START)
    loops = [loop for loop in scope.around(statement, LOOPS) if place_of(loop) > start]
    return start, end_of(loops[-1]) if loops else here


def stretches_after(scope, statement):
    """The code that may run once the statement has begun."""
    first = scope.outermost_loop(statement) or statement
    start = place_of(first)
    for condition in scope.around(first.parent, ast.If):
        if place_of(first) < (end := end_of(condition.body[-1])):  # Its `else` can't follow.
            yield start, end
            start = end_of(condition)
    yield start, end_of(scope.body[-1])
