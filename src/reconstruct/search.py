"""Finds an application's known calls, and then three kinds of SQL that they leave over."""
import ast

from .drivers import ARGUMENT_POSITIONS, OPAQUE_CALLS, looks_like_sql
from .evaluator import Evaluator
from .findings import UNTRACED, Finding
from .helpers import Helpers
from .known_calls import KnownCalls
from .unknown_calls import unknown_calls_with_sql


def findings(application, helpers, are_values):
    """Yields them one at a time, since a call's rows can take much memory."""
    argument_positions = dict.fromkeys(helpers, 1) | ARGUMENT_POSITIONS
    known_names = {*argument_positions, *OPAQUE_CALLS}
    evaluator = Evaluator(application)
    repeating_calls = Helpers(evaluator, helpers, argument_positions).repeating_calls()

    # Known calls come first, since they decide what's left over.
    traced = set()  # the literals that have turned up in some call's SQL
    listed = set()  # the functions that are already unchecked
    filled_calls = set()  # the calls that have gaps, all of them values
    for call in KnownCalls(evaluator, argument_positions, are_values).all_except(repeating_calls):
        yield call.finding
        traced |= call.traced
        if not call.is_reconstructed:
            listed.add(function_of(call.finding.scope))
        elif call.has_gaps:
            filled_calls.add(call.finding.node)

    # An unknown call is listed whatever else its function has.
    unknown, traced_to_unknown = unknown_calls_with_sql(application, known_names, filled_calls | repeating_calls)
    yield from unknown

    # A function with an unchecked known call needn't be listed again for the pieces of its query.
    scopes = scopes_outside(listed, application.scopes)
    untraced = list(untraced_literals(scopes, traced | traced_to_unknown))
    yield from untraced

    # A function is only listed for passing a known call on if it's listed for none of the above.
    scopes = scopes_outside({function_of(finding.scope) for finding in unknown + untraced}, scopes)
    yield from calls_passed_on(scopes, known_names)


def function_of(scope):
    return scope.file, scope.function


def scopes_outside(functions, scopes):
    return [scope for scope in scopes if function_of(scope) not in functions]


def untraced_literals(scopes, traced):
    """SQL may reach the database by a way that we can't follow. A docstring can't."""
    for scope in scopes:
        for node in scope.nodes:
            if isinstance(node, ast.Constant) and looks_like_sql(node.value):
                if node not in traced and not isinstance(node.parent, ast.Expr):
                    yield Finding(scope, node, UNTRACED)


def calls_passed_on(scopes, known_names):
    """Finds each scope's first use such as `partial(cursor.execute, sql)`, after which we can't tell what's run."""
    for scope in scopes:
        for node in reversed(scope.nodes):
            if isinstance(node, ast.Attribute) and node.attr in known_names and isinstance(node.ctx, ast.Load):
                if not isinstance(node.parent, ast.Attribute) and getattr(node.parent, "func", None) is not node:
                    yield Finding(scope, node, f"can't be reconstructed: {node.attr} is passed on")
                    break
