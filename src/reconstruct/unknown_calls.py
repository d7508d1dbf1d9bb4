"""Finds the calls that we don't know, and that are given something that looks like SQL."""
import ast
from functools import cache, partial
from typing import NamedTuple

from .candidates import calls_near_sql
from .drivers import last_name, looks_like_sql, sql_of
from .expressions import TOO_COMPLEX, is_unfollowed_call, origins_of
from .findings import UNTRACED, Finding
from .keeping_starts import StartEvaluator
from .values import Constant, Partial, parts_of, start_of


class Reported(NamedTuple):
    """What a function's known calls account for."""
    sql: set  # the identity of each text that they're given
    excused_sql: set  # the same, for just the excused calls
    nodes: set  # the code inside the SQL of the others


def unknown_calls_with_sql(application, known_names, excused_calls):
    """Returns a Finding for each call that has to be listed, and the literals that were traced to unknown calls.

    `excused_calls` are the known calls that aren't listed as unchecked for their gaps: those whose gaps are
    all values, and the helpers' own calls that are left out. So an unknown call inside their SQL is listed.
    """
    evaluator = StartEvaluator(application)
    reported_in = cache(partial(already_reported, evaluator, known_names, excused_calls))
    findings, traced = [], set()
    for call, scope in calls_near_sql(evaluator).items():
        if last_name(call.func) not in known_names and (sql := sql_given(evaluator, scope, call)):
            reported = reported_in(scope.definition)
            if call not in reported.nodes and any(identity(value) not in reported.sql for value in sql):
                findings.append(Finding(scope, call, UNTRACED))
                traced |= origins_of(sql)
            elif reported.excused_sql:  # An excused call's SQL may be written out again, to be logged.
                traced |= origins_of([value for value in sql if identity(value) in reported.excused_sql])
    return findings, traced


def already_reported(evaluator, known_names, excused_calls, function):
    reported = Reported(set(), set(), set())
    for call, scope in function.scopes_by_node.items():
        if isinstance(call, ast.Call) and last_name(call.func) in known_names and sql_of(call) is not call:
            given = set(map(identity, sql_in(evaluator, scope, call, sql_of(call))))
            reported.sql.update(given)
            if call in excused_calls:
                reported.excused_sql.update(given)
            else:
                reported.nodes.update(ast.walk(sql_of(call)))
    return reported


def sql_given(evaluator, scope, call):
    return [value for each in call.args + call.keywords for value in sql_in(evaluator, scope, call, each)]


def sql_in(evaluator, scope, call, argument):
    """Returns the values that look like SQL, of all that one argument may pass."""
    node = argument.value if isinstance(argument, (ast.Starred, ast.keyword)) else argument
    try:
        with evaluator.forgetting_cycles():
            values = [value for [values] in evaluator.evaluate_together(scope, call, [node]) for value in values]
    except TOO_COMPLEX:
        # It may be SQL, made from any of the literals in it.
        return [Partial("", frozenset(ast.walk(node)), frozenset([node]))]

    match argument:
        case ast.Starred() | ast.keyword(arg=None):
            values = [part for whole in values for part in parts_of(whole)]
    return [value for value in values if looks_like_sql(start_of(value))]


def identity(sql):
    """Two values are the same SQL if this is equal, whichever literals they were made from."""
    match sql:
        case Constant(text):
            return text
        case Partial(start, _, (scope, node), ingredients):
            return start, ingredients, expression_identity(scope, node)
    return sql


def expression_identity(scope, node):
    """Expressions that are written alike give one text, unless they call something or a variable has changed."""
    parts = list(ast.walk(node))
    if any(map(is_unfollowed_call, parts)):
        return node
    try:
        written = ast.dump(node)
    except (RecursionError, ValueError):  # It's too deep, or has too long a number.
        return node
    variables = [(scope.owner_of(part.id), part) for part in parts if isinstance(part, ast.Name)]
    return written, *((owner, owner.last_change(name.id, name)) for owner, name in variables if owner)
