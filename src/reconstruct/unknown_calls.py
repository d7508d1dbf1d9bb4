"""Finds the calls that we don't know, and that are given something that looks like SQL."""
import ast
from functools import cache, partial

from .candidates import calls_near_sql
from .drivers import last_name, looks_like_sql, sql_of
from .expressions import TOO_COMPLEX, is_unfollowed_call, origins_of
from .keeping_starts import StartEvaluator
from .values import Constant, Partial, parts_of, start_of


def unknown_calls_with_sql(application, known_names, filled_calls):
    """Yields each such call's scope and node, and the literals that its SQL was made from.

    `filled_calls` are the known calls that have gaps, all of them values. If a call is only given
    SQL that one of those runs, it isn't listed, and its literals are yielded with None for the node.
    """
    evaluator = StartEvaluator(application)
    reported_in = cache(partial(already_reported, evaluator, known_names, filled_calls))
    for call, scope in calls_near_sql(evaluator).items():
        if last_name(call.func) not in known_names and (sql := sql_given(evaluator, scope, call)):
            reported_sql, filled_sql, reported_nodes = reported_in(scope.definition)
            if call not in reported_nodes and any(identity(value) not in reported_sql for value in sql):
                yield scope, call, origins_of(sql)
            elif filled_sql:
                yield scope, None, origins_of([value for value in sql if identity(value) in filled_sql])


def already_reported(evaluator, known_names, filled_calls, function):
    """Returns the SQL that a function gives to known calls and to filled ones, and the code inside the others' SQL."""
    sql, filled_sql, nodes = set(), set(), set()
    for call, scope in function.scopes_by_node.items():
        if isinstance(call, ast.Call) and last_name(call.func) in known_names and sql_of(call) is not call:
            given = set(map(identity, sql_in(evaluator, scope, call, sql_of(call))))
            sql |= given
            if call in filled_calls:
                filled_sql |= given
            else:
                nodes.update(ast.walk(sql_of(call)))
    return sql, filled_sql, nodes


def sql_given(evaluator, scope, call):
    return [value for each in call.args + call.keywords for value in sql_in(evaluator, scope, call, each)]


def sql_in(evaluator, scope, call, argument):
    """Returns the values that look like SQL, of all that one argument may pass."""
    node = argument.value if isinstance(argument, (ast.Starred, ast.keyword)) else argument
    try:
        with evaluator.forgetting_cycles():
            values = [value for [values] in evaluator.evaluate_together(scope, call, [node]) for value in values]
    except TOO_COMPLEX:
        # It may be SQL, made from any of the literals in it.
        return [Partial("", frozenset(ast.walk(node)), frozenset([node]))]

    match argument:
        case ast.Starred() | ast.keyword(arg=None):
            values = [part for whole in values for part in parts_of(whole)]
    return [value for value in values if looks_like_sql(start_of(value))]


def identity(sql):
    """Two values are the same SQL if this is equal, whichever literals they were made from."""
    match sql:
        case Constant(text):
            return text
        case Partial(start, _, (scope, node), ingredients):
            return start, ingredients, expression_identity(scope, node)
    return sql


def expression_identity(scope, node):
    """Expressions that are written alike give one text, unless they call something or a variable has changed."""
    parts = list(ast.walk(node))
    if any(map(is_unfollowed_call, parts)):
        return node
    try:
        written = ast.dump(node)
    except (RecursionError, ValueError):  # It's too deep, or has too long a number.
        return node
    variables = [(scope.owner_of(part.id), part) for part in parts if isinstance(part, ast.Name)]
    return written, *((owner, owner.last_change(name.id, name)) for owner, name in variables if owner)
