"""Finds the calls that we don't know, and that are given something that looks like SQL."""
import ast
from collections import defaultdict

from .candidates import calls_near_sql
from .drivers import last_name, looks_like_sql, sql_of
from .expressions import TOO_COMPLEX, is_unfollowed_call
from .values import Constant, Partial, parts_of, start_of


def unknown_calls_with_sql(application, known_names):
    """Yields each such call's scope and node, and the literals that its SQL was made from."""
    application = application.keeping_starts()
    candidates = calls_near_sql(application)
    known, unknown = defaultdict(list), defaultdict(list)
    for scope in application.scopes:
        for node in reversed(scope.nodes):
            if isinstance(node, ast.Call):
                if last_name(node.func) in known_names:
                    known[scope.definition].append((scope, node))
                elif node in candidates:
                    unknown[scope.definition].append((scope, node))

    for function, calls in unknown.items():
        found = [(scope, call, sql) for scope, call in calls if (sql := sql_given(application, scope, call))]
        if found:
            reported_sql, reported_nodes = already_reported(application, known[function])
            for scope, call, sql in found:
                if call not in reported_nodes and any(identity(value) not in reported_sql for value in sql):
                    yield scope, call, frozenset().union(*(value.origins for value in sql))


def already_reported(application, known_calls):
    """Returns the SQL that the known calls are given, and the code that's inside their SQL arguments."""
    sql, nodes = set(), set()
    for scope, call in known_calls:
        if (argument := sql_of(call)) is not call:
            sql.update(map(identity, sql_in(application, scope, call, argument)))
            nodes.update(ast.walk(argument))
    return sql, nodes


def sql_given(application, scope, call):
    return [value for each in call.args + call.keywords for value in sql_in(application, scope, call, each)]


def sql_in(application, scope, call, argument):
    """Returns the values that look like SQL, of all that one argument may pass."""
    match argument:
        case ast.Starred(node) | ast.keyword(None, node):
            values = [part for whole in values_of(application, scope, call, node) for part in parts_of(whole)]
        case ast.keyword(_, node) | node:
            values = values_of(application, scope, call, node)
    return [value for value in values if looks_like_sql(start_of(value))]


def values_of(application, scope, call, node):
    try:
        return [value for [values] in application.evaluate_together(scope, call, [node]) for value in values]
    except TOO_COMPLEX:
        return []


def identity(sql):
    """Two values are the same SQL if this is equal, whichever literals they were made from."""
    match sql:
        case Constant(text):
            return text
        case Partial(start, _, (scope, node), ingredients):
            return start, ingredients, expression_identity(scope, node)
    return sql


def expression_identity(scope, node):
    """Expressions that are written alike give one text, unless they call something or a variable has changed."""
    parts = list(ast.walk(node))
    if any(map(is_unfollowed_call, parts)):
        return node
    variables = [(scope.owner_of(part.id), part) for part in parts if isinstance(part, ast.Name)]
    return ast.dump(node), *((owner, owner.last_change(name.id, name)) for owner, name in variables if owner)
