"""Finds the gaps that hide the application's own SQL, as `"' OR area = '".join(xs)` does.

Written text that joins a gap, or that a loop adds to it, is taken for SQL if it has both a single quote and a letter.
"""
import ast
import re
from collections import defaultdict
from functools import cache

from .drivers import last_name
from .expressions import is_unfollowed_call
from .scopes import COMPREHENSIONS, LOOPS
from .values import Constant, Gapped, Items, has_own_sql

LETTER = re.compile(r"[^\W\d_]")

# These built-ins hand on the items that they're given.
REARRANGING = {"filter", "map", "reversed", "set", "sorted"}


def adds_sql(values):
    """Whether a text gets SQL from these values, if they're added to it some unknown number of times."""
    texts = [text for value in values for text in written_texts(value)]
    return any("'" in text for text in texts) and any(map(LETTER.search, texts)) or any(map(has_own_sql, values))


def written_texts(value):
    match value:
        case Constant(str(text)):
            return [text]
        case Gapped(parts=parts):
            return parts[::2]
        case Items(items):
            return [text for item in items for text in written_texts(item)]
    return []


def is_in_result(node, operands):
    """Whether an operation that can't be worked out has SQL in its result."""
    return is_join(node) and adds_sql(operands[:1]) or any(map(has_own_sql, operands))


def is_join(node):
    return isinstance(node, ast.Call) and last_name(node.func) == "join"


class Unfollowed:
    """Some statements, such as a loop, in which a flow loses track of its variables."""

    def __init__(self, evaluator, scope, statements):
        """For `evaluator`, each pass of a loop starts with plain Unknowns, so any text around them was added."""
        self.evaluator, self.scope = evaluator, scope
        self.sources, self.is_given_sql = cache(self.sources), cache(self.is_given_sql)
        self.assignments = defaultdict(list)
        pending = [(statement, False) for statement in statements]
        for node, is_in_loop in pending:
            for name, value in scope.assignments.get(node) or scope.loop_assignments.get(node, []):
                self.assignments[name].append((node, value, is_in_loop))
            children = [child for child in ast.iter_child_nodes(node) if not isinstance(child, ast.expr)]
            pending += [(child, is_in_loop or isinstance(node, LOOPS)) for child in children]

    def may_leave_sql(self, name, state):
        """Whether the variable may hide SQL once any of them has run, starting from this state."""
        return any(has_own_sql(state[source]) or self.is_given_sql(source) for source in self.sources(name))

    def sources(self, name):
        """The variable, and those whose text may get into it here."""
        found, pending = set(), [name]
        for source in pending:
            if source in self.scope.variables and source not in found:
                found.add(source)
                nodes = [node for _, value, _ in self.assignments[source] for node in ingredients(value)]
                pending += [node.id for node in nodes if isinstance(node, ast.Name)]
        return found

    def is_given_sql(self, name):
        added, joined = [], []
        for statement, value, is_in_loop in self.assignments[name]:
            if is_in_loop:
                others = [term for term in terms(value) if getattr(term, "id", None) != name]
                added += self.values_at(statement, others)
            elif any(is_join(node) or isinstance(node, COMPREHENSIONS) for node in ingredients(value)):
                joined += self.values_at(statement, [value])
        return adds_sql(added) or any(map(has_own_sql, joined))

    def values_at(self, statement, nodes):
        paths = self.evaluator.evaluate_together(self.scope, statement, nodes)
        return [value for path in paths for values in path for value in values]


def ingredients(expression):
    """The nodes whose text may be in the expression's. An unknown function's arguments aren't among them."""
    nodes = [expression]
    for node in nodes:
        match node:
            case ast.Call(ast.Name(name), arguments) if name in REARRANGING:
                nodes += arguments
            case ast.Call(function) if is_unfollowed_call(node) or last_name(function) == "len":
                nodes.append(function)
            case ast.Subscript(container):
                nodes.append(container)
            case ast.IfExp(_, first, second):
                nodes += [first, second]
            case _:
                nodes += ast.iter_child_nodes(node)
    return nodes


def terms(node):
    """Splits a sum or a list, since nothing is kept of what's added to a list that isn't known."""
    match node:
        case ast.BinOp(left, ast.Add(), right):
            return terms(left) + terms(right)
        case ast.List(elements) | ast.Tuple(elements) | ast.BoolOp(_, elements):
            return [term for element in elements for term in terms(element)]
        case ast.Starred(items):
            return terms(items)
    return [node]
