"""Evaluates the expressions that build queries and their arguments. Any other is Unknown."""
import ast
import itertools
import math

from .values import MAX_ALTERNATIVES, Constant, Items, Mapping, Unknown, distinct


class NotKnown(Exception):
    """An operation needed more than is known about the value in args[0]."""


def evaluate(node):
    """Returns every value that the expression may have."""

    def combine(operation, *operands):
        return apply(node, operation, [evaluate(operand) for operand in operands])

    match node:
        case ast.Constant(value):
            return [Constant(value)]
        case ast.IfExp(_, first, second):
            return distinct(evaluate(first) + evaluate(second))
        case ast.Tuple(elements) | ast.List(elements):
            operands = [each.value if isinstance(each, ast.Starred) else each for each in elements]
            return combine(lambda *values: build_items(node, values), *operands)
        case ast.Dict(keys, values):
            operands = [key or ast.Constant(SPREAD) for key in keys] + values
            return combine(lambda *parts: build_mapping(parts[: len(keys)], parts[len(keys) :]), *operands)
    return [Unknown(node)]


def apply(node, operation, alternatives):
    """Runs the operation on each combination of its operands' values."""
    if math.prod(map(len, alternatives)) > MAX_ALTERNATIVES:
        return [Unknown(node)]

    results = []
    for operands in itertools.product(*alternatives):
        try:
            results.append(operation(*operands))
        except NotKnown as error:
            [value] = error.args
            results.append(value if isinstance(value, Unknown) else Unknown(node))
    return distinct(results)


def need(kind, value):
    if not isinstance(value, kind):
        raise NotKnown(value)
    return value


def build_items(node, values):
    items = []
    for element, value in zip(node.elts, values):
        items += need(Items, value).items if isinstance(element, ast.Starred) else [value]
    return Items(tuple(items), is_list=isinstance(node, ast.List))


SPREAD = object()  # stands for the key that `**other` doesn't have


def build_mapping(keys, values):
    pairs = {}
    for key, value in zip(keys, values):
        if need(Constant, key).value is SPREAD:
            pairs.update(need(Mapping, value).pairs)
        elif isinstance(key.value, str):
            pairs[key.value] = value
        else:
            raise NotKnown(key)
    return Mapping(tuple(pairs.items()))
