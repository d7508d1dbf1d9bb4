"""Evaluates the expressions that build queries and their arguments. Any other is Unknown."""
import ast
import itertools
import math
import operator
import textwrap

from .bindings import RECEIVERS, ClassObject, FunctionObject, Imported, mutation
from .drivers import last_name, looks_like_sql
from .values import (
    MAX_ALTERNATIVES, MAX_SIZE, Constant, Function, Items, Mapping, Partial, Sketch, Unknown, distinct, parts_of,
    size_of,
)

# Only these are ever called, and only on constants. `text` is SQLAlchemy's wrapper for a string.
TRIMMING_METHODS = {"lstrip", "rstrip", "strip"}
STRING_METHODS = {*TRIMMING_METHODS, "format", "join", "lower", "replace", "upper"}
STRING_FUNCTIONS = {"dedent": textwrap.dedent, "str": str, "text": str}
CONVERSIONS = {-1: lambda value: value, ord("s"): str, ord("r"): repr, ord("a"): ascii}

# What these built-ins make of the items of a tuple or a list.
SEQUENCE_FUNCTIONS = {
    "len": lambda items: Constant(len(items)),
    "list": lambda items: Items(items, is_list=True),
    "tuple": lambda items: Items(items, is_list=False),
}

# What evaluating raises if an expression is too deep, or its value too large.
TOO_COMPLEX = (RecursionError, MemoryError, OverflowError)


class NotKnown(Exception):
    """An operation needed more than is known about the value in args[0]."""


def evaluate(node, look_up, apply, sketch=None):
    """Returns every value that the expression may have. `look_up` does the same for a reference.

    `apply` is the one below, or the one in `starts` or `gaps`. `sketch` may know more of what would be Unknown.
    """

    def combine(operation, *operands):
        return apply(node, operation, [evaluate(operand, look_up, apply, sketch) for operand in operands])

    def compute(function, *operands):
        return combine(lambda *values: computed(function, *values), *operands)

    match node:
        case ast.Constant(value):
            return [Constant(value, frozenset([node] if looks_like_sql(value) else []))]
        case ast.UnaryOp(ast.USub(), ast.Constant(int(number))):
            return [Constant(-number)]
        case ast.IfExp(_, first, second):
            return distinct(evaluate(first, look_up, apply, sketch) + evaluate(second, look_up, apply, sketch))
        case ast.Name() | ast.Attribute() | Imported() | ClassObject() | FunctionObject():
            return look_up(node)
        case ast.Subscript(container, key) if not isinstance(key, ast.Slice):
            containers = evaluate(container, look_up, apply, sketch)
            pairs = itertools.product(containers, evaluate(key, look_up, apply, sketch))
            return distinct(item for pair in pairs for item in items_at(*pair) or [Unknown(container)])
        case ast.Tuple(elements) | ast.List(elements):
            operands = [each.value if isinstance(each, ast.Starred) else each for each in elements]
            return combine(lambda *values: build_items(node, values), *operands)
        case ast.Dict(keys, values):
            operands = [key or ast.Constant(SPREAD) for key in keys] + values
            return combine(lambda *parts: build_mapping(parts[: len(keys)], parts[len(keys) :]), *operands)
        case ast.BinOp(left, ast.Add(), right):
            return combine(add, left, right)
        case ast.BinOp(left, ast.Mult(), right):
            return combine(repeat, left, right)
        case ast.BinOp(left, ast.Mod(), right):
            return compute(operator.mod, left, right)
        case ast.JoinedStr(parts):
            return compute(lambda *texts: "".join(texts), *parts)
        case ast.FormattedValue(value, conversion, spec):
            convert = CONVERSIONS[conversion]
            return compute(lambda shown, how: format(convert(shown), how), value, spec or ast.Constant(""))
        case ast.Call(function, args, keywords) if name := builder_name(node):
            if name in STRING_METHODS:
                method, operands = getattr(str, name), (function.value, ast.Tuple(args), keywords_as_dict(keywords))
                return compute(lambda text, rest, named: method(text, *rest, **named), *operands)
            if name in STRING_FUNCTIONS:
                # If the application has its own function of that name, it may do anything to the text.
                is_own = last_name(getattr(function, "value", None)) in RECEIVERS or Function() in look_up(function)
                return compute(STRING_FUNCTIONS[name], *args) + ([Unknown(node)] if is_own else [])
            return combine(lambda value: SEQUENCE_FUNCTIONS[name](need(Items, value).items), *args)
    return sketch(node, combine) if sketch else [Unknown(node)]


def keywords_as_dict(keywords):
    return ast.Dict([each.arg and ast.Constant(each.arg) for each in keywords], [each.value for each in keywords])


def builder_name(call):
    """If this is one of the calls that build a query or its arguments, returns the name that it calls."""
    name, is_dotted = last_name(call.func), isinstance(call.func, ast.Attribute)
    if name in STRING_METHODS:
        return name if is_dotted else None
    is_function = name in STRING_FUNCTIONS or name in SEQUENCE_FUNCTIONS and not is_dotted
    return name if is_function and len(call.args) == 1 and not call.keywords else None


def is_unfollowed_call(node):
    """Whether this is a call, other than a builder or a statement that adds to a list."""
    if not isinstance(node, ast.Call) or builder_name(node):
        return False
    return not (isinstance(node.parent, ast.Expr) and mutation(node.parent))


def wrapped_text(node):
    """If the node is a call that only trims or wraps a text, and so leaves its SQL alone, returns the text's node."""
    match node:
        case ast.Call(ast.Attribute(text, method), []) if method in TRIMMING_METHODS:
            return text
        case ast.Call(_, [text]) if builder_name(node) in STRING_FUNCTIONS:
            return text
    return None


def apply(node, operation, alternatives):
    """Runs the operation on each combination of its operands' values."""
    if math.prod(map(len, alternatives)) > MAX_ALTERNATIVES:
        return [Unknown(node)]

    results = []
    for operands in itertools.product(*alternatives):
        try:
            results.append(operation(*operands))
        except NotKnown as error:
            [value] = error.args
            results.append(value if isinstance(value, Unknown) else Unknown(node))
    return distinct(value if size_of(value) <= MAX_SIZE else Unknown(node) for value in results)


def need(kind, value):
    if not isinstance(value, kind):
        raise NotKnown(value)
    return value


def computed(function, *values):
    """Calls one of Python's own functions on values that are fully known."""
    operands = [concrete(value) for value in values]
    try:
        return Constant(function(*operands), origins_of(values))
    except (ArithmeticError, AttributeError, LookupError, TypeError, ValueError):
        raise NotKnown(None) from None


def origins_of(values):
    each = (value.origins if hasattr(value, "origins") else origins_of(parts_of(value)) for value in values)
    return frozenset().union(*each)


def concrete(value):
    match value:
        case Items(items, is_list):
            return (list if is_list else tuple)(concrete(item) for item in items)
        case Mapping(pairs):
            return {key: concrete(item) for key, item in pairs}
    return need(Constant, value).value


def add(left, right):
    if isinstance(left, Items):
        return Items(left.items + need(Items, right).items, left.is_list).grown_from(left)
    return computed(operator.add, need(Constant, left), need(Constant, right))


def repeat(left, right):
    count = need(int, need(Constant, right).value)
    if size_of(left) * abs(count) > MAX_SIZE:
        raise NotKnown(left)
    if isinstance(left, Items):
        return Items(left.items * count, left.is_list)
    return computed(operator.mul, need(Constant, left), right)


def items_at(container, key):
    """Returns what `container[key]` may be, or nothing if that isn't known."""
    match container, key:
        case Unknown(), _:
            return [container]
        case Sketch(source), _:
            return [Unknown(source)]
        case Items(items), Unknown() | Partial() | Sketch():
            return items
        case Items(items), Constant(int(index)) if -len(items) <= index < len(items):
            return [items[index]]
        case Mapping(pairs), Unknown() | Partial() | Sketch():
            return [item for _, item in pairs]
        case Mapping(pairs), Constant(wanted):
            return [item for name, item in pairs if name == wanted]
    return []


def build_items(node, values):
    items = []
    for element, value in zip(node.elts, values):
        items += need(Items, value).items if isinstance(element, ast.Starred) else [value]
    result = Items(tuple(items), is_list=isinstance(node, ast.List))
    return result.grown_from(values[0]) if values and isinstance(node.elts[0], ast.Starred) else result


SPREAD = object()  # stands for the key that `**other` doesn't have


def build_mapping(keys, values):
    pairs = {}
    for key, value in zip(keys, values):
        if need(Constant, key).value is SPREAD:
            pairs.update(need(Mapping, value).pairs)
        elif isinstance(key.value, str):
            pairs[key.value] = value
        else:
            raise NotKnown(key)
    result = Mapping(tuple(pairs.items()))
    return result.grown_from(values[0]) if values and keys[0].value is SPREAD else result
