"""Works out how a text starts, where `expressions` can't work out all of it.

`gaps` takes the same operations apart, but has to be exact, since its texts are checked as SQL. A start
only has to show whether a text looks like SQL, and giving up would lose an unknown call. So this guesses
where `gaps` refuses, and reads a template even if it breaks off where the known start does.
"""
import ast
import itertools
import math
import re
from contextlib import suppress

from .drivers import looks_like_sql
from .expressions import TRIMMING_METHODS, NotKnown, items_at, origins_of, wrapped_text
from .values import (
    MAX_ALTERNATIVES, MAX_SIZE, Constant, Items, Partial, Unknown, distinct, parts_of, separated, size_of, start_of,
)

# These only find where a field is and what it names. They don't read its format, or refuse a wrong one.
LOOSE_PERCENT_FIELD = re.compile(r"%(?P<escaped>%)|%(?:\((?P<name>.*?)\))?[^a-zA-Z]*.")
LOOSE_BRACE_FIELD = re.compile(r"(?P<escaped>[{}])(?P=escaped)|\{(?P<name>[^!:{}]*+)[^{}]*\}")

# Any call's argument may be a buffer such as `"x" * 1024 * 1024 * 1024`, of which the start is enough.
LONG_REPETITION = 1000


def apply(scope, node, operation, alternatives):
    """Does what `expressions.apply` does, but keeps what's known of a result that it would give up on."""
    if math.prod(map(len, alternatives)) > MAX_ALTERNATIVES:
        alternatives = [[standing_for(values)] for values in alternatives]

    results = []
    for operands in itertools.product(*alternatives):
        try:
            if is_long_repetition(node, operands):
                raise NotKnown(None)
            results.append(operation(*operands))
        except NotKnown:
            results.append(known_part(scope, node, operands))
        if size_of(results[-1]) > MAX_SIZE:
            raise OverflowError
    return distinct(results)


def standing_for(values):
    """Returns one value in place of too many. It starts with SQL if any of them does."""
    best = max(values, key=lambda value: (looks_like_sql(start_of(value)), not isinstance(value, Unknown)))
    if len(values) == 1 or not start_of(best):
        return best
    return Partial(start_of(best), origins_of(values), frozenset(values))


def is_long_repetition(node, operands):
    match node, operands:
        case ast.BinOp(op=ast.Mult()), (Constant(str(unit) | bytes(unit)) | Items(unit), Constant(int(count))):
            return len(unit) * count > LONG_REPETITION
    return False


def known_part(scope, node, operands):
    match node, operands:
        case ast.Tuple(elements) | ast.List(elements), _:
            pairs = zip(operands, [isinstance(each, ast.Starred) for each in elements])
            return chained([value if is_spread else Items((value,), is_list=False) for value, is_spread in pairs])
        case ast.BinOp(op=ast.Add()), (Items(), _) | (_, Items()):
            return chained(operands)
        case _, (Partial() as text, *_) if leaves_sql_alone(node):
            return text

    start, ingredients = "", ingredients_of(operands)
    if not ingredients.strip("<>"):  # No text went into it, so it may well be a number.
        return Unknown(node)

    with suppress(ValueError):  # A number in a field may have more digits than Python converts.
        for piece in leading_pieces(node, operands):
            start += start_of(piece)
            if not (isinstance(piece, Constant) and isinstance(piece.value, str)):
                break
    return Partial(start, origins_of(operands), (scope, node), ingredients)


def ingredients_of(values):
    texts = []
    for value in values:
        match value:
            case Constant(str(text)) | Partial(ingredients=text):
                texts.append(text)
            case _:
                texts.append(f"<{ingredients_of(parts_of(value))}>")
    return "".join(texts)


def chained(sequences):
    """Joins lists. One Unknown stands for all the items of a list that isn't known."""
    if not any(isinstance(each, Items) and each.items for each in sequences):
        return Unknown()
    items = [item for each in sequences for item in (each.items if isinstance(each, Items) else [Unknown()])]
    return Items(tuple(items), is_list=False)


def leaves_sql_alone(node):
    """Unlike `handing`, this needn't rule out the application's own functions, since what it keeps is only a guess."""
    match node:
        case ast.JoinedStr([_]) | ast.FormattedValue(_, -1, None):
            return True
    return wrapped_text(node) is not None


def leading_pieces(node, operands):
    """Returns the values that the expression's text starts with, in order."""
    first, text = operands[0], start_of(operands[0])
    match node, operands:
        case ast.BinOp(op=ast.Add()) | ast.JoinedStr(), _:
            return operands
        case ast.BinOp(op=ast.Mod()), (_, values):
            positional = values if isinstance(values, Items) else Items((values,), is_list=False)
            return filled(text, LOOSE_PERCENT_FIELD, positional, values)
        case ast.FormattedValue(_, conversion), _ if conversion in (-1, ord("s")):
            return [first]
        case ast.Call(ast.Attribute(_, "format")), (_, positional, named):
            return filled(text, LOOSE_BRACE_FIELD, positional, named)
        case ast.Call(ast.Attribute(_, "join")), (_, Items([Items(items)]), _):
            return separated(items, first)
        case ast.Call(ast.Attribute(_, "replace")), (_, Items([Constant(str(old)), new]), _) if old:
            return separated(map(Constant, text.split(old)), new)
        case ast.Call(ast.Attribute(_, "lower" | "upper" as method)), _:
            return [Constant(getattr(text, method)())]
        case ast.Call(ast.Attribute(_, method)), _ if method in TRIMMING_METHODS:
            return [first]
        case ast.Call(ast.Attribute(_, "replace")) | ast.BinOp(op=ast.Mult()), _:
            return [first]
    return []


def filled(template, pattern, positional, named):
    """Yields a template's plain texts and the values of its fields, in turn."""
    end, positions = 0, itertools.count()
    for field in pattern.finditer(template):
        yield Constant(template[end : field.start()])
        end, name = field.end(), field["name"]
        if field["escaped"]:
            yield Constant(field["escaped"])
        elif name and not name.isdecimal():
            yield unformatted(named, name)
        else:
            yield unformatted(positional, int(name) if name else next(positions))
    yield Constant(template[end:])


def unformatted(values, key):
    """A field's value. Its format is ignored, since padding doesn't decide whether a text looks like SQL."""
    [value] = items_at(values, Constant(key)) or [Unknown()]
    return Constant(str(value.value)) if isinstance(value, Constant) else value
