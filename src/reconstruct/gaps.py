"""Works out a text around its gaps, where `expressions` can't work out all of it.

The text is going to be checked as SQL, so this gives up on whatever it can't reproduce, and on whatever
Python would refuse. `starts` says why it reads the same operations more loosely.
"""
import ast
import itertools
import re
import string
from contextlib import suppress
from functools import partial

from . import expressions, marks, own_sql
from .drivers import last_name
from .expressions import CONVERSIONS, STRING_FUNCTIONS, TRIMMING_METHODS, NotKnown, computed, items_at, need
from .scopes import names_in
from .values import (
    MAX_SIZE, Constant, Gap, Gapped, Items, Mapping, Module, Number, Unknown, distinct, has_own_sql, is_known_text,
    separated, size_of,
)

# A field's key, flags and type. Every % matches, even at the very end, so that a malformed field is noticed.
PERCENT_FIELD = re.compile(r"%(?:\(([^()]*)\))?([-+ #\d.]*[hlL]?)(.?)", re.DOTALL)
PERCENT_TYPES = set("diouxXeEfFgGcrsa")

# A format that adds no letters or quotes to a number. If it has a type, it takes nothing but a number.
NUMBER_FORMAT = re.compile(r"(?:[ 0]?[<>=^])?[-+ z#]*\d*,?(?:\.[\d\0]*)?[hlL]?(?P<type>[diuneEfFgG]?)")

# These may be anything. What's imported from a file that we weren't given is taken for a module.
OPAQUE = (Unknown, Module)


def sketch(builtin, evaluate, node, combine):
    """Evaluates an expression that `expressions` doesn't follow.

    `builtin(node)` names the built-in that it calls. `evaluate(node, hidden)` takes the hidden names to be unknown.
    """
    match node:
        case ast.Call() if builtin(node) in ("int", "float"):
            return [Number(node)]
        case ast.ListComp() | ast.GeneratorExp() | ast.SetComp():
            return comprehension(node, evaluate)
        case ast.Subscript(text, ast.Slice(lower, upper, None)):
            return combine(partial(marks.sliced, node), text, lower or ast.Constant(None), upper or ast.Constant(None))

        # Nothing is known of these, except for any SQL that they carry on.
        case ast.Call(ast.Attribute(receiver)):
            return combine(lambda _: Unknown(node), receiver)
        case ast.Call(_, operands) if builtin(node) in own_sql.REARRANGING:
            return combine(lambda *_: Unknown(node), *operands)
        case ast.BoolOp(_, operands):
            return combine(lambda *_: Unknown(node), *operands)
    return [Unknown(node)]


def comprehension(node, evaluate):
    first, *others = node.generators
    hidden = {name for loop in node.generators for name in names_in(loop.target)}
    items = evaluate(node.elt, hidden)
    added = items + [value for loop in others for value in evaluate(loop.iter, hidden)]
    if own_sql.adds_sql(added) or any(map(has_own_sql, evaluate(first.iter))):
        return [Unknown(node, has_own_sql=True)]
    if isinstance(node, ast.SetComp) or hidden & names_in(node.elt):
        return [Unknown(node)]
    return distinct(marks.repeated(Items((item,), True), node) or Unknown(node) for item in items)


def apply(builtin, node, operation, alternatives):
    """Does what `expressions.apply` does, but keeps the known parts of a text that it would give up on."""

    def operate(*operands):
        try:
            return operation(*operands)
        except NotKnown as error:
            source = source_of(*error.args, node)
        match builtin(node), operands:
            case "len", _:
                return Number(source)
            case "str", [Number()]:
                return joined([Gap(source, is_number=True)], node, source)
        with suppress(NotKnown, ValueError):  # A format may be malformed.
            return marks.built(node, operands, source) or joined(all_pieces(node, operands), node, source)
        return Unknown(source)

    def keeping_own_sql(*operands):
        match result := operate(*operands):
            case Unknown(source) if own_sql.is_in_result(node, operands):
                return Unknown(source, has_own_sql=True)
            case Gapped(source) if marks.sample_of(result) and own_sql.is_in_result(node, operands):
                return Unknown(source, has_own_sql=True)
        return result

    return expressions.apply(node, keeping_own_sql, alternatives)


def source_of(value, node):
    """The code to blame if the node needs more than is known of the value."""
    return getattr(value, "source", None) or node


def text_parts(text):
    match text:
        case str(known) | Constant(str(known)):
            return (known,)
        case Gap():
            return "", text, ""
    return need(Gapped, text).parts


def joined(texts, node, source):
    """Makes one text from strings, gaps and values."""
    parts, strings, origins, size = [], [], frozenset(), 0
    for text in texts:
        if isinstance(text, OPAQUE):
            text = Gap(source_of(text, node), has_own_sql=has_own_sql(text))
        origins |= getattr(text, "origins", frozenset())
        if (size := size + size_of(text)) > MAX_SIZE:
            raise NotKnown(None)

        first, *rest = text_parts(text)
        strings.append(first)
        if rest:
            parts += ["".join(strings), *rest]
            strings = [parts.pop()]
    last = "".join(strings)
    return Gapped(source, (*parts, last), origins, size) if parts else Constant(last, origins)


def all_pieces(node, operands):
    """Returns what the expression's text is made of, in order."""
    match node, operands:
        case ast.BinOp(op=ast.Add()), _ if not all(isinstance(each, OPAQUE) for each in operands):
            return operands
        case ast.JoinedStr(), _:
            return operands
        case ast.FormattedValue(_, conversion), (value, spec):
            return [formatted(node, value, conversion, spec)]
        case ast.Call(ast.Attribute(_, "join")), (Constant() | Gapped() as separator, Items([Items(items)]), _):
            return separated(items, separator)
        case ast.Call(function), (Gapped(),) if last_name(function) in STRING_FUNCTIONS:
            return operands  # The spaces that `dedent` would take away mean nothing.
        case _, (Constant(str()) | Gapped() as text, *others):
            return [Constant("", text.origins), *rewritten(node, text_parts(text), others)]
    raise NotKnown(None)


def rewritten(node, parts, operands):
    """The same, for an operation on a text that has these parts."""
    match node, operands:
        case ast.BinOp(op=ast.Mod()), [values]:
            return percent_pieces(node, parts, values)
        case ast.Call(ast.Attribute(_, "format")), [positional, named]:
            return brace_pieces(node, parts, positional, named, itertools.count())
        case ast.Call(ast.Attribute(_, "replace")), [Items([Constant(str(old)), new]), Mapping([])]:
            return [piece for part in parts for piece in replaced(part, old, new)]
        case ast.Call(ast.Attribute(_, "lower" | "upper" as method)), [Items([]), Mapping([])]:
            return [changed(part, getattr(str, method)) for part in parts]
        case ast.Call(ast.Attribute(_, method)), [Items([]), Mapping([])] if method in TRIMMING_METHODS:
            return stripped(list(parts), method, None)
        case ast.Call(ast.Attribute(_, method)), [Items([characters]), Mapping([])] if method in TRIMMING_METHODS:
            return stripped(list(parts), method, need(str, need(Constant, characters).value))
    raise NotKnown(None)


def changed(part, change):
    return change(part) if isinstance(part, str) else part._replace(sample=part.sample and change(part.sample))


def replaced(part, old, new):
    if isinstance(part, Gap) and part.is_number and re.fullmatch(r"[-.\d]+", old):
        return [Gap(part.source)]
    if is_known_text(new):
        return [changed(part, lambda text: text.replace(old, new.value))]
    if isinstance(part, str):
        return separated(part.split(old), new)
    return [part._replace(is_number=False, sample="") if old in part.sample else part]


def stripped(parts, method, characters):
    if method != "rstrip":
        first = 0 if parts[0] else 1
        parts[first] = changed(parts[first], lambda text: text.lstrip(characters))
    if method != "lstrip":
        last = -1 if parts[-1] else -2
        parts[last] = changed(parts[last], lambda text: text.rstrip(characters))
    return parts


def percent_pieces(node, parts, values):
    is_tuple = isinstance(values, Items) and not values.is_list
    positional = values if is_tuple or isinstance(values, OPAQUE) else Items((values,), is_list=False)
    positions = itertools.count()
    for part in parts:
        if isinstance(part, Gap):
            yield Gap(part.source) if "%" in part.sample else part  # This pastes values over a list of %s.
            continue
        end = 0
        for field in PERCENT_FIELD.finditer(part):
            yield part[end : field.start()]
            end, (key, flags, kind) = field.end(), field.groups()
            if field[0] == "%%":
                yield "%"
            else:
                value = argument(positional, next(positions)) if key is None else argument(values, key)
                yield percent_field(node, value, flags, kind)
        yield part[end:]
    if is_tuple and next(positions) != len(values.items):
        raise NotKnown(None)


def percent_field(node, value, flags, kind):
    if kind not in PERCENT_TYPES:
        raise NotKnown(None)
    conversion, spec = (ord(kind), flags) if ord(kind) in CONVERSIONS else (-1, flags + kind)
    return field_text(node, value, conversion, Constant(spec), lambda known, _: f"%{flags}{kind}" % (known,))


def brace_pieces(node, parts, positional, named, positions):
    for part in parts:
        if isinstance(part, Gap):
            yield part
            continue
        for text, field, spec, conversion in string.Formatter().parse(part):
            yield text
            if field is None:
                continue
            key = re.match(r"[^.\[]*", field)[0]
            if key and not key.isdecimal():
                value = argument(named, key)
            else:
                value = argument(positional, int(key) if key else next(positions))
            spec = joined(brace_pieces(node, [spec], positional, named, positions), node, node)
            if key != field:
                value = member(node, value, field.removeprefix(key))
            yield formatted(node, value, ord(conversion) if conversion else -1, spec)


def argument(values, key):
    if isinstance(values, OPAQUE):
        return values
    for value in items_at(values, Constant(key)):
        return value
    raise NotKnown(None)


def member(node, value, path):
    """Follows a field's path, such as `.dni` or `[0]`."""
    try:
        return computed(lambda known: string.Formatter().get_field(f"0{path}", [known], {})[0], value)
    except NotKnown as error:
        return Unknown(source_of(*error.args, node), has_own_sql(value))


def formatted(node, value, conversion, spec):
    return field_text(node, value, conversion, spec, lambda known, how: format(CONVERSIONS[conversion](known), how))


def field_text(node, value, conversion, spec, show):
    """What a field makes of a value. `show` does the job if the value and the spec are known."""
    try:
        return computed(show, value, spec)
    except NotKnown as error:
        [unknown] = error.args
        if unknown is None:  # Python would fail too.
            raise
    if isinstance(value, Gapped) and conversion in (-1, ord("s")) and text_parts(spec) == ("",):
        return value
    is_number = shows_number(value, conversion, spec)
    return Gap(source_of(unknown, node), is_number, has_own_sql=not is_number and has_own_sql(value))


def shows_number(value, conversion, spec):
    how = NUMBER_FORMAT.fullmatch("\0".join(text_parts(spec)[::2]))  # Its precision may be a gap.
    return how is not None and (isinstance(value, Number) or conversion == -1 and how["type"] != "")
