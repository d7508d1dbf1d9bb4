"""Follows placeholders that are repeated an unknown number of times.

Such a text is a gap with a sample, which is what it would be with two repetitions.
"""
import ast
import re

from .values import ITEM_SIZE, Constant, Gap, Gapped, Items, Repeated, Unknown, is_known_text

MARKS = re.compile(r"(?:[\s,?]|%s)+")
LIST = re.compile(r"(?P<before>\s*+,?\s*+)(?P<mark>\?|%s)(?:\s*+,\s*+(?P=mark))+(?P<after>\s*+,?\s*+)")


def built(node, operands, source):
    """Returns the result if the operation repeats placeholders, or joins those that were, and otherwise None."""
    match node, operands:
        case ast.BinOp(op=ast.Mult()), (left, right):
            return repeated(right, source) or (None if isinstance(right, Constant) else repeated(left, source))
        case ast.Call(ast.Name("list" | "tuple")), [value] if items := sample_of(value):
            return Repeated(source, tuple(items))
        case ast.Call(ast.Attribute(_, "join")), (Constant(str(separator)), Items([value]), _) if sample_of(value):
            return text_like(separator.join(sample_of(value)), source)
    return None


def repeated(unit, source):
    match unit:
        case Constant(str(text)) if MARKS.fullmatch(text):
            return text_like(text * 2, source)
        case Items([_, *_] as items) if all(is_known_text(item) and MARKS.fullmatch(item.value) for item in items):
            return Repeated(source, tuple(item.value for item in items) * 2)
    return None


def sliced(node, text, lower, upper):
    match text, lower, upper:
        case Gapped(), Constant(int() | None), Constant(int() | None) if sample := sample_of(text):
            return text_like(sample[lower.value : upper.value], node)
    return Unknown(node)


def sample_of(value):
    match value:
        case Repeated(sample=sample) | Gapped(parts=["", Gap(sample=sample), ""]):
            return sample
    return None


def text_like(sample, source):
    return Gapped(source, ("", Gap(source, sample=sample), ""), frozenset(), ITEM_SIZE + len(sample))


def as_list(before, gap, after):
    """Matches LIST if the gap is one. A comma at either end of it has to meet a placeholder in the known text."""
    found = LIST.fullmatch(gap.sample)
    if not found or "," in found["before"] and not before.rstrip().endswith(found["mark"]):
        return None
    return None if "," in found["after"] and not after.lstrip().startswith(found["mark"]) else found
