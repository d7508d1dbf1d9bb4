"""What's known about a value. An expression has a list of these, one for each way it may turn out."""
import ast
from dataclasses import dataclass, field
from functools import cached_property
from typing import NamedTuple

# Each condition can double the alternatives. Past this many they become Unknown, which is reported.
MAX_ALTERNATIVES = 1024

# Each statement can double a value too. A size counts characters, and an item costs about this many.
MAX_SIZE = 10_000_000
ITEM_SIZE = 100


@dataclass(frozen=True)
class Constant:
    value: object
    origins: frozenset = frozenset()  # the literals that it was made from, if they look like SQL


@dataclass(frozen=True)
class Partial:
    """A text whose start is known. Only a StartEvaluator makes these."""
    start: str
    origins: frozenset
    made_by: object  # its scope and expression, or else the set of what it stands for
    ingredients: str = ""  # what went into that expression, which tells its results apart


class Summary(NamedTuple):
    """What would otherwise take a pass over a container's entries, each time that it's needed."""
    size: int = 0
    digest: int = 0
    has_mutable_part: bool = False


class Container:
    @cached_property
    def summary(self):
        return self.summarized(Summary(), self.entries)

    def summarized(self, start, entries):
        size, digest, has_mutable_part = start
        for entry in entries:
            part = entry[1] if isinstance(self, Mapping) else entry
            size += ITEM_SIZE + size_of(part)
            digest = hash((digest, entry))
            has_mutable_part = has_mutable_part or is_mutable(part)
        return Summary(size, digest, has_mutable_part)

    def grown_from(self, earlier):
        """Returns self. If it starts with the earlier one's entries, only the rest have to be summarized."""
        count = len(earlier.entries)
        if self.entries[:count] == earlier.entries:
            vars(self)["summary"] = self.summarized(earlier.summary, self.entries[count:])
        return self


@dataclass(frozen=True)
class Items(Container):
    """A tuple or a list whose length is known, though its items may not be."""
    items: tuple
    is_list: bool

    @property
    def entries(self):
        return self.items

    def __hash__(self):
        return self.summary.digest


@dataclass(frozen=True)
class Mapping(Container):
    """A dict whose keys are known strings."""
    pairs: tuple

    @property
    def entries(self):
        return self.pairs

    def __hash__(self):
        return self.summary.digest


@dataclass(frozen=True)
class Module:
    """A module or a package, by the end of its path."""
    path: tuple


@dataclass(frozen=True)
class Class:
    """One of the application's classes, or an instance of exactly that class."""
    scope: object


@dataclass(frozen=True)
class Function:
    """Any of the application's own functions."""


@dataclass(frozen=True)
class Unknown:
    source: ast.AST | None = field(default=None, compare=False)  # the code to blame in a report
    has_own_sql: bool = False  # see `own_sql`, which only a GapEvaluator uses


@dataclass(frozen=True)
class Sketch:
    """What a GapEvaluator has in place of an Unknown, if it knows a little more."""
    source: ast.AST  # the code that the Unknown would blame


@dataclass(frozen=True)
class Number(Sketch):
    """What the built-in `int`, `float` or `len` returns."""


@dataclass(frozen=True)
class Repeated(Sketch):
    """A list of placeholders whose length isn't known."""
    sample: tuple


class Gap(NamedTuple):
    """A part of a text that can't be worked out."""
    source: ast.AST
    is_number: bool = False
    sample: str = ""  # see `marks`
    has_own_sql: bool = False


@dataclass(frozen=True)
class Gapped(Sketch):
    """A text with at least one gap."""
    parts: tuple  # strings and gaps in turn, with a string at each end
    origins: frozenset
    size: int

    @cached_property
    def digest(self):
        return hash(self.parts)

    def __hash__(self):
        return self.digest


def distinct(values):
    return list(dict.fromkeys(values))


def separated(pieces, separator):
    """What `join` or `replace` makes its text from: the pieces, with the separator between them."""
    return [each for piece in pieces for each in (separator, piece)][1:]


def are_identical(first, second):
    """Unlike ==, this tells 1 from True, and Unknowns apart by the code that they blame."""
    match first:
        case _ if first is second:
            return True
        case _ if first != second:
            return False
        case Unknown(source):
            return source is second.source
        case Constant(value):
            return type(value) is type(second.value)
    return all(map(are_identical, parts_of(first), parts_of(second)))


def is_known_text(value):
    return isinstance(value, Constant) and isinstance(value.value, str)


def start_of(value):
    """Returns as much as is known of a text, and "" for any other value."""
    match value:
        case Constant(str(start)) | Partial(start):
            return start
    return ""


def truth(value):
    """Returns what `if` makes of the value, or None if that isn't known."""
    match value:
        case Constant(content) | Items(content) | Mapping(content):
            return bool(content)
        case Gapped(parts=parts) if any(parts[::2]) or any(gap.is_number for gap in parts[1::2]):
            return True
    return None


def parts_of(value):
    match value:
        case Items(items):
            return items
        case Mapping(pairs):
            return [item for _, item in pairs]
    return []


def has_own_sql(value):
    """Whether some part of it that isn't known hides the application's own SQL."""
    match value:
        case Unknown():
            return value.has_own_sql
        case Gapped(parts=parts):
            return any(gap.has_own_sql for gap in parts[1::2])
    return any(map(has_own_sql, parts_of(value)))


def size_of(value):
    match value:
        case Container():
            return value.summary.size
        case Constant(str(text) | bytes(text)) | str(text):
            return len(text)
        case Partial():
            return len(value.start) + len(value.ingredients)
        case Gapped():
            return value.size
        case Gap():
            return ITEM_SIZE + len(value.sample)
    return 1


def is_mutable(value):
    if isinstance(value, Items):
        return value.is_list or has_mutable_part(value)
    return isinstance(value, (Mapping, Repeated))


def has_mutable_part(value):
    return isinstance(value, Container) and value.summary.has_mutable_part
