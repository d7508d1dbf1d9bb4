"""The Python side of finder.stet. It parses the files, and turns what `search` finds into Stet's values."""
import ast
import gc
import itertools
import warnings
from functools import cache, partial

from reconstruct import marks, search
from reconstruct.application import Application
from reconstruct.findings import TOO_LARGE
from reconstruct.scopes import parse_module
from reconstruct.values import Constant, Items, Mapping
from stet import Arguments, Call, Content, Gap, Site, Template, Variant

warnings.simplefilter("ignore")  # Parsing old code would warn about its escape sequences.
gc.disable()  # The syntax trees live to the end, and searching them for garbage took most of the time.


def find_calls(sources, helpers, are_values):
    modules, calls = [], []
    for source in sources:
        try:
            modules.append(parse_module(source.name, bytes(source.contents)))
        except (SyntaxError, ValueError, RecursionError, MemoryError) as error:
            calls.append(unparsed_file(source.name, error))
            modules.append(parse_module(source.name, b""))  # An import may still mean this file.

    template_for = cache(partial(template_of, name_of=cache(name_of)))
    has_only_values = cache(lambda parts: template_for(parts) and are_values(template_for(parts)))
    findings = search.findings(Application(modules), helpers, has_only_values)
    calls += [call_of(finding, template_for) for finding in findings]
    gc.freeze()  # Otherwise Python would search the trees as it exits.
    return calls


def unparsed_file(name, error):
    site = Site(name, getattr(error, "lineno", None) or 1, "<file>")
    reason = getattr(error, "msg", None) or str(error) or "it's nested too deeply"
    return Call(site, [], encodable(f"can't be parsed as Python 3: {reason}"))


def call_of(finding, template_for):
    site = Site(finding.scope.file, finding.node.lineno, finding.scope.function)
    variants = [variant for each in finding.variants if (variant := variant_of(each, template_for))]
    return Call(site, variants, finding.unchecked if len(variants) == len(finding.variants) else TOO_LARGE)


def variant_of(found, template_for):
    parts, batches = found
    template = template_for(parts)
    return template and Variant(template, agreed_shapes(batches))


def template_of(parts, name_of):
    """Returns None if some gap's code can't be printed."""
    texts, gaps = list(map(encodable, parts[::2])), []
    for at, gap in enumerate(parts[1::2]):
        content = Content.own_sql if gap.has_own_sql else Content.number if gap.is_number else Content.anything
        if found := marks.as_list(texts[at], gap, texts[at + 1]):
            content = Content.placeholders(found["mark"])
            texts[at : at + 2] = texts[at] + found["before"], found["after"] + texts[at + 1]
        gaps.append((name_of(gap.source), content))
    if not all(name for name, _ in gaps):
        return None
    return Template(texts[0], [Gap(*gap, after) for gap, after in zip(gaps, texts[1:])])


def name_of(node):
    try:
        code = ast.unparse(node)
    except (RecursionError, ValueError):
        return None
    return encodable(code if len(code) <= 60 else code[:59] + "…")


def row_shape(value):
    match value:
        case Constant(None):
            return Arguments.sequence(0)
        case Items(items):
            return Arguments.sequence(len(items))
        case Mapping(pairs):
            return Arguments.mapping(sorted(encodable(key) for key, _ in pairs))
    return Arguments.unknown


def agreed_shapes(batches):
    """Rows are only counted if they're all alike, or have the same shapes whenever this query is run."""
    shapes = [[row_shape(row) for row in batch] for batch in batches]
    first = shapes[0]
    is_agreed = all(each == first for each in shapes) or all(shape == first[0] for each in shapes for shape in each)
    if not is_agreed or Arguments.unknown in first:
        return [Arguments.unknown]
    return [shape for shape, _ in itertools.groupby(first)]  # A row that's like the last needn't be checked.


def encodable(text):
    """A Python string may hold half of a surrogate pair, which Stet's text can't."""
    return text.encode("utf-8", "backslashreplace").decode()
