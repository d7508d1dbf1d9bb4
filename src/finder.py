"""The Python side of finder.stet."""
import ast
import warnings

from reconstruct import drivers
from reconstruct.application import Application
from reconstruct.scopes import parse_module
from reconstruct.values import Constant, Items, Mapping, Unknown
from stet import Arguments, Call, Site, Variant

warnings.simplefilter("ignore")  # Parsing old code would warn about its escape sequences.


def find_calls(sources, helpers):
    modules, calls = [], []
    for source in sources:
        try:
            modules.append(parse_module(source.name, bytes(source.contents)))
        except (SyntaxError, ValueError, RecursionError, MemoryError) as error:
            calls.append(unparsed_file(source.name, error))

    application = Application(modules)
    positions = dict.fromkeys(helpers, 1) | drivers.ARGUMENT_POSITIONS
    for scope in application.scopes:
        calls += calls_in(application, scope, positions)
    return calls


def unparsed_file(name, error):
    site = Site(name, getattr(error, "lineno", None) or 1, "<file>")
    reason = getattr(error, "msg", None) or str(error) or "it's nested too deeply"
    return Call(site, [], encodable(f"can't be parsed as Python 3: {reason}"))


def calls_in(application, scope, positions):
    for node in reversed(scope.nodes):
        if isinstance(node, ast.Call):
            name = drivers.last_name(node.func)
            if name in positions:
                yield reconstruct_call(application, scope, node, positions[name])
            elif name in drivers.OPAQUE_CALLS:
                yield Call(site_of(scope, node), [], f"can't be reconstructed: {name} hides what it runs")


def site_of(scope, node):
    return Site(scope.file, node.lineno, scope.function)


def reconstruct_call(application, scope, call, position):
    sql_node, arguments_node = drivers.sql_of(call), drivers.arguments_of(call, position)
    shape_of = rows_shape if drivers.last_name(call.func) == "executemany" else row_shape
    shapes_by_sql, unchecked = {}, None
    try:
        for texts, arguments in application.evaluate_together(scope, call, [sql_node, arguments_node]):
            for value in texts:
                match value:
                    case Constant(str(sql)):
                        shapes_by_sql.setdefault(sql, []).extend(map(shape_of, arguments))
                    case Unknown(source):
                        unchecked = unchecked or blame(source)
                    case _:
                        unchecked = unchecked or blame(sql_node)
    except (RecursionError, MemoryError, OverflowError):
        unchecked = "can't be reconstructed: it's too large or nested too deeply"

    variants = [Variant(encodable(sql), agreed(shapes)) for sql, shapes in shapes_by_sql.items()]
    return Call(site_of(scope, call), variants, unchecked)


def blame(node):
    code = ast.unparse(node)
    return encodable(f"can't be reconstructed: it depends on `{code if len(code) <= 60 else code[:59] + '…'}`")


def row_shape(value):
    match value:
        case Constant(None):
            return Arguments.sequence(0)
        case Items(items):
            return Arguments.sequence(len(items))
        case Mapping(pairs):
            return Arguments.mapping(sorted(encodable(key) for key, _ in pairs))
    return Arguments.unknown


def rows_shape(value):
    return agreed([row_shape(row) for row in value.items]) if isinstance(value, Items) else Arguments.unknown


def agreed(shapes):
    """Arguments are only counted if they have the same shape whenever this query is run."""
    return shapes[0] if shapes and all(shape == shapes[0] for shape in shapes) else Arguments.unknown


def encodable(text):
    """A Python string may hold half of a surrogate pair, which Stet's text can't."""
    return text.encode("utf-8", "backslashreplace").decode()
