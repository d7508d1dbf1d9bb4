"""The Python side of finder.stet."""
import ast
import gc
import itertools
import warnings

from reconstruct import drivers
from reconstruct.application import Application
from reconstruct.expressions import TOO_COMPLEX
from reconstruct.scopes import parse_module
from reconstruct.unknown_calls import unknown_calls_with_sql
from reconstruct.values import Constant, Items, Mapping, Unknown
from stet import Arguments, Call, Site, Template, Variant

TOO_LARGE = "can't be reconstructed: it's too large or too complex"
UNTRACED = "looks like SQL, but wasn't traced to a database call"

warnings.simplefilter("ignore")  # Parsing old code would warn about its escape sequences.
gc.disable()  # The syntax trees live to the end, and searching them for garbage took most of the time.


def find_calls(sources, helpers):
    modules, calls = [], []
    for source in sources:
        try:
            modules.append(parse_module(source.name, bytes(source.contents)))
        except (SyntaxError, ValueError, RecursionError, MemoryError) as error:
            calls.append(unparsed_file(source.name, error))
            modules.append(parse_module(source.name, b""))  # An import may still mean this file.

    calls += Search(Application(modules), helpers).run()
    gc.freeze()  # Otherwise Python would search the trees as it exits.
    return calls


def unparsed_file(name, error):
    site = Site(name, getattr(error, "lineno", None) or 1, "<file>")
    reason = getattr(error, "msg", None) or str(error) or "it's nested too deeply"
    return Call(site, [], encodable(f"can't be parsed as Python 3: {reason}"))


class Search:
    def __init__(self, application, helpers):
        self.application = application
        self.argument_positions = dict.fromkeys(helpers, 1) | drivers.ARGUMENT_POSITIONS
        self.known_names = {*self.argument_positions, *drivers.OPAQUE_CALLS}
        self.traced = set()  # the literals that have turned up in some call's SQL

    def run(self):
        calls = [call for scope in self.application.scopes for call in self.calls_in(scope)]

        # A function with an unchecked known call needn't be listed again for the pieces of its query.
        listed = unchecked_functions(calls)
        calls += self.unknown_calls()
        for scope in self.application.scopes:
            if (scope.file, scope.function) not in listed:
                calls += self.untraced_sql_in(scope)

        listed = unchecked_functions(calls)
        for scope in self.application.scopes:
            if (scope.file, scope.function) not in listed and (method := self.method_passed_on(scope)):
                calls.append(Call(site_of(scope, method), [], f"can't be reconstructed: {method.attr} is passed on"))
        return calls

    def method_passed_on(self, scope):
        """Finds a use such as `partial(cursor.execute, sql)`, after which we can't tell what's run."""
        for node in reversed(scope.nodes):
            if isinstance(node, ast.Attribute) and node.attr in self.known_names and isinstance(node.ctx, ast.Load):
                if not isinstance(node.parent, ast.Attribute) and getattr(node.parent, "func", None) is not node:
                    return node
        return None

    def calls_in(self, scope):
        for node in reversed(scope.nodes):
            if isinstance(node, ast.Call):
                name = drivers.last_name(node.func)
                if name in self.argument_positions:
                    yield self.reconstruct(scope, node, name)
                elif name in drivers.OPAQUE_CALLS:
                    yield Call(site_of(scope, node), [], f"can't be reconstructed: {name} hides what it runs")

    def unknown_calls(self):
        for scope, call, origins in unknown_calls_with_sql(self.application, self.known_names):
            self.traced |= origins
            yield Call(site_of(scope, call), [], UNTRACED)

    def untraced_sql_in(self, scope):
        """SQL may reach the database by a way that we can't follow. A docstring can't."""
        for node in scope.nodes:
            if isinstance(node, ast.Constant) and drivers.looks_like_sql(node.value):
                if node not in self.traced and not isinstance(node.parent, ast.Expr):
                    yield Call(site_of(scope, node), [], UNTRACED)

    def reconstruct(self, scope, call, name):
        sql_node = drivers.sql_of(call)
        arguments_node = drivers.arguments_of(call, self.argument_positions[name])
        rows_of = many_rows if name == "executemany" else lambda value: [value]
        try:
            paths = list(self.application.evaluate_together(scope, call, [sql_node, arguments_node]))
        except TOO_COMPLEX:
            return Call(site_of(scope, call), [], TOO_LARGE)

        batches_by_sql, unchecked = {}, None
        for texts, arguments in paths:
            for value in texts:
                match value:
                    case Constant(str(sql), origins):
                        batches_by_sql.setdefault(sql, []).extend(map(rows_of, arguments))
                        self.traced |= origins
                    case Unknown(source):
                        unchecked = unchecked or blame(source or sql_node)
                    case _:
                        unchecked = unchecked or blame(sql_node)

        variants = [Variant(Template(encodable(sql), []), agreed_shapes(rows)) for sql, rows in batches_by_sql.items()]
        return Call(site_of(scope, call), variants, unchecked)


def unchecked_functions(calls):
    return {(call.site.file, call.site.function) for call in calls if call.unchecked}


def site_of(scope, node):
    return Site(scope.file, node.lineno, scope.function)


def blame(node):
    try:
        code = ast.unparse(node)
    except (RecursionError, ValueError):
        return TOO_LARGE
    return encodable(f"can't be reconstructed: it depends on `{code if len(code) <= 60 else code[:59] + '…'}`")


def row_shape(value):
    match value:
        case Constant(None):
            return Arguments.sequence(0)
        case Items(items):
            return Arguments.sequence(len(items))
        case Mapping(pairs):
            return Arguments.mapping(sorted(encodable(key) for key, _ in pairs))
    return Arguments.unknown


def many_rows(value):
    return value.items if isinstance(value, Items) and value.items else [Unknown()]


def agreed_shapes(batches):
    """Rows are only counted if they're all alike, or have the same shapes whenever this query is run."""
    shapes = [[row_shape(row) for row in batch] for batch in batches]
    first = shapes[0]
    is_agreed = all(each == first for each in shapes) or all(shape == first[0] for each in shapes for shape in each)
    if not is_agreed or Arguments.unknown in first:
        return [Arguments.unknown]
    return [shape for shape, _ in itertools.groupby(first)]  # A row that's like the last needn't be checked.


def encodable(text):
    """A Python string may hold half of a surrogate pair, which Stet's text can't."""
    return text.encode("utf-8", "backslashreplace").decode()
