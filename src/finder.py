"""The Python side of finder.stet."""
import ast
import gc
import itertools
import warnings
from contextlib import suppress
from functools import cache, partial

from reconstruct import drivers, marks, values
from reconstruct.application import Application
from reconstruct.evaluator import Evaluator
from reconstruct.expressions import TOO_COMPLEX
from reconstruct.gaps import source_of, text_parts
from reconstruct.helpers import Helpers
from reconstruct.keeping_gaps import OwnSqlEvaluator
from reconstruct.scopes import parse_module
from reconstruct.unknown_calls import unknown_calls_with_sql
from reconstruct.values import Constant, Gapped, Items, Mapping, Unknown, is_known_text
from stet import Arguments, Call, Content, Gap, Site, Template, Variant

TOO_LARGE = "can't be reconstructed: it's too large or too complex"
UNTRACED = "looks like SQL, but wasn't traced to a database call"

warnings.simplefilter("ignore")  # Parsing old code would warn about its escape sequences.
gc.disable()  # The syntax trees live to the end, and searching them for garbage took most of the time.


def find_calls(sources, helpers, are_values):
    modules, calls = [], []
    for source in sources:
        try:
            modules.append(parse_module(source.name, bytes(source.contents)))
        except (SyntaxError, ValueError, RecursionError, MemoryError) as error:
            calls.append(unparsed_file(source.name, error))
            modules.append(parse_module(source.name, b""))  # An import may still mean this file.

    calls += Search(Application(modules), helpers, are_values).run()
    gc.freeze()  # Otherwise Python would search the trees as it exits.
    return calls


def unparsed_file(name, error):
    site = Site(name, getattr(error, "lineno", None) or 1, "<file>")
    reason = getattr(error, "msg", None) or str(error) or "it's nested too deeply"
    return Call(site, [], encodable(f"can't be parsed as Python 3: {reason}"))


class Search:
    def __init__(self, application, helpers, are_values):
        self.application = application
        self.evaluator, self.with_gaps = Evaluator(application), OwnSqlEvaluator(application)
        self.template_of = cache(partial(template_of, name_of=cache(name_of)))
        self.are_values = cache(lambda parts: self.template_of(parts) and are_values(self.template_of(parts)))
        self.argument_positions = dict.fromkeys(helpers, 1) | drivers.ARGUMENT_POSITIONS
        self.known_names = {*self.argument_positions, *drivers.OPAQUE_CALLS}
        self.repeating_calls = Helpers(self.evaluator, helpers, self.argument_positions).repeating_calls()
        self.traced = set()  # the literals that have turned up in some call's SQL
        self.unreconstructed = set()  # the functions that have a gap that isn't a value
        self.filled_calls = set()  # the calls that have gaps, all of them values

    def run(self):
        calls = [call for scope in self.application.scopes for call in self.calls_in(scope)]

        # A function with an unchecked known call needn't be listed again for the pieces of its query.
        listed = self.unchecked_functions(calls)
        calls += self.unknown_calls()
        for scope in self.application.scopes:
            if (scope.file, scope.function) not in listed:
                calls += self.untraced_sql_in(scope)

        listed = self.unchecked_functions(calls)
        for scope in self.application.scopes:
            if (scope.file, scope.function) not in listed and (method := self.method_passed_on(scope)):
                calls.append(Call(site_of(scope, method), [], f"can't be reconstructed: {method.attr} is passed on"))
        return calls

    def method_passed_on(self, scope):
        """Finds a use such as `partial(cursor.execute, sql)`, after which we can't tell what's run."""
        for node in reversed(scope.nodes):
            if isinstance(node, ast.Attribute) and node.attr in self.known_names and isinstance(node.ctx, ast.Load):
                if not isinstance(node.parent, ast.Attribute) and getattr(node.parent, "func", None) is not node:
                    return node
        return None

    def calls_in(self, scope):
        for node in reversed(scope.nodes):
            if isinstance(node, ast.Call) and node not in self.repeating_calls:
                name = drivers.last_name(node.func)
                if name in self.argument_positions:
                    yield self.reconstruct(scope, node, name)
                elif name in drivers.OPAQUE_CALLS:
                    yield Call(site_of(scope, node), [], f"can't be reconstructed: {name} hides what it runs")

    def unknown_calls(self):
        filled_calls = self.filled_calls | self.repeating_calls  # Neither is listed for what's inside its SQL.
        for scope, call, origins in unknown_calls_with_sql(self.application, self.known_names, filled_calls):
            self.traced |= origins
            if call:
                yield Call(site_of(scope, call), [], UNTRACED)

    def untraced_sql_in(self, scope):
        """SQL may reach the database by a way that we can't follow. A docstring can't."""
        for node in scope.nodes:
            if isinstance(node, ast.Constant) and drivers.looks_like_sql(node.value):
                if node not in self.traced and not isinstance(node.parent, ast.Expr):
                    yield Call(site_of(scope, node), [], UNTRACED)

    def reconstruct(self, scope, call, name):
        try:
            runs = self.runs_of(self.evaluator, scope, call, name)
        except TOO_COMPLEX:
            return Call(site_of(scope, call), [], TOO_LARGE)
        if not all(is_known_text(sql) for sql, _ in runs):
            with suppress(*TOO_COMPLEX):
                runs = self.refined(runs, self.runs_of(self.with_gaps, scope, call, name))
            if all(self.is_reconstructed(sql) for sql, _ in runs):
                self.filled_calls.add(call)

        batches_by_parts = {}
        for sql, batches in runs:
            has_text = is_known_text(sql) or isinstance(sql, Gapped)
            parts = text_parts(sql if has_text else values.Gap(source_of(sql, drivers.sql_of(call))))
            batches_by_parts.setdefault(parts, []).extend(batches)
            if self.is_reconstructed(sql):
                self.traced |= sql.origins
            else:
                self.unreconstructed.add((scope.file, scope.function))

        variants, unchecked = [], None
        for parts, batches in batches_by_parts.items():
            if template := self.template_of(parts):
                variants.append(Variant(template, agreed_shapes(batches)))
            else:
                unchecked = TOO_LARGE
        return Call(site_of(scope, call), variants, unchecked)

    def runs_of(self, evaluator, scope, call, name):
        """Returns each value that the SQL may have, with each batch of rows that may go with it."""
        nodes = [drivers.sql_of(call), drivers.arguments_of(call, self.argument_positions[name])]
        rows_of = many_rows if name == "executemany" else lambda value: [value]
        paths = evaluator.evaluate_together(scope, call, nodes)
        return [(sql, list(map(rows_of, arguments))) for texts, arguments in paths for sql in texts]

    def refined(self, plain_runs, runs):
        if not any(isinstance(sql, Gapped) for sql, _ in runs):
            return plain_runs
        if all(self.is_reconstructed(sql) for sql, _ in runs):
            return runs

        # With their gaps there may have been too many variants, which mustn't lose those that have none.
        return [run for run in plain_runs if is_known_text(run[0])] + runs

    def is_reconstructed(self, sql):
        return is_known_text(sql) or isinstance(sql, Gapped) and self.are_values(sql.parts)

    def unchecked_functions(self, calls):
        return self.unreconstructed | {(call.site.file, call.site.function) for call in calls if call.unchecked}


def site_of(scope, node):
    return Site(scope.file, node.lineno, scope.function)


def template_of(parts, name_of):
    """Returns None if some gap's code can't be printed."""
    texts, gaps = list(map(encodable, parts[::2])), []
    for at, gap in enumerate(parts[1::2]):
        content = Content.own_sql if gap.has_own_sql else Content.number if gap.is_number else Content.anything
        if found := marks.as_list(texts[at], gap, texts[at + 1]):
            content = Content.placeholders(found["mark"])
            texts[at : at + 2] = texts[at] + found["before"], found["after"] + texts[at + 1]
        gaps.append((name_of(gap.source), content))
    if not all(name for name, _ in gaps):
        return None
    return Template(texts[0], [Gap(*gap, after) for gap, after in zip(gaps, texts[1:])])


def name_of(node):
    try:
        code = ast.unparse(node)
    except (RecursionError, ValueError):
        return None
    return encodable(code if len(code) <= 60 else code[:59] + "…")


def row_shape(value):
    match value:
        case Constant(None):
            return Arguments.sequence(0)
        case Items(items):
            return Arguments.sequence(len(items))
        case Mapping(pairs):
            return Arguments.mapping(sorted(encodable(key) for key, _ in pairs))
    return Arguments.unknown


def many_rows(value):
    return value.items if isinstance(value, Items) and value.items else [Unknown()]


def agreed_shapes(batches):
    """Rows are only counted if they're all alike, or have the same shapes whenever this query is run."""
    shapes = [[row_shape(row) for row in batch] for batch in batches]
    first = shapes[0]
    is_agreed = all(each == first for each in shapes) or all(shape == first[0] for each in shapes for shape in each)
    if not is_agreed or Arguments.unknown in first:
        return [Arguments.unknown]
    return [shape for shape, _ in itertools.groupby(first)]  # A row that's like the last needn't be checked.


def encodable(text):
    """A Python string may hold half of a surrogate pair, which Stet's text can't."""
    return text.encode("utf-8", "backslashreplace").decode()
