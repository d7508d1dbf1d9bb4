"""Follows what a helper's caller gave it, to see whether that's handed on unchanged."""
import ast
from functools import cached_property

from .bindings import only_reads
from .drivers import last_name
from .expressions import apply
from .flow import LOOPS, Flow
from .guided import place_of
from .values import Constant, Items, Unknown, distinct

# Only these values are followed. Any other, even a literal, is Unknown.
SQL = object()  # the caller's SQL
ARGUMENTS = Constant("arguments")  # the caller's arguments, if there's at least one
NONE = Constant(None)
EMPTY = Items((), is_list=False)  # an empty tuple, list or dict

# Besides `READING_CALLS`, these are taken to leave the arguments as they are.
LOGGING_CALLS = {"critical", "debug", "dumps", "error", "exception", "info", "log", "warn", "warning"}
TESTING_CALLS = {"bool", "isinstance", "type"}


class HandingFlow(Flow):
    def __init__(self, scope, names, parameters, known_names):
        """`parameters` has the values that the helper is called with."""
        self.parameters, self.reading_calls = parameters, {*known_names, *LOGGING_CALLS, *TESTING_CALLS}
        super().__init__(scope, names, self.rows)

    def run_scope(self):
        self.held = {name: [] for name in self.names}
        parameters = dict.fromkeys(self.scope.parameters, Unknown()) | self.parameters
        self.start = [self.updated(state, parameters) for state in self.start]
        self.run(self.scope.body, self.start)

    def values_at(self, call, node):
        """Every value that one of a call's operands may have."""
        states = self.recorded[self.scope.statement_of(call)]
        return {value for state in states for value in self.values(state, node)}

    def rows(self, state, row):
        return apply(row, lambda *items: Items(items, is_list=False), [self.values(state, each) for each in row.elts])

    def values(self, state, node):
        match node:
            case ast.Name(name):
                return [state.get(name, Unknown())]
            case ast.IfExp(_, first, second):
                return distinct(self.values(state, first) + self.values(state, second))
        return [literal(node)]

    def may_change_before(self, call):
        """Whether the list or dict that holds the arguments may have been changed when the call is made."""
        return any(place < (call.end_lineno, call.end_col_offset) for place in self.risky_places)

    @cached_property
    def risky_places(self):
        holders = {name for name, held in self.held.items() if ARGUMENTS in held or EMPTY in held}
        additions = [node.target for node in self.scope.nodes if isinstance(node, ast.AugAssign)]
        uses = [node for node in additions if isinstance(node, ast.Name) and node.id in holders]
        uses += [node for _, node in self.scope.risky_uses if node.id in holders and not self.is_harmless(node)]
        return [place_of(self.outermost_loop(node) or node) for node in uses]

    def is_harmless(self, use):
        match outer := use.parent:
            case ast.Call(function) | ast.keyword(parent=ast.Call(function)) if last_name(function) in self.reading_calls:
                return True
            case ast.BoolOp() | ast.IfExp():
                return only_reads(use) or self.is_harmless(outer)
            case ast.Tuple() | ast.Dict() if isinstance(outer.parent, (ast.Call, ast.keyword)):
                return self.is_harmless(outer)
            case ast.Tuple(parent=ast.BinOp(op=ast.Mod())):
                return True
            case ast.Assign() | ast.AnnAssign() if outer in self.scope.assignments:
                return all(name in self.names and value is use for name, value in self.scope.assignments[outer])
        return only_reads(use)

    def outermost_loop(self, node):
        loop = None
        while (node := node.parent) is not self.scope.node:
            loop = node if isinstance(node, LOOPS) else loop
        return loop


def literal(node):
    match node:
        case ast.Constant(None):
            return NONE
        case ast.Tuple([]) | ast.List([]) | ast.Dict([]) | ast.Call(ast.Name("tuple" | "list" | "dict"), [], []):
            return EMPTY
    return Unknown()
