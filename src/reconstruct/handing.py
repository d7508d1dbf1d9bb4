"""Follows what a helper's caller gave it, to see whether that's handed on unchanged.

A flow is run for a caller that gave arguments, and another for one that gave none. So paths needn't
be kept apart, and a variable is Unknown wherever they disagree.
"""
import ast
from functools import cached_property

from .bindings import only_reads
from .drivers import last_name
from .expressions import TRIMMING_METHODS, wrapped_text
from .flow import Flow
from .scopes import end_of, place_of
from .values import Constant, Items, Unknown, is_known_text, truth

# Only these values are followed. Any other, even a literal, is Unknown.
SQL = object()  # the caller's SQL
ARGUMENTS = Constant("arguments")  # the caller's arguments, if there's at least one
SPREAD = Items((ARGUMENTS,), is_list=False)  # the same, as `*args` has them
EMPTY = Constant(None)  # None, or an empty tuple, list or dict

# Besides `READING_CALLS`, these are taken to leave the arguments as they are.
LOGGING_CALLS = {"critical", "debug", "dumps", "error", "exception", "info", "log", "warn", "warning"}
TESTING_CALLS = {"bool", "isinstance", "type"}


class HandingFlow(Flow):
    def __init__(self, evaluator, scope, names, parameters, known_names):
        """`parameters` has the values that the helper is called with."""
        self.parameters = parameters
        self.reading_calls = {*known_names, *LOGGING_CALLS, *TESTING_CALLS}
        super().__init__(evaluator, scope, names)

    def run_scope(self):
        self.held = {name: {} for name in self.names}
        parameters = dict.fromkeys(self.scope.parameters, Unknown()) | self.parameters
        self.start = [self.updated(state, parameters) for state in self.start]
        self.run(self.scope.body, self.start)

    def assign(self, pairs, states):
        followed = [(name, node) for name, node in pairs if name in self.names]
        return [self.updated(state, {name: self.value(state, node) for name, node in followed}) for state in states]

    def where(self, test, outcome, states):
        return [state for state in states if self.outcome(state, test) in (outcome, None)]

    def merged(self, states):
        return super().merged(states, limit=1) if len(states) > 1 else states

    def interrupted(self, states, statements):
        """A variable can only be left with a value that it has held."""
        names = self.names & self.scope.changed_by_any(tuple(statements))
        return [state | {name: agreed(state[name], *self.held[name]) for name in names} for state in states]

    def values_at(self, call, operands):
        """The values that a call's operands may have together. There are none if it isn't reached."""
        return {tuple(self.value(state, node) for node in operands) for state in self.states_reaching(call)}

    def states_reaching(self, node):
        states = self.recorded[self.scope.statement_of(node)]
        if (scope := self.scope.scopes_by_node[node]) is not self.scope:  # A lambda or a generator may be run later.
            hidden = {name: Unknown() for name in self.names if scope.owner_of(name) is not self.scope}
            states = [state | hidden for state in self.interrupted(states, self.scope.body)]
        while not isinstance(outer := node.parent, ast.stmt):
            if isinstance(outer, ast.IfExp) and node is not outer.test:
                states = self.where(outer.test, node is outer.body, states)
            node = outer
        return states

    def value(self, state, node):
        match node:
            case ast.Name(name):
                return state.get(name, Unknown())
            case ast.Call() if (text := wrapped_text(node)) and not self.may_be_own(node):
                return agreed(SQL, self.value(state, text))
            case ast.Starred(operand):
                return {SPREAD: ARGUMENTS, EMPTY: EMPTY}.get(self.value(state, operand), Unknown())
            case ast.IfExp(test, first, second):
                sides = {True: [first], False: [second], None: [first, second]}[self.outcome(state, test)]
                return agreed(*(self.value(state, side) for side in sides))
            case ast.BoolOp(ast.Or(), operands):
                values = (self.value(state, each) for each in operands)
                first = next((value for value in values if value != EMPTY), EMPTY)
                return Unknown() if truth(first) is None else first
        return literal(node)

    def may_be_own(self, call):
        """Whether a call that seems to trim or wrap the SQL may be the application's own, which could add to it."""
        if last_name(call.func) in TRIMMING_METHODS:
            return bool(call.keywords)  # A string's `strip` takes none.
        trial = ast.Call(call.func, [ast.Constant("")], [])
        with self.evaluator.forgetting_cycles():
            return not all(map(is_known_text, self.evaluator.evaluate(self.scope, {}, trial)))

    def outcome(self, state, test):
        """Returns what `if` makes of the test, or None if that depends on more than whether there are arguments."""
        match test:
            case ast.Name(name):
                return truth(state.get(name))
            case ast.UnaryOp(ast.Not(), operand):
                return opposite(self.outcome(state, operand))
            case ast.BoolOp(operator, operands):
                outcomes, decisive = {self.outcome(state, each) for each in operands}, isinstance(operator, ast.Or)
                return next(each for each in (decisive, None, not decisive) if each in outcomes)
            case ast.Call(ast.Name("len"), [ast.Name() as operand]):
                return self.outcome(state, operand)
            case ast.Compare(ast.Call(ast.Name("len")) as size, [ast.Gt()], [ast.Constant(0)]):
                return self.outcome(state, size)
            case ast.Compare(ast.Call(ast.Name("len")) as size, [ast.Eq()], [ast.Constant(0)]):
                return opposite(self.outcome(state, size))
            case ast.Compare(ast.Name(name), [ast.Is() | ast.Eq()], [ast.Constant(None)]):
                return False if truth(state.get(name)) else None
            case ast.Compare(left, [ast.IsNot() | ast.NotEq()], right):
                return opposite(self.outcome(state, ast.Compare(left, [ast.Eq()], right)))
        return None

    def may_change_before(self, call):
        """Whether the list or dict that holds the arguments may have been changed when the call is made."""
        may_run_later = self.scope.scopes_by_node[call] is not self.scope
        return any(may_run_later or place < end_of(call) for place in self.risky_places)

    @cached_property
    def risky_places(self):
        holders = {name for name, held in self.held.items() if {ARGUMENTS, SPREAD, EMPTY}.intersection(held)}
        additions = [node.target for node in self.scope.nodes if isinstance(node, ast.AugAssign)]
        uses = [node for node in additions if isinstance(node, ast.Name) and node.id in holders]
        uses += [node for _, node in self.scope.risky_uses if node.id in holders and not self.is_harmless(node)]
        for node in ast.walk(self.scope.node):
            match node:
                case ast.Subscript(ast.Name(name)) | ast.Starred(ast.Name(name)) if SPREAD in self.held.get(name, []):
                    uses += [] if self.is_harmless(node) else [node]
        return [place_of(self.scope.outermost_loop(node) or node) for node in uses]

    def is_harmless(self, use):
        match outer := use.parent:
            case ast.Call(callee) | ast.keyword(parent=ast.Call(callee)) if last_name(callee) in self.reading_calls:
                return True
            case ast.BoolOp() | ast.IfExp():
                return only_reads(use) or self.is_harmless(outer)
            case ast.Tuple() | ast.Dict() if isinstance(outer.parent, (ast.Call, ast.keyword)):
                return self.is_harmless(outer)
            case ast.Tuple(parent=ast.BinOp(op=ast.Mod())):
                return True
            case ast.Assign() | ast.AnnAssign() if outer in self.scope.assignments:
                return all(name in self.names and value is use for name, value in self.scope.assignments[outer])
        return only_reads(use)


def agreed(first, *others):
    return first if all(value == first for value in others) else Unknown()


def opposite(outcome):
    return None if outcome is None else not outcome


def literal(node):
    match node:
        case ast.Constant(None) | ast.Tuple([]) | ast.List([]) | ast.Dict([]):
            return EMPTY
        case ast.Call(ast.Name("tuple" | "list" | "dict"), [], []):
            return EMPTY
    return Unknown()
