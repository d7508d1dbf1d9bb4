"""Finds the calls in a `--helper` that only repeat what's reported where the helper is called."""
import ast
from collections import defaultdict
from contextlib import suppress
from functools import cached_property
from typing import NamedTuple

from .bindings import bound_name
from .drivers import ARGUMENT_POSITIONS, arguments_of, last_name, operand, sql_of
from .expressions import TOO_COMPLEX
from .handing import ARGUMENTS, EMPTY, SPREAD, SQL, HandingFlow, literal
from .scopes import DEFINITIONS

FUNCTIONS = (ast.FunctionDef, ast.AsyncFunctionDef)


class Signature(NamedTuple):
    """The parameters in which a helper takes its SQL and its arguments, if it has them."""
    sql: str | None
    arguments: str | None


class Helpers:
    def __init__(self, evaluator, names, argument_positions):
        self.evaluator, self.application = evaluator, evaluator.application
        self.names, self.argument_positions = set(names), argument_positions
        functions = [scope for scope in self.application.scopes if isinstance(scope.node, FUNCTIONS)]
        self.signatures = {scope: self.signature_of(scope) for scope in functions if scope.node.name in names}
        self.signatures_by_name = defaultdict(set)
        for helper, signature in self.signatures.items():
            self.signatures_by_name[helper.node.name].add(signature)

    def repeating_calls(self):
        calls = set()
        for helper, signature in self.signatures.items():
            if self.are_callers_reported(helper.node, signature):
                with suppress(*TOO_COMPLEX):  # Then its calls are reported.
                    calls.update(self.repeating_calls_in(helper, signature))
        return calls

    def are_callers_reported(self, function, signature):
        """Whether all that the helper is given has been seen at its calls. Otherwise only its own call shows it."""
        decorators = [last_name(getattr(each, "func", each)) for each in function.decorator_list]
        return (
            function.name not in self.names_passed_on
            and self.defined_names.isdisjoint(decorators)
            and all(signature[role] == keyword for role, keyword in self.keywords_read[function.name])
        )

    @cached_property
    def names_passed_on(self):
        """The helpers that may be called by another name. One that's passed on as `db.name` is listed there."""
        nodes = [(scope, node) for scope in self.application.scopes for node in scope.nodes]
        bindings = {(scope, bound_name(node)) for scope, node in nodes if isinstance(node, (*FUNCTIONS, ast.alias))}
        names = set()
        for scope, node in nodes:
            match node:
                case ast.alias(name, str(other), parent=ast.ImportFrom()) if other not in self.names:
                    names.add(name)
                case ast.Name(name, ast.Load()) if self.is_uncalled_helper(node):
                    if not (owner := scope.owner_of(name)) or (owner, name) in bindings:
                        names.add(name)
                case ast.Attribute(_, name, parent=ast.Attribute()) if self.is_uncalled_helper(node):
                    names.add(name)
        return names

    def is_uncalled_helper(self, node):
        """In `consultar.consultar(sql)`, the first is a module."""
        is_called = getattr(node.parent, "func", None) is node
        return last_name(node) in self.names and not is_called and last_name(node.parent) not in self.names

    @cached_property
    def defined_names(self):
        return {scope.node.name for scope in self.application.scopes if isinstance(scope.node, DEFINITIONS)}

    @cached_property
    def keywords_read(self):
        """For each helper, the keywords that were taken for a part of its Signature, with that part's index."""
        keywords = defaultdict(set)
        for call in self.application.nodes(ast.Call):
            if (name := last_name(call.func)) in self.names:
                for role, node in enumerate(self.operands_of(call)):
                    keywords[name].update((role, each.arg) for each in call.keywords if each.value is node)
        return keywords

    def repeating_calls_in(self, helper, signature):
        operands = {call: self.operands_handed(call) for call in self.calls_like(helper)}
        operands = {call: pair for call, pair in operands.items() if signature.sql in helper.dependencies(pair[:1])}
        names = helper.dependencies(node for pair in operands.values() for node in pair) | set(filter(None, signature))

        reached, different = set(), set()
        for given, expected in ways_to_call(helper.node.args, signature.arguments):
            parameters = {signature.sql: SQL, signature.arguments: given}
            flow = HandingFlow(self.evaluator, helper, names, parameters, self.argument_positions)
            for call, pair in operands.items():
                if values := flow.values_at(call, pair):
                    reached.add(call)
                if values - {(SQL, expected)} or flow.may_change_before(call):
                    different.add(call)
        return reached - different

    def calls_like(self, helper):
        """Its known calls that are checked as its callers are. Only those of `executemany` are checked by rows."""
        for node in helper.scopes_by_node:
            if isinstance(node, ast.Call) and (name := last_name(node.func)) in self.argument_positions:
                if (name == "executemany") == (helper.node.name == "executemany"):
                    yield node

    def operands_of(self, call):
        return sql_of(call), arguments_of(call, self.argument_positions[last_name(call.func)])

    def operands_handed(self, call):
        """Unlike `operands_of`, this sees `*args`, and uses the parameters of a helper that's called."""
        name = last_name(call.func)
        position = self.argument_positions[name]
        if spread := [at for at, each in enumerate(call.args) if isinstance(each, ast.Starred)]:
            return sql_of(call), call.args[-1] if spread[0] == position == len(call.args) - 1 else call
        match list(self.signatures_by_name[name]):
            case [Signature(str(sql), str(arguments))] if name not in ARGUMENT_POSITIONS:
                absent = ast.Constant(None) if all(each.arg for each in call.keywords) else call
                return operand(call, 0, {sql}) or call, operand(call, position, {arguments}) or absent
        return self.operands_of(call)

    def signature_of(self, helper):
        function = helper.node
        is_static = "staticmethod" in map(last_name, function.decorator_list)
        start = 1 if isinstance(helper.parent.node, ast.ClassDef) and not is_static else 0
        positional = dict(enumerate(each.arg for each in (function.args.posonlyargs + function.args.args)[start:]))

        handed = helper.dependencies(self.operands_of(call)[1] for call in self.calls_like(helper))
        others = [function.args.vararg, *(each for each in function.args.kwonlyargs if each.arg in handed)]
        other = next((each.arg for each in others if each), None)
        return Signature(positional.get(0), positional.get(self.argument_positions[function.name], other))


def ways_to_call(parameters, name):
    """Each value that the parameter for the arguments may start with, and the one that a call then has to be given."""
    if name is None:
        return [(EMPTY, EMPTY)]
    if parameters.vararg and parameters.vararg.arg == name:
        return [(SPREAD, ARGUMENTS), (EMPTY, EMPTY)]
    defaults = [
        *zip(reversed(parameters.posonlyargs + parameters.args), reversed(parameters.defaults)),
        *zip(parameters.kwonlyargs, parameters.kw_defaults),
    ]
    absent = {EMPTY, *(literal(default) for each, default in defaults if default and each.arg == name)}
    return [(ARGUMENTS, ARGUMENTS), *((value, EMPTY) for value in absent)]
