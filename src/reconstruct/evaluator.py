"""Evaluates an expression where it stands in the application, by looking up the names in it."""
import ast
import posixpath
from contextlib import contextmanager

from . import expressions, timing
from .application import path_of
from .bindings import RECEIVERS, ClassObject, FunctionObject, Imported
from .flow import Flow
from .guided import guided_kinds, shared_names
from .values import Class, Function, Module, Unknown, distinct


class Evaluator:
    """Works a text out whole or not at all. The subclasses in `keeping_gaps` and `keeping_starts` keep parts of it.

    Each evaluator has its own flows, so what one finds can't change another's answers.
    """

    flow_kind = Flow

    def __init__(self, application):
        self.application = application
        self.flows, self.guides, self.guided_flows = {}, {}, {}  # by their scopes and the names that they follow
        self.being_found = set()  # the variables that `values_held` is in the middle of
        self.has_cut_cycle = False

    def evaluate_together(self, scope, site, nodes):
        """For each path that reaches the node `site`, yields the values of each expression."""
        names = scope.dependencies(nodes)
        flow = self.guided_flow(scope, names) or self.flow(scope, names)
        for state in flow.states_before(scope.statement_of(site)) if scope.body else [{}]:
            yield [self.evaluate(scope, state, node) for node in nodes]

    def guided_flow(self, scope, names):
        """Returns a quicker flow for a call in a long scope, or None if a plain one is needed."""
        if not names or (scope, names) in self.flows:
            return None
        if (scope, names) not in self.guided_flows and (shared := shared_names(scope, names)) != names:
            guide_kind, guided_kind = guided_kinds(self.flow_kind)
            with self.forgetting_cycles():
                guide = self.guides.get((scope, shared)) or guide_kind(self, scope, shared)
                flow = guided_kind(names, guide)
            if not self.has_cut_cycle:  # A plain flow might enter the cycle somewhere else.
                self.guides[scope, shared], self.guided_flows[scope, names] = guide, flow
        return self.guided_flows.get((scope, names))

    def flow(self, scope, names):
        if (scope, names) not in self.flows:
            self.flows[scope, names] = self.flow_kind(self, scope, names)
        return self.flows[scope, names]

    @contextmanager
    def forgetting_cycles(self):
        """What's found in a cycle of imports depends on where it's entered, so it isn't kept for later."""
        count, self.has_cut_cycle = len(self.flows), False
        try:
            yield
        finally:
            while self.has_cut_cycle and len(self.flows) > count:
                self.flows.popitem()

    def evaluate(self, scope, state, node, hidden=()):
        if hidden:  # These are a comprehension's own variables.
            state = state | dict.fromkeys(hidden, Unknown())

        def look_up(reference):
            values = self.look_up(scope, state, reference)
            if not hasattr(reference, "lineno"):  # We made this node up, so a report can't point to it.
                return values
            return [blaming(reference, value) for value in values]

        apply, sketch = self.operations(scope, state)
        return expressions.evaluate(node, look_up, apply, sketch)

    def operations(self, scope, state):
        """Returns the `apply` and the `sketch` for `expressions.evaluate`."""
        return expressions.apply, None

    def look_up(self, scope, state, node):
        match node:
            case ast.Name(name) if name in RECEIVERS:
                return [self.receiver(scope.owner_of(name), name)]
            case ast.Name(name) if name in state:
                return [state[name]]
            case ast.Name(name) if owner := scope.owner_of(name):
                return self.values_held(owner, name, seen_from=None if owner is scope else scope)
            case ast.Attribute(holder, name):
                holders = self.look_up(scope, state, holder)
                return distinct(value for each in holders for value in self.attribute(each, name))
            case ClassObject():
                return [Class(self.application.classes[node.statement])]
            case FunctionObject():
                return [Function()]
            case Imported(0, parts):
                return [Module(tuple(parts))]
            case Imported(level, parts):
                return [Module(path_of(posixpath.join(scope.file, *[".."] * level, *parts)))]
        return [Unknown()]

    def receiver(self, method, name):
        """What `self` is, if no subclass or decorator can change its class's constants."""
        if method and name in method.parameters and not method.changing_positions[name]:
            match method.parent.node:
                case ast.ClassDef(class_name, decorator_list=[]) if class_name not in self.application.base_names:
                    return Class(method.parent)
        return Unknown()

    def attribute(self, holder, name):
        match holder:
            case Class(scope) if name in scope.variables:
                return self.values_held(scope, name) + ([Unknown()] if name in scope.fields else [])
            case Module(path):
                modules = self.application.modules.get(path, [])
                if self.is_submodule(modules, path, name):
                    return [Module((*path, name))]
                return self.values_held(modules[0], name) if len(modules) == 1 else self.held_by_any(modules, name)
        return [Unknown()]

    def is_submodule(self, modules, path, name):
        """Whether the name is a module inside the package at `path`. `modules` are the files that fit that path."""
        return not any(name in module.variables for module in modules)

    def held_by_any(self, modules, name):
        """What an import gives if several files fit it."""
        return [Unknown()]

    def values_held(self, scope, name, seen_from=None):
        """Every value that a variable ever has, or just those that a scope inside its own may see."""
        if (scope, name) in self.being_found:  # Modules may import each other.
            self.has_cut_cycle = True
            return [Unknown()]
        self.being_found.add((scope, name))
        try:
            flow = self.flow(scope, scope.dependencies([ast.Name(name)]))
        finally:
            self.being_found.remove((scope, name))
        return (timing.values_seen(seen_from, flow, name) if seen_from else list(flow.held[name])) or [Unknown()]


def blaming(reference, value):
    return Unknown(value.source or reference, value.has_own_sql) if isinstance(value, Unknown) else value
