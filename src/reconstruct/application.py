"""Evaluates an expression where it stands in the application, by looking up the names in it."""
import ast
import copy
import posixpath
from collections import defaultdict
from contextlib import contextmanager
from functools import cache, cached_property, partial

from . import expressions, gaps, starts, timing
from .bindings import RECEIVERS, ClassObject, FunctionObject, Imported
from .drivers import last_name
from .flow import Flow, FlowKeepingStarts
from .guided import Guide, GuidedFlow, shared_names
from .own_sql import Unfollowed
from .values import Class, Function, Module, Unknown, distinct


class Application:
    def __init__(self, modules):
        self.scopes = [scope for module in modules for scope in module.with_descendants()]
        self.classes = {scope.node: scope for scope in self.scopes if isinstance(scope.node, ast.ClassDef)}
        self.flows, self.guides, self.guided_flows, self.being_found = {}, {}, {}, set()
        self.keeps_starts = self.keeps_gaps = self.has_cut_cycle = False
        self.unfollowed = None
        self.modules = defaultdict(list)  # by each ending of their paths, since we don't know sys.path
        for module in modules:
            path = path_of(posixpath.splitext(module.file)[0].removesuffix("__init__"))
            for start in range(len(path)):
                self.modules[path[start:]].append(module)
        self.base_names = self.find_base_names()
        self.mark_shared_names(modules)

    def keeping_starts(self):
        """Returns a view in which a text with an unknown part is a Partial.

        Known calls don't use it, since Partials would count toward their MAX_ALTERNATIVES.
        """
        view = copy.copy(self)
        view.flows, view.keeps_starts = {}, True
        return view

    def keeping_gaps(self):
        """Returns a view in which such a text is Gapped. For the same reason, it's only for SQL that has a gap."""
        return self.gap_view(cache(partial(Unfollowed, self.gap_view(None))))

    def gap_view(self, unfollowed):
        view = copy.copy(self)
        view.flows, view.guides, view.guided_flows, view.keeps_gaps = {}, {}, {}, True
        view.unfollowed = unfollowed
        return view

    @contextmanager
    def forgetting_cycles(self):
        """What's found in a cycle of imports depends on where it's entered, so it isn't kept for later."""
        count, self.has_cut_cycle = len(self.flows), False
        try:
            yield
        finally:
            while self.has_cut_cycle and len(self.flows) > count:
                self.flows.popitem()

    def nodes(self, kind):
        return (node for scope in self.scopes for node in scope.nodes if isinstance(node, kind))

    def find_base_names(self):
        """The names of classes that may have a subclass, even under another name."""
        origins = defaultdict(list)
        for node in self.nodes((ast.alias, ast.Assign, ast.AnnAssign)):
            if isinstance(node, ast.alias):
                origins[node.asname].append(ast.Name(node.name))
            elif node.value and not isinstance(node.value, ast.Call):  # A call gives an instance.
                for target in node.targets if isinstance(node, ast.Assign) else [node.target]:
                    origins[last_name(target)].append(node.value)

        names, pending = set(), [base for node in self.classes for base in node.bases]
        for expression in pending:
            for name in filter(None, map(last_name, ast.walk(expression))):
                names.add(name)
                pending += origins.pop(name, [])
        return names

    def mark_shared_names(self, modules):
        """We don't know what `x` is in `x.name`, so that counts for every module and class."""
        attributes = list(self.nodes(ast.Attribute))
        of_modules = [node for node in attributes if last_name(node.value) not in RECEIVERS]
        imported = {node.name for node in self.nodes(ast.alias)}
        for scopes, nodes in [(modules, of_modules), (self.classes.values(), attributes)]:
            assigned = {node.attr for node in nodes if not isinstance(node.ctx, ast.Load)}
            used = imported | {node.attr for node in nodes}
            for scope in scopes:
                scope.assigned_outside, scope.used_outside = assigned, used

    def evaluate_together(self, scope, site, nodes):
        """For each path that reaches the node `site`, yields the values of each expression."""
        names = scope.dependencies(nodes)
        flow = self.guided_flow(scope, names) or self.flow(scope, names)
        for state in flow.states_before(scope.statement_of(site)) if scope.body else [{}]:
            yield [self.evaluate(scope, state, node) for node in nodes]

    def guided_flow(self, scope, names):
        """Returns a quicker flow for a known call in a long scope, or None if a plain one is needed."""
        if self.keeps_starts or not names or (scope, names) in self.flows:
            return None
        if (scope, names) not in self.guided_flows and (shared := shared_names(scope, names)) != names:
            with self.forgetting_cycles():
                evaluate_in = partial(self.evaluate, scope)
                guide = self.guides.get((scope, shared)) or Guide(scope, shared, evaluate_in, self.unfollowed)
                flow = GuidedFlow(names, guide)
            if not self.has_cut_cycle:  # A plain flow might enter the cycle somewhere else.
                self.guides[scope, shared], self.guided_flows[scope, names] = guide, flow
        return self.guided_flows.get((scope, names))

    def flow(self, scope, names):
        if (scope, names) not in self.flows:
            kind = FlowKeepingStarts if self.keeps_starts else Flow
            self.flows[scope, names] = kind(scope, names, partial(self.evaluate, scope), self.unfollowed)
        return self.flows[scope, names]

    def evaluate(self, scope, state, node, hidden=()):
        if hidden:  # These are a comprehension's own variables.
            state = state | dict.fromkeys(hidden, Unknown())

        def look_up(reference):
            values = self.look_up(scope, state, reference)
            if not hasattr(reference, "lineno"):  # We made this node up, so a report can't point to it.
                return values
            return [blaming(reference, value) for value in values]

        if self.keeps_gaps:
            builtin = partial(self.builtin_called, scope)
            sketch = partial(gaps.sketch, builtin, partial(self.evaluate, scope, state))
            return expressions.evaluate(node, look_up, partial(gaps.apply, builtin), sketch)
        apply = partial(starts.apply, scope) if self.keeps_starts else expressions.apply
        return expressions.evaluate(node, look_up, apply)

    def builtin_called(self, scope, node):
        """If the node calls a name that the application hasn't taken for itself, returns that name."""
        match node:
            case ast.Call(ast.Name(name)) if not scope.owner_of(name) and name not in scope.module.volatile:
                return None if "*" in scope.module.variables and name in self.global_names else name
        return None

    @cached_property
    def global_names(self):
        return {name for scope in self.scopes if scope is scope.module for name in scope.variables}

    def look_up(self, scope, state, node):
        match node:
            case ast.Name(name) if name in RECEIVERS:
                return [self.receiver(scope.owner_of(name), name)]
            case ast.Name(name) if name in state:
                return [state[name]]
            case ast.Name(name) if owner := scope.owner_of(name):
                return self.values_held(owner, name, seen_from=None if owner is scope else scope)
            case ast.Attribute(holder, name):
                holders = self.look_up(scope, state, holder)
                return distinct(value for each in holders for value in self.attribute(each, name))
            case ClassObject():
                return [Class(self.classes[node.statement])]
            case FunctionObject():
                return [Function()]
            case Imported(0, parts):
                return [Module(tuple(parts))]
            case Imported(level, parts):
                return [Module(path_of(posixpath.join(scope.file, *[".."] * level, *parts)))]
        return [Unknown()]

    def receiver(self, method, name):
        """What `self` is, if no subclass or decorator can change its class's constants."""
        if method and name in method.parameters and not method.changing_positions[name]:
            match method.parent.node:
                case ast.ClassDef(class_name, decorator_list=[]) if class_name not in self.base_names:
                    return Class(method.parent)
        return Unknown()

    def attribute(self, holder, name):
        match holder:
            case Class(scope) if name in scope.variables:
                return self.values_held(scope, name) + ([Unknown()] if name in scope.fields else [])
            case Module(path):
                found = self.modules.get(path, [])
                if not any(name in module.variables for module in found):
                    return [Module((*path, name))]
                if self.keeps_starts and (*path, name) in self.modules and (found[0], name) in self.being_found:
                    return [Module((*path, name))]  # The package's __init__.py has `from . import name`.
                if len(found) == 1:
                    return self.values_held(found[0], name)
                if self.keeps_starts:
                    held = [self.values_held(module, name) for module in found if name in module.variables]
                    return distinct([value for values in held for value in values] + [Unknown()])
        return [Unknown()]

    def values_held(self, scope, name, seen_from=None):
        """Every value that a variable ever has, or just those that a scope inside its own may see."""
        if (scope, name) in self.being_found:  # Modules may import each other.
            self.has_cut_cycle = True
            return [Unknown()]
        self.being_found.add((scope, name))
        try:
            flow = self.flow(scope, scope.dependencies([ast.Name(name)]))
        finally:
            self.being_found.remove((scope, name))
        return (timing.values_seen(seen_from, flow, name) if seen_from else list(flow.held[name])) or [Unknown()]


def blaming(reference, value):
    return Unknown(value.source or reference, value.has_own_sql) if isinstance(value, Unknown) else value


def path_of(name):
    """Splits a path into its parts. The first marks its start, so that only the whole path matches it."""
    return ("/", *(part for part in posixpath.normpath(name).split("/") if part != "."))
