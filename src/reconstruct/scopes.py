"""Divides a file's syntax tree into Python's scopes."""
import ast
from collections import defaultdict
from functools import cached_property
from operator import attrgetter

from .bindings import assigned_pairs, bound_name, is_mutation_target, loop_pairs, only_reads
from .values import has_mutable_part, is_mutable

DEFINITIONS = (ast.FunctionDef, ast.AsyncFunctionDef, ast.ClassDef)
COMPREHENSIONS = (ast.ListComp, ast.SetComp, ast.DictComp, ast.GeneratorExp)
SCOPES = (*DEFINITIONS, *COMPREHENSIONS, ast.Lambda)
LOOPS = (ast.For, ast.AsyncFor, ast.While)

place_of = attrgetter("lineno", "col_offset")
end_of = attrgetter("end_lineno", "end_col_offset")


class Scope:
    """A module, class, function, lambda or comprehension, and the nodes that are evaluated in it."""

    def __init__(self, node, file, parent=None):
        self.node, self.file, self.parent = node, file, parent
        self.module = parent.module if parent else self
        self.nodes, self.children = [], []
        self.block_changes = {}  # what `changed_by_any` has found, since every flow through a block asks
        self.assigned_outside = self.used_outside = frozenset()  # names that other code reaches by a dot or an import
        self.body = node.body if isinstance(node, (ast.Module, *DEFINITIONS)) else []
        self.path = parent.path if parent else ()
        if isinstance(node, DEFINITIONS):
            self.path += (node.name,)
        if parent:
            parent.children.append(self)

        # The scope that `function` names. A lambda or a comprehension is part of the one around it.
        self.definition = self if isinstance(node, (ast.Module, *DEFINITIONS)) else parent.definition

    @property
    def function(self):
        return ".".join(self.path) or "<module>"

    def with_descendants(self):
        scopes = [self]
        for scope in scopes:
            scopes.extend(scope.children)
        return scopes

    @cached_property
    def scopes_by_node(self):
        """The scope of each of a function's nodes, including those in its lambdas and comprehensions."""
        return {node: scope for scope in self.with_descendants() if scope.definition is self for node in scope.nodes}

    def statement_of(self, node):
        while not isinstance(node, ast.stmt):
            node = node.parent
        return node

    def around(self, node, kinds):
        """The node and those that it's inside in this scope, from the innermost out, if they're of these kinds."""
        while node is not self.node:
            if isinstance(node, kinds):
                yield node
            node = node.parent

    def outermost_loop(self, node):
        loops = list(self.around(node, LOOPS))
        return loops[-1] if loops else None

    def loop_of(self, jump):
        """The loop that a `break` or a `continue` belongs to. One in a loop's `else` belongs to the next one out."""
        return next((loop for loop in self.around(jump, LOOPS) if place_of(jump) < end_of(loop.body[-1])), None)

    def position_of(self, node):
        """The index in `body` of the statement that holds the node."""
        while node not in self.positions:
            node = node.parent
        return self.positions[node]

    @cached_property
    def positions(self):
        return {statement: position for position, statement in enumerate(self.body)}

    @cached_property
    def parameters(self):
        if not hasattr(self.node, "args"):
            return set()
        return {child.arg for child in ast.iter_child_nodes(self.node.args) if isinstance(child, ast.arg)}

    @cached_property
    def variables(self):
        """The names that this scope binds. A `:=` in a comprehension binds its name out here."""
        names = self.parameters | {name for node in self.nodes if (name := bound_name(node))}
        return names.union(*(child.volatile for child in self.children if isinstance(child.node, COMPREHENSIONS)))

    @cached_property
    def fields(self):
        """A class's variables that may only be defaults, since a base such as NamedTuple can set them."""
        annotated = [node.target for node in self.nodes if isinstance(node, ast.AnnAssign)]
        return set(map(bound_name, annotated)) if self.node.bases or self.node.keywords else set()

    def owner_of(self, name):
        """The scope whose variable a name here means. A class's variables are hidden from its methods."""
        scope = self
        while scope and not (name in scope.variables and (scope is self or not isinstance(scope.node, ast.ClassDef))):
            scope = scope.parent
        return scope

    @cached_property
    def assignments(self):
        return {node: pairs for node in self.nodes if (pairs := assigned_pairs(node))}

    @cached_property
    def loop_assignments(self):
        return {node: pairs for node in self.nodes if (pairs := loop_pairs(node))}

    @cached_property
    def assigned_stretches(self):
        """For each variable, the place of each of its assignments, with the end of the block that it's in."""
        stretches = defaultdict(list)
        for node in {statement.parent for statement in self.assignments}:
            for block in (getattr(node, field, []) for field in ("body", "orelse", "finalbody")):
                for statement in block:
                    for name, _ in self.assignments.get(statement, []):
                        stretches[name].append((place_of(statement), end_of(block[-1])))
        return stretches

    @cached_property
    def inputs(self):
        """For each variable, the names that its values are made from."""
        inputs = defaultdict(set)
        for pairs in [*self.assignments.values(), *self.loop_assignments.values()]:
            for name, value in pairs:
                inputs[name] |= names_in(value)
        return inputs

    def dependencies(self, nodes):
        """The variables of this scope that the expressions depend on, directly or not."""
        found, pending = set(), [name for node in nodes for name in names_in(node)]
        for name in pending:
            if name in self.variables and name not in found:
                found.add(name)
                pending.extend(self.inputs[name])
        return frozenset(found)

    @cached_property
    def changes(self):
        """For each node, the variables that it or anything inside it changes."""
        changes = defaultdict(set)
        for node in self.nodes:
            names = {name for name, _ in self.assignments.get(node, [])}
            if name := bound_name(node):
                names = self.variables if name == "*" else {name}
            while names and node is not self.node:
                changes[node] |= names
                node = node.parent
        return changes

    def changed_by(self, node):
        return self.changes.get(node, ())

    def changed_by_any(self, nodes):
        if nodes not in self.block_changes:
            self.block_changes[nodes] = set().union(*map(self.changed_by, nodes))
        return self.block_changes[nodes]

    def last_change(self, name, node):
        """The nearest statement before or around the node that changes the variable, if any."""
        while node is not self.node:
            if name in self.changed_by(node):
                return node
            for _, block in ast.iter_fields(node.parent):
                if isinstance(block, list) and node in block:
                    for earlier in reversed(block[: block.index(node)]):
                        if name in self.changed_by(earlier):
                            return earlier
            node = node.parent
        return None

    @cached_property
    def changing_positions(self):
        """For each variable, the indexes in `body` of the statements that change it."""
        positions = defaultdict(list)
        for position, statement in enumerate(self.body):
            for name in self.changed_by(statement):
                positions[name].append(position)
        return positions

    @cached_property
    def mentions(self):
        """For each name, the innermost statements that use or bind it, here or in a nested scope."""
        mentions = defaultdict(set)
        for scope in self.with_descendants():
            for node in scope.nodes:
                if name := node.id if isinstance(node, ast.Name) else bound_name(node):
                    mentions[name].add(self.statement_of(node))
        return mentions

    @cached_property
    def volatile(self):
        """The names that may change in the middle of a statement, by `:=`, by `as` or from another scope."""
        names = set().union(*(child.volatile for child in self.children))
        for node in self.nodes:
            if isinstance(node, (ast.Global, ast.Nonlocal)):
                names.update(node.names)
            elif isinstance(node, ast.NamedExpr):
                names.add(node.target.id)
            elif isinstance(node, ast.withitem) and node.optional_vars:
                for later in node.parent.items[node.parent.items.index(node) + 1 :]:
                    names |= names_in(node.optional_vars) & names_in(later)
        return names

    @cached_property
    def risky_uses(self):
        """The uses of names, here and in nested scopes, that may change a list or a dict."""
        loads = [node for node in self.nodes if isinstance(node, ast.Name) and isinstance(node.ctx, ast.Load)]
        own = [(self, node) for node in loads if not only_reads(node)]
        return own + [use for child in self.children for use in child.risky_uses]

    @cached_property
    def escaping(self):
        """The names whose list or dict may change in a way that isn't followed."""
        names = {node.id for scope, node in self.risky_uses if scope is not self or not is_mutation_target(node)}

        # In a class, `+=` may add to the module's list.
        classes = [scope for scope in self.with_descendants()[1:] if isinstance(scope.node, ast.ClassDef)]
        additions = [node for scope in classes for node in scope.nodes if isinstance(node, ast.AugAssign)]
        return names | {bound_name(node.target) for node in additions}

    def can_follow(self, name, value):
        """Whether the variable keeps this value until one of the scope's own statements changes it."""
        if name in self.volatile or name in self.assigned_outside or has_mutable_part(value):
            return False
        return not (is_mutable(value) and (name in self.escaping or name in self.used_outside))


def names_in(node):
    return {each.id for each in ast.walk(node) if isinstance(each, ast.Name)}


def parse_module(file, contents):
    """Returns the file's top scope, and gives each node a `parent`."""
    module = Scope(ast.parse(contents), file)
    pending = [(module.node, module)]
    while pending:
        node, scope = pending.pop()
        scope.nodes.append(node)
        inner = Scope(node, file, scope) if isinstance(node, SCOPES) else scope
        for child in ast.iter_child_nodes(node):
            if not isinstance(child, ast.expr_context):
                child.parent = node
                pending.append((child, inner.parent if runs_outside(node, child) else inner))
    return module


def runs_outside(node, child):
    """Defaults, decorators, base classes and a comprehension's first iterable belong to the scope around."""
    if isinstance(node, DEFINITIONS):
        return not isinstance(child, ast.stmt)
    if isinstance(node, ast.Lambda):
        return child is node.args
    return isinstance(node, ast.comprehension) and child is node.parent.generators[0].iter
