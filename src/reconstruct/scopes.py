"""Divides a file's syntax tree into Python's scopes."""
import ast

DEFINITIONS = (ast.FunctionDef, ast.AsyncFunctionDef, ast.ClassDef)
COMPREHENSIONS = (ast.ListComp, ast.SetComp, ast.DictComp, ast.GeneratorExp)
SCOPES = (*DEFINITIONS, *COMPREHENSIONS, ast.Lambda)


class Scope:
    """A module, class, function, lambda or comprehension, and the nodes that are evaluated in it."""

    def __init__(self, node, file, parent=None):
        self.node, self.file, self.parent = node, file, parent
        self.nodes, self.children = [], []
        self.path = parent.path if parent else ()
        if isinstance(node, DEFINITIONS):
            self.path += (node.name,)
        if parent:
            parent.children.append(self)

    @property
    def function(self):
        return ".".join(self.path) or "<module>"

    def with_descendants(self):
        scopes = [self]
        for scope in scopes:
            scopes.extend(scope.children)
        return scopes


def parse_module(file, contents):
    """Returns the file's top scope, and gives each node a `parent`."""
    module = Scope(ast.parse(contents), file)
    pending = [(module.node, module)]
    while pending:
        node, scope = pending.pop()
        scope.nodes.append(node)
        inner = Scope(node, file, scope) if isinstance(node, SCOPES) else scope
        for child in ast.iter_child_nodes(node):
            if not isinstance(child, ast.expr_context):
                child.parent = node
                pending.append((child, inner.parent if runs_outside(node, child) else inner))
    return module


def runs_outside(node, child):
    """Defaults, decorators, base classes and a comprehension's first iterable belong to the scope around."""
    if isinstance(node, DEFINITIONS):
        return not isinstance(child, ast.stmt)
    if isinstance(node, ast.Lambda):
        return child is node.args
    return isinstance(node, ast.comprehension) and child is node.parent.generators[0].iter
