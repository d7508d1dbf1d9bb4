"""An index of the application's code: its scopes, modules and classes, and the names that they share."""
import ast
import posixpath
from collections import defaultdict
from functools import cached_property

from .bindings import RECEIVERS
from .drivers import last_name


class Application:
    def __init__(self, modules):
        self.scopes = [scope for module in modules for scope in module.with_descendants()]
        self.classes = {scope.node: scope for scope in self.scopes if isinstance(scope.node, ast.ClassDef)}
        self.modules = defaultdict(list)  # by each ending of their paths, since we don't know sys.path
        for module in modules:
            path = path_of(posixpath.splitext(module.file)[0].removesuffix("__init__"))
            for start in range(len(path)):
                self.modules[path[start:]].append(module)
        self.base_names = self.find_base_names()
        self.mark_shared_names(modules)

    def nodes(self, kind):
        return (node for scope in self.scopes for node in scope.nodes if isinstance(node, kind))

    def find_base_names(self):
        """The names of classes that may have a subclass, even under another name."""
        origins = defaultdict(list)
        for node in self.nodes((ast.alias, ast.Assign, ast.AnnAssign)):
            if isinstance(node, ast.alias):
                origins[node.asname].append(ast.Name(node.name))
            elif node.value and not isinstance(node.value, ast.Call):  # A call gives an instance.
                for target in node.targets if isinstance(node, ast.Assign) else [node.target]:
                    origins[last_name(target)].append(node.value)

        names, pending = set(), [base for node in self.classes for base in node.bases]
        for expression in pending:
            for name in filter(None, map(last_name, ast.walk(expression))):
                names.add(name)
                pending += origins.pop(name, [])
        return names

    def mark_shared_names(self, modules):
        """We don't know what `x` is in `x.name`, so that counts for every module and class."""
        attributes = list(self.nodes(ast.Attribute))
        of_modules = [node for node in attributes if last_name(node.value) not in RECEIVERS]
        imported = {node.name for node in self.nodes(ast.alias)}
        for scopes, nodes in [(modules, of_modules), (self.classes.values(), attributes)]:
            assigned = {node.attr for node in nodes if not isinstance(node.ctx, ast.Load)}
            used = imported | {node.attr for node in nodes}
            for scope in scopes:
                scope.assigned_outside, scope.used_outside = assigned, used

    def builtin_called(self, scope, node):
        """If the node calls a name that the application hasn't taken for itself, returns that name."""
        match node:
            case ast.Call(ast.Name(name)) if not scope.owner_of(name) and name not in scope.module.volatile:
                return None if "*" in scope.module.variables and name in self.global_names else name
        return None

    @cached_property
    def global_names(self):
        return {name for scope in self.scopes if scope is scope.module for name in scope.variables}


def path_of(name):
    """Splits a path into its parts. The first marks its start, so that only the whole path matches it."""
    return ("/", *(part for part in posixpath.normpath(name).split("/") if part != "."))
