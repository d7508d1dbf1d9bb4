"""Recognizes the code that changes a variable."""
import ast

from .drivers import ARGUMENT_POSITIONS, last_name

# Calls that neither change nor keep a list or a dict that they're given.
READING_CALLS = {*ARGUMENT_POSITIONS, "format", "join", "len", "list", "print", "repr", "str", "tuple"}

RECEIVERS = ("self", "cls")


class Imported(ast.expr):
    """Stands for a module in the expression that an import assigns. `level` counts its leading dots."""
    _fields = __match_args__ = ("level", "parts")


class ClassObject(ast.expr):
    """Stands for the class that a `class` statement assigns."""

    def __init__(self, statement):
        self.statement = statement


class FunctionObject(ast.expr):
    """Stands for the function that a `def` statement assigns."""


def bound_name(node):
    """Returns the name that this very node binds or deletes, if any. `from x import *` gives "*"."""
    match node:
        case ast.Name(name, ast.Store() | ast.Del()):
            return name
        case ast.FunctionDef() | ast.AsyncFunctionDef() | ast.ClassDef():
            return node.name
        case ast.ExceptHandler() | ast.MatchAs() | ast.MatchStar():
            return node.name
        case ast.MatchMapping():
            return node.rest
        case ast.alias(name, asname):
            return asname or name.partition(".")[0]
    return None


def mutation(statement):
    """If the statement adds to a list or a dict, returns its name and an expression for the result."""
    match statement:
        case ast.Expr(ast.Call(ast.Attribute(ast.Name(name) as target, "append"), [item], [])):
            return name, ast.List([ast.Starred(target), item])
        case ast.Expr(ast.Call(ast.Attribute(ast.Name(name) as target, "extend"), [items], [])):
            return name, ast.List([ast.Starred(target), ast.Starred(items)])
        case ast.Assign([ast.Subscript(ast.Name(name) as target, key)], value):
            return name, ast.Dict([None, key], [target, value])
    return None


def is_mutation_target(node):
    """Whether this name is what a statement that `mutation` knows adds to."""
    if not isinstance(node.parent, (ast.Attribute, ast.Subscript)) or node.parent.value is not node:
        return False
    outer = node.parent.parent
    if isinstance(outer, ast.Call):
        return outer.func is node.parent and mutation(outer.parent) is not None
    return isinstance(node.parent.ctx, ast.Store) and mutation(outer) is not None


def only_reads(node):
    """Whether this use of a name can't change the list or dict that it holds, now or later."""
    match node.parent:
        case ast.Call(function):
            return last_name(function) in READING_CALLS
        case ast.keyword(name) as keyword:
            return name is None or last_name(getattr(keyword.parent, "func", None)) in READING_CALLS
        case ast.Attribute(_, method):
            return method in ("get", "items", "keys", "values")
        case ast.Dict(keys, values):
            return (None, node) in zip(keys, values)
        case ast.IfExp(test):
            return node is test
        case ast.Subscript(ctx=ast.Load()) | ast.Starred() | ast.FormattedValue() | ast.AugAssign():
            return True
        case ast.BinOp() | ast.UnaryOp() | ast.Compare() | ast.If() | ast.For() | ast.comprehension():
            return True
    return False


def assigned_pairs(statement):
    """Returns each name that a simple assignment sets, with its expression, or None for other code."""
    if pair := mutation(statement):
        return [pair]
    match statement:
        case ast.Assign([ast.Name(name)], value) | ast.AnnAssign(ast.Name(name), _, ast.expr() as value):
            return [(name, value)]
        case ast.AugAssign(ast.Name(name) as target, operator, value):
            return [(name, ast.BinOp(target, operator, value))]
        case ast.ClassDef(name, decorator_list=[]):
            return [(name, ClassObject(statement))]
        case ast.FunctionDef(name):
            return [(name, FunctionObject())]
        case ast.Import(aliases):
            return [(bound_name(each), imported_by(each)) for each in aliases]
        case ast.ImportFrom(module, aliases, level) if aliases[0].name != "*":
            source = Imported(level, module.split(".") if module else [])
            return [(bound_name(each), ast.Attribute(source, each.name)) for each in aliases]
        case ast.Assign([ast.Tuple(targets)], ast.Tuple(values)) if len(targets) == len(values):
            pairs = list(zip(targets, values))
            if all(isinstance(target, ast.Name) and not isinstance(value, ast.Starred) for target, value in pairs):
                return [(target.id, value) for target, value in pairs]
    return None


def imported_by(alias):
    """`import a.b` binds the package a, while `import a.b as c` binds a.b itself."""
    parts = alias.name.split(".")
    return Imported(0, parts if alias.asname else parts[:1])


def loop_pairs(statement):
    """The same for a loop's variable, which is the item at some unknown index."""
    match statement:
        case ast.For(ast.Name(name), items):
            return [(name, ast.Subscript(ast.Tuple([ast.Starred(items)]), ast.Name("<index>")))]
    return None
