"""Recognizes the code that changes a variable."""
import ast


def bound_name(node):
    """Returns the name that this very node binds or deletes, if any. `from x import *` gives "*"."""
    match node:
        case ast.Name(name, ast.Store() | ast.Del()):
            return name
        case ast.FunctionDef() | ast.AsyncFunctionDef() | ast.ClassDef():
            return node.name
        case ast.ExceptHandler() | ast.MatchAs() | ast.MatchStar():
            return node.name
        case ast.MatchMapping():
            return node.rest
        case ast.alias(name, asname):
            return asname or name.partition(".")[0]
    return None


def assigned_pairs(statement):
    """Returns each name that a simple assignment sets, with its expression, or None for other code."""
    match statement:
        case ast.Assign([ast.Name(name)], value) | ast.AnnAssign(ast.Name(name), _, ast.expr() as value):
            return [(name, value)]
        case ast.AugAssign(ast.Name(name) as target, operator, value):
            return [(name, ast.BinOp(target, operator, value))]
        case ast.Assign([ast.Tuple(targets)], ast.Tuple(values)) if len(targets) == len(values):
            pairs = list(zip(targets, values))
            if all(isinstance(target, ast.Name) and not isinstance(value, ast.Starred) for target, value in pairs):
                return [(target.id, value) for target, value in pairs]
    return None


def loop_pairs(statement):
    """The same for a loop's variable, which is the item at some unknown index."""
    match statement:
        case ast.For(ast.Name(name), items):
            return [(name, ast.Subscript(ast.Tuple([ast.Starred(items)]), ast.Name("<index>")))]
    return None
