"""Picks out the few calls that SQL could reach, since evaluating every call's arguments is slow."""
import ast
import re
from collections import defaultdict
from functools import cache

from .bindings import assigned_pairs, loop_pairs
from .drivers import FIRST_WORDS, looks_like_sql
from .expressions import TOO_COMPLEX, is_unfollowed_call
from .scopes import SCOPES
from .values import parts_of, start_of

WORD = "|".join(FIRST_WORDS)
BEGINNING = "|".join(word[:size] for word in FIRST_WORDS for size in range(3, len(word) + 1))
ENDING = "|".join(word[start:] for word in FIRST_WORDS for start in range(3))

# A literal that may give a query its first word, or the telling half of one that's split in two.
# Words that are common in English only count where nothing but a comment or a field comes before them.
FIRST_PIECE = re.compile(
    rf"""(?: {WORD.upper()} | select ) \s
       | (?: ^/? | \n | \*/ | [%)][-.\d]*+[sc] | \}} ) (?: [^\S\n] | \( )*+
         (?i: (?:{ENDING}) \s | (?:{BEGINNING}|{ENDING}) (?: $ | [%{{] ) )""",
    re.VERBOSE,
)
FIRST_WORD = re.compile(WORD, re.IGNORECASE)

# A word with more than this after it is taken to start SQL, since testing each would take quadratic time.
MAX_TESTED_TEXT = 1000


def is_first_piece(text):
    """SQL in the middle of a text counts too, since `strip` or `replace` may take away what's before it."""
    rests = (text[word.start() :] for word in FIRST_WORD.finditer(text))
    return FIRST_PIECE.search(text) or any(len(rest) > MAX_TESTED_TEXT or looks_like_sql(rest) for rest in rests)


def calls_near_sql(evaluator):
    """Follows each such literal through assignments, by name alone. Returns the calls it gets to, and their scopes."""
    pending, shared_uses = [], defaultdict(list)
    for scope in evaluator.application.scopes:
        for node in scope.nodes:
            if isinstance(node, ast.Attribute):
                shared_uses[node.attr].append((scope, node))
            elif isinstance(node, ast.alias):
                shared_uses[node.name].append((scope, node))
            elif isinstance(node, ast.Constant) and isinstance(node.value, str):
                if not isinstance(node.parent, ast.Expr) and is_first_piece(node.value):
                    pending.append((scope, node))

    calls, own_uses, shares = {}, cache(uses_by_name), cache(shares_first_piece)
    for scope, node in pending:
        node = taker_of(node)
        if isinstance(node, ast.Call):
            calls[node] = scope

        # A name's uses are taken out as they're followed, so each is followed once.
        for name, _ in assigned_pairs(node) or loop_pairs(node) or []:
            pending += own_uses(scope).pop(name, [])
            if name in shared_uses and shares(evaluator, scope, name):
                pending += shared_uses.pop(name)
    return calls


def shares_first_piece(evaluator, scope, name):
    """Many things have the same name, so one is only followed to other scopes if it really holds a piece."""
    try:
        is_shared = isinstance(scope.node, (ast.Module, ast.ClassDef)) and name in scope.variables
        with evaluator.forgetting_cycles():
            return is_shared and any(map(has_first_piece, evaluator.values_held(scope, name)))
    except TOO_COMPLEX:
        return True


def has_first_piece(value):
    return is_first_piece(start_of(value)) or any(map(has_first_piece, parts_of(value)))


def taker_of(node):
    """Returns the statement or the unknown call that gets whatever is built from this node, if any."""
    while True:
        match outer := node.parent:
            case ast.Subscript(_, unused) | ast.IfExp(unused) | ast.For(unused) if unused is node:
                return None
            case ast.Call(function) if is_unfollowed_call(outer):
                return None if function is node else outer
            case ast.stmt():
                return outer
            case _ if isinstance(outer, SCOPES):
                return None
        node = outer


def uses_by_name(owner):
    uses = defaultdict(list)
    for scope in owner.with_descendants():
        for node in scope.nodes:
            if isinstance(node, ast.Name):
                uses[node.id].append((scope, node))
    return uses
