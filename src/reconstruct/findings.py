"""What the search has to say about one place in the code."""
import ast
from typing import NamedTuple

from .scopes import Scope

TOO_LARGE = "can't be reconstructed: it's too large or too complex"
UNTRACED = "looks like SQL, but wasn't traced to a database call"


class Finding(NamedTuple):
    scope: Scope
    node: ast.AST
    unchecked: str | None = None  # why it has no variants

    # Each text that its SQL may have, as strings and gaps in turn, with each batch of rows that may go with it.
    variants: tuple = ()
