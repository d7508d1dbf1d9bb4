"""Evaluates the SQL of a known call that has a gap."""
from functools import cache, partial

from . import gaps
from .evaluator import Evaluator
from .own_sql import Unfollowed


class GapEvaluator(Evaluator):
    """Makes a Gapped of a text with an unknown part.

    It's only for SQL that has a gap, since such texts would count toward other calls' MAX_ALTERNATIVES.
    """

    def operations(self, scope, state):
        builtin = partial(self.application.builtin_called, scope)
        return partial(gaps.apply, builtin), partial(gaps.sketch, builtin, partial(self.evaluate, scope, state))


class OwnSqlEvaluator(GapEvaluator):
    """Also finds the application's own SQL in what a loop, a `try` or a `with` may leave in a variable."""

    def __init__(self, application):
        super().__init__(application)

        # Our flows ask about such statements while they're being run, so another evaluator has to look inside.
        inner = GapEvaluator(application)
        inner.being_found = self.being_found  # A cycle of imports may pass through both.
        self.unfollowed = cache(partial(Unfollowed, inner))
