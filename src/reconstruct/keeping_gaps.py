"""Evaluates the SQL of a known call that has a gap."""
from functools import cache, partial

from . import gaps
from .evaluator import Evaluator
from .flow import Flow
from .own_sql import Unfollowed
from .values import Repeated, Unknown, has_own_sql


class GapFlow(Flow):
    """Where Flow gives up on a value, this remembers whether that hid the application's own SQL."""

    def given_up(self, name, value):
        # If just the list of placeholders may change, and not its variable, the gap keeps its name.
        if isinstance(value, Repeated) and self.scope.can_follow(name, Unknown()):
            return Unknown(value.source)
        return Unknown(has_own_sql=has_own_sql(value))

    def collapsed(self, states, names):
        return {name: Unknown(has_own_sql=any(has_own_sql(state[name]) for state in states)) for name in names}


class GapEvaluator(Evaluator):
    """Makes a Gapped of a text with an unknown part.

    It's only for SQL that has a gap, since such texts would count toward other calls' MAX_ALTERNATIVES.
    """

    flow_kind = GapFlow

    def operations(self, scope, state):
        builtin = partial(self.application.builtin_called, scope)
        return partial(gaps.apply, builtin), partial(gaps.sketch, builtin, partial(self.evaluate, scope, state))


class OwnSqlFlow(GapFlow):
    """Also asks whether the statements in which it loses track of a variable may put such SQL there."""

    def lose_track(self, states, *nodes):
        if not (names := self.names & self.scope.changed_by_any(nodes)):
            return self.merged(states)
        self.mark_lost(names)
        code = self.evaluator.unfollowed(self.scope, nodes)
        unknowns = [{name: Unknown(has_own_sql=code.may_leave_sql(name, state)) for name in names} for state in states]
        return self.merged(list(map(self.updated, states, unknowns)))


class OwnSqlEvaluator(GapEvaluator):
    """Also finds the application's own SQL in what a loop, a `try` or a `with` may leave in a variable."""

    flow_kind = OwnSqlFlow

    def __init__(self, application):
        super().__init__(application)

        # Our flows ask about such statements while they're being run, so another evaluator has to look inside.
        inner = GapEvaluator(application)
        inner.being_found = self.being_found  # A cycle of imports may pass through both.
        self.unfollowed = cache(partial(Unfollowed, inner))
