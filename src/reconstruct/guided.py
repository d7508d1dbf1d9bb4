"""Saves a long scope from being run again for each query that has a variable of its own.

The variables that many statements share are followed once, by a Guide. A query's flow only runs the
statements that mention its own variables, and takes what happens between them from the guide. It
does so only while its states are exactly the guide's, so it gives the same answers as a plain Flow.
"""
import ast
from bisect import bisect_left, bisect_right
from functools import cache

from .flow import Flow
from .scopes import place_of
from .values import are_identical

# A scope with no more assignments than this is quicker to run again.
SHORT_SCOPE = 30


def shared_names(scope, names):
    """The ones to leave to a guide. Any choice is right, so long as it has all that they depend on."""
    length = len(scope.assignments)
    if length <= SHORT_SCOPE:
        return names
    return scope.dependencies(ast.Name(name) for name in names if len(scope.mentions[name]) ** 2 > length)


@cache
def guided_kinds(flow_kind):
    """A Guide and a GuidedFlow for a subclass of Flow. They choose the statements to run, and it runs each one."""
    return [type(role.__name__, (role, flow_kind), {}) for role in (Guide, GuidedFlow)]


class Guide(Flow):
    def run_scope(self):
        super().run_scope()
        self.statements = [self.scope.body[position] for position in self.positions]
        self.covered = set(self.positions)

    def record(self, statement, states):
        self.recorded[statement] = states  # A `finally` is run twice, and the two mustn't be mixed.

    def cover(self, position):
        """Records the states inside one of the scope's statements, even if it changes none of our variables."""
        if position not in self.covered:
            self.run([self.scope.body[position]], self.states_at(position))
            self.covered.add(position)


class GuidedFlow(Flow):
    """Only knows the states before statements that mention its own variables, and not all that's `held`."""

    def __init__(self, names, guide):
        self.guide = guide
        self.stops = set().union(*(guide.scope.mentions[name] for name in [*names - guide.names, "*"]))
        self.places = sorted(map(place_of, self.stops))
        super().__init__(guide.evaluator, guide.scope, names)

    def run_scope(self):
        self.positions, self.timeline = sorted(set(map(self.scope.position_of, self.stops))), []
        states, done = self.start, 0
        for position in self.positions:
            states = self.run(self.guide.statements[done : bisect_left(self.guide.positions, position)], states)
            self.timeline.append(states)
            if not self.names.isdisjoint(self.scope.changed_by(self.scope.body[position])):
                self.guide.cover(position)
                states = self.run([self.scope.body[position]], states)
            done = bisect_right(self.guide.positions, position)

    def skip(self, statements, index, states):
        if index == len(statements):
            return index, states
        stop = bisect_left(self.places, place_of(statements[index]))
        if stop == len(self.places):
            return len(statements), []  # Nothing after the last stop is asked about.

        # The statement that holds the next stop, or else the last one.
        target = bisect_right(statements, self.places[stop], key=place_of) - 1
        if target == index or not states:
            return target, states
        if not self.is_in_step(states, self.guide.recorded[statements[index]]):
            return index, states
        return target, [states[0] | shared for shared in self.guide.recorded[statements[target]]]

    def is_in_step(self, states, guide_states):
        """Whether the states are the guide's, each with the same values for our own variables."""
        return len(states) == len(guide_states) and all(
            are_identical(state[name], value)
            for state, shared in zip(states, guide_states)
            for name, value in (states[0] | shared).items()
        )
