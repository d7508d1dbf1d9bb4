"""Follows some of a scope's variables along every path through its statements.

A state is the variables' values on one path. Keeping paths apart is what ties a query that's built
under conditions to the arguments that were collected under the same ones. Whatever isn't followed
exactly becomes Unknown, so the states always cover what can really happen.
"""
import ast
import bisect
from collections import defaultdict

from .scopes import place_of
from .values import MAX_ALTERNATIVES, Items, Unknown, truth

START = (0, 0)  # a place that comes before every statement


class Flow:
    """Keeps nothing of a value that it gives up on. The subclasses in `keeping_gaps` and `keeping_starts` keep more."""

    def __init__(self, evaluator, scope, names):
        self.evaluator, self.scope, self.names = evaluator, scope, names
        self.recorded = defaultdict(list)  # the states before each statement that was run
        self.place = START  # of the statement that's being run

        # Each value that a variable is given, with the places that give it, and the places that lose track of it.
        self.held = {name: {Unknown(): {START}} if name in scope.parameters else {} for name in names}
        self.lost = defaultdict(set)

        self.start = [dict.fromkeys(names, Unknown())]
        self.run_scope()

    def run_scope(self):
        # Only the statements that change these names are run, so a long module is cheap to ask about.
        self.positions = sorted({position for name in self.names for position in self.scope.changing_positions[name]})
        self.timeline = [self.start]
        for position in self.positions:
            self.timeline.append(self.run([self.scope.body[position]], self.timeline[-1]))

    def states_at(self, position):
        return self.timeline[bisect.bisect_left(self.positions, position)]

    def paths_to(self, statement):
        states = self.recorded.get(statement)
        return self.states_at(self.scope.position_of(statement)) if states is None else states

    def states_before(self, statement):
        # A query in code that can't be reached is still reported.
        return self.merged(self.paths_to(statement)) or self.start

    def run(self, statements, states):
        outer_place = self.place
        index, states = self.skip(statements, 0, states)
        while index < len(statements):
            statement = statements[index]
            self.place = place_of(statement)
            if isinstance(statement, (ast.While, ast.Match)):
                states = self.begun(states, statement)
            self.record(statement, states)
            index, states = self.skip(statements, index + 1, self.merged(self.step(statement, states)))
        self.place = outer_place
        return states

    def skip(self, statements, index, states):
        """Returns the first index from this one on whose statement has to be run, and the states before it."""
        return index, states

    def record(self, statement, states):
        self.recorded[statement] += states

    def begun(self, states, statement):
        """A loop's condition and a case's guard may be tested after the statement has begun."""
        return self.lose_track(states, statement)

    def interrupted(self, states, statements):
        """The states in which statements that were just run may have stopped partway."""
        return self.lose_track(states, *statements)

    def step(self, statement, states):
        if statement in self.scope.assignments:
            return self.assign(self.scope.assignments[statement], states)

        match statement:
            case ast.If(test, body, orelse):
                taken = self.run(body, self.where(test, True, states))
                return taken + self.run(orelse, self.where(test, False, states))
            case ast.For() | ast.AsyncFor() | ast.While():
                return self.run_loop(statement, states)
            case ast.Try() | ast.TryStar():
                return self.run_try(statement, states)
            case ast.With(items, body) | ast.AsyncWith(items, body):
                # A context manager may swallow an exception from anywhere in its body.
                states = self.forget(states, *items)
                return self.run(body, states) + self.interrupted(states, body)
            case ast.Match(_, cases):
                return states + [state for case in cases for state in self.run(case.body, states)]
            case ast.Return() | ast.Raise() | ast.Break() | ast.Continue():
                return []
            case ast.ImportFrom() | ast.AnnAssign():  # `import *` or a bare annotation may leave a variable as it was.
                return self.lose_track(states, statement)
        return self.forget(states, statement)

    def run_loop(self, loop, states):
        # What the loop changes is unknown at the start of a pass and after a break.
        states = self.lose_track(states, loop)
        self.run(loop.body, self.with_next_item(loop, states))
        return states + self.run(loop.orelse, states)

    def with_next_item(self, loop, states):
        if isinstance(loop, ast.While):
            return states
        return self.assign(self.scope.loop_assignments.get(loop, []), self.forget(states, loop.target))

    def run_try(self, statement, states):
        finished = self.run(statement.body + statement.orelse, states)
        interrupted = self.interrupted(states, statement.body)
        for handler in statement.handlers:
            caught = [self.updated(state, {handler.name: Unknown()}, place_of(handler)) for state in interrupted]
            finished = finished + self.run(handler.body, caught)
            if isinstance(statement, ast.TryStar):  # Several of its handlers may run in turn.
                interrupted = self.lose_track(interrupted, handler)

        parts = statement.body + statement.handlers + statement.orelse + statement.finalbody
        self.run(statement.finalbody, self.interrupted(states, parts))
        return self.run(statement.finalbody, finished)

    def where(self, test, outcome, states):
        """Leaves out the paths on which a test such as `if conditions:` can't have this outcome."""
        match test:
            case ast.UnaryOp(ast.Not(), operand):
                return self.where(operand, not outcome, states)
            case ast.Name(name) if name in self.names:
                return [state for state in states if truth(state[name]) in (outcome, None)]
        return states

    def assign(self, pairs, states):
        followed = {name: node for name, node in pairs if name in self.names}
        results = []
        for state in states:
            for row in self.evaluator.evaluate(self.scope, state, ast.Tuple(list(followed.values()))):
                values = row.items if isinstance(row, Items) else [Unknown()] * len(followed)
                results.append(self.updated(state, dict(zip(followed, values))))
        return results

    def forget(self, states, *nodes):
        unknowns = dict.fromkeys(self.names & self.scope.changed_by_any(nodes), Unknown())
        return self.merged([self.updated(state, unknowns) for state in states])

    def lose_track(self, states, *nodes):
        """Forgets what some code changes, where any part of it may have run."""
        self.mark_lost(self.names & self.scope.changed_by_any(nodes))
        return self.forget(states, *nodes)

    def mark_lost(self, names):
        for name in names:
            self.lost[name].add(self.place)

    def updated(self, state, changes, place=None):
        state = dict(state)
        for name, value in changes.items():
            if name in self.names:
                state[name] = value if self.scope.can_follow(name, value) else self.given_up(name, value)
                self.held[name].setdefault(state[name], set()).add(place or self.place)
        return state

    def given_up(self, name, value):
        """What a variable has in place of a value that may change without our seeing it."""
        return Unknown()

    def merged(self, states, limit=MAX_ALTERNATIVES):
        states = list({tuple(state.values()): state for state in states}.values())
        if len(states) <= limit:
            return states
        varying = [name for name in self.names if any(state[name] != states[0][name] for state in states)]
        self.mark_lost(varying)
        return [self.updated(states[0], self.collapsed(states, varying))]

    def collapsed(self, states, names):
        """One value for each of these variables, in place of those that it has in too many states."""
        return dict.fromkeys(names, Unknown())
