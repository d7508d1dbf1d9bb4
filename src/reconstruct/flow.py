"""Follows some of a scope's variables along every path through its statements.

A state is the variables' values on one path. Keeping paths apart is what ties a query that's built
under conditions to the arguments that were collected under the same ones. Whatever isn't followed
exactly becomes Unknown, so the states always cover what can really happen.
"""
import ast
import bisect
from collections import defaultdict

from .values import MAX_ALTERNATIVES, Items, Unknown, truth


class Flow:
    def __init__(self, scope, names, evaluate_in):
        """`evaluate_in(state, node)` gives an expression's values on one path."""
        self.scope, self.names, self.evaluate_in = scope, names, evaluate_in
        self.recorded = defaultdict(list)  # the states before each statement that was run
        self.held = {name: [Unknown()] if name in scope.parameters else [] for name in names}

        # Only the statements that change these names are run, so a long module is cheap to ask about.
        self.positions = sorted({position for name in names for position in scope.changing_positions[name]})
        self.timeline = [[dict.fromkeys(names, Unknown())]]
        for position in self.positions:
            self.timeline.append(self.run([scope.body[position]], self.timeline[-1]))

    def states_before(self, statement):
        states = self.recorded.get(statement)
        if states is None:
            states = self.timeline[bisect.bisect_left(self.positions, self.scope.position_of(statement))]

        # A query in code that can't be reached is still reported.
        return self.merged(states) or self.timeline[0]

    def run(self, statements, states):
        for statement in statements:
            if isinstance(statement, (ast.While, ast.Match)):
                # A loop's condition and a case's guard may be tested after the statement has begun.
                states = self.forget(states, statement)
            self.recorded[statement] += states
            states = self.merged(self.step(statement, states))
        return states

    def step(self, statement, states):
        if statement in self.scope.assignments:
            return self.assign(self.scope.assignments[statement], states)

        match statement:
            case ast.If(test, body, orelse):
                taken = self.run(body, self.where(test, True, states))
                return taken + self.run(orelse, self.where(test, False, states))
            case ast.For() | ast.AsyncFor() | ast.While():
                return self.run_loop(statement, states)
            case ast.Try() | ast.TryStar():
                return self.run_try(statement, states)
            case ast.With(items, body) | ast.AsyncWith(items, body):
                # A context manager may swallow an exception from anywhere in its body.
                return self.run(body, self.forget(states, *items)) + self.forget(states, statement)
            case ast.Match(_, cases):
                return states + [state for case in cases for state in self.run(case.body, states)]
            case ast.Return() | ast.Raise() | ast.Break() | ast.Continue():
                return []
        return self.forget(states, statement)

    def run_loop(self, loop, states):
        # What the loop changes is unknown at the start of a pass and after a break.
        states = self.forget(states, loop)
        self.run(loop.body, self.assign(self.scope.loop_assignments.get(loop, []), states))
        return states + self.run(loop.orelse, states)

    def run_try(self, statement, states):
        finished = self.run(statement.body + statement.orelse, states)
        interrupted = self.forget(states, *statement.body)
        for handler in statement.handlers:
            caught = [self.updated(state, {handler.name: Unknown()}) for state in interrupted]
            finished = finished + self.run(handler.body, caught)
            if isinstance(statement, ast.TryStar):  # Several of its handlers may run in turn.
                interrupted = self.forget(interrupted, handler)

        self.run(statement.finalbody, self.forget(states, statement))
        return self.run(statement.finalbody, finished)

    def where(self, test, outcome, states):
        """Leaves out the paths on which a test such as `if conditions:` can't have this outcome."""
        match test:
            case ast.UnaryOp(ast.Not(), operand):
                return self.where(operand, not outcome, states)
            case ast.Name(name) if name in self.names:
                return [state for state in states if truth(state[name]) in (outcome, None)]
        return states

    def assign(self, pairs, states):
        followed = {name: node for name, node in pairs if name in self.names}
        results = []
        for state in states:
            for row in self.evaluate_in(state, ast.Tuple(list(followed.values()))):
                values = row.items if isinstance(row, Items) else [Unknown()] * len(followed)
                results.append(self.updated(state, dict(zip(followed, values))))
        return results

    def forget(self, states, *nodes):
        changed = set().union(*(self.scope.changed_by(node) for node in nodes))
        unknowns = dict.fromkeys(self.names & changed, Unknown())
        return self.merged([self.updated(state, unknowns) for state in states])

    def updated(self, state, changes):
        state = dict(state)
        for name, value in changes.items():
            if name in self.names:
                state[name] = value if self.scope.can_follow(name, value) else Unknown()
                self.held[name].append(state[name])
        return state

    def merged(self, states):
        states = list({tuple(state.values()): state for state in states}.values())
        if len(states) <= MAX_ALTERNATIVES:
            return states
        varying = [name for name in self.names if any(state[name] != states[0][name] for state in states)]
        return [self.updated(states[0], dict.fromkeys(varying, Unknown()))]
