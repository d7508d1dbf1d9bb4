"""Follows some of a scope's variables along every path through its statements.

A state is the variables' values on one path. Keeping paths apart is what ties a query that's built
under conditions to the arguments that were collected under the same ones. Whatever isn't followed
exactly becomes Unknown, so the states always cover what can really happen.
"""
import ast
import bisect
from collections import defaultdict

from .expressions import is_unfollowed_call
from .scopes import LOOPS, place_of
from .starts import standing_for
from .values import MAX_ALTERNATIVES, Items, Repeated, Unknown, distinct, has_own_sql, truth

START = (0, 0)  # a place that comes before every statement

# If a loop's first pass leaves more states than this, its second starts from one that stands for them all.
MAX_REPEATED_STATES = 100


class Flow:
    def __init__(self, scope, names, evaluate_in, unfollowed=None):
        """`evaluate_in(state, node)` gives an expression's values on one path.

        In the search for gaps, `unfollowed(scope, statements)` gives an `own_sql.Unfollowed`.
        """
        self.scope, self.names, self.evaluate_in, self.unfollowed = scope, names, evaluate_in, unfollowed
        self.recorded = defaultdict(list)  # the states before each statement that was run
        self.place = START  # of the statement that's being run

        # Each value that a variable is given, with the places that give it, and the places that lose track of it.
        self.held = {name: {Unknown(): {START}} if name in scope.parameters else {} for name in names}
        self.lost = defaultdict(set)

        self.start = [dict.fromkeys(names, Unknown())]
        self.run_scope()

    def run_scope(self):
        # Only the statements that change these names are run, so a long module is cheap to ask about.
        self.positions = sorted({position for name in self.names for position in self.scope.changing_positions[name]})
        self.timeline = [self.start]
        for position in self.positions:
            self.timeline.append(self.run([self.scope.body[position]], self.timeline[-1]))

    def states_at(self, position):
        return self.timeline[bisect.bisect_left(self.positions, position)]

    def paths_to(self, statement):
        states = self.recorded.get(statement)
        return self.states_at(self.scope.position_of(statement)) if states is None else states

    def states_before(self, statement):
        # A query in code that can't be reached is still reported.
        return self.merged(self.paths_to(statement)) or self.start

    def run(self, statements, states):
        outer_place = self.place
        index, states = self.skip(statements, 0, states)
        while index < len(statements):
            statement = statements[index]
            self.place = place_of(statement)
            if isinstance(statement, (ast.While, ast.Match)):
                states = self.begun(states, statement)
            self.record(statement, states)
            index, states = self.skip(statements, index + 1, self.merged(self.step(statement, states)))
        self.place = outer_place
        return states

    def skip(self, statements, index, states):
        """Returns the first index from this one on whose statement has to be run, and the states before it."""
        return index, states

    def record(self, statement, states):
        self.recorded[statement] += states

    def begun(self, states, statement):
        """A loop's condition and a case's guard may be tested after the statement has begun."""
        return self.lose_track(states, statement)

    def interrupted(self, states, statements):
        """The states in which statements that were just run may have stopped partway."""
        return self.lose_track(states, *statements)

    def step(self, statement, states):
        if statement in self.scope.assignments:
            return self.assign(self.scope.assignments[statement], states)

        match statement:
            case ast.If(test, body, orelse):
                taken = self.run(body, self.where(test, True, states))
                return taken + self.run(orelse, self.where(test, False, states))
            case ast.For() | ast.AsyncFor() | ast.While():
                return self.run_loop(statement, states)
            case ast.Try() | ast.TryStar():
                return self.run_try(statement, states)
            case ast.With(items, body) | ast.AsyncWith(items, body):
                # A context manager may swallow an exception from anywhere in its body.
                states = self.forget(states, *items)
                return self.run(body, states) + self.interrupted(states, body)
            case ast.Match(_, cases):
                return states + [state for case in cases for state in self.run(case.body, states)]
            case ast.Return() | ast.Raise() | ast.Break() | ast.Continue():
                return []
            case ast.ImportFrom() | ast.AnnAssign():  # `import *` or a bare annotation may leave a variable as it was.
                return self.lose_track(states, statement)
        return self.forget(states, statement)

    def run_loop(self, loop, states):
        # What the loop changes is unknown at the start of a pass and after a break.
        states = self.lose_track(states, loop)
        self.run(loop.body, self.with_next_item(loop, states))
        return states + self.run(loop.orelse, states)

    def with_next_item(self, loop, states):
        if isinstance(loop, ast.While):
            return states
        return self.assign(self.scope.loop_assignments.get(loop, []), self.forget(states, loop.target))

    def run_try(self, statement, states):
        finished = self.run(statement.body + statement.orelse, states)
        interrupted = self.interrupted(states, statement.body)
        for handler in statement.handlers:
            caught = [self.updated(state, {handler.name: Unknown()}, place_of(handler)) for state in interrupted]
            finished = finished + self.run(handler.body, caught)
            if isinstance(statement, ast.TryStar):  # Several of its handlers may run in turn.
                interrupted = self.lose_track(interrupted, handler)

        parts = statement.body + statement.handlers + statement.orelse + statement.finalbody
        self.run(statement.finalbody, self.interrupted(states, parts))
        return self.run(statement.finalbody, finished)

    def where(self, test, outcome, states):
        """Leaves out the paths on which a test such as `if conditions:` can't have this outcome."""
        match test:
            case ast.UnaryOp(ast.Not(), operand):
                return self.where(operand, not outcome, states)
            case ast.Name(name) if name in self.names:
                return [state for state in states if truth(state[name]) in (outcome, None)]
        return states

    def assign(self, pairs, states):
        followed = {name: node for name, node in pairs if name in self.names}
        results = []
        for state in states:
            for row in self.evaluate_in(state, ast.Tuple(list(followed.values()))):
                values = row.items if isinstance(row, Items) else [Unknown()] * len(followed)
                results.append(self.updated(state, dict(zip(followed, values))))
        return results

    def forget(self, states, *nodes):
        unknowns = dict.fromkeys(self.names & self.scope.changed_by_any(nodes), Unknown())
        return self.merged([self.updated(state, unknowns) for state in states])

    def lose_track(self, states, *nodes):
        """Forgets what some code changes, where any part of it may have run."""
        names = self.names & self.scope.changed_by_any(nodes)
        for name in names:
            self.lost[name].add(self.place)
        if not names or not self.unfollowed:
            return self.forget(states, *nodes)

        code = self.unfollowed(self.scope, nodes)
        unknowns = [{name: Unknown(has_own_sql=code.may_leave_sql(name, state)) for name in names} for state in states]
        return self.merged(list(map(self.updated, states, unknowns)))

    def updated(self, state, changes, place=None):
        state = dict(state)
        for name, value in changes.items():
            if name in self.names:
                if isinstance(value, Repeated) and not self.scope.can_follow(name, value):
                    value = Unknown(value.source)
                state[name] = value if self.scope.can_follow(name, value) else Unknown(has_own_sql=has_own_sql(value))
                self.held[name].setdefault(state[name], set()).add(place or self.place)
        return state

    def merged(self, states, limit=MAX_ALTERNATIVES):
        states = list({tuple(state.values()): state for state in states}.values())
        if len(states) <= limit:
            return states
        varying = [name for name in self.names if any(state[name] != states[0][name] for state in states)]
        for name in varying:
            self.lost[name].add(self.place)
        return [self.updated(states[0], self.collapsed(states, varying))]

    def collapsed(self, states, names):
        """One value for each of these variables, in place of those that it has in too many states."""
        return {name: Unknown(has_own_sql=any(has_own_sql(state[name]) for state in states)) for name in names}


class FlowKeepingStarts(Flow):
    """Where Flow gives up on a variable, this also keeps values that it's seen to have there."""

    is_repeating = False  # whether some loop is on its second pass

    def begun(self, states, statement):
        return states  # `run_loop` records the later ones.

    def interrupted(self, states, statements):
        nodes = [node for statement in statements for node in ast.walk(statement) if node in self.recorded]
        seen = [state for node in nodes if self.may_stop(node) for state in self.recorded[node]]
        return seen + super().interrupted(states, statements)

    def may_stop(self, statement):
        """Building a query isn't taken to fail, or a handler that logs it would be listed for each half of it."""
        if statement in self.scope.assignments or isinstance(statement, ast.If):
            return any(map(may_fail, ast.walk(statement.test if isinstance(statement, ast.If) else statement)))
        return not isinstance(statement, (ast.Try, ast.TryStar))

    def run_loop(self, loop, states):
        states = states + self.lose_track(states, loop)
        states = self.merged(states + self.run_pass(loop, states))

        # A second pass shows the body what the first has left.
        # During one, only the innermost loops repeat, or each level of nesting would double the work.
        if not self.is_repeating or not any(isinstance(node, LOOPS) for node in ast.walk(loop) if node is not loop):
            was_repeating, self.is_repeating = self.is_repeating, True
            states = self.merged(states + self.run_pass(loop, self.merged(states, MAX_REPEATED_STATES)))
            self.is_repeating = was_repeating

        if isinstance(loop, ast.While):
            self.recorded[loop] += states  # Its condition is tested after each pass.
        return self.jumping(loop, ast.Break) + self.run(loop.orelse, states)

    def run_pass(self, loop, states):
        return self.run(loop.body, self.with_next_item(loop, states)) + self.jumping(loop, ast.Continue)

    def jumping(self, loop, kind):
        jumps = [node for node in ast.walk(loop) if isinstance(node, kind) and self.scope.loop_of(node) is loop]
        return [state for node in jumps for state in self.recorded.get(node, [])]

    def collapsed(self, states, names):
        return {name: standing_for(distinct(state[name] for state in states)) for name in names}


def may_fail(node):
    if isinstance(node, ast.Attribute):
        return node is not getattr(node.parent, "func", None)
    return isinstance(node, ast.Subscript) or is_unfollowed_call(node)
