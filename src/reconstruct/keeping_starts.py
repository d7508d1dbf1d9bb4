"""Evaluates the arguments of unknown calls, where all that matters is whether one may start with SQL."""
import ast
from functools import partial

from . import starts
from .evaluator import Evaluator
from .expressions import is_unfollowed_call
from .flow import Flow
from .scopes import LOOPS
from .values import Unknown, distinct

# If a loop's first pass leaves more states than this, its second starts from one that stands for them all.
MAX_REPEATED_STATES = 100


class StartFlow(Flow):
    """Where Flow gives up on a variable, this also keeps values that it's seen to have there."""

    is_repeating = False  # whether some loop is on its second pass

    def begun(self, states, statement):
        return states  # `run_loop` records the later ones.

    def interrupted(self, states, statements):
        nodes = [node for statement in statements for node in ast.walk(statement) if node in self.recorded]
        seen = [state for node in nodes if self.may_stop(node) for state in self.recorded[node]]
        return seen + super().interrupted(states, statements)

    def may_stop(self, statement):
        """Building a query isn't taken to fail, or a handler that logs it would be listed for each half of it."""
        if statement in self.scope.assignments or isinstance(statement, ast.If):
            return any(map(may_fail, ast.walk(statement.test if isinstance(statement, ast.If) else statement)))
        return not isinstance(statement, (ast.Try, ast.TryStar))

    def run_loop(self, loop, states):
        states = states + self.lose_track(states, loop)
        states = self.merged(states + self.run_pass(loop, states))

        # A second pass shows the body what the first has left.
        # During one, only the innermost loops repeat, or each level of nesting would double the work.
        if not self.is_repeating or not any(isinstance(node, LOOPS) for node in ast.walk(loop) if node is not loop):
            was_repeating, self.is_repeating = self.is_repeating, True
            states = self.merged(states + self.run_pass(loop, self.merged(states, MAX_REPEATED_STATES)))
            self.is_repeating = was_repeating

        if isinstance(loop, ast.While):
            self.recorded[loop] += states  # Its condition is tested after each pass.
        return self.jumping(loop, ast.Break) + self.run(loop.orelse, states)

    def run_pass(self, loop, states):
        return self.run(loop.body, self.with_next_item(loop, states)) + self.jumping(loop, ast.Continue)

    def jumping(self, loop, kind):
        jumps = [node for node in ast.walk(loop) if isinstance(node, kind) and self.scope.loop_of(node) is loop]
        return [state for node in jumps for state in self.recorded.get(node, [])]

    def collapsed(self, states, names):
        return {name: starts.standing_for(distinct(state[name] for state in states)) for name in names}


def may_fail(node):
    if isinstance(node, ast.Attribute):
        return node is not getattr(node.parent, "func", None)
    return isinstance(node, ast.Subscript) or is_unfollowed_call(node)


class StartEvaluator(Evaluator):
    """Makes a Partial of a text with an unknown part, and follows an import even if it isn't sure of the file.

    Known calls aren't reconstructed by it, since Partials would count toward their MAX_ALTERNATIVES.
    """

    flow_kind = StartFlow

    def operations(self, scope, state):
        return partial(starts.apply, scope), None

    def guided_flow(self, scope, names):
        return None  # Our flow looks back at the states before statements that a guided one would skip.

    def is_submodule(self, modules, path, name):
        if super().is_submodule(modules, path, name):
            return True

        # The package's __init__.py may have `from . import name`, which would otherwise be a cycle.
        return (*path, name) in self.application.modules and (modules[0], name) in self.being_found

    def held_by_any(self, modules, name):
        values = []
        for module in modules:
            if name in module.variables:
                values += self.values_held(module, name)
        return distinct([*values, Unknown()])
