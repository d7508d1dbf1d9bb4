"""Evaluates the arguments of unknown calls, where all that matters is whether one may start with SQL."""
from functools import partial

from . import starts
from .evaluator import Evaluator
from .flow import FlowKeepingStarts
from .values import Unknown, distinct


class StartEvaluator(Evaluator):
    """Makes a Partial of a text with an unknown part, and follows an import even if it isn't sure of the file.

    Known calls aren't reconstructed by it, since Partials would count toward their MAX_ALTERNATIVES.
    """

    flow_kind = FlowKeepingStarts

    def operations(self, scope, state):
        return partial(starts.apply, scope), None

    def guided_flow(self, scope, names):
        return None  # Our flow looks back at the states before statements that a guided one would skip.

    def is_submodule(self, modules, path, name):
        if super().is_submodule(modules, path, name):
            return True

        # The package's __init__.py may have `from . import name`, which would otherwise be a cycle.
        return (*path, name) in self.application.modules and (modules[0], name) in self.being_found

    def held_by_any(self, modules, name):
        values = []
        for module in modules:
            if name in module.variables:
                values += self.values_held(module, name)
        return distinct([*values, Unknown()])
