"""Evaluates an expression where it stands in the application, by looking up the names in it."""
import ast
from functools import partial

from .expressions import evaluate
from .flow import Flow
from .values import Unknown, distinct


class Application:
    def __init__(self):
        self.flows = {}

    def evaluate_together(self, scope, site, nodes):
        """For each path that reaches the node `site`, yields the values of each expression."""
        flow = self.flow(scope, scope.dependencies(nodes))
        for state in flow.states_before(scope.statement_of(site)) if scope.body else [{}]:
            yield [self.evaluate(scope, state, node) for node in nodes]

    def flow(self, scope, names):
        if (scope, names) not in self.flows:
            self.flows[scope, names] = Flow(scope, names, partial(self.evaluate, scope))
        return self.flows[scope, names]

    def evaluate(self, scope, state, node):
        def look_up(reference):
            values = self.look_up(scope, state, reference)
            return [Unknown(value.source or reference) if isinstance(value, Unknown) else value for value in values]

        return evaluate(node, look_up)

    def look_up(self, scope, state, node):
        match node:
            case ast.Name(name) if name in state:
                return [state[name]]
            case ast.Name(name) if owner := scope.owner_of(name):
                return self.values_held(owner, name)
        return [Unknown()]

    def values_held(self, scope, name):
        """Every value that a variable ever has, since code in another scope may run at any time."""
        flow = self.flow(scope, scope.dependencies([ast.Name(name)]))
        return distinct(flow.held[name]) or [Unknown()]
