"""Reconstructs the SQL and the arguments of the calls that are known to reach the database."""
import ast
from contextlib import suppress
from typing import NamedTuple

from .drivers import OPAQUE_CALLS, arguments_of, last_name, sql_of
from .expressions import TOO_COMPLEX, origins_of
from .findings import TOO_LARGE, Finding
from .gaps import source_of, text_parts
from .keeping_gaps import OwnSqlEvaluator
from .values import Gap, Gapped, Items, Unknown, is_known_text


class KnownCall(NamedTuple):
    finding: Finding
    is_reconstructed: bool = False  # whether its SQL is known, apart from gaps that are values
    has_gaps: bool = False
    traced: frozenset = frozenset()  # the literals in the variants that are reconstructed


class KnownCalls:
    def __init__(self, evaluator, argument_positions, are_values):
        """`are_values(parts)` says whether all the gaps in a text are values."""
        self.evaluator, self.gap_evaluator = evaluator, OwnSqlEvaluator(evaluator.application)
        self.argument_positions, self.are_values = argument_positions, are_values

    def all_except(self, left_out):
        for scope in self.evaluator.application.scopes:
            for node in reversed(scope.nodes):
                if isinstance(node, ast.Call) and node not in left_out:
                    name = last_name(node.func)
                    if name in self.argument_positions:
                        yield self.reconstruct(scope, node, name)
                    elif name in OPAQUE_CALLS:
                        yield KnownCall(Finding(scope, node, f"can't be reconstructed: {name} hides what it runs"))

    def reconstruct(self, scope, call, name):
        try:
            runs = self.runs_of(self.evaluator, scope, call, name)
        except TOO_COMPLEX:
            return KnownCall(Finding(scope, call, TOO_LARGE))
        if has_gaps := not all(is_known_text(sql) for sql, _ in runs):
            with suppress(*TOO_COMPLEX):
                runs = self.refined(runs, self.runs_of(self.gap_evaluator, scope, call, name))

        finding = Finding(scope, call, variants=variants_of(call, runs))
        reconstructed = [sql for sql, _ in runs if self.is_reconstructed(sql)]
        return KnownCall(finding, len(reconstructed) == len(runs), has_gaps, origins_of(reconstructed))

    def runs_of(self, evaluator, scope, call, name):
        """Returns each value that the SQL may have, with each batch of rows that may go with it."""
        nodes = [sql_of(call), arguments_of(call, self.argument_positions[name])]
        rows_of = many_rows if name == "executemany" else lambda value: [value]
        paths = evaluator.evaluate_together(scope, call, nodes)
        return [(sql, list(map(rows_of, arguments))) for texts, arguments in paths for sql in texts]

    def refined(self, plain_runs, runs):
        if not any(isinstance(sql, Gapped) for sql, _ in runs):
            return plain_runs
        if all(self.is_reconstructed(sql) for sql, _ in runs):
            return runs

        # With their gaps there may have been too many variants, which mustn't lose those that have none.
        return [run for run in plain_runs if is_known_text(run[0])] + runs

    def is_reconstructed(self, sql):
        return is_known_text(sql) or isinstance(sql, Gapped) and self.are_values(sql.parts)


def variants_of(call, runs):
    """Puts together the runs that have the same text. A value that isn't a text is one gap."""
    batches_by_parts = {}
    for sql, batches in runs:
        has_text = is_known_text(sql) or isinstance(sql, Gapped)
        parts = text_parts(sql if has_text else Gap(source_of(sql, sql_of(call))))
        batches_by_parts.setdefault(parts, []).extend(batches)
    return tuple(batches_by_parts.items())


def many_rows(value):
    return value.items if isinstance(value, Items) and value.items else [Unknown()]
