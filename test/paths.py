"""Runs code along every path through it."""
from itertools import islice


def explore(run, max_paths=None):
    """Calls `run(choose)` once for each way that its choices can turn out. Returns whether all were tried.

    `choose(count)` returns a number below `count`.
    """
    paths = [[]]  # the choices that each run starts with

    def choose(count):
        if not planned:
            paths.extend([*chosen, other] for other in range(1, count))
        chosen.append(planned.pop(0) if planned else 0)
        return chosen[-1]

    for planned in islice(paths, max_paths):
        chosen = []
        run(choose)
    return max_paths is None or len(paths) <= max_paths
