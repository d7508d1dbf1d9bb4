#!/usr/bin/env python3
"""Times `check` on long functions. The limit grows with the time for a plain one, since machines differ."""
import time
from textwrap import indent

from program import run_on_code

LAYOUT = "CREATE TABLE parcelas (id int, area numeric, zona text);"


def seconds_to_check(body, expected, options=""):
    code = f"def migrar(q, v, cur):\n{indent(body, '    ')}"
    start = time.monotonic()
    report = run_on_code(f"check {options}", LAYOUT, code)
    assert (report.exit_code, report.text) == (0, f"Found {expected}, 0 with problems.\n"), report.text
    return time.monotonic() - start


def queries(variable):
    step = f"sql = 'UPDATE parcelas SET area = ? WHERE id = #'\n{variable} = (#,)\ncur.execute(sql, {variable})\n"
    return "".join(step.replace("#", str(number)) for number in range(1000)), "1,000 queries"


def appends():
    sql = f"SELECT area FROM parcelas WHERE id IN ({', '.join('?' * 3000)})"
    steps = "".join(f"ids.append({number})\n" for number in range(3000))
    return f"ids = []\n{steps}cur.execute({sql!r}, ids)\n", "1 query"


def helper():
    steps = "".join(f"  v{number} = v or ()\n  cur.execute(q, v{number})\n" for number in range(300))
    return f"with cur:\n{steps}", "0 queries", "--helper migrar"


limit = 2 + 5 * seconds_to_check(*queries("v"))
times = {"own variables": seconds_to_check(*queries("v#")), "appends": seconds_to_check(*appends())}
times["helper"] = seconds_to_check(*helper())
assert max(times.values()) < limit, f"the limit is {limit:.1f} s, but they took {times}"
