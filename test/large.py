#!/usr/bin/env python3
"""Runs each command on the shapes of code that could make the analysis slow."""
from pathlib import Path

from program import run

COLUMNS = ", ".join(f"c{number} int" for number in range(100))
LAYOUT = "".join(f"CREATE TABLE t{number} ({COLUMNS});\n" for number in range(300))


def filtered(name, count, call="c.execute"):
    filters = "".join(f"  if f[{n}]:\n    sql += ' AND c{n} = ?'\n    values.append(f[{n}])\n" for n in range(count))
    return f"def {name}(c, f):\n  sql, values = 'SELECT * FROM t0 WHERE 1', []\n{filters}  {call}(sql, values)\n"


files = {
    "consultas": "T = 't0'\n" + "".join(f"Q{n} = f'SELECT * FROM {{T}} WHERE c0 = {n}'\n" for n in range(3000)),
    "guion": "".join(f"sql = 'DELETE FROM t1 WHERE c0 = {n}'\nc.execute(sql)\n" for n in range(3000)),
    "filtros": filtered("followed", 10) + filtered("given_up", 60),
    "envios": "".join(f"sql = 'DELETE FROM t{n} ' + x\nenviar(sql)\n" for n in range(3000)),
    "lotes": filtered("sent", 60, "enviar"),
    "migrar": f"for q in {[f'UPDATE t{n} SET c0 = 0' for n in range(900)]}:\n  sql = q.strip()\n  enviar(sql)\n",
    "anidado": "sql = 'SELECT 1'\n"
    + "".join(f"{' ' * n}for t in x:\n" for n in range(6))
    + "      sql = f'{sql} UNION {sql}'\nenviar(sql)\n",
}
for n in range(3000):
    files[f"vista{n}"] = f"from consultas import Q{n}\ndef f(c): c.execute(Q{n})\n"

Path("app").mkdir()
for name, code in files.items():
    Path(f"app/{name}.py").write_text(code)

assert sum(entry.remark == "reads" for entry in run("map", LAYOUT, "app").entries) == 3001 * 100 + 3000
impact = run("impact -c t0.c99", LAYOUT, "app")
assert impact.text.startswith("Changing t0.c99 affects 3,001 functions, with 3,004 queries unchecked.")
problems = run("check", LAYOUT, "app")
assert problems.exit_code == 1 and problems.text.startswith("Found 9,005 queries, 3,004 with problems.")
