#!/usr/bin/env python3
"""Sends every kind of SQL to an unknown call by the routes that README.md says are followed.

Each case is a package of its own, in which a text passes through variables, classes and modules.
The packages are run, and exactly the calls that really got SQL have to be listed. No name is used
twice, so that a call can't be found by way of another case's SQL.
"""
import importlib
import itertools
import os
import random
import re
import sys
from pathlib import Path
from textwrap import indent

from program import UNTRACED, run

CASES = 2000

SQL = [
    "select area from parcelas",
    "update parcelas set area = 1",
    "insert into parcelas values (1)",
    "insert or ignore into parcelas values (1)",
    "replace into parcelas values (1)",
    "merge into parcelas using zonas on true",
    "delete from parcelas",
    "with p as (values (1)) table p",
    "TRUNCATE parcelas",
]

# No piece of these is SQL, since a text's other piece may be left out on a path that isn't run.
PROSE = ["select a parcel", "update failed", "with no area", "nobody is allowed to delete from here"]
LEADS = ["", "", "", " ", "\n\t", "\f", "(", "/* a */", "-- a\n"]

# In these, IN is an expression for the text, OUT is a new name and OTHER is one more.
JOINS = ["IN + REST", "f'{IN}{REST}'", "'%s%s' % (IN, REST)", "'{}{b}'.format(IN, b=REST)", "''.join([IN, REST])"]
EXPRESSIONS = ["IN", "str(IN)", "(IN if t else '')", "('' if not t else IN)", "('', IN)[1]", "{'a': IN}['a']"]
FINISHES = ["IN", "IN.strip()", "IN.upper()", "IN + t", "f'{IN} {t}'", "IN.replace('@', t)", "' '.join([IN, *t])"]

# Some statements, and the expression that has the text after them.
VARIABLES = [
    ("OUT = IN", "OUT"),
    ("OUT: str = IN", "OUT"),
    ("OTHER, OUT = 0, IN", "OUT"),
    ("OUT = ''\nOUT += IN", "OUT"),
    ("OUT = ('', IN)", "OUT[1]"),
    ("if t:\n    OUT = IN", "OUT"),
    ("try:\n    OUT = IN\nfinally:\n    pass", "OUT"),
    ("for OTHER in (IN,):\n    OUT = OTHER", "OUT"),
]
CLASSES = [
    ("class OTHER:\n    OUT = IN", "OTHER.OUT"),
    ("class OTHER:\n    OUT = ('', IN)", "OTHER.OUT[1]"),
    ("class OTHER:\n    class OTHER_:\n        OUT = IN", "OTHER.OTHER_.OUT"),
    ("class OTHER:\n    OUT = IN\nOTHER_ = OTHER", "OTHER_.OUT"),
]
COLLECTIONS = [
    ("OUT = []\nOUT.append(IN)", "''.join(OUT)"),
    ("OUT = []\nOUT.extend((IN,))", "OUT[0]"),
    ("OUT = {}\nOUT['a'] = IN", "OUT['a']"),
]
IMPORTS = [
    ("from PACKAGE.MODULE import IN", "IN"),
    ("from .MODULE import IN as OUT", "OUT"),
    ("import PACKAGE.MODULE", "PACKAGE.MODULE.IN"),
    ("import PACKAGE.MODULE as OUT", "OUT.IN"),
    ("from . import MODULE", "MODULE.IN"),
    ("from PACKAGE import MODULE as OUT", "OUT.IN"),
]
PACKAGE_IMPORTS = ["", "from . import MODULE\n", "from PACKAGE import MODULE\n"]  # for its __init__.py
CALLS = [
    "enviar(t, IN)",
    "OUT = enviar(consulta=IN)",
    "return str(enviar(*(t, IN)))",
    "enviar(**{'consulta': IN})",
    "enviar.__call__(IN)",
    "if enviar(IN): pass",
    "while enviar(IN): pass",
    "assert not enviar(IN)",
    "[enviar(IN) for _ in t]",
    "[t for _ in [enviar(IN)]]",
    "(lambda: enviar(IN))()",
    "def OUT(a=enviar(IN)): pass",
    "def OUT(): enviar(IN)\nOUT()",
    "class OUT: a = enviar(IN)",
]

DRIVER = """import sys
t, handed = 't', []
def execute(text): pass
def enviar(*positional, **named):
    caller = sys._getframe(1)
    handed.append((caller.f_code.co_filename, caller.f_lineno, [*positional, *named.values()][-1]))
"""
HEADER = "from driver import enviar, execute, t\n"

rng = random.Random(1)
names = (f"n{number}" for number in itertools.count())


def filled(templates, **known):
    words = {"OUT": next(names), "OTHER": next(names)} | known
    return [re.sub("|".join(words), lambda word: words[word[0]], template) for template in templates]


class Case:
    def __init__(self):
        self.package, self.module = next(names), next(names)
        [init] = filled([rng.choice(PACKAGE_IMPORTS)], PACKAGE=self.package, MODULE=self.module)
        self.files, self.code = {f"{self.package}/__init__.py": init}, HEADER

    def add(self, choices, text, **known):
        statements, text = filled(rng.choice(choices), IN=text, **known)
        self.code += statements + "\n"
        return text

    def named(self, expression):
        return self.add([("OUT = IN", "OUT")], expression)

    def changed(self, text, choices, **known):
        return self.named(*filled([rng.choice(choices)], IN=text, **known))

    def end_module(self):
        self.files[f"{self.package}/{self.module}.py"] = self.code
        self.module, self.code = next(names), HEADER

    def carried(self, text):
        """Takes the text through some variables, classes and modules."""
        for _ in range(rng.randint(0, 3)):
            if rng.random() < 0.3:
                text, module = self.named(text), self.module
                self.end_module()
                text = self.add(IMPORTS, text, PACKAGE=self.package, MODULE=module)
            else:
                text = self.add(VARIABLES + CLASSES, self.changed(text, EXPRESSIONS))
        return self.named(text)

    def written(self, text):
        """Writes the text whole, or in two pieces. A literal never shares the call's line."""
        at = rng.randint(1, min(16, len(text) - 1))
        first, rest = repr(text[:at]), repr(text[at:])
        match rng.randrange(5):
            case 0:
                return self.changed(self.carried(first), JOINS, REST=self.named(rest))
            case 1:
                rest = self.carried(rest)
                return self.changed(self.named(first), JOINS, REST=rest)
            case 2:
                return self.named(f"{self.carried(repr(text[:at] + '%s'))} % {rest}")
            case 3:
                return self.named(f"{self.carried(repr('{}' + text[at:]))}.format({first})")
        return self.named(repr(text))

    def add_function(self, text):
        """Adds `main`, which hands the text to an unknown call. Another function may execute it."""
        outside = self.code + rng.choice(["", f"def otra(): execute({text})\n"])
        self.code, is_method, constant = "", rng.random() < 0.3, next(names)
        local = f"self.{constant}" if is_method else text
        for _ in range(rng.randint(0, 2)):
            local = self.add(VARIABLES + COLLECTIONS, self.named(local))
        self.add([(call, "") for call in CALLS], self.changed(self.named(local), FINISHES))

        if is_method:
            owner, members = next(names), f"{constant} = {text}\ndef f(self):\n{indent(self.code, '    ')}"
            self.code = f"{outside}class {owner}:\n{indent(members, '    ')}main = {owner}().f\n"
        else:
            self.code = f"{outside}def main():\n{indent(self.code, '    ')}"


Path("driver.py").write_text(DRIVER)
sys.path[:0] = [os.getcwd(), os.path.abspath("app")]
sys.dont_write_bytecode = True

cases = []
for _ in range(CASES):
    case, text = Case(), rng.choice(SQL if rng.random() < 0.85 else PROSE)
    spelled = rng.choice([str, str.upper, str.capitalize])(text) if text in SQL[:-1] else text
    case.add_function(case.carried(case.written(rng.choice(LEADS) + spelled)))
    cases.append((case, case.module, text))
    case.end_module()
    Path("app", case.package).mkdir(parents=True)
    for file, code in case.files.items():
        Path("app", file).write_text(code)

report = run("impact -c parcelas.area", "CREATE TABLE parcelas (area int);", "app")
all_listed = [(entry.file, entry.line) for entry in report.entries if entry.remark == UNTRACED]
handed = importlib.import_module("driver").handed
for case, module, text in cases:
    importlib.import_module(f"{case.package}.{module}").main()
    path, line, argument = handed.pop()
    context = "".join(f"--- {file}\n{code}" for file, code in case.files.items())
    assert text.lower() in argument.lower() and not handed, f"the case itself is wrong:\n{context}"

    # Prose in capitals looks like SQL, as "SELECT A PARCEL" does.
    is_sql = text in SQL or text.upper().startswith(("SELECT", "UPDATE")) and text.upper() in argument
    count = all_listed.count((os.path.relpath(path), line))
    assert count == is_sql, f"{context}line {line} got {argument!r}, and is listed {count} times"
