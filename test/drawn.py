"""Draws applications from a loose grammar of Python, and calls src/finder.py on them directly.

The code is never run, so it can be anything that parses. It has few names, so that they collide.
"""
import re
import sys
from collections import namedtuple
from pathlib import Path
from textwrap import indent
from types import SimpleNamespace

# In place of the module that the build makes from src/finder.stet.
sys.modules["stet"] = SimpleNamespace(
    Site=namedtuple("Site", "file line function"),
    Template=namedtuple("Template", "start gaps"),
    Gap=namedtuple("Gap", "name content after"),
    Content=SimpleNamespace(anything="anything", own_sql="own_sql", number="number", placeholders=lambda mark: mark),
    Variant=namedtuple("Variant", "sql rows"),
    Call=namedtuple("Call", "site variants unchecked"),
    Arguments=SimpleNamespace(
        sequence=lambda size: ("sequence", size), mapping=lambda keys: ("mapping", keys), unknown=("unknown",)
    ),
)
sys.path.insert(0, str(Path(__file__).resolve().parent.parent / "src"))
sys.dont_write_bytecode = True
import finder

Source = namedtuple("Source", "name contents")

# Each word in capitals stands for one of its own choices.
GRAMMAR = {
    "NAME": ["a", "b", "q"],
    "MODULE": ["m0", "m1", "m2"],
    "CLASS": ["K", "L"],
    "TEXT": [
        "'select a from t where b = ?'",
        "'Update t set a = %s'",
        "'/* a */ insert into {} values (1)'",
        "'@delete from t'",
        "'(with a as ('",
        "' and b = :a'",
        "' '",
        "'aviso'",
    ],
    "ATOM": ["TEXT", "TEXT", "NAME", "NAME", "NAME", "MODULE.NAME", "CLASS.NAME", "self.NAME", "x", "1"],
    "VALUE": [
        "EXPR + EXPR",
        "ATOM % (EXPR,)",
        "(ATOM * 2)",
        "f'{NAME} {NAME}'",
        "(EXPR).format(EXPR, a=ATOM)",
        "' '.join([EXPR, *NAME])",
        "(EXPR).replace('@', '')",
        "(EXPR).strip('@')",
        "(EXPR).upper()",
        "text(EXPR)",
        "str(int(EXPR))",
        "','.join(['?'] * len(EXPR))",
        "('?,' * NAME)[:-1]",
        "(EXPR if EXPR else EXPR)",
        "(EXPR or EXPR)",
        "[EXPR, EXPR]",
        "tuple((EXPR, EXPR))",
        "{'a': EXPR, **NAME}",
        "{'a': EXPR}",
        "NAME[0]",
        "(EXPR, ATOM)[EXPR]",
        "(lambda b=EXPR: EXPR)",
        "[EXPR for NAME in ATOM]",
        "CALL",
    ],
    "CALL": [
        "c.execute(EXPR)",
        "c.execute(EXPR, (ATOM,))",
        "c.execute(EXPR, NAME)",
        "c.executemany(query=EXPR, vars_list=[NAME])",
        "consultar(EXPR, {'a': 1})",
        "c.copy_expert(EXPR)",
        "enviar(EXPR)",
        "enviar(NAME)",
        "enviar(x, consulta=EXPR)",
        "(EXPR).enviar(*NAME, **NAME)",
    ],
    "SIMPLE": [
        *["NAME = EXPR", "CALL"] * 5,
        "NAME += EXPR",
        "NAME: str = EXPR",
        "a, q = EXPR, EXPR",
        "NAME.append(EXPR)",
        "NAME.extend(EXPR)",
        "NAME['a'] = EXPR",
        "NAME = CLASS",
        "from MODULE import NAME",
        "from MODULE import NAME as NAME, CLASS",
        "import MODULE",
        "return EXPR",
    ],
    "COMPOUND": [
        "if EXPR:\nBLOCK",
        "if NAME:\nBLOCKelse:\nBLOCK",
        "for NAME in (EXPR, EXPR):\nBLOCK",
        "while EXPR:\nBLOCK",
        "try:\nBLOCKexcept E:\nBLOCK",
        "with CALL:\nBLOCK",
        "match EXPR:\n  case 1 if CALL:\nBLOCK",
        "def f(self, x=EXPR):\nBLOCK",
        "@enviar(EXPR)\ndef g(b):\nBLOCK",
        "class CLASS:\nBLOCK",
    ],
}
WORDS = re.compile("|".join([*GRAMMAR, "EXPR", "BLOCK"]))


def expanded(rng, word, depth):
    """Returns code for one of the words. The deeper it is, the likelier it's simple."""
    if word == "BLOCK":
        return indent(statements(rng, rng.randint(1, 3), depth + 1), "    ")
    if word == "EXPR":
        word, depth = "VALUE" if rng.random() < 0.4 / (depth + 1) else "ATOM", depth + 1
    return WORDS.sub(lambda inner: expanded(rng, inner[0], depth), rng.choice(GRAMMAR[word]))


def statements(rng, count, depth):
    kinds = ["COMPOUND" if depth < 2 and rng.random() < 0.3 else "SIMPLE" for _ in range(count)]
    return "".join(expanded(rng, kind, depth).rstrip("\n") + "\n" for kind in kinds)


def application(rng):
    """Returns the code of one to three files, by name."""
    modules = GRAMMAR["MODULE"][: rng.randint(1, 3)]
    return {f"{module}.py": statements(rng, rng.randint(2, 8), 0) for module in modules}


def are_values(template):
    """In place of Stet's rule. Any will do here, so long as both answers come up."""
    return template.start != ""


def find_calls(files):
    calls = finder.find_calls([Source(name, code.encode()) for name, code in files.items()], ["consultar"], are_values)
    assert all(call.site.function != "<file>" for call in calls), f"it isn't Python:\n{listing(files)}"
    return calls


def listing(files):
    return "".join(f"--- {name}\n{code}" for name, code in files.items())
