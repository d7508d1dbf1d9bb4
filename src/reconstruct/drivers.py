"""Which calls reach the database, and where they take their SQL and its arguments."""
import ast
import re

# The position of each call's arguments. The SQL always comes first.
ARGUMENT_POSITIONS = {
    "execute": 1,
    "executemany": 1,
    "executescript": 1,
    "exec_driver_sql": 1,
    "read_sql": 4,
    "read_sql_query": 3,
}

# These use tables without showing any SQL that we could check.
OPAQUE_CALLS = {"callproc", "copy_expert", "copy_from", "copy_to", "read_sql_table", "to_sql"}

SQL_KEYWORDS = {"sql", "query", "operation", "statement"}
ARGUMENT_KEYWORDS = {"params", "parameters", "args", "vars", "vars_list", "seq_of_parameters"}

# In lower case, "select" and "update" also start English sentences, so those need a second keyword.
SQL_START = re.compile(
    r"""(?: \s | \( | --[^\n]*\n | /\*.*?\*/ )*+
    (?: (?:SELECT|UPDATE|TRUNCATE)\s
      | (?i: select\s.*\bfrom\b | update\s.*\sset\b | with\s.*\bas\s*\(
           | (?:insert|replace|merge)\s+(?:\w+\s+){0,2}into\b | delete\s+from\b ))""",
    re.VERBOSE | re.DOTALL,
)

# Every word that SQL_START can begin with.
FIRST_WORDS = ["select", "update", "truncate", "with", "insert", "replace", "merge", "delete"]


def looks_like_sql(value):
    return isinstance(value, str) and SQL_START.match(value) is not None


def last_name(node):
    """Returns `execute` for both `execute` and `self.cursor.execute`."""
    match node:
        case ast.Name(name) | ast.Attribute(_, name):
            return name
    return None


def sql_of(call):
    """Returns the expression for the SQL, or the whole call if that can't be picked out."""
    return operand(call, 0, SQL_KEYWORDS) or call


def arguments_of(call, position):
    """Returns the expression for the arguments, or the whole call if that can't be picked out."""
    if any(isinstance(each, ast.Starred) for each in call.args) or len(call.args) > position + 1:
        return call
    if found := operand(call, position, ARGUMENT_KEYWORDS):
        return found

    # Some drivers take the arguments themselves as keywords.
    if any(keyword.arg not in SQL_KEYWORDS | {"con"} for keyword in call.keywords):
        return call
    return ast.Constant(None)


def operand(call, position, keywords):
    if position < len(call.args):
        return call.args[position]
    return next((keyword.value for keyword in call.keywords if keyword.arg in keywords), None)
