"""Runs the built program, and picks its report apart."""
import os
import re
import subprocess
from pathlib import Path
from typing import NamedTuple

# A report's headings. The map also has one for each column.
AFFECTED = "Affected"
AMBIGUOUS = "Ambiguous names"
MISMATCHED = "Placeholders that don't match"
PASTED = "Values pasted into SQL"
UNCHECKED = "Unchecked"
UNCOUNTED = "Arguments that can't be counted"

UNTRACED = "looks like SQL, but wasn't traced to a database call"

ENTRY = re.compile(r"  (?:(reads|writes|may read|may write) +)?(\S+):(\d+) ([^\s:]+)(?:: (.*))?")


class Entry(NamedTuple):
    """A line about one query."""
    heading: str
    file: str
    line: int
    function: str
    remark: str  # what follows the colon, or else a use in the map, such as "reads"


class Report(NamedTuple):
    exit_code: int
    text: str
    entries: list[Entry]

    def functions_under(self, heading):
        return {entry.function for entry in self.entries if entry.heading == heading}

    def lines_under(self, heading):
        return {entry.line for entry in self.entries if entry.heading == heading}


def run(command, layout, path, timeout=None):
    """Runs a command such as "impact -c parcelas" on a file or a folder. It has to print a report."""
    Path("tablas.sql").write_text(layout)
    name, *options = command.split()
    arguments = [os.environ["PROGRAM"], name, *options, "-l", "tablas.sql", path]
    result = subprocess.run(arguments, capture_output=True, text=True, timeout=timeout)
    exit_codes = [0, 1] if name == "check" else [0]
    assert result.returncode in exit_codes and not result.stderr, f"exit code {result.returncode}: {result.stderr}"
    return Report(result.returncode, result.stdout, list(entries_in(result.stdout)))


def run_on_code(command, layout, code):
    Path("app.py").write_text(code)
    return run(command, layout, "app.py")


def entries_in(report):
    for text in report.splitlines():
        if not text.startswith(" "):
            heading = text
        elif found := ENTRY.fullmatch(text):
            use, file, line, function, remark = found.groups("")
            yield Entry(heading, file, int(line), function, use + remark)
        else:
            assert text == "  no known use", text
