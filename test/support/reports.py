"""Runs the built program, whose path is in PROGRAM, on scripts that the tests make up, and reads its reports."""
import os
import re
import subprocess
import sys
from collections import Counter, namedtuple
from contextlib import contextmanager

BULLETS = r"((?:  line.*\n)+)"
CONFLICT = r"Conflict: no whole number(?: for (.*) on line (\d+))? can meet.*\n" + BULLETS
SUGGESTION = r"change line (\d+) to\n    (.*)\nwhich is always (.*), and fixes:\n" + BULLETS
MOVES = r"(?:  in your sizes: (.*))?"

Verdict = namedtuple("Verdict", "line heading words")

# `count` and its `line` are None if it names no count. `members` are the lines of its checks.
Conflict = namedtuple("Conflict", "text count line members")

# `fixes` are the lines of checks, and `moves` is what it says of a chart's sizes.
Suggestion = namedtuple("Suggestion", "line statement multiple fixes moves")


@contextmanager
def report_on(lines, seed, options=()):
    """Gives the report on a script, and shows both if an assertion about it fails."""
    command = [os.environ["PROGRAM"], "-", *options]
    done = subprocess.run(command, input="\n".join(lines), capture_output=True, text=True)
    try:
        headings = {verdict.heading for verdict in verdicts_in(done.stdout)}
        assert done.returncode == (0 if headings <= {"guaranteed"} else 1), f"exit code {done.returncode}"
        yield done.stdout
    except AssertionError as error:
        script = (f"{number:3} {line}" for number, line in enumerate(lines, 1))
        error.add_note("\n".join([f"seed {seed}", *script, done.stdout, done.stderr]))
        raise


def lines_in(bullets):
    return [int(number) for number in re.findall(r"^  line (\d+)", bullets, re.M)]


def verdicts_in(report):
    return [Verdict(int(line), *rest) for line, *rest in re.findall(r"^line (\d+): ([a-z ]+): (.*)", report, re.M)]


def conflicts_in(report):
    found = [
        Conflict(each[0], each[1], each[2] and int(each[2]), frozenset(lines_in(each[3])))
        for each in re.finditer(CONFLICT, report)
    ]
    assert len(found) == report.count("Conflict"), "a conflict can't be read"
    return found


def suggestions_in(report):
    found = [
        Suggestion(int(line), statement, multiple, lines_in(fixes), moves)
        for line, statement, multiple, fixes, moves in re.findall(SUGGESTION + MOVES, report)
    ]
    assert len(found) == report.count("Suggestion"), "a suggestion can't be read"
    return found


def pasted(lines, *suggestions):
    edited = list(lines)
    for each in suggestions:
        edited[each.line - 1] = re.match(" *", lines[each.line - 1])[0] + each.statement
    return edited


def try_scripts(check, usual_count, kinds):
    """Calls `check` with each seed, and fails unless its tally shows that each kind of finding came up."""
    tally = Counter()
    for seed in range(int(sys.argv[1]) if sys.argv[1:] else usual_count):
        check(seed, tally)
    print(dict(tally))
    assert all(tally[kind] >= 10 for kind in kinds), "too little was tried"
