"""Runs the built program, whose path is in PROGRAM, on scripts that the tests make up."""
import os
import re
import subprocess
import sys
from collections import Counter
from contextlib import contextmanager


@contextmanager
def report_on(lines, seed, options=()):
    """Gives the report on a script, and shows both if an assertion about it fails."""
    command = [os.environ["PROGRAM"], "-", *options]
    done = subprocess.run(command, input="\n".join(lines), capture_output=True, text=True)
    try:
        verdicts = re.findall(r"^line \d+: ([a-z ]+):", done.stdout, re.M)
        assert done.returncode == (0 if set(verdicts) <= {"guaranteed"} else 1), f"exit code {done.returncode}"
        yield done.stdout
    except AssertionError as error:
        script = (f"{number:3} {line}" for number, line in enumerate(lines, 1))
        error.add_note("\n".join([f"seed {seed}", *script, done.stdout, done.stderr]))
        raise


def lines_in(bullets):
    return [int(number) for number in re.findall(r"^  line (\d+)", bullets, re.M)]


def try_scripts(check, usual_count, kinds):
    """Calls `check` with each seed, and fails unless its tally shows that each kind of finding came up."""
    tally = Counter()
    for seed in range(int(sys.argv[1]) if sys.argv[1:] else usual_count):
        check(seed, tally)
    print(dict(tally))
    assert all(tally[kind] >= 10 for kind in kinds), "too little was tried"
