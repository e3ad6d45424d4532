#!/usr/bin/env python3
"""Makes up scripts that keep their counts in fields and items.

Where nothing else reaches those, the report has to be the one that variables would get. Where something may,
each verdict is held against what Python does when it runs the script.

Usage: slots_against_python.py [SCRIPT_COUNT], with the built program's path in PROGRAM.
"""
import random
import re

from support import count_scripts, slot_scripts
from support.reports import report_on, try_scripts
from support.verdicts import check_verdicts
from support.watching import Watched, all_seen


def check_like_variables(seed, tally):
    rng = random.Random(seed)
    lines = ["from pieces import piece, sts", *count_scripts.script(rng)]
    slots = {name: rng.choice([f"piece.{name}", f"sts['{name}']", f"sts[{ord(name)}]"]) for name in "abc"}
    with report_on(lines, seed) as report:
        expected = report
    with report_on([re.sub(r"\b[abc]\b", lambda name: slots[name[0]], line) for line in lines], seed) as report:
        for name, slot in slots.items():
            report = report.replace(slot, name)
        assert report == expected, f"with variables, the report is:\n{expected}"
        tally["conflict"] += "Conflict" in report
        tally["suggestion"] += "Suggestion" in report


def check_against_python(seed, tally):
    rng = random.Random(seed)
    lines = slot_scripts.script(seed, rng)
    script = Watched(lines)
    seen = all_seen(script.run({"x": rng.uniform(0, 160), "y": rng.uniform(0, 160)}) for _ in range(30))
    with report_on(lines, seed) as report:
        check_verdicts(lines, report, seen, tally)


def check(seed, tally):
    check_like_variables(seed, tally)
    check_against_python(seed, tally)


KINDS = ["guaranteed", "not guaranteed", "never met", "conflict", "suggestion"]

if __name__ == "__main__":
    try_scripts(check, len(slot_scripts.MEDDLING), KINDS)
