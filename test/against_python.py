#!/usr/bin/env python3
"""Makes up sizing scripts, and holds each report against what Python does when it runs them.

Usage: against_python.py [SCRIPT_COUNT], with the built program's path in PROGRAM.

The check of conflicts asks a little more than NOTES.md does. About one script in a thousand, though none of
the usual ones, meets a conflict's checks on different rounds of a loop, or with a count that isn't whole.
"""
import random

from support import count_scripts
from support.reports import conflicts_in, pasted, report_on, suggestions_in, try_scripts, verdicts_in
from support.verdicts import check_verdicts, is_described_by
from support.watching import ASSIGNED, Watched, all_seen, lines_met


def runs(lines, rng, assignment=None):
    """Runs a script on many sizes. A ValueError comes from `risky`, and what was seen before it still counts."""
    script = Watched(lines, assignment)
    sizes = ({name: rng.choice([rng.uniform(-20, 160), rng.randint(0, 160)]) for name in "xy"} for _ in range(60))
    return [script.run(size, errors=ValueError) for size in sizes]


def check_suggestions(lines, report, rng, tally):
    guaranteed = [verdict.line for verdict in verdicts_in(report) if verdict.heading == "guaranteed"]

    def expect_met(*suggestions):
        seen = all_seen(runs(pasted(lines, *suggestions), rng))
        for line in guaranteed + [line for each in suggestions for line in each.fixes]:
            assert all(is_met for _, is_met in seen[line]), f"line {line} isn't met after the edit"

    suggestions = suggestions_in(report)
    for each in suggestions:
        expect_met(each)
        for count, _ in all_seen(runs(pasted(lines, each), rng, each.line))[ASSIGNED]:
            assert is_described_by(each.multiple, count), f"line {each.line} gives {count} after the edit"
        tally["suggestion"] += 1
    expect_met(*suggestions)


def check_conflicts(lines, report, rng, tally):
    outcomes = [lines_met(run) for run in runs(lines, rng)]
    for conflict in conflicts_in(report):
        assert not any(conflict.members <= met for met in outcomes), f"these can be met:\n{conflict.text}"
        tally["conflict"] += 1


def check(seed, tally):
    rng = random.Random(seed)
    lines = count_scripts.script(rng)
    with report_on(lines, seed) as report:
        check_verdicts(lines, report, all_seen(runs(lines, rng)), tally)
        check_suggestions(lines, report, rng, tally)
        check_conflicts(lines, report, rng, tally)


KINDS = [
    "guaranteed", "not guaranteed", "never met", "never reached", "may drop a stitch", "uneven division",
    "suggestion", "conflict",
]

if __name__ == "__main__":
    try_scripts(check, 60, KINDS)
