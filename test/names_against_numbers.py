#!/usr/bin/env python3
"""Makes up scripts whose rules name constants, and holds each report against the one for typed numbers.

Usage: names_against_numbers.py [SCRIPT_COUNT], with the built program's path in PROGRAM.

Python gives the numbers that are typed. The two reports may only differ by a conflict that's pinned on a
constant, and Python then has to find a number for that constant which meets the conflict's checks.
"""
import itertools
import random
import re

from support.reports import conflicts_in, report_on, suggestions_in, try_scripts
from support.watching import Watched, lines_met

RULE = r"  # require: multiple of (\w+) (plus|minus) (\w+)"
FINDINGS = [": guaranteed", "never met", "Suggestion", "Sizes that fail"]
CHART = "size,x,y\nS,86,17.5\nM,97.5,20\n"


def constants(rng):
    return [
        f"RIB = {rng.choice([2, 4])}",
        f"EDGE = {rng.randint(0, 5)}",
        f"REPEAT = {rng.choice(['6', '2 * RIB', 'RIB + 2', 'max(RIB, 3)', '16 / 2'])}",
    ]


def counts(rng):
    lines = []
    for name, size in zip("ab", "xy"):
        lines.append(f"{name} = {rng.choice(['1', '4', '12', '24', '24', 'RIB'])} * round({size} * 2.2)")
    for name in "abab"[: rng.randint(2, 4)]:
        added = rng.choice(["0", "1", "EDGE", "EDGE", "EDGE", "EDGE", "2 * EDGE", "RIB"])
        of, extra = rng.choice(["2", "4", "RIB", "REPEAT"]), rng.choice(["0", "1", "EDGE", "EDGE"])
        sign = rng.choice(["plus", "plus", "minus"])
        lines.append(f"n = {name} + {added}  # require: multiple of {of} {sign} {extra}")
    return lines


def typed(text, definitions):
    numbers = {}
    exec("\n".join(definitions), numbers)
    return re.sub(RULE, lambda rule: re.sub("[A-Z]+", lambda name: str(int(numbers[name[0]])), rule[0]), text)


def can_be_met(lines, conflict):
    """Tries other numbers for the conflict's constant, with each rule following it.

    Once RIB is any number, `max(RIB, 3)` may go either way, like any test that isn't of a remainder.
    """
    edited = list(lines)
    edited[conflict.line - 1] = f"{conflict.count} = tried"
    script = Watched(edited)
    choices = [max, min] if conflict.count == "RIB" else [max]
    return any(
        conflict.members <= lines_met(script.run({"tried": tried, "x": x / 2.2, "y": y / 2.2, "max": chosen}))
        for tried, x, y, chosen in itertools.product(range(1, 25), range(24), range(24), choices)
    )


def check(seed, tally):
    rng = random.Random(seed)
    body, options = counts(rng), rng.choice([[], ["--sizes", "chart.csv"]])
    for definitions in constants(rng), constants(rng):  # The same comments follow new numbers.
        lines = definitions + body
        with report_on([typed(line, definitions) for line in lines], seed, options) as report:
            expected = report
        with report_on(lines, seed, options) as report:
            for each in suggestions_in(report):
                comment = "".join(each.statement.partition("#")[1:])
                assert lines[each.line - 1].endswith(comment), "a suggestion changes a comment"
            for conflict in conflicts_in(expected):
                is_constant = conflict.count and conflict.count.isupper()
                if is_constant and can_be_met(lines, conflict):
                    expected = expected.replace(conflict.text, "").replace("\n\n\n", "\n\n")
                    tally["conflict that names end"] += 1
                else:
                    tally["conflict"] += 1
            assert typed(report, definitions) == expected, f"typed numbers give:\n{expected}"
            tally.update(finding for finding in FINDINGS if f"{finding}:" in report)


if __name__ == "__main__":
    with open("chart.csv", "w") as chart:
        chart.write(CHART)
    try_scripts(check, 60, [*FINDINGS, "conflict", "conflict that names end"])
