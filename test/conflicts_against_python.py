#!/usr/bin/env python3
"""Makes up scripts with two roundings, and has Python find their conflicts by trying every number.

Usage: conflicts_against_python.py [SCRIPT_COUNT], with the built program's path in PROGRAM.
"""
import itertools
import random
import re

from support.reports import conflicts_in, report_on, try_scripts
from support.watching import Watched, lines_met

FLAGS = "pqr"
PERIOD = 24  # Every check's result repeats when a or b grows by this much.


def block(rng, flags, length):
    """Each `if` takes a flag of its own, since the program doesn't relate tests that aren't of remainders."""
    lines = []
    for _ in range(length):
        if flags and rng.random() < 0.3:
            for opening in (f"if {flags.pop()}:", "else:"):
                lines += [opening, *("    " + line for line in block(rng, flags, rng.randint(1, 3)))]
        else:
            count = rng.choice(["a", "b", "a", "b", "a + b", "a + b", "a - b", "a + 2 * b", "half", "half + b"])
            of = rng.choice([2, 2, 2, 3, 4])
            lines.append(f"n = {count}  # require: multiple of {of} plus {rng.randrange(of)}")
    return lines


def runs(script, values, route):
    """Runs a script on one route, with each pair of counts."""
    return [script.run({"a": a, "b": b, **route}) for a, b in itertools.product(values["a"], values["b"])]


def smallest_conflicts(reached, outcomes):
    found = []
    for size in range(1, len(reached) + 1):
        for lines in map(set, itertools.combinations(reached, size)):
            if not any(smaller <= lines for smaller in found) and not any(lines <= met for met in outcomes):
                found.append(lines)
    return [lines for lines in found if len(lines) > 1]


def conflicts(lines, rounded, freed):
    """Gives the smallest sets of checks that can't be met on some route, whatever number `freed` is."""
    script = Watched(["", "", *lines[2:]])  # The counts are given, in place of their roundings.
    values = {**rounded, freed: range(PERIOD)}
    uses_freed = re.compile(r"n = .*\b(a|half)\b" if freed == "a" else r"n = .*\bb\b")
    for choices in itertools.product([False, True], repeat=len(FLAGS)):
        route = dict(zip(FLAGS, choices))
        tried = runs(script, values, route)
        for members in smallest_conflicts(list(tried[0].seen), set(map(lines_met, tried))):
            if any(uses_freed.search(lines[number - 1]) for number in members):
                yield frozenset(members)


def check(seed, tally):
    rng = random.Random(seed)
    steps = {name: rng.choice([1, 1, 1, 2, 3]) for name in "ab"}
    lines = [f"a = {steps['a']} * round(x)", f"b = {steps['b']} * round(y)", "half = a // 2  # remainder ok"]
    lines += block(rng, list(FLAGS), 4)
    rounded = {name: range(0, PERIOD, step) for name, step in steps.items()}

    with report_on(lines, seed) as report:
        assert "There may be more" not in report, "the search gave up"
        named = conflicts_in(report)
        real = {name: set(conflicts(lines, rounded, name)) for name in "ab"}
        for members in real["a"] | real["b"]:
            assert any(each.members <= members for each in named), f"lines {sorted(members)} conflict"
            tally["pair" if len(members) == 2 else "three or more"] += 1

        for each in named:
            assert each.count not in real or each.members in real[each.count], f"these don't conflict:\n{each.text}"
        tally["no conflict"] += not named


if __name__ == "__main__":
    try_scripts(check, 60, ["pair", "three or more", "no conflict"])
