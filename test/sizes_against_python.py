#!/usr/bin/env python3
"""Makes up scripts and charts, and holds each size's counts against what Python gives when it runs them.

Usage: sizes_against_python.py [SCRIPT_COUNT], with the built program's path in PROGRAM.
"""
import ast
import random
import re
from contextlib import contextmanager

from support import count_scripts, slot_scripts
from support.reports import pasted, report_on, suggestions_in, try_scripts
from support.watching import ASSIGNED, Watched

ADDED = r"^(  (in your sizes: )?size0 .*\n|(Sizes .*\n)+\n)"


def printed(count):
    return str(int(count)) if count == int(count) else repr(count)


def run(script, size, choices):
    """Gives the sightings on each line. It's None if there was an error."""
    names = {**size, "ask": lambda: choices.randrange(2)}
    seen, is_stopped = script.run(names, errors=(ValueError, TypeError, ZeroDivisionError))
    return None if is_stopped else seen


def last_count(seen, line):
    return "?" if seen is None else printed(seen[line][-1].count) if seen[line] else "-"


def reading(seen, line):
    failing = [] if seen is None else [count for count, is_met in seen[line] if not is_met]
    return f"{printed(failing[0])} fails" if failing else last_count(seen, line)


def cells(text):
    return [cell.split(" ", 1)[1] for cell in text.split(", ")]


@contextmanager
def report_with_sizes(lines, seed, rng):
    """Gives the sizes, the report and each line's readings, once the rest of the report is seen to be unchanged."""
    numbers = [lambda: rng.randint(-5, 110), lambda: rng.randint(0, 440) / 4, lambda: rng.randint(0, 1100) / 10]
    written = [{name: printed(rng.choice(numbers)()) for name in "xy"} for _ in range(8)]
    with open("chart.csv", "w") as chart:
        chart.write("size,x,y\n" + "".join(f"size{at},{size['x']},{size['y']}\n" for at, size in enumerate(written)))

    with report_on(lines, seed) as plain, report_on(lines, seed, ["--sizes", "chart.csv"]) as report:
        assert re.sub(ADDED, "", report, flags=re.M) == plain, f"with no chart, the report is:\n{plain}"
        assert not re.search(r"^line \d+: guaranteed.*\n.* fails", report, re.M), "a guaranteed check fails"
        shown = [(int(line), cells(text)) for line, text in re.findall(r"^line (\d+): .*\n  (size0 .*)", report, re.M)]
        yield [{name: ast.literal_eval(text) for name, text in size.items()} for size in written], report, shown


def check_exactly(lines, seed, rng, tally):
    """Everything in the script is followed, so nothing may be unknown but a size that has an error."""
    script = Watched(lines)
    with report_with_sizes(lines, seed, rng) as (sizes, report, shown):
        for at, size in enumerate(sizes):
            seen = run(script, size, rng)
            for line, readings in shown:
                expected = reading(seen, line)
                assert readings[at] == expected, f"line {line} gives {expected} for {size}"
                tally[expected if expected in "?-" else "fails" if "fails" in expected else "met"] += 1

            own = "".join(readings[at] for _, readings in shown)
            heading = "that fail" if "fails" in own else "not worked out" if "?" in own else "that work"
            assert not shown or re.findall(rf"^Sizes (.*): .*size{at}", report, re.M) == [heading]

        for each in suggestions_in(report):
            versions = Watched(lines, each.line), Watched(pasted(lines, each), each.line)
            for size, move in zip(sizes, cells(each.moves), strict=True):
                counts = [last_count(run(version, size, rng), ASSIGNED) for version in versions]
                assert move == " to ".join(counts), f"line {each.line} goes from {counts} for {size}"
            tally["suggestion"] += 1


def is_in_loop(lines, number):
    indent = re.match(" *", lines[number - 1])[0]
    header = next((at for at in reversed(range(number - 1)) if not lines[at].startswith(indent)), None)
    return header is not None and (lines[header].split()[0] in ("for", "while") or is_in_loop(lines, header + 1))


def check_whatever_is_chosen(lines, seed, rng, tally):
    """Some of the script isn't followed. What's shown still has to be true however that goes."""
    script = Watched(lines)
    with report_with_sizes(lines, seed, rng) as (sizes, _, shown):
        for at, size in enumerate(sizes):
            for seen in filter(None, (run(script, size, rng) for _ in range(5))):
                for line, readings in shown:
                    expected, found = reading(seen, line), readings[at]
                    if found == "?" or expected == "-":
                        continue

                    # A round that's only taken as reached may add a count.
                    if is_in_loop(lines, line):
                        assert found != "-" and ("fails" in found or "fails" not in expected), f"line {line}, {size}"
                    else:
                        assert found == expected, f"line {line} gives {expected} for {size}"
                    tally["known despite a choice"] += 1


def formula(rng, depth):
    if depth == 0:
        return rng.choice(["x", "y", "x", "y", "2", "3", "2.0", "2.2", "0.5", "0.25", "0.1", "2.54", "0.00001", "True"])
    p, q, r = (formula(rng, rng.randrange(depth)) for _ in range(3))
    return rng.choice([
        f"({p} {rng.choice('+-**%')} {q})", f"({p} {rng.choice('+-**%')} {q})", f"({p} {rng.choice(['/', '//'])} {q})",
        f"{rng.choice(['round', 'int', 'math.ceil', 'math.floor', 'abs', '-'])}({p})", f"round({p}, 0)",
        f"{rng.choice(['min', 'max'])}({p}, {q}, {r})", f"divmod({p}, {q})[0]", f"(round({p}) >> 1)",
        f"({p} if {q} {rng.choice(['<', '<=', '==', '!=', '>='])} {r} else {q})", f"({p} < {q} <= {r})",
        f"({p} {rng.choice(['and', 'or'])} {q})", f"({p} in [{q}, {r}])", f"scaled({p})", f"halved({p})",
        f"({p} * 123456789012345)",
    ])


ARITHMETIC = """\
import math
def scaled(v, by=1.5): return v * by
def halved(v): return v if v < 10 else halved(v * 0.5)  # remainder ok
n = x + y
"""


def check(seed, tally):
    rng = random.Random(seed)
    lines = ARITHMETIC.splitlines()
    for _ in range(8):
        lines += [f"n, m = {formula(rng, 3)}, 0  # remainder ok", "# require n: multiple of 2 plus 0"]
    check_exactly(lines, seed, rng, tally)

    lines = count_scripts.script(rng) + ["unused = x + y"]
    if not any("try:" in line for line in lines):
        check_exactly(lines, seed, rng, tally)
    lines = [re.sub(r"x > y|[abc] > 200|round\(y\) % 4", "ask()", line) for line in lines]
    check_whatever_is_chosen(lines, seed, rng, tally)

    lines = slot_scripts.script(seed, rng) + ["unused = x + y"]
    check_whatever_is_chosen(lines, seed, rng, tally)


KINDS = ["met", "fails", "-", "?", "suggestion", "known despite a choice"]

if __name__ == "__main__":
    try_scripts(check, len(slot_scripts.MEDDLING), KINDS)
