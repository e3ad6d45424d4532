#!/usr/bin/env python3
"""Makes up sizing scripts, and holds each report against what Python does when it runs them.

Usage: against_python.py [SCRIPT_COUNT], with the built program's path in PROGRAM.

The check of conflicts asks a little more than NOTES.md does. About one script in a thousand, though none of
the usual ones, meets a conflict's checks on different rounds of a loop, or with a count that isn't whole.
"""
import random
import re
from collections import defaultdict, namedtuple

from reports import lines_in, report_on, try_scripts

Sighting = namedtuple("Sighting", "count is_met")

START = """\
import math
def round_to(v, m): return m * round(v / m)  # fixed
def fit(v):
    if v % 3 == 0: return v
    return 3 * v + 6
def risky(v):
    if v > 100: raise ValueError
"""


DIVIDED = ["{} // {}", "int({} / {})", "math.floor({} / {})"]


def rounding(rng):
    amount, m = f"{rng.choice('xy')} * 2.2", rng.choice([2, 3, 4, 6, 8])
    return rng.choice([
        f"round({amount})", f"math.ceil({amount})", f"int({amount})", amount, f"round_to({amount}, {m})",
        f"{m} * round({amount} / {m})", f"{m} * math.floor(({amount} - 1) / {m}) + 1", f"{amount} // {m} * {m}",
    ])


def condition(rng):
    p, m, k = rng.choice("abc"), rng.randint(2, 4), rng.randint(-1, 4)
    simple = rng.choice([
        "x > y", f"{p} > 200", f"{p} % {m}", f"not {p} % {m}",
        f"{p} % {m} {rng.choice(['==', '!=', '<', '>', '<=', '>='])} {k}",
    ])
    return simple if rng.random() < 0.8 else f"{simple} {rng.choice(['and', 'or'])} {condition(rng)}"


def expression(rng):
    p, q, m, k = rng.choice("abc"), rng.choice("abc"), rng.randint(2, 4), rng.randint(1, 8)
    return rng.choice([
        f"{p} + {k}", f"{p} - {2 * k}", f"{p} * {m}", f"{p} - {m} * {q}", f"{p} * {q} % 240", f"{p} - {p} % {m}",
        f"{p} + ({k} - {p}) % {m}", f"{p} // {m} * {m}", f"max({p}, {q})", f"abs({p} - 201)", f"fit({p})", f"{p} // {m}",
        f"{rng.choice(['round', 'int', 'math.ceil', 'math.floor', ''])}({p} / {m})", rounding(rng),
        f"{p} if {condition(rng)} else {q} + {k}",
    ])


def block(rng, depth, is_in_loop):
    def nested(is_loop=is_in_loop):
        return ["    " + line for line in block(rng, depth + 1, is_loop)]

    lines = []
    for _ in range(rng.randint(1, 2) if depth else rng.randint(2, 5)):
        p, m = rng.choice("abc"), rng.choice([2, 2, 3, 4])
        note = f"# require {p}: multiple of {m} plus {rng.choice([0, 0, 1, 2]) % m}"
        match rng.randrange(12 if depth < 2 else 5):
            case 0 | 1 | 2:
                lines += [f"{p} = {expression(rng)}", note]
            case 3:
                lines += [f"{p} -= {rng.choice([1, 2, 4, 6])}", note]
            case 4:
                way_out = rng.choice(["break", "continue"]) if is_in_loop else "risky(x)"
                lines += [f"if {condition(rng)}: {way_out}"]
            case 5 | 6:
                lines += [f"if {condition(rng)}:", *nested(), "else:", *nested(), note]
            case 7:
                rounds = rng.choice(["3", "round(y) % 4", "int(a) % 4 - 1", "9, 2, -3"])
                lines += [f"for {rng.choice('_k')} in range({rounds}):", *nested(True), note]
            case 8:
                counter = f"left{depth}"
                lines += [f"{counter} = x", f"while {counter} > 0 and ({condition(rng)}):"]
                lines += [f"    {counter} -= 40", *nested(True), note]
            case 9:
                lines += ["try:", *nested(), "    risky(y)", *nested(), "except ValueError:", *nested(), note]
            case 10:  # The inner test may rule the block out.
                lines += [f"if {p} % {m} == {rng.randint(0, m)}:", f"    if {p} % 2:"]
                lines += ["    " + line for line in nested()]
            case 11:
                lines += [f"{p} = {rng.choice(DIVIDED).format(rng.choice('abc'), m)}", note]
    return lines


def script(rng):
    return START.splitlines() + [f"{name} = {rounding(rng)}" for name in "abc"] + block(rng, 0, False)


DIVISION = r"\b([abc]) (//?) (\d)"
SUGGESTION = r"change line (\d+) to\n    (.*)\nwhich is always (.*), and fixes:\n((?:  line.*\n)+)"
REQUIREMENT = r"# require (\w): multiple of (\d) plus (\d)"


def runs(lines, rng):
    """Runs a script on many sizes. For each, gives the counts that reached the check on each line."""
    watched = []
    for number, line in enumerate(lines, 1):
        line = re.sub(REQUIREMENT, rf"see({number}, \1, \2, \3)", line)
        watched.append(re.sub(DIVISION, rf"see({number}, \1, \3, 0) \2 \3", line))
    code = compile("\n".join(watched), "script", "exec")

    for _ in range(60):
        seen = defaultdict(list)

        def see(line, count, of, plus):
            seen[line].append(Sighting(count, count % of == plus))
            return count

        sizes = {name: rng.choice([rng.uniform(-20, 160), rng.randint(0, 160)]) for name in "xy"}
        try:
            exec(code, {**sizes, "see": see})
        except ValueError:  # This comes from `risky`, and what was seen before it still counts.
            pass
        yield seen


def sightings(lines, rng):
    """Gives the counts that reached each line's check, in any size."""
    seen = defaultdict(list)
    for run in runs(lines, rng):
        for line, counts in run.items():
            seen[line] += counts
    return seen


def is_described_by(words, count):
    match words.replace("even", "a multiple of 2").replace("odd", "a multiple of 2 plus 1").split():
        case ["a", "whole", "number"]:
            return count % 1 == 0
        case ["exactly", number]:
            return count == int(number)
        case ["a", "multiple", "of", of]:
            return count % int(of) == 0
        case ["a", "multiple", "of", of, "plus", plus]:
            return count % int(of) == int(plus)
    return words == "something else"


def check_verdicts(lines, report, seen, tally):
    verdicts = {int(line): rest for line, *rest in re.findall(r"^line (\d+): ([a-z ]+): (.*)", report, re.M)}
    for line, (heading, words) in verdicts.items():
        for count, is_met in seen[line]:
            assert heading != "never reached", f"line {line} is reached"
            assert heading != "guaranteed" or is_met, f"line {line} isn't met by {count}"
            assert heading not in ("never met", "drops a stitch") or not is_met, f"line {line} is met by {count}"
            if known := re.search(r"(?:always|only known to be) (.*)", words):
                assert is_described_by(known[1], count), f"line {line} has the count {count}"
        tally[heading] += bool(seen[line]) or heading == "never reached"

    for line, code in enumerate(lines, 1):
        assert line in verdicts or not re.search(REQUIREMENT, code), f"line {line}'s requirement is left out"
        if shares_out_stitches(code, lines[line:]) and not all(is_met for _, is_met in seen[line]):
            assert line in verdicts, f"line {line}'s division is left out"
            tally["uneven division"] += 1


def shares_out_stitches(code, later_lines):
    """A `/` that isn't rounded down may be meant to give a length, and `c - 3 * a` may keep what's left."""
    found = re.search(r"(\w) = (?:[abc] //|int\([abc] /|math.floor\([abc] /) (\d)\)?$", code)
    return found and not re.search(rf"- [{int(found[2]) - 1}{found[2]}] \* {found[1]}", "\n".join(later_lines))


def check_suggestions(lines, report, rng, tally):
    def expect_met(version, promised):
        seen = sightings(version, rng)
        for line in promised:
            assert all(is_met for _, is_met in seen[line]), f"line {line} isn't met after the edit"

    guaranteed = [int(number) for number in re.findall(r"^line (\d+): guaranteed", report, re.M)]
    all_edited, all_fixed = list(lines), []
    suggestions = re.findall(SUGGESTION, report)
    assert len(suggestions) == report.count("Suggestion")
    for number, statement, multiple, fixes in suggestions:
        edited, at = list(lines), int(number) - 1
        edited[at] = all_edited[at] = re.match(" *", lines[at])[0] + statement
        expect_met(edited, guaranteed + lines_in(fixes))
        edited[at] += f"; see(0, {statement.split()[0]}, 1, 0)"
        for count, _ in sightings(edited, rng)[0]:
            assert is_described_by(multiple, count), f"line {number} gives {count} after the edit"
        all_fixed += lines_in(fixes)
        tally["suggestion"] += 1
    expect_met(all_edited, guaranteed + all_fixed)


def check_conflicts(lines, report, rng, tally):
    sizes = list(runs(lines, rng))
    for members in re.findall(r"Conflict.*\n((?:  line.*\n)+)", report):
        for seen in sizes:
            results = [{is_met for _, is_met in seen[line]} for line in lines_in(members)]
            assert not all(result == {True} for result in results), f"these can be met:\n{members}"
        tally["conflict"] += 1


def check(seed, tally):
    rng = random.Random(seed)
    lines = script(rng)
    with report_on(lines, seed) as report:
        check_verdicts(lines, report, sightings(lines, rng), tally)
        check_suggestions(lines, report, rng, tally)
        check_conflicts(lines, report, rng, tally)


KINDS = [
    "guaranteed", "not guaranteed", "never met", "never reached", "may drop a stitch", "uneven division",
    "suggestion", "conflict",
]

if __name__ == "__main__":
    try_scripts(check, 60, KINDS)
