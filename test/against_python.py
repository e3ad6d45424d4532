#!/usr/bin/env python3
"""Makes up sizing scripts, and holds each report against what Python does when it runs them.

Usage: against_python.py [SCRIPT_COUNT], with the built program's path in PROGRAM.
"""
import os
import random
import re
import subprocess
import sys
from collections import Counter

START = """\
import math
def round_to(v, m): return m * round(v / m)
def fit(v):
    if v % 3 == 0: return v
    return 3 * v + 6
def risky(v):
    if v > 100: raise ValueError
"""


def rounding(rng):
    amount, m = f"{rng.choice('xy')} * 2.2", rng.choice([2, 3, 4, 6, 8])
    return rng.choice([
        f"round({amount})", f"math.ceil({amount})", f"int({amount})", amount, f"round_to({amount}, {m})",
        f"{m} * round({amount} / {m})", f"{m} * math.floor(({amount} - 1) / {m}) + 1", f"{amount} // {m} * {m}",
    ])


def condition(rng):
    p, m, k = rng.choice("abc"), rng.randint(2, 4), rng.randint(-1, 4)
    simple = rng.choice([
        "x > y", f"{p} > 200", f"{p} % {m}", f"not {p} % {m}",
        f"{p} % {m} {rng.choice(['==', '!=', '<', '>', '<=', '>='])} {k}",
    ])
    return simple if rng.random() < 0.8 else f"{simple} {rng.choice(['and', 'or'])} {condition(rng)}"


def expression(rng):
    p, q, m, k = rng.choice("abc"), rng.choice("abc"), rng.randint(2, 4), rng.randint(1, 8)
    return rng.choice([
        f"{p} + {k}", f"{p} - {2 * k}", f"{p} * {m}", f"{p} - {m} * {q}", f"{p} * {q} % 240", f"{p} - {p} % {m}",
        f"{p} + ({k} - {p}) % {m}", f"{p} // {m} * {m}", f"max({p}, {q})", f"abs({p} - 201)", f"fit({p})", f"{p} // {m}",
        f"{rng.choice(['round', 'int', 'math.ceil', 'math.floor', ''])}({p} / {m})", rounding(rng),
        f"{p} if {condition(rng)} else {q} + {k}",
    ])


def block(rng, depth, is_in_loop):
    def nested(is_loop=is_in_loop):
        return ["    " + line for line in block(rng, depth + 1, is_loop)]

    lines = []
    for _ in range(rng.randint(1, 2) if depth else rng.randint(2, 5)):
        p, m = rng.choice("abc"), rng.choice([2, 2, 3, 4])
        note = f"# require {p}: multiple of {m} plus {rng.choice([0, 0, 1, 2]) % m}"
        match rng.randrange(10 if depth < 2 else 5):
            case 0 | 1 | 2:
                lines += [f"{p} = {expression(rng)}", note]
            case 3:
                lines += [f"{p} -= {rng.choice([1, 2, 4, 6])}", note]
            case 4:
                way_out = rng.choice(["break", "continue"]) if is_in_loop else "risky(x)"
                lines += [f"if {condition(rng)}: {way_out}"]
            case 5 | 6:
                lines += [f"if {condition(rng)}:", *nested(), "else:", *nested(), note]
            case 7:
                rounds = rng.choice(["3", "round(y) % 4", "int(a) % 4 - 1", "9, 2, -3"])
                lines += [f"for {rng.choice('_k')} in range({rounds}):", *nested(True), note]
            case 8:
                counter = f"left{depth}"
                lines += [f"{counter} = x", f"while {counter} > 0 and ({condition(rng)}):"]
                lines += [f"    {counter} -= 40", *nested(True), note]
            case 9:
                lines += ["try:", *nested(), "    risky(y)", *nested(), "except ValueError:", *nested(), note]
    return lines


def outcomes(lines, rng):
    """Runs a script on many sizes. For each, gives the results of the checks on each line."""
    watched = []
    for number, line in enumerate(lines, 1):
        line = re.sub(r"# require (\w): multiple of (\d) plus (\d)", rf"see({number}, \1 % \2 == \3)", line)
        watched.append(re.sub(r"\b([abc]) (//?) (\d)", rf"(see({number}, \1 % \3 == 0) or \1) \2 \3", line))
    code = compile("\n".join(watched), "script", "exec")

    for _ in range(60):
        seen = {}
        sizes = {name: rng.choice([rng.uniform(-20, 160), rng.randint(0, 160)]) for name in "xy"}
        try:
            exec(code, {**sizes, "see": lambda line, is_met: seen.setdefault(line, set()).add(is_met)})
        except ValueError:  # This comes from `risky`, and what was seen before it still counts.
            pass
        yield seen


def lines_in(text):
    return [int(number) for number in re.findall(r"^  line (\d+)", text, re.M)]


def check(seed, tally):
    rng = random.Random(seed)
    lines = START.splitlines() + [f"{name} = {rounding(rng)}" for name in "abc"] + block(rng, 0, False)
    script = "\n".join(lines)
    done = subprocess.run([os.environ["PROGRAM"], "-"], input=script, capture_output=True, text=True)
    report, context = done.stdout, f"seed {seed}\n{script}\n{done.stdout}{done.stderr}"
    assert done.returncode in (0, 1), context

    def expect_met(version, promised):
        for seen in outcomes(version, rng):
            for line in promised:
                assert False not in seen.get(line, ()), f"line {line} isn't met: {context}"

    guaranteed = [int(number) for number in re.findall(r"^line (\d+): guaranteed", report, re.M)]
    expect_met(lines, guaranteed)
    tally["guarantees"] += len(guaranteed)

    all_edited, all_fixed = list(lines), []
    for number, statement, fixes in re.findall(r"change line (\d+) to\n    (.*)\n.*\n((?:  line.*\n)+)", report):
        edited, at = list(lines), int(number) - 1
        edited[at] = all_edited[at] = re.match(" *", lines[at])[0] + statement
        expect_met(edited, guaranteed + lines_in(fixes))
        all_fixed += lines_in(fixes)
        tally["suggestions"] += 1
    expect_met(all_edited, guaranteed + all_fixed)

    runs = list(outcomes(lines, rng))
    for members in re.findall(r"Conflict.*\n((?:  line.*\n)+)", report):
        for seen in runs:
            assert not all(seen.get(line) == {True} for line in lines_in(members)), f"{members}can be met: {context}"
        tally["conflicts"] += 1


def main():
    tally = Counter()
    for seed in range(int(sys.argv[1]) if sys.argv[1:] else 40):
        check(seed, tally)
    print(dict(tally))
    assert all(tally[kind] >= 10 for kind in ("guarantees", "suggestions", "conflicts")), "too little was tried"


if __name__ == "__main__":
    main()
