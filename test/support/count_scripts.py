"""Makes up scripts that round the measurements x and y, and shape the counts a, b and c."""

START = """\
import math
def round_to(v, m): return m * round(v / m)  # fixed
def fit(v):
    if v % 3 == 0: return v
    return 3 * v + 6
def risky(v):
    if v > 100: raise ValueError
"""


DIVIDED = ["{} // {}", "int({} / {})", "math.floor({} / {})"]


def rounding(rng):
    amount, m = f"{rng.choice('xy')} * 2.2", rng.choice([2, 3, 4, 6, 8])
    return rng.choice([
        f"round({amount})", f"math.ceil({amount})", f"int({amount})", amount, f"round_to({amount}, {m})",
        f"{m} * round({amount} / {m})", f"{m} * math.floor(({amount} - 1) / {m}) + 1", f"{amount} // {m} * {m}",
    ])


def condition(rng):
    p, m, k = rng.choice("abc"), rng.randint(2, 4), rng.randint(-1, 4)
    simple = rng.choice([
        "x > y", f"{p} > 200", f"{p} % {m}", f"not {p} % {m}",
        f"{p} % {m} {rng.choice(['==', '!=', '<', '>', '<=', '>='])} {k}",
    ])
    return simple if rng.random() < 0.8 else f"{simple} {rng.choice(['and', 'or'])} {condition(rng)}"


def expression(rng):
    p, q, m, k = rng.choice("abc"), rng.choice("abc"), rng.randint(2, 4), rng.randint(1, 8)
    return rng.choice([
        f"{p} + {k}", f"{p} - {2 * k}", f"{p} * {m}", f"{p} - {m} * {q}", f"{p} * {q} % 240", f"{p} - {p} % {m}",
        f"{p} + ({k} - {p}) % {m}", f"{p} // {m} * {m}", f"max({p}, {q})", f"abs({p} - 201)", f"fit({p})", f"{p} // {m}",
        f"{rng.choice(['round', 'int', 'math.ceil', 'math.floor', ''])}({p} / {m})", rounding(rng),
        f"{p} if {condition(rng)} else {q} + {k}",
    ])


def block(rng, depth, is_in_loop):
    def nested(is_loop=is_in_loop):
        return ["    " + line for line in block(rng, depth + 1, is_loop)]

    lines = []
    for _ in range(rng.randint(1, 2) if depth else rng.randint(2, 5)):
        p, m = rng.choice("abc"), rng.choice([2, 2, 3, 4])
        note = f"# require {p}: multiple of {m} plus {rng.choice([0, 0, 1, 2]) % m}"
        match rng.randrange(12 if depth < 2 else 5):
            case 0 | 1 | 2:
                lines += [f"{p} = {expression(rng)}", note]
            case 3:
                lines += [f"{p} -= {rng.choice([1, 2, 4, 6])}", note]
            case 4:
                way_out = rng.choice(["break", "continue"]) if is_in_loop else "risky(x)"
                lines += [f"if {condition(rng)}: {way_out}"]
            case 5 | 6:
                lines += [f"if {condition(rng)}:", *nested(), "else:", *nested(), note]
            case 7:
                rounds = rng.choice(["3", "round(y) % 4", "int(a) % 4 - 1", "9, 2, -3"])
                lines += [f"for {rng.choice('_k')} in range({rounds}):", *nested(True), note]
            case 8:
                counter = f"left{depth}"
                lines += [f"{counter} = x", f"while {counter} > 0 and ({condition(rng)}):"]
                lines += [f"    {counter} -= 40", *nested(True), note]
            case 9:
                lines += ["try:", *nested(), "    risky(y)", *nested(), "except ValueError:", *nested(), note]
            case 10:  # The inner test may rule the block out.
                lines += [f"if {p} % {m} == {rng.randint(0, m)}:", f"    if {p} % 2:"]
                lines += ["    " + line for line in nested()]
            case 11:
                lines += [f"{p} = {rng.choice(DIVIDED).format(rng.choice('abc'), m)}", note]
    return lines


def script(rng):
    return START.splitlines() + [f"{name} = {rounding(rng)}" for name in "abc"] + block(rng, 0, False)
