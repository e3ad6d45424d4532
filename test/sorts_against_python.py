#!/usr/bin/env python3
"""Makes up counts that may not be numbers, and has Python run each suggestion for them.

Usage: sorts_against_python.py [SCRIPT_COUNT], with the built program's path in PROGRAM.
"""
import random

from support.reports import pasted, report_on, suggestions_in, try_scripts

START = """\
import functools
STS, NAMES, size = {'S': 181, 'M': 203}, ['S', 'M'], 'S'
def same(v): return v
def rows(): yield 1
def announce(v): v + 1
def give_up(): return
def maybe(v):
    if flag: return v
def given_or(v, given=None):
    if given is not None: return given
    return v
@functools.cache
def cached(): return [1]
class Piece:
    def counts(self): return [x]
    def split(self): return x * 1.1
piece = Piece()
"""

NUMBERS = [
    "x * 2.2", "round(x * 2.2)", "STS[size]", "STS.get(size)", "max(STS.values())", "sum([x, 2.5])", "float('2.5')",
    "int('96')", "[x, 3][0]", "piece.split()", "given_or(x * 2.2)", "len(NAMES) * 2.2",
]

OTHERS = [
    "None", "[]", "[round(x)]", "[round(v * 2.2) for v in STS.values()]", "{'body': round(x)}", "{round(x)}",
    "{k: x for k in NAMES}", "(round(x), 2)", "(v for v in NAMES)", "'96'", "f'{round(x)} sts'", "b'96'", "...",
    "lambda: x", "list(STS)", "dict(body=x)", "sorted(NAMES)", "str(x)", "range(round(x))", "divmod(round(x), 2)",
    "'{} sts'.format(x)", "', '.join(NAMES)", "STS.values()", "NAMES.copy()", "NAMES[1:]", "NAMES + NAMES",
    "NAMES * round(x)", "size * 2", "'%d sts' % x", "STS | STS", "rows()", "announce(x)", "give_up()",
    "maybe(x)", "cached()", "Piece()", "piece.counts()",
]

# Each brings a value to `n`, along with numbers that could be rounded.
ROUTES = [
    "n = (@)",
    "n = same((@))",
    "n = (@) if flag else round(x)",
    "n = round(x) if flag else (@)",
    "n = round(x) and (@)",
    "n = (v := (@))",
    "v = (@)\nn = v if flag else round(x)",
    "v, w = (@), 1\nn = v if flag else round(x)",
    "piece.v = (@)\nn = piece.v if flag else round(x)",
    "v = x\nfor name in NAMES:\n    v = (@)\nn = v if flag else round(x)",
    "n = (@)\nif flag: n = 4 * round(x / 4)",
    "def f(v):\n    m = v if flag else round(x)\n    return m\nf(x)\nn = f((@))",
]

# Each has a `None` that can't get to `n`.
GUARDED = [
    "n = v or (@)", "n = v if v else (@)", "n = (@) if not v else v", "n = v if v is not None else (@)",
    "n = (@) if v is None else v", "n = (@) if v == None or flag else v", "n = v if flag and v != None else (@)",
    "if v is None: v = (@)\nn = v if flag else round(x)", "n = v * 2.2 if flag and ask else (@)",
    "n = max(v, 3) if flag and ask else (@)",
]


def results(lines):
    """Runs a script on each route, and gives what `n` ends up as."""
    found = []
    for flag in (False, True):
        names = {"x": 96.5, "flag": flag, "ask": False}
        exec("\n".join(lines), names)
        found.append(names["n"])
    return found


def check_script(code, is_number, seed, tally):
    lines = [*START.splitlines(), *code.splitlines(), "# require n: multiple of 4"]
    with report_on(lines, seed) as report:
        suggestions = suggestions_in(report)
        assert suggestions or not is_number, "a number gets no suggestion"
        for each in suggestions:
            try:
                assert all(n % 4 == 0 for n in results(pasted(lines, each))), "it isn't fixed"
            except TypeError as error:
                raise AssertionError("the suggestion crashes the script") from error
        tally["rounded" if suggestions else "left alone"] += 1


def check(seed, tally):
    rng = random.Random(seed)
    for route in (ROUTES[0], ROUTES[seed % len(ROUTES)]):
        check_script(route.replace("@", OTHERS[seed % len(OTHERS)]), False, seed, tally)
    check_script(rng.choice(ROUTES).replace("@", NUMBERS[seed % len(NUMBERS)]), True, seed, tally)
    check_script("v = None\n" + GUARDED[seed % len(GUARDED)].replace("@", rng.choice(NUMBERS)), True, seed, tally)


if __name__ == "__main__":
    try_scripts(check, len(OTHERS), ["rounded", "left alone"])
