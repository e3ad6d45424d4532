"""Holds a report's verdicts against the counts that Python saw."""
import re

from .reports import verdicts_in
from .watching import REQUIREMENT


def is_described_by(words, count):
    match words.replace("even", "a multiple of 2").replace("odd", "a multiple of 2 plus 1").split():
        case ["a", "whole", "number"]:
            return count % 1 == 0
        case ["exactly", number]:
            return count == int(number)
        case ["a", "multiple", "of", of]:
            return count % int(of) == 0
        case ["a", "multiple", "of", of, "plus", plus]:
            return count % int(of) == int(plus)
    return words == "something else"


def check_verdicts(lines, report, seen, tally):
    verdicts = {line: rest for line, *rest in verdicts_in(report)}
    for line, (heading, words) in verdicts.items():
        for count, is_met in seen[line]:
            assert heading != "never reached", f"line {line} is reached"
            assert heading != "guaranteed" or is_met, f"line {line} isn't met by {count}"
            assert heading not in ("never met", "drops a stitch") or not is_met, f"line {line} is met by {count}"
            if known := re.search(r"(?:always|only known to be) (.*)", words):
                assert is_described_by(known[1], count), f"line {line} has the count {count}"
        tally[heading] += bool(seen[line]) or heading == "never reached"

    for line, code in enumerate(lines, 1):
        assert line in verdicts or not re.search(REQUIREMENT, code), f"line {line}'s requirement is left out"
        if shares_out_stitches(code, lines[line:]) and not all(is_met for _, is_met in seen[line]):
            assert line in verdicts, f"line {line}'s division is left out"
            tally["uneven division"] += 1


def shares_out_stitches(code, later_lines):
    """A `/` that isn't rounded down may be meant to give a length, and `c - 3 * a` may keep what's left."""
    found = re.search(r"(\w) = (?:[abc] //|int\([abc] /|math.floor\([abc] /) (\d)\)?$", code)
    return found and not re.search(rf"- [{int(found[2]) - 1}{found[2]}] \* {found[1]}", "\n".join(later_lines))
