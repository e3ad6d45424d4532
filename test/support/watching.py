"""Has Python run a made-up script, and notes the count that reaches each of its checks."""
import re
from collections import defaultdict, namedtuple

# A requirement is on a line of its own and names its count, or else it trails an assignment.
REQUIREMENT = r"^( *)# require (\S+): multiple of (\d) plus (\d)"
TRAILING_REQUIREMENT = r"^( *(\w+) = .*)  # require: multiple of (\w+) (plus|minus) (\w+)"
DIVISION = r"\b([abc]) (//?) (\d)"

ASSIGNED = 0  # stands in for a check's line, for the counts that one assignment gives

Sighting = namedtuple("Sighting", "count is_met")

# `seen` has the sightings on each line, even if an error then stopped the script.
Run = namedtuple("Run", "seen is_stopped")


def with_sightings(number, line):
    if line.endswith("# remainder ok"):
        return line
    if rule := re.match(TRAILING_REQUIREMENT, line):
        code, count, of, word, extra = rule.groups()
        return f"{code}; see({number}, {count}, {of}, {'-' if word == 'minus' else ''}{extra})"
    line = re.sub(REQUIREMENT, rf"\1see({number}, \2, \3, \4)", line)
    return re.sub(DIVISION, rf"see({number}, \1, \3, 0) \2 \3", line)


class Watched:
    def __init__(self, lines, assignment=None):
        """With the number of a line as `assignment`, its counts are noted too."""
        watched = [with_sightings(number, line) for number, line in enumerate(lines, 1)]
        if assignment:
            watched[assignment - 1] += f"; see({ASSIGNED}, {lines[assignment - 1].split()[0]}, 1, 0)"
        self.code = compile("\n".join(watched), "script", "exec")

    def run(self, names, errors=()):
        """Any error but these fails the test."""
        seen = defaultdict(list)

        def see(line, count, of, plus):
            seen[line].append(Sighting(count, count == int(count) and (int(count) - plus) % of == 0))
            return count

        try:
            exec(self.code, {**names, "see": see})
        except errors:
            return Run(seen, True)
        return Run(seen, False)


def lines_met(run):
    """Gives the lines whose checks were reached, and met every time."""
    return frozenset(line for line, times in run.seen.items() if {time.is_met for time in times} == {True})


def all_seen(runs):
    """Gives the sightings on each line, in any of the runs."""
    seen = defaultdict(list)
    for run in runs:
        for line, times in run.seen.items():
            seen[line] += times
    return seen
