# Notes

## Rules that must always hold
README.md lists the known faults, some of which break these.

1. If it says that a requirement is guaranteed, it holds of the count that I wrote it about, for any measurements, including sizes that I haven't published. That goes for a field or an item too, however else my script reaches it.
2. A division that could drop one of my stitches is never called exact.
3. Rounding a count never turns a kept remainder into a dropped stitch.
4. If I paste in a suggested rounding, everything that it claims to fix is fixed, and nothing that worked is broken. It never rounds what my script shows isn't a number.
5. I'm told that some of my requirements conflict if no whole number can meet them together, and never if some number meets them all.
6. A requirement that I wrote, or a name in it that can't be used, is never passed over in silence.
7. When I change a constant and check again, every requirement that names it follows.
8. My script is only read. It's never run or changed.
9. Exit code 0 means that every check is guaranteed and no comment is listed as not checked.
10. A count that's shown for a size is exactly what running my script with that size's measurements gives there, ties and inexact fractions included.
11. `--sizes` changes no verdict, conflict or suggestion, nor a report's exit code, and a guaranteed check never fails in a size.

## Other rules

### Requirements
- A `# require` comment that can't be understood or placed stops the check. So does one that names no count on a commented-out line, which is one that reads like an assignment, a `return` or a closing bracket.
- Each `#` with no digit after it begins a comment of its own, so `(not a requirement)`, in capitals or not, only speaks for the last one before it.
- A requirement inside a longer statement that names its count is checked once the statement is done.
- A name in a rule is looked up as Python would from the comment's place. A variable that's assigned in only one place, from numbers and other such variables, also has its number above that line and in code that's never reached. Only then are `min`, `max`, `abs` and the rounding of a fraction worked out for it. `8.0` is whole, and a name after `plus` or `minus` may be negative.
- Where a rule's number belongs, a word such as `sts`, `a` or `multiple` is a name, if nothing else there could be the number.
- A label that begins with `plus` or `minus` and a variable's name is refused, unless that's a measurement's name, as in `(plus size)`.
- A requirement in code that can't run is "never reached", which doesn't count as guaranteed. A size shows `-` there, unless it has `?` throughout.

### Following a script
- An `assert` is neither checked nor relied on, and a size is assumed to get past it. An `if` that raises is relied on.
- A method, or a function that's never called or is passed around, is checked for any arguments. Any other is checked for the script's own calls. A call in a comment doesn't count.
- A shift is only followed if its number of places is written out. `n >> 2 << 2` is a rounding, and any other `<<` may give anything.
- A tuple of a thousand values or more, counting those in the tuples that it holds, may be anything.
- A search that takes too long gives up, and the report says "undecided", or that there may be more conflicts.
- A script is refused if it uses `exec`, `eval`, `globals`, `locals()` or `vars()` at the top level, `import *` from anything but math, or `break` or `continue` inside a `try` that has a `finally`. So is one that replaces a function of math's, nests more than about 120 deep (each `elif`, `case` or `+` in a chain counts, and a call counts for more), or takes millions of steps to follow.

### Measurements and fixed numbers
- Where its name doesn't say, a number that's worked out from fixed ones is fixed.
- A number that's written as a call's first argument is a measurement, whatever its name. Later ones and defaults are measurements if their parameters' names don't say, even a 0. `# measurement` may go on the parameter's line of the `def`, or beside the argument.
- A number in a field or an item is only fixed if the field's name or the key says so, and the rest has no word for a measurement. So `self.repeat = 8` is fixed, and `sts['body'] = 96` and `chest['step'] = 4` aren't.
- A list of numbers that a `for` goes through is a table of sizes, unless that line says `# fixed`.

### Fields and items
- Any two names may be for one object. So a write to `other.body` or `other['body']` loses `self.body` or `sts['body']`, unless it's of the same count, and a write by any number loses another name's numbered items. Fields and items only reach each other in a script that has `vars` or `__dict__`. Those of a name that `global`, `nonlocal` or `:=` assigns aren't read back.
- These also count as calls that aren't followed: a `class`, a decorator, an import other than math, `yield`, `await`, entering or leaving a `with`, and reaching a `finally` early. So do looping over a value, unpacking it, `in` and `+=`, if the script has a `yield`, a generator expression that may change something, `map`, `filter` or the like, or keeps the result of passing something to a module that isn't Python's own. A list or a `range` that's written on the spot is safe.
- A script could change a count at any moment if it has a special method that stands in for reading or writing a field or an item, or that may change one (other than `__init__` and the like). So could one that uses threads, `sys.modules` or another of the back doors in [slots.py](src/script/reader/slots.py).

### Divisions
- A halving counts as rounded in any way that's written on the spot, as by `round(n / 2, 0)` or `int(n / 2 + 0.5)`.
- A division that's checked for one count is checked for all that reach it, even a length, except where its remainder is kept.
- A divisor is named as a measurement if its name has a word for one, as `sts_per_cm` does. A field or an item goes by its own name, or by its table's if the key isn't written out, and any part of a gauge counts, as in `gauge.sts`. Arithmetic or a call has no name, so `round(n / (gauge / 10))` is checked. So is any division of a whole count by a whole divisor, whatever its name.
- A remainder is kept by how it's worked out, and not by its number. So `left + 1` doesn't keep what an odd count leaves, and a constant's remainder doesn't excuse another constant that has the same number. `half = n / 2` with `rest = n - half` keeps none, since both may be fractions. One that's stored or returned counts even if it's never used, though the `_` of `half, _ = divmod(n, 2)` doesn't.
- A kept remainder excuses the division that it's worked out from, and only on the same route. One in a loop, a `try` or other code that may be skipped only excuses a division in that code. One that names none, such as `n % 3`, excuses the last `n // 3` before it, or else the first after. If it comes after exactly one division for each piece, as a center stitch does after two halves, it excuses them all. So a center stitch that's written between the two halves excuses only the first.

### Conflicts
- A conflict is about one route through the script that reaches all of its checks, and rule 5 is read that way. Sizes that take another route, or reach the checks on different rounds of a loop, may be fine. A test that isn't of a remainder, such as `if cropped`, may go either way each time, even if it's written twice.
- The count that it names may be any whole number, but not a fraction, while the others keep their roundings.
- It isn't named if meeting the others keeps the script away from one of its checks, or if another number for a constant that its rules name would end it. Other multiples are only tried by their remainders by the script's own.

### Suggestions
- A rounding is only suggested where a count is rounded already, or may not be whole. The one that fixes most wins, and then the later line. One may be missed if a check alone needs a multiple of hundreds of stitches, or depends on very many branches.
- What may not be a number on any route or call gets no rounding. That's followed through variables, arithmetic, branches, loops and the script's functions, and a test such as `if v` or `v is not None` rules out `None`. A call goes by the lists in [sorts.py](src/script/reader/sorts.py), or by what its `return`s show if it isn't followed. An item of a table, a field that isn't read back and the parameter of a function that's checked for any arguments are merely unknown, whatever their annotations.
- A suggestion gives whole lines, comments included, to paste at the first one's indent. A line gets only one suggestion, and none if it has a control character other than a tab. None is given that would take away a guaranteed check, as by keeping the script from it, or by giving an exact division a remainder to keep.

### A chart's columns
- A chart is UTF-8, and its first cell is `size` in small letters. A row of nothing but commas is a blank line. A number has no exponent, and `96.0` is the whole number 96.
- Arithmetic on numbers that are all written out, as in `GAUGE = 22 / 10`, counts as a plain number. Other arithmetic or rounding is a count that the script works out, so `chest = m['chest'] + 8` and `chest = int(input())` are no place for `chest`, while `m['chest']` itself and `float(input())` are places.
- A value that isn't followed is taken as worked out from the chart if any of the chart's numbers went into it, even unchanged. So after `size = Size(chest)`, `size.chest` is `?`. A method's parameter is `?` if any method of that name is passed such a value there, other than that column's own number.
- The chart's numbers aren't seen to go through a file, another module, a second name for one object or function, a global that a method reads, or a change to a list or a dictionary other than by `append` and the like or an assignment that's read back in the same words. What comes out of those is taken as unrelated to the chart, and a column replaces it.
- A field that the script assigns takes a column as a variable does, but is `?` wherever it isn't read back.

### A size's counts
- A function that's checked for any arguments is taken as called. It gets a parameter's default, unless the script may pass it something else. A function that calls itself is followed for as long as its tests can be worked out.
- The first round of a loop that can't be worked out is taken as reached, so its count can fail a size. So is an `except` block. A `while` can't be worked out from the round in which it may or may not be left.
- A `raise` is a size's own doing unless the last test that decided on it can't be worked out, or it's in a function that's only taken as called and no test decided on it. So is a division by zero, a fraction in a `range` or a shift, or a number of over 300 digits, except that a division by a fixed zero in code that's only taken as reached, before any test of the chart's numbers, is just `?`.
- A size is too long to follow after some five million steps, or calls that nest some hundreds deep.
- A `while` with a `yield` in it is taken as endless if it's a `while True` with no `break`, `continue` or `return`, or if it goes on for 200,000 steps or to a number of over 300 digits. It's then a loop that can't be worked out, from its first round. So is such a `while True` with no `yield`, in a function that's only taken as called, and it's a size's own doing just where a `raise` would be.
- A division whose divisor can't be worked out is `?`, unless its count isn't whole. A size's remainder is kept at just the calls and rounds where the verdict takes it as kept.
