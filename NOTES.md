# Notes

## Rules that must always hold
1. If it says that a requirement is guaranteed, it holds for any measurements, including sizes that I haven't published.
2. A division that could drop one of my stitches is never called exact.
3. If I paste in a suggested rounding, everything that it claims to fix is fixed, and nothing that worked is broken.
4. If no whole number can meet some of my requirements together, I'm told that they conflict.
5. I'm never told that requirements conflict when some number meets them all.
6. A requirement that I wrote is never skipped in silence.
7. My script is only read. It's never run or changed.
8. Exit code 0 means that every check is guaranteed and no comment is listed as not checked.
9. A guarantee about a field or an item is true, however else my script reaches it.
10. A count that's shown for a size is exactly what running my script with that size's measurements gives there, ties and inexact fractions included.
11. A guaranteed check never fails in a size.
12. `--sizes` changes no verdict, conflict or suggestion, nor a report's exit code.
13. When I change a constant and check again, every requirement that names it follows.
14. A name that can't be used is never passed over in silence.
15. A requirement is only called guaranteed of the count that I wrote it about.
16. Rounding a count never turns a kept remainder into a dropped stitch.
17. A suggestion never rounds what my script shows isn't a number.

## Other rules
- A `# require` comment that can't be understood or placed stops the check. Each `#` with no digit after it begins a comment of its own, so `(not a requirement)`, in capitals or not, only speaks for the last one before it.
- A requirement that names no count is refused on a commented-out line, which is one that reads like an assignment, a `return` or a closing bracket.
- A requirement inside a longer statement that names its count is checked once the statement is done. One on the middle line of `n += (`, `b`, `)` has to name its count, since `b` isn't the whole of it.
- A name in a rule is looked up as Python would from the comment's place, and has the number that it holds there. A variable that's assigned in only one place, from numbers and other such variables, also has its number above that line and in code that's never reached. Only then are `min`, `max`, `abs` and the rounding of a fraction worked out for it. `8.0` is whole, and a name after `plus` or `minus` may be negative.
- Where a rule's number belongs, a word such as `sts`, `a` or `multiple` is a name, if nothing else there could be the number.
- A label that begins with `plus` or `minus` and a variable's name is refused, as `(plus 3)` is, unless that's a measurement's name, as in `(plus size)`.
- A requirement in code that can't run is "never reached", which doesn't count as guaranteed.
- An `assert` is neither checked nor relied on. An `if` that raises is relied on.
- Where its name doesn't say, a 0 that's assigned is fixed, as is a number that's worked out from fixed ones.
- A number that's written as a call's first argument is a measurement, whatever its name. Later ones and defaults go by their parameters' names, and are measurements if those don't say, even a 0. For a parameter, `# fixed` goes on its line of the `def`, and `# measurement` there or beside the argument.
- A number in a field or an item is only fixed if the field's name or the key says so, and the rest has no word for a measurement. So `self.repeat = 8` is fixed, and `sts['body'] = 96` and `chest['step'] = 4` aren't.
- A list of numbers that a `for` goes through is a table of sizes, unless that line says `# fixed`.
- A method, or a function that's never called or is passed around, is checked for any arguments. Any other is checked for the script's own calls. A call in a comment doesn't count.
- Any two names may be for one object. So a write to `other.body` or `other['body']` loses `self.body` or `sts['body']`, unless it's of the same count, and a write by any number loses another name's numbered items. Fields and items only reach each other in a script that has `vars` or `__dict__`. Those of a name that `global`, `nonlocal` or `:=` assigns aren't read back.
- These count as calls that aren't followed: a property, a `class`, a decorator, an import other than math, `yield`, `await`, entering or leaving a `with`, and reaching a `finally` early. So do looping over a value, unpacking it, `in` and `+=`, if the script has a `yield`, a generator expression that may change something, `map`, `filter` or the like, or keeps the result of passing something to a module that isn't Python's own. A list or a `range` that's written on the spot is safe.
- No field or item is read back in a script with a special method that stands in for reading or writing one, or that may change one (other than `__init__` and the like), or that uses threads, `sys.modules` or another of the back doors in [slots.py](src/script/reader/slots.py).
- A number that isn't known to be whole may be a length. So dividing it is only checked if that's rounded down, as by `//` or `int(n / 8)`, or is a halving that's rounded in any way, as by `round(n / 2, 0)` or `int(n / 2 + 0.5)`, and not if it's a product or has a measurement's name. But a division that's checked for one count is checked for all that reach it, except where its remainder is kept.
- A divisor is named as a measurement if its name has a word for one, as `sts_per_cm` does. A field or an item goes by its own name, or by its table's if the key isn't written out, and any part of a gauge counts, as in `gauge.sts`. Arithmetic or a call has no name, so `round(n / (gauge / 10))` is checked. So is any division of a whole count by a whole divisor, whatever its name.
- A shift is only followed if its number of places is written out. `n >> 2 << 2` is a rounding, and any other `<<` may give anything.
- A remainder that's stored or returned counts as kept, even if it's never used, though the `_` of `half, _ = divmod(n, 2)` doesn't. `half = n / 2` with `rest = n - half` keeps none, since both may be fractions, so an odd `n` drops a stitch.
- A kept remainder excuses the division that it's worked out from, and only on the same route. One in a loop, a `try` or other code that may be skipped only excuses a division in that code. One that names none, such as `n % 3`, excuses the last `n // 3` before it, or else the first after. If it comes after exactly one division for each piece, as a center stitch does after two halves, it excuses them all. So a center stitch that's written between the two halves excuses only the first.
- A remainder is kept by how it's worked out, and not by its number. So `left + 1` doesn't keep what an odd count leaves, and a constant's remainder doesn't excuse another constant that has the same number.
- A conflict is about one route through the script that reaches all of its checks, and rules 4 and 5 are read that way. Sizes that take another route, or reach the checks on different rounds of a loop, may be fine. It isn't named if meeting the others keeps the script away from one of them. The count that it names may be any whole number, but not a fraction, while the others keep their roundings. A test that isn't of a remainder, such as `if cropped`, may go either way each time, even if it's written twice.
- A conflict is left out if another number for a constant that its rules name would end it.
- A conflict over a constant may be missed if a rule's multiple comes from that constant, since other multiples are only tried by their remainders by the script's own.
- A rounding is only suggested where a count is rounded already, or may not be whole. The one that fixes most wins, and then the later line. Several suggestions each work alone, and all together.
- No rounding is suggested where the script shows that the value may not be a number, on any route or call. That's followed through variables, arithmetic, branches, loops and the script's functions, and a test such as `if v` or `v is not None` rules out `None`. A call goes by the lists in [sorts.py](src/script/reader/sorts.py), or by what its `return`s show if it isn't followed. An item of a table, a field that isn't read back and the parameter of a function that's checked for any arguments are merely unknown, whatever their annotations.
- A suggestion gives whole lines, comments included, to paste at the first one's indent. A line gets only one suggestion, and none if it has a control character other than a tab. None is given that would take away a guaranteed check, as by keeping the script from it, or by giving an exact division a remainder to keep.
- A rounding may be missed if one check alone needs a multiple of hundreds of stitches, or depends on very many branches.
- A tuple of a thousand values or more, counting those in the tuples that it holds, may be anything.
- A search that takes too long gives up, and the report says "undecided", or that there may be more conflicts.
- A script is refused if it uses `exec`, `eval`, `globals`, `locals()` or `vars()` at the top level, `import *` from anything but math, or `break` or `continue` inside a `try` that has a `finally`. So is one that replaces a function of math's, nests more than about 120 deep (each `elif`, `case` or `+` in a chain counts, and a call counts for more), or takes millions of steps to follow.
- A chart is UTF-8, and its first cell is `size` in small letters. A row of nothing but commas is a blank line. A number has no exponent, and `96.0` is the whole number 96.
- A `raise` is a size's own doing unless the last test that decided on it can't be worked out, or it's in a function that's only taken as called and no test decided on it. So is a division by zero, a fraction in a `range` or a shift, or a number of over 300 digits, except that a division by a fixed zero in code that's only taken as reached, before any test of the chart's numbers, is just `?`.
- A size is too long to follow after some five million steps, or calls that nest some hundreds deep.
- A `while` with a `yield` in it is taken as endless if it's a `while True` with no `break`, `continue` or `return`, or if it goes on for 200,000 steps or to a number of over 300 digits. It's then a loop that can't be worked out, from its first round. So is such a `while True` with no `yield`, in a function that's only taken as called, and it's a size's own doing just where a `raise` would be.
- A division whose divisor can't be worked out is `?`, unless its count isn't whole. A size's remainder is kept at just the calls and rounds where the verdict takes it as kept.
- The first round of a loop that can't be worked out is taken as reached, so its count can fail a size. So is an `except` block. A `while` can't be worked out from the round in which it may or may not be left.
- A function that's taken as called gets a parameter's default, unless the script may pass it something else. A function that calls itself is followed for as long as its tests can be worked out.
- A check that's never reached is `-`, and a guaranteed one is `?` where its count would fail, since code that's only taken as reached may in fact be ruled out.
