# Reviews

## 2027-01-09, at 3a6337a

I read the tracer, the reader, the conflicts, the suggestions and the sizes' run, and tried about 130 scripts by hand on the built program: named constants in each kind of scope, ways of rounding and dividing, shaping loops, f-strings, odd comments, encodings and line ends, charts, a link, and a report piped back in. Four of the comparisons in test/ passed on new seeds: verdicts on 546, conflicts on 1,375, names on 300 and sizes on 127. Nothing panicked. A script of 264 lines with 120 problems and a shaping loop in each function took 14 seconds.

### Bugs, worst first

Where there's a chart, it's `size,head` with `S,52` and `M,56`, or `size,chest` with `S,86` and `M,96`.

**1. `int(n / d)` isn't checked if `d` isn't fixed, so sizes that drop stitches are said to work.**

```python
head = 56
wedges = 6
crown = 4 * round(head * 2.2 / 4)  # require: multiple of 4
per_wedge = int(crown / wedges)
```

- Right: line 4 may drop a stitch, both sizes fail, and it exits with 1. S has 116 stitches and loses 2, and M has 124 and loses 4. SPEC.md says that such divisions are found, and neither README.md nor NOTES.md leaves this one out. `crown // wedges` gets that answer, and so does `# fixed` on line 2.
- Seen: nothing about line 4, "Sizes that work: S, M", "1 of 1 check guaranteed" and exit code 0.

**2. A count that's picked from written numbers isn't checked if it's divided before it gets a name.**

```python
chest = 96
def cast_on(chest):
    if chest < 90:
        return 189
    return 211
front = cast_on(chest) // 2
rib = 4 * round(chest / 2)  # require: multiple of 4
```

- Right: line 6 drops a stitch in every size, since both counts are odd, and it exits with 1. README.md checks `n // 2` even for a count from a table. With `body = cast_on(chest)` and `front = body // 2`, both sizes fail.
- Seen: nothing about line 6, "Sizes that work: S, M" and exit code 0. `front = (189 if chest < 90 else 211) // 2` isn't checked either.

**3. A conflict is missed if the count is rounded by a `while` loop.**

```python
chest = 96
body = round(chest * 2.2)
while body % 4:
    body += 1
# require body: multiple of 4 (2x2 rib)
panel = body - 10  # require: multiple of 8 plus 3 (lace)
```

- Right: lines 5 and 6 conflict, by SPEC.md and rule 4 of NOTES.md. One needs `body` to be even and the other odd, and every size reaches both. With `body = 4 * round(chest * 2.2 / 4)`, or the same loop in a helper, the conflict is named.
- Seen: line 5 is "guaranteed" and line 6 "never met", with no conflict and no "There may be more conflicts". It's also missed after `if body % 2: raise ValueError`, with `even` as the first rule.

**4. A requirement on two counts joined by `and` only holds the last to its rule.**

```python
chest = 96
BAND_STS = 7
body = 2 * round(chest * 1.1)
# require BAND_STS and body: even
```

- Right: refuse the comment, or report that 7 isn't even (rules 1 and 6).
- Seen: "guaranteed: BAND_STS and body is even", "Sizes that work: S, M" and exit code 0. If the first count varies, as in `# require front and back: even`, the verdict is "not guaranteed". But the chart then shows only `back`, and lists sizes whose `front` is 95 and 107 as working.

### For the owner to decide

README.md or NOTES.md allows each of these. I saw each one, and each could hurt.

- **A suggestion can break a check that a published size met.** Only guaranteed checks are protected, which is a narrow reading of rule 3. Take `body = round(chest * 2)`, with `body // 2` required to be even, and `yoke = body + 2 * round(arm * 2)`, required to be a multiple of 4. With chest 87 and arm 30.5, the yoke is 296. The suggested `4 * round(chest * 2 / 4)` makes it 298, with no warning.
- **A suggestion can round a count to nothing.** If a helper has `n = round(cm * GAUGE)`, and the body needs a multiple of 12, the suggestion changes the helper. Then `underarm = sts(2)` goes from 4 stitches to 0, and the report doesn't mention it.
- **A false conflict, against rule 5.** With a parameter `flat`, `odd` under `if flat:` and `even` under `if not flat:` are said to conflict, though no size reaches both lines.
- **A part of a rule can pass in silence.** On a multiple of 8, each of these is "guaranteed", with exit code 0: `multiple of 8 (lace, plus 3)`; `multiple of 8 (plus EDGE_STS)` in a script with no such name; `multiple of 8 (plus EASE)` with `EASE = 3  # fixed`; and `multiple of 8` with `# plus 3 (lace)` wrapped onto the next line. The second and third sit badly with rule 14.
- **Divisions that get no line, so that the exit code can be 0.** `front = body // 2` is excused by an `is_odd = body % 2` that's never used. If `body` comes from a table, `body / 2` and `body * 3 // 4` aren't checked.
- **A column goes by names.** With `def sts(chest): return round(chest * 2)` and `hip = 101.5`, `hem = sts(hip)  # require: even` shows 172 and 192, and both sizes work. Python gives 203.
- **A size that the script turns away can work.** After `if n > 200: sys.exit("too big")`, a size with 211 stitches is listed as working.
- **A name can make one size stand for all.** With `total = 96`, `round(total * 2)` is guaranteed to be a multiple of 8. The only sign is the list of names that were taken as fixed.
- **A class's later constant hides the global one.** With a global `RIB = 6`, a rule in a class's body above its own `RIB = 4` is checked against 4. Python has 6 there.

I couldn't bring about the missed conflict over a constant that NOTES.md names, in three tries with `max`.

## 2027-01-09, at 65418f1

The code is the same as at the review above, so its four bugs still stand. I read the reader, the tracer, the conflicts, the suggestions and the sizes' run, and tried about 100 scripts on the built program, where that review didn't look: pasting suggestions and running them in Python, kept remainders on counts that are rounded already, commented-out code, statements of several lines, `None`, lists, arrays, `match`, and row-by-row loops of up to 200 rounds, none of which took 2 seconds. An empty script, a folder, a NUL, form feeds, a full disk, a stray `ast.py` beside the script and a chart of 20,000 sizes were all handled well, and a script of 20,000 lines took 8 seconds. Nothing panicked.

### Bugs, worst first

Where there's a chart, it's `size,chest` with `S,86` and `M,96`, unless another is given.

**1. A kept remainder isn't recognized once the count is rounded, so an odd count that's split properly "drops a stitch".**

```python
chest = 96
body = 2 * round(chest * 1.1) + 1  # require: odd
left = body // 2
right = body - left
```

- Right: line 3 is left alone, both sizes work, and it exits with 0. README.md gives `right = n - left` as a way to keep what's left, and 191 is 95 and 96. `divmod(body, 2)` gets that answer.
- Seen: "line 3: drops a stitch", a conflict between lines 2 and 3 (against rule 5), "Sizes that fail: S, M" and exit code 1. `center = body % 2` does the same, and the split of a fixed `BAND_STS = 7` "drops a stitch" too.
- With `body = round(chest * 2.2)  # require: odd`, line 3 is left alone, but no rounding is suggested, though one fixes line 2. Nor is one for a lace of 8 plus 3 on `body - 10`.

**2. A suggestion rounds a list, a dictionary or `None`, and the script then crashes.**

```python
CHESTS = [86, 96, 106]
cast_on = [round(chest * 2.2) for chest in CHESTS]  # require: multiple of 4
```

- Right: no suggestion, or one that runs. By SPEC.md and rule 3, a suggestion fixes what it claims to, and breaks nothing that worked.
- Seen: `cast_on = 4 * round(([round(chest * 2.2) for chest in CHESTS]) / 4)`, "which is always a multiple of 4". Python stops there with a TypeError, and checking again says "guaranteed", with exit code 0.
- The same happens with `cuff = None`, then `cuff = 4 * round(wrist * 2.2 / 4)` under an `if`, and `# require cuff: multiple of 4` under `if cuff is not None:`. It suggests `cuff = 4 * round((None) / 4)`.

**3. A requirement on one line of a longer statement is held against the whole statement's value.**

```python
chest = 96
sts = {
    "body": 4 * round(chest * 2.2 / 4),  # require: multiple of 4
    "cuff": 2 * round(chest * 0.2) + 1,  # require: odd
}
```

- Right: check each entry, or refuse the comments as ones that can't be placed. Both are met in every size, so there's no conflict (rule 5).
- Seen: "Conflict: no whole number can meet these together" for lines 3 and 4, and a suggestion to round the dictionary, as in bug 2.
- It can also pass what fails. With `front = round(chest * 1.1)`, and then the lines `body = (`, `front  # require: even (front rib)`, `+ front` and `)`, it says "guaranteed: body is even (front rib)" and "Sizes that work: S, M", with exit code 0. The front has 95 stitches in S.

**4. When a line is commented out, its requirement moves to the next count.**

```python
chest = 96
wrist = 17
# body = 4 * round(chest * 2.2 / 4)  # require: multiple of 4 (2x2 rib)
cuff = 2 * round(wrist * 1.1) + 1  # require: odd (seed stitch)
```

- Right: refuse line 3, or list it as not checked. It was written about `body`. This follows from the letter of NOTES.md, where each `#` begins a comment, but nobody who comments a line out means it.
- Seen: "line 3: never met: cuff must be a multiple of 4 (2x2 rib)", and a conflict between lines 3 and 4. With a plain `cuff = round(wrist * 2.2)`, even after a blank line, it suggests rounding the cuff to the body's rib.

**5. An array's item is "guaranteed" after its row has been changed.**

```python
import numpy as np
chest = 96
sts = np.zeros((2, 2), int)
sts[0, 0] = 4 * round(chest * 2.2 / 4)
sts[0] += 1
# require sts[0, 0]: multiple of 4
```

- Right: not guaranteed (rules 1 and 9), since line 5 adds 1 to the row, and 212 becomes 213. numpy isn't installed here, so I worked that out and didn't run it. README.md assumes that another module's object keeps what's assigned to it, but here the script itself changes it.
- Seen: "guaranteed" and exit code 0. So it is with `view = sts` and then `view += 1`, while `sts += 1` is caught.

**6. A suggestion rounds a measurement, and so gives every size the same one.** The chart is `size,ease` with `S,3` and `M,7`.

```python
chest = 96
ease = 2.5
body = 4 * round(chest * 2.2 / 4) + ease  # require: even
sleeve = 4 * round(chest / 4) + ease  # require: even
```

- Right: round the counts on lines 3 and 4, or round `ease` in a way that keeps each size's own (rule 3).
- Seen: `ease = 2 * round((2.5) / 2)`, and "in your sizes: S 3 to 2, M 7 to 2". Once that's pasted, the same chart is refused with exit code 2, since `ease` has no place. With `chest = 96.5` and two counts that add to it, the suggestion takes S from a chest of 86 to 96.

**7. A conflict names a length's division, which isn't one of the checks.**

```python
chest = 96
band_width = 5
center_cm = band_width / 2
front = 2 * round(chest * 0.55) + band_width  # require: odd
```

- Right: no conflict (rule 5). The one requirement is met as the script stands, and by NOTES.md a length's division isn't checked.
- Seen: line 3 has no verdict, and the total is "0 of 1 check". Yet a conflict lists "line 3: band_width / 2 must divide evenly" against line 4.

### For the owner to decide

The documents allow each of these, or don't settle it. I saw each one, and each could hurt.

- **A suggestion can make a shaping loop endless.** Under `while yoke > 60:`, `yoke = round(yoke * 0.95)  # require: multiple of 8` becomes `8 * round(yoke * 0.95 / 8)`, which sticks at 80 stitches. The only sign is a `?` in the chart, and checking again exits with 0.
- **A count that's named for its part of the body can lose its check.** With `ease = 4` and `bust = round(chest * 2.2) + ease`, `bust // 2` gets no line. Sizes of 193 and 215 stitches are listed as working, with exit code 0.
- **Other halves and quarters get no line either.** `int(body * (1 / 2))` isn't checked, nor `int(body * HALF)`. Nor is `round(body / 4)` once a plain `underarm = 8` has gone into `body`, since that may be a fraction.
- **`# fixed` on a `def` fixes every parameter on that line.** README.md advises it for a multiple called `m`. With `def cast_on(chest, m):  # fixed` and `cast_on(96, 4)`, `round(chest * 2)` is guaranteed to be a multiple of 8. The only sign is the list of names that were taken as fixed.
- **More splits that lose nothing "may drop a stitch".** These are `left = n // 3` with `right = n - left`, `shoulder = back // 4` with `neck = back - 2 * shoulder`, and a halving with an `if` that raises before its `right = n - left`. README.md's list of what needs `# remainder ok` has none of them.
- **A `match` on a remainder fails sizes that are fine.** Every `case` is taken as reached, so `body // 2` under `match body % 2:` and `case 0:` shows "S 189 fails", though that size takes `case 1:`.
