# Reviews

## 2027-01-09, at 3a6337a

I read the tracer, the reader, the conflicts, the suggestions and the sizes' run, and tried about 130 scripts by hand on the built program: named constants in each kind of scope, ways of rounding and dividing, shaping loops, f-strings, odd comments, encodings and line ends, charts, a link, and a report piped back in. Four of the comparisons in test/ passed on new seeds: verdicts on 546, conflicts on 1,375, names on 300 and sizes on 127. Nothing panicked. A script of 264 lines with 120 problems and a shaping loop in each function took 14 seconds.

### Bugs, worst first

Where there's a chart, it's `size,head` with `S,52` and `M,56`, or `size,chest` with `S,86` and `M,96`.

**1. `int(n / d)` isn't checked if `d` isn't fixed, so sizes that drop stitches are said to work.**

```python
head = 56
wedges = 6
crown = 4 * round(head * 2.2 / 4)  # require: multiple of 4
per_wedge = int(crown / wedges)
```

- Right: line 4 may drop a stitch, both sizes fail, and it exits with 1. S has 116 stitches and loses 2, and M has 124 and loses 4. SPEC.md says that such divisions are found, and neither README.md nor NOTES.md leaves this one out. `crown // wedges` gets that answer, and so does `# fixed` on line 2.
- Seen: nothing about line 4, "Sizes that work: S, M", "1 of 1 check guaranteed" and exit code 0.

**2. A count that's picked from written numbers isn't checked if it's divided before it gets a name.**

```python
chest = 96
def cast_on(chest):
    if chest < 90:
        return 189
    return 211
front = cast_on(chest) // 2
rib = 4 * round(chest / 2)  # require: multiple of 4
```

- Right: line 6 drops a stitch in every size, since both counts are odd, and it exits with 1. README.md checks `n // 2` even for a count from a table. With `body = cast_on(chest)` and `front = body // 2`, both sizes fail.
- Seen: nothing about line 6, "Sizes that work: S, M" and exit code 0. `front = (189 if chest < 90 else 211) // 2` isn't checked either.

**3. A conflict is missed if the count is rounded by a `while` loop.**

```python
chest = 96
body = round(chest * 2.2)
while body % 4:
    body += 1
# require body: multiple of 4 (2x2 rib)
panel = body - 10  # require: multiple of 8 plus 3 (lace)
```

- Right: lines 5 and 6 conflict, by SPEC.md and rule 4 of NOTES.md. One needs `body` to be even and the other odd, and every size reaches both. With `body = 4 * round(chest * 2.2 / 4)`, or the same loop in a helper, the conflict is named.
- Seen: line 5 is "guaranteed" and line 6 "never met", with no conflict and no "There may be more conflicts". It's also missed after `if body % 2: raise ValueError`, with `even` as the first rule.

**4. A requirement on two counts joined by `and` only holds the last to its rule.**

```python
chest = 96
BAND_STS = 7
body = 2 * round(chest * 1.1)
# require BAND_STS and body: even
```

- Right: refuse the comment, or report that 7 isn't even (rules 1 and 6).
- Seen: "guaranteed: BAND_STS and body is even", "Sizes that work: S, M" and exit code 0. If the first count varies, as in `# require front and back: even`, the verdict is "not guaranteed". But the chart then shows only `back`, and lists sizes whose `front` is 95 and 107 as working.

### For the owner to decide

README.md or NOTES.md allows each of these. I saw each one, and each could hurt.

- **A suggestion can break a check that a published size met.** Only guaranteed checks are protected, which is a narrow reading of rule 3. Take `body = round(chest * 2)`, with `body // 2` required to be even, and `yoke = body + 2 * round(arm * 2)`, required to be a multiple of 4. With chest 87 and arm 30.5, the yoke is 296. The suggested `4 * round(chest * 2 / 4)` makes it 298, with no warning.
- **A suggestion can round a count to nothing.** If a helper has `n = round(cm * GAUGE)`, and the body needs a multiple of 12, the suggestion changes the helper. Then `underarm = sts(2)` goes from 4 stitches to 0, and the report doesn't mention it.
- **A false conflict, against rule 5.** With a parameter `flat`, `odd` under `if flat:` and `even` under `if not flat:` are said to conflict, though no size reaches both lines.
- **A part of a rule can pass in silence.** On a multiple of 8, each of these is "guaranteed", with exit code 0: `multiple of 8 (lace, plus 3)`; `multiple of 8 (plus EDGE_STS)` in a script with no such name; `multiple of 8 (plus EASE)` with `EASE = 3  # fixed`; and `multiple of 8` with `# plus 3 (lace)` wrapped onto the next line. The second and third sit badly with rule 14.
- **Divisions that get no line, so that the exit code can be 0.** `front = body // 2` is excused by an `is_odd = body % 2` that's never used. If `body` comes from a table, `body / 2` and `body * 3 // 4` aren't checked.
- **A column goes by names.** With `def sts(chest): return round(chest * 2)` and `hip = 101.5`, `hem = sts(hip)  # require: even` shows 172 and 192, and both sizes work. Python gives 203.
- **A size that the script turns away can work.** After `if n > 200: sys.exit("too big")`, a size with 211 stitches is listed as working.
- **A name can make one size stand for all.** With `total = 96`, `round(total * 2)` is guaranteed to be a multiple of 8. The only sign is the list of names that were taken as fixed.
- **A class's later constant hides the global one.** With a global `RIB = 6`, a rule in a class's body above its own `RIB = 4` is checked against 4. Python has 6 there.

I couldn't bring about the missed conflict over a constant that NOTES.md names, in three tries with `max`.
