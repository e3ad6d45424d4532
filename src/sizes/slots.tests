import ./helpers { counts, has_place }

fn after(slot: Str, lines: Str) -> Text {
  counts("chest=86", [
    "from pieces import self, sts, row, other",
    "{slot} = chest",
    lines.replace("SLOT", slot),
    "# require {slot}: even",
  ])
}

test "a number is read back from a field or an item" {
  (lines, expected) = each(
    ("SLOT += 2", "88"),
    ("while SLOT > 80: SLOT -= 4", "78"),
    ("def grow(): SLOT += 2\nfor _ in range(3): grow()", "92"),
    ("other.cuff = other['cuff'] = 1", "86"),
    ("if cropped: SLOT += 2", "?"),
    ("for piece in other: SLOT += 2", "?"),
  )
  expect after(each("self.body", "sts['body']", "row[0]"), lines) == expected
}

test "it's unknown once something may have changed it" {
  (slot, write) = each(
    ("self.body", "other.body = 1"),
    ("self.body", "self = other"),
    ("self.body", "print(1)"),
    ("self.body", "if cropped: print(1)"),
    ("self.body", "for piece in other: print(1)"),
    ("self.body", "def f():\n  with other:\n    SLOT = 2\n    return\nf()"),
    ("self.body", "def f(n):\n  if n: f(n); SLOT = 2\nf(x)"),
    ("sts['body']", "sts[x] = 1"),
    ("sts['body']", "other |= x"),
    ("sts['body']", "try: SLOT += 1; 1 / x; SLOT -= 1\nexcept E: pass"),
    ("row[0]", "row[-1] = 1"),
    ("row[0]", "g = map(other, x)\nSLOT = 2\na, b = g"),
  )
  expect after(slot, write) == "?"
}

test "a field that's assigned takes a column as a variable does, until it's lost" {
  lines = ["s = Size()", "s.chest = 96", "n = s.chest #", "adjust(s)", "m = s.chest #"]
  expect counts("s.chest=86", lines) == "86, ?"
}

test "a lost field that held what was worked out from the chart isn't replaced" {
  (stored, expected) = each(("chest", "86"), ("96", "86"), ("chest + 8", "?"))
  expect counts("chest=86", [
    "class Sweater:",
    "  def body(self):",
    "    chest = self.chest #",
    "  def __init__(self, chest): self.chest = {stored}",
  ]) == expected
}

test "after an exception, a variable may have any of its values" {
  (block, expected) = each(
    ("try: risky()\nexcept E: pass", "86"),
    ("try: chest = float(input())\nexcept E: chest = 96", "86"),
    ("try: chest += 8; risky()\nexcept E: pass", "?"),
    ("try: chest += 8; risky()\nexcept E: raise", "94"),
    ("try: chest += 8\nfinally: print(1)", "94"),
    ("with quiet(): risky(); chest += 8", "?"),
  )
  expect counts("chest=86", ["chest = 96", block, "n = chest #"]) == expected
}

test "a handler is taken as reached, but its `raise` isn't the size's own" {
  expect counts("chest=87", ["try: risky()", "except E:", "  n = chest #", "  raise"]) == "87 fails"
}

test "a name isn't a place just because it's forgotten or defined" {
  line = each("try: n = round(x)\nexcept E: pass", "n = round(x); del n", "def n(): pass")
  expect not has_place("n", [line])
}
