import ./helpers { counts, has_place }

test "a loop goes round as many times as the size says" {
  shaping = each(
    "while n < arm: n += 2",
    "for _ in range(arm - 20): n += 2",
    "for k in range(arm, 10, -2): n += 2",
    "for more in [2, arm - 12]: n += more",
    "while True:\n  if n == arm: break\n  n += 1",
    "for row in range(100_000):\n  if n == arm: continue\n  n += 1",
    "for k in range(3):\n  if k > 5: break\nelse: n = arm",
  )
  expect counts("arm=30", ["n = 10", shaping, "# require n: even"]) == "30"
}

test "the first count that fails is shown, or else the last" {
  lines = ["n = 20", "for row in range(rows):", "  n -= row #"]
  expect counts("rows=0", lines) == "-"
  expect counts("rows=1", lines) == "20"
  expect counts("rows=9", lines) == "19 fails"
}

test "a loop over the script's sizes gets the chart's" {
  header = each(
    "chest in [96, 100]",
    "chest, hip in [(96, 1), (100, 2)]",
    "chest in range(80, 140, 4)",
    "name, chest in SIZES.items()",
  )
  expect counts("chest=86", ["for {header}:", "  n = chest #"]) == "86"
  expect has_place("chest", ["for {header}: pass"])
}

test "a fixed loop is no place for a column" {
  expect not has_place("k", [each("for k in range(3): pass", "for k in [3, 2]: pass  # fixed")])
}

test "only what depends on a loop that can't be worked out is unknown" {
  header = each("for m in SIZES:", "while more():", "for _ in range(len(SIZES)):")
  expect counts("chest=86", [
    "body = hem = chest",
    header,
    "  cuff = body + 2 #",
    "  hem += 2 #",
    "# require body: even",
    "# require hem: even",
    "# require cuff: even",
  ]) == "88, ?, 86, ?, 88"
}

test "a change that takes several rounds to arrive is allowed for" {
  expect counts("n=4", ["a = b = c = n", "while x: a, b, c = b, c, c + 2", "# require a: even"])
    == "?"
}

test "a loop that may be left at any round isn't endless" {
  expect counts("n=4", [
    "m = n #", "while True:", "  m += 2", "  if done(): break", "# require m: even",
  ]) == "4, ?"
}

test "a loop that's too long, or that Python refuses, leaves the size unknown throughout" {
  line = each(
    "while n % 8 != 0: n += 4",
    "while n > 0: n *= n",
    "for _ in range(n * 1000000000): pass",
    "for _ in range(n / 2): pass",
    "for _ in range(0, n, n - 6): pass",
    "for m in SIZES:\n  if n > 5: raise Large",
  )
  expect counts("n=6", ["# require 2: even", line]) == "?"
}

test "a round whose remainder is kept doesn't count" {
  expect counts("chest=87", [
    "n = round(chest)",
    "for row in range(3):",
    "  n += row",
    "  half = n // 2",
    "  if row == 0: rest = n - half",
  ]) == "90"
}

// Each has `yield` once, and `n` to start from.
const endless_loops: List<Text> = [
  "while True: yield 1",
  "while 1:\n    n += 2\n    yield n",
  "while n > 0:\n    yield n\n    n += 2",
  "while n > 0:\n    yield n\n    n *= n",
  "while True:\n    yield n\n    n += 1\n    if n < 0: break",
  "while True:\n    for row in range(4): yield row",
  "while True:\n    while n: yield from [1, 2]",
  "for row in range(2):\n    while True: n += (yield)",
  "while True:\n    try: yield n\n    finally: n += 1",
  "if n < 0: return\n  while True: yield n",
  "if n > 0:\n    while n: yield n",
]

test "an endless generator changes no count that doesn't depend on it" {
  body = each(endless_loops)
  (definition, use) = each(
    ("def rows(chest):", "pass"),
    ("def rows(chest):", "for row in rows(chest):\n  if row: break"),
    ("async def rows(chest):", "first = rows(96)"),
    ("class Rows:\n def __iter__(chest):", "first = next(iter(Rows()))"),
  )
  expect counts("chest=86", [
    "body = chest + 2 #",
    definition,
    "  n = chest #",
    "  {if definition.starts_with("async") { body.replace("yield from", "yield") } else { body }}",
    use,
    "def later(): return body + 1 #",
  ]) == "88, 86, 89 fails"
}

test "an endless generator's own loop is one that can't be worked out" {
  header = each("while True:", "while n > 0:")
  expect counts("chest=86", [
    "def rows(chest):",
    "  n = chest",
    "  {header}",
    "    edge = chest + 2 #",
    "    yield n",
    "    n += 2 if n < 100 else 1 #",
    "first = next(rows(chest)) #",
  ]) == "88, ?, ?"
}

test "a generator that ends is followed to its end" {
  shaping = each(
    "while n < 5000:\n    n += 2 #\n    yield n",
    "while True:\n    n += 2 #\n    yield n\n    if n == 5000: return",
    "for _ in range(n, 5000, 2):\n    n += 2 #\n    yield n",
  )
  expect counts("chest=86", ["def rows(chest):", "  n = chest", "  {shaping}"]) == "5000"
}

test "a helper that's only taken as called hides nothing by a loop with no way out" {
  expect counts("n=6", ["m = n #", "def serve():", "  while True: print(input())"]) == "6"
}

test "a size that leads a helper into a loop that's too long is still unknown throughout" {
  body = each(
    "while n % 8 != 0: n += 4\n  yield n",
    "while True:\n    while n % 8 != 0: n += 4\n    yield n",
    "if n > 5:\n    while True: pass",
  )
  expect counts("n=6", ["# require 2: even", "def rows(n):", "  {body}"]) == "?"
}
