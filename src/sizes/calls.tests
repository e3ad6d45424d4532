import ./helpers { counts, has_place }

test "a parameter takes the size's number however it's called" {
  call = each(
    "sweater(96)",
    "sweater(chest=96.5)",
    "sweater()",
    "sweater(m['chest'])",
    "sweater(*size)",
    "for c in [96, 100]: sweater(c)",
    "[sweater(c) for c in SIZES]",
    "map(sweater, SIZES)",
    "pass",
  )
  lines = ["GAUGE = 2.5", "def sweater(chest=100):", "  body = round(chest * GAUGE) #", call]
  expect counts("chest=88", lines) == "220"
  expect has_place("chest", lines)
}

test "a parameter's number is fixed just where the verdicts take it as fixed" {
  expect not has_place("step", ["def f(v, step): pass", "f(96, 4)"])
  expect not has_place("m", ["def f(v, m=4): pass  # fixed", "f(96)"])
  expect has_place("step", ["def f(v, step): pass", "f(96, 4)  # measurement"])
  expect has_place("sts", ["def f(sts): pass", "f(96)"])
}

test "a helper's result is worked out from the chart, even if it's a plain number" {
  (helper, expected) = each(
    ("def adjust(chest): return chest + 8", "138"),
    ("def adjust(chest):\n  if chest > 120: return 120\n  return chest", "120"),
    ("def adjust(c):\n  if fits(c): return c\n  return 120", "?"),
  )
  expect counts("chest=130", [helper, "chest = 96", "chest = adjust(chest)", "n = chest #"])
    == expected
}

test "a function that the size doesn't call isn't reached" {
  lines = ["def dart(v): return v + 2 #", "if chest > 120: dart(chest)"]
  expect counts("chest=86", lines) == "-"
  expect counts("chest=130", lines) == "132"
}

test "each call counts at its own divisor's check, unless its remainder is kept" {
  expect counts("chest=87", [
    "def part(v, step): return v // step",
    "n = round(chest)",
    "left = part(n, 2)",
    "right = n - left",
    "a, b, c = part(n + 1, 2), part(n, 3), part(n + 3, 2 if n > 0 else 4)",
  ]) == "88, 87, 90"
}

test "a function that's only taken as called sees what the variables around it always hold" {
  (lines, expected) = each(
    ("if chest > 100: ease = 4\nelse: ease = 2\ndef f(): return chest + ease #", "88"),
    ("ease = 4\nease = 2\ndef f(): return chest + ease #", "?"),
    ("def f(): return chest #\nchest += 2", "?"),
    ("def f(v):\n  def g(): return v #\n  later(g)\nf(chest + 2)", "88"),
    ("def f(v):\n  def g(): return v #\n  later(g)\nf(chest)\ndef h(): f(4)", "?"),
  )
  expect counts("chest=86", ["chest = 96", lines]) == expected
}

test "a variable that can change from afar only has the size's number if nothing changes it" {
  (change, expected) =
    each(("chest = float(input())", "86"), ("chest += 8", "?"), ("chest = 2 * w", "?"))
  expect counts("chest=86", [
    "chest = 96",
    "def f():",
    "  global chest",
    "  {change}",
    "n = chest #",
  ]) == expected
}

test "a recursion is followed while its tests can be worked out" {
  (goes_on, expected) = each(("n > 10", "10, 96"), ("more()", "?, 96"), ("n > -9000", "?, ?"))
  expect counts("chest=96", [
    "def shape(n):",
    "  m = n #",
    "  if {goes_on}: shape(n - 2)",
    "  return n",
    "first = shape(chest) #",
  ]) == expected
}

test "a `raise` in a function is the size's own if its numbers decide on it" {
  (body, expected) = each(
    ("if chest < 100: return 4\n  raise Large", "?"),
    ("if style == 'rib': return 4\n  if chest > 100: pass\n  raise Unknown", "130"),
    ("raise NotImplementedError", "130"),
  )
  expect counts("chest=130", ["n = chest #", "def f(style):", "  {body}"]) == expected
  expect counts("chest=130", [
    "def main():",
    "  if chest > 100: return chest #",
    "if __name__ == '__main__': raise SystemExit(main())",
  ]) == "130"
}

test "a call in a comment reaches no check, and stops no size" {
  expect counts("chest=86", [
    "def f(v):",
    "  if v > 100: raise Large",
    "  return v #",
    "n = f(chest)",
    "# require f(n + 1): even",
    "# require f(n + 20): even",
  ]) == "86, 87 fails, ?"
}

test "a function that's taken as called has its defaults, unless the script may pass something else" {
  (use, expected) = each(
    ("pass", "172, 258"),
    ("s.fit(96); sweater(96)", "172, 258"),
    ("s.fit(96, 4); sweater(*size)", "?, ?"),
    ("s.fit(**size); later(sweater)", "?, ?"),
    ("getattr(s, 'fit')", "172, ?"),
  )
  expect counts("chest=86", [
    "def sweater(chest, gauge=2): return chest * gauge #",
    "class Sweater:",
    "  def fit(self, chest, gauge=3): return chest * gauge #",
    use,
  ]) == expected
}

expect counts("chest=86 repeat=4", ["def f(chest, repeat=8): return chest + repeat #"]) == "90"
