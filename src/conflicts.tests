// The lines of each conflict.
fn conflicts(lines: [Str]) -> List<List<Int>> {
  found = find(Analysis.of(lines.join("\n")))
  expect found.is_complete
  found.all.map(conflict => conflict.checks.map(check => check.line)).sorted()
}

test "ribbing and lace that can't share a count, wherever it comes from" {
  source = each("n = round(x)", "n = 4 * round(x)", "n = x * 2.2", "n = 96", "from sizes import n")
  expect conflicts([
    source,
    "# require n: multiple of 4",
    "# require n: multiple of 3",
    "# require n: multiple of 8 plus 3",
  ]) == [[2, 4]]
}

test "a conflict through arithmetic and shaping" {
  expect conflicts([
    "body = 4 * round(x)  # require: multiple of 4",
    "front = body // 2",
    "while front > y: front -= 2",
    "panel = front - 10  # require: multiple of 8 plus 3",
  ]) == [[1, 4]]
}

test "a count that isn't rounded yet can conflict too" {
  expect conflicts(["n = x * y  # require: odd", "both = 2 * n  # require: multiple of 4"])
    == [[1, 2]]
}

test "a count that has a measurement's name can conflict too" {
  expect conflicts(["width = SIZES[x]  # require: even", "panel = width + 1  # require: even"])
    == [[1, 2]]
}

test "what an unknown count is called makes no difference to its conflicts" {
  name = each("n", "body_sts", "width", "chest", "size")
  start = each(
    "N = x * g",
    "N = SIZES[x]",
    "N = round(x)",
    "from sizes import N",
    "for N in x:",
    "def f(N):",
  )
  indent = if start.ends_with(":") { "  " } else { "" }
  (first, second) = each(("N", "N + 1"), ("N - 3", "2 + N"), ("N + 1", "N * 3"))
  lines = [start, "{indent}a = {first}  # require: even", "{indent}b = {second}  # require: even"]
  expect conflicts([lines.join("\n").replace("N", name)]) == [[2, 3]]
}

test "an odd count can't be halved" {
  expect conflicts(["n = round(x)  # require: odd", "half = n // 2"]) == [[1, 2]]
}

test "three may conflict though no two do" {
  rest = "b = round(y)  # require: even\n# require a: multiple of 3\nyoke = a + b  # require: odd"
  expect conflicts(["a = round(x)  # require: even", rest]) == [[1, 2, 4]]

  // Here no number for b will do, whatever is required of a.
  expect conflicts(["a = 2 * round(x)  # require: even", rest]) == [[2, 4]]
}

test "three may conflict on either side of an `if`" {
  expect conflicts([
    "a = round(x)  # require: even",
    "b = round(y)",
    "if cropped:",
    "  hem = a + b  # require: multiple of 3",
    "else:",
    "  hem = b  # require: even",
    "  yoke = a + b  # require: odd",
  ]) == [[1, 6, 7]]
}

test "a search that runs out of work says so" {
  notes = List.filled_by(150, k => "# require n + {k}: multiple of 151")
  expect not find(Analysis.of("n = round(x)\n{notes.join("\n")}")).is_complete
}

test "separate counts and separate branches don't conflict" {
  expect conflicts(["a = round(x)  # require: even", "b = round(y)  # require: odd"]) == []
  expect conflicts(["n = round(x)  # require: even", "n += 1  # require: odd"]) == []
  expect conflicts(["n = round(x)", "if y: a = n  # require: even", "else: a = n  # require: odd"])
    == []
}

test "a check that the others steer clear of isn't in conflict with them" {
  start = "n = round(x)  # require: odd"
  halving = each("if n % 2 == 0: half = n // 2", "if n % 4 == 0: rib = n + 2  # require: even")
  expect conflicts([start, halving]) == []
  expect conflicts([start, "if n % 3 == 0: half = n // 2"]) == [[1, 2]]
}

test "an exception may let both be met" {
  expect conflicts([
    "try:",
    "  n = round(x)  # require: even",
    "  risky()",
    "except ValueError: n += 1",
    "# require n: odd",
  ]) == []
}

test "an exception may come before a way out of the `try`" {
  expect conflicts([
    "n = round(x)",
    "for size in sizes:",
    "  try:",
    "    m = n  # require: even",
    "    risky()",
    "    if n % 4 == 2: continue",
    "  except ValueError: pass",
    "  half = n // 2  # require: odd  # remainder ok",
  ]) == []
}

test "what another rounding would fix isn't a conflict" {
  expect conflicts([
    "a = round(x)",
    "b = 4 * round(y)",
    "c = b // 3  # require: multiple of 4 plus 2",
    "# require a + c: even",
  ]) == []
}

type Repeat = Int where 1 <= it <= 9
type Shift = Int where 0 <= it <= 9
data Rule { scale: Repeat, shift: Shift, of: Repeat }

fn can_be_met(rules: [Rule]) -> Bool {
  List
    .filled_by(2520, n => n)
    .any(n => rules.all(rule => (rule.scale * n + rule.shift) % rule.of == 0))
}

test "there's a conflict exactly when no number meets the requirements" (drawn: [Rule; 4]) {
  rules = drawn.filter(rule => can_be_met([rule]))
  notes = rules.map(rule => "# require {rule.scale} * n + {rule.shift}: multiple of {rule.of}")
  found = conflicts(["n = round(x)", notes.join("\n")])
  expect found.is_empty() == can_be_met(rules)
  for lines in found { expect not can_be_met(lines.map(line => rules[line - 2])) }
}

test "a constant isn't blamed if another number for it would change a rule and meet them all" {
  (start, name) =
    each(("EDGE = 3", "EDGE"), ("EDGE = 3; K = EDGE + 8", "K"), ("EDGE = 3; K = max(EDGE, 1)", "K"))
  lace = "a = 8 * round(x) + EDGE  # require: multiple of 8 plus"
  rib = "b = 8 * round(y) + EDGE  # require: even"
  expect conflicts([start, "{lace} 3", rib]) == [[2, 3]]
  expect conflicts([start, "{lace} {name}", rib]) == []
}

test "nor if it's the rule's multiple that would change" {
  (whole, rib) = ("a = 4 * round(x) + RIB  # require: multiple of", "# require RIB: odd")
  expect conflicts(["RIB = 4", "{whole} 4", rib]) == [[2, 3]]
  expect conflicts(["RIB = 4", "{whole} RIB", rib]) == []
}

test "a constant is blamed if no number for it would do, though a rule names it" {
  (first, second) = each(
    ("RIB * round(x) + 1  # require: multiple of RIB", "even"),
    ("8 * round(x) + 2 * RIB  # require: multiple of 8 plus RIB", "odd"),
    ("8 * round(x) + RIB  # require: multiple of 8 minus RIB", "odd"),
  )
  lines = ["RIB = 4", "a = {first}", "b = 2 * round(y) + RIB  # require: {second}"]
  expect conflicts(lines) == [[2, 3]]
}

// The report would give "a multiple of 6 plus 2", which an odd RIB can meet.
test "a constant isn't blamed if the numbers that the report gives can be met" {
  lace = "a = 8 * round(x) + 2 * RIB  # require: multiple of 6 minus RIB"
  expect conflicts(["RIB = 4", lace, "b = 2 * round(y) + RIB  # require: odd"]) == []
}

test "a conflict over a count is named, wherever its rules' constants are assigned" {
  lines = "n = round(x)  # require: multiple of RIB\nm = n + 1  # require: multiple of 6"
  definition = each("RIB = 4", "RIB = max(2, 4)", "def f(): return 4\nRIB = f()")
  expect conflicts([lines, definition]) == [[1, 2]]
}
