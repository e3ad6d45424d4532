import ./helpers { verdicts }

test "shaping keeps the remainders that each round keeps" {
  expect verdicts([
    "n = 8 * n + 1",
    "while n > x:",
    "  n -= 4  # require: multiple of 4 plus 1, multiple of 8 plus 5",
    "# require n: odd, multiple of 8 plus 1",
  ]) == "guaranteed sometimes guaranteed sometimes"
}

test "a known number of rounds is counted" {
  rounds =
    each("_ in range(6)", "k in range(6)", "row in range(20, 8, -2)", "_ in range(1_000_002)")
  expect verdicts(["n *= 8", "for {rounds}: n -= 2", "# require n: multiple of 8 plus 4"])
    == "guaranteed"
}

test "a range may turn out to be empty" {
  expect verdicts(["m = 4 * n", "for _ in range(2 * n): m -= 2", "# require m: multiple of 4"])
    == "guaranteed"
  expect verdicts([
    "m = 4 * n",
    "for _ in range(2 * n + 1): m -= 2",
    "# require m: multiple of 4 plus 2",
  ]) == "sometimes"
}

test "decreasing every fourth row" {
  expect verdicts([
    "n *= 8",
    "for row in range(12):",
    "  if row % 4 == 0: n -= 2",
    "# require n: multiple of 8 plus 2",
  ]) == "guaranteed"
}

test "counts that change together stay related" {
  expect verdicts([
    "front = back = n",
    "while front > x:",
    "  front -= 1",
    "  back -= 1",
    "# require front + back: even",
  ]) == "guaranteed"
}

test "a loop can search for a remainder" {
  search = each("while n % 8 != 3: n += 1", "while True:\n  if n % 8 == 3: break\n  n += 1")
  expect verdicts([search, "# require n: multiple of 8 plus 3"]) == "guaranteed"
}

test "every way out of a round counts" {
  exit = each("break", "continue")
  header = each("while x:", "for _ in range(3):", "for _ in range(n):")
  expect verdicts(["n *= 2", header, "  n += 1", "  if y: {exit}", "  n += 1", "# require n: even"])
    == "sometimes"
}

test "a loop's else only runs if it didn't break" {
  expect verdicts(["while x:", "  if y: break", "else: n *= 2", "# require n: even"]) == "sometimes"
}

test "a change that takes several rounds to arrive is found" {
  expect verdicts(["a = b = c = 2 * n", "while x: a, b, c = b, c, c + 1", "# require a: even"])
    == "sometimes"
  expect verdicts(["a = b = 2 * n", "while x: a, b = b, b * 1.5", "# require a: even"])
    == "maybe_fractional"
}

test "a loop over the published sizes stands for any size" {
  sizes = each("[80, 88, 96]", "(80, 88, 96)", "range(80, 140, 4)")
  expect verdicts(["for c in {sizes}:", "  body = round(c * 2)  # require: even"]) == "sometimes"
}

test "a list that's marked as fixed is followed" {
  expect verdicts([
    "n *= 8",
    "for off in [3, 2, 1]:  # fixed",
    "  n -= 2 * off",
    "# require n: multiple of 8 plus 4",
  ]) == "guaranteed"
}

test "a tuple that keeps doubling isn't followed for ever" {
  doubling = each(
    "for _ in range(60): t = (t, t)",
    "def f(v): return v, v\nt = {"f(".repeat(60)}t{")".repeat(60)}",
  )
  expect verdicts(["t = (n, n)", doubling, "a, b = 2 * n, t", "# require a: even"]) == "guaranteed"
}
