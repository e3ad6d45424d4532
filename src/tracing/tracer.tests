import ./helpers { verdicts }

test "remainders are followed through roundings and arithmetic" {
  expect verdicts([
    "body = 8 * round(x * 2.2 / 8) + 5  # require: odd",
    "panel = body - 2  # require: multiple of 8 plus 3, multiple of 3, even",
    "padded = n + (3 - n) % 8  # require: multiple of 8 plus 3",
    "# require n * (n + 1): even",
    "raw = x * 4  # require: even",
  ]) == "guaranteed guaranteed sometimes never_met guaranteed guaranteed maybe_fractional"
}

test "one size that happens to fit is no guarantee" {
  size = each(
    "c = 96",
    "CHEST = 96; c = CHEST",
    "c, arm = 96, 30",
    "c = 96 if x else 104",
    "c = [96, 104][n]",
    "STEP = 8; chest = 88 + STEP; c = chest",
    "c = body_sts = 96  # measurement",
  )
  expect verdicts([size, "body = round(c * 2)  # require: multiple of 4"]) == "sometimes"
}

test "a number is fixed if its name or a comment says so" {
  number =
    each("REPEAT = 8; k = REPEAT", "k = 8  # fixed", "width = 6  # fixed\nwidth += 2\nk = width")
  expect verdicts([number, "body = k * n  # require: multiple of 8"]) == "guaranteed"
}

test "both sides of a branch count" {
  expect verdicts(["if x > 100: n = 4 * n", "else: n = 6 * n", "# require n: even, multiple of 4"])
    == "guaranteed sometimes"
  expect verdicts(["n = max(4 * n, 42)  # require: even, multiple of 4"]) == "guaranteed sometimes"
}

test "a test of a remainder is remembered" {
  adjustment = each(
    "if n % 2: n += 1",
    "n += n % 2 == 1",
    "n = n if n % 2 == 0 else n - 1",
    "if n % 4 > 0: raise Odd",
    "if not (x and n % 2 == 0): n *= 2\nif n % 2 != 0: n -= 1",
    "if n % 4 == 1 or n % 4 == 3: n += 1",
  )
  expect verdicts([adjustment, "# require n: even"]) == "guaranteed"
}

test "a count isn't guaranteed if something else may have changed it" {
  meddling = each(
    "print(n := n + 1)",
    "def bump():\n  global n\n  n += 1",
    "from sizes import n",
    "try:\n  n += 1\n  risky()\n  n += 1\nexcept Exception: pass",
    "with suppress(Exception):\n  n += 1\n  risky()\n  n += 1",
    "match x:\n  case [n, 0]: raise Odd",
    "*n, = n,",
  )
  expect verdicts(["n *= 2", meddling, "# require n: even"]) == "maybe_fractional"
}

expect verdicts(["assert n % 2 == 0", "# require n: even"]) == "sometimes"
expect verdicts(["raise Stop", "# require n: even"]) == "unreached"
expect verdicts(["# require n: evenish"]) fails Refusal { line: some(3), .. }

test "a name or a comment that says it's a measurement is believed" {
  size = each("sts_per_10cm = 22; c = sts_per_10cm", "sts = 96; c = sts  # measurement (size M)")
  expect verdicts([size, "body = round(c)  # require: even"]) == "sometimes"
}

test "a number that's marked as a measurement is one, wherever it gets its name" {
  script = each(
    "sts = 96 MARK\nround(sts)",
    "other, sts = 1, 96 MARK\nround(sts)",
    "for sts in range(96, 98, 2): MARK\n  round(sts)",
    "def f(v, sts=96): MARK\n  round(sts)\nf(x)",
    "def f(v, sts):\n  round(sts)\nf(x, 96) MARK",
    "def f(v, sts): # fixed\n  round(sts)\nf(\n  x,\n  sts=96, MARK\n)",
  ).replace("round(sts)", "body = round(sts)  # require: even")
  mark =
    each("measurement", "Measurement: cm", "measurement (M)", "measurement, M", "measurement in cm")
  expect verdicts([script.replace("MARK", "")]) == "guaranteed"
  expect verdicts([script.replace("MARK", "# {mark}")]) == "sometimes"
}

test "of several counts in one requirement, none is passed over" {
  joined = each("A and B", "A or B", "A, B", "A & B", "A, B and B", "B and A and B", "A and B or B")
  use = each("@", "(@) + 2", "2 + (@)", "same((@))", "(@) if y else EVEN_STS", "max((@), 2)")
  (first, second) = each(("ODD_STS", "EVEN_STS"), ("EVEN_STS", "ODD_STS"))
  subject = use.replace("@", joined.replace("A", "1st").replace("B", "2nd"))
  found = verdicts([
    "def same(v): return v",
    "ODD_STS, EVEN_STS = 7, 8",
    "# require {subject.replace("1st", first).replace("2nd", second)}: even",
  ]) catch refusal {
    expect refusal.line == 5 and refusal.reason.ends_with("write a requirement for each")
    return
  }

  expect found == "maybe_fractional"
}

expect verdicts(["# require 2 * n if x and y or n else 4: even"]) == "guaranteed"
