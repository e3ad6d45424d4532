// What's found of the variable R.
fn found(lines: [Str], freeing: Target? = none) -> Text {
  script = syntax.Python.parse(lines.join("\n"))
  variable = script.variables.find_where(each => each.name == "R") else panic("it should have an R")
  match find(script, freeing).get(variable) {
    some(:whole(number)) => "{number}"
    some(:fraction(number)) => "the fraction {number}"
    some(:measurement(line)) => "a measurement on line {line}"
    none => "nothing"
  }
}

test "it's worked out as Python would" {
  (code, number) = each(
    ("max(RIB, CABLE)", "6"),
    ("min(RIB, CABLE)", "4"),
    ("abs(RIB - CABLE)", "2"),
    ("round(10 / RIB)", "2"),
    ("int(RIB * 1.6)", "6"),
    ("CABLE // -RIB", "-2"),
    ("CABLE / RIB", "the fraction 1.5"),
    ("16 / 2  # fixed", "8"),
    ("16 / 2", "a measurement on line 2"),
    ("2 * RIB  # measurement", "a measurement on line 2"),
    ("0", "0"),
    ("RIB // 0", "nothing"),
    ("RIB or CABLE", "nothing"),
    ("round(CABLE / RIB, places)", "nothing"),
  )
  expect found(["RIB, CABLE = 4, 6", "R = {code}"]) == number
}

test "the assignment may be in any block" {
  start = each("if 0:", "while x:", "def f():", "with x:", "try: pass\nexcept E: pass\nfinally:")
  expect found([start, "  R = 8  # fixed"]) == "8"
}

test "a variable that anything else may bind is left out" {
  other = each(
    "R += 1",
    "for R in x: pass",
    "from x import R",
    "(R := 2)",
    "def f():\n  global R\n  R = 2",
  )
  expect found(["R = 8  # fixed", other]) == "nothing"
  expect found(["def f(R):", "  if x: R = 8  # fixed"]) == "nothing"
}

test "nothing is worked out from a number that isn't fixed" {
  expect found([each("n = 96", "n = 2.5  # fixed", "n = 4  # fixed\nn += 2"), "R = max(2 * n, 4)"])
    == "nothing"
}

expect found(["RIB = 4", "R = 2 * RIB"], freeing: Target { variable: 0, line: 1 }) == "nothing"
