fn outline_of(lines: [Str]) -> Outline {
  outline(syntax.Python.parse("n = round(x)\n{lines.join("\n")}"))
}

// For each time that a division is checked: its outermost call or itself, its rounds and its
// divisor.
fn checked(lines: [Str]) -> List<Text> {
  text = "n = round(x)\n{lines.join("\n")}"
  var found = List<Text>()
  for route, divisions in outline_of(lines).divisions {
    for division in divisions {
      :division(_, divisor) = division.check.demand else panic("it should be a division")
      rounds = division.rounds.map(round => " on {round.index}").join("")
      found.push("{text[route[0].start..route[0].end]}{rounds} by {divisor else 0}")
    }
  }

  found
}

test "each call of a helper has its own check" {
  expect checked(["def f(v, step): return v // step", "f(n, 2)", "f(n, 3)", "f(n, n)"])
    == ["f(n, 2) by 2", "f(n, 3) by 3", "f(n, n) by 0"]
}

test "a call or a round whose remainder is kept is left out" {
  expect checked(["def f(v): return v // 2", "left = f(n)", "right = n - left", "front = f(n + 1)"])
    == ["f(n + 1) by 2"]
  expect checked(["for row in range(3):", "  h = n // 2", "  if row == 1: rest = n - h"])
    == ["n // 2 on 0 by 2", "n // 2 on 2 by 2"]
}

test "a length only counts at a division that's checked for other counts" {
  helper = "def f(v): return v * 3 // 2"
  expect checked([helper, "f(x)"]) == []
  expect checked([helper, "f(x)", "f(n)"]) == ["f(x) by 2", "f(n) by 2"]
}

expect checked(["def f(v): return v // 2", "f(n)", "# require f(n + 1): even"]) == ["f(n) by 2"]

test "calling itself doesn't make a function an entry point" {
  expect outline_of([
    "def called(): called()",
    "def unused(): pass",
    "def skipped(): pass",
    "called()",
    "if 0: skipped()",
  ]).entry_points == [1, 2]
}
