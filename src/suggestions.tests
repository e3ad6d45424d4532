// Each suggestion without its comment, and the lines that it fixes.
fn suggested(lines: [Str]) -> List<Text> {
  find(Analysis.of(lines.join("\n"))).map(
    each => "{each.rounding.change.code.join("\n").cut('#').0.trim()} {each.fixes.map(check => check.line)}"
  )
}

test "one rounding for the ribbing, the halves and the lace" {
  expect suggested([
    "body = round(x * g)  # require: multiple of 3",
    "front = body // 2",
    "panel = front - 10  # require: multiple of 8 plus 3",
  ]) == ["body = 48 * round((x * g - 42) / 48) + 42 [1, 2, 3]"]
}

test "what's guaranteed stays so" {
  expect suggested(["n = 4 * round(x * g / 4)  # require: even", "# require n: multiple of 3"])
    == ["n = 6 * round(x * g / 6) [2]"]
  expect suggested(["n = 4 * round(x * g / 4)  # require: even", "m = n - 2  # require: odd"]) == []
}

test "in a conflict, it takes the side with more requirements" {
  expect suggested([
    "n = round(x * g)  # require: odd",
    "# require n: multiple of 4",
    "half = n // 2",
  ]) == ["n = 4 * round(x * g / 4) [2, 3]"]
}

test "separate pieces get a rounding each" {
  expect suggested([
    "body = x * g  # require: even",
    "cuff = int(y * g)",
    "for _ in range(3): cuff += 2",
    "# require cuff: multiple of 4",
  ]) == ["body = 2 * round(x * g / 2) [1]", "cuff = 4 * int((y * g - 2) / 4) + 2 [4]"]
}

test "no rounding is suggested if it would only help some sizes" {
  expect suggested(["a = round(x)", "b = round(y)", "yoke = a + b  # require: even"]) == []
  expect suggested(["n = round(x)", "while n > y: n -= 2", "# require n: multiple of 4"]) == []
}

test "a check isn't fixed by never reaching it" {
  expect suggested(["n = round(x)", "if n % 2: m = n  # require: even"]) == []
}

test "a guaranteed check isn't lost by never reaching it" {
  guaranteed = each("h = (n + 1) // 2", "m = n + 1  # require: even")
  expect suggested(["n = round(x)  # require: even", "if n % 2: {guaranteed}"]) == []
}

test "nothing is suggested if `round` means something else" {
  expect suggested(["round = next_round()", "n = x * g  # require: even"]) == []
}

test "a line gets one suggestion, since a second would undo it" {
  expect suggested(["a = round(x * g); b = round(y * g)", "# require a: even", "# require b: odd"])
    == ["a = 2 * round(x * g / 2); b = round(y * g) [2]"]
}

test "nothing is suggested if it can't be shown as it is" {
  expect suggested(["n = round(SIZES['\u{1b}'] * g)  # require: even"]) == []
}

test "a rounding that isn't always what it says fixes nothing" {
  before = Analysis.of("n = round(x)  # require: even")
  place = before.traced.roundings.key_at(0)
  change = Change { line: 1, code: ["n = 4 * round(x / 4) + 2  # require: even"] }
  (multiple, fix_count) = each((Multiple(4, 2), 1), (Multiple(4, 0), 0), (Multiple(8, 2), 0))
  expect fixed_by([Rounding { change, promise: Promise { place, multiple } }], before).size
    == fix_count
}

test "the edited script isn't decoded a second time" {
  source = concat(["# coding: latin-1\nn = round(x * g)  # require: even (c", [0xf4], "tes)"])
  expect suggested([syntax.Python.decode(source)]) == ["n = 2 * round(x * g / 2) [2]"]
}

test "a count that's split properly may be rounded for a later check" {
  expect suggested([
    "body = round(x * g)",
    "left = body // 2",
    each("right = body - left", "center = body % 2"),
    "panel = body - 10  # require: multiple of 8 plus 3",
  ]) == ["body = 8 * round((x * g - 5) / 8) + 5 [4]"]
}

test "`None` isn't rounded" {
  expect suggested([
    "cuff = None",
    "if ribbed: cuff = 4 * round(wrist * 2.2 / 4)",
    "if cuff is not None:",
    "  pass  # require cuff: multiple of 4",
  ]) == []
}

test "an array isn't rounded, but one of its items may be" {
  start = "import numpy as np\nchests = np.array([86, 96])"
  expect suggested([start, "n = {each("chests * 2.2", "chests / 0.45")}  # require: even"]) == []
  expect suggested([start, "n = chests[0] * 2.2  # require: even"])
    == ["n = 2 * round(chests[0] * 2.2 / 2) [3]"]
}
