import /src/checks
import ./helpers { verdicts }

test "a division of stitches has to come out even" {
  halving = each(
    "h = n // 2",
    "n //= 2",
    "h = int(n / 2)",
    "h = round(n / 2.0)",
    "h = int(n * 0.5)",
    "print(f'\{(n - 6) // 2}')",
  )
  expect verdicts([halving]) == "sometimes"
  expect verdicts(["n *= 2", halving]) == "guaranteed"
  expect verdicts(["n = 2 * n + 1", halving]) == "never_met"
}

test "halves of halves" {
  expect verdicts(["front = 2 * n // 2", "side = front // 2"]) == "guaranteed sometimes"
}

test "a division is checked where it's reached" {
  expect verdicts(["if n % 2 == 0: h = n // 2", "else: h = (n + 1) // 2"])
    == "guaranteed guaranteed"
  expect verdicts(["if n % 2 == 1: h = n // 2"]) == "never_met"
}

test "an unknown count or divisor may drop a stitch" {
  expect verdicts(["width2 = x", "h = width2 // 2"]) == "maybe_fractional"
  expect verdicts([each("h = x // 2", "h = n // round(y)", "h = sizes[0] // 2")])
    == "maybe_fractional"
}

test "an unknown count that's divided and rounded down may drop a stitch" {
  halving = each("h = int(sts / 2)", "h = math.floor(sts * 0.5)")
  expect verdicts(["import math", "sts = SIZES[x]", halving]) == "maybe_fractional"
}

test "a division isn't called exact on the strength of only some of its counts" {
  halving = each("def half(v): return round(v / 2)", "def half(v): return v * 3 // 2")
  expect verdicts([halving, "half(2 * n)"]) == "guaranteed"
  expect verdicts([halving, "half(2 * n)", "half(SIZES[x])"]) == "maybe_fractional"
}

test "a rounding or a length isn't a division of stitches" {
  line = each(
    "m = n // 8 * 8",
    "m = 8 * round(n / 8)",
    "m = -(-n // 8) * 8",
    "cm = n / x",
    "h = x / 2",
    "m = x * 22 // 10",
    "chest = x\nh = chest // 2",
    "gauge = 22 / 10",
    "m = int(x * 22 / 10)",
    "m = 4 * int(x / 4)",
    "chest = x\nh = int(chest / 2)",
  )
  expect verdicts([line]) == ""
}

test "a remainder that's kept isn't dropped" {
  lines = each(
    "left = n // 2\nright = n - left",
    "each, extra = n // 3, n % 3",
    "each, extra = divmod(n, 3)",
    "about = n // 3  # remainder ok",
  )
  expect verdicts([lines]) == ""
  expect verdicts(["h = n // 2", "if x: extra = n % 2"]) == "sometimes"
  expect verdicts(["extra = n % 2", "# require n: even"]) == "sometimes"
}

test "a remainder that's thrown away isn't kept" {
  expect verdicts([each("half, _ = divmod(n, 2)", "half = divmod(n, 2)[0]", "n *= 0.5")])
    == "sometimes"
}

test "each way to write a halving gets the same verdict, and is no division if it's doubled" {
  half = each("n // 2", "int(n / 2)", "int(n * 0.5)", "int(0.5 * n)", "divmod(n, 2)[0]")
  statement = each(
    "h = {half}",
    "n //= 2",
    "n /= 2",
    "n *= 0.5",
    "h, _ = divmod(n, 2)",
    "[h, _] = divmod(n, 2)",
  )
  (start, verdict) =
    each(("pass", "sometimes"), ("n *= 2", "guaranteed"), ("n = 2 * n + 1", "never_met"))
  expect verdicts([start, statement]) == verdict
  expect verdicts([start, "m = 2 * ({half})"]) == ""
}

// The lines that have a division to check. `n` is a rounded measurement, and lines count from 1.
fn checked_lines(lines: [Str]) -> List<Int> {
  traced = follow(syntax.Python.parse("n = round(x)\n{lines.join("\n")}"))
  traced.visits.keys().filter(check => check.demand is :division(_, _)).map(check => check.line - 1)
}

test "a kept remainder only excuses its own division" {
  (first, second) = each(
    ("left = n // 2", "right = n - left"),
    ("left = n // 2", "right = n - n // 2"),
    ("left = n // 2", "right = left + n % 2"),
    ("left = n // 2", "right = n // 2 + n % 2"),
    ("half = n // 2", "extra = n % 2"),
    ("extra = n % 2", "half = n // 2"),
    ("half = n // 2; used = 2 * half", "extra = n - used"),
    ("left, right = n // 2, n - n // 2", "pass"),
    ("half, extra = n // 2, n % 2", "other = extra"),
    ("half, extra = divmod(n, 2)", "other = extra"),
  )
  expect checked_lines([first, second]) == []
  expect checked_lines([first, second, "front = n // 2"]) == [3]
  expect checked_lines([first, second, "front = n // 2", "back = n // 2"]) == [3, 4]
}

test "a remainder belongs to the division that it's worked out from" {
  expect checked_lines(["left = n // 2", "front = n // 2", "right = n - left"]) == [2]
  expect checked_lines(["front = n // 2", "left = n // 2", "right = n - left"]) == [1]
  expect checked_lines(["a, b = n // 2, n // 2", "c, d = n - b, n - a"]) == []
  expect checked_lines(["a, b = n // 2, n // 2", "c = n - b", "d = n - b"]) == [1]
}

test "a center stitch goes with both halves" {
  center = each("center = n % 2", "center = n - left - right")
  expect checked_lines(["left = n // 2", "right = n // 2", center]) == []
}

test "a remainder is kept for one call or one loop, and not for the next" {
  half = "def half(v): return v // 2"
  expect checked_lines([half, "left = half(n)", "right = n - left"]) == []
  expect checked_lines([half, "left = half(n)", "right = n - left", "front = half(n)"]) == [1]

  split =
    each("def split(v): left = v // 2; return left, v - left", "def split(v): return v // 2, v % 2")
  expect checked_lines([split, "a, b = split(n)", "c, d = split(n)", "front = n // 2"]) == [4]
  expect checked_lines(["def f(v, left): right = v - left", "f(n, n // 2)", "a = n // 2"]) == [3]
  expect checked_lines(["for i in x: each = n // 3; extra = n % 3; i += 1", "a = n // 3"]) == [2]
}

test "a remainder isn't kept by code that may never run" {
  keeping = each(
    "def unused(): return n % 2",
    "try: risky()\nexcept Odd: extra = n % 2",
    "for piece in x: right = n - half",
  )
  expect checked_lines(["half = n // 2", keeping]) == [1]
}

test "a remainder in any block that may be skipped is only kept for that block" {
  block = each(
    "if x: CODE",
    "while x: CODE",
    "for piece in x: CODE",
    "for _ in range(n): CODE",
    "try: risky(); CODE\nexcept Odd: pass",
    "try: risky()\nexcept Odd: CODE",
    "with suppress(Odd): risky(); CODE",
    "match x:\n  case 1: CODE",
    "def unused(): CODE",
    "def f(): CODE\n# require f(): even",
  )
  keeping = each("extra = n % 2", "right = n - half", "right = n - n // 2")
  expect checked_lines(["half = n // 2", block.replace("CODE", keeping)]) == [1]
  expect checked_lines([block.replace("CODE", "half = n // 2; {keeping}")]) == []
}

test "a remainder that's always kept excuses a division that may be skipped" {
  block = each("for piece in x: each = n // 3", "try: each = n // 3\nexcept Odd: pass")
  expect checked_lines([block, "extra = n % 3"]) == []
}

// What's said of a piece of `n`, for each kind of count and each use that the piece is put to.
fn findings(piece: Str, of: Int) -> List<Text> {
  starts: List<Text> = ["pass", "n *= {of}", "n = {of} * n + 1", "n = STS[x]", "n = x * 2.2"]

  uses: List<Text> = [
    "h = {piece}",
    "h = {piece}  # remainder ok",
    "h = {of} * ({piece})  # require: multiple of {of}",
    "h = {piece}; extra = n % {of}",
    "chest = n; h = {piece.replace("n ", "chest ").replace(" n)", " chest)")}",
  ]

  starts.flat_map(start => uses.map(use => verdicts(["import math", start, use])))
}

test "a halving is checked alike however it's rounded" {
  rounding = each(
    "round(#)",
    "math.ceil(#)",
    "math.floor(#)",
    "math.trunc(#)",
    "int(# + 0.5)",
    "math.ceil(# - 0.5)",
    "round(1e-9 + #)",
    "int(round(#, 0))",
    "int(round(#, ndigits=None))",
  )
  half = each("n / 2", "n * 0.5")
  expect findings(rounding.replace("#", half), 2) == findings("int(n / 2)", 2)
}

test "a quarter is checked alike however it's written" {
  rounding = each("(#)", "int(#)", "round(#)", "math.ceil(#)")
  quarter = each("n * 0.25", "0.25 * n")
  expect findings(rounding.replace("#", quarter), 4) == findings(rounding.replace("#", "n / 4"), 4)
}

test "a shift is followed and checked as the division that it is" {
  (places, of) = each((1, 2), (2, 4), (5, 32))
  expect findings("n >> {places}", of) == findings("n // {of}", of)
  expect verdicts(["n *= 2 * {of}", "n >>= {places}  # require: even, multiple of 4"])
    == "guaranteed guaranteed sometimes"
  expect verdicts(["m = n >> {places} << {places}  # require: multiple of {of}"]) == "guaranteed"
}

test "other proportions aren't checked" {
  line = each(
    "h = round(n * 0.08)",
    "h = round(STS[x] / 8)",
    "h = round(STS[x] * 0.25)",
    "h = STS[x] * 3 // 4",
    "cm = round(x / 2, 1)",
    "cm = round(x / 2 + y)",
    "cm = round(x / 2 + 2.5)",
  )
  expect verdicts([line]) == ""
}

// What's said of a statement, for each kind of divisor that it could have in place of `D`.
fn by_divisor(start: Str, statement: Str, divisors: [Str]) -> List<Text> {
  names = "import math\nwedges = 6\ngauge = 2.2\nREPEAT = 8\nsize.panels = y\nsize.row_gauge = y"
  divisors.map(divisor => verdicts([names, start, statement.replace("D", divisor)]))
}

const counted_divisors: List<Text> = [
  "6", "2.5", "REPEAT", "wedges", "decreases", "round(y)", "(wedges + 2)", "size.wedges",
  "size.panels", "m['wedges']", "PIECES[size]", "pieces_for(head)",
]

const measured_divisors: List<Text> = [
  "gauge", "sts_per_10cm", "size.gauge", "size.row_gauge", "m['row gauge']", "GAUGES[yarn]",
  "gauge.sts",
]

test "a division that's rounded down is checked just where `//` is" {
  start = each("pass", "n *= 24", "n = STS[x]", "n = x * 2.2", "REST_STS = 7; n = REST_STS")
  use = each("h = @", "h = @  # remainder ok", "h = D * (@)", "h = @; extra = n % D")
  count = each("n", "(n * 3)")
  divisors = counted_divisors + measured_divisors
  floored = by_divisor(start, use.replace("@", "{count} // D"), divisors)
  for function in ["int", "math.floor"] {
    expect by_divisor(start, use.replace("@", "{function}({count} / D)"), divisors) == floored
  }
}

test "a whole count is checked however its share is rounded, unless that gives a length" {
  start = each("pass", "n *= 24", "REST_STS = 7; n = REST_STS")
  share = each("round(n / D)", "math.ceil(n / D)", "round(n / D, 0)", "int(n / D + 0.5)")
  floored = by_divisor(start, "h = n // D", counted_divisors)
  expect not floored.has("") and by_divisor(start, "h = {share}", counted_divisors) == floored
  expect by_divisor(start, "cm = {share}", measured_divisors).join("") == ""
  expect by_divisor(start, "m = D * {share}", counted_divisors).join("") == ""
  expect by_divisor("n = STS[x]", "h = {share}", counted_divisors).join("") == ""
}

// Lines that split `n` into OF pieces. Some keep what's left, and some only give the same number.
table Step       | code: Str {
  piece          | "left = n // OF"
  floored_piece  | "left = math.floor(n / OF)"
  helped_piece   | "left = part(n)"
  other_piece    | "front = n // OF"
  piece_of_piece | "side = right // 2; other = right - side"
  rest           | "right = n - (OF - 1) * left"
  rest_at_once   | "right = n - n // OF * (OF - 1)"
  larger_piece   | "right = left + n % OF"
  in_a_pair      | "left, right = pieces(n)"
  center         | "center = n % OF"
  rest_of_all    | "center = n - left * OF"
  same_as_rest   | "seamed = left + 1"
  same_as_center | "seam_sts = 1"
  rest_of_twin   | "over = twin - (OF - 1) * left"
  center_of_twin | "extra = twin % OF"
}

type Steps = List<Step> where it.size <= 6
type Pieces = Int where 2 <= it <= 4
type Extra = Int where 0 <= it <= 11

// The lines that have a division to check, and whether that's exact.
fn divisions_by_line(start: Str, steps: [Step], of: Str) -> Map<Int, Bool> {
  script = """
    import math
    def part(v): return v // OF
    def pieces(v): return v // OF, v - (OF - 1) * (v // OF)
    {start}
    left, right = round(x), round(y)
    {steps.map(step => copy step.code).join("\n")}
    """

  traced = follow(syntax.Python.parse(script.replace("OF", of)))
  Map.of_pairs(
    traced.visits.map(
      (check, visits) => (check.line, checks.verdict(visits, traced.definitions) is :guaranteed)
    )
  )
}

test "however a count is rounded, the same remainders are kept" (
  steps: Steps,
  pieces: Pieces,
  extra: Extra,
) {
  (named, of) = ("REPEAT = {pieces}; ", each("{pieces}", "REPEAT"))
  unrounded = divisions_by_line("{named}n, twin = round(x), round(y)", steps, of)
  starts: List<Text> = [
    "n, twin = 24 * round(x) + {extra}, 24 * round(y) + {extra}",
    "n, twin = 2 * round(x) + {extra}, 2 * round(y) + {extra}",
    "n, twin = {24 + extra}, {24 + extra}  # fixed",
    "n, twin = 6 * REPEAT + {extra}, {6 * pieces + extra}  # fixed",
  ]

  for start in starts {
    rounded = divisions_by_line(named + start, steps, of)
    expect rounded.all((line, is_exact) => is_exact or unrounded.has(line))
    expect unrounded.all((line, _) => rounded.has(line))
  }
}

test "an exact division keeps its line, even if the script would keep a remainder" {
  start = each("n *= 2", "n = 8  # fixed")
  expect verdicts([start, "left = n // 2", each("right = n - left", "center = n % 2")])
    == "guaranteed"
}

test "a number that only equals a remainder doesn't keep it" {
  start = each(
    "n = 2 * n + 1; twin = 2 * round(y) + 1",
    "n = twin = 7  # fixed",
    "A = B = 14  # fixed\nn, twin = A // 2, B // 2  # remainder ok",
  )
  line = each("right = left + 1", "center = 1", "right = twin - left", "center = twin % 2")
  expect verdicts([start, "left = n // 2", line]) == "never_met"
}
