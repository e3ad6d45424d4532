import ./helpers { counts, has_place }

test "a column replaces a measurement, a value that isn't followed, or nothing" {
  line = each(
    "chest = 96",
    "chest = -96.5",
    "chest = 38 * 2.54",
    "chest, hip = 96, 100",
    "CHEST = 96; chest = CHEST",
    "chest = 96 if metric else 38",
    "chest = m['chest']",
    "chest, hip = m",
    "chest = float(input())",
    "chest = next(chest for name, chest in SIZES)",
    "from sizes import chest",
    "pass",
    "chest = chest + 0",
  )
  expect counts("chest=86", [line, "n = chest #"]) == "86"
  expect has_place("chest", [line, "n = chest"])
}

test "what's worked out from the chart is never replaced" {
  (line, expected) = each(
    ("chest = chest + EASE", "94"),
    ("chest = min(chest, 80)", "80"),
    ("chest = 80 if chest > 80 else chest", "80"),
    ("chest = hip", "100"),
    ("chest = adjust(chest)", "?"),
    ("m = \{'chest': chest + 8}; chest = m['chest']", "?"),
    ("chest = TABLE[hip]", "?"),
  )
  expect counts("chest=86 hip=100", ["EASE = 8", "chest = 96", line, "n = chest #"]) == expected
}

test "other numbers are as written" {
  expect counts("chest=86", ["chest, hip = 96, 100", "n = hip #"]) == "100"
}

test "a column has no place in a fixed number, or in a count that's worked out" {
  (column, line) = each(
    ("chset", "chest = 96"),
    ("EDGE_STS", "EDGE_STS = 5"),
    ("chest", "chest = 96  # fixed"),
    ("tally", "tally = 0"),
    ("body", "chest = 96; body = chest * 2.2"),
    ("body", "body = round(96 * 2.2)"),
    ("body", "body = round(m['chest'])"),
    ("chest", "chest = m['chest'] + 8"),
    ("size.chest", "size.chest = size.chest + 8"),
  )
  expect not has_place(column, [line])
}

test "a place counts even if no size gets there" {
  expect has_place("dart", ["ease = 8", "if ease > 10: dart = 4"])
  expect has_place("STS", [each("STS = 2.2", "STS = 22 / 10", "STS = 2  # measurement")])
}

test "a column may name a field or an item that's only read" {
  (column, code) = each(
    ("size.chest", "size.chest"),
    ("m['chest']", `m[ "chest" ]`),
    ("sizes[0].chest", "sizes[0].chest"),
  )
  expect counts("{column}=86", [
    "size = m = sizes = load()",
    "n = {code} + 2 #",
    "# require {code}: even",
  ]) == "88, 86"
}

expect counts("size.chest=86", ["size = grown(size.chest)", "n = size.chest #"]) == "?"

test "nor is it replaced after going through code that isn't followed" {
  start = """
    class Sweater:
      def __init__(self, name, chest=96): self.fit(name, chest)
      def fit(self, name, chest):
        n = chest #
    class Cardigan(Sweater): pass
    def sweater(chest, *more): Sweater(0, chest)
    """
  line = each(
    "Sweater(0, VALUE)",
    "Cardigan(0, chest=VALUE)",
    "def of(cls): return cls(0, VALUE)",
    "type(s)(0, VALUE)",
    "class Vest(Cardigan):\n  def __init__(self): super().__init__(0, VALUE)",
    "class Piece: pass\nPiece(0, chest + 8); Sweater(0, VALUE)",
    "s.fit(chest + 1, VALUE)",
    "Sweater.fit(s, 0, VALUE)",
    "sweater(VALUE, chest + 1)",
    "[sweater(c) for c in (VALUE,)]",
    "if c := VALUE: sweater(c)",
    "match VALUE:\n  case c: sweater(c)",
    "def f(c=VALUE if 1 else 0): sweater(c)\nf()",
    "f = lambda c: sweater(c)\nf(VALUE)",
  )
  (value, expected) = each(("100", "86"), ("chest", "86"), ("chest + 8", "?"), ("hip", "?"))
  expect counts("chest=86 hip=90", [start, "chest, hip = 96, 100", line.replace("VALUE", value)])
    == expected
}

test "nor after it's put in something" {
  line = each(
    "sweater(*[VALUE])",
    "sweater(**\{'chest': VALUE})",
    "map(sweater, [VALUE])",
    "all = []; all.append(VALUE); sweater(all[0])",
    "all = \{}; all[key] = VALUE; sweater(all['M'])",
    "with fitted(VALUE) as c: sweater(c)",
    "f = lambda: VALUE; sweater(f())",
    "sweater(sum(VALUE for _ in x))",
  )
  (value, expected) = each(("100", "86"), ("chest + 8", "?"))
  expect counts("chest=86", [
    "def sweater(chest): return chest #",
    "chest = 96",
    line.replace("VALUE", value),
  ]) == expected
}

test "a comprehension's variable and a `:=` are places" {
  line = each(
    "[chest * 1 // 1 + round(chest) // 2 for chest in SIZES]",
    "if (chest := ask()): round(chest) // 2",
  )
  expect counts("chest=87", [line]) == "87 fails" and has_place("chest", [line])
  expect not has_place("body", ["print(body := round(x))"])
}

test "a column replaces a plain number even behind a test" {
  expect counts("chest=130", ["chest = 96", "if chest > 120: chest = 120", "n = chest #"]) == "130"
}

test "a value that's read by `int` is a count, and so no place for a column" {
  expect not has_place("chest", ["chest = int(input())", "n = chest"])
}

test "a `raise` that a size leads to leaves it unknown, even if the script catches it" {
  caught = ["n = chest #", "try:", "  if chest > 100: raise Large", "except Large: pass"]
  expect counts("chest=101", caught) == "?" and counts("chest=96", caught) == "96"
}
