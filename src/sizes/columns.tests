import ./helpers { counts, has_place }

test "a column replaces a measurement, a value that isn't followed, or nothing" {
  line = each(
    "chest = 96",
    "chest = -96.5",
    "chest = 38 * 2.54",
    "chest, hip = 96, 100",
    "CHEST = 96; chest = CHEST",
    "chest = 96 if metric else 38",
    "chest = m['chest']",
    "chest, hip = m",
    "chest = float(input())",
    "from sizes import chest",
    "pass",
    "chest = chest + 0",
  )
  expect counts("chest=86", [line, "n = chest #"]) == "86"
  expect has_place("chest", [line, "n = chest"])
}

test "what's worked out from the chart is never replaced" {
  (line, expected) = each(
    ("chest = chest + EASE", "94"),
    ("chest = min(chest, 80)", "80"),
    ("chest = 80 if chest > 80 else chest", "80"),
    ("chest = hip", "100"),
    ("chest = adjust(chest)", "?"),
    ("m = \{'chest': chest + 8}; chest = m['chest']", "?"),
    ("chest = TABLE[hip]", "?"),
  )
  expect counts("chest=86 hip=100", ["EASE = 8", "chest = 96", line, "n = chest #"]) == expected
}

test "other numbers are as written" {
  expect counts("chest=86", ["chest, hip = 96, 100", "n = hip #"]) == "100"
}

test "a column has no place in a fixed number, or in a count that's worked out" {
  (column, line) = each(
    ("chset", "chest = 96"),
    ("EDGE_STS", "EDGE_STS = 5"),
    ("chest", "chest = 96  # fixed"),
    ("tally", "tally = 0"),
    ("body", "chest = 96; body = chest * 2.2"),
    ("body", "body = round(96 * 2.2)"),
    ("body", "body = round(m['chest'])"),
    ("chest", "chest = m['chest'] + 8"),
    ("size.chest", "size.chest = size.chest + 8"),
  )
  expect not has_place(column, [line])
}

test "a place counts even if no size gets there" {
  expect has_place("dart", ["ease = 8", "if ease > 10: dart = 4"])
  expect has_place("STS", [each("STS = 2.2", "STS = 22 / 10", "STS = 2  # measurement")])
}

test "a column may name a field or an item that's only read" {
  (column, code) = each(
    ("size.chest", "size.chest"),
    ("m['chest']", `m[ "chest" ]`),
    ("sizes[0].chest", "sizes[0].chest"),
  )
  expect counts("{column}=86", [
    "size = m = sizes = load()",
    "n = {code} + 2 #",
    "# require {code}: even",
  ]) == "88, 86"
}

expect counts("size.chest=86", ["size = grown(size.chest)", "n = size.chest #"]) == "?"
