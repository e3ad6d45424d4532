import ./helpers { counts }

test "counts are worked out with the size's real fractions" {
  expect counts("chest=97.5", ["body = round(chest * 2.2) #", "front = body // 2 #"])
    == "215 fails, 215 fails, 107 fails"
  expect counts("chest=100", ["body = chest * 2.2 #"]) == "220.00000000000003 fails"
  expect counts("chest=5", ["n = round(chest * 0.5) #", "m = max(chest, 2.0) + True #"])
    == "5 fails, 2, 6"
}

test "a division is by its real divisor" {
  expect counts("n=30 k=4", ["each = n // k"]) == "30 fails"
  expect counts("n=30 k=5", ["each = n // k"]) == "30"
  expect counts("n=30", ["each = n // k"]) == "?"
}

test "a test goes the way that the size's numbers say" {
  (test_code, expected) = each(
    ("chest > 96", "-"),
    ("chest >= 96", "4"),
    ("90 < chest <= 96", "4"),
    ("90 < chest < 96", "-"),
    ("90 < chest + 8 < 96 < adjust(chest)", "-"),
    ("chest in [86, 96]", "4"),
    ("chest not in (86, 96)", "-"),
    ("not chest % 2 or cropped", "4"),
    ("cropped and chest > 96", "-"),
    ("cropped < chest < 90", "-"),
  )
  expect counts("chest=96", ["if {test_code}:", "  n = 4 #"]) == expected
}

test "only what depends on a test that can't be worked out is unknown" {
  expect counts("chest=96", [
    "body = hem = chest",
    "if cropped:",
    "  hem = chest + 1 #",
    "  band = 4",
    "# require body: even",
    "# require hem: even",
    "# require band: even",
    "same = chest if cropped else 96 #",
    "other = chest if cropped else 98 #",
  ]) == "97 fails, 96, ?, ?, 96, ?"
}

test "a size whose numbers lead to an error is unknown throughout" {
  error = each(
    "if chest > 100: raise Large",
    "if chest > 100:\n  if strict: raise Large\n  else: raise Wide",
    "m = 1 % (chest - 101)",
  )
  start = each("if True:", "if __name__ == '__main__':")
  lines = ["n = chest #", start, "  {error.replace("\n", "\n  ")}"]
  expect counts("chest=101", lines) == "?"
  expect counts("chest=96", lines) == "96"
}

test "a `raise` that may or may not happen only ends its own path" {
  line = each(
    "if not fits(chest): raise Large",
    "if chest > 90 and strict: raise Large",
    "if strict:\n  if chest > 90: pass\n  raise Large",
    "assert chest < 90",
  )
  expect counts("chest=96", [line, "n = chest #"]) == "96"
}

test "a division by zero that may not happen only stops a size that has a part in it" {
  (start, expected) =
    each(("k = 0", "96"), ("k = chest - 96", "?"), ("k = 0\nif chest > 100: k = 2", "?"))
  expect counts("chest=96", [start, "if cropped: m = chest % k", "n = chest #"]) == expected
}

test "an error in a comment only makes its own count unknown" {
  expect counts("chest=96", ["n = chest", "# require n // (n - 96): even", "# require n: even"])
    == "?, 96"
}
