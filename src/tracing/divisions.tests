import ./helpers { verdicts }

test "a division of stitches has to come out even" {
  halving = each(
    "h = n // 2",
    "n //= 2",
    "h = int(n / 2)",
    "h = round(n / 2.0)",
    "h = int(n * 0.5)",
    "print(f'\{(n - 6) // 2}')",
  )
  expect verdicts([halving]) == "sometimes"
  expect verdicts(["n *= 2", halving]) == "guaranteed"
  expect verdicts(["n = 2 * n + 1", halving]) == "never_met"
}

test "halves of halves" {
  expect verdicts(["front = 2 * n // 2", "side = front // 2"]) == "guaranteed sometimes"
}

test "a division is checked where it's reached" {
  expect verdicts(["if n % 2 == 0: h = n // 2", "else: h = (n + 1) // 2"])
    == "guaranteed guaranteed"
  expect verdicts(["if n % 2 == 1: h = n // 2"]) == "never_met"
}

test "an unknown count or divisor may drop a stitch" {
  expect verdicts([each("h = x // 2", "h = n // round(y)", "h = sizes[0] // 2")])
    == "maybe_fractional"
}

test "a rounding or a length isn't a division of stitches" {
  line = each(
    "m = n // 8 * 8",
    "m = 8 * round(n / 8)",
    "m = -(-n // 8) * 8",
    "cm = n / x",
    "h = x / 2",
    "m = x * 22 // 10",
    "chest = x\nh = chest // 2",
    "gauge = 22 / 10",
  )
  expect verdicts([line]) == ""
}

test "a remainder that's kept isn't dropped" {
  lines = each(
    "left = n // 2\nright = n - left",
    "each, extra = n // 3, n % 3",
    "each, extra = divmod(n, 3)",
    "about = n // 3  # remainder ok",
  )
  expect verdicts([lines]) == ""
  expect verdicts(["h = n // 2", "if x: extra = n % 2"]) == "sometimes"
  expect verdicts(["extra = n % 2", "# require n: even"]) == "sometimes"
}
