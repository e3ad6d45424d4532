const a = Sum.of(0)
const b = Sum.of(1)

test "equal sums compare equal, whichever way they were reached" {
  expect a.add_scaled(1, b) == b.add_scaled(1, a)
  expect a.add_scaled(2, b)?.add_scaled(-2, b) == a
  expect a.add_scaled(-1, a)?.as_constant() == 0
}

test "a sum divides only if all of its terms do" {
  expect constant(-3).add_scaled(8, a)?.floor_div(2) == constant(-2).add_scaled(4, a)
  expect a.add_scaled(2, b)?.floor_div(2) is none
}

expect a.add_scaled(multiples.largest, a) is none
