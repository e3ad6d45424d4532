const lace = Multiple { of: 8, plus: 3 }

test "remainders carry through arithmetic" {
  expect lace.add_scaled(-2, exactly(5)) == Multiple(8, 1)
  expect lace.add_scaled(2, Multiple(6, 0)) == Multiple(4, 3)
  expect lace.times(exactly(-2)) == Multiple(16, 10)
  expect odd.times(odd) == odd
  expect lace.floor_div(2) == Multiple(4, 1)
  expect lace.floor_div(3) == any_whole
  expect exactly(-3).floor_div(2) == exactly(-2)
  expect lace.either(exactly(7)) == Multiple(4, 3)
}

test "a number that's too large to follow loses only what it must" {
  expect exactly(largest).times(exactly(largest)) == any_whole
  expect Multiple(largest, 0).times(even) == Multiple(1600, 0)
}

test "classes are compared" {
  expect lace.both(Multiple(6, 1)) == Multiple(24, 19) and lace.both(even) is none
  expect odd.includes(lace) and not lace.includes(odd)
  expect lace.excludes(Multiple(4, 0)) and not lace.excludes(Multiple(3, 0))
}

expect [lace, even, odd, any_whole, Multiple(4, 0), exactly(9)].map(multiple => "{multiple}")
  == ["a multiple of 8 plus 3", "even", "odd", "a whole number", "a multiple of 4", "exactly 9"]
