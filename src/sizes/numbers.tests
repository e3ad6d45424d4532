// Each answer here is Python's.

fn number(text: Str) -> Number { parse(text) else panic("it should be a number") }

fn shown(result: Number?) -> Text {
  if result is some(n) { "{n}" } else { "error" }
}

test "a number is read as it's written" {
  (text, expected) =
    each(("96", "96"), ("96.50", "96.5"), ("-2", "-2"), ("+.5", "0.5"), ("-0", "0"))
  expect shown(parse(text)) == expected
  expect parse("96.0") == Number.of(96)
}

expect parse(each("", "-", ".", "96 cm", "1e3", "nan", "1_0", "9,5", "1.2.3", "-+2")) is none
expect parse("9".repeat(400) + each("", ".5")) is none

test "a fraction is as inexact as Python's" {
  expect shown(number("100").multiply(number("2.2"))) == "220.00000000000003"
  expect shown(number("80").multiply(number("2.2"))) == "176"
  expect shown(number("0.1").add(number("0.2"))) == "0.30000000000000004"
  expect shown(number("0.30000000000000004").subtract(number("0.3"))) == "5.551115123125783e-17"
  expect shown(number("-1").divide(number("100000"))) == "-1e-05"
  expect shown(number("1").divide(number("10000"))) == "0.0001"
}

test "a quotient is rounded down, and its remainder has the divisor's sign" {
  (a, b, expected) = each(
    ("-7", "2", "-4 1"),
    ("7", "-2", "-4 -1"),
    ("1", "0.1", "9 0.09999999999999995"),
    ("220", "2.2", "99 2.1999999999999824"),
    ("-7.5", "2", "-4 0.5"),
    ("-0.00000000000000000001", "4", "-1 4"),
  )
  (quotient, remainder) = number(a).divide_with_remainder(number(b)) else panic("b isn't 0")
  expect "{quotient} {remainder}" == expected
}

test "nothing is divided by zero" {
  zero = each(Number.of(0), Number.float(0.0))
  expect number("4").divide(zero) is none
  expect number("4").divide_with_remainder(zero) is none
}

test "an int keeps the digits that a float would lose" {
  (large, near) = (number("9007199254740993"), Number.float(9007199254740992.0))
  expect shown(large.multiply(large)) == "81129638414606699710187514626049"
  expect shown(large.divide(number("3"))) == "3002399751580331"
  expect large.compare(near) == 1 and near.compare(large) == -1
  expect number("2.5").compare(large) == -1 and number("2").compare(Number.float(2.0)) == 0
}

test "a number can't grow for ever" {
  huge = each(number("9".repeat(200)), Number.float(1e200))
  expect huge.multiply(huge) is none
}
