fn value(text: Str, origin: Origin = :written) -> Value {
  Value { content: if numbers.parse(text) is some(n) { :number(n) } else { :unknown }, origin }
}

fn applied(operation: Operation, operands: [Str], hint: Hint = :plain) -> Text {
  result = apply(operation, hint, operands.map(text => value(text))) else return "error"
  if result.number() is some(n) { "{n}" } else { "?" }
}

test "a tie is rounded to the even side" {
  (amount, expected) = each(("214.5", "214"), ("215.5", "216"), ("-0.5", "0"), ("-1.5", "-2"))
  expect applied(:round, [amount]) == expected
  expect applied(:round, [amount, each("0", "None")]) == expected
}

test "each rounding goes its own way" {
  expect [Operation.floor, :ceil, :truncate].map(way => applied(way, ["-2.5"]))
    == ["-3", "-2", "-2"]
}

expect applied(:least, ["3", "1.5", "4"]) == "1.5"
expect applied(:greatest, ["3", "1.5", "4"]) == "4"
expect applied(:multiply, ["?", "0"]) == "?"

test "what Python refuses is an error" {
  expect applied(each(Operation.divide, :floor_divide), [each("4", "?"), "0"]) == "error"
  expect applied(:remainder, ["4", "0"]) == "error" and applied(:remainder, ["?", "0"]) == "?"
  expect applied(:floor_divide, ["4.5", "2"], :shift) == "error"
}

test "a search of a tuple is settled by a match, or by knowing every item" {
  items = tuple([value("1"), value("?")])
  expect compare(:member, value("1"), items) == true
  expect compare(:member, value("2"), items) is none
  expect compare(:member, value("2"), tuple([value("1")])) == false
}

test "two values have only as much in common as is true of both" {
  expect value("2").either(value("2")) == value("2")
  expect value("2").either(value("4")).content == :truth(true)
  expect value("2").either(value(each("0", "?"))).content == :unknown
}

test "the chart's part in a value is never forgotten" (a: Origin, b: Origin) {
  is_from_chart = a.is_from_chart() or b.is_from_chart()
  expect a.either(b) == b.either(a) and a.either(b).is_from_chart() == is_from_chart
  operation = each(Operation.add, :floor_divide, :less, :least, :other, :unseen)
  result = apply(operation, :plain, [value("4", a), value("2", b)]) else panic("it's no error")
  expect (result.origin is :charted) == is_from_chart
}
