import /src/arithmetic/search

type Number = Int where -40 <= it <= 40
type SmallDivisor = Int where 1 <= it <= 9

// Makes a count whose value is hidden from the algebra, and a fact that gives it away.
fn Algebra.hidden(edit self, n: Number) -> (Value, Fact) {
  value = @any_value(:whole)
  (value, Fact { sum: @count(value).sum, multiple: Multiple(2520 * 32, n) })
}

fn Algebra.allows(self, facts: [Fact]) -> Bool { search.solve(@definitions, facts) is :possible }

// The remainders by 16 that a value can have.
fn Algebra.outcomes(edit self, value: Value, given: Fact) -> List<Int> {
  sum = @count(value).sum
  List.filled_by(16, n => n).filter(n => @allows([given, Fact { sum, multiple: Multiple(16, n) }]))
}

test "divisions and comparisons give Python's answers" (n: Number, d: SmallDivisor) {
  var algebra = Algebra()
  (count, given) = algebra.hidden(n)
  divisor = algebra.number(d)
  ratio = algebra.divide(count, divisor)
  left_over = algebra.remainder(count, divisor)
  cases: List<(Value, Int)> = [
    (algebra.floor_divide(count, divisor), n.floor_div(d)),
    (left_over, n.floor_mod(d)),
    (algebra.multiply(count, count), n * n),
    (algebra.round(ratio, :up), -(-n).floor_div(d)),
    (algebra.round(algebra.add(ratio, -1, divisor), :down), n.floor_div(d) - d),
    (:truth(algebra.is_true(left_over)), if n % d != 0 { 1 } else { 0 }),
    (
      :truth(algebra.is_less(left_over, algebra.number(d / 2))),
      if n.floor_mod(d) < d / 2 { 1 } else { 0 },
    ),
  ]

  for (value, expected) in cases {
    expect algebra.outcomes(value, given) == [expected.floor_mod(16)]
  }

  expect algebra.outcomes(algebra.round(ratio, :toward_zero), given).has((n / d).floor_mod(16))
}

test "a measurement isn't whole until it's rounded" {
  var algebra = Algebra()
  scaled = algebra.multiply(algebra.any_value(), algebra.number(4))
  expect algebra.count(scaled).kind == :unsure
  expect algebra.count(algebra.remainder(scaled, algebra.number(4))).kind == :unsure
  expect algebra.count(algebra.round(scaled, :nearest)).kind == :whole
}

test "a choice keeps what both sides share" {
  var algebra = Algebra()
  chosen = algebra.choose(algebra.any_fact(), algebra.number(3), algebra.number(11))
  sum = algebra.count(chosen).sum
  expect algebra.known.of_sum(sum) == Multiple(8, 3)
}
