import ./multiples { Multiple, even, odd }
import ./sums { Sum, Term }

const a = Sum.of(0)
const b = Sum.of(1)

fn plus(left: Sum, right: Sum) -> Sum { left.add_scaled(1, right) else panic("it's small") }
fn fact(sum: Sum, multiple: Multiple) -> Fact { Fact { sum, multiple } }

test "half of a multiple of 4 can't be odd" {
  definitions: List<Definition> = [:free, :quotient(a, 2)]
  expect solve(definitions, [fact(a, Multiple(4, 0)), fact(b, odd)]) is :impossible
  expect solve(definitions, [fact(a, even), fact(b, Multiple(8, 3))]) is :possible
}

test "adding one to a count if it's odd makes it even" {
  definitions: List<Definition> = [:free, :only_if(fact(a, odd), sums.constant(1))]
  expect solve(definitions, [fact(plus(a, b), odd)]) is :impossible
}

test "a search that runs out of work says so" {
  expect solve([:free], [fact(a, Multiple(101, 100))], work_limit: 50) is :undecided
}

test "unrelated facts don't slow each other down" {
  pairs = List.filled_by(40, at => fact(plus(Sum.of(2 * at + 1), Sum.of(2 * at + 2)), even))
  facts = pairs + [fact(a, Multiple(3, 0)), fact(a, Multiple(3, 1))]
  expect solve(List.filled(81, Definition.free), facts) is :impossible
}

type Factor = Int where -2 <= it <= 2
type SmallDivisor = Int where 1 <= it <= 4
data Rule { factors: [Factor; 5], of: SmallDivisor, plus: Factor, is_in: Bool }

fn Rule.holds(self, x: Int, y: Int) -> Bool {
  numbers = [x, y, (x + y).floor_div(3), x * y, if x % 2 == 1 { y } else { 0 }]
  total = [0, 1, 2, 3, 4].sum(at => @factors[at] * numbers[at])
  ((total - @plus) % @of == 0) == @is_in
}

test "it agrees with trying every number" (rules: List<Rule>) {
  definitions: List<Definition> = [
    :free,
    :free,
    :quotient(plus(a, b), 3),
    :product(a, b),
    :only_if(fact(a, odd), b),
  ]

  facts = rules.map(rule => Fact {
    sum: Sum { terms: List.filled_by(5, at => Term { unknown: at, factor: rule.factors[at] }) },
    multiple: Multiple(rule.of, rule.plus),
    is_in: rule.is_in,
  })

  // Every rule repeats after 3 * 12.
  numbers = List.filled_by(36, n => n)
  is_possible = numbers.any(x => numbers.any(y => rules.all(rule => rule.holds(x, y))))
  answer = solve(definitions, facts)
  expect if is_possible { answer is :possible } else { answer is :impossible }
}
