import ./arithmetic/multiples { even, odd }
import ./arithmetic/sums { Sum, always_true }

const definitions: List<Definition> = [:free]

fn visit(given: [Multiple], wanted: Multiple) -> Visit {
  Visit {
    path: given.map(multiple => Fact { sum: Sum.of(0), multiple }),
    is_whole: always_true,
    fits: Fact { sum: Sum.of(0), multiple: wanted },
  }
}

const met = visit([Multiple(4, 0)], even)
const broken = visit([Multiple(8, 3)], even)
const dead = visit([odd, even], even)

test "a check is guaranteed only if every visit that can happen is" {
  expect verdict([met, dead, met], definitions) == :guaranteed
  expect verdict([met, broken], definitions) == :sometimes
  expect verdict([visit([], even)], definitions) == :sometimes
  expect verdict([dead, broken], definitions) == :never_met
}

test "a check that's never reached isn't called guaranteed" {
  expect verdict([], definitions) == :unreached and verdict([dead], definitions) == :unreached
}

expect remainder([broken], definitions, Known {}) == Multiple(8, 3)
