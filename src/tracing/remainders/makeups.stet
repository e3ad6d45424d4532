// Follows how each count was worked out, since a remainder is kept by that and not by its number.
// Verdicts ignore this.
import /src/arithmetic/multiples { Divisor, Small }
import /src/arithmetic/sums { Sum }
import /src/script/syntax { VariableId }
import ../algebra { Algebra, Count }

// A sum doesn't show all that went into it, as when `(2a + 1) // 2` comes to plain `a`. A makeup
// says how many times a count has each such part, by its position in the Parts.
pub type Makeup { times: Sum = Sum {} }

pub const empty = Makeup {}

// Returns self + factor * other. One that's too large to follow is left empty, and keeps nothing.
pub fn Makeup.add_scaled(self, factor: Small, other: Makeup) -> Makeup {
  Makeup { times: @times.add_scaled(factor, other.times) else Sum {} }
}

// That of a count which may be either of two.
pub fn Makeup.either(self, other: Makeup) -> Makeup {
  if self == other { self } else { empty }
}

// Tells apart counts that only happen to be the same number, such as two constants that are both 7.
pub fn identity(count: Count) -> Sum {
  if count.sum.as_constant() is none { Sum {} } else { count.makeup.times }
}

type Part =
  | fixed_number(VariableId)
  | piece(Count, Divisor)  // a quotient that needs no unknown of its own

pub type Parts { positions: Map<Part, Size> = Map() }

pub fn Parts.new() -> Parts { Parts {} }

fn Parts.once(edit self, part: Part) -> Makeup {
  next = @positions.size
  Makeup { times: Sum.of(@positions.get_or_insert(part, next)) }
}

pub fn Parts.of_fixed_number(edit self, variable: VariableId) -> Makeup {
  @once(:fixed_number(variable))
}

pub fn Parts.of_piece(edit self, count: Count, divisor: Divisor) -> Makeup {
  if count.kind is :written or count.sum.floor_div(divisor) is none { return empty }
  if count.sum.constant % divisor == 0 and count.makeup.times.floor_div(divisor) is some(share) {
    return Makeup { times: share }
  }

  whole = Count { kind: :whole, sum: count.sum, makeup: Makeup { times: identity(count) } }
  @once(:piece(whole, divisor))
}

// One side says how many times the other is taken. Of two numbers, a piece is what's taken.
pub fn Parts.of_product(self, a: Count, b: Count) -> Makeup {
  has_piece = a.makeup.times.terms.any(term => @positions.key_at(term.unknown) is :piece(_, _))
  match (a.as_constant(), b.as_constant()) {
    (none, some(times)) => empty.add_scaled(times, a.makeup)
    (_, some(times)) if has_piece or b.makeup == empty => empty.add_scaled(times, a.makeup)
    (some(times), _) => empty.add_scaled(times, b.makeup)
    (none, none) => empty
  }
}

// Says that a count is `whole - pieces * (whole // of)`.
pub data Split { whole: Count, of: Divisor, pieces: Int }

// Finds each way in which a count was worked out as another, less some equal pieces of it.
pub fn splits(count: Count, algebra: Algebra) -> List<Split> {
  var found = List<Split>()
  for term in count.sum.terms {
    :quotient(sum, of) = algebra.definitions[term.unknown] else continue
    if sum.add_scaled(term.factor, Sum.of(term.unknown)) == count.sum {
      found.push(Split { whole: Count { kind: :whole, sum }, of, pieces: -term.factor })
    }
  }

  for term in count.makeup.times.terms {
    :piece(whole, of) = algebra.parts.positions.key_at(term.unknown) else continue
    if whole.sum.constant % of == 0 { continue }  // It leaves nothing to keep.
    piece = whole.sum.floor_div(of) else panic("it needed no unknown of its own")
    sum = count.sum.add_scaled(-term.factor, piece) else continue
    makeup = count.makeup.add_scaled(-term.factor, Makeup { times: Sum.of(term.unknown) })
    if sum == whole.sum and identity(Count { kind: :whole, sum, makeup }) == identity(whole) {
      found.push(Split { whole, of, pieces: -term.factor })
    }
  }

  found
}
