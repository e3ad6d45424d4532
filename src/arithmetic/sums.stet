// A stitch count as a sum of unknown whole numbers, such as 8a - 2b + 3. Counts that come from the
// same rounding share its unknown, which is how their remainders stay related.
import ./multiples { Divisor, Multiple, Small }

// A position in the list of a script's unknowns.
pub type Unknown = Size

pub data Term { unknown: Unknown, factor: Small }

// The terms are kept in order and without zeros, so that equal sums are `==`.
pub data Sum { constant: Small = 0, terms: List<Term> = [] }

// A value for each unknown, as in one run of the script.
pub spec data Values { numbers: List<Int> }

pub spec fn Values.of(self, unknown: Int) -> Int { @numbers.get(unknown) else 0 }

pub spec fn total(terms: [Term], values: Values) -> Int {
  terms.sum(term => term.factor * values.of(term.unknown))
}

pub spec fn Sum.value(self, values: Values) -> Int { @constant + total(@terms, values) }

pub fn constant(n: Small) -> Sum { Sum { constant: n } }

pub fn Sum.of(unknown: Unknown) -> Sum { Sum { terms: [Term { unknown, factor: 1 }] } }

pub fn Sum.as_constant(self) -> Small? {
  if @terms.is_empty() { @constant } else { none }
}

pub fn Sum.unknowns(self) -> List<Unknown> { @terms.map(term => term.unknown) }

// Returns self + factor * other, or none if a number in that is too large to follow.
pub fn Sum.add_scaled(self, factor: Small, other: Sum) -> Sum? {
  claim if result is some(sum) {
    every values: Values {
      sum.value(values) == @value(values) + factor * other.value(values)
    }
  }

  var terms = @terms
  for at, term in other.terms {
    invariant every values: Values {
      total(terms, values) == total(@terms, values) + factor * total(other.terms[..at], values)
    }

    terms = try with_term(terms, term.unknown, try Small.of(factor * term.factor))
  }

  Sum { constant: try Small.of(@constant + factor * other.constant), terms }
}

fn with_term(take terms: List<Term>, unknown: Unknown, factor: Small) -> List<Term>? {
  claim if result is some(after) {
    every values: Values {
      total(after, values) == total(old terms, values) + factor * values.of(unknown)
    }
  }

  at = terms.find_where(term => term.unknown >= unknown) else terms.size
  var combined: Int = factor
  if at < terms.size and terms[at].unknown == unknown { combined += terms.remove(at).factor }
  if combined != 0 {
    terms.insert(at, Term { unknown, factor: try Small.of(combined) })
  }

  terms
}

// Returns self // divisor, if that's a sum of the same unknowns.
pub fn Sum.floor_div(self, divisor: Divisor) -> Sum? {
  claim if result is some(sum) {
    every values: Values {
      sum.value(values) == multiples.floored(@value(values), divisor)
    }
  }

  var terms = List<Term>()
  for at, term in @terms {
    invariant every values: Values {
      divisor * total(terms, values) == total(@terms[..at], values)
    }

    if term.factor % divisor != 0 { return none }
    terms.push(Term { ..term, factor: term.factor / divisor })
  }

  Sum { constant: @constant.floor_div(divisor), terms }
}

// Says that a sum is one of these multiples, or that it isn't.
pub data Fact { sum: Sum, multiple: Multiple, is_in: Bool = true } where multiple.of > 0

pub const always_true = Fact { sum: Sum {}, multiple: multiples.any_whole }

pub spec fn Fact.holds(self, values: Values) -> Bool { @multiple.has(@sum.value(values)) == @is_in }

pub fn Fact.opposite(self) -> Fact {
  claim every values: Values { result.holds(values) != @holds(values) }

  Fact { ..self, is_in: not @is_in }
}
