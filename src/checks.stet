// What a script asks of its counts, and whether that always holds.
import ./arithmetic/multiples { Divisor, Multiple }
import ./arithmetic/search { Answer, all_hold }
import ./arithmetic/sums { Fact, Sum, Values }
import ./arithmetic/unknowns { Definition, Known, follows }

pub data Check { line: Int, subject: Text, demand: Demand }

pub type Demand =
  | requirement(Multiple, Text?)  // with its label
  | division(Text, Divisor?)      // its code, and the divisor if that's fixed

// One way of arriving at a check. It's met if the count is whole and its remainder fits.
// A division's `identity` tells apart fixed counts that are the same number.
pub data Visit { path: List<Fact>, is_whole: Fact, fits: Fact, identity: Sum = Sum {} }
  where fits.is_in

pub fn Visit.facts(self) -> List<Fact> { @path + [@is_whole, @fits] }

pub type Verdict =
  | guaranteed
  | unreached
  | maybe_fractional
  | sometimes
  | never_met
  | undecided  // The search gave up.

pub spec fn Visit.is_met_by(self, values: Values) -> Bool {
  @is_whole.holds(values) and @fits.holds(values)
}

pub spec fn Visit.is_reached_by(self, values: Values, definitions: [Definition]) -> Bool {
  follows(values, definitions) and all_hold(@path, values)
}

// What "guaranteed", "never met" and "never reached" promise, whatever the measurements round to.
pub spec fn Verdict.is_true_of(self, visits: [Visit], definitions: [Definition]) -> Bool {
  every visit in visits {
    every values: Values {
      if visit.is_reached_by(values, definitions) {
        self != :unreached
          and (self != :guaranteed or visit.is_met_by(values))
          and (self != :never_met or not visit.is_met_by(values))
      }
    }
  }
}

pub fn Visit.allows(self, fact: Fact, definitions: [Definition]) -> Answer {
  claim if result is :impossible {
    every values: Values {
      if @is_reached_by(values, definitions) { not fact.holds(values) }
    }
  }

  search.solve(definitions, [fact] + @path)
}

pub fn Visit.verdict(self, definitions: [Definition]) -> Verdict {
  claim every values: Values {
    if @is_reached_by(values, definitions) {
      result != :unreached
        and (result != :guaranteed or @is_met_by(values))
        and (result != :never_met or not @is_met_by(values))
    }
  }

  if search.solve(definitions, @path) is :impossible { return :unreached }
  if @allows(@is_whole.opposite(), definitions) is not :impossible { return :maybe_fractional }
  match @allows(@fits.opposite(), definitions) {
    :impossible => :guaranteed
    :undecided => :undecided
    :possible => if @allows(@fits, definitions) is :impossible { :never_met } else { :sometimes }
  }
}

pub fn verdict(visits: [Visit], definitions: [Definition]) -> Verdict {
  claim result.is_true_of(visits, definitions)

  var overall = Verdict.unreached
  for visit in visits { overall = combined(overall, visit.verdict(definitions)) }

  overall
}

table combined(first: Verdict, second: Verdict) -> Verdict {
  :unreached                      | _                               => second
  _                               | :unreached                      => first
  :guaranteed                     | :guaranteed                     => :guaranteed
  :never_met                      | :never_met                      => :never_met
  :maybe_fractional or :undecided | _                               => first
  _                               | :maybe_fractional or :undecided => second
  _                               | _                               => :sometimes
}

// What's known of the count at every visit, to explain a verdict.
pub fn remainder(visits: [Visit], definitions: [Definition], known: Known) -> Multiple {
  proved require known.follows_from(definitions)
  claim covers(result, visits, definitions)

  [first, ..] = visits else return multiples.any_whole
  var shared = known.of_sum(first.fits.sum)
  for at, visit in visits {
    invariant covers(shared, visits[..at], definitions)

    shared = shared.either(known.of_sum(visit.fits.sum))
  }

  // Tests such as `if n % 2` may settle more than the arithmetic alone does.
  for count in [2, 2, 2, 2, 3, 3, 5, 7] {
    if shared.of == 0 or shared.of * count > multiples.largest { break }
    if only_part(shared, count, visits, definitions) is some(only) { shared = only }
  }

  shared
}

// Splits the numbers into `count` classes, and returns the one that the count is in if that's
// known.
fn only_part(
  whole: Multiple,
  count: Divisor,
  visits: [Visit],
  definitions: [Definition],
) -> Multiple? {
  require whole.of > 0
  claim if covers(whole, visits, definitions) and result is some(part) {
    covers(part, visits, definitions)
  }

  var found: Multiple? = none
  for index in 0..count {
    invariant every visit in visits {
      every values: Values {
        if visit.is_reached_by(values, definitions)
            and whole.has(visit.fits.sum.value(values))
            and whole.part_that_has(visit.fits.sum.value(values), count) < index {
          found is some(part) and part.has(visit.fits.sum.value(values))
        }
      }
    }

    part = whole.part(index, count)
    if not may_be(part, visits, definitions) { continue }
    if found is not none { return none }
    found = part
  }

  found
}

fn may_be(multiple: Multiple, visits: [Visit], definitions: [Definition]) -> Bool {
  require multiple.of > 0
  claim every visit in visits {
    every values: Values {
      if visit.is_reached_by(values, definitions) and multiple.has(visit.fits.sum.value(values)) {
        result
      }
    }
  }

  visits.any(visit => {
    visit.allows(Fact { sum: visit.fits.sum, multiple }, definitions) is not :impossible
  })
}

// The count is one of these multiples each time that it's reached.
pub spec fn covers(multiple: Multiple, visits: [Visit], definitions: [Definition]) -> Bool {
  every visit in visits {
    every values: Values {
      if visit.is_reached_by(values, definitions) { multiple.has(visit.fits.sum.value(values)) }
    }
  }
}
