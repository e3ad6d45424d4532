// Decides whether some facts can hold together, by trying each remainder of the unknowns that
// matter. It splits by one prime at a time, so that a wrong guess is dropped early.
import ./multiples { Divisor, largest }
import ./sums { Fact, Unknown, Values }
import ./unknowns { Definition, Known, follows }

// The search can take exponential time, so it gives up after working out this many remainders.
pub const max_work = 2_000_000

pub type Answer = impossible | possible | undecided

data Question { definitions: [Definition], facts: [Fact], unknowns: List<Unknown> }

data Split { unknown: Unknown, count: Divisor }

pub spec fn all_hold(facts: [Fact], values: Values) -> Bool {
  every fact in facts { fact.holds(values) }
}

spec fn Question.is_solved_by(self, values: Values) -> Bool {
  follows(values, @definitions) and all_hold(@facts, values)
}

pub fn solve(definitions: [Definition], facts: [Fact], work_limit: Int = max_work) -> Answer {
  var work_left = work_limit
  solve_within(definitions, facts, edit work_left)
}

pub fn solve_within(definitions: [Definition], facts: [Fact], edit work_left: Int) -> Answer {
  // No whole numbers, however large, meet facts that are called impossible.
  claim if result is :impossible {
    every values: Values {
      if follows(values, definitions) { not all_hold(facts, values) }
    }
  }

  // Facts that share no unknown are solved apart, so that their remainders don't multiply.
  groups = group_numbers(facts, definitions)
  var answer = Answer.possible
  for group in Set.of(groups) {
    var members = List<Fact>()
    for at, fact in facts {
      invariant every member in members { facts.has(member) }

      if groups[at] == group { members.push(copy fact) }
    }

    question = Question {
      definitions,
      facts: members,
      unknowns: unknowns.behind(members, definitions),
    }

    match question.explore(Known {}, edit work_left) {
      :impossible => return :impossible
      :undecided => answer = :undecided
      :possible => {}
    }
  }

  answer
}

// Gives each fact a number, which is the same for facts that a chain of shared unknowns links.
pub fn group_numbers(facts: [Fact], definitions: [Definition]) -> List<Int> {
  var groups = List.filled_by(facts.size, at => at), first_user = Map<Unknown, Int>()
  for at in 0..facts.size {
    for unknown in unknowns.behind(facts[at..at + 1], definitions) {
      (kept, merged) = (groups[first_user.get_or_insert(unknown, at)], groups[at])
      if kept == merged { continue }
      for edit group in groups {
        if group == merged { group = kept }
      }
    }
  }

  groups
}

fn Question.explore(self, guesses: Known, edit work_left: Int) -> Answer {
  claim if result is :impossible {
    every values: Values {
      if guesses.is_true_of(values) { not @is_solved_by(values) }
    }
  }

  if work_left <= 0 { return :undecided }
  work_left -= @unknowns.size + @facts.size

  known = @consequences(guesses)
  if @facts.any(fact => known.decide(fact) == false) { return :impossible }

  // Small divisors go first, since most contradictions are between odd and even.
  open = @facts.filter(fact => known.decide(fact) is none)
  fact = open.min_by(fact => next_modulus(fact, known)) else return :possible
  split = @split_for(fact, known) else return :undecided
  multiple = known.of(split.unknown)
  for index in 0..split.count {
    invariant every values: Values {
      if known.is_true_of(values) and @is_solved_by(values) {
        multiple.part_that_has(values.of(split.unknown), split.count) >= index
      }
    }

    var narrower = copy known
    narrower.multiples[split.unknown] = multiple.part(index, split.count)
    answer = @explore(narrower, edit work_left)
    if answer is not :impossible { return answer }
  }

  :impossible
}

fn Question.consequences(self, guesses: Known) -> Known {
  claim every values: Values {
    if guesses.is_true_of(values) and follows(values, @definitions) { result.is_true_of(values) }
  }

  var known = guesses
  for unknown in @unknowns {
    definition = @definitions[unknown]
    if definition is not :free { known.multiples[unknown] = known.derive(definition) }
  }

  known
}

// Follows an undecided fact back to a free unknown whose remainder would help to decide it. Returns
// none if that needs a modulus that's too large to follow.
fn Question.split_for(self, fact: Fact, known: Known) -> Split? {
  var sum = fact.sum, modulus = next_modulus(fact, known)
  while modulus <= largest {
    term = try sum.terms.first_where(term => term.factor * known.of(term.unknown).of % modulus != 0)
    modulus /= modulus.gcd(term.factor)
    match @definitions[term.unknown] {
      :free => {
        so_far = known.of(term.unknown).of
        count = smallest_factor(modulus / modulus.gcd(so_far))
        return if so_far * count <= largest { Split { unknown: term.unknown, count } } else { none }
      }
      :quotient(dividend, divisor) => {
        sum = dividend
        modulus *= divisor
      }
      :product(left, right) => sum = if known.of_sum(left).of % modulus != 0 { left } else { right }
      :only_if(test, _) if known.decide(test) is none => {
        sum = test.sum
        modulus = next_modulus(test, known)
      }
      :only_if(_, chosen) => sum = chosen
    }
  }

  none
}

// The next power of a prime by which an undecided fact needs its sum's remainder.
fn next_modulus(fact: Fact, known: Known) -> Int {
  settled = fact.multiple.of.gcd(known.of_sum(fact.sum).of)
  prime = smallest_factor(fact.multiple.of / settled)
  var power = prime
  while settled % power == 0 { power *= prime }
  power
}

fn smallest_factor(n: Int) -> Int {
  require n >= 2

  for factor in 2..=n.isqrt() {
    if n % factor == 0 { return factor }
  }

  n
}
