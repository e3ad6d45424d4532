// Where each unknown comes from, and what that says about its remainder.
import ./multiples { Divisor, Multiple, Whole, any_whole, exactly, floored }
import ./sums { Fact, Sum, Unknown, Values }

pub type Definition =
  | free                    // any whole number, such as a rounded measurement
  | quotient(Sum, Divisor)  // rounded down
  | product(Sum, Sum)
  | only_if(Fact, Sum)  // the sum if the fact holds, and otherwise 0

pub spec fn Definition.allows(self, n: Int, values: Values) -> Bool {
  match self {
    :free => true
    :quotient(sum, divisor) => n == floored(sum.value(values), divisor)
    :product(left, right) => n == left.value(values) * right.value(values)
    :only_if(fact, sum) => n == if fact.holds(values) { sum.value(values) } else { 0 }
  }
}

pub spec fn follows(values: Values, definitions: [Definition]) -> Bool {
  every unknown, definition in definitions { definition.allows(values.of(unknown), values) }
}

pub fn Definition.inputs(self) -> List<Unknown> {
  match self {
    :free => []
    :quotient(sum, _) => sum.unknowns()
    :product(left, right) => left.unknowns() + right.unknowns()
    :only_if(fact, sum) => fact.sum.unknowns() + sum.unknowns()
  }
}

// Returns the unknowns that the facts depend on. Each comes after those that it's defined from.
pub fn behind(facts: [Fact], definitions: [Definition]) -> List<Unknown> {
  var found = Set<Unknown>()
  var pending = facts.flat_map(fact => fact.sum.unknowns())
  while pending.pop() is some(unknown) {
    if found.has(unknown) { continue }
    found.add(unknown)
    pending.append(definitions[unknown].inputs())
  }

  found.keys().sorted()
}

// What's known of each unknown's remainder. Nothing is known of one that's left out.
pub data Known { multiples: Map<Unknown, Multiple> = Map() }

pub spec fn Known.is_true_of(self, values: Values) -> Bool {
  every unknown, multiple in @multiples { multiple.has(values.of(unknown)) }
}

pub spec fn Known.follows_from(self, definitions: [Definition]) -> Bool {
  every values: Values {
    if follows(values, definitions) { @is_true_of(values) }
  }
}

pub fn Known.of(self, unknown: Unknown) -> Multiple {
  claim every values: Values {
    if @is_true_of(values) { result.has(values.of(unknown)) }
  }

  @multiples.get(unknown) else any_whole
}

pub fn Known.of_sum(self, sum: Sum) -> Multiple {
  claim every values: Values {
    if @is_true_of(values) { result.has(sum.value(values)) }
  }

  var multiple = exactly(sum.constant)
  for at, term in sum.terms {
    invariant every values: Values {
      if @is_true_of(values) {
        multiple.has(sum.constant + sums.total(sum.terms[..at], values))
      }
    }

    multiple = multiple.add_scaled(term.factor, @of(term.unknown))
  }

  multiple
}

// Returns whether the fact holds, or none if too little is known to say.
pub fn Known.decide(self, fact: Fact) -> Bool? {
  claim if result is some(answer) {
    every values: Values {
      if @is_true_of(values) { fact.holds(values) == answer }
    }
  }

  multiple = @of_sum(fact.sum)
  if fact.multiple.includes(multiple) { return fact.is_in }
  if fact.multiple.excludes(multiple) { return not fact.is_in }
  none
}

pub fn Known.derive(self, definition: Definition) -> Multiple {
  claim every values: Values, x: Whole {
    if @is_true_of(values) and definition.allows(x.n, values) { result.has(x.n) }
  }

  match definition {
    :free => any_whole
    :quotient(sum, divisor) => @of_sum(sum).floor_div(divisor)
    :product(left, right) => @of_sum(left).times(@of_sum(right))
    :only_if(fact, sum) => match @decide(fact) {
      some(true) => @of_sum(sum)
      some(false) => exactly(0)
      none => @of_sum(sum).either(exactly(0))
    }
  }
}
