// What's known at one point in the script.
import /src/arithmetic/multiples { Divisor, Multiple }
import /src/arithmetic/sums { Fact, constant }
import /src/checks { Visit }
import /src/script/syntax { VariableId }
import ./algebra { Algebra, Value }
import ./remainders/makeups

internal data State {
  values: Map<VariableId, Value> = Map(),  // Nothing is known of a variable that's left out.
  // The fields and items that may have been assigned since they were last changed out of sight.
  slots: Set<VariableId> = Set(),
  path: List<Fact> = [],       // what has to hold for the script to get here
  is_live: Bool = true,        // false if it never does
  result: Value = :tuple([]),  // what an expression or a function gives, while paths are merged
}

internal const dead = State { is_live: false }

internal fn State.assume(edit self, fact: Fact, algebra: Algebra) {
  match algebra.known.decide(fact) {
    some(holds) => @is_live = @is_live and holds
    none => @path.push(fact)
  }
}

// A check's visit from here, with this value for its count.
internal fn State.visit(self, value: Value, multiple: Multiple, edit algebra: Algebra) -> Visit {
  fits = Fact { sum: algebra.count(value).sum, multiple }
  Visit { path: @path, is_whole: algebra.is_whole(value), fits }
}

internal fn State.division_visit(
  self,
  dividend: Value,
  of: Divisor,
  edit algebra: Algebra,
) -> Visit {
  visit = @visit(dividend, Multiple { of }, edit algebra)
  Visit { ..visit, identity: makeups.identity(algebra.count(dividend)) }
}

internal fn State.lose(edit self, slots: [VariableId]) {
  for slot in slots {
    _ = @slots.swap_remove(slot)
    _ = @values.swap_remove(slot)
  }
}

// Returns a state that covers both.
internal fn merge(take first: State, take second: State, edit algebra: Algebra) -> State {
  if not first.is_live { return second }
  if not second.is_live { return first }

  var at = 0
  while first.path.get(at) is some(fact) and second.path.get(at) == fact { at += 1 }
  var merged = State { path: first.path[..at], slots: first.slots.union(second.slots) }

  // If the paths parted at a test, that test says which side each value comes from.
  has_test = first.path.get(at) is some(test) and second.path.get(at) == test.opposite()
  is_first = if has_test { first.path[at] } else { algebra.any_fact() }
  if has_test { at += 1 }
  for fact in first.path[at..] { merged.path.push(implies(is_first, fact, edit algebra)) }
  for fact in second.path[at..] {
    merged.path.push(implies(is_first.opposite(), fact, edit algebra))
  }

  for variable, value in first.values {
    other = second.values.get(variable) else continue
    merged.values[variable] = algebra.choose(is_first, value, other)
  }

  merged.result = algebra.choose(is_first, first.result, second.result)
  merged
}

// The last go first, since the early returns of an `if` chain then pair up by their tests.
internal fn merge_all(take states: List<State>, edit algebra: Algebra) -> State {
  var merged = dead
  while states.pop() is some(state) { merged = merge(state, merged, edit algebra) }
  merged
}

fn implies(condition: Fact, fact: Fact, edit algebra: Algebra) -> Fact {
  is_broken = algebra.only_if(fact.opposite(), constant(1))
  Fact { sum: algebra.only_if(condition, is_broken), multiple: multiples.even }
}
