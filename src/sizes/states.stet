// What's known at one point in one size's run.
import /src/script/syntax { VariableId }
import ./values { Value }

internal data State {
  values: Map<VariableId, Value> = Map(),  // A variable that's left out hasn't been assigned.
  is_live: Bool = true,                    // false if the run never gets here
  // what an expression or a function gives, while paths are merged
  result: Value = values.unknown(),
}

internal const dead = State { is_live: false }

// Returns a state that covers both.
internal fn merge(take first: State, take second: State) -> State {
  if not first.is_live { return second }
  if not second.is_live { return first }
  for variable, edit value in first.values {
    if not second.values.has(variable) { value.content = :unknown }
  }

  for variable, value in second.values {
    edit merged = first.values.get_or_insert(variable, values.unknown(value.origin))
    if merged != value { merged = merged.either(value) }
  }

  first.result = first.result.either(second.result)
  first
}
