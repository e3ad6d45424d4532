// What's known at one point in one size's run.
import /src/script/syntax { VariableId }
import ./values { Value }

internal data State {
  values: Map<VariableId, Value> = Map(),  // A variable that's left out hasn't been assigned.
  slots: Map<VariableId, Value> = Map(),   // A field or an item that's left out may be anything.
  is_live: Bool = true,                    // false if the run never gets here
  // what an expression or a function gives, while paths are merged
  result: Value = values.unknown(),
}

internal const dead = State { is_live: false }

// Makes this state cover another too.
internal fn State.take_in(edit self, take other: State) {
  if not other.is_live { return }
  if not @is_live {
    self = other
    return
  }

  for variable, edit value in @values {
    if not other.values.has(variable) { value.content = :unknown }
  }

  for variable, value in other.values {
    edit merged = @values.get_or_insert(variable, values.unknown(value.origin))
    if merged != value { merged = merged.either(value) }
  }

  @slots.retain((slot, _) => other.slots.has(slot))
  for slot, value in other.slots {
    if edit @slots.get(slot) is some(merged) { merged = merged.either(value) }
  }

  @result = @result.either(other.result)
}

// A loop's body is taken as reached, so a variable that only some rounds have keeps its value.
internal fn State.take_in_round(edit self, take other: State) {
  if @is_live and other.is_live {
    for variable, value in other.values { _ = @values.get_or_insert(variable, value) }
    for variable, value in @values { _ = other.values.get_or_insert(variable, value) }
  }

  @take_in(other)
}
