// A field or an item keeps its number for just as long as the verdicts follow its count.
part of runner

fn Runner.slot(self, variable: VariableId) -> read Slot {
  @script.variables[variable].slot else panic("a state's slots are fields and items")
}

fn Runner.lose(edit self, is_lost: fn(Slot, Value) -> Bool) {
  if @state.slots.is_empty() { return }
  @budget.spend(@state.slots.size / 4)
  lost =
    @state.slots.filter_map((held, value) => if is_lost(@slot(held), value) { held } else { none })
  for held in lost { _ = @state.slots.swap_remove(held) }
  @changed.extend(lost)
}

fn Runner.overwrite(edit self, key: Key) { @lose((held, _) => key.may_change(held.key)) }

// Writing the number that's there changes nothing.
fn Runner.store(edit self, variable: VariableId, take value: Value) {
  written = @script.variables[variable].slot else {
    @lose((held, _) => held.owner == variable)
    @state.values[variable] = value
    return
  }

  @lose((held, had) => written.may_change(held) and (had.number() is none or had != value))
  @state.slots[variable] = value
  @changed.add(variable)
}

// Runs `yes`, and also `no` from wherever an exception may have cut that short. The reader has made
// `no` forget the variables.
fn Runner.attempt(edit self, branch: Branch) {
  var other = @fork()
  outer = replace(edit @changed, Set())
  @run(branch.yes)
  other.slots.retain((held, _) => not @changed.has(held))
  @changed.add_all(outer)
  @choices += 1
  @run_otherwise(branch.no, other)
}

// A `return`, a `break` or a `continue` still runs a `finally`, or the end of a `with`.
fn Runner.run_cleaned_up(edit self, block: [Statement]) {
  outer = replace(edit @jumps, Jumps {})
  @run(block)
  inner = replace(edit @jumps, outer)
  @jumps.broken.take_in(@cleaned_up(inner.broken))
  @jumps.continued.take_in(@cleaned_up(inner.continued))
  @jumps.returned.take_in(@cleaned_up(inner.returned))
}

fn Runner.cleaned_up(edit self, take jump: State) -> State {
  @changed.extend(jump.slots.keys())
  jump.slots.clear()
  jump
}
