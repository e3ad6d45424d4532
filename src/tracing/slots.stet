// A field or an item is followed like a variable, from when it's assigned until something may have
// changed it. Any two names may be for one object, so a write reaches each slot with the same key.
part of tracer

fn Tracer.slot(self, variable: VariableId) -> read Slot {
  @script.variables[variable].slot else panic("a state's slots are fields and items")
}

// Such a slot may be anything, each time that it's read.
fn Tracer.is_lost(self, variable: VariableId) -> Bool {
  @script.variables[variable].slot is not none and not @state.slots.has(variable)
}

fn Tracer.overwrite(edit self, key: Key) {
  @lose(@state.slots.keys().filter(held => key.may_change(@slot(held).key)))
}

// Loses the slots of a name that no longer means the same object.
fn Tracer.disown(edit self, owner: VariableId) {
  @lose(@state.slots.keys().filter(held => @slot(held).owner == owner))
}

// Allows for what else an assignment may change. Writing the count that's there changes nothing.
fn Tracer.note_write(edit self, variable: VariableId, value: Value) {
  written = @script.variables[variable].slot else return @disown(variable)
  @lose(@state.slots.keys().filter(held => {
    written.may_change(@slot(held)) and @state.values.get(held)?.plain() != value.plain()
  }))

  @state.slots.add(variable)
  @changed.push(variable)
}

fn Tracer.lose(edit self, slots: [VariableId]) {
  @state.lose(slots)
  @changed.extend(slots)
}

// A `return`, a `break` or a `continue` still runs a `finally`, or the end of a `with`.
fn Tracer.run_cleaned_up(edit self, block: [Statement]) {
  (breaks, continues, returns) = (@jumps.breaks.size, @jumps.continues.size, @jumps.returns.size)
  @run(block)
  lose_all(edit @jumps.breaks[breaks..], edit @changed)
  lose_all(edit @jumps.continues[continues..], edit @changed)
  lose_all(edit @jumps.returns[returns..], edit @changed)
}

fn lose_all(edit jumps: [State], edit changed: List<VariableId>) {
  for edit jump in jumps {
    slots = jump.slots.keys()
    jump.lose(slots)
    changed.extend(slots)
  }
}

// Python never runs a comment, so a call in one leaves each slot as it was.
fn Tracer.evaluate_comment(edit self, count: Expression) -> Value {
  (first, slots) = (@changed.size, @state.slots)
  values = @state.values.filter((variable, _) => slots.has(variable))
  value = @evaluate(count)
  for slot in @changed.split_off(first) {
    _ = @state.values.swap_remove(slot)
    if values.get(slot) is some(earlier) { @state.values[slot] = earlier }
  }

  @state.slots = slots
  value
}
