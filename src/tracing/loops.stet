// A short loop over fixed numbers is stepped through. Any other is summed up by how far each count
// can drift from its first value, which covers any number of rounds.
part of tracer

// Nested loops share this. A longer loop is still checked, by its summary.
const max_stepped_rounds = 400

data Range { first: Count, step: Small, rounds: Sum }

fn Range.is_index(self) -> Bool { @step == 1 and @first.sum.as_constant() is some(0 | 1) }

// Before each round, a count differs from its first value by a multiple of `stride`. If every round
// changes it by the same amount, that's `per_round`.
data Drift { start: Count, stride: Modulus = 0, per_round: Small? = none }

fn Tracer.repeat(edit self, repeated: Loop) {
  outer = (replace(edit @jumps.breaks, []), replace(edit @jumps.continues, []))
  match repeated.header {
    :as_long_as(_) => @summarize(repeated, none)
    :over(pattern, source) => {
      // `few_items` may evaluate it again, which mustn't change a slot twice.
      first = @changed.size
      range = @range(source)
      if @changed.size == first and @few_items(pattern, source, range) is some(items) {
        @step_through(repeated, pattern, source.span, items)
      } else {
        @summarize(repeated, range)
      }
    }
  }

  breaks = replace(edit @jumps.breaks, outer.0)
  @jumps.continues = outer.1
  @run(repeated.otherwise)
  @rejoin(breaks)
}

// Evaluates what a `for` goes through, and describes it if it's a range with a fixed step.
fn Tracer.range(edit self, source: Expression) -> Range? {
  :apply(:range, arguments) = source.form else {
    _ = @evaluate(source)
    return none
  }

  counts = arguments.map(argument => {
    value = @evaluate(argument)
    @algebra.count(value)
  })

  // `range` refuses fractions, so even an unsure count equals its sum here.
  first = if counts.size > 1 { counts[0] } else { Count { kind: :written, sum: constant(0) } }
  end = counts[min(counts.size - 1, 1)].sum
  step = if counts.size > 2 { try counts[2].sum.as_constant() } else { 1 }
  size = try Divisor.of(step.abs())
  (low, high) = if step > 0 { (first.sum, end) } else { (end, first.sum) }
  distance = @algebra.add_scaled(high, -1, low)
  steps = @algebra.quotient(@algebra.add_scaled(distance, 1, constant(size - 1)), size)

  // A range that ends before it starts is empty.
  rounds = match steps.as_constant() {
    some(n) => constant(max(n, 0))
    none => @algebra.only_if(@algebra.any_fact(), steps)
  }

  Range { first, step, rounds }
}

// Returns the items if they're few, and the same in every size. A list of numbers is usually a
// table of sizes, so only a comment can make one fixed.
fn Tracer.few_items(
  edit self,
  pattern: Pattern,
  source: Expression,
  range: Range?,
) -> List<Value>? {
  :single(target) = pattern else return none
  mark = @naming.mark_on(target.line)
  limit = max_stepped_rounds / @stepped_rounds
  if source.form is :apply(:tuple, items) and mark == :fixed and items.size <= limit {
    return items.map(item => @evaluate(item))
  }

  known = try range
  rounds = try known.rounds.as_constant()
  if not @is_fixed(pattern) or rounds > limit { return none }
  List.filled_by(rounds, round => @item(known, constant(round)))
}

fn Tracer.is_fixed(self, pattern: Pattern) -> Bool {
  pattern is :single(target) and @naming.of(target) == :fixed
}

fn Tracer.item(edit self, range: Range, round: Sum) -> Value {
  :count(Count { ..range.first, sum: @algebra.add_scaled(range.first.sum, range.step, round) })
}

fn Tracer.step_through(edit self, repeated: Loop, pattern: Pattern, source: Span, items: [Value]) {
  outer = @stepped_rounds
  @stepped_rounds *= items.size
  for index, item in items {
    @unpack(pattern, item)
    @rounds.push(Round { source, index })
    @run(repeated.body)
    _ = @rounds.pop()
    @rejoin(replace(edit @jumps.continues, []))
  }

  @stepped_rounds = outer
}

fn Tracer.summarize(edit self, repeated: Loop, range: Range?) {
  var entry = copy @state, drifts = Map<VariableId, Drift>()
  for variable in repeated.changed {
    value = entry.values.swap_remove(variable) else continue
    drifts[variable] = Drift { start: @algebra.count(value) }
  }

  // Trial rounds widen the drifts until a round stays within them.
  (start, return_count) = (@progress(), @jumps.returns.size)
  loop {
    @start_round(entry, drifts, none)
    (before, first) = (copy @state, @changed.size)
    @run_round(repeated, range, @algebra.any_sum())
    @rewind(start)
    @jumps.returns.truncate(return_count)
    @jumps.breaks.clear()
    if not @state.is_live { break }
    has_new_slots = @let_slots_drift(edit entry, edit drifts, first)
    if not @widen(edit drifts, before) and not has_new_slots { break }
  }

  round = @algebra.any_sum()
  @start_round(entry, drifts, round)
  @run_round(repeated, range, round)
  @ledger.confine_leftovers(start.ledger)

  rounds = if range is some(known) { known.rounds } else { @algebra.any_sum() }
  @start_round(entry, drifts, rounds)
  if repeated.header is :as_long_as(test) { _ = @fork(@test(test).opposite()) }
}

// Only a round shows which other slots a loop changes, since a call or another name may reach them.
// Returns false if all that have changed since `first` were allowed for already.
fn Tracer.let_slots_drift(
  edit self,
  edit entry: State,
  edit drifts: Map<VariableId, Drift>,
  first: Size,
) -> Bool {
  entry.slots.add_all(@state.slots)
  var has_new = false
  for slot in copy @changed[first..] {
    value = entry.values.swap_remove(slot) else continue
    has_new = true
    if @state.slots.has(slot) { drifts[slot] = Drift { start: @algebra.count(value) } }
  }

  has_new
}

// If the number of rounds so far is given, counts that change steadily are worked out from it.
fn Tracer.start_round(edit self, entry: State, drifts: Map<VariableId, Drift>, rounds: Sum?) {
  @state = entry
  for variable, drift in drifts {
    moved = if drift.per_round is some(change) and rounds is some(so_far) {
      @algebra.product(constant(change), so_far)
    } else {
      @algebra.product(constant(drift.stride), @algebra.any_sum())
    }

    sum = @algebra.add_scaled(drift.start.sum, 1, moved)
    @state.values[variable] = :count(Count { ..drift.start, sum })
  }
}

fn Tracer.run_round(edit self, repeated: Loop, range: Range?, round: Sum) {
  match repeated.header {
    :as_long_as(test) => _ = @fork(@test(test))
    :over(pattern, _) => {
      // An index may stand for a size, so unless it's fixed it can be any whole number.
      item = match range {
        some(known) if @is_fixed(pattern) => @item(known, round)
        some(known) if known.is_index() => @algebra.any_value(:fixed)
        else => @algebra.any_value()
      }

      @unpack(pattern, item)
    }
  }

  @run(repeated.body)
  @rejoin(replace(edit @jumps.continues, []))
}

// Makes the drifts cover the round that has just ended, and returns false if they already did. A
// stride only changes to one of its divisors, so that soon happens.
fn Tracer.widen(edit self, edit drifts: Map<VariableId, Drift>, before: State) -> Bool {
  var is_wider = false
  for variable, edit drift in drifts {
    was = @algebra.count(before.values.get(variable) else panic("a round starts with each count"))
    value = @look_up(variable)
    now = @algebra.count(value)
    moved = @algebra.known.of_sum(@algebra.add_scaled(now.sum, -1, drift.start.sum))
    stride = drift.stride.gcd(moved.of).gcd(moved.plus)
    kind = drift.start.kind.mixed_with(now.kind)
    sort = drift.start.sort.either(now.sort)
    is_wider =
      is_wider or (stride, kind, sort) != (drift.stride, drift.start.kind, drift.start.sort)
    drift.stride = stride
    drift.start.kind = kind
    drift.start.sort = sort
    drift.per_round = @algebra.add_scaled(now.sum, -1, was.sum).as_constant()
  }

  is_wider
}
