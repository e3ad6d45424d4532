// Says when a size's run stops, which leaves all of its counts unknown. That's when it meets an
// error that's its own doing, or uses up its budget of steps.
import /src/script/syntax { Expression, Loop, Operation }
import ./values { Origin, Value }

internal type Stop =
  | own_error
  | too_long
  // The generator's loop on this line is to blame, and not the size. The run starts again with that
  // loop taken as endless, so that nothing is kept from rounds that may never be asked for.
  | endless_generator(Int)

// Something that Python wouldn't get past.
internal type Error =
  // No way through a statement comes out of it, as with a `raise`. This is how the run came to it.
  | dead_end(Footing)
  | bad_range             // a fraction, or a step of zero
  | bad_shift             // of a fraction
  | bad_division(Origin)  // as by zero, with where the divisor came from
  | too_large(Origin)     // with where the last operand came from

// Names the error of an operation that has no result.
internal fn Error.of(expression: Expression, operation: Operation, operands: [Value]) -> Error {
  if expression.hint is :shift { return :bad_shift }
  origin = operands[operands.size - 1].origin
  if operation is :add | :subtract | :multiply { :too_large(origin) } else { :bad_division(origin) }
}

// How far the size's own numbers have brought the run to where it is.
internal type Footing {
  // The last test that decided on coming here can't be worked out, so this code is only taken as
  // reached.
  internal readonly is_assumed: Bool = false,
  internal readonly chart_tests: Int = 0,  // how many tests have depended on the chart
  pauses: Int = 0,  // how many times a generator has been left at a `yield` for good
}

internal fn Footing.new() -> Footing { Footing {} }

internal fn Footing.is_own_doing(self, error: Error) -> Bool {
  match error {
    // A generator that's never asked for more doesn't come out of its loop either.
    :dead_end(start) => not start.is_assumed and @pauses == start.pauses
    :bad_range | :bad_shift => true

    // Fixed numbers in code that's only taken as reached say nothing of the size.
    :bad_division(origin) | :too_large(origin) =>
      not @is_assumed or @chart_tests > 0 or origin.is_from_chart()
  }
}

internal fn Footing.note_test(edit self, test: Value, is_worked_out: Bool) {
  if test.origin.is_from_chart() { @chart_tests += 1 }
  @is_assumed = not is_worked_out
}

internal fn Footing.assume(edit self) { @is_assumed = true }

// The tests since `start` have no say in whether the run comes here.
internal fn Footing.resume(edit self, start: Footing) { @is_assumed = start.is_assumed }

internal fn Footing.note_pause(edit self) { @pauses += 1 }

const max_steps = 5_000_000

// This is enough for many thousands of rows.
const max_yielding_steps = 200_000

// A generator only runs for as long as it's asked for more, so its loop needn't end. Such a loop is
// put on trial with fewer steps, and takes the blame if they run out or a number grows too large.
internal type Budget {
  endless: Set<Int>,  // the lines of the loops that took the blame in an earlier run
  steps: Int = 0,
  limit: Int = max_steps,
  on_trial: Int? = none,  // the line of the outermost such loop that's being stepped through
}

internal fn Budget.new(take endless: Set<Int>) -> Budget { Budget { endless } }

internal fn Budget.refill(edit self) { @steps = 0 }

internal fn Budget.spend(edit self, steps: Int) {
  @steps += steps
  if @steps > @limit {
    @fail_trial()
    fail Stop.too_long
  }
}

internal fn Budget.has_failed_trial(self, repeated: Loop) -> Bool { @endless.has(repeated.line) }

// Returns false if the loop isn't a generator's, or is inside one that's on trial already.
internal fn Budget.begin_trial(edit self, repeated: Loop) -> Bool {
  if not repeated.yields or @on_trial is not none { return false }
  (@on_trial, @limit) = (repeated.line, min(@steps + max_yielding_steps, max_steps))
  true
}

internal fn Budget.end_trial(edit self) { (@on_trial, @limit) = (none, max_steps) }

// Does nothing if no loop is on trial.
internal fn Budget.fail_trial(self) {
  if @on_trial is some(line) { fail Stop.endless_generator(line) }
}
