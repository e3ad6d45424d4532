// A generator only runs for as long as it's asked for more, so its loop needn't end. One that
// doesn't is taken as a loop that can't be worked out, since nothing shows which round is its last.
part of runner

// This is enough for many thousands of rows.
const max_yielding_steps = 200_000

// Starts the size's run again, so that nothing is kept from rounds that may never be asked for.
type Endless { line: Int }

fn Runner.repeat_unless_endless(edit self, repeated: Loop, test: Expression) {
  has_no_way_out = test.form is :number(n) and n != 0 and not may_jump(repeated.body)
  if (has_no_way_out and @is_in_entry_point) or @endless.has(repeated.line) {
    @summarize(repeated, unknown())
  } else if repeated.yields and @yielding_line is none {
    (@yielding_line, @step_limit) = (repeated.line, min(@steps + max_yielding_steps, max_steps))
    @repeat_while(repeated, test)
    (@yielding_line, @step_limit) = (none, max_steps)
  } else {
    @repeat_while(repeated, test)
  }

  if repeated.yields and not @state.is_live { @pauses += 1 }
}

// The run has taken too many steps, or made too large a number. A generator's loop is tried as the
// cause before the size is.
fn Runner.blame_generator(self) {
  if @yielding_line is some(line) { fail Endless { line } }
}
