// Follows what the script shows isn't a number, so that it's never rounded. Verdicts ignore this.
part of tracer

// Arithmetic on `None` is an error, but on a list, text or an array it gives another.
fn with_sort(take result: Value, expression: Expression, operands: [Value]) -> Value {
  result.rule_out_none()
  result.allow(expression.sort)
  if expression.hint is :same_sort {
    for operand in operands { result.allow(operand.sort()) }
  }

  if expression.form is :apply(:add | :subtract | :multiply | :divide | :remainder, _)
      and operands.any(operand => operand.sort() is :other) {
    result.allow(:other)
  }

  result
}

// Goes on where the test passes, and returns the state where it doesn't.
fn Tracer.fork_on(edit self, test: Expression) -> State {
  var other = @fork(@test(test))
  rule_out_none(edit @state, test, true)
  rule_out_none(edit other, test, false)
  other
}

// Notes the variables that can't be `None` once a test has given this answer.
fn rule_out_none(edit state: State, test: Expression, answer: Bool) {
  tested = match (test.hint, test.form, answer) {
    (:none_test(variable, if_none), _, _) if answer != if_none => variable
    (_, :variable(variable), true) => variable
    (_, :apply(:negate, [opposite]), _) => return rule_out_none(edit state, opposite, not answer)
    (_, :apply(:both, parts), true) | (_, :apply(:either, parts), false) => {
      for part in parts { rule_out_none(edit state, part, answer) }
      return
    }
    else => return
  }

  if edit state.values.get(tested) is some(value) { value.rule_out_none() }
}
