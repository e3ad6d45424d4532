// Writes the Python for a rounding.
import /src/arithmetic/multiples { Multiple }
import ./syntax { Expression, Operation, Script, Span }

pub data Edit { span: Span, code: Text }

// Returns a part of the script, with edits that are inside it and don't overlap.
pub fn edited(script: Script, part: Span, edits: [Edit]) -> Text {
  var text = "", at = part.start
  for change in edits.sorted_by(change => change.span.start) {
    text.add(script.text[at..change.span.start])
    text.add(change.code)
    at = change.span.end
  }

  text + script.text[at..part.end]
}

// Rounds a value to one of these multiples. Any rounding that it has already is replaced, since two
// in a row would stray further from the measurement.
pub fn rounding(script: Script, value: Expression, to: Multiple) -> Edit {
  // Nothing is cut from a value of several lines, which may have comments among them.
  earlier = if script.code(value.span).has('\n') { none } else { unrounded(script, value) }
  Rounded { amount, function } = (earlier else Rounded { amount: value, function: "round" })
  code = script.code(amount.span)
  if to.of == 1 { return Edit { span: value.span, code: "{function}({code})" } }

  binding = if amount.form is :apply(operation, _) { binding_of(operation) } else { Binding.tight }
  dividend: Text = match (binding, to.plus) {
    (:tight, 0) => code
    (_, 0) => "({code})"
    (:loose, _) => "(({code}) - {to.plus})"
    else => "({code} - {to.plus})"
  }

  extra = if to.plus == 0 { "" } else { " + {to.plus}" }
  Edit { span: value.span, code: "{to.of} * {function}({dividend} / {to.of}){extra}" }
}

type Binding = tight | additive | loose

table binding_of(operation: Operation) -> Binding {
  :multiply or :divide or :floor_divide or :round or :floor or :ceil or :truncate or :one_of => :tight
  :add or :subtract => :additive
  _                 => :loose
}

data Rounded { amount: Expression, function: Text }

// Recognizes `round(x)`, `4 * round(x / 4)`, `4 * round((x - 1) / 4) + 1` and the like.
fn unrounded(script: Script, value: Expression) -> Rounded? {
  :apply(operation, operands) = value.form else return none
  match (operation, operands[..]) {
    (:round | :floor | :ceil, [amount]) => Rounded {
      amount,
      function: script.code(value.span).cut('(').0,
    }

    // `int` may be there to read a number from text.
    (:truncate, [amount]) if amount.form is :apply(:multiply | :divide, _) => Rounded {
      amount,
      function: "int",
    }
    (:multiply, [a, b]) => undone(script, a, :divide, b) else undone(script, b, :divide, a)
    (:add, [a, b]) => undone(script, a, :subtract, b)
    else => none
  }
}

// If `value` rounds the result of applying the operation to some amount and `by`, returns that
// amount.
fn undone(script: Script, value: Expression, operation: Operation, by: Expression) -> Rounded? {
  rounded = try unrounded(script, value)
  :apply(applied, [amount, operand]) = rounded.amount.form else return none
  if applied != operation or script.code(operand.span) != script.code(by.span) { return none }
  Rounded { amount, function: rounded.function }
}
