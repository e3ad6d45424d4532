// Writes the Python for a rounding.
import /src/arithmetic/multiples { Multiple }
import ./syntax { Expression, Operation, Script, Span }

pub data Edit { span: Span, code: Text }

// New code for some whole lines, as it's shown to the designer. The first is without its indent.
pub data Change { line: Int, code: List<Text> }

// Rewrites the lines of a statement that has the edit inside it, and keeps all else that's on them.
pub fn Change.of(script: Script, statement: Span, change: Edit) -> Change {
  (before, after) = (script.text[..statement.start], script.text[statement.end..])
  start = if before.find_last('\n') is some(at) { at + 1 } else { 0 }
  end = statement.end + after.find_or_end('\n')
  code = "{script.text[start..change.span.start]}{change.code}{script.text[change.span.end..end]}"
  Change {
    line: before.count("\n") + 1,
    code: code.trim_start().split('\n').map(line => copy line),
  }
}

pub fn Change.last_line(self) -> Int { @line + @code.size - 1 }

pub fn Change.overlaps(self, other: Change) -> Bool {
  @line <= other.last_line() and other.line <= @last_line()
}

// Does what the designer does with each change, so that this is what gets checked.
pub fn pasted(text: Str, changes: [Change]) -> Text {
  var lines = text.split('\n').map(line => copy line)
  for change in changes {
    for at, code in change.code {
      edit line = lines[change.line - 1 + at]
      line = if at == 0 { "{indent(line)}{code}" } else { code }
    }
  }

  lines.join("\n")
}

fn indent(line: Str) -> Str { line[..line.size - line.trim_start().size] }

// Rounds a value to one of these multiples. Any rounding that it has already is replaced, since two
// in a row would stray further from the measurement.
pub fn rounding(script: Script, value: Expression, to: Multiple) -> Edit {
  // Nothing is cut from a value of several lines, which may have comments among them.
  earlier = if script.code(value.span).has('\n') { none } else { unrounded(script, value) }
  Rounded { amount, function } = (earlier else Rounded { amount: value, function: "round" })
  code = script.code(amount.span)
  if to.of == 1 { return Edit { span: value.span, code: "{function}({code})" } }

  binding: Binding = match amount.form {
    _ if amount.hint is :shift => :loose  // Its form is that of a `//` or a `*`.
    :apply(operation, _) => binding_of(operation)
    else => :tight
  }

  dividend: Text = match (binding, to.plus) {
    (:tight, 0) => code
    (_, 0) => "({code})"
    (:loose, _) => "(({code}) - {to.plus})"
    else => "({code} - {to.plus})"
  }

  extra = if to.plus == 0 { "" } else { " + {to.plus}" }
  Edit { span: value.span, code: "{to.of} * {function}({dividend} / {to.of}){extra}" }
}

type Binding = tight | additive | loose

table binding_of(operation: Operation) -> Binding {
  :multiply or :divide or :floor_divide or :round or :floor or :ceil or :truncate => :tight
  :least or :greatest => :tight
  :add or :subtract   => :additive
  _                   => :loose
}

data Rounded { amount: Expression, function: Text }

// Recognizes `round(x)`, `4 * round(x / 4)`, `4 * round((x - 1) / 4) + 1` and the like.
fn unrounded(script: Script, value: Expression) -> Rounded? {
  :apply(operation, operands) = value.form else return none
  match (operation, operands[..]) {
    (:round | :floor | :ceil, [amount]) => Rounded {
      amount,
      function: script.code(value.span).cut('(').0,
    }

    // `int` may be there to read a number from text.
    (:truncate, [amount]) if amount.form is :apply(:multiply | :divide, _) => Rounded {
      amount,
      function: "int",
    }
    (:multiply, [a, b]) => undone(script, a, :divide, b) else undone(script, b, :divide, a)
    (:add, [a, b]) => undone(script, a, :subtract, b)
    else => none
  }
}

// If `value` rounds the result of applying the operation to some amount and `by`, returns that
// amount.
fn undone(script: Script, value: Expression, operation: Operation, by: Expression) -> Rounded? {
  rounded = try unrounded(script, value)
  :apply(applied, [amount, operand]) = rounded.amount.form else return none
  if applied != operation or script.code(operand.span) != script.code(by.span) { return none }
  Rounded { amount, function: rounded.function }
}
