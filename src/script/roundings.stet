// Says how a script's text rounds each of its divisions. That's the same whatever the numbers are.
import ./syntax { Expression, Script, Span, Statement }

// A division that fits several of these is the last of them.
pub type Rounding =
  | unrounded
  | other_way  // as by `round` or `math.ceil`
  | down       // by `int` or `math.floor`
  // as in `8 * round(n / 8)`, which is meant to round `n` and not to share it out
  | multiplied_back

pub type Roundings { script: read Script, by_span: Map<Span, Rounding> = Map() }

// Reads all of the script's code, but not the counts that its comments name.
pub fn Roundings.new(script: Script) -> Roundings {
  var roundings = Roundings { script }
  roundings.read_block(script.body)
  for function in script.functions {
    roundings.read_block(function.body)
    for parameter in function.parameters {
      if parameter.preset is some(preset) { roundings.read_expression(preset) }
    }
  }

  roundings
}

pub fn Roundings.of(self, division: Expression) -> Rounding {
  @by_span.get(division.span) else :unrounded
}

fn Roundings.read_block(edit self, block: [Statement]) {
  for statement in block {
    match statement {
      :assign(assignment) => @read_expression(assignment.value)
      :evaluate(expression) | :leave(expression) => @read_expression(expression)
      :branch(branch) => {
        if branch.test is some(test) { @read_expression(test) }
        @read_block(branch.yes)
        @read_block(branch.no)
      }
      :repeat(repeated) => {
        match repeated.header {
          :as_long_as(expression) | :over(_, expression) => @read_expression(expression)
        }

        @read_block(repeated.body)
        @read_block(repeated.otherwise)
      }
      :cleaned_up(inner) => @read_block(inner)
      :check(_, _) | :overwrite(_) | :stop | :break_loop | :continue_loop => {}
    }
  }
}

pub fn Roundings.read_expression(edit self, expression: Expression) {
  match expression.form {
    :apply(:multiply, [left, right]) => {
      @note_multiplied(left, right)
      @note_multiplied(right, left)
    }
    :apply(:floor | :truncate, [amount]) => @note_rounded(amount, :down)
    :apply(:round | :ceil, [amount, ..]) => @note_rounded(amount, :other_way)
    :call(_, arguments) => for argument in arguments { @read_expression(argument.value) }
    else => {}
  }

  for operand in expression.operands() { @read_expression(operand) }
}

// Adding a fraction, as in `int(n / 2 + 0.5)`, only chooses which way a half goes.
fn Roundings.note_rounded(edit self, amount: Expression, rounding: Rounding) {
  @note(amount, rounding)
  if amount.form is :apply(:add | :subtract, terms)
      and terms.any(term => @script.code(term.span).to_float() is some(number) and number < 1.0) {
    for term in terms { @note(term, :other_way) }
  }
}

fn Roundings.note_multiplied(edit self, scaled: Expression, factor: Expression) {
  :apply(operation, operands) = scaled.form else return
  match operation {
    // The 2 that `n * 0.5` or `n >> 1` divides by has no code.
    :divide | :floor_divide => if operands[1].form == factor.form
        or @script.one_line(operands[1]) == @script.one_line(factor) {
      @note(scaled, :multiplied_back)
    }
    :round | :floor | :ceil | :truncate | :add | :subtract | :least | :greatest => {
      for operand in operands { @note_multiplied(operand, factor) }
    }
    else => {}
  }
}

fn Roundings.note(edit self, expression: Expression, rounding: Rounding) {
  if Int(rounding) > Int(@of(expression)) { @by_span[expression.span] = rounding }
}
