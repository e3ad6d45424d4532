// Picks out the divisions that share out stitches, since each of those has to come out even.
part of tracer

fn Tracer.visit_division(edit self, division: Expression, values: [Value]) {
  (:apply(operation, [operand, _]), [dividend, divisor]) = (division.form, values) else return
  code = @code(division)
  if code.is_empty()
      or @rounding_divisions.has(division.span)
      or @excused_lines.has(division.line) {
    return
  }

  is_of_stitches = match (operation, @algebra.count(dividend).kind) {
    (_, :written) => false
    (:floor_divide, :unsure) => not @is_length(operand)
    (:floor_divide, _) => true
    (_, :unsure) => false
    else => @algebra.count(divisor).kind is not :unsure  // Dividing by a gauge gives a length.
  }

  if not is_of_stitches { return }
  check = Check {
    line: division.line,
    subject: @code(operand),
    demand: :division(code, divisor.as_divisor()),
  }

  match divisor.as_divisor() {
    some(of) => @visit(check, dividend, Multiple { of })
    none => @visit(check, @algebra.any_value(), multiples.any_whole)  // The quotient is unknown.
  }
}

// Says whether an expression is a measurement or a product, as in `chest * 22 // 10`.
fn Tracer.is_length(self, expression: Expression) -> Bool {
  match expression.form {
    :variable(variable) => naming.is_only_a_measurement(@script.variables[variable].name)
    :apply(operation, _) => operation is :multiply
    :number(_) | :call(_, _) => false
  }
}

// A division that's multiplied straight back, as in `8 * round(n / 8)`, is meant as a rounding.
fn Tracer.spot_rounding(edit self, scaled: Expression, factor: Expression) {
  :apply(operation, operands) = scaled.form else return
  match operation {
    :divide | :floor_divide => if @code(operands[1]) == @code(factor) {
      @rounding_divisions.add(scaled.span)
    }
    :round | :floor | :ceil | :truncate | :add | :subtract | :one_of => {
      for operand in operands { @spot_rounding(operand, factor) }
    }
    else => {}
  }
}

// No stitch is dropped if the script keeps what a division leaves, as in `extra = n % 3` or
// `right = n - left`.
fn Tracer.spot_leftover(edit self, value: Value) {
  if value is :tuple(items) {
    for item in items { @spot_leftover(item) }
  }

  :count(count) = value else return
  for term in count.sum.terms {
    :quotient(dividend, of) = @algebra.definitions[term.unknown] else continue
    if of - 1 <= -term.factor <= of
        and dividend.add_scaled(term.factor, Sum.of(term.unknown)) == count.sum {
      fits = Fact { sum: dividend, multiple: Multiple { of } }
      @kept_leftovers.add(Visit { path: copy @state.path, is_whole: copy sums.always_true, fits })
    }
  }
}

// An expression's text, on one line.
fn Tracer.code(self, expression: Expression) -> Text {
  @script.code(expression.span).words().list().join(" ")
}
