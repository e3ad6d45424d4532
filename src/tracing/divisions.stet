// Picks out the divisions that share out stitches, since each of those has to come out even.
part of tracer

fn Tracer.visit_division(edit self, division: Expression, values: [Value]) {
  (:apply(_, [operand, _]), [dividend, divisor]) = (division.form, values) else return
  if not @state.is_live
      or division.is_in_comment
      or @roundings.of(division) is :multiplied_back
      or @excused_lines.has(division.line) {
    return
  }

  is_of_stitches = @is_of_stitches(division, dividend, divisor)
  check = Check {
    line: division.line,
    subject: @script.one_line(operand),
    demand: :division(@script.one_line(division), divisor.as_divisor()),
  }

  visit = if divisor.as_divisor() is some(of) {
    @state.division_visit(dividend, of, edit @algebra)
  } else {
    quotient = @algebra.any_value()
    @state.visit(quotient, multiples.any_whole, edit @algebra)
  }

  passage = Passage { route: @route + [division.span], rounds: @rounds }
  if is_of_stitches {
    @finder.note_made(division, [@ledger.next_id()])
    @ledger.add(Entry { check, visit, passage })
  } else {
    @ledger.add_length(Entry { check, visit, passage })
  }
}

fn Tracer.is_of_stitches(edit self, division: Expression, dividend: Value, divisor: Value) -> Bool {
  :apply(operation, [operand, by]) = division.form else panic("a division has two operands")
  rounding = @roundings.of(division)

  // `int(n / d)` loses as much as `n // d` does.
  is_floored = operation is :floor_divide or rounding is :down
  is_rounded = rounding is not :unrounded
  match (is_floored, @algebra.count(dividend).kind) {
    (_, :written) => false
    (true, :unsure) => not @is_length(operand)
    (true, _) => true

    // Two halves miss an odd count, whichever way they're rounded.
    (false, :unsure) => is_rounded and divisor.as_divisor() == 2 and not @is_length(operand)

    // Dividing by a gauge gives a length.
    (false, _) => @algebra.count(divisor).kind is not :unsure
      or (is_rounded and not @is_named_as_measurement(by))
  }
}

// Says whether an expression is a measurement or a product, as in `chest * 22 // 10`.
fn Tracer.is_length(self, expression: Expression) -> Bool {
  match expression.form {
    :variable(variable) => not @is_lost(variable)
      and naming.is_only_a_measurement(@naming.own_name(variable))
      and naming.is_only_a_measurement(naming.words_in(@script.variables[variable].name))
    :apply(operation, _) => operation is :multiply
    :number(_) | :call(_, _) => false
  }
}

// A field or an item goes by its own name, so `size.wedges` isn't one, but any part of a gauge is.
// Under a key that isn't written out, as in `GAUGES[yarn]`, it goes by its table's.
fn Tracer.is_named_as_measurement(self, expression: Expression) -> Bool {
  code = @script.one_line(expression)
  own_name: Text = match expression.form {
    :variable(variable) => @naming.own_name(variable)
    :apply(:other | :unseen, []) => code
    :apply(:other | :unseen, [owner, ..]) => {
      key = code.trim_prefix(@script.one_line(owner))
      if not [".", "['", "[\""].any(start => key.starts_with(start)) {
        return key.starts_with("[") and @is_named_as_measurement(owner)
      }

      key
    }
    else => return false
  }

  naming.role_of_name(own_name) == :measurement or naming.has_gauge_word(code)
}
