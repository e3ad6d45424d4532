// Picks out the divisions that share out stitches, since each of those has to come out even.
part of tracer

fn Tracer.visit_division(edit self, division: Expression, values: [Value]) {
  (:apply(operation, [operand, by]), [dividend, divisor]) = (division.form, values) else return
  code = @script.one_line(division)
  rounding = @written_roundings.of(division)
  if not @state.is_live
      or code.is_empty()
      or rounding is :multiplied_back
      or @excused_lines.has(division.line) {
    return
  }

  // `int(n / d)` loses as much as `n // d` does.
  is_floored = operation is :floor_divide or rounding is :down
  is_rounded = rounding is not :unrounded
  is_of_stitches = match (is_floored, @algebra.count(dividend).kind) {
    (_, :written) => false
    (true, :unsure) => not @is_length(operand)
    (true, _) => true

    // Two halves miss an odd count, whichever way they're rounded.
    (false, :unsure) => is_rounded and divisor.as_divisor() == 2 and not @is_length(operand)

    // Dividing by a gauge gives a length.
    (false, _) => @algebra.count(divisor).kind is not :unsure
      or (is_rounded and not @is_named_as_measurement(by))
  }

  check = Check {
    line: division.line,
    subject: @script.one_line(operand),
    demand: :division(code, divisor.as_divisor()),
  }

  visit = match divisor.as_divisor() {
    some(of) => @division_visit(dividend, of)
    none => @visit(@algebra.any_value(), multiples.any_whole)  // The quotient is unknown.
  }

  @note_passage(division.span, check, if is_of_stitches { @visits.size } else { none })
  if is_of_stitches {
    @divisions_made[division.span] = [@visits.size]
    @visits.push((check, visit))
  } else {
    @lengths.push((check, visit))
  }
}

fn Tracer.division_visit(edit self, dividend: Value, of: Divisor) -> Visit {
  Visit {
    ..@visit(dividend, Multiple { of }),
    identity: makeups.identity(@algebra.count(dividend)),
  }
}

// Says whether an expression is a measurement or a product, as in `chest * 22 // 10`.
fn Tracer.is_length(self, expression: Expression) -> Bool {
  match expression.form {
    :variable(variable) => not @is_lost(variable)
      and naming.is_only_a_measurement(@naming.own_name(variable))
      and naming.is_only_a_measurement(naming.words_in(@script.variables[variable].name))
    :apply(operation, _) => operation is :multiply
    :number(_) | :call(_, _) => false
  }
}

// A field or an item goes by its own name, so `size.wedges` isn't one, but any part of a gauge is.
// Under a key that isn't written out, as in `GAUGES[yarn]`, it goes by its table's.
fn Tracer.is_named_as_measurement(self, expression: Expression) -> Bool {
  code = @script.one_line(expression)
  own_name: Text = match expression.form {
    :variable(variable) => @naming.own_name(variable)
    :apply(:other | :unseen, []) => code
    :apply(:other | :unseen, [owner, ..]) => {
      key = code.trim_prefix(@script.one_line(owner))
      if not [".", "['", "[\""].any(start => key.starts_with(start)) {
        return key.starts_with("[") and @is_named_as_measurement(owner)
      }

      key
    }
    else => return false
  }

  naming.role_of_name(own_name) == :measurement or naming.has_gauge_word(code)
}

// No stitch is dropped if the script keeps what a division leaves, as in `extra = n % 3` or
// `right = n - left`.
fn Tracer.spot_leftover(edit self, stored: Expression, value: Value) {
  if (stored.form, value) is (:apply(:tuple, parts), :tuple(items)) {
    for at, item in items { @spot_leftover(parts[at], item) }
  }

  :count(count) = value else return
  if stored.form is :variable(_) { return }
  for split in makeups.splits(count, @algebra) {
    if not (split.of - 1 <= split.pieces <= split.of) { continue }

    // What a call gives has been looked at already, where it was returned.
    is_call = stored.form is :call(_, _)
    division = @division_visit(:count(split.whole), split.of)
    @kept.push(Leftover {
      division,
      pieces: split.pieces,
      own: if is_call { [] } else { @divisions_in(stored) },
      used: @divisions_before(stored),
      is_new: not is_call and has_division(stored),
      position: @visits.size,
    })
  }
}

// Ends a block that may be skipped, so what it keeps can't excuse a division outside it.
fn Tracer.confine_leftovers(edit self, since: Progress) {
  block = Block { start: since.visits, end: @visits.size }
  for edit leftover in @kept[since.kept..] {
    if leftover.block is none { leftover.block = block }
  }
}

fn Tracer.note_divisions(edit self, pattern: Pattern, value: Expression) {
  match pattern {
    :single(target) => {
      all = @divisions_in(value) + @divisions_before(value)
      @divisions_behind[target.variable] = Set.of(all).keys()
    }
    :rest(_) => {}
    :several(parts) => for at, part in parts {
      is_paired = value.form is :apply(:tuple, items) and items.size == parts.size
      @note_divisions(part, if is_paired { value.operands()[at] } else { value })
    }
  }
}

// The divisions that an expression has just made.
fn Tracer.divisions_in(self, expression: Expression) -> List<Int> {
  (@divisions_made.get(expression.span) else [])
    + expression.operands().flat_map(operand => @divisions_in(operand))
}

// The divisions that its variables come from.
fn Tracer.divisions_before(self, expression: Expression) -> List<Int> {
  match expression.form {
    :variable(variable) => @divisions_behind.get(variable) else []
    :number(_) => []
    :apply(_, operands) => operands.flat_map(operand => @divisions_before(operand))
    :call(_, arguments) => arguments.flat_map(argument => @divisions_before(argument.value))
  }
}

fn has_division(expression: Expression) -> Bool {
  expression.form is :call(_, _) | :apply(:divide | :floor_divide | :remainder, _)
    or expression.operands().any(has_division)
}
