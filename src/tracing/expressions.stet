part of tracer

fn Tracer.test(edit self, expression: Expression) -> Fact {
  value = @evaluate(expression)
  @algebra.is_true(value)
}

fn Tracer.evaluate(edit self, expression: Expression) -> Value {
  max_depth 400

  @steps += 1
  if @steps > max_steps {
    fail Refusal { line: none, reason: "the script has too many nested calls and loops to follow" }
  }

  match expression.form {
    :number(n) => @algebra.number(n)
    :variable(variable) => @look_up(variable)
    :call(function, arguments) => {
      first = @ledger.next_id()
      @route.push(expression.span)
      value = @call(function, arguments)
      _ = @route.pop()
      @finder.note_made(expression, @ledger.ids_from(first))
      value
    }
    :apply(:choose, [test, yes, no]) => {
      var other = @fork_on(test)
      @state.result = @evaluate(yes)
      swap(edit @state, edit other)
      @evaluate_and_rejoin(no, other)
    }
    :apply(operation, [first, second]) if operation is :both | :either => {
      value = @evaluate(first)
      is_true = @algebra.is_true(value)
      var cut_short = @fork(if operation is :both { is_true } else { is_true.opposite() })
      cut_short.result = value
      if operation is :either { cut_short.result.rule_out_none() }
      @evaluate_and_rejoin(second, cut_short)
    }
    :apply(operation, operands) => {
      values = operands.map(operand => @evaluate(operand))
      if operation is :unseen { @overwrite(:anything) }
      if operation is :divide | :floor_divide { @visit_division(expression, values) }
      if @is_rounding(expression, values) { @times_rounded += 1 }
      with_sort(apply(operation, values, edit @algebra), expression, values)
    }
  }
}

fn Tracer.is_rounding(self, expression: Expression, values: [Value]) -> Bool {
  match expression.form {
    :apply(_, _) if @roundings.of(expression) is :multiplied_back => true
    :apply(:round | :floor | :ceil | :truncate | :floor_divide, _) =>
      values[0] is :count(Count { kind: :unsure, .. })
    :apply(:add | :subtract, [_, change]) => change.form is :apply(:remainder, _)  // n - n % 4
    else => false
  }
}

fn Tracer.evaluate_and_rejoin(edit self, expression: Expression, take other: State) -> Value {
  @state.result = @evaluate(expression)
  @rejoin([other])
  replace(edit @state.result, :tuple([]))
}

fn apply(operation: Operation, operands: [Value], edit algebra: Algebra) -> Value {
  match (operation, operands) {
    (:add, [a, b]) => algebra.add(a, 1, b)
    (:subtract, [a, b]) => algebra.add(a, -1, b)
    (:multiply, [a, b]) => algebra.multiply(a, b)
    (:divide, [a, b]) => algebra.divide(a, b)
    (:floor_divide, [a, b]) => algebra.floor_divide(a, b)
    (:remainder, [a, b]) => algebra.remainder(a, b)
    (:divide_with_remainder, [a, b]) =>
      :tuple([algebra.floor_divide(a, b), algebra.remainder(a, b)])
    (:equal, [a, b]) => :truth(algebra.is_true(algebra.add(a, -1, b)).opposite())
    (:less, [a, b]) => :truth(algebra.is_less(a, b))
    (:greater, [a, b]) => :truth(algebra.is_less(b, a))
    (:negate, [a]) => :truth(algebra.is_true(a).opposite())
    (:round, [a]) => algebra.round(a, :nearest)
    (:floor, [a]) => algebra.round(a, :down)
    (:ceil, [a]) => algebra.round(a, :up)
    (:truncate, [a]) => algebra.round(a, :toward_zero)
    (:absolute, [a]) => algebra.choose(algebra.any_fact(), a, algebra.add(algebra.number(0), -1, a))
    (:least | :greatest, [first, ..]) => {
      var chosen = first
      for other in operands[1..] { chosen = algebra.choose(algebra.any_fact(), chosen, other) }
      chosen
    }
    (:length, _) => algebra.any_value(:whole)
    (:tuple, _) => algebra.tuple(operands)
    else => algebra.any_value()
  }
}
