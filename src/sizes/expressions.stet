part of runner

fn Runner.evaluate(edit self, expression: Expression) -> Value {
  max_depth 2000

  @budget.spend(1)
  if not @state.is_live { return unknown() }
  value = @value_of(expression)
  if @course.flows.get(expression.span) is some(targets) {
    for target in targets { @pass(target, value) }
  }

  value
}

fn Runner.value_of(edit self, expression: Expression) -> Value {
  hint = expression.hint
  if hint is :float(x) {
    return Value { content: :number(:float(x)), origin: :written }
  }

  match (expression.form, expression.detail) {
    (_, some(:truth(holds))) => values.boolean(holds, :given)
    (:apply(_, operands), some(:closure(variables))) => {
      parts = operands.map(operand => @evaluate(operand))
      values.unfollowed(parts + variables.filter_map(variable => @history.get(:assigned(variable))))
    }
    (:number(n), _) => Value { content: :number(Number.of(n)), origin: :written }
    (:variable(variable), _) => @look_up(variable)
    (:call(function, arguments), _) => {
      chart_tests = @footing.chart_tests
      @route.push(expression.span)
      value = @call(function, arguments)
      _ = @route.pop()
      @chosen_since(chart_tests, value)
    }
    (_, some(:comparisons(chain))) => @compare(expression, chain)
    (:apply(:choose | :both | :either, _), _) => {
      chart_tests = @footing.chart_tests
      value = @choose(expression)
      @chosen_since(chart_tests, value)
    }
    (:apply(operation, operands), detail) => {
      parts = operands.map(operand => @evaluate(operand))
      if not @state.is_live { return unknown() }
      if operation is :unseen { @overwrite(:anything) }
      if operation is :divide | :floor_divide {
        @visit_division(expression.span, parts[0], parts[1])
      }

      value = values.apply(operation, hint, parts) else {
        @meet(Error.of(expression, operation, parts))
        return values.unfollowed(parts)
      }

      if detail is some(:path(path)) and operation is :other | :unseen {
        @read_path(path, value)
      } else {
        value
      }
    }
  }
}

// A number that's picked by a test of the chart's is worked out from the chart.
fn Runner.chosen_since(self, chart_tests: Int, take value: Value) -> Value {
  if @footing.chart_tests > chart_tests { value.with_origin(:charted) } else { value }
}

// Evaluates `a if test else b`, `test and a` or `test or a`.
fn Runner.choose(edit self, expression: Expression) -> Value {
  test = @evaluate(expression.operands()[0])
  if @decide(test) is some(holds) { return @evaluate_side(expression, holds, test) }

  fork = @fork()
  @state.result = @evaluate_side(expression, true, test)
  first = @take_as_reached(fork)
  @state.result = @evaluate_side(expression, false, test)
  @rejoin(first)
  replace(edit @state.result, unknown())
}

fn Runner.evaluate_side(edit self, expression: Expression, holds: Bool, test: Value) -> Value {
  match (expression.form, holds) {
    (:apply(:choose, [_, side, _]), true) | (:apply(:choose, [_, _, side]), false) =>
      @evaluate(side)
    (:apply(:both, [_, side]), true) | (:apply(:either, [_, side]), false) => @evaluate(side)
    else => if test.content is :unknown { Value { ..test, content: :truth(holds) } } else { test }
  }
}

// As in `a < b <= c`, which stops at the first that's false.
fn Runner.compare(edit self, expression: Expression, chain: Chain) -> Value {
  var parts: List<Value> = [@evaluate_compared(expression, chain, 0)], holds: Bool? = true
  var cut_short = states.dead
  for at, comparison in chain.comparisons {
    if holds is none { cut_short.take_in(@fork()) }
    parts.push(@evaluate_compared(expression, chain, at + 1))
    found = values.compare(comparison.operation, parts[at], parts[at + 1])
    if found is none { holds = none }
    if found == comparison.is_negated {
      holds = false
      break
    }
  }

  @rejoin(cut_short)
  values.answer(holds, parts)
}

fn Runner.evaluate_compared(edit self, expression: Expression, chain: Chain, at: Size) -> Value {
  value = @evaluate(chain.operand(expression, at))
  if chain.may_change_slots { @overwrite(:anything) }
  value
}
