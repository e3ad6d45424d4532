// A function is run at each call. One that may be called from out of sight is also run once after
// the script, with the chart's numbers for its parameters.
part of runner

// A call that's under way, and how many tests had been taken both ways when it began.
data Frame { function: FunctionId, choices: Int }

fn Runner.call(edit self, id: FunctionId, arguments: [Argument]) -> Value {
  passed = arguments.map(argument => @evaluate(argument.value))
  if not @state.is_live { return unknown() }
  function = @script.functions[id]
  outer = copy @frames.last_where(frame => frame.function == id)

  // Past a test that can't be worked out, a recursion might never end.
  if outer is some(frame) and frame.choices != @choices {
    for at, parameter in function.parameters {
      index = @script.argument_for(parameter, at, arguments) else continue
      @pass(parameter.target, passed[index])
    }

    @entry_points.add(id)
    @overwrite(:anything)
    return values.unfollowed(passed)
  }

  hidden = @forget(function.locals)
  for at, parameter in function.parameters {
    index = @script.argument_for(parameter, at, arguments) else {
      @bind_preset(parameter)
      continue
    }

    (target, value, line) = (parameter.target, passed[index], arguments[index].value.line)
    is_size = value.origin is :written | :fixed
      and value.content is not :tuple(_)
      and @naming.is_passed_as_size(target, line, at == 0 and value.origin is :written)
    @bind(
      target,
      if is_size { value.with_origin(:given) } else { @named(target, value, :parameter) },
    )
  }

  // The verdicts on a recursion's inner levels are those of an entry point.
  way = if outer is none { none } else { (replace(edit @route, []), replace(edit @rounds, [])) }
  result = @run_function(id)
  if take way is some(earlier) { (@route, @rounds) = earlier }
  for variable, value in hidden { @state.values[variable] = value }
  result
}

fn Runner.bind_preset(edit self, parameter: Parameter) {
  value = if parameter.preset is some(preset) { @evaluate(preset) } else { unknown() }
  @bind(parameter.target, @named(parameter.target, value, :parameter))
}

fn Runner.run_function(edit self, id: FunctionId) -> Value {
  function = @script.functions[id]
  (outer, start) = (replace(edit @jumps, Jumps {}), @footing)
  @frames.push(Frame { function: id, choices: @choices })
  @run(function.body)
  _ = @frames.pop()
  @footing.resume(start)

  @state.result = unknown()  // Reaching the end returns None.
  @rejoin(replace(edit @jumps, outer).returned)
  _ = @forget(function.locals)
  replace(edit @state.result, unknown())
}

// Returns the values that they had.
fn Runner.forget(edit self, variables: [VariableId]) -> Map<VariableId, Value> {
  @lose((held, _) => variables.has(held.owner))
  var had = Map<VariableId, Value>()
  for variable in variables {
    if @state.values.swap_remove(variable) is some(value) { had[variable] = value }
  }

  had
}

fn Runner.run_entry_points(edit self) {
  @is_in_entry_point = true
  var done = 0
  while done < @entry_points.size {
    id = @entry_points.key_at(done)
    done += 1
    _ = @take_as_reached(State {})
    for parameter in @script.functions[id].parameters {
      if parameter.may_be_passed or @course.column_of[parameter.target.variable] is not none {
        @bind(parameter.target, unknown())
      } else {
        @bind_preset(parameter)
      }
    }

    _ = @run_function(id)
  }
}

// An entry point has no state for the variables around it.
fn Runner.is_out_of_scope(self, variable: VariableId) -> Bool {
  @is_in_entry_point
    and not @frames.any(frame => @script.functions[frame.function].locals.has(variable))
}
