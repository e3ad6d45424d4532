// A function is followed afresh at each call. One that may be called from out of sight is also
// followed with nothing known of its arguments.
part of tracer

data Functions {
  running: List<FunctionId> = [],
  followed: Set<FunctionId> = Set(),
  entry_points: Set<FunctionId> = Set(),
  uncalled: Set<FunctionId> = Set(),  // the entry points that no followed code calls
}

fn Tracer.call(edit self, id: FunctionId, arguments: [Argument]) -> Value {
  values = arguments.map(argument => @evaluate(argument.value))
  if @functions.running.has(id) {
    @functions.entry_points.add(id)  // That covers every level of the recursion.
    @overwrite(:anything)
    return @algebra.any_value()
  }

  function = @script.functions[id]
  @forget(function.locals)
  for at, parameter in function.parameters {
    given = @script.argument_for(parameter, at, arguments)
    value = if given is some(index) {
      @finder.note_assigned(:single(parameter.target), arguments[index].value)
      values[index]
    } else {
      @evaluate(parameter.preset else continue)
    }

    kind = @algebra.count(value).kind
    is_measurement = given is some(index)
      and kind is :written | :fixed
      and @naming.is_passed_as_size(
        parameter.target,
        arguments[index].value.line,
        at == 0 and kind is :written,
      )

    if is_measurement {
      @bind(parameter.target, @as_measurement(parameter.target))
    } else {
      @bind(parameter.target, @named(parameter.target, value, :parameter))
    }
  }

  @run_function(id)
}

fn Tracer.run_function(edit self, id: FunctionId) -> Value {
  function = @script.functions[id]
  outer = replace(edit @jumps.returns, [])
  @functions.followed.add(id)
  @functions.running.push(id)
  @run(function.body)
  _ = @functions.running.pop()

  @state.result = @algebra.any_value()
  @state.result.allow(:nothing)  // Reaching the end returns None.
  @rejoin(replace(edit @jumps.returns, outer))
  @forget(function.locals)
  replace(edit @state.result, :tuple([]))
}

fn Tracer.forget(edit self, variables: [VariableId]) {
  for variable in variables {
    _ = @state.values.swap_remove(variable)
    @disown(variable)
  }
}

fn Tracer.run_entry_points(edit self) {
  for id, function in @script.functions {
    if function.has_unseen_callers { @functions.entry_points.add(id) }
  }

  var done = 0
  loop {
    // What's left at the end is only called from code that never runs, or from itself.
    if done == @functions.entry_points.size {
      ids = List.filled_by(@script.functions.size, id => id)
      left = ids.first_where(id => not @functions.followed.has(id)) else return
      @functions.entry_points.add(left)
      @functions.uncalled.add(left)
    }

    id = @functions.entry_points.key_at(done)
    done += 1
    @state = State { values: @constants }
    for parameter in @script.functions[id].parameters {
      @bind(parameter.target, @algebra.any_value())
    }

    start = @ledger.mark()
    _ = @run_function(id)
    @ledger.confine_leftovers(start)
  }
}
