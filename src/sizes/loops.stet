// A loop is stepped through for as long as its rounds can be worked out. From then on, it's run
// until what's known at its start covers any number of further rounds.
part of runner

fn Runner.repeat(edit self, repeated: Loop) {
  outer = replace(edit @jumps, Jumps {})
  match repeated.header {
    :as_long_as(test) => @repeat_while(repeated, test)
    :over(pattern, source) => if source.form is :apply(:range, arguments) {
      @repeat_over_range(repeated, pattern, source.span, arguments.map(each => @evaluate(each)))
    } else {
      @repeat_over(repeated, pattern, source.span, @evaluate(source))
    }
  }

  inner = replace(edit @jumps, outer)
  @jumps.returned.take_in(inner.returned)
  @run(repeated.otherwise)
  @state.take_in_round(inner.broken)
}

fn Runner.run_round(edit self, repeated: Loop) {
  @run(repeated.body)
  @rejoin(replace(edit @jumps.continued, states.dead))
}

// An endless loop is taken as one that can't be worked out, since nothing shows which round is its
// last. That's a generator's, or one with no way out in a function that's only taken as called.
fn Runner.repeat_while(edit self, repeated: Loop, test: Expression) {
  has_no_way_out = test.form is :number(n) and n != 0 and not may_jump(repeated.body)
  if (has_no_way_out and @is_in_entry_point) or @budget.has_failed_trial(repeated) {
    @summarize(repeated, unknown())
  } else {
    is_on_trial = @budget.begin_trial(repeated)
    @step_through_while(repeated, test)
    if is_on_trial { @budget.end_trial() }
  }

  if repeated.yields and not @state.is_live { @footing.note_pause() }
}

fn Runner.step_through_while(edit self, repeated: Loop, test: Expression) {
  while @state.is_live {
    if @jumps.broken.is_live or @jumps.returned.is_live { return @summarize(repeated, unknown()) }
    holds = @decide(@evaluate(test)) else return @summarize(repeated, unknown(), is_tested: true)
    if not holds { return }
    @run_round(repeated)
  }
}

// A list of numbers is a table of sizes, unless a comment says that it's fixed.
fn Runner.repeat_over(edit self, repeated: Loop, pattern: Pattern, source: Span, all: Value) {
  :tuple(items) = all.content else return @summarize(repeated, all.any_part())
  is_fixed = pattern is :single(target) and @naming.mark_on(target.line) == :fixed
  for index, item in items {
    is_size = not is_fixed and item.origin is :written | :fixed
    @take_round(
      repeated,
      pattern,
      Round { source, index },
      if is_size { item.with_origin(:given) } else { copy item },
    )
  }
}

fn Runner.repeat_over_range(
  edit self,
  repeated: Loop,
  pattern: Pattern,
  source: Span,
  arguments: [Value],
) {
  (zero, one) = (Number.of(0), Number.of(1))
  first = if arguments.size > 1 { copy arguments[0].number() } else { copy zero }
  step = if arguments.size > 2 { copy arguments[2].number() } else { copy one }
  is_index = step == one and (first == zero or first == one)
  is_fixed = is_index or (pattern is :single(target) and @role(target) == :fixed)
  any_item = values.unfollowed(arguments)
  origin: Origin = if is_fixed and any_item.origin is :given { :fixed } else { any_item.origin }

  if step == zero or arguments.any(each => each.number() is some(:float(_))) {
    return @meet(:bad_range)
  }

  (some(start), some(end), some(by), some(_)) = (
    first,
    arguments[min(arguments.size - 1, 1)].number(),
    step,
    @size,
  ) else return @summarize(repeated, unknown(origin))
  var item = copy start, index = 0
  while @state.is_live and end.compare(item) == by.compare(zero) {
    next = item.add(by) else return @meet(:bad_range)
    value = Value { content: :number(replace(edit item, next)), origin }
    @take_round(repeated, pattern, Round { source, index }, value)
    index += 1
  }
}

fn Runner.take_round(edit self, repeated: Loop, pattern: Pattern, round: Round, item: Value) {
  @budget.spend(1)
  if not @state.is_live { return }
  @unpack(pattern, item)
  @rounds.push(round)
  @run_round(repeated)
  _ = @rounds.pop()
}

// `is_tested` says that a `while` has just had its test, which couldn't be worked out.
fn Runner.summarize(edit self, repeated: Loop, item: Value, is_tested: Bool = false) {
  var start = states.dead, finished = states.dead, skips_test = is_tested
  @choices += 1
  while @state.is_live {
    // What's known at the start only ever shrinks, so this soon stops changing it.
    if not skips_test {
      @state.take_in_round(copy start)
      if @state == start { break }
      start = @fork()
    }

    holds = if repeated.header is :as_long_as(test) and not skips_test {
      @decide(@evaluate(test))
    } else {
      none
    }

    skips_test = false
    if holds != true { finished.take_in_round(@fork()) }
    if holds == false or not @state.is_live { break }
    @footing.assume()
    if repeated.header is :over(pattern, _) { @unpack(pattern, item) }
    @run_round(repeated)
  }

  _ = @take_as_reached(finished)
}
