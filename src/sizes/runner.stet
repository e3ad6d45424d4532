// Steps through a script with one size's numbers, and notes the count at each check. Where a test
// can't be worked out it takes both ways, and then keeps only what they agree on.
part calls, columns, endless, expressions, loops, slots

import /src/checks { Check }
import /src/script/naming { Role }
import /src/script/roles { Roles }
import /src/script/syntax {
  Argument, Assignment, Branch, Chain, Expression, FunctionId, Key, Loop, Slot, Parameter, Pattern,
  Script, Span, Statement, Target, VariableId,
}
import /src/tracing/tracer { Outline, Round, Route }
import ./chart
import ./history { History }
import ./numbers { Number }
import ./readings { Reading }
import ./states { State }
import ./values { Origin, Value, unknown }

const max_steps = 5_000_000

// A script that was parsed in detail, with what every size's run of it shares.
pub type Course {
  script: read Script,
  outline: Outline,
  columns: [Text],
  column_of: List<Size?>,  // by variable
  flows: Map<Span, List<Target>>,
  watched: [Target],
}

// A run also notes the last count that's assigned at each of the `watched` places.
pub fn Course.new(script: Script, columns: [Text], watched: [Target] = []) -> Course {
  column_of = script.variables.map(variable => find_column(columns, variable.name))
  var flows = Map<Span, List<Target>>()
  for flow in script.flows { flows.get_or_insert(flow.source, []).push(flow.target) }
  Course { script, outline: tracer.outline(script), columns, column_of, flows, watched }
}

pub data Run {
  readings: Map<Check, Reading> = Map(),  // A check that's left out isn't reached.
  assigned: Map<Target, Reading> = Map(),
  placed: Set<Size> = Set(),  // the columns whose numbers were put somewhere
  is_stopped: Bool = false,   // by an error that the size leads to, or by taking too long
}

pub fn Run.at(self, check: Check) -> Reading {
  if @is_stopped { :unknown } else { @readings.get(check) else :unreached }
}

pub fn Run.last_at(self, place: Target) -> Reading {
  if @is_stopped { :unknown } else { @assigned.get(place) else :unreached }
}

type Stopped {}

// The states in which the innermost loop or function has been left.
data Jumps {
  broken: State = states.dead,
  continued: State = states.dead,
  returned: State = states.dead,
}

data Runner {
  course: read Course,
  script: read Script,
  size: [Number]?,
  endless: Set<Int>,  // the lines of the generators' loops that went on too long in an earlier try
  naming: Roles,
  roles: Map<Target, Role?> = Map(),  // as `naming` gave them, since that's slow
  found: Run = Run {},
  state: State = State {},
  history: History = History(),
  entry_points: Set<FunctionId> = Set(),
  frames: List<Frame> = [],
  jumps: Jumps = Jumps {},
  changed: Set<VariableId> = Set(),  // the slots assigned or lost since the innermost `try` began
  route: Route = [],
  rounds: List<Round> = [],
  steps: Int = 0,
  step_limit: Int = max_steps,
  // of the outermost `while` with a `yield` that's being stepped through
  yielding_line: Int? = none,
  pauses: Int = 0,       // how many times a generator has been left at a `yield` for good
  choices: Int = 0,      // how many tests have been taken both ways
  chart_tests: Int = 0,  // how many tests have depended on the chart
  // The last test that decided on coming here can't be worked out.
  is_assumed: Bool = false,
  is_in_comment: Bool = false,
  is_in_entry_point: Bool = false,
}

// With no size, it takes every test both ways, which finds the places that the columns have.
pub fn Course.run(self, size: [Number]?) -> Run {
  var endless = Set<Int>()
  loop {
    var runner = Runner { course: self, script: @script, size, endless, naming: Roles(@script) }
    runner.run_script() catch e {
      if e is Endless(long) {
        endless.add(long.line)
        continue
      }

      runner.found.is_stopped = true
    }

    return runner.found
  }
}

fn Runner.run_script(edit self) {
  loop {
    @found = Run { placed: @found.placed }
    @entry_points = Set.of(@course.outline.entry_points)
    (@state, @steps, @is_assumed, @is_in_entry_point) = (State {}, 0, false, false)
    @run(@script.body)
    @run_entry_points()
    if @history.settle() { return }
  }
}

fn Runner.spend(edit self, steps: Int) {
  @steps += steps
  if @steps > @step_limit {
    @blame_generator()
    fail Stopped {}
  }
}

// Ends a path at an error that the size's own numbers lead to. Python never runs a comment.
fn Runner.crash(edit self) {
  if @size is not none and not @is_in_comment { fail Stopped {} }
  @state = states.dead
}

fn Runner.run(edit self, block: [Statement]) {
  max_depth 900

  for at, statement in block {
    if not @state.is_live { return }
    (was_assumed, pauses) = (@is_assumed, @pauses)
    @step(statement)

    // What follows a statement only depends on the tests in it if it can be jumped out of.
    if (@state.is_live and @is_assumed == was_assumed) or may_jump(block[at..at + 1]) { continue }
    @is_assumed = was_assumed
    if not @state.is_live and not was_assumed and @pauses == pauses { @crash() }
  }
}

// `is_in_loop` says that a `break` or a `continue` doesn't count, since it stays inside.
fn may_jump(block: [Statement], is_in_loop: Bool = false) -> Bool {
  block.any(statement => match statement {
    :leave(_) => true
    :break_loop | :continue_loop => not is_in_loop
    :branch(branch) => may_jump(branch.yes, is_in_loop) or may_jump(branch.no, is_in_loop)
    :repeat(repeated) => may_jump(repeated.body, true) or may_jump(repeated.otherwise, is_in_loop)
    :cleaned_up(inner) => may_jump(inner, is_in_loop)
    :assign(_) | :check(_, _) | :evaluate(_) | :overwrite(_) | :stop => false
  })
}

fn Runner.step(edit self, statement: Statement) {
  @spend(1)
  match statement {
    :assign(assignment) => @assign(assignment)
    :check(id, count) => @visit_requirement(id, count)
    :evaluate(expression) => _ = @evaluate(expression)
    :overwrite(key) => @overwrite(key)
    :branch(branch) => if branch.test is some(test) {
      @branch(test, branch)
    } else {
      @attempt(branch)
    }
    :stop => @state = states.dead
    :repeat(repeated) => @repeat(repeated)
    :break_loop => @jumps.broken.take_in(@leave())
    :continue_loop => @jumps.continued.take_in(@leave())
    :leave(result) => {
      @state.result = @evaluate(result)
      @jumps.returned.take_in(@leave())
    }
    :cleaned_up(inner) => @run_cleaned_up(inner)
  }
}

fn Runner.branch(edit self, test: Expression, branch: Branch) {
  if @decide(@evaluate(test)) is some(holds) {
    return @run(if holds { branch.yes } else { branch.no })
  }

  other = @fork()
  @run(branch.yes)
  @run_otherwise(branch.no, other)
}

// Takes the other way from where it forked off, and joins the two.
fn Runner.run_otherwise(edit self, block: [Statement], take fork: State) {
  first = replace(edit @state, fork)
  @is_assumed = true
  @run(block)
  @rejoin(first)
  @is_assumed = true
}

// Returns none if the test has to be taken both ways.
fn Runner.decide(edit self, test: Value) -> Bool? {
  if test.origin.is_from_chart() { @chart_tests += 1 }
  holds = if @size is none { none } else { test.truth() }
  @is_assumed = holds is none
  if @is_assumed { @choices += 1 }
  holds
}

fn Runner.fork(edit self) -> State {
  @spend((@state.values.size + @state.slots.size) / 4)
  @state
}

fn Runner.rejoin(edit self, take other: State) { @state.take_in(other) }

fn Runner.leave(edit self) -> State { replace(edit @state, states.dead) }

fn Runner.assign(edit self, assignment: Assignment) {
  if assignment.value.form is :apply(:earlier, _) and assignment.patterns is [:single(target)] {
    return @rewind(target.variable)
  }

  value = @evaluate(assignment.value)
  if not @state.is_live { return }
  if assignment.in_place is some(key) and value.number() is none { @overwrite(key) }
  for pattern in assignment.patterns { @unpack(pattern, value) }
  if assignment.plain_target() is some(target) { @watch(target) }
}

fn Runner.watch(edit self, place: Target) {
  if @is_in_comment or not @course.watched.has(place) { return }
  value = @state.values.get(place.variable)
    else @state.slots.get(place.variable)
    else panic("it was just assigned")
  @found.assigned[place] = if value.number() is some(count) { :met(count) } else { :unknown }
}

fn Runner.unpack(edit self, pattern: Pattern, value: Value) {
  match pattern {
    :single(target) => {
      is_empty_tally = value.origin is :written and value.truth() == false
      @bind(target, @named(target, value, if is_empty_tally { :fixed } else { :measurement }))
    }
    :rest(inner) => @unpack(inner, value.any_part())
    :several(parts) => for at, part in parts {
      if value.content is :tuple(items) and items.size == parts.size {
        @unpack(part, items[at])
      } else {
        if at == 0 and @script.has_lazy_code { @overwrite(:anything) }
        @unpack(part, value.any_part())
      }
    }
  }
}

fn Runner.visit_requirement(edit self, id: Size, count: Expression) {
  if @is_in_comment { return }
  before = if count.form is :variable(_) { none } else { @fork() }
  @is_in_comment = true
  value = @evaluate(count)
  @is_in_comment = false
  number = if @state.is_live { value.number() } else { none }
  if take before is some(state) { @state = state }
  for check in @course.outline.requirements[id] {
    :requirement(multiple, _) = check.demand else panic("it's a requirement's check")
    @note(check, readings.of_requirement(number, multiple))
  }
}

fn Runner.visit_division(edit self, span: Span, count: Value, divisor: Value) {
  if @is_in_comment { return }
  for division in @course.outline.divisions.get(@route + [span]) else return {
    @spend(1)
    is_other_round = division.rounds.any(its => {
      @rounds.any(round => round.source == its.source and round.index != its.index)
    })

    if is_other_round { continue }
    :division(_, fixed) = division.check.demand else panic("it's a division's check")
    by = divisor.number() else fixed.map(n => Number.of(n))
    @note(division.check, readings.of_division(count.number(), by))
  }
}

fn Runner.note(edit self, check: Check, reading: Reading) {
  edit so_far = @found.readings.get_or_insert(check, :unreached)
  so_far = so_far.then(reading)
}
