// Steps through a script with one size's numbers, and notes the count at each check. Where a test
// can't be worked out it takes both ways, and then keeps only what they agree on.
part calls, columns, expressions, loops, slots

import /src/checks { Check }
import /src/script/naming { Role }
import /src/script/roles { Occasion, Roles }
import /src/script/syntax {
  Argument, Assignment, Branch, Chain, Expression, FunctionId, Key, Loop, Slot, Parameter, Pattern,
  Script, Span, Statement, Target, VariableId,
}
import /src/tracing/tracer { Outline, Round, Route }
import ./chart
import ./history { History }
import ./numbers { Number }
import ./readings { Reading }
import ./states { State }
import ./stops { Budget, Error, Footing, Stop }
import ./values { Origin, Value, unknown }

// A script that was parsed in detail, with what every size's run of it shares.
pub type Course {
  script: read Script,
  outline: Outline,
  columns: [Text],
  column_of: List<Size?>,  // by variable
  flows: Map<Span, List<Target>>,
  watched: [Target],
}

// A run also notes the last count that's assigned at each of the `watched` places.
pub fn Course.new(script: Script, columns: [Text], watched: [Target] = []) -> Course {
  column_of = script.variables.map(variable => find_column(columns, variable.name))
  var flows = Map<Span, List<Target>>()
  for flow in script.flows { flows.get_or_insert(flow.source, []).push(flow.target) }
  Course { script, outline: tracer.outline(script), columns, column_of, flows, watched }
}

pub data Run {
  readings: Map<Check, Reading> = Map(),  // A check that's left out isn't reached.
  assigned: Map<Target, Reading> = Map(),
  placed: Set<Size> = Set(),  // the columns whose numbers were put somewhere
  is_stopped: Bool = false,   // stops.stet says why it may be
}

pub fn Run.at(self, check: Check) -> Reading {
  if @is_stopped { :unknown } else { @readings.get(check) else :unreached }
}

pub fn Run.last_at(self, place: Target) -> Reading {
  if @is_stopped { :unknown } else { @assigned.get(place) else :unreached }
}

// The states in which the innermost loop or function has been left.
data Jumps {
  broken: State = states.dead,
  continued: State = states.dead,
  returned: State = states.dead,
}

data Runner {
  course: read Course,
  script: read Script,
  size: [Number]?,
  budget: Budget,
  naming: Roles,
  roles: Map<Target, Role?> = Map(),  // as `naming` gave them, since that's slow
  found: Run = Run {},
  state: State = State {},
  history: History = History(),
  entry_points: Set<FunctionId> = Set(),
  frames: List<Frame> = [],
  jumps: Jumps = Jumps {},
  changed: Set<VariableId> = Set(),  // the slots assigned or lost since the innermost `try` began
  route: Route = [],
  rounds: List<Round> = [],
  footing: Footing = Footing(),
  choices: Int = 0,  // how many tests have been taken both ways
  is_in_comment: Bool = false,
  is_in_entry_point: Bool = false,
}

// With no size, it takes every test both ways, which finds the places that the columns have.
pub fn Course.run(self, size: [Number]?) -> Run {
  var endless = Set<Int>()
  loop {
    budget = Budget(endless)
    var runner = Runner { course: self, script: @script, size, budget, naming: Roles(@script) }
    runner.run_script() catch e {
      if e is Stop(:endless_generator(line)) {
        endless.add(line)
        continue
      }

      runner.found.is_stopped = true
    }

    return runner.found
  }
}

fn Runner.run_script(edit self) {
  loop {
    @found = Run { placed: @found.placed }
    @entry_points = Set.of(@course.outline.entry_points)
    (@state, @is_in_entry_point) = (State {}, false)
    @budget.refill()
    @footing.resume(Footing())
    @run(@script.body)
    @run_entry_points()
    if @history.settle() { return }
  }
}

// Stops the run if the error is the size's own doing. With no size, or in a comment, which Python
// never runs, that only ends this path.
fn Runner.meet(edit self, error: Error) {
  if error is :too_large(_) { @budget.fail_trial() }
  if not @footing.is_own_doing(error) { return }
  if @size is not none and not @is_in_comment { fail Stop.own_error }
  @state = states.dead
}

fn Runner.run(edit self, block: [Statement]) {
  max_depth 900

  for at, statement in block {
    if not @state.is_live { return }
    start = @footing
    @step(statement)
    if @state.is_live and @footing.is_assumed == start.is_assumed { continue }

    // If it can be jumped out of, what follows depends on its tests, and it's no dead end.
    if may_jump(block[at..at + 1]) { continue }
    @footing.resume(start)
    if not @state.is_live { @meet(:dead_end(start)) }
  }
}

// `is_in_loop` says that a `break` or a `continue` doesn't count, since it stays inside.
fn may_jump(block: [Statement], is_in_loop: Bool = false) -> Bool {
  block.any(statement => match statement {
    :leave(_) => true
    :break_loop | :continue_loop => not is_in_loop
    :branch(branch) => may_jump(branch.yes, is_in_loop) or may_jump(branch.no, is_in_loop)
    :repeat(repeated) => may_jump(repeated.body, true) or may_jump(repeated.otherwise, is_in_loop)
    :cleaned_up(inner) => may_jump(inner, is_in_loop)
    :assign(_) | :check(_, _) | :evaluate(_) | :overwrite(_) | :stop => false
  })
}

fn Runner.step(edit self, statement: Statement) {
  @budget.spend(1)
  match statement {
    :assign(assignment) => @assign(assignment)
    :check(id, count) => @visit_requirement(id, count)
    :evaluate(expression) => _ = @evaluate(expression)
    :overwrite(key) => @overwrite(key)
    :branch(branch) => if branch.test is some(test) {
      @branch(test, branch)
    } else {
      @attempt(branch)
    }
    :stop => @state = states.dead
    :repeat(repeated) => @repeat(repeated)
    :break_loop => @jumps.broken.take_in(@leave())
    :continue_loop => @jumps.continued.take_in(@leave())
    :leave(result) => {
      @state.result = @evaluate(result)
      @jumps.returned.take_in(@leave())
    }
    :cleaned_up(inner) => @run_cleaned_up(inner)
  }
}

fn Runner.branch(edit self, test: Expression, branch: Branch) {
  if @decide(@evaluate(test)) is some(holds) {
    return @run(if holds { branch.yes } else { branch.no })
  }

  other = @fork()
  @run(branch.yes)
  @run_otherwise(branch.no, other)
}

// Takes the other way from where it forked off, and joins the two.
fn Runner.run_otherwise(edit self, block: [Statement], take fork: State) {
  first = @take_as_reached(fork)
  @run(block)
  @rejoin(first)
  @footing.assume()
}

// Goes on from a state that the size may or may not come to, and returns the one that it was in.
fn Runner.take_as_reached(edit self, take state: State) -> State {
  @footing.assume()
  replace(edit @state, state)
}

// Returns none if the test has to be taken both ways.
fn Runner.decide(edit self, test: Value) -> Bool? {
  holds = if @size is none { none } else { test.truth() }
  @footing.note_test(test, is_worked_out: holds is not none)
  if holds is none { @choices += 1 }
  holds
}

fn Runner.fork(edit self) -> State {
  @budget.spend((@state.values.size + @state.slots.size) / 4)
  @state
}

fn Runner.rejoin(edit self, take other: State) { @state.take_in(other) }

fn Runner.leave(edit self) -> State { replace(edit @state, states.dead) }

fn Runner.assign(edit self, assignment: Assignment) {
  if assignment.value.form is :apply(:earlier, _) and assignment.patterns is [:single(target)] {
    return @rewind(target.variable)
  }

  value = @evaluate(assignment.value)
  if not @state.is_live { return }
  if assignment.in_place is some(key) and value.number() is none { @overwrite(key) }
  for pattern in assignment.patterns { @unpack(pattern, value) }
  if assignment.plain_target() is some(target) { @watch(target) }
}

fn Runner.watch(edit self, place: Target) {
  if @is_in_comment or not @course.watched.has(place) { return }
  value = @state.values.get(place.variable)
    else @state.slots.get(place.variable)
    else panic("it was just assigned")
  @found.assigned[place] = if value.number() is some(count) { :met(count) } else { :unknown }
}

fn Runner.unpack(edit self, pattern: Pattern, value: Value) {
  match pattern {
    :single(target) => @bind(target, @named(target, value, :assignment))
    :rest(inner) => @unpack(inner, value.any_part())
    :several(parts) => for at, part in parts {
      if value.content is :tuple(items) and items.size == parts.size {
        @unpack(part, items[at])
      } else {
        if at == 0 and @script.has_lazy_code { @overwrite(:anything) }
        @unpack(part, value.any_part())
      }
    }
  }
}

fn Runner.visit_requirement(edit self, id: Size, count: Expression) {
  if @is_in_comment { return }
  before = if count.form is :variable(_) { none } else { @fork() }
  @is_in_comment = true
  value = @evaluate(count)
  @is_in_comment = false
  number = if @state.is_live { value.number() } else { none }
  if take before is some(state) { @state = state }
  for check in @course.outline.requirements[id] {
    :requirement(multiple, _) = check.demand else panic("it's a requirement's check")
    @note(check, readings.of_requirement(number, multiple))
  }
}

fn Runner.visit_division(edit self, span: Span, count: Value, divisor: Value) {
  if @is_in_comment { return }
  for division in @course.outline.divisions.get(@route + [span]) else return {
    @budget.spend(1)
    is_other_round = division.rounds.any(its => {
      @rounds.any(round => round.source == its.source and round.index != its.index)
    })

    if is_other_round { continue }
    :division(_, fixed) = division.check.demand else panic("it's a division's check")
    by = divisor.number() else fixed.map(n => Number.of(n))
    @note(division.check, readings.of_division(count.number(), by))
  }
}

fn Runner.note(edit self, check: Check, reading: Reading) {
  edit so_far = @found.readings.get_or_insert(check, :unreached)
  so_far = so_far.then(reading)
}
