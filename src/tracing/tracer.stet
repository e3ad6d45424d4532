// Steps through a script with its measurements unknown, and notes each visit to a check.
part calls, divisions, expressions, loops, names, outline, slots, sorts

import /src/arithmetic/multiples { Divisor, Modulus, Multiple, Small }
import /src/arithmetic/sums { Fact, Sum, Unknown, constant }
import /src/arithmetic/unknowns { Definition, Known }
import /src/checks { Check, Visit }
import /src/script/constants { Constant, Constants }
import /src/script/naming { Role }
import /src/script/roles { Occasion, Roles }
import /src/script/roundings { Roundings }
import /src/script/syntax {
  Argument, Assignment, Expression, FunctionId, Key, Loop, Operation, Pattern, Refusal, Script,
  Requirement, Slot, Sort, Span, Statement, Target, VariableId,
}
import /src/script/wording { Amount, Numbers, Rule, Wording }
import ./algebra { Algebra, Count, Value }
import ./ledger { Entry, EntryId, Ledger, Passage }
import ./remainders/finder { Finder }
import ./remainders/leftovers
import ./states { State }

// Calls within calls and loops within loops multiply, so a short script could take forever.
const max_steps = 2_000_000

pub type Trace {
  pub readonly visits: Map<Check, List<Visit>>,  // in the order of their lines
  pub readonly definitions: List<Definition>,
  pub readonly known: Known,
  pub readonly roles: Set<(VariableId, Role)>,  // each way that a named number was taken
  // each place that names a count, and the unknowns in that count
  pub readonly counts: Map<Target, Set<Unknown>>,
  pub readonly freed: Set<Unknown>,
  // what a visit asks in place of its `fits`, if its rule names a number that the freed place
  // changes
  pub readonly moved: Map<(Check, Visit), Fact>,
  pub readonly roundings: Map<Target, Assignment>,  // where a count is rounded, or should be
}
  claim @known.follows_from(@definitions)

// Says that what's assigned at a place is always one of these multiples, as a suggestion does.
pub data Promise { place: Target, multiple: Multiple } where multiple.of > 0

// No requirement has this subject, since it isn't Python.
pub fn Promise.check(self) -> Check {
  Check { line: @place.line, subject: "the rounding", demand: :requirement(@multiple, none) }
}

// The states at each `break` and `continue` of the innermost loop, and each `return` of the
// innermost function.
data Jumps { breaks: List<State> = [], continues: List<State> = [], returns: List<State> = [] }

// What's been seen of the places that give a variable a value.
data Places {
  roles: Set<(VariableId, Role)> = Set(),
  counts: Map<Target, Set<Unknown>> = Map(),
  rounded: Map<Target, Assignment> = Map(),
  non_numbers: Set<Target> = Set(),  // those that may be given something else, at any time
  freed: Set<Unknown> = Set(),
}

data Tracer {
  // What it's asked, and what the script's text says.
  script: read Script,
  freeing: Target?,
  promises: [Promise],
  requirements: List<Demands>,
  naming: Roles,
  roundings: Roundings,
  excused_lines: Set<Int>,  // those marked `# remainder ok`

  // Where it is in the script, and what's known there.
  algebra: Algebra = Algebra(),
  state: State = State {},
  jumps: Jumps = Jumps {},
  functions: Functions = Functions {},
  route: Route = [],
  rounds: List<Round> = [],
  changed: List<VariableId> = [],             // each slot that has been assigned or lost, in order
  constants: Map<VariableId, Value> = Map(),  // globals that are the same whenever they're read
  stepped_rounds: Int = 1,
  steps: Int = 0,
  times_rounded: Int = 0,

  // What it has found.
  ledger: Ledger = Ledger(),
  finder: Finder = Finder(),
  places: Places = Places {},
  sightings: List<Sighting> = [],
  moved: Map<(Check, Visit), Fact> = Map(),
}

// With `freeing`, that place gets any whole number in place of what the script gives it, which
// stands for every way that it could be rounded. Each promise is checked like a requirement.
pub fn follow(script: Script, freeing: Target? = none, promises: [Promise] = []) -> Trace {
  // Each requirement that was read from a comment is among the checks.
  claim if succeeds {
    every written in script.requirements {
      any check, _ in result.visits {
        check.line == written.line
          and check.subject == written.subject
          and check.demand is :requirement(_, _)
      }
    }
  }

  var tracer = Tracer(script, read_requirements(script), freeing, promises)
  tracer.run_script()
  if freeing is not none { tracer.note_moved_rules() }
  tracer.finish()
}

fn Tracer.run_script(edit self) {
  {
    @run(@script.body)
    @run_entry_points()
  } catch TooDeep(_) {
    fail Refusal { line: none, reason: "the script is nested too deeply" }
  }
}

fn Tracer.new(
  script: Script,
  take requirements: List<Demands>,
  freeing: Target? = none,
  promises: [Promise] = [],
) -> Tracer {
  excuses =
    script.comments.filter(comment => comment.text.lower_ascii().starts_with("remainder ok"))
  Tracer {
    script,
    freeing,
    promises,
    requirements,
    naming: Roles(script),
    roundings: Roundings(script),
    excused_lines: Set.of(excuses.map(excuse => excuse.line)),
  }
}

fn Tracer.required(self) -> List<Check> {
  claim every id, requirement in @requirements {
    every multiple in requirement.multiples { result.has(@check_for(id, multiple)) }
  }

  var all = List<Check>()
  for id, requirement in @requirements {
    all.append(requirement.multiples.map(multiple => @check_for(id, multiple)))
  }

  all
}

fn Tracer.finish(self) -> Trace {
  // A requirement is listed even if it's never reached, and so is each visit to it.
  claim every id, requirement in @requirements {
    every multiple in requirement.multiples { result.visits.has(@check_for(id, multiple)) }
  }

  claim every at, entry in @ledger.entries {
    (result.visits.get(entry.check) is some(all) and all.has(entry.visit))
      or leftovers.is_kept(EntryId(at), @ledger.entries, @ledger.kept)
  }

  by_check = @ledger.visits_by_check()
  in_order = (by_check.keys() + @required()).sorted_by(check => check.line)
  var visits = Map<Check, List<Visit>>()
  for at, check in in_order {
    invariant every done in in_order[..at] { visits.has(done) }
    invariant every done, all in visits {
      if by_check.get(done) is some(seen) { all == seen.keys() }
    }

    visits[check] = if by_check.get(check) is some(seen) { seen.keys() } else { [] }
  }

  Trace {
    visits,
    definitions: @algebra.definitions,
    known: @algebra.known,
    roles: @places.roles,
    counts: @places.counts,
    freed: @places.freed,
    moved: @moved,
    roundings: @places.rounded.filter((place, _) => not @places.non_numbers.has(place)),
  }
}

fn Tracer.check_for(self, id: Size, multiple: Multiple) -> Check {
  written = @script.requirements[id]
  Check {
    line: written.line,
    subject: written.subject,
    demand: :requirement(multiple, @requirements[id].wording.label),
  }
}

fn Tracer.note_visit(edit self, take check: Check, value: Value, multiple: Multiple) {
  @ledger.add(Entry { check, visit: @state.visit(value, multiple, edit @algebra) })
}

// How much had been noted at some point.
data Progress { ledger: ledger.Mark, sightings: Size }

fn Tracer.progress(self) -> Progress {
  Progress { ledger: @ledger.mark(), sightings: @sightings.size }
}

fn Tracer.rewind(edit self, to: Progress) {
  @ledger.rewind(to.ledger)
  @sightings.truncate(to.sightings)
}

fn Tracer.visit_requirement(edit self, id: Size, count: Expression) {
  @sight_names(id)
  (path, followed, start) = (@state.path, @functions.followed, @progress())

  // A comment's parts share one empty span, and on line 1 so does all that the reader makes up.
  // Reading it any sooner could change which of the assignments before it count as rounded.
  @roundings.read_expression(count)
  value = @evaluate_comment(count)
  if not @state.is_live {
    fail Refusal { line: count.line, reason: "this count can't be worked out" }
  }

  // Python never runs a comment, so a call in one reaches no check, and rules nothing out by
  // raising.
  @state.path = path
  @functions.followed = followed
  @rewind(start)
  for multiple in copy @requirements[id].multiples {
    @note_visit(@check_for(id, multiple), value, multiple)
  }
}

fn Tracer.run(edit self, block: [Statement]) {
  max_depth 400

  for statement in block {
    if not @state.is_live { return }
    match statement {
      :assign(assignment) => @assign(assignment)
      :check(id, count) => @visit_requirement(id, count)
      :evaluate(expression) => _ = @evaluate(expression)
      :overwrite(key) => @overwrite(key)
      :branch(branch) => {
        var other = if branch.test is some(test) { @fork_on(test) } else { copy @state }
        first = @changed.size
        @run_side(branch.yes, branch)

        // What gives up on `yes` may find any of its changes made.
        if branch.test is none {
          for slot in @changed[first..] { _ = other.values.swap_remove(slot) }
        }

        swap(edit @state, edit other)
        @run_side(branch.no, branch)
        @rejoin([other])
      }
      :stop => @state = states.dead
      :repeat(repeated) => @repeat(repeated)
      :cleaned_up(inner) => @run_cleaned_up(inner)
      :break_loop => @jumps.breaks.push(@leave())
      :continue_loop => @jumps.continues.push(@leave())
      :leave(result) => {
        value = @evaluate(result)
        @finder.spot(result, value, @state, edit @algebra, edit @ledger)
        @state.result = value
        @jumps.returns.push(@leave())
      }
    }
  }
}

fn Tracer.run_side(edit self, block: [Statement], branch: syntax.Branch) {
  start = @ledger.mark()
  @run(block)
  if branch.test is none { @ledger.confine_leftovers(start) }
}

fn Tracer.assign(edit self, assignment: Assignment) {
  (times_rounded, first_new) = (@times_rounded, @algebra.definitions.size)
  value = @evaluate(assignment.value)
  if assignment.in_place is some(key) and value is :count(Count { kind: :unsure, .. }) {
    @overwrite(key)
  }

  @finder.spot(assignment.value, value, @state, edit @algebra, edit @ledger)
  for pattern in assignment.patterns { @finder.note_assigned(pattern, assignment.value) }

  // A count that only follows from others can't be rounded, since stitches would come from nowhere.
  is_unrounded = value is :count(Count { kind: :unsure, sum, .. })
    and sum.unknowns().any(unknown => unknown >= first_new)
  if assignment.plain_target() is some(target) {
    if is_unrounded or @times_rounded > times_rounded { @places.rounded[target] = assignment }
    for promise in copy @promises {
      if @state.is_live and promise.place == target {
        @note_visit(promise.check(), value, promise.multiple)
      }
    }
  }

  for pattern in assignment.patterns { @unpack(pattern, value) }
}

// Goes on where the fact holds, and returns the state where it doesn't.
fn Tracer.fork(edit self, fact: Fact) -> State {
  var other = @state
  other.assume(fact.opposite(), @algebra)
  @state.assume(fact, @algebra)
  other
}

fn Tracer.rejoin(edit self, take others: List<State>) {
  others.push(@leave())
  @state = states.merge_all(others, edit @algebra)
}

fn Tracer.leave(edit self) -> State { replace(edit @state, states.dead) }

fn Tracer.unpack(edit self, pattern: Pattern, value: Value) {
  match pattern {
    :single(target) => @bind(target, @named(target, value, :assignment))
    :rest(inner) => {
      var list = @algebra.any_value()
      list.allow(:other)
      @unpack(inner, list)
    }
    :several(parts) => for at, part in parts {
      item = if value is :tuple(items) and items.size == parts.size {
        items[at]
      } else {
        if at == 0 and @script.has_lazy_code { @overwrite(:anything) }
        @algebra.any_value()
      }

      @unpack(part, item)
    }
  }
}

// Replaces a number that's written in the script with an unknown, if it's a measurement.
fn Tracer.named(edit self, target: Target, value: Value, occasion: Occasion) -> Value {
  @naming.note_mark(target)
  :count(count) = value else return value
  source = count.source() else return value
  role = roles.choose(@naming.of(target), source, occasion)
  if role is :measurement { return @as_measurement(target) }
  if count.kind is :fixed { return value }
  @places.roles.add((target.variable, role))
  @algebra.fixed_number(count.sum, target.variable)
}

fn Tracer.as_measurement(edit self, target: Target) -> Value {
  @places.roles.add((target.variable, :measurement))
  @algebra.any_value()
}

fn Tracer.bind(edit self, target: Target, take value: Value) {
  variable = target.variable
  if target == @freeing {
    value = @algebra.any_value(:whole)
    @places.freed.extend(@algebra.count(value).sum.unknowns())
  }

  count = @algebra.count(value)
  @places.counts.get_or_insert(target, Set()).extend(count.sum.unknowns())
  if @state.is_live and value.sort() is not :number { @places.non_numbers.add(target) }
  @note_write(variable, value)
  @state.values[variable] = value

  // A `try` is followed along several paths, so even a single assignment may come up twice.
  if @script.variables[variable].is_set_once {
    @constants[variable] = if @constants.has(variable) { @algebra.any_value() } else { value }
  }
}

fn Tracer.look_up(edit self, variable: VariableId) -> Value {
  if @script.variables[variable].is_volatile or @is_lost(variable) { return @algebra.any_value() }
  if not @state.values.has(variable) { @state.values[variable] = @algebra.any_value() }
  @state.values.get(variable) else panic("it was just added")
}
