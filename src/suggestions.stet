// Looks for one rounding that fixes as many checks as it can. The search only proposes a rounding.
// What it's said to fix comes from editing the script's text, and checking that from the start.
import ./analysis { Analysis }
import ./arithmetic/multiples { Multiple, any_whole }
import ./arithmetic/search
import ./arithmetic/sums { Fact, Sum, Unknown }
import ./checks { Check, Visit }
import ./printable
import ./script/rewrite { Change }
import ./script/syntax { Assignment, Script, Target }
import ./tracing/tracer { Promise, Trace }

// These bound the search for one check, and the ways of combining checks that are kept at once.
const max_multiple = 1000
const work_per_check = 60_000
const max_plans = 200

pub data Rounding { change: Change, promise: Promise }
pub data Suggestion { rounding: Rounding, fixes: List<Check> }

data Plan { multiple: Multiple, fix_count: Int }
data Proposal { place: Target, assignment: Assignment, plan: Plan }

pub fn find(analysis: Analysis) -> List<Suggestion> {
  // Each suggestion works by itself, and they all work together.
  claim if succeeds {
    every each in result { was_checked([each.rounding], each.fixes, analysis) }
  }

  claim if succeeds and not result.is_empty() { were_checked_together(result, analysis) }

  var accepted = List<Suggestion>()
  for proposal in proposals(analysis) {
    rounding = written_out(proposal, analysis.script) else continue
    if accepted.any(other => other.rounding.change.overlaps(rounding.change)) { continue }
    fixes = fixed_by([rounding], analysis)
    if fixes.all(check => accepted.any(other => other.fixes.has(check))) { continue }

    all = (accepted + [Suggestion { rounding, fixes }]).sorted_by(each => each.rounding.change.line)
    if work_together(all, analysis) { accepted = all }
  }

  accepted
}

fn work_together(all: [Suggestion], before: Analysis) -> Bool {
  claim if result { were_checked_together(all, before) }

  together = fixed_by(all.map(each => each.rounding), before)
  not together.is_empty() and all.flat_map(each => each.fixes).all(check => together.has(check))
}

pub spec fn were_checked_together(all: [Suggestion], before: Analysis) -> Bool {
  was_checked(all.map(each => each.rounding), all.flat_map(each => each.fixes), before)
}

// The lines were pasted into the script as they're shown, and that was checked from the start. Each
// rounding was then always its multiple, the fixes were guaranteed, and nothing was broken.
pub spec fn was_checked(roundings: [Rounding], fixes: [Check], before: Analysis) -> Bool {
  any Analysis.of(text, promises) returned after {
    text == edited(before.script, roundings)
      and promises == roundings.map(each => each.promise)
      and (every promise in promises { after.is_guaranteed(promise.check()) })
      and (every check in fixes { after.is_guaranteed(check) })
      and is_no_worse(before, after)
  }
}

fn written_out(proposal: Proposal, script: Script) -> Rounding? {
  Proposal { place, assignment, plan } = proposal
  statement = assignment.span else panic("only a plain `=` is among the roundings")
  change = Change.of(script, statement, rewrite.rounding(script, assignment.value, plan.multiple))
  if change.code.any(line => printable.line(line) != line) { return none }
  Rounding { change, promise: Promise { place, multiple: plan.multiple } }
}

pub fn edited(script: Script, roundings: [Rounding]) -> Text {
  rewrite.pasted(script.text, roundings.map(each => each.change))
}

fn fixed_by(roundings: [Rounding], before: Analysis) -> List<Check> {
  claim if not result.is_empty() { was_checked(roundings, result, before) }

  promises = roundings.map(each => each.promise)

  // An edit that makes the script unreadable, as by nesting it too deeply, fixes nothing.
  after = Analysis.of(edited(before.script, roundings), promises) catch syntax.Refusal(_) {
    return []
  }

  if not promises.all(promise => after.is_guaranteed(promise.check())) { return [] }
  improvements(before, after)
}

// Returns the problems that are gone, or nothing if there's a new one.
fn improvements(before: Analysis, after: Analysis) -> List<Check> {
  // All that a rounding is said to fix is guaranteed after it, and it breaks nothing.
  claim every check in result { before.is_problem(check) and after.is_guaranteed(check) }
  claim if not result.is_empty() { is_no_worse(before, after) }

  // An edit can also take a check away, as by making a division one that never runs.
  is_harmless = after.verdicts.all(
    (check, verdict) => verdict is :guaranteed or before.is_problem(check)
  )
    and before.verdicts.all(
      (check, verdict) => verdict is not :guaranteed or after.is_guaranteed(check)
    )
  if is_harmless {
    before.problems().filter(check => after.is_guaranteed(check))
  } else {
    []
  }
}

// What was guaranteed still is, and each problem was there before.
pub spec fn is_no_worse(before: Analysis, after: Analysis) -> Bool {
  (every check, _ in before.verdicts {
    if before.is_guaranteed(check) { after.is_guaranteed(check) }
  })
    and every check, _ in after.verdicts {
      if after.is_problem(check) { before.is_problem(check) }
    }
}

// The best come first. Of two that fix as much, the later one disturbs less of the script.
fn proposals(analysis: Analysis) -> List<Proposal> {
  var found = List<Proposal>()
  for target in analysis.suspects() {
    assignment = analysis.traced.roundings.get(target) else continue
    plan = best_plan(tracer.follow(analysis.script, freeing: target), analysis) else continue
    if plan.fix_count > 0 { found.push(Proposal { place: target, assignment, plan }) }
  }

  found.sorted_by(proposal => (-proposal.plan.fix_count, -proposal.place.line))
}

// Chooses the freed count's multiple, which has to keep all that's guaranteed already.
fn best_plan(traced: Trace, analysis: Analysis) -> Plan? {
  scales = scales_of(traced)
  var plans: List<Plan> = [Plan { multiple: any_whole, fix_count: 0 }]
  for check, visits in traced.visits {
    period = period_of(visits.flat_map(visit => visit.facts()), scales) else continue
    gain = if analysis.is_problem(check) { 1 } else { 0 }
    var next: List<Plan> = if gain > 0 { copy plans } else { [] }
    for good in multiples_that_meet(visits, period, traced) {
      for plan in plans {
        multiple = plan.multiple.both(good) else continue
        next.push(Plan { multiple, fix_count: plan.fix_count + gain })
      }
    }

    var seen = Set<Multiple>()
    plans = next.sorted_by(plan => (-plan.fix_count, plan.multiple.of))
    plans.retain(plan => seen.add(plan.multiple))
    plans.truncate(max_plans)
  }

  plans.first()
}

// The widest multiples for the freed count that guarantee a check.
fn multiples_that_meet(visits: [Visit], period: Int, traced: Trace) -> List<Multiple> {
  var good = List<Multiple>(), work_left = work_per_check
  for of in 1..=min(period, max_multiple) {
    if period % of != 0 { continue }
    for plus in 0..of {
      if work_left <= 0 { return good }
      multiple = Multiple { of, plus }
      if good.any(wider => wider.includes(multiple)) { continue }
      if is_met_given(multiple, visits, traced, edit work_left) { good.push(multiple) }
    }
  }

  good
}

fn is_met_given(multiple: Multiple, visits: [Visit], traced: Trace, edit work_left: Int) -> Bool {
  given = traced.freed.map(unknown => Fact { sum: Sum.of(unknown), multiple })
  never_fails = visits.all(visit => [visit.fits, visit.is_whole].all(needed => {
    facts = copy given + copy visit.path + [needed.opposite()]
    search.solve_within(traced.definitions, facts, edit work_left) is :impossible
  }))

  never_fails
    and visits.any(
      visit => search.solve_within(traced.definitions, copy given + visit.path, edit work_left)
        is :possible
    )
}

// For each unknown that depends on the freed count, its remainder by m repeats when that count
// grows by m times its scale.
fn scales_of(traced: Trace) -> Map<Unknown, Int> {
  var scales = Map.of(traced.freed.keys(), unknown => (unknown, 1))
  for unknown, definition in traced.definitions {
    inner = lcm(definition.inputs().filter_map(input => scales.get(input))) else continue
    scales[unknown] = limited(
      inner * match definition {
        :quotient(_, divisor) => divisor
        :only_if(fact, _) => fact.multiple.of
        :free | :product(_, _) => 1
      }
    )
  }

  scales
}

// Returns none if the facts don't depend on the freed count.
fn period_of(facts: [Fact], scales: Map<Unknown, Int>) -> Int? {
  lcm(facts.flat_map(fact => {
    fact.sum.unknowns().filter_map(unknown => limited(fact.multiple.of * (try scales.get(unknown))))
  }))
}

fn lcm(numbers: [Int]) -> Int? {
  var common: Int = try numbers.first()
  for number in numbers { common = limited(common / common.gcd(number) * number) }
  common
}

fn limited(modulus: Int) -> Int { Multiple(modulus, 0).of }
