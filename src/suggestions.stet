// Looks for one rounding that fixes as many checks as it can. The search only proposes a rounding.
// What it's said to fix comes from editing the script's text, and checking that from the start.
import ./analysis { Analysis }
import ./arithmetic/multiples { Multiple, any_whole }
import ./arithmetic/search
import ./arithmetic/sums { Fact, Sum, Unknown }
import ./checks { Check, Visit }
import ./printable
import ./script/rewrite { Change }
import ./script/syntax { Assignment }
import ./tracing/tracer { Trace }

// These bound the search for one check, and the ways of combining checks that are kept at once.
const max_multiple = 1000
const work_per_check = 60_000
const max_plans = 200

pub data Suggestion { change: Change, multiple: Multiple, fixes: List<Check> }

data Plan { multiple: Multiple, fix_count: Int }
data Proposal { line: Int, assignment: Assignment, plan: Plan }

// Each suggestion works by itself, and they all work together.
pub fn find(analysis: Analysis) -> List<Suggestion> {
  var accepted = List<Suggestion>()
  for proposal in proposals(analysis) {
    suggestion = confirm(proposal, analysis) else continue
    if accepted.any(other => other.change.overlaps(suggestion.change)) { continue }
    fixed = accepted.flat_map(other => other.fixes)
    if suggestion.fixes.all(check => fixed.has(check)) { continue }

    together = fixed_by(accepted.map(other => other.change) + [suggestion.change], analysis)
    if (fixed + suggestion.fixes).all(check => together.has(check)) { accepted.push(suggestion) }
  }

  accepted.sorted_by(suggestion => suggestion.change.line)
}

fn confirm(proposal: Proposal, analysis: Analysis) -> Suggestion? {
  multiple = proposal.plan.multiple
  rounding = rewrite.rounding(analysis.script, proposal.assignment.value, multiple)
  change = Change.of(analysis.script, proposal.assignment.span, rounding)
  if change.code.any(line => printable.line(line) != line) { return none }
  fixes = fixed_by([change], analysis)
  if fixes.is_empty() { return none }
  Suggestion { change, multiple, fixes }
}

fn fixed_by(changes: [Change], before: Analysis) -> List<Check> {
  text = rewrite.pasted(before.script.text, changes)

  // An edit that makes the script unreadable, as by nesting it too deeply, fixes nothing.
  after = Analysis.of(text) catch syntax.Refusal(_) { return [] }
  improvements(before, after)
}

// Returns the problems that are gone, or nothing if there's a new one.
fn improvements(before: Analysis, after: Analysis) -> List<Check> {
  // All that a rounding is said to fix is guaranteed after it, and it breaks nothing.
  claim every check in result { before.is_problem(check) and after.is_guaranteed(check) }
  claim if not result.is_empty() { is_no_worse(before, after) }

  // An edit can also take a check away, as by making a division one that never runs.
  is_harmless = after.verdicts.all(
    (check, verdict) => verdict is :guaranteed or before.is_problem(check)
  )
    and before.verdicts.all(
      (check, verdict) => verdict is not :guaranteed or after.is_guaranteed(check)
    )
  if is_harmless {
    before.problems().filter(check => after.is_guaranteed(check))
  } else {
    []
  }
}

// What was guaranteed still is, and each problem was there before.
pub spec fn is_no_worse(before: Analysis, after: Analysis) -> Bool {
  (every check, _ in before.verdicts {
    if before.is_guaranteed(check) { after.is_guaranteed(check) }
  })
    and every check, _ in after.verdicts {
      if after.is_problem(check) { before.is_problem(check) }
    }
}

// The best come first. Of two that fix as much, the later one disturbs less of the script.
fn proposals(analysis: Analysis) -> List<Proposal> {
  var found = List<Proposal>()
  for target in analysis.suspects() {
    assignment = analysis.traced.roundings.get(target) else continue
    plan = best_plan(tracer.follow(analysis.script, freeing: target), analysis) else continue
    if plan.fix_count > 0 { found.push(Proposal { line: target.line, assignment, plan }) }
  }

  found.sorted_by(proposal => (-proposal.plan.fix_count, -proposal.line))
}

// Chooses the freed count's multiple, which has to keep all that's guaranteed already.
fn best_plan(traced: Trace, analysis: Analysis) -> Plan? {
  scales = scales_of(traced)
  var plans: List<Plan> = [Plan { multiple: any_whole, fix_count: 0 }]
  for check, visits in traced.visits {
    period = period_of(visits.flat_map(visit => visit.facts()), scales) else continue
    gain = if analysis.is_problem(check) { 1 } else { 0 }
    var next: List<Plan> = if gain > 0 { copy plans } else { [] }
    for good in multiples_that_meet(visits, period, traced) {
      for plan in plans {
        multiple = plan.multiple.both(good) else continue
        next.push(Plan { multiple, fix_count: plan.fix_count + gain })
      }
    }

    var seen = Set<Multiple>()
    plans = next.sorted_by(plan => (-plan.fix_count, plan.multiple.of))
    plans.retain(plan => seen.add(plan.multiple))
    plans.truncate(max_plans)
  }

  plans.first()
}

// The widest multiples for the freed count that guarantee a check.
fn multiples_that_meet(visits: [Visit], period: Int, traced: Trace) -> List<Multiple> {
  var good = List<Multiple>(), work_left = work_per_check
  for of in 1..=min(period, max_multiple) {
    if period % of != 0 { continue }
    for plus in 0..of {
      if work_left <= 0 { return good }
      multiple = Multiple { of, plus }
      if good.any(wider => wider.includes(multiple)) { continue }
      if is_met_given(multiple, visits, traced, edit work_left) { good.push(multiple) }
    }
  }

  good
}

fn is_met_given(multiple: Multiple, visits: [Visit], traced: Trace, edit work_left: Int) -> Bool {
  given = traced.freed.map(unknown => Fact { sum: Sum.of(unknown), multiple })
  never_fails = visits.all(visit => [visit.fits, visit.is_whole].all(needed => {
    facts = copy given + copy visit.path + [needed.opposite()]
    search.solve_within(traced.definitions, facts, edit work_left) is :impossible
  }))

  never_fails
    and visits.any(
      visit => search.solve_within(traced.definitions, copy given + visit.path, edit work_left)
        is :possible
    )
}

// For each unknown that depends on the freed count, its remainder by m repeats when that count
// grows by m times its scale.
fn scales_of(traced: Trace) -> Map<Unknown, Int> {
  var scales = Map.of(traced.freed.keys(), unknown => (unknown, 1))
  for unknown, definition in traced.definitions {
    inner = lcm(definition.inputs().filter_map(input => scales.get(input))) else continue
    scales[unknown] = limited(
      inner * match definition {
        :quotient(_, divisor) => divisor
        :only_if(fact, _) => fact.multiple.of
        :free | :product(_, _) => 1
      }
    )
  }

  scales
}

// Returns none if the facts don't depend on the freed count.
fn period_of(facts: [Fact], scales: Map<Unknown, Int>) -> Int? {
  lcm(facts.flat_map(fact => {
    fact.sum.unknowns().filter_map(unknown => limited(fact.multiple.of * (try scales.get(unknown))))
  }))
}

fn lcm(numbers: [Int]) -> Int? {
  var common: Int = try numbers.first()
  for number in numbers { common = limited(common / common.gcd(number) * number) }
  common
}

fn limited(modulus: Int) -> Int { Multiple(modulus, 0).of }
