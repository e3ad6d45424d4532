// Finds checks that no whole number can meet together, however the script rounds it.
import ./analysis { Analysis }
import ./arithmetic/multiples { Whole }
import ./arithmetic/search
import ./arithmetic/sums { Fact }
import ./arithmetic/unknowns { Definition }
import ./checks { Check, Visit }
import ./exclusions
import ./script/syntax { Target }
import ./tracing/tracer { Trace }

// The place is none if the checks are on the very same count.
pub data Conflict { checks: List<Check>, place: Target? }

pub data Conflicts { all: List<Conflict> = [], is_complete: Bool = true }

data Entry { check: Check, visit: Visit, uses_freed: Bool }

fn entries(traced: Trace) -> List<Entry> {
  traced.visits.entry_list().flat_map(each => each.value.map(visit => {
    used = unknowns.behind([visit.fits], traced.definitions)
    Entry { check: each.key, visit, uses_freed: used.any(unknown => traced.freed.has(unknown)) }
  }))
}

pub fn find(analysis: Analysis) -> Conflicts {
  var found = Conflicts {}
  as_written = entries(analysis.traced)
  for (first, second) in clashing_pairs(as_written.map(entry => entry.visit.fits)) {
    found.add([as_written[first], as_written[second]], none, analysis.traced.definitions)
  }

  // A rounding that settles one check hides its conflict with another, so each is undone in turn.
  for target in analysis.suspects() {
    traced = tracer.follow(analysis.script, freeing: target)
    linked = linked_to_freed(traced)
    excluded = exclusions.find(linked.map(entry => entry.visit), traced.definitions)
    if not excluded.is_complete { found.is_complete = false }
    for set in excluded.sets {
      found.add(set.map(at => linked[at]), target, traced.definitions)
    }
  }

  found
}

fn clashing_pairs(facts: [Fact]) -> List<(Int, Int)> {
  // If no whole number has both of the remainders that are asked of one count, the pair is found.
  claim every second in 0..facts.size {
    every first in 0..second {
      if clash(facts[first], facts[second]) { result.has((first, second)) }
    }
  }

  var pairs = List<(Int, Int)>()
  for second, b in facts {
    for first, a in facts[..second] {
      invariant every j in 0..second {
        every i in 0..j {
          if clash(facts[i], facts[j]) { pairs.has((i, j)) }
        }
      }

      if a.sum == b.sum and a.multiple.excludes(b.multiple) { pairs.push((first, second)) }
    }
  }

  pairs
}

spec fn clash(a: Fact, b: Fact) -> Bool {
  a.sum == b.sum and every x: Whole { not (a.multiple.has(x.n) and b.multiple.has(x.n)) }
}

fn linked_to_freed(traced: Trace) -> List<Entry> {
  all = entries(traced)
  terms = traced.freed.map(unknown => sums.Term { unknown, factor: 1 })
  freed = Fact { ..sums.always_true, sum: sums.Sum { terms } }
  groups = search.group_numbers(all.map(entry => entry.visit.fits) + [freed], traced.definitions)
  var linked = List<Entry>()
  for at, entry in take all {
    if groups[at] == groups.last() { linked.push(entry) }
  }

  linked
}

fn Conflicts.add(edit self, members: [Entry], place: Target?, definitions: [Definition]) {
  if place is not none and not members.any(member => member.uses_freed) { return }
  named = Set.of(members.map(member => member.check))
  if named.size < 2 or @all.any(known => known.checks.all(check => named.has(check))) { return }

  // Checks on the two sides of an `if` never have to be met together.
  reached = search.solve(definitions, members.flat_map(member => member.visit.path))
  if reached is :undecided { @is_complete = false }
  if reached is not :possible or is_avoidable(members.map(member => member.visit), definitions) {
    return
  }

  @all.retain(known => not named.all(check => known.checks.has(check)))
  @all.push(Conflict { checks: named.keys().sorted_by(check => check.line), place })
}

// Says whether meeting the other checks keeps the script away from one of them, as making `n` odd
// does for a division under `if n % 2 == 0`.
fn is_avoidable(visits: [Visit], definitions: [Definition]) -> Bool {
  for at, visit in visits {
    others = (visits[..at] + visits[at + 1..]).flat_map(other => other.facts())
    if visit.path.all(fact => others.has(fact)) { continue }
    if search.solve(definitions, copy others + copy visit.path) is :impossible
        and search.solve(definitions, others) is not :impossible {
      return true
    }
  }

  false
}
