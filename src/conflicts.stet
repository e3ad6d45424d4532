// Finds checks that no whole number can meet together, however the script rounds it.
import ./analysis { Analysis }
import ./arithmetic/multiples { Whole }
import ./arithmetic/search { Answer }
import ./arithmetic/sums { Fact, Values }
import ./arithmetic/unknowns { Definition }
import ./checks { Check, Visit }
import ./exclusions
import ./script/syntax { Target }
import ./tracing/tracer { Trace }

// The place is none if the checks are on the very same count.
pub data Conflict { checks: List<Check>, place: Target? }

pub data Conflicts { all: List<Conflict> = [], is_complete: Bool = true }

data Entry { check: Check, visit: Visit, uses_freed: Bool }

pub fn find(analysis: Analysis) -> Conflicts {
  // If no whole number has both of the remainders that are asked of one count, those two checks are
  // named, unless the report says that there may be more conflicts.
  claim if succeeds and result.is_complete { result.names_each_clash(analysis.traced) }

  // No numbers meet a conflict's checks, even if its place is given any whole number.
  claim if succeeds {
    every conflict in result.all { is_real(conflict, analysis) }
  }

  var found = on_one_count(analysis.traced)
  spec pairs = found

  // A rounding that settles one check hides its conflict with another, so each is undone in turn.
  for target in analysis.suspects() {
    invariant found.extends(pairs)
    invariant every conflict in found.all { is_real(conflict, analysis) }

    found.search(tracer.follow(analysis.script, freeing: target), target)
  }

  found
}

fn entries(traced: Trace) -> List<Entry> {
  claim every entry in result { entry.is_in(traced) }
  claim every check, visits in traced.visits {
    every visit in visits {
      any entry in result { entry.check == check and entry.visit == visit }
    }
  }

  var all = List<Entry>()
  for check, visits in traced.visits {
    all.append(visits.map(visit => Entry { check, visit, uses_freed: uses_freed(visit, traced) }))
  }

  all
}

fn uses_freed(visit: Visit, traced: Trace) -> Bool {
  unknowns.behind([visit.fits], traced.definitions).any(unknown => traced.freed.has(unknown))
}

fn on_one_count(traced: Trace) -> Conflicts {
  claim if result.is_complete { result.names_each_clash(traced) }
  claim every conflict in result.all { conflict.place is none and conflict.is_true_of(traced) }

  var found = Conflicts {}
  all = entries(traced)
  pairs = clashing_pairs(all.map(entry => entry.visit.fits))
  for at, (first, second) in pairs {
    invariant every conflict in found.all { conflict.place is none and conflict.is_true_of(traced) }
    invariant every (i, j) in pairs[..at] { found.covers(all[i], all[j], traced) }

    found.add([all[first], all[second]], none, traced)
  }

  prove every j in 0..all.size {
    every i in 0..j { found.covers(all[i], all[j], traced) }
  }

  prove every j in 0..all.size {
    every i in 0..j { found.covers(all[j], all[i], traced) }
  }

  prove every a in all {
    every b in all { found.covers(a, b, traced) }
  }

  found
}

fn clashing_pairs(facts: [Fact]) -> List<(Int, Int)> {
  // If no whole number has both of the remainders that are asked of one count, the pair is found.
  claim every second in 0..facts.size {
    every first in 0..second {
      if exclude(facts[first], facts[second]) { result.has((first, second)) }
    }
  }

  claim every (i, j) in result { 0 <= i < j < facts.size and exclude(facts[i], facts[j]) }

  var pairs = List<(Int, Int)>()
  for second, b in facts {
    for first, a in facts[..second] {
      invariant every j in 0..second {
        every i in 0..j {
          if exclude(facts[i], facts[j]) { pairs.has((i, j)) }
        }
      }

      if a.sum == b.sum and a.multiple.excludes(b.multiple) { pairs.push((first, second)) }
    }
  }

  pairs
}

fn Conflicts.search(edit self, traced: Trace, place: Target) {
  claim @extends(old self)
  claim @only_adds(old self, place, traced)

  linked = linked_to_freed(traced)
  excluded = exclusions.find(linked.map(entry => entry.visit), traced.definitions)
  if not excluded.is_complete { @is_complete = false }
  for set in excluded.sets { @add(set.map(at => linked[at]), place, traced) }
}

fn linked_to_freed(traced: Trace) -> List<Entry> {
  claim every entry in result { entry.is_in(traced) }

  all = entries(traced)
  terms = traced.freed.map(unknown => sums.Term { unknown, factor: 1 })
  freed = Fact { ..sums.always_true, sum: sums.Sum { terms } }
  groups = search.group_numbers(all.map(entry => entry.visit.fits) + [freed], traced.definitions)
  var linked = List<Entry>()
  for at, entry in take all {
    if groups[at] == groups.last() { linked.push(entry) }
  }

  linked
}

fn Conflicts.add(edit self, members: [Entry], place: Target?, traced: Trace) {
  proved require cannot_be_met(members, traced)
  claim @extends(old self)
  claim @only_adds(old self, place, traced)

  claim if members is [a, b] and place is none { @covers(a, b, traced) }

  definitions = traced.definitions
  if place is not none and not members.any(member => member.uses_freed) { return }
  named = Set.of(members.map(member => member.check))
  if named.size < 2 or @all.any(known => known.checks.all(check => named.has(check))) { return }

  // Checks on the two sides of an `if` never have to be met together.
  reached = search.solve(definitions, members.flat_map(member => member.visit.path))
  if reached is :undecided { @is_complete = false }
  if reached is not :possible or is_avoidable(members.map(member => member.visit), definitions) {
    return
  }

  if place is not none {
    as_named = meets_as_named(members, traced)
    if as_named is :undecided { @is_complete = false }
    if as_named is not :impossible { return }
  }

  prove named.keys()[0] != named.keys()[1]
  @all.retain(known => not named.all(check => known.checks.has(check)))
  @all.push(Conflict { checks: named.keys().sorted_by(check => check.line), place })
}

// Another number in the freed place changes each rule that names it, and may then meet them all.
fn meets_as_named(members: [Entry], traced: Trace) -> Answer {
  if not members.any(member => traced.moved.has((member.check, member.visit))) {
    return :impossible
  }

  facts = members.flat_map(member => {
    fits = traced.moved.get((member.check, member.visit)) else member.visit.fits
    Visit { ..member.visit, fits }.facts()
  })

  search.solve(traced.definitions, facts)
}

// Says whether meeting the other checks keeps the script away from one of them, as making `n` odd
// does for a division under `if n % 2 == 0`.
fn is_avoidable(visits: [Visit], definitions: [Definition]) -> Bool {
  claim if result and visits is [a, b] {
    steers_clear(a, b, definitions) or steers_clear(b, a, definitions)
  }

  for at, visit in visits {
    others = (visits[..at] + visits[at + 1..]).flat_map(other => other.facts())
    if visit.path.all(fact => others.has(fact)) { continue }
    if search.solve(definitions, copy others + copy visit.path) is :impossible
        and search.solve(definitions, others) is not :impossible {
      return true
    }
  }

  false
}

// What follows is only for the claims.

pub spec fn Conflicts.names_each_clash(self, traced: Trace) -> Bool {
  every a, these in traced.visits {
    every b, those in traced.visits {
      every first in these {
        every second in those {
          if a != b and clash(first, second, traced.definitions) { names_only(@all, [a, b]) }
        }
      }
    }
  }
}

spec fn Conflicts.covers(self, a: Entry, b: Entry, traced: Trace) -> Bool {
  if @is_complete and a.check != b.check and clash(a.visit, b.visit, traced.definitions) {
    names_only(@all, [a.check, b.check])
  } else {
    true
  }
}

// Each conflict that's new is a true one about this place.
spec fn Conflicts.only_adds(self, earlier: Conflicts, place: Target?, traced: Trace) -> Bool {
  every conflict in @all {
    earlier.all.has(conflict) or (conflict.place == place and conflict.is_true_of(traced))
  }
}

// Some conflict has none but these checks.
pub spec fn names_only(all: [Conflict], checks: [Check]) -> Bool {
  any conflict in all {
    every check in conflict.checks { checks.has(check) }
  }
}

// Two visits ask for remainders of one count that no whole number has, and both have to be met.
pub spec fn clash(a: Visit, b: Visit, definitions: [Definition]) -> Bool {
  exclude(a.fits, b.fits)
    and (any values: Values {
      a.is_reached_by(values, definitions) and b.is_reached_by(values, definitions)
    })
    and not steers_clear(a, b, definitions)
    and not steers_clear(b, a, definitions)
}

pub spec fn exclude(a: Fact, b: Fact) -> Bool {
  a.sum == b.sum and every x: Whole { not (a.multiple.has(x.n) and b.multiple.has(x.n)) }
}

// The second visit is under a test of its own, which fails whenever the first is met.
pub spec fn steers_clear(met: Visit, other: Visit, definitions: [Definition]) -> Bool {
  (any fact in other.path { not met.path.has(fact) }) and every values: Values {
    not (met.is_reached_by(values, definitions)
      and met.is_met_by(values)
      and other.is_reached_by(values, definitions))
  }
}

// With a place, it's about the script in which that place is given any whole number.
pub spec fn is_real(conflict: Conflict, analysis: Analysis) -> Bool {
  if conflict.place is none { return conflict.is_true_of(analysis.traced) }
  if tracer.follow(analysis.script, freeing: conflict.place) returns traced {
    conflict.is_true_of(traced)
  } else {
    false
  }
}

// It names two or more checks, and no numbers reach and meet some visits to them all together.
pub spec fn Conflict.is_true_of(self, traced: Trace) -> Bool {
  (any a in @checks {
    any b in @checks { a != b }
  })
    and any members: List<Entry> {
      cannot_be_met(members, traced) and every member in members { @checks.has(member.check) }
    }
}

spec fn cannot_be_met(members: [Entry], traced: Trace) -> Bool {
  (every member in members { member.is_in(traced) }) and every values: Values {
    any member in members {
      not (member.visit.is_reached_by(values, traced.definitions)
        and member.visit.is_met_by(values))
    }
  }
}

spec fn Entry.is_in(self, traced: Trace) -> Bool {
  traced.visits.get(@check) is some(visits) and visits.has(@visit)
}

// A conflict that's named is only ever replaced by a smaller one.
spec fn Conflicts.extends(self, earlier: Conflicts) -> Bool {
  (earlier.is_complete or not @is_complete)
    and every conflict in earlier.all { names_only(@all, conflict.checks) }
}
