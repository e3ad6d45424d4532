// Finds checks that no whole number can meet together, however the script rounds it.
import ./analysis { Analysis }
import ./arithmetic/multiples { Whole }
import ./arithmetic/search
import ./arithmetic/sums { Fact, Values }
import ./arithmetic/unknowns { Definition }
import ./checks { Check, Visit }
import ./script/syntax { Target }
import ./tracing/tracer { Trace }

// These bound the search from each place, and each question in it.
const work_per_place = 300_000
const work_per_question = 50_000

// The place is none if the checks are on the very same count.
pub data Conflict { checks: List<Check>, place: Target? }

pub data Conflicts { all: List<Conflict> = [], is_complete: Bool = true, work_left: Int = 0 }

data Entry { check: Check, visit: Visit, uses_freed: Bool }

fn entries(traced: Trace) -> List<Entry> {
  traced.visits.entry_list().flat_map(each => each.value.map(visit => {
    used = unknowns.behind([visit.fits], traced.definitions)
    Entry { check: each.key, visit, uses_freed: used.any(unknown => traced.freed.has(unknown)) }
  }))
}

pub fn find(analysis: Analysis) -> Conflicts {
  var found = Conflicts {}
  as_written = entries(analysis.traced)
  for (first, second) in clashing_pairs(as_written.map(entry => entry.visit.fits)) {
    found.add([as_written[first], as_written[second]], none, analysis.traced.definitions)
  }

  // A rounding that settles one check hides its conflict with another, so each is undone in turn.
  for target in analysis.suspects() {
    traced = tracer.follow(analysis.script, freeing: target)
    found.search(linked_to_freed(traced), target, traced.definitions)
  }

  found
}

fn clashing_pairs(facts: [Fact]) -> List<(Int, Int)> {
  // If no whole number has both of the remainders that are asked of one count, the pair is found.
  claim every second in 0..facts.size {
    every first in 0..second {
      if clash(facts[first], facts[second]) { result.has((first, second)) }
    }
  }

  var pairs = List<(Int, Int)>()
  for second, b in facts {
    for first, a in facts[..second] {
      invariant every j in 0..second {
        every i in 0..j {
          if clash(facts[i], facts[j]) { pairs.has((i, j)) }
        }
      }

      if a.sum == b.sum and a.multiple.excludes(b.multiple) { pairs.push((first, second)) }
    }
  }

  pairs
}

spec fn clash(a: Fact, b: Fact) -> Bool {
  a.sum == b.sum and every x: Whole { not (a.multiple.has(x.n) and b.multiple.has(x.n)) }
}

fn linked_to_freed(traced: Trace) -> List<Entry> {
  all = entries(traced)
  terms = traced.freed.map(unknown => sums.Term { unknown, factor: 1 })
  freed = Fact { ..sums.always_true, sum: sums.Sum { terms } }
  groups = search.group_numbers(all.map(entry => entry.visit.fits) + [freed], traced.definitions)
  var linked = List<Entry>()
  for at, entry in take all {
    if groups[at] == groups.last() { linked.push(entry) }
  }

  linked
}

// Sorts the entries into groups that can each be met. Only an entry that doesn't fit a group has to
// be compared with its members.
fn Conflicts.search(edit self, candidates: [Entry], place: Target, definitions: [Definition]) {
  @work_left = work_per_place
  if not @rules_out(candidates, definitions) and @is_complete { return }

  var groups = List<List<Entry>>()
  for entry in candidates {
    if @work_left <= 0 {
      @is_complete = false
      return
    }

    if @rules_out([entry], definitions) { continue }  // It's never met, even by itself.
    var home: Int? = none
    for at, group in groups {
      if @rules_out(group + [copy entry], definitions) {
        @explain(entry, group, place, definitions)
      } else if home is none {
        home = at
      }
    }

    if home is some(at) { groups[at].push(entry) } else { groups.push([entry]) }
  }
}

// Adds the smallest conflicts that keep an entry out of a group.
fn Conflicts.explain(
  edit self,
  entry: Entry,
  group: [Entry],
  place: Target,
  definitions: [Definition],
) {
  var rest: List<Entry> = [entry]
  for member in group {
    if @rules_out([member, copy entry], definitions) {
      @add([member, copy entry], place, definitions)
    } else {
      rest.push(member)
    }
  }

  if not @rules_out(rest, definitions) { return }
  for at in reverse 1..rest.size {
    member = rest.remove(at)
    if not @rules_out(rest, definitions) { rest.insert(at, member) }
  }

  @add(rest, place, definitions)
}

fn Conflicts.rules_out(edit self, together: [Entry], definitions: [Definition]) -> Bool {
  // No whole numbers reach and meet all of the checks in a conflict.
  claim if result {
    every values: Values {
      any entry in together {
        not (entry.visit.is_reached_by(values, definitions) and entry.visit.is_met_by(values))
      }
    }
  }

  if together.is_empty() { return false }
  var facts = List<Fact>()
  for at, entry in together {
    invariant every values: Values {
      if every done in together[..at] {
        done.visit.is_reached_by(values, definitions) and done.visit.is_met_by(values)
      } {
        search.all_hold(facts, values)
      }
    }

    facts.append(entry.visit.facts())
  }

  allowed = min(@work_left, work_per_question)
  var unused = allowed
  answer = search.solve_within(definitions, Set.of(facts).keys(), edit unused)
  @work_left -= allowed - unused
  if answer is :undecided { @is_complete = false }
  answer is :impossible
}

fn Conflicts.add(edit self, members: [Entry], place: Target?, definitions: [Definition]) {
  if place is not none and not members.any(member => member.uses_freed) { return }
  named = Set.of(members.map(member => member.check))
  if named.size < 2 or @all.any(known => known.checks.all(check => named.has(check))) { return }

  // Checks on the two sides of an `if` never have to be met together.
  reached = search.solve(definitions, members.flat_map(member => member.visit.path))
  if reached is :undecided { @is_complete = false }
  if reached is not :possible { return }

  @all.retain(known => not named.all(check => known.checks.has(check)))
  @all.push(Conflict { checks: named.keys().sorted_by(check => check.line), place })
}
