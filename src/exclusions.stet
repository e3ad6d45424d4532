// Finds the smallest sets of visits that no whole numbers can reach and meet together.
import ./arithmetic/search
import ./arithmetic/sums { Fact, Values }
import ./arithmetic/unknowns { Definition }
import ./checks { Visit }

// These bound one search, and each question in it.
const work_per_search = 300_000
const work_per_question = 50_000

// Each set has the positions of two or more visits.
pub data Exclusions { sets: List<List<Int>>, is_complete: Bool }

pub spec fn is_excluded(set: [Int], visits: [Visit], definitions: [Definition]) -> Bool {
  every at in set { 0 <= at < visits.size } and every values: Values {
    any at in set {
      not (visits[at].is_reached_by(values, definitions) and visits[at].is_met_by(values))
    }
  }
}

pub fn find(visits: [Visit], definitions: [Definition]) -> Exclusions {
  claim every set in result.sets { is_excluded(set, visits, definitions) }

  var searching = Search { visits, definitions }
  all = List.filled_by(visits.size, at => at)
  if searching.rules_out(all) or not searching.is_complete {
    // One that's never met, even by itself, is reported as that.
    viable = all.filter(at => not searching.rules_out([at]))
    searching.find_pairs(viable)
    searching.find_larger_sets(viable)
  }

  Exclusions { sets: searching.sets, is_complete: searching.is_complete }
}

type Search {
  visits: [Visit],
  definitions: [Definition],
  sets: List<List<Int>> = [],
  is_complete: Bool = true,
  work_left: Int = work_per_search,
}
  claim every set in @sets { is_excluded(set, @visits, @definitions) }

// Pairs go first, since they matter most and are quick to find. The visits are sorted into groups
// that can each be met, and only one that doesn't fit a group has to be compared with its members.
fn Search.find_pairs(edit self, viable: [Int]) {
  var groups = List<List<Int>>()
  for visit in viable {
    if @gives_up() { return }
    var home: Int? = none
    for at, group in groups {
      if @rules_out(group + [visit]) {
        for member in group {
          pair: List<Int> = [member, visit]
          if @rules_out(pair) { @sets.push(pair) }
        }
      } else if home is none {
        home = at
      }
    }

    if home is some(at) { groups[at].push(visit) } else { groups.push([visit]) }
  }
}

// Stands for the sets that have only some of `allowed`, and all of `needed`.
data Scope { allowed: Set<Int>, needed: Set<Int> = Set() }

// A set that's still to be found lacks some member of each one that's known. So a scope that holds
// a known set is split into a scope without each of its members.
fn Search.find_larger_sets(edit self, viable: [Int]) {
  var pending: List<Scope> = [Scope { allowed: Set.of(viable) }]
  while pending.pop() is some(scope) {
    if @gives_up() { return }
    set = @set_within(scope) else continue
    var needed = copy scope.needed
    for member in set {
      if needed.has(member) { continue }
      pending.push(Scope { allowed: scope.allowed.difference(Set.of([member])), needed })
      needed.add(member)
    }
  }
}

// Prefers the known set that splits the scope least, and otherwise looks for a new one.
fn Search.set_within(edit self, scope: Scope) -> List<Int>? {
  @work_left -= @sets.size
  inside = @sets.filter(set => set.all(at => scope.allowed.has(at)))
  if inside.min_by(set => set.count(at => not scope.needed.has(at))) is some(known) { return known }

  var set = scope.allowed.keys().sorted()
  if not @rules_out(set) { return none }
  for member in reverse copy set {
    fewer = set.filter(at => at != member)
    if @rules_out(fewer) { set = fewer }
  }

  @sets.push(set)
  set
}

fn Search.gives_up(edit self) -> Bool {
  if @work_left <= 0 { @is_complete = false }
  @work_left <= 0
}

fn Search.rules_out(edit self, set: [Int]) -> Bool {
  claim if result { is_excluded(set, @visits, @definitions) }

  if set.is_empty() { return false }
  var facts = List<Fact>()
  for done, member in set {
    invariant every at in set[..done] { 0 <= at < @visits.size }
    invariant every values: Values {
      if every at in set[..done] {
        @visits[at].is_reached_by(values, @definitions) and @visits[at].is_met_by(values)
      } {
        search.all_hold(facts, values)
      }
    }

    facts.append(@visits[member].facts())
  }

  allowed = min(@work_left, work_per_question)
  var unused = allowed
  answer = search.solve_within(@definitions, Set.of(facts).keys(), edit unused)
  @work_left -= allowed - unused
  if answer is :undecided { @is_complete = false }
  answer is :impossible
}
