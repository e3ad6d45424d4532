// Holds each visit to a check, in the order that the tracer makes them, and the remainders that the
// script keeps. From those it says which visits count.
import /src/checks { Check, Visit }
import ./remainders/leftovers { Block, Leftover }
import ./tracer { Division, Round, Route }

// One line that's run twice has two entries. After a rewind, the same ids are given out again.
internal type EntryId = distinct Int

// Only a division has a passage.
internal data Entry { check: Check, visit: Visit, passage: Passage? = none }

// How the script came to a division.
internal data Passage { route: Route, rounds: List<Round> }

internal type Ledger {
  internal readonly entries: List<Entry> = [],  // by id
  internal readonly kept: List<Leftover> = [],
  // Divisions of what didn't seem to be stitches. They have no ids, since they're never excused.
  lengths: List<Entry> = [],
}

internal fn Ledger.new() -> Ledger { Ledger {} }

internal fn Ledger.next_id(self) -> EntryId { EntryId(@entries.size) }

internal fn Ledger.ids_from(self, first: EntryId) -> List<EntryId> {
  List.filled_by(@entries.size - Int(first), at => first + EntryId(at))
}

internal fn Ledger.entry(self, id: EntryId) -> read Entry { @entries[Int(id)] }

internal fn Ledger.add(edit self, take entry: Entry) { @entries.push(entry) }

internal fn Ledger.add_length(edit self, take entry: Entry) { @lengths.push(entry) }

internal fn Ledger.keep(edit self, take leftover: Leftover) { @kept.push(leftover) }

// How much it held at some point.
internal type Mark { entries: Size, kept: Size, lengths: Size }

internal fn Ledger.mark(self) -> Mark {
  Mark { entries: @entries.size, kept: @kept.size, lengths: @lengths.size }
}

internal fn Ledger.rewind(edit self, to: Mark) {
  @entries.truncate(to.entries)
  @kept.truncate(to.kept)
  @lengths.truncate(to.lengths)
}

// Ends a block that may be skipped, so what it keeps can't excuse a division outside it.
internal fn Ledger.confine_leftovers(edit self, since: Mark) {
  block = Block { start: EntryId(since.entries), end: @next_id() }
  for edit leftover in @kept[since.kept..] {
    if leftover.block is none { leftover.block = block }
  }
}

internal fn Ledger.visits_by_check(self) -> Map<Check, Set<Visit>> {
  // A visit is only left out if it's to a division whose remainder is kept.
  claim every at, entry in @entries {
    lists(result, entry) or leftovers.is_kept(EntryId(at), @entries, @kept)
  }

  var visits = Map<Check, Set<Visit>>()
  excused = leftovers.excused(@entries, @kept)
  for at, entry in @entries {
    invariant every done in 0..at { excused.has(EntryId(done)) or lists(visits, @entries[done]) }

    if not excused.has(EntryId(at)) { visits.get_or_insert(entry.check, Set()).add(entry.visit) }
  }

  // A division that's checked at all isn't exact unless it always is.
  for length in @lengths {
    invariant every at in 0..@entries.size {
      excused.has(EntryId(at)) or lists(visits, @entries[at])
    }

    if edit visits.get(length.check) is some(others) { others.add(length.visit) }
  }

  visits
}

spec fn lists(visits: Map<Check, Set<Visit>>, entry: Entry) -> Bool {
  visits.get(entry.check) is some(all) and all.has(entry.visit)
}

// The divisions among those visits, by how the script comes to them.
internal fn Ledger.divisions_by_route(self) -> Map<Route, List<Division>> {
  checked = @visits_by_check()
  excused = leftovers.excused(@entries, @kept)
  var divisions = Map<Route, List<Division>>()
  for length in @lengths {
    if checked.has(length.check) { length.add_to(edit divisions) }
  }

  for at, entry in @entries {
    if not excused.has(EntryId(at)) { entry.add_to(edit divisions) }
  }

  divisions
}

fn Entry.add_to(self, edit divisions: Map<Route, List<Division>>) {
  Passage { route, rounds } = @passage else return
  divisions.get_or_insert(route, []).push_unique(Division { check: @check, rounds })
}
