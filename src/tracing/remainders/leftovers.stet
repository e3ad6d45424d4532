// Pairs each remainder that a script keeps with the division that left it.
import /src/checks { Visit }
import ../ledger { Entry, EntryId }

// A stored count that's some number less one or more equal pieces of it, as in `right = n - left`.
pub data Leftover {
  division: Visit,       // the visit of a division that would give one such piece
  pieces: Size,          // how many pieces it leaves out
  own: List<EntryId>,    // the divisions that its statement makes
  used: List<EntryId>,   // the earlier divisions that its variables come from
  is_new: Bool,          // false if it only passes on an earlier remainder
  next: EntryId,         // the first entry after it
  block: Block? = none,  // the innermost one around it that may be skipped
}

// The entries that a block of code made.
pub data Block { start: EntryId, end: EntryId }

// A loop or a `try` may be skipped with no test that a path could show.
fn Leftover.reaches(self, id: EntryId) -> Bool {
  if @block is some(block) { block.start <= id < block.end } else { true }
}

// Returns the divisions that drop no stitch, because what they leave is kept.
pub fn excused(entries: [Entry], leftovers: [Leftover]) -> Set<EntryId> {
  // A requirement is never excused, and nor is a division of a count whose remainder isn't kept.
  claim every id in result { is_kept(id, entries, leftovers) }

  var found = Set<EntryId>()
  for leftover in leftovers {
    invariant every id in found { is_kept(id, entries, leftovers) }

    found.extend(leftover.its_pieces(leftover.own, entries))
    found.extend(leftover.its_pieces(leftover.used, entries))
  }

  // One such as `extra = n % 3` doesn't say which division it belongs to.
  spoken_for = Set.of(leftovers.flat_map(leftover => copy leftover.own))
  others = List.filled_by(entries.size, at => EntryId(at)).filter(id => not spoken_for.has(id))
  var paired = Set<EntryId>()
  for leftover in leftovers {
    invariant every id in paired { is_kept(id, entries, leftovers) }

    if not leftover.is_new or leftover.used.any(id => leftover.fits(entries, id)) { continue }
    paired.extend(leftover.partners(others.filter(id => leftover.fits(entries, id)), paired))
  }

  found.union(paired)
}

pub spec fn is_kept(id: EntryId, entries: [Entry], leftovers: [Leftover]) -> Bool {
  0 <= Int(id) < entries.size
    and entries[Int(id)].check.demand is :division(_, _)
    and any leftover in leftovers {
      leftover.division == entries[Int(id)].visit
        and if leftover.block is some(block) { block.start <= id < block.end } else { true }
    }
}

fn Leftover.fits(self, entries: [Entry], id: EntryId) -> Bool {
  entries.get(Int(id)) is some(entry)
    and entry.check.demand is :division(_, _)
    and entry.visit == @division
    and @reaches(id)
}

fn Leftover.its_pieces(self, sources: [EntryId], entries: [Entry]) -> List<EntryId> {
  claim every id in result { @fits(entries, id) }

  sources.filter(id => @fits(entries, id)).first_items(@pieces)
}

// Either every piece has been written out, as with two halves and then a center stitch, or else one
// division stands for them all. That's taken to be the last one before it, or the first one after.
fn Leftover.partners(self, alike: [EntryId], taken: Set<EntryId>) -> List<EntryId> {
  claim every id in result { alike.has(id) }

  earlier = alike.filter(id => id < @next)
  if earlier.size == @pieces { return earlier }
  free = alike.filter(id => not taken.has(id))
  nearest = free.last_where(id => id < @next) else free.first() else return []
  [nearest]
}
