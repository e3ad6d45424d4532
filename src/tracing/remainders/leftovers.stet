// Pairs each remainder that a script keeps with the division that left it. A division is named by
// its position among the visits, so one line that's run twice counts as two.
import /src/checks { Check, Visit }

// A stored count that's some number less one or more equal pieces of it, as in `right = n - left`.
pub data Leftover {
  division: Visit,       // the visit of a division that would give one such piece
  pieces: Size,          // how many pieces it leaves out
  own: List<Int>,        // the divisions that its statement makes
  used: List<Int>,       // the earlier divisions that its variables come from
  is_new: Bool,          // false if it only passes on an earlier remainder
  position: Size,        // how many visits came before it
  block: Block? = none,  // the innermost one around it that may be skipped
}

// The positions of the visits that a block of code made.
pub data Block { start: Size, end: Size }

// A loop or a `try` may be skipped with no test that a path could show.
fn Leftover.reaches(self, at: Int) -> Bool {
  if @block is some(block) { block.start <= at < block.end } else { true }
}

// Returns the divisions that drop no stitch, because what they leave is kept.
pub fn excused(visits: [(Check, Visit)], leftovers: [Leftover]) -> Set<Int> {
  // A requirement is never excused, and nor is a division of a count whose remainder isn't kept.
  claim every at in result { is_kept(at, visits, leftovers) }

  var found = Set<Int>()
  for leftover in leftovers {
    invariant every at in found { is_kept(at, visits, leftovers) }

    found.extend(leftover.its_pieces(leftover.own, visits))
    found.extend(leftover.its_pieces(leftover.used, visits))
  }

  // One such as `extra = n % 3` doesn't say which division it belongs to.
  spoken_for = Set.of(leftovers.flat_map(leftover => copy leftover.own))
  others = List.filled_by(visits.size, at => at).filter(at => not spoken_for.has(at))
  var paired = Set<Int>()
  for leftover in leftovers {
    invariant every at in paired { is_kept(at, visits, leftovers) }

    if not leftover.is_new or leftover.used.any(at => leftover.fits(visits, at)) { continue }
    paired.extend(leftover.partners(others.filter(at => leftover.fits(visits, at)), paired))
  }

  found.union(paired)
}

pub spec fn is_kept(at: Int, visits: [(Check, Visit)], leftovers: [Leftover]) -> Bool {
  0 <= at < visits.size and visits[at].0.demand is :division(_, _) and any leftover in leftovers {
    leftover.division == visits[at].1
      and if leftover.block is some(block) { block.start <= at < block.end } else { true }
  }
}

fn Leftover.fits(self, visits: [(Check, Visit)], at: Int) -> Bool {
  visits.get(at) is some((check, visit))
    and check.demand is :division(_, _)
    and visit == @division
    and @reaches(at)
}

fn Leftover.its_pieces(self, sources: [Int], visits: [(Check, Visit)]) -> List<Int> {
  claim every at in result { @fits(visits, at) }

  sources.filter(at => @fits(visits, at)).first_items(@pieces)
}

// Either every piece has been written out, as with two halves and then a center stitch, or else one
// division stands for them all. That's taken to be the last one before it, or the first one after.
fn Leftover.partners(self, alike: [Int], taken: Set<Int>) -> List<Int> {
  claim every at in result { alike.has(at) }

  earlier = alike.filter(at => at < @position)
  if earlier.size == @pieces { return earlier }
  free = alike.filter(at => not taken.has(at))
  nearest = free.last_where(at => at < @position) else free.first() else return []
  [nearest]
}
