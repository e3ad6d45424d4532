// Covers every value that a place has had in one size, for where it's read out of order. A value
// may come up after the place is read, and then the script has to be run again.
import /src/script/syntax { VariableId }
import ./values { Value }

internal type Place =
  | assigned(VariableId)
  | path(Text)          // a field or an item, in any function
  | passed(VariableId)  // by code that isn't followed

internal type History {
  held: Map<Place, Value> = Map(),
  read_so_far: Set<Place> = Set(),
  is_outdated: Bool = false,
}

internal fn History.new() -> History { History {} }

internal fn History.add(edit self, place: Place, value: Value) {
  earlier: read Value? = @held.get(place)
  if earlier == value { return }
  both = if earlier is some(other) { other.either(value) } else { copy value }
  if earlier == both { return }
  if @read_so_far.has(place) { @is_outdated = true }
  @held[place] = both
}

internal fn History.get(edit self, place: Place) -> Value? {
  @read_so_far.add(place)
  @held.get(place)
}

// Ends a run, and says whether all that it read still stands.
internal fn History.settle(edit self) -> Bool {
  @read_so_far.clear()
  not replace(edit @is_outdated, false)
}
