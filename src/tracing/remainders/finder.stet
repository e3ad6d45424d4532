// Finds the remainders that a script keeps, as in `extra = n % 3` or `right = n - left`. No stitch
// is dropped by the division that left one. makeups.stet shows that a count is such a remainder,
// and leftovers.stet then picks its division.
import /src/script/syntax { Expression, Pattern, Span, VariableId }
import ../algebra { Algebra, Value }
import ../ledger { EntryId, Ledger }
import ../states { State }
import ./leftovers { Leftover }
import ./makeups

pub type Finder {
  made: Map<Span, List<EntryId>> = Map(),          // by each division or call, when it last ran
  behind: Map<VariableId, List<EntryId>> = Map(),  // the divisions that each variable comes from
}

pub fn Finder.new() -> Finder { Finder {} }

pub fn Finder.note_made(edit self, expression: Expression, take entries: List<EntryId>) {
  @made[expression.span] = entries
}

pub fn Finder.note_assigned(edit self, pattern: Pattern, value: Expression) {
  match pattern {
    :single(target) => {
      all = @divisions_in(value) + @divisions_before(value)
      @behind[target.variable] = Set.of(all).keys()
    }
    :rest(_) => {}
    :several(parts) => for at, part in parts {
      is_paired = value.form is :apply(:tuple, items) and items.size == parts.size
      @note_assigned(part, if is_paired { value.operands()[at] } else { value })
    }
  }
}

// Adds to the ledger each remainder that's kept by storing or returning this expression's value.
pub fn Finder.spot(
  self,
  stored: Expression,
  value: Value,
  state: State,
  edit algebra: Algebra,
  edit ledger: Ledger,
) {
  if (stored.form, value) is (:apply(:tuple, parts), :tuple(items)) {
    for at, item in items { @spot(parts[at], item, state, edit algebra, edit ledger) }
  }

  :count(count) = value else return
  if stored.form is :variable(_) { return }
  for split in makeups.splits(count, algebra) {
    if not (split.of - 1 <= split.pieces <= split.of) { continue }

    // What a call gives has been looked at already, where it was returned.
    is_call = stored.form is :call(_, _)
    ledger.keep(Leftover {
      division: state.division_visit(:count(split.whole), split.of, edit algebra),
      pieces: split.pieces,
      own: if is_call { [] } else { @divisions_in(stored) },
      used: @divisions_before(stored),
      is_new: not is_call and has_division(stored),
      next: ledger.next_id(),
    })
  }
}

// The divisions that an expression has just made.
fn Finder.divisions_in(self, expression: Expression) -> List<EntryId> {
  (@made.get(expression.span) else [])
    + expression.operands().flat_map(operand => @divisions_in(operand))
}

// The divisions that its variables come from.
fn Finder.divisions_before(self, expression: Expression) -> List<EntryId> {
  match expression.form {
    :variable(variable) => @behind.get(variable) else []
    :number(_) => []
    :apply(_, operands) => operands.flat_map(operand => @divisions_before(operand))
    :call(_, arguments) => arguments.flat_map(argument => @divisions_before(argument.value))
  }
}

fn has_division(expression: Expression) -> Bool {
  expression.form is :call(_, _) | :apply(:divide | :floor_divide | :remainder, _)
    or expression.operands().any(has_division)
}
