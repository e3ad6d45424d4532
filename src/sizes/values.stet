// What's known of a value in one size, and where it came from.
import /src/script/roles { Source }
import /src/script/syntax { Hint, Operation, max_tuple_size }
import ./numbers { Number }

// This decides whether a column may replace the value.
pub type Origin =
  | written       // digits that have no name yet
  | fixed         // from fixed numbers alone
  | given         // a measurement as it's written, or a value that isn't followed
  | derived       // worked out from one of those
  | column(Size)  // that column's number, passed on as it is
  | charted       // worked out from the chart

pub fn Origin.is_from_chart(self) -> Bool { self is :column(_) | :charted }

// Covers a value that may have come from either.
pub table Origin.either(self, other: Origin) -> Origin {
  :written         | _                      => other
  _                | :written               => self
  :column(_)       | :given                 => self
  :given           | :column(_)             => other
  :column(_)       | _                      => if self == other { self } else { :charted }
  :charted         | _                      => self
  _                | :column(_) or :charted => :charted
  :derived         | _                      => self
  _                | :derived               => other
  :fixed           | :fixed                 => self
  :fixed or :given | :fixed or :given       => :given
}

pub type Content =
  | unknown
  | truth(Bool)  // All that's known is whether it passes as a test.
  | number(Number)
  | tuple(List<Value>)

pub data Value { content: Content, origin: Origin }

pub fn unknown(origin: Origin = :given) -> Value { Value { content: :unknown, origin } }

pub fn boolean(holds: Bool, origin: Origin) -> Value {
  Value { content: :number(Number.of(if holds { 1 } else { 0 })), origin }
}

pub fn tuple(take items: List<Value>) -> Value {
  origin = shared_origin(items)
  if items.sum(item => item.size()) >= max_tuple_size { return unfollowed(items) }
  Value { content: :tuple(items), origin }
}

fn Value.size(self) -> Int {
  if @content is :tuple(items) { 1 + items.sum(item => item.size()) } else { 1 }
}

fn shared_origin(parts: [Value]) -> Origin {
  var origin = Origin.written
  for part in parts { origin = origin.either(part.origin) }
  origin
}

// What comes of putting these through code that isn't followed.
pub fn unfollowed(parts: [Value]) -> Value {
  unknown(if parts.any(part => part.origin.is_from_chart()) { :charted } else { :given })
}

// An item or a field of it, which isn't followed.
pub fn Value.any_part(self) -> Value {
  unknown(if @origin.is_from_chart() { :charted } else { :given })
}

// What's known of it after it has only been passed on by code that isn't followed.
pub fn Value.out_of_sight(self) -> Value {
  unknown(if @origin.is_from_chart() { @origin } else { :given })
}

pub fn Value.number(self) -> read Number? {
  if @content is :number(n) { n } else { none }
}

pub fn Value.truth(self) -> Bool? {
  match @content {
    :unknown => none
    :truth(holds) => holds
    :number(n) => not n.is_zero()
    :tuple(items) => not items.is_empty()
  }
}

// Returns none if it isn't from written or fixed numbers alone, or has been rounded into a count.
pub fn Value.source(self) -> Source? {
  match @origin {
    :written => if @truth() == false { :zero } else { :written }
    :fixed => :fixed
    :given | :derived | :column(_) | :charted => none
  }
}

// Keeps only what's true of both.
pub fn Value.either(self, other: Value) -> Value {
  if @content is :tuple(these) and other.content is :tuple(those) and these.size == those.size {
    return tuple(List.filled_by(these.size, at => these[at].either(those[at])))
  }

  origin = @origin.either(other.origin)
  if @content == other.content { return Value { content: copy @content, origin } }
  if @truth() is some(holds) and other.truth() == holds {
    return Value { content: :truth(holds), origin }
  }

  unknown(origin)
}

// Gives it another origin, and so each item that it holds.
pub fn Value.with_origin(self, origin: Origin) -> Value {
  :tuple(items) = @content else return Value { content: @content, origin }
  Value { content: :tuple(items.map(item => item.with_origin(origin))), origin }
}

// Returns none if it can't be worked out.
pub fn compare(operation: Operation, left: Value, right: Value) -> Bool? {
  if operation is :member {
    :tuple(items) = right.content else return none
    answers = items.map(item => compare(:equal, left, item))
    return if answers.has(true) { true } else if answers.has(none) { none } else { false }
  }

  order = (try left.number()).compare(try right.number())
  order == if operation is :less { -1 } else if operation is :greater { 1 } else { 0 }
}

// The answer to a question about these operands.
pub fn answer(holds: Bool?, operands: [Value]) -> Value {
  origin: Origin = if shared_origin(operands).is_from_chart() { :charted } else { :derived }
  if holds is some(known) { boolean(known, origin) } else { unknown(origin) }
}

// Returns none where Python would raise an error.
pub fn apply(operation: Operation, hint: Hint, operands: [Value]) -> Value? {
  match (operation, operands) {
    (:other | :unseen | :earlier | :range, _) => unfollowed(operands)
    (:definition, _) => unknown(:derived)
    (:tuple, _) => tuple(copy operands)
    (:negate, [a]) => answer(a.truth().map(holds => not holds), operands)
    (:equal | :less | :greater, [a, b]) => answer(compare(operation, a, b), operands)
    (:length, [a]) => Value {
      content: if a.content is :tuple(items) { :number(Number.of(items.size)) } else { :unknown },
      origin: answer(none, operands).origin,
    }
    (:divide_with_remainder, _) =>
      tuple([try apply(:floor_divide, hint, operands), try apply(:remainder, hint, operands)])

    // `round(x, None)` is `round(x)`.
    (:round, [a, digits]) if digits.content is :unknown => apply(:round, hint, [a])

    // With `%`, what isn't known may be a text to fill in.
    (:divide | :floor_divide, [_, b]) if b.number() is some(n) and n.is_zero() => none
    else => {
      origin = origin_of_result(operation, operands)
      known = operands.filter_map(operand => copy operand.number())
      if known.size < operands.size { return unknown(origin) }
      Value { content: :number(try calculate(operation, hint, known)), origin }
    }
  }
}

// A fraction that has been rounded is a count, even if it was all written out.
fn origin_of_result(operation: Operation, operands: [Value]) -> Origin {
  origin = shared_origin(operands)
  if origin.is_from_chart() { return :charted }
  is_rounding = operation is :round | :floor | :ceil | :truncate | :floor_divide
    and not operands.all(operand => operand.number()?.as_whole() is not none)
  if origin is :given or is_rounding { :derived } else { origin }
}

fn calculate(operation: Operation, hint: Hint, operands: [Number]) -> Number? {
  match (operation, operands) {
    (_, [:float(_), _]) if hint is :shift => none
    (:add, [a, b]) => a.add(b)
    (:subtract, [a, b]) => a.subtract(b)
    (:multiply, [a, b]) => a.multiply(b)
    (:divide, [a, b]) => a.divide(b)
    (:floor_divide, [a, b]) => (try a.divide_with_remainder(b)).0
    (:remainder, [a, b]) => (try a.divide_with_remainder(b)).1
    (:round, [a]) => a.rounded(x => x.round_half_even())
    (:round, [a, _]) => if a is :float(x) { :float(x.round_half_even()) } else { a }
    (:floor, [a]) => a.rounded(x => x.floor())
    (:ceil, [a]) => a.rounded(x => x.ceil())
    (:truncate, [a]) => a.rounded(x => x.trunc())
    (:absolute, [a]) => a.absolute()
    (:least | :greatest, [first, ..]) => {
      var best = first
      for other in operands {
        if other.compare(best) == if operation is :greatest { 1 } else { -1 } { best = other }
      }

      best
    }
    else => panic("the reader gives each operation its operands")
  }
}
