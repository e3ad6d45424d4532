// Python's arithmetic on values that aren't known yet. Whatever can't be followed becomes a new
// unknown, so a result may say too little, but never something false.
import /src/arithmetic/multiples { Divisor, Multiple, Small, floored }
import /src/arithmetic/sums { Fact, Sum, Unknown, Values, always_true, constant }
import /src/arithmetic/unknowns { Definition, Known, follows }
import /src/script/roles { Source }
import /src/script/syntax { Sort, VariableId, max_tuple_size }
import ./remainders/makeups { Makeup, Parts }

// A result is of the last kind that went into it.
pub type Kind =
  | written  // digits in the script that have no name yet, and may turn out to be a measurement
  | fixed    // whole, and from fixed numbers alone
  | whole
  | unsure  // anything at all, though if it's a whole number, it equals its sum

pub fn Kind.mixed_with(self, other: Kind) -> Kind {
  if Int(self) < Int(other) { other } else { self }
}

pub data Count { kind: Kind, sum: Sum, makeup: Makeup = makeups.empty, sort: Sort = :number }

pub fn Count.as_constant(self) -> Small? {
  if @kind is :unsure { none } else { @sum.as_constant() }
}

// Returns none if it has been worked out from a measurement.
pub fn Count.source(self) -> Source? {
  match @kind {
    :written => if @as_constant() == 0 { :zero } else { :written }
    :fixed => :fixed
    :whole | :unsure => none
  }
}

pub type Value =
  | count(Count)
  | ratio(Count, Divisor)  // what `/` gives for whole numbers
  | truth(Fact)
  | tuple(List<Value>)

pub type Direction = nearest | down | up | toward_zero

pub fn Value.as_divisor(self) -> Divisor? {
  :count(count) = self else return none
  Divisor.of(try count.as_constant())
}

pub fn Value.sort(self) -> Sort {
  match self {
    :count(count) => count.sort
    :ratio(_, _) | :truth(_) => :number
    :tuple(_) => :other
  }
}

// Notes that it may also be of this sort, unless it's known to be a number.
pub fn Value.allow(edit self, sort: Sort) {
  if edit self is :count(count) and count.kind is :unsure { count.sort = count.sort.either(sort) }
}

pub fn Value.rule_out_none(edit self) {
  if edit self is :count(count) and count.sort is :nothing { count.sort = :number }
}

// Leaves out what has no bearing on which number it is.
pub fn Value.plain(self) -> Value {
  match self {
    :count(count) => :count(Count { kind: count.kind, sum: count.sum })
    :ratio(count, divisor) => :ratio(Count { kind: :whole, sum: count.sum }, divisor)
    :truth(_) => self
    :tuple(items) => :tuple(items.map(item => item.plain()))
  }
}

pub type Algebra {
  pub readonly definitions: List<Definition> = [],
  pub readonly known: Known = Known {},  // what holds whichever values the free unknowns have
  pub readonly parts: Parts = Parts(),
  by_definition: Map<Definition, Unknown> = Map(),
}
  claim @known.follows_from(@definitions)
  claim every definition, unknown in @by_definition { @definitions.get(unknown) == definition }

pub fn Algebra.new() -> Algebra { Algebra {} }

// The same definition gives the same unknown, so that `n // 2` is equal to itself.
fn Algebra.define(edit self, definition: Definition) -> Sum {
  claim every values: Values {
    if follows(values, @definitions) { definition.allows(result.value(values), values) }
  }

  if @by_definition.get(definition) is some(unknown) { return Sum.of(unknown) }
  multiple = @known.derive(definition)
  if multiple.of == 0 { return constant(multiple.plus) }

  unknown = @definitions.size
  @definitions.push(definition)
  @known.multiples[unknown] = multiple
  if definition is not :free { @by_definition[definition] = unknown }
  Sum.of(unknown)
}

pub fn Algebra.any_sum(edit self) -> Sum { @define(:free) }

pub fn Algebra.any_value(edit self, kind: Kind = :unsure) -> Value {
  :count(Count { kind, sum: @any_sum() })
}

// A fact that may be true or false.
pub fn Algebra.any_fact(edit self) -> Fact { Fact { sum: @any_sum(), multiple: multiples.even } }

pub fn Algebra.add_scaled(edit self, left: Sum, factor: Small, right: Sum) -> Sum {
  left.add_scaled(factor, right) else @any_sum()
}

pub fn Algebra.product(edit self, left: Sum, right: Sum) -> Sum {
  if left.as_constant() is some(factor) { return @add_scaled(constant(0), factor, right) }
  if right.as_constant() is some(factor) { return @add_scaled(constant(0), factor, left) }
  @define(:product(left, right))
}

pub fn Algebra.quotient(edit self, sum: Sum, divisor: Divisor) -> Sum {
  claim every values: Values {
    if follows(values, @definitions) { result.value(values) == floored(sum.value(values), divisor) }
  }

  sum.floor_div(divisor) else @define(:quotient(copy sum, divisor))
}

// A number that's written in the script, once this variable has made it fixed.
pub fn Algebra.fixed_number(edit self, sum: Sum, variable: VariableId) -> Value {
  :count(Count { kind: :fixed, sum, makeup: @parts.of_fixed_number(variable) })
}

// One of the equal pieces of a whole count, rounded down.
fn Algebra.piece(edit self, count: Count, divisor: Divisor) -> Count {
  makeup = @parts.of_piece(count, divisor)
  Count { kind: count.kind, sum: @quotient(count.sum, divisor), makeup }
}

pub fn Algebra.only_if(edit self, fact: Fact, sum: Sum) -> Sum {
  @define(:only_if(copy fact, copy sum))
}

pub fn Algebra.count(edit self, value: Value) -> Count {
  match value {
    :count(count) => count
    :ratio(whole, divisor) => Count { kind: :unsure, sum: @quotient(whole.sum, divisor) }
    :truth(fact) => Count { kind: :whole, sum: @only_if(fact, constant(1)) }
    :tuple(_) => Count { kind: :unsure, sum: @any_sum(), sort: :other }
  }
}

pub fn Algebra.is_whole(edit self, value: Value) -> Fact {
  if value is :ratio(whole, of) { return Fact { sum: whole.sum, multiple: Multiple { of } } }
  if @count(value).kind is :unsure { @any_fact() } else { always_true }
}

pub fn Algebra.number(edit self, n: Int) -> Value {
  small = Small.of(n) else return @any_value(:written)
  :count(Count { kind: :written, sum: constant(small) })
}

pub fn Algebra.tuple(edit self, items: [Value]) -> Value {
  if items.sum(item => item.size()) < max_tuple_size { :tuple(items) } else { @any_value() }
}

fn Value.size(self) -> Int {
  if self is :tuple(items) { 1 + items.sum(item => item.size()) } else { 1 }
}

// Returns left + right if the sign is 1, and left - right if it's -1.
pub fn Algebra.add(edit self, left: Value, sign: Small, right: Value) -> Value {
  require sign.abs() == 1

  (a, b) = (@count(left), @count(right))
  if left is :ratio(whole, divisor) and b.kind is not :unsure {
    return :ratio(@add_counts(whole, sign * divisor, b), divisor)
  }

  // Two fractions can add up to any whole number.
  if a.kind is :unsure and b.kind is :unsure { return @any_value() }
  :count(@add_counts(a, sign, b))
}

fn Algebra.add_counts(edit self, left: Count, factor: Small, right: Count) -> Count {
  Count {
    kind: left.kind.mixed_with(right.kind),
    sum: @add_scaled(left.sum, factor, right.sum),
    makeup: left.makeup.add_scaled(factor, right.makeup),
  }
}

// A ratio isn't followed through this, since in Python `1 / 49 * 49` is less than 1.
pub fn Algebra.multiply(edit self, left: Value, right: Value) -> Value {
  (a, b) = (@count(left), @count(right))
  kind = a.kind.mixed_with(b.kind)
  if kind is :unsure { return @any_value() }
  :count(Count { kind, sum: @product(a.sum, b.sum), makeup: @parts.of_product(a, b) })
}

pub fn Algebra.divide(edit self, left: Value, right: Value) -> Value {
  count = @count(left)
  divisor = right.as_divisor() else return @any_value()
  if count.kind is :written | :unsure { return @any_value() }
  if not Multiple(divisor, 0).includes(@known.of_sum(count.sum)) { return :ratio(count, divisor) }

  @floor_divide(left, right)
}

pub fn Algebra.floor_divide(edit self, left: Value, right: Value) -> Value {
  count = @count(left)
  divisor = right.as_divisor() else return @any_value(:whole)
  if count.kind is :unsure { return @any_value(:whole) }
  :count(@piece(count, divisor))
}

pub fn Algebra.remainder(edit self, left: Value, right: Value) -> Value {
  taken = @multiply(@floor_divide(left, right), right)
  @add(left, -1, taken)
}

pub fn Algebra.round(edit self, value: Value, direction: Direction) -> Value {
  :ratio(whole, divisor) = value else {
    return if @count(value).kind is :unsure { @any_value(:whole) } else { value }
  }

  down = @piece(whole, divisor)
  if direction is :down { return :count(Count { ..down, kind: :whole }) }

  // Whether `round` and `int` go up depends on more than a remainder, so they may go either way.
  step = if direction is :up { constant(1) } else { @only_if(@any_fact(), constant(1)) }
  extra = @only_if(@is_whole(value).opposite(), step)
  :count(Count { kind: :whole, sum: @add_scaled(down.sum, 1, extra) })
}

pub fn Algebra.choose(edit self, test: Fact, yes: Value, no: Value) -> Value {
  if yes == no { return yes }
  match (yes, no) {
    (:ratio(a, of), :ratio(b, other_of)) if a.sum == b.sum and of == other_of => yes
    (:tuple(these), :tuple(those)) if these.size == those.size => {
      :tuple(List.filled_by(these.size, at => @choose(test, these[at], those[at])))
    }
    else => {
      (a, b) = (@count(yes), @count(no))
      sum = @add_scaled(b.sum, 1, @only_if(test, @add_scaled(a.sum, -1, b.sum)))
      if yes is :truth(_) and no is :truth(_) {
        return :truth(Fact { sum, multiple: multiples.odd })
      }

      makeup = a.makeup.either(b.makeup)
      :count(Count { kind: a.kind.mixed_with(b.kind), sum, makeup, sort: a.sort.either(b.sort) })
    }
  }
}

pub fn Algebra.is_true(edit self, value: Value) -> Fact {
  if value is :truth(fact) { return fact }
  count = @count(value)
  if count.kind is :unsure { return @any_fact() }
  if count.sum.as_constant() is some(n) { return Fact { ..always_true, is_in: n != 0 } }
  bound = @bound(count.sum) else return @any_fact()
  Fact { sum: count.sum, multiple: Multiple { of: bound }, is_in: false }
}

pub fn Algebra.is_less(edit self, left: Value, right: Value) -> Fact {
  gap = @count(@add(left, -1, right))
  if gap.kind is :unsure { return @any_fact() }
  if gap.sum.as_constant() is some(n) { return Fact { ..always_true, is_in: n < 0 } }
  bound = @bound(gap.sum) else return @any_fact()
  Fact { sum: @quotient(gap.sum, bound), multiple: multiples.odd }  // The quotient is -1 or 0.
}

// If the sum comes from a remainder by d, as in `n % 8 - 3`, and is above -d and below d, returns
// d. Its sign is then a matter of remainders too.
fn Algebra.bound(self, sum: Sum) -> Divisor? {
  for term in sum.terms {
    :quotient(dividend, divisor) = @definitions[term.unknown] else continue
    sign = -term.factor.sign()
    remainder = try dividend.add_scaled(-divisor, Sum.of(term.unknown))
    shift = (try sum.add_scaled(-sign, remainder)).as_constant() else continue
    if -divisor < sign * shift <= 0 { return divisor }
  }

  none
}
