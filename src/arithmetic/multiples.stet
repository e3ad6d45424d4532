// What's known of a whole number's remainder, and how that carries through arithmetic.
part proofs/multiples

// Numbers up to this size are followed, so that a sum of a few products fits in an Int.
pub const largest = 1_000_000_000

pub type Small = Int where -largest <= it <= largest
pub type Modulus = Int where 0 <= it <= largest
pub type Divisor = Int where 1 <= it <= largest

// The numbers that are a multiple of `of`, plus `plus`. If `of` is 0, that's `plus` alone.
pub data Multiple { of: Modulus, plus: Small = 0 } where of == 0 or 0 <= plus < of

pub const any_whole = Multiple { of: 1 }
pub const even = Multiple { of: 2 }
pub const odd = Multiple { of: 2, plus: 1 }

// A whole number of any size, as in Python.
pub spec data Whole { n: Int }

pub spec fn divides(d: Int, n: Int) -> Bool {
  if d == 0 { n == 0 } else { n % d == 0 }
}

// Python's `n // d`, for a positive `d`.
pub spec fn floored(n: Int, d: Int) -> Int {
  if d <= 0 { 0 } else if n % d < 0 { n / d - 1 } else { n / d }
}

pub spec fn Multiple.has(self, n: Int) -> Bool { divides(@of, n - @plus) }

pub fn exactly(n: Small) -> Multiple { Multiple { of: 0, plus: n } }

// No number up to `largest` has more divisors than this.
const small_factors = 64 * 27 * 25 * 7 * 11 * 13 * 17

// Takes any remainder. Of a modulus that's too large to follow, it keeps the small factors.
pub fn Multiple.new(of: Int, plus: Int) -> Multiple {
  require of >= 0

  claim every x: Whole {
    if divides(of, x.n - plus) { result.has(x.n) }
  }

  if of == 0 {
    return if Small.of(plus) is some(n) { exactly(n) } else { any_whole }
  }

  kept = if of <= largest { of } else { of.gcd(small_factors) }

  Multiple { of: kept, plus: plus.floor_mod(kept) }
}

pub fn Multiple.add_scaled(self, factor: Small, other: Multiple) -> Multiple {
  claim every x: Whole, y: Whole {
    if @has(x.n) and other.has(y.n) { result.has(x.n + factor * y.n) }
  } by {
    sum_keeps_remainder(self, factor, other, @of.gcd(factor * other.of), x.n, y.n)
  }

  Multiple(@of.gcd(factor * other.of), @plus + factor * other.plus)
}

pub fn Multiple.times(self, other: Multiple) -> Multiple {
  claim every x: Whole, y: Whole {
    if @has(x.n) and other.has(y.n) { result.has(x.n * y.n) }
  }

  of = (@of * other.of).gcd(@of * other.plus).gcd(@plus * other.of)
  proof divides_in_turn(of, (@of * other.of).gcd(@of * other.plus), @of * other.of)
  prove every x: Whole, y: Whole {
    if @has(x.n) and other.has(y.n) { divides(of, x.n * y.n - @plus * other.plus) }
  } by {
    // Multiplied out, every term but the last is a multiple of `of`.
    product_keeps_remainder(self, other, of, x.n, y.n)
  }

  Multiple(of, @plus * other.plus)
}

pub fn Multiple.floor_div(self, divisor: Divisor) -> Multiple {
  claim every x: Whole {
    if @has(x.n) { result.has(floored(x.n, divisor)) }
  } by {
    quotient_keeps_remainder(self, divisor, x.n)
  }

  if @of % divisor == 0 { Multiple(@of / divisor, @plus.floor_div(divisor)) } else { any_whole }
}

pub fn Multiple.includes(self, other: Multiple) -> Bool {
  claim every x: Whole {
    if result and other.has(x.n) { @has(x.n) }
  }

  if @of == 0 { other == self } else { other.of % @of == 0 and (other.plus - @plus) % @of == 0 }
}

// This is the Chinese remainder theorem's test.
pub fn Multiple.excludes(self, other: Multiple) -> Bool {
  // It's true exactly when no whole number is in both.
  claim if result {
    every x: Whole { not (@has(x.n) and other.has(x.n)) }
  }

  claim if not result {
    any x: Whole { @has(x.n) and other.has(x.n) }
  }

  shared = @of.gcd(other.of)
  proof chinese_remainder(self, other, shared)
  if shared == 0 { @plus != other.plus } else { (@plus - other.plus) % shared != 0 }
}

// What's known of a number that's in one or the other.
pub fn Multiple.either(self, other: Multiple) -> Multiple {
  claim every x: Whole {
    if @has(x.n) or other.has(x.n) { result.has(x.n) }
  }

  of = @of.gcd(other.of).gcd(@plus - other.plus)
  prove every x: Whole {
    if @has(x.n) or other.has(x.n) { divides(of, x.n - @plus) }
  } by {
    side = if @has(x.n) { self } else { other }
    divides_in_turn(of, @of.gcd(other.of), side.of)
    coarser_has(side, of, @plus, x.n)
  }

  Multiple(of, @plus)
}

// The numbers that are in both. Returns none if there aren't any, or they're too far apart to
// follow.
pub fn Multiple.both(self, other: Multiple) -> Multiple? {
  require @of > 0, other.of > 0

  count = other.of / other.of.gcd(@of)
  if @excludes(other) or @of * count > largest { return none }
  for index in 0..count {
    if other.includes(@part(index, count)) { return @part(index, count) }
  }

  panic("multiples that don't exclude each other have a part in common")
}

// Splits the numbers into `count` classes, as the even numbers split into 4n and 4n + 2, and
// returns one of those.
pub fn Multiple.part(self, index: Int, count: Divisor) -> Multiple {
  require 0 <= index < count
  claim every x: Whole {
    if @has(x.n) and @part_that_has(x.n, count) == index { result.has(x.n) }
  }

  Multiple(@of * count, @plus + @of * index)
}

pub spec fn Multiple.part_that_has(self, n: Int, count: Int) -> Int {
  claim if count > 0 { 0 <= result < count }

  steps = cofactor(@of, n - @plus)
  steps - count * floored(steps, count)
}

pub Multiple is Shown {
  fn text(self) -> Text {
    match (@of, @plus) {
      (0, _) => "exactly {@plus}"
      (1, _) => "a whole number"
      (2, 0) => "even"
      (2, _) => "odd"
      (_, 0) => "a multiple of {@of}"
      else => "a multiple of {@of} plus {@plus}"
    }
  }
}
