// Python's numbers, to the last digit. An operation gives none where Python would raise an error,
// and for a result that's too large for a float.
import big { Integer }

pub type Number = int(Integer) | float(F64)

const max_bits = 1023

pub fn Number.of(n: Int) -> Number { :int(Integer.from_int(n)) }

fn from_integer(take n: Integer) -> Number? {
  if n.magnitude.bit_length() <= max_bits { :int(n) } else { none }
}

pub fn from_float(x: F64) -> Number? {
  if x.is_finite() { :float(x) } else { none }
}

// Reads digits with perhaps a sign and a point. A whole number is an int, even as `96.0`.
pub fn parse(text: Str) -> Number? {
  (whole, point) = (text.strip_prefix("-") else text.trim_prefix("+")).cut('.')
  fraction = point else ""
  digits = "{whole}{fraction}"
  if digits.is_empty() or not digits.bytes.all(byte => byte.is_digit()) { return none }
  if fraction.bytes.any(byte => byte != '0') { return from_float(try text.to_float()) }
  size = try Integer.parse_decimal("0{whole}")
  from_integer(if text.starts_with("-") { size.neg() } else { size })
}

fn Number.to_float(self) -> F64 {
  match self {
    :int(n) => n.to_float() else panic("an int is kept small enough for a float")
    :float(x) => x
  }
}

pub fn Number.as_whole(self) -> Integer? {
  match self {
    :int(n) => n
    :float(x) => if x == x.floor() { Integer.from_float(x) } else { none }
  }
}

pub fn Number.is_zero(self) -> Bool {
  match self {
    :int(n) => n.is_zero()
    :float(x) => x == 0.0
  }
}

pub fn Number.add(self, other: Number) -> Number? {
  if self is :int(a) and other is :int(b) { return from_integer(a.add(b)) }
  from_float(@to_float() + other.to_float())
}

pub fn Number.subtract(self, other: Number) -> Number? {
  if self is :int(a) and other is :int(b) { return from_integer(a.sub(b)) }
  from_float(@to_float() - other.to_float())
}

pub fn Number.multiply(self, other: Number) -> Number? {
  if self is :int(a) and other is :int(b) { return from_integer(a.mul(b)) }
  from_float(@to_float() * other.to_float())
}

pub fn Number.divide(self, other: Number) -> Number? {
  if other.is_zero() { return none }
  if self is :int(a) and other is :int(b) { return from_float(try a.divide_to_float(b)) }
  from_float(@to_float() / other.to_float())
}

// Python's `divmod`. Its floats start from the exact remainder, so `1 // 0.1` is 9.
pub fn Number.divide_with_remainder(self, other: Number) -> (Number, Number)? {
  if other.is_zero() { return none }
  if self is :int(a) and other is :int(b) {
    big.Division { quotient, remainder } = try a.div_rem_floor(b)
    return (:int(quotient), :int(remainder))
  }

  (x, y) = (@to_float(), other.to_float())
  var left = x % y
  var times = (x - left) / y
  if left != 0.0 and (left < 0.0) != (y < 0.0) {
    left += y
    times -= 1.0
  }

  nearest = if times - times.floor() > 0.5 { times.floor() + 1.0 } else { times.floor() }
  (try from_float(nearest), :float(left))
}

pub fn Number.absolute(self) -> Number {
  match self {
    :int(n) => :int(n.abs())
    :float(x) => :float(x.abs())
  }
}

// Gives an int, as `round` and `math.floor` do.
pub fn Number.rounded(self, round: fn(F64) -> F64) -> Number? {
  :float(x) = self else return self
  from_integer(try Integer.from_float(round(x)))
}

// Returns -1, 0 or 1. An int is compared as it is, and not as the nearest float.
pub fn Number.compare(self, other: Number) -> Int {
  if @as_whole() is some(a) and other.as_whole() is some(b) { return a.compare(b).sign() }
  (x, y) = (@to_float(), other.to_float())
  if x < y { -1 } else if x > y { 1 } else { 0 }
}

// As Python prints it, but with no point in a whole number.
Number is Shown {
  fn text(self) -> Text {
    if @as_whole() is some(n) { return n.decimal() }
    x = @to_float()
    if x.abs() >= 0.0001 { return x.without_exponent() }

    (number, scale) = x.abs().decimal_digits() else panic("a float is kept finite")
    digits = "{number}"
    sign = if x < 0.0 { "-" } else { "" }
    point = if digits.size > 1 { "." } else { "" }
    "{sign}{digits[..1]}{point}{digits[1..]}e-{(1 - scale - digits.size).zero_pad(2)}"
  }
}
