// What one size gives at one check.
import /src/arithmetic/multiples { Multiple }
import ./numbers { Number }

pub type Reading = unreached | unknown | met(Number) | missed(Number)

Reading is Shown {
  fn text(self) -> Text {
    match self {
      :unreached => "-"
      :unknown => "?"
      :met(count) => "{count}"
      :missed(count) => "{count} fails"
    }
  }
}

// Of several times, the first count that fails is shown, or else `?`, or else the last.
pub table Reading.then(self, later: Reading) -> Reading {
  :missed(_) | _          => self
  _          | :unreached => self
  :unknown   | :met(_)    => self
  _          | _          => later
}

pub fn of_requirement(count: Number?, multiple: Multiple) -> Reading {
  leaving(count, Number.of(multiple.of), multiple.plus)
}

pub fn of_division(count: Number?, divisor: Number?) -> Reading { leaving(count, divisor, 0) }

// A count that isn't whole fails, whatever the divisor.
fn leaving(count: Number?, divisor: Number?, wanted: Int) -> Reading {
  known = count else return :unknown
  whole = known.as_whole() else return :missed(known)
  by = divisor else return :unknown
  exact: Number = if by.as_whole() is some(n) { :int(n) } else { by }
  (_, left) = Number.int(whole).divide_with_remainder(exact) else return :unknown
  if left.compare(Number.of(wanted)) == 0 { :met(known) } else { :missed(known) }
}

test "a count is held against its multiple" {
  (count, shown) = each(("11", "11"), ("-5", "-5"), ("12", "12 fails"), ("11.5", "11.5 fails"))
  expect "{of_requirement(numbers.parse(count), Multiple(8, 3))}" == shown
}

test "a count is held against its real divisor" {
  (count, divisor, shown) = each(
    ("10", "2.5", "10"),
    ("10", "-5", "10"),
    ("220", "2.2", "220 fails"),
    ("10", "?", "?"),
    ("?", "2", "?"),
    ("7.5", "?", "7.5 fails"),
    ("7.5", "2.5", "7.5 fails"),
  )
  expect "{of_division(numbers.parse(count), numbers.parse(divisor))}" == shown
}

test "several times come to one reading" (times: List<Int?>) {
  all = times.map(count => of_requirement(count.map(n => Number.of(n)), multiples.even))
  var reading = Reading.unreached
  for one in all { reading = reading.then(one) }
  expect reading
    == (all.first_where(one => one is :missed(_))
      else all.first_where(one => one is :unknown)
      else all.last()
      else :unreached)
}
