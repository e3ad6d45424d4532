part of multiples

spec fn cofactor(d: Int, n: Int) -> Int {
  claim if divides(d, n) { n == d * result }

  if d == 0 { 0 } else { n / d }
}

proof fn product_is_divisible(d: Int, k: Int, n: Int) {
  require n == d * k
  claim divides(d, n)
}

proof fn sum_keeps_remainder(a: Multiple, factor: Int, b: Multiple, of: Int, x: Int, y: Int) {
  require a.has(x), b.has(y), divides(of, a.of), divides(of, factor * b.of)
  claim divides(of, x + factor * y - (a.plus + factor * b.plus))
}

proof fn divides_in_turn(a: Int, b: Int, c: Int) {
  require divides(a, b), divides(b, c)
  claim divides(a, c)
}

proof fn product_keeps_remainder(a: Multiple, b: Multiple, of: Int, x: Int, y: Int) {
  require a.has(x), b.has(y)
  require divides(of, a.of * b.of), divides(of, a.of * b.plus), divides(of, a.plus * b.of)
  claim divides(of, x * y - a.plus * b.plus)
}

proof fn quotient_keeps_remainder(a: Multiple, d: Int, x: Int) {
  require a.has(x), d > 0
  claim if a.of % d == 0 { divides(a.of / d, floored(x, d) - floored(a.plus, d)) }

  if a.of % d == 0 {
    k = cofactor(a.of, x - a.plus)
    floor_shifts(a.plus, d, a.of / d * k, x)
  }
}

proof fn floor_shifts(n: Int, d: Int, k: Int, shifted: Int) {
  require d > 0, shifted == n + d * k
  claim floored(shifted, d) == floored(n, d) + k
}

proof fn coarser_has(fine: Multiple, of: Int, plus: Int, x: Int) {
  require fine.has(x), divides(of, fine.of), divides(of, fine.plus - plus)
  claim divides(of, x - plus)
}

spec data Bezout { divisor: Int, j: Int, k: Int }

// Euclid's algorithm, extended to give a common divisor as a combination of the two numbers.
spec fn bezout(a: Int, b: Int) -> Bezout {
  decreases b
  claim result.divisor == a * result.j + b * result.k

  if a < 0 or b <= 0 { return Bezout { divisor: a, j: 1, k: 0 } }
  next = bezout(b, a % b)
  Bezout { divisor: next.divisor, j: next.k, k: next.j - a / b * next.k }
}

proof fn bezout_divides(a: Int, b: Int) {
  require a >= 0, b >= 0
  decreases b
  claim bezout(a, b).divisor >= 0
  claim divides(bezout(a, b).divisor, a) and divides(bezout(a, b).divisor, b)

  if b > 0 { bezout_divides(b, a % b) }
}

proof fn chinese_remainder(a: Multiple, b: Multiple, shared: Int) {
  require shared == a.of.gcd(b.of)
  claim every x: Whole {
    if a.has(x.n) and b.has(x.n) { divides(shared, a.plus - b.plus) }
  }

  claim if divides(shared, a.plus - b.plus) {
    any x: Whole { a.has(x.n) and b.has(x.n) }
  }

  if divides(shared, a.plus - b.plus) {
    found = bezout(a.of, b.of)
    bezout_divides(a.of, b.of)
    divides_in_turn(found.divisor, shared, a.plus - b.plus)
    steps = cofactor(found.divisor, a.plus - b.plus)
    common = Whole { n: a.plus - a.of * found.j * steps }
    product_is_divisible(a.of, -found.j * steps, common.n - a.plus)
  }
}
