part of multiples

spec fn cofactor(d: Int, n: Int) -> Int {
  claim if divides(d, n) { n == d * result }

  if d == 0 { 0 } else { n / d }
}

proof fn product_is_divisible(d: Int, k: Int, n: Int) {
  require n == d * k
  claim divides(d, n)
}

proof fn combination_is_divisible(d: Int, a: Int, j: Int, b: Int, k: Int) {
  require divides(d, a), divides(d, b)
  claim divides(d, a * j + b * k)

  product_is_divisible(d, cofactor(d, a) * j + cofactor(d, b) * k, a * j + b * k)
}

proof fn remainder_is_reduced(of: Int, plus: Int, x: Int) {
  require divides(of, x - plus)
  claim if of > 0 { divides(of, x - (plus - of * floored(plus, of))) }

  product_is_divisible(
    of,
    cofactor(of, x - plus) + floored(plus, of),
    x - (plus - of * floored(plus, of)),
  )
}

proof fn sum_keeps_remainder(a: Multiple, factor: Int, b: Multiple, of: Int, x: Int, y: Int) {
  require a.has(x), b.has(y), divides(of, a.of), divides(of, factor * b.of)
  claim divides(of, x + factor * y - (a.plus + factor * b.plus))

  combination_is_divisible(
    of,
    a.of,
    cofactor(a.of, x - a.plus),
    factor * b.of,
    cofactor(b.of, y - b.plus),
  )
}

proof fn divides_in_turn(a: Int, b: Int, c: Int) {
  require divides(a, b), divides(b, c)
  claim divides(a, c)

  combination_is_divisible(a, b, cofactor(b, c), 0, 0)
}

proof fn product_keeps_remainder(a: Multiple, b: Multiple, of: Int, x: Int, y: Int) {
  require a.has(x), b.has(y)
  require divides(of, a.of * b.of), divides(of, a.of * b.plus), divides(of, a.plus * b.of)
  claim divides(of, x * y - a.plus * b.plus)

  j = cofactor(a.of, x - a.plus)
  k = cofactor(b.of, y - b.plus)
  combination_is_divisible(of, a.of * b.of, j * k, a.of * b.plus, j)
  combination_is_divisible(of, a.of * b.of * (j * k) + a.of * b.plus * j, 1, a.plus * b.of, k)
  prove x * y == (a.of * j + a.plus) * (b.of * k + b.plus)
}

proof fn quotient_keeps_remainder(a: Multiple, d: Int, x: Int) {
  require a.has(x), d > 0
  claim if a.of % d == 0 { divides(a.of / d, floored(x, d) - floored(a.plus, d)) }

  if a.of % d == 0 {
    k = cofactor(a.of, x - a.plus)
    floor_shifts(a.plus, d, a.of / d * k, x)
    product_is_divisible(a.of / d, k, floored(x, d) - floored(a.plus, d))
  }
}

proof fn floor_shifts(n: Int, d: Int, k: Int, shifted: Int) {
  require d > 0, shifted == n + d * k
  claim floored(shifted, d) == floored(n, d) + k
}

proof fn coarser_has(fine: Multiple, of: Int, plus: Int, x: Int) {
  require fine.has(x), divides(of, fine.of), divides(of, fine.plus - plus)
  claim divides(of, x - plus)

  combination_is_divisible(of, fine.of, cofactor(fine.of, x - fine.plus), fine.plus - plus, 1)
}

proof fn is_in_its_part(a: Multiple, count: Int, x: Int) {
  require a.has(x), count > 0
  claim divides(a.of * count, x - (a.plus + a.of * a.part_that_has(x, count)))

  product_is_divisible(
    a.of * count,
    floored(cofactor(a.of, x - a.plus), count),
    x - (a.plus + a.of * a.part_that_has(x, count)),
  )
}

spec data Bezout { divisor: Int, j: Int, k: Int }

// Euclid's algorithm, extended to give a common divisor as a combination of the two numbers.
spec fn bezout(a: Int, b: Int) -> Bezout {
  decreases b
  claim result.divisor == a * result.j + b * result.k

  if a < 0 or b <= 0 { return Bezout { divisor: a, j: 1, k: 0 } }
  next = bezout(b, a % b)
  Bezout { divisor: next.divisor, j: next.k, k: next.j - a / b * next.k }
}

proof fn bezout_divides(a: Int, b: Int) {
  require a >= 0, b >= 0
  decreases b
  claim bezout(a, b).divisor >= 0
  claim divides(bezout(a, b).divisor, a) and divides(bezout(a, b).divisor, b)

  if b > 0 {
    bezout_divides(b, a % b)
    combination_is_divisible(bezout(a, b).divisor, b, a / b, a % b, 1)
  }
}

proof fn chinese_remainder(a: Multiple, b: Multiple, shared: Int) {
  require shared == a.of.gcd(b.of)
  claim every x: Whole {
    if a.has(x.n) and b.has(x.n) { divides(shared, a.plus - b.plus) }
  } by {
    combination_is_divisible(
      shared,
      a.of,
      -cofactor(a.of, x.n - a.plus),
      b.of,
      cofactor(b.of, x.n - b.plus),
    )
  }

  claim if divides(shared, a.plus - b.plus) {
    any x: Whole { a.has(x.n) and b.has(x.n) }
  }

  if divides(shared, a.plus - b.plus) {
    found = bezout(a.of, b.of)
    bezout_divides(a.of, b.of)
    divides_in_turn(found.divisor, shared, a.plus - b.plus)
    steps = cofactor(found.divisor, a.plus - b.plus)
    common = Whole { n: a.plus - a.of * found.j * steps }
    product_is_divisible(a.of, -found.j * steps, common.n - a.plus)
    product_is_divisible(b.of, found.k * steps, common.n - b.plus)
    prove a.has(common.n) and b.has(common.n)
  }
}
