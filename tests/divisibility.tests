import primepowers { from_int, from_ratio, one }
import ./samples { Bottom, Pieces, product_of }

test "integers, fractions and roots are told apart" {
  expect one().is_whole() and from_ratio(12, 4).is_whole() and from_int(9).root(2).is_whole()
  expect from_ratio(3, 2).is_rational() and not from_ratio(3, 2).is_whole()
  expect not from_int(8).root(2).is_rational() and not from_int(8).root(2).is_whole()
}

test "the perfect powers up to 2,000 are those found by raising integers" {
  var powers = Set<Int>.of([1])
  for base in 2..45 {
    for degree in 2..11 { powers.add(base.pow(degree)) }
  }

  for n in 1..=2_000 { expect from_int(n).is_perfect_power() == powers.has(n) }
}

test "a fraction can be a perfect power, and an irrational root can't" {
  expect from_ratio(4, 9).is_perfect_power() and from_ratio(1, 8).is_perfect_power()
  expect not from_ratio(4, 27).is_perfect_power() and not from_ratio(1, 2).is_perfect_power()
  expect not from_int(4).root(3).is_perfect_power() and not from_int(4).root(3).is_power(1)
  expect from_int(64).is_power(3) and not from_int(64).is_power(4)
  expect from_int(64).is_power(0) fails :too_small(_)
}

test "a number is a power exactly when its root is rational" (pieces: Pieces, degree: Bottom) {
  number = product_of(pieces).pow(each(1, 12))
  expect number.is_power(degree) == number.root(degree).is_rational()
}

test "common divisors and multiples agree with the integers" (a: u16, b: u16) {
  (x, y) = (Int(a) + 1, Int(b) + 1)
  expect from_int(x).gcd(from_int(y)) == from_int(x.gcd(y))
  expect from_int(x).lcm(from_int(y)) == from_int(x / x.gcd(y) * y)
}

test "fractions and roots have them too" (a: Pieces, b: Pieces) {
  expect from_ratio(1, 4).gcd(from_ratio(1, 6)) == from_ratio(1, 12)
  expect from_ratio(1, 4).lcm(from_ratio(1, 6)) == from_ratio(1, 2)
  (x, y) = (product_of(a), product_of(b))
  expect x.gcd(y).mul(x.lcm(y)) == x.mul(y)
}
