import big { Nat }
import primepowers { factorial, from_int, from_ratio, one }
import ./samples { Bottom, Pieces, product_of }

test "integers, fractions and roots are told apart" {
  expect one().is_whole() and from_ratio(12, 4).is_whole() and from_int(9).root(2).is_whole()
  expect from_ratio(3, 2).is_rational() and not from_ratio(3, 2).is_whole()
  expect not from_int(8).root(2).is_rational() and not from_int(8).root(2).is_whole()
}

test "the perfect powers up to 2,000 are those found by raising integers" {
  var powers = Set<Int>.of([1])
  for base in 2..45 {
    for degree in 2..11 { powers.add(base.pow(degree)) }
  }

  for n in 1..=2_000 { expect from_int(n).is_perfect_power() == powers.has(n) }
}

test "a fraction can be a perfect power, and an irrational root can't" {
  expect from_ratio(4, 9).is_perfect_power() and from_ratio(1, 8).is_perfect_power()
  expect not from_ratio(4, 27).is_perfect_power() and not from_ratio(1, 2).is_perfect_power()
  expect not from_int(4).root(3).is_perfect_power() and not from_int(4).root(3).is_power(1)
  expect from_int(64).is_power(3) and not from_int(64).is_power(4)
  expect from_int(64).is_power(0) fails :too_small(_)
}

test "a number is a power exactly when its root is rational" (pieces: Pieces, degree: Bottom) {
  number = product_of(pieces).pow(each(1, 12))
  expect number.is_power(degree) == number.root(degree).is_rational()
}

test "common divisors and multiples agree with the integers" (a: u16, b: u16) {
  (x, y) = (Int(a) + 1, Int(b) + 1)
  expect from_int(x).gcd(from_int(y)) == from_int(x.gcd(y))
  expect from_int(x).lcm(from_int(y)) == from_int(x / x.gcd(y) * y)
}

test "fractions and roots have them too" (a: Pieces, b: Pieces) {
  expect from_ratio(1, 4).gcd(from_ratio(1, 6)) == from_ratio(1, 12)
  expect from_ratio(1, 4).lcm(from_ratio(1, 6)) == from_ratio(1, 2)
  (x, y) = (product_of(a), product_of(b))
  expect x.gcd(y).mul(x.lcm(y)) == x.mul(y)
}

test "of two roots, each prime gets the lower or the higher exponent" {
  (a, b) = (from_int(8).root(2), from_ratio(4, 3).root(3))
  expect "{a.gcd(b)}" == "2^(2/3) * 3^(-1/3)"
  expect "{a.lcm(b)}" == "2^(3/2)"
}

test "divisors are counted as they are one by one" {
  for n in 1..=400 {
    var count: u64 = 0
    for divisor in 1..=n {
      if n % divisor == 0 { count += 1 }
    }

    expect from_int(n).divisor_count() == Nat.from_u64(count)
  }
}

test "a count of divisors can outgrow an Int" {
  expect "{factorial(100).divisor_count()}" == "39001250856960000"
  expect from_int(6).pow(Int.max_value()).divisor_count() == Nat.from_u64(1).shl(126)
}

test "trailing zeros are those of the written number" {
  for n in 0..=40 {
    for base in 2..=36 {
      digits = factorial(n).to_nat().to_radix(base)
      last = digits.bytes.find_last_where(digit => digit != '0') else panic("it isn't 0")
      expect factorial(n).trailing_zeros(base) == digits.size - 1 - last
    }
  }

  expect factorial(1_000_000).trailing_zeros() == 249_998
}

// This is the product of the first 15 primes, and no base has more.
test "each of a base's primes limits the trailing zeros" {
  base = 614_889_782_588_491_410
  for term in from_int(base).terms {
    expect from_int(base).pow(3).div(from_int(term.prime)).trailing_zeros(base) == 2
  }

  expect from_int(30).trailing_zeros(210) == 0
}

test "a remainder is that of the expanded number" (n: u8, modulus: Int) {
  if modulus < 1 { return }
  number = factorial(n).mul(from_int(Int.max_value() - 24).pow(3))
  expected = number.to_nat().div_rem(Nat.from_u64(u64(modulus)))?.remainder
  expect expected == Nat.from_u64(u64(number.remainder(modulus)))
}

test "remainders follow the theorems of Wilson and Fermat" {
  expect factorial(100_002).remainder(100_003) == 100_002
  prime = Int.max_value() - 24
  expect from_int(30).pow(prime - 1).remainder(prime) == 1
  expect one().remainder(1) == 0
}

test "the largest power of ten has trailing zeros, a remainder and a seventh root" {
  number = from_int(10).pow(Int.max_value())
  expect number.trailing_zeros(1_000) == 3_074_457_345_618_258_602
  expect number.remainder(7) == 3
  expect number.is_power(7) and not number.is_power(2)
}

test "these need a whole number, and an argument that makes sense" {
  number = each(from_ratio(5, 2), from_int(10).root(2))
  expect number.divisor_count() fails :not_whole
  expect number.trailing_zeros() fails :not_whole
  expect number.remainder(7) fails :not_whole
  expect one().trailing_zeros(1) fails :too_small(_)
  expect one().remainder(0) fails :too_small(_)
}
