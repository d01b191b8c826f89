fn factors_of(n: Positive) -> List<Int> {
  var factors = List<Prime>()
  add_factors(edit factors, n)
  factors.map(prime => Int(prime)).sorted()
}

fn plain_factors(n: Positive) -> List<Int> {
  var factors = List<Int>(), rest = n, divisor = 2
  while divisor * divisor <= rest {
    if rest % divisor == 0 {
      factors.push(divisor)
      rest /= divisor
    } else {
      divisor += 1
    }
  }

  if rest > 1 { factors.push(rest) }
  factors
}

test "small numbers, and those around the end of trial division, split as they do by hand" {
  for n in 1..2_000 { expect factors_of(n) == plain_factors(n) }
  for n in 65_000..70_000 { expect factors_of(n) == plain_factors(n) }
}

test "any 32-bit number splits as it does by hand" (n: u32) {
  expect factors_of(Int(n) + 1) == plain_factors(Int(n) + 1)
}

test "the factors of any number multiply back to it" (n: Positive) {
  var product = 1
  for factor in factors_of(n) { product *= factor }
  expect product == n
}

test "strong pseudoprimes aren't taken for primes" {
  expect factors_of(1_373_653) == [829, 1657]
  expect factors_of(25_326_001) == [2251, 11_251]
  expect factors_of(4_759_123_141) == [48_781, 97_561]
  expect factors_of(2_152_302_898_747) == [6763, 10_627, 29_947]
  expect factors_of(341_550_071_728_321) == [10_670_053, 32_010_157]
  expect factors_of(3_825_123_056_546_413_051) == [149_491, 747_451, 34_233_211]
}

// Each product passes the Miller-Rabin test for six of the seven witnesses. The first is caught
// only by the first witness, the second only by the second, and so on.
test "every witness is needed" {
  (p, q) = each(
    (980_071, 1_960_141),
    (840_181, 1_680_361),
    (14_891_917, 29_783_833),
    (1_473_421, 2_946_841),
    (1_437_421, 4_312_261),
    (1_145_057, 3_435_169),
    (7_332_421, 14_664_841),
  )
  expect factors_of(p * q) == [p, q]
}

test "a prime that divides a witness is still a prime" {
  prime = each(407_521, 299_210_837)
  expect factors_of(prime) == [prime]
}

// A walk most often fails when both primes are small, and some of these take several.
test "every product of two primes just past trial division splits" {
  listed = primes_between(trial_limit, 2_000)
  for at, p in listed {
    for q in listed[at..] { expect factors_of(p * q) == [p, q] }
  }
}

test "the largest and hardest numbers split" {
  expect factors_of(Int.max_value()) == [7, 7, 73, 127, 337, 92_737, 649_657]
  expect factors_of(Int.max_value() - 24) == [Int.max_value() - 24]
  expect factors_of(3_037_000_453 * 3_037_000_493) == [3_037_000_453, 3_037_000_493]
  expect factors_of(3_037_000_493 * 3_037_000_493) == [3_037_000_493, 3_037_000_493]
  expect factors_of(Int(257).pow(7)) == List.filled(7, 257)
}
