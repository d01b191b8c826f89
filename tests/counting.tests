import big { Nat }
import primepowers { binomial, factorial, from_int, multinomial, one, permutations }

test "a factorial is the product of the integers up to n" {
  var product = one(), expanded = Nat.from_u64(1)
  expect factorial(0) == product
  for n in 1..=300 {
    product = product.mul(from_int(n))
    expanded = expanded.mul(Nat.from_u64(u64(n)))
    expect factorial(n).terms == product.terms and factorial(n).to_nat() == expanded
  }
}

test "huge factorials cancel" {
  expect factorial(1_000_000).div(factorial(999_998)).to_int() == 999_999_000_000
}

test "a factorial that's undefined or too large is refused" {
  expect factorial(-1) fails :too_small(_)
  expect factorial(Int.max_value()) fails :too_many_factors(100_000_000)
  expect factorial(11, max_factors: 10) fails :too_many_factors(10)
  expect factorial(10, max_factors: 10).to_int() == 3_628_800
}

test "a factorial just past the default limit is given once that's raised" {
  set_time_limit(120s)
  n = 100_000_007
  expect factorial(n) fails :too_many_factors(100_000_000)
  huge = factorial(n, max_factors: n)
  expect huge.trailing_zeros() == 25_000_000
  expect "{huge.exponent_of(n)}" == "1"
}

test "binomials are those of Pascal's triangle" {
  var row: List<Nat> = [Nat.from_u64(1)]
  for n in 0..=70 {
    for k, count in row { expect binomial(n, k).to_nat() == count }
    row = List.filled_by(n + 2, k => if 0 < k <= n { row[k - 1].add(row[k]) } else { row[0] })
  }
}

// The sizes of n reach each way of counting: every prime listed, every prime up to the square root
// sieved out, and large leftovers split one by one.
test "permutations are the product of the k integers up to n" (offset: u8, length: u8) {
  n = each(300, 5_000, 1_000_000_000, 1 << 40, Int.max_value()) - offset
  k = Int(length % 40)
  var product = one()
  for below in 0..k { product = product.mul(from_int(n - below)) }
  expect permutations(n, k).terms == product.terms
}

test "a leftover that's the square of the first prime not sieved out is still split" {
  expect permutations(2_053 * 2_053, 1) == from_int(2_053).pow(2)
  expect permutations(2_053 * 2_063, 1) == from_int(2_053).mul(from_int(2_063))
}

// The primes that split a run are listed 2^24 numbers at a time. These two are the first of the
// second batch, and if they were skipped, their product would be taken for a prime.
test "no prime is lost between two batches of the sieve" {
  set_time_limit(120s)
  n = 16_777_259 * 16_777_289
  count = permutations(n, 10_000)
  expect count.exponent_of(16_777_259).numerator == 1 and count.exponent_of(n).numerator == 0
}

test "a short run has the terms that two factorials give" {
  expect permutations(200_000, 10_000) == factorial(200_000).div(factorial(190_000))
}

test "a multinomial is a factorial divided by those of its groups" (sizes: List<u8>) {
  groups = sizes.first_items(12).map(size => Int(size))
  var quotient = factorial(groups.sum())
  for size in groups { quotient = quotient.div(factorial(size)) }
  expect multinomial(groups).terms == quotient.terms
}

test "well-known counts" {
  expect binomial(52, 5).to_int() == 2_598_960
  expect multinomial([1, 4, 4, 2]).to_int() == 34_650  // The anagrams of MISSISSIPPI.
  expect multinomial([]) == one() and multinomial([0, 0]) == one()
}

test "a few things can be chosen from any number" {
  n = Int.max_value()
  expect binomial(n, each(1, n - 1)).to_int() == n
  expect binomial(n, each(0, n)) == one()
  expect multinomial([1, n - 2, 1]) == from_int(n).mul(from_int(n - 1))
}

test "a multinomial's largest group doesn't count toward max_factors" {
  sizes = [3, 1_000_000_000_000, 2]
  expect "{multinomial(sizes, max_factors: 5).to_nat()}"
    == "83333333334583333333340416666666685416666666689500000000010"
  expect multinomial(sizes, max_factors: 4) fails :too_many_factors(4)
}

test "a count that's 0, undefined or too large is refused" {
  expect binomial(5, each(-1, 6, Int.min_value())) fails :too_small(_)
  expect permutations(5, each(-1, 6)) fails :too_small(_)
  expect multinomial([3, -1]) fails :too_small(_)
  expect multinomial([Int.max_value(), 1]) fails :total_overflow
  expect binomial(1 << 62, 1 << 61) fails :too_many_factors(_)
  expect binomial(100, 11, max_factors: 10) fails :too_many_factors(10)
  expect binomial(100, 90, max_factors: 10).to_int() == 17_310_309_456_440
}
