import big { Nat }
import primepowers { Factored, Reading, factorial, from_int, from_ratio, one }
import ./samples { Pieces, product_of }

const largest = Int.max_value()

fn expanded_count(number: Factored) -> Reading<Nat> {
  :settled(Nat.from_u64(u64(number.to_nat().decimal().size)))
}

test "a whole number has as many digits as its expansion" (pieces: Pieces, n: Int) {
  whole = product_of(pieces).pow(12).lcm(one())
  expect whole.digit_count() == expanded_count(whole)
  if n >= 1 {
    expect from_int(n).digit_count(max_work: 0) == expanded_count(from_int(n))
  }
}

test "the count changes exactly at a power of ten" {
  power = each(1..=18)
  expect "{from_int(Int(10).pow(power) - 1).digit_count(max_work: 0)}" == "{power}"
  expect "{from_int(Int(10).pow(power)).digit_count(max_work: 0)}" == "{power + 1}"
  expect "{from_int(Int(10).pow(power) + 1).digit_count(max_work: 0)}" == "{power + 1}"
}

test "a power of ten takes no work" {
  expect "{one().digit_count(max_work: 0)}" == "1"
  expect "{from_int(10).pow(1_000_000_000_000_000_000).digit_count(max_work: 0)}"
    == "1000000000000000001"
  expect "{from_int(10).pow(largest).digit_count(max_work: 0)}" == "9223372036854775808"
}

test "a count has no limit, and is given in full past 63 bits" {
  expect "{factorial(1_000_000).digit_count()}" == "5565709"
  expect "{from_int(1_000_003).pow(largest).digit_count()}" == "55340244238089369851"
}

test "a number that isn't whole is refused" {
  expect from_int(2).root(2).digit_count() fails :not_whole
  expect from_ratio(5, 2).digit_count(max_work: 0) fails :not_whole
}

// 10^72 - 1, whose primes all fit in an Int.
fn nines() -> Factored {
  var number = one()
  factors = [182457391475426067, 51350993321239, 33363363663667, 999999000001, 3199044596370769]
  for factor in factors { number = number.mul(from_int(factor)) }
  number
}

test "a count that's too close for the first pass is undecided until there's enough work" {
  expect "{nines().to_nat()}" == "9".repeat(72)
  number = nines().mul(from_int(10).pow(1_000))
  expect number.digit_count(max_work: 0) == :undecided
  expect "{number.digit_count()}" == "1072"

  // Its first digit is just as hard to find, but a count doesn't need that.
  expect "{number.mul(from_int(2)).digit_count(max_work: 0)}" == "1073"
}
