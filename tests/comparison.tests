import primepowers { Comparison, Factored, binomial, factorial, from_int, from_ratio, one }
import ./samples { Pieces, product_of }

const largest = Int.max_value()

fn comparison_for(sign: Int) -> Comparison {
  if sign < 0 { :less } else if sign == 0 { :equal } else { :greater }
}

// Multiplies the first six primes, raised to these powers.
fn six_primes(tops: [Int], bottoms: [Int]) -> Factored {
  var number = one()
  for at, prime in [2, 3, 5, 7, 11, 13] {
    number = number.mul(from_int(prime).pow(tops[at], bottoms[at]))
  }

  number
}

test "integers are ordered as Ints are" (a: Int, b: Int) {
  if a < 2 or b < 1 { return }
  expect from_int(a).compare(from_int(b), max_work: 0) == comparison_for(a - b)
  expect from_int(a - 1).compare(from_int(a), max_work: 0) == :less
}

test "roots are ordered as their expanded 12th powers are" (a: Pieces, b: Pieces) {
  (x, y) = (product_of(a), product_of(b))
  (p, q) = (x.pow(12).to_fraction(), y.pow(12).to_fraction())
  sign = p.numerator.mul(q.denominator).compare(q.numerator.mul(p.denominator))
  expect x.compare(y) == comparison_for(sign) and y.compare(x) == comparison_for(-sign)
}

test "equal numbers take no work" {
  expect from_int(8).root(2).compare(from_int(2).pow(3, 2), max_work: 0) == :equal
}

test "huge numbers are ordered without being expanded" {
  expect binomial(200_000, 100_000).compare(from_int(4).pow(100_000), max_work: 0) == :less
  expect binomial(200_000, 100_000).compare(binomial(200_000, 99_999), max_work: 0) == :greater
  expect factorial(100_000).root(100_000).compare(from_int(36_790), max_work: 0) == :greater
  expect factorial(100_000).root(100_000).compare(from_int(36_791), max_work: 0) == :less
}

test "numbers whose quotient can't be held are still ordered" {
  huge = from_int(3).pow(largest)
  expect huge.compare(huge.reciprocal()) == :greater
  expect huge.compare(huge.div(from_ratio(3, 2))) == :greater
  expect from_int(2).root(largest).compare(from_int(2).root(largest - 1)) == :less
}

test "many different roots don't make an easy comparison hard" {
  var number = one()
  for term in factorial(600).terms { number = number.mul(from_int(term.prime).root(term.prime)) }
  expect number.compare(from_int(100), max_work: 0) == :greater
  expect number.compare(from_int(1_000), max_work: 0) == :less
}

test "two roots of 1,000,000! that the first pass can't order are ordered at the default limit" {
  huge = factorial(1_000_000)
  (a, b) = (huge.root(100_000_000_000), huge.root(100_000_000_001))
  expect a.compare(b, max_work: 0) == :undecided
  expect a.compare(b) == :greater
}

// The answers in the next two tests are from logarithms worked out to 3,000 bits by mpmath.
test "the best fractions for log2(3) fall on alternate sides of it" {
  expect from_int(2).pow(6724555128221608268, 4242721909926539673).compare(from_int(3)) == :less
  expect from_int(2).pow(7354673373747273033, 4640282259296926456).compare(from_int(3)) == :greater
  expect from_int(2).pow(6724555128221608268).compare(from_int(3).pow(4242721909926539673)) == :less
}

test "a number within 10^-87 of 1 is undecided until there's enough work, and never wrong" {
  below = six_primes(
    [
      -44942124843527478, 93994992598561384, 223045857958901757, 18261444064799210,
      -172736820959408508, -20437569108976750,
    ],
    [1, 1, 1, 1, 1, 1],
  )
  above = six_primes(
    [
      -83243443807835435, -78973636894786723, 52309104325151243, 69213720871429606,
      73104447167177930, -7752110392404019,
    ],
    [3, 5, 7, 11, 13, 17],
  )
  (number, truth) = each((below, Comparison.less), (above, Comparison.greater))
  answers = [0, 1_000, 100_000, 1_000_000, 10_000_000].map(work => number.compare(one(), work))
  expect answers.first() == :undecided and answers.last() == truth
  var changes = answers
  changes.dedup()
  expect changes == [:undecided, truth]
}

// The logarithm of this product is a 60th difference of log(x), which is negative, and about
// -59!/2^(62 * 60).
test "a number within 10^-1000 of 1 is ordered at the default limit" {
  var number = one()
  for k in 0..=60 {
    sign = if k % 2 == 0 { 1 } else { -1 }
    number = number.mul(from_int((1 << 62) + k).pow(sign * binomial(60, k).to_int()))
  }

  expect number.compare(one()) == :less and one().compare(number) == :greater
}

// The first pass can't tell these apart. The next has to bound both sides from above and below,
// which visits each of 2,262 primes four times.
test "a pass over many primes counts toward the work limit" {
  var primes = one()
  for term in factorial(20_000).terms { primes = primes.mul(from_int(term.prime)) }
  (low, high) = (primes.root(largest), primes.root(largest - 1))
  visits = 4 * primes.terms.size
  expect low.compare(high, max_work: 50 * visits) == :undecided
  expect low.compare(high, max_work: 200 * visits) == :less
}

// These are as close as the last test's numbers, and have just one more exponent on each side.
test "primes that take turns at two exponents need no more work" {
  var primes = one()
  for at, term in factorial(20_000).terms {
    primes = primes.mul(from_int(term.prime).pow(1 + at % 2))
  }

  (low, high) = (primes.root(largest), primes.root(largest - 1))
  visits = 4 * primes.terms.size
  expect low.compare(high, max_work: 200 * visits) == :less
}
