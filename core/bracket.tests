import ./exponent { Positive }
import ./samples { term }

// 2^(1/2) * 3^(-2/3) * 5^(3/2) * 7 is 53.209258626656555256592598440768.
test "a bracket has a number's first bits" {
  bracket = Bracket.of([term(2, 1, 2), term(3, -2, 3), term(5, 3, 2), term(7, 1)])
  expect (bracket.units, bracket.shift) == (3_834_131_157_178_732_991, -56)
}

test "a power of two is below the next, however large or small" (power: Int) {
  if not (Int.min_value() < power < Int.max_value()) { return }
  (low, high) = (Bracket.of([term(2, power)]), Bracket.of([term(2, power + 1)]))
  expect low.is_below(high) and not high.is_below(low) and not low.is_below(low)
}

// Each is within a part in 10^15 of 1, and they're on both sides of that power of two.
test "numbers that differ in their 17th digit are ordered" {
  degree = 10_000_000_000_000_000
  rising = [-2, -1, 0, 1, 2].map(top => Bracket.of([term(3, top, degree)]))
  (i, j) = (each(0..5), each(0..5))
  expect rising[i].is_below(rising[j]) == (i < j)
}

test "numbers that agree to 19 digits aren't" {
  (a, b) = (Bracket.of([term(2, each(-1, 1), Int.max_value())]), Bracket.of([]))
  expect not a.is_below(b) and not b.is_below(a)
}

test "the largest exponents leave a bracket narrow" (tops: [Int; 3], bottoms: [Positive; 3]) {
  if tops.has(Int.min_value()) { return }
  terms = [0, 1, 2].map(at => term([3, 1_000_003, (1 << 61) - 1][at], tops[at], bottoms[at]))
  hair = term(5, 1, 10_000_000_000_000_000)
  expect Bracket.of(terms).is_below(Bracket.of(terms + [hair]))
}
