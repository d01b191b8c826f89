// Checks that a ranking takes about as long as reading its numbers once.

import primepowers { Factored, Problem, factorial, from_int, from_ratio, permutations }
import ./support/rankings { check_ranking, integers }

// The chances 2000/2001, 1999/2001 and so on.
fn falling_chances(count: Size) -> List<Factored> fails Problem {
  integers(1, count).map(k => from_ratio(2_001 - k, 2_001))
}

fn with_number_at(at: Size, take number: Factored, take rest: List<Factored>) -> List<Factored> {
  rest.insert(at, number)
  rest
}

fn check_one_huge_number() fails Problem {
  for at in [0, 1_000, 2_000] {
    chances = with_number_at(at, factorial(10_000_000).reciprocal(), falling_chances(2_000))
    expected = integers(0, 2_000).filter(other => other != at) + [at]
    check_ranking("1/10,000,000! at {at}", chances, :largest_first, expected)
  }

  rising = with_number_at(0, factorial(1_000_000), falling_chances(2_000).reversed())
  check_ranking("1,000,000! first", rising, :smallest_first, integers(1, 2_000) + [0])
  check_ranking("1,000,000! first", rising, :largest_first, [0] + integers(2_000, 1))

  few = with_number_at(0, factorial(100_000_000).reciprocal(), falling_chances(100))
  check_ranking("1/100,000,000! first", few, :largest_first, integers(1, 100) + [0])
}

fn check_roots() fails Problem {
  per_card = integers(1, 2_000).map(k => factorial(k).reciprocal().root(k))
  check_ranking("roots of 1/k!", per_card, :largest_first, integers(0, 1_999))
  check_ranking("roots of 1/k!", per_card, :smallest_first, integers(1_999, 0))

  codes = 1_000_000
  per_code = integers(1, 2_000).map(k => permutations(codes, k).div(from_int(codes).pow(k)).root(k))
  check_ranking(
    "roots of the chance that codes differ",
    per_code,
    :largest_first,
    integers(0, 1_999),
  )
}

fn main() {
  check_one_huge_number()
  check_roots()
}
