// Holds rankings to the rule for their time, on lists that are too large for the gate. Build it
// with `stet build slow/long_rankings.stet -o tmp/long_rankings`.

import primepowers { Factored, Problem, factorial, from_int, from_ratio, one, permutations }
import random
import /test/support/rankings { check_ranking, integers }

// Shuffles the numbers for k from 1 to count, which have to fall as k rises.
fn check_shuffled(what: Str, count: Size, number_for: fn(Int) -> Factored fails Problem)
    fails Problem {
  var ks = integers(1, count), rng = random.new(1), falling = integers(0, count - 1)
  rng.shuffle(edit ks)
  falling.sort_by_int(at => ks[at])
  numbers = ks.map(k => number_for(k))
  check_ranking(what, numbers, :largest_first, falling)
  check_ranking(what, numbers, :smallest_first, falling.reversed())
}

fn main() {
  hashes = 1 << 32
  check_shuffled("the chances that hashes differ", 2_000, k => {
    permutations(hashes, 50 * k).div(from_int(hashes).pow(50 * k))
  })

  check_shuffled("10,000 roots of 1/k!", 10_000, k => factorial(k).reciprocal().root(k))

  // Equal numbers are told by their terms, once for each level of the merge.
  var primes = one()
  for term in factorial(8_000).terms { primes = primes.mul(from_int(term.prime)) }
  check_ranking(
    "100,000 equal numbers",
    List.filled(100_000, primes),
    :smallest_first,
    integers(0, 99_999),
  )

  check_shuffled("a million fractions", 1_000_000, k => from_ratio(k + 1, k))
}
