// Holds rankings to the rule for their time, on lists that are too large for the gate. Build it
// with `stet build slow/long_rankings.stet -o tmp/long_rankings`.

import primepowers { Factored, Ordering, Problem, factorial, from_int, permutations }
import random
import /test/support/ranking_time { check_ranking, run }

// Shuffles the numbers for k from 1 to count, which have to fall as k rises.
fn check_shuffled(what: Str, count: Size, number_for: fn(Int) -> Factored fails Problem)
    fails Problem {
  var ks = run(1, count), rng = random.new(1), falling = run(0, count - 1)
  rng.shuffle(edit ks)
  falling.sort_by_int(at => ks[at])
  numbers = ks.map(k => number_for(k))
  check_ranking(what, numbers, :largest_first, falling)
  check_ranking(what, numbers, :smallest_first, falling.reversed())
}

fn main() {
  hashes = 1 << 32
  check_shuffled("the chances that hashes differ", 2_000, k => {
    permutations(hashes, 50 * k).div(from_int(hashes).pow(50 * k))
  })

  check_shuffled("10,000 roots of 1/k!", 10_000, k => factorial(k).reciprocal().root(k))
}
