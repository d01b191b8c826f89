// Holds the largest numbers, a long list and 2,001 probabilities to the rule for a ranking's time.

import primepowers {
  Factored, Ordering, Problem, binomial, default_max_factors, factorial, from_int, from_ratio, rank,
}
import random
import ./support/rankings { check_ranking, integers, ranked_by_reading }

fn check_both_ways(what: Str, chances: [Factored]) fails Problem {
  for ordering in Ordering.all {
    check_ranking(what, chances, ordering, ranked_by_reading(chances, ordering))
  }
}

// The chance of each count of wins in 2,000 games.
fn chances_of_wins(percent: Int) -> List<Factored> fails Problem {
  (win, loss) = (from_ratio(percent, 100), from_ratio(100 - percent, 100))
  var chances = List<Factored>()
  for k in 0..=2_000 {
    chances.push(binomial(2_000, k).mul(win.pow(k)).mul(loss.pow(2_000 - k)))
  }

  chances
}

fn main() {
  var rng = random.new(1)
  for percent in [50, 37] {
    var chances = chances_of_wins(percent)
    check_both_ways("rising and then falling", chances)
    rng.shuffle(edit chances)
    check_both_ways("shuffled", chances)
    :settled(positions) = rank(chances) else panic("undecided")
    check_both_ways("already ranked", positions.map(at => chances[at]))
    check_both_ways("all equal", List.filled(chances.size, chances[0]))
  }

  // Each of 1 to 1,000 comes up about a hundred times.
  values = List.filled_by(100_000, _ => 1 + rng.below(1_000))
  var expected = integers(0, values.size - 1)
  expected.sort_by_int(at => values[at])
  check_ranking("a long list", values.map(value => from_int(value)), :smallest_first, expected)

  // n! is about 1.6 * 10^756,570,556, and its nth root about 36,787,947.8.
  n = default_max_factors
  huge = factorial(n)
  numbers = [huge, from_int(10).pow(756_570_556), huge.root(n), from_int(36_787_948), huge]
  check_ranking("the largest numbers", numbers, :largest_first, [0, 4, 1, 3, 2])
}
