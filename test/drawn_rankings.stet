// Draws lists of every kind of number, in every kind of order, and checks that each is ranked as
// its readings say, in about the time that they take.

import primepowers { Factored, Ordering, Problem, binomial, factorial, from_int, from_ratio }
import random { Rng }
import ./support/rankings { check_ranking, integers, ranked_by_reading }

type Kind = fractions | roots | many_denominators | many_primes | huge_exponents

fn Kind.draw(self, edit rng: Rng) -> Factored fails Problem {
  k = rng.between(1, 2_000)
  match self {
    :fractions => from_ratio(k, rng.between(1, 2_000))
    :roots => factorial(k).root(k).reciprocal()
    :many_denominators => from_int(k).root(rng.between(2, 1 << 20)).mul(from_ratio(3, k).root(k))
    :many_primes => binomial(4_000, k).div(from_int(2).pow(4_000))
    :huge_exponents => factorial(k / 8).mul(from_int(7_919).pow(Int.max_value())).div(from_int(k))
  }
}

// A number with far more primes than the rest. It may belong at either end, or among them.
fn draw_giant(edit rng: Rng) -> Factored fails Problem {
  n = rng.between(1_000_000, 2_000_000)
  match rng.below(3) {
    0 => factorial(n)
    1 => factorial(n).reciprocal()
    else => factorial(n).root(n).div(from_int(n))
  }
}

type Arrangement = shuffled | rising | falling

// Picks 1,000 numbers from the pool, and then adds a few giants.
fn draw_list(pool: [Factored], arrangement: Arrangement, edit rng: Rng) -> List<Factored>
    fails Problem {
  picked = List.filled_by(1_000, _ => pool[rng.below(pool.size)])
  var numbers = match arrangement {
    :shuffled => picked
    :rising => ranked_by_reading(picked, :smallest_first).map(at => picked[at])
    :falling => ranked_by_reading(picked, :largest_first).map(at => picked[at])
  }

  for _ in 0..rng.between(1, 3) {
    at = [0, rng.below(numbers.size), numbers.size][rng.below(3)]
    numbers.insert(at, draw_giant(edit rng))
  }

  numbers
}

// None of these lists has different numbers that agree to 20 digits.
fn main() {
  var rng = random.new(1)
  for kind in Kind.all {
    // The small pool makes most of a list's numbers equal.
    for pool_size in [3, 1_000] {
      pool = integers(1, pool_size).map(_ => kind.draw(edit rng))
      for arrangement in Arrangement.all {
        numbers = draw_list(pool, arrangement, edit rng)
        for ordering in Ordering.all {
          expected = ranked_by_reading(numbers, ordering)
          check_ranking("{kind}, {pool_size}, {arrangement}", numbers, ordering, expected)
        }
      }
    }
  }
}
