// Checks that no call is slowed down much by the pattern of a number's exponents. Each time is held
// to another that's measured here, so the speed of the machine doesn't matter.

import primepowers { Factored, Problem, Term, factorial, from_int }

type Pattern = all_the_same | taking_turns | all_different

fn Pattern.exponent_at(self, at: Int) -> Int {
  match self {
    :all_the_same => 1
    :taking_turns => 1 + at % 2
    :all_different => (1 << 60) + at
  }
}

// Multiplies these primes, each raised as the pattern says for its position, counting from `at`.
// allow(deep-input): each level halves the list.
fn number_with(pattern: Pattern, primes: [Term], at: Int = 0) -> Factored fails Problem {
  decreases primes.size

  if primes.size <= 1 {
    return from_int(primes[0].prime).pow(pattern.exponent_at(at))
  }

  middle = primes.size / 2
  first_half = number_with(pattern, primes[..middle], at)
  first_half.mul(number_with(pattern, primes[middle..], at + middle))
}

fn time_of(work: fn() fails Problem) -> Duration fails Problem {
  start = Clock.monotonic()
  work()
  Clock.monotonic() - start
}

// A busy machine can hold up any one run, so the work gets three tries.
fn check_time(what: Str, allowed: Duration, work: fn() fails Problem) fails Problem {
  for _ in 0..3 {
    if time_of(work) <= allowed { return }
  }

  panic("{what} took more than {allowed}")
}

fn first_pass(number: Factored) fails Problem {
  if number.compare(from_int(2), max_work: 0) != :greater { panic("it's more than 2") }
}

fn main() {
  primes = factorial(1_000_000).terms[..64_000]
  even = number_with(:all_the_same, primes).root(3)
  mixed = number_with(:taking_turns, primes).root(3)
  allowed = time_of(() => first_pass(even)) * 10
  check_time("comparing a root whose exponents take turns", allowed, () => first_pass(mixed))

  // With 64 times the primes, a quadratic call would take 4,096 times as long.
  small = number_with(:all_different, primes[..1_000])
  large = number_with(:all_different, primes)
  limit = time_of(() => { _ = small.divisor_count() }) * 1_000
  check_time("counting divisors", limit, () => { _ = large.divisor_count() })
}
