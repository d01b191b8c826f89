// Checks that a call's time grows about as its number's terms do, whatever the pattern of their
// exponents. Each time is held to another that's measured here, so it suits any machine.

import primepowers { Factored, Problem, Term, factorial, from_int }
import ./support/checks { check_time, time_of }

type Pattern = all_the_same | taking_turns | all_different

fn Pattern.exponent_at(self, at: Int) -> Int {
  match self {
    :all_the_same => 1
    :taking_turns => 1 + at % 2
    :all_different => (1 << 60) + at
  }
}

// Multiplies these primes, each raised as the pattern says for its position, counting from `at`.
// allow(deep-input): each level halves the list.
fn number_with(pattern: Pattern, primes: [Term], at: Int = 0) -> Factored fails Problem {
  decreases primes.size

  if primes.size <= 1 {
    return from_int(primes[0].prime).pow(pattern.exponent_at(at))
  }

  middle = primes.size / 2
  first_half = number_with(pattern, primes[..middle], at)
  first_half.mul(number_with(pattern, primes[middle..], at + middle))
}

// Each call that takes a number of any size. Expansions are left to largest.stet, since most of
// these numbers are too long for them.
type Call =
  | arithmetic
  | roots
  | common_multiples
  | kinds
  | divisor_count
  | trailing_zeros
  | remainder
  | first_pass
  | reading
  | printing

fn Call.make(self, number: Factored) fails Problem {
  is_plausible = match self {
    :arithmetic => number.mul(number).div(number) == number
    :roots => number.root(3).pow(3) == number
    :common_multiples => number.lcm(number.reciprocal()).gcd(number) == number
    :kinds => number.is_whole() and not number.is_perfect_power()
    :divisor_count => number.divisor_count().bit_length() > number.terms.size
    :trailing_zeros => number.trailing_zeros() >= 1
    :remainder => number.remainder(1_000_000_007) != 0
    :first_pass => number.compare(from_int(2), max_work: 0) == :greater
    :reading => number.to_scientific(10, max_work: 0) != :undecided
    :printing => "{number}".size > number.terms.size
  }

  if not is_plausible { panic("{self} gave a wrong answer") }
}

fn main() {
  primes = factorial(1_000_000).terms[..64_000]

  even = number_with(:all_the_same, primes).root(3)
  mixed = number_with(:taking_turns, primes).root(3)
  allowed = time_of(() => Call.first_pass.make(even)) * 10
  check_time("comparing a root, taking_turns", allowed, () => Call.first_pass.make(mixed))

  // A reading with no work to spend takes as long for a million digits as for ten.
  for_ten = time_of(() => Call.reading.make(even)) * 10
  check_time("asking for a million digits", for_ten, () => {
    if even.to_scientific(1_000_000, max_work: 0) != :undecided { panic("that takes work") }
  })

  // With 64 times the primes, a quadratic call would take 4,096 times as long.
  for pattern in Pattern.all {
    (small, large) = (number_with(pattern, primes[..1_000]), number_with(pattern, primes))
    for call in Call.all {
      limit = time_of(() => call.make(small)) * 1_000
      check_time("{call}, {pattern}", limit, () => call.make(large))
    }
  }
}
