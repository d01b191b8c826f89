// Positive numbers stored as exponents of primes, so that huge factorials, binomials, ratios and
// roots multiply and cancel exactly without being expanded.

pub module

// No argument may cause an overflow or a bad index.
must only panic explicitly

import big { Integer, Nat }
import ./core/bound
import ./core/bracket { Bracket }
import ./core/decimals { is_rounded, is_scientific, rounds_to_at_least, ten_to }
import ./core/expand
import ./core/exponent as exponents { fits }
import ./core/factorials
import ./core/magnitudes
import ./core/modular { mul_mod, pow_mod }
import ./core/numbers { divisors_up_to, factorial_of, product_of_factorials, product_of_run }
import ./core/order
import ./core/primes { sinclair_is_right }
import ./core/proofs/powers
import ./core/reader { Reader, Request }
import ./core/span
import ./core/terms as lists {
  are_integers, are_whole, exponent_in, is_canonical, is_product, product, stands_for,
  stands_for_ratio,
}

part arithmetic, comparison, counting, divisibility, expansion, ranking, readings
part core/proofs/ranking

// These are Ints with a range.
pub type Prime = primes.Prime
pub type Positive = exponents.Positive
pub type Numerator = exponents.Numerator

// A fraction in lowest terms, with the fields `numerator` and `denominator`.
pub type Exponent = exponents.Exponent

// A `prime` and its `exponent`.
pub type Term = lists.Term

// A positive number. Its terms are in order of their primes, and none has the exponent 0. So a
// number has just one form, `==` compares values, and a number can be the key of a Map.
pub type Factored { pub readonly terms: List<Term> }
  claim is_canonical(@terms)

Factored is Equal

// Prints as in "2^3 * 3 * 5^-1 * 7^(1/2)".
pub Factored is Shown {
  fn text(self) -> Text {
    if @terms.is_empty() { "1" } else { @terms.map(term => "{term}").join(" * ") }
  }
}

// Why a call was refused.
pub type Problem =
  | too_small(TooSmall)
  | exponent_overflow  // An exponent's numerator or denominator would be 2^63 or more in size.
  | total_overflow     // A multinomial's groups add up to 2^63 or more.
  | not_whole
  | not_rational
  | too_large_for_int
  | too_many_bits(Size)     // This holds the max_bits that was passed.
  | too_many_factors(Size)  // This holds the max_factors that was passed.
  | too_many_digits(Size)   // This holds the max_digits that was passed.

// An argument, by name, that was below the least that makes sense for it.
pub data TooSmall { argument: Text, value: Int, least: Int }

pub Problem is Shown {
  fn text(self) -> Text {
    match self {
      :too_small(it) => "{it.argument} is {it.value}, but has to be at least {it.least}"
      :exponent_overflow => "an exponent's numerator or denominator doesn't fit in 63 bits"
      :total_overflow => "the total of the groups' sizes doesn't fit in an Int"
      :not_whole => "the number isn't whole"
      :not_rational => "the number is an irrational root"
      :too_large_for_int => "the number doesn't fit in an Int, so use to_nat"
      :too_many_bits(limit) => "the expanded number is longer than max_bits, which is {limit}"
      :too_many_factors(limit) => "the count has more factors than max_factors, which is {limit}"
      :too_many_digits(limit) => "the decimal has more digits than max_digits, which is {limit}"
    }
  }
}

pub fn one() -> Factored {
  claim result.terms.is_empty()

  Factored { terms: [] }
}

// Splits a positive integer into primes.
pub fn from_int(n: Int) -> Factored fails Problem {
  claim fails == (n < 1)
  claim if succeeds { stands_for(result.terms, n) }

  check_at_least("n", n, 1)
  var factors = List<Prime>()
  primes.add_factors(edit factors, n)
  Factored { terms: lists.tally(factors) }
}

// Returns numerator/denominator. Both have to be positive.
pub fn from_ratio(numerator: Int, denominator: Int) -> Factored fails Problem {
  claim fails == (numerator < 1 or denominator < 1)
  claim if succeeds { stands_for_ratio(result.terms, numerator, denominator) }

  check_at_least("numerator", numerator, 1)
  check_at_least("denominator", denominator, 1)
  from_int(numerator).div(from_int(denominator))
}

// Returns the exponent of a prime, or 0 for anything that isn't one of this number's primes.
pub fn Factored.exponent_of(self, prime: Int) -> Exponent {
  claim result == exponent_in(@terms, prime)

  at = @terms.partition_point(term => term.prime < prime)
  if @terms.get(at) is some(term) and term.prime == prime { return term.exponent }
  Exponent.from_int(0)
}

fn check_at_least(argument: Str, value: Int, least: Int) fails Problem {
  claim fails == (value < least)

  if value < least { fail :too_small(TooSmall { argument, value, least }) }
}
