// Laws about several calls. This file is only here for its proofs.

import big { Nat }
import ./core/decimals { ten_to, versus }
import ./core/exponent
import ./core/numbers { factorial_of }
import ./core/magnitudes
import ./core/primes { sinclair_is_right }
import ./core/terms { are_whole, exponent_in, product, stands_for_ratio }
import ./primepowers {
  Comparison, Factored, Fixed, Fraction, Reading, Rounding, binomial, factorial, from_int,
  from_ratio,
}

// If every prime has an exponent of the same value in two numbers, their lists are identical.
pub proof fn equal_exponents_make_identical_lists(a: Factored, b: Factored) {
  require every prime: Int {
    exponent_in(a.terms, prime)
      .equals(exponent_in(b.terms, prime).numerator, exponent_in(b.terms, prime).denominator)
  }

  claim a == b

  prove every prime: Int { exponent_in(a.terms, prime) == exponent_in(b.terms, prime) } by {
    exponent.has_one_form(exponent_in(a.terms, prime), exponent_in(b.terms, prime))
  }

  terms.has_one_list(a.terms, b.terms)
}

// If neither of two numbers is less than the other, their lists are identical.
pub proof fn equal_numbers_have_identical_lists(a: Factored, b: Factored) {
  require sinclair_is_right()
  require not magnitudes.is_less(a.terms, b.terms), not magnitudes.is_less(b.terms, a.terms)
  claim a == b

  magnitudes.unordered_lists_are_identical(a.terms, b.terms)
}

// A fraction is called whole exactly when its denominator divides its numerator.
pub proof fn whole_means_an_integer(number: Factored, top: Int, bottom: Int) {
  require sinclair_is_right()
  require top >= 1, bottom >= 1, stands_for_ratio(number.terms, top, bottom)
  claim number.is_whole() == (top % bottom == 0)

  terms.whole_when_it_divides(number.terms, top, bottom)
}

// The multiples of two whole numbers' `lcm` are exactly their common multiples.
pub proof fn lcm_is_the_least_common_multiple(a: Factored, b: Factored, m: Int) {
  require sinclair_is_right(), a.is_whole(), b.is_whole(), m >= 1
  claim if a.lcm(b) returns common {
    are_whole(common.terms)
      and (m % product(common.terms, 1) == 0)
        == (m % product(a.terms, 1) == 0 and m % product(b.terms, 1) == 0)
  }

  if a.lcm(b) returns common {
    terms.higher_counts_make_lcm(common.terms, a.terms, b.terms, m)
  }
}

// The divisors of two whole numbers' `gcd` are exactly their common divisors.
pub proof fn gcd_is_the_greatest_common_divisor(a: Factored, b: Factored, d: Int) {
  require sinclair_is_right(), a.is_whole(), b.is_whole(), d >= 1
  claim if a.gcd(b) returns common {
    are_whole(common.terms)
      and (product(common.terms, 1) % d == 0)
        == (product(a.terms, 1) % d == 0 and product(b.terms, 1) % d == 0)
  }

  if a.gcd(b) returns common {
    terms.lower_counts_make_gcd(common.terms, a.terms, b.terms, d)
  }
}

// Nothing but 1 divides both the numerator and the denominator of an expanded fraction.
pub proof fn fractions_are_in_lowest_terms(number: Factored, max_bits: Size, d: Int) {
  require sinclair_is_right(), d >= 2
  claim if number.to_fraction(max_bits) returns fraction {
    fraction.numerator.value() % d != 0 or fraction.denominator.value() % d != 0
  }

  terms.top_and_bottom_share_no_divisor(number.terms, d)
}

// Two work limits never settle a reading differently.
pub proof fn work_never_changes_a_reading(
  number: Factored,
  n: Int,
  rounding: Rounding,
  less: Size,
  more: Size,
  max_digits: Size,
) {
  claim if number.to_fixed(n, rounding, less, max_digits) returns :settled(a)
      and number.to_fixed(n, rounding, more, max_digits) returns :settled(b) {
    a.digits.value() == b.digits.value()
  }

  claim if number.to_scientific(n, rounding, less, max_digits) returns :settled(a)
      and number.to_scientific(n, rounding, more, max_digits) returns :settled(b) {
    a.digits.value() == b.digits.value() and a.power.value() == b.power.value()
  }

  if number.to_scientific(n, rounding, less, max_digits) returns :settled(a)
      and number.to_scientific(n, rounding, more, max_digits) returns :settled(b) {
    decimals.scientific_is_unique(
      number.terms,
      n,
      rounding,
      a.digits.value(),
      a.power.value(),
      b.digits.value(),
      b.power.value(),
    )
  }
}

// In scientific form too, down is never above the number and up is never below it.
pub proof fn down_and_up_enclose(
  number: Factored,
  count: Int,
  rounding: Rounding,
  max_work: Size,
  max_digits: Size,
) {
  claim if number.to_scientific(count, rounding, max_work, max_digits) returns :settled(it) {
    spec side = versus(number.terms, count - 1 - it.power.value(), 2 * it.digits.value())
    (rounding != :down or side >= 0) and (rounding != :up or side <= 0)
  }
}

// Says in ordinary arithmetic how far a reading may be from top/bottom. An error of `bottom` is one
// in the last place.
pub fn read_ratio(top: Int, bottom: Int, places: Int, rounding: Rounding) -> Reading<Fixed> {
  claim if succeeds and result is :settled(it) {
    spec error = it.digits.value() * bottom - top * ten_to(places)
    match rounding {
      :down => -bottom < error <= 0
      :up => 0 <= error < bottom
      :nearest => -bottom < 2 * error < bottom
        or -bottom <= 2 * error <= bottom and it.digits.value() % 2 == 0
    }
  }

  number = from_ratio(top, bottom)
  reading = number.to_fixed(places, rounding)
  if reading is :settled(it) {
    proof decimals.rounding_of_ratio(number.terms, top, bottom, places, it.digits.value())
  }

  reading
}

pub fn expand_integer(n: Int) -> Int {
  claim succeeds == (n >= 1)
  claim if succeeds { result == n }

  from_int(n).to_int()
}

pub fn remainder_of_integer(n: Int, modulus: Int) -> Int {
  claim succeeds == (n >= 1 and modulus >= 1)
  claim if succeeds { result == n % modulus }

  from_int(n).remainder(modulus)
}

pub fn expand_ratio(top: Int, bottom: Int) -> Fraction {
  claim if succeeds {
    result.numerator.value() * bottom == top * result.denominator.value()
  }

  from_ratio(top, bottom).to_fraction()
}

pub fn expand_factorial(n: Int) -> Nat {
  claim if succeeds { result.value() == factorial_of(n) }

  factorial(n).to_nat()
}

pub fn expand_binomial(n: Int, k: Int) -> Nat {
  claim if succeeds {
    result.value() * (factorial_of(k) * factorial_of(n - k)) == factorial_of(n)
  }

  binomial(n, k).to_nat()
}

pub fn compare_integers(a: Int, b: Int, max_work: Size) -> Comparison {
  claim succeeds == (a >= 1 and b >= 1)
  claim if succeeds { is_true_of(result, a, b) }

  (x, y) = (from_int(a), from_int(b))
  proof magnitudes.fractions_cross_multiply(x.terms, a, 1, y.terms, b, 1)
  proof magnitudes.fractions_cross_multiply(y.terms, b, 1, x.terms, a, 1)
  x.compare(y, max_work)
}

// Compares a/b with c/d.
pub fn compare_ratios(a: Int, b: Int, c: Int, d: Int, max_work: Size) -> Comparison {
  claim if succeeds { is_true_of(result, a * d, c * b) }
  claim if succeeds and sinclair_is_right() and a * d == c * b { result == :equal }

  (x, y) = (from_ratio(a, b), from_ratio(c, d))
  proof magnitudes.fractions_cross_multiply(x.terms, a, b, y.terms, c, d)
  proof magnitudes.fractions_cross_multiply(y.terms, c, d, x.terms, a, b)
  prove if sinclair_is_right() and a * d == c * b { x == y } by {
    equal_numbers_have_identical_lists(x, y)
  }

  x.compare(y, max_work)
}

pub spec fn is_true_of(answer: Comparison, a: Int, b: Int) -> Bool {
  match answer {
    :less => a < b
    :equal => a == b
    :greater => a > b
    :undecided => true
  }
}
