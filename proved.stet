// Laws about several calls. This file is only here for its proofs.

import ./core/exponent
import ./core/order
import ./core/terms { exponent_in }
import ./primepowers { Comparison, Factored, Fraction, from_int, from_ratio }

// If every prime has an exponent of the same value in two numbers, their lists are identical.
pub proof fn equal_exponents_make_identical_lists(a: Factored, b: Factored) {
  require every prime: Int {
    exponent_in(a.terms, prime)
      .equals(exponent_in(b.terms, prime).numerator, exponent_in(b.terms, prime).denominator)
  }

  claim a == b

  prove every prime: Int { exponent_in(a.terms, prime) == exponent_in(b.terms, prime) } by {
    exponent.has_one_form(exponent_in(a.terms, prime), exponent_in(b.terms, prime))
  }

  terms.has_one_list(a.terms, b.terms)
}

pub fn expand_integer(n: Int) -> Int {
  claim succeeds == (n >= 1)
  claim if succeeds { result == n }

  from_int(n).to_int()
}

pub fn remainder_of_integer(n: Int, modulus: Int) -> Int {
  claim succeeds == (n >= 1 and modulus >= 1)
  claim if succeeds { result == n % modulus }

  from_int(n).remainder(modulus)
}

pub fn expand_ratio(top: Int, bottom: Int) -> Fraction {
  claim if succeeds {
    result.numerator.value() * bottom == top * result.denominator.value()
  }

  from_ratio(top, bottom).to_fraction()
}

pub fn compare_integers(a: Int, b: Int, max_work: Size) -> Comparison {
  claim succeeds == (a >= 1 and b >= 1)
  claim if succeeds { is_true_of(result, a, b) }

  (x, y) = (from_int(a), from_int(b))
  proof order.fractions_cross_multiply(x.terms, a, 1, y.terms, b, 1)
  proof order.fractions_cross_multiply(y.terms, b, 1, x.terms, a, 1)
  x.compare(y, max_work)
}

// Compares a/b with c/d.
pub fn compare_ratios(a: Int, b: Int, c: Int, d: Int, max_work: Size) -> Comparison {
  claim if succeeds { is_true_of(result, a * d, c * b) }

  (x, y) = (from_ratio(a, b), from_ratio(c, d))
  proof order.fractions_cross_multiply(x.terms, a, b, y.terms, c, d)
  proof order.fractions_cross_multiply(y.terms, c, d, x.terms, a, b)
  x.compare(y, max_work)
}

pub spec fn is_true_of(answer: Comparison, a: Int, b: Int) -> Bool {
  match answer {
    :less => a < b
    :equal => a == b
    :greater => a > b
    :undecided => true
  }
}
