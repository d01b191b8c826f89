// What it means for one number to be less than another, or close to it, for claims to be written
// in. None of it runs, and it shares nothing with the code that it describes.

import ./proofs/powers
import ./terms {
  Term, are_integers, exponent_in, has_prime_bases, is_canonical, product, stands_for_ratio,
}

part proofs/magnitudes

// Whether a is less than b. Raising both to a power that clears their exponents' denominators keeps
// their order and makes them fractions, which are then cross-multiplied.
pub spec fn is_less(a: [Term], b: [Term]) -> Bool {
  scale = common_scale(a, b)
  product(a, scale) * product(b, -scale) < product(b, scale) * product(a, -scale)
}

// Whether a and b agree to ten digits.
pub spec fn are_close(a: [Term], b: [Term]) -> Bool {
  is_nearly_at_most(a, b) and is_nearly_at_most(b, a)
}

// Whether a is over b by less than a part in 10^10, if at all.
pub spec fn is_nearly_at_most(a: [Term], b: [Term]) -> Bool {
  has_ratio_below(a, b, 10_000_000_001, 10_000_000_000)
}

// Whether a/b is less than top/bottom, by the same means as `is_less`.
pub spec fn has_ratio_below(a: [Term], b: [Term], top: Int, bottom: Int) -> Bool {
  scale = common_scale(a, b)
  product(a, scale) * product(b, -scale) * bottom.power(scale)
    < product(b, scale) * product(a, -scale) * top.power(scale)
}

pub spec fn common_scale(a: [Term], b: [Term]) -> Int {
  claim result >= 1

  product_of_denominators(a) * product_of_denominators(b)
}

spec fn product_of_denominators(terms: [Term]) -> Int {
  claim result >= 1

  last = terms.last() else return 1
  product_of_denominators(terms[..terms.size - 1]) * last.exponent.denominator
}
