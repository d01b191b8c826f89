// Why `is_less` is the usual order of numbers. `scale` is a multiple of every denominator, so it
// makes the exponents integers exactly.

part of magnitudes

pub spec fn clears(scale: Int, terms: [Term]) -> Bool {
  every term in terms { scale % term.exponent.denominator == 0 }
}

pub spec fn term_power(term: Term, scale: Int) -> Int {
  term.prime.power(term.exponent.numerator * scale / term.exponent.denominator)
}

pub proof fn common_scale_clears(a: [Term], b: [Term]) {
  claim clears(common_scale(a, b), a) and clears(common_scale(a, b), b)
}

// If x is a/b and y is c/d, then `is_less` gives the usual order of those fractions.
pub proof fn fractions_cross_multiply(x: [Term], a: Int, b: Int, y: [Term], c: Int, d: Int) {
  require a >= 1, b >= 1, c >= 1, d >= 1, stands_for_ratio(x, a, b), stands_for_ratio(y, c, d)
  claim is_less(x, y) == (a * d < c * b)

  integers_need_no_scale(x)
  ratios_give_order(product(x, 1) * product(y, -1), product(y, 1) * product(x, -1), a * d, c * b)
}

pub proof fn unordered_lists_are_identical(a: [Term], b: [Term]) {
  require is_canonical(a), is_canonical(b), has_prime_bases(a), has_prime_bases(b)
  require not is_less(a, b), not is_less(b, a)
  claim a == b

  common_scale_clears(a, b)
  prove every prime: Int { exponent_in(a, prime) == exponent_in(b, prime) } by {
    terms.same_value_has_same_exponent(a, b, common_scale(a, b), prime)
  }

  terms.has_one_list(a, b)
}

pub proof fn less_is_transitive(a: [Term], b: [Term], c: [Term]) {
  require is_less(a, b), is_less(b, c)
  claim is_less(a, c)

  // Each pair is ordered at a scale of its own, and this is a multiple of all three.
  spec scale = common_scale(a, b) * product_of_denominators(c)
  finer_scale_keeps_order(a, b, product_of_denominators(c), scale)
  finer_scale_keeps_order(b, c, product_of_denominators(a), scale)
  finer_scale_keeps_order(a, c, product_of_denominators(b), scale)
}

proof fn finer_scale_keeps_order(a: [Term], b: [Term], factor: Int, scale: Int) {
  require factor >= 1, scale == common_scale(a, b) * factor
  claim is_less(a, b)
    == (product(a, scale) * product(b, -scale) < product(b, scale) * product(a, -scale))

  spec least = common_scale(a, b)
  spec left = product(a, least) * product(b, -least)
  spec right = product(b, least) * product(a, -least)
  common_scale_clears(a, b)
  scaling_is_a_power(a, least, factor)
  scaling_is_a_power(a, -least, factor)
  scaling_is_a_power(b, least, factor)
  scaling_is_a_power(b, -least, factor)
  power_of_product(product(a, least), product(b, -least), factor)
  power_of_product(product(b, least), product(a, -least), factor)
  if left < right {
    powers.grows_strictly(left, right, factor)
  } else {
    power_grows_with_base(right, left, factor)
  }
}

// Multiplying a number's own scale by a factor raises its numerator and denominator to that power.
pub proof fn own_scale_can_grow(terms: [Term], factor: Int) {
  require factor >= 1

  spec own = common_scale(terms, [])

  claim product(terms, own * factor) == product(terms, own).power(factor)
  claim product(terms, -(own * factor)) == product(terms, -own).power(factor)

  common_scale_clears(terms, [])
  scaling_is_a_power(terms, own, factor)
  scaling_is_a_power(terms, -own, factor)
}

proof fn scaling_is_a_power(terms: [Term], scale: Int, factor: Int) {
  require factor >= 1, clears(scale, terms)
  decreases terms.size
  claim product(terms, scale * factor) == product(terms, scale).power(factor)

  if terms.last() is some(last) {
    spec rest = terms[..terms.size - 1]
    scaling_is_a_power(rest, scale, factor)
    scaling_raises_term(last, scale, factor)
    power_of_product(product(rest, scale), term_power(last, scale), factor)
  } else {
    powers.of_one(factor)
  }
}

proof fn scaling_raises_term(term: Term, scale: Int, factor: Int) {
  require factor >= 1, scale % term.exponent.denominator == 0
  claim term_power(term, scale * factor) == term_power(term, scale).power(factor)

  spec (top, bottom) = (term.exponent.numerator, term.exponent.denominator)
  spec count = top * (scale / bottom)
  prove top * (scale * factor) == count * factor * bottom
  if count >= 0 { power_of_power(term.prime, count, factor) } else { powers.of_one(factor) }
}

pub proof fn integers_need_no_scale(terms: [Term]) {
  require are_integers(terms)
  claim product_of_denominators(terms) == 1
}

pub proof fn ratios_give_order(a: Int, b: Int, left: Int, right: Int) {
  require a >= 1, b >= 1, left >= 1, right >= 1, a * right == b * left
  claim (a < b) == (left < right) and (b < a) == (right < left)
}
