// Why a comparison is right. `scale` is a multiple of every denominator, so it makes the exponents
// integers exactly. `unit` is the power of two that the code uses in its place, with rounding.

part of order

pub spec fn has_no_negatives(terms: [Term]) -> Bool {
  every term in terms { term.exponent.numerator >= 0 }
}

spec fn clears(scale: Int, terms: [Term]) -> Bool {
  every term in terms { scale % term.exponent.denominator == 0 }
}

pub spec fn is_side(terms: [Term], scale: Int) -> Bool {
  has_no_negatives(terms) and clears(scale, terms)
}

// Whether a/b is left/right, once each is raised to the power `scale`.
pub spec fn have_same_ratio(a: [Term], b: [Term], left: [Term], right: [Term], scale: Int) -> Bool {
  product(a, scale) * product(b, -scale) * product(right, scale)
    == product(b, scale) * product(a, -scale) * product(left, scale)
}

spec fn rounded(exponent: Exponent, unit: Int, direction: Direction) -> Int {
  top = exponent.numerator * unit
  top / exponent.denominator
    + if direction == :up and top % exponent.denominator != 0 { 1 } else { 0 }
}

pub spec fn rounded_product(terms: [Term], unit: Int, direction: Direction) -> Int {
  claim result >= 1

  last = terms.last() else return 1
  rounded_product(terms[..terms.size - 1], unit, direction)
    * last.prime.power(rounded(last.exponent, unit, direction))
}

// Whether a is below b, even with its exponents rounded up and b's rounded down.
spec fn are_apart(a: [Term], b: [Term], places: Int) -> Bool {
  rounded_product(a, Int(2).power(places), :up) < rounded_product(b, Int(2).power(places), :down)
}

// Whether some precision bears this answer out. A round never finds two sides equal.
spec fn has_evidence(sides: Sides, answer: Comparison) -> Bool {
  match answer {
    :less => any places: Size { are_apart(sides.left, sides.right, places) }
    :greater => any places: Size { are_apart(sides.right, sides.left, places) }
    :equal => false
    :undecided => true
  }
}

spec fn prime_product(terms: [Term]) -> Int {
  claim result >= 1

  last = terms.last() else return 1
  prime_product(terms[..terms.size - 1]) * last.prime
}

proof fn common_scale_clears(a: [Term], b: [Term]) {
  claim clears(common_scale(a, b), a) and clears(common_scale(a, b), b)
}

// If x is a/b and y is c/d, then `is_less` gives the usual order of those fractions.
pub proof fn fractions_cross_multiply(x: [Term], a: Int, b: Int, y: [Term], c: Int, d: Int) {
  require a >= 1, b >= 1, c >= 1, d >= 1, stands_for_ratio(x, a, b), stands_for_ratio(y, c, d)
  claim is_less(x, y) == (a * d < c * b)

  integers_need_no_scale(x)
  ratios_give_order(product(x, 1) * product(y, -1), product(y, 1) * product(x, -1), a * d, c * b)
}

pub proof fn unordered_lists_are_identical(a: [Term], b: [Term]) {
  require is_canonical(a), is_canonical(b), has_prime_bases(a), has_prime_bases(b)
  require not is_less(a, b), not is_less(b, a)
  claim a == b

  common_scale_clears(a, b)
  prove every prime: Int { exponent_in(a, prime) == exponent_in(b, prime) } by {
    terms.same_value_has_same_exponent(a, b, common_scale(a, b), prime)
  }

  terms.has_one_list(a, b)
}

pub proof fn less_is_transitive(a: [Term], b: [Term], c: [Term]) {
  require is_less(a, b), is_less(b, c)
  claim is_less(a, c)

  // Each pair is ordered at a scale of its own, and this is a multiple of all three.
  spec scale = common_scale(a, b) * product_of_denominators(c)
  finer_scale_keeps_order(a, b, product_of_denominators(c), scale)
  finer_scale_keeps_order(b, c, product_of_denominators(a), scale)
  finer_scale_keeps_order(a, c, product_of_denominators(b), scale)
}

proof fn finer_scale_keeps_order(a: [Term], b: [Term], factor: Int, scale: Int) {
  require factor >= 1, scale == common_scale(a, b) * factor
  claim is_less(a, b)
    == (product(a, scale) * product(b, -scale) < product(b, scale) * product(a, -scale))

  spec least = common_scale(a, b)
  spec left = product(a, least) * product(b, -least)
  spec right = product(b, least) * product(a, -least)
  common_scale_clears(a, b)
  scaling_is_a_power(a, least, factor)
  scaling_is_a_power(a, -least, factor)
  scaling_is_a_power(b, least, factor)
  scaling_is_a_power(b, -least, factor)
  power_of_product(product(a, least), product(b, -least), factor)
  power_of_product(product(b, least), product(a, -least), factor)
  if left < right {
    powers.grows_strictly(left, right, factor)
  } else {
    power_grows_with_base(right, left, factor)
  }
}

// Multiplying a number's own scale by a factor raises its numerator and denominator to that power.
pub proof fn own_scale_can_grow(terms: [Term], factor: Int) {
  require factor >= 1

  spec own = common_scale(terms, [])

  claim product(terms, own * factor) == product(terms, own).power(factor)
  claim product(terms, -(own * factor)) == product(terms, -own).power(factor)

  common_scale_clears(terms, [])
  scaling_is_a_power(terms, own, factor)
  scaling_is_a_power(terms, -own, factor)
}

proof fn scaling_is_a_power(terms: [Term], scale: Int, factor: Int) {
  require factor >= 1, clears(scale, terms)
  decreases terms.size
  claim product(terms, scale * factor) == product(terms, scale).power(factor)

  if terms.last() is some(last) {
    spec rest = terms[..terms.size - 1]
    scaling_is_a_power(rest, scale, factor)
    scaling_raises_term(last, scale, factor)
    power_of_product(product(rest, scale), term_power(last, scale), factor)
  } else {
    powers.of_one(factor)
  }
}

proof fn scaling_raises_term(term: Term, scale: Int, factor: Int) {
  require factor >= 1, scale % term.exponent.denominator == 0
  claim term_power(term, scale * factor) == term_power(term, scale).power(factor)

  spec (top, bottom) = (term.exponent.numerator, term.exponent.denominator)
  spec count = top * (scale / bottom)
  prove top * (scale * factor) == count * factor * bottom
  if count >= 0 { power_of_power(term.prime, count, factor) } else { powers.of_one(factor) }
}

pub proof fn integers_need_no_scale(terms: [Term]) {
  require are_integers(terms)
  claim product_of_denominators(terms) == 1
}

proof fn dropping_keeps_ratio(
  a: [Term],
  b: [Term],
  left: [Term],
  right: [Term],
  term: Term,
  scale: Int,
) {
  require have_same_ratio(a, b, left, right, scale)
  claim have_same_ratio(a + [term], b + [term], left, right, scale)

  product_with(a, term, scale)
  product_with(b, term, scale)
}

proof fn placing_keeps_ratio(
  a: [Term],
  b: [Term],
  left: [Term],
  right: [Term],
  term: Term,
  scale: Int,
) {
  require scale >= 1, have_same_ratio(a, b, left, right, scale)

  spec flipped = Term { ..term, exponent: term.exponent.negated() }

  claim if term.exponent.numerator >= 0 {
    have_same_ratio(a + [term], b, left + [term], right, scale)
  } else {
    have_same_ratio(a + [term], b, left, right + [flipped], scale)
  }

  product_with(a, term, scale)
  product_with(left, term, scale)
  product_with(right, flipped, scale)
  prove term_power(flipped, scale) == term_power(term, -scale)
  prove term_power(term, if term.exponent.numerator >= 0 { -scale } else { scale }) == 1
}

spec fn term_power(term: Term, scale: Int) -> Int {
  term.prime.power(term.exponent.numerator * scale / term.exponent.denominator)
}

proof fn product_with(terms: [Term], term: Term, scale: Int) {
  claim product(terms + [term], scale) == product(terms, scale) * term_power(term, scale)
  claim product(terms + [term], -scale) == product(terms, -scale) * term_power(term, -scale)
}

proof fn product_of_term_powers(terms: [Term], scale: Int) {
  claim product(terms, scale) == numbers.product_of(terms.map(term => term_power(term, scale)))

  if terms.size > 0 { product_of_term_powers(terms[..terms.size - 1], scale) }
}

proof fn side_order_is_ignored(a: [Term], b: [Term], scale: Int) {
  require is_permutation(a, b), is_side(b, scale)
  claim is_side(a, scale) and product(a, scale) == product(b, scale)

  product_of_term_powers(a, scale)
  product_of_term_powers(b, scale)  // So both are products of the same integers.
  numbers.order_is_ignored(
    a.map(term => term_power(term, scale)),
    b.map(term => term_power(term, scale)),
  )
}

pub proof fn ratios_give_order(a: Int, b: Int, left: Int, right: Int) {
  require a >= 1, b >= 1, left >= 1, right >= 1, a * right == b * left
  claim (a < b) == (left < right) and (b < a) == (right < left)
}

proof fn run_is_one_power(side: [Term], start: Int, end: Int, unit: Int, direction: Direction) {
  require 0 <= start <= end <= side.size, start < side.size
  require every at in start..end { side[at].exponent == side[start].exponent }
  decreases end

  spec n = rounded(side[start].exponent, unit, direction)

  claim rounded_product(side[..end], unit, direction)
    == rounded_product(side[..start], unit, direction) * prime_product(side[start..end]).power(n)

  if start < end {
    run_is_one_power(side, start, end - 1, unit, direction)
    power_of_product(prime_product(side[start..end - 1]), side[end - 1].prime, n)
  } else {
    powers.of_one(n)
  }
}

proof fn evidence_is_sound(sides: Sides, answer: Comparison, scale: Int) {
  require scale >= 1, is_side(sides.left, scale), is_side(sides.right, scale)
  require has_evidence(sides, answer)

  spec left = product(sides.left, scale)
  spec right = product(sides.right, scale)

  claim if answer == :less { left < right }
  claim if answer == :greater { right < left }

  prove every places: Size {
    (not are_apart(sides.left, sides.right, places) or left < right)
      and (not are_apart(sides.right, sides.left, places) or right < left)
  } by {
    rounded_order_is_true(sides.left, sides.right, Int(2).power(places), scale)
  }
}

// If one side rounded up is below the other rounded down, then it's truly the smaller.
proof fn rounded_order_is_true(a: [Term], b: [Term], unit: Int, scale: Int) {
  require unit >= 1, scale >= 1, is_side(a, scale), is_side(b, scale)

  spec high = rounded_product(a, unit, :up)
  spec low = rounded_product(b, unit, :down)

  claim if high < low { product(a, scale) < product(b, scale) }

  rounding_bounds_side(a, unit, scale, :up)
  rounding_bounds_side(b, unit, scale, :down)
  if high < low { powers.grows_strictly(high, low, scale) }
  if product(b, scale) <= product(a, scale) {
    power_grows_with_base(product(b, scale), product(a, scale), unit)
  }
}

// Both of these are the side to the power unit * scale, but only the second is exact.
proof fn rounding_bounds_side(side: [Term], unit: Int, scale: Int, direction: Direction) {
  require unit >= 1, scale >= 1, is_side(side, scale)
  claim direction.holds(
    rounded_product(side, unit, direction).power(scale),
    product(side, scale).power(unit),
  )

  if side.last() is some(last) {
    spec rest = side[..side.size - 1]
    spec estimate = last.prime.power(rounded(last.exponent, unit, direction))
    spec exact = last.prime.power(last.exponent.numerator * scale / last.exponent.denominator)
    rounding_bounds_side(rest, unit, scale, direction)
    rounding_bounds_term(last, unit, scale, direction)
    power_of_product(rounded_product(rest, unit, direction), estimate, scale)
    power_of_product(product(rest, scale), exact, unit)
    bound.products_hold(
      direction,
      rounded_product(rest, unit, direction).power(scale),
      product(rest, scale).power(unit),
      estimate.power(scale),
      exact.power(unit),
    )
  } else {
    powers.of_one(unit)
    powers.of_one(scale)
  }
}

proof fn rounding_bounds_term(term: Term, unit: Int, scale: Int, direction: Direction) {
  require unit >= 1,
    scale >= 1,
    term.exponent.numerator >= 0,
    scale % term.exponent.denominator == 0

  spec estimate = rounded(term.exponent, unit, direction)
  spec exact = term.exponent.numerator * scale / term.exponent.denominator

  claim direction.holds(
    term.prime.power(estimate).power(scale),
    term.prime.power(exact).power(unit),
  )

  spec top = term.exponent.numerator
  spec bottom = term.exponent.denominator
  division_is_unique(top * scale, bottom, top * (scale / bottom), 0)
  prove direction.holds(estimate * bottom, top * unit)
  power_of_power(term.prime, estimate, scale)
  power_grows_with_exponent(term.prime, estimate * scale, exact * unit)
  power_grows_with_exponent(term.prime, exact * unit, estimate * scale)
}
