// Why two sides keep their ratio, and why a side's bound holds. `scale` is a multiple of every
// denominator. `unit` is the power of two that the code uses in its place, with rounding.

part of sides

pub spec fn has_no_negatives(terms: [Term]) -> Bool {
  every term in terms { term.exponent.numerator >= 0 }
}

pub spec fn is_side(terms: [Term], scale: Int) -> Bool {
  has_no_negatives(terms) and clears(scale, terms)
}

// Whether a/b is left/right, once each is raised to the power `scale`.
pub spec fn have_same_ratio(a: [Term], b: [Term], left: [Term], right: [Term], scale: Int) -> Bool {
  product(a, scale) * product(b, -scale) * product(right, scale)
    == product(b, scale) * product(a, -scale) * product(left, scale)
}

pub spec fn rounded(exponent: Exponent, unit: Int, direction: Direction) -> Int {
  top = exponent.numerator * unit
  top / exponent.denominator
    + if direction == :up and top % exponent.denominator != 0 { 1 } else { 0 }
}

pub spec fn rounded_product(terms: [Term], unit: Int, direction: Direction) -> Int {
  claim result >= 1

  last = terms.last() else return 1
  rounded_product(terms[..terms.size - 1], unit, direction)
    * last.prime.power(rounded(last.exponent, unit, direction))
}

spec fn prime_product(terms: [Term]) -> Int {
  claim result >= 1

  last = terms.last() else return 1
  prime_product(terms[..terms.size - 1]) * last.prime
}

proof fn dropping_keeps_ratio(
  a: [Term],
  b: [Term],
  left: [Term],
  right: [Term],
  term: Term,
  scale: Int,
) {
  require have_same_ratio(a, b, left, right, scale)
  claim have_same_ratio(a + [term], b + [term], left, right, scale)

  product_with(a, term, scale)
  product_with(b, term, scale)
}

proof fn placing_keeps_ratio(
  a: [Term],
  b: [Term],
  left: [Term],
  right: [Term],
  term: Term,
  scale: Int,
) {
  require scale >= 1, have_same_ratio(a, b, left, right, scale)

  spec flipped = Term { ..term, exponent: term.exponent.negated() }

  claim if term.exponent.numerator >= 0 {
    have_same_ratio(a + [term], b, left + [term], right, scale)
  } else {
    have_same_ratio(a + [term], b, left, right + [flipped], scale)
  }

  product_with(a, term, scale)
  product_with(left, term, scale)
  product_with(right, flipped, scale)
  prove term_power(flipped, scale) == term_power(term, -scale)
  prove term_power(term, if term.exponent.numerator >= 0 { -scale } else { scale }) == 1
}

proof fn product_with(terms: [Term], term: Term, scale: Int) {
  claim product(terms + [term], scale) == product(terms, scale) * term_power(term, scale)
  claim product(terms + [term], -scale) == product(terms, -scale) * term_power(term, -scale)
}

proof fn product_of_term_powers(terms: [Term], scale: Int) {
  claim product(terms, scale) == numbers.product_of(terms.map(term => term_power(term, scale)))

  if terms.size > 0 { product_of_term_powers(terms[..terms.size - 1], scale) }
}

proof fn side_order_is_ignored(a: [Term], b: [Term], scale: Int) {
  require is_permutation(a, b), is_side(b, scale)
  claim is_side(a, scale) and product(a, scale) == product(b, scale)

  product_of_term_powers(a, scale)
  product_of_term_powers(b, scale)  // So both are products of the same integers.
  numbers.order_is_ignored(
    a.map(term => term_power(term, scale)),
    b.map(term => term_power(term, scale)),
  )
}

proof fn run_is_one_power(side: [Term], start: Int, end: Int, unit: Int, direction: Direction) {
  require 0 <= start <= end <= side.size, start < side.size
  require every at in start..end { side[at].exponent == side[start].exponent }
  decreases end

  spec n = rounded(side[start].exponent, unit, direction)

  claim rounded_product(side[..end], unit, direction)
    == rounded_product(side[..start], unit, direction) * prime_product(side[start..end]).power(n)

  if start < end {
    run_is_one_power(side, start, end - 1, unit, direction)
    power_of_product(prime_product(side[start..end - 1]), side[end - 1].prime, n)
  } else {
    powers.of_one(n)
  }
}
