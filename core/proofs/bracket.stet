// Why a bracket holds its number, and what two of them say of their numbers.

part of bracket

proof fn rounding_outward_keeps_bound(terms: [Term], estimate: Estimate, units: Int, shift: Int) {
  spec direction = estimate.cutoff.direction
  spec (top, bottom) = (estimate.top.value(), estimate.bottom.value())

  require estimate.bounds(terms, 0), units >= 1, bottom >= 1
  require direction.holds(units * (bottom * two_to(shift)), top * two_to(-shift))

  claim is_bound(terms, direction, units * two_to(shift), two_to(-shift))

  if direction == :down {
    decimals.lower_fraction_is_reached(terms, units * two_to(shift), two_to(-shift), top, bottom)
  } else {
    decimals.lower_fraction_is_reached(terms, top, bottom, units * two_to(shift), two_to(-shift))
  }
}

// Unless the first range ends before the second starts, the second number is at most four units
// over the first.
proof fn ranges_give_order(a: Bracket, b: Bracket) {
  spec gap = b.shift - a.shift

  claim if (a.units + 2) * two_to(-gap) < b.units * two_to(gap) {
    is_less(a.terms, b.terms)
  } else {
    is_nearly_at_most(b.terms, a.terms)
  }

  if (a.units + 2) * two_to(-gap) < b.units * two_to(gap) {
    ranges_give_ratio(a, b, 1, 1)
  } else {
    // Four units are far less than a part in 10^10, since each number has 2^60 or more.
    ranges_give_ratio(b, a, 10_000_000_001, 10_000_000_000)
  }
}

proof fn ranges_give_ratio(a: Bracket, b: Bracket, top: Int, bottom: Int) {
  spec gap = b.shift - a.shift

  require top >= 1, bottom >= 1
  require (a.units + 2) * two_to(-gap) * bottom < b.units * two_to(gap) * top

  claim magnitudes.has_ratio_below(a.terms, b.terms, top, bottom)

  spec (left, right) = (two_to(a.shift) * two_to(-b.shift), two_to(b.shift) * two_to(-a.shift))
  powers.signed_sum(2, a.shift, gap)
  magnitudes.ratios_give_order(
    (a.units + 2) * bottom * left,
    b.units * top * right,
    (a.units + 2) * two_to(-gap) * bottom,
    b.units * two_to(gap) * top,
  )
  decimals.bounds_give_ratio(
    a.terms,
    (a.units + 2) * two_to(a.shift),
    two_to(-a.shift),
    b.terms,
    b.units * two_to(b.shift),
    two_to(-b.shift),
    top,
    bottom,
  )
}
