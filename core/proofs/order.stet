// Why a comparison is right. `scale` is a multiple of every denominator, so it makes the exponents
// integers exactly. `unit` is the power of two that the code uses in its place, with rounding.

part of order

// Whether a is below b, even with its exponents rounded up and b's rounded down.
spec fn are_apart(a: [Term], b: [Term], places: Int) -> Bool {
  rounded_product(a, Int(2).power(places), :up) < rounded_product(b, Int(2).power(places), :down)
}

// Whether some precision bears this answer out. A round never finds two sides equal.
spec fn has_evidence(sides: Sides, answer: Comparison) -> Bool {
  match answer {
    :less => any places: Size { are_apart(sides.left, sides.right, places) }
    :greater => any places: Size { are_apart(sides.right, sides.left, places) }
    :equal => false
    :undecided => true
  }
}

proof fn evidence_is_sound(sides: Sides, answer: Comparison, scale: Int) {
  require scale >= 1, is_side(sides.left, scale), is_side(sides.right, scale)
  require has_evidence(sides, answer)

  spec left = product(sides.left, scale)
  spec right = product(sides.right, scale)

  claim if answer == :less { left < right }
  claim if answer == :greater { right < left }

  prove every places: Size {
    (not are_apart(sides.left, sides.right, places) or left < right)
      and (not are_apart(sides.right, sides.left, places) or right < left)
  } by {
    rounded_order_is_true(sides.left, sides.right, Int(2).power(places), scale)
  }
}

// If one side rounded up is below the other rounded down, then it's truly the smaller.
proof fn rounded_order_is_true(a: [Term], b: [Term], unit: Int, scale: Int) {
  require unit >= 1, scale >= 1, is_side(a, scale), is_side(b, scale)

  spec high = rounded_product(a, unit, :up)
  spec low = rounded_product(b, unit, :down)

  claim if high < low { product(a, scale) < product(b, scale) }

  rounding_bounds_side(a, unit, scale, :up)
  rounding_bounds_side(b, unit, scale, :down)
  if high < low { powers.grows_strictly(high, low, scale) }
  if product(b, scale) <= product(a, scale) {
    power_grows_with_base(product(b, scale), product(a, scale), unit)
  }
}

// Both of these are the side to the power unit * scale, but only the second is exact.
proof fn rounding_bounds_side(side: [Term], unit: Int, scale: Int, direction: Direction) {
  require unit >= 1, scale >= 1, is_side(side, scale)
  claim direction.holds(
    rounded_product(side, unit, direction).power(scale),
    product(side, scale).power(unit),
  )

  if side.last() is some(last) {
    spec rest = side[..side.size - 1]
    spec estimate = last.prime.power(rounded(last.exponent, unit, direction))
    spec exact = last.prime.power(last.exponent.numerator * scale / last.exponent.denominator)
    rounding_bounds_side(rest, unit, scale, direction)
    rounding_bounds_term(last, unit, scale, direction)
    power_of_product(rounded_product(rest, unit, direction), estimate, scale)
    power_of_product(product(rest, scale), exact, unit)
    bound.products_hold(
      direction,
      rounded_product(rest, unit, direction).power(scale),
      product(rest, scale).power(unit),
      estimate.power(scale),
      exact.power(unit),
    )
  } else {
    powers.of_one(unit)
    powers.of_one(scale)
  }
}

proof fn rounding_bounds_term(term: Term, unit: Int, scale: Int, direction: Direction) {
  require unit >= 1,
    scale >= 1,
    term.exponent.numerator >= 0,
    scale % term.exponent.denominator == 0

  spec estimate = rounded(term.exponent, unit, direction)
  spec exact = term.exponent.numerator * scale / term.exponent.denominator

  claim direction.holds(
    term.prime.power(estimate).power(scale),
    term.prime.power(exact).power(unit),
  )

  spec top = term.exponent.numerator
  spec bottom = term.exponent.denominator
  division_is_unique(top * scale, bottom, top * (scale / bottom), 0)
  prove direction.holds(estimate * bottom, top * unit)
  power_of_power(term.prime, estimate, scale)
  power_grows_with_exponent(term.prime, estimate * scale, exact * unit)
  power_grows_with_exponent(term.prime, exact * unit, estimate * scale)
}
