part of bound

pub proof fn products_hold(direction: Direction, a: Int, exact_a: Int, b: Int, exact_b: Int) {
  require direction.holds(a, exact_a), direction.holds(b, exact_b)
  claim direction.holds(a * b, exact_a * exact_b)
}

// Cutting off a mantissa's low bits rounds down, and then adding 1 rounds up.
proof fn cutting_gives_bounds(mantissa: Int, shift: Int, excess: Int) {
  require mantissa >= 0, shift >= 0, excess >= 0

  spec kept = mantissa / Int(2).power(excess)

  claim kept * Int(2).power(shift + excess) <= mantissa * Int(2).power(shift)
  claim mantissa * Int(2).power(shift) <= (kept + 1) * Int(2).power(shift + excess)

  power_of_sum(2, shift, excess)
}

pub proof fn powers_hold(direction: Direction, estimate: Int, exact: Int, n: Int) {
  require direction.holds(estimate, exact)
  claim direction.holds(estimate.power(n), exact.power(n))
}

proof fn quotient_ignores_factor(top: Int, bottom: Int, factor: Int) {
  require top >= 0, bottom >= 1, factor >= 1

  spec whole = top / bottom

  claim whole * (bottom * factor) <= top * factor < (whole + 1) * (bottom * factor)
  claim (top % bottom == 0) == (whole * (bottom * factor) == top * factor)
}
