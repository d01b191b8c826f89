part of exponent

// Two exponents with the same value are the same.
pub proof fn has_one_form(a: Exponent, b: Exponent) {
  require a.equals(b.numerator, b.denominator)
  claim a == b

  common_divisor_scales(magnitude(a.numerator), a.denominator, b.denominator)
  common_divisor_scales(magnitude(b.numerator), b.denominator, a.denominator)
}

proof fn dividing_gives_lowest_terms(top: Int, bottom: Int) {
  require bottom >= 1

  spec divisor = common_divisor(magnitude(top), bottom)

  claim top == top / divisor * divisor and bottom == bottom / divisor * divisor
  claim bottom / divisor >= 1
  claim common_divisor(magnitude(top / divisor), bottom / divisor) == 1

  common_divisor_divides(magnitude(top), bottom)
  prove magnitude(top / divisor) * divisor == magnitude(top)
  common_divisor_scales(magnitude(top / divisor), bottom / divisor, divisor)
}

proof fn common_divisor_divides(a: Int, b: Int) {
  require a >= 0, b >= 0, a + b >= 1
  decreases b

  spec divisor = common_divisor(a, b)

  claim divisor >= 1 and a % divisor == 0 and b % divisor == 0

  if b > 0 { common_divisor_divides(b, a % b) }
}

proof fn common_divisor_scales(a: Int, b: Int, factor: Int) {
  require a >= 0, b >= 0, factor >= 1
  decreases b
  claim common_divisor(a * factor, b * factor) == common_divisor(a, b) * factor

  if b > 0 { common_divisor_scales(b, a % b, factor) }
}
