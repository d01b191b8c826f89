// The exponent of a prime, which is an exact fraction in lowest terms.

part proofs/exponent

// An Int other than the lowest, so that it can always be negated.
pub type Numerator = Int where it > Int.min_value()
pub type Positive = Int where it >= 1

// A fraction has just one form, so `==` compares values.
pub type Exponent { pub readonly numerator: Numerator, pub readonly denominator: Positive }
  claim common_divisor(magnitude(@numerator), @denominator) == 1

Exponent is Equal

pub Exponent is Shown {
  fn text(self) -> Text {
    if @is_integer() { "{@numerator}" } else { "{@numerator}/{@denominator}" }
  }
}

pub fn Exponent.from_int(n: Numerator) -> Exponent {
  claim result.numerator == n and result.denominator == 1

  Exponent { numerator: n, denominator: 1 }
}

pub fn Exponent.is_zero(self) -> Bool { @numerator == 0 }

pub fn Exponent.is_integer(self) -> Bool { @denominator == 1 }

pub fn Exponent.is_below(self, other: Exponent) -> Bool {
  i128(@numerator) * other.denominator < i128(other.numerator) * @denominator
}

pub fn Exponent.negated(self) -> Exponent {
  claim result.numerator == -@numerator and result.denominator == @denominator

  Exponent { numerator: -@numerator, denominator: @denominator }
}

// Returns the sum, or none if it doesn't fit even in lowest terms.
pub fn Exponent.plus(self, other: Exponent) -> Exponent? {
  spec top = @numerator * other.denominator + other.numerator * @denominator
  spec bottom = @denominator * other.denominator

  claim (result is not none) == fits(top, bottom)
  claim if result is some(sum) { sum.equals(top, bottom) }

  reduce(
    i128(@numerator) * other.denominator + i128(other.numerator) * @denominator,
    i128(@denominator) * other.denominator,
  )
}

// Returns this times top/bottom, or none if that doesn't fit even in lowest terms.
pub fn Exponent.times(self, top: Int, bottom: Positive) -> Exponent? {
  claim (result is not none) == fits(@numerator * top, @denominator * bottom)
  claim if result is some(product) { product.equals(@numerator * top, @denominator * bottom) }

  reduce(i128(@numerator) * top, i128(@denominator) * bottom)
}

fn reduce(top: i128, bottom: i128) -> Exponent? {
  require top > i128.min_value(), bottom >= 1
  claim (result is not none) == fits(top, bottom)
  claim if result is some(exponent) { exponent.equals(top, bottom) }

  // Most exponents are integers, and this spares them three wide divisions.
  if bottom == 1 { return Exponent.from_int(try Numerator.of(top)) }

  divisor = wide_gcd(top.abs(), bottom)
  proof dividing_gives_lowest_terms(top, bottom)
  Exponent {
    numerator: try Numerator.of(top / divisor),
    denominator: try Positive.of(bottom / divisor),
  }
}

fn wide_gcd(first: i128, second: i128) -> i128 {
  require first >= 0, second >= 0
  claim result == common_divisor(first, second)

  var a = first, b = second
  while b != 0 {
    invariant a >= 0 and b >= 0 and common_divisor(a, b) == common_divisor(first, second)
    decreases b

    (a, b) = (b, a % b)
  }

  a
}

// The claims are written in terms of these definitions.

// Whether this exponent has the value top/bottom.
pub spec fn Exponent.equals(self, top: Int, bottom: Int) -> Bool {
  @numerator * bottom == top * @denominator
}

// Whether top and bottom, once the fraction is in lowest terms, are both below 2^63 in size.
pub spec fn fits(top: Int, bottom: Int) -> Bool {
  divisor = common_divisor(magnitude(top), bottom)
  divisor >= 1 and magnitude(top / divisor) < 1 << 63 and bottom / divisor < 1 << 63
}

// The greatest common divisor of two numbers that aren't negative.
pub spec fn common_divisor(a: Int, b: Int) -> Int {
  decreases b
  claim if a >= 0 and b >= 1 { result >= 1 }

  if b <= 0 { a } else { common_divisor(b, a % b) }
}

pub spec fn magnitude(n: Int) -> Int {
  if n < 0 { -n } else { n }
}
