// Encloses a number between two fractions of bounds, without expanding it.

import big { Integer, Nat }
import ./bound { Bound, Quotient, Rounding }
import ./exponent { Exponent, Positive }
import ./order
import ./root
import ./terms as lists { Term }

// A root of the whole number that these terms multiply out to.
data Radical { terms: List<Term>, degree: Positive }

// A number as one product of radicals over another, so that a denominator which many exponents
// share takes just one root.
pub type Radicals { top: List<Radical>, bottom: List<Radical> }

pub fn Radicals.of(terms: [Term]) -> Radicals {
  sides = order.cancel(terms, [])
  Radicals { top: split_by_degree(sides.left), bottom: split_by_degree(sides.right) }
}

// A side's terms are already in order of their denominators.
fn split_by_degree(side: [Term]) -> List<Radical> {
  var radicals = List<Radical>(), start = 0
  while start < side.size {
    degree = side[start].exponent.denominator
    var end = start + 1
    while end < side.size and side[end].exponent.denominator == degree { end += 1 }
    terms = side[start..end].map(term => Term {
      ..term,
      exponent: Exponent.from_int(term.exponent.numerator),
    })

    radicals.push(Radical { terms, degree })
    start = end
  }

  radicals
}

// A fraction that's on the side of a number that its rounding says.
pub data Estimate { top: Bound, bottom: Bound, rounding: Rounding }

pub fn Radicals.estimate(self, rounding: Rounding) -> Estimate {
  // Each root comes multiplied by 2^bits, which the other half of the fraction has to match.
  Estimate {
    top: enclose(@top, rounding).shl(extra_bits(@bottom, rounding.bits)),
    bottom: enclose(@bottom, rounding.opposite()).shl(extra_bits(@top, rounding.bits)),
    rounding,
  }
}

fn extra_bits(radicals: [Radical], bits: Size) -> Nat {
  Nat.from_u64(u64(radicals.size)).mul(Nat.from_u64(u64(bits)))
}

// Bounds the product of the radicals, times 2^bits for each.
fn enclose(radicals: [Radical], rounding: Rounding) -> Bound {
  var total = Bound.exactly(1)
  for radical in radicals {
    radicand = order.enclose(radical.terms, 0, rounding)
    total = total.times(root.scaled_root(radicand, radical.degree, rounding), rounding)
  }

  total
}

// Estimates how many words one estimate multiplies. A total that saturates is over any limit.
pub fn Radicals.work_for(self, bits: Size) -> Int {
  work_to_enclose(@top, bits).saturating_add(work_to_enclose(@bottom, bits))
}

fn work_to_enclose(radicals: [Radical], bits: Size) -> Int {
  var work = 0
  for radical in radicals {
    products =
      order.products_for(radical.terms, 0).saturating_add(root.products_for(radical.degree, bits))
    for_primes = radical.terms.size.saturating_mul(bits / 64 + order.product_overhead)
    work = work.saturating_add(work_for_products(products, bits)).saturating_add(for_primes)
  }

  work
}

// A quotient is charged as a product is.
pub fn work_for_products(count: Int, bits: Size) -> Int {
  words = bits / 64
  count.saturating_mul(words.saturating_mul(words).saturating_add(order.product_overhead))
}

// Multiplies by 10^places. A negative power goes on the bottom.
pub fn Estimate.shifted(self, places: Integer) -> Estimate {
  if places.negative {
    Estimate { ..self, bottom: times_ten_to(@bottom, places.magnitude, @rounding.opposite()) }
  } else {
    Estimate { ..self, top: times_ten_to(@top, places.magnitude, @rounding) }
  }
}

fn times_ten_to(factor: Bound, power: Nat, rounding: Rounding) -> Bound {
  factor.times(Bound.exactly(10).pow(power, rounding), rounding)
}

// Divides twice the fraction out. Returns none if that's far longer than the estimate's precision.
pub fn Estimate.halves(self) -> Quotient? {
  @top.shl(Nat.from_u64(1)).divided_by(@bottom, @rounding.bits)
}

// log10(2) * 2^128
const log_of_2: i128 = 102_435_199_438_739_363_750_012_109_250_103_232_700

// Returns the highest power of ten that the fraction surely reaches, if it's a lower bound. That's
// the power of the number's first digit, or one less if the number is barely over it.
pub fn Estimate.power_reached(self) -> Integer {
  bits = @top.bit_length().to_integer().sub(@bottom.bit_length().to_integer())
  guess = bits.mul(Integer.from_i128(log_of_2)).shr(128)
  for change in reverse -1..2 {
    power = guess.add_int(change)
    scaled = @shifted(power.neg())
    if not scaled.top.is_below(scaled.bottom) { return power }
  }

  panic("the lengths give the fraction to within a factor of 2")
}
