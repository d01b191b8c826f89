// Encloses a number between two fractions of bounds, without expanding it. Readings and rankings
// both start from this.

import big { Integer, Nat }
import ./bound { Bound, Direction, Quotient, Cutoff, operations }
import ./decimals { excess, is_bound, ten_to }
import ./exponent { Exponent, Positive }
import ./magnitudes { common_scale }
import ./prices { least_charge, prime_work, product_work }
import ./proofs/powers
import ./root
import ./sides
import ./terms as lists { Term, are_whole, product }

part proofs/estimate, proofs/estimate_work

// The precision of a reading's or a ranking's first pass over a number, which doesn't count toward
// the work limit. An exponent of up to 2^63 uses up about 64 of these bits, and a long list of
// terms up to 48 more. That leaves more than the 67 that 20 digits take, or the 62 of a Bracket.
pub const rough_bits = 192

// A root of the whole number that these terms multiply out to.
data Radical { terms: List<Term>, degree: Positive }

// A number as one product of radicals over another, so that a denominator which many exponents
// share takes just one root.
pub type Radicals {
  top: List<Radical>,
  bottom: List<Radical>,
  pub readonly terms: ProofOnly<List<Term>>,
}
  claim are_radicals(@top, common_scale(@terms, []))
    and are_radicals(@bottom, common_scale(@terms, []))
  claim product(@terms, common_scale(@terms, [])) * value_of(@bottom, common_scale(@terms, []))
    == product(@terms, -common_scale(@terms, [])) * value_of(@top, common_scale(@terms, []))

pub fn Radicals.of(terms: [Term]) -> Radicals {
  claim result.terms == terms

  ratio = sides.cancel(terms, [])
  scale: ProofOnly<Scale> = proof_only(Scale { value: common_scale(terms, []) })
  Radicals {
    top: split_by_degree(ratio.left, scale),
    bottom: split_by_degree(ratio.right, scale),
    terms: proof_only(terms),
  }
}

// A side's terms are already in order of their denominators.
fn split_by_degree(side: [Term], scale: ProofOnly<Scale>) -> List<Radical> {
  proved require scale.value >= 1, sides.is_side(side, scale.value)
  claim are_radicals(result, scale.value)
    and value_of(result, scale.value) == product(side, scale.value)

  var radicals = List<Radical>(), start = 0
  while start < side.size {
    // The radicals so far multiply out to the terms so far.
    invariant value_of(radicals, scale.value) == product(side[..start], scale.value)
    decreases side.size - start

    degree = side[start].exponent.denominator
    var end = start + 1
    while end < side.size and side[end].exponent.denominator == degree { end += 1 }
    terms = side[start..end].map(term => Term {
      ..term,
      exponent: Exponent.from_int(term.exponent.numerator),
    })

    proof run_is_one_root(terms, side[start..end], degree, scale.value)
    proof lists.product_of_parts(side[..end], start, scale.value)
    radicals.push(Radical { terms, degree })
    start = end
  }

  radicals
}

// A fraction that's on the side of a number that its cutoff says.
pub data Estimate { top: Bound, bottom: Bound, cutoff: Cutoff }

// An estimate on each side of a number.
pub data Enclosure { low: Estimate, high: Estimate }

pub fn Radicals.enclose(self, bits: Size) -> Enclosure {
  claim result.holds(@terms, bits)
  claim if succeeds { least_charge * operations() <= 2 * @work(bits) }

  Enclosure {
    low: @estimate(Cutoff { direction: :down, bits }),
    high: @estimate(Cutoff { direction: :up, bits }),
  }
}

fn Radicals.estimate(self, cutoff: Cutoff) -> Estimate {
  claim result.cutoff == cutoff and result.bounds(@terms, 0)
  claim if succeeds { least_charge * operations() <= @work(cutoff.bits) }
  claim before Bound.times(_, _, used) { used.bits == cutoff.bits }

  scale: ProofOnly<Scale> = proof_only(Scale { value: common_scale(@terms, []) })
  top = bound_radicals(@top, cutoff, scale)
  bottom = bound_radicals(@bottom, cutoff.opposite(), scale)
  proof top_and_bottom_make_a_bound(
    @terms,
    cutoff.direction,
    top.value(),
    bottom.value(),
    value_of(@top, scale.value),
    value_of(@bottom, scale.value),
    Int(2).power(@top.size * cutoff.bits),
    Int(2).power(@bottom.size * cutoff.bits),
  )

  // Each root comes multiplied by 2^bits, which the other side of the fraction has to match.
  Estimate {
    top: top.shl(extra_bits(@bottom, cutoff.bits)),
    bottom: bottom.shl(extra_bits(@top, cutoff.bits)),
    cutoff,
  }
}

fn extra_bits(radicals: [Radical], bits: Size) -> Nat {
  Nat.from_u64(u64(radicals.size)).mul(Nat.from_u64(u64(bits)))
}

// Bounds the product of the radicals, times 2^bits for each.
fn bound_radicals(radicals: [Radical], cutoff: Cutoff, scale: ProofOnly<Scale>) -> Bound {
  proved require scale.value >= 1, are_radicals(radicals, scale.value)
  spec n = scale.value
  spec direction = cutoff.direction

  claim direction.holds(
    result.value().power(n),
    value_of(radicals, n) * extra_factor(radicals.size, cutoff.bits, n),
  )
  claim if succeeds {
    least_charge * operations() <= work_of(radicals, cutoff.bits)
  }

  var total = Bound.exactly(1)
  proof powers.of_one(n)
  for at, radical in radicals {
    invariant direction.holds(
      total.value().power(n),
      value_of(radicals[..at], n) * extra_factor(at, cutoff.bits, n),
    )
    invariant least_charge * operations() <= work_of(radicals[..at], cutoff.bits)

    radicand = sides.bound_side(radical.terms, 0, cutoff)
    factor = root.scaled_root(radicand, radical.degree, cutoff)
    spec before = total.value()
    total = total.times(factor, cutoff)
    spec exact = product(radical.terms, 1)
    proof whole_terms_need_no_rounding(radical.terms, direction)
    proof root_holds_at_scale(
      direction,
      factor.value(),
      radicand.value(),
      exact,
      radical.degree,
      cutoff.bits,
      n,
    )
    proof one_more_root(
      direction,
      before,
      factor.value(),
      total.value(),
      value_of(radicals[..at], n),
      exact.power(n / radical.degree),
      at,
      cutoff.bits,
      n,
    )
  }

  total
}

// Estimates how many words one estimate multiplies. A total that saturates is over any limit.
pub fn Radicals.work_for(self, bits: Size) -> Int {
  claim result == min(@work(bits), Int.max_value())

  work_to_bound(@top, bits).saturating_add(work_to_bound(@bottom, bits))
}

fn work_to_bound(radicals: [Radical], bits: Size) -> Int {
  claim result == min(work_of(radicals, bits), Int.max_value())

  var work = 0
  for at, radical in radicals {
    invariant work == min(work_of(radicals[..at], bits), Int.max_value())

    products =
      sides.products_for(radical.terms, 0).saturating_add(root.products_for(radical.degree, bits))
    for_primes = prices.for_primes(radical.terms.size, bits)
    work = work.saturating_add(prices.for_products(products, bits)).saturating_add(for_primes)
  }

  work
}

// Only readings use the rest of this code, which takes an estimate to its decimal digits.

// Multiplies by 10^places. A negative power goes on the bottom.
pub fn Estimate.shifted(self, places: Integer) -> Estimate {
  claim result.is_shifted(self, places.value())
  claim if succeeds { operations() <= 2 * places.magnitude.bit_length() + 1 }
  claim before Bound.times(_, _, used) { used.bits == @cutoff.bits }

  if places.negative {
    Estimate { ..self, bottom: times_ten_to(@bottom, places.magnitude, @cutoff.opposite()) }
  } else {
    Estimate { ..self, top: times_ten_to(@top, places.magnitude, @cutoff) }
  }
}

fn times_ten_to(factor: Bound, power: Nat, cutoff: Cutoff) -> Bound {
  claim cutoff.direction.holds(result.value(), factor.value() * ten_to(power.value()))

  tens = Bound.exactly(10).pow(power, cutoff)
  factor.times(tens, cutoff)
}

// Returns the fraction in units of 1/2, or none if that's far longer than the estimate's precision.
pub fn Estimate.halves(self) -> Quotient? {
  claim if result is some(halves) { halves.is_of(2 * @top.value(), @bottom.value()) }

  @top.shl(Nat.from_u64(1)).divided_by(@bottom, @cutoff.bits)
}

// log10(2) * 2^128
const log_of_2: i128 = 102_435_199_438_739_363_750_012_109_250_103_232_700

// Returns the highest power of ten that the fraction surely reaches, if it's a lower bound. That's
// the power of the number's first digit, or one less if the number is barely over it.
pub fn Estimate.power_reached(self, terms: ProofOnly<List<Term>>) -> Integer {
  proved require @cutoff.direction == :down, @bounds(terms, 0)
  claim decimals.versus(terms, -result.value(), 2) >= 0

  bits = @top.bit_length().to_integer().sub(@bottom.bit_length().to_integer())
  guess = bits.mul(Integer.from_i128(log_of_2)).shr(128)
  for change in reverse -1..2 {
    power = guess.add_int(change)
    scaled = @shifted(power.neg())
    if scaled.top.is_below(scaled.bottom) { continue }
    spec (up, down) = (ten_to(power.value()), ten_to(-power.value()))
    proof shifting_keeps_bound(terms, self, scaled, -power.value())
    proof decimals.lower_fraction_is_reached(
      terms,
      2 * up,
      2 * down,
      scaled.top.value() * up,
      scaled.bottom.value() * down,
    )
    return power
  }

  panic("the lengths give the fraction to within a factor of 2")
}

// The claims are written in terms of these definitions.

// Whether this is on the side that it says of the number times 10^places.
pub spec fn Estimate.bounds(self, terms: [Term], places: Int) -> Bool {
  is_bound(
    terms,
    @cutoff.direction,
    @top.value() * ten_to(-places),
    @bottom.value() * ten_to(places),
  )
}

pub spec fn Enclosure.holds(self, terms: [Term], bits: Size) -> Bool {
  @low.cutoff == Cutoff { direction: :down, bits }
    and @low.bounds(terms, 0)
    and @high.cutoff == Cutoff { direction: :up, bits }
    and @high.bounds(terms, 0)
}

pub spec fn Estimate.is_shifted(self, before: Estimate, places: Int) -> Bool {
  @cutoff == before.cutoff
    and @cutoff.direction.holds(@top.value(), before.top.value() * ten_to(places))
    and @cutoff.direction.opposite().holds(@bottom.value(), before.bottom.value() * ten_to(-places))
}
