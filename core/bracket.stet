// Holds a number in a narrow range that fits in a few machine words. Two numbers whose ranges don't
// meet are then ordered at once, however many terms they have. Only rankings use this.

import big { Integer }
import ./decimals { is_bound }
import ./estimate { Enclosure, Estimate, Radicals, rough_bits }
import ./magnitudes { is_less, is_nearly_at_most }
import ./proofs/powers
import ./terms as lists { Term }

part proofs/bracket

type Units = Int where 1 << 60 <= it <= 1 << 62

// No list has the terms to go past this, at 2^63 times 63 bits for each.
type Shift = i128 where -(1 << 125) <= it <= 1 << 125

// The range from `units` to two more, where a unit is 2^shift. That's 17 digits or more.
pub type Bracket { units: Units, shift: Shift, pub readonly terms: ProofOnly<List<Term>> }
  claim is_bound(@terms, :down, @units * two_to(@shift), two_to(-@shift))
  claim is_bound(@terms, :up, (@units + 2) * two_to(@shift), two_to(-@shift))

pub fn Bracket.of(terms: [Term]) -> Bracket {
  claim result.terms == terms

  Enclosure { low, high } = Radicals.of(terms).enclose(rough_bits)
  length = low.top.bit_length().to_integer().sub(low.bottom.bit_length().to_integer())
  shift = length.sub_int(61)
  units = whole_units(low, shift) else panic("the shift leaves 61 or 62 bits")
  if not (whole_units(high, shift) is some(most) and most <= units + 1) {
    panic("the estimates are within a unit")
  }

  proof rounding_outward_keeps_bound(terms, low, units, shift.value())
  proof rounding_outward_keeps_bound(terms, high, units + 2, shift.value())
  Bracket {
    units,
    shift: narrowed(shift) else panic("no number is that long"),
    terms: proof_only(terms),
  }
}

fn narrowed(shift: Integer) -> Shift? { Shift.of(try shift.to_i128()) }

// Divides the estimate by 2^shift, and rounds down.
fn whole_units(estimate: Estimate, shift: Integer) -> Units? {
  claim if result is some(units) {
    spec top = estimate.top.value() * two_to(-shift.value())
    spec bottom = estimate.bottom.value() * two_to(shift.value())
    units * bottom <= top < (units + 1) * bottom
  }

  quotient = if shift.negative {
    estimate.top.shl(shift.magnitude).divided_by(estimate.bottom, rough_bits)
  } else {
    estimate.top.divided_by(estimate.bottom.shl(shift.magnitude), rough_bits)
  }

  Units.of(try (try quotient).whole.to_u64())
}

// Whether all of this range is below all of the other.
pub fn Bracket.is_below(self, other: Bracket) -> Bool {
  claim if result { is_less(@terms, other.terms) } else { is_nearly_at_most(other.terms, @terms) }

  proof ranges_give_order(self, other)
  gap = other.shift - @shift
  proof power_grows_with_exponent(2, 3, gap.abs())

  // Both ranges lie from 2^60 to 2^62 + 2 of their own units. So one whose unit is 8 times the
  // other's, or more, is all above it, but at 4 times they may still meet.
  if gap.abs() > 2 { return gap > 0 }

  // The range with the larger unit is shifted to the smaller one, which may take it past an Int.
  own_end = i128(@units + 2) << Int(max(-gap, 0))
  other_start = i128(other.units) << Int(max(gap, 0))
  own_end < other_start
}

// A negative power counts as 1, so 2^n is the fraction two_to(n) / two_to(-n).
spec fn two_to(n: Int) -> Int {
  claim result >= 1

  Int(2).power(n)
}
