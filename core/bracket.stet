// Holds a number in a narrow range that fits in a few machine words. Two numbers whose ranges don't
// meet are then ordered at once, however many terms they have.

import big { Integer }
import ./bound { Rounding }
import ./decimals { is_bound }
import ./estimate { Estimate, Radicals }
import ./order { has_ratio_below, is_less }
import ./terms as lists { Term }

// The precision of the estimates. An exponent of up to 2^63 uses up about 64 of these bits, and a
// long list of terms up to 48 more, which leaves more than a bracket keeps.
const estimate_bits = 192

type Units = Int where 1 << 60 <= it <= 1 << 62

// No list has the terms to go past this, at 2^63 times 63 bits for each.
type Shift = i128 where -(1 << 125) <= it <= 1 << 125

// The range from `units` to two more, where a unit is 2^shift. That's 17 digits or more.
pub type Bracket { units: Units, shift: Shift }

pub fn Bracket.of(terms: [Term]) -> Bracket {
  radicals = Radicals.of(terms)
  low = radicals.estimate(Rounding { direction: :down, bits: estimate_bits })
  high = radicals.estimate(Rounding { direction: :up, bits: estimate_bits })
  length = low.top.bit_length().to_integer().sub(low.bottom.bit_length().to_integer())
  shift = length.sub_int(61)
  units = whole_units(low, shift) else panic("the shift leaves 61 or 62 bits")
  if not (whole_units(high, shift) is some(most) and most <= units + 1) {
    panic("the estimates are within a unit")
  }

  Bracket { units, shift: narrowed(shift) else panic("no number is that long") }
}

fn narrowed(shift: Integer) -> Shift? { Shift.of(try shift.to_i128()) }

// Divides the estimate by 2^shift, and rounds down.
fn whole_units(estimate: Estimate, shift: Integer) -> Units? {
  quotient = if shift.negative {
    estimate.top.shl(shift.magnitude).divided_by(estimate.bottom, estimate_bits)
  } else {
    estimate.top.divided_by(estimate.bottom.shl(shift.magnitude), estimate_bits)
  }

  Units.of(try (try quotient).whole.to_u64())
}

// Whether all of this range is below all of the other.
pub fn Bracket.is_below(self, other: Bracket) -> Bool {
  gap = other.shift - @shift
  if gap.abs() > 2 { return gap > 0 }
  i128(@units + 2) << Int(max(-gap, 0)) < i128(other.units) << Int(max(gap, 0))
}
