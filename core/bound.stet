// Floating-point numbers that are always rounded the same way, so that a chain of products ends in
// a sure bound on the exact answer.

import big { Nat }
import ./proofs/powers

part proofs/bound

pub type Direction = down | up

pub fn Direction.opposite(self) -> Direction {
  if self == :down { :up } else { :down }
}

// Each product keeps this many of its leading bits, and is rounded in this direction.
pub data Cutoff { direction: Direction, bits: Size }

pub fn Cutoff.opposite(self) -> Cutoff { Cutoff { ..self, direction: @direction.opposite() } }

// The number mantissa * 2^shift. Even the shift can outgrow an Int.
pub data Bound { mantissa: Nat, shift: Nat }

pub fn Bound.exactly(n: u64) -> Bound {
  claim result.value() == n

  Bound { mantissa: Nat.from_u64(n), shift: Nat.from_u64(0) }
}

pub fn Bound.bit_length(self) -> Nat { @shift.add(Nat.from_u64(u64(@mantissa.bit_length()))) }

// Multiplies by 2^places, which is exact.
pub fn Bound.shl(self, places: Nat) -> Bound {
  claim result.value() == @value() * Int(2).power(places.value())

  proof power_of_sum(2, @shift.value(), places.value())
  Bound { mantissa: @mantissa, shift: @shift.add(places) }
}

pub fn Bound.times(self, other: Bound, cutoff: Cutoff) -> Bound {
  claim cutoff.direction.holds(result.value(), @value() * other.value())

  mantissa = @mantissa.mul(other.mantissa)
  shift = @shift.add(other.shift)
  proof power_of_sum(2, @shift.value(), other.shift.value())
  excess = mantissa.bit_length() - cutoff.bits
  if excess <= 0 { return Bound { mantissa, shift } }

  proof powers.same_as_big(2, excess)
  proof cutting_gives_bounds(mantissa.value(), shift.value(), excess)
  kept = mantissa.shr(excess)
  Bound {
    mantissa: if cutoff.direction == :up { kept.add(Nat.from_u64(1)) } else { kept },
    shift: shift.add(Nat.from_u64(u64(excess))),
  }
}

pub fn Bound.pow(self, exponent: Nat, cutoff: Cutoff) -> Bound {
  claim cutoff.direction.holds(result.value(), @value().power(exponent.value()))
  claim if succeeds { Bound.times.calls.size <= 2 * exponent.bit_length() }

  var power = Bound.exactly(1)
  for bit in reverse 0..exponent.bit_length() {
    invariant cutoff.direction.holds(
      power.value(),
      @value().power(exponent.value() / big.power(2, bit)),
    )

    spec before = @value().power(exponent.value() / big.power(2, bit + 1))
    proof big.square_and_multiply(@value(), exponent.value(), bit)
    proof powers.same_as_big(@value(), exponent.value() / big.power(2, bit))
    power = power.times(power, cutoff)
    proof products_hold(cutoff.direction, power.value(), before * before, @value(), @value())
    if exponent.has_bit(bit) { power = power.times(self, cutoff) }
  }

  power
}

// The whole part of a quotient, and whether that's all of it.
pub data Quotient { whole: Nat, is_exact: Bool }

// Returns none if the divisor is 0, or if the quotient is far longer than `bits`.
pub fn Bound.divided_by(self, divisor: Bound, bits: Size) -> Quotient? {
  claim if result is some(quotient) { quotient.is_of(@value(), divisor.value()) }

  if @is_below(divisor) {
    return Quotient { whole: Nat.zero(), is_exact: @mantissa.is_zero() }
  }

  gap = try @shift.to_integer().sub(divisor.shift.to_integer()).to_int()
  if gap > 2 * bits { return none }
  top = @mantissa.shl(try Size.of(max(gap, 0)))
  bottom = divisor.mantissa.shl(try Size.of(max(-i128(gap), 0)))
  division = try top.div_rem(bottom)
  proof powers.same_as_big(2, max(gap, 0))
  spec shared = min(@shift.value(), divisor.shift.value())
  proof power_of_sum(2, max(gap, 0), shared)
  proof power_of_sum(2, max(-gap, 0), shared)
  proof quotient_ignores_factor(top.value(), bottom.value(), Int(2).power(shared))
  Quotient { whole: division.quotient, is_exact: division.remainder.is_zero() }
}

pub fn Bound.is_below(self, other: Bound) -> Bool {
  claim result == (@value() < other.value())

  if @shift.compare(other.shift) >= 0 {
    compare_aligned(self, other) < 0
  } else {
    compare_aligned(other, self) > 0
  }
}

// Returns -1, 0 or 1, as `Nat.compare` does.
fn compare_aligned(coarse: Bound, fine: Bound) -> Int {
  proved require coarse.shift.value() >= fine.shift.value()
  claim (result < 0) == (coarse.value() < fine.value())
  claim (result > 0) == (coarse.value() > fine.value())

  gap = coarse.shift.checked_sub(fine.shift) else panic("the caller ordered the shifts")
  proof power_of_sum(2, gap.value(), fine.shift.value())
  spec raised = coarse.mantissa.value() * Int(2).power(gap.value())
  prove (raised > fine.mantissa.value()) == (coarse.value() > fine.value())

  // A gap longer than the other mantissa settles it, and may be far too long to shift by.
  enough = fine.mantissa.bit_length()
  places = if gap.to_u64() is some(short) and short < enough { Int(short) } else { enough }
  proof powers.same_as_big(2, places)
  proof power_grows_with_exponent(2, places, gap.value())
  coarse.mantissa.shl(places).compare(fine.mantissa)
}

// The claims are written in terms of these definitions.

pub spec fn Bound.value(self) -> Int {
  claim result >= 0

  @mantissa.value() * Int(2).power(@shift.value())
}

// Whether an estimate is on the side of the exact value that this direction promises.
pub spec fn Direction.holds(self, estimate: Int, exact: Int) -> Bool {
  match self {
    :down => 0 <= estimate <= exact
    :up => 0 <= exact <= estimate
  }
}

pub spec fn Quotient.is_of(self, top: Int, bottom: Int) -> Bool {
  @whole.value() * bottom <= top < (@whole.value() + 1) * bottom
    and @is_exact == (@whole.value() * bottom == top)
}

// How many products and quotients of bounds a call has made so far.
pub spec fn operations() -> Int { Bound.times.calls.size + Bound.divided_by.calls.size }
