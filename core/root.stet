// Sure bounds on a root of any degree. Newton's method proposes one, and it only counts once it has
// been raised to its power again and found on the right side.

import big { Integer, Nat }
import ./bound { Bound, Cutoff, operations }
import ./exponent { Positive }
import ./proofs/powers

// Rounding makes an estimate wander by about 4 bits. It has converged once a step is shorter than
// `noise_bits`, and is then moved by `margin` to make it a bound.
const noise_bits = 6
const margin = 1 << 10

// ln(2) * 2^62
const ln_2 = 3_196_577_161_300_663_914

// Bounds the root times 2^bits, since a Bound is an integer. The radicand has to be 1 or more.
pub fn scaled_root(radicand: Bound, degree: Positive, cutoff: Cutoff) -> Bound {
  claim cutoff.direction.holds(
    result.value().power(degree),
    radicand.value() * Int(2).power(degree * cutoff.bits),
  )
  claim if succeeds { operations() <= products_for(degree, cutoff.bits) }

  exponent = Nat.from_u64(u64(degree))
  scaled = radicand.shl(exponent.mul(Nat.from_u64(u64(cutoff.bits))))
  if degree == 1 { return scaled }

  estimate = estimate_root(scaled, degree, cutoff.bits)
  root = moved(estimate, Integer.from_int(if cutoff.direction == :up { margin } else { -margin }))
  proof powers.length_is_width(exponent, degree)
  power = root.pow(exponent, cutoff.opposite())
  is_wrong = if cutoff.direction == :up { power.is_below(scaled) } else { scaled.is_below(power) }
  if is_wrong { panic("Newton's method converges") }
  root
}

// The most products and quotients that a root takes. Checking it costs no more than a step.
pub fn products_for(degree: Positive, bits: Size) -> Int {
  if degree == 1 { 0 } else { (most_steps(bits) + 1) * (2 * degree.bit_width() + 2) }
}

// About ten steps at most bring an estimate close, and each one after that doubles its right bits.
fn most_steps(bits: Size) -> Int { 12 + bits.bit_width() }

// Starts from the power of two below the root, which has to be at least 2^bits.
fn estimate_root(radicand: Bound, degree: Positive, bits: Size) -> Bound {
  claim if succeeds {
    operations() <= most_steps(bits) * (2 * degree.bit_width() + 2)
  }

  top_bit = divide(radicand.bit_length().to_integer().sub_int(1), degree)
  var root = Bound { mantissa: Nat.from_u64(1).shl(bits), shift: top_bit.sub_int(bits).magnitude }
  for done in 0..most_steps(bits) {
    invariant operations() <= done * (2 * degree.bit_width() + 2)

    step = newton_step(root, radicand, degree, bits)
    root = moved(root, step)
    if step.magnitude.bit_length() <= noise_bits { break }
  }

  root
}

// Returns what to add to the root's mantissa, which is about mantissa * ln(ratio) / degree, for the
// ratio of the radicand to the root's power.
fn newton_step(root: Bound, radicand: Bound, degree: Positive, bits: Size) -> Integer {
  claim if succeeds { operations() <= 2 * degree.bit_width() + 2 }

  cutoff = Cutoff { direction: :down, bits }
  exponent = Nat.from_u64(u64(degree))
  proof powers.length_is_width(exponent, degree)
  power = root.pow(exponent, cutoff)
  mantissa = root.mantissa.to_integer()

  // The usual step takes ln(ratio) to be ratio - 1. With a large degree the ratio starts out far
  // too large for that, so its logarithm is read from the lengths.
  gap = radicand.bit_length().to_integer().sub(power.bit_length().to_integer())
  if gap.magnitude.bit_length() > 1 {
    return divide(mantissa.mul(gap).mul_int(ln_2).shr(62), degree)
  }

  product = radicand.times(Bound { mantissa: root.mantissa, shift: Nat.zero() }, cutoff)
  stretched = product.divided_by(power, bits) else panic("the ratio is below 4")
  divide(stretched.whole.to_integer().sub(mantissa), degree)
}

fn moved(take root: Bound, step: Integer) -> Bound {
  Bound { mantissa: root.mantissa.to_integer().add(step).magnitude, shift: root.shift }
}

fn divide(n: Integer, divisor: Positive) -> Integer {
  (n.div_rem_floor(Integer.from_int(divisor)) else panic("it's at least 1")).quotient
}
