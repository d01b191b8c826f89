// A slow, plain model of the readings. It multiplies everything out, and finds digits by bisection.

import big { Integer, Nat }
import primepowers { Factored, Rounding, Scientific }

// A number whose 12th power is top/bottom, as those of `samples.product_of` are.
pub data Model { top: Nat, bottom: Nat }

pub fn Model.of(number: Factored) -> Model {
  fraction = number.pow(12).to_fraction()
  Model { top: fraction.numerator, bottom: fraction.denominator }
}

// Multiplies by 10^places.
pub fn Model.shifted(self, places: Int) -> Model {
  ten = Nat.from_u64(10)
  Model {
    top: @top.mul(ten.pow(12 * max(places, 0))),
    bottom: @bottom.mul(ten.pow(12 * max(-places, 0))),
  }
}

// Compares the number with n/divisor.
fn Model.compare(self, n: Nat, divisor: u64 = 1) -> Int {
  @top.mul(Nat.from_u64(divisor).pow(12)).compare(n.pow(12).mul(@bottom))
}

pub fn Model.rounded(self, rounding: Rounding) -> Nat {
  var whole = Nat.zero()
  for bit in reverse 0..=max(@top.bit_length() - @bottom.bit_length(), 0) / 12 + 1 {
    larger = whole.add(Nat.from_u64(1).shl(bit))
    if @compare(larger) >= 0 { whole = larger }
  }

  next = whole.add(Nat.from_u64(1))
  to_middle = @compare(whole.add(next), 2)
  goes_up = match rounding {
    :down => false
    :up => @compare(whole) > 0
    :nearest => to_middle > 0 or to_middle == 0 and whole.is_odd()
  }

  if goes_up { next } else { whole }
}

pub fn Model.scientific(self, count: Int, rounding: Rounding) -> Scientific {
  var power = 0
  while @shifted(-power).compare(Nat.from_u64(1)) < 0 { power -= 1 }
  while @shifted(-power).compare(Nat.from_u64(10)) >= 0 { power += 1 }
  digits = @shifted(count - 1 - power).rounded(rounding)
  if digits.decimal().size > count {
    Scientific { digits: Nat.from_u64(10).pow(count - 1), power: Integer.from_int(power + 1) }
  } else {
    Scientific { digits, power: Integer.from_int(power) }
  }
}
