// What's known of a number near its last decimal place, and how that rounds.

import big { Integer, Nat }
import ./bound { Quotient }
import ./terms as lists { Term }

pub type Mode = nearest | down | up

// The lowest and the highest mark that a number times 10^places may have. Marks count quarters. An
// even one is exactly a whole or a half, and an odd one is anywhere between its neighbors, which is
// all that rounding needs to know.
pub data Span { places: Integer, low: Nat, high: Nat }

// Takes the counts of halves in a lower and an upper bound.
pub fn Span.between(low: Quotient, high: Quotient, take places: Integer) -> Span {
  Span { places, low: mark_of(low), high: mark_of(high) }
}

fn mark_of(halves: Quotient) -> Nat {
  halves.whole.shl(1).add(Nat.from_u64(if halves.is_exact { 0 } else { 1 }))
}

// Narrows the span of a number that's known to be exactly a whole or a half. No precision would
// settle one otherwise, since its bounds stay on either side of it.
pub fn Span.on_halves(take self) -> Span {
  Span { places: @places, low: @low.add(Nat.from_u64(1)).shr(1).shl(1), high: @high.shr(1).shl(1) }
}

// Drops places until the lowest digits that it could round to are no more than `count`.
pub fn Span.shortened(take self, mode: Mode, count: Size) -> Span {
  var span = self
  while is_longer(round(span.low, mode), count) {
    span = Span { places: span.places.sub_int(1), low: tenth(span.low), high: tenth(span.high) }
  }

  span
}

fn tenth(mark: Nat) -> Nat {
  halves = mark.div_rem(Nat.from_u64(20)) else panic("20 isn't 0")
  mark_of(Quotient { whole: halves.quotient, is_exact: halves.remainder.is_zero() })
}

// Returns the digits, or none if the two ends round differently.
pub fn Span.rounded(self, mode: Mode) -> Nat? {
  digits = round(@low, mode)
  if digits.compare(round(@high, mode)) == 0 { digits } else { none }
}

fn round(mark: Nat, mode: Mode) -> Nat {
  push: u64 = match mode {
    :down => 0
    :up => 3
    :nearest => if mark.shr(2).is_odd() { 2 } else { 1 }
  }

  mark.add(Nat.from_u64(push)).shr(2)
}

// Returns the fewest places at which a number is exactly a whole or a half, which may be negative.
// Returns none if its decimal never ends.
pub fn exact_places(terms: [Term]) -> Int? {
  var twos = 0, fives = 0
  for term in terms {
    if not term.exponent.is_integer() { return none }
    if term.prime == 2 {
      twos = term.exponent.numerator
    } else if term.prime == 5 {
      fives = term.exponent.numerator
    } else if term.exponent.numerator < 0 {
      return none
    }
  }

  max(-twos - 1, -fives)
}

// Whether n has more than `count` digits. It works out no power of ten that's much longer than n.
pub fn is_longer(n: Nat, count: Size) -> Bool {
  n.bit_length() > 3 * count and n.compare(Nat.from_u64(10).pow(count)) >= 0
}
