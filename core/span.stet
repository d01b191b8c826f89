// What's known of a number near its last decimal place, and how that rounds.

import big { Integer, Nat }
import ./bound { Quotient }
import ./decimals { halves_in, is_rounded, reaches, rounds_to_at_least, ten_to, versus }
import ./proofs/powers
import ./terms as lists { Term, are_integers, is_canonical, product }

part proofs/span

// How a reading's last digit is chosen. Callers have this type by the same name.
pub type Rounding = nearest | down | up

// The lowest and the highest mark that a number times 10^places may have. Marks count quarters. An
// even one is exactly a whole or a half, and an odd one is anywhere between its neighbors, which is
// all that rounding needs to know.
pub data Span { places: Integer, low: Nat, high: Nat }

// Takes the counts of halves in a lower and an upper bound.
pub fn Span.between(low: Quotient, high: Quotient, take places: Integer) -> Span {
  Span { places, low: mark_of(low), high: mark_of(high) }
}

fn mark_of(halves: Quotient) -> Nat {
  claim result.value() == 2 * halves.whole.value() + if halves.is_exact { 0 } else { 1 }

  halves.whole.shl(1).add(Nat.from_u64(if halves.is_exact { 0 } else { 1 }))
}

// Narrows the span of a number that's known to be exactly a whole or a half. No precision would
// settle one otherwise, since its bounds stay on either side of it.
pub fn Span.on_halves(take self) -> Span {
  claim result.is_on_halves_of(old self)

  Span { places: @places, low: @low.add(Nat.from_u64(1)).shr(1).shl(1), high: @high.shr(1).shl(1) }
}

// Drops places until the lowest digits that it could round to are no more than `count`.
pub fn Span.shortened(
  take self,
  rounding: Rounding,
  count: Size,
  terms: ProofOnly<List<Term>>,
) -> Span {
  proved require count >= 1, @holds(terms)
  claim result.holds(terms) and result.is_shortened(terms, old @places.value(), rounding, count)
  claim result.low.value() < least_mark(rounding, ten_to(count))

  var span = self
  while is_longer(round(span.low, rounding), count) {
    decreases span.low.value()

    proof tenth_keeps_marks(terms, span.places.value(), span.low.value())
    proof tenth_keeps_marks(terms, span.places.value(), span.high.value())
    span = Span { places: span.places.sub_int(1), low: tenth(span.low), high: tenth(span.high) }
  }

  span
}

fn tenth(mark: Nat) -> Nat {
  claim result.value() == tenth_of(mark.value())

  halves = mark.div_rem(Nat.from_u64(20)) else panic("20 isn't 0")
  mark_of(Quotient { whole: halves.quotient, is_exact: halves.remainder.is_zero() })
}

// Returns the digits, or none if the two ends round differently.
pub fn Span.rounded(self, rounding: Rounding) -> Nat? {
  claim if result is some(digits) {
    least_mark(rounding, digits.value()) <= @low.value()
      and @high.value() < least_mark(rounding, digits.value() + 1)
  }

  digits = round(@low, rounding)
  if digits.compare(round(@high, rounding)) == 0 { digits } else { none }
}

fn round(mark: Nat, rounding: Rounding) -> Nat {
  claim least_mark(rounding, result.value())
    <= mark.value()
    < least_mark(rounding, result.value() + 1)

  push: u64 = match rounding {
    :down => 0
    :up => 3
    :nearest => if mark.shr(2).is_odd() { 2 } else { 1 }
  }

  mark.add(Nat.from_u64(push)).shr(2)
}

// Returns the fewest places at which a number is exactly a whole or a half, which may be negative.
// Returns none if its decimal never ends.
pub fn exact_places(terms: [Term]) -> Int? {
  proved require is_canonical(terms)
  claim if result is some(places) { versus(terms, places, halves_in(terms, places)) == 0 }

  var twos = 0, fives = 0
  spec var rest = 1
  for at, term in terms {
    invariant fives == 0 or at > 0 and terms[at - 1].prime >= 5
    invariant product(terms[..at], 1) == Int(2).power(twos) * Int(5).power(fives) * rest
    invariant product(terms[..at], -1) == Int(2).power(-twos) * Int(5).power(-fives)

    if not term.exponent.is_integer() { return none }
    if term.prime == 2 {
      twos = term.exponent.numerator
    } else if term.prime == 5 {
      fives = term.exponent.numerator
    } else if term.exponent.numerator < 0 {
      return none
    } else {
      spec rest = rest * term.prime.power(term.exponent.numerator)
    }
  }

  proof decimals.twos_and_fives_end(terms, twos, fives, rest, max(-twos - 1, -fives))
  max(-twos - 1, -fives)
}

// Whether n has more than `count` digits. It works out no power of ten that's much longer than n.
pub fn is_longer(n: Nat, count: Size) -> Bool {
  claim result == (n.value() >= ten_to(count))

  proof short_in_bits_is_short_in_digits(n, count)
  proof powers.same_as_big(10, count)
  n.bit_length() > 3 * count and n.compare(Nat.from_u64(10).pow(count)) >= 0
}

// The claims are written in terms of these definitions.

pub spec fn Span.holds(self, terms: [Term]) -> Bool {
  reaches(terms, @places.value(), @low.value())
    and not reaches(terms, @places.value(), @high.value() + 1)
}

pub spec fn Span.is_on_halves_of(self, wider: Span) -> Bool {
  @places.value() == wider.places.value()
    and @low.value() == wider.low.value() + wider.low.value() % 2
    and @high.value() == wider.high.value() - wider.high.value() % 2
}

// Whether this has its first places, or else one more place would give too many digits.
pub spec fn Span.is_shortened(
  self,
  terms: [Term],
  first: Int,
  rounding: Rounding,
  count: Int,
) -> Bool {
  @places.value() == first
    or rounds_to_at_least(terms, @places.value() + 1, rounding, ten_to(count))
}
