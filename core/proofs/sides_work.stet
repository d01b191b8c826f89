// How many multiplications it takes to bound a side.

part of sides

// The most calls of `Bound.times` that bounding a side once can take.
pub spec fn most_multiplications(side: [Term], places: Int) -> Int {
  2 * side.size + power_steps(side, places)
}

// The squarings and multiplications that raise each run of a side to its power.
pub spec fn power_steps(side: [Term], places: Int) -> Int {
  claim if places >= 0 { result >= 0 }

  last = side.last() else return 0
  power_steps(side[..side.size - 1], places)
    + if starts_run(side, side.size - 1) { 2 * exponent_bits(last.exponent, places) } else { 0 }
}

spec fn starts_run(side: [Term], at: Int) -> Bool {
  at <= 0 or at >= side.size or side[at - 1].exponent != side[at].exponent
}

spec fn has_one_run_per_exponent(side: [Term]) -> Bool {
  every at in 0..side.size {
    if starts_run(side, at) {
      every earlier in 0..at { side[earlier].exponent != side[at].exponent }
    }
  }
}

spec fn exponent_bits(exponent: Exponent, places: Int) -> Int {
  exponent.numerator.abs().bit_width() + places
}

proof fn run_adds_steps(side: [Term], start: Int, end: Int, places: Int) {
  require 0 <= start < end <= side.size, places >= 0, starts_run(side, start)
  decreases end
  claim power_steps(side[..end], places)
    >= power_steps(side[..start], places) + 2 * exponent_bits(side[start].exponent, places)

  if start + 1 < end { run_adds_steps(side, start, end - 1, places) }
}

proof fn rounded_exponent_is_short(n: Nat, exponent: Exponent, places: Int, direction: Direction) {
  require exponent.numerator >= 0, places >= 0
  require n.value() == rounded(exponent, Int(2).power(places), direction)
  claim n.bit_length() <= exponent_bits(exponent, places)

  spec width = exponent.numerator.bit_width()
  shift_is_power(width)
  power_of_sum(2, width, places)
  powers.same_as_big(2, n.bit_length() - 1)
  if n.bit_length() > width + places {
    power_grows_with_exponent(2, width + places, n.bit_length() - 1)
  }
}
