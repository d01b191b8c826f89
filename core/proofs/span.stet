// Why a span still holds its number once it's narrowed or shortened.

part of span

// The lowest mark that rounds to these digits.
pub spec fn least_mark(rounding: Rounding, digits: Int) -> Int {
  match rounding {
    :down => 4 * digits
    :up => 4 * digits - 3
    :nearest => if digits % 2 == 0 { 4 * digits - 2 } else { 4 * digits - 1 }
  }
}

pub proof fn marks_give_digits(
  terms: [Term],
  places: Int,
  rounding: Rounding,
  low: Int,
  high: Int,
  digits: Int,
) {
  require low >= 0,
    high >= 0,
    digits >= 0,
    reaches(terms, places, low),
    not reaches(terms, places, high + 1)
  require least_mark(rounding, digits) <= low, high < least_mark(rounding, digits + 1)
  claim is_rounded(terms, places, rounding, digits)
}

spec fn tenth_of(mark: Int) -> Int {
  2 * (mark / 20) + if mark % 20 == 0 { 0 } else { 1 }
}

proof fn tenth_keeps_marks(terms: [Term], places: Int, mark: Int) {
  require mark >= 0
  claim if reaches(terms, places, mark) { reaches(terms, places - 1, tenth_of(mark)) }
  claim if reaches(terms, places - 1, tenth_of(mark) + 1) { reaches(terms, places, mark + 1) }

  decimals.places_can_be_added(terms, places - 1, mark / 20, 1)
  decimals.places_can_be_added(terms, places - 1, mark / 20 + 1, 1)
}

pub proof fn exact_number_is_on_halves(terms: [Term], before: Span, after: Span, fewest: Int) {
  require before.holds(terms), before.places.value() >= fewest, after.is_on_halves_of(before)
  require versus(terms, fewest, halves_in(terms, fewest)) == 0
  claim after.holds(terms)

  spec added = before.places.value() - fewest
  decimals.places_can_be_added(terms, fewest, halves_in(terms, fewest), added)
}

proof fn short_in_bits_is_short_in_digits(n: Nat, count: Int) {
  require count >= 0
  claim if n.bit_length() <= 3 * count { n.value() < ten_to(count) }

  powers.same_as_big(2, n.bit_length())
  power_grows_with_exponent(2, n.bit_length(), 3 * count)
  power_of_power(2, 3, count)
  power_grows_with_base(8, 10, count)
}
