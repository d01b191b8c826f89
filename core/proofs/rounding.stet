// How rounding at one decimal place relates to the number, and to rounding at another.

part of decimals

pub proof fn fewer_halves_are_exceeded(terms: [Term], places: Int, fewer: Int, more: Int) {
  about versus(terms, places, fewer), versus(terms, places, more)
  claim if fewer < more and versus(terms, places, more) >= 0 { versus(terms, places, fewer) > 0 }

  if 0 < fewer < more {
    spec (up, down) = (2 * ten_to(places), ten_to(-places))
    lower_fraction_is_reached(terms, fewer * down, up, more * down, up)
  }
}

// Adding places to the number, and as many zeros to the halves, keeps their order.
pub proof fn places_can_be_added(terms: [Term], places: Int, halves: Int, added: Int) {
  require added >= 0

  spec before = versus(terms, places, halves)
  spec after = versus(terms, places + added, halves * ten_to(added))

  claim (after > 0) == (before > 0) and (after < 0) == (before < 0)

  if halves > 0 {
    spec (a, b) = (halves * ten_to(-places), 2 * ten_to(places))
    spec (c, d) = (halves * ten_to(added) * ten_to(-(places + added)), 2 * ten_to(places + added))
    powers.signed_sum(10, places, added)
    lower_fraction_is_reached(terms, a, b, c, d)
    lower_fraction_is_reached(terms, c, d, a, b)
  }
}

// A bound that's some whole halves, and perhaps a little more, holds the number to that mark.
pub proof fn bound_gives_mark(
  terms: [Term],
  places: Int,
  direction: Direction,
  top: Int,
  bottom: Int,
  halves: Int,
  is_exact: Bool,
) {
  require top >= 0, bottom >= 0, halves >= 0
  require is_bound(terms, direction, top * ten_to(-places), bottom * ten_to(places))
  require halves * bottom <= 2 * top < (halves + 1) * bottom,
    is_exact == (halves * bottom == 2 * top)

  spec mark = 2 * halves + if is_exact { 0 } else { 1 }

  claim if direction == :down {
    reaches(terms, places, mark)
  } else {
    not reaches(terms, places, mark + 1)
  }

  spec (up, down) = (ten_to(places), ten_to(-places))
  if direction == :down {
    lower_fraction_is_reached(terms, halves * down, 2 * up, top * down, bottom * up)
  } else if is_exact {
    lower_fraction_is_reached(terms, top * down, bottom * up, halves * down, 2 * up)
  } else {
    lower_fraction_is_reached(terms, top * down, bottom * up, (halves + 1) * down, 2 * up)
  }
}

// Whatever has more than `count` digits before rounding still has afterward.
pub proof fn power_gives_length(
  terms: [Term],
  power: Int,
  places: Int,
  rounding: Rounding,
  count: Int,
) {
  require versus(terms, -power, 2) >= 0, 0 <= count <= power + places
  claim rounds_to_at_least(terms, places, rounding, ten_to(count))

  places_can_be_added(terms, -power, 2, power + places)
  power_grows_with_exponent(10, count, power + places)
}

// The right digits are those at the most places that leave no more than `count` of them.
pub proof fn fitting_digits_are_scientific(
  terms: [Term],
  count: Int,
  rounding: Rounding,
  digits: Int,
  places: Int,
) {
  require count >= 1,
    digits >= 0,
    digits < ten_to(count),
    is_rounded(terms, places, rounding, digits)
  require versus(terms, places - (count - 1), 2) >= 0
    or rounds_to_at_least(terms, places + 1, rounding, ten_to(count))
  claim is_scientific(terms, count, rounding, digits, count - 1 - places)

  spec power = count - 1 - places
  spec least = ten_to(count - 1)
  places_can_be_added(terms, -power, 2, count - 1)
  if versus(terms, places, 2 * least) >= 0 {
    places_can_be_added(terms, -power, 20, count - 1)
  } else {
    // The number is just short of a power of ten, and carries.
    places_can_be_added(terms, places, 2 * least, 1)
    places_can_be_added(terms, places, 2 * least - 1, 1)
    places_can_be_added(terms, 1 - power, 2, count - 1)
    places_can_be_added(terms, 1 - power, 20, count - 1)
    prove digits == least  // It's within a tenth of that, and isn't rounded down.
  }
}

// For an integer or a fraction, `versus` is ordinary cross-multiplying.
pub proof fn versus_of_fraction(terms: [Term], places: Int, halves: Int) {
  require lists.are_integers(terms), halves >= 1
  claim versus(terms, places, halves)
    == 2 * product(terms, 1) * ten_to(places) - halves * product(terms, -1) * ten_to(-places)

  magnitudes.integers_need_no_scale(terms)
  prove common_scale(terms, []) == 1
  prove excess(terms, halves * ten_to(-places), 2 * ten_to(places))
    == product(terms, 1) * (2 * ten_to(places)).power(1)
      - (halves * ten_to(-places)).power(1) * product(terms, -1)
}

pub proof fn power_gives_digit_count(terms: [Term], power: Int) {
  require lists.are_whole(terms), has_power(terms, power)
  claim power >= 0 and ten_to(power) <= product(terms, 1) < ten_to(power + 1)

  versus_of_fraction(terms, -power, 2)
  versus_of_fraction(terms, -power, 20)
}

// How many halves a fraction has at these places, rounded down.
pub spec fn halves_in(terms: [Term], places: Int) -> Int {
  opaque

  2 * product(terms, 1) * ten_to(places) / (product(terms, -1) * ten_to(-places))
}

// A fraction ends once its places have made up for its denominator's twos and fives.
pub proof fn twos_and_fives_end(terms: [Term], twos: Int, fives: Int, rest: Int, places: Int) {
  require lists.are_integers(terms), rest >= 1, twos + places >= -1, fives + places >= 0
  require product(terms, 1) == Int(2).power(twos) * Int(5).power(fives) * rest
  require product(terms, -1) == Int(2).power(-twos) * Int(5).power(-fives)
  claim versus(terms, places, halves_in(terms, places)) == 0

  spec (two, five) = (Int(2).power(twos + places + 1), Int(5).power(fives + places))
  spec halves = two * five * rest
  powers.signed_sum(2, twos, places)
  powers.signed_sum(5, fives, places)
  power_of_product(2, 5, places)
  power_of_product(2, 5, -places)
  prove 2 * Int(2).power(twos) * Int(2).power(places)
    == two * Int(2).power(-twos) * Int(2).power(-places)

  prove Int(5).power(fives) * Int(5).power(places)
    == five * Int(5).power(-fives) * Int(5).power(-places)
  division_is_unique(
    2 * product(terms, 1) * ten_to(places),
    product(terms, -1) * ten_to(-places),
    halves,
    0,
  )
  versus_of_fraction(terms, places, halves)
}

proof fn versus_of_ratio(terms: [Term], top: Int, bottom: Int, places: Int, halves: Int) {
  require top >= 1, bottom >= 1, places >= 0, lists.stands_for_ratio(terms, top, bottom)

  spec plain = 2 * (top * ten_to(places)) - halves * bottom

  claim (versus(terms, places, halves) > 0) == (plain > 0)
    and (versus(terms, places, halves) < 0) == (plain < 0)

  if halves >= 1 { versus_of_fraction(terms, places, halves) }
}

pub proof fn rounding_of_ratio(terms: [Term], top: Int, bottom: Int, places: Int, digits: Int) {
  require top >= 1, bottom >= 1, places >= 0, lists.stands_for_ratio(terms, top, bottom)

  spec error = digits * bottom - top * ten_to(places)

  claim if is_rounded(terms, places, :down, digits) { -bottom < error <= 0 }
  claim if is_rounded(terms, places, :up, digits) { 0 <= error < bottom }
  claim if is_rounded(terms, places, :nearest, digits) {
    -bottom < 2 * error < bottom or -bottom <= 2 * error <= bottom and digits % 2 == 0
  }

  // These are all the halves that `is_rounded` looks at.
  versus_of_ratio(terms, top, bottom, places, 2 * digits - 2)
  versus_of_ratio(terms, top, bottom, places, 2 * digits - 1)
  versus_of_ratio(terms, top, bottom, places, 2 * digits)
  versus_of_ratio(terms, top, bottom, places, 2 * digits + 1)
  versus_of_ratio(terms, top, bottom, places, 2 * digits + 2)
}

proof fn power_is_unique(terms: [Term], a: Int, b: Int) {
  claim if has_power(terms, a) and has_power(terms, b) { a == b }

  spec (low, high) = (min(a, b), max(a, b))
  places_can_be_added(terms, -high, 2, high - low)
}

pub proof fn scientific_is_unique(
  terms: [Term],
  count: Int,
  rounding: Rounding,
  a: Int,
  a_power: Int,
  b: Int,
  b_power: Int,
) {
  require is_scientific(terms, count, rounding, a, a_power),
    is_scientific(terms, count, rounding, b, b_power)
  claim a == b and a_power == b_power

  power_is_unique(terms, a_power, b_power)
  power_is_unique(terms, a_power, b_power - 1)
  power_is_unique(terms, a_power - 1, b_power)
  power_is_unique(terms, a_power - 1, b_power - 1)
}
