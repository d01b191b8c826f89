// Reads a number as a decimal, without expanding it.
//
// Every reading makes one rough pass over the terms, which nearly always settles 20 digits. It then
// makes finer ones for as long as they fit in max_work, as a comparison does.

part of primepowers

// The default limit on the digits that a decimal prints.
pub const default_max_digits = 1_000_000

// One of `nearest`, `down` and `up`. To nearest, an exact tie goes to the even last digit.
pub type Rounding = span.Rounding

// The outcome of a reading or a ranking. It's undecided if it couldn't be settled within max_work.
pub type Reading<T> = settled(T) | undecided

// Prints as its answer does, or as "undecided".
pub Reading<T: Shown> is Shown {
  fn text(self) -> Text {
    match self {
      :settled(answer) => "{answer}"
      :undecided => "undecided"
    }
  }
}

// A number's significant digits, which never start with 0, and the power of ten of the first. So
// 7.979e-4 has the digits 7979 and the power -4.
pub data Scientific { digits: Nat, power: Integer }

// Prints as "7.979e-4", or as "3e0" if it has one digit.
pub Scientific is Shown {
  fn text(self) -> Text {
    digits = @digits.decimal()
    "{with_point(digits, digits.size - 1)}e{@power}"
  }
}

// The number digits / 10^places.
pub data Fixed { digits: Nat, places: Size }

// Prints as "0.000798" or "12.50", or as "12" if it has no places.
pub Fixed is Shown {
  fn text(self) -> Text {
    with_point(@digits.decimal().pad_start(@places + 1, '0'), @places)
  }
}

// Rounds to a count of significant digits. It's refused if that's more than max_digits.
pub fn Factored.to_scientific(
  self,
  digits: Int,
  rounding: Rounding = :nearest,
  max_work: Size = default_max_work,
  max_digits: Size = default_max_digits,
) -> Reading<Scientific> fails Problem {
  claim fails == (digits < 1 or digits > max_digits)
  claim if succeeds and result is :settled(it) {
    is_scientific(@terms, digits, rounding, it.digits.value(), it.power.value())
  }

  // The finer passes are made by one call of `refine`, whose claims hold it to max_work.
  claim Reader.refine.calls.size <= 1
  claim before Reader.refine(_, _, limit) { limit == max_work }
  claim before bound.Bound.times(_, _, cutoff) { reader.is_affordable(cutoff.bits, max_work) }

  check_at_least("digits", digits, 1)
  if digits > max_digits { fail :too_many_digits(max_digits) }
  number = Reader.of(@terms)
  after_point = Integer.from_int(digits - 1)
  request = Request { places: after_point.sub(number.power), rounding, most_digits: digits }
  answer = number.read(request, max_work) else return :undecided
  proof decimals.fitting_digits_are_scientific(
    @terms,
    digits,
    rounding,
    answer.digits.value(),
    answer.places.value(),
  )
  :settled(Scientific { digits: answer.digits, power: after_point.sub(answer.places) })
}

// Rounds to a count of decimal places. It's refused if that would print more than max_digits.
pub fn Factored.to_fixed(
  self,
  places: Int,
  rounding: Rounding = :nearest,
  max_work: Size = default_max_work,
  max_digits: Size = default_max_digits,
) -> Reading<Fixed> fails Problem {
  claim if succeeds and result is :settled(it) {
    it.places == places and is_rounded(@terms, places, rounding, it.digits.value())
  }

  // What's given is short enough, and what's refused is too long.
  claim if succeeds { 0 <= places < max_digits }
  claim if succeeds and result is :settled(it) { it.digits.value() < ten_to(max_digits) }
  claim if fails and 0 <= places < max_digits {
    rounds_to_at_least(@terms, places, rounding, ten_to(max_digits))
  }

  // The finer passes are made by one call of `refine`, whose claims hold it to max_work.
  claim Reader.refine.calls.size <= 1
  claim before Reader.refine(_, _, limit) { limit == max_work }
  claim before bound.Bound.times(_, _, cutoff) { reader.is_affordable(cutoff.bits, max_work) }

  check_at_least("places", places, 0)
  if places >= max_digits { fail :too_many_digits(max_digits) }
  number = Reader.of(@terms)
  if number.power.compare(Integer.from_int(max_digits - places)) >= 0 {
    proof decimals.power_gives_length(@terms, number.power.value(), places, rounding, max_digits)
    fail :too_many_digits(max_digits)
  }

  request = Request { places: Integer.from_int(places), rounding }
  answer = number.read(request, max_work) else return :undecided
  if span.is_longer(answer.digits, max_digits) { fail :too_many_digits(max_digits) }
  :settled(Fixed { digits: answer.digits, places })
}

// Returns how many decimal digits a whole number has.
pub fn Factored.digit_count(self, max_work: Size = default_max_work) -> Reading<Nat> fails Problem {
  claim succeeds == @is_whole()
  claim if succeeds and result is :settled(count) {
    ten_to(count.value() - 1) <= product(@terms, 1) < ten_to(count.value())
  }

  // The finer passes are made by one call of `refine`, whose claims hold it to max_work.
  claim Reader.refine.calls.size <= 1
  claim before Reader.refine(_, _, limit) { limit == max_work }
  claim before bound.Bound.times(_, _, cutoff) { reader.is_affordable(cutoff.bits, max_work) }

  if not @is_whole() { fail :not_whole }
  number = Reader.of(@terms)

  // It has at least this many, and one more if anything is left when they're dropped.
  least = number.power.add_int(1)
  request = Request { places: least.neg(), rounding: :down }
  left = (number.read(request, max_work) else return :undecided).digits
  if span.is_longer(left, 1) { panic("the power of ten is at most one too low") }
  proof decimals.places_can_be_added(@terms, -least.value(), 2, 1)
  proof decimals.power_gives_digit_count(@terms, least.value() - if left.is_zero() { 1 } else { 0 })
  :settled(least.add_int(if left.is_zero() { 0 } else { 1 }).magnitude)
}

// Puts a point before the last digits, if there are any.
fn with_point(digits: Str, places: Int) -> Text {
  if places <= 0 { return digits }
  "{digits.first_bytes(digits.size - places)}.{digits.last_bytes(places)}"
}
