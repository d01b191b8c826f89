const largest = Int.max_value()

fn fraction(top: Int, bottom: Positive) -> Exponent {
  Exponent.from_int(1).times(top, bottom) else panic("the test's fraction fits")
}

test "a fraction is kept in lowest terms" {
  expect "{fraction(6, 4)} {fraction(-6, 3)} {fraction(0, 7)}" == "3/2 -2 0"
  expect fraction(1, 6).plus(fraction(1, 3)) == fraction(1, 2)
  expect fraction(1, 6).plus(fraction(-1, 6)) == Exponent.from_int(0)
}

test "an answer is refused only if its lowest terms don't fit" {
  expect fraction(largest, 2).plus(fraction(largest, 2)) == fraction(largest, 1)
  expect fraction(largest, 3).times(3, largest) == fraction(1, 1)
  expect fraction(1, 2).times(Int.min_value(), 1) == fraction(-(1 << 62), 1)
  expect fraction(largest, 1).plus(fraction(1, 1)) is none
  expect fraction(-largest, 1).plus(fraction(-1, 1)) is none
  expect fraction(1, largest).times(1, 2) is none
}

test "fractions that differ in their last bits are told apart" {
  expect fraction(largest - 2, largest - 1).is_below(fraction(largest - 1, largest))
  expect not fraction(2, 4).is_below(fraction(1, 2))
}

test "subtracting undoes adding" (a: i16, b: u8, c: i16, d: u8) {
  first = fraction(a, Int(b) + 1)
  second = fraction(c, Int(d) + 1)
  expect first.plus(second)?.plus(second.negated()) == first
}
