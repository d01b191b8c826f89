import big { Nat }
import primepowers { Fixed, Rounding, binomial, factorial, from_int, from_ratio, one }
import ./model { Model }
import ./samples { Pieces, barely_below_one, product_of }

const largest = Int.max_value()

type Places = Int where 0 <= it <= 90

test "a reading is the model's, and less work only makes it undecided" (
  pieces: Pieces,
  places: Places,
  rounding: Rounding,
  max_work: u16,
) {
  number = product_of(pieces)
  expected = Fixed { digits: Model.of(number).shifted(places).rounded(rounding), places }
  expect number.to_fixed(places, rounding) == :settled(expected)
  limited = number.to_fixed(places, rounding, max_work)
  expect limited == :settled(expected) or limited == :undecided
}

test "the chance of 500,000 heads in a million tosses" {
  chance = binomial(1_000_000, 500_000).div(from_int(2).pow(1_000_000))
  expect "{chance.to_fixed(6)}" == "0.000798"
  expect chance.to_fixed(6) == :settled(Fixed { digits: Nat.from_u64(798), places: 6 })
}

test "it prints every place, and a point only if there are some" {
  expect "{from_ratio(25, 2).to_fixed(2)}" == "12.50"
  expect "{from_int(1_200).to_fixed(0)}" == "1200"
  expect "{from_ratio(1, 3).to_fixed(0)}" == "0"
  expect "{one().to_fixed(1)}" == "1.0"
}

test "down and up enclose a root" {
  root = from_int(2).root(2)
  expect "{root.to_fixed(0, :down)}" == "1" and "{root.to_fixed(0, :up)}" == "2"
  expect "{root.to_fixed(1_000, max_work: 0)}" == "undecided"
}

test "a tie goes to the even digit, and takes no work" {
  expect "{from_ratio(5, 2).to_fixed(0, max_work: 0)}" == "2"
  expect "{from_ratio(7, 2).to_fixed(0, max_work: 0)}" == "4"
  expect "{from_ratio(1, 2).div(from_int(10).pow(17)).to_fixed(17, max_work: 0)}"
    == "0.00000000000000000"
}

test "any exact answer or tie of up to 18 digits takes no work" (
  n: u64,
  shift: u8,
  rounding: Rounding,
) {
  halves = 1 + Int(n % 1_999_999_999_999_999_998)
  places = Int(shift % 18)
  number = from_ratio(halves, 2).div(from_int(10).pow(places))
  digits = Model.of(number).shifted(places).rounded(rounding)
  expect number.to_fixed(places, rounding, max_work: 0) == :settled(Fixed { digits, places })
}

test "a long tie is settled, given enough work" {
  tie = from_int(2).pow(-2_000)
  digits = Model.of(tie).shifted(1_999).rounded(:nearest)
  expect tie.to_fixed(1_999) == :settled(Fixed { digits, places: 1_999 })
}

test "a tiny number comes out as zero, unless it's rounded up" {
  tiny = from_int(1_000_003).pow(-largest)
  expect "{tiny.to_fixed(3)}" == "0.000" and "{tiny.to_fixed(3, :up)}" == "0.001"
  expect "{tiny.to_fixed(999_999, :up, max_work: 0)}" == "0.{"0".repeat(999_998)}1"
}

test "a carry counts toward max_digits" {
  number = from_ratio(2_499, 250)
  expect "{number.to_fixed(2)}" == "10.00"
  expect number.to_fixed(2, max_digits: 3) fails :too_many_digits(3)
  expect "{number.to_fixed(2, :down, max_digits: 3)}" == "9.99"
}

test "zeros count toward max_digits" {
  third = from_ratio(1, 3)
  expect "{third.to_fixed(4, max_digits: 5)}" == "0.3333"
  expect third.to_fixed(4, max_digits: 4) fails :too_many_digits(4)
  expect third.to_fixed(largest) fails :too_many_digits(1_000_000)
  expect from_int(1_000).to_fixed(0, max_digits: 3) fails :too_many_digits(3)
}

test "an answer that's two digits too long is refused with no work" {
  // These are 10^1000, or so close to it that a first pass can't count on which side they are.
  below = barely_below_one()
  number = each(one(), below, below.reciprocal()).mul(from_int(10).pow(1_000))
  places = each(0, 500)
  expect number.to_fixed(places, :up, max_work: 0, max_digits: 998 + places) fails :too_many_digits(
    _
  )
  expect from_int(3).pow(largest).to_fixed(0, max_work: 0) fails :too_many_digits(1_000_000)
}
