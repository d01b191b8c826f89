import big { Integer, Nat }
import primepowers { Rounding, Scientific, binomial, factorial, from_int, from_ratio, one }
import ./model { Model }
import ./samples { Pieces, barely_below_one, product_of }

const largest = Int.max_value()

type Digits = Int where 1 <= it <= 90

test "a reading is the model's, and less work only makes it undecided" (
  pieces: Pieces,
  digits: Digits,
  rounding: Rounding,
  max_work: u16,
) {
  number = product_of(pieces)
  expected = Model.of(number).scientific(digits, rounding)
  expect number.to_scientific(digits, rounding) == :settled(expected)
  limited = number.to_scientific(digits, rounding, max_work)
  expect limited == :settled(expected) or limited == :undecided
}

test "the chance of 500,000 heads in a million tosses" {
  chance = binomial(1_000_000, 500_000).div(from_int(2).pow(1_000_000))
  expect chance.to_scientific(10)
    == :settled(Scientific { digits: Nat.from_u64(7_978_843_613), power: Integer.from_int(-4) })
  expect "{chance.to_scientific(10)}" == "7.978843613e-4"
  expect "{chance.to_scientific(10, :down)}" == "7.978843613e-4"
  expect "{chance.to_scientific(10, :up)}" == "7.978843614e-4"
}

test "the square root of 2 has as many digits as there's work for" {
  root = from_int(2).root(2)
  expect "{root.to_scientific(30)}" == "1.41421356237309504880168872421e0"
  expect "{root.to_scientific(1_000)}".ends_with("822951848847e0")
  expect root.to_scientific(1_000, max_work: 0) == :undecided
}

// The digits are from mpmath.
test "the default limit settles 1,000 digits of a root of any degree" {
  expect "{from_int(2).root(largest).to_scientific(1_000)}".ends_with("298551586380e0")
  expect "{factorial(20).root(897_612_484_786_617_600).to_scientific(1_000)}".ends_with(
    "933722045580e0"
  )
}

test "ties and exact answers take no work" {
  expect "{from_ratio(1, 8).to_scientific(2, max_work: 0)}" == "1.2e-1"
  expect "{from_ratio(1, 8).to_scientific(2, :up, max_work: 0)}" == "1.3e-1"
  expect "{from_ratio(3, 8).to_scientific(2, max_work: 0)}" == "3.8e-1"
  expect "{from_int(3).to_scientific(1, max_work: 0)}" == "3e0"
  expect "{from_ratio(1, 8).to_scientific(5, each(Rounding.all), max_work: 0)}" == "1.2500e-1"
  huge = from_int(25).mul(from_int(10).pow(1_000_000_000_000_000_000))
  expect "{huge.to_scientific(1, max_work: 0)}" == "2e1000000000000000001"
}

test "any exact answer or tie of up to 18 digits takes no work, at any power of ten" (
  n: u64,
  rounding: Rounding,
) {
  count = each(1, 2, 17, 18)
  least = 2 * Int(10).pow(count - 1)
  small = from_ratio(least + Int(n % u64(9 * least)), 2)
  power = each(0, -7, largest - 100, 100 - largest)
  expected = Model.of(small).scientific(count, rounding)
  expect small.mul(from_int(10).pow(power)).to_scientific(count, rounding, max_work: 0)
    == :settled(Scientific { ..expected, power: expected.power.add_int(power) })
}

test "a power of ten is exact in every rounding" {
  power = each(0, 1, -1, 100, -100, largest, -largest)
  reading = from_int(10).pow(power).to_scientific(18, each(Rounding.all), max_work: 0)
  expect "{reading}" == "1.00000000000000000e{power}"
}

test "a carry moves the power of ten" {
  expect "{from_ratio(2_499, 250).to_scientific(3)}" == "1.00e1"
  expect "{from_ratio(2_499, 250).to_scientific(3, :down)}" == "9.99e0"
  expect "{from_ratio(19, 2).to_scientific(1, max_work: 0)}" == "1e1"
}

test "a power of ten is given in full past 63 bits" {
  huge = from_int(1_000_003).pow(largest)
  expect "{huge.to_scientific(5)}" == "1.9785e55340244238089369850"
  expect "{huge.reciprocal().to_scientific(5)}" == "5.0543e-55340244238089369851"
}

test "a number that's barely below 1 is never guessed at" {
  number = barely_below_one()
  expect "{number.to_scientific(5)}" == "1.0000e0"
  expect "{number.to_scientific(5, :down)}" == "9.9999e-1"
  expect "{number.to_scientific(5, :down, max_work: 0)}" is "9.9999e-1" | "undecided"
}

test "a number that's too close to a power of ten for the first pass is settled by later ones" {
  // These are about 10^-54 * 10^-18 from 1.
  below = barely_below_one().root(1_000_000_000_000_000_000)
  (number, rounding, expected) = each(
    (below, Rounding.down, "9.9999e-1"),
    (below, Rounding.up, "1.0000e0"),
    (below.reciprocal(), Rounding.down, "1.0000e0"),
    (below.reciprocal(), Rounding.up, "1.0001e0"),
  )
  expect "{number.to_scientific(5, rounding)}" == expected
  expect "{number.to_scientific(5, :nearest, max_work: 0)}" == "1.0000e0"
}

test "raising the limit settles a reading, and then never changes it" {
  number = barely_below_one().root(1_000_000_000_000_000_000)
  var readings = List.filled_by(57, bits => number.to_scientific(5, :down, 1 << bits))
  readings.dedup()
  expect readings.map(reading => "{reading}") == ["undecided", "9.9999e-1"]
}

test "max_digits counts the digits, and not the power of ten" {
  huge = from_int(10).pow(1_000_000)
  expect "{huge.to_scientific(3, max_digits: 3)}" == "1.00e1000000"
  expect huge.to_scientific(4, max_work: 0, max_digits: 3) fails :too_many_digits(3)
  expect one().to_scientific(1_000_001) fails :too_many_digits(1_000_000)
}

test "digits that there's no work for are never started on" {
  third = from_ratio(1, 3)
  expect third.to_scientific(each(1_000_000, 1 << 40, 1 << 56), max_digits: 1 << 56) == :undecided
  expect third.to_fixed(each(999_999, 1 << 40, (1 << 56) - 1), max_digits: 1 << 56) == :undecided
}
