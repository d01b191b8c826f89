import big { Nat }
import primepowers { from_int, from_ratio, one }

test "an integer expands to itself" (n: Int) {
  if n >= 1 { expect from_int(n).to_int() == n }
}

test "a ratio expands to its lowest terms" (a: u32, b: u32) {
  (x, y) = (u64(a) + 1, u64(b) + 1)
  fraction = from_ratio(Int(x), Int(y)).to_fraction()
  expect fraction.numerator == Nat.from_u64(x / x.gcd(y))
  expect fraction.denominator == Nat.from_u64(y / x.gcd(y))
}

test "big numbers and fractions print" {
  expect "{from_int(6).pow(30).to_nat()}" == "221073919720733357899776"
  expect "{from_ratio(6, 16).to_fraction()} {from_int(3).to_fraction()}" == "3/8 3"
  expect one().to_int() == 1
}

test "a number of the wrong kind is refused, and not rounded" {
  expect from_ratio(1, 2).to_int() fails :not_whole
  expect from_int(2).root(2).to_nat() fails :not_whole
  expect from_int(2).root(2).to_fraction() fails :not_rational
}

test "the limits are exact" {
  expect from_int(Int.max_value()).to_int() == Int.max_value()
  expect from_int(2).pow(63).to_int() fails :too_large_for_int
  expect from_int(255).to_nat(max_bits: 8) == Nat.from_u64(255)
  expect from_int(each(256, 257, 729)).to_nat(max_bits: 8) fails :too_many_bits(8)
  expect from_ratio(1, 256).to_fraction(max_bits: 8) fails :too_many_bits(8)
  expect one().to_nat(max_bits: 0) fails :too_many_bits(0)
}

test "a numerator and a denominator may each have max_bits" {
  expect "{from_ratio(255, 254).to_fraction(max_bits: 8)}" == "255/254"
  expect from_ratio(256, 255).to_fraction(max_bits: 8) fails :too_many_bits(8)
  expect from_ratio(255, 256).to_fraction(max_bits: 8) fails :too_many_bits(8)
}

test "an enormous number is refused before any work is done" {
  huge = from_int(Int.max_value() - 24).mul(from_int(6)).pow(Int.max_value())
  expect huge.to_nat() fails :too_many_bits(_)
  expect huge.reciprocal().to_fraction() fails :too_many_bits(_)
}
