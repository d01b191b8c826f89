import primepowers { from_int, from_ratio, one }
import ./samples { Bottom, Pieces, Top, product_of }

const largest = Int.max_value()

test "products and quotients cancel" {
  expect "{from_ratio(84, 90)}" == "2 * 3^-1 * 5^-1 * 7"
  expect from_ratio(84, 90).mul(from_int(15)) == from_int(14)
  expect from_ratio(84, 90).reciprocal() == from_ratio(15, 14)
  expect from_ratio(largest, largest) == one()
}

test "roots are exact" {
  expect "{from_int(24).root(2)}" == "2^(3/2) * 3^(1/2)"
  expect from_int(2).root(2).mul(from_int(8).root(2)) == from_int(4)
  expect from_ratio(8, 27).pow(-2, 3) == from_ratio(9, 4)
  expect from_int(12).pow(0) == one()
}

test "arguments that give no positive number are refused" {
  bad = each(0, -1, Int.min_value())
  expect from_ratio(bad, 2) fails :too_small(_)
  expect from_ratio(2, bad) fails :too_small(_)
  expect from_int(2).root(bad) fails :too_small(_)
  expect from_int(2).pow(1, bad) fails :too_small(_)
}

test "an exponent that doesn't fit is refused, and never wraps" {
  huge = from_int(2).pow(largest)
  expect huge.mul(from_int(2)) fails :exponent_overflow
  expect huge.reciprocal().div(from_int(2)) fails :exponent_overflow
  expect huge.pow(2) fails :exponent_overflow
  expect from_int(2).pow(Int.min_value()) fails :exponent_overflow
  expect from_int(2).root(largest).root(2) fails :exponent_overflow
  expect huge.root(largest) == from_int(2) and huge.div(huge) == one()
}

test "multiplying agrees with the integers" (a: u16, b: u32) {
  (x, y) = (Int(a) + 1, Int(b) + 1)
  expect from_int(x).mul(from_int(y)).terms == from_int(x * y).terms
  expect from_int(x * y).div(from_int(y)).terms == from_int(x).terms
}

test "the way that a number is built doesn't show" (
  a: Pieces,
  b: Pieces,
  top: Top,
  bottom: Bottom,
) {
  (x, y) = (product_of(a), product_of(b))
  expect x.mul(y) == product_of((a + b).reversed())
  expect x.mul(y).div(y) == x
  expect x.div(y) == y.reciprocal().mul(x)
  expect x.mul(y).pow(top, bottom) == x.pow(top).root(bottom).mul(y.root(bottom).pow(top))
}
