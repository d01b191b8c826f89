import big { Nat }
import primepowers { factorial, from_int, one }

test "a factorial is the product of the integers up to n" {
  var product = one(), expanded = Nat.from_u64(1)
  expect factorial(0) == product
  for n in 1..=300 {
    product = product.mul(from_int(n))
    expanded = expanded.mul(Nat.from_u64(u64(n)))
    expect factorial(n).terms == product.terms and factorial(n).to_nat() == expanded
  }
}

test "huge factorials cancel" {
  expect factorial(1_000_000).div(factorial(999_998)).to_int() == 999_999_000_000
}

test "a factorial that's undefined or too large is refused" {
  expect factorial(-1) fails :too_small(_)
  expect factorial(Int.max_value()) fails :too_many_factors(100_000_000)
  expect factorial(11, max_factors: 10) fails :too_many_factors(10)
  expect factorial(10, max_factors: 10).to_int() == 3_628_800
}
