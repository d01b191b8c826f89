import primepowers { Factored, from_int, one }

test "an integer is listed by its primes, in order" {
  expect "{from_int(360)}" == "2^3 * 3^2 * 5"
  expect "{from_int(Int.max_value())}" == "7^2 * 73 * 127 * 337 * 92737 * 649657"
  expect from_int(1) == one() and "{one()}" == "1"
}

test "only positive numbers can be made" {
  expect from_int(each(0, -1, Int.min_value())) fails :too_small(_)
  message = "{from_int(-4)}" catch problem { "{problem}" }
  expect message == "n is -4, but has to be at least 1"
}

test "an exponent can be looked up" {
  number = from_int(2 * 2 * 2 * 7)
  expect [1, 2, 3, 4, 7, 11].map(n => number.exponent_of(n).numerator) == [0, 3, 0, 0, 1, 0]
}

test "an exponent that's looked up may be a fraction, and only a prime has one" {
  number = from_int(24).root(2).div(from_int(5))
  expect [2, 3, 5].map(prime => "{number.exponent_of(prime)}") == ["3/2", "1/2", "-1"]
  expect "{number.exponent_of(each(0, -2, 6))}" == "0"
}

test "the terms multiply back to the integer" (n: Int) {
  if n < 1 { return }
  var product = 1
  for term in from_int(n).terms { product *= term.prime.pow(term.exponent.numerator) }
  expect product == n
}

test "a number can be a key" {
  expect Set<Factored>.of([from_int(6), from_int(10), from_int(6)]).size == 2
}
