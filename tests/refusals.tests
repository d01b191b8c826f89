import primepowers {
  Problem, binomial, factorial, from_int, from_ratio, multinomial, one, permutations,
}

const largest = Int.max_value()

fn refusal_of<T>(call: fn() -> T fails Problem) -> Text {
  _ = call() catch problem { return "{problem}" }
  "not refused"
}

test "an argument that's too small is named, with the least that it may be" {
  expect refusal_of(() => from_ratio(0, 2)) == "numerator is 0, but has to be at least 1"
  expect refusal_of(() => from_ratio(2, -3)) == "denominator is -3, but has to be at least 1"
  expect refusal_of(() => one().pow(2, 0)) == "denominator is 0, but has to be at least 1"
  expect refusal_of(() => one().root(0)) == "degree is 0, but has to be at least 1"
  expect refusal_of(() => one().is_power(0)) == "degree is 0, but has to be at least 1"
  expect refusal_of(() => one().trailing_zeros(1)) == "base is 1, but has to be at least 2"
  expect refusal_of(() => one().remainder(0)) == "modulus is 0, but has to be at least 1"
  expect refusal_of(() => factorial(-1)) == "n is -1, but has to be at least 0"
  expect refusal_of(() => permutations(5, -1)) == "k is -1, but has to be at least 0"
  expect refusal_of(() => permutations(5, 7)) == "n is 5, but has to be at least 7"
  expect refusal_of(() => binomial(5, -1)) == "k is -1, but has to be at least 0"
  expect refusal_of(() => binomial(5, 7)) == "n is 5, but has to be at least 7"
  expect refusal_of(() => multinomial([3, -1])) == "a group's size is -1, but has to be at least 0"
  expect refusal_of(() => one().to_scientific(0)) == "digits is 0, but has to be at least 1"
  expect refusal_of(() => one().to_fixed(-1)) == "places is -1, but has to be at least 0"
}

test "a number of the wrong kind is called that" {
  expect refusal_of(() => from_ratio(1, 2).to_nat()) == "the number isn't whole"
  expect refusal_of(() => from_int(2).root(2).to_fraction()) == "the number is an irrational root"
}

test "an answer that's too large names the limit that it's over" {
  huge = from_int(2).pow(largest)
  expect refusal_of(() => huge.pow(2))
    == "an exponent's numerator or denominator doesn't fit in 63 bits"
  expect refusal_of(() => multinomial([largest, 1]))
    == "the total of the groups' sizes doesn't fit in an Int"
  expect refusal_of(() => huge.to_int()) == "the number doesn't fit in an Int, so use to_nat"
  expect refusal_of(() => huge.to_nat())
    == "the expanded number is longer than max_bits, which is 67108864"
  expect refusal_of(() => permutations(20, 11, max_factors: 10))
    == "the count has more factors than max_factors, which is 10"
  expect refusal_of(() => huge.to_fixed(0))
    == "the decimal has more digits than max_digits, which is 1000000"
}
