// Lemmas about the product of a list.

part of numbers

proof fn product_without(factors: [Int], at: Int) {
  require 0 <= at < factors.size
  claim product_of(factors) == product_of(factors.without(at)) * factors[at]

  if at < factors.size - 1 { product_without(factors[..factors.size - 1], at) }
}

pub proof fn order_is_ignored(a: [Int], b: [Int]) {
  require is_permutation(a, b)
  decreases a.size
  claim product_of(a) == product_of(b)

  if a.last() is some(last) and b.find(last) is some(at) {
    product_without(b, at)
    order_is_ignored(a[..a.size - 1], b.without(at))
  }
}

pub proof fn repeats_make_a_power(factors: [Int], start: Int, end: Int, factor: Int) {
  require 0 <= start <= end <= factors.size, every at in start..end { factors[at] == factor }
  decreases end
  claim product_of(factors[..end]) == product_of(factors[..start]) * factor.power(end - start)

  if start < end { repeats_make_a_power(factors, start, end - 1, factor) }
}

pub proof fn dividing_one_factor(factors: [Int], at: Int, divisor: Int) {
  require 0 <= at < factors.size, divisor >= 1, factors[at] % divisor == 0

  spec divided = factors.with_item_at(at, factors[at] / divisor)

  claim product_of(divided) * divisor == product_of(factors)
}

pub proof fn consecutive_make_a_run(factors: [Int], first: Int) {
  require every at, factor in factors { factor == first + at }
  claim product_of(factors) == product_of_run(first, factors.size)

  if factors.size > 0 { consecutive_make_a_run(factors[..factors.size - 1], first) }
}

pub proof fn run_completes_factorial(first: Int, size: Int) {
  require first >= 1, size >= 0
  decreases size
  claim factorial_of(first - 1) * product_of_run(first, size) == factorial_of(first - 1 + size)

  if size > 0 { run_completes_factorial(first, size - 1) }
}

proof fn factorials_are_factors(counts: [Int]) {
  claim product_of_factorials(counts) == product_of(counts.map(count => factorial_of(count)))
}

pub proof fn order_of_counts_is_ignored(a: [Int], b: [Int]) {
  require is_permutation(a, b)
  claim product_of_factorials(a) == product_of_factorials(b)

  factorials_are_factors(a)
  order_is_ignored(a.map(count => factorial_of(count)), b.map(count => factorial_of(count)))
}
