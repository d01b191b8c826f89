// Ordinary arithmetic, for claims to be written in. None of it runs, and it shares nothing with the
// code that it describes.

part proofs/divisor_counts, proofs/divisors, proofs/factoring, proofs/legendre, proofs/products

pub spec fn is_prime(n: Int) -> Bool {
  opaque

  claim if result { n == 2 or n >= 3 and n % 2 == 1 }

  n >= 2 and every divisor in 2..n { n % divisor != 0 }
}

pub spec fn has_no_prime_up_to(n: Int, limit: Int) -> Bool {
  every prime in 2..=limit {
    if is_prime(prime) { n % prime != 0 }
  }
}

// How many of the integers from 1 to the limit divide n.
pub spec fn divisors_up_to(n: Int, limit: Int) -> Int {
  decreases limit

  if limit <= 0 {
    0
  } else {
    divisors_up_to(n, limit - 1) + if n % limit == 0 { 1 } else { 0 }
  }
}

// How many times n can be divided by `divisor`.
pub spec fn times_dividing(n: Int, divisor: Int) -> Int {
  decreases n
  claim result >= 0

  if n < 1 or divisor < 2 or n % divisor != 0 {
    0
  } else {
    1 + times_dividing(n / divisor, divisor)
  }
}

pub spec fn product_of(factors: [Int]) -> Int {
  claim if every factor in factors { factor >= 1 } { result >= 1 }

  last = factors.last() else return 1
  product_of(factors[..factors.size - 1]) * last
}

pub spec fn factorial_of(n: Int) -> Int {
  decreases n
  claim result >= 1

  if n <= 0 { 1 } else { factorial_of(n - 1) * n }
}

// The product of `size` consecutive integers.
pub spec fn product_of_run(first: Int, size: Int) -> Int {
  decreases size
  claim if first >= 1 { result >= 1 }

  if size <= 0 { 1 } else { product_of_run(first, size - 1) * (first + size - 1) }
}

pub spec fn product_of_factorials(counts: [Int]) -> Int {
  claim result >= 1

  last = counts.last() else return 1
  product_of_factorials(counts[..counts.size - 1]) * factorial_of(last)
}
