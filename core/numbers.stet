// Ordinary arithmetic, for claims to be written in. None of it runs, and it shares nothing with the
// code that it describes.

part proofs/divisors, proofs/products

pub spec fn is_prime(n: Int) -> Bool {
  opaque

  claim if result { n == 2 or n >= 3 and n % 2 == 1 }

  n >= 2 and every divisor in 2..n { n % divisor != 0 }
}

pub spec fn product_of(factors: [Int]) -> Int {
  claim if every factor in factors { factor >= 1 } { result >= 1 }

  last = factors.last() else return 1
  product_of(factors[..factors.size - 1]) * last
}
