// What a comparison or a reading is charged against its work limit, in multiplications of 64-bit
// words. A charge that saturates is over any limit.

// Allocating a product costs about as much as this many multiplications of words.
const product_overhead = 100

// The charge for multiplying two bounds, `count` times. A quotient is charged as a product is.
pub fn for_products(count: Int, bits: Size) -> Int {
  claim if count >= 0 { result == min(count * product_work(bits), Int.max_value()) }

  words = bits / 64
  count.saturating_mul(words.saturating_mul(words).saturating_add(product_overhead))
}

// The charge for multiplying a bound by `count` primes, each of which is one word.
pub fn for_primes(count: Size, bits: Size) -> Int {
  claim result == min(count * prime_work(bits), Int.max_value())

  count.saturating_mul(bits / 64 + product_overhead)
}

// The claims are written in terms of these definitions, which share nothing with the code above.

pub spec fn product_work(bits: Int) -> Int { bits / 64 * (bits / 64) + 100 }

pub spec fn prime_work(bits: Int) -> Int { bits / 64 + 100 }

// The least that's charged for each product or quotient that's really made. Every charge is 100 or
// more, but a prime's may have to cover two products: one that takes it into its run, and one that
// takes the run's power into the total.
pub const least_charge = 50
