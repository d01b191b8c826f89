// Ordinary arithmetic, for claims to be written in. None of it runs, and it shares nothing with the
// code that it describes.

part proofs/products

pub spec fn product_of(factors: [Int]) -> Int {
  claim if every factor in factors { factor >= 1 } { result >= 1 }

  last = factors.last() else return 1
  product_of(factors[..factors.size - 1]) * last
}
