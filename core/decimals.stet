// What it means to round a number, for claims to be written in. None of it runs, and it shares
// nothing with the code that it describes.

import ./bound { Direction }
import ./order { common_scale }
import ./proofs/powers
import ./terms as lists { Term, product }

part proofs/fractions

// This has the sign of the number minus top/bottom. Raising both to a power that clears the
// exponents' denominators keeps their order and makes them fractions, which are cross-multiplied.
pub spec fn excess(terms: [Term], top: Int, bottom: Int) -> Int {
  opaque

  scale = common_scale(terms, [])
  product(terms, scale) * bottom.power(scale) - top.power(scale) * product(terms, -scale)
}

// Whether top/bottom is on the side of the number that this direction promises.
pub spec fn is_bound(terms: [Term], direction: Direction, top: Int, bottom: Int) -> Bool {
  match direction {
    :down => top >= 0 and bottom >= 1 and excess(terms, top, bottom) >= 0
    :up => top >= 1 and bottom >= 0 and excess(terms, top, bottom) <= 0
  }
}

// A negative power counts as 1, so 10^n is the fraction ten_to(n) / ten_to(-n).
pub spec fn ten_to(n: Int) -> Int {
  claim result >= 1

  Int(10).power(n)
}
