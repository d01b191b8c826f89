// Terms for the tests in this folder.

import ./exponent { Exponent, Positive }
import ./terms { Term }

// prime^(top/bottom)
pub fn term(prime: Int, top: Int, bottom: Positive = 1) -> Term {
  Term { prime, exponent: Exponent.from_int(1).times(top, bottom) else panic("it fits") }
}
