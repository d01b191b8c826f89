// Laws about several calls. This file is only here for its proofs.

import ./core/exponent
import ./core/terms { exponent_in }
import ./primepowers { Factored }

// If every prime has an exponent of the same value in two numbers, their lists are identical.
pub proof fn equal_exponents_make_identical_lists(a: Factored, b: Factored) {
  require every prime: Int {
    exponent_in(a.terms, prime)
      .equals(exponent_in(b.terms, prime).numerator, exponent_in(b.terms, prime).denominator)
  }

  claim a == b

  prove every prime: Int { exponent_in(a.terms, prime) == exponent_in(b.terms, prime) } by {
    exponent.has_one_form(exponent_in(a.terms, prime), exponent_in(b.terms, prime))
  }

  terms.has_one_list(a.terms, b.terms)
}
