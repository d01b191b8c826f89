// Lists of primes and their exponents.

import ./exponent { Exponent }
import ./primes { Prime }

part proofs/terms

pub data Term { prime: Prime, exponent: Exponent }

pub Term is Shown {
  fn text(self) -> Text {
    if not @exponent.is_integer() { return "{@prime}^({@exponent})" }
    if @exponent.numerator == 1 { "{@prime}" } else { "{@prime}^{@exponent}" }
  }
}

// Returns the terms of a product of primes, which may repeat and be in any order.
pub fn tally(take primes: List<Prime>) -> List<Term> {
  claim is_canonical(result)

  primes.sort_by_int(prime => prime)
  var terms = List<Term>(), start = 0
  for at, prime in primes {
    invariant 0 <= start <= at and is_canonical(terms)
    invariant at == primes.size or all_below(terms, primes[at])

    if primes.get(at + 1) == prime { continue }
    terms.push(Term { prime, exponent: Exponent.from_int(at + 1 - start) })
    start = at + 1
  }

  terms
}

// The claims are written in terms of these definitions.

// The primes rise, and no exponent is 0.
pub spec fn is_canonical(terms: [Term]) -> Bool {
  (every term in terms { term.exponent.numerator != 0 }) and every j in 0..terms.size {
    every i in 0..j { terms[i].prime < terms[j].prime }
  }
}

pub spec fn all_below(terms: [Term], limit: Int) -> Bool {
  every term in terms { term.prime < limit }
}

// The exponent that a list gives a prime, which is 0 if the prime isn't there.
pub spec fn exponent_in(terms: [Term], prime: Int) -> Exponent {
  last = terms.last() else return Exponent.from_int(0)
  if last.prime == prime { last.exponent } else { exponent_in(terms[..terms.size - 1], prime) }
}
