// Finds the terms of factorials, without multiplying anything out.

import ./exponent { Exponent }
import ./primes { Prime }
import ./sieve { primes_between }
import ./terms { Term, all_below, is_canonical }

pub type Count = Int where it >= 0

// Returns the terms of the product of these numbers' factorials. Their sum has to fit in an Int.
pub fn product(counts: [Count]) -> List<Term> {
  claim is_canonical(result)

  rising = counts.sorted()
  largest = rising.last() else return []
  listed = primes_between(2, largest)
  var terms = List<Term>()
  terms.reserve(listed.size)
  for at, prime in listed {
    invariant is_canonical(terms) and (at == listed.size or all_below(terms, listed[at]))

    var total = multiplicity(largest, prime)
    for count in reverse rising[..rising.size - 1] {
      invariant total >= 1

      if count < prime { break }
      total += multiplicity(count, prime)
    }

    terms.push(Term { prime, exponent: Exponent.from_int(total) })
  }

  terms
}

// Legendre's formula, for the exponent of a prime in n!.
fn multiplicity(n: Count, prime: Prime) -> Count {
  claim result >= n / prime

  var total = 0, rest = n
  while rest >= prime {
    invariant total >= 0 and rest >= 0 and (total == 0 and rest == n or total >= n / prime)
    decreases rest

    rest /= prime
    total += rest
  }

  total
}
