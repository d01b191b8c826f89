part of terms

// In a canonical list, a prime has the exponent that's listed for it, and 0 if none is.
pub proof fn exponent_is_listed(terms: [Term], prime: Int) {
  require is_canonical(terms)

  about exponent_in(terms, prime)
  claim every term in terms {
    if term.prime == prime { exponent_in(terms, prime) == term.exponent }
  }

  claim exponent_in(terms, prime).numerator == 0 or any term in terms { term.prime == prime }
  claim if every term in terms { term.prime != prime } {
    exponent_in(terms, prime) == Exponent.from_int(0)
  }

  if terms.size > 0 { exponent_is_listed(terms[..terms.size - 1], prime) }
}

// Two canonical lists that agree on every prime's exponent are the same list.
pub proof fn has_one_list(a: [Term], b: [Term]) {
  require is_canonical(a), is_canonical(b)
  require every prime: Int { exponent_in(a, prime) == exponent_in(b, prime) }
  decreases a.size
  claim a == b

  if a.last() is some(last) { exponent_is_listed(b, last.prime) }
  if b.last() is some(last) { exponent_is_listed(a, last.prime) }
  if a.size > 0 and b.size > 0 {
    spec rest_of_a = a[..a.size - 1]
    spec rest_of_b = b[..b.size - 1]

    has_one_list(rest_of_a, rest_of_b)
  }
}

pub proof fn product_of_parts(terms: [Term], at: Int, scale: Int) {
  require 0 <= at <= terms.size
  claim product(terms, scale) == product(terms[..at], scale) * product(terms[at..], scale)

  if at < terms.size { product_of_parts(terms[..terms.size - 1], at, scale) }
}

pub proof fn product_with_power(terms: [Term], prime: Prime, count: Positive) {
  claim product(terms + [Term { prime, exponent: Exponent.from_int(count) }], 1)
    == product(terms, 1) * prime.power(count)
}

// The terms before `at` are those whose primes are at most `limit`.
spec fn is_split(terms: [Term], at: Int, limit: Int) -> Bool {
  every i in 0..terms.size { (i < at) == (terms[i].prime <= limit) }
}
