part of terms

// In a canonical list, a prime has the exponent that's listed for it, and 0 if none is.
pub proof fn exponent_is_listed(terms: [Term], prime: Int) {
  require is_canonical(terms)

  about exponent_in(terms, prime)
  claim every term in terms {
    if term.prime == prime { exponent_in(terms, prime) == term.exponent }
  }

  claim exponent_in(terms, prime).numerator == 0 or any term in terms { term.prime == prime }
  claim if every term in terms { term.prime != prime } {
    exponent_in(terms, prime) == Exponent.from_int(0)
  }

  if terms.size > 0 { exponent_is_listed(terms[..terms.size - 1], prime) }
}

// Two canonical lists that agree on every prime's exponent are the same list.
pub proof fn has_one_list(a: [Term], b: [Term]) {
  require is_canonical(a), is_canonical(b)
  require every prime: Int { exponent_in(a, prime) == exponent_in(b, prime) }
  decreases a.size
  claim a == b

  if a.last() is some(last) { exponent_is_listed(b, last.prime) }
  if b.last() is some(last) { exponent_is_listed(a, last.prime) }
  if a.size > 0 and b.size > 0 {
    spec rest_of_a = a[..a.size - 1]
    spec rest_of_b = b[..b.size - 1]

    has_one_list(rest_of_a, rest_of_b)
  }
}

pub proof fn product_of_parts(terms: [Term], at: Int, scale: Int) {
  require 0 <= at <= terms.size
  claim product(terms, scale) == product(terms[..at], scale) * product(terms[at..], scale)

  if at < terms.size { product_of_parts(terms[..terms.size - 1], at, scale) }
}

// Adding two fractions' exponents multiplies the fractions.
pub proof fn sums_make_product(whole: [Term], a: [Term], b: [Term]) {
  require is_canonical(whole), is_canonical(a), is_canonical(b)
  require are_integers(whole), are_integers(a), are_integers(b)
  require every prime: Int {
    count_in(whole, prime) == count_in(a, prime) + count_in(b, prime)
  }

  decreases whole.size + a.size + b.size
  claim is_product(whole, a, b)

  if whole.size + a.size + b.size > 0 {
    spec top = max(last_prime(whole), max(last_prime(a), last_prime(b)))
    top_splits_off(whole, top)
    top_splits_off(a, top)
    top_splits_off(b, top)
    sums_make_product(below(whole, top), below(a, top), below(b, top))
    powers.signed_sum(top, count_in(a, top), count_in(b, top))
    spec m = count_in(a, top)
    spec n = count_in(b, top)
    prove count_in(whole, top) == m + n
    prove product(whole, 1) * (product(a, -1) * product(b, -1))
      == product(below(whole, top), 1) * (product(below(a, top), -1) * product(below(b, top), -1))
        * (top.power(m + n) * top.power(-m) * top.power(-n))
    prove product(a, 1) * product(b, 1) * product(whole, -1)
      == product(below(a, top), 1) * product(below(b, top), 1) * product(below(whole, top), -1)
        * (top.power(m) * top.power(n) * top.power(-(m + n)))
  }
}

proof fn top_splits_off(terms: [Term], top: Int) {
  require is_canonical(terms), are_integers(terms), top >= last_prime(terms)

  spec rest = below(terms, top)

  claim is_canonical(rest) and are_integers(rest)
  claim product(terms, 1) == product(rest, 1) * top.power(count_in(terms, top))
  claim product(terms, -1) == product(rest, -1) * top.power(-count_in(terms, top))
  claim every prime: Int {
    count_in(rest, prime) == if prime == top { 0 } else { count_in(terms, prime) }
  }
}

// A prime's exponent, in a list whose exponents are integers.
pub spec fn count_in(terms: [Term], prime: Int) -> Int { exponent_in(terms, prime).numerator }

spec fn last_prime(terms: [Term]) -> Int {
  if terms.last() is some(last) { last.prime } else { 0 }
}

spec fn below(terms: [Term], top: Int) -> [Term] {
  if terms.last() is some(last) and last.prime == top { terms[..terms.size - 1] } else { terms }
}

// The terms before `at` are those whose primes are at most `limit`.
spec fn is_split(terms: [Term], at: Int, limit: Int) -> Bool {
  every i in 0..terms.size { (i < at) == (terms[i].prime <= limit) }
}
