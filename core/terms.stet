// Lists of primes and their exponents.

import ./exponent as exponents { Exponent, Positive }
import ./numbers { is_prime, product_of, times_dividing }
import ./primes { Prime, are_probable_primes, is_probable_prime, sinclair_is_right }
import ./proofs/powers

part proofs/choices, proofs/terms, proofs/values

pub data Term { prime: Prime, exponent: Exponent }

pub Term is Shown {
  fn text(self) -> Text {
    if not @exponent.is_integer() { return "{@prime}^({@exponent})" }
    if @exponent.numerator == 1 { "{@prime}" } else { "{@prime}^{@exponent}" }
  }
}

// Returns the terms of a product of primes, which may repeat and be in any order.
pub fn tally(take primes: List<Prime>) -> List<Term> {
  proved require are_probable_primes(primes)
  claim is_canonical(result) and stands_for(result, product_of(old primes))

  primes.sort_by_int(prime => prime)
  proof numbers.order_is_ignored(primes, old primes)
  var terms = List<Term>(), start = 0
  for at, prime in primes {
    invariant at == primes.size or all_below(terms, primes[at])
    invariant start == at or at < primes.size and every i in start..at { primes[i] == primes[at] }
    invariant stands_for(terms, product_of(primes[..start]))

    if primes.get(at + 1) == prime { continue }
    proof numbers.repeats_make_a_power(primes, start, at + 1, prime)
    terms.push(Term { prime, exponent: Exponent.from_int(at + 1 - start) })
    start = at + 1
  }

  terms
}

// A way to make one exponent from the two that a prime has in two lists.
pub type Rule = sum | difference | lower | higher

// Returns none if the answer doesn't fit.
pub inline fn Rule.apply(self, a: Exponent, b: Exponent) -> Exponent? {
  match self {
    :sum => a.plus(b)
    :difference => a.plus(b.negated())
    :lower => if a.is_below(b) { a } else { b }
    :higher => if a.is_below(b) { b } else { a }
  }
}

// Applies a rule to every prime of two lists, or returns none if some answer doesn't fit.
pub fn combine(a: [Term], b: [Term], rule: Rule) -> List<Term>? {
  proved require is_canonical(a), is_canonical(b)
  claim if result is some(terms) { is_canonical(terms) }
  claim if result is some(terms) {
    every prime: Int {
      rule.apply(exponent_in(a, prime), exponent_in(b, prime)) == exponent_in(terms, prime)
    }
  } else {
    any prime: Int {
      rule.apply(exponent_in(a, prime), exponent_in(b, prime)) is none
    }
  }

  claim if result is some(terms) and are_integers(a) and are_integers(b) { are_integers(terms) }

  zero = Exponent.from_int(0)
  var terms = List<Term>(), i = 0, j = 0
  terms.reserve(max(a.size, b.size))
  spec var done = 0
  while i < a.size or j < b.size {
    invariant 0 <= i <= a.size and 0 <= j <= b.size and is_canonical(terms)
    invariant all_below(terms, done + 1)
    invariant is_split(a, i, done) and is_split(b, j, done)
    invariant every prime: Int {
      if prime <= done {
        rule.apply(exponent_in(a, prime), exponent_in(b, prime)) == exponent_in(terms, prime)
      }
    }

    decreases a.size + b.size - i - j

    in_a = j == b.size or (i < a.size and a[i].prime <= b[j].prime)
    in_b = i == a.size or (j < b.size and b[j].prime <= a[i].prime)
    prime = if in_a { a[i].prime } else { b[j].prime }
    first = if in_a { a[i].exponent } else { zero }
    second = if in_b { b[j].exponent } else { zero }
    prove first == exponent_in(a, prime) and second == exponent_in(b, prime)
    exponent = try rule.apply(first, second)
    if not exponent.is_zero() { terms.push(Term { prime, exponent }) }
    if in_a { i += 1 }
    if in_b { j += 1 }
    spec done = prime
  }

  terms
}

// Multiplies every exponent by top/bottom, or returns none if some answer doesn't fit.
pub fn raise(terms: [Term], top: Int, bottom: Positive) -> List<Term>? {
  proved require is_canonical(terms)
  claim if result is some(scaled) { is_canonical(scaled) }
  claim if result is some(scaled) {
    every prime: Int {
      exponent_in(terms, prime).times(top, bottom) == exponent_in(scaled, prime)
    }
  } else {
    any prime: Int { exponent_in(terms, prime).times(top, bottom) is none }
  }

  var scaled = List<Term>()
  if top == 0 { return scaled }
  scaled.reserve(terms.size)
  for term in terms {
    prove term.exponent == exponent_in(terms, term.prime)
    scaled.push(Term { prime: term.prime, exponent: try term.exponent.times(top, bottom) })
  }

  scaled
}

// The claims are written in terms of these definitions.

// The bases are probable primes, they rise, and no exponent is 0.
pub spec fn is_canonical(terms: [Term]) -> Bool {
  (every term in terms {
    is_probable_prime(term.prime) and term.exponent.numerator != 0
  })
    and every j in 0..terms.size {
      every i in 0..j { terms[i].prime < terms[j].prime }
    }
}

pub spec fn all_below(terms: [Term], limit: Int) -> Bool {
  every term in terms { term.prime < limit }
}

// The exponent that a list gives a prime, which is 0 if the prime isn't there.
pub spec fn exponent_in(terms: [Term], prime: Int) -> Exponent {
  last = terms.last() else return Exponent.from_int(0)
  if last.prime == prime { last.exponent } else { exponent_in(terms[..terms.size - 1], prime) }
}

pub spec fn are_integers(terms: [Term]) -> Bool {
  every term in terms { term.exponent.denominator == 1 }
}

pub spec fn are_whole(terms: [Term]) -> Bool {
  every term in terms {
    term.exponent.denominator == 1 and term.exponent.numerator >= 0
  }
}

// Whether the terms multiply out to the integer n.
pub spec fn stands_for(terms: [Term], n: Int) -> Bool {
  are_whole(terms) and product(terms, 1) == n
}

// Whether the terms multiply out to the fraction top/bottom, which needn't be in lowest terms.
pub spec fn stands_for_ratio(terms: [Term], top: Int, bottom: Int) -> Bool {
  are_integers(terms) and product(terms, 1) * bottom == top * product(terms, -1)
}

// Whether `whole` is a times b, when all three are multiplied out to fractions.
pub spec fn is_product(whole: [Term], a: [Term], b: [Term]) -> Bool {
  stands_for_ratio(whole, product(a, 1) * product(b, 1), product(a, -1) * product(b, -1))
}

// Multiplies each exponent by `scale`, and multiplies out the powers whose exponents are then
// positive. So for a rational number, a scale of 1 gives its numerator, and -1 its denominator.
pub spec fn product(terms: [Term], scale: Int) -> Int {
  claim result >= 1
  claim if scale == -1 and are_whole(terms) { result == 1 }

  last = terms.last() else return 1
  product(terms[..terms.size - 1], scale)
    * last.prime.power(last.exponent.numerator * scale / last.exponent.denominator)
}
