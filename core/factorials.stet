// Finds the terms of factorials, without multiplying anything out.

import ./exponent { Exponent, Positive }
import ./numbers {
  has_no_prime_up_to, is_prime, legendre, product_of, product_of_factorials, product_of_run,
  times_dividing,
}
import ./primes { Prime, are_probable_primes }
import ./sieve { are_primes_between, primes_between }
import ./terms as lists {
  Term, all_below, are_whole, count_in, has_prime_bases, is_canonical, stands_for,
}

part proofs/factorials

pub type Count = Int where it >= 0

// A run of integers is split up directly if it's shorter than this part of the range from 1 to its
// end. Otherwise it's quicker to list every prime in that range.
const short_run_ratio = 16

// Sieving this many numbers costs about as much as splitting one large integer by other means.
const sieved_per_integer = 2_048

// The primes that split a run are listed for this many numbers at a time, to save memory.
const sieve_stride = 1 << 24

// Returns the terms of the product of these numbers' factorials. Their sum has to fit in an Int.
pub fn product(counts: [Count]) -> List<Term> {
  claim is_canonical(result) and stands_for(result, product_of_factorials(counts))

  rising = counts.sorted()
  largest = rising.last() else return []
  listed = primes_between(2, largest)
  var terms = List<Term>()
  terms.reserve(listed.size)
  for at, prime in listed {
    invariant is_canonical(terms) and (at == listed.size or all_below(terms, listed[at]))

    // Each prime so far has the exponent that it has in the product.
    invariant agrees_on(terms, listed[..at], product_of_factorials(counts))

    var total = multiplicity(largest, prime)
    for i, count in reverse rising[..rising.size - 1] {
      invariant total == rising[i..].sum(each => legendre(each, prime))

      if count < prime {
        proof numbers.small_counts_add_nothing(rising[..i + 1], prime)
        break
      }

      total = total.checked_add(multiplicity(count, prime)) else panic("the counts' sum fits")
    }

    proof numbers.legendre_adds_up(counts, prime)
    terms.push(Term { prime, exponent: Exponent.from_int(total) })
  }

  proof factorials_are_listed(terms, listed, largest, counts)
  terms
}

// Returns the terms of n * (n - 1) * ... * (n - k + 1). The time depends mostly on k, and not on n.
pub fn falling(n: Count, k: Count) -> List<Term> {
  require k <= n
  claim is_canonical(result) and stands_for(result, product_of_run(n - k + 1, k))

  if k == 0 { return [] }
  if k < n / short_run_ratio { return split_run(n - k + 1, k) }
  var terms = List<Term>()
  listed = primes_between(2, n)
  for at, prime in listed {
    invariant is_canonical(terms) and (at == listed.size or all_below(terms, listed[at]))

    // Each prime so far has the exponent that it has in the product.
    invariant agrees_on(terms, listed[..at], product_of_run(n - k + 1, k))

    count = multiplicity(n, prime) - multiplicity(n - k, prime)
    proof numbers.legendre_of_run(n, k, prime)
    if count > 0 {
      terms.push(Term { prime, exponent: Exponent.from_int(count) })
    }
  }

  proof run_is_listed(terms, listed, n, k)
  terms
}

// Returns the terms of the product of `size` consecutive integers. Small primes are sieved out of
// the whole run, and what's left of each integer is then split by itself.
fn split_run(first: Positive, size: Count) -> List<Term> {
  proved require first - 1 + size <= Int.max_value()
  claim is_canonical(result) and stands_for(result, product_of_run(first, size))

  var run = List<Positive>.filled_by(size, at => first + at)
  proof numbers.consecutive_make_a_run(run, first)
  limit = min((first - 1 + size).isqrt(), size.saturating_mul(sieved_per_integer))
  small = divide_out_primes(edit run, first, limit)
  var large = List<Prime>()
  spec leftovers = run
  for at, rest in take run {
    invariant are_probable_primes(large) and product_of(large) == product_of(leftovers[..at])

    if rest == 1 { continue }

    // It has no factor up to the limit, so it's a prime if it's below the next number's square.
    if rest / (limit + 1) <= limit {
      proof numbers.unsifted_is_prime(rest, limit)
      large.push(rest)
    } else {
      primes.add_factors(edit large, rest)
    }
  }

  tallied = lists.tally(large)
  terms = lists.combine(small, tallied, :sum) else panic("the two lists share no prime")
  proof lists.sums_make_product(terms, small, tallied)
  prove every term in terms { term.exponent.numerator >= 0 } by {
    prove count_in(terms, term.prime) == count_in(small, term.prime) + count_in(tallied, term.prime)
  }

  terms
}

// Takes the primes up to `limit` out of the consecutive integers from `first`, and returns them.
fn divide_out_primes(edit run: [Positive], first: Positive, limit: Size) -> List<Term> {
  proved require is_sifted(run, first, 1)
  claim is_canonical(result) and are_whole(result)
  claim is_sifted(run, first, limit)
  claim lists.product(result, 1) * product_of(run) == product_of(old run)

  var terms = List<Term>(), low: Prime = 2
  while low <= limit {
    invariant is_canonical(terms) and all_below(terms, low)
    invariant is_sifted(run, first, min(low - 1, limit))
    decreases limit - low

    high = min(low + sieve_stride - 1, limit)
    listed = primes_between(low, high)
    proof sieve.gap_has_no_prime(listed, low, high, 0)
    for at, prime in listed {
      invariant at == listed.size or all_below(terms, listed[at])
      invariant is_sifted(run, first, (listed.get(at) else high + 1) - 1)
      invariant lists.product(terms, 1) * product_of(run) == product_of(old run)

      count = divide_out(edit run, first, prime)
      if count > 0 {
        terms.push(Term { prime, exponent: Exponent.from_int(count) })
      }
    }

    low += sieve_stride
  }

  terms
}

// Divides each of a prime's multiples by it as often as it goes, and returns the number of times.
fn divide_out(edit run: [Positive], first: Positive, prime: Prime) -> Count {
  proved require prime <= 1 << 56, is_sifted(run, first, prime - 1)
  claim is_sifted(run, first, prime)
  claim prime.power(result) * product_of(run) == product_of(old run)

  var count = 0, at = (-first).floor_mod(prime)
  while at < run.size {
    invariant every done, rest in run { done >= at or rest % prime != 0 }

    // Whatever leaves the run is counted.
    invariant prime.power(count) * product_of(run) == product_of(old run)

    while run[at] % prime == 0 {
      decreases run[at]

      proof numbers.dividing_one_factor(run, at, prime)
      proof dividing_keeps_leftover(run[at], first + at, prime)
      run[at] /= prime
      count += 1
    }

    proof only_multiples_have_it(run, first, prime, at)
    at += prime
  }

  count
}

// Legendre's formula, for the exponent of a prime in n!.
fn multiplicity(n: Count, prime: Prime) -> Count {
  claim result >= n / prime and result == legendre(n, prime)

  var total = 0, rest = n
  while rest >= prime {
    decreases rest

    rest /= prime
    total += rest
  }

  total
}
