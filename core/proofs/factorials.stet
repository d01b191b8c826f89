// Why the terms of a factorial, or of a run of integers, are right.

part of factorials

// Whether `rest` is a divisor of n that has no prime up to the limit.
spec fn is_leftover(rest: Int, n: Int, limit: Int) -> Bool {
  rest >= 1 and n % rest == 0 and has_no_prime_up_to(rest, limit)
}

// Whether the primes up to the limit have been taken out of the consecutive integers from `first`.
spec fn is_sifted(run: [Positive], first: Int, limit: Int) -> Bool {
  every at, rest in run { is_leftover(rest, first + at, limit) }
}

proof fn dividing_keeps_leftover(rest: Int, n: Int, prime: Int) {
  require n >= 1, prime >= 2, is_leftover(rest, n, prime - 1), rest % prime == 0
  claim is_leftover(rest / prime, n, prime - 1)
}

// The leftovers between two multiples of a prime have nothing to give up.
proof fn only_multiples_have_it(run: [Positive], first: Int, prime: Int, multiple_at: Int) {
  require first >= 1, prime >= 2, multiple_at >= 0, (first + multiple_at) % prime == 0
  require is_sifted(run, first, prime - 1)
  claim (first + multiple_at + prime) % prime == 0
  claim every at, rest in run {
    if at != multiple_at and multiple_at - prime < at < multiple_at + prime { rest % prime != 0 }
  }
}

// Whether each of these primes has the exponent in the list that it has in n.
spec fn agrees_on(terms: [Term], listed: [Prime], n: Int) -> Bool {
  every prime in listed { count_in(terms, prime) == times_dividing(n, prime) }
}

proof fn factorials_are_listed(terms: [Term], listed: [Prime], high: Int, counts: [Count]) {
  require is_canonical(terms), are_whole(terms), has_prime_bases(terms), all_below(terms, high + 1)
  require are_primes_between(listed, 2, high), every count in counts { count <= high }
  require agrees_on(terms, listed, product_of_factorials(counts))
  claim stands_for(terms, product_of_factorials(counts))

  spec n = product_of_factorials(counts)
  prove every prime in 2..=max(n, lists.product(terms, 1)) {
    if is_prime(prime) { count_in(terms, prime) == times_dividing(n, prime) }
  } by {
    if prime > high {
      numbers.legendre_adds_up(counts, prime)
      numbers.small_counts_add_nothing(counts, prime)
    }
  }

  lists.counts_give_value(terms, n)
}

proof fn run_is_listed(terms: [Term], listed: [Prime], n: Int, k: Int) {
  spec value = product_of_run(n - k + 1, k)

  require is_canonical(terms), are_whole(terms), has_prime_bases(terms), all_below(terms, n + 1)
  require 0 <= k <= n, are_primes_between(listed, 2, n), agrees_on(terms, listed, value)

  claim stands_for(terms, value)

  prove every prime in 2..=max(value, lists.product(terms, 1)) {
    if is_prime(prime) { count_in(terms, prime) == times_dividing(value, prime) }
  } by {
    if prime > n { numbers.legendre_of_run(n, k, prime) }
  }

  lists.counts_give_value(terms, value)
}
