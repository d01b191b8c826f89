// How often a prime divides a factorial.

part of numbers

// Legendre's formula: n/prime + n/prime^2 + ...
pub spec fn legendre(n: Int, prime: Int) -> Int {
  decreases n
  claim result >= 0

  if prime < 2 or n < prime { 0 } else { n / prime + legendre(n / prime, prime) }
}

proof fn legendre_step(n: Int, prime: Int) {
  require n >= 1, prime >= 2
  decreases n
  claim legendre(n, prime) == legendre(n - 1, prime) + times_dividing(n, prime)

  if n % prime == 0 { legendre_step(n / prime, prime) }
}

pub proof fn legendre_is_right(n: Int, prime: Int) {
  require n >= 0, is_prime(prime)
  decreases n
  claim times_dividing(factorial_of(n), prime) == legendre(n, prime)

  if n > 0 {
    legendre_is_right(n - 1, prime)
    legendre_step(n, prime)
    times_dividing_product(factorial_of(n - 1), n, prime)
  }
}

pub proof fn legendre_adds_up(counts: [Int], prime: Int) {
  require is_prime(prime), every count in counts { count >= 0 }
  claim times_dividing(product_of_factorials(counts), prime)
    == counts.sum(count => legendre(count, prime))

  if counts.last() is some(last) {
    spec rest = counts[..counts.size - 1]
    legendre_adds_up(rest, prime)
    legendre_is_right(last, prime)
    times_dividing_product(product_of_factorials(rest), factorial_of(last), prime)
  }
}

pub proof fn legendre_of_run(n: Int, k: Int, prime: Int) {
  require is_prime(prime), 0 <= k <= n
  claim times_dividing(product_of_run(n - k + 1, k), prime)
    == legendre(n, prime) - legendre(n - k, prime)

  run_completes_factorial(n - k + 1, k)
  times_dividing_product(factorial_of(n - k), product_of_run(n - k + 1, k), prime)
  legendre_is_right(n, prime)
}

pub proof fn small_counts_add_nothing(counts: [Int], prime: Int) {
  require every count in counts { count < prime }
  claim counts.sum(count => legendre(count, prime)) == 0
}

proof fn sum_has_more(a: Int, b: Int, total: Int, prime: Int) {
  require a >= 0, b >= 0, a + b <= total, prime >= 2
  decreases total
  claim legendre(a, prime) + legendre(b, prime) <= legendre(total, prime)

  if total >= prime { sum_has_more(a / prime, b / prime, total / prime, prime) }
}

proof fn total_has_more(counts: [Int], prime: Int) {
  require prime >= 2, every count in counts { count >= 0 }
  claim counts.sum(count => legendre(count, prime)) <= legendre(counts.sum(), prime)

  if counts.last() is some(last) {
    total_has_more(counts[..counts.size - 1], prime)
    sum_has_more(counts[..counts.size - 1].sum(), last, counts.sum(), prime)
  }
}

pub proof fn multinomial_is_an_integer(counts: [Int]) {
  require every count in counts { count >= 0 }

  spec top = factorial_of(counts.sum())
  spec bottom = product_of_factorials(counts)

  claim top % bottom == 0

  prove every prime in 2..=bottom {
    if is_prime(prime) { times_dividing(bottom, prime) <= times_dividing(top, prime) }
  } by {
    legendre_adds_up(counts, prime)
    legendre_is_right(counts.sum(), prime)
    total_has_more(counts, prime)
  }

  fewer_primes_divide(bottom, top)
}
