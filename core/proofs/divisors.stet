// Lemmas about divisors and primes.

part of numbers

pub proof fn multiple_is_divisible(divisor: Int, times: Int) {
  require divisor >= 1
  claim divisor * times % divisor == 0 and divisor * times / divisor == times
}

// The least divisor of n from `from` on.
spec fn least_divisor(n: Int, from: Int) -> Int {
  decreases n - from
  claim if 2 <= from <= n {
    from <= result <= n and n % result == 0 and every divisor in from..result { n % divisor != 0 }
  }

  if from < 2 or from >= n or n % from == 0 { from } else { least_divisor(n, from + 1) }
}

pub spec fn least_prime(n: Int) -> Int { least_divisor(n, 2) }

proof fn least_divisor_is_least(n: Int, divisor: Int) {
  require n >= 2, divisor >= 2, n % divisor == 0
  claim least_prime(n) <= divisor
}

// Every number from 2 on is a prime, or has a prime factor up to its square root.
pub proof fn has_a_prime_factor(n: Int) {
  require n >= 2

  spec prime = least_prime(n)

  claim 2 <= prime <= n and is_prime(prime) and n % prime == 0
  claim is_prime(n) or prime * prime <= n

  if prime < n {
    spec other = n / prime
    least_divisor_is_least(n, other)
  }
}

pub proof fn unsifted_is_prime(n: Int, limit: Int) {
  require n >= 2, limit >= 0, has_no_prime_up_to(n, limit), n < (limit + 1) * (limit + 1)
  claim is_prime(n)

  has_a_prime_factor(n)
}

pub proof fn times_dividing_is(rest: Int, divisor: Int, count: Int) {
  require rest >= 1, divisor >= 2, count >= 0, rest % divisor != 0
  decreases count
  claim times_dividing(rest * divisor.power(count), divisor) == count

  if count > 0 { times_dividing_is(rest, divisor, count - 1) }
}
