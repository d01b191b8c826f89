// How many divisors a number has.

part of numbers

proof fn prime_cancels(divisor: Int, n: Int, prime: Int, count: Int) {
  require is_prime(prime), divisor >= 1, n >= 1, count >= 0, divisor % prime != 0
  require n * prime.power(count) % divisor == 0
  decreases count
  claim n % divisor == 0

  if count > 0 {
    spec smaller = n * prime.power(count - 1)
    spec times = n * prime.power(count) / divisor
    prime_divides_a_factor(prime, divisor, times)
    prove smaller == divisor * (times / prime)
    prime_cancels(divisor, n, prime, count - 1)
  }
}

proof fn factor_cancels(a: Int, b: Int, factor: Int) {
  require a >= 0, b >= 1, factor >= 1
  claim a * factor % (b * factor) == a % b * factor
}

// A divisor of n * prime^count either divides n, or is the prime times a divisor of the rest.
proof fn divisors_split(n: Int, prime: Int, count: Int, limit: Int) {
  require is_prime(prime), n >= 1, n % prime != 0, count >= 1, limit >= 0
  decreases limit

  spec whole = n * prime.power(count)
  spec rest = n * prime.power(count - 1)

  claim divisors_up_to(whole, limit)
    == divisors_up_to(n, limit) + divisors_up_to(rest, limit / prime)

  if limit > 0 {
    divisors_split(n, prime, count, limit - 1)
    if limit % prime == 0 {
      division_is_unique(limit - 1, prime, limit / prime - 1, prime - 1)
      factor_cancels(rest, limit / prime, prime)
    } else {
      division_is_unique(limit - 1, prime, limit / prime, limit % prime - 1)
      if whole % limit == 0 { prime_cancels(limit, n, prime, count) }
    }
  }
}

proof fn no_divisor_is_larger(n: Int, limit: Int) {
  require 1 <= n <= limit
  decreases limit
  claim divisors_up_to(n, limit) == divisors_up_to(n, n)

  if n < limit { no_divisor_is_larger(n, limit - 1) }
}

pub proof fn new_prime_multiplies_divisors(n: Int, prime: Int, count: Int) {
  require is_prime(prime), n >= 1, n % prime != 0, count >= 0
  decreases count

  spec whole = n * prime.power(count)

  claim divisors_up_to(whole, whole) == divisors_up_to(n, n) * (count + 1)

  if count > 0 {
    new_prime_multiplies_divisors(n, prime, count - 1)
    divisors_split(n, prime, count, whole)
    no_divisor_is_larger(n, whole)
    multiple_is_divisible(prime, n * prime.power(count - 1))
  }
}
