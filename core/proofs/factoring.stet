// The fundamental theorem of arithmetic: a number is fixed by how often each prime divides it.

part of numbers

// Euclid's lemma.
pub proof fn prime_divides_a_factor(prime: Int, a: Int, b: Int) {
  require is_prime(prime), a >= 0, b >= 0, a * b % prime == 0
  decreases a
  claim a % prime == 0 or b % prime == 0

  if a >= prime {
    prime_divides_a_factor(prime, a % prime, b)
  } else if a >= 2 {
    prime_divides_a_factor(prime, prime % a, b)
  }
}

pub proof fn times_dividing_product(a: Int, b: Int, prime: Int) {
  require is_prime(prime), a >= 1, b >= 1
  decreases a + b
  claim times_dividing(a * b, prime) == times_dividing(a, prime) + times_dividing(b, prime)

  if a % prime == 0 {
    prove a * b == prime * (a / prime * b)
    times_dividing_product(a / prime, b, prime)
  } else if b % prime == 0 {
    prove a * b == prime * (a * (b / prime))
    times_dividing_product(a, b / prime, prime)
  } else if a * b % prime == 0 {
    prime_divides_a_factor(prime, a, b)
  }
}

pub proof fn times_dividing_power(base: Int, count: Int, prime: Int) {
  require is_prime(prime), base >= 1
  decreases count
  claim times_dividing(base.power(count), prime) == max(count, 0) * times_dividing(base, prime)

  if count > 0 {
    times_dividing_power(base, count - 1, prime)
    times_dividing_product(base, base.power(count - 1), prime)
  }
}

pub proof fn times_dividing_prime(other: Int, prime: Int) {
  require is_prime(other), is_prime(prime)
  claim times_dividing(other, prime) == if other == prime { 1 } else { 0 }
}

pub spec fn has_fewer_primes(a: Int, b: Int) -> Bool {
  every prime in 2..=a {
    if is_prime(prime) { times_dividing(a, prime) <= times_dividing(b, prime) }
  }
}

pub proof fn fewer_primes_divide(a: Int, b: Int) {
  require a >= 1, b >= 1, has_fewer_primes(a, b)
  decreases a
  claim b % a == 0

  if a > 1 {
    spec least = least_prime(a)
    has_a_prime_factor(a)
    prove b % least == 0
    spec rest_of_a = a / least
    spec rest_of_b = b / least
    prove every prime in 2..=rest_of_a {
      if is_prime(prime) {
        times_dividing(rest_of_a, prime) <= times_dividing(rest_of_b, prime)
      }
    } by {
      times_dividing_product(rest_of_a, least, prime)
      times_dividing_product(rest_of_b, least, prime)
    }

    fewer_primes_divide(rest_of_a, rest_of_b)
  }
}

pub proof fn divisor_has_fewer(a: Int, b: Int, prime: Int) {
  require a >= 1, b >= 1, b % a == 0, is_prime(prime)
  claim times_dividing(a, prime) <= times_dividing(b, prime)

  times_dividing_product(a, b / a, prime)
}
