// Splits 64-bit numbers into primes.

import ./exponent { Positive }
import ./modular { mul_mod, pow_mod }
import ./numbers { product_of }

// The type only gives the range. That a value is prime is up to the code that makes it.
pub type Prime = Int where it >= 2

const trial_limit = 256
const trial_primes: List<Prime> = primes_for_trial_division()

// No composite number below 2^64 passes the Miller-Rabin test for all of these (Sinclair, 2011).
const witnesses: [u64; 7] = [2, 325, 9375, 28178, 450775, 9780504, 1795265022]

// The number of steps of Pollard's rho that share one gcd.
const rho_batch = 128

// Appends the prime factors of n, with repeats and in no particular order.
pub fn add_factors(edit factors: List<Prime>, n: Positive) {
  claim product_of(factors) == product_of(old factors) * n

  var rest = n
  for prime in trial_primes {
    invariant product_of(factors) * rest == product_of(old factors) * n

    if prime * prime > rest { break }
    while rest % prime == 0 {
      invariant product_of(factors) * rest == product_of(old factors) * n
      decreases rest

      proof numbers.product_with(factors, prime)
      factors.push(prime)
      rest /= prime
    }
  }

  add_large_factors(edit factors, rest)
}

// n has to be a prime, or have no factor below trial_limit.
// allow(deep-input): each level takes off a factor above 2^8, so there are fewer than eight.
fn add_large_factors(edit factors: List<Prime>, n: Positive) {
  decreases n
  claim product_of(factors) == product_of(old factors) * n

  if n == 1 { return }
  if n < trial_limit * trial_limit or passes_miller_rabin(u64(n)) {
    factors.push(n)
    return
  }

  divisor = proper_divisor(n)
  add_large_factors(edit factors, divisor)
  add_large_factors(edit factors, n / divisor)
}

fn primes_for_trial_division() -> List<Prime> {
  var found = List<Prime>()
  for n in 2..trial_limit {
    if found.all(prime => n % prime != 0) { found.push(n) }
  }

  found
}

// n has to be odd.
fn passes_miller_rabin(n: u64) -> Bool {
  require n >= 3

  twos = (n - 1).trailing_zeros()
  witnesses.all(witness => {
    // A multiple of n says nothing about n.
    if witness % n == 0 { return true }

    var power = pow_mod(witness, (n - 1) >> twos, n)
    if power == 1 { return true }
    for _ in 0..twos {
      if power == n - 1 { return true }
      power = mul_mod(power, power, n)
    }

    false
  })
}

// Finds a divisor of a composite number. A walk seldom fails, so this nearly always takes just one.
fn proper_divisor(n: Positive) -> Prime {
  claim result < n and n % result == 0

  for offset in 1..n {
    divisor = rho_walk(u64(n), u64(offset))
    if 1 < divisor < n { return Int(divisor) }
  }

  panic("no walk split the composite number {n}")
}

// Brent's version of Pollard's rho, which follows x -> x^2 + offset until it repeats modulo a
// divisor of n, and returns that divisor. The walk has failed if that's n itself.
fn rho_walk(n: u64, offset: u64) -> u64 {
  require 1 <= offset < n <= Int.max_value()
  claim result >= 1 and n % result == 0

  var walker: u64 = 0
  for round in 0..63 {
    anchor = walker
    stretch = 1 << round
    for done in 0..stretch by rho_batch {
      var retraced = walker, product: u64 = 1
      for _ in 0..min(rho_batch, stretch - done) {
        walker = rho_step(walker, offset, n)
        product = mul_mod(product, distance(walker, anchor), n)
      }

      if product.gcd(n) == 1 { continue }

      // The batch may have caught several factors, so look for the step that caught the first.
      for _ in 0..rho_batch {
        retraced = rho_step(retraced, offset, n)
        divisor = Int(distance(retraced, anchor)).gcd(Int(n))
        if divisor > 1 { return u64(divisor) }
      }
    }
  }

  n
}

inline fn rho_step(x: u64, offset: u64, n: u64) -> u64 {
  require x < n, offset < n <= Int.max_value()
  claim result < n

  sum = mul_mod(x, x, n) + offset
  if sum >= n { sum - n } else { sum }
}

fn distance(a: u64, b: u64) -> u64 { max(a, b) - min(a, b) }
