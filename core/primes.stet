// Splits 64-bit numbers into primes.

import ./exponent { Positive }
import ./modular { mul_mod, pow_mod }
import ./numbers { has_no_prime_up_to, is_prime, product_of, times_dividing }
import ./proofs/powers
import ./sieve { primes_between }

part proofs/primes

// The type only gives the range. That a value is prime is claimed by the code that makes it.
pub type Prime = Int where it >= 2

const trial_limit = 256
const trial_primes: List<Prime> = primes_between(2, trial_limit - 1)

// No composite number below 2^64 passes the Miller-Rabin test for all of these (Sinclair, 2011).
const witnesses: [u64; 7] = [2, 325, 9375, 28178, 450775, 9780504, 1795265022]

// The number of steps of Pollard's rho that share one gcd.
const rho_batch = 128

// Appends the prime factors of n, with repeats and in no particular order.
pub fn add_factors(edit factors: List<Prime>, n: Positive) {
  claim product_of(factors) == product_of(old factors) * n
  claim if are_probable_primes(old factors) { are_probable_primes(factors) }

  var rest = n
  for at, prime in trial_primes {
    invariant has_no_prime_up_to(rest, (trial_primes.get(at) else trial_limit) - 1)
    invariant product_of(factors) * rest == product_of(old factors) * n

    proof sieve.gap_has_no_prime(trial_primes, 2, trial_limit - 1, at + 1)
    if prime * prime > rest {
      prove rest == 1 or is_prime(rest) by {
        if rest > 1 { numbers.unsifted_is_prime(rest, prime - 1) }
      }

      break
    }

    while rest % prime == 0 {
      invariant product_of(factors) * rest == product_of(old factors) * n
      invariant if are_probable_primes(old factors) { are_probable_primes(factors) }
      decreases rest

      factors.push(prime)
      rest /= prime
    }
  }

  add_large_factors(edit factors, rest)
}

// allow(deep-input): each level takes off a factor above 2^8, so there are fewer than eight.
fn add_large_factors(edit factors: List<Prime>, n: Positive) {
  proved require n == 1 or is_prime(n) or has_no_prime_up_to(n, trial_limit - 1)
  decreases n
  claim product_of(factors) == product_of(old factors) * n
  claim if are_probable_primes(old factors) { are_probable_primes(factors) }

  if n == 1 { return }
  prove if n < trial_limit * trial_limit { is_prime(n) } by {
    if not is_prime(n) { numbers.unsifted_is_prime(n, trial_limit - 1) }
  }

  if n < trial_limit * trial_limit or passes_miller_rabin(u64(n)) {
    factors.push(n)
    return
  }

  divisor = proper_divisor(n)
  add_large_factors(edit factors, divisor)
  add_large_factors(edit factors, n / divisor)
}

fn passes_miller_rabin(n: u64) -> Bool {
  require n >= 3
  claim result == passes_sinclairs_test(n)

  witnesses.all(witness => passes_witness(n, witness))
}

fn passes_witness(n: u64, witness: u64) -> Bool {
  require n >= 3
  claim result == is_strong_probable_prime(n, witness)

  // A multiple of n says nothing about n.
  if witness % n == 0 { return true }

  twos = (n - 1).trailing_zeros()
  odd = (n - 1) >> twos
  proof shift_is_power(twos)
  proof numbers.times_dividing_is(odd, 2, twos)
  var power = pow_mod(witness, odd, n)
  if power == 1 { return true }
  for step in 0..twos {
    invariant power == squared_power(witness, odd, step, n)
    invariant every earlier in 0..step { squared_power(witness, odd, earlier, n) != n - 1 }

    if power == n - 1 { return true }
    proof squaring_doubles(witness, odd, step, n)
    power = mul_mod(power, power, n)
  }

  false
}

// Finds a divisor of a composite number. A walk seldom fails, so this nearly always takes just one.
fn proper_divisor(n: Positive) -> Prime {
  claim result < n and n % result == 0

  for offset in 1..n {
    divisor = rho_walk(u64(n), u64(offset))
    if 1 < divisor < n { return Int(divisor) }
  }

  panic("no walk split the composite number {n}")
}

// Brent's version of Pollard's rho, which follows x -> x^2 + offset until it repeats modulo a
// divisor of n, and returns that divisor. The walk has failed if that's n itself.
fn rho_walk(n: u64, offset: u64) -> u64 {
  require 1 <= offset < n <= Int.max_value()
  claim result >= 1 and n % result == 0

  var walker: u64 = 0
  for round in 0..63 {
    anchor = walker
    stretch = 1 << round
    for done in 0..stretch by rho_batch {
      var retraced = walker, product: u64 = 1
      for _ in 0..min(rho_batch, stretch - done) {
        walker = rho_step(walker, offset, n)
        product = mul_mod(product, distance(walker, anchor), n)
      }

      if product.gcd(n) == 1 { continue }

      // The batch may have caught several factors, so look for the step that caught the first.
      for _ in 0..rho_batch {
        retraced = rho_step(retraced, offset, n)
        divisor = Int(distance(retraced, anchor)).gcd(Int(n))
        if divisor > 1 { return u64(divisor) }
      }
    }
  }

  n
}

inline fn rho_step(x: u64, offset: u64, n: u64) -> u64 {
  require x < n, offset < n <= Int.max_value()
  claim result < n

  sum = mul_mod(x, x, n) + offset
  if sum >= n { sum - n } else { sum }
}

fn distance(a: u64, b: u64) -> u64 { max(a, b) - min(a, b) }

// The claims are written in terms of these definitions.

// Sinclair found by a search that no odd composite number below 2^64 passes his test. That's too
// long to prove here, so it's a condition of each claim that needs it.
pub spec fn sinclair_is_right() -> Bool {
  opaque

  every n: Int {
    if is_probable_prime(n) { is_prime(n) }
  }
}

pub spec fn is_probable_prime(n: Int) -> Bool {
  opaque

  claim if is_prime(n) { result }

  is_prime(n) or n >= 3 and n % 2 == 1 and passes_sinclairs_test(n)
}

pub spec fn are_probable_primes(factors: [Prime]) -> Bool {
  every factor in factors { is_probable_prime(factor) }
}

// These are the published witnesses. They're written out again so that a slip in the code's list
// breaks the proof.
spec fn passes_sinclairs_test(n: Int) -> Bool {
  is_strong_probable_prime(n, 2)
    and is_strong_probable_prime(n, 325)
    and is_strong_probable_prime(n, 9_375)
    and is_strong_probable_prime(n, 28_178)
    and is_strong_probable_prime(n, 450_775)
    and is_strong_probable_prime(n, 9_780_504)
    and is_strong_probable_prime(n, 1_795_265_022)
}

spec fn is_strong_probable_prime(n: Int, witness: Int) -> Bool {
  opaque

  if n < 3 { return false }
  twos = times_dividing(n - 1, 2)
  odd = (n - 1) / Int(2).power(twos)
  witness % n == 0
    or witness.power(odd) % n == 1
    or any step in 0..twos { squared_power(witness, odd, step, n) == n - 1 }
}

// witness^odd, squared this many times, modulo n.
spec fn squared_power(witness: Int, odd: Int, squarings: Int, n: Int) -> Int {
  if n < 1 { 0 } else { witness.power(odd * Int(2).power(squarings)) % n }
}
