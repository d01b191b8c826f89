// Lists primes with the sieve of Eratosthenes.

import ./numbers { is_prime }
import ./primes { Prime }

part proofs/sieve

// The sieve marks this many odd numbers at a time, so that their flags stay in the cache.
const block_size = 1 << 15

// Returns the primes from low to high, both included. It also has to find those up to the square
// root of high, so it suits long ranges.
// allow(deep-input): each level takes a square root, so there are fewer than eight.
pub fn primes_between(low: Prime, high: Int) -> List<Prime> {
  decreases high
  claim are_rising(result) and are_primes_between(result, low, high)

  var found = List<Prime>()
  if high < low { return found }
  if low == 2 { found.push(2) }
  sifters = primes_between(3, high.isqrt())

  // Position i stands for the odd number 2i + 1.
  end = (high - 1) / 2 + 1
  var start = low / 2, flags = List<u8>()
  while start < end {
    invariant start >= low / 2 and are_rising(found)
    decreases end - start

    size = min(block_size, end - start)
    flags.clear()
    flags.grow_by(size, 1)
    for done, sifter in sifters {
      invariant flags.size == size and every at, flag in flags {
        (flag == 1) == every earlier in sifters[..done] { not is_crossed(start + at, earlier) }
      }

      cross_out(edit flags, start, sifter)
    }

    prove every at, flag in flags { (flag == 1) == is_prime(2 * (start + at) + 1) } by {
      survivors_are_prime(start + at, sifters, high.isqrt())
    }

    for at in 0..size {
      invariant are_primes_between(found, low, min(2 * (start + at), high))

      if flags[at] == 1 { found.push(2 * (start + at) + 1) }
    }

    start += size
  }

  found
}

// Clears the flags of an odd prime's multiples, from its square on.
fn cross_out(edit flags: [u8], start: Int, prime: Prime) {
  proved require start >= 0, prime % 2 == 1, prime * prime <= Int.max_value()
  claim every at, flag in flags {
    flag == if is_crossed(start + at, prime) { 0 } else { (old flags)[at] }
  }

  square_at = prime * prime / 2 - start
  var at = if square_at >= 0 { square_at } else { square_at.floor_mod(prime) }
  proof first_crossing(start, prime)
  while at < flags.size {
    // The multiples before this one are crossed out, and nothing else has changed.
    invariant every i, flag in flags {
      flag == if i < at and is_crossed(start + i, prime) { 0 } else { (old flags)[i] }
    }

    proof crossings_are_apart(start + at, prime)
    flags[at] = 0
    at += prime
  }
}

// The claims are written in terms of these definitions.

// Whether the list has every prime from low to high, and nothing else.
pub spec fn are_primes_between(listed: [Prime], low: Int, high: Int) -> Bool {
  (every n in listed { low <= n <= high and is_prime(n) }) and every n in low..=high {
    if is_prime(n) { listed.has(n) }
  }
}

pub spec fn are_rising(primes: [Prime]) -> Bool {
  every j in 0..primes.size {
    every i in 0..j { primes[i] < primes[j] }
  }
}
