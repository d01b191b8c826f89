// Lists primes with the sieve of Eratosthenes.

import ./primes { Prime }

// The sieve marks this many odd numbers at a time, so that their flags stay in the cache.
const block_size = 1 << 15

// Returns the primes from low to high, both included. It also has to find those up to the square
// root of high, so it suits long ranges.
// allow(deep-input): each level takes a square root, so there are fewer than eight.
pub fn primes_between(low: Prime, high: Int) -> List<Prime> {
  decreases high
  claim are_rising(result) and every prime in result { low <= prime <= high }

  var found = List<Prime>()
  if high < low { return found }
  if low == 2 { found.push(2) }
  sifters = primes_between(3, high.isqrt())

  // Position i stands for the odd number 2i + 1.
  end = (high - 1) / 2 + 1
  var start = low / 2, flags = List<u8>()
  while start < end {
    invariant start >= low / 2 and are_rising(found)
    invariant every prime in found { low <= prime <= high and prime <= 2 * start }
    decreases end - start

    size = min(block_size, end - start)
    flags.clear()
    flags.grow_by(size, 1)
    for sifter in sifters { cross_out(edit flags, start, sifter) }
    for at in 0..size {
      invariant every prime in found { low <= prime <= high and prime <= 2 * (start + at) }

      if flags[at] == 1 { found.push(2 * (start + at) + 1) }
    }

    start += size
  }

  found
}

// Clears the flags of an odd prime's multiples, from its square on.
fn cross_out(edit flags: [u8], start: Int, prime: Prime) {
  proved require start >= 0, prime * prime <= Int.max_value()

  square_at = prime * prime / 2 - start
  var at = if square_at >= 0 { square_at } else { square_at.floor_mod(prime) }
  while at < flags.size {
    flags[at] = 0
    at += prime
  }
}

pub spec fn are_rising(primes: [Prime]) -> Bool {
  every j in 0..primes.size {
    every i in 0..j { primes[i] < primes[j] }
  }
}
