// Why the sieve finds the primes, and nothing else.

part of sieve

// Whether the sifter crosses out the odd number at this position.
spec fn is_crossed(position: Int, sifter: Int) -> Bool {
  sifter >= 1 and (2 * position + 1) % sifter == 0 and 2 * position + 1 >= sifter * sifter
}

// The positions of an odd number's odd multiples are that number apart.
proof fn crossings_are_apart(position: Int, sifter: Int) {
  require position >= 0, sifter % 2 == 1, is_crossed(position, sifter)
  claim is_crossed(position + sifter, sifter)
  claim every other in max(position - sifter + 1, 0)..position + sifter {
    other == position or not is_crossed(other, sifter)
  }

  spec times = (2 * position + 1) / sifter
  numbers.multiple_is_divisible(sifter, times + 2)
  prove every other in max(position - sifter + 1, 0)..position + sifter {
    other == position or not is_crossed(other, sifter)
  } by {
    spec other_times = (2 * other + 1) / sifter
    if is_crossed(other, sifter) {
      prove 2 * (other - position) == (other_times - times) * sifter
    }
  }
}

proof fn first_crossing(start: Int, sifter: Int) {
  require start >= 0, sifter >= 3, sifter % 2 == 1

  spec square_at = sifter * sifter / 2 - start
  spec at = if square_at >= 0 { square_at } else { square_at.floor_mod(sifter) }

  claim at >= 0 and is_crossed(start + at, sifter)
  claim every before in 0..at { not is_crossed(start + before, sifter) }
}

proof fn survivors_are_prime(position: Int, sifters: [Prime], root: Int) {
  require position >= 1, root >= 0, 2 * position + 1 < (root + 1) * (root + 1)
  require are_primes_between(sifters, 3, root)
  claim is_prime(2 * position + 1) == every sifter in sifters { not is_crossed(position, sifter) }

  spec n = 2 * position + 1
  spec least = numbers.least_prime(n)
  numbers.has_a_prime_factor(n)
  if not is_prime(n) { prove 3 <= least <= root }
}

// There's no prime in the gap before listed[at], or after the last one if `at` is the list's size.
pub proof fn gap_has_no_prime(listed: [Prime], low: Int, high: Int, at: Int) {
  require are_rising(listed), are_primes_between(listed, low, high), 0 <= at <= listed.size

  spec from = if at == 0 { low } else { listed[at - 1] + 1 }
  spec to = if at == listed.size { high + 1 } else { listed[at] }

  claim every n in from..to { not is_prime(n) }
}
