// Runs the calls on the largest numbers that the default limits allow.

import primepowers { binomial, default_max_bits, default_max_factors, factorial, from_int }
import ./support/checks { check }

fn main() {
  n = default_max_factors
  huge = factorial(n)
  check("the primes up to 10^8", huge.terms.size == 5_761_455)
  check("a quotient", huge.div(factorial(n - 2)).to_int() == n * (n - 1))
  check("a root and its power", huge.root(6).pow(6) == huge)
  check("a common multiple", huge.lcm(from_int(n + 7)) == huge.mul(from_int(n + 7)))
  check("a perfect power", not huge.is_perfect_power() and huge.pow(3).is_perfect_power())
  check("trailing zeros", huge.trailing_zeros() == 24_999_999)
  check("a divisor count", huge.divisor_count().bit_length() > huge.terms.size)

  // n + 7 is prime, so Wilson's theorem gives n! * (-6) * (-5) * ... * (-1) = -1.
  check("a remainder", huge.remainder(n + 7) * 720 % (n + 7) == n + 6)

  // By Stirling's formula, this mean is 36,787,947.8.
  mean = huge.root(n)
  check("a lower bound", mean.compare(from_int(36_787_947)) == :greater)
  check("an upper bound", mean.compare(from_int(36_787_948)) == :less)

  check("a central binomial", binomial(2 * n, n).compare(from_int(4).pow(n)) == :less)

  // Choosing one more multiplies the count by (n - k)/(k + 1).
  (top, k) = (Int.max_value(), 20_000)
  step = primepowers.from_ratio(top - k, k + 1)
  check("a binomial of the largest Int", binomial(top, k).mul(step) == binomial(top, k + 1))

  expanded = factorial(3_300_000).to_nat()
  check("an expansion", expanded.bit_length() == 66_697_433)
  check("its twos", expanded.trailing_zeros() == 3_300_000 - Int(3_300_000).count_ones())
  longest = from_int(2).pow(default_max_bits - 1).to_nat()
  check("the longest expansion", longest.bit_length() == default_max_bits)
}
