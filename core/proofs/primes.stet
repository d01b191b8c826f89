part of primes

// Squaring one power of a witness gives the next.
proof fn squaring_doubles(witness: Int, odd: Int, step: Int, n: Int) {
  require witness >= 0, odd >= 0, step >= 0, n >= 1

  spec power = squared_power(witness, odd, step, n)

  claim squared_power(witness, odd, step + 1, n) == power * power % n

  powers.remainder_of_doubled_power(witness, odd * Int(2).power(step), n)
}
