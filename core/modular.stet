// Arithmetic modulo a 64-bit number.

import ./proofs/powers

pub inline fn mul_mod(a: u64, b: u64, modulus: u64) -> u64 {
  require a < modulus, b < modulus
  claim result == a * b % modulus

  (_, remainder) = a.mul_high(b).div_wide(a *% b, modulus)
  remainder
}

pub fn pow_mod(base: u64, exponent: u64, modulus: u64) -> u64 {
  require modulus >= 1
  claim result == Int(base).power(exponent) % modulus

  reduced = base % modulus
  var power = 1 % modulus
  spec var done = 0
  for bit in reverse 0..exponent.bit_width() {
    invariant done == exponent / (1 << bit) and power == Int(base).power(done) % modulus

    proof powers.remainder_of_doubled_power(base, done, modulus)
    power = mul_mod(power, power, modulus)
    is_set = (exponent >> bit) % 2 == 1
    if is_set { power = mul_mod(power, reduced, modulus) }
    spec done = 2 * done + if is_set { 1 } else { 0 }
  }

  power
}
