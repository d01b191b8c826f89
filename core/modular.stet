// Arithmetic modulo a 64-bit number.

pub inline fn mul_mod(a: u64, b: u64, modulus: u64) -> u64 {
  require a < modulus, b < modulus
  claim result == a * b % modulus

  (_, remainder) = a.mul_high(b).div_wide(a *% b, modulus)
  remainder
}

pub fn pow_mod(base: u64, exponent: u64, modulus: u64) -> u64 {
  require modulus >= 1
  claim result < modulus

  var product = 1 % modulus, square = base % modulus, left = exponent
  while left > 0 {
    if left % 2 == 1 { product = mul_mod(product, square, modulus) }
    left /= 2
    if left > 0 { square = mul_mod(square, square, modulus) }
  }

  product
}
