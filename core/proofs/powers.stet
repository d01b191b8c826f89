// Lemmas about powers of integers.

import big

pub proof fn adds_bits(n: Int, bits: Int, base: Int, width: Int, count: Int) {
  require bits >= 0, width >= 0, count >= 0, Int(2).power(bits) <= n, Int(2).power(width) <= base
  claim Int(2).power(bits + count * width) <= n * base.power(count)

  power_of_sum(2, bits, count * width)
  power_of_power(2, width, count)
  power_grows_with_base(Int(2).power(width), base, count)
}

// The big package has its own definition of a power.
pub proof fn same_as_big(base: Int, n: Int) { claim big.power(base, n) == base.power(n) }

pub proof fn remainder_of_doubled_power(base: Int, n: Int, m: Int) {
  require base >= 0, n >= 0, m >= 1
  claim base.power(2 * n) % m == (base.power(n) % m) * (base.power(n) % m) % m
  claim base.power(2 * n + 1) % m == (base.power(2 * n) % m) * (base % m) % m
}

pub proof fn grows_strictly(low: Int, high: Int, n: Int) {
  require 0 <= low < high, n >= 1
  claim low.power(n) < high.power(n)
}

pub proof fn of_one(n: Int) { claim Int(1).power(n) == 1 }

// A power with a negative exponent counts as 1, so this is base^(m + n) = base^m * base^n with the
// denominators multiplied across.
pub proof fn signed_sum(base: Int, m: Int, n: Int) {
  claim base.power(m + n) * base.power(-m) * base.power(-n)
    == base.power(m) * base.power(n) * base.power(-(m + n))

  power_of_sum(base, max(m + n, 0), max(-m, 0))
  power_of_sum(base, max(m + n, 0) + max(-m, 0), max(-n, 0))
  power_of_sum(base, max(m, 0), max(n, 0))
  power_of_sum(base, max(m, 0) + max(n, 0), max(-(m + n), 0))
}

pub proof fn length_is_width(n: big.Nat, value: Int) {
  require 0 <= value < 1 << 63, n.value() == value
  claim n.bit_length() <= value.bit_width()

  shift_is_power(value.bit_width())
  same_as_big(2, n.bit_length() - 1)
  power_grows_with_exponent(2, value.bit_width(), n.bit_length() - 1)
}
