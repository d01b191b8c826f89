// Lemmas about powers of integers.

import big

pub proof fn adds_bits(n: Int, bits: Int, base: Int, width: Int, count: Int) {
  require bits >= 0, width >= 0, count >= 0, Int(2).power(bits) <= n, Int(2).power(width) <= base
  claim Int(2).power(bits + count * width) <= n * base.power(count)

  power_of_sum(2, bits, count * width)
  power_of_power(2, width, count)
  power_grows_with_base(Int(2).power(width), base, count)
}

// The big package has its own definition of a power.
pub proof fn same_as_big(base: Int, n: Int) { claim big.power(base, n) == base.power(n) }
