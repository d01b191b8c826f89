// Reads the largest numbers, and the longest decimals, that the default limits allow.

import primepowers { default_max_digits, default_max_factors, factorial, from_int, from_ratio }
import ./support/checks { check }

fn main() {
  n = default_max_factors
  huge = factorial(n)
  check("20 digits", "{huge.to_scientific(20)}" == "1.6172037949214623863e756570556")
  check("a digit count", "{huge.digit_count()}" == "756570557")
  check("10 digits of a root", "{huge.root(n).to_scientific(10)}" == "3.678794784e7")
  for max_work in [0, primepowers.default_max_work] {
    refusal = ("{huge.to_fixed(0, max_work: max_work)}") catch problem { "{problem}" }
    check("a refusal", refusal.contains("more digits than max_digits"))
  }

  // The longest decimals need more than the default work.
  most = default_max_digits
  third = "{from_ratio(1, 3).to_fixed(most - 1, max_work: 1 << 56)}"
  check("the longest fixed reading", third == "0.{"3".repeat(most - 1)}")
  square = from_int(2).mul(from_int(100).pow(most - 1)).to_nat()
  :settled(root) = from_int(2).root(2).to_scientific(most, :down, 1 << 56) else panic("undecided")
  check("the longest scientific reading", root.digits == square.sqrt())
}
