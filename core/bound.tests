fn expanded(bound: Bound) -> Nat {
  bound.mantissa.shl(Int(bound.shift.to_u64() else panic("the test's shifts are small")))
}

test "the two bounds on a power enclose it closely" (base: u32, exponent: u8) {
  exact = Nat.from_u64(base).pow(exponent)
  power = Nat.from_u64(exponent)
  low = expanded(Bound.exactly(base).pow(power, Cutoff { direction: :down, bits: 40 }))
  high = expanded(Bound.exactly(base).pow(power, Cutoff { direction: :up, bits: 40 }))
  expect low.compare(exact) <= 0 and exact.compare(high) <= 0
  expect high.compare(low.add(exact.shr(28))) <= 0
}

test "bounds are ordered by their values" (a: u8, a_shift: u8, b: u8, b_shift: u8) {
  first = Bound { mantissa: Nat.from_u64(a), shift: Nat.from_u64(a_shift % 12) }
  second = Bound { mantissa: Nat.from_u64(b), shift: Nat.from_u64(b_shift % 12) }
  expect first.is_below(second) == (expanded(first).compare(expanded(second)) < 0)
}

test "a bound far too large to expand can still be compared" {
  huge = Bound.exactly(3).pow(Nat.from_u64(1).shl(200), Cutoff { direction: :down, bits: 256 })
  expect Bound.exactly(1_000).is_below(huge) and not huge.is_below(Bound.exactly(1_000))
}

test "a quotient is that of the expanded bounds" (a: u8, a_shift: u8, b: u8, b_shift: u8) {
  top = Bound { mantissa: Nat.from_u64(a), shift: Nat.from_u64(a_shift % 12) }
  bottom = Bound { mantissa: Nat.from_u64(b), shift: Nat.from_u64(b_shift % 12) }
  expected = expanded(top)
    .div_rem(expanded(bottom))
    .map(it => Quotient { whole: it.quotient, is_exact: it.remainder.is_zero() })
  expect top.divided_by(bottom, 64) == expected
}

test "a quotient that's far too long is never worked out" {
  huge = Bound.exactly(3).shl(Nat.from_u64(1).shl(each(20, 200)))
  expect huge.divided_by(Bound.exactly(7), 64) is none
  expect Bound.exactly(7).divided_by(huge, 64) == Quotient { whole: Nat.zero(), is_exact: false }
}
