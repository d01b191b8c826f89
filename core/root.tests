type Degree = Int where 1 <= it <= 40

fn enclosed(radicand: Bound, degree: Positive, bits: Size) -> (Bound, Bound) {
  (
    scaled_root(radicand, degree, Cutoff { direction: :down, bits }),
    scaled_root(radicand, degree, Cutoff { direction: :up, bits }),
  )
}

fn are_close(low: Bound, high: Bound, bits: Size) -> Bool {
  ratio = high.shl(Nat.from_u64(u64(bits - 12))).divided_by(low, bits) else return false
  ratio.whole == Nat.from_u64(1).shl(bits - 12)
}

test "the two bounds on a root enclose it" (n: u64, degree: Degree) {
  if n == 0 { return }
  (low, high) = enclosed(Bound.exactly(n), degree, 192)
  exact = Nat.from_u64(n).shl(192 * degree)
  expect low.mantissa.shl(small(low.shift)).pow(degree).compare(exact) <= 0
  expect high.mantissa.shl(small(high.shift)).pow(degree).compare(exact) >= 0
}

fn small(n: Nat) -> Int { Int(n.to_u64() else panic("the test's shifts are small")) }

test "the bounds are close for any radicand and degree" (n: u64, shift: u64, degree: Positive) {
  if n == 0 { return }
  (low, high) = enclosed(Bound.exactly(n).shl(Nat.from_u64(shift)), degree, 192)
  expect are_close(low, high, 192)
}

// The start is worst for a root just below a power of two, and the first usual step for a ratio
// just below 4.
test "Newton's method converges from its worst starts" {
  degree: Positive = each(2, 3, 4, 5, 64, 1_000_003, 1 << 62, Int.max_value())
  mantissa: u64 = each(1, 3, (1 << 63) + 1, u64.max_value())
  top_bit = u64(each(0, 1, 2, degree / 2, degree - 2, degree - 1))
  shift = Nat.from_u64(u64(degree))
      .mul(Nat.from_u64(64))
      .add(Nat.from_u64(top_bit))
      .checked_sub(Nat.from_u64(u64(mantissa.bit_width() - 1)))
    else panic("it's at least 128")
  bits: Size = each(192, 1_024)
  (low, high) = enclosed(Bound.exactly(mantissa).shl(shift), degree, bits)
  expect are_close(low, high, bits)
}
