import ./exponent { Exponent }

fn span_of(low: u64, high: u64) -> Span {
  Span { places: Integer.from_int(0), low: Nat.from_u64(low), high: Nat.from_u64(high) }
}

fn rounded_marks(rounding: Rounding) -> Text {
  var text = ""
  for mark in 0..=12 {
    text.add("{span_of(u64(mark), u64(mark)).rounded(rounding) else panic("it has one mark")}")
  }

  text
}

test "each mark from 0 to 3 rounds in the way asked for, and a tie goes to the even digit" {
  expect rounded_marks(:down) == "0000111122223"
  expect rounded_marks(:up) == "0111122223333"
  expect rounded_marks(:nearest) == "0001112222233"
}

test "a span is settled only if it's all on one side of where rounding changes" {
  expect span_of(3, 5).rounded(:nearest) == Nat.from_u64(1)
  expect span_of(3, 5).rounded(each(Rounding.down, Rounding.up)) is none
  expect span_of(3, 5).on_halves().rounded(each(Rounding.all)) == Nat.from_u64(1)
}

test "a carry drops a place, and rounds just once" {
  // Between 9.5 and 10.
  carried = span_of(39, 39).shortened(:nearest, 1, proof_only([]))
  expect carried.places == Integer.from_int(-1) and carried.rounded(:nearest) == Nat.from_u64(1)
  expect span_of(39, 39).shortened(:down, 1, proof_only([])) == span_of(39, 39)

  // Between 14.5 and 15, which rounding twice would make 2.
  expect span_of(59, 59).shortened(:nearest, 1, proof_only([])).rounded(:nearest) == Nat.from_u64(1)
}

fn places_of(powers: [(Int, Int)]) -> Int? {
  exact_places(powers.map(((prime, count)) => Term { prime, exponent: Exponent.from_int(count) }))
}

test "the exponents say where a decimal ends" {
  expect places_of([]) == 0
  expect places_of([(2, -3), (3, 1)]) == 2  // 37.5
  expect places_of([(2, 1), (5, -3)]) == 3  // 16
  expect places_of([(2, 3), (5, 4)]) == -4  // 0.5
  expect places_of([(3, -1)]) is none
}

test "a number is longer than a count exactly when its text is" (n: u64, count: u8) {
  if n == 0 { return }
  expect is_longer(Nat.from_u64(n), count % 24) == ("{n}".size > count % 24)
  expect not is_longer(Nat.from_u64(n), 1 << 56)
}
