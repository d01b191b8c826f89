import ./bound { Direction }
import ./samples { term }

fn estimate_of(terms: [Term], direction: Direction) -> Estimate {
  Radicals.of(terms).estimate(Cutoff { direction, bits: 192 })
}

// 2^(1/2) * 3^(-2/3) * 5^(3/2) * 7 is about 53.2092586.
test "both estimates have a number's first digits" {
  terms = [term(2, 1, 2), term(3, -2, 3), term(5, 3, 2), term(7, 1)]
  estimate = estimate_of(terms, each(Direction.all))
  halves = estimate.shifted(Integer.from_int(30)).halves() else panic("it's short enough")
  expect "{halves.whole}" == "106418517253313110513185196881536"
  expect estimate.shifted(Integer.from_int(1_000)).halves() is none
}

test "the estimates of a whole number are on either side of it" {
  terms = [term(2, 1_000), term(5, 1_000)]
  places = Integer.from_int(-1_000)
  expect estimate_of(terms, :down).shifted(places).halves()?.whole == Nat.from_u64(1)
  expect estimate_of(terms, :up).shifted(places).halves()?.whole == Nat.from_u64(2)
}

fn power_of(terms: [Term]) -> Integer { estimate_of(terms, :down).power_reached(proof_only(terms)) }

test "the power of ten is that of the first digit" (count: i8) {
  if count == 0 { return }
  digits = Nat.from_u64(3).pow(Int(count).abs()).decimal().size
  power = power_of([term(3, count)])
  expect power == Integer.from_int(if count > 0 { digits - 1 } else { -digits })
}

test "the power of ten can outgrow an Int" {
  power = power_of([term(1_000_003, Int.max_value())])
  expect "{power}" == "55340244238089369850"
}
