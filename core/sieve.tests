import ./primes

fn has_one_factor(n: Prime) -> Bool {
  var factors = List<Prime>()
  primes.add_factors(edit factors, n)
  factors.size == 1
}

fn primes_by_factoring(low: Prime, high: Int) -> List<Prime> {
  var found = List<Prime>()
  for n in low..=high {
    if has_one_factor(n) { found.push(n) }
  }

  found
}

test "every short range has the primes that factoring finds" {
  for low in 2..30 {
    for high in 0..130 {
      expect primes_between(low, high) == primes_by_factoring(low, high)
    }
  }
}

test "so does a range of several blocks, and one far from 0" {
  expect primes_between(2, 140_000) == primes_by_factoring(2, 140_000)
  expect primes_between(3_037_000_000, 3_037_002_000)
    == primes_by_factoring(3_037_000_000, 3_037_002_000)
}

test "there are 78,498 primes below a million" {
  expect primes_between(2, 1_000_000).size == 78_498
}
