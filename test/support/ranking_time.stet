// Holds a ranking to README.md's rule for its time. That's measured against reading the same
// numbers, so it suits any machine.

import primepowers { Factored, Ordering, Problem, Scientific, rank }

// Reads 20 digits of each number.
pub fn read_all(numbers: [Factored]) -> List<Scientific> fails Problem {
  var readings = List<Scientific>()
  for number in numbers {
    :settled(reading) = number.to_scientific(20) else panic("a reading is undecided")
    readings.push(reading)
  }

  readings
}

// A busy machine can hold up any one run, so a ranking gets three tries.
pub fn check_ranking(what: Str, numbers: [Factored], ordering: Ordering, expected: [Size])
    fails Problem {
  for _ in 0..3 {
    start = Clock.monotonic()
    _ = read_all(numbers)
    middle = Clock.monotonic()
    :settled(positions) = rank(numbers, ordering) else panic("{what} is undecided")
    (reading, ranking) = (middle - start, Clock.monotonic() - middle)
    if positions != expected { panic("{what} has the wrong positions") }
    Console.print("{what}, {ordering}: read in {reading.ms()} ms, ranked in {ranking.ms()} ms")
    if ranking <= reading * 2 + 1s { return }
  }

  panic("{what} took more than twice as long as reading it, plus a second")
}

// The positions from first to last, which may count down.
pub fn run(first: Size, last: Size) -> List<Size> {
  if first <= last {
    List.filled_by(last - first + 1, step => first + step)
  } else {
    List.filled_by(first - last + 1, step => first - step)
  }
}
