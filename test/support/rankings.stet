// Holds a ranking to its answer, and to README.md's rule for its time.

import primepowers { Factored, Ordering, Problem, Scientific, rank }
import ./checks { check, check_time, time_of }

// A ranking may take twice as long as reading its numbers, plus a second.
pub fn check_ranking(what: Str, numbers: [Factored], ordering: Ordering, expected: [Size])
    fails Problem {
  reading = time_of(() => { _ = read_all(numbers) })
  check_time("{what}, {ordering}", reading * 2 + 1s, () => {
    :settled(positions) = rank(numbers, ordering) else panic("{what} is undecided")
    check("the positions of {what}", positions == expected)
  })
}

// The ranking that readings give, which is right unless different numbers agree to 20 digits.
pub fn ranked_by_reading(numbers: [Factored], ordering: Ordering) -> List<Size> fails Problem {
  readings = read_all(numbers)
  ahead = if ordering == :smallest_first { -1 } else { 1 }
  var positions = integers(0, numbers.size - 1)
  positions.sort_with((a, b) => {
    by_power = readings[a].power.compare(readings[b].power)
    ahead == if by_power != 0 { by_power } else { readings[a].digits.compare(readings[b].digits) }
  })

  positions
}

// Reads 20 digits of each number.
fn read_all(numbers: [Factored]) -> List<Scientific> fails Problem {
  var readings = List<Scientific>()
  for number in numbers {
    :settled(reading) = number.to_scientific(20) else panic("a reading is undecided")
    readings.push(reading)
  }

  readings
}

// The integers from first to last, with both included. They may count down.
pub fn integers(first: Size, last: Size) -> List<Size> {
  if first <= last {
    List.filled_by(last - first + 1, step => first + step)
  } else {
    List.filled_by(first - last + 1, step => first - step)
  }
}
