// What it means to round a number, for claims to be written in. None of it runs, and it shares
// nothing with the code that it describes.

import ./bound { Direction }
import ./magnitudes { common_scale }
import ./proofs/powers
import ./span { Rounding }
import ./terms as lists { Term, product }

part proofs/fractions, proofs/rounding

// Whether the number times 10^places rounds to these digits.
pub spec fn is_rounded(terms: [Term], places: Int, rounding: Rounding, digits: Int) -> Bool {
  at = versus(terms, places, 2 * digits)
  below = versus(terms, places, 2 * digits - 1)
  above = versus(terms, places, 2 * digits + 1)
  match rounding {
    :down => at >= 0 and versus(terms, places, 2 * digits + 2) < 0
    :up => at <= 0 and versus(terms, places, 2 * digits - 2) > 0
    :nearest => if digits % 2 == 0 { below >= 0 and above <= 0 } else { below > 0 and above < 0 }
  }
}

pub spec fn rounds_to_at_least(
  terms: [Term],
  places: Int,
  rounding: Rounding,
  digits: Int,
) -> Bool {
  below = versus(terms, places, 2 * digits - 1)
  match rounding {
    :down => versus(terms, places, 2 * digits) >= 0
    :up => versus(terms, places, 2 * digits - 2) > 0
    :nearest => if digits % 2 == 0 { below >= 0 } else { below > 0 }
  }
}

// Whether these are the number's first `count` digits, rounded once. If that carries, they're 1 and
// zeros, and the power is one more than the number's own.
pub spec fn is_scientific(
  terms: [Term],
  count: Int,
  rounding: Rounding,
  digits: Int,
  power: Int,
) -> Bool {
  is_plain = has_power(terms, power) and is_rounded(terms, count - 1 - power, rounding, digits)
  is_carried = has_power(terms, power - 1)
    and is_rounded(terms, count - power, rounding, ten_to(count))
    and digits == ten_to(count - 1)
  ten_to(count - 1) <= digits < ten_to(count) and (is_plain or is_carried)
}

// Whether the number over 10^power is at least 1, and below 10.
pub spec fn has_power(terms: [Term], power: Int) -> Bool {
  versus(terms, -power, 2) >= 0 and versus(terms, -power, 20) < 0
}

// Whether the number times 10^places has at least this mark, in the sense of a Span.
pub spec fn reaches(terms: [Term], places: Int, mark: Int) -> Bool {
  if mark % 2 == 0 {
    versus(terms, places, mark / 2) >= 0
  } else {
    versus(terms, places, mark / 2) > 0
  }
}

// This has the sign of the number times 10^places, minus halves/2.
pub spec fn versus(terms: [Term], places: Int, halves: Int) -> Int {
  opaque

  claim if halves <= 0 { result > 0 }

  if halves <= 0 { 1 } else { excess(terms, halves * ten_to(-places), 2 * ten_to(places)) }
}

// This has the sign of the number minus top/bottom. Raising both to a power that clears the
// exponents' denominators keeps their order and makes them fractions, which are cross-multiplied.
pub spec fn excess(terms: [Term], top: Int, bottom: Int) -> Int {
  opaque

  scale = common_scale(terms, [])
  product(terms, scale) * bottom.power(scale) - top.power(scale) * product(terms, -scale)
}

// Whether top/bottom is on the side of the number that this direction promises.
pub spec fn is_bound(terms: [Term], direction: Direction, top: Int, bottom: Int) -> Bool {
  match direction {
    :down => top >= 0 and bottom >= 1 and excess(terms, top, bottom) >= 0
    :up => top >= 1 and bottom >= 0 and excess(terms, top, bottom) <= 0
  }
}

// A negative power counts as 1, so 10^n is the fraction ten_to(n) / ten_to(-n).
pub spec fn ten_to(n: Int) -> Int {
  claim result >= 1

  Int(10).power(n)
}
