// Finds which of two numbers is larger, without expanding either.
//
// The terms that they share are canceled, and those with negative exponents change sides. Each side
// is then enclosed between two bounds, with twice the precision each time, until one side's upper
// bound is below the other's lower bound. No other evidence counts, so it never guesses.

import ./bound { Bound, Cutoff, Direction }
import ./magnitudes { common_scale, is_less }
import ./prices { least_charge, prime_work, product_work }
import ./proofs/powers
import ./sides {
  Sides, bound_side, cancel, has_no_negatives, is_side, most_multiplications, power_steps,
  products_for, rounded, rounded_product,
}
import ./terms { Term, product }

part proofs/order, proofs/order_work

pub type Comparison = less | equal | greater | undecided

// The precision of the first round, which doesn't count toward the work limit. It has bits to
// spare, since an exponent of up to 2^63 magnifies the rounding error of its base.
const first_bits = 128
const first_places = 64

// Products keep `bits` bits, and exponents keep `places` binary places. Rounding the exponents
// keeps the work small even if their least common denominator is enormous.
data Precision { bits: Size, places: Size }

pub fn compare(a: [Term], b: [Term], max_work: Size) -> Comparison {
  claim (result == :equal) == (a == b)
  claim if result == :less { is_less(a, b) }
  claim if result == :greater { is_less(b, a) }
  claim if succeeds and cancel(a, b) returns sides {
    least_charge * (Bound.times.calls.size - first_round_multiplications(sides)) <= max_work
  }

  if a == b { return :equal }
  sides = cancel(a, b)
  spec scale = common_scale(a, b)
  proof magnitudes.ratios_give_order(
    product(a, scale) * product(b, -scale),
    product(b, scale) * product(a, -scale),
    product(sides.left, scale),
    product(sides.right, scale),
  )
  places = if has_roots(sides.left) or has_roots(sides.right) { first_places } else { 0 }
  first = Precision { bits: first_bits, places }
  rough = try_round(sides, first)
  answer = if rough == :undecided { refine(sides, first, max_work) } else { rough }
  proof evidence_is_sound(sides, answer, scale)
  answer
}

// Makes ever finer rounds after the first, for as long as they fit in max_work.
fn refine(sides: Sides, first: Precision, max_work: Size) -> Comparison {
  proved require has_no_negatives(sides.left), has_no_negatives(sides.right)
  proved require first.places <= first.bits <= 1 << 40
  claim has_evidence(sides, result)

  // This counts the multiplications that are really made, whatever `work_for` estimates.
  claim if succeeds { least_charge * Bound.times.calls.size <= max_work }

  var precision = first, work_left = max_work
  loop {
    // A finer round than this would cost more than any work limit, so doubling can't overflow.
    invariant precision.places <= precision.bits <= 1 << 40
    invariant least_charge * Bound.times.calls.size <= max_work - work_left
    decreases work_left

    precision = Precision { bits: 2 * precision.bits, places: 2 * precision.places }
    work = work_for(sides, precision)
    if work > work_left { return :undecided }
    work_left -= work
    answer = try_round(sides, precision)
    if answer != :undecided { return answer }
  }
}

// Bounds both sides at one precision, and says undecided if their bounds overlap.
fn try_round(sides: Sides, precision: Precision) -> Comparison {
  proved require has_no_negatives(sides.left), has_no_negatives(sides.right)
  claim has_evidence(sides, result)
  claim if succeeds {
    Bound.times.calls.size
      <= 2 * most_multiplications(sides.left, precision.places)
        + 2 * most_multiplications(sides.right, precision.places)
  }

  if is_surely_less(sides.left, sides.right, precision) { return :less }
  if is_surely_less(sides.right, sides.left, precision) { return :greater }
  :undecided
}

fn is_surely_less(a: [Term], b: [Term], precision: Precision) -> Bool {
  proved require has_no_negatives(a), has_no_negatives(b)
  claim if result { are_apart(a, b, precision.places) }
  claim if succeeds {
    Bound.times.calls.size
      <= most_multiplications(a, precision.places) + most_multiplications(b, precision.places)
  }

  high = bound_side(a, precision.places, Cutoff { direction: :up, bits: precision.bits })
  low = bound_side(b, precision.places, Cutoff { direction: :down, bits: precision.bits })
  high.is_below(low)
}

fn has_roots(side: [Term]) -> Bool { side.any(term => not term.exponent.is_integer()) }

// Estimates how many words a round multiplies. An estimate that saturates is over any limit.
fn work_for(sides: Sides, precision: Precision) -> Int {
  claim result >= 1 and (precision.bits <= 1 << 40 or result > 1 << 56)
  claim result == min(round_work(sides, precision), Int.max_value())

  products = products_for(sides.left, precision.places)
    .saturating_add(products_for(sides.right, precision.places))
  for_powers = prices.for_products(products, precision.bits)
  for_primes = prices.for_primes(sides.left.size + sides.right.size, precision.bits)

  // Each side is bounded from above and from below.
  for_powers.saturating_add(for_primes).saturating_mul(2)
}
