// Finds which of two numbers is larger, without expanding either.
//
// The terms that they share are canceled, and those with negative exponents change sides. Each side
// is then enclosed between two bounds, with twice the precision each time, until one side's upper
// bound is below the other's lower bound. No other evidence counts, so it never guesses.

import big { Nat }
import ./bound { Bound, Direction, Cutoff }
import ./exponent { Exponent }
import ./numbers
import ./prices { least_charge, prime_work, product_work }
import ./proofs/powers
import ./terms {
  Term, are_integers, exponent_in, has_prime_bases, is_canonical, product, stands_for_ratio,
}

part proofs/order, proofs/work

pub type Comparison = less | equal | greater | undecided

// The precision of the first round, which doesn't count toward the work limit. It has bits to
// spare, since an exponent of up to 2^63 magnifies the rounding error of its base.
const first_bits = 128
const first_places = 64

// Two products with positive exponents. In each, the primes needn't be in order.
pub type Sides { pub readonly left: List<Term>, pub readonly right: List<Term> }
  // A round takes a power for each run, so this makes it pay just once for each exponent.
  claim has_one_run_per_exponent(@left) and has_one_run_per_exponent(@right)

// Products keep `bits` bits, and exponents keep `places` binary places. Rounding the exponents
// keeps the work small even if their least common denominator is enormous.
data Precision { bits: Size, places: Size }

pub fn compare(a: [Term], b: [Term], max_work: Size) -> Comparison {
  claim (result == :equal) == (a == b)
  claim if result == :less { is_less(a, b) }
  claim if result == :greater { is_less(b, a) }
  claim if succeeds and cancel(a, b) returns sides {
    least_charge * (Bound.times.calls.size - first_round_multiplications(sides)) <= max_work
  }

  if a == b { return :equal }
  sides = cancel(a, b)
  spec scale = common_scale(a, b)
  proof ratios_give_order(
    product(a, scale) * product(b, -scale),
    product(b, scale) * product(a, -scale),
    product(sides.left, scale),
    product(sides.right, scale),
  )
  places = if has_roots(sides.left) or has_roots(sides.right) { first_places } else { 0 }
  first = Precision { bits: first_bits, places }
  rough = try_round(sides, first)
  answer = if rough == :undecided { refine(sides, first, max_work) } else { rough }
  proof evidence_is_sound(sides, answer, scale)
  answer
}

// Makes ever finer rounds after the first, for as long as they fit in max_work.
fn refine(sides: Sides, first: Precision, max_work: Size) -> Comparison {
  proved require has_no_negatives(sides.left), has_no_negatives(sides.right)
  proved require first.places <= first.bits <= 1 << 40
  claim has_evidence(sides, result)

  // This counts the multiplications that are really made, whatever `work_for` estimates.
  claim if succeeds { least_charge * Bound.times.calls.size <= max_work }

  var precision = first, work_left = max_work
  loop {
    // A finer round than this would cost more than any work limit, so doubling can't overflow.
    invariant precision.places <= precision.bits <= 1 << 40
    invariant least_charge * Bound.times.calls.size <= max_work - work_left
    decreases work_left

    precision = Precision { bits: 2 * precision.bits, places: 2 * precision.places }
    work = work_for(sides, precision)
    if work > work_left { return :undecided }
    work_left -= work
    answer = try_round(sides, precision)
    if answer != :undecided { return answer }
  }
}

// Bounds both sides at one precision, and says undecided if their bounds overlap.
fn try_round(sides: Sides, precision: Precision) -> Comparison {
  proved require has_no_negatives(sides.left), has_no_negatives(sides.right)
  claim has_evidence(sides, result)
  claim if succeeds {
    Bound.times.calls.size
      <= 2 * most_multiplications(sides.left, precision.places)
        + 2 * most_multiplications(sides.right, precision.places)
  }

  if is_surely_less(sides.left, sides.right, precision) { return :less }
  if is_surely_less(sides.right, sides.left, precision) { return :greater }
  :undecided
}

// Returns two sides that have the same ratio as a and b.
pub fn cancel(a: [Term], b: [Term]) -> Sides {
  spec scale = common_scale(a, b)

  claim is_side(result.left, scale) and is_side(result.right, scale)
  claim have_same_ratio(a, b, result.left, result.right, scale)

  proof common_scale_clears(a, b)
  var left = List<Term>(), right = List<Term>(), i = 0, j = 0
  while i < a.size or j < b.size {
    invariant is_side(left, scale) and is_side(right, scale)
    invariant have_same_ratio(a[..i], b[..j], left, right, scale)
    decreases a.size + b.size - i - j

    if i < a.size and j < b.size and a[i] == b[j] {
      proof dropping_keeps_ratio(a[..i], b[..j], left, right, a[i], scale)
      i += 1
      j += 1
    } else if j == b.size or (i < a.size and a[i].prime <= b[j].prime) {
      proof placing_keeps_ratio(a[..i], b[..j], left, right, a[i], scale)
      place(a[i], edit left, edit right)
      i += 1
    } else {
      proof placing_keeps_ratio(b[..j], a[..i], right, left, b[j], scale)
      place(b[j], edit right, edit left)
      j += 1
    }
  }

  spec left_by_prime = left
  spec right_by_prime = right
  sides = Sides { left: grouped_by_exponent(left), right: grouped_by_exponent(right) }
  proof side_order_is_ignored(sides.left, left_by_prime, scale)
  proof side_order_is_ignored(sides.right, right_by_prime, scale)
  sides
}

// Higher exponents come first, since a factorial's terms are in that order already.
fn grouped_by_exponent(take side: List<Term>) -> List<Term> {
  claim is_permutation(result, old side) and has_one_run_per_exponent(result)

  side.sort_by(term => (term.exponent.denominator, -term.exponent.numerator))
  side
}

fn place(term: Term, edit own_side: List<Term>, edit other_side: List<Term>) {
  if term.exponent.numerator >= 0 {
    own_side.push(term)
  } else {
    other_side.push(Term { ..term, exponent: term.exponent.negated() })
  }
}

fn is_surely_less(a: [Term], b: [Term], precision: Precision) -> Bool {
  proved require has_no_negatives(a), has_no_negatives(b)
  claim if result { are_apart(a, b, precision.places) }
  claim if succeeds {
    Bound.times.calls.size
      <= most_multiplications(a, precision.places) + most_multiplications(b, precision.places)
  }

  high = enclose(a, precision.places, Cutoff { direction: :up, bits: precision.bits })
  low = enclose(b, precision.places, Cutoff { direction: :down, bits: precision.bits })
  high.is_below(low)
}

fn has_roots(side: [Term]) -> Bool { side.any(term => not term.exponent.is_integer()) }

// Bounds a side raised to the power 2^places. Most primes of a count share a few exponents, so each
// run of primes with the same one is multiplied first, and raised to its power just once.
pub fn enclose(side: [Term], places: Size, cutoff: Cutoff) -> Bound {
  proved require has_no_negatives(side)
  spec unit = Int(2).power(places)
  spec direction = cutoff.direction

  claim direction.holds(result.value(), rounded_product(side, unit, direction))
  claim if succeeds { Bound.times.calls.size <= most_multiplications(side, places) }

  var total = Bound.exactly(1), start = 0
  while start < side.size {
    invariant direction.holds(total.value(), rounded_product(side[..start], unit, direction))
    invariant starts_run(side, start)
    invariant Bound.times.calls.size <= most_multiplications(side[..start], places)
    decreases side.size - start

    end = end_of_run(side, start)
    exponent = round_exponent(side[start].exponent, places, cutoff.direction)
    base = multiply_primes(side[start..end], cutoff)
    power = base.pow(exponent, cutoff)
    spec exact = prime_product(side[start..end])
    proof bound.powers_hold(direction, base.value(), exact, exponent.value())
    proof bound.products_hold(
      direction,
      total.value(),
      rounded_product(side[..start], unit, direction),
      power.value(),
      exact.power(exponent.value()),
    )
    proof run_is_one_power(side, start, end, unit, direction)
    proof run_adds_steps(side, start, end, places)
    proof rounded_exponent_is_short(exponent, side[start].exponent, places, direction)
    total = total.times(power, cutoff)
    start = end
  }

  total
}

fn end_of_run(side: [Term], start: Size) -> Size {
  require start < side.size
  claim start < result <= side.size and starts_run(side, result)
  claim every at in start..result { side[at].exponent == side[start].exponent }

  var end = start + 1
  while end < side.size and side[end].exponent == side[start].exponent { end += 1 }
  end
}

// Bounds the product of the primes alone. As many as fit are first multiplied in one word.
fn multiply_primes(run: [Term], cutoff: Cutoff) -> Bound {
  claim cutoff.direction.holds(result.value(), prime_product(run))
  claim if succeeds { Bound.times.calls.size <= max(run.size, 1) }

  var total = Bound.exactly(1), word: u64 = 1
  for at, term in run {
    invariant cutoff.direction.holds(total.value() * word, prime_product(run[..at]))
    invariant if at == 0 {
      word == 1 and Bound.times.calls.size == 0
    } else {
      Bound.times.calls.size < at
    }

    // The next prime scales the estimate and the exact product alike.
    proof bound.products_hold(
      cutoff.direction,
      total.value() * word,
      prime_product(run[..at]),
      term.prime,
      term.prime,
    )
    if word.checked_mul(u64(term.prime)) is some(fuller) {
      word = fuller
    } else {
      total = total.times(Bound.exactly(word), cutoff)
      word = u64(term.prime)
    }
  }

  total.times(Bound.exactly(word), cutoff)
}

// Returns exponent * 2^places, rounded to an integer.
fn round_exponent(exponent: Exponent, places: Size, direction: Direction) -> Nat {
  proved require exponent.numerator >= 0
  claim result.value() == rounded(exponent, Int(2).power(places), direction)

  proof powers.same_as_big(2, places)
  top = Nat.from_u64(u64(exponent.numerator)).shl(places)
  division = top.div_rem(Nat.from_u64(u64(exponent.denominator))) else panic("it's at least 1")
  if direction == :down or division.remainder.is_zero() { return division.quotient }
  division.quotient.add(Nat.from_u64(1))
}

// Estimates how many words a round multiplies. An estimate that saturates is over any limit.
fn work_for(sides: Sides, precision: Precision) -> Int {
  claim result >= 1 and (precision.bits <= 1 << 40 or result > 1 << 56)
  claim result == min(round_work(sides, precision), Int.max_value())

  products = products_for(sides.left, precision.places)
    .saturating_add(products_for(sides.right, precision.places))
  for_powers = prices.for_products(products, precision.bits)
  for_primes = prices.for_primes(sides.left.size + sides.right.size, precision.bits)

  // Each side is bounded from above and from below.
  for_powers.saturating_add(for_primes).saturating_mul(2)
}

// Each bit of a run's exponent takes up to two full products, and finishing a side takes one more.
pub fn products_for(side: [Term], places: Size) -> Int {
  claim result == min(1 + power_steps(side, places), Int.max_value())

  var products = 1
  for at, term in side {
    if at > 0 and side[at - 1].exponent == term.exponent { continue }
    products = products.saturating_add(2 * (term.exponent.numerator.abs().bit_width() + places))
  }

  products
}

// The claims are written in terms of these definitions.

// Whether a is less than b. Raising both to a power that clears their exponents' denominators keeps
// their order and makes them fractions, which are then cross-multiplied.
pub spec fn is_less(a: [Term], b: [Term]) -> Bool {
  scale = common_scale(a, b)
  product(a, scale) * product(b, -scale) < product(b, scale) * product(a, -scale)
}

// Whether a and b agree to ten digits.
pub spec fn are_close(a: [Term], b: [Term]) -> Bool {
  is_nearly_at_most(a, b) and is_nearly_at_most(b, a)
}

// Whether a is over b by less than a part in 10^10, if at all.
pub spec fn is_nearly_at_most(a: [Term], b: [Term]) -> Bool {
  has_ratio_below(a, b, 10_000_000_001, 10_000_000_000)
}

// Whether a/b is less than top/bottom, by the same means as `is_less`.
pub spec fn has_ratio_below(a: [Term], b: [Term], top: Int, bottom: Int) -> Bool {
  scale = common_scale(a, b)
  product(a, scale) * product(b, -scale) * bottom.power(scale)
    < product(b, scale) * product(a, -scale) * top.power(scale)
}

pub spec fn common_scale(a: [Term], b: [Term]) -> Int {
  claim result >= 1

  product_of_denominators(a) * product_of_denominators(b)
}

spec fn product_of_denominators(terms: [Term]) -> Int {
  claim result >= 1

  last = terms.last() else return 1
  product_of_denominators(terms[..terms.size - 1]) * last.exponent.denominator
}
