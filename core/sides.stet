// Turns a ratio of two numbers into two products with positive exponents, and bounds such a product
// without expanding it. Comparisons, readings and rankings all start from this.

import big { Nat }
import ./bound { Bound, Cutoff, Direction }
import ./exponent { Exponent }
import ./magnitudes { clears, common_scale, term_power }
import ./numbers
import ./proofs/powers
import ./terms { Term, product }

part proofs/sides, proofs/sides_work

// Two products with positive exponents. In each, the primes needn't be in order.
pub type Sides { pub readonly left: List<Term>, pub readonly right: List<Term> }
  // A round takes a power for each run, so this makes it pay just once for each exponent.
  claim has_one_run_per_exponent(@left) and has_one_run_per_exponent(@right)

// Returns two sides that have the same ratio as a and b.
pub fn cancel(a: [Term], b: [Term]) -> Sides {
  spec scale = common_scale(a, b)

  claim is_side(result.left, scale) and is_side(result.right, scale)
  claim have_same_ratio(a, b, result.left, result.right, scale)

  proof magnitudes.common_scale_clears(a, b)
  var left = List<Term>(), right = List<Term>(), i = 0, j = 0
  while i < a.size or j < b.size {
    invariant is_side(left, scale) and is_side(right, scale)
    invariant have_same_ratio(a[..i], b[..j], left, right, scale)
    decreases a.size + b.size - i - j

    if i < a.size and j < b.size and a[i] == b[j] {
      proof dropping_keeps_ratio(a[..i], b[..j], left, right, a[i], scale)
      i += 1
      j += 1
    } else if j == b.size or (i < a.size and a[i].prime <= b[j].prime) {
      proof placing_keeps_ratio(a[..i], b[..j], left, right, a[i], scale)
      place(a[i], edit left, edit right)
      i += 1
    } else {
      proof placing_keeps_ratio(b[..j], a[..i], right, left, b[j], scale)
      place(b[j], edit right, edit left)
      j += 1
    }
  }

  spec left_by_prime = left
  spec right_by_prime = right
  sides = Sides { left: grouped_by_exponent(left), right: grouped_by_exponent(right) }
  proof side_order_is_ignored(sides.left, left_by_prime, scale)
  proof side_order_is_ignored(sides.right, right_by_prime, scale)
  sides
}

// Higher exponents come first, since a factorial's terms are in that order already.
fn grouped_by_exponent(take side: List<Term>) -> List<Term> {
  claim is_permutation(result, old side) and has_one_run_per_exponent(result)

  side.sort_by(term => (term.exponent.denominator, -term.exponent.numerator))
  side
}

fn place(term: Term, edit own_side: List<Term>, edit other_side: List<Term>) {
  if term.exponent.numerator >= 0 {
    own_side.push(term)
  } else {
    other_side.push(Term { ..term, exponent: term.exponent.negated() })
  }
}

// Bounds a side raised to the power 2^places. Most primes of a count share a few exponents, so each
// run of primes with the same one is multiplied first, and raised to its power just once.
pub fn bound_side(side: [Term], places: Size, cutoff: Cutoff) -> Bound {
  proved require has_no_negatives(side)
  spec unit = Int(2).power(places)
  spec direction = cutoff.direction

  claim direction.holds(result.value(), rounded_product(side, unit, direction))
  claim if succeeds { Bound.times.calls.size <= most_multiplications(side, places) }

  var total = Bound.exactly(1), start = 0
  while start < side.size {
    invariant direction.holds(total.value(), rounded_product(side[..start], unit, direction))
    invariant starts_run(side, start)
    invariant Bound.times.calls.size <= most_multiplications(side[..start], places)
    decreases side.size - start

    end = end_of_run(side, start)
    exponent = round_exponent(side[start].exponent, places, cutoff.direction)
    base = multiply_primes(side[start..end], cutoff)
    power = base.pow(exponent, cutoff)
    spec exact = prime_product(side[start..end])
    proof bound.powers_hold(direction, base.value(), exact, exponent.value())
    proof bound.products_hold(
      direction,
      total.value(),
      rounded_product(side[..start], unit, direction),
      power.value(),
      exact.power(exponent.value()),
    )
    proof run_is_one_power(side, start, end, unit, direction)
    proof run_adds_steps(side, start, end, places)
    proof rounded_exponent_is_short(exponent, side[start].exponent, places, direction)
    total = total.times(power, cutoff)
    start = end
  }

  total
}

fn end_of_run(side: [Term], start: Size) -> Size {
  require start < side.size
  claim start < result <= side.size and starts_run(side, result)
  claim every at in start..result { side[at].exponent == side[start].exponent }

  var end = start + 1
  while end < side.size and side[end].exponent == side[start].exponent { end += 1 }
  end
}

// Bounds the product of the primes alone. As many as fit are first multiplied in one word.
fn multiply_primes(run: [Term], cutoff: Cutoff) -> Bound {
  claim cutoff.direction.holds(result.value(), prime_product(run))
  claim if succeeds { Bound.times.calls.size <= max(run.size, 1) }

  var total = Bound.exactly(1), word: u64 = 1
  for at, term in run {
    invariant cutoff.direction.holds(total.value() * word, prime_product(run[..at]))
    invariant if at == 0 {
      word == 1 and Bound.times.calls.size == 0
    } else {
      Bound.times.calls.size < at
    }

    // The next prime scales the estimate and the exact product alike.
    proof bound.products_hold(
      cutoff.direction,
      total.value() * word,
      prime_product(run[..at]),
      term.prime,
      term.prime,
    )
    if word.checked_mul(u64(term.prime)) is some(fuller) {
      word = fuller
    } else {
      total = total.times(Bound.exactly(word), cutoff)
      word = u64(term.prime)
    }
  }

  total.times(Bound.exactly(word), cutoff)
}

// Returns exponent * 2^places, rounded to an integer.
fn round_exponent(exponent: Exponent, places: Size, direction: Direction) -> Nat {
  proved require exponent.numerator >= 0
  claim result.value() == rounded(exponent, Int(2).power(places), direction)

  proof powers.same_as_big(2, places)
  top = Nat.from_u64(u64(exponent.numerator)).shl(places)
  division = top.div_rem(Nat.from_u64(u64(exponent.denominator))) else panic("it's at least 1")
  if direction == :down or division.remainder.is_zero() { return division.quotient }
  division.quotient.add(Nat.from_u64(1))
}

// Each bit of a run's exponent takes up to two full products, and finishing a side takes one more.
pub fn products_for(side: [Term], places: Size) -> Int {
  claim result == min(1 + power_steps(side, places), Int.max_value())

  var products = 1
  for at, term in side {
    if at > 0 and side[at - 1].exponent == term.exponent { continue }
    products = products.saturating_add(2 * (term.exponent.numerator.abs().bit_width() + places))
  }

  products
}
