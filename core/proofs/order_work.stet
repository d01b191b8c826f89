// Why a comparison keeps to its work limit.

part of order

// What a round is charged.
spec fn round_work(sides: Sides, precision: Precision) -> Int {
  steps = power_steps(sides.left, precision.places) + power_steps(sides.right, precision.places)
  primes = sides.left.size + sides.right.size
  2 * ((steps + 2) * product_work(precision.bits) + primes * prime_work(precision.bits))
}

// The first round is allowed this many calls of `Bound.times`, outside the work limit.
spec fn first_round_multiplications(sides: Sides) -> Int {
  places = if has_roots(sides.left) or has_roots(sides.right) { first_places } else { 0 }
  2 * most_multiplications(sides.left, places) + 2 * most_multiplications(sides.right, places)
}
