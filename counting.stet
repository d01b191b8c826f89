// Factorials, and the counts that are made from them.

part of primepowers

// The default limit on how many integers a count is the product of, such as n for n!. Time and
// memory grow with that, so the limit turns a count that would exhaust them into a refusal.
pub const default_max_factors = 100_000_000

// Returns n!, the number of orders that n things can be in.
pub fn factorial(n: Int, max_factors: Size = default_max_factors) -> Factored fails Problem {
  claim succeeds == (0 <= n <= max_factors)

  check_at_least("n", n, 0)
  if n > max_factors { fail :too_many_factors(max_factors) }
  Factored { terms: factorials.product([n]) }
}
