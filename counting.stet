// Factorials, and the counts that are made from them.

part of primepowers

// The default limit on how many integers a count is the product of, such as n for n!. Time and
// memory grow with that, so the limit turns a count that would exhaust them into a refusal.
pub const default_max_factors = 100_000_000

// Returns n!, the number of orders that n things can be in.
pub fn factorial(n: Int, max_factors: Size = default_max_factors) -> Factored fails Problem {
  claim succeeds == (0 <= n <= max_factors)
  claim if succeeds { stands_for(result.terms, factorial_of(n)) }

  check_at_least("n", n, 0)
  if n > max_factors { fail :too_many_factors(max_factors) }
  Factored { terms: factorials.product([n]) }
}

// Returns n!/(n - k)!, the number of ways to pick k of n things in order. It has k factors, and n
// can be any size. If k is more than n, the count is 0, so that's refused.
pub fn permutations(n: Int, k: Int, max_factors: Size = default_max_factors) -> Factored
    fails Problem {
  claim succeeds == (0 <= k <= n and k <= max_factors)
  claim if succeeds { stands_for(result.terms, product_of_run(n - k + 1, k)) }

  check_at_least("k", k, 0)
  check_at_least("n", n, k)
  if k > max_factors { fail :too_many_factors(max_factors) }
  Factored { terms: factorials.falling(n, k) }
}

// Returns the number of ways to choose k of n things. Its factors number k or n - k, whichever is
// less, and n can be any size. If k is more than n, the count is 0, so that's refused.
pub fn binomial(n: Int, k: Int, max_factors: Size = default_max_factors) -> Factored fails Problem {
  claim succeeds == (0 <= k <= n and min(k, n - k) <= max_factors)
  claim if succeeds {
    stands_for_ratio(result.terms, factorial_of(n), factorial_of(k) * factorial_of(n - k))
  }

  claim if succeeds and sinclair_is_right() { result.is_whole() }

  check_at_least("k", k, 0)
  check_at_least("n", n, k)
  multinomial([k, n - k], max_factors)
}

// Returns (a + b + ...)!/(a! b! ...), the number of ways to deal things into groups of these sizes.
// The largest group cancels, so only the sizes of the others count toward max_factors.
pub fn multinomial(sizes: [Int], max_factors: Size = default_max_factors) -> Factored
    fails Problem {
  claim succeeds
    == ((every size in sizes { size >= 0 })
      and sizes.sum() < 1 << 63
      and (sizes.is_empty() or any size in sizes { sizes.sum() - size <= max_factors }))

  claim if succeeds {
    stands_for_ratio(result.terms, factorial_of(sizes.sum()), product_of_factorials(sizes))
  }

  claim if succeeds and sinclair_is_right() { result.is_whole() }

  var groups = List<factorials.Count>(), total = 0
  for at, size in sizes {
    invariant total == sizes[..at].sum() and groups == sizes[..at]

    check_at_least("a group's size", size, 0)
    total = total.checked_add(size) else fail :total_overflow
    groups.push(size)
  }

  groups.sort()
  proof numbers.order_of_counts_is_ignored(groups, sizes)
  largest = groups.pop() else return one()
  count = permutations(total, total - largest, max_factors)
    .div(Factored { terms: factorials.product(groups) })
  proof numbers.run_completes_factorial(largest + 1, total - largest)
  prove product_of_factorials(sizes) == product_of_factorials(groups) * factorial_of(largest)
  prove stands_for_ratio(count.terms, factorial_of(total), product_of_factorials(sizes))
  prove if sinclair_is_right() { are_whole(count.terms) } by {
    numbers.multinomial_is_an_integer(sizes)
    lists.whole_when_it_divides(count.terms, factorial_of(total), product_of_factorials(sizes))
  }

  count
}
