import primepowers {
  Factored, Ordering, binomial, factorial, from_int, from_ratio, multinomial, one, rank,
}
import random
import ./samples { Pieces, barely_below_one, product_of }

fn positions(numbers: [Factored], ordering: Ordering) -> List<Size> {
  :settled(ranking) = rank(numbers, ordering) else panic("undecided")
  ranking
}

// The chance of each count of heads in n tosses.
fn chances_of_heads(n: Int) -> List<Factored> {
  var chances = List<Factored>()
  for k in 0..=n { chances.push(binomial(n, k).div(from_int(2).pow(n))) }
  chances
}

test "whole numbers, fractions and roots are ranked together" {
  numbers = [from_ratio(3, 2), from_int(2).root(2), from_int(3).root(3), one(), from_ratio(10, 7)]
  expect rank(numbers) == :settled([3, 1, 4, 2, 0])
  expect rank(numbers, :largest_first) == :settled([0, 2, 4, 1, 3])
}

test "equal numbers keep their order in both directions" {
  numbers = [0, 1, 2, 3, 4, 5, 6].map(k => binomial(6, k))
  expect rank(numbers) == :settled([0, 6, 1, 5, 2, 4, 3])
  expect rank(numbers, :largest_first) == :settled([3, 2, 4, 1, 5, 0, 6])
}

test "equal numbers keep their order, however they were built" {
  numbers = [
    factorial(6).mul(factorial(7)),
    from_int(4_000_000),
    factorial(10),
    from_int(3_000_000),
  ]
  expect rank(numbers) == :settled([3, 0, 2, 1])
  expect rank(numbers, :largest_first) == :settled([1, 0, 2, 3])

  sixes = [from_int(36).root(2), multinomial([1, 1, 1]), from_ratio(42, 7), binomial(4, 2)]
  expect rank(sixes, each(Ordering.all), max_work: 0) == :settled([0, 1, 2, 3])
}

test "an empty list has no positions, and a list of one number has 0" {
  ordering = each(Ordering.all)
  expect rank([], ordering) == :settled([])
  expect rank([from_int(7)], ordering) == :settled([0])
}

test "huge and tiny numbers are ranked without being expanded" {
  m = Int.max_value()
  (two, ten) = (from_int(2), from_int(10))
  numbers = [factorial(1_000_000), ten.pow(5_565_709), ten.pow(5_565_708), two.pow(m), two.pow(-m)]
  expect rank(numbers) == :settled([4, 2, 0, 1, 3])
  expect rank(numbers, :largest_first) == :settled([3, 1, 0, 2, 4])
}

test "huge numbers that differ by a part in 10^18 take no work" {
  huge = factorial(10_000_000)
  hair = from_ratio(1_000_000_000_000_000_001, 1_000_000_000_000_000_000)
  numbers = [huge, huge.mul(hair), huge.div(hair), huge]
  expect rank(numbers, :smallest_first, max_work: 0) == :settled([2, 0, 3, 1])
  expect rank(numbers, :largest_first, max_work: 0) == :settled([1, 0, 3, 2])
}

test "small factors beside the largest exponents take no work" {
  (huge, three) = (from_int(2).pow(Int.max_value()), from_int(3))
  tiny = huge.reciprocal()
  numbers = [huge.mul(three), huge.mul(three.root(2)), huge, tiny, tiny.div(three)]
  expect rank(numbers, :smallest_first, max_work: 0) == :settled([4, 3, 2, 1, 0])
  expect rank(numbers, :largest_first, max_work: 0) == :settled([0, 1, 2, 3, 4])
}

test "two roots that take work to compare take none to rank" {
  huge = factorial(1_000_000)
  numbers = [huge.root(100_000_000_000), huge.root(100_000_000_001)]
  expect rank(numbers, :smallest_first, max_work: 0) == :settled([1, 0])
  expect rank(numbers, :largest_first, max_work: 0) == :settled([0, 1])
}

test "2^62 and its neighbors take no work" {
  n = 1 << 62
  numbers = [from_int(n + 1), from_int(n), from_int(n - 1), from_int(4).pow(31)]
  expect rank(numbers, :smallest_first, max_work: 0) == :settled([2, 1, 3, 0])
  expect rank(numbers, :largest_first, max_work: 0) == :settled([0, 1, 3, 2])
}

test "the chances of 2,000 tosses rise from both ends to the middle" {
  var rising = List<Size>(), falling: List<Size> = [1_000]
  for k in 0..1_000 {
    rising.extend([k, 2_000 - k])
    falling.extend([999 - k, 1_001 + k])
  }

  chances = chances_of_heads(2_000)
  expect positions(chances, :smallest_first) == rising + [1_000]
  expect positions(chances, :largest_first) == falling
}

// Cross-multiplies the expanded 12th powers, and returns -1, 0 or 1.
fn slow_compare(a: Factored, b: Factored) -> Int {
  (p, q) = (a.pow(12).to_fraction(), b.pow(12).to_fraction())
  p.numerator.mul(q.denominator).compare(q.numerator.mul(p.denominator))
}

type Picks = List<u8> where it.size <= 20

// The list is picked from five numbers, so that it has many ties.
test "each number's place is the count of those that belong before it" (
  pool: [Pieces; 5],
  picks: Picks,
  ordering: Ordering,
) {
  numbers = picks.map(pick => product_of(pool[pick % 5]))
  ahead = if ordering == :smallest_first { -1 } else { 1 }
  ranking = positions(numbers, ordering)
  expect ranking.size == numbers.size
  for at, number in numbers {
    var place = 0
    for other_at, other in numbers {
      sign = slow_compare(other, number)
      if sign == ahead or (sign == 0 and other_at < at) { place += 1 }
    }

    expect ranking[place] == at
  }
}

test "two numbers that are too close leave a ranking undecided, wherever they are" (seed: Int) {
  rising = [from_ratio(1, 3), from_ratio(1, 2), barely_below_one(), one(), one(), from_int(2)]
  var numbers = copy rising[..], rng = random.new(seed)
  rng.shuffle(edit numbers)
  expect rank(numbers, :smallest_first, max_work: 0) == :undecided
  expect rank(numbers, :largest_first, max_work: 0) == :undecided
  expect positions(numbers, :smallest_first).map(at => numbers[at]) == rising[..]
  expect positions(numbers, :largest_first).map(at => numbers[at]) == rising.reversed()
}

test "a limit that orders one close pair ranks a hundred of them" {
  (low, high) = (barely_below_one(), one())
  var max_work = 1
  while low.compare(high, max_work) == :undecided { max_work *= 2 }

  // Neither number has this prime, so it cancels, and every pair takes the same work.
  step = from_int(1_000_003).reciprocal()
  var numbers = List<Factored>(), expected = List<Size>()
  for pair in 0..100 {
    numbers.extend([high, low].map(number => number.mul(step.pow(pair))))
    expected.extend([2 * pair, 2 * pair + 1])
  }

  expect rank(numbers, :largest_first, max_work) == :settled(expected)
  expect rank(numbers, :largest_first, max_work / 2) == :undecided
}

// A merge sort that asks `compare` about every pair that it meets.
// allow(deep-input): each level halves the range.
fn rank_by_comparing(
  numbers: [Factored],
  start: Size,
  end: Size,
  ordering: Ordering,
  max_work: Size,
) -> List<Size>? {
  if end - start <= 1 { return List.filled(end - start, start) }
  middle = (start + end) / 2
  var earlier = try rank_by_comparing(numbers, start, middle, ordering, max_work)
  var later = try rank_by_comparing(numbers, middle, end, ordering, max_work)
  var merged = List<Size>()
  while not earlier.is_empty() and not later.is_empty() {
    answer = numbers[earlier[0]].compare(numbers[later[0]], max_work)
    if answer == :undecided { return none }
    is_swapped = answer == if ordering == :smallest_first { :greater } else { :less }
    merged.push(if is_swapped { later.remove(0) } else { earlier.remove(0) })
  }

  merged + earlier + later
}

// Four numbers that fall from 1 by a hair at a time. Each pair takes its own amount of work.
fn hairs_apart() -> List<Factored> {
  var numbers: List<Factored> = [one()]
  for step in 0..3 { numbers.push(numbers[step].mul(barely_below_one(10 * step))) }
  numbers
}

test "a close pair that a ranking doesn't meet can't leave it undecided" {
  numbers = hairs_apart()
  expect numbers[1].compare(numbers[3], max_work: 18_000) == :undecided
  expect rank(numbers, :largest_first, max_work: 18_000) == :settled([0, 1, 2, 3])
}

test "a ranking is settled at every limit that's enough for comparing alone" (
  picks: Picks,
  ordering: Ordering,
) {
  pool = hairs_apart() + [from_ratio(1, 2), from_int(2)]
  numbers = picks.map(pick => pool[pick % 6])
  for max_work in 0..=22_000 by 2_000 {
    if rank_by_comparing(numbers, 0, numbers.size, ordering, max_work) is some(expected) {
      expect rank(numbers, ordering, max_work) == :settled(expected)
    }
  }
}

test "a ranking prints as its positions, or as undecided" {
  numbers = [one(), barely_below_one()]
  expect "{rank(numbers)}" == "[1, 0]"
  expect "{rank(numbers, max_work: 0)}" == "undecided"
}
