// Ranks a list of numbers without expanding them.

part of primepowers

pub type Ordering = smallest_first | largest_first

// Returns the numbers' positions, counted from 0, in order of size. Either way round, equal numbers
// keep the order that they have in the list.
//
// It makes one rough pass over each number's terms, as a reading does, and only compares those that
// are too close for that to order. Each comparison may spend max_work. If one is undecided, then so
// is the ranking.
pub fn rank(
  numbers: [Factored],
  ordering: Ordering = :smallest_first,
  max_work: Size = default_max_work,
) -> Reading<List<Size>> {
  claim if result is :settled(positions) {
    positions.size == numbers.size and has_each_once(positions, 0, numbers.size)
  }

  claim if result is :settled(positions) { is_ranked(positions, numbers, ordering) }

  // If neither of two numbers is the smaller, they're never swapped, whatever their terms are.
  claim if result is :settled(positions) {
    every j in 0..positions.size {
      every i in 0..j {
        spec (a, b) = (numbers[positions[i]].terms, numbers[positions[j]].terms)
        magnitudes.is_less(a, b) or magnitudes.is_less(b, a) or positions[i] < positions[j]
      }
    }
  }

  claim if result == :undecided {
    any a in numbers {
      any b in numbers { a.compare(b, max_work) == :undecided }
    }
  }

  claim before Factored.compare(_, _, limit) { limit == max_work }

  // A bracket or a comparison goes through a number's terms, and one number may meet all the
  // others. So each gets one bracket, and only numbers that agree to ten digits are compared.
  claim if succeeds { Bracket.of.calls.size <= numbers.size }
  claim before Factored.compare(a, b, _) { magnitudes.are_close(a.terms, b.terms) }
  claim if succeeds {
    Factored.compare.calls.size <= numbers.size * halvings(numbers.size)
  }

  brackets = brackets_of(numbers)
  positions =
    rank_between(numbers, brackets, 0, numbers.size, ordering, max_work) else return :undecided

  proof neighbors_give_ranking(positions, numbers, ordering)
  :settled(positions)
}

fn brackets_of(numbers: [Factored]) -> List<Bracket> {
  claim are_brackets_of(result, numbers)
  claim if succeeds { Bracket.of.calls.size == numbers.size }

  var brackets = List<Bracket>()
  for number in numbers { brackets.push(Bracket.of(number.terms)) }

  brackets
}

// Ranks the positions from start up to end by a merge sort, or returns none if that's undecided.
// allow(deep-input): each level halves the range.
fn rank_between(
  numbers: [Factored],
  brackets: [Bracket],
  start: Size,
  end: Size,
  ordering: Ordering,
  max_work: Size,
) -> List<Size>? {
  require start <= end <= numbers.size
  proved require are_brackets_of(brackets, numbers)
  decreases end - start
  claim if result is some(positions) {
    positions.size == end - start and has_each_once(positions, start, end)
  }

  claim if result is some(positions) { has_neighbors_in_order(positions, numbers, ordering) }
  claim if result is none {
    any a in numbers {
      any b in numbers { a.compare(b, max_work) == :undecided }
    }
  }

  claim before Factored.compare(_, _, limit) { limit == max_work }
  claim if succeeds {
    Factored.compare.calls.size <= (end - start) * halvings(end - start)
  }

  if start == end { return [] }
  if end - start == 1 { return [start] }
  middle = (start + end) / 2
  proof more_take_more_halvings(middle - start, end - middle)
  earlier = try rank_between(numbers, brackets, start, middle, ordering, max_work)
  later = try rank_between(numbers, brackets, middle, end, ordering, max_work)
  proof none_is_outside(earlier, start, middle)
  proof none_is_outside(later, middle, end)
  merge(numbers, brackets, earlier, later, ordering, max_work)
}

fn merge(
  numbers: [Factored],
  brackets: [Bracket],
  earlier: [Size],
  later: [Size],
  ordering: Ordering,
  max_work: Size,
) -> List<Size>? {
  proved require are_brackets_of(brackets, numbers)
  proved require has_neighbors_in_order(earlier, numbers, ordering)
  proved require has_neighbors_in_order(later, numbers, ordering)
  proved require every a in earlier {
    every b in later { a < b }
  }

  claim if result is some(merged) {
    merged.size == earlier.size + later.size and every at: Int {
      merged.count(it => it == at) == earlier.count(it => it == at) + later.count(it => it == at)
    }
  }

  claim if result is some(merged) { has_neighbors_in_order(merged, numbers, ordering) }
  claim if result is none {
    any a in numbers {
      any b in numbers { a.compare(b, max_work) == :undecided }
    }
  }

  claim if succeeds { Factored.compare.calls.size <= earlier.size + later.size }

  var merged = List<Size>(), i = 0, j = 0
  while i < earlier.size and j < later.size {
    // What's merged so far is the start of both halves, in order.
    invariant 0 <= i <= earlier.size and 0 <= j <= later.size and merged.size == i + j
    invariant every at: Int {
      merged.count(it => it == at)
        == earlier[..i].count(it => it == at) + later[..j].count(it => it == at)
    }

    invariant has_neighbors_in_order(merged, numbers, ordering)
    invariant if merged.last() is some(last) {
      (i == earlier.size or belongs_before(last, earlier[i], numbers, ordering))
        and (j == later.size or belongs_before(last, later[j], numbers, ordering))
    }

    invariant Factored.compare.calls.size <= i + j
    decreases earlier.size + later.size - i - j

    is_earlier_first = match compare_at(numbers, brackets, earlier[i], later[j], max_work) {
      :less => ordering == :smallest_first
      :equal => true
      :greater => ordering == :largest_first
      :undecided => return none
    }

    if is_earlier_first {
      merged.push(earlier[i])
      i += 1
    } else {
      merged.push(later[j])
      j += 1
    }
  }

  merged.extend(earlier[i..])
  merged.extend(later[j..])
  merged
}

// Orders the numbers at two positions, and leaves their terms alone if their brackets are apart.
fn compare_at(
  numbers: [Factored],
  brackets: [Bracket],
  a: Size,
  b: Size,
  max_work: Size,
) -> Comparison {
  proved require are_brackets_of(brackets, numbers), a < numbers.size, b < numbers.size

  if brackets[a].is_below(brackets[b]) { return :less }
  if brackets[b].is_below(brackets[a]) { return :greater }
  numbers[a].compare(numbers[b], max_work)
}

// The claims are written in terms of these definitions.

spec fn are_brackets_of(brackets: [Bracket], numbers: [Factored]) -> Bool {
  brackets.size == numbers.size
    and every at, number in numbers { brackets[at].terms == number.terms }
}

// Whether these are the positions from start up to end, each exactly once, and no others.
spec fn has_each_once(positions: [Size], start: Int, end: Int) -> Bool {
  every at: Int {
    positions.count(it => it == at) == if start <= at < end { 1 } else { 0 }
  }
}

spec fn is_ranked(positions: [Size], numbers: [Factored], ordering: Ordering) -> Bool {
  every j in 0..positions.size {
    every i in 0..j {
      belongs_before(positions[i], positions[j], numbers, ordering)
    }
  }
}

spec fn has_neighbors_in_order(positions: [Size], numbers: [Factored], ordering: Ordering) -> Bool {
  (every at in positions { at < numbers.size }) and every i in 1..positions.size {
    belongs_before(positions[i - 1], positions[i], numbers, ordering)
  }
}

// Whether a ranking has to give position a before position b.
spec fn belongs_before(a: Size, b: Size, numbers: [Factored], ordering: Ordering) -> Bool {
  x = numbers.get(a) else return false
  y = numbers.get(b) else return false
  if x == y { return a < b }
  match ordering {
    :smallest_first => magnitudes.is_less(x.terms, y.terms)
    :largest_first => magnitudes.is_less(y.terms, x.terms)
  }
}

// The base-2 logarithm, rounded up.
spec fn halvings(size: Int) -> Int {
  decreases size
  claim result >= 0

  if size <= 1 { 0 } else { 1 + halvings((size + 1) / 2) }
}

proof fn more_take_more_halvings(fewer: Int, more: Int) {
  require fewer <= more
  decreases more
  claim halvings(fewer) <= halvings(more)

  if fewer > 1 { more_take_more_halvings((fewer + 1) / 2, (more + 1) / 2) }
}

proof fn none_is_outside(positions: [Size], start: Int, end: Int) {
  require has_each_once(positions, start, end)
  claim every at in positions { start <= at < end }

  prove every at in positions { positions.count(it => it == at) >= 1 }
}

proof fn neighbors_give_ranking(positions: [Size], numbers: [Factored], ordering: Ordering) {
  require has_neighbors_in_order(positions, numbers, ordering)
  decreases positions.size
  claim is_ranked(positions, numbers, ordering)

  if positions.size >= 2 {
    spec last = positions.size - 1
    neighbors_give_ranking(positions[..last], numbers, ordering)
    prove every i in 0..last - 1 {
      belongs_before(positions[i], positions[last], numbers, ordering)
    } by {
      belonging_is_transitive(positions[i], positions[last - 1], positions[last], numbers, ordering)
    }
  }
}

proof fn belonging_is_transitive(
  a: Size,
  b: Size,
  c: Size,
  numbers: [Factored],
  ordering: Ordering,
) {
  require belongs_before(a, b, numbers, ordering), belongs_before(b, c, numbers, ordering)
  claim belongs_before(a, c, numbers, ordering)

  spec (x, y, z) = (numbers[a].terms, numbers[b].terms, numbers[c].terms)
  if magnitudes.is_less(x, y) and magnitudes.is_less(y, z) {
    magnitudes.less_is_transitive(x, y, z)
  }

  // From the largest, the same chain runs the other way.
  if magnitudes.is_less(z, y) and magnitudes.is_less(y, x) {
    magnitudes.less_is_transitive(z, y, x)
  }
}
