// Ranks a list of numbers without expanding them.

part of primepowers

pub type Ordering = smallest_first | largest_first

// Returns the numbers' positions, counted from 0, in order of size. Either way round, equal numbers
// keep the order that they have in the list.
//
// It makes one rough pass over each number's terms, as a reading does, and only compares those that
// are too close for that to order. Each comparison may spend max_work. If one is undecided, then so
// is the ranking.
pub fn rank(
  numbers: [Factored],
  ordering: Ordering = :smallest_first,
  max_work: Size = default_max_work,
) -> Reading<List<Size>> {
  claim if result is :settled(positions) {
    positions.size == numbers.size and has_each_once(positions, 0, numbers.size)
  }

  claim if result is :settled(positions) { is_ranked(positions, numbers, ordering) }

  // If neither of two numbers is the smaller, they're never swapped, whatever their terms are.
  claim if result is :settled(positions) {
    every j in 0..positions.size {
      every i in 0..j {
        spec (a, b) = (numbers[positions[i]].terms, numbers[positions[j]].terms)
        magnitudes.is_less(a, b) or magnitudes.is_less(b, a) or positions[i] < positions[j]
      }
    }
  }

  claim if result == :undecided { has_undecided_pair(numbers, max_work) }
  claim before Factored.compare(_, _, limit) { limit == max_work }

  // A bracket or a comparison goes through a number's terms, and one number may meet all the
  // others. So each gets one bracket, and only numbers that agree to ten digits are compared.
  claim if succeeds { Bracket.of.calls.size <= numbers.size }
  claim before Factored.compare(a, b, _) { magnitudes.are_close(a.terms, b.terms) }
  claim if succeeds {
    Factored.compare.calls.size <= numbers.size * halvings(numbers.size)
  }

  ranker = Ranker.of(numbers, ordering, max_work)
  positions = ranker.rank_between(0, numbers.size) else return :undecided
  proof neighbors_give_ranking(positions, numbers, ordering)
  :settled(positions)
}

// The arguments of one ranking, with a bracket for each number.
type Ranker { numbers: [Factored], brackets: List<Bracket>, ordering: Ordering, max_work: Size }
  claim @brackets.size == @numbers.size
  claim every at, number in @numbers { @brackets[at].terms == number.terms }

fn Ranker.of(numbers: [Factored], ordering: Ordering, max_work: Size) -> Ranker {
  claim result.numbers == numbers and result.ordering == ordering and result.max_work == max_work
  claim if succeeds { Bracket.of.calls.size == numbers.size }

  var brackets = List<Bracket>()
  for number in numbers { brackets.push(Bracket.of(number.terms)) }

  Ranker { numbers, brackets, ordering, max_work }
}

// Ranks the positions from start up to end by a merge sort, or returns none if that's undecided.
// allow(deep-input): each level halves the range.
fn Ranker.rank_between(self, start: Size, end: Size) -> List<Size>? {
  require start <= end <= @numbers.size
  decreases end - start
  claim if result is some(positions) {
    positions.size == end - start and has_each_once(positions, start, end)
  }

  claim if result is some(positions) { has_neighbors_in_order(positions, @numbers, @ordering) }
  claim if result is none { has_undecided_pair(@numbers, @max_work) }
  claim before Factored.compare(_, _, limit) { limit == @max_work }
  claim if succeeds {
    Factored.compare.calls.size <= (end - start) * halvings(end - start)
  }

  if start == end { return [] }
  if end - start == 1 { return [start] }
  middle = (start + end) / 2
  proof more_take_more_halvings(middle - start, end - middle)
  earlier = try @rank_between(start, middle)
  later = try @rank_between(middle, end)
  proof none_is_outside(earlier, start, middle)
  proof none_is_outside(later, middle, end)
  @merge(earlier, later)
}

fn Ranker.merge(self, earlier: [Size], later: [Size]) -> List<Size>? {
  proved require has_neighbors_in_order(earlier, @numbers, @ordering)
  proved require has_neighbors_in_order(later, @numbers, @ordering)
  proved require every a in earlier {
    every b in later { a < b }
  }

  claim if result is some(merged) {
    merged.size == earlier.size + later.size and every at: Int {
      merged.count(it => it == at) == earlier.count(it => it == at) + later.count(it => it == at)
    }
  }

  claim if result is some(merged) { has_neighbors_in_order(merged, @numbers, @ordering) }
  claim if result is none { has_undecided_pair(@numbers, @max_work) }
  claim if succeeds { Factored.compare.calls.size <= earlier.size + later.size }

  var merged = List<Size>(), i = 0, j = 0
  while i < earlier.size and j < later.size {
    // What's merged so far is the start of both lists, in order.
    invariant 0 <= i <= earlier.size and 0 <= j <= later.size and merged.size == i + j
    invariant every at: Int {
      merged.count(it => it == at)
        == earlier[..i].count(it => it == at) + later[..j].count(it => it == at)
    }

    invariant has_neighbors_in_order(merged, @numbers, @ordering)
    invariant if merged.last() is some(last) {
      (i == earlier.size or belongs_before(last, earlier[i], @numbers, @ordering))
        and (j == later.size or belongs_before(last, later[j], @numbers, @ordering))
    }

    invariant Factored.compare.calls.size <= i + j
    decreases earlier.size + later.size - i - j

    is_earlier_first = match @compare_at(earlier[i], later[j]) {
      :less => @ordering == :smallest_first
      :equal => true
      :greater => @ordering == :largest_first
      :undecided => return none
    }

    if is_earlier_first {
      merged.push(earlier[i])
      i += 1
    } else {
      merged.push(later[j])
      j += 1
    }
  }

  merged.extend(earlier[i..])
  merged.extend(later[j..])
  merged
}

// Orders the numbers at two positions, and leaves their terms alone if their brackets are apart.
fn Ranker.compare_at(self, a: Size, b: Size) -> Comparison {
  proved require a < @numbers.size, b < @numbers.size

  if @brackets[a].is_below(@brackets[b]) { return :less }
  if @brackets[b].is_below(@brackets[a]) { return :greater }
  @numbers[a].compare(@numbers[b], @max_work)
}

// The claims are written in terms of these definitions.

spec fn has_undecided_pair(numbers: [Factored], max_work: Size) -> Bool {
  any a in numbers {
    any b in numbers { a.compare(b, max_work) == :undecided }
  }
}

// Whether these are the positions from start up to end, each exactly once, and no others.
spec fn has_each_once(positions: [Size], start: Int, end: Int) -> Bool {
  every at: Int {
    positions.count(it => it == at) == if start <= at < end { 1 } else { 0 }
  }
}

spec fn is_ranked(positions: [Size], numbers: [Factored], ordering: Ordering) -> Bool {
  every j in 0..positions.size {
    every i in 0..j {
      belongs_before(positions[i], positions[j], numbers, ordering)
    }
  }
}

spec fn has_neighbors_in_order(positions: [Size], numbers: [Factored], ordering: Ordering) -> Bool {
  (every at in positions { at < numbers.size }) and every i in 1..positions.size {
    belongs_before(positions[i - 1], positions[i], numbers, ordering)
  }
}

// Whether a ranking has to give position a before position b.
spec fn belongs_before(a: Size, b: Size, numbers: [Factored], ordering: Ordering) -> Bool {
  x = numbers.get(a) else return false
  y = numbers.get(b) else return false
  if x == y { return a < b }
  match ordering {
    :smallest_first => magnitudes.is_less(x.terms, y.terms)
    :largest_first => magnitudes.is_less(y.terms, x.terms)
  }
}

// The base-2 logarithm, rounded up.
spec fn halvings(size: Int) -> Int {
  decreases size
  claim result >= 0

  if size <= 1 { 0 } else { 1 + halvings((size + 1) / 2) }
}
