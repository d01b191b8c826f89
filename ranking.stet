// Ranks a list of numbers without expanding them.

part of primepowers

pub type Ordering = smallest_first | largest_first

// Returns the numbers' positions, counted from 0, in order of size. Either way round, equal numbers
// keep the order that they have in the list.
//
// Each comparison may spend max_work. If one is undecided, then so is the ranking.
pub fn rank(
  numbers: [Factored],
  ordering: Ordering = :smallest_first,
  max_work: Size = default_max_work,
) -> Reading<List<Size>> {
  :settled(rank_between(numbers, 0, numbers.size, ordering, max_work) else return :undecided)
}

// Ranks the positions from start up to end by a merge sort, or returns none if that's undecided.
// allow(deep-input): each level halves the range.
fn rank_between(
  numbers: [Factored],
  start: Size,
  end: Size,
  ordering: Ordering,
  max_work: Size,
) -> List<Size>? {
  require start <= end <= numbers.size
  decreases end - start

  if start == end { return [] }
  if end - start == 1 { return [start] }
  middle = (start + end) / 2
  earlier = try rank_between(numbers, start, middle, ordering, max_work)
  later = try rank_between(numbers, middle, end, ordering, max_work)
  merge(numbers, earlier, later, ordering, max_work)
}

fn merge(
  numbers: [Factored],
  earlier: [Size],
  later: [Size],
  ordering: Ordering,
  max_work: Size,
) -> List<Size>? {
  var merged = List<Size>(), i = 0, j = 0
  while i < earlier.size and j < later.size {
    decreases earlier.size + later.size - i - j

    is_earlier_first = match numbers[earlier[i]].compare(numbers[later[j]], max_work) {
      :less => ordering == :smallest_first
      :equal => true
      :greater => ordering == :largest_first
      :undecided => return none
    }

    if is_earlier_first {
      merged.push(earlier[i])
      i += 1
    } else {
      merged.push(later[j])
      j += 1
    }
  }

  merged.extend(earlier[i..])
  merged.extend(later[j..])
  merged
}
