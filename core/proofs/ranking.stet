// Why a merge sort ranks a list, and how many comparisons it makes.

part of primepowers

proof fn more_take_more_halvings(fewer: Int, more: Int) {
  require fewer <= more
  decreases more
  claim halvings(fewer) <= halvings(more)

  if fewer > 1 { more_take_more_halvings((fewer + 1) / 2, (more + 1) / 2) }
}

proof fn none_is_outside(positions: [Size], start: Int, end: Int) {
  require has_each_once(positions, start, end)
  claim every at in positions { start <= at < end }

  prove every at in positions { positions.count(it => it == at) >= 1 }
}

proof fn neighbors_give_ranking(positions: [Size], numbers: [Factored], ordering: Ordering) {
  require has_neighbors_in_order(positions, numbers, ordering)
  decreases positions.size
  claim is_ranked(positions, numbers, ordering)

  if positions.size >= 2 {
    spec last = positions.size - 1
    neighbors_give_ranking(positions[..last], numbers, ordering)
    prove every i in 0..last - 1 {
      belongs_before(positions[i], positions[last], numbers, ordering)
    } by {
      belonging_is_transitive(positions[i], positions[last - 1], positions[last], numbers, ordering)
    }
  }
}

proof fn belonging_is_transitive(
  a: Size,
  b: Size,
  c: Size,
  numbers: [Factored],
  ordering: Ordering,
) {
  require belongs_before(a, b, numbers, ordering), belongs_before(b, c, numbers, ordering)
  claim belongs_before(a, c, numbers, ordering)

  spec (x, y, z) = (numbers[a].terms, numbers[b].terms, numbers[c].terms)
  if magnitudes.is_less(x, y) and magnitudes.is_less(y, z) {
    magnitudes.less_is_transitive(x, y, z)
  }

  // From the largest, the same chain runs the other way.
  if magnitudes.is_less(z, y) and magnitudes.is_less(y, x) {
    magnitudes.less_is_transitive(z, y, x)
  }
}
