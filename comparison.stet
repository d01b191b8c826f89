// Orders two numbers without expanding them.

part of primepowers

// One of `less`, `equal`, `greater` and `undecided`.
pub type Comparison = order.Comparison

// The default limit on the work of a comparison, a reading, or each comparison in a ranking. That
// much takes about a second.
pub const default_max_work = 1_000_000_000

// Says whether this number is less than, equal to or greater than the other, or else that they
// differ, but by too little to tell which is larger within max_work.
//
// It always makes one rough pass over the terms, which orders all but very close numbers. It then
// makes finer ones for as long as they fit in max_work, which roughly counts multiplications of
// 64-bit words.
pub fn Factored.compare(self, other: Factored, max_work: Size = default_max_work) -> Comparison {
  claim (result == :equal) == (self == other)
  claim if result == :less { magnitudes.is_less(@terms, other.terms) }
  claim if result == :greater { magnitudes.is_less(other.terms, @terms) }

  // Past the first pass's two words, no precision is so fine that one product would use up
  // max_work.
  claim before bound.Bound.times(_, _, cutoff) {
    spec words = cutoff.bits / 64
    words <= 2 or words * words <= max_work
  }

  // The finer passes are made by one call of `refine`, whose claims hold it to max_work.
  claim order.refine.calls.size <= 1
  claim before order.refine(_, _, limit) { limit == max_work }

  order.compare(@terms, other.terms, max_work)
}
