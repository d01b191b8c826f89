// Rounds a number at a decimal place, without expanding it.
//
// The number is enclosed between two estimates, with more precision each time, until both round to
// the same digits. No other evidence counts, so it never guesses.

import big { Integer, Nat }
import ./bound { Rounding }
import ./estimate { Estimate, Radicals, work_for_products }
import ./span { Mode, Span }
import ./terms as lists { Term }

// The precision of the first round, which doesn't count toward the work limit. An exponent of up to
// 2^63 uses up about 64 of these bits, and 20 digits take 67 more.
const first_bits = 192

// A number, with what its first round found.
pub type Reader {
  radicals: Radicals,
  exact_places: Int?,
  rough: Enclosure,
  pub readonly power: Integer,  // The power of ten of the first digit, or rarely one less.
}

data Enclosure { low: Estimate, high: Estimate }

// Asks for the digits of the number times 10^places, which may be negative. If there would be more
// than `most_digits`, it gets fewer places.
pub data Request { places: Integer, mode: Mode, most_digits: Size? = none }

// The number digits / 10^places.
pub data Answer { digits: Nat, places: Integer }

pub fn Reader.of(terms: [Term]) -> Reader {
  radicals = Radicals.of(terms)
  rough = enclose(radicals, first_bits)
  power = rough.low.power_reached(proof_only(terms))
  Reader { radicals, exact_places: span.exact_places(terms), rough, power }
}

// Returns none if that can't be settled within max_work.
pub fn Reader.read(self, request: Request, max_work: Size) -> Answer? {
  @try_round(@rough, request) else @refine(request, max_work)
}

// Makes ever finer rounds after the first, for as long as they fit in max_work. A round whose
// precision isn't even a Size is over any limit.
fn Reader.refine(self, request: Request, max_work: Size) -> Answer? {
  length = @power.add(request.places).add_int(2)
  digits = if length.negative { 0 } else { try length.to_int() }
  var bits = try Size.of(first_bits + max(i128(digits) * 10 / 3, first_bits)), work_left = max_work
  loop {
    decreases work_left

    work = @work_for(request, bits)
    if work > work_left { return none }
    work_left -= work
    if @try_round(enclose(@radicals, bits), request) is some(answer) { return answer }
    bits = try Size.of(2 * bits)
  }
}

fn enclose(radicals: Radicals, bits: Size) -> Enclosure {
  Enclosure {
    low: radicals.estimate(Rounding { direction: :down, bits }),
    high: radicals.estimate(Rounding { direction: :up, bits }),
  }
}

// Returns none if the enclosure is too wide to say.
fn Reader.try_round(self, enclosure: Enclosure, request: Request) -> Answer? {
  low = try enclosure.low.shifted(request.places).halves()
  high = try enclosure.high.shifted(request.places).halves()
  var found = Span.between(low, high, request.places)
  if @is_exact_at(request.places) { found = found.on_halves() }
  if request.most_digits is some(count) { found = found.shortened(request.mode, count) }
  Answer { digits: try found.rounded(request.mode), places: found.places }
}

fn Reader.is_exact_at(self, places: Integer) -> Bool {
  @exact_places is some(fewest) and places.compare(Integer.from_int(fewest)) >= 0
}

// Estimates how many words a round multiplies. Each of its two estimates is raised by a power of
// ten and divided out, and then the answer's length is checked twice at most.
fn Reader.work_for(self, request: Request, bits: Size) -> Int {
  to_finish = work_for_products(2 * request.places.magnitude.bit_length() + 3, bits)
  @radicals.work_for(bits).saturating_add(to_finish).saturating_mul(2)
}
