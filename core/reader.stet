// Rounds a number at a decimal place, without expanding it.
//
// The number is enclosed between two estimates, with more precision each time, until both round to
// the same digits. No other evidence counts, so it never guesses.

import big { Integer, Nat }
import ./bound { Bound, Quotient, Cutoff, operations }
import ./decimals { halves_in, is_rounded, rounds_to_at_least, ten_to, versus }
import ./estimate { Enclosure, Estimate, Radicals, rough_bits }
import ./prices { least_charge, product_work }
import ./span { Rounding, Span }
import ./terms as lists { Term, is_canonical }

// A number, with what its first round found.
pub type Reader {
  radicals: Radicals,
  exact_places: Int?,
  rough: Enclosure,
  pub readonly power: Integer,  // The power of ten of the first digit, or rarely one less.
}
  claim @rough.holds(@terms(), rough_bits) and versus(@terms(), -@power.value(), 2) >= 0
  claim if @exact_places is some(places) {
    versus(@terms(), places, halves_in(@terms(), places)) == 0
  }

pub type DigitCount = Size where it >= 1

// Asks for the digits of the number times 10^places, which may be negative. If there would be more
// than `most_digits`, it gets fewer places.
pub data Request { places: Integer, rounding: Rounding, most_digits: DigitCount? = none }

// The number digits / 10^places.
pub data Answer { digits: Nat, places: Integer }

pub fn Reader.of(terms: [Term]) -> Reader {
  proved require is_canonical(terms)
  claim result.terms() == terms
  claim before Bound.times(_, _, cutoff) { cutoff.bits == rough_bits }

  radicals = Radicals.of(terms)
  rough = radicals.enclose(rough_bits)
  power = rough.low.power_reached(proof_only(terms))
  Reader { radicals, exact_places: span.exact_places(terms), rough, power }
}

// Returns none if that can't be settled within max_work.
pub fn Reader.read(self, request: Request, max_work: Size) -> Answer? {
  claim if result is some(answer) { answer.is_right(@terms(), request) }
  claim before Bound.times(_, _, cutoff) { is_affordable(cutoff.bits, max_work) }

  @try_round(@rough, request) else @refine(request, max_work)
}

// Makes ever finer rounds after the first, for as long as they fit in max_work. A round whose
// precision isn't even a Size is over any limit.
pub fn Reader.refine(self, request: Request, max_work: Size) -> Answer? {
  claim if result is some(answer) { answer.is_right(@terms(), request) }

  // This counts the products and quotients that are really made, whatever `work_for` estimates.
  claim if succeeds { least_charge * operations() <= max_work }
  claim before Bound.times(_, _, cutoff) { is_affordable(cutoff.bits, max_work) }

  length = @power.add(request.places).add_int(2)
  digits = if length.negative { 0 } else { try length.to_int() }
  var bits = try Size.of(rough_bits + max(i128(digits) * 10 / 3, rough_bits)), work_left = max_work
  loop {
    invariant least_charge * operations() <= max_work - work_left
    decreases work_left

    work = @work_for(request, bits)
    if work > work_left { return none }
    work_left -= work
    if @try_round(@radicals.enclose(bits), request) is some(answer) { return answer }
    bits = try Size.of(2 * bits)
  }
}

// Returns none if the enclosure is too wide to say.
fn Reader.try_round(self, enclosure: Enclosure, request: Request) -> Answer? {
  proved require enclosure.holds(@terms(), enclosure.low.cutoff.bits)
  claim if result is some(answer) { answer.is_right(@terms(), request) }
  claim if succeeds {
    operations() <= 2 * (2 * request.places.magnitude.bit_length() + 2)
  }

  low = try halves_at(enclosure.low, request.places, @radicals.terms)
  high = try halves_at(enclosure.high, request.places, @radicals.terms)
  var found = Span.between(low, high, request.places)
  if @exact_places is some(fewest) and request.places.compare(Integer.from_int(fewest)) >= 0 {
    spec wider = found
    found = found.on_halves()
    proof span.exact_number_is_on_halves(@terms(), wider, found, fewest)
  }

  if request.most_digits is some(count) {
    found = found.shortened(request.rounding, count, @radicals.terms)
  }

  digits = try found.rounded(request.rounding)
  proof span.marks_give_digits(
    @terms(),
    found.places.value(),
    request.rounding,
    found.low.value(),
    found.high.value(),
    digits.value(),
  )
  Answer { digits, places: found.places }
}

fn halves_at(side: Estimate, places: Integer, terms: ProofOnly<List<Term>>) -> Quotient? {
  proved require side.bounds(terms, 0)
  claim if result is some(halves) {
    spec mark = 2 * halves.whole.value() + if halves.is_exact { 0 } else { 1 }
    if side.cutoff.direction == :down {
      decimals.reaches(terms, places.value(), mark)
    } else {
      not decimals.reaches(terms, places.value(), mark + 1)
    }
  }

  claim if succeeds { operations() <= 2 * places.magnitude.bit_length() + 2 }

  shifted = side.shifted(places)
  halves = try shifted.halves()
  proof estimate.shifting_keeps_bound(terms, side, shifted, places.value())
  proof decimals.bound_gives_mark(
    terms,
    places.value(),
    side.cutoff.direction,
    shifted.top.value(),
    shifted.bottom.value(),
    halves.whole.value(),
    halves.is_exact,
  )
  halves
}

// Estimates how many words a round multiplies. Each of its two estimates is raised by a power of
// ten and divided out, and then the answer's length is checked twice at most.
fn Reader.work_for(self, request: Request, bits: Size) -> Int {
  spec to_finish_one = (2 * request.places.magnitude.bit_length() + 3) * product_work(bits)

  claim result == min(2 * (@radicals.work(bits) + to_finish_one), Int.max_value())

  to_finish = prices.for_products(2 * request.places.magnitude.bit_length() + 3, bits)
  @radicals.work_for(bits).saturating_add(to_finish).saturating_mul(2)
}

// The claims are written in terms of these definitions.

pub spec fn Reader.terms(self) -> [Term] { @radicals.terms }

pub spec fn Answer.is_right(self, terms: [Term], request: Request) -> Bool {
  places = @places.value()
  is_rounded(terms, places, request.rounding, @digits.value()) and match request.most_digits {
    none => places == request.places.value()
    some(count) => @digits.value() < ten_to(count)
      and (places == request.places.value()
        or rounds_to_at_least(terms, places + 1, request.rounding, ten_to(count)))
  }
}

// Past the first round's, no precision is so fine that one product would use up max_work.
pub spec fn is_affordable(bits: Int, max_work: Int) -> Bool {
  bits == rough_bits or bits / 64 * (bits / 64) <= max_work
}
