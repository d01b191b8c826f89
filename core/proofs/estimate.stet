// Why an estimate is on the right side of its number. `scale` is a multiple of every degree.

part of estimate

spec data Scale { value: Int }

spec fn are_radicals(radicals: [Radical], scale: Int) -> Bool {
  every radical in radicals { are_whole(radical.terms) and scale % radical.degree == 0 }
}

// The product of the radicals, to the power `scale`.
spec fn value_of(radicals: [Radical], scale: Int) -> Int {
  claim result >= 1

  last = radicals.last() else return 1
  value_of(radicals[..radicals.size - 1], scale) * product(last.terms, 1).power(scale / last.degree)
}

// Whether these terms have the primes and the numerators of a run that has this denominator.
spec fn is_radicand(terms: [Term], run: [Term], degree: Int) -> Bool {
  terms.size == run.size and are_whole(terms) and every at, term in run {
    term.exponent.denominator == degree
      and terms[at].prime == term.prime
      and terms[at].exponent.numerator == term.exponent.numerator
  }
}

proof fn run_is_one_root(terms: [Term], run: [Term], degree: Int, scale: Int) {
  require degree >= 1, scale >= 1, scale % degree == 0, is_radicand(terms, run, degree)
  decreases run.size
  claim product(run, scale) == product(terms, 1).power(scale / degree)

  if run.last() is some(last) {
    spec rest = terms[..terms.size - 1]
    spec count = last.exponent.numerator
    run_is_one_root(rest, run[..run.size - 1], degree, scale)
    division_is_unique(count * scale, degree, count * (scale / degree), 0)
    power_of_power(last.prime, count, scale / degree)
    power_of_product(product(rest, 1), last.prime.power(count), scale / degree)
  } else {
    powers.of_one(scale / degree)
  }
}

proof fn whole_terms_need_no_rounding(terms: [Term], direction: Direction) {
  require are_whole(terms)
  claim sides.rounded_product(terms, 1, direction) == product(terms, 1)

  if terms.size > 0 {
    whole_terms_need_no_rounding(terms[..terms.size - 1], direction)
  }
}

// What the extra bits of this many roots come to, to the power `scale`.
spec fn extra_factor(count: Int, bits: Int, scale: Int) -> Int {
  Int(2).power(count * bits).power(scale)
}

proof fn root_holds_at_scale(
  direction: Direction,
  root: Int,
  radicand: Int,
  exact: Int,
  degree: Int,
  bits: Int,
  scale: Int,
) {
  require degree >= 1, bits >= 0, scale >= 1, scale % degree == 0, root >= 0
  require direction.holds(radicand, exact)
  require direction.holds(root.power(degree), radicand * Int(2).power(degree * bits))
  claim direction.holds(
    root.power(scale),
    exact.power(scale / degree) * Int(2).power(bits).power(scale),
  )

  spec n = scale / degree
  spec lift = Int(2).power(degree * bits)
  bound.powers_hold(direction, root.power(degree), exact * lift, n)
  power_of_power(root, degree, n)
  power_of_product(exact, lift, n)
  power_of_power(2, bits, scale)
}

proof fn one_more_root(
  direction: Direction,
  total: Int,
  root: Int,
  next: Int,
  done: Int,
  exact: Int,
  count: Int,
  bits: Int,
  scale: Int,
) {
  require count >= 0, bits >= 0, scale >= 1, direction.holds(next, total * root)
  require direction.holds(total.power(scale), done * extra_factor(count, bits, scale))
  require direction.holds(root.power(scale), exact * Int(2).power(bits).power(scale))
  claim direction.holds(next.power(scale), done * exact * extra_factor(count + 1, bits, scale))

  spec lift = Int(2).power(bits).power(scale)
  power_of_sum(2, count * bits, bits)
  power_of_product(Int(2).power(count * bits), Int(2).power(bits), scale)
  bound.powers_hold(direction, next, total * root, scale)
  bound.products_hold(
    direction,
    total.power(scale),
    done * extra_factor(count, bits, scale),
    root.power(scale),
    exact * lift,
  )
}

// An estimate's top and bottom have the same extra factor, which cancels.
proof fn top_and_bottom_make_a_bound(
  terms: [Term],
  direction: Direction,
  top: Int,
  bottom: Int,
  left: Int,
  right: Int,
  top_extra: Int,
  bottom_extra: Int,
) {
  spec scale = common_scale(terms, [])

  require top >= 0, bottom >= 0, left >= 1, right >= 1, top_extra >= 1, bottom_extra >= 1
  require product(terms, scale) * right == product(terms, -scale) * left
  require direction.holds(top.power(scale), left * top_extra.power(scale))
  require direction.opposite().holds(bottom.power(scale), right * bottom_extra.power(scale))

  claim is_bound(terms, direction, top * bottom_extra, bottom * top_extra)

  spec (above, below) = (product(terms, scale), product(terms, -scale))
  spec (t, b) = (top_extra.power(scale), bottom_extra.power(scale))
  power_of_product(top, bottom_extra, scale)
  power_of_product(bottom, top_extra, scale)
  bound.products_hold(direction, top.power(scale), left * t, b * below, b * below)
  bound.products_hold(direction.opposite(), bottom.power(scale), right * b, t * above, t * above)
  prove left * t * (b * below) == right * b * (t * above)
  prove excess(terms, top * bottom_extra, bottom * top_extra)
    == bottom.power(scale) * (t * above) - top.power(scale) * (b * below)
  prove if direction == :down { bottom >= 1 } else { top >= 1 }
}

pub proof fn shifting_keeps_bound(terms: [Term], before: Estimate, after: Estimate, places: Int) {
  require before.bounds(terms, 0), after.is_shifted(before, places)
  claim after.bounds(terms, places)

  spec direction = before.cutoff.direction
  spec (up, down) = (ten_to(places), ten_to(-places))
  decimals.bound_can_be_scaled(
    terms,
    direction,
    before.top.value(),
    before.bottom.value(),
    up * down,
    after.top.value() * down,
    after.bottom.value() * up,
  )
}
