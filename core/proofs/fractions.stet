// A number is ordered against fractions as a real number would be.

part of decimals

// A number that reaches c/d also reaches a/b, if that's no larger.
pub proof fn lower_fraction_is_reached(terms: [Term], a: Int, b: Int, c: Int, d: Int) {
  require a >= 0, b >= 1, c >= 0, d >= 1, a * d <= c * b
  claim if excess(terms, c, d) >= 0 { excess(terms, a, b) >= 0 }
  claim if excess(terms, c, d) > 0 { excess(terms, a, b) > 0 }
  claim if excess(terms, c, d) >= 0 and a * d < c * b { excess(terms, a, b) > 0 }

  spec scale = common_scale(terms, [])
  power_of_product(a, d, scale)
  power_of_product(c, b, scale)
  if a * d < c * b { powers.grows_strictly(a * d, c * b, scale) }
  order_is_transitive(
    product(terms, scale),
    product(terms, -scale),
    a.power(scale),
    b.power(scale),
    c.power(scale),
    d.power(scale),
  )
}

proof fn order_is_transitive(top: Int, bottom: Int, a: Int, b: Int, c: Int, d: Int) {
  require bottom >= 1, b >= 1, d >= 1, a * d <= c * b
  claim if top * d >= c * bottom { top * b >= a * bottom }
  claim if top * d > c * bottom { top * b > a * bottom }
  claim if top * d >= c * bottom and a * d < c * b { top * b > a * bottom }
}

// A bound still holds when its top and bottom are multiplied by a factor, and then rounded outward.
pub proof fn bound_can_be_scaled(
  terms: [Term],
  direction: Direction,
  top: Int,
  bottom: Int,
  factor: Int,
  new_top: Int,
  new_bottom: Int,
) {
  require is_bound(terms, direction, top, bottom), factor >= 1
  require direction.holds(new_top, top * factor)
  require direction.opposite().holds(new_bottom, bottom * factor)
  claim is_bound(terms, direction, new_top, new_bottom)

  spec scale = common_scale(terms, [])
  power_of_product(top, factor, scale)
  prove excess(terms, top * factor, bottom * factor)
    == excess(terms, top, bottom) * factor.power(scale)
  bound.powers_hold(direction, new_top, top * factor, scale)
  bound.powers_hold(direction.opposite(), new_bottom, bottom * factor, scale)
  prove direction.opposite().holds(
    product(terms, scale) * new_bottom.power(scale),
    product(terms, scale) * (bottom * factor).power(scale),
  )
}

// If x is at most a/b and y is at least c/d, then x/y is at most the ratio of those fractions.
pub proof fn bounds_give_ratio(
  x: [Term],
  a: Int,
  b: Int,
  y: [Term],
  c: Int,
  d: Int,
  top: Int,
  bottom: Int,
) {
  require is_bound(x, :up, a, b), is_bound(y, :down, c, d), top >= 1, bottom >= 1
  require a * d * bottom < c * b * top
  claim magnitudes.has_ratio_below(x, y, top, bottom)

  spec scale = common_scale(x, y)
  bound_holds_at_scale(x, :up, a, b, common_scale(y, []), scale)
  bound_holds_at_scale(y, :down, c, d, common_scale(x, []), scale)
  powers.grows_strictly(a * d * bottom, c * b * top, scale)
  power_of_product(a * d, bottom, scale)
  power_of_product(c * b, top, scale)
  fractions_keep_apart(
    product(x, scale) * bottom.power(scale),
    product(x, -scale),
    a.power(scale) * bottom.power(scale),
    b.power(scale),
    c.power(scale) * top.power(scale),
    d.power(scale),
    product(y, scale) * top.power(scale),
    product(y, -scale),
  )
}

// If p/q <= a/b < c/d <= r/s, then p/q < r/s.
proof fn fractions_keep_apart(p: Int, q: Int, a: Int, b: Int, c: Int, d: Int, r: Int, s: Int) {
  require q >= 1, b >= 0, d >= 1, s >= 1, a >= 0
  require p * b <= a * q, a * d < c * b, c * s <= r * d
  claim p * s < r * q
}

proof fn bound_holds_at_scale(
  terms: [Term],
  direction: Direction,
  top: Int,
  bottom: Int,
  factor: Int,
  scale: Int,
) {
  require is_bound(terms, direction, top, bottom),
    factor >= 1,
    scale == common_scale(terms, []) * factor
  claim direction.holds(
    top.power(scale) * product(terms, -scale),
    product(terms, scale) * bottom.power(scale),
  )

  spec own = common_scale(terms, [])
  spec (estimate, exact) =
    (top.power(own) * product(terms, -own), product(terms, own) * bottom.power(own))
  bound.powers_hold(direction, estimate, exact, factor)
  magnitudes.own_scale_can_grow(terms, factor)
  power_of_product(top.power(own), product(terms, -own), factor)
  power_of_product(product(terms, own), bottom.power(own), factor)
  power_of_power(top, own, factor)
}
