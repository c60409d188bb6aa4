// The geometry behind the claims in winding.stet.

part of winding

// The point of a side that's the average of its ends with these weights.
spec fn point_on(side: Side, from_weight: Int, to_weight: Int) -> Probe {
  u = from_weight * side.from_u + to_weight * side.to_u
  Probe { from_weight, to_weight, u, v: from_weight * side.from_v + to_weight * side.to_v }
}

spec fn is_in_strip(side: Side, point: Probe, strip: Strip) -> Bool {
  point == point_on(side, point.from_weight, point.to_weight)
    and point.from_weight >= 0
    and point.to_weight >= 0
    and point.scale() > 0
    and strip.bottom * point.scale() < point.v < strip.top * point.scale()
}

// Where a side that rises or falls past a place is level with it.
spec fn level_with(side: Side, place: Place) -> Probe {
  (from_v, to_v) = (side.from_v * place.scale - place.v, side.to_v * place.scale - place.v)
  if to_v > 0 { point_on(side, to_v, -from_v) } else { point_on(side, -to_v, from_v) }
}

proof fn scaling_keeps_sides(a: Int, b: Int, factor: Int) {
  require factor > 0
  claim (a < b) == (a * factor < b * factor)
}

// The side passes on the left just if the point that's level with the place is on its left.
proof fn passes_where_level(side: Side, place: Place, strip: Strip) {
  spec point = level_with(side, place)

  require place.scale > 0 and strip.bottom * place.scale < place.v < strip.top * place.scale

  claim if rise(side, place) != 0 { is_in_strip(side, point, strip) }
  claim passes(side, place)
    == if point.u * place.scale < place.u * point.scale() { rise(side, place) } else { 0 }

  if rise(side, place) != 0 {
    prove point.v * place.scale == place.v * point.scale()
    scaling_keeps_sides(strip.bottom * place.scale, place.v, point.scale())
    scaling_keeps_sides(place.v, strip.top * place.scale, point.scale())
  }
}

proof fn touches_itself(side: Side, point: Probe, strip: Strip) {
  require is_in_strip(side, point, strip)
  claim side.is_too_close(point, strip)
}

// Fractions compare with each other as they do with a third that's between them.
proof fn compare_through(point: Probe, place: Place, third: Fraction) {
  require point.scale() > 0 and place.scale > 0
  claim if is_left(point, third) and third.is_left_of(place.u, place.scale) {
    point.u * place.scale < place.u * point.scale()
  }

  claim if third.is_right_of(place.u, place.scale) and is_right(point, third) {
    place.u * point.scale() < point.u * place.scale
  }
}

proof fn stays_out(side: Side, left: Fraction, right: Fraction, strip: Strip, point: Probe) {
  require side.is_clear_of(left, right, strip) and is_in_strip(side, point, strip)
  claim is_left(point, left) or is_right(point, right)

  touches_itself(side, point, strip)
}

// A side can't get from the left of a rectangle to its right within the strip, since on the way it
// would pass through the rectangle.
proof fn cannot_jump(
  side: Side,
  left: Fraction,
  right: Fraction,
  strip: Strip,
  a: Probe,
  b: Probe,
) {
  require not right.is_at_most(left) and side.is_clear_of(left, right, strip)
  require is_in_strip(side, a, strip) and is_in_strip(side, b, strip)
  claim not (is_left(a, left) and is_right(b, right))

  if is_left(a, left) and is_right(b, right) {
    // This fraction, u / scale, is between the two.
    (u, scale) = (left.numerator() + right.numerator(), left.parts + right.parts)
    order_is_by_value(right, left)
    ratios_chain(a.u, a.scale(), left.numerator(), left.parts, u, scale)
    share_a = scale * b.u - u * b.scale()
    share_b = u * a.scale() - scale * a.u
    middle = blend(side, strip, a, b, share_a, share_b)

    // The shares were chosen to put that point at the fraction.
    prove scale * middle.u == u * middle.scale()
    ratios_chain(left.numerator(), left.parts, u, scale, middle.u, middle.scale())
    stays_out(side, left, right, strip, middle)
  }
}

// A point between two points of a side that are in the strip is in it too.
spec fn blend(side: Side, strip: Strip, a: Probe, b: Probe, share_a: Int, share_b: Int) -> Probe {
  require share_a > 0 and share_b > 0
  require is_in_strip(side, a, strip) and is_in_strip(side, b, strip)
  claim is_in_strip(side, result, strip)
  claim result.u == a.u * share_a + b.u * share_b
  claim result.scale() == a.scale() * share_a + b.scale() * share_b

  proof scaling_keeps_sides(strip.bottom * a.scale(), a.v, share_a)
  proof scaling_keeps_sides(a.v, strip.top * a.scale(), share_a)
  proof scaling_keeps_sides(strip.bottom * b.scale(), b.v, share_b)
  proof scaling_keeps_sides(b.v, strip.top * b.scale(), share_b)

  point_on(
    side,
    a.from_weight * share_a + b.from_weight * share_b,
    a.to_weight * share_a + b.to_weight * share_b,
  )
}

// The point is at the fraction, or on that hand of it.
spec fn is_left(point: Probe, left: Fraction) -> Bool {
  not left.is_left_of(point.u, point.scale())
}

spec fn is_right(point: Probe, right: Fraction) -> Bool {
  not right.is_right_of(point.u, point.scale())
}

proof fn keeps_to_one_hand(
  side: Side,
  left: Fraction,
  right: Fraction,
  strip: Strip,
  a: Probe,
  b: Probe,
) {
  require not right.is_at_most(left) and side.is_clear_of(left, right, strip)
  claim if is_in_strip(side, a, strip) and is_in_strip(side, b, strip) {
    is_left(a, left) == is_left(b, left)
  }

  if is_in_strip(side, a, strip) and is_in_strip(side, b, strip) {
    stays_out(side, left, right, strip, a)
    cannot_jump(side, left, right, strip, a, b)
    cannot_jump(side, left, right, strip, b, a)
  }
}

// To pass on the left of a place in a clear rectangle is to pass on the left of all of it.
proof fn passes_beside(side: Side, left: Fraction, right: Fraction, strip: Strip, place: Place) {
  spec point = level_with(side, place)

  require side.is_clear_of(left, right, strip) and place.is_within(left, right, strip)

  claim if rise(side, place) != 0 { is_in_strip(side, point, strip) }
  claim passes(side, place) == if is_left(point, left) { rise(side, place) } else { 0 }

  passes_where_level(side, place, strip)
  if rise(side, place) != 0 {
    stays_out(side, left, right, strip, point)
    compare_through(point, place, left)
    compare_through(point, place, right)
  }
}

// 1 or -1 for a corner that's on the left of the rectangle, and between the heights of a and b.
spec fn between(u: Int, v: Int, left: Fraction, a: Place, b: Place) -> Int {
  if not left.is_left_of(u, 1) { is_above(v, a) - is_above(v, b) } else { 0 }
}

proof fn between_is_in_strip(
  v: Int,
  left: Fraction,
  right: Fraction,
  strip: Strip,
  a: Place,
  b: Place,
) {
  require a.is_within(left, right, strip) and b.is_within(left, right, strip)
  claim if is_above(v, a) != is_above(v, b) { strip.bottom < v < strip.top }
}

// A side counts differently for two places in a clear rectangle only if it ends between them.
proof fn differs_by_ends(
  side: Side,
  left: Fraction,
  right: Fraction,
  strip: Strip,
  a: Place,
  b: Place,
) {
  require side.is_clear_of(left, right, strip)
  require a.is_within(left, right, strip) and b.is_within(left, right, strip)
  claim passes(side, a) - passes(side, b)
    == between(side.to_u, side.to_v, left, a, b) - between(side.from_u, side.from_v, left, a, b)

  order_is_by_value(right, left)
  ratios_chain(left.numerator(), left.parts, a.u, a.scale, right.numerator(), right.parts)
  (from, to) = (point_on(side, 1, 0), point_on(side, 0, 1))
  passes_beside(side, left, right, strip, a)
  passes_beside(side, left, right, strip, b)
  between_is_in_strip(side.from_v, left, right, strip, a, b)
  between_is_in_strip(side.to_v, left, right, strip, a, b)
  keeps_to_one_hand(side, left, right, strip, from, to)
  keeps_to_one_hand(side, left, right, strip, from, level_with(side, a))
  keeps_to_one_hand(side, left, right, strip, from, level_with(side, b))
  keeps_to_one_hand(side, left, right, strip, to, level_with(side, a))
  keeps_to_one_hand(side, left, right, strip, to, level_with(side, b))
  keeps_to_one_hand(side, left, right, strip, level_with(side, a), level_with(side, b))
}

// Along a chain of sides, what one adds by its end the next takes away by its start.
proof fn differences_cancel(
  sides: [Side],
  count: Int,
  left: Fraction,
  right: Fraction,
  strip: Strip,
  a: Place,
  b: Place,
) {
  require 1 <= count <= sides.size and is_closed(sides)
  require every side in sides { side.is_clear_of(left, right, strip) }
  require a.is_within(left, right, strip) and b.is_within(left, right, strip)
  decreases count
  claim winding(sides[..count], a) - winding(sides[..count], b)
    == between(sides[count - 1].to_u, sides[count - 1].to_v, left, a, b)
      - between(sides[0].from_u, sides[0].from_v, left, a, b)

  differs_by_ends(sides[count - 1], left, right, strip, a, b)
  if count > 1 {
    differences_cancel(sides, count - 1, left, right, strip, a, b)
  }
}
