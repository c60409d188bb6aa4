// Says what it means to be inside a ring, for the claims to use. None of this is ever run.

part lemmas/crossings

import ./edges { Probe, Side, Strip, part_is_clear }
import ./marks { Fraction, beyond_both, middle_is_apart, order_is_by_value, ratios_chain }
import ./runs { Span }

// Any point with fractional coordinates: it's (u, v) divided by the scale.
pub spec data Place { u: Int, v: Int, scale: Int }

pub spec fn Place.is_within(self, left: Fraction, right: Fraction, strip: Strip) -> Bool {
  @scale > 0
    and left.is_left_of(@u, @scale)
    and right.is_right_of(@u, @scale)
    and strip.bottom * @scale < @v < strip.top * @scale
}

// The middle of the square of side 1 whose lower left corner is (u, v).
pub spec fn middle_of(u: Int, v: Int) -> Place { Place { u: 2 * u + 1, v: 2 * v + 1, scale: 2 } }

// How many times a ring with these sides goes clockwise round the place. It's inside unless
// that's 0.
pub spec fn winding(sides: [Side], place: Place) -> Int { sides.sum(side => passes(side, place)) }

// 1 if the side passes up on the left of the place, -1 if it passes down on its left, and else 0.
pub spec fn passes(side: Side, place: Place) -> Int {
  opaque

  (from_u, from_v) = (side.from_u * place.scale - place.u, side.from_v * place.scale - place.v)
  (to_u, to_v) = (side.to_u * place.scale - place.u, side.to_v * place.scale - place.v)
  turn = from_u * to_v - to_u * from_v
  if from_v <= 0 < to_v and turn < 0 { 1 } else if to_v <= 0 < from_v and turn > 0 { -1 } else { 0 }
}

// 1 if the side passes up through the place's height, -1 if it passes down, and else 0.
pub spec fn rise(side: Side, place: Place) -> Int {
  is_above(side.to_v, place) - is_above(side.from_v, place)
}

spec fn is_above(v: Int, place: Place) -> Int { Int(v * place.scale > place.v) }

// The ring winds around every point within this part of the strip, and its sides keep clear of it.
pub spec fn lies_inside(ring: [Side], left: Fraction, right: Fraction, strip: Strip) -> Bool {
  (every side in ring { side.is_clear_of(left, right, strip) }) and every place: Place {
    if place.is_within(left, right, strip) { winding(ring, place) != 0 }
  }
}

// The ring winds around no point within this part of the strip, and its sides keep clear of it.
pub spec fn lies_outside(ring: [Side], left: Fraction, right: Fraction, strip: Strip) -> Bool {
  (every side in ring { side.is_clear_of(left, right, strip) }) and every place: Place {
    if place.is_within(left, right, strip) { winding(ring, place) == 0 }
  }
}

// Each side starts where the one before it ends, and the first starts where the last one ends.
pub spec fn is_closed(sides: [Side]) -> Bool {
  every at in 0..sides.size {
    next = sides[if at + 1 < sides.size { at + 1 } else { 0 }]
    sides[at].to_u == next.from_u and sides[at].to_v == next.from_v
  }
}

// A rectangle that no side of a ring enters is wholly inside that ring, or wholly outside it.
pub proof fn winds_alike(
  sides: [Side],
  left: Fraction,
  right: Fraction,
  strip: Strip,
  a: Place,
  b: Place,
) {
  require is_closed(sides)
  require every side in sides { side.is_clear_of(left, right, strip) }
  require a.is_within(left, right, strip) and b.is_within(left, right, strip)
  claim winding(sides, a) == winding(sides, b)

  if sides.size > 0 {
    differences_cancel(sides, sides.size, left, right, strip, a, b)
  }
}

// A side that crosses a strip passes on the left of all that's beyond the span that it blocks, and
// of nothing that comes before that span.
pub proof fn passes_in_span(side: Side, blocked: Span?, strip: Strip, u: Int) {
  spec place = middle_of(u, strip.bottom)
  spec crossing = Int(side.to_v > strip.bottom) - Int(side.from_v > strip.bottom)

  require strip.bottom < strip.top and side.is_confined_to(blocked, strip)

  claim if blocked is none { passes(side, place) == 0 }
  claim if blocked is some(span) and u < span.start.whole { passes(side, place) == 0 }
  claim if blocked is some(span) and span.end.whole < u { passes(side, place) == crossing }

  point = level_with(side, place)
  passes_where_level(side, place, strip)
  if crossing != 0 {
    touches_itself(side, point, strip)
    if blocked is some(span) {
      compare_through(point, place, span.start.exact())
      compare_through(point, place, span.end.exact())
      middle_is_apart(span.start.exact(), u)
      middle_is_apart(span.end.exact(), u)
    }
  }
}

pub proof fn part_lies_alike(
  ring: [Side],
  strip: Strip,
  start: Fraction,
  end: Fraction,
  left: Fraction,
  right: Fraction,
) {
  require start.is_at_most(left) and right.is_at_most(end)
  claim if lies_inside(ring, start, end, strip) { lies_inside(ring, left, right, strip) }
  claim if lies_outside(ring, start, end, strip) { lies_outside(ring, left, right, strip) }

  prove every side in ring {
    if side.is_clear_of(start, end, strip) { side.is_clear_of(left, right, strip) }
  } by {
    part_is_clear(side, strip, start, end, left, right)
  }

  prove every place: Place {
    if place.is_within(left, right, strip) { place.is_within(start, end, strip) }
  } by {
    beyond_both(start, left, place.u, place.scale)
    beyond_both(right, end, place.u, place.scale)
  }
}
