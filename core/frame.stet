// Turns the site so that its rows are level, without rounding any of its corners.

import ./edges { Side, Spot, Strip }
import ./marks { Fraction, Mark }
import ./roots { ceil_length }
import ./site { Line, Point, Site, max_coordinate, max_length }
import ./winding { is_closed, lies_inside, lies_outside, part_lies_alike }

// A place on the site, in the caller's coordinates.
pub data Position { x: F64, y: F64 }

// The rows run along (dx, dy). A spot's u and v are dot products with that vector, so they're whole
// numbers, and distances between spots are magnified by its length. `scale` is that length rounded
// up, so a size or a clearance never shrinks. The vector is made as long as the arithmetic allows,
// so neither grows by more than one part in 10^8.
pub type Frame { origin: Point, dx: Int, dy: Int, pub readonly scale: Int }
  claim @scale >= max_length and max_length * max_length <= @magnification() <= @scale * @scale

// Parallel vectors give equal frames, whose rows run rightward, or else straight up.
pub fn Frame.new(origin: Point, x: Int, y: Int) -> Frame {
  require 0 < max(x.abs(), y.abs()) <= 2 * max_length
  claim result.runs_along(x, y)

  sign = if x == 0 { y.sign() } else { x.sign() }
  divisor = x.gcd(y)
  (step_x, step_y) = (sign * x / divisor, sign * y / divisor)
  proof multiples_are_parallel(x, y, sign, divisor, step_x, step_y)
  steps = 2 * max_length / max(step_x, step_y.abs())
  (dx, dy) = (step_x * steps, step_y * steps)
  proof stays_long(step_x, step_y, steps)
  Frame { origin, dx, dy, scale: ceil_length(dx, dy) }
}

// A frame along each side of the outline and one square to it, with the longest sides first and no
// repeats. Only that many sides are used if `side_limit` is given.
pub fn frames_of(outline: [Point], side_limit: Int?) -> List<Frame> {
  require every corner in outline {
    max((corner.x - outline[0].x).abs(), (corner.y - outline[0].y).abs()) <= max_length
  }

  claim every side in steps_round(outline) {
    if side != (0, 0) and is_among_longest(side, steps_round(outline), side_limit) {
      (any frame in result { frame.runs_along(side.0, side.1) })
        and any frame in result { frame.runs_along(-side.1, side.0) }
    }
  }

  claim every frame in result { frame.follows_any(steps_round(outline)) }
  claim every j in 0..result.size {
    every i in 0..j { result[i] != result[j] }
  }

  var sides = List.filled_by(outline.size, at => {
    next = outline[(at + 1) % outline.size]
    (next.x - outline[at].x, next.y - outline[at].y)
  })

  prove sides == steps_round(outline)
  sides.retain(side => side != (0, 0))
  prove every side in sides { max(side.0.abs(), side.1.abs()) <= 2 * max_length }
  prove every side in sides { longest_first(side) returns _ }
  sides.sort_by_int(longest_first)
  spec sorted = sides
  prove every side in sorted { longest_first(side) returns _ }
  prove sorted.sorted((a, b) => longest_first(a) < longest_first(b))
  prove sorted.sorted((a, b) => squared_length(a) > squared_length(b))
  if side_limit is some(limit) { sides.truncate(limit) }
  prove every side in steps_round(outline) {
    if side != (0, 0) and is_among_longest(side, steps_round(outline), side_limit) {
      sides.has(side)
    }
  } by {
    prove count_as_long(sorted, side) <= count_as_long(steps_round(outline), side)
    if sorted.find(side) is some(at) { longer_come_first(sorted, at) }
  }

  prove every side in sides { side != (0, 0) and steps_round(outline).has(side) }
  var frames = Set<Frame>()
  for at, (x, y) in sides {
    invariant every frame in frames { frame.follows_any(steps_round(outline)) }
    invariant every side in sides[..at] {
      (any frame in frames { frame.runs_along(side.0, side.1) })
        and any frame in frames { frame.runs_along(-side.1, side.0) }
    }

    frames.add(Frame.new(outline[0], x, y))
    frames.add(Frame.new(outline[0], -y, x))
  }

  frames.keys()
}

fn longest_first(side: (Int, Int)) -> Int {
  claim result == -squared_length(side)

  -(side.0 * side.0 + side.1 * side.1)
}

pub fn Frame.spot(self, point: Point) -> Spot {
  (x, y) = (point.x - @origin.x, point.y - @origin.y)
  Spot { u: x * @dx + y * @dy, v: y * @dx - x * @dy }
}

// One of the caller's lengths, as a distance between spots.
pub fn Frame.scaled(self, length: Int) -> Int { length * @scale }

pub fn Frame.unscaled(self, distance: Int) -> F64 { quotient(distance, @scale) }

pub fn Frame.position(self, u: Mark, v: Int) -> Position {
  claim @locates(result, u.exact(), v)

  square = @dx * @dx + @dy * @dy
  x = i128(@origin.x) * square + u.times(@dx) - i128(v) * @dy
  y = i128(@origin.y) * square + u.times(@dy) + i128(v) * @dx
  proof wholes_come_out(@origin.x * square - v * @dy, u.exact().numerator() * @dx, u.exact().parts)
  proof wholes_come_out(@origin.y * square + v * @dx, u.exact().numerator() * @dy, u.exact().parts)
  prove x == @x(u.exact(), v).floor_div(u.exact().parts)
  prove y == @y(u.exact(), v).floor_div(u.exact().parts)
  Position { x: quotient(x, square), y: quotient(y, square) }
}

// Degrees from the x axis toward the y axis: more than -90, and at most 90.
pub fn Frame.angle(self) -> F64 { F64(@dy).atan2(F64(@dx)).to_degrees() }

// Divides before converting, so that a whole answer comes out exactly.
fn quotient(numerator: i128, denominator: Int) -> F64 {
  claim is_close(result, numerator, denominator)

  whole = Int(numerator / denominator)
  F64(whole) + F64(Int(numerator - i128(whole) * denominator)) / F64(denominator)
}

pub spec fn Frame.runs_along(self, x: Int, y: Int) -> Bool { @dx * y == @dy * x }

// The whole line is equally far along the rows.
pub spec fn Frame.is_square_to(self, line: Line) -> Bool { @u(line.from) == @u(line.to) }

// The vector from each corner to the next.
spec fn steps_round(corners: [Point]) -> [(Int, Int)] {
  range_list(0, corners.size).map(at => {
    next = corners[(at + 1) % corners.size]
    (next.x - corners[at].x, next.y - corners[at].y)
  })
}

// The side is within the limit, however its ties with other sides are settled.
spec fn is_among_longest(side: (Int, Int), sides: [(Int, Int)], side_limit: Int?) -> Bool {
  if side_limit is some(limit) { count_as_long(sides, side) <= limit }
}

spec fn count_as_long(sides: [(Int, Int)], side: (Int, Int)) -> Int {
  sides.count(other => squared_length(other) >= squared_length(side))
}

spec fn squared_length(side: (Int, Int)) -> Int { side.0 * side.0 + side.1 * side.1 }

spec fn Frame.follows_any(self, sides: [(Int, Int)]) -> Bool {
  any side in sides {
    side != (0, 0) and (@runs_along(side.0, side.1) or @runs_along(-side.1, side.0))
  }
}

proof fn multiples_are_parallel(x: Int, y: Int, sign: Int, divisor: Int, a: Int, b: Int) {
  require divisor > 0 and a * divisor == sign * x and b * divisor == sign * y
  claim a * y == b * x
}

proof fn stays_long(x: Int, y: Int, steps: Int) {
  require x >= 0 and 0 < max(x, y.abs()) <= 2 * max_length
  require steps == 2 * max_length / max(x, y.abs())
  claim (x * steps) * (x * steps) + (y * steps) * (y * steps) >= max_length * max_length

  // Going by the longer of the two keeps the search short.
  longer = max(x, y.abs()) * steps
  prove longer >= max_length
  prove longer * longer >= max_length * max_length
}

proof fn wholes_come_out(whole: Int, rest: Int, parts: Int) {
  require parts > 0
  claim (whole * parts + rest).floor_div(parts) == whole + rest.floor_div(parts)
}

proof fn longer_come_first(sides: [(Int, Int)], at: Int) {
  require 0 <= at < sides.size
  require sides.sorted((a, b) => squared_length(a) > squared_length(b))
  claim count_as_long(sides, sides[at]) > at
}

// The side from a to b as the rows see it, with a clearance in the caller's unit.
pub spec fn Frame.side(self, a: Point, b: Point, clearance: Int) -> Side {
  Side { from_u: @u(a), from_v: @v(a), to_u: @u(b), to_v: @v(b), clearance: clearance * @scale }
}

// The sides of a ring with these corners, in order.
pub spec fn Frame.sides(self, corners: [Point], clearance: Int) -> [Side] {
  claim is_closed(result)

  range_list(0, corners.size)
    .map(at => @side(corners[at], corners[(at + 1) % corners.size], clearance))
}

// This part of the strip is wholly inside the outline and outside every obstacle, and keeps the
// setback and every clearance.
pub spec fn Frame.has_room(
  self,
  site: Site,
  left: Fraction,
  right: Fraction,
  strip: Strip,
) -> Bool {
  opaque

  lies_inside(@sides(site.outline, site.setback), left, right, strip)
    and every obstacle in site.obstacles {
      lies_outside(@sides(obstacle.corners, obstacle.clearance), left, right, strip)
    }
}

// Between `from` and `to` there's a rectangle of this width, as deep as the strip, that no obstacle
// enters or covers.
pub spec fn Frame.has_aisle(
  self,
  site: Site,
  from: Fraction,
  to: Fraction,
  width: Int,
  strip: Strip,
) -> Bool {
  opaque

  any left: Fraction {
    right = left.plus(width * @scale)
    from.is_at_most(left) and right.is_at_most(to) and every obstacle in site.obstacles {
      lies_outside(@sides(obstacle.corners, 0), left, right, strip)
    }
  }
}

// An obstacle enters the endless strip between these two, which is square to the rows. It can't do
// that without one of its sides doing so.
pub spec fn Frame.is_obstructed(self, site: Site, left: Fraction, right: Fraction) -> Bool {
  any obstacle in site.obstacles {
    any side in @sides(obstacle.corners, 0) { side.passes_between(left, right) }
  }
}

pub proof fn part_has_room(
  frame: Frame,
  site: Site,
  strip: Strip,
  start: Fraction,
  end: Fraction,
  left: Fraction,
  right: Fraction,
) {
  require frame.has_room(site, start, end, strip)
    and start.is_at_most(left)
    and right.is_at_most(end)
  claim frame.has_room(site, left, right, strip)

  part_lies_alike(frame.sides(site.outline, site.setback), strip, start, end, left, right)
  prove every obstacle in site.obstacles {
    lies_outside(frame.sides(obstacle.corners, obstacle.clearance), left, right, strip)
  } by {
    part_lies_alike(
      frame.sides(obstacle.corners, obstacle.clearance),
      strip,
      start,
      end,
      left,
      right,
    )
  }
}

pub spec fn Frame.u(self, point: Point) -> Int {
  (point.x - @origin.x) * @dx + (point.y - @origin.y) * @dy
}

pub spec fn Frame.v(self, point: Point) -> Int {
  (point.y - @origin.y) * @dx - (point.x - @origin.x) * @dy
}

// The position is where the spot (u, v) lies on the site, as nearly as floats can say. Rounding
// down moves it by less than one over the magnification, which is at most 10^-16.
pub spec fn Frame.locates(self, position: Position, u: Fraction, v: Int) -> Bool {
  opaque

  is_close(position.x, @x(u, v).floor_div(u.parts), @magnification())
    and is_close(position.y, @y(u, v).floor_div(u.parts), @magnification())
}

spec fn Frame.magnification(self) -> Int { @dx * @dx + @dy * @dy }

// A spot's exact x and y are these, divided by the magnification and by u's parts.
spec fn Frame.x(self, u: Fraction, v: Int) -> Int {
  (@origin.x * @magnification() - v * @dy) * u.parts + u.numerator() * @dx
}

spec fn Frame.y(self, u: Fraction, v: Int) -> Int {
  (@origin.y * @magnification() + v * @dx) * u.parts + u.numerator() * @dy
}

// The float is within a thousandth of the fraction, if that's in the range of a site's coordinates.
spec fn is_close(value: F64, numerator: Int, denominator: Int) -> Bool {
  if denominator > 0 and (numerator / denominator).abs() <= max_coordinate {
    (whole, rest) = (numerator / denominator, numerator % denominator)
    (value - F64(whole) - F64(rest) / F64(denominator)).abs() <= 0.001
  }
}

// A spot's exact position is the one that the frame turns into that spot.
pub proof fn turns_back(frame: Frame, u: Fraction, v: Int) {
  spec x = frame.x(u, v) - frame.origin.x * frame.magnification() * u.parts
  spec y = frame.y(u, v) - frame.origin.y * frame.magnification() * u.parts

  claim x * frame.dx + y * frame.dy == u.numerator() * frame.magnification()
  claim y * frame.dx - x * frame.dy == v * u.parts * frame.magnification()
}

// A frame magnifies every distance alike, and by no more than its scale.
pub proof fn keeps_shapes(frame: Frame, a: Point, b: Point) {
  spec magnification = frame.magnification()
  spec du = frame.u(a) - frame.u(b)
  spec dv = frame.v(a) - frame.v(b)

  claim du * du + dv * dv == ((a.x - b.x) * (a.x - b.x) + (a.y - b.y) * (a.y - b.y)) * magnification
  claim 0 < magnification <= frame.scale * frame.scale
}
