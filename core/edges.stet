// Works out how much of a row an edge blocks with its clearance. All of it is in whole numbers, so
// a unit that fits exactly is kept, and whatever has to be rounded is rounded away from the edge.

import ./roots { ceil_length, floor_sqrt }
import ./runs { Span }

// A point as the rows see it: u runs along them, and v across them.
pub data Spot { u: Int, v: Int }

// The band that one row covers.
pub data Strip { bottom: Int, top: Int }

// A vector that's square to some line. `length` is at least its true length.
type Normal { u: Int, v: Int, length: Int }

// A side of the outline or of an obstacle. Its two ends may be the same spot.
pub type Edge {
  pub readonly from: Spot,
  pub readonly to: Spot,
  pub readonly clearance: Size,
  // It points right, unless the edge is level.
  normal: Normal,
}

pub fn Edge.new(from: Spot, to: Spot, clearance: Size) -> Edge {
  (du, dv) = (to.u - from.u, to.v - from.v)
  normal = Normal { u: dv.abs(), v: if dv > 0 { -du } else { du }, length: ceil_length(du, dv) }
  Edge { from, to, clearance, normal }
}

// The heights between which the edge and its clearance lie.
pub fn Edge.lowest(self) -> Int { min(@from.v, @to.v) - @clearance }
pub fn Edge.highest(self) -> Int { max(@from.v, @to.v) + @clearance }

// The part of the strip that's too close to the edge. A unit may touch either end of it.
pub fn Edge.blocked(self, strip: Strip) -> Span? {
  if @highest() <= strip.bottom or strip.top <= @lowest() { return none }
  Span { start: -@mirrored().right_limit(strip), end: @right_limit(strip) }
}

fn Edge.mirrored(self) -> Edge {
  Edge {
    from: Spot { u: -@from.u, v: @from.v },
    to: Spot { u: -@to.u, v: @to.v },
    clearance: @clearance,
    normal: Normal { ..@normal, v: -@normal.v },
  }
}

// Where the strip becomes clear on the right of the edge. The edge and its clearance make a shape
// with straight sides and round ends. Any line that the shape lies behind gives a safe limit, and
// the tightest is upright, or runs along a side, or touches a round end where it leaves the strip.
fn Edge.right_limit(self, strip: Strip) -> Int {
  var limit: i128 = max(@from.u, @to.u) + @clearance
  if @normal.u > 0 { limit = min(limit, @limit_behind(@normal, strip)) }
  if @tangent(@from, strip) is some(normal) { limit = min(limit, @limit_behind(normal, strip)) }
  if @tangent(@to, strip) is some(normal) { limit = min(limit, @limit_behind(normal, strip)) }
  Int(limit)
}

// The normal of the circle around `end` where it enters the strip, if `end` is just outside it.
fn Edge.tangent(self, end: Spot, strip: Strip) -> Normal? {
  v = if end.v < strip.bottom { strip.bottom - end.v } else { min(0, strip.top - end.v) }
  if v == 0 or v.abs() >= @clearance { return none }
  Normal { u: floor_sqrt(i128(@clearance) * @clearance - i128(v) * v), v, length: @clearance }
}

// The first position from which the whole strip is past a line that's square to `normal`, and is
// the edge's clearance beyond both of its ends.
fn Edge.limit_behind(self, normal: Normal, strip: Strip) -> i128 {
  line = max(normal.dot(@from), normal.dot(@to)) + i128(@clearance) * normal.length
  nearest_side = if normal.v > 0 { strip.bottom } else { strip.top }
  -(i128(normal.v) * nearest_side - line).floor_div(normal.u)
}

fn Normal.dot(self, spot: Spot) -> i128 { i128(@u) * spot.u + i128(@v) * spot.v }
