// Works out how much of a row an edge blocks with its clearance. All of it is in whole numbers, so
// a unit that fits exactly is kept, and whatever has to be rounded is rounded away from the edge.

part lemmas/clearance

import ./roots { ceil_length, floor_sqrt }
import ./runs { Span }

// A point as the rows see it: u runs along them, and v across them.
pub data Spot { u: Int, v: Int }

// The band that one row covers.
pub data Strip { bottom: Int, top: Int }

// A vector that's square to some line. `length` is at least its true length.
type Normal { u: Int, v: Int, length: Int }
  claim @length >= 0 and @u * @u + @v * @v <= @length * @length

// A side of the outline or of an obstacle. Its two ends may be the same spot.
pub type Edge {
  pub readonly from: Spot,
  pub readonly to: Spot,
  pub readonly clearance: Size,
  // It points right, unless the edge is level.
  normal: Normal,
}

pub fn Edge.new(from: Spot, to: Spot, clearance: Size) -> Edge {
  (du, dv) = (to.u - from.u, to.v - from.v)
  normal = Normal { u: dv.abs(), v: if dv > 0 { -du } else { du }, length: ceil_length(du, dv) }
  Edge { from, to, clearance, normal }
}

// The heights between which the edge and its clearance lie.
pub fn Edge.lowest(self) -> Int { min(@from.v, @to.v) - @clearance }
pub fn Edge.highest(self) -> Int { max(@from.v, @to.v) + @clearance }

// The part of the strip that's too close to the edge. A unit may touch either end of it.
pub fn Edge.blocked(self, strip: Strip) -> Span? {
  claim @side().is_confined_to(result, strip)
  claim every free: Span {
    if result is none
        or (result is some(span) and (free.end <= span.start or span.end <= free.start)) {
      @side().is_clear_of(free.start, free.end, strip)
    }
  }

  proof stays_within_clearance(@side(), strip)
  proof mirror_keeps_distances(@side(), strip)
  if @highest() <= strip.bottom or strip.top <= @lowest() { return none }
  Span { start: -@mirrored().right_limit(strip), end: @right_limit(strip) }
}

fn Edge.mirrored(self) -> Edge {
  Edge {
    from: Spot { u: -@from.u, v: @from.v },
    to: Spot { u: -@to.u, v: @to.v },
    clearance: @clearance,
    normal: Normal { ..@normal, v: -@normal.v },
  }
}

// Where the strip becomes clear on the right of the edge. The edge and its clearance make a shape
// with straight sides and round ends. Any line that the shape lies behind gives a safe limit, and
// the tightest is upright, or runs along a side, or touches a round end where it leaves the strip.
fn Edge.right_limit(self, strip: Strip) -> Int {
  claim @is_clear_past(result, strip)

  proof stays_within_clearance(@side(), strip)
  var limit: i128 = max(@from.u, @to.u) + @clearance
  if @normal.u > 0 { limit = min(limit, @limit_behind(@normal, strip)) }
  if @tangent(@from, strip) is some(normal) { limit = min(limit, @limit_behind(normal, strip)) }
  if @tangent(@to, strip) is some(normal) { limit = min(limit, @limit_behind(normal, strip)) }
  Int(limit)
}

// The normal of the circle around `end` where it enters the strip, if `end` is just outside it.
fn Edge.tangent(self, end: Spot, strip: Strip) -> Normal? {
  v = if end.v < strip.bottom { strip.bottom - end.v } else { min(0, strip.top - end.v) }
  if v == 0 or v.abs() >= @clearance { return none }
  Normal { u: floor_sqrt(i128(@clearance) * @clearance - i128(v) * v), v, length: @clearance }
}

// The first position from which the whole strip is past a line that's square to `normal`, and is
// the edge's clearance beyond both of its ends.
fn Edge.limit_behind(self, normal: Normal, strip: Strip) -> i128 {
  require normal.u > 0
  claim @is_clear_past(result, strip)

  line = max(normal.dot(@from), normal.dot(@to)) + i128(@clearance) * normal.length
  nearest_side = if normal.v > 0 { strip.bottom } else { strip.top }
  limit = -(i128(normal.v) * nearest_side - line).floor_div(normal.u)
  prove every probe: Probe {
    if @side().is_too_close(probe, strip) { probe.u <= limit * probe.scale() }
  } by {
    stays_behind_line(@side(), strip, normal, line, limit, probe)
  }

  limit
}

fn Normal.dot(self, spot: Spot) -> i128 { i128(@u) * spot.u + i128(@v) * spot.v }

// An edge as the claims see it, with no limit on its numbers.
pub spec data Side { from_u: Int, from_v: Int, to_u: Int, to_v: Int, clearance: Int }

pub spec fn Edge.side(self) -> Side {
  Side { from_u: @from.u, from_v: @from.v, to_u: @to.u, to_v: @to.v, clearance: @clearance }
}

// Every point within this part of the strip is more than the clearance from every point of the
// side.
pub spec fn Side.is_clear_of(self, left: Int, right: Int, strip: Strip) -> Bool {
  opaque

  every probe: Probe {
    if left * probe.scale() < probe.u < right * probe.scale() { not @is_too_close(probe, strip) }
  }
}

// Whatever in the strip is too close to the side lies in this span. With no span, nothing is.
pub spec fn Side.is_confined_to(self, blocked: Span?, strip: Strip) -> Bool {
  every probe: Probe {
    if @is_too_close(probe, strip) {
      blocked is some(span) and span.start * probe.scale() <= probe.u <= span.end * probe.scale()
    }
  }
}

// Any two points with fractional coordinates, the first of which is on an edge. It's the average of
// the edge's ends with these weights. The second is (u, v) divided by the weights' sum.
pub spec data Probe { from_weight: Int, to_weight: Int, u: Int, v: Int }

pub spec fn Probe.scale(self) -> Int { @from_weight + @to_weight }

// The probe's second point is within the strip, and no farther than the clearance from its first.
// With no clearance, that means that the edge passes through the point.
pub spec fn Side.is_too_close(self, probe: Probe, strip: Strip) -> Bool {
  du = probe.u - (probe.from_weight * @from_u + probe.to_weight * @to_u)
  dv = probe.v - (probe.from_weight * @from_v + probe.to_weight * @to_v)
  reach = @clearance * probe.scale()
  probe.from_weight >= 0
    and probe.to_weight >= 0
    and probe.scale() > 0
    and strip.bottom * probe.scale() < probe.v < strip.top * probe.scale()
    and du * du + dv * dv <= reach * reach
}

spec fn Edge.is_clear_past(self, limit: Int, strip: Strip) -> Bool {
  every probe: Probe {
    if @side().is_too_close(probe, strip) { probe.u <= limit * probe.scale() }
  }
}
