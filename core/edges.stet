// Works out how much of a row an edge blocks with its clearance. Only square roots are rounded,
// and always away from the edge, so a unit that fits exactly is kept.

part lemmas/clearance

import ./marks { Fraction, Mark, beyond_both, earlier }
import ./roots { ceil_length, floor_sqrt }
import ./runs { Span }

// A point as the rows see it: u runs along them, and v across them.
pub data Spot { u: Int, v: Int }

// The band that one row covers.
pub data Strip { bottom: Int, top: Int }

// A vector that's square to some line. `length` is at least its true length.
type Normal { u: Int, v: Int, length: Int }
  claim @length >= 0 and @u * @u + @v * @v <= @length * @length

// A side of the outline or of an obstacle. Its two ends may be the same spot.
pub type Edge {
  pub readonly from: Spot,
  pub readonly to: Spot,
  pub readonly clearance: Size,
  // It points right, unless the edge is level.
  normal: Normal,
}

pub fn Edge.new(from: Spot, to: Spot, clearance: Size) -> Edge {
  (du, dv) = (to.u - from.u, to.v - from.v)
  normal = Normal { u: dv.abs(), v: if dv > 0 { -du } else { du }, length: ceil_length(du, dv) }
  Edge { from, to, clearance, normal }
}

pub fn Edge.without_clearance(self) -> Edge { Edge { ..self, clearance: 0 } }

// The heights between which the edge and its clearance lie.
pub fn Edge.lowest(self) -> Int { min(@from.v, @to.v) - @clearance }
pub fn Edge.highest(self) -> Int { max(@from.v, @to.v) + @clearance }

// The part of the strip that's too close to the edge. A unit may touch either end of it.
pub fn Edge.blocked(self, strip: Strip) -> Span? {
  claim @side().is_confined_to(result, strip)
  claim every free: Span {
    if result is none or (result is some(span) and span.misses(free)) {
      @side().is_clear_of(free.start.exact(), free.end.exact(), strip)
    }
  } by {
    clear_outside_span(@side(), result, strip, free)
  }

  proof stays_within_clearance(@side(), strip)
  proof mirror_keeps_distances(@side(), strip)
  if @highest() <= strip.bottom or strip.top <= @lowest() { return none }
  Span { start: @mirrored().right_limit(strip).negated(), end: @right_limit(strip) }
}

fn Edge.mirrored(self) -> Edge {
  Edge {
    from: Spot { u: -@from.u, v: @from.v },
    to: Spot { u: -@to.u, v: @to.v },
    clearance: @clearance,
    normal: Normal { ..@normal, v: -@normal.v },
  }
}

// Where the strip becomes clear on the right of the edge. The edge and its clearance make a shape
// with straight sides and round ends. Any line that the shape lies behind gives a safe limit, and
// the tightest is upright, or runs along a side, or touches a round end where it leaves the strip.
fn Edge.right_limit(self, strip: Strip) -> Mark {
  claim @is_clear_past(result, strip)

  proof stays_within_clearance(@side(), strip)
  var limit = Mark(max(@from.u, @to.u) + @clearance)
  if @normal.u > 0 and @normal.v != 0 { limit = @tightened(limit, @normal, strip) }
  if @tangent(@from, strip) is some(normal) { limit = @tightened(limit, normal, strip) }
  if @tangent(@to, strip) is some(normal) { limit = @tightened(limit, normal, strip) }
  limit
}

// The normal of the circle around `end` where it enters the strip, if `end` is just outside it.
fn Edge.tangent(self, end: Spot, strip: Strip) -> Normal? {
  v = if end.v < strip.bottom { strip.bottom - end.v } else { min(0, strip.top - end.v) }
  if v == 0 or v.abs() >= @clearance { return none }
  Normal { u: floor_sqrt(i128(@clearance) * @clearance - i128(v) * v), v, length: @clearance }
}

// Brings `limit` back to where the whole strip is past a line, if that's earlier. The line is
// square to `normal`, and is the edge's clearance beyond both of its ends.
fn Edge.tightened(self, limit: Mark, normal: Normal, strip: Strip) -> Mark {
  require normal.u > 0
  proved require @is_clear_past(limit, strip)
  claim @is_clear_past(result, strip)

  line = max(normal.dot(@from), normal.dot(@to)) + i128(@clearance) * normal.length
  nearest_side = if normal.v > 0 { strip.bottom } else { strip.top }
  numerator = line - i128(normal.v) * nearest_side

  // A line that's almost level can leave the strip too far away for a Mark.
  if numerator >= i128(limit.whole + 1) * normal.u { return limit }
  behind = Mark.of(numerator, normal.u)
  prove every probe: Probe {
    if @side().is_too_close(probe, strip) { not behind.exact().is_left_of(probe.u, probe.scale()) }
  } by {
    stays_behind_line(@side(), strip, normal, line, numerator, probe)
  }

  earlier(limit, behind)
}

fn Normal.dot(self, spot: Spot) -> i128 { i128(@u) * spot.u + i128(@v) * spot.v }

// An edge as the claims see it, with no limit on its numbers.
pub spec data Side { from_u: Int, from_v: Int, to_u: Int, to_v: Int, clearance: Int }

pub spec fn Edge.side(self) -> Side {
  Side { from_u: @from.u, from_v: @from.v, to_u: @to.u, to_v: @to.v, clearance: @clearance }
}

pub spec fn Side.bare(self) -> Side { Side { ..self, clearance: 0 } }

// Every point within this part of the strip is more than the clearance from every point of the
// side.
pub spec fn Side.is_clear_of(self, left: Fraction, right: Fraction, strip: Strip) -> Bool {
  opaque

  every probe: Probe {
    if probe.is_between(left, right) { not @is_too_close(probe, strip) }
  }
}

// Some point of the side is strictly between the two, at any height.
pub spec fn Side.passes_between(self, left: Fraction, right: Fraction) -> Bool {
  opaque

  any probe: Probe { @has_point_at(probe) and probe.is_between(left, right) }
}

// The probe's first point is on the side, and is as far along the rows as its second.
spec fn Side.has_point_at(self, probe: Probe) -> Bool {
  probe.from_weight >= 0
    and probe.to_weight >= 0
    and probe.scale() > 0
    and probe.u == probe.from_weight * @from_u + probe.to_weight * @to_u
}

// Whatever in the strip is too close to the side lies in this span. With no span, nothing is.
pub spec fn Side.is_confined_to(self, blocked: Span?, strip: Strip) -> Bool {
  every probe: Probe {
    if @is_too_close(probe, strip) {
      blocked is some(span)
        and not span.start.exact().is_right_of(probe.u, probe.scale())
        and not span.end.exact().is_left_of(probe.u, probe.scale())
    }
  }
}

// Any two points with fractional coordinates, the first of which is on an edge. It's the average of
// the edge's ends with these weights. The second is (u, v) divided by the weights' sum.
pub spec data Probe { from_weight: Int, to_weight: Int, u: Int, v: Int }

pub spec fn Probe.scale(self) -> Int { @from_weight + @to_weight }

pub spec fn Probe.is_between(self, left: Fraction, right: Fraction) -> Bool {
  left.is_left_of(@u, @scale()) and right.is_right_of(@u, @scale())
}

// The probe's second point is within the strip, and no farther than the clearance from its first.
// With no clearance, that means that the edge passes through the point.
pub spec fn Side.is_too_close(self, probe: Probe, strip: Strip) -> Bool {
  du = probe.u - (probe.from_weight * @from_u + probe.to_weight * @to_u)
  dv = probe.v - (probe.from_weight * @from_v + probe.to_weight * @to_v)
  reach = @clearance * probe.scale()
  probe.from_weight >= 0
    and probe.to_weight >= 0
    and probe.scale() > 0
    and strip.bottom * probe.scale() < probe.v < strip.top * probe.scale()
    and du * du + dv * dv <= reach * reach
}

spec fn Edge.is_clear_past(self, limit: Mark, strip: Strip) -> Bool {
  every probe: Probe {
    if @side().is_too_close(probe, strip) { not limit.exact().is_left_of(probe.u, probe.scale()) }
  }
}
