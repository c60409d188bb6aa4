// Says where the lanes may lie in one direction, and which of them an obstacle blocks.

import ./blocks { Blocks }
import ../edges { Side, passes_by_ends }
import ../frame { Frame }
import ../marks { Fraction, Mark }
import ../runs { RunRules, Span }
import ../site { Lanes, Point, Site }

// What the caller asked of the lanes, as it looks in one frame.
pub type LaneRules {
  // Where lane 0 ends with no shift. That's the site's near end, or half a lane past the line.
  origin: Mark,
  // This is none if the caller gave a line.
  shifting: Shifting?,
  pub readonly only_clear: Bool,
  shadows: List<Shadow>,
}

// `length` is the distance from the site's near end to its far end.
data Shifting { steps: Int, length: Int }

// How far a side of an obstacle reaches along the rows. A lane has no ends, so that's all that
// decides whether the side enters it.
data Shadow { from: Int, to: Int }

pub fn LaneRules.new(site: Site, lanes: Lanes, frame: Frame, rules: RunRules) -> LaneRules {
  claim result.is_for(site, lanes, frame, rules)

  shadows = shadows_in(site, frame)
  if lanes.line is some(line) {
    origin = Mark.of(2 * frame.spot(line.from).u + rules.aisle, 2)
    return LaneRules { origin, shifting: none, only_clear: lanes.only_clear, shadows }
  }

  (near, far) = ends_of(site, frame)
  shifting = Shifting { steps: lanes.steps, length: far - near }
  LaneRules { origin: Mark(near), shifting: shifting, only_clear: lanes.only_clear, shadows }
}

// The site's near end, and its far end.
fn ends_of(site: Site, frame: Frame) -> (Int, Int) {
  claim are_ends(result.0, result.1, site, frame)

  places = site.outline.map(corner => frame.spot(corner).u)
  nearest = places.min() else panic("an outline has corners")
  furthest = places.max() else panic("an outline has corners")
  setback = frame.scaled(site.setback)
  (nearest + setback, furthest - setback)
}

fn shadows_in(site: Site, frame: Frame) -> List<Shadow> {
  claim are_cast_by(result, site, frame)

  site.obstacles.flat_map(obstacle => shadows_of(obstacle.corners, frame))
}

fn shadows_of(corners: [Point], frame: Frame) -> List<Shadow> {
  claim result.size == corners.size
  claim every at, side in frame.sides(corners, 0) { result[at].is_of(side) }

  List.filled_by(corners.size, at => {
    (a, b) = (frame.spot(corners[at]).u, frame.spot(corners[(at + 1) % corners.size]).u)
    Shadow { from: min(a, b), to: max(a, b) }
  })
}

// The shifts to try, from the smallest up: the even steps, and the one that ends a block at the far
// end.
pub fn LaneRules.shifts(self, rules: RunRules) -> List<i128> {
  claim result.strictly_sorted((a, b) => a < b)
  claim every shift: i128 { result.has(shift) == @tries(shift, rules) }

  Shifting { steps, length } = @shifting else return [0]

  // The period is divided first, since the longest would overflow if it were multiplied.
  period = rules.period()
  (stride, rest) = (period / steps, period % steps)
  var shifts = List.filled_by(steps, step => stride * step + rest * step / steps)
  prove every step in 0..steps { shifts[step] == period * step / steps } by {
    divides_in_parts(period, steps, step)
  }

  shifts.push((length - rules.block()).floor_mod(period))
  spec unsorted = shifts
  prove every shift in unsorted { @tries(shift, rules) }
  shifts.sort()
  shifts.dedup()
  prove every shift in shifts { unsorted.has(shift) }
  shifts
}

pub fn LaneRules.blocks_at(self, shift: i128) -> Blocks {
  claim result.origin == @origin and result.shift == shift

  Blocks { origin: @origin, shift }
}

// Whether lane 0 is centered on a line that the caller gave.
pub fn LaneRules.has_line(self) -> Bool { @shifting is none }

// An obstacle may touch a lane without blocking it.
pub fn LaneRules.is_blocked(self, lane: Span) -> Bool {
  claim result == @is_shaded(lane.start.exact(), lane.end.exact())

  @shadows.any(
    shadow => Mark(shadow.from).is_before(lane.end) and lane.start.is_before(Mark(shadow.to))
  )
}

pub spec fn LaneRules.is_for(
  self,
  site: Site,
  lanes: Lanes,
  frame: Frame,
  rules: RunRules,
) -> Bool {
  origin = @origin.exact()
  @only_clear == lanes.only_clear
    and @has_line() == (lanes.line is not none)
    and are_cast_by(@shadows, site, frame)
    and if lanes.line is some(line) {
      @shifting is none
        and 2 * origin.numerator() == (2 * frame.u(line.from) + rules.aisle) * origin.parts
    } else {
      @shifting is some(shifting)
        and shifting.steps == lanes.steps
        and origin.part == 0
        and are_ends(origin.whole, origin.whole + shifting.length, site, frame)
    }
}

// The two are the setback in from the outline's furthest corners along the rows.
spec fn are_ends(near: Int, far: Int, site: Site, frame: Frame) -> Bool {
  (first, last) = (near - site.setback * frame.scale, far + site.setback * frame.scale)
  (every corner in site.outline { first <= frame.u(corner) <= last })
    and (any corner in site.outline { frame.u(corner) == first })
    and any corner in site.outline { frame.u(corner) == last }
}

// The shift is an even step, or ends a block at the far end. A line has just its own.
pub spec fn LaneRules.tries(self, shift: Int, rules: RunRules) -> Bool {
  shifting = @shifting else return shift == 0
  block = rules.max_run * rules.length + (rules.max_run - 1) * rules.gap
  period = block + rules.aisle
  (any step in 0..shifting.steps { shift == period * step / shifting.steps })
    or shift == (shifting.length - block).floor_mod(period)
}

pub spec fn LaneRules.is_shaded(self, left: Fraction, right: Fraction) -> Bool {
  any shadow in @shadows {
    right.is_right_of(shadow.from, 1) and left.is_left_of(shadow.to, 1)
  }
}

// Each side of each obstacle has its shadow, and there are no others.
spec fn are_cast_by(shadows: [Shadow], site: Site, frame: Frame) -> Bool {
  (every obstacle in site.obstacles {
    every side in frame.sides(obstacle.corners, 0) {
      any shadow in shadows { shadow.is_of(side) }
    }
  })
    and every shadow in shadows {
      any obstacle in site.obstacles {
        any side in frame.sides(obstacle.corners, 0) { shadow.is_of(side) }
      }
    }
}

spec fn Shadow.is_of(self, side: Side) -> Bool {
  @from == min(side.from_u, side.to_u) and @to == max(side.from_u, side.to_u)
}

// A strip is in a shadow just if an obstacle enters it.
pub proof fn shade_means_obstacle(
  lane_rules: LaneRules,
  site: Site,
  lanes: Lanes,
  frame: Frame,
  rules: RunRules,
  left: Fraction,
  right: Fraction,
) {
  require lane_rules.is_for(site, lanes, frame, rules) and left.whole + 2 <= right.whole
  claim lane_rules.is_shaded(left, right) == frame.is_obstructed(site, left, right)

  prove every side: Side {
    (low, high) = (min(side.from_u, side.to_u), max(side.from_u, side.to_u))
    side.passes_between(left, right) == (right.is_right_of(low, 1) and left.is_left_of(high, 1))
  } by {
    passes_by_ends(side, left, right)
  }
}

proof fn divides_in_parts(period: Int, steps: Int, step: Int) {
  require period >= 0 and steps > 0 and step >= 0
  claim period / steps * step + period % steps * step / steps == period * step / steps
}
