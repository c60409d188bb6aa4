// Says where the lanes may lie in one direction, and which of them an obstacle blocks.

import ./blocks { Blocks }
import ./frame { Frame }
import ./marks { Mark }
import ./runs { RunRules, Span }
import ./site { Lanes, Point, Site }

// What the caller asked of the lanes, as it looks in one frame.
pub type LaneRules {
  // Where lane 0 ends with no shift. That's the site's near end, or half a lane past the line.
  origin: Mark,
  // This is none if the caller gave a line.
  sliding: Sliding?,
  pub readonly only_clear: Bool,
  shadows: List<Shadow>,
}

// `length` is the distance from the site's near end to its far end.
data Sliding { steps: Int, length: Int }

// How far a side of an obstacle reaches along the rows. A lane has no ends, so that's all that
// decides whether the side enters it.
data Shadow { from: Int, to: Int }

pub fn LaneRules.new(site: Site, lanes: Lanes, frame: Frame, rules: RunRules) -> LaneRules {
  shadows = site.obstacles.flat_map(obstacle => shadows_of(obstacle.corners, frame))
  if lanes.line is some(line) {
    origin = Mark.of(2 * frame.spot(line.from).u + rules.aisle, 2)
    return LaneRules { origin, sliding: none, only_clear: lanes.only_clear, shadows }
  }

  (near, far) = ends_of(site, frame)
  sliding = Sliding { steps: lanes.steps, length: far - near }
  LaneRules { origin: Mark(near), sliding, only_clear: lanes.only_clear, shadows }
}

// The site's near end, and its far end.
fn ends_of(site: Site, frame: Frame) -> (Int, Int) {
  places = site.outline.map(corner => frame.spot(corner).u)
  nearest = places.min() else panic("an outline has corners")
  furthest = places.max() else panic("an outline has corners")
  setback = frame.scaled(site.setback)
  (nearest + setback, furthest - setback)
}

fn shadows_of(corners: [Point], frame: Frame) -> List<Shadow> {
  List.filled_by(corners.size, at => {
    (a, b) = (frame.spot(corners[at]).u, frame.spot(corners[(at + 1) % corners.size]).u)
    Shadow { from: min(a, b), to: max(a, b) }
  })
}

// The shifts to try, from the smallest up: the even steps, and the one that ends a block at the far
// end.
pub fn LaneRules.shifts(self, rules: RunRules) -> List<i128> {
  Sliding { steps, length } = @sliding else return [0]

  // The period is divided first, since the longest would overflow if it were multiplied.
  period = rules.period()
  (stride, rest) = (period / steps, period % steps)
  var shifts = List.filled_by(steps, step => stride * step + rest * step / steps)
  shifts.push((length - rules.block()).floor_mod(period))
  shifts.sort()
  shifts.dedup()
  shifts
}

pub fn LaneRules.blocks_at(self, shift: i128) -> Blocks { Blocks { origin: @origin, shift } }

// Whether lane 0 is centered on a line that the caller gave.
pub fn LaneRules.has_line(self) -> Bool { @sliding is none }

// An obstacle may touch a lane without blocking it.
pub fn LaneRules.is_blocked(self, lane: Span) -> Bool {
  @shadows.any(
    shadow => Mark(shadow.from).is_before(lane.end) and lane.start.is_before(Mark(shadow.to))
  )
}
