// Says where the lanes may lie in one direction.

import ./blocks { Blocks }
import ./frame { Frame }
import ./marks { Mark }
import ./runs { RunRules }
import ./site { Lanes, Site }

// What the caller asked of the lanes, as it looks in one frame.
pub type LaneRules {
  // Shifts are measured from the site's near end, and its far end is `length` past that.
  origin: Mark,
  length: Int,
  steps: Int,
}

pub fn LaneRules.new(site: Site, lanes: Lanes, frame: Frame) -> LaneRules {
  places = site.outline.map(corner => frame.spot(corner).u)
  setback = frame.scaled(site.setback)
  near = (places.min() else panic("an outline has corners")) + setback
  far = (places.max() else panic("an outline has corners")) - setback
  LaneRules { origin: Mark(near), length: far - near, steps: lanes.steps }
}

// The shifts to try, from the smallest up: the even steps, and the one that ends a block at the far
// end.
pub fn LaneRules.shifts(self, rules: RunRules) -> List<i128> {
  // The period is divided first, since the longest would overflow if it were multiplied.
  period = rules.period()
  (stride, rest) = (period / @steps, period % @steps)
  var shifts = List.filled_by(@steps, step => stride * step + rest * step / @steps)
  shifts.push((@length - rules.block()).floor_mod(period))
  shifts.sort()
  shifts.dedup()
  shifts
}

pub fn LaneRules.blocks_at(self, shift: i128) -> Blocks { Blocks { origin: @origin, shift } }
