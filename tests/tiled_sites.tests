// On a site made of boxes, every unit lands on whole numbers. So a model that works on squared
// paper can say exactly what `plan` has to return: each direction, its offset, units and lanes.
import random { Rng }
import rowfit { Aisles, Lanes, Layout, Line, Obstacle, Point, Rules, Search, Site, plan }
import ./shapes { box, laps }
import ./small_rules { random_rules }

const largest_rules = Rules { length: 4, depth: 5, gap: 2, row_gap: 3 }

data Patch { left: Int, bottom: Int, right: Int, top: Int }

// The same patch, as rows that run straight up see it.
fn Patch.turned(self) -> Patch {
  Patch { left: @bottom, bottom: -@right, right: @top, top: -@left }
}

fn Patch.overlaps(self, other: Patch) -> Bool {
  @left < other.right and other.left < @right and @bottom < other.top and other.bottom < @top
}

// `place` counts from 1 in each run.
data Stall { area: Patch, place: Int }

// The space that this many units take in a run.
fn length_of(size: Int, rules: Rules) -> Int { size * rules.length + (size - 1) * rules.gap }

// Tries every size of run at every position, and returns the units of the best. Where those tie,
// each run in turn is as early and then as long as it can be.
fn best_row(
  ground: Patch,
  sheds: [Patch],
  lanes: [Patch],
  rules: Rules,
  bottom: Int,
) -> List<Stall> {
  aisle = max(rules.gap, rules.aisles?.width else 0)
  width = max(0, ground.right - ground.left)
  top = bottom + rules.depth
  var best_from = List.filled(width + aisle + 1, List<Stall>())

  // The best that can follow a run that ends here.
  var best_after = copy best_from
  for start in reverse 0..width {
    best_from[start] = best_from[start + 1]
    left = ground.left + start
    for size in rules.min_run..=(rules.aisles?.max_run else width) {
      end = start + length_of(size, rules)
      run = Patch { left, bottom, right: ground.left + end, top }
      if end > width or sheds.any(shed => shed.overlaps(run)) { break }
      if lanes.any(lane => lane.overlaps(run)) { break }
      if size + best_after[end].size >= best_from[start].size {
        units = List.filled_by(size, at => {
          right = left + length_of(at + 1, rules)
          Stall { area: Patch { ..run, left: right - rules.length, right }, place: at + 1 }
        })

        best_from[start] = units + best_after[end]
      }
    }

    path = Patch { left, bottom, right: left + aisle, top }
    is_blocked = rules.aisles is not none and sheds.any(shed => shed.overlaps(path))
    best_after[start] = if is_blocked { best_after[start + 1] } else { best_from[start + aisle] }
  }

  best_from[0]
}

// Each way to lay the lanes, in order of shift. Their steps and their line have to put them on
// whole numbers.
fn lane_patterns(ground: Patch, rules: Rules, line: Int?) -> List<List<Patch>> {
  aisles = rules.aisles else return [[]]
  asked = aisles.lanes else return [[]]
  (block, width) = (length_of(aisles.max_run, rules), max(aisles.width, rules.gap))
  period = block + width
  starts = List.filled_by(period, shift => ground.left + shift).filter(start => {
    if line is some(middle) {
      (start - width / 2 - middle) % period == 0
    } else {
      (start - ground.left) % (period / asked.steps) == 0
        or (start + block - ground.right) % period == 0
    }
  })

  starts.map(start => {
    rights = List.filled_by(60, at => start + (at - 30) * period)
    rights.map(right => Patch { left: right - width, bottom: -99, right, top: 99 })
  })
}

// Gives up one unit at a time, until the rest are within the cap and the last run is long enough.
fn within_cap(take units: List<Stall>, rules: Rules) -> List<Stall> {
  cap = rules.max_units else return units
  while units.last() is some(last) and (units.size > cap or last.place < rules.min_run) {
    _ = units.pop()
  }

  units
}

// `lanes` has where each lane starts along the rows, and whether it's blocked. `units` has each
// unit's first corner, along the rows and across them.
data Outcome {
  angle: F64,
  offset: F64,
  count: Int,
  lanes: List<(F64, Bool)> = [],
  units: List<(F64, F64)> = [],
}

// Tries every whole offset with every shift, and keeps the first of the best. `line` is how far
// along the rows the caller's line is.
fn best_along(
  angle: F64,
  ground: Patch,
  sheds: [Patch],
  rules: Rules,
  line: Int? = none,
) -> Outcome {
  pitch = rules.depth + rules.row_gap
  patterns = lane_patterns(ground, rules, line)
  var best = Outcome { angle, offset: 0.0, count: 0 }
  for offset in 0..pitch {
    for pattern in patterns {
      var placed = List<Stall>(), bottom = ground.bottom + offset
      while bottom + rules.depth <= ground.top {
        placed.append(best_row(ground, sheds, pattern, rules, bottom))
        bottom += pitch
      }

      units = within_cap(placed, rules).map(stall => stall.area)
      listed = pattern.filter(lane => {
        line == (lane.left + lane.right) / 2
          or (units.any(unit => unit.right <= lane.left)
            and units.any(unit => lane.right <= unit.left))
      })

      lanes = listed.map(lane => (F64(lane.left), sheds.any(shed => shed.overlaps(lane))))
      if (rules.aisles?.lanes?.only_clear else false) and lanes.any(lane => lane.1) { continue }
      if units.size > best.count {
        corners = units.map(unit => (F64(unit.left), F64(unit.bottom)))
        best = Outcome { angle, offset: F64(offset), count: units.size, lanes, units: corners }
      }
    }
  }

  best
}

fn outcome_of(layout: Layout) -> Outcome {
  lanes = layout.lanes().map(lane => {
    (if layout.angle() == 0.0 { lane.corners[0].x } else { lane.corners[0].y }, lane.is_blocked)
  })

  units = layout.units().map(unit => {
    corner = unit.corners[0]
    if layout.angle() == 0.0 { (corner.x, corner.y) } else { (corner.y, -corner.x) }
  })

  Outcome { angle: layout.angle(), offset: layout.offset(), count: layout.unit_count, lanes, units }
}

fn random_shed(edit rng: Rng, largest: Int) -> Patch {
  (left, bottom) = (rng.below(30) - 3, rng.below(30) - 3)
  Patch { left, bottom, right: left + 1 + rng.below(largest), top: bottom + 1 + rng.below(largest) }
}

test "a site of boxes gets exactly the layouts that squared paper gives" (seed: u64) {
  var rng = random.new(seed)
  (width, height, setback) = (10 + rng.below(20), 10 + rng.below(20), rng.below(3))

  // A few large sheds overlap, and many small ones cut the rows into many pieces.
  (count, largest) = each((rng.below(5), 14), (30, 2))
  sheds = List.filled_by(count, _ => random_shed(edit rng, largest))
  rules = Rules {
    ..random_rules(edit rng, largest_rules),
    max_units: each(none, 1 + rng.below(40)),
  }

  ground = Patch { left: setback, bottom: setback, right: width - setback, top: height - setback }
  level = best_along(0.0, ground, sheds, rules)
  upright = best_along(90.0, ground.turned(), sheds.map(shed => shed.turned()), rules)
  by_side = if width >= height { [level, upright] } else { [upright, level] }
  expected = by_side.filter(best => best.count > 0).sorted_by(best => -best.count)

  obstacles = sheds.map(shed => {
    corners = laps(box(shed.left, shed.bottom, shed.right, shed.top), 1 + rng.below(2))
    Obstacle { corners: if rng.below(2) == 0 { corners } else { corners.reversed() } }
  })

  // The best offset always rests a row against some side, so it's found even with one slide.
  // With a cap, one that loses a row may spare a short run and win, so each has to be tried.
  pitch = rules.depth + rules.row_gap
  search = Search { slides: if rules.max_units is none { each(1, pitch) } else { pitch } }
  layouts = plan(Site { outline: box(0, 0, width, height), setback, obstacles }, rules, search)
  expect layouts.map(outcome_of) == expected
}

test "a site of boxes gets exactly the lanes that squared paper gives" (seed: u64) {
  var rng = random.new(seed)
  (width, height, setback) = (10 + rng.below(20), 5 + rng.below(10), rng.below(3))
  sheds = List.filled_by(rng.below(each(4, 20)), _ => random_shed(edit rng, 4))
  var rules = random_rules(edit rng, largest_rules)
  line: Int? = if rng.below(3) == 0 { rng.below(50) - 10 } else { none }

  // A lane on a line has an even width, and the steps divide a block and a lane.
  max_run = rules.min_run + rng.below(3)
  aisle = if line is none { 1 + rng.below(5) } else { 2 + 2 * rng.below(2) }
  period = length_of(max_run, rules) + max(aisle, rules.gap)
  lanes = Lanes {
    steps: period.gcd(each(1 + rng.below(6), period)),
    line: line.map(x => Line { from: Point { x, y: 3 }, to: Point { x, y: 2 + 2 * rng.below(2) } }),
    only_clear: rng.below(2) == 0,
  }

  rules.aisles = Aisles { max_run, width: aisle, lanes }
  rules.max_units = each(none, 1 + rng.below(15))
  ground = Patch { left: setback, bottom: setback, right: width - setback, top: height - setback }
  var by_side: List<Outcome> = [best_along(0.0, ground, sheds, rules, line)]
  if line is none {
    upright = best_along(90.0, ground.turned(), sheds.map(shed => shed.turned()), rules)
    by_side.insert(Int(width >= height), upright)
  }

  expected = by_side.filter(best => best.count > 0).sorted_by(best => -best.count)
  obstacles =
    sheds.map(shed => Obstacle { corners: box(shed.left, shed.bottom, shed.right, shed.top) })
  site = Site { outline: box(0, 0, width, height), setback, obstacles }
  expect plan(site, rules, Search { slides: rules.depth + rules.row_gap }).map(outcome_of)
    == expected
}
