// One way to fill the site. It stores runs, so that a layout that's never read costs little.

part cap, units, lemmas/listing

import ./edges { Strip }
import ./frame { Frame, Position, part_has_room }
import ./grid { Clearing, Grid, Row, aisles_are_clear, fits_the_site, follows, has_lanes_for }
import ./lanes/blocks { Blocks, keeps_to_blocks, lanes_are_in_order, sides_follow_blocks }
import ./lanes/placement { LaneRules, shade_means_obstacle }
import ./marks { Fraction, Mark }
import ./runs { Run, RunRules }
import ./site { Line, Point, Rules, Site }

// A lane reaches from the outer edge of the first row to that of the last.
pub data Lane {
  // These are in the same order as a unit's.
  corners: [Position; 4],
  // Whether an obstacle enters the lane's strip anywhere, even between the rows or beyond them.
  is_blocked: Bool,
}

pub type Layout {
  pub readonly unit_count: Int,
  frame: Frame,
  run_rules: RunRules,
  lane_rules: LaneRules?,
  // How far the rows were moved across, and the lanes along, in the frame's scale.
  scaled_offset: Int,
  shift: i128,
  rows: List<Row>,
}
  claim @unit_count == @rows.sum(row => row.runs.sum(run => run.size))
  claim every row in @rows { not row.runs.is_empty() and @run_rules.allows(row.runs) }
  claim every row in @rows {
    keeps_to_blocks(row.runs, @lane_rules?.blocks_at(@shift), @run_rules)
  }

pub fn layout_at(grid: Grid, offset: Int, shift: i128) -> Layout {
  layout_in(grid, grid.clearings_at(offset), offset, shift)
}

// The same, given the clearings at that offset, which serve for every shift.
pub fn layout_in(grid: Grid, clearings: List<Clearing>?, offset: Int, shift: i128) -> Layout {
  proved require grid.has_measured(clearings, offset)
  claim suits(result, grid) and is_at_its_offset(result, grid)
  claim direction_of(result) == grid.frame and offset_of(result) == offset
  claim shift_of(result) == shift
  claim result.has_allowed_shift() == (grid.lane_rules?.tries(shift, grid.run_rules) else true)

  rows = grid.rows_at(offset, shift, clearings)
  prove every site: Site, rules: Rules {
    if grid.is_for(site, rules) {
      every row in rows {
        every run in row.runs {
          grid.frame.has_room(site, run.start.exact(), grid.run_rules.far_end(run), row.strip)
        }
      }
    }
  } by {
    prove every row in rows {
      every run in row.runs {
        grid.frame.has_room(site, run.start.exact(), grid.run_rules.far_end(run), row.strip)
      }
    } by {
      fits_the_site(grid, row, site, rules)
    }
  }

  prove every site: Site, rules: Rules {
    if grid.is_for(site, rules) {
      every row in rows {
        row.has_clear_aisles(grid.frame, grid.run_rules, site, rules)
      }
    }
  } by {
    prove every row in rows {
      row.has_clear_aisles(grid.frame, grid.run_rules, site, rules)
    } by {
      aisles_are_clear(grid, row, site, rules)
    }
  }

  unit_count = count_units(rows)
  (frame, run_rules, lane_rules) = (grid.frame, grid.run_rules, grid.lane_rules)
  Layout { unit_count, frame, run_rules, lane_rules, scaled_offset: offset, shift, rows }
}

// This is a loop because the prover doesn't match a nested `sum` here with the one in Layout's
// claim.
fn count_units(rows: [Row]) -> Int {
  claim result == units_in(rows)

  var count = 0
  for row in rows { count += row.runs.sum(run => run.size) }
  count
}

// The rows' direction, in degrees from the x axis toward the y axis: more than -90, and at most 90.
pub fn Layout.angle(self) -> F64 { @frame.angle() }

// How far the rows were slid across, from where the first would touch the outline's setback.
pub fn Layout.offset(self) -> F64 { @frame.unscaled(@scaled_offset) }

// Only rows that hold units are counted or numbered.
pub fn Layout.row_count(self) -> Int { @rows.size }

// The lanes that have a unit before them and a unit after them, and the one on the caller's line,
// in order along the rows.
pub fn Layout.lanes(self) -> List<Lane> {
  claim every site: Site, rules: Rules {
    if @has_lanes_for(site, rules) { @lists_lanes(site, result) }
  } by {
    lanes_are_true(self, site, rules, result)
  }

  claim every site: Site, rules: Rules {
    if @has_lanes_for(site, rules) and not @is_passed_over_spec() {
      are_clear_if_asked(result, rules)
    }
  }

  lane_rules = @lane_rules else return []
  blocks = lane_rules.blocks_at(@shift)
  indexes = @lane_indexes(lane_rules)
  lanes = indexes.map(index => {
    span = blocks.lane(index, @run_rules)
    strip = Strip { bottom: @rows[0].strip.bottom, top: @rows[@rows.size - 1].strip.top }
    Lane { corners: @corners(strip, span.start, span.end), is_blocked: lane_rules.is_blocked(span) }
  })

  prove @shows(lane_rules, indexes, lanes)
  lanes
}

// Whether the caller asked for clear lanes, and the layout lists one that's blocked.
pub fn is_passed_over(layout: Layout) -> Bool {
  claim result == layout.is_passed_over_spec()

  lane_rules = layout.lane_rules else return false
  if not lane_rules.only_clear { return false }
  blocks = lane_rules.blocks_at(layout.shift)
  indexes = layout.lane_indexes(lane_rules)
  indexes.any(index => lane_rules.is_blocked(blocks.lane(index, layout.run_rules)))
}

fn Layout.lane_indexes(self, lane_rules: LaneRules) -> List<Int> {
  proved require @lane_rules == lane_rules
  claim @are_listed(lane_rules, result)

  blocks = lane_rules.blocks_at(@shift)
  firsts = @rows.map(row => first_block(row.runs, blocks, @run_rules))
  lasts = @rows.map(row => last_block(row.runs, blocks, @run_rules))
  first = firsts.min() else return []
  last = lasts.max() else return []
  proof spans_the_rows(self, blocks, firsts, lasts, first, last)
  between = numbers_after(first, last)
  if not lane_rules.has_line() or first < 0 <= last { return between }
  if last < 0 { between + [0] } else { [0] + between }
}

// From just after `first`, up to and including `last`.
fn numbers_after(first: Int, last: Int) -> List<Int> {
  claim result.strictly_sorted((a, b) => a < b)
  claim every index: Int { result.has(index) == (first < index <= last) }

  List.filled_by(last - first, at => first + 1 + at)
}

fn first_block(runs: [Run], blocks: Blocks, rules: RunRules) -> Int {
  proved require not runs.is_empty() and rules.allows(runs) and keeps_to_blocks(runs, blocks, rules)
  claim every index: Int {
    (result < index) == has_run_before(runs, index, blocks, rules)
  } by {
    prove every at in 1..runs.size {
      if blocks.is_before(runs[at], index, rules) { blocks.is_before(runs[0], index, rules) }
    } by {
      runs_are_apart(rules, runs, 0, at)
    }

    sides_follow_blocks(blocks, runs[0], result, index, rules)
  }

  blocks.index_at(runs[0].start, rules)
}

fn last_block(runs: [Run], blocks: Blocks, rules: RunRules) -> Int {
  proved require not runs.is_empty() and rules.allows(runs) and keeps_to_blocks(runs, blocks, rules)
  claim every index: Int {
    (index <= result) == has_run_after(runs, index, blocks, rules)
  } by {
    last = runs.size - 1
    prove every at in 0..last {
      if blocks.is_after(runs[at], index, rules) { blocks.is_after(runs[last], index, rules) }
    } by {
      runs_are_apart(rules, runs, at, last)
    }

    sides_follow_blocks(blocks, runs[last], result, index, rules)
  }

  blocks.index_at(runs[runs.size - 1].start, rules)
}

fn Layout.corners(self, strip: Strip, start: Mark, end: Mark) -> [Position; 4] {
  claim @outlines(result, start.exact(), end.exact(), strip)

  [
    @frame.position(start, strip.bottom),
    @frame.position(end, strip.bottom),
    @frame.position(end, strip.top),
    @frame.position(start, strip.top),
  ]
}

spec fn units_in(rows: [Row]) -> Int { rows.sum(row => row.runs.sum(run => run.size)) }

// The candidate that the layout was made from.
pub spec fn direction_of(layout: Layout) -> Frame { layout.frame }
pub spec fn offset_of(layout: Layout) -> Int { layout.scaled_offset }
pub spec fn shift_of(layout: Layout) -> Int { layout.shift }

// The rows are where the layout's offset says that they are.
pub spec fn is_at_its_offset(layout: Layout, grid: Grid) -> Bool {
  every row in layout.rows { grid.offset_of(row.strip.bottom) == layout.scaled_offset }
}

// The layout is right for the site and the rules that the grid was made for.
pub spec fn suits(layout: Layout, grid: Grid) -> Bool {
  every site: Site, rules: Rules {
    if grid.is_for(site, rules) {
      layout.keeps(rules)
        and layout.fits(site)
        and layout.has_clear_aisles(site, rules)
        and layout.has_lanes_for(site, rules)
    }
  }
}

// Runs have the allowed sizes and are an aisle apart, and rows are a unit deep and a row gap apart.
pub spec fn Layout.keeps(self, rules: Rules) -> Bool {
  scale = @frame.scale
  rules.depth > 0
    and rules.row_gap >= 0
    and follows(@run_rules, rules, scale)
    and (every row in @rows { @run_rules.allows(row.runs) })
    and (every row in @rows { row.strip.top - row.strip.bottom == rules.depth * scale })
    and every i in 1..@rows.size {
      @rows[i - 1].strip.top + rules.row_gap * scale <= @rows[i].strip.bottom
    }
}

// Every run is wholly inside the outline and off the obstacles, and keeps its clearance from them.
pub spec fn Layout.fits(self, site: Site) -> Bool {
  every row in @rows {
    every run in row.runs {
      @frame.has_room(site, run.start.exact(), @run_rules.far_end(run), row.strip)
    }
  }
}

pub spec fn Layout.has_clear_aisles(self, site: Site, rules: Rules) -> Bool {
  every row in @rows { row.has_clear_aisles(@frame, @run_rules, site, rules) }
}

// The layout has lanes just if the rules ask for them, and they have the asked width and spacing.
pub spec fn Layout.has_lanes_for(self, site: Site, rules: Rules) -> Bool {
  has_lanes_for(@lane_rules, site, rules, @frame, @run_rules)
}

pub spec fn Layout.has_allowed_shift(self) -> Bool {
  if @lane_rules is some(lane_rules) { lane_rules.tries(@shift, @run_rules) }
}

// The rows are square to the line, and lane 0, which is listed, ends half of its width past it.
pub spec fn Layout.is_centered_on(self, line: Line) -> Bool {
  lane_rules = @lane_rules else return false
  end = lane_rules.blocks_at(@shift).lane_end(0, @run_rules)
  @frame.is_square_to(line)
    and @lists_lane(lane_rules, 0)
    and 2 * end.numerator() == (2 * @frame.u(line.from) + @run_rules.aisle) * end.parts
}

// Each unit's plot is wholly before or wholly after every lane, whether that's listed or not.
pub spec fn Layout.leaves_lanes_empty(self, units: [Unit]) -> Bool {
  blocks = @lane_rules?.blocks_at(@shift) else return true
  every unit in units {
    @plot_of(unit) is some(plot) and every index: Int {
      plot.right.is_at_most(blocks.lane_start(index, @run_rules))
        or blocks.lane_end(index, @run_rules).is_at_most(plot.left)
    }
  }
}

// These are the lanes to list, in order, and each is called blocked just if an obstacle enters it.
pub spec fn Layout.lists_lanes(self, site: Site, lanes: [Lane]) -> Bool {
  lane_rules = @lane_rules else return lanes.is_empty()
  blocks = lane_rules.blocks_at(@shift)
  any indexes: [Int] {
    @are_listed(lane_rules, indexes) and lanes.size == indexes.size and every at, index in indexes {
      (start, end) = (blocks.lane_start(index, @run_rules), blocks.lane_end(index, @run_rules))
      @outlines(lanes[at].corners, start, end, @reach())
        and lanes[at].is_blocked == @frame.is_obstructed(site, start, end)
    }
  }
}

pub spec fn are_clear_if_asked(lanes: [Lane], rules: Rules) -> Bool {
  if rules.aisles?.lanes is some(asked) and asked.only_clear {
    every lane in lanes { not lane.is_blocked }
  }
}

// What `is_passed_over` has to say: the caller asked for clear lanes, and a listed one is blocked.
pub spec fn Layout.is_passed_over_spec(self) -> Bool {
  opaque

  lane_rules = @lane_rules else return false
  lane_rules.only_clear and any index: Int {
    @lists_lane(lane_rules, index) and @is_shaded(lane_rules, index)
  }
}

spec fn Layout.is_shaded(self, lane_rules: LaneRules, index: Int) -> Bool {
  blocks = lane_rules.blocks_at(@shift)
  lane_rules.is_shaded(blocks.lane_start(index, @run_rules), blocks.lane_end(index, @run_rules))
}

spec fn Layout.are_listed(self, lane_rules: LaneRules, indexes: [Int]) -> Bool {
  indexes.strictly_sorted((a, b) => a < b)
    and every index: Int { indexes.has(index) == @lists_lane(lane_rules, index) }
}

spec fn Layout.lists_lane(self, lane_rules: LaneRules, index: Int) -> Bool {
  blocks = lane_rules.blocks_at(@shift)
  (@has_run_before(index, blocks) and @has_run_after(index, blocks))
    or (index == 0 and lane_rules.has_line() and not @rows.is_empty())
}

spec fn Layout.has_run_before(self, index: Int, blocks: Blocks) -> Bool {
  any row in @rows { has_run_before(row.runs, index, blocks, @run_rules) }
}

spec fn Layout.has_run_after(self, index: Int, blocks: Blocks) -> Bool {
  any row in @rows { has_run_after(row.runs, index, blocks, @run_rules) }
}

spec fn has_run_before(runs: [Run], index: Int, blocks: Blocks, rules: RunRules) -> Bool {
  opaque

  any run in runs { blocks.is_before(run, index, rules) }
}

spec fn has_run_after(runs: [Run], index: Int, blocks: Blocks, rules: RunRules) -> Bool {
  opaque

  any run in runs { blocks.is_after(run, index, rules) }
}

// From the outer edge of the first row to that of the last.
spec fn Layout.reach(self) -> Strip {
  Strip { bottom: @rows.first()?.strip.bottom else 0, top: @rows.last()?.strip.top else 0 }
}

spec fn Layout.outlines(
  self,
  corners: [Position; 4],
  left: Fraction,
  right: Fraction,
  strip: Strip,
) -> Bool {
  @frame.locates(corners[0], left, strip.bottom)
    and @frame.locates(corners[1], right, strip.bottom)
    and @frame.locates(corners[2], right, strip.top)
    and @frame.locates(corners[3], left, strip.top)
}
