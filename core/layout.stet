// One way to fill the site. It stores runs, so that a layout that's never read costs little.
//
// This file builds a layout. Its parts apply the cap, list its lanes and list its units.

part cap, lanes/listing, units

import ./edges { Strip }
import ./frame { Frame, Position, part_has_room }
import ./grid { Clearing, Grid, Row, aisles_are_clear, fits_the_site, follows, has_lanes_for }
import ./lanes/blocks { Blocks, keeps_to_blocks, lanes_are_in_order, sides_follow_blocks }
import ./lanes/placement { LaneRules, shade_means_obstacle }
import ./marks { Fraction, Mark }
import ./runs { Run, RunRules, runs_are_apart }
import ./site { Line, Point, Rules, Site }

pub type Layout {
  pub readonly unit_count: Int,
  frame: Frame,
  run_rules: RunRules,
  lane_rules: LaneRules?,
  // How far the rows were moved across, and the lanes along, in the frame's scale.
  scaled_offset: Int,
  shift: i128,
  rows: List<Row>,
}
  claim @unit_count == @rows.sum(row => row.runs.sum(run => run.size))
  claim every row in @rows { not row.runs.is_empty() and @run_rules.allows(row.runs) }
  claim every row in @rows {
    keeps_to_blocks(row.runs, @lane_rules?.blocks_at(@shift), @run_rules)
  }

pub fn layout_at(grid: Grid, offset: Int, shift: i128) -> Layout {
  layout_in(grid, grid.clearings_at(offset), offset, shift)
}

// The same, given the clearings at that offset, which serve for every shift.
pub fn layout_in(grid: Grid, clearings: List<Clearing>?, offset: Int, shift: i128) -> Layout {
  proved require grid.has_measured(clearings, offset)
  claim suits(result, grid) and is_at_its_offset(result, grid)
  claim direction_of(result) == grid.frame and offset_of(result) == offset
  claim shift_of(result) == shift
  claim result.has_allowed_shift() == (grid.lane_rules?.tries(shift, grid.run_rules) else true)

  rows = grid.rows_at(offset, shift, clearings)
  prove every site: Site, rules: Rules {
    if grid.is_for(site, rules) {
      every row in rows {
        every run in row.runs {
          grid.frame.has_room(site, run.start.exact(), grid.run_rules.far_end(run), row.strip)
        }
      }
    }
  } by {
    prove every row in rows {
      every run in row.runs {
        grid.frame.has_room(site, run.start.exact(), grid.run_rules.far_end(run), row.strip)
      }
    } by {
      fits_the_site(grid, row, site, rules)
    }
  }

  prove every site: Site, rules: Rules {
    if grid.is_for(site, rules) {
      every row in rows {
        row.has_clear_aisles(grid.frame, grid.run_rules, site, rules)
      }
    }
  } by {
    prove every row in rows {
      row.has_clear_aisles(grid.frame, grid.run_rules, site, rules)
    } by {
      aisles_are_clear(grid, row, site, rules)
    }
  }

  unit_count = count_units(rows)
  (frame, run_rules, lane_rules) = (grid.frame, grid.run_rules, grid.lane_rules)
  Layout { unit_count, frame, run_rules, lane_rules, scaled_offset: offset, shift, rows }
}

// This is a loop because the prover doesn't match a nested `sum` here with the one in Layout's
// claim.
fn count_units(rows: [Row]) -> Int {
  claim result == units_in(rows)

  var count = 0
  for row in rows { count += row.runs.sum(run => run.size) }
  count
}

// The rows' direction, in degrees from the x axis toward the y axis: more than -90, and at most 90.
pub fn Layout.angle(self) -> F64 { @frame.angle() }

// How far the rows were slid across, from where the first would touch the outline's setback.
pub fn Layout.offset(self) -> F64 { @frame.unscaled(@scaled_offset) }

// Only rows that hold units are counted or numbered.
pub fn Layout.row_count(self) -> Int { @rows.size }

fn Layout.corners(self, strip: Strip, start: Mark, end: Mark) -> [Position; 4] {
  claim @outlines(result, start.exact(), end.exact(), strip)

  [
    @frame.position(start, strip.bottom),
    @frame.position(end, strip.bottom),
    @frame.position(end, strip.top),
    @frame.position(start, strip.top),
  ]
}

spec fn units_in(rows: [Row]) -> Int { rows.sum(row => row.runs.sum(run => run.size)) }

// The candidate that the layout was made from.
pub spec fn direction_of(layout: Layout) -> Frame { layout.frame }
pub spec fn offset_of(layout: Layout) -> Int { layout.scaled_offset }
pub spec fn shift_of(layout: Layout) -> Int { layout.shift }

// The rows are where the layout's offset says that they are.
pub spec fn is_at_its_offset(layout: Layout, grid: Grid) -> Bool {
  every row in layout.rows { grid.offset_of(row.strip.bottom) == layout.scaled_offset }
}

// The layout is right for the site and the rules that the grid was made for.
pub spec fn suits(layout: Layout, grid: Grid) -> Bool {
  every site: Site, rules: Rules {
    if grid.is_for(site, rules) {
      layout.keeps(rules)
        and layout.fits(site)
        and layout.has_clear_aisles(site, rules)
        and layout.has_lanes_for(site, rules)
    }
  }
}

// Runs have the allowed sizes and are an aisle apart, and rows are a unit deep and a row gap apart.
pub spec fn Layout.keeps(self, rules: Rules) -> Bool {
  scale = @frame.scale
  rules.depth > 0
    and rules.row_gap >= 0
    and follows(@run_rules, rules, scale)
    and (every row in @rows { @run_rules.allows(row.runs) })
    and (every row in @rows { row.strip.top - row.strip.bottom == rules.depth * scale })
    and every i in 1..@rows.size {
      @rows[i - 1].strip.top + rules.row_gap * scale <= @rows[i].strip.bottom
    }
}

// Every run is wholly inside the outline and off the obstacles, and keeps its clearance from them.
pub spec fn Layout.fits(self, site: Site) -> Bool {
  every row in @rows {
    every run in row.runs {
      @frame.has_room(site, run.start.exact(), @run_rules.far_end(run), row.strip)
    }
  }
}

pub spec fn Layout.has_clear_aisles(self, site: Site, rules: Rules) -> Bool {
  every row in @rows { row.has_clear_aisles(@frame, @run_rules, site, rules) }
}

spec fn Layout.outlines(
  self,
  corners: [Position; 4],
  left: Fraction,
  right: Fraction,
  strip: Strip,
) -> Bool {
  @frame.locates(corners[0], left, strip.bottom)
    and @frame.locates(corners[1], right, strip.bottom)
    and @frame.locates(corners[2], right, strip.top)
    and @frame.locates(corners[3], left, strip.top)
}
