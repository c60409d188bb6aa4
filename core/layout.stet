// One way to fill the site. It stores runs, so that a layout that's never read costs little.

import ./edges { Spot, Strip }
import ./frame { Frame, Position }
import ./grid { Grid, Row, fits_the_site, follows }
import ./runs { RunRules }
import ./site { Point, Rules, Site }

// Rows, runs and units all count from 1, and runs and units start again in each row.
pub data Unit {
  row: Int,
  run: Int,
  number: Int,
  // These go round from the x axis toward the y axis, and the first two lie along the row.
  corners: [Position; 4],
}

pub type Layout {
  pub readonly unit_count: Int,
  frame: Frame,
  run_rules: RunRules,
  slid_by: Int,
  rows: List<Row>,
}
  claim @unit_count == @rows.sum(row => row.runs.sum(run => run.size))
  claim every row in @rows { @run_rules.allows(row.runs) }

pub fn layout_at(grid: Grid, offset: Int) -> Layout {
  claim suits(result, grid)

  rows = grid.rows_at(offset)
  prove every site: Site, rules: Rules {
    if grid.is_for(site, rules) {
      every row in rows {
        every run in row.runs {
          grid.frame.has_room(site, run.start, grid.run_rules.far_end(run), row.strip)
        }
      }
    }
  } by {
    prove every row in rows {
      every run in row.runs {
        grid.frame.has_room(site, run.start, grid.run_rules.far_end(run), row.strip)
      }
    } by {
      fits_the_site(grid, row, site, rules)
    }
  }

  unit_count = rows.sum(row => row.runs.sum(run => run.size))
  Layout { unit_count, frame: grid.frame, run_rules: grid.run_rules, slid_by: offset, rows }
}

// The rows' direction, in degrees from the x axis toward the y axis: more than -90, and at most 90.
pub fn Layout.angle(self) -> F64 { @frame.angle() }

// How far the rows were slid across, from where the first would touch the outline's setback.
pub fn Layout.offset(self) -> F64 { @frame.unscaled(@slid_by) }

// Only rows that hold units are counted or numbered.
pub fn Layout.row_count(self) -> Int { @rows.size }

// Every unit, row by row. Facing along the rows, row 1 is on the right and unit 1 is the nearest.
pub fn Layout.units(self) -> List<Unit> {
  claim result.size == @unit_count and is_numbered(result)

  var units = List<Unit>()
  for row_index, row in @rows {
    invariant units.size == @rows[..row_index].sum(done => done.runs.sum(run => run.size))
    invariant is_numbered(units) and ends_at(units, row_index + 1, 0)

    spec earlier = units.size
    var number = 0
    for run_index, run in row.runs {
      invariant number == row.runs[..run_index].sum(done => done.size)
      invariant units.size == earlier + number

      for place in 0..run.size {
        invariant number == row.runs[..run_index].sum(done => done.size) + place
        invariant is_numbered(units) and ends_at(units, row_index + 1, number)

        number += 1
        corners = @corners(row.strip, run.start + place * @run_rules.pitch())
        units.push(Unit { row: row_index + 1, run: run_index + 1, number, corners })
      }
    }
  }

  units
}

fn Layout.corners(self, strip: Strip, start: Int) -> [Position; 4] {
  end = start + @run_rules.length
  [
    @frame.position(Spot { u: start, v: strip.bottom }),
    @frame.position(Spot { u: end, v: strip.bottom }),
    @frame.position(Spot { u: end, v: strip.top }),
    @frame.position(Spot { u: start, v: strip.top }),
  ]
}

// The layout is right for the site and the rules that the grid was made for.
pub spec fn suits(layout: Layout, grid: Grid) -> Bool {
  every site: Site, rules: Rules {
    if grid.is_for(site, rules) { layout.keeps(rules) and layout.fits(site) }
  }
}

// Runs have the allowed sizes and are an aisle apart, and rows are a unit deep and a row gap apart.
pub spec fn Layout.keeps(self, rules: Rules) -> Bool {
  scale = @frame.scale
  follows(@run_rules, rules, scale)
    and (every row in @rows { @run_rules.allows(row.runs) })
    and (every row in @rows { row.strip.top - row.strip.bottom == rules.depth * scale })
    and every i in 1..@rows.size {
      @rows[i - 1].strip.top + rules.row_gap * scale <= @rows[i].strip.bottom
    }
}

// Every run is wholly inside the outline and off the obstacles, and keeps its clearance from them.
pub spec fn Layout.fits(self, site: Site) -> Bool {
  every row in @rows {
    every run in row.runs {
      @frame.has_room(site, run.start, @run_rules.far_end(run), row.strip)
    }
  }
}

// Each unit has the next number in its row, or else is the first of a later row.
pub spec fn is_numbered(units: [Unit]) -> Bool {
  (units.is_empty() or units[0].number == 1) and every i in 1..units.size {
    if units[i].row == units[i - 1].row {
      units[i].number == units[i - 1].number + 1
    } else {
      units[i].row > units[i - 1].row and units[i].number == 1
    }
  }
}

// The list has `count` units of this row so far, and none of a later one.
spec fn ends_at(units: [Unit], row: Int, count: Int) -> Bool {
  last = units.last() else return count == 0
  if count == 0 { last.row < row } else { count > 0 and last.row == row and last.number == count }
}
