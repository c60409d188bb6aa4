// One way to fill the site. It stores runs, so that a layout that's never read costs little.

import ./edges { Spot, Strip }
import ./frame { Frame, Position }
import ./grid { Grid, Row }
import ./runs { RunRules }

// Rows, runs and units all count from 1, and runs and units start again in each row.
pub data Unit {
  row: Int,
  run: Int,
  number: Int,
  // These go round from the x axis toward the y axis, and the first two lie along the row.
  corners: [Position; 4],
}

pub type Layout {
  pub readonly unit_count: Int,
  frame: Frame,
  run_rules: RunRules,
  slid_by: Int,
  rows: List<Row>,
}

pub fn layout_at(grid: Grid, offset: Int) -> Layout {
  rows = grid.rows_at(offset)
  unit_count = rows.sum(row => row.runs.sum(run => run.size))
  Layout { unit_count, frame: grid.frame, run_rules: grid.run_rules, slid_by: offset, rows }
}

// The rows' direction, in degrees from the x axis toward the y axis: more than -90, and at most 90.
pub fn Layout.angle(self) -> F64 { @frame.angle() }

// How far the rows were slid across, from where the first would touch the outline's setback.
pub fn Layout.offset(self) -> F64 { @frame.unscaled(@slid_by) }

// Only rows that hold units are counted or numbered.
pub fn Layout.row_count(self) -> Int { @rows.size }

// Every unit, row by row. Facing along the rows, row 1 is on the right and unit 1 is the nearest.
pub fn Layout.units(self) -> List<Unit> {
  var units = List<Unit>()
  for row_index, row in @rows {
    var number = 0
    for run_index, run in row.runs {
      for place in 0..run.size {
        number += 1
        corners = @corners(row.strip, run.start + place * @run_rules.pitch())
        units.push(Unit { row: row_index + 1, run: run_index + 1, number, corners })
      }
    }
  }

  units
}

fn Layout.corners(self, strip: Strip, start: Int) -> [Position; 4] {
  end = start + @run_rules.length
  [
    @frame.position(Spot { u: start, v: strip.bottom }),
    @frame.position(Spot { u: end, v: strip.bottom }),
    @frame.position(Spot { u: end, v: strip.top }),
    @frame.position(Spot { u: start, v: strip.top }),
  ]
}
