// Takes units off the end of a candidate that holds more than the caller's cap.

part of layout

// What's left of the layout once it has given up its last units, if it holds more than the cap.
pub fn capped(take layout: Layout, max_units: Int?) -> Layout {
  claim result.is_within(max_units) and result.remains_of(old layout, max_units)
  claim result.stays_put(old layout) by { plots_remain(result, old layout) }
  claim every grid: Grid {
    if suits(old layout, grid) { suits(result, grid) }
  } by {
    start_suits(result, old layout, grid)
  }

  cap = max_units else return layout
  if layout.unit_count <= cap { return layout }
  cut_back(edit layout.rows, layout.unit_count - cap, layout.run_rules.min_run)
  layout.unit_count = count_units(layout.rows)
  layout
}

// Gives up at least `surplus` units, back from the end of the last row. It only gives up more where
// a run would be left too short, and then that run goes whole.
fn cut_back(edit rows: List<Row>, surplus: Int, min_run: Int) {
  spec most = units_in(old rows) - surplus

  proved require min_run >= 1 and has_no_scraps(rows, min_run)
  claim keeps_all_it_can(rows, old rows, most, min_run) and units_in(rows) <= most

  var left = surplus
  while left > 0 {
    invariant keeps_all_it_can(rows, old rows, most, min_run) and units_in(rows) - left == most

    left -= cut_last_run(edit rows, left, min_run)
  }
}

// Returns how many units it gave up.
fn cut_last_run(edit rows: List<Row>, surplus: Int, min_run: Int) -> Int {
  proved require min_run >= 1 and has_no_scraps(rows, min_run) and surplus > 0
  claim result > 0 and units_in(rows) == units_in(old rows) - result
  claim keeps_all_it_can(rows, old rows, units_in(old rows) - surplus, min_run)

  edit runs = rows[rows.size - 1].runs
  size = runs[runs.size - 1].size
  if size - surplus >= min_run {
    runs[runs.size - 1].size -= surplus
    return surplus
  }

  _ = runs.pop()
  if runs.is_empty() { _ = rows.pop() }
  size
}

pub spec fn Layout.is_within(self, max_units: Int?) -> Bool {
  if max_units is some(cap) { @unit_count <= cap }
}

// The layout is what the cap leaves of the grid's own at that offset and shift, with no unit moved.
pub spec fn is_cut_from(layout: Layout, grid: Grid, max_units: Int?) -> Bool {
  opaque

  layout_at(grid, layout.scaled_offset, layout.shift) returns _
    and layout.remains_of(layout_at(grid, layout.scaled_offset, layout.shift), max_units)
    and layout.stays_put(layout_at(grid, layout.scaled_offset, layout.shift))
}

// If the whole is within the cap, this is the same. If not, it has only lost units from its end,
// and no more than it had to with no run too short.
spec fn Layout.remains_of(self, whole: Layout, max_units: Int?) -> Bool {
  @is_laid_like(whole)
    and if max_units is some(cap) and whole.unit_count > cap {
      keeps_all_it_can(@rows, whole.rows, cap, @run_rules.min_run)
    } else {
      identical(self, whole)
    }
}

spec fn Layout.is_laid_like(self, other: Layout) -> Bool {
  (@frame, @run_rules, @lane_rules) == (other.frame, other.run_rules, other.lane_rules)
    and (@scaled_offset, @shift) == (other.scaled_offset, other.shift)
}

// Each unit covers the same ground as the one with its row, run and number in the whole.
spec fn Layout.stays_put(self, whole: Layout) -> Bool {
  @frame == whole.frame and every unit: Unit {
    if @plot_of(unit) is some(plot) { whole.plot_of(unit) == plot }
  }
}

// No row is empty, and no run is too short.
spec fn has_no_scraps(rows: [Row], min_run: Int) -> Bool {
  every row in rows {
    not row.runs.is_empty() and every run in row.runs { run.size >= min_run }
  }
}

// The rest is the whole, with nothing changed but that some units may be missing from its end.
spec fn is_start_of(rest: [Row], whole: [Row]) -> Bool {
  rest.size <= whole.size and every i in 0..rest.size {
    rest[i].strip == whole[i].strip
      and starts_row(rest[i].runs, whole[i].runs)
      and if i < rest.size - 1 { rest[i].runs == whole[i].runs }
  }
}

spec fn starts_row(rest: [Run], whole: [Run]) -> Bool {
  rest.size <= whole.size and every i in 0..rest.size {
    rest[i].start == whole[i].start
      and rest[i].size <= whole[i].size
      and if i < rest.size - 1 { rest[i].size == whole[i].size }
  }
}

// The rest is a start of the whole, and has all of every other that holds no more than `most`.
spec fn keeps_all_it_can(rest: [Row], whole: [Row], most: Int, min_run: Int) -> Bool {
  is_start_of(rest, whole) and has_no_scraps(rest, min_run) and every other: [Row] {
    if is_start_of(other, whole) and has_no_scraps(other, min_run) and units_in(other) <= most {
      is_start_of(other, rest)
    }
  }
}

// The rest takes what's known of a layout to what a cap leaves of it.

proof fn plots_remain(rest: Layout, whole: Layout) {
  require rest.is_laid_like(whole) and is_start_of(rest.rows, whole.rows)
  claim rest.stays_put(whole)
}

proof fn start_suits(rest: Layout, whole: Layout, grid: Grid) {
  require rest.is_laid_like(whole) and is_start_of(rest.rows, whole.rows) and suits(whole, grid)
  claim suits(rest, grid)

  prove every site: Site, rules: Rules {
    if grid.is_for(site, rules) {
      rest.keeps(rules) and rest.fits(site) and rest.has_clear_aisles(site, rules)
    }
  } by {
    start_fits(rest, whole, site)
    start_has_aisles(rest, whole, site, rules)
  }
}

// A run that's cut short covers part of the ground that it did.
proof fn start_fits(rest: Layout, whole: Layout, site: Site) {
  spec rules = whole.run_rules

  require rest.is_laid_like(whole) and is_start_of(rest.rows, whole.rows) and whole.fits(site)

  claim rest.fits(site)

  prove every i, row in rest.rows {
    every k, run in row.runs {
      rest.frame.has_room(site, run.start.exact(), rules.far_end(run), row.strip)
    }
  } by {
    (start, end) = (run.start.exact(), rules.far_end(whole.rows[i].runs[k]))
    part_has_room(whole.frame, site, row.strip, start, end, start, rules.far_end(run))
  }
}

proof fn start_has_aisles(rest: Layout, whole: Layout, site: Site, rules: Rules) {
  require rest.is_laid_like(whole) and is_start_of(rest.rows, whole.rows)
  require whole.has_clear_aisles(site, rules)
  claim rest.has_clear_aisles(site, rules)
}
