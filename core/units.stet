// Lists and numbers a layout's units, and says what the caller can rely on of that list.

part of layout

// Rows, runs and units all count from 1, and runs and units start again in each row.
pub data Unit {
  row: Int,
  run: Int,
  number: Int,
  // These go round from the x axis toward the y axis, and the first two lie along the row.
  corners: [Position; 4],
}

// Every unit, row by row. Facing along the rows, row 1 is on the right and unit 1 is the nearest.
pub fn Layout.units(self) -> List<Unit> {
  claim result.size == @unit_count and is_numbered(result) and has_numbered_runs(result)
  claim every site: Site {
    if @fits(site) { @stands_on(site, result) }
  } by {
    units_fit(self, site, result)
  }

  claim every rules: Rules {
    if @keeps(rules) { @spaces(result, rules) and has_allowed_runs(result, rules) }
  } by {
    units_are_spaced(self, rules, result)
    runs_are_whole(self, rules, result)
  }

  claim every site: Site, rules: Rules {
    if @has_clear_aisles(site, rules) { @leaves_aisles(site, result, rules) }
  } by {
    units_have_aisles(self, site, rules, result)
  }

  claim @leaves_lanes_empty(result) by { units_miss_lanes(self, result) }

  var units = List<Unit>()
  for row_index, row in @rows {
    invariant units.size == @rows[..row_index].sum(done => done.runs.sum(run => run.size))

    spec earlier = units.size
    var number = 0
    for run_index, run in row.runs {
      invariant number == row.runs[..run_index].sum(done => done.size)
      invariant units.size == earlier + number

      for place in 0..run.size {
        invariant is_numbered(units) and ends_at(units, row_index + 1, number)
        invariant has_numbered_runs(units)
          and follows_on(units, row_index + 1, run_index + 1, place)
        invariant @has_listed(units, row_index + 1, run_index + 1, place)
        invariant every unit in units { @places(unit) }

        number += 1
        start = run.start.plus(place * @run_rules.pitch())
        corners = @corners(row.strip, start, start.plus(@run_rules.length))
        units.push(Unit { row: row_index + 1, run: run_index + 1, number, corners })
      }
    }
  }

  units
}

// The rectangle that a unit covers, exactly.
spec data Plot { left: Fraction, right: Fraction, strip: Strip }

// The plot that a unit's row, run and number stand for, if the layout has one.
spec fn Layout.plot_of(self, unit: Unit) -> Plot? {
  if not (1 <= unit.row <= @rows.size and 1 <= unit.run <= @rows[unit.row - 1].runs.size) {
    return none
  }

  row = @rows[unit.row - 1]
  run = row.runs[unit.run - 1]
  place = unit.number - 1 - row.runs[..unit.run - 1].sum(done => done.size)
  if not (0 <= place < run.size) { return none }
  left = run.start.exact().plus(place * (@run_rules.length + @run_rules.gap))
  Plot { left, right: left.plus(@run_rules.length), strip: row.strip }
}

// Each unit's corners are those of its plot, and that has room on the site.
pub spec fn Layout.stands_on(self, site: Site, units: [Unit]) -> Bool {
  every unit in units {
    @plot_of(unit) is some(plot)
      and @outlines(unit.corners, plot.left, plot.right, plot.strip)
      and @frame.has_room(site, plot.left, plot.right, plot.strip)
  }
}

// Each unit's plot has a unit's size, and is far enough from the plots of all later units.
pub spec fn Layout.spaces(self, units: [Unit], rules: Rules) -> Bool {
  (every unit in units { @is_full_size(unit, rules) }) and every j in 0..units.size {
    every i in 0..j { @are_apart(units[i], units[j], rules) }
  }
}

// Wherever the next unit in a row has another run number, there's a clear aisle between the two.
pub spec fn Layout.leaves_aisles(self, site: Site, units: [Unit], rules: Rules) -> Bool {
  every i in 1..units.size {
    if units[i].row == units[i - 1].row and units[i].run != units[i - 1].run {
      @has_aisle_between(units[i - 1], units[i], site, rules)
    }
  }
}

spec fn Layout.has_aisle_between(
  self,
  earlier: Unit,
  later: Unit,
  site: Site,
  rules: Rules,
) -> Bool {
  aisles = rules.aisles else return true
  a = @plot_of(earlier) else return false
  b = @plot_of(later) else return false
  @frame.has_aisle(site, a.right, b.left, max(aisles.width, rules.gap), a.strip)
}

spec fn Layout.is_full_size(self, unit: Unit, rules: Rules) -> Bool {
  @plot_of(unit) is some(plot)
    and plot.right == plot.left.plus(rules.length * @frame.scale)
    and plot.strip.top - plot.strip.bottom == rules.depth * @frame.scale
}

spec fn Layout.are_apart(self, earlier: Unit, later: Unit, rules: Rules) -> Bool {
  a = @plot_of(earlier) else return false
  b = @plot_of(later) else return false
  scale = @frame.scale
  if earlier.row != later.row { return b.strip.bottom - a.strip.top >= rules.row_gap * scale }

  a.strip == b.strip
    and a.right.plus(rules.gap * scale).is_at_most(b.left)
    and if earlier.run != later.run {
      a.right.plus((rules.aisles?.width else 0) * scale).is_at_most(b.left)
    } else if later.number == earlier.number + 1 {
      a.right.plus(rules.gap * scale) == b.left
    } else {
      true
    }
}

// The units that share a row and a run number are neither too few nor too many.
pub spec fn has_allowed_runs(units: [Unit], rules: Rules) -> Bool {
  every unit in units {
    size = size_of_run(units, unit.row, unit.run)
    size >= rules.min_run and if rules.aisles is some(aisles) { size <= aisles.max_run }
  }
}

spec fn size_of_run(units: [Unit], row: Int, run: Int) -> Int {
  units.count(unit => unit.row == row and unit.run == run)
}

// Each unit is in the same run as the one before it, or in the next, or in the first of its row.
pub spec fn has_numbered_runs(units: [Unit]) -> Bool {
  every i in 0..units.size {
    if i > 0 and units[i].row == units[i - 1].row {
      0 <= units[i].run - units[i - 1].run <= 1
    } else {
      units[i].run == 1
    }
  }
}

// Each unit has the next number in its row, or else is the first of a later row.
pub spec fn is_numbered(units: [Unit]) -> Bool {
  (units.is_empty() or units[0].number == 1) and every i in 1..units.size {
    if units[i].row == units[i - 1].row {
      units[i].number == units[i - 1].number + 1
    } else {
      units[i].row > units[i - 1].row and units[i].number == 1
    }
  }
}

// The rest takes what's known of a layout's runs to the units that it lists.

spec fn Layout.places(self, unit: Unit) -> Bool {
  @plot_of(unit) is some(plot) and @outlines(unit.corners, plot.left, plot.right, plot.strip)
}

// The list has `count` units of this row so far, and none of a later one.
spec fn ends_at(units: [Unit], row: Int, count: Int) -> Bool {
  last = units.last() else return count == 0
  if count == 0 { last.row < row } else { count > 0 and last.row == row and last.number == count }
}

// The list ends just before the unit at this place in this run.
spec fn follows_on(units: [Unit], row: Int, run: Int, place: Int) -> Bool {
  if run == 1 and place == 0 { return ends_at(units, row, 0) }
  units.last() is some(last)
    and last.row == row
    and last.run == if place > 0 { run } else { run - 1 }
}

// The list has all of each run before this one, `count` units of this one, and none of a later one.
spec fn Layout.has_listed(self, units: [Unit], row: Int, run: Int, count: Int) -> Bool {
  every r in 1..=@rows.size {
    every k in 1..=@rows[r - 1].runs.size {
      size_of_run(units, r, k)
        == if r < row or (r == row and k < run) {
          @rows[r - 1].runs[k - 1].size
        } else if r == row and k == run {
          count
        } else {
          0
        }
    }
  }
}

proof fn runs_are_whole(layout: Layout, rules: Rules, units: [Unit]) {
  require layout.keeps(rules) and layout.has_listed(units, layout.rows.size + 1, 1, 0)
  require every unit in units { layout.places(unit) }
  claim has_allowed_runs(units, rules)
}

proof fn units_fit(layout: Layout, site: Site, units: [Unit]) {
  require layout.fits(site)
  require every unit in units { layout.places(unit) }
  claim layout.stands_on(site, units)

  prove every unit in units {
    layout.plot_of(unit) is some(plot)
      and layout.frame.has_room(site, plot.left, plot.right, plot.strip)
  } by {
    row = layout.rows[unit.row - 1]
    run = row.runs[unit.run - 1]
    if layout.plot_of(unit) is some(plot) {
      part_has_room(
        layout.frame,
        site,
        row.strip,
        run.start.exact(),
        layout.run_rules.far_end(run),
        plot.left,
        plot.right,
      )
    }
  }
}

proof fn units_are_spaced(layout: Layout, rules: Rules, units: [Unit]) {
  require layout.keeps(rules) and is_numbered(units) and has_numbered_runs(units)
  require every unit in units { layout.places(unit) }
  claim layout.spaces(units, rules)

  prove every j in 0..units.size {
    every i in 0..j { layout.are_apart(units[i], units[j], rules) }
  } by {
    stay_in_order(units, i, j)
    pair_is_apart(layout, rules, units[i], units[j])
  }
}

spec fn precedes(a: Unit, b: Unit) -> Bool {
  a.row < b.row or (a.row == b.row and a.run <= b.run and a.number < b.number)
}

proof fn stay_in_order(units: [Unit], i: Int, j: Int) {
  require is_numbered(units) and has_numbered_runs(units) and 0 <= i < j < units.size
  decreases j
  claim precedes(units[i], units[j])

  if i + 1 < j { stay_in_order(units, i, j - 1) }
}

proof fn pair_is_apart(layout: Layout, rules: Rules, a: Unit, b: Unit) {
  require layout.keeps(rules) and precedes(a, b)
  require layout.plot_of(a) is not none and layout.plot_of(b) is not none
  claim layout.are_apart(a, b, rules)

  if a.row == b.row and a.run < b.run {
    runs_are_apart(layout.run_rules, layout.rows[a.row - 1].runs, a.run - 1, b.run - 1)
  }
}

proof fn units_have_aisles(layout: Layout, site: Site, rules: Rules, units: [Unit]) {
  require layout.has_clear_aisles(site, rules) and is_numbered(units) and has_numbered_runs(units)
  require every unit in units { layout.places(unit) }
  claim layout.leaves_aisles(site, units, rules)

  prove every i in 1..units.size {
    if units[i].row == units[i - 1].row and units[i].run != units[i - 1].run {
      layout.has_aisle_between(units[i - 1], units[i], site, rules)
    }
  } by {
    pair_has_aisle(layout, site, rules, units[i - 1], units[i])
  }
}

// The first of the two ends its run, and the second starts the next.
proof fn pair_has_aisle(layout: Layout, site: Site, rules: Rules, a: Unit, b: Unit) {
  require layout.has_clear_aisles(site, rules)
  require b.row == a.row and b.run == a.run + 1 and b.number == a.number + 1
  require layout.plot_of(a) is not none and layout.plot_of(b) is not none
  claim layout.has_aisle_between(a, b, site, rules)

  runs = layout.rows[a.row - 1].runs
  prove a.number == runs[..a.run - 1].sum(done => done.size) + runs[a.run - 1].size
  prove layout.plot_of(b) is some(plot) and plot.left == runs[a.run].start.exact()
}
