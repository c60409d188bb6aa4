// Takes what's known of a layout's runs to the units that it lists.

part of layout

spec fn Layout.places(self, unit: Unit) -> Bool {
  @plot_of(unit) is some(plot) and @outlines(unit.corners, plot.left, plot.right, plot.strip)
}

// The list ends just before the unit at this place in this run.
spec fn follows_on(units: [Unit], row: Int, run: Int, place: Int) -> Bool {
  if run == 1 and place == 0 { return ends_at(units, row, 0) }
  units.last() is some(last)
    and last.row == row
    and last.run == if place > 0 { run } else { run - 1 }
}

// The list has all of each run before this one, `count` units of this one, and none of a later one.
spec fn Layout.has_listed(self, units: [Unit], row: Int, run: Int, count: Int) -> Bool {
  every r in 1..=@rows.size {
    every k in 1..=@rows[r - 1].runs.size {
      size_of_run(units, r, k)
        == if r < row or (r == row and k < run) {
          @rows[r - 1].runs[k - 1].size
        } else if r == row and k == run {
          count
        } else {
          0
        }
    }
  }
}

proof fn runs_are_whole(layout: Layout, rules: Rules, units: [Unit]) {
  require layout.keeps(rules) and layout.has_listed(units, layout.rows.size + 1, 1, 0)
  require every unit in units { layout.places(unit) }
  claim has_allowed_runs(units, rules)
}

proof fn units_fit(layout: Layout, site: Site, units: [Unit]) {
  require layout.fits(site)
  require every unit in units { layout.places(unit) }
  claim layout.stands_on(site, units)

  prove every unit in units {
    layout.plot_of(unit) is some(plot)
      and layout.frame.has_room(site, plot.left, plot.right, plot.strip)
  } by {
    row = layout.rows[unit.row - 1]
    run = row.runs[unit.run - 1]
    if layout.plot_of(unit) is some(plot) {
      part_has_room(
        layout.frame,
        site,
        row.strip,
        run.start.exact(),
        layout.run_rules.far_end(run),
        plot.left,
        plot.right,
      )
    }
  }
}

proof fn units_are_spaced(layout: Layout, rules: Rules, units: [Unit]) {
  require layout.keeps(rules) and is_numbered(units) and has_numbered_runs(units)
  require every unit in units { layout.places(unit) }
  claim layout.spaces(units, rules)

  prove every j in 0..units.size {
    every i in 0..j { layout.are_apart(units[i], units[j], rules) }
  } by {
    stay_in_order(units, i, j)
    pair_is_apart(layout, rules, units[i], units[j])
  }
}

spec fn precedes(a: Unit, b: Unit) -> Bool {
  a.row < b.row or (a.row == b.row and a.run <= b.run and a.number < b.number)
}

proof fn stay_in_order(units: [Unit], i: Int, j: Int) {
  require is_numbered(units) and has_numbered_runs(units) and 0 <= i < j < units.size
  decreases j
  claim precedes(units[i], units[j])

  if i + 1 < j { stay_in_order(units, i, j - 1) }
}

proof fn pair_is_apart(layout: Layout, rules: Rules, a: Unit, b: Unit) {
  require layout.keeps(rules) and precedes(a, b)
  require layout.plot_of(a) is not none and layout.plot_of(b) is not none
  claim layout.are_apart(a, b, rules)

  if a.row == b.row and a.run < b.run {
    runs_are_apart(layout.run_rules, layout.rows[a.row - 1].runs, a.run - 1, b.run - 1)
  }
}

proof fn runs_are_apart(rules: RunRules, runs: [Run], i: Int, j: Int) {
  require rules.allows(runs) and 0 <= i < j < runs.size
  decreases j
  claim rules.leaves_aisle(runs[i], runs[j].start.exact())

  if i + 1 < j { runs_are_apart(rules, runs, i, j - 1) }
}

proof fn units_have_aisles(layout: Layout, site: Site, rules: Rules, units: [Unit]) {
  require layout.has_clear_aisles(site, rules) and is_numbered(units) and has_numbered_runs(units)
  require every unit in units { layout.places(unit) }
  claim layout.leaves_aisles(site, units, rules)

  prove every i in 1..units.size {
    if units[i].row == units[i - 1].row and units[i].run != units[i - 1].run {
      layout.has_aisle_between(units[i - 1], units[i], site, rules)
    }
  } by {
    pair_has_aisle(layout, site, rules, units[i - 1], units[i])
  }
}

// The first of the two ends its run, and the second starts the next.
proof fn pair_has_aisle(layout: Layout, site: Site, rules: Rules, a: Unit, b: Unit) {
  require layout.has_clear_aisles(site, rules)
  require b.row == a.row and b.run == a.run + 1 and b.number == a.number + 1
  require layout.plot_of(a) is not none and layout.plot_of(b) is not none
  claim layout.has_aisle_between(a, b, site, rules)

  runs = layout.rows[a.row - 1].runs
  prove a.number == runs[..a.run - 1].sum(done => done.size) + runs[a.run - 1].size
  prove layout.plot_of(b) is some(plot) and plot.left == runs[a.run].start.exact()
}
