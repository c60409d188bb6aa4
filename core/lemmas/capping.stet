// Takes what's known of a layout to what a cap leaves of it.

part of layout

proof fn plots_remain(rest: Layout, whole: Layout) {
  require rest.is_laid_like(whole) and is_start_of(rest.rows, whole.rows)
  claim rest.stays_put(whole)
}

proof fn start_suits(rest: Layout, whole: Layout, grid: Grid) {
  require rest.is_laid_like(whole) and is_start_of(rest.rows, whole.rows) and suits(whole, grid)
  claim suits(rest, grid)

  prove every site: Site, rules: Rules {
    if grid.is_for(site, rules) {
      rest.keeps(rules) and rest.fits(site) and rest.has_clear_aisles(site, rules)
    }
  } by {
    start_fits(rest, whole, site)
    start_has_aisles(rest, whole, site, rules)
  }
}

// A run that's cut short covers part of the ground that it did.
proof fn start_fits(rest: Layout, whole: Layout, site: Site) {
  spec rules = whole.run_rules

  require rest.is_laid_like(whole) and is_start_of(rest.rows, whole.rows) and whole.fits(site)

  claim rest.fits(site)

  prove every i, row in rest.rows {
    every k, run in row.runs {
      rest.frame.has_room(site, run.start.exact(), rules.far_end(run), row.strip)
    }
  } by {
    (start, end) = (run.start.exact(), rules.far_end(whole.rows[i].runs[k]))
    part_has_room(whole.frame, site, row.strip, start, end, start, rules.far_end(run))
  }
}

proof fn start_has_aisles(rest: Layout, whole: Layout, site: Site, rules: Rules) {
  require rest.is_laid_like(whole) and is_start_of(rest.rows, whole.rows)
  require whole.has_clear_aisles(site, rules)
  claim rest.has_clear_aisles(site, rules)
}
