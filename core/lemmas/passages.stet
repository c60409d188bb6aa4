// Takes what's known of a row's bays to the site's own obstacles.

part of grid

proof fn distant_borders_block_nothing(grid: Grid, nearby: [Border], strip: Strip) {
  require every border in grid.borders {
    nearby.has(border) or is_outside(border.edge, strip.bottom, strip.top)
  }

  require every ring: Int, u: Int {
    winding_of(nearby, ring, middle_of(u, strip.bottom))
      == winding_of(grid.borders, ring, middle_of(u, strip.bottom))
  }

  claim every span: Span {
    if is_free(span, nearby, strip) { is_free(span, grid.borders, strip) }
  } by {
    prove every border in grid.borders {
      nearby.has(border)
        or border.edge.side().is_clear_of(span.start.exact(), span.end.exact(), strip)
    } by {
      clear_when_distant(border.edge.side(), strip, span.start.exact(), span.end.exact())
    }
  }

  claim every bay: Span {
    if is_unobstructed(bay, nearby, strip) { is_unobstructed(bay, grid.borders, strip) }
  }
}

proof fn free_is_unobstructed(span: Span, borders: [Border], strip: Strip) {
  require is_free(span, borders, strip)
  claim is_unobstructed(span, borders, strip)

  // Each side is taken on its own, to keep the search short.
  prove every border in borders {
    border.edge.side().bare().is_clear_of(span.start.exact(), span.end.exact(), strip)
  } by {
    bare_is_clear(border.edge.side(), strip, span.start.exact(), span.end.exact())
  }
}

proof fn bare_is_clear(side: Side, strip: Strip, left: Fraction, right: Fraction) {
  require side.is_clear_of(left, right, strip)
  claim side.bare().is_clear_of(left, right, strip)
}

proof fn runs_keep_clear(grid: Grid, clearing: Clearing, runs: [Run]) {
  spec rules = grid.run_rules
  spec strip = clearing.strip

  require grid.is_true_to(clearing)
  require if clearing.bays is some(bays) { has_aisles_in(bays, runs, rules) }
  require rules.allows(runs) and every run in runs {
    any span in clearing.spans { rules.lies_in(run, span) }
  }

  claim grid.clears_aisles(runs, grid.borders, strip)
  claim every run in runs {
    is_open_ground(grid.borders, middle_of(run.start.whole + 1, strip.bottom))
  }

  claim every run in runs {
    every border in grid.borders {
      border.edge.side().is_clear_of(run.start.exact(), rules.far_end(run), strip)
    }
  } by {
    if clearing.spans.first_where(span => rules.lies_in(run, span)) is some(span) {
      part_is_clear(
        border.edge.side(),
        strip,
        span.start.exact(),
        span.end.exact(),
        run.start.exact(),
        rules.far_end(run),
      )
    }
  }

  // A lone span is a bay for its own aisles. With no obstacles, so is any stretch.
  if grid.has_aisles and clearing.bays is none {
    // Without the lemma this takes a long search, which an importer might not finish.
    prove every span in clearing.spans { is_unobstructed(span, grid.borders, strip) } by {
      free_is_unobstructed(span, grid.borders, strip)
    }

    if clearing.spans.size > 1 {
      prove every i in 1..runs.size {
        bay = Span { start: runs[i - 1].start, end: runs[i].start }
        is_unobstructed(bay, grid.borders, strip)
          and holds_aisle(bay, runs[i - 1], runs[i].start.exact(), rules)
      }
    }
  }
}

// A rectangle in an unobstructed bay lies outside each obstacle.
proof fn misses_obstacle(
  grid: Grid,
  obstacle: Obstacle,
  ring: Int,
  bay: Span,
  left: Fraction,
  right: Fraction,
  strip: Strip,
) {
  spec sides = grid.frame.sides(obstacle.corners, obstacle.clearance)
  spec bare = grid.frame.sides(obstacle.corners, 0)

  require ring != 0 and has_ring(grid.borders, ring, sides)
  require is_unobstructed(bay, grid.borders, strip)
  require bay.start.exact().is_at_most(left) and right.is_at_most(bay.end.exact())
  require left.whole + 2 <= right.whole and strip.bottom < strip.top

  claim lies_outside(bare, left, right, strip)

  corner = middle_of(left.whole + 1, strip.bottom)
  prove bare == sides.map(side => side.bare())
  prove every side in sides { side.bare().is_clear_of(left, right, strip) } by {
    part_is_clear(side.bare(), strip, bay.start.exact(), bay.end.exact(), left, right)
  }

  // Each of these takes an induction, which an importer's release doesn't find among the rest.
  ring_winds_as_its_sides(grid.borders, ring, corner)
  clearance_changes_no_winding(sides, corner)
  prove every place: Place {
    if place.is_within(left, right, strip) { winding(bare, place) == 0 }
  } by {
    // The corner is within the rectangle too.
    middle_is_apart(left, left.whole + 1)
    middle_is_apart(right, left.whole + 1)
    winds_alike(bare, left, right, strip, place, corner)
  }
}

// The aisle starts at the run's end or the bay's start, whichever is later.
proof fn finds_aisle(
  grid: Grid,
  site: Site,
  rules: Rules,
  width: Int,
  bay: Span,
  run: Run,
  to: Fraction,
  strip: Strip,
) {
  spec from = grid.run_rules.far_end(run)

  require grid.is_for(site, rules) and strip.bottom < strip.top
  require width > 0 and grid.run_rules.aisle == width * grid.frame.scale
  require is_unobstructed(bay, grid.borders, strip) and holds_aisle(bay, run, to, grid.run_rules)

  claim grid.frame.has_aisle(site, from, to, width, strip)

  left = if from.is_at_most(bay.start.exact()) { bay.start.exact() } else { from }
  right = left.plus(width * grid.frame.scale)
  prove every index, obstacle in site.obstacles {
    lies_outside(grid.frame.sides(obstacle.corners, 0), left, right, strip)
  } by {
    misses_obstacle(grid, obstacle, index + 1, bay, left, right, strip)
  }
}

pub proof fn aisles_are_clear(grid: Grid, row: Row, site: Site, rules: Rules) {
  require grid.is_for(site, rules) and grid.allows(row)
  claim row.has_clear_aisles(grid.frame, grid.run_rules, site, rules)

  if rules.aisles is some(aisles) {
    width = max(aisles.width, rules.gap)
    prove every i in 1..row.runs.size {
      every bay: Span {
        if is_unobstructed(bay, grid.borders, row.strip)
            and holds_aisle(bay, row.runs[i - 1], row.runs[i].start.exact(), grid.run_rules) {
          grid.frame.has_aisle(
            site,
            grid.run_rules.far_end(row.runs[i - 1]),
            row.runs[i].start.exact(),
            width,
            row.strip,
          )
        }
      }
    } by {
      finds_aisle(
        grid,
        site,
        rules,
        width,
        bay,
        row.runs[i - 1],
        row.runs[i].start.exact(),
        row.strip,
      )
    }
  }
}
