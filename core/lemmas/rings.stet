// Takes what's known of a grid's borders back to the rings of the site that they came from.

part of grid

proof fn adds_ring(borders: [Border], added: [Border], ring: Int, sides: [Side]) {
  require every border in borders { border.ring < ring }
  require added.size == sides.size
  require every at, border in added { border.ring == ring and border.edge.side() == sides[at] }
  claim has_ring(borders + added, ring, sides)
  claim every other: Int {
    other == ring or sides_of(borders + added, other) == sides_of(borders, other)
  }

  prove sides_of(borders, ring).is_empty()
}

proof fn distant_borders_add_nothing(
  borders: [Border],
  bottom: Int,
  top: Int,
  ring: Int,
  u: Int,
  v: Int,
) {
  require bottom <= v < top
  claim winding_of(reaching(borders, bottom, top), ring, middle_of(u, v))
    == winding_of(borders, ring, middle_of(u, v))
}

proof fn ring_winds_as_its_sides(borders: [Border], ring: Int, place: Place) {
  claim winding(sides_of(borders, ring), place) == winding_of(borders, ring, place)
}

proof fn clearance_changes_no_winding(sides: [Side], place: Place) {
  claim winding(sides.map(side => side.bare()), place) == winding(sides, place)
}

// A ring winds around all of a clear rectangle as it does around a place by its lower left corner.
proof fn ring_fits(
  borders: [Border],
  ring: Int,
  sides: [Side],
  left: Fraction,
  right: Fraction,
  strip: Strip,
) {
  require left.whole + 2 <= right.whole and strip.bottom < strip.top
  require has_ring(borders, ring, sides) and is_closed(sides)
  require every border in borders { border.edge.side().is_clear_of(left, right, strip) }
  claim every side in sides { side.is_clear_of(left, right, strip) }
  claim every place: Place {
    if place.is_within(left, right, strip) {
      winding(sides, place) == winding_of(borders, ring, middle_of(left.whole + 1, strip.bottom))
    }
  } by {
    middle_is_apart(left, left.whole + 1)
    middle_is_apart(right, left.whole + 1)
    winds_alike(sides, left, right, strip, place, middle_of(left.whole + 1, strip.bottom))
  }
}

proof fn fits_by_corner(
  grid: Grid,
  site: Site,
  rules: Rules,
  left: Fraction,
  right: Fraction,
  strip: Strip,
) {
  require left.whole + 2 <= right.whole and strip.bottom < strip.top and grid.is_for(site, rules)
  require is_open_ground(grid.borders, middle_of(left.whole + 1, strip.bottom))
  require every border in grid.borders { border.edge.side().is_clear_of(left, right, strip) }
  claim grid.frame.has_room(site, left, right, strip)

  ring_fits(grid.borders, 0, grid.frame.sides(site.outline, site.setback), left, right, strip)
  prove every index, obstacle in site.obstacles {
    lies_outside(grid.frame.sides(obstacle.corners, obstacle.clearance), left, right, strip)
  } by {
    ring_fits(
      grid.borders,
      index + 1,
      grid.frame.sides(obstacle.corners, obstacle.clearance),
      left,
      right,
      strip,
    )
  }
}
