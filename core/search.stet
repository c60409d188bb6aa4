// Tries each direction at each offset, and ranks what it finds.

import ./frame { frames_of }
import ./grid { Grid }
import ./layout { Layout, layout_at }
import ./site { Problem, Rules, Site, check_range }

pub data Search {
  // The most layouts to return.
  keep: Int = 5,
  // How many even steps the rows take in sliding across by one row.
  slides: Int = 32,
  // Takes directions from only this many of the outline's longest sides, to save time.
  longest_sides: Int? = none,
}

pub fn check_search(search: Search) fails Problem {
  check_range("keep", search.keep, 1)
  check_range("slides", search.slides, 1)
  if search.longest_sides is some(count) { check_range("longest_sides", count, 1) }
}

// Each direction enters only its best layout, since the others are much like it. Layouts that tie
// stay in the order that they were tried.
pub fn ranked_layouts(site: Site, rules: Rules, search: Search) -> List<Layout> {
  var ranked = List<Layout>()
  for frame in frames_of(site.outline, search.longest_sides) {
    layout = best_slide(Grid.new(site, rules, frame), search.slides) else continue
    place = ranked.find_where(other => other.unit_count < layout.unit_count) else ranked.size
    ranked.insert(place, layout)
    ranked.truncate(search.keep)
  }

  ranked
}

// Returns none if no unit fits at any offset.
fn best_slide(grid: Grid, slides: Int) -> Layout? {
  var best: Layout? = none
  for offset in grid.offsets(slides) {
    layout = layout_at(grid, offset)
    if layout.unit_count > (best?.unit_count else 0) { best = layout }
  }

  best
}
