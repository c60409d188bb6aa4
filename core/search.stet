// Tries each direction at each offset, and ranks what it finds.

import ./frame { frames_of }
import ./grid { Grid }
import ./layout { Layout, layout_at, suits }
import ./site { Problem, Rules, Site, check_range, max_length }

pub data Search {
  // The most layouts to return.
  keep: Int = 5,
  // How many even steps the rows take in sliding across by one row.
  slides: Int = 32,
  // Takes directions from only this many of the outline's longest sides, to save time.
  longest_sides: Int? = none,
}

pub fn check_search(search: Search) fails Problem {
  check_range("keep", search.keep, 1)

  // Finer steps than that could repeat an offset.
  check_range("slides", search.slides, 1, max_length)
  if search.longest_sides is some(count) { check_range("longest_sides", count, 1) }
}

// Each direction enters only its best layout, since the others are much like it. Layouts that tie
// stay in the order that they were tried.
pub fn ranked_layouts(site: Site, rules: Rules, search: Search) -> List<Layout> {
  require search.keep >= 1
  claim every layout in result { layout.keeps(rules) and layout.fits(site) }
  claim result.size <= search.keep and is_ranked(result)
  claim every frame in frames_of(site.outline, search.longest_sides) {
    if Grid.new(site, rules, frame) returns grid {
      every offset in grid.offsets(search.slides) {
        layout_at(grid, offset).unit_count <= most_in(result)
      }
    }
  }

  frames = frames_of(site.outline, search.longest_sides)
  var ranked = List<Layout>()
  for at, frame in frames {
    invariant every layout in ranked { layout.keeps(rules) and layout.fits(site) }
    invariant ranked.size <= search.keep and is_ranked(ranked)
    invariant every done in frames[..at] {
      if Grid.new(site, rules, done) returns grid {
        every offset in grid.offsets(search.slides) {
          layout_at(grid, offset).unit_count <= most_in(ranked)
        }
      }
    }

    layout = best_slide(Grid.new(site, rules, frame), search.slides) else continue
    place = ranked.find_where(other => other.unit_count < layout.unit_count) else ranked.size
    ranked.insert(place, layout)
    ranked.truncate(search.keep)
  }

  ranked
}

// Returns none if no unit fits at any offset.
fn best_slide(grid: Grid, slides: Int) -> Layout? {
  claim if result is some(layout) { layout.unit_count > 0 and suits(layout, grid) }

  claim every offset in grid.offsets(slides) {
    layout_at(grid, offset).unit_count <= (result?.unit_count else 0)
  }

  var best: Layout? = none
  for offset in grid.offsets(slides) {
    layout = layout_at(grid, offset)
    if layout.unit_count > (best?.unit_count else 0) { best = layout }
  }

  best
}

// No layout is empty, or holds more than one before it.
pub spec fn is_ranked(layouts: [Layout]) -> Bool {
  every i in 0..layouts.size {
    layouts[i].unit_count > 0 and every j in 0..i { layouts[j].unit_count >= layouts[i].unit_count }
  }
}

// How many units the first layout holds.
pub spec fn most_in(layouts: [Layout]) -> Int {
  if layouts.is_empty() { 0 } else { layouts[0].unit_count }
}
