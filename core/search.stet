// Tries each direction at each offset and shift, and ranks what it finds.

part lemmas/ranking

import ./frame { Frame, frames_of }
import ./grid { Grid }
import ./layout {
  Layout, capped, direction_of, is_cut_from, is_passed_over, layout_at, layout_in, shift_of,
  offset_of, suits,
}
import ./site { Problem, Rules, Site, are_valid_rules, check_range, max_length }

pub data Search {
  // The most layouts to return.
  keep: Int = 5,
  // How many even steps the rows take in sliding across by one row.
  slides: Int = 32,
  // Takes directions from only this many of the outline's longest sides, to save time.
  longest_sides: Int? = none,
}

pub fn check_search(search: Search) fails Problem {
  claim succeeds == is_valid_search(search)
  claim never fails :too_large(_)

  check_range("keep", search.keep, 1)

  // Finer steps than that could repeat an offset.
  check_range("slides", search.slides, 1, max_length)
  if search.longest_sides is some(count) { check_range("longest_sides", count, 1) }
}

// The directions to try, in order.
pub fn frames_for(site: Site, rules: Rules, search: Search) -> List<Frame> {
  claim if rules.aisles?.lanes?.line is some(line) {
    result.size == 1 and result[0].is_square_to(line)
  } else {
    result == frames_of(site.outline, search.longest_sides)
  }

  claim has_no_repeats(result)

  line = rules.aisles?.lanes?.line else return frames_of(site.outline, search.longest_sides)
  [Frame.new(site.outline[0], line.from.y - line.to.y, line.to.x - line.from.x)]
}

// Each direction enters only its best layout, since the others are much like it. Layouts that tie
// stay in the order that they were tried.
pub fn ranked_layouts(site: Site, rules: Rules, search: Search) -> List<Layout> {
  require search.keep >= 1
  proved require are_valid_rules(rules)
  claim every layout in result { layout.keeps(rules) and layout.fits(site) }
  claim every layout in result { layout.has_clear_aisles(site, rules) }
  claim every layout in result {
    layout.has_lanes_for(site, rules) and not layout.is_passed_over_spec()
  }

  claim every layout in result { layout.has_allowed_shift() }
  claim every layout in result {
    if Grid.new(site, rules, direction_of(layout)) returns grid {
      is_cut_from(layout, grid, rules.max_units)
    }
  }

  claim every layout in result { layout.is_within(rules.max_units) }
  claim result.size <= search.keep and is_ranked(result)
  claim result.size <= frames_for(site, rules, search).size
  claim settles_ties(result, frames_for(site, rules, search))
  claim every frame in frames_for(site, rules, search) {
    if Grid.new(site, rules, frame) returns grid {
      every candidate: Layout {
        if is_tried(candidate, grid, search.slides, rules.max_units) {
          score_of(candidate) <= most_in(result)
            and is_accounted_for(candidate, result, frames_for(site, rules, search), search.keep)
        }
      }
    }
  }

  // No direction is tried once enough have reached the cap to fill the list.
  claim before best_offset(_) {
    count_reaching(best_offset.calls, rules.max_units) < search.keep
  }

  frames = frames_for(site, rules, search)
  var ranked = List<Layout>()
  for at, frame in frames {
    invariant ranked.size <= min(at, search.keep) and is_ranked(ranked)
    invariant settles_ties(ranked, frames)
    invariant every layout in ranked {
      if Grid.new(site, rules, direction_of(layout)) returns grid {
        is_cut_from(layout, grid, rules.max_units)
      }
    }

    invariant every layout in ranked { turn_of(layout, frames) < at }
    invariant every done in frames[..at] {
      if Grid.new(site, rules, done) returns grid {
        every candidate: Layout {
          if is_tried(candidate, grid, search.slides, rules.max_units) {
            is_accounted_for(candidate, ranked, frames, search.keep)
          }
        }
      }
    }

    invariant every layout in ranked { layout.is_within(rules.max_units) }
    invariant leads_with(
      ranked,
      count_reaching(best_offset.calls, rules.max_units),
      search.keep,
      rules.max_units,
    )

    // A later direction could only tie with these, and would come after them.
    if ranked.size == search.keep and ranked[ranked.size - 1].unit_count == rules.max_units {
      proof full_list_stands(ranked, frames, at, search, rules.max_units)
      break
    }

    spec reached = count_reaching(best_offset.calls, rules.max_units)
    prove reached < search.keep
    prove every candidate: Layout {
      if gives_way(candidate, none) { is_accounted_for(candidate, ranked, frames, search.keep) }
    }

    layout = best_offset(Grid.new(site, rules, frame), search.slides, rules.max_units) else continue
    spec before = ranked
    spec entry = layout

    // Without the lemma this takes a long search, which an importer might not finish.
    prove turn_of(layout, frames) == at by { has_its_turn(layout, frames, at) }
    place = ranked.find_where(other => other.unit_count < layout.unit_count) else ranked.size
    ranked.insert(place, layout)
    ranked.truncate(search.keep)
    proof ranks_one_more(before, entry, place, ranked, frames, search.keep)
    proof leads_on(before, entry, place, ranked, reached, search.keep, rules.max_units)
  }

  proof first_holds_the_most(ranked, frames, search.keep)
  ranked
}

// Returns none if each candidate is empty or is passed over.
fn best_offset(grid: Grid, slides: Int, cap: Int?) -> Layout? {
  claim if result is some(layout) {
    score_of(layout) > 0
      and suits(layout, grid)
      and layout.is_within(cap)
      and is_cut_from(layout, grid, cap)
      and layout.has_allowed_shift()
      and direction_of(layout) == grid.frame
      and grid.offsets(slides).has(offset_of(layout))
      and grid.shifts().has(shift_of(layout))
  }

  claim every candidate: Layout {
    if is_tried(candidate, grid, slides, cap) { gives_way(candidate, result) }
  }

  // No offset is tried after one that has reached the cap.
  claim before best_shift(_) {
    every best_shift(_) returned earlier { not reaches(earlier, cap) }
  }

  offsets = grid.offsets(slides)
  var best: Layout? = none
  for at, offset in offsets {
    invariant if best is some(layout) {
      score_of(layout) > 0
        and direction_of(layout) == grid.frame
        and offsets[..at].has(offset_of(layout))
        and not reaches(layout, cap)
        and grid.shifts().has(shift_of(layout))
    }

    invariant every done in offsets[..at] {
      every candidate: Layout {
        if is_tried_at(candidate, grid, done, cap) { gives_way(candidate, best) }
      }
    }

    invariant every best_shift(_) returned earlier { not reaches(earlier, cap) }

    layout = best_shift(grid, offset, cap) else continue

    // A later offset could only tie.
    if layout.unit_count == cap {
      prove every rest in offsets[at + 1..] {
        every candidate: Layout {
          if is_tried_at(candidate, grid, rest, cap) { gives_way(candidate, layout) }
        }
      } by {
        tried_at_is_within(candidate, grid, rest, cap)
      }

      return layout
    }

    if layout.unit_count > (best?.unit_count else 0) { best = layout }
  }

  best
}

// Returns none if each shift is empty or is passed over.
fn best_shift(grid: Grid, offset: Int, cap: Int?) -> Layout? {
  claim if result is some(layout) {
    score_of(layout) > 0
      and suits(layout, grid)
      and layout.is_within(cap)
      and is_cut_from(layout, grid, cap)
      and layout.has_allowed_shift()
      and direction_of(layout) == grid.frame
      and offset_of(layout) == offset
      and grid.shifts().has(shift_of(layout))
  }

  claim every candidate: Layout {
    if is_tried_at(candidate, grid, offset, cap) { gives_way(candidate, result) }
  }

  // No shift is tried after one that has reached the cap and isn't passed over.
  claim before layout_in(_) {
    every capped(_) returned earlier { not reaches(earlier, cap) }
  }

  clearings = grid.clearings_at(offset)
  shifts = grid.shifts()
  var best: Layout? = none
  for at, shift in shifts {
    invariant if best is some(layout) {
      score_of(layout) > 0
        and direction_of(layout) == grid.frame
        and offset_of(layout) == offset
        and shifts[..at].has(shift_of(layout))
        and not reaches(layout, cap)
    }

    invariant every done in shifts[..at] {
      if layout_at(grid, offset, done) returns whole and capped(whole, cap) returns candidate {
        gives_way(candidate, best)
      }
    }

    invariant every capped(_) returned earlier { not reaches(earlier, cap) }

    layout = capped(layout_in(grid, clearings, offset, shift), cap)
    if layout.unit_count > (best?.unit_count else 0) and not is_passed_over(layout) {
      // A later shift could only tie.
      if layout.unit_count == cap {
        // Taking the earlier and the later shifts apart keeps the search short.
        prove every candidate: Layout {
          if gives_way(candidate, best) { gives_way(candidate, layout) }
        }

        prove every rest in shifts[at..] {
          if layout_at(grid, offset, rest) returns whole and capped(whole, cap) returns candidate {
            gives_way(candidate, layout)
          }
        }

        return layout
      }

      best = layout
    }
  }

  best
}

pub spec fn is_valid_search(search: Search) -> Bool {
  search.keep >= 1 and 1 <= search.slides <= 100_000_000 and (search.longest_sides else 1) >= 1
}

// The candidate is what the cap leaves of the grid's layout at one of its offsets and shifts.
pub spec fn is_tried(candidate: Layout, grid: Grid, slides: Int, cap: Int?) -> Bool {
  opaque

  grid.offsets(slides) returns _
    and any offset in grid.offsets(slides) { is_tried_at(candidate, grid, offset, cap) }
}

spec fn is_tried_at(candidate: Layout, grid: Grid, offset: Int, cap: Int?) -> Bool {
  opaque

  grid.shifts() returns _ and any shift in grid.shifts() {
    layout_at(grid, offset, shift) returns _
      and capped(layout_at(grid, offset, shift), cap) returns _
      and identical(capped(layout_at(grid, offset, shift), cap), candidate)
  }
}

// No layout is empty, or holds more than one before it.
pub spec fn is_ranked(layouts: [Layout]) -> Bool {
  every i in 0..layouts.size {
    layouts[i].unit_count > 0 and every j in 0..i { layouts[j].unit_count >= layouts[i].unit_count }
  }
}

// How many units a candidate holds, or 0 if it's passed over for a blocked lane.
pub spec fn score_of(candidate: Layout) -> Int {
  if candidate.is_passed_over_spec() { 0 } else { candidate.unit_count }
}

// No other candidate could score more under this cap.
spec fn reaches(candidate: Layout?, max_units: Int?) -> Bool {
  max_units is some(cap) and candidate is some(layout) and score_of(layout) >= max(cap, 1)
}

spec fn count_reaching(directions: [CallOf<best_offset>], cap: Int?) -> Int {
  directions.count(call => call.result is some(best) and reaches(best, cap))
}

// How many units the first layout holds.
pub spec fn most_in(layouts: [Layout]) -> Int {
  if layouts.is_empty() { 0 } else { layouts[0].unit_count }
}

// Each layout has one of these directions to itself, and layouts that tie are in their order.
pub spec fn settles_ties(layouts: [Layout], frames: [Frame]) -> Bool {
  (every layout in layouts { frames.has(direction_of(layout)) }) and every j in 0..layouts.size {
    every i in 0..j {
      direction_of(layouts[i]) != direction_of(layouts[j])
        and outranks(layouts[i], layouts[j], frames)
    }
  }
}

// A candidate is only left out if it's empty or passed over, or if the layout for its direction is
// at least as good, or if the list is full of layouts that outrank it.
pub spec fn is_accounted_for(
  candidate: Layout,
  layouts: [Layout],
  frames: [Frame],
  keep: Int,
) -> Bool {
  opaque

  score_of(candidate) <= 0
    or (any layout in layouts { is_no_better(candidate, layout) })
    or (layouts.size == keep and every layout in layouts { outranks(layout, candidate, frames) })
}

spec fn gives_way(candidate: Layout, best: Layout?) -> Bool {
  opaque

  score_of(candidate) <= 0 or (best is some(layout) and is_no_better(candidate, layout))
}

// The candidate has the layout's direction, and holds fewer units, or as many at a larger offset,
// or at the same offset and no smaller a shift.
spec fn is_no_better(candidate: Layout, layout: Layout) -> Bool {
  direction_of(candidate) == direction_of(layout)
    and candidate.unit_count <= layout.unit_count
    and if candidate.unit_count == layout.unit_count {
      offset_of(layout) < offset_of(candidate)
        or (offset_of(layout) == offset_of(candidate) and shift_of(layout) <= shift_of(candidate))
    }
}

spec fn outranks(a: Layout, b: Layout, frames: [Frame]) -> Bool {
  a.unit_count > b.unit_count
    or (a.unit_count == b.unit_count and turn_of(a, frames) < turn_of(b, frames))
}

// How many directions are tried before the layout's.
spec fn turn_of(layout: Layout, frames: [Frame]) -> Int {
  frames.find(direction_of(layout)) else frames.size
}
