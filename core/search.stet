// Tries each direction at each offset and shift, and ranks what it finds.
//
// The three loops have one shape. Each knows how many units a newcomer has to beat, so a tie goes
// to what came first. Each stops once that number is the cap, which nothing can beat.

part lemmas/ranking, lemmas/stopping

import ./frame { Frame, frames_of }
import ./grid { Grid }
import ./layout {
  Layout, capped, direction_of, is_cut_from, is_passed_over, layout_at, layout_in, shift_of,
  offset_of, suits,
}
import ./site { Problem, Rules, Site, are_valid_rules, check_range, max_length }

pub data Search {
  // The most layouts to return.
  keep: Int = 5,
  // How many even steps the rows take in sliding across by one row.
  slides: Int = 32,
  // Takes directions from only this many of the outline's longest sides, to save time.
  longest_sides: Int? = none,
}

pub fn check_search(search: Search) fails Problem {
  claim succeeds == is_valid_search(search)
  claim never fails :too_large(_)

  check_range("keep", search.keep, 1)

  // Finer steps than that could repeat an offset.
  check_range("slides", search.slides, 1, max_length)
  if search.longest_sides is some(count) { check_range("longest_sides", count, 1) }
}

// The directions to try, in order.
pub fn frames_for(site: Site, rules: Rules, search: Search) -> List<Frame> {
  claim if rules.aisles?.lanes?.line is some(line) {
    result.size == 1 and result[0].is_square_to(line)
  } else {
    result == frames_of(site.outline, search.longest_sides)
  }

  claim has_no_repeats(result)

  line = rules.aisles?.lanes?.line else return frames_of(site.outline, search.longest_sides)
  [Frame.new(site.outline[0], line.from.y - line.to.y, line.to.x - line.from.x)]
}

// Each direction enters only its best layout, since the others are much like it.
pub fn ranked_layouts(site: Site, rules: Rules, search: Search) -> List<Layout> {
  spec directions = frames_for(site, rules, search)

  require search.keep >= 1
  proved require are_valid_rules(rules)
  claim are_sound(result, site, rules)
  claim is_shortlist(result, directions, directions.size, search.keep)
  claim accounts_for(result, directions, directions.size, site, rules, search)
  claim is_led_by_best(result, directions, search.keep) by {
    first_holds_the_most(result, directions, search.keep)
  }

  // No direction is tried once enough have reached the cap to fill the list.
  claim before best_offset(_) {
    count_reaching(best_offset.calls, rules.max_units) < search.keep
  }

  (frames, keep, cap) = (frames_for(site, rules, search), search.keep, rules.max_units)
  var ranked = List<Layout>()
  for at, frame in frames {
    invariant is_shortlist(ranked, frames, at, keep) and are_sound(ranked, site, rules)
    invariant accounts_for(ranked, frames, at, site, rules, search)
    invariant leads_with(ranked, count_reaching(best_offset.calls, cap), keep, cap)

    to_beat = ranked.get(keep - 1)?.unit_count else 0
    if to_beat == cap {
      proof later_directions_only_tie(ranked, frames, at, search, cap)
      break
    }

    layout = best_offset(Grid.new(site, rules, frame), search.slides, cap) else continue
    proof takes_its_turn(layout, ranked, frames, at, keep)
    proof leads_on(layout, ranked, keep, cap)
    if layout.unit_count > to_beat { enter(edit ranked, layout, keep) }
  }

  ranked
}

// The best layout in one direction, or none if each candidate is empty or is passed over.
fn best_offset(grid: Grid, slides: Int, cap: Int?) -> Layout? {
  claim is_best_of_offsets(result, grid, grid.offsets(slides), cap)
  claim every candidate: Layout {
    if is_tried(candidate, grid, slides, cap) { gives_way(candidate, result) }
  }

  // No offset is tried after one that has reached the cap.
  claim before best_shift(_) {
    every best_shift(_) returned earlier { not reaches(earlier, cap) }
  }

  offsets = grid.offsets(slides)
  var best: Layout? = none
  for at, offset in offsets {
    invariant is_best_of_offsets(best, grid, offsets[..at], cap)
    invariant every best_shift(_) returned earlier {
      reaches(best, cap) or not reaches(earlier, cap)
    }

    to_beat = best?.unit_count else 0
    if to_beat == cap {
      proof later_offsets_only_tie(best, grid, offsets, at, cap)
      break
    }

    layout = best_shift(grid, offset, cap) else continue
    if layout.unit_count > to_beat { best = layout }
  }

  best
}

// The same at one offset.
fn best_shift(grid: Grid, offset: Int, cap: Int?) -> Layout? {
  claim is_best_of_offsets(result, grid, [offset], cap)

  // No shift is tried after one that has reached the cap and isn't passed over.
  claim before layout_in(_) {
    every capped(_) returned earlier { not reaches(earlier, cap) }
  }

  (clearings, shifts) = (grid.clearings_at(offset), grid.shifts())
  var best: Layout? = none
  for at, shift in shifts {
    invariant is_best_of_shifts(best, grid, offset, shifts[..at], cap)

    to_beat = best?.unit_count else 0
    if to_beat == cap {
      proof later_shifts_only_tie(best, grid, offset, shifts, at, cap)
      break
    }

    layout = capped(layout_in(grid, clearings, offset, shift), cap)
    proof tries_one_more(layout, best, grid, offset, shifts, at, cap)
    if layout.unit_count > to_beat and not is_passed_over(layout) { best = layout }
  }

  best
}

// Puts the layout after all that hold as many, and drops the last if the list is then too long.
fn enter(edit ranked: List<Layout>, take layout: Layout, keep: Int) {
  proved require is_ranked(ranked) and ranked.size <= keep
  claim has_entered(old layout, old ranked, ranked, keep)

  place = ranked.find_where(other => other.unit_count < layout.unit_count) else ranked.size
  ranked.insert(place, layout)
  ranked.truncate(keep)
}

pub spec fn is_valid_search(search: Search) -> Bool {
  search.keep >= 1 and 1 <= search.slides <= 100_000_000 and (search.longest_sides else 1) >= 1
}

// Each keeps every rule, and is what the cap leaves of a candidate that isn't passed over.
pub spec fn are_sound(layouts: [Layout], site: Site, rules: Rules) -> Bool {
  every layout in layouts {
    layout.keeps(rules)
      and layout.fits(site)
      and layout.has_clear_aisles(site, rules)
      and layout.has_lanes_for(site, rules)
      and layout.has_allowed_shift()
      and layout.is_within(rules.max_units)
      and not layout.is_passed_over_spec()
      and if Grid.new(site, rules, direction_of(layout)) returns grid {
        is_cut_from(layout, grid, rules.max_units)
      }
  }
}

// At most `keep` layouts, in order of rank, each from one of the first `count` directions.
pub spec fn is_shortlist(layouts: [Layout], frames: [Frame], count: Int, keep: Int) -> Bool {
  layouts.size <= min(count, keep)
    and is_ranked(layouts)
    and settles_ties(layouts, frames)
    and every layout in layouts { turn_of(layout, frames) < count }
}

// In the first `count` directions, there's a reason for every candidate that's left out.
pub spec fn accounts_for(
  layouts: [Layout],
  frames: [Frame],
  count: Int,
  site: Site,
  rules: Rules,
  search: Search,
) -> Bool {
  0 <= count <= frames.size and every frame in frames[..count] {
    if Grid.new(site, rules, frame) returns grid {
      every candidate: Layout {
        if is_tried(candidate, grid, search.slides, rules.max_units) {
          is_accounted_for(candidate, layouts, frames, search.keep)
        }
      }
    }
  }
}

// No candidate that's accounted for holds more than the first layout.
pub spec fn is_led_by_best(layouts: [Layout], frames: [Frame], keep: Int) -> Bool {
  every candidate: Layout {
    if is_accounted_for(candidate, layouts, frames, keep) {
      score_of(candidate) <= most_in(layouts)
    }
  }
}

// If there's a best, it's sound and has one of these offsets. No candidate at any of them is
// better.
spec fn is_best_of_offsets(best: Layout?, grid: Grid, offsets: [Int], cap: Int?) -> Bool {
  (if best is some(layout) {
    is_found_in(layout, grid, cap) and offsets.has(offset_of(layout))
  })
    and every offset in offsets {
      every candidate: Layout {
        if is_tried_at(candidate, grid, offset, cap) { gives_way(candidate, best) }
      }
    }
}

// The layout is what the cap leaves of one of the grid's, and is neither empty nor passed over.
spec fn is_found_in(layout: Layout, grid: Grid, cap: Int?) -> Bool {
  score_of(layout) > 0
    and suits(layout, grid)
    and layout.is_within(cap)
    and is_cut_from(layout, grid, cap)
    and layout.has_allowed_shift()
    and direction_of(layout) == grid.frame
    and if grid.shifts() returns shifts { shifts.has(shift_of(layout)) }
}

// The candidate is what the cap leaves of the grid's layout at one of its offsets and shifts.
pub spec fn is_tried(candidate: Layout, grid: Grid, slides: Int, cap: Int?) -> Bool {
  opaque

  grid.offsets(slides) returns _
    and any offset in grid.offsets(slides) { is_tried_at(candidate, grid, offset, cap) }
}

spec fn is_tried_at(candidate: Layout, grid: Grid, offset: Int, cap: Int?) -> Bool {
  opaque

  grid.shifts() returns _ and any shift in grid.shifts() {
    layout_at(grid, offset, shift) returns _
      and capped(layout_at(grid, offset, shift), cap) returns _
      and identical(capped(layout_at(grid, offset, shift), cap), candidate)
  }
}

// No layout is empty, or holds more than one before it.
pub spec fn is_ranked(layouts: [Layout]) -> Bool {
  every i in 0..layouts.size {
    layouts[i].unit_count > 0 and every j in 0..i { layouts[j].unit_count >= layouts[i].unit_count }
  }
}

// How many units a candidate holds, or 0 if it's passed over for a blocked lane.
pub spec fn score_of(candidate: Layout) -> Int {
  if candidate.is_passed_over_spec() { 0 } else { candidate.unit_count }
}

// No other candidate could score more under this cap.
spec fn reaches(candidate: Layout?, max_units: Int?) -> Bool {
  max_units is some(cap) and candidate is some(layout) and score_of(layout) >= max(cap, 1)
}

spec fn count_reaching(directions: [CallOf<best_offset>], cap: Int?) -> Int {
  directions.count(call => call.result is some(best) and reaches(best, cap))
}

// How many units the first layout holds.
pub spec fn most_in(layouts: [Layout]) -> Int {
  if layouts.is_empty() { 0 } else { layouts[0].unit_count }
}

// Each layout has one of these directions to itself, and layouts that tie are in their order.
pub spec fn settles_ties(layouts: [Layout], frames: [Frame]) -> Bool {
  (every layout in layouts { frames.has(direction_of(layout)) }) and every j in 0..layouts.size {
    every i in 0..j {
      direction_of(layouts[i]) != direction_of(layouts[j])
        and outranks(layouts[i], layouts[j], frames)
    }
  }
}

// A candidate is only left out if it's empty or passed over, or if the layout for its direction is
// at least as good, or if the list is full of layouts that outrank it.
pub spec fn is_accounted_for(
  candidate: Layout,
  layouts: [Layout],
  frames: [Frame],
  keep: Int,
) -> Bool {
  opaque

  score_of(candidate) <= 0
    or (any layout in layouts { is_no_better(candidate, layout) })
    or (layouts.size == keep and every layout in layouts { outranks(layout, candidate, frames) })
}

spec fn gives_way(candidate: Layout, best: Layout?) -> Bool {
  opaque

  score_of(candidate) <= 0 or (best is some(layout) and is_no_better(candidate, layout))
}

// The candidate has the layout's direction, and holds fewer units, or as many at a larger offset,
// or at the same offset and no smaller a shift.
spec fn is_no_better(candidate: Layout, layout: Layout) -> Bool {
  direction_of(candidate) == direction_of(layout)
    and candidate.unit_count <= layout.unit_count
    and if candidate.unit_count == layout.unit_count {
      offset_of(layout) < offset_of(candidate)
        or (offset_of(layout) == offset_of(candidate) and shift_of(layout) <= shift_of(candidate))
    }
}

spec fn outranks(a: Layout, b: Layout, frames: [Frame]) -> Bool {
  a.unit_count > b.unit_count
    or (a.unit_count == b.unit_count and turn_of(a, frames) < turn_of(b, frames))
}

// How many directions are tried before the layout's.
spec fn turn_of(layout: Layout, frames: [Frame]) -> Int {
  frames.find(direction_of(layout)) else frames.size
}
