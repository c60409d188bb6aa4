// What each loop of the search has found so far, and why a short list that's cut after each entry
// ends up with the best layouts.

part of search

// The same as `is_best_of_offsets`, for some of the shifts at one offset.
spec fn is_best_of_shifts(
  best: Layout?,
  grid: Grid,
  offset: Int,
  shifts: [i128],
  cap: Int?,
) -> Bool {
  (if best is some(layout) {
    is_found_in(layout, grid, cap)
      and offset_of(layout) == offset
      and any shift in shifts { shift == shift_of(layout) }
  })
    and every shift in shifts {
      if layout_at(grid, offset, shift) returns whole and capped(whole, cap) returns candidate {
        gives_way(candidate, best)
      }
    }
}

// The next shift's layout is the new best just if it scores more. Without this lemma the search is
// long, and an importer might not finish it.
proof fn tries_one_more(
  layout: Layout,
  best: Layout?,
  grid: Grid,
  offset: Int,
  shifts: [i128],
  at: Int,
  cap: Int?,
) {
  require 0 <= at < shifts.size and shifts.strictly_sorted((a, b) => a < b)
  require is_best_of_shifts(best, grid, offset, shifts[..at], cap)
  require direction_of(layout) == grid.frame
    and offset_of(layout) == offset
    and shift_of(layout) == shifts[at]
  claim if score_of(layout) > (best?.unit_count else 0) {
    gives_way(layout, layout) and every candidate: Layout {
      if gives_way(candidate, best) { gives_way(candidate, layout) }
    }
  } else {
    gives_way(layout, best)
  }
}

// The list is cut to `keep`, once the layout is put after all that hold as many.
spec fn has_entered(layout: Layout, before: [Layout], after: [Layout], keep: Int) -> Bool {
  any place in 0..=before.size {
    longer = before[..place] + [layout] + before[place..]
    (every i in 0..before.size { (i < place) == (before[i].unit_count >= layout.unit_count) })
      and keep >= 0
      and identical(after, longer[..min(keep, longer.size)])
  }
}

proof fn first_holds_the_most(layouts: [Layout], frames: [Frame], keep: Int) {
  require is_ranked(layouts) and keep >= 1
  claim is_led_by_best(layouts, frames, keep)
}

// The next direction's layout leaves a shortlist that accounts for it, whether it enters or not.
proof fn takes_its_turn(layout: Layout, before: [Layout], frames: [Frame], at: Int, keep: Int) {
  require has_no_repeats(frames) and 0 <= at < frames.size and direction_of(layout) == frames[at]
  require is_shortlist(before, frames, at, keep) and keep >= 1 and layout.unit_count > 0

  claim if layout.unit_count <= (before.get(keep - 1)?.unit_count else 0) {
    takes_in(before, layout, before, frames, at, keep)
  } by {
    // Every layout in the list is from an earlier direction, so it wins a tie.
    has_its_turn(layout, frames, at)
  }

  claim every after: [Layout] {
    if has_entered(layout, before, after, keep) {
      takes_in(before, layout, after, frames, at, keep)
    }
  } by {
    // It comes after those that it ties with.
    has_its_turn(layout, frames, at)
    ranks_one_more(before, layout, after, frames, at, keep)
  }
}

// The list is a shortlist of one more direction, and accounts for that one's candidates too.
spec fn takes_in(
  before: [Layout],
  layout: Layout,
  after: [Layout],
  frames: [Frame],
  at: Int,
  keep: Int,
) -> Bool {
  is_shortlist(after, frames, at + 1, keep) and every candidate: Layout {
    if is_accounted_for(candidate, before, frames, keep) or gives_way(candidate, layout) {
      is_accounted_for(candidate, after, frames, keep)
    }
  }
}

proof fn ranks_one_more(
  before: [Layout],
  layout: Layout,
  after: [Layout],
  frames: [Frame],
  at: Int,
  keep: Int,
) {
  require is_shortlist(before, frames, at, keep) and keep >= 1 and layout.unit_count > 0
  require frames.has(direction_of(layout)) and turn_of(layout, frames) == at
  require has_entered(layout, before, after, keep)
  claim takes_in(before, layout, after, frames, at, keep)
}

spec fn has_no_repeats(frames: [Frame]) -> Bool {
  opaque

  every j in 0..frames.size {
    every i in 0..j { frames[i] != frames[j] }
  }
}

proof fn has_its_turn(layout: Layout, frames: [Frame], at: Int) {
  require has_no_repeats(frames) and 0 <= at < frames.size and direction_of(layout) == frames[at]
  claim turn_of(layout, frames) == at
}
