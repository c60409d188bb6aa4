// Why the search loses nothing by stopping at the cap, and that it stops as soon as it can.

part of search

proof fn later_shifts_only_tie(
  best: Layout?,
  grid: Grid,
  offset: Int,
  shifts: [i128],
  at: Int,
  cap: Int?,
) {
  require 0 <= at <= shifts.size and shifts.strictly_sorted((a, b) => a < b)
  require is_best_of_shifts(best, grid, offset, shifts[..at], cap)
    and (best?.unit_count else 0) == cap
  claim is_best_of_shifts(best, grid, offset, shifts, cap)
}

proof fn later_offsets_only_tie(best: Layout?, grid: Grid, offsets: [Int], at: Int, cap: Int?) {
  require 0 <= at <= offsets.size and offsets.strictly_sorted((a, b) => a < b)
  require is_best_of_offsets(best, grid, offsets[..at], cap) and (best?.unit_count else 0) == cap
  claim is_best_of_offsets(best, grid, offsets, cap)
}

// Once a list is full of layouts at the cap, it outranks every candidate in the directions left.
proof fn later_directions_only_tie(
  layouts: [Layout],
  frames: [Frame],
  at: Int,
  search: Search,
  cap: Int?,
) {
  require layouts.size == search.keep and 0 <= at <= frames.size and has_no_repeats(frames)
  require every layout in layouts { layout.unit_count == cap and turn_of(layout, frames) < at }
  claim every grid: Grid, candidate: Layout {
    if frames[at..].has(grid.frame) and is_tried(candidate, grid, search.slides, cap) {
      is_accounted_for(candidate, layouts, frames, search.keep)
    }
  }
}

// This many layouts at the top of the list have reached the cap, as far as there's room for them.
spec fn leads_with(layouts: [Layout], count: Int, keep: Int, cap: Int?) -> Bool {
  min(count, keep) <= layouts.size
    and every i in 0..min(count, keep) { layouts[i].unit_count == cap }
}

// An entry that meets the cap joins those at the top, and no other pushes one of them down.
proof fn leads_on(layout: Layout, before: [Layout], keep: Int, cap: Int?) {
  require layout.is_within(cap) and every other in before { other.is_within(cap) }
  claim every after: [Layout], count: Int {
    if 0 <= count < keep
        and leads_with(before, count, keep, cap)
        and has_entered(layout, before, after, keep) {
      leads_with(after, count + Int(layout.unit_count == cap), keep, cap)
    }
  }
}
