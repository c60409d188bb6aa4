// Why a short list that's cut after each insertion ends up with the best layouts.

part of search

proof fn ranks_one_more(
  before: [Layout],
  layout: Layout,
  place: Int,
  after: [Layout],
  frames: [Frame],
  keep: Int,
) {
  spec longer = before[..place] + [layout] + before[place..]

  require 0 <= place <= before.size <= keep and keep >= 1
  require settles_ties(before, frames) and frames.has(direction_of(layout))
  require every other in before { turn_of(other, frames) < turn_of(layout, frames) }
  require every i in 0..before.size { (i < place) == (before[i].unit_count >= layout.unit_count) }
  require identical(after, longer[..min(keep, longer.size)])

  claim settles_ties(after, frames)
  claim every candidate: Layout {
    if is_accounted_for(candidate, before, frames, keep) or gives_way(candidate, layout) {
      is_accounted_for(candidate, after, frames, keep)
    }
  }
}

proof fn first_holds_the_most(layouts: [Layout], frames: [Frame], keep: Int) {
  require is_ranked(layouts) and keep >= 1
  claim every candidate: Layout {
    if is_accounted_for(candidate, layouts, frames, keep) {
      score_of(candidate) <= most_in(layouts)
    }
  }
}

proof fn tried_at_is_within(candidate: Layout, grid: Grid, offset: Int, cap: Int?) {
  require is_tried_at(candidate, grid, offset, cap)
  claim candidate.is_within(cap) and direction_of(candidate) == grid.frame
  claim offset_of(candidate) == offset
}

// Once a list is full of layouts at the cap, it outranks every candidate in the directions left.
proof fn full_list_stands(layouts: [Layout], frames: [Frame], at: Int, search: Search, cap: Int?) {
  require layouts.size == search.keep and 0 <= at <= frames.size and has_no_repeats(frames)
  require every layout in layouts { layout.unit_count == cap and turn_of(layout, frames) < at }
  claim every grid: Grid, candidate: Layout {
    if frames[at..].has(grid.frame) and is_tried(candidate, grid, search.slides, cap) {
      is_accounted_for(candidate, layouts, frames, search.keep)
    }
  }
}

// This many layouts at the top of the list have reached the cap, as far as there's room for them.
spec fn leads_with(layouts: [Layout], count: Int, keep: Int, cap: Int?) -> Bool {
  min(count, keep) <= layouts.size
    and every i in 0..min(count, keep) { layouts[i].unit_count == cap }
}

proof fn leads_on(
  before: [Layout],
  layout: Layout,
  place: Int,
  after: [Layout],
  count: Int,
  keep: Int,
  cap: Int?,
) {
  spec longer = before[..place] + [layout] + before[place..]

  require 0 <= place <= before.size and 0 <= count < keep and leads_with(before, count, keep, cap)
  require layout.is_within(cap) and every other in before { other.is_within(cap) }
  require every i in 0..before.size { (i < place) == (before[i].unit_count >= layout.unit_count) }
  require identical(after, longer[..min(keep, longer.size)])

  claim leads_with(after, count + Int(layout.unit_count == cap), keep, cap)
}

spec fn has_no_repeats(frames: [Frame]) -> Bool {
  opaque

  every j in 0..frames.size {
    every i in 0..j { frames[i] != frames[j] }
  }
}

proof fn has_its_turn(layout: Layout, frames: [Frame], at: Int) {
  require has_no_repeats(frames) and 0 <= at < frames.size and direction_of(layout) == frames[at]
  claim turn_of(layout, frames) == at
}
