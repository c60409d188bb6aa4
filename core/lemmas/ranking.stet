// Why a short list that's cut after each insertion ends up with the best layouts.

part of search

proof fn ranks_one_more(
  before: [Layout],
  layout: Layout,
  place: Int,
  after: [Layout],
  frames: [Frame],
  keep: Int,
) {
  spec longer = before[..place] + [layout] + before[place..]

  require 0 <= place <= before.size <= keep and keep >= 1
  require settles_ties(before, frames) and frames.has(direction_of(layout))
  require every other in before { turn_of(other, frames) < turn_of(layout, frames) }
  require every i in 0..before.size { (i < place) == (before[i].unit_count >= layout.unit_count) }
  require identical(after, longer[..min(keep, longer.size)])

  claim settles_ties(after, frames)
  claim every candidate: Layout {
    if is_accounted_for(candidate, before, frames, keep) or gives_way(candidate, layout) {
      is_accounted_for(candidate, after, frames, keep)
    }
  }
}

proof fn first_holds_the_most(layouts: [Layout], frames: [Frame], keep: Int) {
  require is_ranked(layouts) and keep >= 1
  claim every candidate: Layout {
    if is_accounted_for(candidate, layouts, frames, keep) {
      score_of(candidate) <= most_in(layouts)
    }
  }
}
