// Finds the stretches of a row that are free for units, and those that are free for aisles.

import ./edges { Edge, Spot, Strip }
import ./marks { Mark, later, order_chains }
import ./runs { Span }
import ./winding { Place, middle_of, passes, passes_in_span }

// A ring is the outline or an obstacle. The outline is ring 0, and the obstacles follow it.
const outline_ring = 0

pub data Border { edge: Edge, ring: Int }

pub fn Border.is_obstacle(self) -> Bool { @ring != outline_ring }

// The sides of a ring with these corners. One corner makes a post, and two make a fence.
pub fn borders_of(corners: [Spot], clearance: Size, ring: Int) -> List<Border> {
  List.filled_by(corners.size, at => {
    Border { edge: Edge.new(corners[at], corners[(at + 1) % corners.size], clearance), ring }
  })
}

// What one border blocks. `crossing` is 1 or -1 if it passes up or down through the strip's bottom.
type Barrier { span: Span, ring: Int, crossing: Int }

// Returns the free spans in order. `borders` has to include all that come near the strip.
//
// No edge enters the strip between two barriers, so such a gap is wholly inside or wholly outside
// each ring. It's inside if the ring's crossings on its left don't cancel out. Each ring is counted
// separately, so obstacles may overlap each other and the outline, and may go round either way.
pub fn free_spans(borders: [Border], strip: Strip) -> List<Span> {
  proved require strip.bottom < strip.top
  claim every span in result {
    every border in borders {
      border.edge.side().is_clear_of(span.start.exact(), span.end.exact(), strip)
    }
  }

  claim every span in result {
    every u in span.start.whole + 1..span.end.whole {
      is_open_ground(borders, middle_of(u, strip.bottom))
    }
  }

  barriers = barriers_in_order(borders, strip)
  var spans = List<Span>(), windings = Map<Int, Int>(), blocked_to = Mark(Int.min_value())
  for at, barrier in barriers {
    invariant every i in 0..at { barriers[i].span.end.exact().is_at_most(blocked_to.exact()) }
    invariant every ring: Int {
      (windings.get(ring) else 0) == crossings(barriers[..at], ring)
    }

    invariant every _, winding in windings { winding != 0 }
    invariant every span in spans {
      every u in span.start.whole + 1..span.end.whole {
        is_open_ground(borders, middle_of(u, strip.bottom))
      }
    }

    if blocked_to.is_before(barrier.span.start)
        and windings.size == 1
        and windings.has(outline_ring) {
      prove every ring: Int { windings.has(ring) == (ring == outline_ring) }
      prove every u in blocked_to.whole + 1..barrier.span.start.whole {
        is_open_ground(borders, middle_of(u, strip.bottom))
      } by {
        prove is_unblocked(u, barriers)
        prove every ring: Int {
          crossings_before(u, barriers, ring) == crossings(barriers[..at], ring)
        } by {
          splits_at(barriers, at, u, ring)
        }
      }

      spans.push(Span { start: blocked_to, end: barrier.span.start })
    }

    prove every i in 0..at {
      if blocked_to.exact().is_at_most(barrier.span.end.exact()) {
        barriers[i].span.end.exact().is_at_most(barrier.span.end.exact())
      }
    } by {
      order_chains(barriers[i].span.end.exact(), blocked_to.exact(), barrier.span.end.exact())
    }

    blocked_to = later(blocked_to, barrier.span.end)
    if barrier.crossing != 0 {
      winding = (windings.swap_remove(barrier.ring) else 0) + barrier.crossing
      if winding != 0 { windings[barrier.ring] = winding }
    }
  }

  spans
}

// An outline that goes round any site, since no spot is more than 4 * 10^16 from the origin.
const far = 1_000_000_000_000_000_000

const surroundings = borders_of(
  [(-far, -far), (far, -far), (far, far), (-far, far)].map(((u, v)) => Spot { u, v }),
  0,
  outline_ring,
)

// Returns the bays in order. A bay is a stretch that no obstacle enters or covers, so it's what
// would be free if the obstacles had no clearance, and the outline were out of the way.
pub fn bays_in(borders: [Border], strip: Strip) -> List<Span> {
  proved require strip.bottom < strip.top
  claim every bay in result { is_unobstructed(bay, borders, strip) }

  var bare = List<Border>()
  bare.reserve(surroundings.size + borders.size)
  bare.extend(surroundings)
  for at, border in borders {
    invariant every ring: Int, place: Place {
      ring == 0 or winding_of(bare, ring, place) == winding_of(borders[..at], ring, place)
    }

    invariant every done in borders[..at] {
      done.ring == 0 or any other in bare { other.edge.side() == done.edge.side().bare() }
    }

    if border.is_obstacle() {
      bare.push(Border { ..border, edge: border.edge.without_clearance() })
    }
  }

  free_spans(bare, strip)
}

fn barriers_in_order(borders: [Border], strip: Strip) -> List<Barrier> {
  proved require strip.bottom < strip.top
  claim result.sorted(starts_before)
  claim every barrier in result {
    barrier.crossing == 0 or barrier.span.start.whole <= barrier.span.end.whole + 1
  }

  claim every free: Span {
    if misses_all(free, result) {
      every border in borders {
        border.edge.side().is_clear_of(free.start.exact(), free.end.exact(), strip)
      }
    }
  }

  claim every u: Int, ring: Int {
    if is_unblocked(u, result) {
      crossings_before(u, result, ring) == winding_of(borders, ring, middle_of(u, strip.bottom))
    }
  }

  var barriers = List<Barrier>()
  barriers.reserve(borders.size)
  for at, border in borders {
    invariant every u: Int, ring: Int {
      if is_unblocked(u, barriers) {
        crossings_before(u, barriers, ring)
          == winding_of(borders[..at], ring, middle_of(u, strip.bottom))
      }
    }

    blocked = border.edge.blocked(strip)
    prove every u: Int { counts_by_span(border.edge, blocked, strip, u) } by {
      passes_in_span(border.edge.side(), blocked, strip, u)
    }

    span = blocked else continue
    proof passes_in_span(border.edge.side(), blocked, strip, span.end.whole + 1)
    barriers.push(Barrier {
      span,
      ring: border.ring,
      crossing: crossing(border.edge, strip.bottom),
    })
  }

  proof starts_are_ordered(barriers)
  barriers.sort_with(starts_before)
  barriers
}

fn starts_before(a: Barrier, b: Barrier) -> Bool { a.span.start.is_before(b.span.start) }

// A corner that's exactly at the height counts as below it, so it's never counted twice.
fn crossing(edge: Edge, height: Int) -> Int { Int(edge.to.v > height) - Int(edge.from.v > height) }

spec fn misses_all(free: Span, barriers: [Barrier]) -> Bool {
  every barrier in barriers { barrier.span.misses(free) }
}

spec fn counts_by_span(edge: Edge, blocked: Span?, strip: Strip, u: Int) -> Bool {
  count = passes(edge.side(), middle_of(u, strip.bottom))
  span = blocked else return count == 0
  (if u < span.start.whole { count == 0 })
    and if span.end.whole < u { count == crossing(edge, strip.bottom) }
}

// The outline winds around the place, and no other ring does.
pub spec fn is_open_ground(borders: [Border], place: Place) -> Bool {
  every ring: Int { (winding_of(borders, ring, place) != 0) == (ring == 0) }
}

// No side of an obstacle enters this part of the strip, and no obstacle winds around it.
pub spec fn is_unobstructed(span: Span, borders: [Border], strip: Strip) -> Bool {
  (every border in borders {
    border.ring == 0
      or border.edge.side().bare().is_clear_of(span.start.exact(), span.end.exact(), strip)
  })
    and every u in span.start.whole + 1..span.end.whole {
      every ring: Int {
        ring == 0 or winding_of(borders, ring, middle_of(u, strip.bottom)) == 0
      }
    }
}

pub spec fn winding_of(borders: [Border], ring: Int, place: Place) -> Int {
  borders.sum(border => if border.ring == ring { passes(border.edge.side(), place) } else { 0 })
}

spec fn is_unblocked(u: Int, barriers: [Barrier]) -> Bool {
  every barrier in barriers { u < barrier.span.start.whole or barrier.span.end.whole < u }
}

spec fn crossings(barriers: [Barrier], ring: Int) -> Int {
  barriers.sum(barrier => if barrier.ring == ring { barrier.crossing } else { 0 })
}

spec fn crossings_before(u: Int, barriers: [Barrier], ring: Int) -> Int {
  barriers.sum(barrier => {
    if barrier.ring == ring and barrier.span.start.whole <= u { barrier.crossing } else { 0 }
  })
}

proof fn starts_are_ordered(barriers: [Barrier]) {
  claim is_strict_weak_order(barriers, starts_before)
}

proof fn splits_at(barriers: [Barrier], at: Int, u: Int, ring: Int) {
  require 0 <= at <= barriers.size
  require every i in 0..at {
    barriers[i].crossing == 0 or barriers[i].span.start.whole <= u
  }

  require every i in at..barriers.size { u < barriers[i].span.start.whole }
  claim crossings_before(u, barriers, ring) == crossings(barriers[..at], ring)
}
