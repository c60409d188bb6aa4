// Finds the stretches of a row that are free for units, and those that are free for aisles.

import ./edges { Edge, Spot, Strip }
import ./marks { Mark, later, order_chains }
import ./runs { Span }
import ./winding { Place, middle_of, passes, passes_in_span }

// A ring is the outline or an obstacle. The outline is ring 0, and the obstacles follow it.
const outline_ring = 0

pub data Border { edge: Edge, ring: Int }

pub fn Border.is_obstacle(self) -> Bool { @ring != outline_ring }

// The sides of a ring with these corners. One corner makes a post, and two make a fence.
pub fn borders_of(corners: [Spot], clearance: Size, ring: Int) -> List<Border> {
  List.filled_by(corners.size, at => {
    Border { edge: Edge.new(corners[at], corners[(at + 1) % corners.size], clearance), ring }
  })
}

// What one border blocks. `crossing` is 1 or -1 if it passes up or down through the strip's bottom.
type Block { span: Span, ring: Int, crossing: Int }

// Returns the free spans in order. `borders` has to include all that come near the strip.
//
// No edge enters the strip between two blocks, so such a gap is wholly inside or wholly outside
// each ring. It's inside if the ring's crossings on its left don't cancel out. Each ring is counted
// separately, so obstacles may overlap each other and the outline, and may go round either way.
pub fn free_spans(borders: [Border], strip: Strip) -> List<Span> {
  proved require strip.bottom < strip.top
  claim every span in result {
    every border in borders {
      border.edge.side().is_clear_of(span.start.exact(), span.end.exact(), strip)
    }
  }

  claim every span in result {
    every u in span.start.whole + 1..span.end.whole {
      is_open_ground(borders, middle_of(u, strip.bottom))
    }
  }

  blocks = blocks_in_order(borders, strip)
  var spans = List<Span>(), windings = Map<Int, Int>(), blocked_to = Mark(Int.min_value())
  for at, block in blocks {
    invariant every i in 0..at { blocks[i].span.end.exact().is_at_most(blocked_to.exact()) }
    invariant every ring: Int { (windings.get(ring) else 0) == crossings(blocks[..at], ring) }
    invariant every _, winding in windings { winding != 0 }
    invariant every span in spans {
      every u in span.start.whole + 1..span.end.whole {
        is_open_ground(borders, middle_of(u, strip.bottom))
      }
    }

    if blocked_to.is_before(block.span.start)
        and windings.size == 1
        and windings.has(outline_ring) {
      prove every ring: Int { windings.has(ring) == (ring == outline_ring) }
      prove every u in blocked_to.whole + 1..block.span.start.whole {
        is_open_ground(borders, middle_of(u, strip.bottom))
      } by {
        prove is_unblocked(u, blocks)
        prove every ring: Int {
          crossings_before(u, blocks, ring) == crossings(blocks[..at], ring)
        } by {
          splits_at(blocks, at, u, ring)
        }
      }

      spans.push(Span { start: blocked_to, end: block.span.start })
    }

    prove every i in 0..at {
      if blocked_to.exact().is_at_most(block.span.end.exact()) {
        blocks[i].span.end.exact().is_at_most(block.span.end.exact())
      }
    } by {
      order_chains(blocks[i].span.end.exact(), blocked_to.exact(), block.span.end.exact())
    }

    blocked_to = later(blocked_to, block.span.end)
    if block.crossing != 0 {
      winding = (windings.swap_remove(block.ring) else 0) + block.crossing
      if winding != 0 { windings[block.ring] = winding }
    }
  }

  spans
}

// An outline that goes round any site, since no spot is more than 4 * 10^16 from the origin.
const far = 1_000_000_000_000_000_000

const surroundings = borders_of(
  [(-far, -far), (far, -far), (far, far), (-far, far)].map(((u, v)) => Spot { u, v }),
  0,
  outline_ring,
)

// Returns the bays in order. A bay is a stretch that no obstacle enters or covers, so it's what
// would be free if the obstacles had no clearance, and the outline were out of the way.
pub fn bays_in(borders: [Border], strip: Strip) -> List<Span> {
  proved require strip.bottom < strip.top
  claim every bay in result { is_unobstructed(bay, borders, strip) }

  var bare = List<Border>()
  bare.reserve(surroundings.size + borders.size)
  bare.extend(surroundings)
  for at, border in borders {
    invariant every ring: Int, place: Place {
      ring == 0 or winding_of(bare, ring, place) == winding_of(borders[..at], ring, place)
    }

    invariant every done in borders[..at] {
      done.ring == 0 or any other in bare { other.edge.side() == done.edge.side().bare() }
    }

    if border.is_obstacle() {
      bare.push(Border { ..border, edge: border.edge.without_clearance() })
    }
  }

  free_spans(bare, strip)
}

fn blocks_in_order(borders: [Border], strip: Strip) -> List<Block> {
  proved require strip.bottom < strip.top
  claim result.sorted(starts_before)
  claim every block in result {
    block.crossing == 0 or block.span.start.whole <= block.span.end.whole + 1
  }

  claim every free: Span {
    if misses_all(free, result) {
      every border in borders {
        border.edge.side().is_clear_of(free.start.exact(), free.end.exact(), strip)
      }
    }
  }

  claim every u: Int, ring: Int {
    if is_unblocked(u, result) {
      crossings_before(u, result, ring) == winding_of(borders, ring, middle_of(u, strip.bottom))
    }
  }

  var blocks = List<Block>()
  blocks.reserve(borders.size)
  for at, border in borders {
    invariant every u: Int, ring: Int {
      if is_unblocked(u, blocks) {
        crossings_before(u, blocks, ring)
          == winding_of(borders[..at], ring, middle_of(u, strip.bottom))
      }
    }

    blocked = border.edge.blocked(strip)
    prove every u: Int { counts_by_span(border.edge, blocked, strip, u) } by {
      passes_in_span(border.edge.side(), blocked, strip, u)
    }

    span = blocked else continue
    proof passes_in_span(border.edge.side(), blocked, strip, span.end.whole + 1)
    blocks.push(Block { span, ring: border.ring, crossing: crossing(border.edge, strip.bottom) })
  }

  proof starts_are_ordered(blocks)
  blocks.sort_with(starts_before)
  blocks
}

fn starts_before(a: Block, b: Block) -> Bool { a.span.start.is_before(b.span.start) }

// A corner that's exactly at the height counts as below it, so it's never counted twice.
fn crossing(edge: Edge, height: Int) -> Int { Int(edge.to.v > height) - Int(edge.from.v > height) }

spec fn misses_all(free: Span, blocks: [Block]) -> Bool {
  every block in blocks { block.span.misses(free) }
}

spec fn counts_by_span(edge: Edge, blocked: Span?, strip: Strip, u: Int) -> Bool {
  count = passes(edge.side(), middle_of(u, strip.bottom))
  span = blocked else return count == 0
  (if u < span.start.whole { count == 0 })
    and if span.end.whole < u { count == crossing(edge, strip.bottom) }
}

// The outline winds around the place, and no other ring does.
pub spec fn is_open_ground(borders: [Border], place: Place) -> Bool {
  every ring: Int { (winding_of(borders, ring, place) != 0) == (ring == 0) }
}

// No side of an obstacle enters this part of the strip, and no obstacle winds around it.
pub spec fn is_unobstructed(span: Span, borders: [Border], strip: Strip) -> Bool {
  (every border in borders {
    border.ring == 0
      or border.edge.side().bare().is_clear_of(span.start.exact(), span.end.exact(), strip)
  })
    and every u in span.start.whole + 1..span.end.whole {
      every ring: Int {
        ring == 0 or winding_of(borders, ring, middle_of(u, strip.bottom)) == 0
      }
    }
}

pub spec fn winding_of(borders: [Border], ring: Int, place: Place) -> Int {
  borders.sum(border => if border.ring == ring { passes(border.edge.side(), place) } else { 0 })
}

spec fn is_unblocked(u: Int, blocks: [Block]) -> Bool {
  every block in blocks { u < block.span.start.whole or block.span.end.whole < u }
}

spec fn crossings(blocks: [Block], ring: Int) -> Int {
  blocks.sum(block => if block.ring == ring { block.crossing } else { 0 })
}

spec fn crossings_before(u: Int, blocks: [Block], ring: Int) -> Int {
  blocks.sum(block => {
    if block.ring == ring and block.span.start.whole <= u { block.crossing } else { 0 }
  })
}

proof fn starts_are_ordered(blocks: [Block]) { claim is_strict_weak_order(blocks, starts_before) }

proof fn splits_at(blocks: [Block], at: Int, u: Int, ring: Int) {
  require 0 <= at <= blocks.size
  require every i in 0..at { blocks[i].crossing == 0 or blocks[i].span.start.whole <= u }
  require every i in at..blocks.size { u < blocks[i].span.start.whole }
  claim crossings_before(u, blocks, ring) == crossings(blocks[..at], ring)
}
