// Finds the stretches of a row that are inside the outline and clear of every edge.

import ./edges { Edge, Spot, Strip }
import ./runs { Span }

// A ring is the outline or an obstacle. The outline is ring 0, and the obstacles follow it.
const outline_ring = 0

pub data Border { edge: Edge, ring: Int }

// The sides of a ring with these corners. One corner makes a post, and two make a fence.
pub fn borders_of(corners: [Spot], clearance: Size, ring: Int) -> List<Border> {
  List.filled_by(corners.size, at => {
    Border { edge: Edge.new(corners[at], corners[(at + 1) % corners.size], clearance), ring }
  })
}

// What one border blocks. `crossing` is 1 or -1 if it passes up or down through the strip's bottom.
type Block { span: Span, ring: Int, crossing: Int }

// Returns the free spans in order. `borders` has to include all that come near the strip.
//
// No edge enters the strip between two blocks, so such a gap is wholly inside or wholly outside
// each ring. It's inside if the ring's crossings on its left don't cancel out. Each ring is counted
// separately, so obstacles may overlap each other and the outline, and may go round either way.
pub fn free_spans(borders: [Border], strip: Strip) -> List<Span> {
  claim every span in result {
    every border in borders { border.edge.side().is_clear_of(span.start, span.end, strip) }
  }

  blocks = blocks_in_order(borders, strip)
  var spans = List<Span>(), windings = Map<Int, Int>(), blocked_to = Int.min_value()
  for at, block in blocks {
    invariant every i in 0..at { blocks[i].span.end <= blocked_to }

    if blocked_to < block.span.start and windings.size == 1 and windings.has(outline_ring) {
      spans.push(Span { start: blocked_to, end: block.span.start })
    }

    blocked_to = max(blocked_to, block.span.end)
    if block.crossing != 0 {
      winding = (windings.swap_remove(block.ring) else 0) + block.crossing
      if winding != 0 { windings[block.ring] = winding }
    }
  }

  spans
}

fn blocks_in_order(borders: [Border], strip: Strip) -> List<Block> {
  claim result.sorted((a, b) => a.span.start < b.span.start)
  claim every free: Span {
    if misses_all(free, result) {
      every border in borders { border.edge.side().is_clear_of(free.start, free.end, strip) }
    }
  }

  var blocks = List<Block>()
  for border in borders {
    span = border.edge.blocked(strip) else continue
    blocks.push(Block { span, ring: border.ring, crossing: crossing(border.edge, strip.bottom) })
  }

  blocks.sort_by_int(block => block.span.start)
  blocks
}

// A corner that's exactly at the height counts as below it, so it's never counted twice.
fn crossing(edge: Edge, height: Int) -> Int { Int(edge.to.v > height) - Int(edge.from.v > height) }

spec fn misses_all(free: Span, blocks: [Block]) -> Bool {
  every block in blocks { free.end <= block.span.start or block.span.end <= free.start }
}
