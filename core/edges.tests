const row = Strip { bottom: 0, top: 100 }

fn edge(from: (Int, Int), to: (Int, Int), clearance: Size) -> Edge {
  Edge.new(Spot { u: from.0, v: from.1 }, Spot { u: to.0, v: to.1 }, clearance)
}

test "an edge that's exactly its clearance away blocks nothing" {
  expect edge((0, 110), (50, 110), 10).blocked(row) is none
  expect edge((0, 0), (50, 0), 0).blocked(row) is none
  expect edge((0, 109), (50, 109), 10).blocked(row) is not none
}

test "an edge with no clearance blocks just the part that it crosses" {
  expect edge((0, -100), (600, 200), 0).blocked(row) == Span { start: 200, end: 400 }
  expect edge((7, -100), (7, 200), 0).blocked(row) == Span { start: 7, end: 7 }
}

test "clearance is measured square to a slanted edge" {
  expect edge((-300, -400), (300, 400), 40).blocked(row) == Span { start: -50, end: 125 }
}

test "clearance is round at a corner" {
  expect edge((0, 130), (0, 130), 50).blocked(row) == Span { start: -40, end: 40 }
  expect edge((0, -40), (0, -900), 50).blocked(row) == Span { start: -30, end: 30 }
  expect edge((0, -900), (0, -40), 50).blocked(row) == Span { start: -30, end: 30 }
  expect edge((0, 50), (0, 50), 50).blocked(row) == Span { start: -50, end: 50 }
}

type Small = Int where -12 <= it <= 12
type Clearance = Int where 1 <= it <= 12

// The distance from the edge to an upright line across the strip, by walking along the edge.
fn distance_at(u: Int, edge: Edge, strip: Strip) -> F64 {
  var least = F64.infinity()
  for step in 0..=2000 {
    share = F64(step) / 2000.0
    x = F64(edge.from.u) + share * F64(edge.to.u - edge.from.u)
    y = F64(edge.from.v) + share * F64(edge.to.v - edge.from.v)
    dy = y - y.clamp(F64(strip.bottom), F64(strip.top))
    least = min(least, ((x - F64(u)).powi(2) + dy.powi(2)).sqrt())
  }

  least
}

test "a block ends just where the clearance is reached" (
  from: (Small, Small),
  to: (Small, Small),
  clearance: Clearance,
) {
  scale = 1_000_000
  side = edge((from.0 * scale, from.1 * scale), (to.0 * scale, to.1 * scale), clearance * scale)
  strip = Strip { bottom: 2 * scale, top: 5 * scale }
  blocked = side.blocked(strip) else return

  // The walk's steps are up to 17,000 long, so it may miss the nearest point by half of that.
  for u in [blocked.start, blocked.end] {
    expect -0.001 <= distance_at(u, side, strip) - F64(side.clearance) <= 8500.0
  }

  expect distance_at((blocked.start + blocked.end) / 2, side, strip) < F64(side.clearance)
}
