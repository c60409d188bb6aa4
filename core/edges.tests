import ./marks { counted_in }

const row = Strip { bottom: 0, top: 100 }

fn edge(from: (Int, Int), to: (Int, Int), clearance: Size) -> Edge {
  Edge.new(Spot { u: from.0, v: from.1 }, Spot { u: to.0, v: to.1 }, clearance)
}

// The ends of what the edge blocks in the row, counted in this many parts.
fn ends(edge: Edge, parts: Int = 1) -> (Int, Int)? {
  edge.blocked(row).map(span => (counted_in(parts, span.start), counted_in(parts, span.end)))
}

test "an edge that's exactly its clearance away blocks nothing" {
  expect edge((0, 110), (50, 110), 10).blocked(row) is none
  expect edge((0, 0), (50, 0), 0).blocked(row) is none
  expect edge((0, 109), (50, 109), 10).blocked(row) is not none
}

test "an edge with no clearance blocks just the part that it crosses" {
  expect ends(edge((0, -100), (600, 200), 0)) == (200, 400)
  expect ends(edge((7, -100), (7, 200), 0)) == (7, 7)
  expect ends(edge((0, -100), (100, 200), 0), parts: 3) == (100, 200)
}

test "clearance is measured square to a slanted edge" {
  expect ends(edge((-300, -400), (300, 400), 40)) == (-50, 125)
}

test "clearance is round at a corner" {
  expect ends(edge((0, 130), (0, 130), 50)) == (-40, 40)
  expect ends(edge((0, -40), (0, -900), 50)) == (-30, 30)
  expect ends(edge((0, -900), (0, -40), 50)) == (-30, 30)
  expect ends(edge((0, 50), (0, 50), 50)) == (-50, 50)
}

type Small = Int where -12 <= it <= 12
type Clearance = Int where 1 <= it <= 12

// The distance from the edge to an upright line across the strip, by walking along the edge.
fn distance_at(u: F64, edge: Edge, strip: Strip) -> F64 {
  var least = F64.infinity()
  for step in 0..=2000 {
    share = F64(step) / 2000.0
    x = F64(edge.from.u) + share * F64(edge.to.u - edge.from.u)
    y = F64(edge.from.v) + share * F64(edge.to.v - edge.from.v)
    dy = y - y.clamp(F64(strip.bottom), F64(strip.top))
    least = min(least, ((x - u).powi(2) + dy.powi(2)).sqrt())
  }

  least
}

test "what an edge blocks ends just where the clearance is reached" (
  from: (Small, Small),
  to: (Small, Small),
  clearance: Clearance,
) {
  scale = 1_000_000
  side = edge((from.0 * scale, from.1 * scale), (to.0 * scale, to.1 * scale), clearance * scale)
  strip = Strip { bottom: 2 * scale, top: 5 * scale }
  blocked = side.blocked(strip) else return
  start = F64(blocked.start.times(scale)) / F64(scale)
  end = F64(blocked.end.times(scale)) / F64(scale)

  // The walk's steps are up to 17,000 long, so it may miss the nearest point by half of that.
  for u in [start, end] {
    expect -0.001 <= distance_at(u, side, strip) - F64(side.clearance) <= 8500.0
  }

  expect distance_at((start + end) / 2.0, side, strip) < F64(side.clearance)
}
