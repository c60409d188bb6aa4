// Which ground counts as inside the outline, and as covered by an obstacle.
import rowfit { Obstacle, Point, Rules, Site, plan }
import ./audit { audit }
import ./shapes { box, laps, points }

const tiles = Rules { length: 10, depth: 10 }
const square = box(0, 0, 100, 100)

// How many tiles the first layout holds. Every layout is measured too.
fn most(outline: [Point], obstacles: [List<Point>] = []) -> Int {
  site = Site { outline, obstacles: obstacles.map(corners => Obstacle { corners }) }
  layouts = plan(site, tiles)
  for layout in layouts { audit(site, tiles, layout, 1e-5) }
  layouts.first()?.unit_count else 0
}

fn either_way(corners: [Point]) -> List<Point> {
  if each(false, true) { corners.reversed() } else { copy corners }
}

test "ground that two obstacles share is covered, whichever way each goes round" {
  obstacles = [either_way(box(10, 10, 70, 70)), either_way(box(30, 30, 90, 90))]
  expect most(either_way(square), obstacles) == 44
}

test "an obstacle within another, or on top of it, opens no ground" {
  inner = either_way(each(box(40, 40, 60, 60), box(20, 20, 80, 80)))
  expect most(square, [box(20, 20, 80, 80), inner]) == 64
}

test "an obstacle covers its ground, however many times it goes round" {
  expect most(square, [laps(either_way(box(20, 20, 80, 80)), each(1, 2, 3))]) == 64
}

test "an outline holds its ground, however many times it goes round" {
  expect most(laps(either_way(square), each(1, 2, 3))) == 100
}

test "an obstacle adds no ground outside the outline" {
  expect most(square, [either_way(box(80, 0, 200, 100))]) == 80
  expect most(square, [either_way(box(-50, -50, 150, 150))]) == 0
}

test "both loops of a ring that meets itself at a corner are inside it" {
  first = points([(50, 50), (20, 50), (20, 20), (50, 20)])
  second = points([(50, 50), (80, 50), (80, 80), (50, 80)])
  eight = first + each(second, [second[0]] + second[1..].reversed())
  expect most(eight) == 18
  expect most(square, [eight]) == 82
}

test "a courtyard that a ring goes round backward is outside it" {
  walls = box(20, 20, 80, 80) + points([(20, 20), (40, 40)])
  building = walls + box(40, 40, 60, 60).reversed() + points([(20, 20)])
  expect most(square, [building]) == 68
}

test "a loop of the outline is only a hole if it goes round the other way" {
  (way_in, way_out) = (square + points([(0, 40)]), points([(40, 40), (0, 40)]))
  same_way = Site { outline: way_in + box(40, 40, 60, 60) + way_out }
  expect plan(same_way, tiles).map(layout => layout.unit_count) == [100, 100]

  other_way = Site { outline: way_in + points([(40, 40), (40, 60), (60, 60), (60, 40)]) + way_out }
  expect plan(other_way, tiles).map(layout => layout.unit_count) == [96, 96]
}
