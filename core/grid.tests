import ../tests/shapes { box, points }
import ./site { Obstacle, Point }

const level = Frame.new(Point { x: 0, y: 0 }, 1, 0)
const beds = Rules { length: 10, depth: 6, row_gap: 4 }

// Each row's height, and how many units it holds.
fn rows(site: Site, offset: Int) -> List<(F64, Int)> {
  found = Grid.new(site, beds, level).rows_at(level.scaled(offset), 0, none)
  found.map(row => (level.unscaled(row.strip.bottom), row.runs.sum(run => run.size)))
}

test "rows are evenly spaced from the setback, and one that's slid out is lost" {
  site = Site { outline: box(0, 0, 54, 30), setback: 2 }
  expect rows(site, 0) == [(2.0, 5), (12.0, 5), (22.0, 5)]
  expect rows(site, 1) == [(3.0, 5), (13.0, 5)]
}

test "a site that's shallower than a unit has no rows" {
  expect rows(Site { outline: box(0, 0, 50, 5) }, 0).is_empty()
  expect rows(Site { outline: box(0, 0, 50, 50), setback: 40 }, 0).is_empty()
}

test "an obstacle reaches the rows that are within its clearance" {
  shed = Obstacle { corners: box(20, 11, 30, 15), clearance: 5 }
  site = Site { outline: box(0, 0, 50, 40), obstacles: [shed] }
  expect rows(site, 0) == [(0.0, 5), (10.0, 2), (20.0, 5), (30.0, 5)]
  expect rows(site, 4) == [(4.0, 2), (14.0, 2), (24.0, 5), (34.0, 5)]
  expect rows(site, 9) == [(9.0, 2), (19.0, 2), (29.0, 5)]
}

test "offsets go in even steps, and also rest a row against each level side" {
  shed = Obstacle { corners: box(20, 11, 30, 12), clearance: 1 }
  grid = Grid.new(Site { outline: box(0, 0, 50, 40), obstacles: [shed] }, beds, level)
  expect grid.offsets(4).map(offset => level.unscaled(offset))
    == [0.0, 2.0, 2.5, 3.0, 4.0, 5.0, 7.5]
}

test "an offset rests a row against the top of the site, even where no side is level" {
  peak = points([(0, 0), (50, 1), (20, 39)])
  grid = Grid.new(Site { outline: peak, setback: 1 }, beds, level)
  expect grid.offsets(1).map(offset => level.unscaled(offset)) == [0.0, 1.0]
}
