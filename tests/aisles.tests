// An obstacle doesn't count as an aisle. Each site here has one row of stalls.
import rowfit { Aisles, Lanes, Line, Obstacle, Point, Rules, Site, plan }
import ./answers { rows }
import ./shapes { box, points }

const stalls = Rules { length: 300, depth: 250, aisles: Aisles { max_run: 5, width: 200 } }

fn wall(left: Int, right: Int) -> Obstacle { Obstacle { corners: box(left, 0, right, 250) } }

fn fence(x: Int, clearance: Int = 0) -> Obstacle {
  Obstacle { corners: points([(x, 0), (x, 250)]), clearance }
}

fn post(x: Int, y: Int, clearance: Int = 0) -> Obstacle {
  Obstacle { corners: points([(x, y)]), clearance }
}

// The runs on a site of this length, which has room for just one row.
fn runs(length: Int, obstacles: [Obstacle], rules: Rules = stalls) -> Text {
  rows(Site { outline: box(0, 0, length, 250), obstacles }, rules).join("\n")
}

test "a wall is no part of an aisle" {
  expect runs(3200, [wall(1500, 1690)]) == "5 at 0, 4 at 1890"
  expect runs(3390, [wall(1500, 1690)]) == "5 at 0, 5 at 1890"
}

test "an aisle lies before a wall if all of it fits there" {
  expect runs(3400, [wall(1700, 1900)]) == "5 at 0, 5 at 1900"
  expect runs(3400, [wall(1699, 1900)]) == "5 at 0, 4 at 2100"
}

test "a post may touch an aisle, but not stand in it" {
  expect runs(3200, [post(1600, 125)]) == "5 at 0, 4 at 1800"
  expect runs(3200, [post(1600, each(0, 250))]) == "5 at 0, 5 at 1700"
}

test "an aisle may lie in a clearance" {
  expect runs(3400, [fence(1700, 200)]) == "5 at 0, 5 at 1900"
  expect runs(3400, [fence(1650, 150)]) == "5 at 0, 5 at 1850"
}

test "an aisle may lie between two fences, but narrower pieces don't add up to one" {
  expect runs(3450, [fence(1600), fence(1750)]) == "5 at 0, 5 at 1950"
  expect runs(3450, [fence(1600), fence(1800)]) == "5 at 0, 5 at 1800"
}

test "an aisle doesn't lean with a slanted fence" {
  expect runs(3400, [Obstacle { corners: points([(1500, 0), (1700, 250)]) }]) == "5 at 0, 5 at 1900"
}

test "a run gives up a unit for its aisle, if that saves the run beyond a wall" {
  expect runs(2600, [wall(1500, 1700)], Rules { ..stalls, min_run: 3 }) == "4 at 0, 3 at 1700"
}

test "short runs need an aisle too, but the ends of a row don't" {
  expect runs(1000, [wall(300, 500)]) == "1 at 0, 1 at 700"
  expect runs(999, [wall(300, 500)]) == "1 at 0"
  expect runs(1700, [wall(0, 100), wall(1600, 1700)]) == "5 at 100"
}

test "with no aisles, runs stand against a wall, which counts toward their gap" {
  expect runs(3200, [wall(1500, 1690)], Rules { ..stalls, aisles: none }) == "5 at 0, 5 at 1690"
  expect runs(700, [wall(300, 350)], Rules { ..stalls, gap: 100, aisles: none })
    == "1 at 0, 1 at 400"
}

test "a post can't stand in the gap between two units of a run" {
  rules = Rules { length: 300, depth: 250, gap: 100, min_run: 2 }
  expect runs(700, [], rules) == "2 at 0"
  expect runs(700, [post(350, 125)], rules) == ""
  expect runs(700, [post(350, 125)], Rules { ..rules, min_run: 1 }) == "1 at 0, 1 at 400"
}

test "all of an aisle that's widened to the gap is clear" {
  rules = Rules { ..stalls, gap: 100, aisles: Aisles { max_run: 5, width: 20 } }
  expect runs(800, [fence(350)], rules) == "1 at 0, 1 at 450"
}

test "a notch in the outline counts toward an aisle, unless an obstacle stands in it" {
  notch = points([(1690, 250), (1690, 50), (1500, 50), (1500, 250)])
  outline = points([(0, 250), (0, 0), (3200, 0), (3200, 250)]) + notch
  expect rows(Site { outline }, stalls) == ["5 at 0, 5 at 1700"]
  expect rows(Site { outline, obstacles: [post(1600, 200)] }, stalls) == ["5 at 0, 4 at 1800"]
}

test "a row's first place isn't left empty for no gain" {
  rules = Rules { ..stalls, aisles: Aisles { max_run: 5, width: 500 } }
  expect runs(2500, [post(350, 370, 130), post(1750, 370, 130)], rules)
    == "1 at 0, 3 at 800, 1 at 2200"
}

test "an upright row is packed and numbered from its lower end" {
  obstacles = [post(370, 350, 130), post(370, 1750, 130)]
  rules = Rules { ..stalls, aisles: Aisles { max_run: 5, width: 500 } }
  [layout] = plan(Site { outline: box(0, 0, 250, 2500), obstacles }, rules)
    else panic("there's just one layout")

  units = layout.units()
  expect layout.angle() == 90.0 and units.all(unit => unit.corners[0].x == 250.0)
  expect units.map(unit => (unit.number, unit.run, unit.corners[0].y))
    == [(1, 1, 0.0), (2, 2, 800.0), (3, 2, 1100.0), (4, 2, 1400.0), (5, 3, 2200.0)]
}

test "a run isn't shortened to keep more units before a wall" {
  rules = Rules { ..stalls, min_run: 2 }
  expect runs(3600, [wall(2000, 2100)], rules) == "5 at 0, 5 at 2100"
  expect runs(3600, [wall(2000, 2100)], Rules { ..rules, max_units: 5 }) == "5 at 0"
}

test "with lanes too, an earlier run comes before a longer one" {
  lanes = Lanes { line: Line { from: Point { x: 2200, y: 0 }, to: Point { x: 2200, y: 250 } } }
  rules = Rules { ..stalls, gap: 100, min_run: 2, aisles: Aisles { max_run: 6, width: 600, lanes } }
  expect runs(3800, [post(750, 370, 130), post(2200, 125)], rules) == "2 at 0, 3 at 2500"
}
