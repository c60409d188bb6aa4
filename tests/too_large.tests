// A site is refused if its rows times its runs come to over 1,000,000.
import rowfit { Aisles, Lanes, Line, Obstacle, Rules, Search, Site, plan }
import ./answers { refusal }
import ./shapes { box, points }

const tiles = Rules { length: 1, depth: 1 }

// A row takes 10 across, and a run with its aisle takes 10 along.
const crates = Rules { length: 9, depth: 10, aisles: Aisles { max_run: 1, width: 1 } }

fn is_refused(site: Site, rules: Rules) -> Bool {
  refusal(site, rules).starts_with("the site is too large for its units")
}

fn strip(length: Int) -> Site { Site { outline: box(0, 0, length, 10) } }

test "a market in millimeters with its stalls in meters is refused" {
  site = Site { outline: points([(0, 0), (40_000, 0), (46_000, 24_000), (5000, 30_000)]) }
  aisles = Aisles { max_run: 5, width: 2 }
  expect refusal(site, Rules { length: 3, depth: 2, row_gap: 3, min_run: 2, aisles })
    == "the site is too large for its units: its rows times its runs come to 24895200, but have to be at most 1000000"
}

test "a cap doesn't make a site small enough" {
  square = Site { outline: box(0, 0, 100_000_000, 100_000_000) }
  expect is_refused(square, Rules { ..tiles, max_units: 1 })
}

// test/large_sites.stet plans the largest site with no aisles.
test "a site may be exactly at the limit" {
  expect plan(strip(10_000), crates).map(layout => layout.unit_count) == [1000, 1000]
  expect is_refused(strip(10_001), crates)
  expect is_refused(Site { outline: box(0, 0, 1_000_001, 1) }, tiles)
}

test "the breadth is the outline's width or height, wherever it lies and whichever corner is first" {
  var corners = points([(7, -5000), (9, 0), (7, each(5000, 5001)), (5, 0)])
  if each(false, true) {
    corners = points(corners.map(corner => (corner.y, corner.x)))
  }

  first = each(0..4)
  site = Site { outline: corners[first..] + corners[..first] }
  expect is_refused(site, crates) == corners.any(corner => max(corner.x, corner.y) == 5001)
  expect not is_refused(Site { outline: points([(5, 5), (5, 5), (5, 5)]) }, crates)
}

test "the gaps count, and an aisle is widened to the gap" {
  aisles = Aisles { max_run: 2, width: each(1, 2) }
  rules = Rules { length: 3, depth: 4, gap: 2, row_gap: 6, aisles }
  expect refusal(strip(10_000), rules) == ""
  expect is_refused(strip(10_001), rules)
}

test "a run that's longer than any site counts once" {
  rules = Rules {
    ..tiles,
    length: 100_000_000,
    aisles: Aisles { max_run: Int.max_value(), width: 1 },
  }

  expect refusal(strip(1000), rules) == ""
  expect is_refused(strip(1_000_001), rules)
}

test "obstacles, the setback, lanes and the shortest run make no difference" {
  post = Obstacle { corners: points([(100_000_000, 0)]) }
  rules = Rules { ..crates, aisles: Aisles { max_run: 1, width: 1, lanes: Lanes { steps: 1 } } }
  expect refusal(Site { ..strip(10_000), obstacles: [post] }, rules) == ""
  expect is_refused(Site { ..strip(10_001), setback: 6000 }, rules)
  expect is_refused(strip(1_000_001), Rules { ..tiles, min_run: 2_000_000 })
}

test "any other refusal comes first" {
  site = strip(10_001)
  expect plan(Site { ..site, setback: -1 }, crates) fails :out_of_range(_)
  expect plan(site, Rules { ..crates, max_units: 0 }) fails :out_of_range(_)
  expect plan(site, crates, Search { keep: 0 }) fails :out_of_range(_)

  lanes = Lanes { line: Line { from: site.outline[0], to: site.outline[0] } }
  on_line = Rules { ..crates, aisles: Aisles { max_run: 1, width: 1, lanes } }
  expect plan(site, on_line) fails :no_direction(_)
}
