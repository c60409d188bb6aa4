// Checks the answers for sites that are too large for an ordinary test, and that a small cap is
// quick. It also prints how long each site takes.
import math { tau }
import rowfit { Aisles, Lanes, Layout, Obstacle, Point, Rules, Search, Site, plan }

const panels = Rules {
  length: 1134,
  depth: 2278,
  gap: 20,
  row_gap: 2500,
  min_run: 6,
  aisles: Aisles { max_run: 28, width: 3000 },
}

fn with_lanes(lanes: Lanes) -> Rules {
  Rules { ..panels, aisles: Aisles { max_run: 28, width: 3000, lanes } }
}

// A wavy field, about a kilometer across.
fn field(corner_count: Int) -> List<Point> {
  List.filled_by(corner_count, index => {
    angle = tau * F64(index) / F64(corner_count)
    reach = 500_000.0 + 60_000.0 * (5.0 * angle).sin() + 9_000.0 * (23.0 * angle + 1.0).sin()
    Point {
      x: (reach * angle.cos()).to_int() else panic("a corner is in range"),
      y: (reach * angle.sin()).to_int() else panic("a corner is in range"),
    }
  })
}

fn square(x: Int, y: Int, side: Int) -> List<Point> {
  [(0, 0), (side, 0), (side, side), (0, side)].map(((dx, dy)) => Point { x: x + dx, y: y + dy })
}

fn sheds(count: Int) -> List<Obstacle> {
  List.filled_by(count, index => {
    (x, y) = (index * 618_034 % 1_000_003, index * 414_214 % 999_983)
    Obstacle { corners: square(x - 500_000, y - 500_000, 2000 + index), clearance: 1000 }
  })
}

fn square_field() -> Site {
  Site { outline: square(-500_000, -500_000, 1_000_000), obstacles: sheds(1000) }
}

fn timed(name: Str, site: Site, rules: Rules, search: Search = Search {}) -> List<Layout> {
  start = Clock.monotonic()
  layouts = plan(site, rules, search)
  Console.print("{name}: {layouts[0].units().size} units in {Clock.monotonic() - start}")
  layouts
}

fn count(name: Str, site: Site, rules: Rules, search: Search = Search {}) -> Int {
  timed(name, site, rules, search)[0].units().size
}

fn check(fact: Bool, complaint: Str) {
  if not fact { panic("{complaint}") }
}

fn check_cost_of_sheds_and_lanes() {
  site = Site { outline: field(50), obstacles: sheds(50) }
  open = count("50 sides", Site { outline: site.outline }, panels)
  with_sheds = count("50 sides, 50 obstacles", site, panels)
  check(open - 50 * 20 < with_sheds < open, "each shed should cost a few panels")

  in_blocks = count("50 sides, 50 obstacles, lanes", site, with_lanes(Lanes {}))
  check(with_sheds - 1000 < in_blocks <= with_sheds, "lanes should cost a few panels in each row")
}

fn check_cap_is_met() {
  site = Site { outline: field(50), obstacles: sheds(50) }
  rules = Rules { ..with_lanes(Lanes { steps: 4 }), max_units: 1000 }
  within_cap = count("50 sides, 50 obstacles, lanes in 4 steps, a cap", site, rules)
  check(within_cap == 1000, "some candidate should meet the cap exactly")
}

fn check_many_sides() {
  wavy = Site { outline: field(1000) }
  thorough = count("1000 sides", wavy, panels)
  quick = count("1000 sides, 10 used", wavy, panels, Search { longest_sides: 10 })
  check(130_000 < quick <= thorough, "more directions should never hold fewer panels")
}

fn check_many_obstacles() {
  check(count("4 sides, 1000 obstacles", square_field(), panels) > 160_000, "too few panels fit")
}

fn check_small_cap_is_quick() {
  (site, thirty) = (square_field(), Rules { ..with_lanes(Lanes {}), max_units: 30 })
  start = Clock.monotonic()
  layouts = timed("4 sides, 1000 obstacles, lanes, a cap of 30", site, thirty)
  check(Clock.monotonic() - start < 5s, "a small cap should be quick")
  found = layouts.map(layout => (layout.unit_count, layout.angle(), layout.offset()))
  check(found == [(30, 0.0, 0.0), (30, 90.0, 0.0)], "each direction's first offset should win")
}

// The most rows that are allowed.
fn check_most_rows() {
  strip = [(0, 0), (1_000_000, 0), (1_000_000, 1), (0, 1)].map(((x, y)) => Point { x, y })
  tiles = Rules { length: 1, depth: 1 }
  layouts = timed("the most rows", Site { outline: strip }, tiles, Search { slides: 1 })
  check(layouts.map(layout => layout.units().size) == [1_000_000, 1_000_000], "units are missing")
}

// The widest site that's allowed, as far from the origin as it can be, filled exactly.
fn check_widest_site() {
  (far, reach) = (1_000_000_000_000 - 100_000_000, 100_000_000)
  ell = [(0, 0), (0, -1), (1, -1), (1, 1), (-1, 1), (-1, 0)]
  widest = Site { outline: ell.map(((x, y)) => Point { x: far + x * reach, y: far + y * reach }) }
  tiles = Rules { length: 100_000, depth: 200_000 }
  check(count("the widest site", widest, tiles) == 1_500_000, "tiles are missing")
  for cap in [1, 1_499_999, Int.max_value()] {
    left = count("the widest site, a cap of {cap}", widest, Rules { ..tiles, max_units: cap })
    check(left == min(cap, 1_500_000), "the cap should take just the surplus")
  }
}

fn main() {
  check_cost_of_sheds_and_lanes()
  check_cap_is_met()
  check_many_sides()
  check_many_obstacles()
  check_small_cap_is_quick()
  check_most_rows()
  check_widest_site()
}
