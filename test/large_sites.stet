// Plans large sites, and prints how long each one takes.
import math { tau }
import rowfit { Aisles, Lanes, Layout, Obstacle, Point, Rules, Search, Site, plan }

const panels = Rules {
  length: 1134,
  depth: 2278,
  gap: 20,
  row_gap: 2500,
  min_run: 6,
  aisles: Aisles { max_run: 28, width: 3000 },
}

fn with_lanes(lanes: Lanes) -> Rules {
  Rules { ..panels, aisles: Aisles { max_run: 28, width: 3000, lanes } }
}

// A wavy field, about a kilometer across.
fn field(corner_count: Int) -> List<Point> {
  List.filled_by(corner_count, index => {
    angle = tau * F64(index) / F64(corner_count)
    reach = 500_000.0 + 60_000.0 * (5.0 * angle).sin() + 9_000.0 * (23.0 * angle + 1.0).sin()
    Point {
      x: (reach * angle.cos()).to_int() else panic("a corner is in range"),
      y: (reach * angle.sin()).to_int() else panic("a corner is in range"),
    }
  })
}

fn box(x: Int, y: Int, side: Int) -> List<Point> {
  [(0, 0), (side, 0), (side, side), (0, side)].map(((dx, dy)) => Point { x: x + dx, y: y + dy })
}

fn sheds(count: Int) -> List<Obstacle> {
  List.filled_by(count, index => {
    (x, y) = (index * 618_034 % 1_000_003, index * 414_214 % 999_983)
    Obstacle { corners: box(x - 500_000, y - 500_000, 2000 + index), clearance: 1000 }
  })
}

fn timed(name: Str, site: Site, rules: Rules, search: Search = Search {}) -> List<Layout> {
  start = Clock.monotonic()
  layouts = plan(site, rules, search)
  Console.print("{name}: {layouts[0].units().size} units in {Clock.monotonic() - start}")
  layouts
}

fn count(name: Str, site: Site, rules: Rules, search: Search = Search {}) -> Int {
  timed(name, site, rules, search)[0].units().size
}

fn check(fact: Bool, complaint: Str) {
  if not fact { panic("{complaint}") }
}

fn main() {
  open = count("50 sides", Site { outline: field(50) }, panels)
  with_sheds =
    count("50 sides, 50 obstacles", Site { outline: field(50), obstacles: sheds(50) }, panels)
  check(open - 50 * 20 < with_sheds < open, "each shed should cost a few panels")

  in_blocks = count(
    "50 sides, 50 obstacles, lanes",
    Site { outline: field(50), obstacles: sheds(50) },
    with_lanes(Lanes {}),
  )

  check(with_sheds - 1000 < in_blocks <= with_sheds, "lanes should cost a few panels in each row")

  within_cap = count(
    "50 sides, 50 obstacles, lanes in 4 steps, a cap",
    Site { outline: field(50), obstacles: sheds(50) },
    Rules { ..with_lanes(Lanes { steps: 4 }), max_units: 1000 },
  )

  check(within_cap == 1000, "some candidate should meet the cap exactly")

  wavy = Site { outline: field(1000) }
  thorough = count("1000 sides", wavy, panels)
  quick = count("1000 sides, 10 used", wavy, panels, Search { longest_sides: 10 })
  check(130_000 < quick <= thorough, "more directions should never hold fewer panels")

  square = Site { outline: box(-500_000, -500_000, 1_000_000), obstacles: sheds(1000) }
  check(count("4 sides, 1000 obstacles", square, panels) > 160_000, "too few panels fit")

  start = Clock.monotonic()
  thirty = Rules { ..with_lanes(Lanes {}), max_units: 30 }
  few = timed("4 sides, 1000 obstacles, lanes, a cap of 30", square, thirty)
  check(Clock.monotonic() - start < 5s, "a small cap should be quick")
  found = few.map(layout => (layout.unit_count, layout.angle(), layout.offset()))
  check(found == [(30, 0.0, 0.0), (30, 90.0, 0.0)], "each direction's first offset should win")

  // The most rows that are allowed.
  strip = [(0, 0), (1_000_000, 0), (1_000_000, 1), (0, 1)].map(((x, y)) => Point { x, y })
  layouts = timed(
    "the most rows",
    Site { outline: strip },
    Rules { length: 1, depth: 1 },
    Search { slides: 1 },
  )
  check(layouts.map(layout => layout.units().size) == [1_000_000, 1_000_000], "units are missing")

  // The widest site that's allowed, as far from the origin as it can be, filled exactly.
  (far, reach) = (1_000_000_000_000 - 100_000_000, 100_000_000)
  ell = [(0, 0), (0, -1), (1, -1), (1, 1), (-1, 1), (-1, 0)]
  widest = Site { outline: ell.map(((x, y)) => Point { x: far + x * reach, y: far + y * reach }) }
  tiles = Rules { length: 100_000, depth: 200_000 }
  check(count("the widest site", widest, tiles) == 1_500_000, "tiles are missing")
  for cap in [1, 1_499_999, Int.max_value()] {
    left = count("the widest site, a cap of {cap}", widest, Rules { ..tiles, max_units: cap })
    check(left == min(cap, 1_500_000), "the cap should take just the surplus")
  }
}
