// Sites that nobody would draw on purpose, and numbers at the ends of their ranges.
import rowfit { Aisles, Lanes, Line, Obstacle, Point, Rules, Search, Site, plan }
import ./audit { audit }
import ./shapes { box, points }

const longest = 100_000_000

// With so few places to go, corners often repeat, line up or land on another side.
type Step = Int where -2 <= it <= 2
type Scribble = List<(Step, Step)> where 1 <= it.size <= 5
type Tenths = Int where 0 <= it <= 10

test "scribbled rings keep every rule" (
  outline: Scribble,
  obstacle: Scribble,
  clearances: (Tenths, Tenths),
) {
  tenth = each(1, longest / 20)
  origin = Point { x: 1_000_000_000_000 - longest, y: 0 }
  site = Site {
    outline: [origin] + scaled(outline, origin, 10 * tenth),
    setback: clearances.0 / 4 * tenth,
    obstacles: [
      Obstacle { corners: scaled(obstacle, origin, 10 * tenth), clearance: clearances.1 * tenth },
    ],
  }

  rules = Rules { length: 5 * tenth, depth: 2 * tenth }
  layouts = plan(site, rules, Search { keep: 99, slides: 2 }) catch problem {
    expect problem is :crosses_itself(_) or outline.size == 1
    return
  }

  // This far from the origin, a float is only good to about 0.0001.
  for layout in layouts { audit(site, rules, layout, 0.002 * F64(tenth)) }
}

fn scaled(scribble: Scribble, origin: Point, step: Int) -> List<Point> {
  scribble.map(((x, y)) => Point { x: origin.x + x * step, y: origin.y + y * step })
}

test "the largest numbers don't overflow" {
  corners = [(0, 0), (longest, 1 - longest), (longest, longest), (-longest, longest - 1)]
  post = Obstacle { corners: [Point { x: -longest, y: -longest }], clearance: each(0, longest) }
  site = Site { outline: points(corners), setback: each(0, longest), obstacles: [post] }

  min_run = each(1, Int.max_value())
  rules = Rules {
    length: each(1, longest),
    depth: each(1, longest),
    gap: each(0, longest),
    row_gap: longest,
    min_run,
    aisles: Aisles { max_run: each(min_run, Int.max_value()), width: longest },
  }

  layouts = plan(site, rules, Search { keep: Int.max_value(), slides: 2 })
  if site.setback > 0 or min_run > 1 { expect layouts.is_empty() }
  if site.setback == 0 and min_run == 1 and rules.depth == 1 { expect not layouts.is_empty() }
}

test "the largest numbers don't overflow with lanes" {
  outline = points([(0, 0), (longest, 1 - longest), (longest, longest), (-longest, longest - 1)])
  post = Obstacle { corners: [Point { x: -longest, y: -longest }] }
  site = Site { outline, setback: each(0, longest), obstacles: [post] }

  across = Line { from: outline[1], to: outline[3] }
  beside = Line { from: post.corners[0], to: Point { x: 1 - longest, y: -longest } }
  lanes = each(Lanes { steps: 3 }, Lanes { line: across }, Lanes { line: beside })
  rules = Rules {
    length: each(1, longest / 2),
    depth: longest / 4,
    gap: each(0, longest),
    row_gap: longest,
    aisles: Aisles { max_run: each(1, Int.max_value()), width: longest, lanes },
  }

  layouts = plan(site, rules, Search { keep: Int.max_value(), slides: 2 })
  if site.setback > 0 { expect layouts.is_empty() }
  if site.setback == 0 and rules.length == 1 and lanes.line is none {
    expect not layouts.is_empty()
  }

  for layout in layouts {
    expect Int(lanes.line is not none) <= layout.lanes().size <= 3
  }
}

test "units that are tiny beside their aisles are planned quickly, across fences too" {
  fences = [9000, 18_000].map(x => Obstacle { corners: points([(x, 0), (x, 200)]) })
  site = Site { outline: box(0, 0, 27_000, 200), obstacles: fences }
  aisles = Aisles { max_run: 12_000, width: 3000 }
  layouts = plan(site, Rules { length: 1, depth: 2, min_run: 300, aisles }, Search { slides: 1 })
  expect layouts.map(layout => layout.unit_count) == [100 * 21_000]
}

test "a unit of one fills a site of one" {
  layouts = plan(Site { outline: box(0, 0, 1, 1) }, Rules { length: 1, depth: 1 })
  expect layouts.map(layout => layout.unit_count) == [1, 1]
}

test "more slides than could ever be listed are refused" {
  site = Site { outline: box(0, 0, 1, 1) }
  expect plan(
    site,
    Rules { length: 1, depth: 1 },
    Search { slides: Int.max_value() },
  ) fails :out_of_range(_)
}
