// On a site whose slanted sides all rise by the same height, every span ends on a multiple of one
// over that height. So a model that steps by that much finds every exact fit.
import random { Rng }
import rowfit { Aisles, Lanes, Line, Obstacle, Point, Rules, Search, Site, plan }
import ./audit { audit }
import ./shapes { points }
import ./small_rules { random_rules }
import ./tape { Rectangle, is_allowed, is_clear, shapes_of }

const widest = 30
const largest_rules = Rules { length: 3, depth: 4, gap: 1, row_gap: 1 }

// Two bands, one above the other. Their left and right sides are often parallel.
fn random_outline(edit rng: Rng, rise: Int) -> List<Point> {
  lefts = List.filled_by(3, _ => rng.below(8))
  rights = lefts.map(left => left + 20 + rng.below(2) * rng.below(3))
  up = List.filled_by(3, at => Point { x: rights[at], y: at * rise })
  up + List.filled_by(3, at => Point { x: lefts[at], y: at * rise }).reversed()
}

// A slanted fence, or a slanted shed.
fn random_obstacle(edit rng: Rng, rise: Int) -> Obstacle {
  (x, y) = (4 + rng.below(20), rng.below(rise + 1))
  (lean, width) = (rng.below(9) - 4, rng.below(3))
  corners = [(x, y), (x + width, y), (x + width + lean, y + rise), (x + lean, y + rise)]
  Obstacle { corners: points(corners) }
}

// Tries every size of run at every step. A run that doesn't fit is out by a whole step, so floats
// can tell it from one that fits exactly.
fn most_in_row(site: Site, rules: Rules, rise: Int, bottom: Int) -> Int {
  shapes = shapes_of(site, 0.0)
  aisle = max(rules.gap, rules.aisles?.width else 0) * rise
  var most_from = List.filled(widest * rise + aisle + 1, 0)

  // The most that can follow a run that ends here.
  var most_after = copy most_from
  for start in reverse 0..widest * rise {
    most_from[start] = most_from[start + 1]
    for size in rules.min_run..=(rules.aisles?.max_run else widest) {
      end = start + (size * rules.length + (size - 1) * rules.gap) * rise
      if not is_allowed(area_between(start, end, rise, bottom, rules), shapes) { break }
      if meets_lane(start, end, rise, rules) { break }
      most_from[start] = max(most_from[start], size + most_after[end])
    }

    path = area_between(start, start + aisle, rise, bottom, rules)
    is_blocked = rules.aisles is not none and not is_clear(path, shapes)
    most_after[start] = if is_blocked { most_after[start + 1] } else { most_from[start + aisle] }
  }

  most_from[0]
}

// Any lanes have to be on an upright line. Their edges have to be on a step.
fn meets_lane(start: Int, end: Int, rise: Int, rules: Rules) -> Bool {
  aisles = rules.aisles else return false
  line = aisles.lanes?.line else return false
  width = max(rules.gap, aisles.width) * rise
  block = (aisles.max_run * rules.length + (aisles.max_run - 1) * rules.gap) * rise
  (start - line.from.x * rise - width / 2).floor_mod(block + width) + end - start > block
}

// The part of a row between two steps, less a hair so that it may touch a side.
fn area_between(start: Int, end: Int, rise: Int, bottom: Int, rules: Rules) -> Rectangle {
  (left, right) = (F64(start) / F64(rise), F64(end) / F64(rise))
  Rectangle { left, bottom: F64(bottom), right, top: F64(bottom + rules.depth) }.grown(-1e-6)
}

// The most that level rows hold, at any whole offset.
fn most_in_level_rows(site: Site, rules: Rules, rise: Int) -> Int {
  pitch = rules.depth + rules.row_gap
  var totals = List.filled(pitch, 0)
  for bottom in 0..=2 * rise - rules.depth {
    totals[bottom % pitch] += most_in_row(site, rules, rise, bottom)
  }

  totals.max() else panic("there's an offset")
}

// The same site and rules, five times as large, and turned so that level rows run along (4, 3).
fn turned(site: Site, rules: Rules) -> (Site, Rules) {
  obstacles = site.obstacles.map(obstacle => Obstacle { corners: obstacle.corners.map(turn) })
  larger = Rules {
    length: 5 * rules.length,
    depth: 5 * rules.depth,
    gap: 5 * rules.gap,
    row_gap: 5 * rules.row_gap,
    min_run: rules.min_run,
    aisles: rules.aisles.map(aisles => {
      line = aisles.lanes?.line.map(given => Line { from: turn(given.from), to: turn(given.to) })
      Aisles { ..aisles, width: 5 * aisles.width, lanes: aisles.lanes.map(_ => Lanes { line }) }
    }),
  }

  (Site { outline: site.outline.map(turn), obstacles }, larger)
}

fn turn(point: Point) -> Point {
  Point { x: 4 * point.x - 3 * point.y, y: 3 * point.x + 4 * point.y }
}

fn most_along(degrees: Str, site: Site, rules: Rules, slides: Int) -> Int {
  layouts = plan(site, rules, Search { keep: 99, slides })
  layout = layouts.first_where(layout => layout.angle().to_fixed(4) == degrees) else return 0
  audit(site, rules, layout, 1e-11)
  layout.unit_count
}

test "rows between slanted sides hold exactly as many as fit, level or turned" (seed: u64) {
  var rng = random.new(seed)
  rise = 3 + rng.below(11)
  outline = random_outline(edit rng, rise)
  site = Site {
    outline,
    obstacles: List.filled_by(rng.below(4), _ => random_obstacle(edit rng, rise)),
  }

  var rules = random_rules(edit rng, largest_rules)
  expect_exact_count(site, rules, rise)

  // Half of a lane's width is a whole number of steps if the rise is even.
  if rise % 2 == 0 and edit rules.aisles is some(aisles) {
    x = rng.below(widest)
    aisles.lanes = Lanes { line: Line { from: Point { x, y: 0 }, to: Point { x, y: 1 } } }
    expect_exact_count(site, rules, rise)
  }
}

fn expect_exact_count(site: Site, rules: Rules, rise: Int) {
  most = most_in_level_rows(site, rules, rise)
  slides = rules.depth + rules.row_gap
  expect most_along("0.0000", site, rules, slides) == most

  (turned_site, turned_rules) = turned(site, rules)
  expect most_along("36.8699", turned_site, turned_rules, slides) == most
}
