import math { tau }
import random { Rng }
import rowfit { Aisles, Lanes, Layout, Line, Obstacle, Point, Rules, Search, Site, plan }
import ./audit { audit }
import ./shapes { box, laps }
import ./tape { Rectangle, Shape, is_allowed, is_clear, shapes_of }

// A jagged ring around a middle point. Corners snap to multiples of `snap`, so that on a coarse
// grid many sides are level, or touch, or lie along each other.
fn star(edit rng: Rng, middle: Point, radius: Int, corner_count: Int, snap: Int) -> List<Point> {
  var corners = List<Point>()
  for index in 0..corner_count {
    angle = tau * (F64(index) + 0.5 * rng.float()) / F64(corner_count)
    reach = F64(radius / snap) * (0.4 + 0.6 * rng.float())
    x = (reach * angle.cos()).round().to_int() else panic("a corner is in range")
    y = (reach * angle.sin()).round().to_int() else panic("a corner is in range")
    corners.push(Point { x: middle.x + x * snap, y: middle.y + y * snap })
  }

  if rng.below(2) == 0 { corners.reverse() }
  corners
}

// A site about 100 sizes across.
fn random_site(edit rng: Rng, size: Int) -> Site {
  snap = if rng.below(2) == 0 { 1 } else { 5 * size }
  outline = if rng.below(4) == 0 {
    box(-50 * size, -40 * size, 50 * size, 40 * size)
  } else {
    star(edit rng, Point { x: 0, y: 0 }, 50 * size, 3 + rng.below(6), snap)
  }

  var obstacles = List<Obstacle>()
  for _ in 0..rng.below(5) {
    middle = Point { x: (rng.below(15) - 7) * 5 * size, y: (rng.below(15) - 7) * 5 * size }
    corners = star(edit rng, middle, (5 + rng.below(11)) * size, 1 + rng.below(4), snap)
    obstacles.push(Obstacle { corners, clearance: rng.below(3) * rng.below(4) * size })
  }

  Site { outline, setback: rng.below(4) * size, obstacles }
}

// Rules that suit a `random_site` of this size.
fn rules_for_size(edit rng: Rng, size: Int) -> Rules {
  min_run = 1 + rng.below(3)
  aisles = Aisles { max_run: min_run + rng.below(4), width: (1 + rng.below(15)) * size }
  Rules {
    length: (3 + rng.below(8)) * size,
    depth: (3 + rng.below(12)) * size,
    gap: rng.below(3) * size,
    row_gap: rng.below(6) * size,
    min_run,
    aisles: if rng.below(4) == 0 { none } else { aisles },
  }
}

test "large obstacles that overlap, and rings that go round twice, keep every rule" (seed: u64) {
  var rng = random.new(seed)
  var obstacles = List<Obstacle>()
  for _ in 0..2 + rng.below(3) {
    middle = Point { x: rng.below(41) - 20, y: rng.below(41) - 20 }
    corners = star(edit rng, middle, 40, 4 + rng.below(4), 1)
    obstacles.push(Obstacle { corners: laps(corners, 1 + rng.below(2)), clearance: rng.below(3) })
  }

  site = Site { outline: laps(box(-60, -60, 60, 60), 1 + rng.below(2)), obstacles }
  rules = Rules { length: 3 + rng.below(5), depth: 3 + rng.below(5) }
  layouts = plan(site, rules, Search { slides: 2 })
  expect layouts.size == 2
  for layout in layouts { audit(site, rules, layout, 1e-5) }
}

test "every layout keeps every rule, on small sites and on the largest" (seed: u64) {
  var rng = random.new(seed)
  size = each(1, 1_000_000)
  site = random_site(edit rng, size)
  rules = rules_for_size(edit rng, size)

  // Snapping can make a ring cross itself.
  layouts = plan(site, rules, Search { keep: 99, slides: 3 }) catch :crosses_itself(_) { return }
  for layout in layouts { audit(site, rules, layout, 1e-5 * F64(size)) }
  expect layouts.map(layout => -layout.unit_count).is_sorted()
}

test "every layout with lanes keeps every rule, on small sites and on the largest" (seed: u64) {
  var rng = random.new(seed)
  size = each(1, 1_000_000)
  site = random_site(edit rng, size)
  var rules = rules_for_size(edit rng, size)
  var lanes = Lanes { steps: 1 + rng.below(4), only_clear: rng.below(3) == 0 }
  if each(false, true) {
    ends = star(edit rng, Point { x: 0, y: 0 }, 50 * size, 5, 1)
    lanes.line = Line { from: ends[0], to: ends[1] }
  }

  rules.aisles = Aisles { ..rules.aisles else Aisles { max_run: 9, width: size }, lanes }

  layouts = plan(site, rules, Search { keep: 99, slides: 2 }) catch :crosses_itself(_) { return }
  for layout in layouts { audit(site, rules, layout, 1e-5 * F64(size)) }
  expect layouts.map(layout => -layout.unit_count).is_sorted()
}

test "with a cap, each direction keeps every rule and comes close to the cap" (seed: u64) {
  var rng = random.new(seed)
  size = each(1, 1_000_000)
  site = random_site(edit rng, size)
  var rules = rules_for_size(edit rng, size)
  if each(false, true) and edit rules.aisles is some(aisles) { aisles.lanes = Lanes { steps: 2 } }

  search = Search { keep: 99, slides: 2 }
  uncapped = plan(site, rules, search) catch :crosses_itself(_) { return }
  cap = 1 + rng.below(5 + (uncapped.first()?.unit_count else 0))
  rules.max_units = cap
  layouts = plan(site, rules, search)
  for layout in layouts { audit(site, rules, layout, 1e-5 * F64(size)) }
  expect layouts.map(layout => -layout.unit_count).is_sorted()

  for whole in uncapped {
    rest = layouts.first_where(layout => layout.angle() == whole.angle())
    if whole.unit_count <= cap {
      expect rest?.units() == whole.units()
    } else {
      expect cap - rules.min_run < (rest?.unit_count else 0) <= cap
    }
  }
}

// The model tries every size of run at every whole position in a row. It leaves out exact fits,
// which floats can't judge, so the package may beat it but must never lose to it.
fn most_in_row(shapes: [Shape], rules: Rules, bottom: F64) -> Int {
  (first, positions) = (-70, 140)
  aisle = max(rules.gap, rules.aisles?.width else 0)
  top = bottom + F64(rules.depth)
  var most_from = List.filled(2 * positions, 0)

  // The most that can follow a run that ends here.
  var most_after = copy most_from
  for start in reverse 0..positions {
    most_from[start] = most_from[start + 1]
    for size in rules.min_run..=(rules.aisles?.max_run else positions) {
      end = start + size * rules.length + (size - 1) * rules.gap
      area = Rectangle { left: F64(first + start), bottom, right: F64(first + end), top }
      if not is_allowed(area.grown(1e-5), shapes) { break }
      most_from[start] = max(most_from[start], size + most_after[end])
    }

    path = Rectangle { left: F64(first + start), bottom, right: F64(first + start + aisle), top }
    is_blocked = rules.aisles is not none and not is_clear(path.grown(1e-5), shapes)
    most_after[start] = if is_blocked { most_after[start + 1] } else { most_from[start + aisle] }
  }

  most_from[0]
}

fn most_at(site: Site, rules: Rules, degrees: F64, offset: F64) -> Int {
  shapes = shapes_of(site, degrees)
  lowest = shapes[0].corners.min_by(corner => corner.y)?.y else panic("an outline has corners")
  var total = 0, bottom = lowest + F64(site.setback) + offset
  while bottom < 70.0 {
    total += most_in_row(shapes, rules, bottom)
    bottom += F64(rules.depth + rules.row_gap)
  }

  total
}

// The angles along and square to each side, from the longest side down, with no repeats.
fn directions(outline: [Point]) -> List<F64> {
  sides = List.filled_by(outline.size, at => {
    (a, b) = (outline[at], outline[(at + 1) % outline.size])
    (b.x - a.x, b.y - a.y)
  })

  var angles = List<F64>()
  for (dx, dy) in sides.filter(side => side != (0, 0)).sorted_by(((x, y)) => -x * x - y * y) {
    for (x, y) in [(dx, dy), (-dy, dx)] {
      angles.push_unique(if x == 0 { 90.0 } else { (F64(y) / F64(x)).atan().to_degrees() })
    }
  }

  angles
}

fn runs_at(layout: Layout, degrees: F64) -> Bool { (layout.angle() - degrees).abs() < 1e-9 }

test "no candidate, filled by brute force, beats the layout for its direction" (seed: u64) {
  var rng = random.new(seed)
  site = random_site(edit rng, 1)
  rules = rules_for_size(edit rng, 1)
  layouts = plan(site, rules, Search { keep: 99, slides: 3 }) catch :crosses_itself(_) { return }
  first = plan(site, rules, Search { keep: 1, slides: 3 }).first()?.unit_count else 0

  for degrees in directions(site.outline) {
    most = layouts.first_where(layout => runs_at(layout, degrees))?.unit_count else 0
    for slide in 0..3 {
      offset = F64((rules.depth + rules.row_gap) * slide) / 3.0
      expect most_at(site, rules, degrees, offset) <= most <= first
    }
  }
}

test "layouts are ranked by count and then by side, and keep only cuts the list short" (seed: u64) {
  var rng = random.new(seed)
  site = random_site(edit rng, 1)
  rules = Rules { ..rules_for_size(edit rng, 1), max_units: each(none, 1 + rng.below(40)) }
  layouts = plan(site, rules, Search { keep: 99, slides: 2 }) catch :crosses_itself(_) { return }

  angles = directions(site.outline)
  ranks = layouts.map(layout => {
    direction = angles.find_where(degrees => runs_at(layout, degrees))
    (-layout.unit_count, direction else panic("a layout follows a side"))
  })

  expect ranks.is_sorted() and Set.of(ranks.map(rank => rank.1)).size == ranks.size

  keep = 1 + rng.below(8)
  kept = plan(site, rules, Search { keep, slides: 2 })
  expect kept.map(summary) == layouts.first_items(keep).map(summary)
}

fn summary(layout: Layout) -> (F64, F64, Int) {
  (layout.angle(), layout.offset(), layout.unit_count)
}
