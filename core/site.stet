// What the caller supplies, and the checks that it has to pass.

// These two keep all of the geometry exact in 128 bits, and a unit's corners sharp as floats.
pub const max_length = 100_000_000
pub const max_coordinate = 1_000_000_000_000

// A candidate takes memory for each row and each run, so this limits a site's rows times its runs.
const size_limit = 1_000_000

// Coordinates and lengths are whole numbers in one unit of the caller's choice, such as
// millimeters.
pub data Point { x: Int, y: Int }

// The corners go round in either direction. One corner makes a post, and two make a fence.
pub data Obstacle { corners: List<Point>, clearance: Int = 0 }

// `setback` is the clearance from the outline.
pub data Site { outline: List<Point>, setback: Int = 0, obstacles: List<Obstacle> = [] }

// An aisle of this width has to follow at most `max_run` units.
pub data Aisles { max_run: Int, width: Int, lanes: Lanes? = none }

// Lines the aisles up, so that they run straight through every row.
pub data Lanes {
  // How many even steps the lanes take in shifting along by one block and one lane.
  steps: Int = 32,
  // Centers a lane on this line, and lays the rows square to it, so the lanes don't shift.
  line: Line? = none,
  // Passes over every candidate that would list a blocked lane.
  only_clear: Bool = false,
}

// The endless line through two points, which may come in either order.
pub data Line { from: Point, to: Point }

pub data Rules {
  // A unit's size along its row, and across it.
  length: Int,
  depth: Int,
  // The space between neighbors in a run, and between rows.
  gap: Int = 0,
  row_gap: Int = 0,
  // The fewest units that are worth a run.
  min_run: Int = 1,
  aisles: Aisles? = none,
  // The cap, which is the most units that a layout may hold.
  max_units: Int? = none,
}

// An obstacle is named by its index in the site's list.
pub type Ring = outline | obstacle(Int)

pub type Problem =
  | out_of_range(OutOfRange)
  | too_few_corners(Ring)
  | crosses_itself(Ring)
  | too_far_away(Point)
  | no_direction(Line)
  // This holds the site's rows times its runs.
  | too_large(Int)

pub data OutOfRange { name: Text, value: Int, low: Int, high: Int }

pub Ring is Shown {
  fn text(self) -> Text {
    match self {
      :outline => "the outline"
      :obstacle(index) => "obstacles[{index}]"
    }
  }
}

pub Problem is Shown {
  fn text(self) -> Text {
    match self {
      :out_of_range(OutOfRange { name, value, low, high }) => {
        bound = if value < low { "at least {low}" } else { "at most {high}" }
        "{name} is {value}, but has to be {bound}"
      }
      :too_few_corners(ring) => "{ring} has too few corners"
      :crosses_itself(ring) => "{ring} crosses itself, so its corners may be out of order"
      :too_far_away(point) =>
        "({point.x}, {point.y}) is more than {max_length} from the outline's first corner"
      :no_direction(Line { from, .. }) =>
        "the line goes through ({from.x}, {from.y}) twice, but needs two different points"
      :too_large(count) => "the site is too large for its units: its rows times its runs come to {count}, but have to be at most {size_limit}"
    }
  }
}

pub fn check_range(name: Str, value: Int, low: Int, high: Int = Int.max_value()) fails Problem {
  if not (low <= value <= high) { fail :out_of_range(OutOfRange { name, value, low, high }) }
}

pub fn check_rules(rules: Rules) fails Problem {
  claim succeeds == are_valid_rules(rules)
  claim never fails :too_large(_)

  check_range("length", rules.length, 1, max_length)
  check_range("depth", rules.depth, 1, max_length)
  check_range("gap", rules.gap, 0, max_length)
  check_range("row_gap", rules.row_gap, 0, max_length)
  check_range("min_run", rules.min_run, 1)
  if rules.aisles is some(aisles) {
    check_range("aisles.max_run", aisles.max_run, rules.min_run)
    check_range("aisles.width", aisles.width, 1, max_length)
    if aisles.lanes is some(lanes) {
      check_range("aisles.lanes.steps", lanes.steps, 1, max_length)
    }
  }

  if rules.max_units is some(cap) { check_range("max_units", cap, 1) }
}

pub fn check_site(site: Site) fails Problem {
  claim succeeds == is_valid_site(site)
  claim never fails :too_large(_)

  if site.outline.size < 3 { fail :too_few_corners(:outline) }
  check_range("setback", site.setback, 0, max_length)
  check_ring(:outline, site.outline, site.outline[0])
  for index, obstacle in site.obstacles {
    if obstacle.corners.is_empty() { fail :too_few_corners(:obstacle(index)) }
    check_range("obstacles[{index}].clearance", obstacle.clearance, 0, max_length)
    check_ring(:obstacle(index), obstacle.corners, site.outline[0])
  }
}

pub fn check_line(line: Line, site: Site) fails Problem {
  proved require is_valid_site(site)
  claim succeeds == is_valid_line(line, site)
  claim never fails :too_large(_)

  check_point(line.from, site.outline[0])
  check_point(line.to, site.outline[0])
  if line.from == line.to { fail :no_direction(line) }
}

pub fn check_size(site: Site, rules: Rules) fails Problem {
  proved require is_valid_site(site) and are_valid_rules(rules)
  claim if is_too_large(site, rules) { fails :too_large(_) } else { succeeds }

  breadth = breadth_of(site.outline)
  count = rows_times_runs(breadth, rules)
  if count > size_limit { fail :too_large(count) }
}

fn rows_times_runs(breadth: Size, rules: Rules) -> Int {
  proved require are_valid_rules(rules)
  claim (result > 1_000_000) == is_over_limit(breadth, rules)

  rows = divided_up(breadth, rules.depth + rules.row_gap)
  aisles = rules.aisles else return rows

  // A run's limit may be any Int.
  full_run = i128(aisles.max_run) * rules.length + i128(aisles.max_run - 1) * rules.gap
  rows * divided_up(breadth, full_run + max(aisles.width, rules.gap))
}

fn divided_up(breadth: Size, period: i128) -> Int {
  require period > 0
  claim result == breadth.ceil_div(period)

  Int((breadth + period - 1) / period)
}

// The outline's width along x or its height along y, whichever is more.
fn breadth_of(outline: [Point]) -> Int {
  claim every breadth: Int { is_breadth_of(outline, breadth) == (breadth == result) }

  max(spread_of(outline.map(corner => corner.x)), spread_of(outline.map(corner => corner.y)))
}

fn spread_of(places: [Int]) -> Int {
  lowest = places.min() else panic("an outline has corners")
  highest = places.max() else panic("an outline has corners")
  highest - lowest
}

fn check_ring(ring: Ring, corners: [Point], origin: Point) fails Problem {
  claim succeeds == is_valid_ring(corners, origin)

  for corner in corners { check_point(corner, origin) }

  // With two of its corners swapped, a building would leave half of its ground open to units.
  if crosses_itself(corners) { fail :crosses_itself(ring) }
}

fn check_point(point: Point, origin: Point) fails Problem {
  claim succeeds == is_valid_point(point, origin)

  check_range("x", point.x, -max_coordinate, max_coordinate)
  check_range("y", point.y, -max_coordinate, max_coordinate)
  if max((point.x - origin.x).abs(), (point.y - origin.y).abs()) > max_length {
    fail :too_far_away(point)
  }
}

// Sides that only touch don't count, so a corner may be repeated, as the first often is at the end.
fn crosses_itself(corners: [Point]) -> Bool {
  claim result == has_crossing(corners)

  for at, a in corners {
    b = corners[(at + 1) % corners.size]
    for earlier in 1..at {
      invariant every i in 0..earlier - 1 { not sides_cross(corners, i, at) }

      (c, d) = (corners[earlier - 1], corners[earlier])
      prove sides_cross(corners, earlier - 1, at) == (splits(a, b, c, d) and splits(c, d, a, b))
      if side(a, b, c) * side(a, b, d) < 0 and side(c, d, a) * side(c, d, b) < 0 { return true }
    }
  }

  false
}

// 1 if `point` is left of the line from a to b, -1 if it's right of it, and 0 if it's on it.
fn side(a: Point, b: Point, point: Point) -> Int {
  ((b.x - a.x) * (point.y - a.y) - (b.y - a.y) * (point.x - a.x)).sign()
}

// The claims spell out the limits as README.md gives them, to catch a slip in the constants.
spec fn is_length(length: Int, least: Int) -> Bool { least <= length <= 100_000_000 }

pub spec fn are_valid_rules(rules: Rules) -> Bool {
  is_length(rules.length, 1)
    and is_length(rules.depth, 1)
    and is_length(rules.gap, 0)
    and is_length(rules.row_gap, 0)
    and rules.min_run >= 1
    and (rules.max_units else 1) >= 1
    and if rules.aisles is some(aisles) {
      aisles.max_run >= rules.min_run
        and is_length(aisles.width, 1)
        and if aisles.lanes is some(lanes) { 1 <= lanes.steps <= 100_000_000 }
    }
}

pub spec fn is_valid_site(site: Site) -> Bool {
  site.outline.size >= 3
    and is_length(site.setback, 0)
    and is_valid_ring(site.outline, site.outline[0])
    and every obstacle in site.obstacles {
      obstacle.corners.size >= 1
        and is_length(obstacle.clearance, 0)
        and is_valid_ring(obstacle.corners, site.outline[0])
    }
}

pub spec fn is_valid_line(line: Line, site: Site) -> Bool {
  origin = site.outline.first() else return false
  line.from != line.to and is_valid_point(line.from, origin) and is_valid_point(line.to, origin)
}

pub spec fn is_too_large(site: Site, rules: Rules) -> Bool {
  any breadth: Int {
    is_breadth_of(site.outline, breadth) and is_over_limit(breadth, rules)
  }
}

// No two corners are further apart than this along x or y, and some two are just that far apart.
spec fn is_breadth_of(outline: [Point], breadth: Int) -> Bool {
  (every a in outline {
    every b in outline { a.x - b.x <= breadth and a.y - b.y <= breadth }
  })
    and any a in outline {
      any b in outline { a.x - b.x == breadth or a.y - b.y == breadth }
    }
}

spec fn is_over_limit(breadth: Int, rules: Rules) -> Bool {
  if not are_valid_rules(rules) { return false }
  rows = breadth.ceil_div(rules.depth + rules.row_gap)
  aisles = rules.aisles else return rows > 1_000_000
  full_run = aisles.max_run * rules.length + (aisles.max_run - 1) * rules.gap
  rows * breadth.ceil_div(full_run + max(aisles.width, rules.gap)) > 1_000_000
}

// The limit never turns away a site that's within 1,000 units each way, and never lets in one
// that's over a million rows across, whatever the other rules are.
pub proof fn limit_does_no_harm(breadth: Int, rules: Rules) {
  require are_valid_rules(rules) and breadth >= 0
  claim if breadth <= 1000 * min(rules.length, rules.depth) { not is_over_limit(breadth, rules) }
  claim if breadth > 1_000_000 * (rules.depth + rules.row_gap) { is_over_limit(breadth, rules) }

  // Bounding each factor first keeps the search short.
  if breadth <= 1000 * min(rules.length, rules.depth) and rules.aisles is some(aisles) {
    full_run = aisles.max_run * rules.length + (aisles.max_run - 1) * rules.gap
    prove full_run >= rules.length
    prove 0 <= breadth.ceil_div(rules.depth + rules.row_gap) <= 1000
    prove 0 <= breadth.ceil_div(full_run + max(aisles.width, rules.gap)) <= 1000
  }
}

spec fn is_valid_ring(corners: [Point], origin: Point) -> Bool {
  not has_crossing(corners) and every corner in corners { is_valid_point(corner, origin) }
}

spec fn is_valid_point(point: Point, origin: Point) -> Bool {
  max(point.x.abs(), point.y.abs()) <= 1_000_000_000_000
    and is_length((point.x - origin.x).abs(), 0)
    and is_length((point.y - origin.y).abs(), 0)
}

spec fn has_crossing(corners: [Point]) -> Bool {
  any j in 0..corners.size {
    any i in 0..j { sides_cross(corners, i, j) }
  }
}

// The sides that start at corners i and j each have one end on either hand of the other.
spec fn sides_cross(corners: [Point], i: Int, j: Int) -> Bool {
  if not (0 <= i < j < corners.size) { return false }
  (a, b, c, d) = (corners[j], corners[(j + 1) % corners.size], corners[i], corners[i + 1])
  splits(a, b, c, d) and splits(c, d, a, b)
}

// The line through a and b has c on one hand, and d on the other.
spec fn splits(a: Point, b: Point, c: Point, d: Point) -> Bool {
  turn(a, b, c) < 0 < turn(a, b, d) or turn(a, b, d) < 0 < turn(a, b, c)
}

spec fn turn(a: Point, b: Point, c: Point) -> Int {
  (b.x - a.x) * (c.y - a.y) - (b.y - a.y) * (c.x - a.x)
}
