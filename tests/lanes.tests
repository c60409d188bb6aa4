// Unless a test says otherwise, a site has two rows, a block is 900 long and a lane is 200 wide.
import rowfit { Aisles, Lanes, Layout, Obstacle, Rules, Site, plan }
import ./audit { audit }
import ./shapes { box, points }

fn stalls(lanes: Lanes? = Lanes { steps: 1 }, max_run: Int = 3) -> Rules {
  Rules { length: 300, depth: 250, row_gap: 100, aisles: Aisles { max_run, width: 200, lanes } }
}

fn yard(length: Int, posts: [(Int, Int)] = []) -> Site {
  obstacles = points(posts).map(post => Obstacle { corners: [post] })
  Site { outline: box(0, 0, length, 600), obstacles }
}

fn wedge(length: Int) -> Site {
  Site { outline: points([(0, 0), (length, 0), (length, 600), (600, 600)]) }
}

fn level(site: Site, rules: Rules) -> Layout? {
  layout = try plan(site, rules).first_where(found => found.angle() == 0.0)
  audit(site, rules, layout, 1e-9)
  layout
}

// For each row of the level layout, the size of each run and the x that it starts at.
fn rows(site: Site, rules: Rules = stalls()) -> List<Text> {
  units = level(site, rules)?.units() else []
  units.chunks_by(unit => unit.row).map(row => {
    row.chunks_by(unit => unit.run).map(run => "{run.size} at {run[0].corners[0].x}").join(", ")
  })
}

fn both(row: Text) -> List<Text> { [row, row] }

test "the shift that ends a block at the far end is tried" {
  expect rows(wedge(3400)) == ["3 at 300, 3 at 1400, 3 at 2500", "2 at 600, 3 at 1400, 3 at 2500"]
}

test "of the shifts that tie, the smallest wins" {
  expect rows(wedge(3300)) == ["2 at 250, 3 at 1100, 3 at 2200", "1 at 600, 3 at 1100, 3 at 2200"]
}

test "with no lanes, each row chooses its own aisles" {
  expect rows(wedge(3400), stalls(none))
    == ["3 at 250, 3 at 1350, 3 at 2450", "3 at 600, 3 at 1700, 2 at 2800"]
}

test "a row finds another aisle where a post stands in its lane" {
  full = "3 at 0, 3 at 1100, 3 at 2200"
  expect rows(yard(3100, [(1000, 125)])) == ["3 at 0, 2 at 1200, 3 at 2200", full]
  expect rows(yard(3100, [(1000, 300)])) == both(full)
  expect rows(yard(3100, [(900, 125)])) == both(full)
}

test "a lane is widened to the gap between units" {
  expect rows(yard(3050), Rules { ..stalls(), gap: 250 }) == both("3 at 0, 3 at 1650")
}

test "any run limit works with lanes" {
  expect rows(yard(3100), stalls(Lanes {}, Int.max_value())) == both("10 at 0")
}

test "shifts are measured from the setback" {
  site = Site { outline: box(-70, -70, 3180, 670), setback: 70 }
  expect rows(site) == both("3 at 0, 3 at 1100, 3 at 2200")
}

test "steps that are out of range are refused" {
  steps = each(Int.min_value(), 0, 100_000_001)
  expect plan(yard(3100), stalls(Lanes { steps })) fails :out_of_range(_)
}

test "lanes take 32 steps, unless they're told otherwise" { expect Lanes {} == Lanes { steps: 32 } }
