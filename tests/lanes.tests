// Unless a test says otherwise, a site has two rows, a block is 900 long and a lane is 200 wide.
import rowfit { Aisles, Lanes, Obstacle, Rules, Search, Site, plan }
import ./answers { lanes, level, refusal, rows }
import ./audit { audit }
import ./market { stalls, through, yard }
import ./shapes { box, points }

fn wedge(length: Int) -> Site {
  Site { outline: points([(0, 0), (length, 0), (length, 600), (600, 600)]) }
}

fn both(row: Text) -> List<Text> { [row, row] }

test "the shift that ends a block at the far end is tried" {
  expect rows(wedge(3400), stalls())
    == ["3 at 300, 3 at 1400, 3 at 2500", "2 at 600, 3 at 1400, 3 at 2500"]
  expect lanes(wedge(3400), stalls()) == "1200, 2300"
}

test "a lane's corners go round as a unit's do, and reach across all the rows" {
  layout = level(wedge(3400), stalls()) else panic("stalls fit")
  expect layout.lanes()[0].corners.map(corner => (corner.x, corner.y))
    == [(1200.0, 0.0), (1400.0, 0.0), (1400.0, 600.0), (1200.0, 600.0)]
}

test "of the shifts that tie, the smallest wins" {
  expect rows(wedge(3300), stalls())
    == ["2 at 250, 3 at 1100, 3 at 2200", "1 at 600, 3 at 1100, 3 at 2200"]
  expect lanes(wedge(3300), stalls()) == "900, 2000"
}

test "with no lanes, each row chooses its own aisles" {
  expect rows(wedge(3400), stalls(none))
    == ["3 at 250, 3 at 1350, 3 at 2450", "3 at 600, 3 at 1700, 2 at 2800"]
  expect lanes(wedge(3400), stalls(none)) == ""
}

test "a row finds another aisle where a post stands in its lane" {
  full = "3 at 0, 3 at 1100, 3 at 2200"
  expect rows(yard(3100, [(1000, 125)]), stalls()) == ["3 at 0, 2 at 1200, 3 at 2200", full]
  expect rows(yard(3100, [(1000, 300)]), stalls()) == both(full)
  expect rows(yard(3100, [(900, 125)]), stalls()) == both(full)
}

test "a post blocks a lane anywhere in its strip, but not by touching it" {
  expect lanes(yard(3100, [(1000, each(125, 300, 600, -5000))]), stalls()) == "900 blocked, 2000"
  expect lanes(yard(3100, [(each(901, 1099), 300)]), stalls()) == "900 blocked, 2000"
  expect lanes(yard(3100, [(each(900, 1100), 125)]), stalls()) == "900, 2000"
}

test "a fence or a shed blocks a lane that it crosses, but a clearance doesn't" {
  across = Obstacle { corners: each(points([(800, 300), (1200, 300)]), box(0, 260, 1500, 340)) }
  expect lanes(Site { ..yard(3100), obstacles: [across] }, stalls()) == "900 blocked, 2000"

  beside = Obstacle { corners: points([(2200, 0), (2200, 600)]), clearance: each(0, 150) }
  expect lanes(Site { ..yard(3100), obstacles: [beside] }, stalls()) == "900, 2000"
}

test "the outline blocks no lane, and the units on a lane's two sides may be in any rows" {
  steps = [(0, 0), (1000, 0), (1000, 300), (1000, 350), (3100, 350), (3100, 600), (950, 600)]
  site = Site { outline: points(steps + [(950, 250), (0, 250)]) }
  expect rows(site, stalls()) == ["3 at 0", "3 at 1100, 3 at 2200"]
  expect lanes(site, stalls()) == "900, 2000"
}

test "with only clear lanes, the best of the other candidates stands, if there is one" {
  site = yard(3100, [(1000, 125)])
  expect level(site, stalls(Lanes { steps: 1, only_clear: true })) is none

  rules = stalls(Lanes { steps: 11, only_clear: true })
  expect rows(site, rules) == both("3 at 100, 3 at 1200, 2 at 2300")
  expect lanes(site, rules) == "1000, 2100"
}

test "a blocked lane that isn't listed passes no candidate over" {
  rules = stalls(Lanes { steps: 1, only_clear: true })
  expect lanes(yard(3100, [(-100, 300), (3200, 300)]), rules) == "900, 2000"
}

test "a lane is widened to the gap between units" {
  expect rows(yard(3050), Rules { ..stalls(), gap: 250 }) == both("3 at 0, 3 at 1650")
  layout = level(yard(3050), Rules { ..stalls(), gap: 250 }) else panic("stalls fit")
  expect layout.lanes().map(lane => (lane.corners[0].x, lane.corners[1].x)) == [(1400.0, 1650.0)]
}

test "any run limit works with lanes" {
  expect rows(yard(3100), stalls(Lanes {}, Int.max_value())) == both("10 at 0")
  expect lanes(yard(3100), stalls(Lanes {}, Int.max_value())) == ""
}

test "shifts are measured from the setback" {
  site = Site { outline: box(-70, -70, 3180, 670), setback: 70 }
  expect rows(site, stalls()) == both("3 at 0, 3 at 1100, 3 at 2200")
}

test "a line gives one layout, with a lane centered on it" {
  rules = stalls(through((1500, 0), (1500, 600)))
  expect plan(yard(3100), rules).size == 1
  expect rows(yard(3100), rules) == both("1 at 0, 3 at 500, 3 at 1600, 1 at 2700")
  expect lanes(yard(3100), rules) == "300, 1400, 2500"

  expect rows(yard(3100), Rules { ..rules, min_run: 2 }) == both("3 at 500, 3 at 1600")
  expect lanes(yard(3100), Rules { ..rules, min_run: 2 }) == "1400"
}

test "with a line, steps and longest_sides change nothing, but still have to be in range" {
  line = through((1500, 0), (1500, 600))
  [expected] = plan(yard(3100), stalls(line)) else panic("there's just one layout")
  layouts = plan(yard(3100), stalls(Lanes { ..line, steps: 7 }), Search { longest_sides: 1 })
  expect layouts.map(layout => layout.units()) == [expected.units()]

  expect refusal(yard(3100), stalls(Lanes { ..line, steps: 0 }))
    == "aisles.lanes.steps is 0, but has to be at least 1"
  expect refusal(yard(3100), stalls(line), Search { longest_sides: 0 })
    == "longest_sides is 0, but has to be at least 1"
}

test "the lane on the line is listed, even with no units before it" {
  rules = stalls(through((100, 600), (100, 0)))
  expect rows(yard(3100), rules) == both("3 at 200, 3 at 1300, 2 at 2400")
  expect lanes(yard(3100), rules) == "0, 1100, 2200"
}

test "a line may miss the site" {
  expect lanes(yard(3100), stalls(through((-3400, 0), (-3400, 1)))) == "-3500, 900, 2000"
  expect lanes(yard(3100), stalls(through((6500, 0), (6500, 1)))) == "900, 2000, 6400"
}

test "rows lie square to the line, whatever the outline's sides suggest" {
  site = Site { outline: box(0, 0, 3000, 3000) }
  rules = stalls(each(through((0, 0), (1000, 2000)), through((1000, 2000), (0, 0))))
  [layout] = plan(site, rules) else panic("there's just one layout")
  audit(site, rules, layout, 1e-4)
  expect layout.angle().to_fixed(3) == "-26.565" and layout.unit_count == 55

  [first, _] = layout.lanes() else panic("there are two lanes")
  (x, y) = (first.corners[0].x + first.corners[1].x, first.corners[0].y + first.corners[1].y)
  expect (y - 2.0 * x).abs() < 1e-9
}

test "a lane of odd width is centered exactly" {
  aisles = Aisles { max_run: 3, width: 201, lanes: through((1500, 0), (1500, 600)) }
  expect lanes(yard(3100), Rules { ..stalls(), aisles }) == "1399.5, 2500.5"
}

test "with only clear lanes, an obstacle on the line leaves no layouts" {
  x = each(1500, -3400)
  site = yard(3100, [(x, 300)])
  expect plan(site, stalls(through((x, 0), (x, 600)))).size == 1
  expect plan(site, stalls(through((x, 0), (x, 600), only_clear: true))).is_empty()
}

test "any run limit works with a line" {
  rules = stalls(through((1500, 0), (1500, 600)), Int.max_value())
  expect rows(yard(3100), rules) == both("4 at 0, 5 at 1600")
  expect lanes(yard(3100), rules) == "1400"
}

test "a line needs two different points, within the limits for corners" {
  expect refusal(yard(3100), stalls(through((5, 5), (5, 5))))
    == "the line goes through (5, 5) twice, but needs two different points"
  too_far = each(through((0, 0), (100_000_001, 0)), through((100_000_001, 0), (0, 0)))
  expect refusal(yard(3100), stalls(too_far))
    == "(100000001, 0) is more than 100000000 from the outline's first corner"
  expect refusal(yard(3100), stalls(through((0, 0), (0, Int.min_value())))).starts_with("y is ")
  longest = through((-100_000_000, 100_000_000), (100_000_000, -100_000_000))
  expect refusal(yard(3100), stalls(longest), Search {}) == ""
}

test "steps that are out of range are refused" {
  expect refusal(yard(3100), stalls(Lanes { steps: 0 }))
    == "aisles.lanes.steps is 0, but has to be at least 1"
  steps = each(Int.min_value(), 0, 100_000_001)
  expect plan(yard(3100), stalls(Lanes { steps })) fails :out_of_range(_)
}

test "the defaults are those in the README" {
  expect Lanes {} == Lanes { steps: 32, line: none, only_clear: false }
}
