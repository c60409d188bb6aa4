// With no cap, each of a yard's two rows holds three runs of 3.
import rowfit { Lanes, Obstacle, Rules, Search, Site, plan }
import ./answers { lanes, level, refusal, rows }
import ./audit { audit }
import ./market { stalls, through, yard }
import ./shapes { box }

const full_row = "3 at 0, 3 at 1100, 3 at 2200"

fn at_most(cap: Int?, asked: Lanes? = none) -> Rules { Rules { ..stalls(asked), max_units: cap } }

// How many units each layout holds, and its angle.
fn ranking(site: Site, rules: Rules, search: Search = Search {}) -> Text {
  layouts = plan(site, rules, search)
  for layout in layouts { audit(site, rules, layout, 1e-9) }
  layouts.map(layout => "{layout.unit_count} at {layout.angle()}").join(", ")
}

test "a candidate gives up its last units, in any direction" {
  expect ranking(yard(3100), at_most(13)) == "13 at 0, 13 at 90"
  expect rows(yard(3100), at_most(13)) == [full_row, "3 at 0, 1 at 1100"]

  upright = plan(yard(3100), at_most(13))[1]
  expect upright.row_count() == 7
  [last] = upright.units().filter(unit => unit.row == 7) else panic("the last row has one unit")
  expect last.corners.map(corner => (corner.x, corner.y))
    == [(1000.0, 0.0), (1000.0, 300.0), (750.0, 300.0), (750.0, 0.0)]
}

test "a row that gives up all of its units isn't counted" {
  expect rows(yard(3100), at_most(9)) == [full_row]
  expect level(yard(3100), at_most(9))?.row_count() == 1
}

test "a candidate that's within the cap is left as it is" {
  rules = at_most(each(18, Int.max_value()))
  expect ranking(yard(3100), rules) == "18 at 0, 18 at 90"
  expect plan(yard(3100), rules).map(layout => layout.units())
    == plan(yard(3100), at_most(none)).map(layout => layout.units())
}

test "directions are ranked by the units that remain" {
  expect ranking(yard(3050), at_most(none)) == "18 at 90, 16 at 0"
  expect ranking(yard(3050), at_most(17)) == "17 at 90, 16 at 0"
  expect ranking(yard(3050), at_most(16)) == "16 at 0, 16 at 90"
}

test "a direction's best offset goes by the units that remain" {
  site = Site {
    outline: box(0, 0, 3100, 700),
    obstacles: [Obstacle { corners: box(0, 0, 300, 50) }],
  }

  expect level(site, at_most(none)).map(layout => (layout.unit_count, layout.offset()))
    == (18, 50.0)
  expect level(site, at_most(10))?.offset() == 0.0
  expect rows(site, at_most(10)) == ["3 at 300, 3 at 1400, 2 at 2500", "2 at 0"]
}

test "lanes are listed for the units that remain, and reach across just their rows" {
  rules = at_most(5, Lanes { steps: 1 })
  expect rows(yard(3100), rules) == ["3 at 0, 2 at 1100"]
  some([lane]) = level(yard(3100), rules)?.lanes() else panic("one lane is listed")
  expect lane.corners.map(corner => (corner.x, corner.y))
    == [(900.0, 0.0), (1100.0, 0.0), (1100.0, 250.0), (900.0, 250.0)]

  expect level(yard(3100), at_most(3, Lanes { steps: 1 }))?.lanes().size == 0
}

test "a blocked lane only passes a candidate over if the units that remain would list it" {
  (site, clear) = (yard(3100, [(2100, 300)]), Lanes { steps: 1, only_clear: true })
  expect level(site, at_most(none, clear)) is none
  expect level(site, at_most(7, clear)) is none
  expect rows(site, at_most(6, clear)) == ["3 at 0, 3 at 1100"]
  expect lanes(site, at_most(6, clear)) == "900"
}

test "the lane on the line is listed, even if the cap leaves no units after it" {
  rules = at_most(2, through((1500, 0), (1500, 600)))
  expect rows(yard(3100), rules) == ["1 at 0, 1 at 500"]
  expect lanes(yard(3100), rules) == "300, 1400"
}

test "a run that the cap would leave too short goes whole" {
  expect rows(yard(3100), Rules { ..at_most(14), min_run: 2 }) == [full_row, "3 at 0, 2 at 1100"]
  expect rows(yard(3100), Rules { ..at_most(13), min_run: 2 }) == [full_row, "3 at 0"]
  expect rows(yard(3100), Rules { ..at_most(10), min_run: 2 }) == [full_row]
}

test "a candidate that loses a short run can be outranked by one that held fewer" {
  rules = Rules { ..at_most(none), min_run: 2 }
  expect ranking(yard(3050), rules) == "18 at 90, 16 at 0"
  expect ranking(yard(3050), Rules { ..rules, max_units: 11 }) == "11 at 0, 10 at 90"
  expect ranking(yard(3050), Rules { ..rules, max_units: 4 }) == "4 at 90, 3 at 0"
}

test "the search only stops at a direction that meets the cap exactly" {
  only_one = Search { keep: 1 }
  expect ranking(yard(3050), Rules { ..at_most(4), min_run: 2 }, only_one) == "4 at 90"
  expect ranking(yard(3050), Rules { ..at_most(6), min_run: 2 }, only_one) == "6 at 0"
}

test "a cap below the shortest run leaves no layouts, even with a line" {
  expect plan(yard(3100), Rules { ..at_most(1), min_run: 2 }).is_empty()
  on_line = at_most(1, through((1500, 0), (1500, 600), only_clear: each(false, true)))
  expect plan(yard(3100), Rules { ..on_line, min_run: 2 }).is_empty()
}

test "a cap below 1 is refused" {
  cap = each(0, -1, Int.min_value())
  expect refusal(yard(3100), at_most(cap)) == "max_units is {cap}, but has to be at least 1"
  expect ranking(yard(3100), at_most(1)) == "1 at 0, 1 at 90"
}
