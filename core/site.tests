import ../tests/shapes { box, points }

const square = box(0, 0, 10, 10)
const beds = Rules { length: 3, depth: 2 }

fn rules_problem(rules: Rules) -> Text {
  check_rules(rules) catch problem { return "{problem}" }
  ""
}

fn site_problem(site: Site) -> Text {
  check_site(site) catch problem { return "{problem}" }
  ""
}

fn obstacle_problem(corners: [(Int, Int)], clearance: Int = 0) -> Text {
  site_problem(Site {
    outline: square,
    obstacles: [Obstacle { corners: points(corners), clearance }],
  })
}

test "a rule that's out of range is named" {
  expect rules_problem(beds) == ""
  expect rules_problem(Rules { ..beds, length: 0 }) == "length is 0, but has to be at least 1"
  expect rules_problem(Rules { ..beds, depth: 100_000_001 })
    == "depth is 100000001, but has to be at most 100000000"
  expect rules_problem(Rules { ..beds, gap: -1 }).starts_with("gap is -1")
  expect rules_problem(Rules { ..beds, row_gap: -1 }).starts_with("row_gap is -1")
  expect rules_problem(Rules { ..beds, min_run: 0 }).starts_with("min_run is 0")
  expect rules_problem(Rules { ..beds, aisles: Aisles { max_run: 2, width: 0 } })
    .starts_with("aisles.width is 0")
  expect rules_problem(Rules { ..beds, min_run: 3, aisles: Aisles { max_run: 2, width: 1 } })
    == "aisles.max_run is 2, but has to be at least 3"
}

test "an outline needs three corners, and an obstacle one" {
  expect site_problem(Site { outline: copy square[..2] }) == "the outline has too few corners"
  expect obstacle_problem([]) == "obstacles[0] has too few corners"
  expect obstacle_problem([(5, 5)]) == ""
}

test "a clearance can't be negative" {
  expect site_problem(Site { outline: square, setback: -1 }).starts_with("setback is -1")
  expect obstacle_problem([(5, 5)], -1).starts_with("obstacles[0].clearance is -1")
}

test "corners that are out of order are refused, wherever the list starts" {
  var bow_tie = copy square
  at = each(0..4)
  bow_tie.swap(at, (at + 1) % 4)
  expect check_site(Site { outline: bow_tie }) fails :crosses_itself(:outline)
  expect check_site(Site {
    outline: square,
    obstacles: [Obstacle { corners: bow_tie }],
  }) fails :crosses_itself(:obstacle(0))
}

test "a corner may be repeated, or lie along a side" {
  expect site_problem(Site { outline: points([(0, 0), (5, 0), (9, 0), (9, 0), (0, 9), (0, 0)]) })
    == ""
}

test "a corner that's too far away is refused" {
  expect obstacle_problem([(100_000_000, -100_000_000)]) == ""
  expect obstacle_problem([(0, -100_000_001)])
    == "(0, -100000001) is more than 100000000 from the outline's first corner"
  expect obstacle_problem([(Int.min_value(), 0)]).starts_with("x is ")
}
