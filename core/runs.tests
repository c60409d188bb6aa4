const stalls = RunRules { length: 10, gap: 1, aisle: 5, min_run: 3, max_run: 5 }

fn filled(spans: [(Int, Int)], rules: RunRules) -> List<(Int, Int)> {
  runs = fill_row(spans.map(((start, end)) => Span { start, end }), rules)
  runs.map(run => (run.start, run.size))
}

test "a run may fill its span exactly, and a shorter one than the minimum is left out" {
  expect filled([(0, 32)], stalls) == [(0, 3)]
  expect filled([(0, 31)], stalls).is_empty()
  expect filled([], stalls).is_empty()
}

test "an aisle follows a full run" {
  expect filled([(0, 113)], stalls) == [(0, 5), (59, 5)]
  expect filled([(0, 112)], stalls) == [(0, 5), (59, 4)]
}

test "a full run gives up units to save a short one" {
  expect filled([(0, 80)], stalls) == [(0, 4), (48, 3)]
  expect filled([(0, 69)], stalls) == [(0, 3), (37, 3)]
}

test "a remainder that can't be saved is dropped" {
  expect filled([(0, 80)], RunRules { ..stalls, min_run: 4 }) == [(0, 5)]
}

test "a break that's narrower than an aisle is widened" {
  expect filled([(0, 54), (55, 120)], stalls) == [(0, 5), (59, 5)]
}

test "a row with no limit is one run" {
  expect filled([(-500, 599)], RunRules { ..stalls, max_run: Int.max_value() }) == [(-500, 100)]
}
