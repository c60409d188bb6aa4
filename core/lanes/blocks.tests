import ../marks { counted_in }

// A block is 32 long, and a lane 5 wide.
const stalls = RunRules { length: 10, gap: 1, aisle: 5, min_run: 1, max_run: 3 }

fn filled(spans: [(Int, Int)], shift: i128, rules: RunRules = stalls) -> List<(Int, Int)> {
  marked = spans.map(((start, end)) => Span { start: Mark(start), end: Mark(end) })
  runs = Blocks { origin: Mark(0), shift }.pack(marked, rules)
  runs.map(run => (counted_in(1, run.start), run.size))
}

test "a whole block holds a full run, and the ends of a span hold what they can" {
  expect filled([(0, 120)], 0) == [(0, 3), (37, 3), (74, 3)]
  expect filled([(0, 120)], 15) == [(0, 1), (15, 3), (52, 3), (89, 2)]
  expect filled([(0, 120)], 14) == [(14, 3), (51, 3), (88, 3)]
  expect filled([(-80, 0)], 0) == [(-74, 3), (-37, 3)]
}

test "a run that a lane cuts too short is left out" {
  expect filled([(0, 120)], 15, RunRules { ..stalls, min_run: 3 }) == [(15, 3), (52, 3)]
}

test "spans that share a block keep an aisle between their runs" {
  expect filled([(0, 49), (50, 106)], 0) == [(0, 3), (37, 1), (52, 1), (74, 3)]
}

test "a span that lies within a lane holds nothing" {
  rules = RunRules { ..stalls, aisle: 30 }
  expect filled([(0, 33), (35, 60), (61, 94)], 0, rules) == [(0, 3), (62, 3)]
}

test "a block may be longer than any row" {
  rules = RunRules { ..stalls, max_run: Int.max_value() }
  expect filled([(0, 120)], each(0, rules.period() / 2), rules) == [(0, 11)]
  expect filled([(0, 120)], 50, rules) == [(0, 4), (50, 6)]
}

type Place = Int where -200 <= it <= 200

test "a lone span's count is what packing it gives" (start: Place, end: Place, shift: Place) {
  rules = RunRules { ..stalls, min_run: each(1, 2), max_run: each(2, 3, Int.max_value()) }
  blocks = Blocks { origin: Mark.of(each(0, 1), 2), shift }
  span = Span { start: Mark.of(start, 3), end: Mark.of(end, 2) }
  expect blocks.count([span], rules) == blocks.pack([span], rules).sum(run => run.size)
}
