import random
import ./row_model { Ground, Stretch, WholeRun, divided, spans_of, units_of, whole_runs }

const stalls = RunRules { length: 10, gap: 1, aisle: 5, min_run: 3, max_run: 5 }

// Fills a row that's measured in this many parts.
fn runs_in(spans: [Stretch], rules: RunRules, parts: Int = 1) -> List<WholeRun> {
  whole_runs(pack_spans(spans_of(spans, parts), divided(rules, parts)), parts)
}

fn filled(spans: [(Int, Int)], rules: RunRules) -> List<(Int, Int)> {
  runs = runs_in(spans.map(((start, end)) => Stretch { start, end }), rules)
  runs.map(run => (run.start, run.size))
}

test "a run may fill its span exactly, and a shorter one than the minimum is left out" {
  expect filled([(0, 32)], stalls) == [(0, 3)]
  expect filled([(0, 31)], stalls).is_empty()
  expect filled([], stalls).is_empty()
}

test "an aisle follows a full run" {
  expect filled([(0, 113)], stalls) == [(0, 5), (59, 5)]
  expect filled([(0, 112)], stalls) == [(0, 5), (59, 4)]
}

test "a full run gives up units to save a short one" {
  expect filled([(0, 80)], stalls) == [(0, 4), (48, 3)]
  expect filled([(0, 69)], stalls) == [(0, 3), (37, 3)]
}

test "a remainder that can't be saved is dropped" {
  expect filled([(0, 80)], RunRules { ..stalls, min_run: 4 }) == [(0, 5)]
}

test "a break that's narrower than an aisle is widened" {
  expect filled([(0, 54), (55, 120)], stalls) == [(0, 5), (59, 5)]
}

test "a row with no limit is one run" {
  expect filled([(-500, 599)], RunRules { ..stalls, max_run: Int.max_value() }) == [(-500, 100)]
}

test "a span gives up a unit to make room for a run in the next" {
  expect filled([(0, 54), (55, 87)], stalls) == [(0, 4), (55, 3)]
}

test "a span keeps a unit that would only move to the next" {
  expect filled([(0, 54), (55, 109)], stalls) == [(0, 5), (59, 4)]
}

test "a span is left empty if that lets a better one be filled" {
  wide_aisles = RunRules { ..stalls, aisle: 40 }
  expect filled([(0, 32), (33, 87)], wide_aisles) == [(33, 5)]
}

type Few = Int where 0 <= it <= 4
type Several = Int where 0 <= it <= 40
type Stretches = List<(Few, Several)> where it.size <= 8

fn rules_from(sizes: (Few, Few, Several), run_sizes: (Few, Few), parts: Int) -> RunRules {
  RunRules {
    length: (1 + sizes.0) * parts,
    gap: sizes.1 * parts,
    aisle: (sizes.1 + sizes.2) * parts,
    min_run: 1 + run_sizes.0,
    max_run: 1 + run_sizes.0 + run_sizes.1,
  }
}

fn spans_from(stretches: Stretches) -> List<Stretch> {
  var spans = List<Stretch>(), at = 0
  for (blocked, free) in stretches {
    spans.push(Stretch { start: at + blocked, end: at + blocked + free })
    at += blocked + free
  }

  spans
}

test "a row keeps the rules and holds the most, with each run as early and long as it can be" (
  stretches: Stretches,
  sizes: (Few, Few, Several),
  run_sizes: (Few, Few),
) {
  parts = each(1, 3)
  (spans, rules) = (spans_from(stretches), rules_from(sizes, run_sizes, parts))
  runs = runs_in(spans, rules, parts)
  expect runs == Ground { spans, end: spans.last()?.end else 0 }.best_runs(rules)

  var earliest = 0
  for run in runs {
    end = run.start + run.size * rules.length + (run.size - 1) * rules.gap
    expect rules.min_run <= run.size <= rules.max_run and run.start >= earliest
    expect spans.any(span => span.start <= run.start and end <= span.end)
    earliest = end + rules.aisle
  }
}

// A row whose time grew with the square of its units would run into the test's time limit.
test "a row with thousands of units to an aisle holds as many from either end" (seed: u64) {
  var rng = random.new(seed)
  (length, gap, min_run) = (1 + rng.below(2), rng.below(2), 1 + rng.below(each(3, 5000)))
  max_run = min_run + 1 + rng.below(10_000)
  rules = RunRules { length, gap, aisle: 5000 + rng.below(5000), min_run, max_run }

  var spans = List<Stretch>(), at = 0
  for _ in 0..12 {
    spans.push(Stretch { start: at, end: at + rng.below(20_000) })
    at = spans[spans.size - 1].end + rng.below(100)
  }

  mirrored = spans.reversed().map(span => Stretch { start: -span.end, end: -span.start })
  expect units_along(spans, rules) == units_along(mirrored, rules)
}

fn units_along(spans: [Stretch], rules: RunRules) -> Int { units_of(runs_in(spans, rules)) }
