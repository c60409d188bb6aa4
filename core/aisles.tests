import random { Rng }
import ./lanes/blocks { Blocks }
import ./row_model { Ground, Stretch, WholeRun, divided, spans_of, units_of, whole_runs }

// Spans of up to this length. The breaks between them have up to two walls, or are just notches.
fn random_ground(edit rng: Rng, span_count: Int, longest: Int) -> Ground {
  var spans = List<Stretch>(), walls = List<Stretch>(), at = 0
  for _ in 0..span_count {
    end = at + 1 + rng.below(longest)
    spans.push(Stretch { start: at, end })
    at = end + rng.below(2) * rng.below(8)
    for _ in 0..rng.below(3) {
      thickness = rng.below(2) * rng.below(8)
      walls.push(Stretch { start: at, end: at + thickness })
      at += thickness + rng.below(2) * rng.below(8)
    }
  }

  Ground { spans, walls, end: at }
}

fn random_run_rules(edit rng: Rng, parts: Int) -> RunRules {
  (gap, min_run) = (rng.below(2), 1 + rng.below(3))
  RunRules {
    length: (1 + rng.below(4)) * parts,
    gap: gap * parts,
    aisle: (1 + rng.below(12)) * parts,
    min_run,
    max_run: min_run + rng.below(6),
  }
}

// Fills a row that's measured in this many parts.
fn filled(ground: Ground, rules: RunRules, parts: Int = 1) -> List<WholeRun> {
  walls = ground.walls
  bays = List.filled_by(walls.size + 1, at => {
    Stretch { start: walls.get(at - 1)?.end else 0, end: walls.get(at)?.start else ground.end }
  })

  blocks = ground.shift.map(at => Blocks { origin: Mark.of(at % parts, parts), shift: at / parts })
  packer = Packer { rules: divided(rules, parts), blocks }
  runs = fill_around_obstacles(spans_of(ground.spans, parts), spans_of(bays, parts), packer)
  whole_runs(runs, parts)
}

test "a row holds the most with clear aisles, with each run as early and long as it can be" (
  seed: u64,
) {
  var rng = random.new(seed)
  parts = each(1, 3)
  var ground = random_ground(edit rng, each(0..8), 25 * parts)
  rules = random_run_rules(edit rng, parts)
  if each(false, true) { ground.shift = rng.below(150) }
  expect filled(ground, rules, parts) == ground.best_runs(rules)
}

// The runs in a row from 0 to `end`, with a fence at each of these places.
fn fenced(fences: [Int], end: Int, rules: RunRules) -> List<(Int, Int)> {
  spans = List.filled_by(fences.size + 1, at => {
    Stretch { start: fences.get(at - 1) else 0, end: fences.get(at) else end }
  })

  ground = Ground { spans, walls: fences.map(at => Stretch { start: at, end: at }), end }
  filled(ground, rules).map(run => (run.start, run.size))
}

const crates = RunRules { length: 10, gap: 0, aisle: 25, min_run: 1, max_run: 9 }

test "a unit only moves past a fence if the whole row gains by it" {
  // With one unit fewer in the first bay, both aisles come before their fences.
  rules = RunRules { ..crates, max_run: 4 }
  expect fenced([60, 125], 210, rules) == [(0, 3), (60, 4), (125, 4), (190, 2)]
  expect fenced([60, 125], 200, rules) == [(0, 4), (85, 4), (150, 4)]
}

test "a narrow bay is left empty if its aisle would cost more than it holds" {
  expect fenced([115, 125], 215, crates) == [(0, 9), (125, 9)]
  expect fenced([115, 125], 240, crates) == [(0, 9), (115, 1), (150, 9)]
}

fn mirrored(stretches: [Stretch], end: Int) -> List<Stretch> {
  stretches.reversed()
    .map(stretch => Stretch { start: end - stretch.end, end: end - stretch.start })
}

// A row whose time grew with the square of its units would run into the test's time limit.
test "a walled row with thousands of units to an aisle holds as many from either end" (seed: u64) {
  var rng = random.new(seed)
  (length, gap, min_run) = (1 + rng.below(2), rng.below(2), 1 + rng.below(each(3, 5000)))
  max_run = min_run + 1 + rng.below(10_000)
  rules = RunRules { length, gap, aisle: 5000 + rng.below(5000), min_run, max_run }

  ground = random_ground(edit rng, 12, 20_000)
  end = ground.end
  turned = Ground { spans: mirrored(ground.spans, end), walls: mirrored(ground.walls, end), end }
  expect units_of(filled(ground, rules)) == units_of(filled(turned, rules))
}
