import ../../tests/shapes { points }
import ../site { Line, Point }

const level = Frame.new(Point { x: 0, y: 0 }, 1, 0)

fn shifts(length: Int, steps: Int, rules: RunRules) -> List<i128> {
  outline = points([(0, 0), (length, 0), (0, 10)])
  LaneRules.new(Site { outline }, Lanes { steps }, level, rules).shifts(rules)
}

test "shifts go in even steps that are rounded down, and one ends a block at the far end" {
  scale = level.scale
  rules = RunRules { length: 4 * scale, gap: 0, aisle: 2 * scale, min_run: 1, max_run: 2 }
  expect shifts(25, 3, rules) == [0, 10 * scale / 3, 20 * scale / 3, 7 * scale]
  expect shifts(23, 2, rules) == [0, 5 * scale]
  expect shifts(3, 1, rules) == [0, 5 * scale]
}

test "the longest block can be divided into steps" {
  longest = level.scaled(100_000_000)
  max_run = Int.max_value()
  rules = RunRules { length: longest, gap: longest, aisle: longest, min_run: 1, max_run }
  found = shifts(1, 1000, rules)
  expect found.size == 1001 and found[501] == rules.period() / 2
}

test "a lane is centered on its line exactly, even if that puts its edges between two spots" {
  outline = points([(0, 0), (9, 0), (0, 9)])
  lanes = Lanes { line: Line { from: outline[0], to: outline[2] } }
  rules = RunRules { length: 4, gap: 0, aisle: 3, min_run: 1, max_run: 2 }
  lane = LaneRules.new(Site { outline }, lanes, level, rules).blocks_at(0).lane(0, rules)
  expect lane.start.times(2) == -3 and lane.end.times(2) == 3
}
