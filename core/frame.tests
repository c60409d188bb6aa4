import ../tests/shapes { points }

const origin = Point { x: 999_000_000_000, y: -5_400_000_000 }

type Offset = Int where -max_length <= it <= max_length
type Step = Int where -2 * max_length <= it <= 2 * max_length

test "a corner comes back exactly from any frame" (side: (Step, Step), at: (Offset, Offset)) {
  if side == (0, 0) { return }
  frame = Frame.new(origin, side.0, side.1)
  point = Point { x: origin.x + at.0, y: origin.y + at.1 }
  spot = frame.spot(point)
  expect frame.position(Mark(spot.u), spot.v) == Position { x: F64(point.x), y: F64(point.y) }
}

test "a length never shrinks, and hardly grows" (side: (Step, Step)) {
  if side == (0, 0) { return }
  frame = Frame.new(Point { x: 0, y: 0 }, side.0, side.1)
  end = frame.position(Mark(frame.scaled(1000)), 0)
  expect -1e-9 <= (end.x * end.x + end.y * end.y).sqrt() - 1000.0 <= 1e-5
}

fn angles(corners: [(Int, Int)], side_limit: Int? = none) -> List<Text> {
  frames = frames_of(points(corners), side_limit)
  frames.map(frame => frame.angle().to_fixed(1))
}

test "directions go along and square to each side, longest first, with no repeats" {
  expect angles([(0, 0), (10, 0), (10, 30), (0, 30), (0, 0)]) == ["90.0", "0.0"]
  expect angles([(0, 0), (40, 0), (0, 30)]) == ["-36.9", "53.1", "0.0", "90.0"]
  expect angles([(0, 0), (40, 0), (0, 30)], 1) == ["-36.9", "53.1"]
  expect angles([(1, 1), (1, 1), (1, 1)]).is_empty()
}
