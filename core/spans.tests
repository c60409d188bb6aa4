import ./marks { counted_in }

const row = Strip { bottom: 10, top: 20 }

fn ring(number: Int, corners: [(Int, Int)], clearance: Size = 0) -> List<Border> {
  borders_of(corners.map(((u, v)) => Spot { u, v }), clearance, number)
}

fn box(number: Int, left: Int, right: Int) -> List<Border> {
  ring(number, [(left, 0), (right, 0), (right, 50), (left, 50)])
}

fn free(borders: [Border], strip: Strip = row) -> List<(Int, Int)> {
  free_spans(borders, strip).map(span => (counted_in(1, span.start), counted_in(1, span.end)))
}

test "a row may lie against the outline, but not across it" {
  expect free(box(0, 0, 100), Strip { bottom: 0, top: 50 }) == [(0, 100)]
  expect free(box(0, 0, 100), Strip { bottom: -1, top: 9 }).is_empty()
  expect free(box(0, 0, 100), Strip { bottom: 41, top: 51 }).is_empty()
}

test "a notch splits a row, even if only its tip enters" {
  notched = ring(0, [(0, 0), (100, 0), (100, 35), (70, 35), (50, 15), (30, 35), (0, 35)])
  expect free(notched) == [(0, 45), (55, 100)]
  expect free(notched, Strip { bottom: 15, top: 25 }) == [(0, 40), (60, 100)]
  expect free(notched, Strip { bottom: 5, top: 15 }) == [(0, 100)]
}

test "nothing is free inside an obstacle, or where two overlap" {
  backward = ring(2, [(30, 50), (60, 50), (60, 0), (30, 0)])
  expect free(box(0, 0, 100) + box(1, 20, 50) + backward) == [(0, 20), (60, 100)]
  expect free(box(0, 0, 100) + box(1, 20, 80) + box(2, 40, 60)) == [(0, 20), (80, 100)]
}

test "an obstacle may reach past the outline, or cover it" {
  expect free(box(0, 0, 100) + box(1, 80, 150) + box(2, -90, -10)) == [(0, 80)]
  expect free(box(0, 0, 100) + box(1, -10, 110)).is_empty()
}

test "a post and a fence keep their clearance" {
  post = ring(1, [(20, 15)], 3)
  fence = ring(2, [(60, 0), (60, 40)], 5)
  expect free(box(0, 0, 100) + post + fence) == [(0, 17), (23, 55), (65, 100)]
}

fn bays(borders: [Border]) -> List<(Int, Int)> {
  bays_in(borders, row).map(bay => (counted_in(1, bay.start), counted_in(1, bay.end)))
}

test "a bay takes in clearances, the setback and ground that's outside the outline" {
  notched = ring(0, [(0, 0), (100, 0), (100, 35), (70, 35), (50, 5), (30, 35), (0, 35)], 2)
  expect bays(notched) == [(-far, far)]
  expect bays(notched + ring(1, [(20, 15)], 3) + ring(2, [(50, 15)]))
    == [(-far, 20), (20, 50), (50, far)]
}

test "an obstacle that only touches a row doesn't end a bay" {
  shed = ring(1, [(20, 0), (40, 0), (40, 10), (20, 10)], 5)
  expect bays(shed + ring(2, [(60, 20)], 5)) == [(-far, far)]
}

test "no bay lies under an obstacle or along a fence, but one may lie in a courtyard" {
  expect bays(box(1, 20, 80) + box(2, 40, 60) + box(3, 90, 150))
    == [(-far, 20), (80, 90), (150, far)]
  expect bays(ring(1, [(20, 15), (70, 15)])) == [(-far, 20), (70, far)]

  outer = [(20, 0), (80, 0), (80, 50), (20, 50), (20, 0)]
  inner = [(30, 5), (30, 45), (70, 45), (70, 5), (30, 5)]
  expect bays(ring(1, outer[..] + inner)) == [(-far, 20), (30, 70), (80, far)]
}
