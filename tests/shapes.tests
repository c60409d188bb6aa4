import rowfit { Point }

pub fn points(pairs: [(Int, Int)]) -> List<Point> { pairs.map(((x, y)) => Point { x, y }) }

pub fn box(left: Int, bottom: Int, right: Int, top: Int) -> List<Point> {
  points([(left, bottom), (right, bottom), (right, top), (left, top)])
}

// A ring that goes round the same corners several times.
pub fn laps(corners: [Point], count: Int) -> List<Point> {
  List.filled_by(count * corners.size, at => corners[at % corners.size])
}
