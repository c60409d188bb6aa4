// A small market for the tests of lanes and of the cap. A yard has two rows of stalls, and by
// default a block is 900 long and a lane is 200 wide.
import rowfit { Aisles, Lanes, Line, Obstacle, Point, Rules, Site }
import ./shapes { box, points }

pub fn stalls(lanes: Lanes? = Lanes { steps: 1 }, max_run: Int = 3) -> Rules {
  Rules { length: 300, depth: 250, row_gap: 100, aisles: Aisles { max_run, width: 200, lanes } }
}

pub fn yard(length: Int, posts: [(Int, Int)] = []) -> Site {
  obstacles = points(posts).map(post => Obstacle { corners: [post] })
  Site { outline: box(0, 0, length, 600), obstacles }
}

pub fn through(from: (Int, Int), to: (Int, Int), only_clear: Bool = false) -> Lanes {
  line = Line { from: Point { x: from.0, y: from.1 }, to: Point { x: to.0, y: to.1 } }
  Lanes { steps: 1, line, only_clear }
}
