// A tape measure: plain geometry in floats, in the caller's coordinates. It shares no code with the
// package, so that it can judge the package's answers.
import math { pi }
import rowfit { Point, Position, Site }

pub fn at(point: Point) -> Position { Position { x: F64(point.x), y: F64(point.y) } }

pub fn distance(a: Position, b: Position) -> F64 {
  ((a.x - b.x).powi(2) + (a.y - b.y).powi(2)).sqrt()
}

// The x and y of a position, as they'd be if the site were turned to make this angle level.
pub fn turned(p: Position, degrees: F64) -> Position {
  (sin, cos) = (degrees.to_radians().sin(), degrees.to_radians().cos())
  Position { x: p.x * cos + p.y * sin, y: p.y * cos - p.x * sin }
}

pub data Rectangle { left: F64, bottom: F64, right: F64, top: F64 }

pub fn Rectangle.grown(self, by: F64) -> Rectangle {
  Rectangle { left: @left - by, bottom: @bottom - by, right: @right + by, top: @top + by }
}

fn Rectangle.corners(self) -> [Position; 4] {
  [
    Position { x: @left, y: @bottom },
    Position { x: @right, y: @bottom },
    Position { x: @right, y: @top },
    Position { x: @left, y: @top },
  ]
}

pub data Shape { corners: List<Position>, clearance: F64 }

// The outline and then the obstacles, turned to make this angle level.
pub fn shapes_of(site: Site, degrees: F64) -> List<Shape> {
  var shapes: List<Shape> = [shape(site.outline, site.setback, degrees)]
  for each in site.obstacles { shapes.push(shape(each.corners, each.clearance, degrees)) }
  shapes
}

fn shape(corners: [Point], clearance: Int, degrees: F64) -> Shape {
  Shape { corners: corners.map(corner => turned(at(corner), degrees)), clearance: F64(clearance) }
}

// Whether the rectangle is inside the first shape, outside the others, and clear of them all.
pub fn is_allowed(area: Rectangle, shapes: [Shape]) -> Bool {
  middle = Position { x: (area.left + area.right) / 2.0, y: (area.bottom + area.top) / 2.0 }
  for index, shape in shapes {
    for side, a in shape.corners {
      apart = distance_from(area, a, shape.corners[(side + 1) % shape.corners.size])
      if apart == 0.0 or apart < shape.clearance { return false }
    }

    if surrounds(shape.corners, middle) != (index == 0) { return false }
  }

  true
}

// Whether no obstacle touches or covers the rectangle. The outline and clearances don't matter.
pub fn is_clear(area: Rectangle, shapes: [Shape]) -> Bool {
  for shape in shapes[1..] {
    for side, a in shape.corners {
      b = shape.corners[(side + 1) % shape.corners.size]
      if distance_from(area, a, b) == 0.0 { return false }
    }

    if surrounds(shape.corners, area.corners()[0]) { return false }
  }

  true
}

// Whether an obstacle has any point in the endless upright strip from `left` to `right`.
pub fn enters_strip(left: F64, right: F64, shapes: [Shape]) -> Bool {
  shapes[1..].any(
    shape => shape.corners.any(p => p.x < right) and shape.corners.any(p => left < p.x)
  )
}

// Whether some part of the rectangle is clear, at its full height and this wide. The first such
// part starts at its left, or at a corner, or where a side crosses its bottom or its top.
pub fn has_clear_part(area: Rectangle, width: F64, shapes: [Shape], slack: F64) -> Bool {
  var lefts: List<F64> = [area.left]
  for shape in shapes[1..] {
    for side, a in shape.corners {
      b = shape.corners[(side + 1) % shape.corners.size]
      lefts.push(a.x)
      for y in [area.bottom, area.top] {
        if (a.y < y) != (b.y < y) { lefts.push(a.x + (b.x - a.x) * (y - a.y) / (b.y - a.y)) }
      }
    }
  }

  lefts.any(left => {
    part = Rectangle { ..area, left, right: left + width }.grown(-slack)
    area.left <= part.left and part.right <= area.right and is_clear(part, shapes)
  })
}

// Someone at p who watches a walk round the corners turns in a full circle, at least once.
fn surrounds(corners: [Position], p: Position) -> Bool {
  var swept = 0.0
  for side, a in corners {
    b = corners[(side + 1) % corners.size]
    swept += turn(p, a, b).atan2((a.x - p.x) * (b.x - p.x) + (a.y - p.y) * (b.y - p.y))
  }

  swept.abs() > pi
}

fn distance_from(area: Rectangle, a: Position, b: Position) -> F64 {
  corners = area.corners()
  is_beside = max(a.x, b.x) < area.left or area.right < min(a.x, b.x)
  is_above_or_below = max(a.y, b.y) < area.bottom or area.top < min(a.y, b.y)
  is_on_one_side = corners.all(p => turn(a, b, p) > 0.0) or corners.all(p => turn(a, b, p) < 0.0)
  if not (is_beside or is_above_or_below or is_on_one_side) { return 0.0 }

  var least = F64.infinity()
  for end in [a, b] {
    x = end.x.clamp(area.left, area.right)
    least = min(least, distance(end, Position { x, y: end.y.clamp(area.bottom, area.top) }))
  }

  for corner in corners {
    least = min(least, distance(corner, nearest_on(a, b, corner)))
  }

  least
}

fn turn(a: Position, b: Position, p: Position) -> F64 {
  (b.x - a.x) * (p.y - a.y) - (b.y - a.y) * (p.x - a.x)
}

fn nearest_on(a: Position, b: Position, p: Position) -> Position {
  if a == b { return a }
  along = ((p.x - a.x) * (b.x - a.x) + (p.y - a.y) * (b.y - a.y)) / distance(a, b).powi(2)
  share = along.clamp(0.0, 1.0)
  Position { x: a.x + share * (b.x - a.x), y: a.y + share * (b.y - a.y) }
}
