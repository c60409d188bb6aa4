import ../tests/shapes { box }
import ./site { Aisles, Obstacle, Rules, Site }

const stalls = Rules { length: 3, depth: 2, gap: 1, aisles: Aisles { max_run: 2, width: 4 } }

fn laid(site: Site, along: (Int, Int), offset: Int = 0) -> Layout {
  frame = Frame.new(site.outline[0], along.0, along.1)
  layout_at(Grid.new(site, stalls, frame), frame.scaled(offset), 0)
}

fn corners_of(unit: Unit) -> List<(F64, F64)> { unit.corners.map(corner => (corner.x, corner.y)) }

test "units are numbered along each row, and an empty row gets no number" {
  road = Obstacle { corners: box(0, 2, 14, 4) }
  layout = laid(Site { outline: box(0, 0, 14, 6), obstacles: [road] }, (1, 0))
  expect layout.unit_count == 6 and layout.row_count() == 2
  expect layout.units().map(unit => (unit.row, unit.run, unit.number))
    == [(1, 1, 1), (1, 1, 2), (1, 2, 3), (2, 1, 1), (2, 1, 2), (2, 2, 3)]
  expect layout.units().map(unit => unit.corners[0].x) == [0.0, 4.0, 11.0, 0.0, 4.0, 11.0]
  expect corners_of(layout.units()[5]) == [(11.0, 4.0), (14.0, 4.0), (14.0, 6.0), (11.0, 6.0)]
}

test "a turned layout is given in the caller's coordinates" {
  layout = laid(Site { outline: box(100, 200, 105, 203) }, (0, 1), 1)
  expect layout.angle() == 90.0 and layout.offset() == 1.0 and layout.unit_count == 2
  expect corners_of(layout.units()[0])
    == [(104.0, 200.0), (104.0, 203.0), (102.0, 203.0), (102.0, 200.0)]
}
