// Measures one layout with a tape: where its units stand, their sizes, gaps and numbers, its runs,
// aisles and lanes, and that it's within the cap. It can't tell whether a layout holds the most, or
// is packed and ranked rightly. The models in the tests of random, slanted and tiled sites do that.
import rowfit { Layout, Position, Rules, Site, Unit }
import ./tape {
  Rectangle, Shape, at, distance, enters_strip, has_clear_part, is_allowed, shapes_of, turned,
}

// `slack` is how far a measurement may be out, since the package rounds sizes up and this uses
// floats.
pub fn audit(site: Site, rules: Rules, layout: Layout, slack: F64) {
  units = layout.units()
  expect units.size == layout.unit_count > 0
  if rules.max_units is some(cap) { expect units.size <= cap }
  expect units[units.size - 1].row == layout.row_count()

  shapes = shapes_of(site, layout.angle())
  for unit in units {
    area = area_of(unit.corners, layout)
    expect is_allowed(area.grown(-slack), shapes)
    expect (area.right - area.left - F64(rules.length)).abs() <= slack
    expect (area.top - area.bottom - F64(rules.depth)).abs() <= slack
    expect (distance(unit.corners[1], unit.corners[2]) - F64(rules.depth)).abs() <= slack
    expect (distance(unit.corners[2], unit.corners[3]) - F64(rules.length)).abs() <= slack
  }

  var row_below: Rectangle? = none
  for index, row in units.chunks_by(unit => unit.row).list() {
    expect row[0].row == index + 1
    first = area_of(row[0].corners, layout)
    if row_below is some(below) {
      pitch = F64(rules.depth + rules.row_gap)
      steps = (first.bottom - below.bottom) / pitch
      expect steps.round() >= 1.0 and (steps - steps.round()).abs() * pitch <= slack
    }

    audit_row(row, shapes, rules, layout, slack)
    row_below = first
  }

  audit_lanes(units.map(unit => area_of(unit.corners, layout)), shapes, rules, layout, slack)
}

// `areas` are those of the units.
fn audit_lanes(areas: [Rectangle], shapes: [Shape], rules: Rules, layout: Layout, slack: F64) {
  lanes = layout.lanes()
  asked = rules.aisles?.lanes else {
    expect lanes.is_empty()
    return
  }

  aisles = rules.aisles else panic("lanes come with aisles")
  width = F64(max(aisles.width, rules.gap))
  block = F64(aisles.max_run) * F64(rules.length + rules.gap) - F64(rules.gap)

  // The units take this much along the rows, and the lanes cut that into blocks.
  start = areas.min_by(area => area.left)?.left else panic("there are units")
  end = areas.max_by(area => area.right)?.right else panic("there are units")
  line = asked.line.map(given => turned(at(given.from), layout.angle()).x)
  var block_start = start, on_line = 0
  for lane in lanes {
    area = area_of(lane.corners, layout)
    expect (area.right - area.left - width).abs() <= slack
    expect (distance(lane.corners[0], lane.corners[1]) - width).abs() <= slack
    expect (distance(lane.corners[2], lane.corners[3]) - width).abs() <= slack
    expect (area.bottom - areas[0].bottom).abs() <= slack
    expect (area.top - areas[areas.size - 1].top).abs() <= slack

    expect areas.all(unit => unit.right <= area.left + slack or area.right <= unit.left + slack)
    is_on_line = line is some(middle) and (area.left + width / 2.0 - middle).abs() <= slack
    on_line += Int(is_on_line)
    if start < area.left and area.right < end {
      expect area.left - block_start <= block + slack
      if block_start != start { expect area.left - block_start >= block - slack }
      block_start = area.right
    } else {
      expect is_on_line
    }

    expect not (asked.only_clear and lane.is_blocked)

    // Floats can't judge an obstacle that just touches.
    if enters_strip(area.left + slack, area.right - slack, shapes) { expect lane.is_blocked }
    if lane.is_blocked {
      expect enters_strip(area.left - slack, area.right + slack, shapes)
    }
  }

  expect end - block_start <= block + slack
  expect lanes.map(lane => area_of(lane.corners, layout).left).is_sorted()
  if asked.line is some(given) {
    expect on_line == 1
    expect (turned(at(given.to), layout.angle()).x - turned(at(given.from), layout.angle()).x).abs()
      <= slack
  }
}

fn audit_row(row: [Unit], shapes: [Shape], rules: Rules, layout: Layout, slack: F64) {
  expect row[0].number == 1 and row[0].run == 1
  for index in 1..row.size {
    (previous, unit) = (row[index - 1], row[index])
    (left, right) = (area_of(previous.corners, layout), area_of(unit.corners, layout))
    expect unit.number == index + 1 and (right.bottom - left.bottom).abs() <= slack
    space = right.left - left.right
    if unit.run == previous.run {
      expect (space - F64(rules.gap)).abs() <= slack
    } else {
      expect unit.run == previous.run + 1
      expect space + slack >= F64(max(rules.gap, rules.aisles?.width else 0))
      if rules.aisles is some(aisles) {
        between = Rectangle { ..left, left: left.right, right: right.left }
        expect has_clear_part(between, F64(max(rules.gap, aisles.width)), shapes, slack)
      }
    }
  }

  for run in row.chunks_by(unit => unit.run) {
    expect rules.min_run <= run.size <= (rules.aisles?.max_run else row.size)
  }
}

fn area_of(corners: [Position; 4], layout: Layout) -> Rectangle {
  (low, high) = (turned(corners[0], layout.angle()), turned(corners[2], layout.angle()))
  Rectangle { left: low.x, bottom: low.y, right: high.x, top: high.y }
}
