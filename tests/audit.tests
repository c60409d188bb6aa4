// Measures a layout's units against each rule in NOTES.md.
import rowfit { Layout, Rules, Site, Unit }
import ./tape { Rectangle, Shape, distance, has_clear_part, is_allowed, shapes_of, turned }

// `slack` is how far a measurement may be out, since the package rounds sizes up and this uses
// floats.
pub fn audit(site: Site, rules: Rules, layout: Layout, slack: F64) {
  units = layout.units()
  expect units.size == layout.unit_count > 0
  expect units[units.size - 1].row == layout.row_count()

  shapes = shapes_of(site, layout.angle())
  for unit in units {
    area = area_of(unit, layout)
    expect is_allowed(area.grown(-slack), shapes)
    expect (area.right - area.left - F64(rules.length)).abs() <= slack
    expect (area.top - area.bottom - F64(rules.depth)).abs() <= slack
    expect (distance(unit.corners[1], unit.corners[2]) - F64(rules.depth)).abs() <= slack
    expect (distance(unit.corners[2], unit.corners[3]) - F64(rules.length)).abs() <= slack
  }

  var row_below: Rectangle? = none
  for index, row in units.chunks_by(unit => unit.row).list() {
    expect row[0].row == index + 1
    first = area_of(row[0], layout)
    if row_below is some(below) {
      pitch = F64(rules.depth + rules.row_gap)
      steps = (first.bottom - below.bottom) / pitch
      expect steps.round() >= 1.0 and (steps - steps.round()).abs() * pitch <= slack
    }

    audit_row(row, shapes, rules, layout, slack)
    row_below = first
  }
}

fn audit_row(row: [Unit], shapes: [Shape], rules: Rules, layout: Layout, slack: F64) {
  expect row[0].number == 1 and row[0].run == 1
  for index in 1..row.size {
    (previous, unit) = (row[index - 1], row[index])
    (left, right) = (area_of(previous, layout), area_of(unit, layout))
    expect unit.number == index + 1 and (right.bottom - left.bottom).abs() <= slack
    space = right.left - left.right
    if unit.run == previous.run {
      expect (space - F64(rules.gap)).abs() <= slack
    } else {
      expect unit.run == previous.run + 1
      expect space + slack >= F64(max(rules.gap, rules.aisles?.width else 0))
      if rules.aisles is some(aisles) {
        between = Rectangle { ..left, left: left.right, right: right.left }
        expect has_clear_part(between, F64(max(rules.gap, aisles.width)), shapes, slack)
      }
    }
  }

  for run in row.chunks_by(unit => unit.run) {
    expect rules.min_run <= run.size <= (rules.aisles?.max_run else row.size)
  }
}

fn area_of(unit: Unit, layout: Layout) -> Rectangle {
  (low, high) = (turned(unit.corners[0], layout.angle()), turned(unit.corners[2], layout.angle()))
  Rectangle { left: low.x, bottom: low.y, right: high.x, top: high.y }
}
