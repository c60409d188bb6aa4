import system { FakeLog, FakeStdout }
import ../tests/audit { audit }

test "the demo draws every panel and lane of its best layout" {
  var stdout = FakeStdout.new()
  code = with Console = edit stdout, Log = FakeLog.new() { main() }
  expect code == 0
  svg = stdout.out.utf8_lossy()
  expect svg.count("<title>Row ") == 576
  expect svg.count("<title>Clear lane") == 2 and svg.count("<title>Blocked lane") == 2
}

test "the demo's field holds more with no lanes" {
  rules = Rules { ..panels, aisles: Aisles { max_run: 12, width: 1500 } }
  layouts = plan(field, rules)
  expect layouts[0].unit_count == 611
  for layout in layouts { audit(field, rules, layout, 0.001) }
}

test "the demo's layouts keep every rule" {
  for layout in plan(field, panels) { audit(field, panels, layout, 0.001) }
}
