import system { FakeLog, FakeStdout }
import ../tests/audit { audit }

test "the demo draws every panel of its best layout" {
  var stdout = FakeStdout.new()
  code = with Console = edit stdout, Log = FakeLog.new() { main() }
  expect code == 0
  expect stdout.out.utf8_lossy().count("<title>Row ") == 611
}

test "the demo's layouts keep every rule" {
  for layout in plan(field, panels) { audit(field, panels, layout, 0.001) }
}
