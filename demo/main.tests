import system { FakeLog, FakeStdout }

test "the demo cuts counterclockwise arcs and one straight side, in both modes" {
  var stdout = FakeStdout.new()
  code = with Console = edit stdout, Log = FakeLog.new() { main() }
  printed = stdout.out.utf8_lossy()
  expect code == 0
  expect printed.count("G1 X30.000 Y0.000 ; points 500 to 501") == 2 and printed.count("G1") == 2
  expect 0 < printed.count("G3") < 20 and printed.count("G2") == 0
}
