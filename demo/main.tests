import system { FakeLog, FakeStdout }

test "the demo lists the route's summits and valleys" {
  var stdout = FakeStdout.new()
  code = with Console = edit stdout, Log = FakeLog.new() { main() }
  expect code == 0
  expect stdout.out.utf8_lossy().lines() == [
    "Summits, most prominent first:",
    "  km 22 at 1310 m: prominence 890 m, 2.7 km wide",
    "  km 4 at 940 m: prominence 430 m, 4.6 km wide",
    "  km 15 at 820 m: prominence 180 m, 3.4 km wide",
    "Valleys, in the order they're ridden:",
    "  km 0 at 420 m: prominence 890 m, 3.5 km wide",
    "  km 9 at 510 m: prominence 430 m, 6.0 km wide",
    "  km 18 at 640 m: prominence 180 m, 1.9 km wide",
  ]
}
