import system { FakeLog, FakeStdout }

test "the demo lists the route's summits and valleys" {
  var stdout = FakeStdout.new()
  code = with Console = edit stdout, Log = FakeLog.new() { main() }
  expect code == 0
  expect stdout.out.utf8_lossy().lines() == [
    "Summits, most prominent first:",
    "  km 60.4 at 1310 m: prominence 890 m, 4.3 km wide",
    // This one crowds out the summit at km 10.9.
    "  km 9.0 at 940 m: prominence 430 m, 11.5 km wide",
    "  km 43.5 at 820 m: prominence 180 m, 5.1 km wide",
    "Valleys, in the order they're ridden:",
    "  km 0.0 at 420 m: prominence 890 m, 8.2 km wide",
    "  km 10.2 at 880 m: prominence 55 m, 0.9 km wide",
    "  km 30.0 at 510 m: prominence 430 m, 23.9 km wide",
    "  km 53.4 at 640 m: prominence 180 m, 7.3 km wide",
  ]
}
