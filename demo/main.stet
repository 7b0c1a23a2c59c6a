// A program that uses the package. It lists the summits and valleys of a bicycle route.
import peaks { AxisOptions, AxisPeak }

data Waypoint { km: F64, altitude: F64 }

// The distance in kilometres and the altitude in metres, recorded every ten minutes. So they're
// close together on a climb, far apart on a descent, and the same during a rest.
const recording: List<(F64, F64)> = [
  (0.0, 420.0),
  (3.5, 460.0),
  (5.6, 610.0),
  (7.4, 790.0),
  (9.0, 940.0),
  (10.2, 880.0),
  (10.9, 935.0),
  (17.0, 760.0),
  (23.5, 580.0),
  (28.0, 510.0),
  (32.0, 510.0),
  (35.6, 530.0),
  (39.8, 520.0),
  (41.8, 700.0),
  (43.5, 820.0),
  (43.5, 820.0),
  (43.5, 820.0),
  (49.0, 690.0),
  (53.4, 640.0),
  (55.5, 800.0),
  (57.3, 1010.0),
  (59.0, 1190.0),
  (60.4, 1310.0),
]

fn main() {
  route = recording.map(((km, altitude)) => Waypoint { km, altitude })

  // The route is all there is, so its finish can be a summit. Bumps under 50 m don't count, and nor
  // does a summit within 2 km of a better one.
  options = AxisOptions { min_prominence: 50.0, min_distance: 2.0, ends: :complete }
  summits = peaks.find_on_axis(route, point => point.altitude, point => point.km, options)
  valleys = peaks.find_valleys_on_axis(route, point => point.altitude, point => point.km, options)

  Console.print("Summits, most prominent first:")
  for summit in peaks.ranked_on_axis(summits) {
    Console.print(describe(route[summit.position], summit))
  }

  Console.print("Valleys, in the order they're ridden:")
  for valley in valleys { Console.print(describe(route[valley.position], valley)) }
}

fn describe(point: Waypoint, peak: AxisPeak) -> Text {
  place = "km {peak.location.to_fixed(1)} at {point.altitude} m"
  "  {place}: prominence {peak.prominence} m, {peak.width.to_fixed(1)} km wide"
}
