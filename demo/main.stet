// A program that uses the package. It lists the summits and valleys of a bicycle route.
import peaks { Options }

data Waypoint { km: Int, altitude: F64 }

// Altitudes in metres, one for each kilometre.
const altitudes: List<F64> = [
  420.0, 460.0, 610.0, 790.0, 940.0, 905.0, 925.0, 760.0, 580.0, 510.0, 510.0, 530.0, 520.0, 700.0,
  820.0, 820.0, 820.0, 690.0, 640.0, 800.0, 1010.0, 1190.0, 1310.0,
]

fn main() {
  route = List.filled_by(altitudes.size, km => Waypoint { km, altitude: altitudes[km] })

  // The route is all there is, so its finish can be a summit. Bumps under 50 m don't count.
  options = Options { min_prominence: 50.0, min_distance: 3, ends: :complete }

  Console.print("Summits, most prominent first:")
  for summit in peaks.ranked(peaks.find(route, point => point.altitude, options)) {
    Console.print(describe(route[summit.position], summit))
  }

  Console.print("Valleys, in the order they're ridden:")
  for valley in peaks.find_valleys(route, point => point.altitude, options) {
    Console.print(describe(route[valley.position], valley))
  }
}

fn describe(point: Waypoint, peak: peaks.Peak) -> Text {
  "  km {point.km} at {point.altitude} m: prominence {peak.prominence} m, {peak.width.to_fixed(1)} km wide"
}
