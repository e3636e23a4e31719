// Finds the highest power point within an inverter's limits.
import ./diode { Module }
import ./inverter { Limit, Limits, Stretch }
import ./search { Solution }
import ./series { Point }

pub data Outcome {
  stretch: Stretch,
  scanned: Solution,  // the scan within the limits, and its refined peaks
  best: Point,
  held_by: Limit?,
}

// The stretch's two ends, and the points of the whole scan that are between them.
fn scan_within(stretch: Stretch, whole_scan: [Point]) -> List<Point> {
  var points: List<Point> = [stretch.first]
  for point in whole_scan {
    if stretch.first.current < point.current < stretch.last.current { points.push(point) }
  }

  points.push(stretch.last)
  points
}

// Of points with equal power, the one at the lowest current wins.
fn beats(point: Point, other: Point) -> Bool {
  point.power > other.power or (point.power == other.power and point.current < other.current)
}

// Returns the best of `start` and of the solution's allowed points. Even points inside the stretch
// are tested, so that no rounding of a voltage can make the answer break a limit.
fn best_allowed(limits: Limits, start: Point, solution: Solution) -> Point {
  var best = start
  for peak in solution.peaks {
    if limits.allow(peak.refined) and beats(peak.refined, best) { best = peak.refined }
  }

  for point in solution.points {
    if limits.allow(point) and beats(point, best) { best = point }
  }

  best
}

// Returns none if no current is allowed.
pub fn solve(modules: [Module], unlimited: Solution, limits: Limits) -> Outcome? {
  stretch = try inverter.allowed_stretch(modules, limits)
  scanned = search.compare_peaks(modules, scan_within(stretch, unlimited.points))

  // The unlimited peaks compete too, so limits that the unlimited answer meets cost nothing.
  best = best_allowed(limits, best_allowed(limits, stretch.first, scanned), unlimited)
  Outcome { stretch, scanned, best, held_by: limits.holder_of(best, modules, stretch) }
}
