// The power curve at evenly spaced currents, and the peaks that those points reveal.
import ./diode { Module }
import ./series { Point }

// With many more steps, rounding would decide which of two neighbors near a peak is higher.
pub type Steps = Int where 1 <= it <= 1_000_000

// Returns `steps + 1` points, from no current to the largest light current.
pub fn scan(modules: [Module], steps: Steps) -> List<Point> {
  claim if succeeds { is_scan_of(modules, steps, result) }

  largest = series.largest_current(modules)
  var points = List<Point>()
  for index in 0..steps + 1 {
    invariant points.size == index

    points.push(series.point_at(modules, largest * (F64(index) / F64(steps))))
  }

  points
}

spec fn is_scanned_at(modules: [Module], steps: Steps, index: Size, point: Point) -> Bool {
  point.current == series.largest_current(modules) * (F64(index) / F64(steps))
    and series.is_on_curve(modules, point)
}

pub spec fn is_scan_of(modules: [Module], steps: Steps, points: [Point]) -> Bool {
  points.size == steps + 1
    and every index in 0..points.size { is_scanned_at(modules, steps, index, points[index]) }
}

// Either end of the scan can be a peak. A run of equal powers counts once, at its first point.
pub fn is_peak(points: [Point], index: Size) -> Bool {
  require index < points.size

  // A point that's above each neighbor that it has is never passed over.
  claim result or any other in 0..points.size {
    (other - index).abs() == 1 and not (points[other].power < points[index].power)
  }

  power = points[index].power
  rises_to_it = index == 0 or points[index - 1].power < power
  rises_after_it = index + 1 < points.size and points[index + 1].power > power
  rises_to_it and not rises_after_it
}

// Returns the index of the first point that has the most power.
pub fn find_highest(points: [Point]) -> Size {
  proved require points.size > 0 and every point in points { point.power.is_finite() }
  claim result < points.size and every point in points { point.power <= points[result].power }
  claim is_peak(points, result)

  var highest: Size = 0
  for index, point in points {
    if point.power > points[highest].power { highest = index }
  }

  highest
}

// Returns a power that the curve doesn't exceed even between the points. Voltage never rises with
// current, so within a step, the power is at most the last current times the first voltage.
pub fn power_ceiling(points: [Point]) -> F64 {
  var ceiling = 0.0
  for index in 1..points.size {
    ceiling = max(ceiling, points[index].current * points[index - 1].voltage)
  }

  ceiling
}
