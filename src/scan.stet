// The power curve at evenly spaced currents, and the peaks that those points reveal.
import ./diode { Module, NonNegative }
import ./series { Point }

// With many more steps, rounding would decide which of two neighbors near a peak is higher.
pub type Steps = Int where 1 <= it <= 1_000_000

// Returns `steps + 1` points, from no current to the largest light current.
pub fn scan(modules: [Module], steps: Steps) -> List<Point> {
  claim if succeeds { is_scan_of(modules, steps, result) }
  claim if succeeds { is_in_order(result) and result[0].current == 0.0 }
  claim if succeeds { result[steps].current == series.largest_current(modules) }
  claim if fails failure { is_failure_in_range(modules, failure) }

  largest = series.largest_current(modules)
  var points = List<Point>()
  for index in 0..steps + 1 {
    invariant points.size == index

    proof currents_rise(largest, steps, index, index)
    points.push(series.point_at(modules, largest * (F64(index) / F64(steps))))
  }

  proof scan_is_in_order(modules, steps, points)
  points
}

spec fn scanned_current(largest: F64, steps: Steps, index: Size) -> F64 {
  largest * (F64(index) / F64(steps))
}

spec fn is_scanned_at(modules: [Module], steps: Steps, index: Size, point: Point) -> Bool {
  point.current == scanned_current(series.largest_current(modules), steps, index)
    and series.is_on_curve(modules, point)
}

pub spec fn is_scan_of(modules: [Module], steps: Steps, points: [Point]) -> Bool {
  points.size == steps + 1
    and every index in 0..points.size { is_scanned_at(modules, steps, index, points[index]) }
}

pub spec fn is_in_order(points: [Point]) -> Bool {
  every later in 0..points.size {
    every earlier in 0..=later { points[earlier].current <= points[later].current }
  }
}

// Rounding never takes a scanned current out of order or out of range, and both ends are exact.
proof fn currents_rise(largest: NonNegative, steps: Steps, earlier: Size, later: Size) {
  require earlier <= later <= steps

  spec low = scanned_current(largest, steps, earlier)
  spec high = scanned_current(largest, steps, later)
  claim 0.0 <= low <= high <= largest
  claim if earlier == 0 { low == 0.0 }
  claim if later == steps { high == largest }

  prove 0.0 <= F64(earlier) / F64(steps) <= F64(later) / F64(steps) <= 1.0
  prove F64(steps) / F64(steps) == 1.0
  prove F64(0) / F64(steps) == 0.0
}

proof fn scan_is_in_order(modules: [Module], steps: Steps, points: [Point]) {
  require is_scan_of(modules, steps, points)

  claim is_in_order(points)

  prove every later in 0..points.size {
    every earlier in 0..=later { points[earlier].current <= points[later].current }
  } by {
    currents_rise(series.largest_current(modules), steps, earlier, later)
  }
}

// The solver computes this point, at a current that the scan covers.
pub spec fn is_computed(modules: [Module], point: Point) -> Bool {
  series.is_on_curve(modules, point) and 0.0 <= point.current <= series.largest_current(modules)
}

// The failure really happens, at a current that the scan covers.
pub spec fn is_failure_in_range(modules: [Module], failure: series.SolveError) -> Bool {
  series.is_real_failure(modules, failure)
    and 0.0 <= failure.current() <= series.largest_current(modules)
}

// Either end of the scan can be a peak. A run of equal powers counts once, at its first point.
pub fn is_peak(points: [Point], index: Size) -> Bool {
  require index < points.size

  // A point that's above each neighbor that it has is never passed over.
  claim result or any other in 0..points.size {
    (other - index).abs() == 1 and not (points[other].power < points[index].power)
  }

  // A point that has a higher neighbor is never a peak, and nor is the rest of a level run.
  claim if result {
    every other in 0..points.size {
      if (other - index).abs() == 1 { not (points[other].power > points[index].power) }
    }
  }

  claim if result and index > 0 { points[index - 1].power != points[index].power }

  // A level run is a peak if the scan starts with it or rises to it.
  claim if index + 1 < points.size and points[index + 1].power == points[index].power {
    result == (index == 0 or points[index - 1].power < points[index].power)
  }

  power = points[index].power
  rises_to_it = index == 0 or points[index - 1].power < power
  rises_after_it = index + 1 < points.size and points[index + 1].power > power
  rises_to_it and not rises_after_it
}

// Returns the index of the first point that has the most power.
pub fn find_highest(points: [Point]) -> Size {
  proved require points.size > 0 and every point in points { point.power.is_finite() }
  claim result < points.size and every point in points { point.power <= points[result].power }
  claim every point in points[..result] { point.power < points[result].power }
  claim is_peak(points, result)

  var highest: Size = 0
  for index, point in points {
    if point.power > points[highest].power { highest = index }
  }

  highest
}

// The scan's resolution, measured on the points themselves, since rounding can make steps uneven.
pub fn widest_step(points: [Point]) -> F64 {
  claim every index in 1..points.size {
    not (points[index].current - points[index - 1].current > result)
  }

  claim result == 0.0
    or any index in 1..points.size { points[index].current - points[index - 1].current == result }

  var widest = 0.0
  for index in 1..points.size {
    step = points[index].current - points[index - 1].current
    if step > widest { widest = step }
  }

  widest
}

// Returns a power that the curve doesn't exceed even between the points. Voltage never rises with
// current, so within a step, the power is at most the last current times the first voltage.
pub fn power_ceiling(points: [Point]) -> F64 {
  var ceiling = 0.0
  for index in 1..points.size {
    ceiling = max(ceiling, points[index].current * points[index - 1].voltage)
  }

  ceiling
}
