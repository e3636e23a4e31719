// Finds the highest power point within an inverter's limits.
import ./diode { Module }
import ./holder { Limit }
import ./inverter { Limits, Stretch, is_computed_or_crossing }
import ./scan
import ./search { Solution }
import ./series { Point }

pub data Outcome {
  stretch: Stretch,
  scanned: Solution,  // the scan within the limits, and its refined peaks
  best: Point,
  held_by: Limit?,
  bypassed: List<Size>,  // the indexes of the modules that are bypassed at the best point
}

pub spec fn is_scan_within(stretch: Stretch, whole_scan: [Point], points: [Point]) -> Bool {
  points.size >= 2
    and identical(points[0], stretch.first)
    and identical(points[points.size - 1], stretch.last)
    and identical(
      points[1..points.size - 1],
      whole_scan.filter(point => stretch.first.current < point.current < stretch.last.current)[..],
    )
}

// The stretch's two ends, and the points of the whole scan that are between them.
fn scan_within(stretch: Stretch, whole_scan: [Point]) -> List<Point> {
  proved require stretch.first.current <= stretch.last.current and scan.is_in_order(whole_scan)
  claim is_scan_within(stretch, whole_scan, result) and scan.is_in_order(result)

  var points: List<Point> = [stretch.first]
  for point in whole_scan {
    if stretch.first.current < point.current < stretch.last.current { points.push(point) }
  }

  points.push(stretch.last)
  points
}

// Of points with equal power, the one at the lowest current wins.
fn beats(point: Point, other: Point) -> Bool {
  point.power > other.power or (point.power == other.power and point.current < other.current)
}

// The rival breaks a limit, or has less power, or has as much at a current that's no lower.
pub spec fn is_no_better(limits: Limits, rival: Point, best: Point) -> Bool {
  not limits.are_met_by(rival)
    or rival.power < best.power
    or (rival.power == best.power and rival.current >= best.current)
}

pub spec fn has_nothing_better(limits: Limits, solution: Solution, best: Point) -> Bool {
  (every point in solution.points { is_no_better(limits, point, best) })
    and every peak in solution.peaks { is_no_better(limits, peak.refined, best) }
}

spec fn is_in(solution: Solution, wanted: Point) -> Bool {
  (any point in solution.points { identical(point, wanted) })
    or any peak in solution.peaks { identical(peak.refined, wanted) }
}

proof fn stays_on_curve(modules: [Module], limits: Limits, solution: Solution, best: Point) {
  require search.refines_its_points(modules, solution)
  require every point in solution.points { is_computed_or_crossing(modules, limits, point) }

  claim if is_in(solution, best) { is_computed_or_crossing(modules, limits, best) }
}

// Returns the best of `start` and of the solution's allowed points. Even points inside the stretch
// are tested, so that no rounding of a voltage can make the answer break a limit.
fn best_allowed(limits: Limits, start: Point, solution: Solution) -> Point {
  proved require start.is_finite() and (every point in solution.points { point.is_finite() })
  proved require every peak in solution.peaks { peak.refined.is_finite() }
  claim identical(result, start) or (limits.allow(result) and is_in(solution, result))
  claim is_no_better(limits, start, result) and has_nothing_better(limits, solution, result)

  var best = start
  for index, peak in solution.peaks {
    invariant best.is_finite() and is_no_better(limits, start, best)
    invariant every done in solution.peaks[..index] { is_no_better(limits, done.refined, best) }

    if limits.allow(peak.refined) and beats(peak.refined, best) { best = peak.refined }
  }

  for index, point in solution.points {
    invariant best.is_finite() and is_no_better(limits, start, best)

    // No allowed point that has been looked at beats the best so far.
    invariant every done in solution.points[..index] { is_no_better(limits, done, best) }

    if limits.allow(point) and beats(point, best) { best = point }
  }

  best
}

// The crossing lies between two currents, and a module has to be bypassed at both.
fn bypassed_modules(modules: [Module], stretch: Stretch, point: Point) -> List<Size> {
  var currents: List<F64> = [point.current]
  if stretch.has_crossing_at(point) { currents.push(series.current_below(point.current)) }

  var indexes = List<Size>()
  for index, module in modules {
    if currents.all(current => module.state_at(current) is some(:bypassed)) { indexes.push(index) }
  }

  indexes
}

// Returns none if neither a computed point nor the crossing meets the limits.
pub fn solve(modules: [Module], unlimited: Solution, limits: Limits) -> Outcome? {
  proved require search.is_solution_of(modules, unlimited)

  // The point is on the curve, and breaks no limit.
  claim if succeeds and result is some(outcome) {
    is_computed_or_crossing(modules, limits, outcome.best) and limits.are_met_by(outcome.best)
  }

  // No point or peak of either scan that's within the limits beats it, and nor does either end.
  claim if succeeds and result is some(outcome) {
    has_nothing_better(limits, unlimited, outcome.best)
      and has_nothing_better(limits, outcome.scanned, outcome.best)
      and outcome.stretch.first.power <= outcome.best.power
      and outcome.stretch.last.power <= outcome.best.power
  }

  claim if succeeds and result is some(outcome) {
    outcome.stretch.has_allowed_ends(modules, limits)
      and is_scan_within(outcome.stretch, unlimited.points, outcome.scanned.points)
      and search.refines_its_points(modules, outcome.scanned)
      and every point in outcome.scanned.points { is_computed_or_crossing(modules, limits, point) }
  }

  // If any current is allowed, there's a point, and that current is in the stretch.
  claim if succeeds and series.voltage_never_rises(modules) {
    every current: F64 {
      if inverter.is_allowed_as_computed(modules, limits, current) {
        result is some(outcome)
          and outcome.stretch.first.current <= current <= outcome.stretch.last.current
      }
    }
  }

  // If the string passes through the maximum voltage, the answer has at least that point's power.
  claim if succeeds
      and series.voltage_never_rises(modules)
      and limits.max_voltage is some(highest) {
    every current: F64 {
      if inverter.passes_maximum(modules, limits, current) {
        result is some(outcome) and outcome.best.power >= current * highest
      }
    }
  }

  // A missing bracket or an overflow at any current that's tried leaves no answer.
  claim if succeeds { series.point_at never failed }

  // Nothing else does.
  claim if fails failure {
    inverter.is_failure_in_range_or_at_crossing(modules, limits, failure)
  }

  claim never panics
  claim terminates

  stretch = try inverter.allowed_stretch(modules, limits)
  scanned = search.compare_peaks(modules, scan_within(stretch, unlimited.points))

  // The unlimited peaks compete too, so limits that the unlimited answer meets cost nothing.
  best = best_allowed(limits, best_allowed(limits, stretch.first, scanned), unlimited)
  prove is_computed_or_crossing(modules, limits, best) by {
    stays_on_curve(modules, limits, scanned, best)
  }

  held_by = holder.find(modules, limits, stretch, best)
  Outcome { stretch, scanned, best, held_by, bypassed: bypassed_modules(modules, stretch, best) }
}
