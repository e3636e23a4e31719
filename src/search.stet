// Finds the highest power point: scans the current, refines every peak, and compares them.
import ./diode { Module }
import ./scan
import ./series { Point }

pub data Peak { scan_index: Size, refined: Point }

// The claims below are what a report certifies.
pub type Solution {
  pub readonly points: List<Point>,
  pub readonly highest_scanned: Size,  // an index in `points`
  pub readonly peaks: List<Peak>,
  pub readonly winner: Size,  // an index in `peaks`
}
  claim @highest_scanned < @points.size and @winner < @peaks.size
  claim every point in @points { point.power <= @points[@highest_scanned].power }
  // No scanned point beats the answer.
  claim every point in @points { point.power <= @peaks[@winner].refined.power }
  // A lesser peak never wins.
  claim every peak in @peaks { peak.refined.power <= @peaks[@winner].refined.power }
  // No peak of the scan was overlooked.
  claim every index in 0..@points.size {
    if scan.is_peak(@points, index) {
      any peak in @peaks { peak.scan_index == index }
    }
  }
  // Only peaks are listed, once each and in order of current.
  claim every peak in @peaks { is_scan_peak(@points, peak) }
  claim is_in_order(@peaks)
  // Of peaks with equal power, the one at the lowest current wins.
  claim every peak in @peaks[..@winner] { peak.refined.power < @peaks[@winner].refined.power }

pub spec fn is_scan_peak(points: [Point], peak: Peak) -> Bool {
  peak.scan_index < points.size and scan.is_peak(points, peak.scan_index)
}

pub spec fn is_in_order(peaks: [Peak]) -> Bool {
  every later in 0..peaks.size {
    every earlier in 0..later {
      peaks[earlier].scan_index < peaks[later].scan_index
        and peaks[earlier].refined.current <= peaks[later].refined.current
    }
  }
}

pub fn Solution.answer(self) -> Point {
  claim any peak in @peaks { identical(peak.refined, result) }
  claim every point in @points { point.power <= result.power }
  claim every peak in @peaks { peak.refined.power <= result.power }
  claim every peak in @peaks {
    not (peak.refined.power == result.power and peak.refined.current < result.current)
  }

  @peaks[@winner].refined
}

const golden_section = 0.381_966_011_250_105_1  // (3 - sqrt(5)) / 2

spec fn floats_between(low: F64, high: F64) -> Int {
  max(Int(high.ordered_bits()) - Int(low.ordered_bits()), 0)
}

pub spec fn is_between_neighbors(points: [Point], index: Size, current: F64) -> Bool {
  index < points.size
    and points[max(index - 1, 0)].current <= current
    and current <= points[min(index + 1, points.size - 1)].current
}

// A golden-section search between the peak's neighbors, until the floats run out. It needs no
// slope, which jumps where a bypass diode turns on, and it only ever moves to a higher point.
fn refine(modules: [Module], points: [Point], index: Size) -> Point {
  proved require index < points.size and points[index].is_finite()
  proved require scan.is_in_order(points)
  claim if succeeds {
    (identical(result, points[index]) or series.is_on_curve(modules, result))
      and result.power >= points[index].power
  }

  claim if succeeds { is_between_neighbors(points, index, result.current) }
  claim if fails failure {
    series.is_real_failure(modules, failure)
      and is_between_neighbors(points, index, failure.current())
  }

  claim terminates

  var best = points[index]
  var low = points[max(index - 1, 0)].current
  var high = points[min(index + 1, points.size - 1)].current
  loop {
    invariant best.power.is_finite() and is_between_neighbors(points, index, best.current)
    invariant is_between_neighbors(points, index, low) and is_between_neighbors(points, index, high)

    // Each pass finds more power, or else leaves fewer floats to search.
    decreases (floats_between(best.power, F64.infinity()), floats_between(low, high))

    is_wider_above = high - best.current > best.current - low
    far_end = if is_wider_above { high } else { low }
    current = best.current + (far_end - best.current) * golden_section
    if current == best.current or not (low < current < high) { return best }

    probe = series.point_at(modules, current)
    if probe.power > best.power {
      if is_wider_above { low = best.current } else { high = best.current }
      best = probe
    } else if is_wider_above {
      high = current
    } else {
      low = current
    }
  }
}

pub spec fn is_refinement(modules: [Module], points: [Point], peak: Peak) -> Bool {
  peak.scan_index < points.size
    and (identical(peak.refined, points[peak.scan_index])
      or series.is_on_curve(modules, peak.refined))
    and peak.refined.power >= points[peak.scan_index].power
    and is_between_neighbors(points, peak.scan_index, peak.refined.current)
}

fn refine_peaks(modules: [Module], points: [Point]) -> List<Peak> {
  proved require every point in points { point.is_finite() }
  proved require scan.is_in_order(points)
  claim if succeeds {
    every peak in result {
      is_scan_peak(points, peak) and is_refinement(modules, points, peak)
    }
  }

  claim if succeeds { is_in_order(result) }

  claim if succeeds {
    every index in 0..points.size {
      if scan.is_peak(points, index) {
        any peak in result { peak.scan_index == index }
      }
    }
  }

  claim if fails failure {
    series.is_real_failure(modules, failure)
      and points.size > 0
      and points[0].current <= failure.current() <= points[points.size - 1].current
  }

  var peaks = List<Peak>()
  for scan_index in 0..points.size {
    invariant is_in_order(peaks)
    invariant every peak in peaks {
      peak.scan_index < scan_index
        and is_scan_peak(points, peak)
        and is_refinement(modules, points, peak)
    }

    if scan.is_peak(points, scan_index) {
      peaks.push(Peak { scan_index, refined: refine(modules, points, scan_index) })
    }
  }

  peaks
}

// Refines every peak that the points reveal, and picks the highest.
pub fn compare_peaks(modules: [Module], take points: List<Point>) -> Solution {
  proved require points.size > 0 and scan.is_in_order(points)
  proved require every point in points { point.is_finite() }
  claim if succeeds {
    identical(result.points, points)
      and every peak in result.peaks { is_refinement(modules, result.points, peak) }
  }

  claim if succeeds { series.point_at never failed }
  claim if fails failure {
    series.is_real_failure(modules, failure)
      and points[0].current <= failure.current()
      and failure.current() <= points[points.size - 1].current
  }

  peaks = refine_peaks(modules, points)

  highest_scanned = scan.find_highest(points)

  // No scanned point can beat the answer, since the highest one is among the refined peaks.
  prove any peak in peaks { peak.scan_index == highest_scanned }

  winner = scan.find_highest(peaks.map(peak => peak.refined))
  Solution { points, highest_scanned, peaks, winner }
}

// Its points are in order of current, and its peaks refine them.
pub spec fn refines_its_points(modules: [Module], solution: Solution) -> Bool {
  scan.is_in_order(solution.points)
    and every peak in solution.peaks { is_refinement(modules, solution.points, peak) }
}

pub spec fn is_solution_of(modules: [Module], solution: Solution) -> Bool {
  refines_its_points(modules, solution)
    and every point in solution.points { scan.is_computed(modules, point) }
}

pub fn solve(modules: [Module], steps: scan.Steps) -> Solution {
  claim if succeeds {
    scan.is_scan_of(modules, steps, result.points)
      and every peak in result.peaks { is_refinement(modules, result.points, peak) }
  }

  claim if succeeds { is_solution_of(modules, result) }

  // A missing bracket or an overflow at any current that's tried leaves no answer.
  claim if succeeds { series.point_at never failed }

  // Nothing else does.
  claim if fails failure { scan.is_failure_in_range(modules, failure) }
  claim never panics
  claim terminates

  compare_peaks(modules, scan.scan(modules, steps))
}
