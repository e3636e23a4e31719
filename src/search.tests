import ./helpers { Sample, linear, modules_of, panel, unsolvable, unsolvable_when_refined }

test "a straight line peaks at half its current, however coarse the scan" {
  answer = solve([linear(4.0, 10.0)], each(1, 2, 3, 1000)).answer()
  expect answer.current.is_near(2.0, 1e-6)
  expect answer.power.is_near(40.0, 1e-12)
}

test "light shade favors the first peak, and deep shade the second" {
  light = solve([panel(9.0), panel(9.0), panel(7.0)], 1000)
  expect light.peaks.size == 2 and light.winner == 0
  deep = solve([panel(9.0), panel(9.0), panel(2.0)], 1000)
  expect deep.peaks.size == 2 and deep.winner == 1
}

// Below 2.5 A, V = 32.5 - 10 I, which peaks at 26.41 W. Above it, V = 10 - I, which peaks at 25 W.
test "a peak that scans lower still wins if it refines higher" {
  solution = solve([linear(2.5, 9.0), linear(10.0, 1.0)], 9)
  scanned = solution.peaks.map(peak => solution.points[peak.scan_index].power)
  expect scanned.size == 2 and scanned[0] < scanned[1]
  expect solution.answer().power.is_near(32.5 * 32.5 / 40.0, 1e-9)
}

test "a peak that a coarse scan hides is under its ceiling, and a finer scan finds it" {
  modules = helpers.narrow_and_wide_peaks()
  coarse = solve(modules, 7)
  expect coarse.answer().power.is_near(12.25, 1e-9)
  expect scan.power_ceiling(coarse.points) > 28.09
  expect solve(modules, 14).answer().power.is_near(28.09, 1e-9)
}

test "of peaks with exactly equal power, the one at the lowest current wins" {
  solution = solve(helpers.equal_peaks(), 12)
  expect solution.peaks.map(peak => peak.refined.power) == [9.0, 9.0]
  expect solution.answer() == Point { current: 1.5, voltage: 6.0, power: 9.0 }
}

test "a dark string gives no power" {
  solution = solve([panel(0.0), panel(0.0)], 10)
  expect solution.answer() == Point { current: 0.0, voltage: 0.0, power: 0.0 }
  expect solution.peaks.size == 1
}

test "a peak that's far inside the first step is found" {
  solution = solve([Module { ..linear(4.0, 10.0), series_resistance: 1e9 - 10.0 }], 10)
  expect solution.answer().power.is_near(4e-7, 1e-18)
}

test "a missing bracket leaves no answer" {
  expect solve([panel(9.0), unsolvable()], 10) fails series.SolveError.no_bracket(1, _)
}

test "a missing bracket at a refined current leaves no answer" {
  modules = [panel(1.0), unsolvable_when_refined()]
  expect scan.scan(modules, 1) succeeds
  expect solve(modules, 1) fails series.SolveError.no_bracket(1, _)
}

test "a power that overflows at a refined current leaves no answer" {
  modules = [Module { ..linear(1e200, 1.0), voltage_scale: 1e200 }]
  expect scan.scan(modules, 1) succeeds
  expect solve(modules, 1) fails series.SolveError.power_overflow(_)
}

test "each refined peak is a summit of the curve" (samples: [Sample; 3], steps: u8) {
  modules = modules_of(samples)
  for peak in solve(modules, Int(steps) % 50 + 1).peaks {
    for factor in [1.0 - 1e-5, 1.0 + 1e-5] {
      nearby = series.point_at(modules, peak.refined.current * factor)
      expect nearby.power <= peak.refined.power
    }
  }
}
