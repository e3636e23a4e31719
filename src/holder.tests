// These tests run the whole search within the limits, since its refining is what meets the noise.
import ./helpers { Sample, SampleLimits, cliff, linear, modules_of, on_line, outcome_of, panel }
import ./limited
import ./search

test "the best point is held by the limit that it sits on" {
  expect on_line(10, Limits { min_voltage: 30.0, max_voltage: 35.0 }).held_by == :min_voltage
  expect on_line(10, Limits { min_voltage: 1.0, max_voltage: 5.0 }).held_by == :max_voltage
  expect on_line(10, Limits { min_voltage: 1.0, max_current: 0.5 }).held_by == :max_current
  expect on_line(10, Limits { min_voltage: 1.0, max_voltage: 35.0, max_current: 3.0 }).held_by
    is none
  expect outcome_of([panel(0.0)], 10, Limits { min_voltage: 0.0 }).held_by == :min_voltage
  expect outcome_of([panel(0.0)], 10, Limits { max_voltage: 1.0, max_current: 1.0 }).held_by is none
}

test "a point on two limits is held by the first" {
  current = each(0.001, 0.3, 1.0, 2.0)
  voltage = series.point_at([linear(4.0, 10.0)], current).voltage
  steps = each(3, 10)
  for limits in [Limits { min_voltage: voltage }, Limits { min_voltage: voltage.nextafter(0.0) }] {
    expect on_line(steps, Limits { ..limits, max_current: current }).held_by == :min_voltage
  }

  expect on_line(steps, Limits { max_voltage: voltage, max_current: current }).held_by
    == :max_voltage
}

test "a limit exactly at a summit holds it, and one just beyond doesn't" {
  steps = each(1, 3, 7, 1000)
  expect on_line(steps, Limits { min_voltage: 20.0 }).held_by == :min_voltage
  expect on_line(steps, Limits { max_voltage: 20.0 }).held_by == :max_voltage
  expect on_line(steps, Limits { max_current: 2.0 }).held_by == :max_current
  expect on_line(steps, Limits { min_voltage: 19.999_99 }).held_by is none
  expect on_line(steps, Limits { max_voltage: 20.000_01 }).held_by is none
  expect on_line(steps, Limits { max_current: 2.000_001 }).held_by is none
}

// Both peaks have 9 W, at 1.5 A and at 3 A.
test "a limit doesn't hold a distant peak that has the same power" {
  modules = helpers.equal_peaks()
  expect outcome_of(modules, 12, Limits { max_current: 3.0 }).held_by is none
}

test "a voltage limit holds a point on a cliff, where no current gives that voltage" {
  modules = [Module { ..cliff(9.0, 1e300), saturation_current: 1e-16 }]
  outcome = outcome_of(modules, 10, Limits { min_voltage: 1.0, max_voltage: 3.0 })
  expect series.point_at(modules, outcome.best.current).voltage < 2.999
  expect outcome.best.voltage == 3.0 and outcome.held_by == :max_voltage
}

test "rounding noise doesn't move a point off its limit" {
  modules = List.filled(each(1, 30), panel(9.0))
  summit = search.solve(modules, 10).answer()
  var moved = 0
  for gap in [0.1, 1e-2, 1e-3, 1e-4, 1e-5, 1e-6] {
    for (limits, expected) in [
      (Limits { min_voltage: summit.voltage * (1.0 + gap) }, Limit.min_voltage),
      (Limits { max_voltage: summit.voltage * (1.0 - gap) }, Limit.max_voltage),
      (Limits { max_current: summit.current * (1.0 - gap) }, Limit.max_current),
    ] {
      outcome = outcome_of(modules, 10, limits)
      expect outcome.held_by == expected
      if outcome.best != outcome.stretch.first and outcome.best != outcome.stretch.last {
        moved += 1
      }
    }
  }

  // Otherwise this test would have met no noise.
  expect moved > 0
}

// The dark modules take away all but 0.7 mV of the first one's 0.6 V.
test "the noise of voltages that nearly cancel doesn't move a point off its limit" {
  dark = Sample { light: 0, saturation: 0, scale: 0, series: 0, shunt: 1, drop: 1 }
  lit = Sample { light: 4, saturation: 2, scale: 0, series: 0, shunt: 2, drop: 0 }
  modules = modules_of([lit, Sample { ..dark, drop: 2 }, dark])
  limits = SampleLimits { min_voltage: none, window: 0, max_current: none }.limits(modules)
  at_crossing = outcome_of(modules, 7, limits)
  expect at_crossing.held_by == :max_voltage

  // Noise can't beat that crossing, but can beat the computed point just after it.
  voltage = series.point_at(modules, at_crossing.best.current).voltage
  outcome = outcome_of(modules, 7, Limits { max_voltage: voltage })
  expect outcome.best != outcome.stretch.first and outcome.held_by == :max_voltage
}

test "a point is held just if it's at an end" (samples: [Sample; 3], sample: SampleLimits) {
  modules = modules_of(samples)
  outcome = limited.solve(modules, search.solve(modules, 7), sample.limits(modules)) else return
  if outcome.best.power == 0.0 { return }

  is_at_first = outcome.best.current < outcome.stretch.first.current * (1.0 + 1e-7)
  is_at_last = outcome.best.current > outcome.stretch.last.current * (1.0 - 1e-7)
  expect (outcome.held_by is not none) == (is_at_first or is_at_last)
}
