import ./helpers { Sample, SampleLimits, linear, modules_of, on_line, outcome_of, panel }
import ./scan

test "a limit that shuts out the peak leaves the best point at its edge" {
  steps = each(1, 3, 1000)
  expect on_line(steps, Limits { min_voltage: 30.0 }).best.power.is_near(30.0, 1e-12)
  expect on_line(steps, Limits { max_voltage: 5.0 }).best.power.is_near(17.5, 1e-12)
  expect on_line(steps, Limits { max_current: 0.5 }).best.power.is_near(17.5, 1e-12)
}

test "the scan within the limits has both ends, and no scanned point twice" {
  points = on_line(8, Limits { max_voltage: 28.0, max_current: 2.5 }).scanned.points
  expect points[0].current.is_near(1.2, 1e-14)
  expect points[1..].map(point => point.current) == [1.5, 2.0, 2.5]
}

test "a peak in a stretch that's narrower than one step is refined" {
  modules = helpers.narrow_and_wide_peaks()
  outcome = outcome_of(modules, 7, Limits { min_voltage: 40.0, max_voltage: 60.0 })
  expect outcome.scanned.points.size == 2
  expect outcome.best.power.is_near(28.09, 1e-9)
}

test "of points with exactly equal power, the one at the lowest current wins" {
  modules = helpers.equal_peaks()
  outcome = outcome_of(modules, 12, Limits { max_current: each(3.0, 5.0) })
  expect outcome.best == Point { current: 1.5, voltage: 6.0, power: 9.0 }
}

test "a dark string gives no power within its limits" {
  outcome = outcome_of([panel(0.0)], 10, Limits { min_voltage: 0.0, max_current: 1.0 })
  expect outcome.best == Point { current: 0.0, voltage: 0.0, power: 0.0 }
}

test "there's no outcome if no point is within the limits" {
  modules = [linear(4.0, 10.0)]
  expect solve(modules, search.solve(modules, 10), Limits { min_voltage: 41.0 }) is none
}

test "an overflow that's only met in refining within the limits leaves no outcome" {
  modules = helpers.hidden_overflow()
  unlimited = search.solve(modules, 4)
  limits = Limits { max_current: 1e10 }
  expect inverter.allowed_stretch(modules, limits) is not none
  expect solve(modules, unlimited, limits) fails series.SolveError.power_overflow(_)
}

test "no allowed point beats the best" (samples: [Sample; 3], sample: SampleLimits, count: u8) {
  modules = modules_of(samples)
  limits = sample.limits(modules)
  unlimited = search.solve(modules, Int(count) % 20 + 1)
  finer = scan.scan(modules, 47).filter(point => limits.allow(point))
  outcome = solve(modules, unlimited, limits) else {
    expect finer.is_empty()
    return
  }

  best = outcome.best
  computed = series.point_at(modules, best.current)
  expect limits.allow(best)
  if outcome.stretch.has_crossing_at(best) {
    previous = series.point_at(modules, best.current.nextafter(0.0))
    expect computed.voltage < best.voltage < previous.voltage
    expect limits.max_voltage == best.voltage and best.power == best.current * best.voltage
  } else {
    expect best == computed
  }

  expect best.power >= max(outcome.stretch.first.power, outcome.stretch.last.power)
  if limits.allow(unlimited.answer()) { expect best.power >= unlimited.answer().power }
  expect finer.all(point => point.power <= scan.power_ceiling(outcome.scanned.points))

  // It's a summit of the allowed part of the curve.
  for factor in [1.0 - 1e-5, 1.0 + 1e-5] {
    nearby = series.point_at(modules, best.current * factor)
    if limits.allow(nearby) { expect nearby.power <= best.power }
  }
}

type Exponent = Int where 0 <= it <= 4

// Its voltage can drop a long way between two neighboring currents.
data SteepSample { sample: Sample, saturation: Exponent, shunt: Exponent, drop: Exponent }

fn SteepSample.module(self) -> Module {
  plain = @sample.module()
  Module {
    ..plain,
    saturation_current: plain.saturation_current * 1e-4.powi(@saturation),
    shunt_resistance: plain.shunt_resistance * 1e6.powi(@shunt),
    bypass_drop: plain.bypass_drop * 1e5.powi(@drop),
  }
}

// Follows the curve by its voltage, which no cliff can skip. Returns the currents on either side.
fn currents_at(modules: [Module], voltage: F64) -> (F64, F64) {
  var low = 0.0, high: F64 = series.largest_current(modules)
  while low.nextafter(high) < high {
    middle = (low + high) / 2.0
    if series.point_at(modules, middle).voltage > voltage { low = middle } else { high = middle }
  }

  (low, high)
}

type Percent = Int where 1 <= it <= 99

data SteepCase { samples: [SteepSample; 3], highest: Percent, lowest: Percent?, largest: u8? }

test "the answer and its bound cover each voltage in the window" (case: SteepCase) {
  modules = case.samples.map(sample => sample.module())
  highest = series.point_at(modules, 0.0).voltage * F64(case.highest) / 100.0
  if highest == 0.0 { return }  // The command line refuses this.

  lowest = highest * F64(case.lowest else 0) / 100.0
  var limits = Limits { max_voltage: highest }
  if case.lowest is not none { limits.min_voltage = lowest }
  if case.largest is some(size) { limits.max_current = (F64(size) + 1.0) / 20.0 }

  found = solve(modules, search.solve(modules, 7), limits)
  (_, current) = currents_at(modules, highest)
  largest = limits.max_current else F64.infinity()
  expect (found is none) == (current > largest)

  outcome = found else return
  expect limits.allow(outcome.best) and outcome.best.power >= current * highest
  if outcome.best.current == current { expect outcome.held_by == :max_voltage }
  for fraction in [0.0, 0.5, 0.99] {
    voltage = lowest + (highest - lowest) * fraction
    (low, high) = currents_at(modules, voltage)
    if high <= largest {
      expect low * voltage <= scan.power_ceiling(outcome.scanned.points)
    }
  }
}
