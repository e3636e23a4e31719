import ./helpers { Sample, SampleLimits, cliff, linear, modules_of, panel, unsolvable_when_refined }

// V = 40 - 10 I.
fn stretch_of_line(limits: Limits) -> Stretch? { allowed_stretch([linear(4.0, 10.0)], limits) }

fn spans(stretch: Stretch?, first: F64, last: F64) -> Bool {
  stretch is some(found)
    and found.first.current.is_near(first, 1e-14)
    and found.last.current.is_near(last, 1e-14)
}

test "a point exactly on a limit is within it, and one float beyond isn't" {
  limits = Limits { min_voltage: 10.0, max_voltage: 20.0, max_current: 3.0 }
  point = Point { current: 3.0, voltage: 10.0, power: 30.0 }
  expect limits.allow(point) and limits.allow(Point { ..point, voltage: 20.0 })
  expect not limits.allow(Point { ..point, voltage: 10.0.nextafter(0.0) })
  expect not limits.allow(Point { ..point, voltage: 20.0.nextafter(99.0) })
  expect not limits.allow(Point { ..point, current: 3.0.nextafter(99.0) })
}

test "each limit cuts its own end of a straight line" {
  expect spans(stretch_of_line(Limits { min_voltage: 15.0 }), 0.0, 2.5)
  expect spans(stretch_of_line(Limits { max_voltage: 25.0 }), 1.5, 4.0)
  expect spans(stretch_of_line(Limits { max_current: 3.0 }), 0.0, 3.0)
  expect spans(stretch_of_line(Limits { min_voltage: 15.0, max_current: 2.0 }), 0.0, 2.0)
  expect spans(stretch_of_line(Limits { max_voltage: 99.0, max_current: 99.0 }), 0.0, 4.0)
}

test "limits that only touch the curve allow that point" {
  expect spans(stretch_of_line(Limits { min_voltage: 40.0 }), 0.0, 0.0)
  expect spans(stretch_of_line(Limits { max_voltage: 20.0, max_current: 2.0 }), 2.0, 2.0)
}

test "limits that miss the curve allow no current" {
  expect stretch_of_line(Limits { min_voltage: 40.0.nextafter(99.0) }) is none
  expect stretch_of_line(Limits { max_voltage: 20.0, max_current: 1.999_999 }) is none
  expect allowed_stretch([panel(0.0)], Limits { min_voltage: 1.0 }) is none
}

test "a window that the voltage jumps over between two floats allows just the crossing" {
  modules = [cliff(9.0, 1e300)]
  expect series.point_at(modules, 9.0.nextafter(0.0)).voltage > 10.0
  expect series.point_at(modules, 9.0).voltage < 5.0

  window = Limits { min_voltage: 5.0, max_voltage: 10.0 }
  crossing = Point { current: 9.0, voltage: 10.0, power: 90.0 }
  stretch = Stretch { first: crossing, last: crossing, starts_at_crossing: true }
  expect allowed_stretch(modules, window) == stretch
  expect allowed_stretch(modules, Limits { ..window, max_current: 9.0 }) == stretch
  expect allowed_stretch(modules, Limits { ..window, max_current: 9.0.nextafter(0.0) }) is none
}

// These values are tuned so that the power one float below the light current only just fits.
test "a power that only overflows at the crossing stops the search" {
  light = 4.191010724569803e180
  scale = 1.1292517394856235e125
  modules = [Module { ..linear(light, 1e300), saturation_current: 1.0, voltage_scale: scale }]
  top = series.point_at(modules, light.nextafter(0.0))
  limits = Limits { max_voltage: top.voltage.nextafter(0.0) }
  foot = series.point_at(modules, light)
  expect crossing_before(modules, limits, foot) fails SolveError.power_overflow(_)
}

test "a missing bracket on the way to an end stops the search" {
  modules = [panel(1.0), unsolvable_when_refined()]
  expect allowed_stretch(modules, Limits { max_current: 0.4 }) fails series.SolveError.no_bracket(
    1,
    _,
  )
  expect allowed_stretch(modules, Limits { min_voltage: 1.0 }) fails series.SolveError.no_bracket(
    1,
    _,
  )
}

test "the stretch holds just the allowed currents" (samples: [Sample; 3], sample: SampleLimits) {
  modules = modules_of(samples)
  limits = sample.limits(modules)
  largest = series.largest_current(modules)
  stretch = allowed_stretch(modules, limits)

  var currents = List.filled_by(21, index => largest * F64(index) / 20.0)
  if stretch is some(found) {
    for end in [found.first.current, found.last.current] {
      currents.extend([end.nextafter(0.0), end, end.nextafter(largest)])
    }
  }

  for current in currents.filter(current => current <= largest) {
    is_inside = stretch is some(found) and found.first.current <= current <= found.last.current
    expect limits.allow(series.point_at(modules, current)) == is_inside
  }
}

// The search relies on this, and rounding could break it where coarser steps wouldn't show.
test "voltage never rises from one float of current to the next" (samples: [Sample; 3], at: u8) {
  modules = modules_of(samples)
  var point = series.point_at(modules, F64(at) / 20.0)
  for _ in 0..20 {
    next = series.point_at(modules, point.current.nextafter(99.0))
    expect next.voltage <= point.voltage
    point = next
  }
}
