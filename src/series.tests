import ./helpers { Sample, linear, modules_of, panel, unsolvable }

test "voltages add, and power is current times voltage" {
  point = point_at([linear(4.0, 10.0), linear(3.0, 5.0)], 2.0)
  expect point.voltage.is_near(25.0, 1e-12)
  expect point.power.is_near(50.0, 1e-12)
}

test "a bypassed module costs only its drop" {
  alone = point_at([panel(9.0)], 8.0)
  expect point_at([panel(9.0), panel(2.0)], 8.0).voltage == alone.voltage - 0.5
}

test "a failure names the first module that has no bracket" {
  expect point_at([unsolvable(), unsolvable()], 1.0) fails SolveError.no_bracket(0, _)
  expect point_at([panel(9.0), unsolvable()], 1.0) fails SolveError.no_bracket(1, _)
}

test "a power that's too large for a float is a failure" {
  huge = Module { ..linear(1e200, 1.0), voltage_scale: 1e200 }
  expect point_at([huge], 1e199) fails SolveError.power_overflow(_)
}

test "voltage never rises with current, and is gone at the largest" (samples: [Sample; 3], at: u8) {
  modules = modules_of(samples)
  current = F64(at) / 20.0
  expect point_at(modules, current + 0.01).voltage <= point_at(modules, current).voltage
  expect point_at(modules, largest_current(modules)).voltage <= 0.0
}
