import ./helpers { Sample, linear, panel, unsolvable }

fn volts(module: Module, current: F64) -> F64 {
  module.voltage_in(module.state_at(current) else panic("no bracket was found"))
}

test "a current source across a resistor follows Ohm's law" {
  expect volts(linear(4.0, 10.0), 1.5).is_near(25.0, 1e-12)
  expect volts(Module { ..linear(4.0, 10.0), series_resistance: 2.0 }, 1.5).is_near(22.0, 1e-12)
}

test "with no shunt, the voltage has a closed form" {
  current = each(0.0, 4.0, 8.99)
  expected = 1.5 * ((9.0 - current) / 1e-10 + 1.0).ln() - current * 0.3
  expect volts(Module { ..panel(9.0), shunt_resistance: 1e300 }, current).is_near(expected, 1e-12)
}

// The junction's voltage gives both the current and the voltage, with no equation to solve.
test "the voltage matches the equation worked backward" (sample: Sample, position: u8) {
  module = sample.module()
  junction = module.voltage_scale * (F64(position) / 6.0 - 8.0)
  current = module.light_current
    - module.saturation_current * ((junction / module.voltage_scale).exp() - 1.0)
    - junction / module.shunt_resistance
  if current < 0.0 { return }

  expected = max(junction - current * module.series_resistance, -module.bypass_drop)
  expect volts(module, current).is_near(expected, 1e-7)
}

test "a shaded module goes negative, and then its bypass diode takes over" {
  shaded = Module { ..panel(2.0), series_resistance: 0.0 }
  expect volts(shaded, 2.001).is_near(-0.4, 1e-6)
  expect shaded.state_at(2.001) is some(:solved(_))
  expect shaded.state_at(2.002) is some(:bypassed)
  expect volts(shaded, 9.0) == -0.5
}

test "a dark module with no current is at exactly 0 V" {
  expect volts(Module { ..panel(0.0), bypass_drop: each(0.0, 0.5) }, 0.0) == 0.0
}

test "a root beyond where exp overflows is still found" {
  module = Module { ..panel(9.0), saturation_current: 1e-320, shunt_resistance: 1e300 }
  expect volts(module, 0.0).is_near(1.5 * (9.0.ln() - 1e-320.ln()), 1e-9)
}

test "the voltage has no jump where the diode's formula changes, or where exp overflows" {
  exponent = each(699.9, 700.1, 709.7, 709.9, 710.1)
  module = Module { ..panel(9.0), saturation_current: 1e-300, shunt_resistance: 1e300 }
  light_current = (exponent + 1e-300.ln()).exp()
  expect volts(Module { ..module, light_current }, 0.0).is_near(1.5 * exponent, 1e-9)
}

// This far below its saturation current, the diode is a resistor of 1.5 V / 1e-10 A.
test "a nearly dark module's voltage isn't lost to rounding" {
  expect volts(Module { ..panel(1e-25), shunt_resistance: 1e300 }, 0.0).is_near(1.5e-15, 1e-27)
}

test "there's no bracket if the root or the junction's voltage is too large for a float" {
  expect unsolvable().state_at(0.0) is none
  expect Module { ..panel(9.0), series_resistance: 1e308 }.state_at(5.0) is none
}

test "a bracket is found from the smallest voltage scale" {
  module = Module { ..panel(9.0), voltage_scale: 5e-324 }
  expect volts(module, 1.0).is_near(-0.3, 1e-12)
}

test "doubling is exact, up to where it overflows" {
  number = each(1e-300, 1.5, 8e307)
  expect doubled(number) == number * 2.0
  expect not doubled(each(9e307, F64.max_value())).is_finite()
}

type Exponent = Int where -100 <= it <= 100

// state_at is proved to give up only where a module overflows, and this shows that it takes absurd
// values to get there. The prover can't follow exp.
test "values from 1e-100 to 1e100 never overflow" (exponents: [Exponent; 7], voltage: F64) {
  values = exponents.map(exponent => 10.0.powi(exponent))
  module = Module {
    light_current: values[0],
    saturation_current: values[1],
    voltage_scale: values[2],
    series_resistance: values[3],
    shunt_resistance: values[4],
    bypass_drop: values[5],
  }

  current = each(0.0, values[6], module.light_current)
  expect module.state_at(current) is not none
  expect module.surplus(current, largest_to_double) < 0.0
  if voltage.is_finite() and voltage >= -module.bypass_drop {
    expect not module.surplus(current, voltage).is_nan()
  }
}
