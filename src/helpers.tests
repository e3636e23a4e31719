// The modules, strings, limits and files that several files' tests use.
import ./diode { Module }
import ./inverter { Limits }
import ./limited { Outcome }
import ./scan
import ./search
import ./series

// A 60-cell module, which gives about 250 W at a light current of 9 A.
pub fn panel(light_current: diode.NonNegative) -> Module {
  Module {
    light_current,
    saturation_current: 1e-10,
    voltage_scale: 1.5,
    series_resistance: 0.3,
    shunt_resistance: 400.0,
    bypass_drop: 0.5,
  }
}

// With no diode to speak of, this is a current source across a resistor, whose curve is the
// straight line V = (light_current - I) x ohms.
pub fn linear(light_current: diode.NonNegative, ohms: diode.Positive) -> Module {
  Module {
    light_current,
    saturation_current: 1e-300,
    voltage_scale: 1e6,
    series_resistance: 0.0,
    shunt_resistance: ohms,
    bypass_drop: 0.0,
  }
}

// A panel with almost no saturation current. Given a huge shunt, its voltage drops by many volts
// between its light current and the float just below that.
pub fn cliff(light_current: diode.NonNegative, ohms: diode.Positive) -> Module {
  Module { ..panel(light_current), saturation_current: 1e-20, shunt_resistance: ohms }
}

// Its open-circuit voltage is too large for a float.
pub fn unsolvable() -> Module {
  Module { ..panel(9.0), voltage_scale: 1e308, shunt_resistance: 1e308 }
}

// It has a voltage at 0 A and is bypassed at 1 A, but overflows at the first current that refining
// tries between them.
pub fn unsolvable_when_refined() -> Module {
  Module { ..linear(1.0, 1.4e308), voltage_scale: 1.5e308, series_resistance: 1e308 }
}

// Below 1 A, V = 106 - 100 I, which peaks at 28.09 W. Above it, V = 7 - I, which peaks at 12.25 W.
pub fn narrow_and_wide_peaks() -> List<Module> { [linear(1.0, 99.0), linear(7.0, 1.0)] }

// Below 2 A, V = 12 - 4 I, which peaks at 9 W. Above it, V = 6 - I, which also peaks at 9 W.
pub fn equal_peaks() -> List<Module> { [linear(2.0, 3.0), linear(6.0, 1.0)] }

// The first module would give 2.5e308 W at 5e9 A, a peak that a scan of four steps passes over.
pub fn hidden_overflow() -> List<Module> {
  [Module { ..linear(1e10, 1e289), voltage_scale: 1e300 }, linear(1e11, 1.0)]
}

pub fn outcome_of(modules: [Module], steps: scan.Steps, limits: Limits) -> Outcome {
  limited.solve(modules, search.solve(modules, steps), limits) else panic("no point is allowed")
}

// V = 40 - 10 I, which peaks at 2 A.
pub fn on_line(steps: scan.Steps, limits: Limits) -> Outcome {
  outcome_of([linear(4.0, 10.0)], steps, limits)
}

type Digit = Int where 0 <= it <= 9

// A module for generated tests: from one cell to a large panel, dark or bright, sound or damaged.
pub data Sample {
  light: u8,
  saturation: Digit,
  scale: Digit,
  series: Digit,
  shunt: Digit,
  drop: Digit,
}

pub fn Sample.module(self) -> Module {
  Module {
    light_current: F64(@light) / 20.0,
    saturation_current: 1e-13 * 7.0.powi(@saturation),
    voltage_scale: 0.025 + 0.3 * F64(@scale),
    series_resistance: 0.02 * F64(@series.pow(3)),
    shunt_resistance: 2.0 * 5.0.powi(@shunt),
    bypass_drop: 0.2 * F64(@drop),
  }
}

pub fn modules_of(samples: [Sample]) -> List<Module> { samples.map(sample => sample.module()) }

// Limits for generated tests, which are scaled to the string so that they usually cut its curve.
pub data SampleLimits { min_voltage: Digit?, window: Digit?, max_current: Digit? }

pub fn SampleLimits.limits(self, modules: [Module]) -> Limits {
  volts = max(series.point_at(modules, 0.0).voltage, 0.01) / 8.5
  amperes = max(series.largest_current(modules), 0.01) / 8.5
  lowest = F64(@min_voltage else 0) * volts
  var limits = Limits {}
  if @min_voltage is not none { limits.min_voltage = lowest }
  if @window is some(width) { limits.max_voltage = lowest + (F64(width) + 0.01) * volts }
  if @max_current is some(size) { limits.max_current = F64(size + 1) * amperes }
  limits
}

pub const header =
  "light_current,saturation_current,voltage_scale,series_resistance,shunt_resistance,bypass_drop"

pub const named_header = "name,{header}"
pub const after_light = "1e-10,1.5,0.3,400,0.5"  // a panel's values after its light current
pub const sun = "sun,9,{after_light}"            // `panel(9.0)`, as a row below `named_header`

pub fn file_of(modules: [Module]) -> Text {
  var text = "{header}\n"
  for module in modules {
    text.add("{module.light_current},{module.saturation_current},{module.voltage_scale},")
    text.add("{module.series_resistance},{module.shunt_resistance},{module.bypass_drop}\n")
  }

  text
}
