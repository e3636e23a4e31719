// Which of an inverter's limits holds a point, allowing for rounding noise.
import ./diode { Module }
import ./inverter { Limits, Stretch }
import ./series { Point }

// If a point sits on several limits, the report names the first of these.
pub table Limit | label: Str {
  min_voltage   | "minimum voltage"
  max_voltage   | "maximum voltage"
  max_current   | "maximum current"
}

// How far rounding alone can take a point from where it belongs.
data Noise { volts: F64, amperes: F64 }

// Each module's voltage is rounded in a few places, and so is each step of their sum. That goes by
// the size of the terms, which is far above the string's voltage if they nearly cancel. Refining
// then follows the noise, which at a flat summit moves the current by about its square root.
fn noise_at(modules: [Module], current: F64) -> Noise {
  claim if fails failure {
    identical(failure.current(), current) and series.is_real_failure(modules, failure)
  }

  fraction = 2.0 * F64.epsilon() * (F64(modules.size) + 8.0)
  var volts = 0.0
  for index, module in modules {
    state = series.state_of(modules, index, current)
    volts += fraction * module.voltage_in(state).abs()
    if state is :solved(_) { volts += fraction * current * module.series_resistance }
  }

  Noise { volts, amperes: 2.0 * fraction.sqrt() * current }
}

// The currents are compared too, since a distant peak can have the same power.
fn Noise.covers(self, point: Point, other: Point) -> Bool {
  point.power.is_near(other.power, point.current * @volts)
    and point.current.is_near(other.current, @amperes)
}

// Returns the first limit that the point sits on, or that only rounding noise has moved it off.
pub fn find(modules: [Module], limits: Limits, stretch: Stretch, point: Point) -> Limit? {
  if stretch.has_crossing_at(point) { return :max_voltage }

  noise = noise_at(modules, point.current)
  places = [point, stretch.first, stretch.last].filter(place => noise.covers(point, place))

  // An end that a voltage limit cut short sits on that limit, even where the curve is so steep that
  // its voltage is well inside.
  if limits.min_voltage is some(lowest) {
    if places.has(stretch.last) and stretch.last.current < limits.top_current(modules) {
      return :min_voltage
    }

    if places.any(place => place.voltage.is_near(lowest, noise.volts)) { return :min_voltage }
  }

  if limits.max_voltage is some(highest) {
    if places.has(stretch.first) and stretch.first.current > 0.0 { return :max_voltage }
    if places.any(place => place.voltage.is_near(highest, noise.volts)) { return :max_voltage }
  }

  if places.any(place => limits.max_current == place.current) { return :max_current }
  none
}
