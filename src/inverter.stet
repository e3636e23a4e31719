// An inverter's limits, and the stretch of the string's curve that they allow.
import ./diode { Module, NonNegative, Positive }
import ./series { Point }

pub data Limits {
  min_voltage: NonNegative? = none,
  max_voltage: Positive? = none,
  max_current: Positive? = none,
}

// If a point sits on several limits, the report names the first of these.
pub table Limit | label: Str {
  min_voltage   | "minimum voltage"
  max_voltage   | "maximum voltage"
  max_current   | "maximum current"
}

// A point exactly on a limit is within it.
pub fn Limits.allow(self, point: Point) -> Bool {
  not (@min_voltage is some(lowest) and point.voltage < lowest)
    and not (@max_voltage is some(highest) and point.voltage > highest)
    and not (@max_current is some(largest) and point.current > largest)
}

// The highest current that's worth trying, whatever its voltage.
pub fn Limits.top_current(self, modules: [Module]) -> NonNegative {
  largest = series.largest_current(modules)
  if @max_current is some(limit) and limit < largest { limit } else { largest }
}

// The points at the lowest and the highest allowed current.
pub data Stretch { first: Point, last: Point }

// Returns the last allowed point on the way from `start` to `goal`, in either direction. Like a
// module's bisection, it halves the count of floats, so there's no tolerance to choose.
fn furthest_allowed(modules: [Module], limits: Limits, start: Point, goal: Point) -> Point {
  if limits.allow(goal) { return goal }

  var inside = start, outside = goal
  loop {
    low = min(inside.current.ordered_bits(), outside.current.ordered_bits())
    high = max(inside.current.ordered_bits(), outside.current.ordered_bits())
    if high - low <= 1 { return inside }

    probe = series.point_at(modules, F64.from_ordered_bits(low + (high - low) / 2))
    if limits.allow(probe) { inside = probe } else { outside = probe }
  }
}

// Returns none if no current is allowed. Voltage never rises with current, so the maximum voltage
// sets the first end, and the other two limits set the last.
pub fn allowed_stretch(modules: [Module], limits: Limits) -> Stretch? {
  open_circuit = series.point_at(modules, 0.0)
  top = series.point_at(modules, limits.top_current(modules))

  max_voltage_alone = Limits { max_voltage: limits.max_voltage }
  if not max_voltage_alone.allow(top) { return none }
  first = furthest_allowed(modules, max_voltage_alone, top, open_circuit)

  if not limits.allow(first) { return none }
  Stretch { first, last: furthest_allowed(modules, limits, first, top) }
}

// How far rounding alone can take a point from where it belongs.
data Noise { volts: F64, amperes: F64 }

// Each module's voltage is rounded in a few places, and so is each step of their sum. That goes by
// the size of the terms, which is far above the string's voltage if they nearly cancel. Refining
// then follows the noise, which at a flat summit moves the current by about its square root.
fn noise_at(modules: [Module], current: F64) -> Noise {
  fraction = 2.0 * F64.epsilon() * (F64(modules.size) + 8.0)
  var volts = 0.0
  for index, module in modules {
    state = series.state_of(modules, index, current)
    volts += fraction * module.voltage_in(state).abs()
    if state is :solved(_) { volts += fraction * current * module.series_resistance }
  }

  Noise { volts, amperes: 2.0 * fraction.sqrt() * current }
}

// The currents are compared too, since a distant peak can have the same power.
fn Noise.covers(self, point: Point, other: Point) -> Bool {
  point.power.is_near(other.power, point.current * @volts)
    and point.current.is_near(other.current, @amperes)
}

// Returns the first limit that the point sits on, or that only rounding noise has moved it off.
pub fn Limits.holder_of(self, point: Point, modules: [Module], stretch: Stretch) -> Limit? {
  noise = noise_at(modules, point.current)
  places = [point, stretch.first, stretch.last].filter(place => noise.covers(point, place))

  // An end that a voltage limit cut short sits on that limit, even where the curve is so steep that
  // its voltage is well inside.
  if @min_voltage is some(lowest) {
    if places.has(stretch.last) and stretch.last.current < @top_current(modules) {
      return :min_voltage
    }

    if places.any(place => place.voltage.is_near(lowest, noise.volts)) { return :min_voltage }
  }

  if @max_voltage is some(highest) {
    if places.has(stretch.first) and stretch.first.current > 0.0 { return :max_voltage }
    if places.any(place => place.voltage.is_near(highest, noise.volts)) { return :max_voltage }
  }

  if places.any(place => @max_current == place.current) { return :max_current }
  none
}
