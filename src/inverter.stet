// An inverter's limits, and the stretch of the string's curve that they allow.
import ./diode { Module, NonNegative, Positive }
import ./series { Point }

pub data Limits {
  min_voltage: NonNegative? = none,
  max_voltage: Positive? = none,
  max_current: Positive? = none,
}

// If a point sits on several limits, the report names the first of these.
pub table Limit | label: Str {
  min_voltage   | "minimum voltage"
  max_voltage   | "maximum voltage"
  max_current   | "maximum current"
}

// A point exactly on a limit is within it.
pub fn Limits.allow(self, point: Point) -> Bool {
  not (@min_voltage is some(lowest) and point.voltage < lowest)
    and not (@max_voltage is some(highest) and point.voltage > highest)
    and not (@max_current is some(largest) and point.current > largest)
}

// The highest current that's worth trying, whatever its voltage.
pub fn Limits.top_current(self, modules: [Module]) -> NonNegative {
  largest = series.largest_current(modules)
  if @max_current is some(limit) and limit < largest { limit } else { largest }
}

// The points at the lowest and the highest allowed current.
pub data Stretch { first: Point, last: Point }

// Returns the last allowed point on the way from `start` to `goal`, in either direction. Like a
// module's bisection, it halves the count of floats, so there's no tolerance to choose.
fn furthest_allowed(modules: [Module], limits: Limits, start: Point, goal: Point) -> Point {
  if limits.allow(goal) { return goal }

  var inside = start, outside = goal
  loop {
    low = min(inside.current.ordered_bits(), outside.current.ordered_bits())
    high = max(inside.current.ordered_bits(), outside.current.ordered_bits())
    if high - low <= 1 { return inside }

    probe = series.point_at(modules, F64.from_ordered_bits(low + (high - low) / 2))
    if limits.allow(probe) { inside = probe } else { outside = probe }
  }
}

// Returns none if no current is allowed. Voltage never rises with current, so the maximum voltage
// sets the first end, and the other two limits set the last.
pub fn allowed_stretch(modules: [Module], limits: Limits) -> Stretch? {
  open_circuit = series.point_at(modules, 0.0)
  top = series.point_at(modules, limits.top_current(modules))

  max_voltage_alone = Limits { max_voltage: limits.max_voltage }
  if not max_voltage_alone.allow(top) { return none }
  first = furthest_allowed(modules, max_voltage_alone, top, open_circuit)

  if not limits.allow(first) { return none }
  Stretch { first, last: furthest_allowed(modules, limits, first, top) }
}

// The largest relative difference in a voltage or a power that's put down to rounding. Each
// module's voltage is rounded in a few places, and so is each step of their sum.
fn rounding_noise(modules: [Module]) -> F64 { 2.0 * F64.epsilon() * (F64(modules.size) + 8.0) }

fn is_within(number: F64, target: F64, fraction: F64) -> Bool {
  number.is_near(target, target.abs() * fraction)
}

// Refining follows noise in the power. At a flat summit, that can move the current by about the
// noise's square root. A distant peak with equal power isn't the same point.
fn is_same_but_for_noise(point: Point, other: Point, noise: F64) -> Bool {
  is_within(point.power, other.power, noise)
    and is_within(point.current, other.current, 2.0 * noise.sqrt())
}

// An end that a voltage limit cut short sits on that limit, even where the curve is so steep that
// its voltage is well inside.
fn Limits.sits_on(self, limit: Limit, point: Point, modules: [Module], stretch: Stretch) -> Bool {
  noise = rounding_noise(modules)
  match limit {
    :min_voltage => @min_voltage is some(lowest)
      and (is_within(point.voltage, lowest, noise)
        or (point == stretch.last and point.current < @top_current(modules)))
    :max_voltage => @max_voltage is some(highest)
      and (is_within(point.voltage, highest, noise)
        or (point == stretch.first and point.current > 0.0))
    :max_current => @max_current == point.current
  }
}

// Returns the first limit that the point sits on, or that only rounding noise has moved it off.
pub fn Limits.holder_of(self, point: Point, modules: [Module], stretch: Stretch) -> Limit? {
  places = [point, stretch.first, stretch.last].filter(
    place => is_same_but_for_noise(point, place, rounding_noise(modules))
  )
  Limit.all.first_where(limit => places.any(place => @sits_on(limit, place, modules, stretch)))
}
