// An inverter's limits, and the stretch of the string's curve that they allow.
import ./diode { Module, NonNegative, Positive }
import ./series { Point }

pub data Limits {
  min_voltage: NonNegative? = none,
  max_voltage: Positive? = none,
  max_current: Positive? = none,
}

// A point exactly on a limit is within it.
pub fn Limits.allow(self, point: Point) -> Bool {
  not (@min_voltage is some(lowest) and point.voltage < lowest)
    and not (@max_voltage is some(highest) and point.voltage > highest)
    and not (@max_current is some(largest) and point.current > largest)
}

// The highest current that's worth trying, whatever its voltage.
pub fn Limits.top_current(self, modules: [Module]) -> NonNegative {
  largest = series.largest_current(modules)
  if @max_current is some(limit) and limit < largest { limit } else { largest }
}

// The points at the lowest and the highest allowed current.
pub data Stretch { first: Point, last: Point }

// Returns the last allowed point on the way from `start` to `goal`, in either direction. Like a
// module's bisection, it halves the count of floats, so there's no tolerance to choose.
fn furthest_allowed(modules: [Module], limits: Limits, start: Point, goal: Point) -> Point {
  if limits.allow(goal) { return goal }

  var inside = start, outside = goal
  loop {
    low = min(inside.current.ordered_bits(), outside.current.ordered_bits())
    high = max(inside.current.ordered_bits(), outside.current.ordered_bits())
    if high - low <= 1 { return inside }

    probe = series.point_at(modules, F64.from_ordered_bits(low + (high - low) / 2))
    if limits.allow(probe) { inside = probe } else { outside = probe }
  }
}

// Returns none if no current is allowed. Voltage never rises with current, so the maximum voltage
// sets the first end, and the other two limits set the last.
pub fn allowed_stretch(modules: [Module], limits: Limits) -> Stretch? {
  open_circuit = series.point_at(modules, 0.0)
  top = series.point_at(modules, limits.top_current(modules))

  max_voltage_alone = Limits { max_voltage: limits.max_voltage }
  if not max_voltage_alone.allow(top) { return none }
  first = furthest_allowed(modules, max_voltage_alone, top, open_circuit)

  if not limits.allow(first) { return none }
  Stretch { first, last: furthest_allowed(modules, limits, first, top) }
}
