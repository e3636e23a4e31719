// An inverter's limits, and the stretch of the string's curve that they allow.
//
// That stretch has two kinds of point. A computed point has the voltage that the solver finds at
// its current. But the voltage can fall through the maximum between two neighboring floats of
// current. The crossing is then the point at exactly that voltage and the higher current.
import ./diode { Module, NonNegative, Positive }
import ./scan
import ./series { Point, SolveError }

pub data Limits {
  min_voltage: NonNegative? = none,
  max_voltage: Positive? = none,
  max_current: Positive? = none,
}

pub spec fn Limits.are_met(self, current: F64, voltage: F64) -> Bool {
  (if @min_voltage is some(lowest) { voltage >= lowest })
    and (if @max_voltage is some(highest) { voltage <= highest })
    and (if @max_current is some(largest) { current <= largest })
}

pub spec fn Limits.are_met_by(self, point: Point) -> Bool { @are_met(point.current, point.voltage) }

// The scan covers this current, and the voltage that's computed there meets every limit.
pub spec fn is_allowed_as_computed(modules: [Module], limits: Limits, current: F64) -> Bool {
  0.0 <= current <= series.largest_current(modules)
    and limits.are_met(current, series.total_voltage(modules, current))
}

// The string passes through the maximum voltage at this current, and meets the other limits there.
pub spec fn passes_maximum(modules: [Module], limits: Limits, current: F64) -> Bool {
  limits.max_voltage is some(highest)
    and series.reaches(modules, highest, current)
    and limits.are_met(current, highest)
}

spec fn is_crossing(modules: [Module], limits: Limits, point: Point) -> Bool {
  point.is_finite()
    and passes_maximum(modules, limits, point.current)
    and limits.max_voltage == point.voltage
    and point.power == point.current * point.voltage
}

pub spec fn is_computed_or_crossing(modules: [Module], limits: Limits, point: Point) -> Bool {
  scan.is_computed(modules, point) or is_crossing(modules, limits, point)
}

// The failure really happens, at a current that the scan covers or at the crossing.
pub spec fn is_failure_in_range_or_at_crossing(
  modules: [Module],
  limits: Limits,
  failure: SolveError,
) -> Bool {
  scan.is_failure_in_range(modules, failure)
    or (failure is :power_overflow(current)
      and passes_maximum(modules, limits, current)
      and limits.max_voltage is some(highest)
      and not (current * highest).is_finite())
}

// A point exactly on a limit is within it.
pub fn Limits.allow(self, point: Point) -> Bool {
  claim if not point.current.is_nan() and not point.voltage.is_nan() {
    result == @are_met(point.current, point.voltage)
  }

  not (@min_voltage is some(lowest) and point.voltage < lowest)
    and not (@max_voltage is some(highest) and point.voltage > highest)
    and not (@max_current is some(largest) and point.current > largest)
}

// The highest current that's worth trying, whatever its voltage.
pub fn Limits.top_current(self, modules: [Module]) -> NonNegative {
  largest = series.largest_current(modules)
  if @max_current is some(limit) and limit < largest { limit } else { largest }
}

// The points at the lowest and the highest allowed current.
pub data Stretch { first: Point, last: Point, starts_at_crossing: Bool }

pub fn Stretch.has_crossing_at(self, point: Point) -> Bool {
  @starts_at_crossing and point == @first
}

spec fn is_between(one: Point, other: Point, current: F64) -> Bool {
  one.current <= current <= other.current or other.current <= current <= one.current
}

// Beyond a point that breaks a limit, the curve never comes back within the limits.
proof fn no_gaps(modules: [Module], limits: Limits, inside: Point, outside: Point, current: F64) {
  require scan.is_computed(modules, inside) and limits.are_met_by(inside)
  require series.is_on_curve(modules, outside) and not limits.allow(outside)

  claim if series.voltage_never_rises(modules)
      and is_allowed_as_computed(modules, limits, current) {
    not (inside.current <= outside.current <= current
      or current <= outside.current <= inside.current)
  }
}

proof fn nothing_between(one: F64, other: F64, number: F64) {
  require (Int(one.ordered_bits()) - Int(other.ordered_bits())).abs() <= 1

  claim not (one < number < other or other < number < one)
}

// Returns the last allowed point on the way from `start` to `goal`, in either direction. Like a
// module's bisection, it halves the count of floats, so there's no tolerance to choose.
fn furthest_allowed(modules: [Module], limits: Limits, start: Point, goal: Point) -> Point {
  proved require scan.is_computed(modules, start) and limits.are_met_by(start)
  proved require scan.is_computed(modules, goal)
  claim if succeeds {
    scan.is_computed(modules, result)
      and limits.are_met_by(result)
      and is_between(start, goal, result.current)
  }

  claim if succeeds and series.voltage_never_rises(modules) {
    every current: F64 {
      if is_between(start, goal, current) and is_allowed_as_computed(modules, limits, current) {
        is_between(start, result, current)
      }
    }
  }

  claim if fails failure { scan.is_failure_in_range(modules, failure) }
  claim terminates

  if limits.allow(goal) { return goal }

  var inside = start, outside = goal
  loop {
    invariant scan.is_computed(modules, inside) and limits.are_met_by(inside)
    invariant series.is_on_curve(modules, outside) and not limits.allow(outside)
    invariant is_between(start, goal, outside.current)
      and is_between(start, outside, inside.current)
    decreases (Int(inside.current.ordered_bits()) - Int(outside.current.ordered_bits())).abs()

    low = min(inside.current.ordered_bits(), outside.current.ordered_bits())
    high = max(inside.current.ordered_bits(), outside.current.ordered_bits())
    if high - low <= 1 {
      prove every current: F64 {
        if series.voltage_never_rises(modules)
            and is_between(start, goal, current)
            and is_allowed_as_computed(modules, limits, current) {
          is_between(start, inside, current)
        }
      } by {
        // No allowed current is at or beyond `outside`, and no float is between it and `inside`.
        no_gaps(modules, limits, inside, outside, current)
        nothing_between(inside.current, outside.current, current)
      }

      return inside
    }

    probe = series.point_at(modules, F64.from_ordered_bits(low + (high - low) / 2))
    if limits.allow(probe) { inside = probe } else { outside = probe }
  }
}

// Returns the crossing, if it's just before this point and meets the other limits.
fn crossing_before(modules: [Module], limits: Limits, point: Point) -> Point? {
  proved require scan.is_computed(modules, point)
  claim if succeeds and result is some(crossing) {
    is_crossing(modules, limits, crossing) and identical(crossing.current, point.current)
  }

  claim if succeeds and result is none and passes_maximum(modules, limits, point.current) {
    limits.max_voltage == point.voltage
  }

  claim if fails failure { is_failure_in_range_or_at_crossing(modules, limits, failure) }

  highest = try limits.max_voltage
  if point.current == 0.0 { return none }
  previous = series.point_at(modules, series.current_below(point.current))
  if not (point.voltage < highest < previous.voltage) { return none }

  crossing = Point { current: point.current, voltage: highest, power: point.current * highest }
  if not limits.allow(crossing) { return none }
  if not crossing.power.is_finite() { fail SolveError.power_overflow(point.current) }
  crossing
}

pub spec fn Stretch.has_allowed_ends(self, modules: [Module], limits: Limits) -> Bool {
  is_computed_or_crossing(modules, limits, @first)
    and is_computed_or_crossing(modules, limits, @last)
    and limits.are_met_by(@first)
    and limits.are_met_by(@last)
    and @first.current <= @last.current
    and if @starts_at_crossing { is_crossing(modules, limits, @first) }
}

// Returns none if neither a computed point nor the crossing meets the limits. Voltage never rises
// with current, so the maximum voltage sets the first end, and the other two limits set the last.
pub fn allowed_stretch(modules: [Module], limits: Limits) -> Stretch? {
  claim if succeeds and result is some(stretch) { stretch.has_allowed_ends(modules, limits) }

  // No allowed current is left out, even by one float.
  claim if succeeds and series.voltage_never_rises(modules) {
    every current: F64 {
      if is_allowed_as_computed(modules, limits, current) {
        result is some(stretch) and stretch.first.current <= current <= stretch.last.current
      }
    }
  }

  // Nor is the point at the maximum voltage.
  claim if succeeds
      and series.voltage_never_rises(modules)
      and limits.max_voltage is some(highest) {
    every current: F64 {
      if passes_maximum(modules, limits, current) {
        result is some(stretch) and stretch.first.power == current * highest
      }
    }
  }

  claim if succeeds { series.point_at never failed }
  claim if fails failure { is_failure_in_range_or_at_crossing(modules, limits, failure) }

  open_circuit = series.point_at(modules, 0.0)
  top = series.point_at(modules, limits.top_current(modules))

  max_voltage_alone = Limits { max_voltage: limits.max_voltage }
  if not max_voltage_alone.allow(top) { return none }
  start = furthest_allowed(modules, max_voltage_alone, top, open_circuit)
  crossing = crossing_before(modules, limits, start)

  // If the voltage falls through the whole window, only the crossing is allowed.
  last = if limits.allow(start) {
    furthest_allowed(modules, limits, start, top)
  } else {
    try crossing
  }

  Stretch { first: crossing else start, last, starts_at_crossing: crossing is not none }
}
