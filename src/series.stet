// Modules wired in series: they share one current, and their voltages add.
import ./diode { Module }

pub data Point { current: F64, voltage: F64, power: F64 }

pub type SolveError = no_bracket(module_index: Size, current: F64) | power_overflow(current: F64)

pub spec fn total_voltage(modules: [Module], current: F64) -> F64 {
  last = modules.last() else return 0.0
  state = last.state_at(current) else return F64.nan()
  total_voltage(modules[..modules.size - 1], current) + last.voltage_in(state)
}

pub spec fn Point.is_finite(self) -> Bool {
  @current.is_finite() and @voltage.is_finite() and @power.is_finite()
}

pub spec fn is_on_curve(modules: [Module], point: Point) -> Bool {
  point.is_finite()
    and point.voltage == total_voltage(modules, point.current)
    and point.power == point.current * point.voltage
}

// The equation ensures this, but the prover can't follow `exp`, so claims have to suppose it.
pub spec fn voltage_never_rises(modules: [Module]) -> Bool {
  every low: F64 {
    every high: F64 {
      if 0.0 <= low <= high <= largest_current(modules) {
        not (total_voltage(modules, high) > total_voltage(modules, low))
      }
    }
  }
}

// The neighboring float.
pub fn current_below(current: diode.Positive) -> F64 {
  F64.from_ordered_bits(current.ordered_bits() - 1)
}

// The curve is continuous, so it has this voltage somewhere after the neighboring current below,
// and no later than this one.
pub spec fn reaches(modules: [Module], voltage: F64, current: F64) -> Bool {
  0.0 < current <= largest_current(modules)
    and total_voltage(modules, current) <= voltage
    and voltage < total_voltage(modules, current_below(current))
}

pub spec fn has_every_voltage(modules: [Module], current: F64) -> Bool {
  every module in modules { module.state_at(current) is not none }
}

pub spec fn SolveError.current(self) -> F64 {
  match self {
    :no_bracket(_, current) | :power_overflow(current) => current
  }
}

// What the failure says is true. If it names a module, that's the first one with no bracket.
pub spec fn is_real_failure(modules: [Module], failure: SolveError) -> Bool {
  match failure {
    :no_bracket(index, current) => index < modules.size
      and modules[index].state_at(current) is none
      and modules[index].overflows(current)
      and has_every_voltage(modules[..index], current)
    :power_overflow(current) => has_every_voltage(modules, current)
      and not (current * total_voltage(modules, current)).is_finite()
  }
}

pub fn state_of(modules: [Module], module_index: Size, current: F64) -> diode.State {
  modules[module_index].state_at(current) else fail SolveError.no_bracket(module_index, current)
}

pub fn point_at(modules: [Module], current: F64) -> Point {
  claim if succeeds {
    identical(result.current, current) and is_on_curve(modules, result)
  }

  claim if succeeds { has_every_voltage(modules, current) }
  claim if fails failure {
    identical(failure.current(), current) and is_real_failure(modules, failure)
  }

  var voltage = 0.0
  for index, module in modules {
    invariant identical(voltage, total_voltage(modules[..index], current))

    // A module with no bracket ends the loop, so every earlier one has a voltage.
    invariant has_every_voltage(modules[..index], current)

    voltage += module.voltage_in(state_of(modules, index, current))
  }

  power = current * voltage
  if not power.is_finite() { fail SolveError.power_overflow(current) }
  Point { current, voltage, power }
}

// Above the largest light current, no module's voltage is positive, so there's no power to find.
pub fn largest_current(modules: [Module]) -> diode.NonNegative {
  claim every module in modules { module.light_current <= result }
  claim result == 0.0 or any module in modules { module.light_current == result }

  var largest: diode.NonNegative = 0.0
  for module in modules {
    if module.light_current > largest { largest = module.light_current }
  }

  largest
}
