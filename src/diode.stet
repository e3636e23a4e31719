// One solar module: the single-diode equation, and the bypass diode across it.

pub type Positive = F64 where it > 0.0 and it.is_finite()
pub type NonNegative = F64 where it >= 0.0 and it.is_finite()

// Values are in amperes, volts and ohms.
pub data Module {
  light_current: NonNegative,
  saturation_current: Positive,
  voltage_scale: Positive,  // ideality factor x cells in series x thermal voltage
  series_resistance: NonNegative,
  shunt_resistance: Positive,
  bypass_drop: NonNegative,
}

// exp overflows a little above this.
const largest_exponent = 700.0

fn Module.diode_current(self, junction_voltage: F64) -> F64 {
  exponent = junction_voltage / @voltage_scale
  if exponent <= largest_exponent { return @saturation_current * exponent.expm1() }

  // If exp overflowed before a tiny saturation current could scale it down, the jump to infinity
  // would look like a root.
  (exponent + @saturation_current.ln()).exp()
}

// The single-diode equation, as the current that's left over at this voltage. It falls as the
// voltage rises, so it has one root, which is the voltage of the module's cells. It's NaN if its
// sign can't be known.
pub fn Module.surplus(self, current: F64, voltage: F64) -> F64 {
  junction_voltage = voltage + current * @series_resistance
  if not junction_voltage.is_finite() { return F64.nan() }
  shunt_current = junction_voltage / @shunt_resistance
  @light_current - current - @diode_current(junction_voltage) - shunt_current
}

pub data Bracket { low: F64, high: F64 }

// The surplus is continuous, so a change of sign shows that the root is inside.
pub spec fn Module.has_root_in(self, current: F64, bracket: Bracket) -> Bool {
  bracket.low <= bracket.high
    and @surplus(current, bracket.low) >= 0.0
    and @surplus(current, bracket.high) <= 0.0
}

spec fn Module.is_in_range(self, bracket: Bracket) -> Bool {
  bracket.low >= -@bypass_drop and bracket.high.is_finite()
}

// No float lies between the ends.
pub spec fn Bracket.is_tight(self) -> Bool { @high.ordered_bits() <= @low.ordered_bits() + 1 }

// Twice a voltage above this may be too large for a float.
const largest_to_double = 8.9e307

// The equation has no sign at this voltage, or its root is higher still and out of reach.
pub spec fn Module.overflows_at(self, current: F64, voltage: F64) -> Bool {
  voltage.is_finite()
    and voltage >= -@bypass_drop
    and (@surplus(current, voltage).is_nan()
      or (@surplus(current, voltage) > 0.0 and voltage > largest_to_double))
}

pub spec fn Module.overflows(self, current: F64) -> Bool {
  any voltage: F64 { @overflows_at(current, voltage) }
}

// Doubles a number by adding 1 to its exponent, since the prover can't see that `number * 2.0` is
// always larger. A subnormal number grows faster, which does no harm.
fn doubled(number: Positive) -> F64 {
  claim result > number or not result.is_finite()
  claim result.is_finite() or number > largest_to_double

  F64.from_ordered_bits(number.ordered_bits() + (1 << 52))
}

// Searches upward from the bypass diode's limit, through 0 and doublings of the voltage scale.
fn Module.find_bracket(self, current: F64) -> Bracket? {
  proved require not (@surplus(current, -@bypass_drop) < 0.0)
  claim if result is some(bracket) { @has_root_in(current, bracket) and @is_in_range(bracket) }
  claim if result is none { @overflows(current) }
  claim terminates

  var low: F64 = -@bypass_drop, high = 0.0
  while high.is_finite() and @surplus(current, low) >= 0.0 {
    invariant low.is_finite() and low >= -@bypass_drop and not (@surplus(current, low) < 0.0)
    invariant if high.is_finite() {
      low <= high and high >= 0.0
    } else {
      @overflows_at(current, low)
    }

    decreases if high.is_finite() { Int(F64.infinity().bits()) - Int(high.abs().bits()) } else { 0 }

    if @surplus(current, high) <= 0.0 { return Bracket { low, high } }
    low = high
    high = if high == 0.0 { @voltage_scale } else { doubled(high) }
  }

  none
}

// Halves the count of floats in the bracket, and not its width, so 64 passes are enough at any
// scale and there's no tolerance to choose.
fn Module.bisect(self, current: F64, start: Bracket) -> Bracket? {
  proved require @has_root_in(current, start) and @is_in_range(start)
  claim if result is some(bracket) {
    @has_root_in(current, bracket) and bracket.is_tight() and @is_in_range(bracket)
  }

  claim if result is some(bracket) { start.low <= bracket.low and bracket.high <= start.high }
  claim if result is none { @overflows(current) }
  claim terminates

  var low = start.low, high = start.high
  if @surplus(current, high) == 0.0 { return Bracket { low: high, high } }

  while high.ordered_bits() > low.ordered_bits() + 1 {
    invariant @has_root_in(current, Bracket { low, high })
    decreases Int(high.ordered_bits()) - Int(low.ordered_bits())

    half = (high.ordered_bits() - low.ordered_bits()) / 2
    middle = F64.from_ordered_bits(low.ordered_bits() + half)
    surplus = @surplus(current, middle)
    if surplus.is_nan() { return none }
    if surplus > 0.0 { low = middle } else { high = middle }
  }

  Bracket { low, high }
}

pub type State = bypassed | solved(Bracket)

pub fn Module.voltage_in(self, state: State) -> F64 {
  claim if state is :solved(bracket) {
    identical(result, bracket.high)
  } else {
    result == -@bypass_drop
  }

  match state {
    :bypassed => -@bypass_drop
    :solved(bracket) => bracket.high
  }
}

// Returns none if no bracket can be found.
pub fn Module.state_at(self, current: F64) -> State? {
  // The bypass diode conducts exactly when the root is below its limit.
  claim (result is some(:bypassed)) == (@surplus(current, -@bypass_drop) < 0.0)
  claim if result is some(:solved(bracket)) {
    @has_root_in(current, bracket) and bracket.is_tight()
  }

  claim if result is some(state) { @voltage_in(state) >= -@bypass_drop }

  // It only gives up if the numbers are too large for floats.
  claim if result is none { @overflows(current) }
  claim never panics
  claim terminates

  if @surplus(current, -@bypass_drop) < 0.0 { return :bypassed }
  :solved(try @bisect(current, try @find_bracket(current)))
}
