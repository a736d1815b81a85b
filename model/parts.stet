// What the caller describes. Everything is in SI units, apart from temperatures.

pub const absolute_zero = -273.15

pub type Finite = F64 where it.is_finite(), "must be finite"
pub type Positive = F64 where it.is_finite() and it > 0.0, "must be finite and above zero"
pub type NotNegative = F64 where it.is_finite() and it >= 0.0, "must be finite and not negative"
pub type Celsius = F64 where it.is_finite() and it > absolute_zero, "must be above absolute zero"

// The conditions that a board runs in.
pub data Corner {
  // The supply, in volts.
  supply: Positive,
  // The temperature, in degrees Celsius.
  temperature: Celsius,
}

pub fn Corner.kelvin(self) -> F64 { @temperature - absolute_zero }

// One point of an amplifier's current curve.
pub data CurvePoint {
  // The input's voltage above ground.
  voltage: Finite,
  // The amps that the output sinks while it's held at half the supply. Sourced current is negative.
  current: Finite,
}

// An inverting amplifier, such as a CMOS inverter or a transistor with a current source.
pub data Amplifier {
  // The current curve, in order of rising voltage. The current has to rise through zero just once,
  // between ground and the supply. It's taken to stay level beyond the first point and the last. If
  // either stops over a twentieth of the supply before its rail, a corner that swings past it is
  // inconclusive.
  curve: List<CurvePoint>,
  // The corner that the curve was measured at. At another, its voltages scale with the supply.
  measured_at: Corner,
  // The curve's currents go as the supply to this power, which is 2 for square-law transistors.
  supply_exponent: Finite,
  // They also go as the absolute temperature to this power, which is about -1.5 for CMOS.
  temperature_exponent: Finite,
  // The output's small-signal resistance, in ohms.
  output_resistance: Positive,
  // How far to smooth the curve's currents each way, in volts of the sweep as it was measured. Each
  // is fitted to the points nearer than this, so zero changes nothing.
  smoothing_width: NotNegative = 0.0,
}

// A Pierce oscillator, apart from its crystal and its amplifier. The amplifier's input is the gate,
// and its output is the drain. The crystal goes from the gate to the drain, through any series
// resistor.
pub data Circuit {
  // The farads from the gate to ground, including the pin's and the board's.
  gate_capacitance: Positive,
  // The farads from the drain to ground, including the pin's and the board's. With a series
  // resistor, it's the sum of those on both sides of that.
  drain_capacitance: Positive,
  // The ohms from the drain to the gate, which bias the amplifier.
  feedback_resistance: Positive,
  // The ohms from the drain to the crystal, which damp its drive. Zero means that there's none.
  series_resistance: NotNegative = 0.0,
  // The part of the drain capacitance that's on the amplifier's side of the series resistor. It has
  // to be less than the whole, and above zero if there's a resistor.
  pin_capacitance: NotNegative = 0.0,
  // The peak amps that a burst at power-on leaves in the crystal's motional arm, at every corner.
  // Zero means that there's none. A corner starts from this or its own noise, whichever is larger.
  kick: NotNegative = 0.0,
}
  where pin_capacitance < drain_capacitance,
    "the pin capacitance must be below the drain capacitance",
    series_resistance == 0.0 or pin_capacitance > 0.0,
    "a series resistor needs a pin capacitance above zero"

pub fn Circuit.is_damped(self) -> Bool { @series_resistance > 0.0 }

// Returns the farads to ground from the crystal's side of the series resistor.
pub fn Circuit.terminal_capacitance(self) -> F64 { @drain_capacitance - @pin_capacitance }

// A crystal's motional parameters, its shunt capacitance and its rating.
pub data Crystal {
  // R1, in ohms.
  resistance: Positive,
  // L1, in henries.
  inductance: Positive,
  // C1, in farads.
  capacitance: Positive,
  // C0, in farads, including any of the board's across the crystal.
  shunt_capacitance: Positive,
  // The most that it may dissipate, in watts.
  max_drive_level: Positive,
}

// Returns the watts that the crystal dissipates while its current peaks at `amplitude` amps.
pub fn Crystal.power(self, amplitude: F64) -> F64 { amplitude * amplitude * @resistance / 2.0 }

// A larger amplitude never has less power, however the products are rounded.
pub proof fn power_keeps_order(crystal: Crystal, low: F64, high: F64) {
  require 0.0 <= low <= high, high.is_finite()
  claim crystal.power(low) <= crystal.power(high)

  product_keeps_order(low * low, high * high, crystal.resistance)
}

proof fn product_keeps_order(low: F64, high: F64, factor: F64) {
  require 0.0 <= low <= high,
    factor.is_finite(),
    factor > 0.0 or (factor == 0.0 and high.is_finite())
  claim low * factor <= high * factor
}
