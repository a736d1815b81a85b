// What a simulated cycle shows, and what the two ways of stepping one have in common. Those are in
// direct.stet and damped.stet, and growth.stet searches with either for the cycle that repeats.

import ./pierce { Oscillator }
import ./roots { Unresolvable, finite, positive }

// How exactly a cycle has to repeat, as a fraction of the gate's swing.
pub const repeat_tolerance = 1e-7

// How far a cycle is disturbed to see whether it's stable, as a fraction of the gate's swing.
pub const disturbance = 1e-4

// A cycle that seems to alternate is tried again with this many steps, in case the steps are to
// blame.
pub const fine_steps = 8192

// A cycle at one amplitude.
pub data Cycle {
  // The amplitude's relative growth, per second. It's negative if the amplitude is dying away.
  growth_rate: F64,
  // In radians a second.
  frequency: F64,
  // In volts, from peak to peak.
  gate_swing: F64,
  drain_swing: F64,
  // The gate's lowest and highest voltages.
  gate: Extent,
  // This stands for the gate's charge. It's the voltage that the gate would have if the drain were
  // at the bias point.
  gate_level: F64,
  // How fast the feedback resistor is moving the gate level, in volts a second.
  level_rate: F64,
  // Whether a disturbance grows, changing its sign in each cycle. The circuit then leaves this
  // cycle. That happens where the amplifier pumps a bias loop that rings near half the frequency.
  alternates: Bool,
}

pub data Extent { low: F64, high: F64 }

pub fn Extent.empty() -> Extent { Extent { low: F64.infinity(), high: -F64.infinity() } }

pub fn Extent.including(self, voltage: F64) -> Extent {
  Extent { low: min(@low, voltage), high: max(@high, voltage) }
}

// What was measured over one cycle, which needn't be one that repeats.
pub data Readings {
  frequency: F64,
  mean_feedback_voltage: F64,
  // The power that went into the motional arm, over its current's mean square.
  negative_resistance: F64,
  // The reactance that the arm saw, in ohms. It's negative for a capacitor.
  reactance: F64,
  gate: Extent,
  drain: Extent,
}

// Returns what the readings show of a cycle that began at this gate level.
pub fn Readings.cycle(self, oscillator: Oscillator, gate_level: F64, alternates: Bool) -> Cycle
    fails Unresolvable {
  crystal = oscillator.crystal
  Cycle {
    growth_rate: finite((@negative_resistance - crystal.resistance) / (2.0 * crystal.inductance)),
    frequency: @frequency,
    gate_swing: finite(@gate.high - @gate.low),
    drain_swing: finite(@drain.high - @drain.low),
    gate: @gate,
    gate_level,
    level_rate: finite(@mean_feedback_voltage / oscillator.bias_time_constant()),
    alternates,
  }
}

// A way to step an oscillator's nodes through a cycle, while the crystal's current is held at one
// amplitude and frequency.
pub trait Network {
  // The voltages that a cycle begins with, apart from the gate level.
  type Start: Plain

  // Returns the start of a circuit that's at its bias point.
  start_at_rest(self) -> Self.Start

  retune(edit self, frequency: F64)

  // Moves `start` from a guess to where a cycle at this gate level comes back to, and returns that
  // cycle's readings.
  settle(self, gate_level: F64, edit start: Self.Start) -> Readings fails Unresolvable

  // Measures that cycle in full, which includes testing whether it alternates.
  measure(self, gate_level: F64, guess: Self.Start) -> Cycle fails Unresolvable
}

// Returns about how far the gate swings each way, which sets the size of a search's strides.
pub fn voltage_scale(oscillator: Oscillator, amplitude: F64) -> F64 fails Unresolvable {
  positive(amplitude / (oscillator.frequency * oscillator.circuit.gate_capacitance))
}
