// A Pierce oscillator at one corner, and how it treats small signals.

import ./curve { Curve }
import ./parts { Amplifier, Circuit, Corner, Crystal }
import ./roots { Unresolvable, finite, positive }

const boltzmann = 1.380649e-23

// A frequency is found to within this fraction. The gain can be the small difference of what the
// amplifier gives and the feedback resistor takes, and then a thousandth moves it by a tenth.
const frequency_tolerance = 1e-7

// After this many corrections of a frequency, a slower search takes over that can't go astray.
const max_corrections = 8

pub data Oscillator {
  circuit: Circuit,
  crystal: Crystal,
  corner: Corner,
  // The amplifier's curve at this corner.
  curve: Curve,
  output_conductance: F64,
  // The voltage that the gate and the drain share at rest.
  bias: F64,
  // The frequency that small signals run at, in radians a second.
  frequency: F64,
}

// Whether the oscillator is made of these parts, at this corner.
pub spec fn Oscillator.is_made_of(
  self,
  circuit: Circuit,
  crystal: Crystal,
  amplifier: Amplifier,
  corner: Corner,
) -> Bool {
  identical(@circuit, circuit)
    and identical(@crystal, crystal)
    and identical(@corner, corner)
    and @curve.is_rescaled(amplifier, corner)
    and identical(@output_conductance, 1.0 / amplifier.output_resistance)
}

// `measured` is the amplifier's curve at the corner where it was measured.
pub fn Oscillator.new(
  circuit: Circuit,
  crystal: Crystal,
  amplifier: Amplifier,
  measured: Curve,
  corner: Corner,
) -> Oscillator fails Unresolvable {
  claim if succeeds and measured.is_measured_by(amplifier) {
    result.is_made_of(circuit, crystal, amplifier, corner)
  }

  curve = measured.at_corner(amplifier, corner)
  output_conductance = 1.0 / amplifier.output_resistance

  // At rest no current flows in the feedback resistor, so the amplifier can't be giving any.
  bias = roots.zero_near(
    corner.supply / 2.0,
    corner.supply,
    corner.supply * F64.epsilon(),
    voltage => (corner.supply / 2.0 - voltage) * output_conductance - curve.current(voltage),
  )

  var oscillator = Oscillator {
    circuit,
    crystal,
    corner,
    curve,
    output_conductance,
    bias,
    frequency: 0.0,
  }

  oscillator.frequency =
    resonance(crystal, load_resonance(circuit, crystal), tried => oscillator.impedance(tried).im)
  oscillator
}

// Returns the frequency at which the motional arm cancels the reactance of the rest of the circuit,
// which `reactance` gives in ohms. The amplifier is part of that, so it pulls the frequency.
pub fn resonance<E>(crystal: Crystal, guess: F64, reactance: fn(F64) -> F64 fails E) -> F64
    fails E | Unresolvable {
  // A capacitor would need just one correction, and the rest of the circuit is much like one.
  var frequency = finite(guess)
  for _ in 0..max_corrections {
    elastance = 1.0 / crystal.capacitance - frequency * reactance(frequency)
    corrected = (elastance / crystal.inductance).sqrt()
    if corrected.is_near(frequency, frequency_tolerance * frequency) { return corrected }
    if not corrected.is_finite() { break }
    frequency = corrected
  }

  // This tries the logarithm of the frequency over the guess, so that none is negative.
  pull = roots.zero_near(0.0, 1e-3, frequency_tolerance, logarithm => {
    tried = guess * logarithm.exp()
    1.0 / (tried * crystal.capacitance) - tried * crystal.inductance - reactance(tried)
  })

  guess * pull.exp()
}

// Returns the frequency that the crystal would have with just the capacitors.
fn load_resonance(circuit: Circuit, crystal: Crystal) -> F64 {
  load = crystal.shunt_capacitance + in_series(circuit.gate_capacitance, circuit.drain_capacitance)
  1.0 / (crystal.inductance * in_series(crystal.capacitance, load)).sqrt()
}

fn in_series(capacitance: F64, other: F64) -> F64 { 1.0 / (1.0 / capacitance + 1.0 / other) }

// Returns the peak amps of the crystal's thermal noise, which stores an energy of kT in it.
pub fn Oscillator.noise(self) -> F64 fails Unresolvable {
  positive((2.0 * boltzmann * @corner.kelvin() / @crystal.inductance).sqrt())
}

// Returns peak amps that can only die away, wherever the bias is. The drain is held between the
// rails, so it can't put as much as twice the supply across the crystal's resistance.
pub fn Oscillator.unsustainable_amplitude(self) -> F64 {
  2.0 * @corner.supply / @crystal.resistance
}

// Returns the seconds in which the feedback resistor recharges the gate, if the drain doesn't move.
// The amplifier's gain only makes that quicker.
pub fn Oscillator.bias_time_constant(self) -> F64 {
  @circuit.feedback_resistance * (@circuit.gate_capacitance + @crystal.shunt_capacitance)
}

// Returns the amplifier's small-signal transconductance at the bias point, in siemens.
pub fn Oscillator.transconductance(self) -> F64 { @curve.transconductance(@bias) }

// Returns the negative resistance that the crystal's motional arm sees, over the arm's own
// resistance. It's negative if the rest of the circuit takes more power than it gives.
pub fn Oscillator.loop_gain(self) -> F64 { -@impedance(@frequency).re / @crystal.resistance }

// Returns the impedance that the motional arm sees in a small signal.
fn Oscillator.impedance(self, frequency: F64) -> Complex {
  seen = if @circuit.is_damped() {
    @damped_admittance(frequency)
  } else {
    @direct_admittance(frequency)
  }

  real(1.0) / seen
}

// Returns the admittance that the motional arm sees if it's joined straight to the drain.
fn Oscillator.direct_admittance(self, frequency: F64) -> Complex {
  gate = admittance(frequency, 0.0, @circuit.gate_capacitance)
  drain = admittance(frequency, @output_conductance, @circuit.drain_capacitance)
  across = admittance(frequency, 1.0 / @circuit.feedback_resistance, @crystal.shunt_capacitance)

  // The first term is what the two capacitors and the amplifier add up to.
  gate * drain / (gate + drain + real(@transconductance())) + across
}

// Returns the admittance that the motional arm sees through a series resistor.
fn Oscillator.damped_admittance(self, frequency: F64) -> Complex {
  gate = admittance(frequency, 0.0, @circuit.gate_capacitance)
  pin = admittance(frequency, @output_conductance, @circuit.pin_capacitance)
  terminal = admittance(frequency, 0.0, @circuit.terminal_capacitance())
  (amplifier, feedback) = (real(@transconductance()), real(1.0 / @circuit.feedback_resistance))

  // These solve the three nodes' equations, up to a common factor. Nothing is divided by the series
  // resistance, so it can be as small as it likes.
  loop_terms = gate * (pin + feedback) + feedback * (pin + amplifier)
  current = gate * (pin + terminal)
    + feedback * (gate + pin + terminal + amplifier)
    + terminal * loop_terms * @circuit.series_resistance
  voltage = gate
    + pin
    + terminal
    + amplifier
    + (terminal * (pin + feedback) + loop_terms) * @circuit.series_resistance

  current / voltage + admittance(frequency, 0.0, @crystal.shunt_capacitance)
}

// Returns the admittance of a resistor and a capacitor in parallel.
fn admittance(frequency: F64, conductance: F64, capacitance: F64) -> Complex {
  Complex { re: conductance, im: frequency * capacitance }
}

data Complex { re: F64, im: F64 }
Complex is vector

fn real(re: F64) -> Complex { Complex { re, im: 0.0 } }

fn Complex.times(self, other: Complex) -> Complex {
  Complex { re: @re * other.re - @im * other.im, im: @re * other.im + @im * other.re }
}

fn Complex.over(self, other: Complex) -> Complex {
  size = other.re.hypot(other.im)
  self * (Complex { re: other.re, im: -other.im } / size) / size
}
