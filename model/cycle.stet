// Simulates single cycles of an oscillator, to find how fast a given amplitude grows.
//
// A crystal's current is a sine wave whose amplitude barely changes in one cycle, while the rest of
// the circuit settles quickly. So this holds the amplitude, finds the cycle that then repeats, and
// measures the power that it puts into the crystal. That takes in harmonics, clipping at the rails
// and the shift of the bias, without stepping through the millions of cycles of a slow start.
// Each amplitude has its own frequency too, since an amplifier pulls that less once it saturates.
//
// The Network here has no series resistor. The one in damped.stet does.

import math { tau }
import ./damped { Sides }
import ./pierce { Oscillator }
import ./roots { Unresolvable, finite, positive }

const min_steps = 256

// A circuit that needs more than this has a time constant under 1/50,000 of a cycle, which no
// crystal oscillator has, and its start-up could take hours to simulate.
const max_steps = 100_000

// How exactly a cycle has to repeat, as a fraction of the gate's swing.
pub const repeat_tolerance = 1e-7

// A new frequency moves a cycle by about this fraction of the gate's swing, or less, so the search
// for it takes strides of this size from the last one.
const retuning_stride = 1e-3

// How far a cycle is disturbed to see whether it's stable, as a fraction of the gate's swing.
pub const disturbance = 1e-4

// A cycle that seems to alternate is tried again with this many steps, in case the steps are to
// blame.
pub const fine_steps = 8192

// The node voltages, and the current from gate to drain in the crystal's motional inductor.
data State { gate: F64, drain: F64, motional_capacitor: F64, current: F64 }
State is vector

// A cycle at one amplitude.
pub data Cycle {
  // The amplitude's relative growth, per second. It's negative if the amplitude is dying away.
  growth_rate: F64,
  // In radians a second.
  frequency: F64,
  // In volts, from peak to peak.
  gate_swing: F64,
  drain_swing: F64,
  // The gate's lowest and highest voltages.
  gate: Extent,
  // This stands for the gate's charge. It's the voltage that the gate would have if the drain were
  // at the bias point.
  gate_level: F64,
  // How fast the feedback resistor is moving the gate level, in volts a second.
  level_rate: F64,
  // Whether a disturbance grows, changing its sign in each cycle. The circuit then leaves this
  // cycle. That happens where the amplifier pumps a bias loop that rings near half the frequency.
  alternates: Bool,
}

// The cycle that would repeat is unstable, and the real ones are large and small by turns.
pub data Subharmonic {}

// Whether a number has overflowed or vanished, or a cycle has needed too many steps.
pub spec fn has_met_extreme() -> Bool {
  finite failed _ or positive failed _ or step_count failed _
}

// Returns the cycle that repeats while the crystal's current peaks at `amplitude` amps.
pub fn repeating_cycle(oscillator: Oscillator, amplitude: F64) -> Cycle fails Unresolvable {
  claim if fails { has_met_extreme() }
  claim if succeeds {
    result.gate_swing.is_finite() and result.drain_swing.is_finite()
  }

  if oscillator.circuit.is_damped() {
    repeating_damped_cycle(oscillator, amplitude)
  } else {
    repeating_direct_cycle(oscillator, amplitude)
  }
}

fn repeating_direct_cycle(oscillator: Oscillator, amplitude: F64) -> Cycle fails Unresolvable {
  claim if fails { has_met_extreme() }

  var network = Network.new(oscillator, amplitude)
  scale = voltage_scale(oscillator, amplitude)
  var gate_level = oscillator.bias, drain = oscillator.bias, stride = scale
  network.frequency = pierce.resonance(oscillator.crystal, oscillator.frequency, tried => {
    network.frequency = tried
    var reactance = 0.0

    // The gate's charge repeats when the feedback resistor has no voltage across it on average.
    // Each gate level that's tried needs its own search for a drain voltage that repeats.
    gate_level = roots.zero_near(gate_level, stride, scale * repeat_tolerance, level => {
      run = network.repeating_run(level, drain, amplitude)
      (drain, reactance) = (run.first_drain, run.reactance)
      run.mean_feedback_voltage
    })

    stride = positive(retuning_stride * scale)
    reactance
  })

  network.measure(gate_level, drain, amplitude)
}

fn repeating_damped_cycle(oscillator: Oscillator, amplitude: F64) -> Cycle fails Unresolvable {
  claim if fails { has_met_extreme() }

  scale = voltage_scale(oscillator, amplitude)
  var gate_level = oscillator.bias, start = Sides.both_at(oscillator.bias), stride = scale
  frequency = pierce.resonance(oscillator.crystal, oscillator.frequency, tried => {
    network = damped.Network.new(oscillator, amplitude, tried, scale)
    var reactance = 0.0
    gate_level = roots.zero_near(gate_level, stride, scale * repeat_tolerance, level => {
      pass = network.repeating_pass(level, start)
      (start, reactance) = (pass.start, pass.run.reactance)
      pass.run.mean_feedback_voltage
    })

    stride = positive(retuning_stride * scale)
    reactance
  })

  damped.Network.new(oscillator, amplitude, frequency, scale).measure(gate_level, start)
}

// Returns an amplitude's relative growth per second, and fails if it would move away from the kick
// by a cycle that the circuit doesn't follow. A search also tries amplitudes beyond the settled
// one, which the circuit never reaches, so it doesn't matter whether those alternate.
pub fn growth_rate(oscillator: Oscillator, amplitude: F64) -> F64 fails Unresolvable | Subharmonic {
  claim if succeeds {
    repeating_cycle(oscillator, amplitude) returns found
      and identical(result, found.growth_rate)
      and not (found.alternates and result > 0.0 and amplitude >= oscillator.circuit.kick)
  }

  repeating = repeating_cycle(oscillator, amplitude)
  if repeating.alternates {
    kick = oscillator.circuit.kick
    is_reached = if repeating.growth_rate > 0.0 {
      kick <= amplitude
    } else {
      oscillator.noise() < amplitude <= kick
    }

    if is_reached { fail Subharmonic {} }
  }

  repeating.growth_rate
}

// Returns the cycle at `amplitude` amps while the gate's charge is still at `gate_level`. Up to
// twice `usual_amplitude`, it takes that amplitude's steps, so that close cycles can be
// differenced.
pub fn cycle_at_level(
  oscillator: Oscillator,
  amplitude: F64,
  gate_level: F64,
  usual_amplitude: F64,
) -> Cycle fails Unresolvable {
  claim if fails { has_met_extreme() }

  if oscillator.circuit.is_damped() {
    scale = voltage_scale(oscillator, amplitude)
    var start = Sides.both_at(oscillator.bias)
    frequency = pierce.resonance(oscillator.crystal, oscillator.frequency, tried => {
      pass =
        damped.Network.new(oscillator, amplitude, tried, scale).repeating_pass(gate_level, start)
      start = pass.start
      pass.run.reactance
    })

    return damped.Network.new(oscillator, amplitude, frequency, scale).measure(gate_level, start)
  }

  var network = Network.new(oscillator, max(usual_amplitude, amplitude / 2.0))
  var drain = oscillator.bias
  network.frequency = pierce.resonance(oscillator.crystal, oscillator.frequency, tried => {
    network.frequency = tried
    run = network.repeating_run(gate_level, drain, amplitude)
    drain = run.first_drain
    run.reactance
  })

  network.measure(gate_level, drain, amplitude)
}

// An oscillator, with the coefficients of its node equations.
type Network {
  oscillator: read Oscillator,
  frequency: F64,
  feedback_conductance: F64,
  // The inverse of the two nodes' capacitance matrix, in volts per coulomb.
  gate_elastance: F64,
  drain_elastance: F64,
  mutual_elastance: F64,
  // The share of a move of the drain that reaches the gate through the shunt capacitance.
  feedthrough: F64,
  // The curve is cut off at this many amps each way, so its steep ends don't set the steps.
  max_current: F64,
  steps: Int,
}

// Returns a network for cycles of up to twice `amplitude`, at the frequency of small signals.
fn Network.new(oscillator: Oscillator, amplitude: F64) -> Network fails Unresolvable {
  (gate, drain) = (oscillator.circuit.gate_capacitance, oscillator.circuit.drain_capacitance)
  shunt = oscillator.crystal.shunt_capacitance
  determinant = gate * drain + shunt * (gate + drain)
  feedback = 1.0 / oscillator.circuit.feedback_resistance
  max_current = most_usable_current(oscillator, 2.0 * amplitude)
  (amplifier, output) =
    (oscillator.curve.steepest_chord(max_current), oscillator.output_conductance)

  // The trace and the determinant of the node equations bound how fast the nodes can react. Two
  // steps in that time keep Runge-Kutta stable, even on the steepest part that's used.
  fastest_rate = (amplifier * shunt + output * (gate + shunt) + feedback * (gate + drain))
      / determinant
    + (feedback * (amplifier + output) / determinant).sqrt()

  Network {
    oscillator,
    frequency: oscillator.frequency,
    feedback_conductance: feedback,
    gate_elastance: (drain + shunt) / determinant,
    drain_elastance: (gate + shunt) / determinant,
    mutual_elastance: shunt / determinant,
    feedthrough: shunt / (gate + shunt),
    max_current,
    steps: step_count((2.0 * fastest_rate * tau / oscillator.frequency).ceil()),
  }
}

// Returns a current beyond which the curve makes no difference to a cycle. While the drain is free,
// that much would move it so fast that the shunt capacitance turned the gate back. While it's at a
// rail, that much keeps it there, and the rail takes any more.
fn most_usable_current(oscillator: Oscillator, amplitude: F64) -> F64 {
  (circuit, supply) = (oscillator.circuit, oscillator.corner.supply)
  gate_swing = 2.0 * amplitude / (oscillator.frequency * circuit.gate_capacitance)
  across = amplitude + (gate_swing + 2.0 * supply) / circuit.feedback_resistance
  across * (1.0 + circuit.drain_capacitance / oscillator.crystal.shunt_capacitance)
    + supply * oscillator.output_conductance
}

// Returns how many steps to take in a cycle that needs this many.
fn step_count(needed: F64) -> Int fails Unresolvable {
  claim if 0.0 <= needed <= 100_000.0 { succeeds }

  max(needed.to_int(0, max_steps) else fail Unresolvable {}, min_steps)
}

// Returns the state's rate of change. The motional arm swings freely, which holds its amplitude.
fn Network.slope(self, state: State) -> State {
  across = state.current + (state.gate - state.drain) * @feedback_conductance
  sunk = @oscillator.curve.current(state.gate).clamp(-@max_current, @max_current)
    + (state.drain - @oscillator.corner.supply / 2.0) * @oscillator.output_conductance
  inductance = @oscillator.crystal.inductance
  State {
    gate: (across - sunk) * @mutual_elastance - across * @gate_elastance,
    drain: (across - sunk) * @drain_elastance - across * @mutual_elastance,
    motional_capacitor: state.current * inductance * @frequency * @frequency,
    current: -state.motional_capacitor / inductance,
  }
}

// Stops the drain at ground or the supply, and leaves the gate's charge as it was.
fn Network.within_rails(self, state: State) -> State {
  drain = state.drain.clamp(0.0, @oscillator.corner.supply)
  State { ..state, gate: state.gate + (drain - state.drain) * @feedthrough, drain }
}

// Takes one step of the classic Runge-Kutta method.
fn Network.step(self, state: State, seconds: F64) -> State {
  first = @slope(state)
  second = @slope(@within_rails(state + first * (seconds / 2.0)))
  third = @slope(@within_rails(state + second * (seconds / 2.0)))
  fourth = @slope(@within_rails(state + third * seconds))
  @within_rails(state + (first + 2.0 * (second + third) + fourth) * (seconds / 6.0))
}

pub data Extent { low: F64, high: F64 }

pub fn Extent.empty() -> Extent { Extent { low: F64.infinity(), high: -F64.infinity() } }

pub fn Extent.including(self, voltage: F64) -> Extent {
  Extent { low: min(@low, voltage), high: max(@high, voltage) }
}

// What happened in one cycle, which needn't be one that repeats.
pub data Run {
  frequency: F64,
  first_drain: F64,
  last_level: F64,
  last_drain: F64,
  mean_feedback_voltage: F64,
  // The power that went into the motional arm, over its current's mean square.
  negative_resistance: F64,
  // The reactance that the arm saw, in ohms. It's negative for a capacitor.
  reactance: F64,
  gate: Extent,
  drain: Extent,
}

// Runs one cycle, from a peak of the current.
fn Network.run(self, gate_level: F64, drain: F64, amplitude: F64) -> Run {
  var state = @within_rails(State {
    gate: gate_level + (drain - @oscillator.bias) * @feedthrough,
    drain,
    motional_capacitor: 0.0,
    current: amplitude,
  })

  var gates = Extent { low: state.gate, high: state.gate }
  var drains = Extent { low: state.drain, high: state.drain }
  var voltage_sum = 0.0, power_sum = 0.0, reactive_sum = 0.0
  steps = F64(@steps)
  seconds = tau / @frequency / steps
  for _ in 0..@steps {
    // Both ends of a step count, since a cycle whose level is drifting doesn't end where it began.
    next = @step(state, seconds)
    (before, after) = (state.gate - state.drain, next.gate - next.drain)
    voltage_sum -= (before + after) / 2.0
    power_sum += (before * state.current + after * next.current) / 2.0
    reactive_sum += after * next.motional_capacitor
    state = next
    (gates, drains) = (gates.including(state.gate), drains.including(state.drain))
  }

  // The motional capacitor's voltage is a quarter of a cycle behind the current.
  capacitor_peak = amplitude * @frequency * @oscillator.crystal.inductance
  Run {
    frequency: @frequency,
    first_drain: drain,
    last_level: state.gate - (state.drain - @oscillator.bias) * @feedthrough,
    last_drain: state.drain,
    mean_feedback_voltage: voltage_sum / steps,
    negative_resistance: 2.0 * power_sum / steps / amplitude / amplitude,
    reactance: 2.0 * reactive_sum / steps / amplitude / capacitor_peak,
    gate: gates,
    drain: drains,
  }
}

// Returns the cycle at a gate level in which the drain comes back to where it began.
fn Network.repeating_run(self, gate_level: F64, guess: F64, amplitude: F64) -> Run
    fails Unresolvable {
  tolerance = positive(voltage_scale(@oscillator, amplitude) * repeat_tolerance)
  var run = @run(gate_level, guess, amplitude)

  // The drain has to move at least as far as it missed by, and just that far if a rail stops it.
  stride = max(finite(run.last_drain - guess).abs(), tolerance / 2.0)
  _ = roots.zero_near(guess, stride, tolerance, drain => {
    if drain != run.first_drain { run = @run(gate_level, drain, amplitude) }
    run.last_drain - drain
  })

  run
}

// Returns about how far the gate swings each way, which sets the size of a search's strides.
fn voltage_scale(oscillator: Oscillator, amplitude: F64) -> F64 fails Unresolvable {
  positive(amplitude / (oscillator.frequency * oscillator.circuit.gate_capacitance))
}

// Returns whether the cycle that `run` ran has a Floquet multiplier below -1. Its own steps can
// make it seem so, if one lands on a cliff in the curve.
fn Network.alternates(self, gate_level: F64, amplitude: F64, run: Run) -> Bool fails Unresolvable {
  if not @is_reversing(gate_level, amplitude, run) { return false }

  fine = Network { ..self, steps: max(@steps, fine_steps) }
  fine.is_reversing(
    gate_level,
    amplitude,
    fine.repeating_run(gate_level, run.first_drain, amplitude),
  )
}

// Returns whether the matrix M that takes a disturbance through these steps has an eigenvalue below
// -1. That's when M + I has a negative determinant.
fn Network.is_reversing(self, gate_level: F64, amplitude: F64, run: Run) -> Bool
    fails Unresolvable {
  nudge = disturbance * voltage_scale(@oscillator, amplitude)
  by_level = @run(gate_level + nudge, run.first_drain, amplitude)
  by_drain = @run(gate_level, run.first_drain + nudge, amplitude)
  (a, b) = (by_level.last_level - run.last_level, by_drain.last_level - run.last_level)
  (c, d) = (by_level.last_drain - run.last_drain, by_drain.last_drain - run.last_drain)
  (a + nudge) * (d + nudge) < b * c
}

// Measures the cycle at a gate level, once its drain repeats.
fn Network.measure(self, gate_level: F64, drain_guess: F64, amplitude: F64) -> Cycle
    fails Unresolvable {
  run = @repeating_run(gate_level, drain_guess, amplitude)
  run.cycle(@oscillator, gate_level, @alternates(gate_level, amplitude, run))
}

// Returns what a run from this gate level shows of its cycle.
pub fn Run.cycle(self, oscillator: Oscillator, gate_level: F64, alternates: Bool) -> Cycle
    fails Unresolvable {
  crystal = oscillator.crystal
  Cycle {
    growth_rate: finite((@negative_resistance - crystal.resistance) / (2.0 * crystal.inductance)),
    frequency: @frequency,
    gate_swing: finite(@gate.high - @gate.low),
    drain_swing: finite(@drain.high - @drain.low),
    gate: @gate,
    gate_level,
    level_rate: finite(@mean_feedback_voltage / oscillator.bias_time_constant()),
    alternates,
  }
}
