// Steps the cycles of an oscillator that has no series resistor, so that its crystal is joined
// directly to the drain. The method is explicit, and takes as many steps as the nodes' speed needs.

import math { tau }
import ./cycle {
  Cycle, Extent, Network, Readings, disturbance, fine_steps, repeat_tolerance, voltage_scale,
}
import ./pierce { Oscillator }
import ./roots { Unresolvable, finite, positive }

const min_steps = 256

// A circuit that needs more than this has a time constant under 1/50,000 of a cycle, which no
// crystal oscillator has, and its start-up could take hours to simulate.
const max_steps = 100_000

// The node voltages, and the current from gate to drain in the crystal's motional inductor.
data DirectState { gate: F64, drain: F64, motional_capacitor: F64, current: F64 }
DirectState is vector

// An oscillator, with the coefficients of its node equations.
pub type DirectNetwork {
  oscillator: read Oscillator,
  amplitude: F64,
  frequency: F64,
  feedback_conductance: F64,
  // The inverse of the two nodes' capacitance matrix, in volts per coulomb.
  gate_elastance: F64,
  drain_elastance: F64,
  mutual_elastance: F64,
  // The share of a move of the drain that reaches the gate through the shunt capacitance.
  feedthrough: F64,
  // The curve is cut off at this many amps each way, so its steep ends don't set the steps.
  max_current: F64,
  steps: Int,
}

// Returns a network at the frequency of small signals. Its steps suit any amplitude up to twice
// `sized_for`.
pub fn DirectNetwork.new(oscillator: Oscillator, amplitude: F64, sized_for: F64) -> DirectNetwork
    fails Unresolvable {
  (gate, drain) = (oscillator.circuit.gate_capacitance, oscillator.circuit.drain_capacitance)
  shunt = oscillator.crystal.shunt_capacitance
  determinant = gate * drain + shunt * (gate + drain)
  feedback = 1.0 / oscillator.circuit.feedback_resistance
  max_current = most_usable_current(oscillator, 2.0 * sized_for)
  (amplifier, output) =
    (oscillator.curve.steepest_chord(max_current), oscillator.output_conductance)

  // The trace and the determinant of the node equations bound how fast the nodes can react. Two
  // steps in that time keep Runge-Kutta stable, even on the steepest part that's used.
  fastest_rate = (amplifier * shunt + output * (gate + shunt) + feedback * (gate + drain))
      / determinant
    + (feedback * (amplifier + output) / determinant).sqrt()

  DirectNetwork {
    oscillator,
    amplitude,
    frequency: oscillator.frequency,
    feedback_conductance: feedback,
    gate_elastance: (drain + shunt) / determinant,
    drain_elastance: (gate + shunt) / determinant,
    mutual_elastance: shunt / determinant,
    feedthrough: shunt / (gate + shunt),
    max_current,
    steps: step_count((2.0 * fastest_rate * tau / oscillator.frequency).ceil()),
  }
}

// Returns a current beyond which the curve makes no difference to a cycle. While the drain is free,
// that much would move it so fast that the shunt capacitance turned the gate back. While it's at a
// rail, that much keeps it there, and the rail takes any more.
fn most_usable_current(oscillator: Oscillator, amplitude: F64) -> F64 {
  (circuit, supply) = (oscillator.circuit, oscillator.corner.supply)
  gate_swing = 2.0 * amplitude / (oscillator.frequency * circuit.gate_capacitance)
  across = amplitude + (gate_swing + 2.0 * supply) / circuit.feedback_resistance
  across * (1.0 + circuit.drain_capacitance / oscillator.crystal.shunt_capacitance)
    + supply * oscillator.output_conductance
}

// Returns how many steps to take in a cycle that needs this many.
fn step_count(needed: F64) -> Int fails Unresolvable {
  claim if 0.0 <= needed <= 100_000.0 { succeeds }

  max(needed.to_int(0, max_steps) else fail Unresolvable {}, min_steps)
}

// Returns the state's rate of change. The motional arm swings freely, which holds its amplitude.
fn DirectNetwork.slope(self, state: DirectState) -> DirectState {
  across = state.current + (state.gate - state.drain) * @feedback_conductance
  sunk = @oscillator.curve.current(state.gate).clamp(-@max_current, @max_current)
    + (state.drain - @oscillator.corner.supply / 2.0) * @oscillator.output_conductance
  inductance = @oscillator.crystal.inductance
  DirectState {
    gate: (across - sunk) * @mutual_elastance - across * @gate_elastance,
    drain: (across - sunk) * @drain_elastance - across * @mutual_elastance,
    motional_capacitor: state.current * inductance * @frequency * @frequency,
    current: -state.motional_capacitor / inductance,
  }
}

// Stops the drain at ground or the supply, and leaves the gate's charge as it was.
fn DirectNetwork.within_rails(self, state: DirectState) -> DirectState {
  drain = state.drain.clamp(0.0, @oscillator.corner.supply)
  DirectState { ..state, gate: state.gate + (drain - state.drain) * @feedthrough, drain }
}

// Takes one step of the classic Runge-Kutta method.
fn DirectNetwork.step(self, state: DirectState, seconds: F64) -> DirectState {
  first = @slope(state)
  second = @slope(@within_rails(state + first * (seconds / 2.0)))
  third = @slope(@within_rails(state + second * (seconds / 2.0)))
  fourth = @slope(@within_rails(state + third * seconds))
  @within_rails(state + (first + 2.0 * (second + third) + fourth) * (seconds / 6.0))
}

// One cycle, which needn't repeat, and where it began and ended.
data DirectRun { readings: Readings, first_drain: F64, last_level: F64, last_drain: F64 }

// Runs one cycle, from a peak of the current.
fn DirectNetwork.run(self, gate_level: F64, drain: F64) -> DirectRun {
  var state = @within_rails(DirectState {
    gate: gate_level + (drain - @oscillator.bias) * @feedthrough,
    drain,
    motional_capacitor: 0.0,
    current: @amplitude,
  })

  var gates = Extent { low: state.gate, high: state.gate }
  var drains = Extent { low: state.drain, high: state.drain }
  var voltage_sum = 0.0, power_sum = 0.0, reactive_sum = 0.0
  steps = F64(@steps)
  seconds = tau / @frequency / steps
  for _ in 0..@steps {
    // Both ends of a step count, since a cycle whose level is drifting doesn't end where it began.
    next = @step(state, seconds)
    (before, after) = (state.gate - state.drain, next.gate - next.drain)
    voltage_sum -= (before + after) / 2.0
    power_sum += (before * state.current + after * next.current) / 2.0
    reactive_sum += after * next.motional_capacitor
    state = next
    (gates, drains) = (gates.including(state.gate), drains.including(state.drain))
  }

  // The motional capacitor's voltage is a quarter of a cycle behind the current.
  capacitor_peak = @amplitude * @frequency * @oscillator.crystal.inductance
  readings = Readings {
    frequency: @frequency,
    mean_feedback_voltage: voltage_sum / steps,
    negative_resistance: 2.0 * power_sum / steps / @amplitude / @amplitude,
    reactance: 2.0 * reactive_sum / steps / @amplitude / capacitor_peak,
    gate: gates,
    drain: drains,
  }

  last_level = state.gate - (state.drain - @oscillator.bias) * @feedthrough
  DirectRun { readings, first_drain: drain, last_level, last_drain: state.drain }
}

// Returns the cycle at a gate level in which the drain comes back to where it began.
fn DirectNetwork.repeating_run(self, gate_level: F64, guess: F64) -> DirectRun fails Unresolvable {
  tolerance = positive(voltage_scale(@oscillator, @amplitude) * repeat_tolerance)
  var run = @run(gate_level, guess)

  // The drain has to move at least as far as it missed by, and just that far if a rail stops it.
  stride = max(finite(run.last_drain - guess).abs(), tolerance / 2.0)
  _ = roots.zero_near(guess, stride, tolerance, drain => {
    if drain != run.first_drain { run = @run(gate_level, drain) }
    run.last_drain - drain
  })

  run
}

// Returns whether the cycle that `run` ran has a Floquet multiplier below -1. Its own steps can
// make it seem so, if one lands on a cliff in the curve.
fn DirectNetwork.alternates(self, gate_level: F64, run: DirectRun) -> Bool fails Unresolvable {
  if not @is_reversing(gate_level, run) { return false }

  fine = DirectNetwork { ..self, steps: max(@steps, fine_steps) }
  fine.is_reversing(gate_level, fine.repeating_run(gate_level, run.first_drain))
}

// Returns whether the matrix M that takes a disturbance through these steps has an eigenvalue below
// -1. That's when M + I has a negative determinant.
fn DirectNetwork.is_reversing(self, gate_level: F64, run: DirectRun) -> Bool fails Unresolvable {
  nudge = disturbance * voltage_scale(@oscillator, @amplitude)
  by_level = @run(gate_level + nudge, run.first_drain)
  by_drain = @run(gate_level, run.first_drain + nudge)
  (a, b) = (by_level.last_level - run.last_level, by_drain.last_level - run.last_level)
  (c, d) = (by_level.last_drain - run.last_drain, by_drain.last_drain - run.last_drain)
  (a + nudge) * (d + nudge) < b * c
}

pub DirectNetwork is Network {
  // The drain's voltage.
  Start = F64

  fn start_at_rest(self) -> F64 { @oscillator.bias }

  fn retune(edit self, frequency: F64) { @frequency = frequency }

  fn settle(self, gate_level: F64, edit start: F64) -> Readings fails Unresolvable {
    run = @repeating_run(gate_level, start)
    start = run.first_drain
    run.readings
  }

  fn measure(self, gate_level: F64, guess: F64) -> Cycle fails Unresolvable {
    run = @repeating_run(gate_level, guess)
    run.readings.cycle(@oscillator, gate_level, @alternates(gate_level, run))
  }
}
