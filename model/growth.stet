// Simulates single cycles of an oscillator, to find how fast a given amplitude grows.
//
// A crystal's current is a sine wave whose amplitude barely changes in one cycle, while the rest of
// the circuit settles quickly. So this holds the amplitude, finds the cycle that then repeats, and
// measures the power that it puts into the crystal. That takes in harmonics, clipping at the rails
// and the shift of the bias, without stepping through the millions of cycles of a slow start.
// Each amplitude has its own frequency too, since an amplifier pulls that less once it saturates.

import ./cycle { Cycle, Network, repeat_tolerance, voltage_scale }
import ./damped { DampedNetwork }
import ./direct { DirectNetwork }
import ./pierce { Oscillator }
import ./roots { Unresolvable, finite, positive }

// A new frequency moves a cycle by about this fraction of the gate's swing, or less, so the search
// for it takes strides of this size from the last one.
const retuning_stride = 1e-3

// The cycle that would repeat is unstable, and the real ones are large and small by turns. As a
// type of its own, this tells a proof that tracing an envelope can fail for no other Reason.
pub data Subharmonic {}

// Whether a number has overflowed or vanished, or a cycle has needed too many steps.
pub spec fn has_met_extreme() -> Bool {
  finite failed _ or positive failed _ or direct.step_count failed _
}

// Returns the cycle that repeats while the crystal's current peaks at `amplitude` amps.
pub fn repeating_cycle(oscillator: Oscillator, amplitude: F64) -> Cycle fails Unresolvable {
  claim if fails { has_met_extreme() }
  claim if succeeds {
    result.gate_swing.is_finite() and result.drain_swing.is_finite()
  }

  find_cycle(oscillator, amplitude, sized_for: amplitude, held_level: none)
}

// Returns an amplitude's relative growth per second, and fails if it would move away from the kick
// by a cycle that the circuit doesn't follow. A search also tries amplitudes beyond the settled
// one, which the circuit never reaches, so it doesn't matter whether those alternate.
pub fn growth_rate(oscillator: Oscillator, amplitude: F64) -> F64 fails Unresolvable | Subharmonic {
  claim if succeeds {
    repeating_cycle(oscillator, amplitude) returns found
      and identical(result, found.growth_rate)
      and not (found.alternates and result > 0.0 and amplitude >= oscillator.circuit.kick)
  }

  repeating = repeating_cycle(oscillator, amplitude)
  if repeating.alternates {
    kick = oscillator.circuit.kick
    is_reached = if repeating.growth_rate > 0.0 {
      kick <= amplitude
    } else {
      oscillator.noise() < amplitude <= kick
    }

    if is_reached { fail Subharmonic {} }
  }

  repeating.growth_rate
}

// Returns the cycle at `amplitude` amps while the gate's charge is still at `gate_level`. Up to
// twice `usual_amplitude`, it takes that amplitude's steps, so that close cycles can be
// differenced.
pub fn cycle_at_level(
  oscillator: Oscillator,
  amplitude: F64,
  gate_level: F64,
  usual_amplitude: F64,
) -> Cycle fails Unresolvable {
  claim if fails { has_met_extreme() }

  sized_for = max(usual_amplitude, amplitude / 2.0)
  find_cycle(oscillator, amplitude, sized_for, held_level: gate_level)
}

// Finds a cycle with the network that suits the circuit. Its gate is at `held_level`, or if there's
// none, at the level that repeats. Only a direct network sizes its steps for an amplitude.
fn find_cycle(oscillator: Oscillator, amplitude: F64, sized_for: F64, held_level: F64?) -> Cycle
    fails Unresolvable {
  claim if fails { has_met_extreme() }

  scale = voltage_scale(oscillator, amplitude)
  if oscillator.circuit.is_damped() {
    network = DampedNetwork.new(oscillator, amplitude, oscillator.frequency, scale)
    tuned_cycle(oscillator, network, scale, held_level)
  } else {
    tuned_cycle(oscillator, DirectNetwork.new(oscillator, amplitude, sized_for), scale, held_level)
  }
}

// Searches for the frequency that a network pulls the crystal to, and measures its cycle there.
fn tuned_cycle<N: Network>(
  oscillator: Oscillator,
  take untuned: N,
  scale: F64,
  held_level: F64?,
) -> Cycle fails Unresolvable {
  claim if fails { has_met_extreme() }

  var network = take untuned
  var start = network.start_at_rest(), gate_level = held_level else oscillator.bias
  var stride = scale
  frequency = pierce.resonance(oscillator.crystal, oscillator.frequency, tried => {
    network.retune(tried)
    if held_level is some(held) { return network.settle(held, edit start).reactance }

    // The gate's charge repeats when the feedback resistor has no voltage across it on average.
    // Each gate level that's tried needs its own search for a start that repeats.
    var reactance = 0.0
    gate_level = roots.zero_near(gate_level, stride, scale * repeat_tolerance, level => {
      readings = network.settle(level, edit start)
      reactance = readings.reactance
      readings.mean_feedback_voltage
    })

    stride = positive(retuning_stride * scale)
    reactance
  })

  network.retune(frequency)
  network.measure(gate_level, start)
}
