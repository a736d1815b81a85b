// Works out one corner's outcome from the model.

import tasks
import ./model/by_amplitude
import ./model/by_time { Bias }
import ./model/cycle { Cycle }
import ./model/envelope { Envelope, begins_with }
import ./model/growth { Subharmonic }
import ./model/lag { Jacobian, LagState }
import ./model/parts { Crystal }
import ./model/pierce { Oscillator }
import ./model/reason { Reason }
import ./model/roots { Unresolvable, finite }
import ./outcome { Inconclusive, Outcome, Report }
import ./rules {
  corner_of, describes, follows_growth, has_gain_to_start, has_seen, has_seen_reason, is_outcome_of,
  is_plainly_dead, keeps_rules, larger, power_at, settles_beyond_sweep, stops_growing_at,
}

// Returns a corner's report, or else the reason that it can't have one.
pub fn outcome_for(oscillator: Oscillator) -> Outcome fails Unresolvable | NoAnswer {
  claim if succeeds { identical(corner_of(result), oscillator.corner) }
  claim if succeeds {
    is_outcome_of(result, oscillator) and has_seen_reason(result)
  }

  claim if succeeds and result is :reported(report) { keeps_rules(report, oscillator.crystal) }

  claim if is_plainly_dead(oscillator) { succeeds }
  claim if fails NoAnswer(_) { take_turns failed _ }
  claim if fails Unresolvable(_) { growth.has_met_extreme() }

  Outcome.reported(simulate_corner(oscillator)) catch Reason(reason) {
    Outcome.inconclusive(Inconclusive {
      corner: oscillator.corner,
      transconductance: oscillator.transconductance(),
      loop_gain: oscillator.loop_gain(),
      reason,
    })
  }
}

fn simulate_corner(oscillator: Oscillator) -> Report fails Unresolvable | Reason | NoAnswer {
  claim if succeeds { identical(result.corner, oscillator.corner) }
  claim if succeeds { keeps_rules(result, oscillator.crystal) }
  claim if succeeds and result.startup is :starts_after(_) { Jacobian.is_stable returned true }
  claim if succeeds { describes(result, oscillator) }
  claim if succeeds { follows_growth(result, oscillator) }
  claim if is_plainly_dead(oscillator) { succeeds }
  claim if fails NoAnswer(_) { take_turns failed _ }
  claim if fails Unresolvable(_) { growth.has_met_extreme() }
  claim if fails Reason(reason) { has_seen(reason) }
  claim if fails Reason(:sweep_too_short) { settles_beyond_sweep(oscillator) }
  claim if fails Reason(_) { has_gain_to_start(oscillator) }

  silent = silent_report(oscillator)
  if silent.loop_gain < 1.0 { return silent }

  noise = oscillator.noise()
  start = max(oscillator.circuit.kick, noise)
  found = by_amplitude.trace(
    noise,
    start,
    amplitude => growth.growth_rate(oscillator, amplitude),
    take_turns,
  ) catch Subharmonic(_) {
    fail Reason.subharmonic
  }

  kept_up = found else return Report { ..silent, startup: :stalls }

  amplitude = kept_up.settled_amplitude
  prove identical(start, larger(oscillator.circuit.kick, noise))
  prove stops_growing_at(oscillator, amplitude)
  (settled, at_rest) = stable_cycle(oscillator, amplitude)
  traced = follow_bias(oscillator, kept_up, noise, settled, at_rest)
  report = started_report(silent, traced, settled, oscillator.crystal)

  // This comes last, since it's only for a corner that would otherwise get a time.
  if oscillator.curve.is_too_short_for(settled.gate.low, settled.gate.high) {
    fail Reason.sweep_too_short
  }

  report
}

// Returns the cycle at an amplitude where growth ends, and how the bias and the amplitude react
// there. It fails if a small disturbance would take the circuit away from that cycle.
fn stable_cycle(oscillator: Oscillator, amplitude: F64) -> (Cycle, Jacobian)
    fails Unresolvable | Reason {
  settled = growth.repeating_cycle(oscillator, amplitude)
  if settled.alternates { fail Reason.subharmonic }

  at_rest = Jacobian.at_rest(state => lagging_slope(oscillator, amplitude, settled, state))
  if not at_rest.is_stable() { fail Reason.squegs }
  (settled, at_rest)
}

// Corrects an envelope that was traced as if the bias kept up, for the time that the bias really
// takes.
fn follow_bias(
  oscillator: Oscillator,
  take kept_up: Envelope,
  noise: F64,
  settled: Cycle,
  at_rest: Jacobian,
) -> Envelope fails Unresolvable | Reason | NoAnswer {
  spec start = (old kept_up).samples[0].amplitude

  claim if succeeds {
    identical(result.settled_amplitude, kept_up.settled_amplitude)
  }

  claim if succeeds and begins_with(kept_up.samples, start) { begins_with(result.samples, start) }
  claim if fails NoAnswer(_) { take_turns failed _ }
  claim if fails Unresolvable(_) { growth.has_met_extreme() }
  claim if fails Reason(reason) { reason is :squegs }
  claim if fails Reason(reason) { has_seen(reason) }

  amplitude = kept_up.settled_amplitude
  bias = Bias {
    time_constant: oscillator.bias_time_constant(),
    resting_level: (oscillator.bias - settled.gate_level) / settled.gate_swing,
    at_rest,
  }

  by_time.with_bias(kept_up, bias, noise, oscillator.unsustainable_amplitude(), state => {
    take_turns()
    lagging_slope(oscillator, amplitude, settled, state)
  })
}

// Returns how fast `state` changes, for an oscillator that settles at `amplitude` with that cycle.
fn lagging_slope(
  oscillator: Oscillator,
  amplitude: F64,
  settled: Cycle,
  state: LagState,
) -> LagState fails Unresolvable {
  gate_level = settled.gate_level + state.level * settled.gate_swing
  now = growth.cycle_at_level(oscillator, amplitude * state.amplitude.exp(), gate_level, amplitude)
  LagState { amplitude: now.growth_rate, level: now.level_rate / settled.gate_swing }
}

// Returns the report that a corner gets if it never starts.
fn silent_report(oscillator: Oscillator) -> Report fails Unresolvable {
  claim if succeeds {
    result.drive_level == power_at(result.settled_amplitude, oscillator.crystal)
  }

  Report {
    corner: oscillator.corner,
    transconductance: finite(oscillator.transconductance()),
    loop_gain: finite(oscillator.loop_gain()),
    startup: :never_starts,
    settled_amplitude: 0.0,
    gate_swing: 0.0,
    drain_swing: 0.0,
    drive_level: 0.0,
    peak_drive_level: 0.0,
    is_overdriven: false,
    envelope: [],
  }
}

// Fills in a corner's silent report with how it starts and settles.
fn started_report(silent: Report, take traced: Envelope, settled: Cycle, crystal: Crystal) -> Report
    fails Unresolvable {
  drive_level = finite(crystal.power(traced.settled_amplitude))
  peak_drive_level = peak_power(traced, crystal)
  Report {
    ..silent,
    startup: :starts_after(traced.startup_time()),
    settled_amplitude: traced.settled_amplitude,
    gate_swing: settled.gate_swing,
    drain_swing: settled.drain_swing,
    drive_level,
    peak_drive_level,
    is_overdriven: drive_level > crystal.max_drive_level,
    envelope: traced.samples,
  }
}

fn peak_power(traced: Envelope, crystal: Crystal) -> F64 fails Unresolvable {
  claim if fails { growth.has_met_extreme() }
  claim if succeeds { result.is_finite() and traced.settled_amplitude.is_finite() }
  claim if succeeds { power_at(traced.settled_amplitude, crystal) <= result }
  claim if succeeds {
    every sample in traced.samples { power_at(sample.amplitude, crystal) <= result }
  }

  peak = finite(traced.peak_amplitude())
  proof parts.power_keeps_order(crystal, traced.settled_amplitude, peak)
  prove every sample in traced.samples {
    crystal.power(sample.amplitude) <= crystal.power(peak)
  } by {
    parts.power_keeps_order(crystal, sample.amplitude, peak)
  }

  finite(crystal.power(peak))
}

// Lets the other corners run, and fails if the call has been canceled.
pub fn take_turns() fails NoAnswer {
  if not tasks.yield_now() { fail NoAnswer {} }
}
