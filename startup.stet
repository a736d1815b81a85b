// Simulates how a Pierce crystal oscillator starts up, at corners of supply and temperature.

import tasks
import ./model/by_amplitude
import ./model/by_time
import ./model/curve { BadCurve, Curve }
import ./model/cycle { Cycle }
import ./model/envelope { Envelope }
import ./model/growth
import ./model/lag { Jacobian, LagState }
import ./model/parts { Amplifier, Circuit, Corner, Crystal, NotNegative }
import ./model/pierce { Oscillator }
import ./model/reason { Reason }
import ./model/roots { Unresolvable, finite }
import ./outcome { Inconclusive, Outcome, Report }
import ./rules {
  answer_corners, corner_of, describes, follows_growth, has_gain_to_start, has_seen,
  has_seen_reason, is_outcome_of, is_plainly_dead, is_safe, is_trial_of, keeps_rules, larger,
  oscillator_at, power_at, settles_beyond_sweep, stops_growing_at,
}
import ./trial { Choice, Limits, Trial }

// The tasks share the caller's thread, so more of them at once would only take more memory.
const max_tasks = 16

// Why there are no outcomes. If several corners have a problem, it's the first of them that's
// named.
pub type Problem =
  // The amplifier's current curve can't be used.
  | bad_curve(BadCurve)
  // The numbers are too extreme to simulate at the corner with this index.
  | unresolvable(Size)
  // The call was canceled before every corner had finished.
  | canceled

Problem is Shown {
  fn text(self) -> Text {
    match self {
      :bad_curve(fault) => "{fault}"
      :unresolvable(index) =>
        "the corner at index {index} is too extreme to simulate, so check the units"
      :canceled => "the simulation was canceled"
    }
  }
}

// Why there's no choice of resistor, and no trials.
pub type ChoiceProblem =
  // The amplifier's current curve can't be used.
  | bad_curve(BadCurve)
  // The numbers are too extreme to simulate. This is the first such trial, and its first such
  // corner.
  | unresolvable(TrialCorner)
  // The call was canceled before every trial had finished.
  | canceled

// The indexes of a trial and of one of its corners.
pub data TrialCorner { trial: Size, corner: Size }

ChoiceProblem is Shown {
  fn text(self) -> Text {
    match self {
      :bad_curve(fault) => "{fault}"
      :unresolvable(place) =>
        "in the trial at index {place.trial}, {Problem.unresolvable(place.corner)}"
      :canceled => "{Problem.canceled}"
    }
  }
}

// The corner with this index is too extreme to simulate.
data ExtremeCorner { index: Size }

// Simulates each corner's start-up as a task of its own, and returns an outcome for each, in order.
export fn simulate_corners(
  circuit: Circuit,
  crystal: Crystal,
  amplifier: Amplifier,
  corners: [Corner],
) waits -> List<Outcome> fails Problem {
  // One outcome for each corner, in the order that they were given.
  claim if succeeds { result.size == corners.size }
  claim if succeeds {
    every i in 0..corners.size { identical(corner_of(result[i]), corners[i]) }
  }

  claim if succeeds {
    every outcome in result {
      if outcome is :reported(report) { keeps_rules(report, crystal) }
    }
  }

  claim if succeeds {
    every outcome in result { has_seen_reason(outcome) }
  }

  // Each outcome was worked out from the caller's parts, at its own corner.
  claim if succeeds {
    every i in 0..corners.size {
      oscillator_at(circuit, crystal, amplifier, corners[i]) returns oscillator
        and oscillator.is_made_of(circuit, crystal, amplifier, corners[i])
        and is_outcome_of(result[i], oscillator)
    }
  }

  // No time or drive level comes from a settled swing past a short end of the caller's sweep.
  claim if succeeds {
    every i in 0..corners.size {
      if result[i] is :reported(report) and report.startup is :starts_after(_) {
        oscillator_at(circuit, crystal, amplifier, corners[i]) returns oscillator
          and growth.repeating_cycle(oscillator, report.settled_amplitude) returns settled
          and not curve.passes_short_end(amplifier, corners[i], settled.gate.low, settled.gate.high)
      }
    }
  }

  // Nothing that a circuit does at one corner costs the caller the other corners.
  claim if fails problem { problem is :bad_curve(_) | :unresolvable(_) | :canceled }

  // A call fails only for the reason that it gives.
  claim if fails :bad_curve(fault) { curve.has_fault(amplifier, fault) }
  claim if fails :canceled { take_turns failed _ }
  claim if fails :unresolvable(index) { index < corners.size and growth.has_met_extreme() }

  // The corner that's named is never one that should have been reported as never starting.
  claim if fails :unresolvable(index) {
    if oscillator_at(circuit, crystal, amplifier, corners[index]) returns oscillator {
      not is_plainly_dead(oscillator)
    }
  }

  measured = Curve.new(amplifier) catch fault { fail Problem.bad_curve(fault) }
  outcomes = try_corners(circuit, crystal, amplifier, measured, corners) catch _ {
    fail Problem.canceled
  }

  all_resolved(outcomes) catch extreme { fail Problem.unresolvable(extreme.index) }
}

// Tries each resistance as the circuit's series resistor, in place of its own, and chooses the one
// that meets the limits at every corner with the most headroom.
export fn choose_resistor(
  circuit: Circuit,
  crystal: Crystal,
  amplifier: Amplifier,
  corners: [Corner],
  resistances: [NotNegative],
  limits: Limits,
) waits -> Choice fails ChoiceProblem {
  require corners.size > 0, "there must be a corner, or any resistor would pass"
  require circuit.pin_capacitance > 0.0 or resistances.all(resistance => resistance == 0.0),
    "a series resistor needs a pin capacitance above zero"

  // One trial for each resistance, in the order that they were given.
  claim if succeeds {
    result.trials.size == resistances.size
      and every i in 0..resistances.size { identical(result.trials[i].resistance, resistances[i]) }
  }

  claim if succeeds {
    every tried in result.trials { answer_corners(tried.outcomes, corners, crystal) }
  }

  claim if succeeds {
    every tried in result.trials { is_trial_of(tried, circuit, crystal, amplifier, corners) }
  }

  claim if succeeds {
    every tried in result.trials {
      trial.is_verdict_on(tried.verdict, tried.outcomes, crystal, limits)
    }
  }

  claim if succeeds { trial.is_best(result.chosen, result.trials) }

  // The lab is never told to fit a resistor that leaves any corner dead, marginal, overdriven,
  // surging or unknown.
  claim if succeeds and result.chosen is some(best) {
    every i in 0..corners.size { is_safe(result.trials[best].outcomes[i], crystal, limits) }
  }

  // A call fails only for the reason that it gives.
  claim if fails :bad_curve(fault) { curve.has_fault(amplifier, fault) }
  claim if fails :canceled { take_turns failed _ }
  claim if fails :unresolvable(place) {
    place.trial < resistances.size and place.corner < corners.size and growth.has_met_extreme()
  }

  measured = Curve.new(amplifier) catch fault { fail ChoiceProblem.bad_curve(fault) }

  // The trials go one at a time, so the first that's too extreme is the one that's named.
  var trials = List<Trial>()
  for index, resistance in resistances {
    fitted = Circuit { ..circuit, series_resistance: resistance }
    tried = {
      take_turns()
      try_corners(fitted, crystal, amplifier, measured, corners)
    } catch _ {
      fail ChoiceProblem.canceled
    }

    outcomes = all_resolved(tried) catch extreme {
      fail ChoiceProblem.unresolvable(TrialCorner { trial: index, corner: extreme.index })
    }

    trials.push(Trial { resistance, outcomes, verdict: trial.judge(outcomes, crystal, limits) })
  }

  Choice { trials, chosen: trial.best_of(trials) }
}

// Simulates each corner as a task of its own. One that's too extreme gives none, since if its task
// failed, the quickest would be named. `measured` is the amplifier's curve.
fn try_corners(
  circuit: Circuit,
  crystal: Crystal,
  amplifier: Amplifier,
  measured: Curve,
  corners: [Corner],
) -> List<Outcome?> fails NoAnswer {
  claim if succeeds { result.size == corners.size }
  claim if succeeds {
    every i in 0..corners.size {
      if result[i] is some(outcome) {
        identical(corner_of(outcome), corners[i]) and has_seen_reason(outcome)
      }
    }
  }

  claim if succeeds {
    every i in 0..corners.size {
      if result[i] is some(:reported(report)) { keeps_rules(report, crystal) }
    }
  }

  claim if succeeds and measured.is_measured_by(amplifier) {
    every i in 0..corners.size {
      if result[i] is some(outcome) {
        Oscillator.new(circuit, crystal, amplifier, measured, corners[i]) returns oscillator
          and oscillator.is_made_of(circuit, crystal, amplifier, corners[i])
          and is_outcome_of(outcome, oscillator)
      }
    }
  }

  claim if succeeds {
    every i in 0..corners.size {
      if result[i] is none { growth.has_met_extreme() }
    }
  }

  claim if succeeds {
    every i in 0..corners.size {
      if result[i] is none
          and Oscillator.new(circuit, crystal, amplifier, measured, corners[i]) returns oscillator {
        not is_plainly_dead(oscillator)
      }
    }
  }

  claim if fails { take_turns failed _ }

  tasks.map_index(corners.size, max_tasks, index => {
    some(
      outcome_for(Oscillator.new(circuit, crystal, amplifier, measured, corners[index]))
    ) catch Unresolvable(_) {
      none
    }
  })
}

// Returns the outcomes, or names the first corner that has none.
fn all_resolved(outcomes: [Outcome?]) -> List<Outcome> fails ExtremeCorner {
  claim if succeeds {
    result.size == outcomes.size and every i in 0..outcomes.size {
      outcomes[i] is some(outcome) and identical(result[i], outcome)
    }
  }

  claim if fails first {
    first.index < outcomes.size
      and outcomes[first.index] is none
      and every i in 0..first.index { outcomes[i] is not none }
  }

  var resolved = List<Outcome>()
  for index, outcome in outcomes { resolved.push(outcome else fail ExtremeCorner { index }) }
  resolved
}

// Returns a corner's report, or else the reason that it can't have one.
fn outcome_for(oscillator: Oscillator) -> Outcome fails Unresolvable | NoAnswer {
  claim if succeeds { identical(corner_of(result), oscillator.corner) }
  claim if succeeds {
    is_outcome_of(result, oscillator) and has_seen_reason(result)
  }

  claim if succeeds and result is :reported(report) { keeps_rules(report, oscillator.crystal) }

  claim if is_plainly_dead(oscillator) { succeeds }
  claim if fails NoAnswer(_) { take_turns failed _ }
  claim if fails Unresolvable(_) { growth.has_met_extreme() }

  Outcome.reported(simulate_corner(oscillator)) catch Reason(reason) {
    Outcome.inconclusive(Inconclusive {
      corner: oscillator.corner,
      transconductance: oscillator.transconductance(),
      loop_gain: oscillator.loop_gain(),
      reason,
    })
  }
}

fn simulate_corner(oscillator: Oscillator) -> Report fails Unresolvable | Reason | NoAnswer {
  claim if succeeds { identical(result.corner, oscillator.corner) }
  claim if succeeds { keeps_rules(result, oscillator.crystal) }
  claim if succeeds and result.startup is :starts_after(_) { Jacobian.is_stable returned true }
  claim if succeeds { describes(result, oscillator) }
  claim if succeeds { follows_growth(result, oscillator) }
  claim if is_plainly_dead(oscillator) { succeeds }
  claim if fails NoAnswer(_) { take_turns failed _ }
  claim if fails Unresolvable(_) { growth.has_met_extreme() }
  claim if fails Reason(reason) { has_seen(reason) }
  claim if fails Reason(:sweep_too_short) { settles_beyond_sweep(oscillator) }
  claim if fails Reason(_) { has_gain_to_start(oscillator) }

  silent = Report {
    corner: oscillator.corner,
    transconductance: finite(oscillator.transconductance()),
    loop_gain: finite(oscillator.loop_gain()),
    startup: :never_starts,
    settled_amplitude: 0.0,
    gate_swing: 0.0,
    drain_swing: 0.0,
    drive_level: 0.0,
    peak_drive_level: 0.0,
    is_overdriven: false,
    envelope: [],
  }

  if silent.loop_gain < 1.0 { return silent }

  noise = oscillator.noise()
  start = max(oscillator.circuit.kick, noise)
  var traced = by_amplitude.trace(
    noise,
    start,
    amplitude => growth.growth_rate(oscillator, amplitude),
    take_turns,
  ) else return Report { ..silent, startup: :stalls }

  amplitude = traced.settled_amplitude
  prove identical(start, larger(oscillator.circuit.kick, noise))
  prove stops_growing_at(oscillator, amplitude)
  settled = growth.repeating_cycle(oscillator, amplitude)
  if settled.alternates { fail Reason.subharmonic }

  at_rest = Jacobian.at_rest(state => lagging_slope(oscillator, amplitude, settled, state))
  if not at_rest.is_stable() { fail Reason.squegs }

  resting_level = (oscillator.bias - settled.gate_level) / settled.gate_swing
  if not by_time.bias_keeps_up(traced, oscillator.bias_time_constant(), at_rest, noise) {
    traced = by_time.with_lag(traced, resting_level, state => {
      take_turns()
      lagging_slope(oscillator, amplitude, settled, state)
    })
  } else if noise < start < oscillator.unsustainable_amplitude() {
    traced = by_time.with_first_surge(
      traced,
      resting_level,
      oscillator.bias_time_constant(),
      state => {
        take_turns()
        lagging_slope(oscillator, amplitude, settled, state)
      },
    )
  }

  drive_level = finite(oscillator.crystal.power(amplitude))
  peak_drive_level = peak_power(traced, oscillator.crystal)

  // This comes last, since it's only for a corner that would otherwise get a time.
  if oscillator.curve.is_too_short_for(settled.gate.low, settled.gate.high) {
    fail Reason.sweep_too_short
  }

  Report {
    ..silent,
    startup: :starts_after(traced.startup_time()),
    settled_amplitude: amplitude,
    gate_swing: settled.gate_swing,
    drain_swing: settled.drain_swing,
    drive_level,
    peak_drive_level,
    is_overdriven: drive_level > oscillator.crystal.max_drive_level,
    envelope: traced.samples,
  }
}

fn peak_power(traced: Envelope, crystal: Crystal) -> F64 fails Unresolvable {
  claim if fails { growth.has_met_extreme() }
  claim if succeeds { result.is_finite() and traced.settled_amplitude.is_finite() }
  claim if succeeds { power_at(traced.settled_amplitude, crystal) <= result }
  claim if succeeds {
    every sample in traced.samples { power_at(sample.amplitude, crystal) <= result }
  }

  peak = finite(traced.peak_amplitude())
  proof parts.power_keeps_order(crystal, traced.settled_amplitude, peak)
  prove every sample in traced.samples {
    crystal.power(sample.amplitude) <= crystal.power(peak)
  } by {
    parts.power_keeps_order(crystal, sample.amplitude, peak)
  }

  finite(crystal.power(peak))
}

// Lets the other corners run, and fails if the call has been canceled.
fn take_turns() fails NoAnswer {
  if not tasks.yield_now() { fail NoAnswer {} }
}

// Returns how fast `state` changes, for an oscillator that settles at `amplitude` with that cycle.
fn lagging_slope(
  oscillator: Oscillator,
  amplitude: F64,
  settled: Cycle,
  state: LagState,
) -> LagState fails Unresolvable {
  gate_level = settled.gate_level + state.level * settled.gate_swing
  now = growth.cycle_at_level(oscillator, amplitude * state.amplitude.exp(), gate_level, amplitude)
  LagState { amplitude: now.growth_rate, level: now.level_rate / settled.gate_swing }
}
