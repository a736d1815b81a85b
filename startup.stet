// Simulates how a Pierce crystal oscillator starts up, at corners of supply and temperature.

import tasks
import ./model/by_amplitude
import ./model/by_time
import ./model/curve { BadCurve, Curve }
import ./model/cycle { Cycle }
import ./model/envelope { Envelope }
import ./model/growth
import ./model/lag { Jacobian, LagState }
import ./model/parts { Amplifier, Circuit, Corner, Crystal, NotNegative }
import ./model/pierce { Oscillator }
import ./model/reason { Reason }
import ./model/roots { Unresolvable, finite }
import ./outcome { Inconclusive, Outcome, Report }
import ./trial { Choice, Limits, Trial }

// The tasks share the caller's thread, so more of them at once would only take more memory.
const max_tasks = 16

// Why there are no outcomes. If several corners have a problem, it's the first of them that's
// named.
pub type Problem =
  // The amplifier's current curve can't be used.
  | bad_curve(BadCurve)
  // The numbers are too extreme to simulate at the corner with this index.
  | unresolvable(Size)
  // The call was canceled before every corner had finished.
  | canceled

Problem is Shown {
  fn text(self) -> Text {
    match self {
      :bad_curve(fault) => "{fault}"
      :unresolvable(index) =>
        "the corner at index {index} is too extreme to simulate, so check the units"
      :canceled => "the simulation was canceled"
    }
  }
}

// Why there's no choice of resistor, and no trials.
pub type ChoiceProblem =
  // The amplifier's current curve can't be used.
  | bad_curve(BadCurve)
  // The numbers are too extreme to simulate. This is the first such trial, and its first such
  // corner.
  | unresolvable(TrialCorner)
  // The call was canceled before every trial had finished.
  | canceled

// The indexes of a trial and of one of its corners.
pub data TrialCorner { trial: Size, corner: Size }

ChoiceProblem is Shown {
  fn text(self) -> Text {
    match self {
      :bad_curve(fault) => "{fault}"
      :unresolvable(place) =>
        "in the trial at index {place.trial}, {Problem.unresolvable(place.corner)}"
      :canceled => "{Problem.canceled}"
    }
  }
}

// The corner with this index is too extreme to simulate.
data ExtremeCorner { index: Size }

spec fn corner_of(outcome: Outcome) -> Corner {
  match outcome {
    :reported(report) => report.corner
    :inconclusive(inconclusive) => inconclusive.corner
  }
}

// A loop gain below one is reported as never starting, and nothing else is.
spec fn follows_gain_rule(report: Report) -> Bool {
  (report.startup is :never_starts) == (report.loop_gain < 1.0)
}

// A time is the first simulated instant at ninety percent of the settled amplitude.
spec fn follows_time_rule(report: Report) -> Bool {
  match report.startup {
    :starts_after(seconds) =>
      envelope.first_reaches(report.envelope, 0.9 * report.settled_amplitude, seconds)
    :never_starts | :stalls => report.settled_amplitude == 0.0 and report.envelope.is_empty()
  }
}

spec fn power_at(amplitude: F64, crystal: Crystal) -> F64 {
  amplitude * amplitude * crystal.resistance / 2.0
}

// The drive level is the settled current's power in the crystal, and it's flagged over the rating.
spec fn follows_drive_rule(report: Report, crystal: Crystal) -> Bool {
  report.drive_level == power_at(report.settled_amplitude, crystal)
    and report.is_overdriven == (report.drive_level > crystal.max_drive_level)
}

// The peak is never below the power at the settled amplitude or at a sample. It's zero for a corner
// that doesn't start.
spec fn follows_peak_rule(report: Report, crystal: Crystal) -> Bool {
  (report.startup is :starts_after(_) or report.peak_drive_level == 0.0)
    and report.drive_level <= report.peak_drive_level
    and every sample in report.envelope {
      power_at(sample.amplitude, crystal) <= report.peak_drive_level
    }
}

// A corner that looks good really has gain, an amplitude, a time and a safe drive level. A NaN
// would slip past each of the rules' comparisons, but not past these.
spec fn is_no_false_pass(report: Report, crystal: Crystal) -> Bool {
  (report.is_overdriven or report.drive_level <= crystal.max_drive_level)
    and if report.startup is :starts_after(seconds) {
      report.loop_gain >= 1.0
        and report.settled_amplitude > 0.0
        and seconds.is_finite()
        and seconds >= 0.0
    } else {
      true
    }
}

spec fn has_only_finite_numbers(report: Report) -> Bool {
  report.transconductance.is_finite()
    and report.loop_gain.is_finite()
    and report.settled_amplitude.is_finite()
    and report.drive_level.is_finite()
    and report.peak_drive_level.is_finite()
    and report.gate_swing.is_finite()
    and report.drain_swing.is_finite()
    and every sample in report.envelope { sample.time.is_finite() and sample.amplitude.is_finite() }
}

// A report's numbers are this oscillator's, and a corner that doesn't start has no swings.
spec fn describes(report: Report, oscillator: Oscillator) -> Bool {
  opaque
  identical(report.transconductance, oscillator.transconductance())
    and identical(report.loop_gain, oscillator.loop_gain())
    and if report.startup is :starts_after(_) {
      growth.repeating_cycle(oscillator, report.settled_amplitude) returns settled
        and not settled.alternates
        and not oscillator.curve.is_too_short_for(settled.gate.low, settled.gate.high)
        and identical(report.gate_swing, settled.gate_swing)
        and identical(report.drain_swing, settled.drain_swing)
    } else {
      report.gate_swing == 0.0 and report.drain_swing == 0.0
    }
}

spec fn grows(oscillator: Oscillator, amplitude: F64) -> Bool {
  growth.growth_rate(oscillator, amplitude) returns rate and rate > 0.0
}

spec fn holds_or_dies(oscillator: Oscillator, amplitude: F64) -> Bool {
  growth.growth_rate(oscillator, amplitude) returns rate and rate <= 0.0
}

// Whether growth ends within the last hundredth of this amplitude, or the last tenth if the kick is
// already past that hundredth.
spec fn stops_growing_at(oscillator: Oscillator, settled: F64) -> Bool {
  opaque
  holds_or_dies(oscillator, settled)
    and (0.99 * settled <= oscillator.circuit.kick or grows(oscillator, 0.99 * settled))
    and any amplitude: F64 {
      by_amplitude.is_just_under(amplitude, settled) and grows(oscillator, amplitude)
    }
}

spec fn larger(kick: F64, noise: F64) -> F64 {
  if kick > noise { kick } else { noise }
}

// A corner that starts begins at the kick or its own noise, and settles clear of the noise. If it
// begins below the last hundredth of its settled amplitude, it grows, and stops growing within
// that. One that stalls stops growing while it's still in the noise.
spec fn follows_growth(report: Report, oscillator: Oscillator) -> Bool {
  opaque
  (kick, settled) = (oscillator.circuit.kick, report.settled_amplitude)
  match report.startup {
    :starts_after(_) => oscillator.noise() returns noise
      and envelope.begins_with(report.envelope, larger(kick, noise))
      and noise < 0.9 * settled
      and stops_growing_at(oscillator, settled)
      and (0.99 * settled <= kick or grows(oscillator, larger(kick, noise)))
    :stalls => oscillator.noise() returns noise and any amplitude: F64 {
      by_amplitude.is_in_noise(amplitude, noise) and holds_or_dies(oscillator, amplitude)
    }
    :never_starts => true
  }
}

spec fn has_gain_to_start(oscillator: Oscillator) -> Bool {
  oscillator.transconductance().is_finite()
    and oscillator.loop_gain().is_finite()
    and oscillator.loop_gain() >= 1.0
}

// Whether the oscillator's gate goes past a short end of its curve at this amplitude.
spec fn outruns_sweep(oscillator: Oscillator, amplitude: F64) -> Bool {
  growth.repeating_cycle(oscillator, amplitude) returns settled
    and oscillator.curve.is_too_short_for(settled.gate.low, settled.gate.high)
}

// Whether it does so at an amplitude where it stops growing.
spec fn settles_beyond_sweep(oscillator: Oscillator) -> Bool {
  opaque
  any amplitude: F64 {
    stops_growing_at(oscillator, amplitude) and outruns_sweep(oscillator, amplitude)
  }
}

// An outcome was worked out for this oscillator. One with too little gain is never inconclusive.
spec fn is_outcome_of(outcome: Outcome, oscillator: Oscillator) -> Bool {
  opaque
  match outcome {
    :reported(report) => describes(report, oscillator) and follows_growth(report, oscillator)
    :inconclusive(inconclusive) => has_gain_to_start(oscillator)
      and identical(inconclusive.transconductance, oscillator.transconductance())
      and identical(inconclusive.loop_gain, oscillator.loop_gain())
      and (inconclusive.reason is not :sweep_too_short or settles_beyond_sweep(oscillator))
  }
}

spec fn is_plainly_dead(oscillator: Oscillator) -> Bool {
  opaque
  oscillator.transconductance().is_finite()
    and oscillator.loop_gain().is_finite()
    and oscillator.loop_gain() < 1.0
}

// Whether one of the tests for this reason has failed.
spec fn has_seen(reason: Reason) -> Bool {
  match reason {
    :squegs => Jacobian.is_stable returned false
      or by_time.with_lag failed _
      or by_time.with_first_surge failed _
    :subharmonic => growth.repeating_cycle returned Cycle { alternates: true, .. }
    :sweep_too_short => Curve.is_too_short_for returned true
  }
}

// Whether the simulation really met what an inconclusive corner gives as its reason.
spec fn has_seen_reason(outcome: Outcome) -> Bool {
  match outcome {
    :reported(_) => true
    :inconclusive(inconclusive) => has_seen(inconclusive.reason)
  }
}

// Simulates each corner's start-up as a task of its own, and returns an outcome for each, in order.
export fn simulate_corners(
  circuit: Circuit,
  crystal: Crystal,
  amplifier: Amplifier,
  corners: [Corner],
) waits -> List<Outcome> fails Problem {
  // One outcome for each corner, in the order that they were given.
  claim if succeeds { result.size == corners.size }
  claim if succeeds {
    every i in 0..corners.size { identical(corner_of(result[i]), corners[i]) }
  }

  claim if succeeds {
    every outcome in result {
      if outcome is :reported(report) { follows_gain_rule(report) }
    }
  }

  claim if succeeds {
    every outcome in result {
      if outcome is :reported(report) { follows_time_rule(report) }
    }
  }

  claim if succeeds {
    every outcome in result {
      if outcome is :reported(report) { follows_drive_rule(report, crystal) }
    }
  }

  claim if succeeds {
    every outcome in result {
      if outcome is :reported(report) { follows_peak_rule(report, crystal) }
    }
  }

  claim if succeeds {
    every outcome in result {
      if outcome is :reported(report) { is_no_false_pass(report, crystal) }
    }
  }

  claim if succeeds {
    every outcome in result {
      if outcome is :reported(report) { has_only_finite_numbers(report) }
    }
  }

  claim if succeeds {
    every outcome in result { has_seen_reason(outcome) }
  }

  // Each outcome was worked out from the caller's parts, at its own corner.
  claim if succeeds {
    every i in 0..corners.size {
      Oscillator.new(
        circuit,
        crystal,
        amplifier,
        Curve.new(amplifier),
        corners[i],
      ) returns oscillator
        and oscillator.is_made_of(circuit, crystal, amplifier, corners[i])
        and is_outcome_of(result[i], oscillator)
    }
  }

  // No time or drive level comes from a settled swing past a short end of the caller's sweep.
  claim if succeeds {
    every i in 0..corners.size {
      if result[i] is :reported(report) and report.startup is :starts_after(_) {
        Oscillator.new(
          circuit,
          crystal,
          amplifier,
          Curve.new(amplifier),
          corners[i],
        ) returns oscillator
          and growth.repeating_cycle(oscillator, report.settled_amplitude) returns settled
          and not curve.passes_short_end(amplifier, corners[i], settled.gate.low, settled.gate.high)
      }
    }
  }

  // Nothing that a circuit does at one corner costs the caller the other corners.
  claim if fails problem { problem is :bad_curve(_) | :unresolvable(_) | :canceled }

  // A call fails only for the reason that it gives.
  claim if fails :bad_curve(fault) { curve.has_fault(amplifier, fault) }
  claim if fails :canceled { take_turns failed _ }
  claim if fails :unresolvable(index) { index < corners.size and growth.has_met_extreme() }

  // The corner that's named is never one that should have been reported as never starting.
  claim if fails :unresolvable(index) {
    if Oscillator.new(
      circuit,
      crystal,
      amplifier,
      Curve.new(amplifier),
      corners[index],
    ) returns oscillator {
      not is_plainly_dead(oscillator)
    }
  }

  measured = Curve.new(amplifier) catch fault { fail Problem.bad_curve(fault) }
  outcomes = try_corners(circuit, crystal, amplifier, measured, corners) catch _ {
    fail Problem.canceled
  }

  all_resolved(outcomes) catch extreme { fail Problem.unresolvable(extreme.index) }
}

// Whether a corner starts within the limits, and the crystal never takes more than it's rated for.
spec fn is_safe(outcome: Outcome, crystal: Crystal, limits: Limits) -> Bool {
  outcome is :reported(report)
    and report.startup is :starts_after(seconds)
    and seconds <= limits.deadline
    and report.loop_gain >= limits.least_loop_gain
    and report.drain_swing >= limits.least_drain_swing
    and report.drive_level <= crystal.max_drive_level
    and not report.is_overdriven
    and report.peak_drive_level <= crystal.max_drive_level
    and every sample in report.envelope {
      power_at(sample.amplitude, crystal) <= crystal.max_drive_level
    }
}

// Whether there's an outcome for each corner, in order, and each report keeps the rules.
spec fn keep_rules(outcomes: [Outcome], corners: [Corner], crystal: Crystal) -> Bool {
  outcomes.size == corners.size and every i in 0..corners.size {
    identical(corner_of(outcomes[i]), corners[i])
      and if outcomes[i] is :reported(report) {
        follows_gain_rule(report)
          and follows_time_rule(report)
          and follows_drive_rule(report, crystal)
          and follows_peak_rule(report, crystal)
          and is_no_false_pass(report, crystal)
          and has_only_finite_numbers(report)
      } else {
        true
      }
  }
}

// Whether a trial's outcomes were worked out from these parts, with its resistor in the circuit.
spec fn is_trial_of(
  tried: Trial,
  circuit: Circuit,
  crystal: Crystal,
  amplifier: Amplifier,
  corners: [Corner],
) -> Bool {
  if tried.resistance > 0.0 and circuit.pin_capacitance == 0.0 { return false }

  fitted = Circuit { ..circuit, series_resistance: tried.resistance }
  every i in 0..corners.size {
    i < tried.outcomes.size
      and Oscillator.new(
        fitted,
        crystal,
        amplifier,
        Curve.new(amplifier),
        corners[i],
      ) returns oscillator
      and oscillator.is_made_of(fitted, crystal, amplifier, corners[i])
      and is_outcome_of(tried.outcomes[i], oscillator)
  }
}

// Tries each resistance as the circuit's series resistor, in place of its own, and chooses the one
// that meets the limits at every corner with the most headroom.
export fn choose_resistor(
  circuit: Circuit,
  crystal: Crystal,
  amplifier: Amplifier,
  corners: [Corner],
  resistances: [NotNegative],
  limits: Limits,
) waits -> Choice fails ChoiceProblem {
  require corners.size > 0, "there must be a corner, or any resistor would pass"
  require circuit.pin_capacitance > 0.0 or resistances.all(resistance => resistance == 0.0),
    "a series resistor needs a pin capacitance above zero"

  // One trial for each resistance, in the order that they were given.
  claim if succeeds {
    result.trials.size == resistances.size
      and every i in 0..resistances.size { identical(result.trials[i].resistance, resistances[i]) }
  }

  claim if succeeds {
    every tried in result.trials { keep_rules(tried.outcomes, corners, crystal) }
  }

  claim if succeeds {
    every tried in result.trials { is_trial_of(tried, circuit, crystal, amplifier, corners) }
  }

  claim if succeeds {
    every tried in result.trials {
      trial.is_verdict_on(tried.verdict, tried.outcomes, crystal, limits)
    }
  }

  claim if succeeds { trial.is_best(result.chosen, result.trials) }

  // The lab is never told to fit a resistor that leaves any corner dead, marginal, overdriven,
  // surging or unknown.
  claim if succeeds and result.chosen is some(best) {
    every i in 0..corners.size { is_safe(result.trials[best].outcomes[i], crystal, limits) }
  }

  // A call fails only for the reason that it gives.
  claim if fails :bad_curve(fault) { curve.has_fault(amplifier, fault) }
  claim if fails :canceled { take_turns failed _ }
  claim if fails :unresolvable(place) {
    place.trial < resistances.size and place.corner < corners.size and growth.has_met_extreme()
  }

  measured = Curve.new(amplifier) catch fault { fail ChoiceProblem.bad_curve(fault) }

  // The trials go one at a time, so the first that's too extreme is the one that's named.
  var trials = List<Trial>()
  for index, resistance in resistances {
    fitted = Circuit { ..circuit, series_resistance: resistance }
    tried = {
      take_turns()
      try_corners(fitted, crystal, amplifier, measured, corners)
    } catch _ {
      fail ChoiceProblem.canceled
    }

    outcomes = all_resolved(tried) catch extreme {
      fail ChoiceProblem.unresolvable(TrialCorner { trial: index, corner: extreme.index })
    }

    trials.push(Trial { resistance, outcomes, verdict: trial.judge(outcomes, crystal, limits) })
  }

  Choice { trials, chosen: trial.best_of(trials) }
}

// Simulates each corner as a task of its own. One that's too extreme gives none, since if its task
// failed, the quickest would be named. `measured` is the amplifier's curve.
fn try_corners(
  circuit: Circuit,
  crystal: Crystal,
  amplifier: Amplifier,
  measured: Curve,
  corners: [Corner],
) -> List<Outcome?> fails NoAnswer {
  claim if succeeds { result.size == corners.size }
  claim if succeeds {
    every i in 0..corners.size {
      if result[i] is some(outcome) {
        identical(corner_of(outcome), corners[i]) and has_seen_reason(outcome)
      }
    }
  }

  claim if succeeds {
    every i in 0..corners.size {
      if result[i] is some(:reported(report)) {
        follows_gain_rule(report)
          and follows_time_rule(report)
          and follows_drive_rule(report, crystal)
          and follows_peak_rule(report, crystal)
          and is_no_false_pass(report, crystal)
          and has_only_finite_numbers(report)
      }
    }
  }

  claim if succeeds and measured.is_measured_by(amplifier) {
    every i in 0..corners.size {
      if result[i] is some(outcome) {
        Oscillator.new(circuit, crystal, amplifier, measured, corners[i]) returns oscillator
          and oscillator.is_made_of(circuit, crystal, amplifier, corners[i])
          and is_outcome_of(outcome, oscillator)
      }
    }
  }

  claim if succeeds {
    every i in 0..corners.size {
      if result[i] is none { growth.has_met_extreme() }
    }
  }

  claim if succeeds {
    every i in 0..corners.size {
      if result[i] is none
          and Oscillator.new(circuit, crystal, amplifier, measured, corners[i]) returns oscillator {
        not is_plainly_dead(oscillator)
      }
    }
  }

  claim if fails { take_turns failed _ }

  tasks.map_index(corners.size, max_tasks, index => {
    some(
      outcome_for(Oscillator.new(circuit, crystal, amplifier, measured, corners[index]))
    ) catch Unresolvable(_) {
      none
    }
  })
}

// Returns the outcomes, or names the first corner that has none.
fn all_resolved(outcomes: [Outcome?]) -> List<Outcome> fails ExtremeCorner {
  claim if succeeds {
    result.size == outcomes.size and every i in 0..outcomes.size {
      outcomes[i] is some(outcome) and identical(result[i], outcome)
    }
  }

  claim if fails first {
    first.index < outcomes.size
      and outcomes[first.index] is none
      and every i in 0..first.index { outcomes[i] is not none }
  }

  var resolved = List<Outcome>()
  for index, outcome in outcomes { resolved.push(outcome else fail ExtremeCorner { index }) }
  resolved
}

// Returns a corner's report, or else the reason that it can't have one.
fn outcome_for(oscillator: Oscillator) -> Outcome fails Unresolvable | NoAnswer {
  claim if succeeds { identical(corner_of(result), oscillator.corner) }
  claim if succeeds {
    is_outcome_of(result, oscillator) and has_seen_reason(result)
  }

  claim if succeeds and result is :reported(report) {
    follows_gain_rule(report)
      and follows_time_rule(report)
      and follows_drive_rule(report, oscillator.crystal)
      and follows_peak_rule(report, oscillator.crystal)
      and is_no_false_pass(report, oscillator.crystal)
      and has_only_finite_numbers(report)
  }

  claim if is_plainly_dead(oscillator) { succeeds }
  claim if fails NoAnswer(_) { take_turns failed _ }
  claim if fails Unresolvable(_) { growth.has_met_extreme() }

  Outcome.reported(simulate_corner(oscillator)) catch Reason(reason) {
    Outcome.inconclusive(Inconclusive {
      corner: oscillator.corner,
      transconductance: oscillator.transconductance(),
      loop_gain: oscillator.loop_gain(),
      reason,
    })
  }
}

fn simulate_corner(oscillator: Oscillator) -> Report fails Unresolvable | Reason | NoAnswer {
  claim if succeeds { identical(result.corner, oscillator.corner) }
  claim if succeeds { follows_gain_rule(result) and follows_time_rule(result) }
  claim if succeeds { follows_drive_rule(result, oscillator.crystal) }
  claim if succeeds { follows_peak_rule(result, oscillator.crystal) }
  claim if succeeds { is_no_false_pass(result, oscillator.crystal) }
  claim if succeeds { has_only_finite_numbers(result) }
  claim if succeeds and result.startup is :starts_after(_) { Jacobian.is_stable returned true }
  claim if succeeds { describes(result, oscillator) }
  claim if succeeds { follows_growth(result, oscillator) }
  claim if is_plainly_dead(oscillator) { succeeds }
  claim if fails NoAnswer(_) { take_turns failed _ }
  claim if fails Unresolvable(_) { growth.has_met_extreme() }
  claim if fails Reason(reason) { has_seen(reason) }
  claim if fails Reason(:sweep_too_short) { settles_beyond_sweep(oscillator) }
  claim if fails Reason(_) { has_gain_to_start(oscillator) }

  silent = Report {
    corner: oscillator.corner,
    transconductance: finite(oscillator.transconductance()),
    loop_gain: finite(oscillator.loop_gain()),
    startup: :never_starts,
    settled_amplitude: 0.0,
    gate_swing: 0.0,
    drain_swing: 0.0,
    drive_level: 0.0,
    peak_drive_level: 0.0,
    is_overdriven: false,
    envelope: [],
  }

  if silent.loop_gain < 1.0 { return silent }

  noise = oscillator.noise()
  start = max(oscillator.circuit.kick, noise)
  var traced = by_amplitude.trace(
    noise,
    start,
    amplitude => growth.growth_rate(oscillator, amplitude),
    take_turns,
  ) else return Report { ..silent, startup: :stalls }

  amplitude = traced.settled_amplitude
  prove identical(start, larger(oscillator.circuit.kick, noise))
  prove stops_growing_at(oscillator, amplitude)
  settled = growth.repeating_cycle(oscillator, amplitude)
  if settled.alternates { fail Reason.subharmonic }

  at_rest = Jacobian.at_rest(state => lagging_slope(oscillator, amplitude, settled, state))
  if not at_rest.is_stable() { fail Reason.squegs }

  resting_level = (oscillator.bias - settled.gate_level) / settled.gate_swing
  if not by_time.bias_keeps_up(traced, oscillator.bias_time_constant(), at_rest, noise) {
    traced = by_time.with_lag(traced, resting_level, state => {
      take_turns()
      lagging_slope(oscillator, amplitude, settled, state)
    })
  } else if noise < start < oscillator.unsustainable_amplitude() {
    traced = by_time.with_first_surge(
      traced,
      resting_level,
      oscillator.bias_time_constant(),
      state => {
        take_turns()
        lagging_slope(oscillator, amplitude, settled, state)
      },
    )
  }

  drive_level = finite(oscillator.crystal.power(amplitude))
  peak_drive_level = peak_power(traced, oscillator.crystal)

  // This comes last, since it's only for a corner that would otherwise get a time.
  if oscillator.curve.is_too_short_for(settled.gate.low, settled.gate.high) {
    fail Reason.sweep_too_short
  }

  Report {
    ..silent,
    startup: :starts_after(traced.startup_time()),
    settled_amplitude: amplitude,
    gate_swing: settled.gate_swing,
    drain_swing: settled.drain_swing,
    drive_level,
    peak_drive_level,
    is_overdriven: drive_level > oscillator.crystal.max_drive_level,
    envelope: traced.samples,
  }
}

fn peak_power(traced: Envelope, crystal: Crystal) -> F64 fails Unresolvable {
  claim if fails { growth.has_met_extreme() }
  claim if succeeds { result.is_finite() and traced.settled_amplitude.is_finite() }
  claim if succeeds { power_at(traced.settled_amplitude, crystal) <= result }
  claim if succeeds {
    every sample in traced.samples { power_at(sample.amplitude, crystal) <= result }
  }

  peak = finite(traced.peak_amplitude())
  proof parts.power_keeps_order(crystal, traced.settled_amplitude, peak)
  prove every sample in traced.samples {
    crystal.power(sample.amplitude) <= crystal.power(peak)
  } by {
    parts.power_keeps_order(crystal, sample.amplitude, peak)
  }

  finite(crystal.power(peak))
}

// Lets the other corners run, and fails if the call has been canceled.
fn take_turns() fails NoAnswer {
  if not tasks.yield_now() { fail NoAnswer {} }
}

// Returns how fast `state` changes, for an oscillator that settles at `amplitude` with that cycle.
fn lagging_slope(
  oscillator: Oscillator,
  amplitude: F64,
  settled: Cycle,
  state: LagState,
) -> LagState fails Unresolvable {
  gate_level = settled.gate_level + state.level * settled.gate_swing
  now = growth.cycle_at_level(oscillator, amplitude * state.amplitude.exp(), gate_level, amplitude)
  LagState { amplitude: now.growth_rate, level: now.level_rate / settled.gate_swing }
}
