// The terms in which claims say what the library promises. Only proofs use them.
//
// Some look like copies of the code, as `power_at`, `larger` and the literal fractions do. Keep
// them apart from it, or one slip would change both the code and its check.

import ./model/by_amplitude
import ./model/by_time
import ./model/curve { BadCurve, Curve }
import ./model/cycle { Cycle }
import ./model/envelope
import ./model/growth
import ./model/lag { Jacobian }
import ./model/parts { Amplifier, Circuit, Corner, Crystal }
import ./model/pierce { Oscillator }
import ./model/reason { Reason }
import ./model/roots { Unresolvable }
import ./outcome { Outcome, Report }
import ./trial { Limits, Trial }

// The rules that every report keeps, whatever oscillator it's for. A rule that's added here is
// claimed of both exports.
pub spec fn keeps_rules(report: Report, crystal: Crystal) -> Bool {
  follows_gain_rule(report)
    and follows_time_rule(report)
    and follows_drive_rule(report, crystal)
    and follows_peak_rule(report, crystal)
    and is_no_false_pass(report, crystal)
    and has_only_finite_numbers(report)
}

// A loop gain below one is reported as never starting, and nothing else is.
spec fn follows_gain_rule(report: Report) -> Bool {
  (report.startup is :never_starts) == (report.loop_gain < 1.0)
}

// A time is the first simulated instant at ninety percent of the settled amplitude.
spec fn follows_time_rule(report: Report) -> Bool {
  match report.startup {
    :starts_after(seconds) =>
      envelope.first_reaches(report.envelope, 0.9 * report.settled_amplitude, seconds)
    :never_starts | :stalls => report.settled_amplitude == 0.0 and report.envelope.is_empty()
  }
}

pub spec fn power_at(amplitude: F64, crystal: Crystal) -> F64 {
  amplitude * amplitude * crystal.resistance / 2.0
}

// The drive level is the settled current's power in the crystal, and it's flagged over the rating.
spec fn follows_drive_rule(report: Report, crystal: Crystal) -> Bool {
  report.drive_level == power_at(report.settled_amplitude, crystal)
    and report.is_overdriven == (report.drive_level > crystal.max_drive_level)
}

// The peak is never below the power at the settled amplitude or at a sample. It's zero for a corner
// that doesn't start.
spec fn follows_peak_rule(report: Report, crystal: Crystal) -> Bool {
  (report.startup is :starts_after(_) or report.peak_drive_level == 0.0)
    and report.drive_level <= report.peak_drive_level
    and every sample in report.envelope {
      power_at(sample.amplitude, crystal) <= report.peak_drive_level
    }
}

// A corner that looks good really has gain, an amplitude, a time and a safe drive level. A NaN
// would slip past each of the rules' comparisons, but not past these.
spec fn is_no_false_pass(report: Report, crystal: Crystal) -> Bool {
  (report.is_overdriven or report.drive_level <= crystal.max_drive_level)
    and if report.startup is :starts_after(seconds) {
      report.loop_gain >= 1.0
        and report.settled_amplitude > 0.0
        and seconds.is_finite()
        and seconds >= 0.0
    } else {
      true
    }
}

spec fn has_only_finite_numbers(report: Report) -> Bool {
  report.transconductance.is_finite()
    and report.loop_gain.is_finite()
    and report.settled_amplitude.is_finite()
    and report.drive_level.is_finite()
    and report.peak_drive_level.is_finite()
    and report.gate_swing.is_finite()
    and report.drain_swing.is_finite()
    and every sample in report.envelope { sample.time.is_finite() and sample.amplitude.is_finite() }
}

// The model of the caller's parts at a corner.
pub spec fn oscillator_at(
  circuit: Circuit,
  crystal: Crystal,
  amplifier: Amplifier,
  corner: Corner,
) -> Oscillator fails BadCurve | Unresolvable {
  Oscillator.new(circuit, crystal, amplifier, Curve.new(amplifier), corner)
}

// A report's numbers are this oscillator's, and a corner that doesn't start has no swings.
pub spec fn describes(report: Report, oscillator: Oscillator) -> Bool {
  opaque
  identical(report.transconductance, oscillator.transconductance())
    and identical(report.loop_gain, oscillator.loop_gain())
    and if report.startup is :starts_after(_) {
      growth.repeating_cycle(oscillator, report.settled_amplitude) returns settled
        and not settled.alternates
        and not oscillator.curve.is_too_short_for(settled.gate.low, settled.gate.high)
        and identical(report.gate_swing, settled.gate_swing)
        and identical(report.drain_swing, settled.drain_swing)
    } else {
      report.gate_swing == 0.0 and report.drain_swing == 0.0
    }
}

spec fn grows(oscillator: Oscillator, amplitude: F64) -> Bool {
  growth.growth_rate(oscillator, amplitude) returns rate and rate > 0.0
}

spec fn holds_or_dies(oscillator: Oscillator, amplitude: F64) -> Bool {
  growth.growth_rate(oscillator, amplitude) returns rate and rate <= 0.0
}

// Whether growth ends within the last hundredth of this amplitude, or the last tenth if the kick is
// already past that hundredth.
pub spec fn stops_growing_at(oscillator: Oscillator, settled: F64) -> Bool {
  opaque
  holds_or_dies(oscillator, settled)
    and (0.99 * settled <= oscillator.circuit.kick or grows(oscillator, 0.99 * settled))
    and any amplitude: F64 {
      by_amplitude.is_just_under(amplitude, settled) and grows(oscillator, amplitude)
    }
}

pub spec fn larger(kick: F64, noise: F64) -> F64 {
  if kick > noise { kick } else { noise }
}

// A corner that starts begins at the kick or its own noise, and settles clear of the noise. If it
// begins below the last hundredth of its settled amplitude, it grows, and stops growing within
// that. One that stalls stops growing while it's still in the noise.
pub spec fn follows_growth(report: Report, oscillator: Oscillator) -> Bool {
  opaque
  (kick, settled) = (oscillator.circuit.kick, report.settled_amplitude)
  match report.startup {
    :starts_after(_) => oscillator.noise() returns noise
      and envelope.begins_with(report.envelope, larger(kick, noise))
      and noise < 0.9 * settled
      and stops_growing_at(oscillator, settled)
      and (0.99 * settled <= kick or grows(oscillator, larger(kick, noise)))
    :stalls => oscillator.noise() returns noise and any amplitude: F64 {
      by_amplitude.is_in_noise(amplitude, noise) and holds_or_dies(oscillator, amplitude)
    }
    :never_starts => true
  }
}

pub spec fn has_gain_to_start(oscillator: Oscillator) -> Bool {
  oscillator.transconductance().is_finite()
    and oscillator.loop_gain().is_finite()
    and oscillator.loop_gain() >= 1.0
}

// Whether the oscillator's gate goes past a short end of its curve at this amplitude.
spec fn outruns_sweep(oscillator: Oscillator, amplitude: F64) -> Bool {
  growth.repeating_cycle(oscillator, amplitude) returns settled
    and oscillator.curve.is_too_short_for(settled.gate.low, settled.gate.high)
}

// Whether it does so at an amplitude where it stops growing.
pub spec fn settles_beyond_sweep(oscillator: Oscillator) -> Bool {
  opaque
  any amplitude: F64 {
    stops_growing_at(oscillator, amplitude) and outruns_sweep(oscillator, amplitude)
  }
}

// An outcome was worked out for this oscillator. One with too little gain is never inconclusive.
pub spec fn is_outcome_of(outcome: Outcome, oscillator: Oscillator) -> Bool {
  opaque
  match outcome {
    :reported(report) => describes(report, oscillator) and follows_growth(report, oscillator)
    :inconclusive(inconclusive) => has_gain_to_start(oscillator)
      and identical(inconclusive.transconductance, oscillator.transconductance())
      and identical(inconclusive.loop_gain, oscillator.loop_gain())
      and (inconclusive.reason is not :sweep_too_short or settles_beyond_sweep(oscillator))
  }
}

pub spec fn is_plainly_dead(oscillator: Oscillator) -> Bool {
  opaque
  oscillator.transconductance().is_finite()
    and oscillator.loop_gain().is_finite()
    and oscillator.loop_gain() < 1.0
}

// Whether one of the tests for this reason has failed.
pub spec fn has_seen(reason: Reason) -> Bool {
  match reason {
    :squegs => Jacobian.is_stable returned false
      or by_time.with_lag failed _
      or by_time.with_first_surge failed _
    :subharmonic => growth.repeating_cycle returned Cycle { alternates: true, .. }
    :sweep_too_short => Curve.is_too_short_for returned true
  }
}

// Whether the simulation really met what an inconclusive corner gives as its reason.
pub spec fn has_seen_reason(outcome: Outcome) -> Bool {
  match outcome {
    :reported(_) => true
    :inconclusive(inconclusive) => has_seen(inconclusive.reason)
  }
}

pub spec fn corner_of(outcome: Outcome) -> Corner {
  match outcome {
    :reported(report) => report.corner
    :inconclusive(inconclusive) => inconclusive.corner
  }
}

// Whether a corner starts within the limits, and the crystal never takes more than it's rated for.
pub spec fn is_safe(outcome: Outcome, crystal: Crystal, limits: Limits) -> Bool {
  outcome is :reported(report)
    and report.startup is :starts_after(seconds)
    and seconds <= limits.deadline
    and report.loop_gain >= limits.least_loop_gain
    and report.drain_swing >= limits.least_drain_swing
    and report.drive_level <= crystal.max_drive_level
    and not report.is_overdriven
    and report.peak_drive_level <= crystal.max_drive_level
    and every sample in report.envelope {
      power_at(sample.amplitude, crystal) <= crystal.max_drive_level
    }
}

// Whether there's an outcome for each corner, in order, and each report keeps the rules.
pub spec fn are_sound_outcomes(outcomes: [Outcome], corners: [Corner], crystal: Crystal) -> Bool {
  outcomes.size == corners.size and every i in 0..corners.size {
    identical(corner_of(outcomes[i]), corners[i])
      and if outcomes[i] is :reported(report) { keeps_rules(report, crystal) } else { true }
  }
}

// Whether a trial's outcomes were worked out from these parts, with its resistor in the circuit.
pub spec fn is_trial_of(
  tried: Trial,
  circuit: Circuit,
  crystal: Crystal,
  amplifier: Amplifier,
  corners: [Corner],
) -> Bool {
  if tried.resistance > 0.0 and circuit.pin_capacitance == 0.0 { return false }

  fitted = Circuit { ..circuit, series_resistance: tried.resistance }
  every i in 0..corners.size {
    i < tried.outcomes.size
      and oscillator_at(fitted, crystal, amplifier, corners[i]) returns oscillator
      and oscillator.is_made_of(fitted, crystal, amplifier, corners[i])
      and is_outcome_of(tried.outcomes[i], oscillator)
  }
}
