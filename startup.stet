// Simulates how a Pierce crystal oscillator starts up, at corners of supply and temperature.
// These are the two calls that a host makes, and the ways that they can fail.

import tasks
import ./model/curve { BadCurve, Curve }
import ./model/growth
import ./model/parts { Amplifier, Circuit, Corner, Crystal, NotNegative }
import ./model/pierce { Oscillator }
import ./model/roots { Unresolvable }
import ./outcome { Outcome }
import ./rules {
  are_sound_outcomes, corner_of, has_seen_reason, is_outcome_of, is_plainly_dead, is_safe,
  is_trial_of, keeps_rules, oscillator_at,
}
import ./simulation { outcome_for, take_turns }
import ./trial { Choice, Limits, Trial }

// The tasks share the caller's thread, so more of them at once would only take more memory.
const max_tasks = 16

// Why there are no outcomes. If several corners have a problem, it's the first of them that's
// named.
pub type Problem =
  // The amplifier's current curve can't be used.
  | bad_curve(BadCurve)
  // The numbers are too extreme to simulate at the corner with this index.
  | unresolvable(Size)
  // The call was canceled before every corner had finished.
  | canceled

Problem is Shown {
  fn text(self) -> Text {
    match self {
      :bad_curve(fault) => "{fault}"
      :unresolvable(index) =>
        "the corner at index {index} is too extreme to simulate, so check the units"
      :canceled => "the simulation was canceled"
    }
  }
}

// Why there's no choice of resistor, and no trials.
pub type ChoiceProblem =
  // The amplifier's current curve can't be used.
  | bad_curve(BadCurve)
  // The numbers are too extreme to simulate. This is the first such trial, and its first such
  // corner.
  | unresolvable(TrialCorner)
  // The call was canceled before every trial had finished.
  | canceled

// The indexes of a trial and of one of its corners.
pub data TrialCorner { trial: Size, corner: Size }

ChoiceProblem is Shown {
  fn text(self) -> Text {
    match self {
      :bad_curve(fault) => "{fault}"
      :unresolvable(place) =>
        "in the trial at index {place.trial}, {Problem.unresolvable(place.corner)}"
      :canceled => "{Problem.canceled}"
    }
  }
}

// The corner with this index is too extreme to simulate.
data ExtremeCorner { index: Size }

// Simulates each corner's start-up as a task of its own, and returns an outcome for each, in order.
export fn simulate_corners(
  circuit: Circuit,
  crystal: Crystal,
  amplifier: Amplifier,
  corners: [Corner],
) waits -> List<Outcome> fails Problem {
  // One outcome for each corner, in the order that they were given.
  claim if succeeds { result.size == corners.size }
  claim if succeeds {
    every i in 0..corners.size { identical(corner_of(result[i]), corners[i]) }
  }

  claim if succeeds {
    every outcome in result {
      if outcome is :reported(report) { keeps_rules(report, crystal) }
    }
  }

  claim if succeeds {
    every outcome in result { has_seen_reason(outcome) }
  }

  // Each outcome was worked out from the caller's parts, at its own corner.
  claim if succeeds {
    every i in 0..corners.size {
      oscillator_at(circuit, crystal, amplifier, corners[i]) returns oscillator
        and oscillator.is_made_of(circuit, crystal, amplifier, corners[i])
        and is_outcome_of(result[i], oscillator)
    }
  }

  // No time or drive level comes from a settled swing past a short end of the caller's sweep.
  claim if succeeds {
    every i in 0..corners.size {
      if result[i] is :reported(report) and report.startup is :starts_after(_) {
        oscillator_at(circuit, crystal, amplifier, corners[i]) returns oscillator
          and growth.repeating_cycle(oscillator, report.settled_amplitude) returns settled
          and not curve.passes_short_end(amplifier, corners[i], settled.gate.low, settled.gate.high)
      }
    }
  }

  // Nothing that a circuit does at one corner costs the caller the other corners.
  claim if fails problem { problem is :bad_curve(_) | :unresolvable(_) | :canceled }

  // A call fails only for the reason that it gives.
  claim if fails :bad_curve(fault) { curve.has_fault(amplifier, fault) }
  claim if fails :canceled { take_turns failed _ }
  claim if fails :unresolvable(index) { index < corners.size and growth.has_met_extreme() }

  // The corner that's named is never one that should have been reported as never starting. This
  // can't use `oscillator_at`, since a claim supposes only that its own calls return.
  claim if fails :unresolvable(index) {
    if Oscillator.new(
      circuit,
      crystal,
      amplifier,
      Curve.new(amplifier),
      corners[index],
    ) returns oscillator {
      not is_plainly_dead(oscillator)
    }
  }

  measured = Curve.new(amplifier) catch fault { fail Problem.bad_curve(fault) }
  outcomes = try_corners(circuit, crystal, amplifier, measured, corners) catch _ {
    fail Problem.canceled
  }

  all_resolved(outcomes) catch extreme { fail Problem.unresolvable(extreme.index) }
}

// Tries each resistance as the circuit's series resistor, in place of its own, and chooses the one
// that meets the limits at every corner with the most headroom.
export fn choose_resistor(
  circuit: Circuit,
  crystal: Crystal,
  amplifier: Amplifier,
  corners: [Corner],
  resistances: [NotNegative],
  limits: Limits,
) waits -> Choice fails ChoiceProblem {
  require corners.size > 0, "there must be a corner, or any resistor would pass"
  require circuit.pin_capacitance > 0.0 or resistances.all(resistance => resistance == 0.0),
    "a series resistor needs a pin capacitance above zero"

  // One trial for each resistance, in the order that they were given.
  claim if succeeds {
    result.trials.size == resistances.size
      and every i in 0..resistances.size { identical(result.trials[i].resistance, resistances[i]) }
  }

  claim if succeeds {
    every tried in result.trials { are_sound_outcomes(tried.outcomes, corners, crystal) }
  }

  claim if succeeds {
    every tried in result.trials { is_trial_of(tried, circuit, crystal, amplifier, corners) }
  }

  claim if succeeds {
    every tried in result.trials {
      trial.is_verdict_on(tried.verdict, tried.outcomes, crystal, limits)
    }
  }

  claim if succeeds { trial.is_best(result.chosen, result.trials) }

  // The lab is never told to fit a resistor that leaves any corner dead, marginal, overdriven,
  // surging or unknown.
  claim if succeeds and result.chosen is some(best) {
    every i in 0..corners.size { is_safe(result.trials[best].outcomes[i], crystal, limits) }
  }

  // A call fails only for the reason that it gives.
  claim if fails :bad_curve(fault) { curve.has_fault(amplifier, fault) }
  claim if fails :canceled { take_turns failed _ }
  claim if fails :unresolvable(place) {
    place.trial < resistances.size and place.corner < corners.size and growth.has_met_extreme()
  }

  measured = Curve.new(amplifier) catch fault { fail ChoiceProblem.bad_curve(fault) }

  // The trials go one at a time, so the first that's too extreme is the one that's named.
  var trials = List<Trial>()
  for index, resistance in resistances {
    fitted = Circuit { ..circuit, series_resistance: resistance }
    tried = {
      take_turns()
      try_corners(fitted, crystal, amplifier, measured, corners)
    } catch _ {
      fail ChoiceProblem.canceled
    }

    outcomes = all_resolved(tried) catch extreme {
      fail ChoiceProblem.unresolvable(TrialCorner { trial: index, corner: extreme.index })
    }

    trials.push(Trial { resistance, outcomes, verdict: trial.judge(outcomes, crystal, limits) })
  }

  Choice { trials, chosen: trial.best_of(trials) }
}

// Simulates each corner as a task of its own. One that's too extreme gives none, since if its task
// failed, the quickest would be named. `measured` is the amplifier's curve.
fn try_corners(
  circuit: Circuit,
  crystal: Crystal,
  amplifier: Amplifier,
  measured: Curve,
  corners: [Corner],
) -> List<Outcome?> fails NoAnswer {
  claim if succeeds { result.size == corners.size }
  claim if succeeds {
    every i in 0..corners.size {
      if result[i] is some(outcome) {
        identical(corner_of(outcome), corners[i]) and has_seen_reason(outcome)
      }
    }
  }

  claim if succeeds {
    every i in 0..corners.size {
      if result[i] is some(:reported(report)) { keeps_rules(report, crystal) }
    }
  }

  claim if succeeds and measured.is_measured_by(amplifier) {
    every i in 0..corners.size {
      if result[i] is some(outcome) {
        Oscillator.new(circuit, crystal, amplifier, measured, corners[i]) returns oscillator
          and oscillator.is_made_of(circuit, crystal, amplifier, corners[i])
          and is_outcome_of(outcome, oscillator)
      }
    }
  }

  claim if succeeds {
    every i in 0..corners.size {
      if result[i] is none { growth.has_met_extreme() }
    }
  }

  claim if succeeds {
    every i in 0..corners.size {
      if result[i] is none
          and Oscillator.new(circuit, crystal, amplifier, measured, corners[i]) returns oscillator {
        not is_plainly_dead(oscillator)
      }
    }
  }

  claim if fails { take_turns failed _ }

  tasks.map_index(corners.size, max_tasks, index => {
    some(
      outcome_for(Oscillator.new(circuit, crystal, amplifier, measured, corners[index]))
    ) catch Unresolvable(_) {
      none
    }
  })
}

// Returns the outcomes, or names the first corner that has none.
fn all_resolved(outcomes: [Outcome?]) -> List<Outcome> fails ExtremeCorner {
  claim if succeeds {
    result.size == outcomes.size and every i in 0..outcomes.size {
      outcomes[i] is some(outcome) and identical(result[i], outcome)
    }
  }

  claim if fails first {
    first.index < outcomes.size
      and outcomes[first.index] is none
      and every i in 0..first.index { outcomes[i] is not none }
  }

  var resolved = List<Outcome>()
  for index, outcome in outcomes { resolved.push(outcome else fail ExtremeCorner { index }) }
  resolved
}
