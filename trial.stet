// Judges a series resistor by its corners' outcomes, and picks the best of several.

import ./model/parts { Corner, Crystal, NotNegative, Positive }
import ./outcome { Outcome, Report }

pub type OneOrMore = F64 where it.is_finite() and it >= 1.0, "must be finite and one or more"

// What every corner has to meet. Meeting a limit exactly is no fault.
pub data Limits {
  least_loop_gain: OneOrMore,
  // The longest start-up time, in seconds.
  deadline: Positive,
  // In volts, from peak to peak.
  least_drain_swing: NotNegative,
}

// What's wrong with a corner. Its faults are listed in this order.
pub type Fault =
  // It never starts, or it stalls. It then has no other fault.
  | does_not_start
  // Its loop gain is under the least. This is the only fault that an inconclusive corner can have.
  | too_little_gain
  // It starts after the deadline.
  | late
  // Its drain swing is under the least.
  | too_little_swing
  // Its drive level exceeds the crystal's rating.
  | overdriven
  // It isn't overdriven once it has settled, but its peak drive level exceeds the rating.
  | surges

pub Fault is Shown {
  fn text(self) -> Text {
    match self {
      :does_not_start => "doesn't start"
      :too_little_gain => "too little gain"
      :late => "starts late"
      :too_little_swing => "too little swing"
      :overdriven => "overdriven"
      :surges => "surges"
    }
  }
}

// A corner that has at least one fault.
pub data FaultyCorner {
  // Its place among the corners that were given, and so among the trial's outcomes.
  index: Size,
  faults: List<Fault>,
}

// What a trial shows of its resistor.
pub type Verdict =
  // Some corners have faults. They're all listed, in order.
  | failed(List<FaultyCorner>)
  // No corner has a fault, but one or more are inconclusive.
  | undecided
  // Every corner starts, and has no fault. This is the headroom, which is the smaller of the lowest
  // loop gain over the least, and the crystal's rating over the highest drive level.
  | passed(F64)

// One resistor, tried at every corner.
pub data Trial {
  // In ohms.
  resistance: NotNegative,
  // What `simulate_corners` gives for the board with this resistor.
  outcomes: List<Outcome>,
  verdict: Verdict,
}

// A trial for each resistance, in the order given, and which of them to fit.
pub data Choice {
  trials: List<Trial>,
  // The index of the passing trial with the most headroom, or the earliest in a tie. It's none if
  // no trial passes.
  chosen: Size?,
}

spec fn has_fault(outcome: Outcome, crystal: Crystal, limits: Limits, fault: Fault) -> Bool {
  match outcome {
    :inconclusive(inconclusive) =>
      fault is :too_little_gain and inconclusive.loop_gain < limits.least_loop_gain
    :reported(report) => match fault {
      :does_not_start => report.startup is :never_starts | :stalls
      :too_little_gain =>
        report.startup is :starts_after(_) and report.loop_gain < limits.least_loop_gain
      :late => report.startup is :starts_after(seconds) and seconds > limits.deadline
      :too_little_swing =>
        report.startup is :starts_after(_) and report.drain_swing < limits.least_drain_swing
      :overdriven => report.startup is :starts_after(_) and report.is_overdriven
      :surges => report.startup is :starts_after(_)
        and not report.is_overdriven
        and report.peak_drive_level > crystal.max_drive_level
    }
  }
}

// Whether these are the outcome's faults, and all of them.
spec fn are_faults_of(faults: [Fault], outcome: Outcome, crystal: Crystal, limits: Limits) -> Bool {
  every fault: Fault {
    faults.has(fault) == has_fault(outcome, crystal, limits, fault)
  }
}

spec fn is_faulty(outcome: Outcome, crystal: Crystal, limits: Limits) -> Bool {
  has_fault(outcome, crystal, limits, :does_not_start)
    or has_fault(outcome, crystal, limits, :too_little_gain)
    or has_fault(outcome, crystal, limits, :late)
    or has_fault(outcome, crystal, limits, :too_little_swing)
    or has_fault(outcome, crystal, limits, :overdriven)
    or has_fault(outcome, crystal, limits, :surges)
}

// Whether these are the faulty corners, all of them and in order, each with all its faults.
spec fn are_faulty_corners(
  corners: [FaultyCorner],
  outcomes: [Outcome],
  crystal: Crystal,
  limits: Limits,
) -> Bool {
  (every corner in corners {
    corner.index < outcomes.size
      and is_faulty(outcomes[corner.index], crystal, limits)
      and are_faults_of(corner.faults, outcomes[corner.index], crystal, limits)
  })
    and (every i in 1..corners.size { corners[i - 1].index < corners[i].index })
    and every i in 0..outcomes.size {
      if is_faulty(outcomes[i], crystal, limits) {
        any corner in corners { corner.index == i }
      }
    }
}

// Whether the loop gains and drive levels can be compared, as a simulation's always can.
pub spec fn are_comparable(outcomes: [Outcome]) -> Bool {
  every outcome in outcomes {
    if outcome is :reported(report) {
      report.loop_gain.is_finite() and report.drive_level.is_finite()
    }
  }
}

// Whether these are the lowest loop gain and the highest drive level of outcomes that are all
// reports.
spec fn are_extremes(lowest_gain: F64, highest_drive: F64, outcomes: [Outcome]) -> Bool {
  (every outcome in outcomes {
    outcome is :reported(report)
      and lowest_gain <= report.loop_gain
      and report.drive_level <= highest_drive
  })
    and (any outcome in outcomes {
      outcome is :reported(report) and identical(report.loop_gain, lowest_gain)
    })
    and any outcome in outcomes {
      outcome is :reported(report) and identical(report.drive_level, highest_drive)
    }
}

spec fn is_headroom_of(
  headroom: F64,
  outcomes: [Outcome],
  crystal: Crystal,
  limits: Limits,
) -> Bool {
  any lowest_gain: F64 {
    any highest_drive: F64 {
      are_extremes(lowest_gain, highest_drive, outcomes)
        and identical(
          headroom,
          min(lowest_gain / limits.least_loop_gain, crystal.max_drive_level / highest_drive),
        )
    }
  }
}

// Whether the verdict is the one that these outcomes call for.
pub spec fn is_verdict_on(
  verdict: Verdict,
  outcomes: [Outcome],
  crystal: Crystal,
  limits: Limits,
) -> Bool {
  match verdict {
    :failed(corners) => corners.size > 0 and are_faulty_corners(corners, outcomes, crystal, limits)
    :undecided => (every outcome in outcomes { not is_faulty(outcome, crystal, limits) })
      and any outcome in outcomes { outcome is :inconclusive(_) }
    :passed(headroom) => is_headroom_of(headroom, outcomes, crystal, limits)
      and every outcome in outcomes {
        outcome is :reported(_) and not is_faulty(outcome, crystal, limits)
      }
  }
}

// Returns the verdict on a resistor whose corners had these outcomes.
pub fn judge(outcomes: [Outcome], crystal: Crystal, limits: Limits) -> Verdict {
  require outcomes.size > 0

  claim if are_comparable(outcomes) { is_verdict_on(result, outcomes, crystal, limits) }

  faulty = faulty_corners(outcomes, crystal, limits)
  if not faulty.is_empty() { return :failed(faulty) }

  :reported(first) = outcomes[0] else return :undecided
  var lowest_gain = first.loop_gain, highest_drive = first.drive_level
  for i in 1..outcomes.size {
    invariant if are_comparable(outcomes) {
      are_extremes(lowest_gain, highest_drive, outcomes[..i])
    }

    :reported(report) = outcomes[i] else return :undecided
    if report.loop_gain < lowest_gain { lowest_gain = report.loop_gain }
    if report.drive_level > highest_drive { highest_drive = report.drive_level }
  }

  prove if are_comparable(outcomes) { are_extremes(lowest_gain, highest_drive, outcomes) }
  :passed(min(lowest_gain / limits.least_loop_gain, crystal.max_drive_level / highest_drive))
}

fn faulty_corners(outcomes: [Outcome], crystal: Crystal, limits: Limits) -> List<FaultyCorner> {
  claim are_faulty_corners(result, outcomes, crystal, limits)

  var faulty = List<FaultyCorner>()
  for index, outcome in outcomes {
    faults = faults_of(outcome, crystal, limits)
    if not faults.is_empty() { faulty.push(FaultyCorner { index, faults }) }
  }

  faulty
}

fn faults_of(outcome: Outcome, crystal: Crystal, limits: Limits) -> List<Fault> {
  claim are_faults_of(result, outcome, crystal, limits)
  claim result.is_empty() == not is_faulty(outcome, crystal, limits)

  var faults = List<Fault>()
  match outcome {
    :inconclusive(inconclusive) => if inconclusive.loop_gain < limits.least_loop_gain {
      faults.push(:too_little_gain)
    }
    :reported(report) => {
      :starts_after(seconds) = report.startup else return [:does_not_start]
      if report.loop_gain < limits.least_loop_gain { faults.push(:too_little_gain) }
      if seconds > limits.deadline { faults.push(:late) }
      if report.drain_swing < limits.least_drain_swing { faults.push(:too_little_swing) }
      if report.is_overdriven {
        faults.push(:overdriven)
      } else if report.peak_drive_level > crystal.max_drive_level {
        faults.push(:surges)
      }
    }
  }

  faults
}

// Whether this is the passing trial with the most headroom and the earliest in a tie, or else none
// passes.
pub spec fn is_best(chosen: Size?, trials: [Trial]) -> Bool {
  match chosen {
    none => every trial in trials { trial.verdict is not :passed(_) }
    some(best) => best < trials.size
      and trials[best].verdict is :passed(most)
      and every i in 0..trials.size {
        if trials[i].verdict is :passed(headroom) {
          not (headroom > most) and (i >= best or headroom != most)
        }
      }
  }
}

// Returns the index of the trial to choose.
pub fn best_of(trials: [Trial]) -> Size? {
  claim is_best(result, trials)

  var best: Size? = none, most = 0.0
  for index, trial in trials {
    // `best` is the choice among the trials so far, and `most` is its headroom.
    invariant is_best(best, trials[..index])
    invariant if best is some(i) { trials[i].verdict is :passed(kept) and identical(kept, most) }

    :passed(headroom) = trial.verdict else continue
    if best is none or headroom > most { (best, most) = (index, headroom) }
  }

  best
}
