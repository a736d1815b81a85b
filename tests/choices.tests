// Tests the choice of a resistor for whole boards. trial.tests judges outcomes that are made up.

import tasks
import /model/parts { Corner, NotNegative }
import /model/samples {
  Board, amplifier_through, at_supply, cold, frugal_board, hot, inverter_board, is_close,
  metered_board, moderate, nominal, pulled_board, quartz_board, ringing_board, room,
  squegging_board, strong_inverter_board, strong_watch_board, surging_board,
}
import /startup { ChoiceProblem, TrialCorner, choose_resistor }
import /trial { Choice, Fault, FaultyCorner, Limits, Trial }
import ./helpers {
  expect_dead, expect_start, reason_of, report_of, seconds_to_start, simulate_board,
}

const usual_limits = Limits { least_loop_gain: 5.0, deadline: 10e-3, least_drain_swing: 3.0 }
const stock: List<NotNegative> = [22e3, 4.7e3, 10e3, 6.8e3]

fn choose_for(
  tested: Board,
  resistances: [NotNegative],
  limits: Limits = usual_limits,
  corners: [Corner] = [hot, cold],
) -> Choice {
  choose_resistor(tested.circuit, tested.crystal, tested.amplifier, corners, resistances, limits)
}

// Expects the trial to fail with these faults, given as a list for each corner.
fn expect_faults(tried: Trial, faults: [List<Fault>]) {
  corners = List.filled_by(faults.size, index => FaultyCorner { index, faults: faults[index] })
  expect tried.verdict == :failed(corners.filter(corner => not corner.faults.is_empty()))
}

fn expect_pass(tried: Trial, headroom: F64) {
  expect tried.verdict is :passed(actual) and is_close(actual, headroom, 5e-3)
}

test "the resistor with the most headroom is chosen, and each other one says why it lost" {
  set_time_limit(120s)
  choice = choose_for(strong_inverter_board(), stock)
  expect choice.trials.map(tried => tried.resistance) == [22e3, 4.7e3, 10e3, 6.8e3]
  expect_faults(choice.trials[0], [[:too_little_gain], []])
  expect_faults(choice.trials[1], [[], [:overdriven]])
  expect_pass(choice.trials[2], 1.657)
  expect_pass(choice.trials[3], 1.071)
  expect choice.chosen == 2

  // These are the gain, the milliseconds and the microwatts, when hot and when cold.
  expected = [
    [(3.811, 8.41, 11.69), (12.09, 3.84, 19.49)],
    [(19.44, 2.156, 88.4), (63.54, 1.492, 131.7)],
    [(9.051, 3.94, 39.0), (30.40, 2.369, 60.4)],
    [(13.60, 2.869, 61.6), (46.07, 1.875, 93.3)],
  ]

  for i, tried in choice.trials {
    for j, corner in [hot, cold] {
      (outcome, (loop_gain, milliseconds, microwatts)) = (tried.outcomes[j], expected[i][j])
      expect is_close(report_of(outcome).loop_gain, loop_gain, 5e-3)
      expect_start(outcome, milliseconds * 1e-3, microwatts * 1e-6, microwatts > 100.0)
      expect report_of(outcome).drain_swing == corner.supply
    }
  }
}

test "an earlier deadline rules out the larger resistors" {
  set_time_limit(120s)
  choice = choose_for(strong_inverter_board(), stock, Limits { ..usual_limits, deadline: 3e-3 })
  expect_faults(choice.trials[0], [[:too_little_gain, :late], [:late]])
  expect_faults(choice.trials[2], [[:late], []])
  expect choice.chosen == 3
}

test "every trial has the kick, so a resistor that was late can be chosen" {
  set_time_limit(120s)
  choice = choose_for(strong_inverter_board().kicked(10e-6), stock, Limits {
    ..usual_limits,
    deadline: 3e-3,
  })

  expect_faults(choice.trials[0], [[:too_little_gain, :late], []])
  expect_faults(choice.trials[1], [[], [:overdriven]])
  expect_pass(choice.trials[2], 1.657)
  expect_pass(choice.trials[3], 1.071)
  expect choice.chosen == 2

  milliseconds = [[3.89, 2.665], [1.468, 1.283], [2.361, 1.925], [1.862, 1.585]]
  for i, tried in choice.trials {
    for j, outcome in tried.outcomes {
      expect is_close(seconds_to_start(report_of(outcome)), milliseconds[i][j] * 1e-3, 5e-3)
    }
  }
}

const surge_limits = Limits { least_loop_gain: 1.5, deadline: 5e-3, least_drain_swing: 0.5 }

test "a board that surges over its rating before it settles isn't chosen" {
  choice = choose_for(surging_board().kicked(450e-6), [0.0], surge_limits, [nominal])
  expect choice.chosen is none
  expect_faults(choice.trials[0], [[:surges]])
}

test "a surge that's within the rating costs no headroom" {
  choice =
    choose_for(surging_board().with_feedback(1e6).kicked(450e-6), [0.0], surge_limits, [nominal])
  expect choice.chosen == 0
  expect_pass(choice.trials[0], 1.101)
}

test "a kick that's within the rating can be the peak of a trial that's chosen" {
  set_time_limit(120s)
  choice = choose_for(strong_inverter_board().kicked(2.5e-3), stock, Limits {
    ..usual_limits,
    deadline: 1e-3,
  })

  expect_faults(choice.trials[0], [[:too_little_gain], []])
  expect_faults(choice.trials[1], [[], [:overdriven]])
  expect_pass(choice.trials[2], 1.657)
  expect_pass(choice.trials[3], 1.071)
  expect choice.chosen == 2
  for outcome in choice.trials[2].outcomes {
    expect is_close(report_of(outcome).peak_drive_level, 93.75e-6, 1e-12)
  }
}

test "a kick that's over the rating by itself leaves no choice" {
  set_time_limit(120s)
  choice = choose_for(strong_inverter_board().kicked(10e-3), stock, Limits {
    ..usual_limits,
    deadline: 1e-3,
  })

  expect choice.chosen is none
  expect_faults(choice.trials[0], [[:too_little_gain, :surges], [:surges]])
  expect_faults(choice.trials[1], [[:surges], [:overdriven]])
  expect_faults(choice.trials[2], [[:surges], [:surges]])
  expect_faults(choice.trials[3], [[:surges], [:surges]])
  for tried in choice.trials {
    expect tried.outcomes.all(
      outcome => is_close(report_of(outcome).peak_drive_level, 1.5e-3, 1e-12)
    )
  }
}

test "a least swing above one corner's supply leaves no choice" {
  set_time_limit(120s)
  choice =
    choose_for(strong_inverter_board(), stock, Limits { ..usual_limits, least_drain_swing: 3.2 })
  expect_faults(choice.trials[0], [[:too_little_gain, :too_little_swing], []])
  expect_faults(choice.trials[1], [[:too_little_swing], [:overdriven]])
  expect_faults(choice.trials[2], [[:too_little_swing], []])
  expect_faults(choice.trials[3], [[:too_little_swing], []])
  expect choice.chosen is none
}

test "too small a resistor can stop a watch crystal, and the earlier of two alike is chosen" {
  set_time_limit(120s)
  limits = Limits { least_loop_gain: 3.0, deadline: 2.0, least_drain_swing: 2.0 }
  choice = choose_for(strong_watch_board(), [330e3, 1e6, 2.2e6, 2.2e6], limits)
  expect_faults(choice.trials[0], [[], [:does_not_start]])
  expect_dead(choice.trials[0].outcomes[1], -1.027)
  expect_pass(choice.trials[1], 1.205)
  expect is_close(report_of(choice.trials[1].outcomes[1]).drive_level, 0.415e-6, 5e-3)
  expect_pass(choice.trials[2], 1.365)
  expect is_close(report_of(choice.trials[2].outcomes[1]).loop_gain, 4.094, 5e-3)
  expect choice.trials[3] == choice.trials[2] and choice.chosen == 2
}

test "a resistor that starts a slow crystal just in time isn't late" {
  limits = Limits { least_loop_gain: 1.0, deadline: 1.0, least_drain_swing: 3.0 }
  choice = choose_for(pulled_board(), [220.0], limits, [nominal])
  expect choice.chosen == 0
  expect_pass(choice.trials[0], 1.503)
}

test "a jumper can be chosen" {
  choice = choose_for(frugal_board(), [0.02], Limits { ..usual_limits, deadline: 1.0 }, [nominal])
  expect choice.chosen == 0
  expect_pass(choice.trials[0], 6.54)
  expect_start(choice.trials[0].outcomes[0], 128.1e-3, 0.988e-6, is_overdriven: false)
  expect is_close(report_of(choice.trials[0].outcomes[0]).peak_drive_level, 0.988e-6, 5e-3)
}

test "a trial whose sweep is too short is undecided, and is never chosen" {
  set_time_limit(120s)
  short = strong_inverter_board().swept_between(0.9, 2.4)
  alone = choose_for(short, [6.8e3])
  expect alone.trials[0].outcomes.map(outcome => reason_of(outcome))
    == [:sweep_too_short, :sweep_too_short]
  expect alone.trials[0].verdict == :undecided and alone.chosen is none

  both = choose_for(short, [6.8e3, 10e3])
  expect_pass(both.trials[1], 1.657)
  expect both.chosen == 1
}

test "too little gain fails a trial, even where its sweep is too short" {
  set_time_limit(120s)
  short = strong_inverter_board().swept_between(0.9, 2.4)
  choice = choose_for(short, [6.8e3, 10e3], Limits { ..usual_limits, least_loop_gain: 15.0 })
  for tried in choice.trials { expect_faults(tried, [[:too_little_gain], []]) }
  expect choice.trials.size == 2 and choice.chosen is none
}

test "a trial's outcomes are those of the board with that resistor alone, and not its own" {
  set_time_limit(120s)
  (tested, corners) = (inverter_board(moderate).damped(1e3), [nominal, at_supply(0.5)])
  choice = choose_for(tested, [2.2e3, 0.0, 4.7e3], corners: corners)
  for tried in choice.trials {
    expect tried.outcomes == simulate_board(tested.damped(tried.resistance), corners)
  }
}

test "no resistances give no trials and no choice, but a bad curve is still refused" {
  expect choose_for(strong_inverter_board(), []) == Choice { trials: [], chosen: none }
  expect choose_for(strong_inverter_board().swept_between(0.0, 0.0), []) fails :bad_curve(
    :too_few_points
  )
}

test "a corner that's too extreme fails the choice, and is named with the first trial" {
  expect choose_for(strong_inverter_board(), [10e3, 6.8e3], corners: [
    hot,
    at_supply(1e200),
  ]) fails :unresolvable(TrialCorner { trial: 0, corner: 1 })
}

test "a later trial that's too extreme is named, with its first such corner in any order of tasks" {
  // An open circuit never starts. With no resistor, the leap is too steep to step through.
  amplifier = amplifier_through([(0.0, -1.5e-3), (2.0, 5e-4), (2.5, 1e-3), (2.500001, 10.0)])
  tested = quartz_board(amplifier).damped(0.0)
  corners = [Corner { ..room, supply: 0.1 }, room, Corner { ..room, supply: 4.0 }]
  simulate(only: [], () => {
    expect choose_for(tested, [1e12, 0.0, 0.0], corners: corners) fails :unresolvable(TrialCorner {
      trial: 1,
      corner: 1,
    })
  })
}

test "a canceled choice fails, even if none of its corners would start" {
  _ = tasks.within(1ms, () => {
    _ = tasks.sleep(1s)
    expect choose_for(strong_inverter_board(), [each(10e3, 1e9)]) fails :canceled
  })
}

test "a choice's problem names the trial and the corner" {
  expect "{ChoiceProblem.unresolvable(TrialCorner { trial: 2, corner: 7 })}"
    == "in the trial at index 2, the corner at index 7 is too extreme to simulate, so check the units"
}

const squegging_limits = Limits { least_loop_gain: 1.2, deadline: 50e-3, least_drain_swing: 0.3 }

test "a resistor can cure squegging" {
  tested = squegging_board().damped(0.0)
  choice = choose_for(tested, [0.0, 300.0, 1e3], squegging_limits, [at_supply(3.0)])
  expect reason_of(choice.trials[0].outcomes[0]) == :squegs
    and choice.trials[0].verdict == :undecided
  expect_faults(choice.trials[2], [[:does_not_start]])
  expect_dead(choice.trials[2].outcomes[0], 0.631)

  expect choice.chosen == 1
  expect_pass(choice.trials[1], 1.045)
  cured = choice.trials[1].outcomes[0]
  expect_start(cured, 30.02e-3, 1.717e-6, is_overdriven: false)
  expect is_close(report_of(cured).peak_drive_level, 1.786e-6, 5e-3)
}

test "a resistor can cure ringing" {
  limits = Limits { least_loop_gain: 3.0, deadline: 2.0, least_drain_swing: 1.0 }
  choice = choose_for(ringing_board().damped(0.0), [100e3, 500e3, 2e6], limits, [at_supply(3.0)])
  expect reason_of(choice.trials[0].outcomes[0]) == :subharmonic
  expect choice.trials[0].verdict == :undecided
  expect_faults(choice.trials[2], [[:does_not_start]])
  expect_dead(choice.trials[2].outcomes[0], 0.496)

  expect choice.chosen == 1
  expect_pass(choice.trials[1], 1.529)
  expect is_close(seconds_to_start(report_of(choice.trials[1].outcomes[0])), 0.949, 5e-3)
}

test "a board can surge over its rating with no kick" {
  limits = Limits { least_loop_gain: 1.5, deadline: 20e-3, least_drain_swing: 0.5 }
  tested = surging_board().damped(0.0)
  refused = choose_for(tested.rated_for(9e-6), [0.0], limits, [nominal])
  expect_faults(refused.trials[0], [[:surges]])
  expect refused.chosen is none

  choice = choose_for(tested.rated_for(11e-6), [0.0], limits, [nominal])
  expect_pass(choice.trials[0], 1.114)
  expect choice.chosen == 0
}

test "a choice uses the smoothed curve" {
  limits = Limits { least_loop_gain: 2.0, deadline: 1.0, least_drain_swing: 1.0 }
  tested = metered_board(10e-6).damped(0.0)
  rough = choose_for(tested, [0.0], limits, [nominal])
  expect_pass(rough.trials[0], 1.189)
  expect rough.chosen == 0

  smooth = choose_for(tested.smoothed(0.1), [0.0], limits, [nominal])
  expect is_close(report_of(smooth.trials[0].outcomes[0]).loop_gain, 1.623, 5e-3)
  expect_faults(smooth.trials[0], [[:too_little_gain]])
  expect smooth.chosen is none
}

test "a corner that's given twice is listed twice, and a dead one doesn't surge" {
  tested = squegging_board().damped(0.0).kicked(10e-3)
  choice = choose_for(tested, [0.0], squegging_limits, [2.0, 3.0, 2.0].map(at_supply))
  expect_faults(choice.trials[0], [[:does_not_start], [], [:does_not_start]])
  expect reason_of(choice.trials[0].outcomes[1]) == :squegs
}
