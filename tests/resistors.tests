// Tests what a series resistor or a jumper does to a corner.

import /model/parts { Circuit, Corner }
import /model/reason { Reason }
import /model/samples {
  at_supply, frugal_board, inverter_board, is_close, moderate, nominal, off_center_board,
  pulled_board, ringing_board, squegging_board, strong_watch_board,
}
import ./helpers {
  expect_dead, expect_start, outcome_at, reason_of, report_at, report_of, seconds_to_start,
  simulate_board,
}

test "a larger series resistor lowers the drive level and slows the start" {
  (ohms, pin, loop_gain, seconds, watts, is_overdriven) = each(
    (0.0, 4e-12, 4.793, 2.90e-3, 782e-6, true),
    (0.01, 4e-12, 4.793, 2.90e-3, 782e-6, true),
    (1e3, 4e-12, 4.097, 3.54e-3, 376e-6, true),
    (2.2e3, 4e-12, 2.738, 6.15e-3, 184.5e-6, false),
    (4.7e3, 1e-12, 3.848, 4.11e-3, 97.2e-6, false),
  )

  outcome = outcome_at(inverter_board(moderate).damped(ohms, pin), nominal)
  expect is_close(report_of(outcome).loop_gain, loop_gain, 5e-3)
  expect_start(outcome, seconds, watts, is_overdriven)
}

test "too large a series resistor stops the board" {
  expect_dead(outcome_at(inverter_board(moderate).damped(4.7e3), nominal), 0.985)
}

test "the drain's swing is measured on the amplifier's side of the resistor" {
  report = report_at(inverter_board(moderate).damped(2.2e3), nominal)
  expect is_close(report.gate_swing, 1.896, 5e-3)
  expect report.drain_swing == 3.3
}

test "a series resistor starts a watch crystal whose amplifier is too strong for it" {
  expect_dead(outcome_at(strong_watch_board(), nominal), -5.54)
  outcome = outcome_at(strong_watch_board().damped(1e6), nominal)
  expect is_close(report_of(outcome).loop_gain, 7.704, 5e-3)
  expect_start(outcome, 0.894, 0.352e-6, is_overdriven: false)
}

test "a slow crystal on a strong inverter has its transient's gain and time" {
  outcomes =
    [220.0, 180.0, 160.0, 100.0].map(ohms => outcome_at(pulled_board().damped(ohms), nominal))
  for i, loop_gain in [1.503, 1.220, 1.078] {
    expect is_close(report_of(outcomes[i]).loop_gain, loop_gain, 5e-3)
  }

  expect_start(outcomes[0], 0.851, 2.18e-6, is_overdriven: false)
  expect is_close(seconds_to_start(report_of(outcomes[1])), 1.914, 5e-3)
  expect report_of(outcomes[2]).startup is :starts_after(_)
  expect_dead(outcomes[3], 0.653)
}

test "a jumper changes nothing, however small it and the pin capacitance are" {
  (ohms, pin) = each((0.0, 4e-12), (1.0, 4e-12), (5e-324, 5e-324))
  corner = Corner { supply: 1.8, temperature: 125.0 }
  outcome = outcome_at(strong_watch_board().damped(ohms, pin), corner)
  expect is_close(report_of(outcome).loop_gain, 3.978, 5e-3)
  expect_start(outcome, 1.864, 0.1358e-6, is_overdriven: false)
}

test "with no resistor, the pin capacitance changes nothing at all" {
  (tested, corner) = (inverter_board(moderate), nominal)
  expect simulate_board(tested.damped(0.0, each(1e-15, 21.9e-12)), [corner])
    == simulate_board(tested.damped(0.0, 0.0), [corner])
}

test "a board squegs or rings with a jumper, as it does without" {
  (tested, reason) = each((squegging_board(), Reason.squegs), (ringing_board(), Reason.subharmonic))
  expect reason_of(outcome_at(tested.damped(0.01), at_supply(3.0))) == reason
}

test "a jumper doesn't move the feedback resistance at which ringing stops" {
  set_time_limit(120s)
  var tested = ringing_board(), rings = 3.3e6, settles = 25e6
  for _ in 0..8 {
    tried = (rings + settles) / 2.0
    tested.circuit = Circuit { ..tested.circuit, feedback_resistance: tried }
    reason = reason_of(outcome_at(tested, at_supply(3.0)))
    expect reason_of(outcome_at(tested.damped(0.02), at_supply(3.0))) == reason
    if reason == :subharmonic { rings = tried } else { settles = tried }
  }

  expect 3.3e6 < rings and settles < 25e6
}

test "a jumper doesn't make a steady board seem to ring" {
  (corner, seconds) = each(
    (nominal, 128.1e-3),
    (Corner { supply: 3.0, temperature: 117.0 }, 263e-3),
    (Corner { supply: 3.6, temperature: -18.0 }, 87.5e-3),
  )

  outcome = outcome_at(frugal_board().damped(0.02, 2.1e-12), corner)
  expect reason_of(outcome) is none
  expect is_close(seconds_to_start(report_of(outcome)), seconds, 5e-3)
}

test "a jumper doesn't cost a hot, low corner its numbers" {
  corner = Corner { supply: 2.7, temperature: 102.0 }
  outcome = outcome_at(off_center_board().damped(0.05), corner)
  expect_start(outcome, 9.62e-3, 11.15e-6, is_overdriven: false)
}
