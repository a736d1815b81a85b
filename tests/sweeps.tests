// Tests sweeps that are rough, smoothed, too long, too short or refused.

import /model/parts { Amplifier, Corner, CurvePoint }
import /model/samples {
  amplifier_along, amplifier_through, at_supply, between, bipolar, gentle, inverter, inverter_board,
  is_close, metered_board, moderate, nominal, quartz_board, ringing_board, room, squegging_board,
  surging_board, watch_board,
}
import /outcome { Outcome }
import ./helpers {
  expect_dead, expect_inconclusive, expect_start, outcome_at, reason_of, report_at, report_of,
  seconds_to_start, simulate_board,
}

test "noise on the curve's flat ends barely changes the result" {
  clean = inverter(2e-3, 1e-4)
  var noisy = copy clean
  for i, edit point in noisy.curve {
    if point.current.abs() > 0.99e-4 {
      point.current += if i % 2 == 0 { 1e-6 } else { -1e-6 }
    }
  }

  (expected, report) = (report_at(quartz_board(clean), room), report_at(quartz_board(noisy), room))
  expect is_close(report.drive_level, expected.drive_level, 5e-3)
  expect is_close(seconds_to_start(report), seconds_to_start(expected), 5e-3)
}

test "with smoothing, a meter's last digit doesn't make a dead corner start" {
  outcomes = simulate_board(metered_board(10e-6).smoothed(0.1), [3.3, 1.8].map(at_supply))
  expect_dead(outcomes[1], 0.859)
  expect_start(outcomes[0], 17.58e-3, 150.9e-6, is_overdriven: false)
  expect is_close(report_of(outcomes[0]).loop_gain, 1.623, 5e-3)
}

test "with smoothing, a meter's last digit doesn't kill a good corner" {
  report = report_at(metered_board(20e-6).smoothed(0.1), at_supply(3.3))
  expect is_close(report.loop_gain, 1.550, 5e-3)
  expect is_close(seconds_to_start(report), 19.38e-3, 5e-3)
}

test "with a width of zero, a rough sweep is taken at its word" {
  outcomes = simulate_board(metered_board(10e-6), [3.3, 1.8].map(at_supply))
  expect is_close(report_of(outcomes[0]).loop_gain, 2.377, 5e-3)
  expect is_close(report_of(outcomes[1]).loop_gain, 1.271, 5e-3)
}

test "a sweep whose noise takes it back through zero is refused, unless it's smoothed" {
  var noisy = inverter_board(gentle)
  for i, edit point in noisy.amplifier.curve {
    point.current += if i % 2 == 0 { 10e-6 } else { -10e-6 }
  }

  expect simulate_board(noisy, [at_supply(3.3)]) fails :bad_curve(:falls_through_zero(165))
  report = report_at(noisy.smoothed(0.1), at_supply(3.3))
  expect is_close(report.loop_gain, 1.636, 5e-3)
  expect is_close(seconds_to_start(report), 17.32e-3, 5e-3)
}

test "smoothing leaves a straight line as it is, however unevenly it was swept" {
  var straight = inverter_board(voltage => 0.7e-3 * (voltage - 1.65))
  voltages = [0.0, 0.05, 0.3, 1.6, 1.62, 1.7, 3.25, 3.3]
  straight.amplifier.curve.retain(point => voltages.has(point.voltage))
  expect straight.amplifier.curve.size == 8

  expected = report_at(straight, at_supply(3.3))
  report = report_at(straight.smoothed(each(0.5, 10.0)), at_supply(3.3))
  expect is_close(expected.loop_gain, 1.648, 5e-3)
  expect is_close(report.loop_gain, expected.loop_gain, 1e-12)
  expect is_close(seconds_to_start(report), seconds_to_start(expected), 1e-6)
  expect is_close(report.drive_level, expected.drive_level, 1e-6)
}

test "too wide a width understates an inverter's gain, and overstates a lone transistor's" {
  // Their gains are really 1.65 and 0.335.
  (tested, supply, width, loop_gain) = each(
    (inverter_board(gentle), 3.3, 0.1, 1.64),
    (inverter_board(gentle), 3.3, 0.5, 1.42),
    (squegging_board(), 2.0, 0.2, 1.14),
  )

  report = report_at(tested.smoothed(width), at_supply(supply))
  expect is_close(report.loop_gain, loop_gain, 5e-3)
}

// Expects a watch crystal to start the same way on both amplifiers.
fn expect_same_start(amplifier: Amplifier, other: Amplifier) {
  expected = report_at(watch_board(amplifier), room)
  report = report_at(watch_board(other), room)
  expect is_close(report.settled_amplitude, expected.settled_amplitude, 1e-4)
  expect is_close(seconds_to_start(report), seconds_to_start(expected), 1e-4)
}

test "a transistor that runs on microamps can be swept up to its full current" {
  expect_same_start(bipolar(0.2e-6, 50e-6), bipolar(0.2e-6, 50e-3))
}

// Two transistors in push-pull, whose currents rise exponentially until they're held to a limit.
fn push_pull(volts_per_fold: F64, most_sourced: F64, most_sunk: F64) -> Amplifier {
  amplifier_along(voltage => {
    current = 1e-7 * ((voltage - 1.5) / volts_per_fold).sinh()
    current.clamp(-most_sourced, most_sunk)
  })
}

test "how far a sweep goes beyond the currents that the circuit can use changes nothing" (
  picks: [u8; 3],
) {
  set_time_limit(120s)
  volts_per_fold = between(0.03, 0.08, picks[0])
  expect_same_start(
    push_pull(volts_per_fold, 3e-4, 3e-4),
    push_pull(volts_per_fold, between(3e-4, 10.0, picks[1]), between(3e-4, 10.0, picks[2])),
  )
}

test "a short sweep doesn't hide an overdrive" {
  (whole, corner) = (inverter_board(moderate), at_supply(3.3))
  expect_start(outcome_at(whole, corner), 2.90e-3, 782e-6, is_overdriven: true)
  short = outcome_at(whole.swept_between(1.45, 1.85), corner)
  expect_inconclusive(short, corner, :sweep_too_short, 4.79)
}

fn moderate_between(first: F64, last: F64) -> Outcome {
  outcome_at(inverter_board(moderate).swept_between(first, last), at_supply(3.3))
}

test "a gate may swing past an end that's near its rail, but not past one short end" {
  expect_start(moderate_between(0.1, 3.2), 2.90e-3, 779e-6, is_overdriven: true)
  expect reason_of(moderate_between(0.2, 3.3)) == :sweep_too_short
  expect reason_of(moderate_between(0.0, 3.1)) == :sweep_too_short
}

test "one sweep can be too short for one corner, and long enough for the others" {
  corners = [Corner { supply: 3.6, temperature: -40.0 }, at_supply(3.3), at_supply(1.8)]
  outcomes = simulate_board(inverter_board(gentle).swept_between(0.6, 2.7), corners)
  expect_inconclusive(outcomes[0], corners[0], :sweep_too_short, 2.63)
  expect_start(outcomes[1], 17.04e-3, 151.5e-6, is_overdriven: false)
  expect_dead(outcomes[2], 0.872)
}

test "squegging and ringing come before a short sweep" {
  // Each gate swings well below this, where its curve is all but level.
  squegging = simulate_board(squegging_board().swept_between(1.2, 3.0), [at_supply(3.0)])
  ringing = simulate_board(ringing_board().swept_between(1.4, 3.0), [at_supply(3.0)])
  expect reason_of(squegging[0]) == :squegs
  expect reason_of(ringing[0]) == :subharmonic
}

test "a curve of two knees gets a time once it has points at the rails" {
  knees = [(1.3, -2e-4), (1.7, 2e-4)]
  outcomes = simulate_board(quartz_board(amplifier_through(knees)), [room])
  expect reason_of(outcomes[0]) == :sweep_too_short

  // The knees are then rounded, which steepens the middle, unless there's a point just inside each.
  rounded = report_at(
    quartz_board(amplifier_through([(0.0, -2e-4), knees[0], knees[1], (3.0, 2e-4)])),
    room,
  )
  sharp = report_at(
    quartz_board(amplifier_through([
      (0.0, -2e-4),
      knees[0],
      (1.301, -1.99e-4),
      (1.699, 1.99e-4),
      knees[1],
      (3.0, 2e-4),
    ])),
    room,
  )

  expect is_close(rounded.transconductance, 1.5e-3, 1e-9) and seconds_to_start(rounded) > 0.0
  expect is_close(sharp.transconductance, 1e-3, 1e-9) and seconds_to_start(sharp) > 0.0
}

test "a sweep that's cut short gives the whole sweep's numbers if it covers the swing, or none" {
  set_time_limit(120s)
  (whole, corner) = (inverter_board(gentle), at_supply(each(2.6, 3.3, 3.7)))
  expected = report_at(whole, corner)

  // This board swings evenly about the middle. That's in volts of the sweep as it was measured.
  reach = expected.gate_swing / 2.0 * 3.3 / corner.supply
  for below in [0.1, reach - 0.02, reach + 0.02, 1.65] {
    for above in [0.1, reach - 0.02, reach + 0.02, 1.65] {
      outcome = outcome_at(whole.swept_between(1.65 - below, 1.65 + above), corner)
      if min(below, above) < reach {
        expect reason_of(outcome) == :sweep_too_short
      } else {
        expect_start(
          outcome,
          seconds_to_start(expected),
          expected.drive_level,
          is_overdriven: false,
        )
      }
    }
  }
}

test "only the settled swing makes a sweep too short, so a surge past its end has too low a peak" {
  whole = surging_board().damped(0.0).kicked(300e-6)
  expect is_close(report_at(whole, nominal).peak_drive_level, 50.2e-6, 5e-3)

  outcome = outcome_at(whole.swept_between(1.1, 1.8), nominal)
  expect_start(outcome, 0.102e-3, 7.09e-6, is_overdriven: false)
  expect is_close(report_of(outcome).peak_drive_level, 32.7e-6, 5e-3)
  expect reason_of(outcome_at(whole.swept_between(1.1, 1.7), nominal)) == :sweep_too_short
}

test "a bad curve is refused" {
  expect report_at(quartz_board(amplifier_through([])), room) fails :bad_curve(:too_few_points)
}

test "a voltage that two merged sweeps rounded differently is refused, like any other repeat" {
  // Taken at its word, this curve is level at the bias point, so the board would never start.
  var amplifier = inverter(1e-3, 1e-3)
  amplifier.curve.insert(151, CurvePoint { voltage: 1.5.nextafter(2.0), current: 0.0 })
  expect report_at(quartz_board(amplifier), room) fails :bad_curve(:voltage_not_rising(151))
}
