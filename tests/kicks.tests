// Tests a kick at power-on, and the peak drive level.

import /model/envelope { Sample }
import /model/reason { Reason }
import /model/samples {
  amplifier_through, at_supply, between, bipolar, cold, gentle, hot, inverter_board, is_close,
  moderate, nominal, plausible_board, quartz_board, ringing_board, room, squegging_board,
  strong_inverter_board, strong_watch_board, surging_board, watch_board,
}
import ./helpers {
  expect_dead, expect_start, outcome_at, reason_of, report_at, report_of, seconds_to_start,
  simulate_board,
}

test "a kick shortens the start, and leaves the gain and the drive level as they were" {
  (ohms, kick, loop_gain, seconds, watts, is_overdriven) = each(
    (2.2e3, 0.0, 2.738, 6.15e-3, 184.5e-6, false),
    (2.2e3, 1e-6, 2.738, 3.33e-3, 184.5e-6, false),
    (2.2e3, 100e-6, 2.738, 1.560e-3, 184.5e-6, false),
    (0.0, 100e-6, 4.793, 0.799e-3, 782e-6, true),
  )

  outcome = outcome_at(inverter_board(moderate).damped(ohms).kicked(kick), nominal)
  expect is_close(report_of(outcome).loop_gain, loop_gain, 5e-3)
  expect_start(outcome, seconds, watts, is_overdriven)
  if kick > 0.0 {
    expect report_of(outcome).envelope[0] == Sample { time: 0.0, amplitude: kick }
  }
}

test "one kick can be under a hot corner's noise, and over a cold one's" {
  tested = inverter_board(moderate).damped(2.2e3)
  unkicked = simulate_board(tested, [hot, cold])
  kicked = simulate_board(tested.kicked(0.7e-9), [hot, cold])
  expect kicked[0] == unkicked[0]
  expect is_close(report_of(kicked[0]).envelope[0].amplitude, 0.7414e-9, 5e-3)
  expect is_close(seconds_to_start(report_of(kicked[0])), 31.3e-3, 5e-3)

  expect is_close(report_of(unkicked[1]).envelope[0].amplitude, 0.5674e-9, 5e-3)
  expect is_close(seconds_to_start(report_of(unkicked[1])), 3.081e-3, 5e-3)
  expect report_of(kicked[1]).envelope[0] == Sample { time: 0.0, amplitude: 0.7e-9 }
  expect is_close(seconds_to_start(report_of(kicked[1])), 3.045e-3, 5e-3)
}

test "a watch crystal has the same kick at every corner" {
  outcomes = simulate_board(strong_watch_board().damped(1e6).kicked(0.1e-6), [hot, cold])
  expect_start(outcomes[0], 0.331, 0.2945e-6, is_overdriven: false)
  expect_start(outcomes[1], 0.443, 0.415e-6, is_overdriven: false)
  expect outcomes.all(outcome => report_of(outcome).envelope[0].amplitude == 0.1e-6)
}

test "a kick that's no more than the noise changes nothing at all, whatever the outcome" {
  // At these supplies a board is dead, starts, and squegs or rings.
  (tested, supplies) =
    each((squegging_board(), [2.0, 5.0, 3.0]), (ringing_board(), [0.1, 0.5, 3.0]))
  corner = at_supply(each(supplies))
  noise = tested.oscillator(corner).noise()
  expected = simulate_board(tested, [corner])
  for kick in [5e-324, noise] {
    expect simulate_board(tested.kicked(kick), [corner]) == expected
  }
}

test "a kick near the settled amplitude or over it starts at once, and doesn't hide an overdrive" {
  // The last of these has a lagging bias.
  (tested, corner) = each(
    (inverter_board(moderate), nominal),
    (inverter_board(moderate).damped(1e3), nominal),
    (squegging_board(), at_supply(5.0)),
  )

  expected = report_at(tested, corner)
  for share in [0.901, 0.96, 1.0, 1.05, 10.0] {
    kick = share * expected.settled_amplitude
    outcome = outcome_at(tested.kicked(kick), corner)
    expect_start(outcome, 0.0, expected.drive_level, is_overdriven: true)
    expect report_of(outcome).envelope[0] == Sample { time: 0.0, amplitude: kick }
  }
}

test "the peak counts a surge after the envelope's end, and the overdrive flag doesn't" {
  (feedback_resistance, kick, seconds, watts, peak) = each(
    (17e6, 0.0, 11.89e-3, 7.09e-6, 9.92e-6),
    (17e6, 300e-6, 0.102e-3, 7.09e-6, 50.2e-6),
    (17e6, 450e-6, 0.0, 7.09e-6, 53.0e-6),
    (1e6, 450e-6, 0.0, 6.69e-6, 7.37e-6),
  )

  outcome = outcome_at(surging_board().with_feedback(feedback_resistance).kicked(kick), nominal)
  expect_start(outcome, seconds, watts, is_overdriven: false)
  report = report_of(outcome)
  expect is_close(report.peak_drive_level, peak, 5e-3)
  expect report.envelope.last()?.amplitude == max(kick, 0.99 * report.settled_amplitude)
}

test "the peak of a kick that only dies away is exactly its own power, however absurd it is" {
  kick = each(20e-3, 0.2, 10.0, 1e5)
  report = report_at(strong_inverter_board().damped(each(0.0, 10e3)).kicked(kick), nominal)
  expect report.peak_drive_level == kick * kick * 30.0 / 2.0
}

test "the peak of a board that never overshoots is exactly its drive level" {
  tested =
    each(strong_inverter_board().damped(10e3), inverter_board(gentle)).kicked(each(0.0, 1e-4))
  report = report_at(tested, nominal)
  expect report.peak_drive_level == report.drive_level
}

test "a corner that rings only on its way down from a kick is inconclusive" {
  tested = watch_board(bipolar(0.2e-6, 20e-6)).with_feedback(4.7e6)
  expect seconds_to_start(report_at(tested.kicked(1e-6), room)) == 0.0
  expect reason_of(outcome_at(tested.kicked(7e-6), room)) == :subharmonic
}

test "a board that rings on its way up settles without that, from any kick that's past it" {
  tested = ringing_board()
  expect reason_of(outcome_at(tested.kicked(1e-7), at_supply(3.0))) == :subharmonic
  outcome = outcome_at(tested.kicked(each(1.5e-6, 2e-6, 1e-4, 1e-2)), at_supply(3.0))

  // This is from a cycle-by-cycle transient.
  expect is_close(report_of(outcome).settled_amplitude, 1.468e-6, 1e-3)
}

test "no kick hides squegging or a short sweep" {
  (tested, supply, reason) = each(
    (squegging_board(), 3.0, Reason.squegs),
    (inverter_board(moderate).swept_between(1.45, 1.85), 3.3, Reason.sweep_too_short),
  )

  outcome = outcome_at(tested.kicked(each(1e-7, 1e-4, 1e-2)), at_supply(supply))
  expect reason_of(outcome) == reason
}

test "a kick that dies back into the noise stalls" {
  amplifier = amplifier_through([(1.5 - 1e-9, -1e-12), (1.5 + 1e-9, 1e-12)])
  tested = quartz_board(amplifier).kicked(each(1e-9, 1e-3))
  expect report_at(tested, room).startup == :stalls
}

test "no kick starts a corner whose loop gain is below one" {
  tested = inverter_board(moderate).damped(4.7e3).kicked(each(1e-6, 1e-3, 1e300))
  expect_dead(outcome_at(tested, nominal), 0.985)
}

test "no kick stops or delays a plausible board, or moves its drive level" (
  picks: [u8; 8],
  pick: u8,
) {
  set_time_limit(120s)
  (tested, corner, _) = plausible_board(picks)
  kick = between(1e-6, 0.1, pick)
  expected = report_at(tested, corner)
  report = report_at(tested.kicked(kick), corner)
  if expected.startup is :starts_after(seconds) {
    expect seconds_to_start(report) < seconds
    expect is_close(report.drive_level, expected.drive_level, 1e-3)
  } else {
    expect report == expected
  }
}
