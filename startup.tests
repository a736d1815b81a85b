import math { tau }
import ./model/samples {
  Board, amplifier_along, amplifier_through, at_supply, between, bipolar, cold, frugal_board,
  gentle, hot, inverter, inverter_board, is_close, linear, moderate, nominal, off_center_board,
  pulled_board, quartz, quartz_board, quartz_circuit, ringing_board, room, squegging_board,
  strong_inverter_board, strong_watch_board, surging_board, watch_board,
}
import ./trial { Fault, FaultyCorner, Verdict }

fn simulate_board(tested: Board, corners: [Corner]) -> List<Outcome> {
  simulate_corners(tested.circuit, tested.crystal, tested.amplifier, corners)
}

fn Outcome.report(self) -> Report {
  :reported(report) = self else panic("it's inconclusive")
  report
}

fn Outcome.reason(self) -> Reason? {
  if self is :inconclusive(inconclusive) { inconclusive.reason } else { none }
}

fn outcome_at(tested: Board, corner: Corner) -> Outcome { simulate_board(tested, [corner])[0] }

fn report_at(tested: Board, corner: Corner) -> Report { outcome_at(tested, corner).report() }

fn seconds_to_start(report: Report) -> F64 {
  :starts_after(seconds) = report.startup else panic("it didn't start")
  seconds
}

fn expect_dead(outcome: Outcome, loop_gain: F64) {
  expect outcome.report().startup == :never_starts and outcome.report().peak_drive_level == 0.0
  expect is_close(outcome.report().loop_gain, loop_gain, 5e-3)
}

fn expect_start(outcome: Outcome, seconds: F64, watts: F64, is_overdriven: Bool) {
  report = outcome.report()
  expect is_close(seconds_to_start(report), seconds, 5e-3)
  expect is_close(report.drive_level, watts, 5e-3)
  expect report.is_overdriven == is_overdriven
}

fn expect_inconclusive(outcome: Outcome, corner: Corner, reason: Reason, loop_gain: F64) {
  :inconclusive(inconclusive) = outcome else panic("it got a report")
  expect inconclusive.corner == corner and inconclusive.reason == reason
  expect is_close(inconclusive.loop_gain, loop_gain, 5e-3)
}

// Returns a board with a linear amplifier that gives it this loop gain, to within rounding.
fn board_with_gain(loop_gain: F64) -> Board {
  transconductance = roots.zero_near(2e-4, 1e-5, 0.0, tried => {
    loop_gain - quartz_board(linear(tried)).oscillator(room).loop_gain()
  })

  quartz_board(linear(transconductance))
}

test "a healthy oscillator grows from thermal noise, and reports its drive level" {
  report = report_at(quartz_board(inverter(2e-3, 1e-4)), room)
  expect is_close(report.transconductance, 2e-3, 0.02)

  kick = report.envelope[0]
  expect kick.time == 0.0
  expect is_close(kick.amplitude, 6.436e-10, 1e-3)

  // It can't beat its small-signal growth, and it slows down only near the end.
  rate = (report.loop_gain - 1.0) * 40.0 / (2.0 * 0.02)
  fastest = (0.9 * report.settled_amplitude / kick.amplitude).ln() / rate
  expect fastest < seconds_to_start(report) < 2.5 * fastest

  rms_current = report.settled_amplitude / 2.0.sqrt()
  expect is_close(report.drive_level, rms_current * rms_current * 40.0, 1e-12)
}

test "each pin swings by the crystal's current through that pin's own capacitor" {
  // The amplifier is weak, so the capacitors carry nearly all of the current.
  report = report_at(quartz_board(inverter(4e-4, 1e-4)), room)
  (gate, drain, shunt) = (22e-12, 27e-12, 2e-12)
  charge = 2.0 * report.settled_amplitude / (tau * 16e6)
  across = charge / (shunt + gate * drain / (gate + drain))
  expect is_close(report.gate_swing, across * drain / (gate + drain), 0.01)
  expect is_close(report.drain_swing, across * gate / (gate + drain), 0.01)
}

test "an overdriven design shows a gate swing over the supply, while its drain stops at the rails" {
  report = report_at(quartz_board(inverter(2e-2, 1e-2)), room)
  expect report.is_overdriven
  expect report.gate_swing > room.supply
  expect report.drain_swing == room.supply
}

test "each corner's amplifier follows the caller's own exponents, from where it was measured" (
  supply_tenths: i8,
  temperature_tenths: i8,
) {
  amplifier = Amplifier {
    ..amplifier_through([(0.0, -1e-15), (2.0, 1e-15)]),
    measured_at: Corner { supply: 2.0, temperature: -73.15 },
    supply_exponent: F64(supply_tenths) / 10.0,
    temperature_exponent: F64(temperature_tenths) / 10.0,
  }

  // These are twice the supply, and twice the absolute temperature.
  high = Corner { supply: 4.0, temperature: -73.15 }
  heated = Corner { supply: 2.0, temperature: 126.85 }
  reports = simulate_board(quartz_board(amplifier), [amplifier.measured_at, high, heated])
    .map(Outcome.report)
  expect is_close(reports[0].transconductance, 1e-15, 1e-9)
  expect is_close(
    reports[1].transconductance,
    1e-15 * (amplifier.supply_exponent - 1.0).exp2(),
    1e-9,
  )
  expect is_close(reports[2].transconductance, 1e-15 * amplifier.temperature_exponent.exp2(), 1e-9)
}

test "with exponents of zero, heat only adds noise, and so shortens the start" {
  amplifier = Amplifier { ..inverter(4e-4, 1e-4), supply_exponent: 0.0, temperature_exponent: 0.0 }
  reports = simulate_board(quartz_board(amplifier), [room, Corner { ..room, temperature: 926.85 }])
    .map(Outcome.report)
  (cool, heated) = (reports[0], reports[1])
  expect heated.loop_gain == cool.loop_gain
  expect is_close(heated.settled_amplitude, cool.settled_amplitude, 1e-6)

  // Four times the temperature doubles the noise, which saves one doubling.
  doubling_time = 2.0.ln() * 2.0 * 0.02 / ((cool.loop_gain - 1.0) * 40.0)
  expect is_close(heated.envelope[0].amplitude, 2.0 * cool.envelope[0].amplitude, 1e-12)
  expect is_close(seconds_to_start(cool) - seconds_to_start(heated), doubling_time, 1e-2)
}

test "noise on the curve's flat ends barely changes the result" {
  clean = inverter(2e-3, 1e-4)
  var noisy = copy clean
  for i, edit point in noisy.curve {
    if point.current.abs() > 0.99e-4 {
      point.current += if i % 2 == 0 { 1e-6 } else { -1e-6 }
    }
  }

  (expected, report) = (report_at(quartz_board(clean), room), report_at(quartz_board(noisy), room))
  expect is_close(report.drive_level, expected.drive_level, 5e-3)
  expect is_close(seconds_to_start(report), seconds_to_start(expected), 5e-3)
}

// The gentle inverter, on a meter that reads to the nearest `digit` amps.
fn read_to(digit: F64) -> Board {
  inverter_board(voltage => (gentle(voltage) / digit).round() * digit)
}

test "with smoothing, a meter's last digit doesn't make a dead corner start" {
  outcomes = simulate_board(read_to(10e-6).smoothed(0.1), [3.3, 1.8].map(at_supply))
  expect_dead(outcomes[1], 0.859)
  expect_start(outcomes[0], 17.58e-3, 150.9e-6, is_overdriven: false)
  expect is_close(outcomes[0].report().loop_gain, 1.623, 5e-3)
}

test "with smoothing, a meter's last digit doesn't kill a good corner" {
  report = report_at(read_to(20e-6).smoothed(0.1), at_supply(3.3))
  expect is_close(report.loop_gain, 1.550, 5e-3)
  expect is_close(seconds_to_start(report), 19.38e-3, 5e-3)
}

test "with a width of zero, a rough sweep is taken at its word" {
  outcomes = simulate_board(read_to(10e-6), [3.3, 1.8].map(at_supply))
  expect is_close(outcomes[0].report().loop_gain, 2.377, 5e-3)
  expect is_close(outcomes[1].report().loop_gain, 1.271, 5e-3)
}

test "a sweep whose noise takes it back through zero is refused, unless it's smoothed" {
  var noisy = inverter_board(gentle)
  for i, edit point in noisy.amplifier.curve {
    point.current += if i % 2 == 0 { 10e-6 } else { -10e-6 }
  }

  expect simulate_board(noisy, [at_supply(3.3)]) fails :bad_curve(:falls_through_zero(165))
  report = report_at(noisy.smoothed(0.1), at_supply(3.3))
  expect is_close(report.loop_gain, 1.636, 5e-3)
  expect is_close(seconds_to_start(report), 17.32e-3, 5e-3)
}

test "smoothing leaves a straight line as it is, however unevenly it was swept" {
  var straight = inverter_board(voltage => 0.7e-3 * (voltage - 1.65))
  voltages = [0.0, 0.05, 0.3, 1.6, 1.62, 1.7, 3.25, 3.3]
  straight.amplifier.curve.retain(point => voltages.has(point.voltage))
  expect straight.amplifier.curve.size == 8

  expected = report_at(straight, at_supply(3.3))
  report = report_at(straight.smoothed(each(0.5, 10.0)), at_supply(3.3))
  expect is_close(expected.loop_gain, 1.648, 5e-3)
  expect is_close(report.loop_gain, expected.loop_gain, 1e-12)
  expect is_close(seconds_to_start(report), seconds_to_start(expected), 1e-6)
  expect is_close(report.drive_level, expected.drive_level, 1e-6)
}

test "too wide a width understates an inverter's gain, and overstates a lone transistor's" {
  // These are README.md's examples, whose gains are really 1.65 and 0.335.
  (tested, supply, width, loop_gain) = each(
    (inverter_board(gentle), 3.3, 0.1, 1.64),
    (inverter_board(gentle), 3.3, 0.5, 1.42),
    (squegging_board(), 2.0, 0.2, 1.14),
  )

  report = report_at(tested.smoothed(width), at_supply(supply))
  expect is_close(report.loop_gain, loop_gain, 5e-3)
}

// Expects a watch crystal to start the same way on both amplifiers.
fn expect_same_start(amplifier: Amplifier, other: Amplifier) {
  expected = report_at(watch_board(amplifier), room)
  report = report_at(watch_board(other), room)
  expect is_close(report.settled_amplitude, expected.settled_amplitude, 1e-4)
  expect is_close(seconds_to_start(report), seconds_to_start(expected), 1e-4)
}

test "a transistor that runs on microamps can be swept up to its full current" {
  expect_same_start(bipolar(0.2e-6, 50e-6), bipolar(0.2e-6, 50e-3))
}

// Two transistors in push-pull, whose currents rise exponentially until they're held to a limit.
fn push_pull(volts_per_fold: F64, most_sourced: F64, most_sunk: F64) -> Amplifier {
  amplifier_along(voltage => {
    current = 1e-7 * ((voltage - 1.5) / volts_per_fold).sinh()
    current.clamp(-most_sourced, most_sunk)
  })
}

test "how far a sweep goes beyond the currents that the circuit can use changes nothing" (
  picks: [u8; 3],
) {
  set_time_limit(120s)
  volts_per_fold = between(0.03, 0.08, picks[0])
  expect_same_start(
    push_pull(volts_per_fold, 3e-4, 3e-4),
    push_pull(volts_per_fold, between(3e-4, 10.0, picks[1]), between(3e-4, 10.0, picks[2])),
  )
}

test "a bias that lags delays the start, and doesn't change where it settles" {
  circuit = Circuit { ..quartz_circuit, drain_capacitance: 22e-12, feedback_resistance: 1e8 }
  corner = Corner { supply: 3.3, temperature: 25.0 }
  amplifier = Amplifier {
    ..amplifier_along(voltage => min(100e-6 * ((voltage - 0.7) / 0.04).expm1(), 20e-3)),
    measured_at: corner,
    output_resistance: 1e6,
  }

  // These are from a cycle-by-cycle transient. A bias that kept up would give 3.16 ms.
  crystal = Crystal { ..quartz, resistance: 30.0 }
  report = report_at(Board { circuit, crystal, amplifier }, corner)
  expect is_close(seconds_to_start(report), 3.94e-3, 5e-3)
  expect is_close(report.settled_amplitude, 1.655e-3, 1e-3)
}

test "a corner whose amplitude keeps surging and collapsing is inconclusive" {
  var tested = squegging_board().with_feedback(each(3e7, 1e9))
  tested.amplifier.measured_at = room
  corners = [Corner { ..room, supply: 1.0 }, room]
  outcomes = simulate_board(tested, corners)
  expect outcomes.map(outcome => outcome.reason()) == [none, :squegs]
}

test "a corner that rings at half the frequency, on its way up or once settled, is inconclusive" {
  (source_current, feedback_resistance) = each((0.6e-6, 4.7e6), (0.2e-6, 3.3e6))
  tested = watch_board(bipolar(source_current, 20e-6)).with_feedback(feedback_resistance)
  corners = [Corner { ..room, supply: 0.1 }, room]
  outcomes = simulate_board(tested, corners)
  expect outcomes.map(outcome => outcome.reason()) == [none, :subharmonic]
}

test "a corner that squegs doesn't lose the dead one or the overdriven one beside it" {
  outcomes = simulate_board(squegging_board(), [2.0, 3.0, 5.0].map(at_supply))
  expect_dead(outcomes[0], 0.335)
  expect_inconclusive(outcomes[1], at_supply(3.0), :squegs, 1.672)
  expect_start(outcomes[2], 2.91e-3, 134.3e-6, is_overdriven: true)
}

test "a corner that rings at half the frequency doesn't lose the others" {
  outcomes = simulate_board(ringing_board(), [3.0, 0.5, 0.1].map(at_supply))
  expect_inconclusive(outcomes[0], at_supply(3.0), :subharmonic, 9.33)
  expect is_close(seconds_to_start(outcomes[1].report()), 2.73, 5e-3)
  expect outcomes[2].report().startup == :never_starts
}

test "a corner that's too extreme still fails the call, even after an inconclusive one" {
  corners = [3.0, 0.5, 0.1, 1e200].map(at_supply)
  expect simulate_board(ringing_board(), corners) fails :unresolvable(3)
}

test "a short sweep doesn't hide an overdrive" {
  (whole, corner) = (inverter_board(moderate), at_supply(3.3))
  expect_start(outcome_at(whole, corner), 2.90e-3, 782e-6, is_overdriven: true)
  short = outcome_at(whole.swept_between(1.45, 1.85), corner)
  expect_inconclusive(short, corner, :sweep_too_short, 4.79)
}

fn moderate_between(first: F64, last: F64) -> Outcome {
  outcome_at(inverter_board(moderate).swept_between(first, last), at_supply(3.3))
}

test "a gate may swing past an end that's near its rail, but not past one short end" {
  expect_start(moderate_between(0.1, 3.2), 2.90e-3, 779e-6, is_overdriven: true)
  expect moderate_between(0.2, 3.3).reason() == :sweep_too_short
  expect moderate_between(0.0, 3.1).reason() == :sweep_too_short
}

test "one sweep can be too short for one corner, and long enough for the others" {
  corners = [Corner { supply: 3.6, temperature: -40.0 }, at_supply(3.3), at_supply(1.8)]
  outcomes = simulate_board(inverter_board(gentle).swept_between(0.6, 2.7), corners)
  expect_inconclusive(outcomes[0], corners[0], :sweep_too_short, 2.63)
  expect_start(outcomes[1], 17.04e-3, 151.5e-6, is_overdriven: false)
  expect_dead(outcomes[2], 0.872)
}

test "squegging and ringing come before a short sweep" {
  // Each gate swings well below this, where its curve is all but level.
  squegging = simulate_board(squegging_board().swept_between(1.2, 3.0), [at_supply(3.0)])
  ringing = simulate_board(ringing_board().swept_between(1.4, 3.0), [at_supply(3.0)])
  expect squegging[0].reason() == :squegs
  expect ringing[0].reason() == :subharmonic
}

test "a curve of two knees gets a time once it has points at the rails" {
  knees = [(1.3, -2e-4), (1.7, 2e-4)]
  outcomes = simulate_board(quartz_board(amplifier_through(knees)), [room])
  expect outcomes[0].reason() == :sweep_too_short

  // The knees are then rounded, which steepens the middle, unless there's a point just inside each.
  rounded = report_at(
    quartz_board(amplifier_through([(0.0, -2e-4), knees[0], knees[1], (3.0, 2e-4)])),
    room,
  )
  sharp = report_at(
    quartz_board(amplifier_through([
      (0.0, -2e-4),
      knees[0],
      (1.301, -1.99e-4),
      (1.699, 1.99e-4),
      knees[1],
      (3.0, 2e-4),
    ])),
    room,
  )

  expect is_close(rounded.transconductance, 1.5e-3, 1e-9) and seconds_to_start(rounded) > 0.0
  expect is_close(sharp.transconductance, 1e-3, 1e-9) and seconds_to_start(sharp) > 0.0
}

test "a sweep that's cut short gives the whole sweep's numbers if it covers the swing, or none" {
  set_time_limit(120s)
  (whole, corner) = (inverter_board(gentle), at_supply(each(2.6, 3.3, 3.7)))
  expected = report_at(whole, corner)

  // This board swings evenly about the middle. That's in volts of the sweep as it was measured.
  reach = expected.gate_swing / 2.0 * 3.3 / corner.supply
  for below in [0.1, reach - 0.02, reach + 0.02, 1.65] {
    for above in [0.1, reach - 0.02, reach + 0.02, 1.65] {
      outcome = outcome_at(whole.swept_between(1.65 - below, 1.65 + above), corner)
      if min(below, above) < reach {
        expect outcome.reason() == :sweep_too_short
      } else {
        expect_start(
          outcome,
          seconds_to_start(expected),
          expected.drive_level,
          is_overdriven: false,
        )
      }
    }
  }
}

test "a larger series resistor lowers the drive level and slows the start" {
  (ohms, pin, loop_gain, seconds, watts, is_overdriven) = each(
    (0.0, 4e-12, 4.793, 2.90e-3, 782e-6, true),
    (0.01, 4e-12, 4.793, 2.90e-3, 782e-6, true),
    (1e3, 4e-12, 4.097, 3.54e-3, 376e-6, true),
    (2.2e3, 4e-12, 2.738, 6.15e-3, 184.5e-6, false),
    (4.7e3, 1e-12, 3.848, 4.11e-3, 97.2e-6, false),
  )

  outcome = outcome_at(inverter_board(moderate).damped(ohms, pin), nominal)
  expect is_close(outcome.report().loop_gain, loop_gain, 5e-3)
  expect_start(outcome, seconds, watts, is_overdriven)
}

test "too large a series resistor stops the board" {
  expect_dead(outcome_at(inverter_board(moderate).damped(4.7e3), nominal), 0.985)
}

test "the drain's swing is measured on the amplifier's side of the resistor" {
  report = report_at(inverter_board(moderate).damped(2.2e3), nominal)
  expect is_close(report.gate_swing, 1.896, 5e-3)
  expect report.drain_swing == 3.3
}

test "a series resistor starts a watch crystal whose amplifier is too strong for it" {
  expect_dead(outcome_at(strong_watch_board(), nominal), -5.54)
  outcome = outcome_at(strong_watch_board().damped(1e6), nominal)
  expect is_close(outcome.report().loop_gain, 7.704, 5e-3)
  expect_start(outcome, 0.894, 0.352e-6, is_overdriven: false)
}

test "a slow crystal on a strong inverter has its transient's gain and time" {
  outcomes =
    [220.0, 180.0, 160.0, 100.0].map(ohms => outcome_at(pulled_board().damped(ohms), nominal))
  for i, loop_gain in [1.503, 1.220, 1.078] {
    expect is_close(outcomes[i].report().loop_gain, loop_gain, 5e-3)
  }

  expect_start(outcomes[0], 0.851, 2.18e-6, is_overdriven: false)
  expect is_close(seconds_to_start(outcomes[1].report()), 1.914, 5e-3)
  expect outcomes[2].report().startup is :starts_after(_)
  expect_dead(outcomes[3], 0.653)
}

test "a jumper changes nothing, however small it and the pin capacitance are" {
  (ohms, pin) = each((0.0, 4e-12), (1.0, 4e-12), (5e-324, 5e-324))
  corner = Corner { supply: 1.8, temperature: 125.0 }
  outcome = outcome_at(strong_watch_board().damped(ohms, pin), corner)
  expect is_close(outcome.report().loop_gain, 3.978, 5e-3)
  expect_start(outcome, 1.864, 0.1358e-6, is_overdriven: false)
}

test "with no resistor, the pin capacitance changes nothing at all" {
  (tested, corner) = (inverter_board(moderate), nominal)
  expect simulate_board(tested.damped(0.0, each(1e-15, 21.9e-12)), [corner])
    == simulate_board(tested.damped(0.0, 0.0), [corner])
}

test "a board squegs or rings with a jumper, as it does without" {
  (tested, reason) = each((squegging_board(), Reason.squegs), (ringing_board(), Reason.subharmonic))
  expect outcome_at(tested.damped(0.01), at_supply(3.0)).reason() == reason
}

test "a jumper doesn't move the feedback resistance at which ringing stops" {
  set_time_limit(120s)
  var tested = ringing_board(), rings = 3.3e6, settles = 25e6
  for _ in 0..8 {
    tried = (rings + settles) / 2.0
    tested.circuit = Circuit { ..tested.circuit, feedback_resistance: tried }
    reason = outcome_at(tested, at_supply(3.0)).reason()
    expect outcome_at(tested.damped(0.02), at_supply(3.0)).reason() == reason
    if reason == :subharmonic { rings = tried } else { settles = tried }
  }

  expect 3.3e6 < rings and settles < 25e6
}

test "a jumper doesn't make a steady board seem to ring" {
  (corner, seconds) = each(
    (nominal, 128.1e-3),
    (Corner { supply: 3.0, temperature: 117.0 }, 263e-3),
    (Corner { supply: 3.6, temperature: -18.0 }, 87.5e-3),
  )

  outcome = outcome_at(frugal_board().damped(0.02, 2.1e-12), corner)
  expect outcome.reason() is none
  expect is_close(seconds_to_start(outcome.report()), seconds, 5e-3)
}

test "a jumper doesn't cost a hot, low corner its numbers" {
  corner = Corner { supply: 2.7, temperature: 102.0 }
  outcome = outcome_at(off_center_board().damped(0.05), corner)
  expect_start(outcome, 9.62e-3, 11.15e-6, is_overdriven: false)
}

test "a kick shortens the start, and leaves the gain and the drive level as they were" {
  (ohms, kick, loop_gain, seconds, watts, is_overdriven) = each(
    (2.2e3, 0.0, 2.738, 6.15e-3, 184.5e-6, false),
    (2.2e3, 1e-6, 2.738, 3.33e-3, 184.5e-6, false),
    (2.2e3, 100e-6, 2.738, 1.560e-3, 184.5e-6, false),
    (0.0, 100e-6, 4.793, 0.799e-3, 782e-6, true),
  )

  outcome = outcome_at(inverter_board(moderate).damped(ohms).kicked(kick), nominal)
  expect is_close(outcome.report().loop_gain, loop_gain, 5e-3)
  expect_start(outcome, seconds, watts, is_overdriven)
  if kick > 0.0 {
    expect outcome.report().envelope[0] == Sample { time: 0.0, amplitude: kick }
  }
}

test "one kick can be under a hot corner's noise, and over a cold one's" {
  tested = inverter_board(moderate).damped(2.2e3)
  unkicked = simulate_board(tested, [hot, cold])
  kicked = simulate_board(tested.kicked(0.7e-9), [hot, cold])
  expect kicked[0] == unkicked[0]
  expect is_close(kicked[0].report().envelope[0].amplitude, 0.7414e-9, 5e-3)
  expect is_close(seconds_to_start(kicked[0].report()), 31.3e-3, 5e-3)

  expect is_close(unkicked[1].report().envelope[0].amplitude, 0.5674e-9, 5e-3)
  expect is_close(seconds_to_start(unkicked[1].report()), 3.081e-3, 5e-3)
  expect kicked[1].report().envelope[0] == Sample { time: 0.0, amplitude: 0.7e-9 }
  expect is_close(seconds_to_start(kicked[1].report()), 3.045e-3, 5e-3)
}

test "a watch crystal has the same kick at every corner" {
  outcomes = simulate_board(strong_watch_board().damped(1e6).kicked(0.1e-6), [hot, cold])
  expect_start(outcomes[0], 0.331, 0.2945e-6, is_overdriven: false)
  expect_start(outcomes[1], 0.443, 0.415e-6, is_overdriven: false)
  expect outcomes.all(outcome => outcome.report().envelope[0].amplitude == 0.1e-6)
}

test "a kick that's no more than the noise changes nothing at all, whatever the outcome" {
  // At these supplies a board is dead, starts, and squegs or rings.
  (tested, supplies) =
    each((squegging_board(), [2.0, 5.0, 3.0]), (ringing_board(), [0.1, 0.5, 3.0]))
  corner = at_supply(each(supplies))
  noise = tested.oscillator(corner).noise()
  expected = simulate_board(tested, [corner])
  for kick in [5e-324, noise] {
    expect simulate_board(tested.kicked(kick), [corner]) == expected
  }
}

test "a kick near the settled amplitude or over it starts at once, and doesn't hide an overdrive" {
  // The last of these has a lagging bias.
  (tested, corner) = each(
    (inverter_board(moderate), nominal),
    (inverter_board(moderate).damped(1e3), nominal),
    (squegging_board(), at_supply(5.0)),
  )

  expected = report_at(tested, corner)
  for share in [0.901, 0.96, 1.0, 1.05, 10.0] {
    kick = share * expected.settled_amplitude
    outcome = outcome_at(tested.kicked(kick), corner)
    expect_start(outcome, 0.0, expected.drive_level, is_overdriven: true)
    expect outcome.report().envelope[0] == Sample { time: 0.0, amplitude: kick }
  }
}

test "the peak counts a surge after the envelope's end, and the overdrive flag doesn't" {
  (feedback_resistance, kick, seconds, watts, peak) = each(
    (17e6, 0.0, 11.89e-3, 7.09e-6, 9.92e-6),
    (17e6, 300e-6, 0.102e-3, 7.09e-6, 50.2e-6),
    (17e6, 450e-6, 0.0, 7.09e-6, 53.0e-6),
    (1e6, 450e-6, 0.0, 6.69e-6, 7.37e-6),
  )

  outcome = outcome_at(surging_board().with_feedback(feedback_resistance).kicked(kick), nominal)
  expect_start(outcome, seconds, watts, is_overdriven: false)
  report = outcome.report()
  expect is_close(report.peak_drive_level, peak, 5e-3)
  expect report.envelope.last()?.amplitude == max(kick, 0.99 * report.settled_amplitude)
}

test "the peak of a kick that only dies away is exactly its own power, however absurd it is" {
  kick = each(20e-3, 0.2, 10.0, 1e5)
  report = report_at(strong_inverter_board().damped(each(0.0, 10e3)).kicked(kick), nominal)
  expect report.peak_drive_level == kick * kick * 30.0 / 2.0
}

test "the peak of a board that never overshoots is exactly its drive level" {
  tested =
    each(strong_inverter_board().damped(10e3), inverter_board(gentle)).kicked(each(0.0, 1e-4))
  report = report_at(tested, nominal)
  expect report.peak_drive_level == report.drive_level
}

test "a corner that rings only on its way down from a kick is inconclusive" {
  tested = watch_board(bipolar(0.2e-6, 20e-6)).with_feedback(4.7e6)
  expect seconds_to_start(report_at(tested.kicked(1e-6), room)) == 0.0
  expect outcome_at(tested.kicked(7e-6), room).reason() == :subharmonic
}

test "a board that rings on its way up settles without that, from any kick that's past it" {
  tested = ringing_board()
  expect outcome_at(tested.kicked(1e-7), at_supply(3.0)).reason() == :subharmonic
  outcome = outcome_at(tested.kicked(each(1.5e-6, 2e-6, 1e-4, 1e-2)), at_supply(3.0))

  // This is from a cycle-by-cycle transient.
  expect is_close(outcome.report().settled_amplitude, 1.468e-6, 1e-3)
}

test "no kick hides squegging or a short sweep" {
  (tested, supply, reason) = each(
    (squegging_board(), 3.0, Reason.squegs),
    (inverter_board(moderate).swept_between(1.45, 1.85), 3.3, Reason.sweep_too_short),
  )

  outcome = outcome_at(tested.kicked(each(1e-7, 1e-4, 1e-2)), at_supply(supply))
  expect outcome.reason() == reason
}

test "a kick that dies back into the noise stalls" {
  amplifier = amplifier_through([(1.5 - 1e-9, -1e-12), (1.5 + 1e-9, 1e-12)])
  tested = quartz_board(amplifier).kicked(each(1e-9, 1e-3))
  expect report_at(tested, room).startup == :stalls
}

test "no kick starts a corner whose loop gain is below one" {
  tested = inverter_board(moderate).damped(4.7e3).kicked(each(1e-6, 1e-3, 1e300))
  expect_dead(outcome_at(tested, nominal), 0.985)
}

test "a corner with too little gain never starts" {
  report = report_at(board_with_gain(each(0.5, 1.0 - 1e-12)), room)
  expect report.startup == :never_starts
  expect report.settled_amplitude == 0.0 and report.drive_level == 0.0
  expect report.gate_swing == 0.0 and report.drain_swing == 0.0
  expect not report.is_overdriven and report.envelope.is_empty()
}

test "a corner with too much transconductance never starts either" {
  expect report_at(quartz_board(linear(10.0)), room).startup == :never_starts
}

test "a marginal corner starts, however long that takes" {
  report = report_at(board_with_gain(1.0001), room)

  // It grows by a tenth of itself a second, until the gate reaches the ends of the curve.
  growth = 0.9 * report.settled_amplitude / report.envelope[0].amplitude
  expect is_close(seconds_to_start(report), growth.ln() / 0.1, 1e-3)
  expect seconds_to_start(report) > 100.0
}

test "a corner whose oscillation would be lost in the noise stalls" {
  // The amplifier has gain for only a nanovolt on either side of its bias point.
  report =
    report_at(quartz_board(amplifier_through([(1.5 - 1e-9, -1e-12), (1.5 + 1e-9, 1e-12)])), room)
  expect report.loop_gain > 2.0
  expect report.startup == :stalls
}

test "a drive level at the rating passes, and one just over it is flagged" {
  tested = quartz_board(inverter(1e-3, 2e-4))
  drive_level = report_at(tested, room).drive_level
  expect not report_at(tested.rated_for(drive_level), room).is_overdriven
  expect report_at(tested.rated_for(drive_level.nextafter(0.0)), room).is_overdriven
}

test "reports keep the corners' order, though the quick ones finish first" {
  // The low supplies never start, so those tasks end at once. There are more than run at a time.
  amplifier = inverter(4e-4, 1e-4)
  corners = List.filled_by(20, i => Corner {
    supply: if i % 9 == 0 { 3.0 } else { 1.0 },
    temperature: F64(i),
  })

  alone = corners.map(corner => report_at(quartz_board(amplifier), corner))
  expect alone.map(report => report.corner) == corners
  expect alone.count(report => report.startup is :starts_after(_)) == 3
  simulate(only: [], () => {
    expect simulate_board(quartz_board(amplifier), corners).map(Outcome.report) == alone
  })
}

test "a stalled corner and dead ones keep their places, in any order of tasks" {
  amplifier = amplifier_through([(1.5 - 1e-9, -1e-12), (1.5 + 1e-9, 1e-12)])
  corners = [room, Corner { ..room, supply: 0.2 }, Corner { ..room, supply: 0.1 }]
  simulate(only: [], () => {
    reports = simulate_board(quartz_board(amplifier), corners).map(Outcome.report)
    expect reports.map(report => report.corner) == corners
    expect reports.map(report => report.startup) == [:stalls, :never_starts, :never_starts]
  })
}

test "no corners give no reports" {
  expect simulate_board(quartz_board(inverter(1e-3, 1e-3)), []).is_empty()
}

test "a bad curve is refused" {
  expect report_at(quartz_board(amplifier_through([])), room) fails :bad_curve(:too_few_points)
}

test "a voltage that two merged sweeps rounded differently is refused, like any other repeat" {
  // Taken at its word, this curve is level at the bias point, so the board would never start.
  var amplifier = inverter(1e-3, 1e-3)
  amplifier.curve.insert(151, parts.CurvePoint { voltage: 1.5.nextafter(2.0), current: 0.0 })
  expect report_at(quartz_board(amplifier), room) fails :bad_curve(:voltage_not_rising(151))
}

test "a corner that overflows is named" {
  corners = [Corner { ..room, supply: 0.1 }, Corner { ..room, supply: 1e200 }]
  expect simulate_board(quartz_board(inverter(1e-3, 1e-3)), corners) fails :unresolvable(1)
}

test "of two corners that fail, the first is named, though the second fails sooner" {
  // The first fails only once it has grown enough to use the leap, and the second at once.
  amplifier = amplifier_through([(0.0, -1.5e-3), (2.0, 5e-4), (2.5, 1e-3), (2.500001, 10.0)])
  corners = [room, Corner { ..room, supply: 1e200 }]
  simulate(only: [], () => {
    expect simulate_board(quartz_board(amplifier), corners) fails :unresolvable(0)
  })
}

test "a call ends as it would if its corners were simulated one at a time" {
  // These never start, overflow at once, and ring. The first that fails alone decides.
  supplies = List.filled_by(3, _ => each(0.1, 1e200, 3.0))
  corners = supplies.map(at_supply)
  match supplies.find(1e200) {
    none => expect simulate_board(ringing_board(), corners).map(outcome => outcome.reason())
      == supplies.map(supply => if supply == 3.0 { Reason.subharmonic } else { none })
    some(i) => expect simulate_board(ringing_board(), corners) fails Problem.unresolvable(i)
  }
}

test "each corner gets what it would get alone, whatever its neighbor does" {
  set_time_limit(120s)

  // At these supplies a board is dead, starts, and squegs or rings.
  (tested, supplies) =
    each((squegging_board(), [2.0, 5.0, 3.0]), (ringing_board(), [0.1, 0.5, 3.0]))
  corners = List.filled_by(2, _ => at_supply(each(supplies)))
  expect simulate_board(tested, corners) == corners.map(corner => outcome_at(tested, corner))
}

test "a canceled call fails, and doesn't report half a start-up" {
  _ = tasks.within(1ms, () => {
    _ = tasks.sleep(1s)
    expect report_at(quartz_board(inverter(1e-3, 1e-3)), room) fails :canceled
  })
}

// Returns a board, a corner for it, and the most current that its amplifier gives.
fn plausible_board(picks: [u8; 8]) -> (Board, Corner, F64) {
  circuit = Circuit {
    gate_capacitance: between(5e-12, 60e-12, picks[0]),
    drain_capacitance: between(5e-12, 60e-12, picks[1]),
    feedback_resistance: between(1e5, 1e8, picks[2]),
  }

  crystal = Crystal { ..quartz, resistance: between(5.0, 200.0, picks[3]) }
  max_current = between(2e-5, 2e-2, picks[4])
  amplifier = Amplifier {
    ..inverter(between(5e-4, 5e-2, picks[5]), max_current),
    output_resistance: between(1e3, 1e7, picks[6]),
  }

  corner = Corner { ..room, temperature: between(27.0, 150.0, picks[7]) }
  (Board { circuit, crystal, amplifier }, corner, max_current)
}

test "any plausible board gets a report that stays within its supply" (picks: [u8; 8]) {
  set_time_limit(120s)
  (tested, corner, max_current) = plausible_board(picks)
  report = report_at(tested, corner)
  expect (report.startup is :starts_after(_)) == (report.loop_gain >= 1.0)
  expect report.drain_swing <= corner.supply
  expect report.drive_level <= corner.supply * max_current / 2.0
  for i in 1..report.envelope.size {
    expect report.envelope[i - 1].amplitude
      < report.envelope[i].amplitude
      < report.settled_amplitude
  }
}

test "no kick stops or delays a plausible board, or moves its drive level" (
  picks: [u8; 8],
  pick: u8,
) {
  set_time_limit(120s)
  (tested, corner, _) = plausible_board(picks)
  kick = between(1e-6, 0.1, pick)
  expected = report_at(tested, corner)
  report = report_at(tested.kicked(kick), corner)
  if expected.startup is :starts_after(seconds) {
    expect seconds_to_start(report) < seconds
    expect is_close(report.drive_level, expected.drive_level, 1e-3)
  } else {
    expect report == expected
  }
}

test "a lopsided amplifier with enough gain gets a time, however slow its bias" {
  set_time_limit(120s)
  amplifier = Amplifier {
    ..match each(0..3) {
      0 => amplifier_along(voltage => min(2e-4 * ((voltage - 0.7) / 0.05).expm1(), 2e-2))
      1 => amplifier_along(voltage => 1e-2 * max(voltage - 0.6, 0.0).powi(2) - 2.4e-4)
      else => amplifier_along(voltage => 1e-3 * (4.0 * (voltage - 1.0)).tanh() + 7e-4)
    },
    output_resistance: 1e5,
  }

  tested = quartz_board(amplifier).with_feedback(each(2e5, 2e7, 2e9))
  corner = Corner { supply: 2.5, temperature: 85.0 }
  report = report_at(tested, corner)
  expect seconds_to_start(report) > 0.0

  // The envelope ends where it first reaches 99%, and has no gap too wide to plot.
  samples = report.envelope
  expect samples[samples.size - 1].amplitude == 0.99 * report.settled_amplitude
  for i in 1..samples.size {
    expect samples[i - 1].amplitude < 0.99 * report.settled_amplitude
    expect samples[i].amplitude <= 2.0 * samples[i - 1].amplitude
  }
}

test "a problem's message names the corner" {
  expect "{Problem.unresolvable(7)}".contains("index 7 is too extreme")
}

test "an inconclusive corner's message says what to try" {
  expect "{Reason.sweep_too_short}"
    == "the sweep is too short, so try one from ground to the supply"
  expect "{Reason.squegs}" == "it squegs, so try a smaller feedback resistor"
  expect "{Reason.subharmonic}"
    == "it rings at half the frequency, so try a larger feedback resistor"
}

const usual_limits = Limits { least_loop_gain: 5.0, deadline: 10e-3, least_drain_swing: 3.0 }
const stock: List<NotNegative> = [22e3, 4.7e3, 10e3, 6.8e3]

fn choose_for(
  tested: Board,
  resistances: [NotNegative],
  limits: Limits = usual_limits,
  corners: [Corner] = [hot, cold],
) -> Choice {
  choose_resistor(tested.circuit, tested.crystal, tested.amplifier, corners, resistances, limits)
}

// Expects the trial to fail with these faults, given as a list for each corner.
fn expect_faults(tried: Trial, faults: [List<Fault>]) {
  corners = List.filled_by(faults.size, index => FaultyCorner { index, faults: faults[index] })
  expect tried.verdict == :failed(corners.filter(corner => not corner.faults.is_empty()))
}

fn expect_pass(tried: Trial, headroom: F64) {
  expect tried.verdict is :passed(actual) and is_close(actual, headroom, 5e-3)
}

test "the resistor with the most headroom is chosen, and each other one says why it lost" {
  set_time_limit(120s)
  choice = choose_for(strong_inverter_board(), stock)
  expect choice.trials.map(tried => tried.resistance) == [22e3, 4.7e3, 10e3, 6.8e3]
  expect_faults(choice.trials[0], [[:too_little_gain], []])
  expect_faults(choice.trials[1], [[], [:overdriven]])
  expect_pass(choice.trials[2], 1.657)
  expect_pass(choice.trials[3], 1.071)
  expect choice.chosen == 2

  // These are the gain, the milliseconds and the microwatts, when hot and when cold.
  expected = [
    [(3.811, 8.41, 11.69), (12.09, 3.84, 19.49)],
    [(19.44, 2.156, 88.4), (63.54, 1.492, 131.7)],
    [(9.051, 3.94, 39.0), (30.40, 2.369, 60.4)],
    [(13.60, 2.869, 61.6), (46.07, 1.875, 93.3)],
  ]

  for i, tried in choice.trials {
    for j, corner in [hot, cold] {
      (outcome, (loop_gain, milliseconds, microwatts)) = (tried.outcomes[j], expected[i][j])
      expect is_close(outcome.report().loop_gain, loop_gain, 5e-3)
      expect_start(outcome, milliseconds * 1e-3, microwatts * 1e-6, microwatts > 100.0)
      expect outcome.report().drain_swing == corner.supply
    }
  }
}

test "an earlier deadline rules out the larger resistors" {
  set_time_limit(120s)
  choice = choose_for(strong_inverter_board(), stock, Limits { ..usual_limits, deadline: 3e-3 })
  expect_faults(choice.trials[0], [[:too_little_gain, :late], [:late]])
  expect_faults(choice.trials[2], [[:late], []])
  expect choice.chosen == 3
}

test "every trial has the kick, so a resistor that was late can be chosen" {
  set_time_limit(120s)
  choice = choose_for(strong_inverter_board().kicked(10e-6), stock, Limits {
    ..usual_limits,
    deadline: 3e-3,
  })

  expect_faults(choice.trials[0], [[:too_little_gain, :late], []])
  expect_faults(choice.trials[1], [[], [:overdriven]])
  expect_pass(choice.trials[2], 1.657)
  expect_pass(choice.trials[3], 1.071)
  expect choice.chosen == 2

  milliseconds = [[3.89, 2.665], [1.468, 1.283], [2.361, 1.925], [1.862, 1.585]]
  for i, tried in choice.trials {
    for j, outcome in tried.outcomes {
      expect is_close(seconds_to_start(outcome.report()), milliseconds[i][j] * 1e-3, 5e-3)
    }
  }
}

const surge_limits = Limits { least_loop_gain: 1.5, deadline: 5e-3, least_drain_swing: 0.5 }

test "a board that surges over its rating before it settles isn't chosen" {
  choice = choose_for(surging_board().kicked(450e-6), [0.0], surge_limits, [nominal])
  expect choice.chosen is none
  expect_faults(choice.trials[0], [[:surges]])
}

test "a surge that's within the rating costs no headroom" {
  choice =
    choose_for(surging_board().with_feedback(1e6).kicked(450e-6), [0.0], surge_limits, [nominal])
  expect choice.chosen == 0
  expect_pass(choice.trials[0], 1.101)
}

test "a kick that's within the rating can be the peak of a trial that's chosen" {
  set_time_limit(120s)
  choice = choose_for(strong_inverter_board().kicked(2.5e-3), stock, Limits {
    ..usual_limits,
    deadline: 1e-3,
  })

  expect_faults(choice.trials[0], [[:too_little_gain], []])
  expect_faults(choice.trials[1], [[], [:overdriven]])
  expect_pass(choice.trials[2], 1.657)
  expect_pass(choice.trials[3], 1.071)
  expect choice.chosen == 2
  for outcome in choice.trials[2].outcomes {
    expect is_close(outcome.report().peak_drive_level, 93.75e-6, 1e-12)
  }
}

test "a kick that's over the rating by itself leaves no choice" {
  set_time_limit(120s)
  choice = choose_for(strong_inverter_board().kicked(10e-3), stock, Limits {
    ..usual_limits,
    deadline: 1e-3,
  })

  expect choice.chosen is none
  expect_faults(choice.trials[0], [[:too_little_gain, :surges], [:surges]])
  expect_faults(choice.trials[1], [[:surges], [:overdriven]])
  expect_faults(choice.trials[2], [[:surges], [:surges]])
  expect_faults(choice.trials[3], [[:surges], [:surges]])
  for tried in choice.trials {
    expect tried.outcomes.all(outcome => is_close(outcome.report().peak_drive_level, 1.5e-3, 1e-12))
  }
}

test "a least swing above one corner's supply leaves no choice" {
  set_time_limit(120s)
  choice =
    choose_for(strong_inverter_board(), stock, Limits { ..usual_limits, least_drain_swing: 3.2 })
  expect_faults(choice.trials[0], [[:too_little_gain, :too_little_swing], []])
  expect_faults(choice.trials[1], [[:too_little_swing], [:overdriven]])
  expect_faults(choice.trials[2], [[:too_little_swing], []])
  expect_faults(choice.trials[3], [[:too_little_swing], []])
  expect choice.chosen is none
}

test "too small a resistor can stop a watch crystal, and the earlier of two alike is chosen" {
  set_time_limit(120s)
  limits = Limits { least_loop_gain: 3.0, deadline: 2.0, least_drain_swing: 2.0 }
  choice = choose_for(strong_watch_board(), [330e3, 1e6, 2.2e6, 2.2e6], limits)
  expect_faults(choice.trials[0], [[], [:does_not_start]])
  expect_dead(choice.trials[0].outcomes[1], -1.027)
  expect_pass(choice.trials[1], 1.205)
  expect is_close(choice.trials[1].outcomes[1].report().drive_level, 0.415e-6, 5e-3)
  expect_pass(choice.trials[2], 1.365)
  expect is_close(choice.trials[2].outcomes[1].report().loop_gain, 4.094, 5e-3)
  expect choice.trials[3] == choice.trials[2] and choice.chosen == 2
}

test "a resistor that starts a slow crystal just in time isn't late" {
  limits = Limits { least_loop_gain: 1.0, deadline: 1.0, least_drain_swing: 3.0 }
  choice = choose_for(pulled_board(), [220.0], limits, [nominal])
  expect choice.chosen == 0
  expect_pass(choice.trials[0], 1.503)
}

test "a jumper can be chosen" {
  choice = choose_for(frugal_board(), [0.02], Limits { ..usual_limits, deadline: 1.0 }, [nominal])
  expect choice.chosen == 0
  expect_pass(choice.trials[0], 6.54)
  expect_start(choice.trials[0].outcomes[0], 128.1e-3, 0.988e-6, is_overdriven: false)
  expect is_close(choice.trials[0].outcomes[0].report().peak_drive_level, 0.988e-6, 5e-3)
}

test "a trial whose sweep is too short is undecided, and is never chosen" {
  set_time_limit(120s)
  short = strong_inverter_board().swept_between(0.9, 2.4)
  alone = choose_for(short, [6.8e3])
  expect alone.trials[0].outcomes.map(outcome => outcome.reason())
    == [:sweep_too_short, :sweep_too_short]
  expect alone.trials[0].verdict == :undecided and alone.chosen is none

  both = choose_for(short, [6.8e3, 10e3])
  expect_pass(both.trials[1], 1.657)
  expect both.chosen == 1
}

test "too little gain fails a trial, even where its sweep is too short" {
  set_time_limit(120s)
  short = strong_inverter_board().swept_between(0.9, 2.4)
  choice = choose_for(short, [6.8e3, 10e3], Limits { ..usual_limits, least_loop_gain: 15.0 })
  for tried in choice.trials { expect_faults(tried, [[:too_little_gain], []]) }
  expect choice.trials.size == 2 and choice.chosen is none
}

test "a trial's outcomes are those of the board with that resistor alone, and not its own" {
  set_time_limit(120s)
  (tested, corners) = (inverter_board(moderate).damped(1e3), [nominal, at_supply(0.5)])
  choice = choose_for(tested, [2.2e3, 0.0, 4.7e3], corners: corners)
  for tried in choice.trials {
    expect tried.outcomes == simulate_board(tested.damped(tried.resistance), corners)
  }
}

test "no resistances give no trials and no choice, but a bad curve is still refused" {
  expect choose_for(strong_inverter_board(), []) == Choice { trials: [], chosen: none }
  expect choose_for(strong_inverter_board().swept_between(0.0, 0.0), []) fails :bad_curve(
    :too_few_points
  )
}

test "a corner that's too extreme fails the choice, and is named with the first trial" {
  expect choose_for(strong_inverter_board(), [10e3, 6.8e3], corners: [
    hot,
    at_supply(1e200),
  ]) fails :unresolvable(TrialCorner { trial: 0, corner: 1 })
}

test "a later trial that's too extreme is named, with its first such corner in any order of tasks" {
  // An open circuit never starts. With no resistor, the leap is too steep to step through.
  amplifier = amplifier_through([(0.0, -1.5e-3), (2.0, 5e-4), (2.5, 1e-3), (2.500001, 10.0)])
  tested = quartz_board(amplifier).damped(0.0)
  corners = [Corner { ..room, supply: 0.1 }, room, Corner { ..room, supply: 4.0 }]
  simulate(only: [], () => {
    expect choose_for(tested, [1e12, 0.0, 0.0], corners: corners) fails :unresolvable(TrialCorner {
      trial: 1,
      corner: 1,
    })
  })
}

test "a canceled choice fails, even if none of its corners would start" {
  _ = tasks.within(1ms, () => {
    _ = tasks.sleep(1s)
    expect choose_for(strong_inverter_board(), [each(10e3, 1e9)]) fails :canceled
  })
}

test "a choice's problem names the trial and the corner" {
  expect "{ChoiceProblem.unresolvable(TrialCorner { trial: 2, corner: 7 })}"
    == "in the trial at index 2, the corner at index 7 is too extreme to simulate, so check the units"
}

const squegging_limits = Limits { least_loop_gain: 1.2, deadline: 50e-3, least_drain_swing: 0.3 }

test "a resistor can cure squegging" {
  tested = squegging_board().damped(0.0)
  choice = choose_for(tested, [0.0, 300.0, 1e3], squegging_limits, [at_supply(3.0)])
  expect choice.trials[0].outcomes[0].reason() == :squegs and choice.trials[0].verdict == :undecided
  expect_faults(choice.trials[2], [[:does_not_start]])
  expect_dead(choice.trials[2].outcomes[0], 0.631)

  expect choice.chosen == 1
  expect_pass(choice.trials[1], 1.045)
  cured = choice.trials[1].outcomes[0]
  expect_start(cured, 30.02e-3, 1.717e-6, is_overdriven: false)
  expect is_close(cured.report().peak_drive_level, 1.786e-6, 5e-3)
}

test "a resistor can cure ringing" {
  limits = Limits { least_loop_gain: 3.0, deadline: 2.0, least_drain_swing: 1.0 }
  choice = choose_for(ringing_board().damped(0.0), [100e3, 500e3, 2e6], limits, [at_supply(3.0)])
  expect choice.trials[0].outcomes[0].reason() == :subharmonic
  expect choice.trials[0].verdict == :undecided
  expect_faults(choice.trials[2], [[:does_not_start]])
  expect_dead(choice.trials[2].outcomes[0], 0.496)

  expect choice.chosen == 1
  expect_pass(choice.trials[1], 1.529)
  expect is_close(seconds_to_start(choice.trials[1].outcomes[0].report()), 0.949, 5e-3)
}

test "a board can surge over its rating with no kick" {
  limits = Limits { least_loop_gain: 1.5, deadline: 20e-3, least_drain_swing: 0.5 }
  tested = surging_board().damped(0.0)
  refused = choose_for(tested.rated_for(9e-6), [0.0], limits, [nominal])
  expect_faults(refused.trials[0], [[:surges]])
  expect refused.chosen is none

  choice = choose_for(tested.rated_for(11e-6), [0.0], limits, [nominal])
  expect_pass(choice.trials[0], 1.114)
  expect choice.chosen == 0
}

test "a choice uses the smoothed curve" {
  limits = Limits { least_loop_gain: 2.0, deadline: 1.0, least_drain_swing: 1.0 }
  tested = read_to(10e-6).damped(0.0)
  rough = choose_for(tested, [0.0], limits, [nominal])
  expect_pass(rough.trials[0], 1.189)
  expect rough.chosen == 0

  smooth = choose_for(tested.smoothed(0.1), [0.0], limits, [nominal])
  expect is_close(smooth.trials[0].outcomes[0].report().loop_gain, 1.623, 5e-3)
  expect_faults(smooth.trials[0], [[:too_little_gain]])
  expect smooth.chosen is none
}

test "a corner that's given twice is listed twice, and a dead one doesn't surge" {
  tested = squegging_board().damped(0.0).kicked(10e-3)
  choice = choose_for(tested, [0.0], squegging_limits, [2.0, 3.0, 2.0].map(at_supply))
  expect_faults(choice.trials[0], [[:does_not_start], [], [:does_not_start]])
  expect choice.trials[0].outcomes[1].reason() == :squegs
}

test "only the settled swing makes a sweep too short, so a surge past its end has too low a peak" {
  whole = surging_board().damped(0.0).kicked(300e-6)
  expect is_close(report_at(whole, nominal).peak_drive_level, 50.2e-6, 5e-3)

  outcome = outcome_at(whole.swept_between(1.1, 1.8), nominal)
  expect_start(outcome, 0.102e-3, 7.09e-6, is_overdriven: false)
  expect is_close(outcome.report().peak_drive_level, 32.7e-6, 5e-3)
  expect outcome_at(whole.swept_between(1.1, 1.7), nominal).reason() == :sweep_too_short
}
