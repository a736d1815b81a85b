// Tests whether one corner starts, when and how hard, with no kick or series resistor.

import math { tau }
import /model/parts { Amplifier, Circuit, Corner, Crystal }
import /model/reason { Reason }
import /model/roots
import /model/samples {
  Board, amplifier_along, amplifier_through, bipolar, inverter, is_close, linear, plausible_board,
  quartz, quartz_board, quartz_circuit, room, squegging_board, watch_board,
}
import ./helpers { reason_of, report_at, report_of, seconds_to_start, simulate_board }

test "a healthy oscillator grows from thermal noise, and reports its drive level" {
  report = report_at(quartz_board(inverter(2e-3, 1e-4)), room)
  expect is_close(report.transconductance, 2e-3, 0.02)

  kick = report.envelope[0]
  expect kick.time == 0.0
  expect is_close(kick.amplitude, 6.436e-10, 1e-3)

  // It can't beat its small-signal growth, and it slows down only near the end.
  rate = (report.loop_gain - 1.0) * 40.0 / (2.0 * 0.02)
  fastest = (0.9 * report.settled_amplitude / kick.amplitude).ln() / rate
  expect fastest < seconds_to_start(report) < 2.5 * fastest

  rms_current = report.settled_amplitude / 2.0.sqrt()
  expect is_close(report.drive_level, rms_current * rms_current * 40.0, 1e-12)
}

test "each pin swings by the crystal's current through that pin's own capacitor" {
  // The amplifier is weak, so the capacitors carry nearly all of the current.
  report = report_at(quartz_board(inverter(4e-4, 1e-4)), room)
  (gate, drain, shunt) = (22e-12, 27e-12, 2e-12)
  charge = 2.0 * report.settled_amplitude / (tau * 16e6)
  across = charge / (shunt + gate * drain / (gate + drain))
  expect is_close(report.gate_swing, across * drain / (gate + drain), 0.01)
  expect is_close(report.drain_swing, across * gate / (gate + drain), 0.01)
}

test "an overdriven design shows a gate swing over the supply, while its drain stops at the rails" {
  report = report_at(quartz_board(inverter(2e-2, 1e-2)), room)
  expect report.is_overdriven
  expect report.gate_swing > room.supply
  expect report.drain_swing == room.supply
}

test "each corner's amplifier follows the caller's own exponents, from where it was measured" (
  supply_tenths: i8,
  temperature_tenths: i8,
) {
  amplifier = Amplifier {
    ..amplifier_through([(0.0, -1e-15), (2.0, 1e-15)]),
    measured_at: Corner { supply: 2.0, temperature: -73.15 },
    supply_exponent: F64(supply_tenths) / 10.0,
    temperature_exponent: F64(temperature_tenths) / 10.0,
  }

  // These are twice the supply, and twice the absolute temperature.
  high = Corner { supply: 4.0, temperature: -73.15 }
  heated = Corner { supply: 2.0, temperature: 126.85 }
  reports =
    simulate_board(quartz_board(amplifier), [amplifier.measured_at, high, heated]).map(report_of)
  expect is_close(reports[0].transconductance, 1e-15, 1e-9)
  expect is_close(
    reports[1].transconductance,
    1e-15 * (amplifier.supply_exponent - 1.0).exp2(),
    1e-9,
  )
  expect is_close(reports[2].transconductance, 1e-15 * amplifier.temperature_exponent.exp2(), 1e-9)
}

test "with exponents of zero, heat only adds noise, and so shortens the start" {
  amplifier = Amplifier { ..inverter(4e-4, 1e-4), supply_exponent: 0.0, temperature_exponent: 0.0 }
  reports = simulate_board(quartz_board(amplifier), [room, Corner { ..room, temperature: 926.85 }])
    .map(report_of)
  (cool, heated) = (reports[0], reports[1])
  expect heated.loop_gain == cool.loop_gain
  expect is_close(heated.settled_amplitude, cool.settled_amplitude, 1e-6)

  // Four times the temperature doubles the noise, which saves one doubling.
  doubling_time = 2.0.ln() * 2.0 * 0.02 / ((cool.loop_gain - 1.0) * 40.0)
  expect is_close(heated.envelope[0].amplitude, 2.0 * cool.envelope[0].amplitude, 1e-12)
  expect is_close(seconds_to_start(cool) - seconds_to_start(heated), doubling_time, 1e-2)
}

test "a bias that lags delays the start, and doesn't change where it settles" {
  circuit = Circuit { ..quartz_circuit, drain_capacitance: 22e-12, feedback_resistance: 1e8 }
  corner = Corner { supply: 3.3, temperature: 25.0 }
  amplifier = Amplifier {
    ..amplifier_along(voltage => min(100e-6 * ((voltage - 0.7) / 0.04).expm1(), 20e-3)),
    measured_at: corner,
    output_resistance: 1e6,
  }

  // These are from a cycle-by-cycle transient. A bias that kept up would give 3.16 ms.
  crystal = Crystal { ..quartz, resistance: 30.0 }
  report = report_at(Board { circuit, crystal, amplifier }, corner)
  expect is_close(seconds_to_start(report), 3.94e-3, 5e-3)
  expect is_close(report.settled_amplitude, 1.655e-3, 1e-3)
}

test "a corner whose amplitude keeps swelling and collapsing is inconclusive" {
  var tested = squegging_board().with_feedback(each(3e7, 1e9))
  tested.amplifier.measured_at = room
  corners = [Corner { ..room, supply: 1.0 }, room]
  outcomes = simulate_board(tested, corners)
  expect outcomes.map(outcome => reason_of(outcome)) == [none, :squegs]
}

test "a corner that rings at half the frequency, on its way up or once settled, is inconclusive" {
  (source_current, feedback_resistance) = each((0.6e-6, 4.7e6), (0.2e-6, 3.3e6))
  tested = watch_board(bipolar(source_current, 20e-6)).with_feedback(feedback_resistance)
  corners = [Corner { ..room, supply: 0.1 }, room]
  outcomes = simulate_board(tested, corners)
  expect outcomes.map(outcome => reason_of(outcome)) == [none, :subharmonic]
}

// Returns a board with a linear amplifier that gives it this loop gain, to within rounding.
fn board_with_gain(loop_gain: F64) -> Board {
  transconductance = roots.zero_near(2e-4, 1e-5, 0.0, tried => {
    loop_gain - quartz_board(linear(tried)).oscillator(room).loop_gain()
  })

  quartz_board(linear(transconductance))
}

test "a corner with too little gain never starts" {
  report = report_at(board_with_gain(each(0.5, 1.0 - 1e-12)), room)
  expect report.startup == :never_starts
  expect report.settled_amplitude == 0.0 and report.drive_level == 0.0
  expect report.gate_swing == 0.0 and report.drain_swing == 0.0
  expect not report.is_overdriven and report.envelope.is_empty()
}

test "a corner with too much transconductance never starts either" {
  expect report_at(quartz_board(linear(10.0)), room).startup == :never_starts
}

test "a marginal corner starts, however long that takes" {
  report = report_at(board_with_gain(1.0001), room)

  // It grows by a tenth of itself a second, until the gate reaches the ends of the curve.
  growth = 0.9 * report.settled_amplitude / report.envelope[0].amplitude
  expect is_close(seconds_to_start(report), growth.ln() / 0.1, 1e-3)
  expect seconds_to_start(report) > 100.0
}

test "a corner whose oscillation would be lost in the noise stalls" {
  // The amplifier has gain for only a nanovolt on either side of its bias point.
  report =
    report_at(quartz_board(amplifier_through([(1.5 - 1e-9, -1e-12), (1.5 + 1e-9, 1e-12)])), room)
  expect report.loop_gain > 2.0
  expect report.startup == :stalls
}

test "a drive level at the rating passes, and one just over it is flagged" {
  tested = quartz_board(inverter(1e-3, 2e-4))
  drive_level = report_at(tested, room).drive_level
  expect not report_at(tested.rated_for(drive_level), room).is_overdriven
  expect report_at(tested.rated_for(drive_level.nextafter(0.0)), room).is_overdriven
}

test "any plausible board gets a report that stays within its supply" (picks: [u8; 8]) {
  set_time_limit(120s)
  (tested, corner, max_current) = plausible_board(picks)
  report = report_at(tested, corner)
  expect (report.startup is :starts_after(_)) == (report.loop_gain >= 1.0)
  expect report.drain_swing <= corner.supply
  expect report.drive_level <= corner.supply * max_current / 2.0
  for i in 1..report.envelope.size {
    expect report.envelope[i - 1].amplitude
      < report.envelope[i].amplitude
      < report.settled_amplitude
  }
}

test "a lopsided amplifier with enough gain gets a time, however slow its bias" {
  set_time_limit(120s)
  amplifier = Amplifier {
    ..match each(0..3) {
      0 => amplifier_along(voltage => min(2e-4 * ((voltage - 0.7) / 0.05).expm1(), 2e-2))
      1 => amplifier_along(voltage => 1e-2 * max(voltage - 0.6, 0.0).powi(2) - 2.4e-4)
      else => amplifier_along(voltage => 1e-3 * (4.0 * (voltage - 1.0)).tanh() + 7e-4)
    },
    output_resistance: 1e5,
  }

  tested = quartz_board(amplifier).with_feedback(each(2e5, 2e7, 2e9))
  corner = Corner { supply: 2.5, temperature: 85.0 }
  report = report_at(tested, corner)
  expect seconds_to_start(report) > 0.0

  // The envelope ends where it first reaches 99%, and has no gap too wide to plot.
  samples = report.envelope
  expect samples[samples.size - 1].amplitude == 0.99 * report.settled_amplitude
  for i in 1..samples.size {
    expect samples[i - 1].amplitude < 0.99 * report.settled_amplitude
    expect samples[i].amplitude <= 2.0 * samples[i - 1].amplitude
  }
}

test "an inconclusive corner's message says what to try" {
  expect "{Reason.sweep_too_short}"
    == "the sweep is too short, so try one from ground to the supply"
  expect "{Reason.squegs}" == "it squegs, so try a smaller feedback resistor"
  expect "{Reason.subharmonic}"
    == "it rings at half the frequency, so try a larger feedback resistor"
}
