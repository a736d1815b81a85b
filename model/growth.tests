import ./parts { Amplifier, Circuit, Crystal }
import ./samples {
  Board, amplifier_along, amplifier_through, inverter, is_close, linear, quartz, quartz_board,
  quartz_circuit, room, watch_circuit, watch_quartz,
}

// Returns the loop gain that a cycle's growth implies.
fn measured_gain(tested: Oscillator, amplitude: F64) -> F64 {
  1.0
    + repeating_cycle(tested, amplitude).growth_rate * 2.0 * tested.crystal.inductance
      / tested.crystal.resistance
}

test "a tiny cycle grows as the small-signal loop gain says" {
  // The largest transconductance makes the nodes too fast for the usual number of steps.
  amplifier = Amplifier {
    ..inverter(each(1e-5, 1e-3, 2e-2, 3.0), 1.0),
    output_resistance: each(2e3, 1e15),
  }

  tested = quartz_board(amplifier).with_feedback(each(2e4, 1e7)).oscillator(room)
  expect is_close(measured_gain(tested, 1e-9), tested.loop_gain(), 1e-4)
}

// This is the Bessel function I0 for an order of 0, and I1 for 1.
fn bessel(order: Int, x: F64) -> F64 {
  var term = (x / 2.0).powi(order), sum = 0.0
  for k in 1..40 {
    sum += term
    term *= x * x / F64(4 * k * (k + order))
  }

  sum
}

test "an exponential transistor on a current source loses gain as Bessel's functions say" {
  // The formula holds for a gate whose swing is a sine wave, so there's next to no shunt.
  amplifier = amplifier_along(voltage => 10e-6 * (min(voltage - 1.5, 0.6) / 0.05).expm1())
  board = Board {
    ..quartz_board(amplifier),
    crystal: Crystal { ..quartz, shunt_capacitance: 1e-14 },
  }

  tested = board.oscillator(room)
  swing = each(0.5, 2.0, 5.0)
  amplitude = swing * 0.05 * tested.frequency * quartz_circuit.gate_capacitance

  // The feedback resistor's loss doesn't depend on the amplitude.
  resistor = Board { ..board, amplifier: inverter(1e-12, 1.0) }.oscillator(room).loop_gain()
  remaining = (measured_gain(tested, amplitude) - resistor) / (tested.loop_gain() - resistor)
  expect is_close(remaining, 2.0 * bessel(1, swing) / (swing * bessel(0, swing)), 5e-3)
}

test "the rails limit an amplifier that never saturates" {
  tested = quartz_board(amplifier_through([(-1e3, -1.0015), (1e3, 0.9985)])).oscillator(room)
  expect is_close(measured_gain(tested, 1e-3), tested.loop_gain(), 1e-4)

  clipped = repeating_cycle(tested, 1e-2)
  expect clipped.growth_rate < 0.0
  expect clipped.drain_swing == 3.0
}

test "an unsustainable amplitude dies away, however strong the amplifier and wherever its bias" {
  circuit = Circuit {
    ..quartz_circuit,
    feedback_resistance: each(1e3, 1e6),
    series_resistance: each(0.0, 400.0),
    pin_capacitance: 4e-12,
  }

  crystal = Crystal { ..quartz, resistance: each(5.0, 5e3) }
  tested = Board { circuit, crystal, amplifier: inverter(0.1, 1.0) }.oscillator(room)
  amplitude = tested.unsustainable_amplitude()
  expect cycle_at_level(tested, amplitude, each(-1.0, 1.5, 4.0), amplitude).growth_rate < 0.0
}

test "a gate that's away from its level is drawn back as the resistor and the DC gain say" {
  tested = quartz_board(Amplifier { ..linear(1e-3), output_resistance: 1e4 }).oscillator(room)
  offset = each(-1e-3, 1e-3)

  // The amplifier's gain is 10, so it multiplies the shunt capacitance by 11, as Miller found.
  gate = offset * 24e-12 / (22e-12 + 11.0 * 2e-12)
  current = -11.0 * gate / 1e6
  expect is_close(
    cycle_at_level(tested, 1e-6, 1.5 + offset, 1e-6).level_rate,
    current / 24e-12,
    0.02,
  )
}

test "the cycle that repeats is the one whose gate level holds still" {
  tested = quartz_board(amplifier_along(voltage => 5e-3 * max(voltage - 0.6, 0.0).powi(2) - 2e-4))
    .oscillator(room)
  repeating = repeating_cycle(tested, 2e-3)
  expect repeating.gate_level < tested.bias - 0.1

  (held, lagging) = (
    cycle_at_level(tested, 2e-3, repeating.gate_level, 2e-3),
    cycle_at_level(tested, 2e-3, tested.bias, 2e-3),
  )
  expect is_close(held.growth_rate, repeating.growth_rate, 1e-5)
  expect held.level_rate.abs() < -1e-5 * lagging.level_rate
}

// An inverter that's swept every millivolt, and whose current rises mostly in twenty stairs.
fn rough_inverter(max_current: F64, middle: F64, output_resistance: F64) -> Amplifier {
  points = List.filled_by(3001, i => {
    share = ((F64(i) / 1000.0 - middle) / 0.8).tanh()
    (F64(i) / 1000.0, max_current * ((10.0 * share).round() + 2.0 * share) / 12.0)
  })

  Amplifier { ..amplifier_through(points), output_resistance }
}

test "the cliffs in a rough sweep don't make a steady cycle seem to alternate" {
  set_time_limit(120s)
  circuit = Circuit {
    gate_capacitance: 32e-12,
    drain_capacitance: 35e-12,
    feedback_resistance: 1.45e6,
  }

  crystal = Crystal { ..watch_quartz, shunt_capacitance: 1.6e-12 }
  tested = Board { circuit, crystal, amplifier: rough_inverter(14e-6, 1.0, 350e6) }.oscillator(room)
  for step in 100..300 {
    expect not repeating_cycle(tested, F64(step) * 1e-8).alternates
  }
}

test "nor do those cliffs make one seem to alternate behind a resistor" {
  set_time_limit(120s)
  circuit = Circuit { ..watch_circuit, series_resistance: 470e3, pin_capacitance: 9.4e-12 }
  crystal = Crystal { ..watch_quartz, shunt_capacitance: 2.3e-12 }
  tested = Board { circuit, crystal, amplifier: rough_inverter(76e-6, 1.7, 5e6) }.oscillator(room)
  for step in 100..300 {
    expect not repeating_cycle(tested, F64(step) * 2.5e-9).alternates
  }
}
