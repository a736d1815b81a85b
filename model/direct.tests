import ./growth { cycle_at_level, repeating_cycle }
import ./samples { bipolar, inverter, is_close, quartz_board, room, watch_board }

test "a gate level that's drifting gives the same growth, however many steps are taken" {
  tested = watch_board(bipolar(0.2e-6, 20e-6)).oscillator(room)
  (amplitude, level) = (each(1e-8, 1e-7, 1e-6), tested.bias + each(-0.5, 0.5))
  usual = DirectNetwork.new(tested, amplitude, amplitude)
  fine = DirectNetwork { ..usual, steps: 16 * usual.steps }
  expect is_close(
    usual.measure(level, tested.bias).growth_rate,
    fine.measure(level, tested.bias).growth_rate,
    1e-3,
  )
}

test "a cycle alternates exactly when a long run of cycles leaves it" {
  board = watch_board(bipolar(0.6e-6, 20e-6)).with_feedback(each(2.2e6, 4.7e6, 25e6))
  tested = board.oscillator(room)
  amplitude = each(1e-12, 1e-7, 5e-7, 1.5e-6)
  repeating = repeating_cycle(tested, amplitude)
  network = DirectNetwork {
    ..DirectNetwork.new(tested, amplitude, amplitude),
    frequency: repeating.frequency,
  }

  scale = voltage_scale(tested, amplitude)

  var level = repeating.gate_level + 1e-3 * scale
  var drain = network.repeating_run(repeating.gate_level, tested.bias).first_drain
  for _ in 0..500 {
    run = network.run(level, drain)
    (level, drain) = (run.last_level, run.last_drain)
  }

  expect repeating.alternates == not level.is_near(repeating.gate_level, 1e-4 * scale)
}

test "cutting the curve off changes no cycle, even one that drives the gate past the cut" {
  tested = watch_board(bipolar(0.2e-6, 2e-3)).oscillator(room)
  amplitude = each(1e-7, 2e-6, 2e-5)

  // A gate level that's far too high holds the drain at ground for much of the cycle.
  level = repeating_cycle(tested, amplitude).gate_level + each(0.0, 0.5)
  cut = cycle_at_level(tested, amplitude, level, amplitude / 2.0)
  whole = cycle_at_level(tested, amplitude, level, 1.0)
  expect DirectNetwork.new(tested, amplitude, amplitude / 2.0).max_current < 1e-3
  expect is_close(cut.growth_rate, whole.growth_rate, 2e-3)
  expect is_close(cut.gate_swing, whole.gate_swing, 2e-3)
}

test "a circuit that's far faster than its crystal is unresolvable" {
  shorted = quartz_board(inverter(1e-3, 1e-3)).with_feedback(1e-3).oscillator(room)
  expect repeating_cycle(shorted, 1e-6) fails Unresolvable {}
}
