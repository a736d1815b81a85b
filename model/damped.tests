import ./growth { repeating_cycle }
import ./samples {
  Board, amplifier_through, at_supply, between, frugal_board, inverter_board, is_close, moderate,
  nominal, off_center_board, ringing_board, strong_inverter_board, strong_watch_board,
}

// Returns a network whose gate swings by about `scale` volts each way.
fn swinging(tested: Oscillator, scale: F64, steps: Int = usual_steps) -> DampedNetwork {
  DampedNetwork.new(
    tested,
    scale * tested.frequency * tested.circuit.gate_capacitance,
    tested.frequency,
    scale,
    steps,
  )
}

fn DampedNetwork.at_bias(self) -> DampedRun {
  @repeating_run(@oscillator.bias, Sides.both_at(@oscillator.bias))
}

test "a tiny cycle has the small-signal loop gain, whatever the resistor and the pin" {
  board = each(strong_inverter_board(), strong_watch_board())
  tested =
    board.damped(each(5e-324, 1.0, 1e3, 1e5), each(5e-324, 4e-12, 17.99e-12)).oscillator(nominal)
  rate = repeating_cycle(tested, swinging(tested, 1e-6).amplitude).growth_rate
  crystal = tested.crystal
  expect is_close(
    1.0 + rate * 2.0 * crystal.inductance / crystal.resistance,
    tested.loop_gain(),
    1e-5,
  )
}

test "a cycle that clips is the same with far more steps, however sharp its edges" {
  tested =
    strong_inverter_board().damped(each(0.01, 30.0, 5e3), each(1e-18, 4e-12)).oscillator(nominal)
  (usual, fine) =
    (swinging(tested, 1.0).at_bias().readings, swinging(tested, 1.0, 8192).at_bias().readings)
  expect is_close(usual.negative_resistance, fine.negative_resistance, 1e-3)
  expect is_close(usual.gate.high - usual.gate.low, fine.gate.high - fine.gate.low, 1e-4)
  expect usual.drain == Extent { low: 0.0, high: 3.3 }
}

test "a cycle's derivatives say how its end moves with its start" {
  tested = inverter_board(moderate).damped(2.2e3).oscillator(nominal)
  network = swinging(tested, each(0.1, 1.0))
  run = network.at_bias()
  (by, nudge) = (each(0..3), 1e-7)
  var start = [tested.bias, run.start.drain, run.start.terminal]
  start[by] += nudge
  nudged = network.run(start[0], Sides { drain: start[1], terminal: start[2] })
  expect ((nudged.level.v - run.level.v) / nudge).is_near(run.level.d[by], 1e-4)
  expect ((nudged.drain.v - run.drain.v) / nudge).is_near(run.drain.d[by], 1e-4)
  expect ((nudged.terminal.v - run.terminal.v) / nudge).is_near(run.terminal.d[by], 1e-4)
}

test "the slow search finds the cycle that Newton's method does" {
  tested = strong_inverter_board().damped(each(0.01, 1e4)).oscillator(nominal)
  network = swinging(tested, each(0.01, 1.0))
  (level, guess) = (tested.bias + 0.1, Sides.both_at(0.0))
  (quick, slow) = (network.repeating_run(level, guess), network.search(level, guess, 1e-9))
  expect (quick.start - slow.start).size() < 1e-6 and slow.miss().size() < 1e-6
}

test "a stage balances its charge on a cliff in the curve, where Newton's method goes in circles" {
  cliff = amplifier_through([(0.0, -1.0), (1.499, -1.0), (1.501, 1.0), (3.0, 1.0)])
  tested =
    Board { ..strong_inverter_board().damped(1.0), amplifier: cliff }.oscillator(at_supply(3.0))
  balance = Balance { gate: 1.55, following: 0.1, charge: 0.0, capacitance: 1e-12 }
  (move, _) = swinging(tested, 1.0).drain_move(balance, 1.5, 0.0)
  expect move.is_near(-0.5, 1e-3)
}

test "a cycle alternates exactly when a long run of cycles leaves it" {
  board = ringing_board().damped(each(1e3, 1e5, 1e6))
  tested = board.oscillator(at_supply(3.0))
  var network = swinging(tested, each(0.04, 0.2, 0.6))
  repeating = repeating_cycle(tested, network.amplitude)
  network.retune(repeating.frequency)

  var level = repeating.gate_level + 1e-3 * network.scale
  var start = network.repeating_run(repeating.gate_level, Sides.both_at(tested.bias)).start
  for _ in 0..300 {
    run = network.run(level, start)
    (level, start) = (run.level.v, start + run.miss())
  }

  expect repeating.alternates == not level.is_near(repeating.gate_level, 1e-4 * network.scale)
}

// Returns whether a disturbance of the gate level ever grows, in twenty cycles.
fn DampedNetwork.amplifies_disturbance(self, gate_level: F64) -> Bool {
  nudge = 1e-2 * @scale
  var level = gate_level + nudge
  var start = @repeating_run(gate_level, Sides.both_at(@oscillator.bias)).start
  for _ in 0..20 {
    run = @run(level, start)
    (level, start) = (run.level.v, start + run.miss())
    if not level.is_near(gate_level, nudge) { return true }
  }

  false
}

test "a cycle alternates only if a disturbance grows, however nearly its drain touches a rail" (
  picks: [u8; 4],
  is_low_rail: Bool,
) {
  set_time_limit(120s)
  board = [frugal_board(), off_center_board(), inverter_board(moderate)][picks[0] % 3]
  pin = between(0.05, 0.95, picks[1]) * board.circuit.drain_capacitance
  supply = between(2.0, 4.0, picks[2])
  tested = board.damped(between(1e-3, 1e4, picks[3]), pin).oscillator(at_supply(supply))

  // This closes in on the swing at which the drain first reaches that rail.
  var clear = 0.0, clipped = 4.0 * supply
  for _ in 0..22 {
    var network = swinging(tested, (clear + clipped) / 2.0)
    repeating = repeating_cycle(tested, network.amplitude)
    network.retune(repeating.frequency)
    expect not repeating.alternates or network.amplifies_disturbance(repeating.gate_level)

    drain = network.repeating_run(repeating.gate_level, Sides.both_at(tested.bias)).readings.drain
    is_clipped = if is_low_rail { drain.low == 0.0 } else { drain.high == supply }
    if is_clipped { clipped = network.scale } else { clear = network.scale }
  }
}

test "a board that rings behind its resistor has a cycle that alternates" {
  tested = ringing_board().damped(1e5).oscillator(at_supply(3.0))
  expect [0.04, 0.2, 0.6].any(
    scale => repeating_cycle(tested, swinging(tested, scale).amplitude).alternates
  )
}
