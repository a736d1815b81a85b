// Runs the cycles of an oscillator that has a series resistor.
//
// The resistor adds a node, the terminal, which is the crystal's side of it. With a jumper or a
// tiny pin capacitance, the nodes react millions of times in a cycle, so the explicit method in
// direct.stet would crawl. This is Alexander's implicit one, which is stable at any step. Each of
// its steps is two stages of backward Euler.

import math { tau }
import extra/dual { Dual }
import ./cycle { Cycle, Extent, Network, Readings, disturbance, fine_steps, repeat_tolerance }
import ./parts { Positive }
import ./pierce { Oscillator }
import ./roots { Unresolvable, finite }

const usual_steps = 512

// The share of a step that a stage takes.
const gamma = 1.0 - 0.5.sqrt()

// The method turns a sine wave too slowly, by this times the square of a step's angle.
const phase_lag = gamma - gamma * gamma - 1.0 / 6.0

// Rounding can stop a cycle from repeating more exactly than this fraction of the supply.
const rounding = 1e-13

// A stage is solved once a correction moves the gate by this fraction of its swing. What's left
// after that correction is about its square.
const stage_tolerance = 1e-5

// After this many tries, Newton's method gives way to a slower search that can't go astray.
const max_stage_tries = 6
const max_cycle_tries = 50

// A voltage, with its derivatives by the gate level, the drain and the terminal that a cycle began
// with.
type Volts = Dual<F64, 3>

// The motional arm's current from the gate to the terminal, and what it was a quarter cycle ago.
data Arm { current: F64, earlier: F64 }
Arm is vector

data DampedState { gate: Volts, drain: Volts, terminal: Volts, arm: Arm }
DampedState is vector

// The voltages on the two sides of the series resistor.
pub data Sides { drain: F64, terminal: F64 }
Sides is vector

fn Sides.both_at(voltage: F64) -> Sides { Sides { drain: voltage, terminal: voltage } }

fn Sides.size(self) -> F64 { @drain.hypot(@terminal) }

// An oscillator whose crystal's current is held at one amplitude and frequency, with the
// coefficients of a stage.
pub type DampedNetwork {
  oscillator: read Oscillator,
  amplitude: F64,
  frequency: F64,
  // About how far the gate swings each way.
  scale: Positive,
  steps: Int,
  // The length of a stage.
  seconds: F64,
  // The share of a move of the terminal that reaches the gate through the shunt capacitance.
  feedthrough: F64,
  // The coulombs that the feedback resistor passes in a stage, for each volt across it.
  feedback: F64,
  // How much of the way to the drain the terminal goes in a stage, if the gate stays still.
  closing: F64,
  // The volts per coulomb that are left on the terminal after that.
  terminal_elastance: F64,
  // The volts per coulomb of the gate, while the terminal follows it.
  gate_elastance: F64,
}

pub fn DampedNetwork.new(
  oscillator: Oscillator,
  amplitude: F64,
  frequency: F64,
  scale: Positive,
  steps: Int = usual_steps,
) -> DampedNetwork {
  (circuit, shunt) = (oscillator.circuit, oscillator.crystal.shunt_capacitance)

  // Lengthening the step makes up for the lag, so a tiny cycle has just the small-signal gain.
  angle = tau / F64(steps)
  seconds = gamma * angle * (1.0 + phase_lag * angle * angle) / frequency

  // Nothing is divided by the series resistance or the pin capacitance, which may be all but zero.
  terminal = circuit.terminal_capacitance() + shunt
  closing = seconds / (seconds + circuit.series_resistance * terminal)
  terminal_elastance = (1.0 - closing) / terminal
  feedback = seconds / circuit.feedback_resistance
  DampedNetwork {
    oscillator,
    amplitude,
    frequency,
    scale,
    steps,
    seconds,
    feedthrough: shunt / (circuit.gate_capacitance + shunt),
    feedback,
    closing,
    terminal_elastance,
    gate_elastance: 1.0
      / (circuit.gate_capacitance + feedback + shunt * (1.0 - shunt * terminal_elastance)),
  }
}

// How the gate and the terminal move in a stage, and the coulombs that they take from the drain.
data Response<T: Float> { gate: T, terminal: T, charge: T }

// Returns a stage's response if the drain is held this far above where the gate and the terminal
// began, while the motional arm carries `carried` coulombs.
fn DampedNetwork.response<T: Float>(
  self,
  above_gate: T,
  above_terminal: T,
  carried: F64,
) -> Response<T> {
  (circuit, shunt) = (@oscillator.circuit, @oscillator.crystal.shunt_capacitance)
  alone = above_terminal * @closing + carried * @terminal_elastance
  gate = (above_gate * @feedback + alone * shunt - carried) * @gate_elastance
  terminal = alone + gate * (shunt * @terminal_elastance)
  Response {
    gate,
    terminal,
    charge: gate * circuit.gate_capacitance + terminal * circuit.terminal_capacitance(),
  }
}

// The balance of charge at the drain over a stage, as a function of how far the drain moves.
data Balance {
  // The gate's voltage if the drain stays still, and the share of the drain's move that it follows.
  gate: F64,
  following: F64,
  // The coulombs that leave the drain if it stays still, apart from the curve's, and the further
  // ones for each volt that it moves.
  charge: F64,
  capacitance: F64,
}

// Returns the move from `drain` that balances its charge or takes it to a rail. It also returns how
// many more coulombs the curve would then sink for each volt on the gate. If a number has
// overflowed, both are NaN, which spreads to the cycle's results and fails there.
fn DampedNetwork.drain_move(self, balance: Balance, drain: F64, guess: F64) -> (F64, F64) {
  overflowed = (F64.nan(), F64.nan())
  if not drain.is_finite() { return overflowed }

  curve = @oscillator.curve
  (lowest, highest) = (-drain, @oscillator.corner.supply - drain)
  var move = guess.clamp(lowest, highest)
  for _ in 0..max_stage_tries {
    (current, slope) = curve.tangent(balance.gate + balance.following * move)
    excess = balance.charge + balance.capacitance * move + current * @seconds
    capacitance = balance.capacitance + balance.following * slope * @seconds
    if capacitance <= 0.0 { break }

    next = (move - excess / capacitance).clamp(lowest, highest)
    if (next - move).abs() * balance.following <= stage_tolerance * @scale {
      return (next, slope * @seconds)
    }

    move = next
  }

  unbounded = roots.zero_near(move, @scale, 0.0, tried => {
    current = curve.current(balance.gate + balance.following * tried)
    -(balance.charge + balance.capacitance * tried + current * @seconds)
  }) catch _ {
    return overflowed
  }

  move = unbounded.clamp(lowest, highest)
  (move, curve.transconductance(balance.gate + balance.following * move) * @seconds)
}

// Takes a stage of backward Euler, in which the drain is likely to move by about `guess`.
fn DampedNetwork.stage(self, from: DampedState, guess: F64) -> DampedState {
  // The arm swings freely, which holds its amplitude.
  angle = @seconds * @frequency
  current = (from.arm.current - angle * from.arm.earlier) / (1.0 + angle * angle)
  arm = Arm { current, earlier: from.arm.earlier + angle * current }

  supply = @oscillator.corner.supply
  output = @oscillator.output_conductance * @seconds
  still = @response(from.drain - from.gate, from.drain - from.terminal, current * @seconds)
  per_volt = @response(1.0, 1.0, 0.0)
  gate = from.gate + still.gate
  charge = still.charge + (from.drain - supply / 2.0) * output
  capacitance = @oscillator.circuit.pin_capacitance + per_volt.charge + output
  balance = Balance { gate: gate.v, following: per_volt.gate, charge: charge.v, capacitance }
  (moved, sunk_per_volt) = @drain_move(balance, from.drain.v, guess)

  // A rail holds the drain, whatever the cycle began with. Elsewhere, the move's derivatives are
  // those that keep the balance.
  drain = if moved == -from.drain.v {
    Volts { v: 0.0, d: [0.0; 3] }
  } else if moved == supply - from.drain.v {
    Volts { v: supply, d: [0.0; 3] }
  } else {
    balancing =
      (charge + gate * sunk_per_volt) * (-1.0 / (capacitance + per_volt.gate * sunk_per_volt))
    from.drain + Volts { v: moved, d: balancing.d }
  }

  move = drain - from.drain
  DampedState {
    gate: gate + move * per_volt.gate,
    drain,
    terminal: from.terminal + still.terminal + move * per_volt.terminal,
    arm,
  }
}

// One cycle, which needn't repeat, and how its end depends on its start.
data DampedRun { readings: Readings, start: Sides, level: Volts, drain: Volts, terminal: Volts }

// Runs one cycle, from a peak of the current.
fn DampedNetwork.run(self, gate_level: F64, start: Sides) -> DampedRun {
  [level, drain, terminal] = Dual.variables([gate_level, start.drain, start.terminal])
  var state = DampedState {
    gate: level + (terminal - @oscillator.bias) * @feedthrough,
    drain,
    terminal,
    arm: Arm { current: @amplitude, earlier: 0.0 },
  }

  var gates = Extent.empty(), drains = Extent.empty()
  var voltage_sum = 0.0, power_sum = 0.0, reactive_sum = 0.0, drain_move = 0.0
  for _ in 0..@steps {
    first = @stage(state, drain_move)
    drain_move = first.drain.v - state.drain.v
    ahead = state + (first - state) * ((1.0 - gamma) / gamma)
    next = @stage(ahead, drain_move)
    drain_move = next.drain.v - ahead.drain.v

    // The stages have the method's own weights, so that this agrees with the gate's charge.
    voltage_sum += (1.0 - gamma) * (first.drain.v - first.gate.v)
      + gamma * (next.drain.v - next.gate.v)
    power_sum += (state.power() + next.power()) / 2.0
    reactive_sum += (next.gate.v - next.terminal.v) * next.arm.earlier
    state = next
    (gates, drains) = (gates.including(state.gate.v), drains.including(state.drain.v))
  }

  last_level = state.gate - (state.terminal - @oscillator.bias) * @feedthrough
  readings = Readings {
    frequency: @frequency,
    mean_feedback_voltage: voltage_sum / F64(@steps),
    negative_resistance: 2.0 * power_sum / F64(@steps) / @amplitude / @amplitude,
    reactance: 2.0 * reactive_sum / F64(@steps) / @amplitude / @amplitude,
    gate: gates,
    drain: drains,
  }

  DampedRun { readings, start, level: last_level, drain: state.drain, terminal: state.terminal }
}

// Returns the watts that are going into the motional arm.
fn DampedState.power(self) -> F64 { (@gate.v - @terminal.v) * @arm.current }

// Returns how far the cycle ends from where it began.
fn DampedRun.miss(self) -> Sides { Sides { drain: @drain.v, terminal: @terminal.v } - @start }

// Returns the change to the start that would make up for `miss`, if the circuit were linear.
fn DampedRun.correction(self, miss: Sides) -> Sides {
  (a, b) = (1.0 - @drain.d[1], -@drain.d[2])
  (c, d) = (-@terminal.d[1], 1.0 - @terminal.d[2])
  Sides { drain: d * miss.drain - b * miss.terminal, terminal: a * miss.terminal - c * miss.drain }
    / (a * d - b * c)
}

// Returns the cycle at a gate level in which both sides of the resistor come back to where they
// began.
fn DampedNetwork.repeating_run(self, gate_level: F64, guess: Sides) -> DampedRun
    fails Unresolvable {
  claim if fails { finite failed _ }

  supply = @oscillator.corner.supply
  tolerance = max(@scale * repeat_tolerance, supply * rounding)

  // This is Newton's method, with a correction halved for as long as it would only make things
  // worse.
  var best = @run(gate_level, guess), share = 1.0
  for _ in 0..max_cycle_tries {
    correction = best.correction(best.miss())
    if correction.size() <= tolerance { return best }
    if not correction.size().is_finite() { break }

    start = best.start + correction * share
    tried = @run(gate_level, Sides { ..start, drain: start.drain.clamp(0.0, supply) })
    if best.correction(tried.miss()).size() < correction.size() {
      (best, share) = (tried, 1.0)
    } else {
      share /= 2.0
    }
  }

  @search(gate_level, best.start, tolerance)
}

// Finds that cycle slowly and surely. Each terminal that's tried needs its own search for a drain.
fn DampedNetwork.search(self, gate_level: F64, guess: Sides, tolerance: F64) -> DampedRun
    fails Unresolvable {
  claim if fails { finite failed _ }

  var drain = guess.drain
  terminal = roots.zero_near(guess.terminal, @scale, tolerance, terminal => {
    drain = roots.zero_near(
      drain,
      @scale,
      tolerance,
      tried => @run(gate_level, Sides { drain: tried, terminal }).miss().drain,
    )
    @run(gate_level, Sides { drain, terminal }).miss().terminal
  })

  @run(gate_level, Sides { drain, terminal })
}

// Returns whether a cycle has a Floquet multiplier below -1.
//
// A run's derivatives are those of its steps. Where a stage just touches a rail, or lands on a
// cliff in the curve, they can reverse a disturbance that the circuit wouldn't. So they only raise
// the question, and real disturbances of a finer cycle answer it.
fn DampedNetwork.alternates(self, gate_level: F64, run: DampedRun) -> Bool fails Unresolvable {
  claim if fails { finite failed _ }

  if not is_reversing([run.level.d, run.drain.d, run.terminal.d]) { return false }

  fine = DampedNetwork.new(@oscillator, @amplitude, @frequency, @scale, fine_steps)
  start = fine.repeating_run(gate_level, run.start).start
  is_reversing([
    fine.disturbed(gate_level, start, 1.0, Sides.both_at(0.0)),
    fine.disturbed(gate_level, start, 0.0, Sides { drain: 1.0, terminal: 0.0 }),
    fine.disturbed(gate_level, start, 0.0, Sides { drain: 0.0, terminal: 1.0 }),
  ])
}

// Moves a cycle's start a little each way in one direction. Returns how far that moves the level,
// the drain and the terminal at its end, for each volt.
fn DampedNetwork.disturbed(
  self,
  gate_level: F64,
  start: Sides,
  level: F64,
  sides: Sides,
) -> [F64; 3] {
  nudge = disturbance * @scale
  up = @run(gate_level + level * nudge, start + sides * nudge)
  down = @run(gate_level - level * nudge, start - sides * nudge)
  span = 2.0 * nudge
  [
    (up.level - down.level).v / span,
    (up.drain - down.drain).v / span,
    (up.terminal - down.terminal).v / span,
  ]
}

// Returns whether a matrix M, which takes a disturbance through a cycle, has an eigenvalue
// below -1. That's when M + I has a negative determinant, so M may be given by rows or by columns.
fn is_reversing(matrix: [[F64; 3]; 3]) -> Bool {
  [[a, b, c], [d, e, f], [g, h, i]] = matrix
  determinant = (a + 1.0) * ((e + 1.0) * (i + 1.0) - f * h)
    - b * (d * (i + 1.0) - f * g)
    + c * (d * h - (e + 1.0) * g)
  determinant < 0.0
}

pub DampedNetwork is Network {
  Start = Sides

  fn start_at_rest(self) -> Sides { Sides.both_at(@oscillator.bias) }

  fn retune(edit self, frequency: F64) {
    self = DampedNetwork.new(@oscillator, @amplitude, frequency, @scale, @steps)
  }

  fn settle(self, gate_level: F64, edit start: Sides) -> Readings fails Unresolvable {
    run = @repeating_run(gate_level, start)
    start = run.start
    run.readings
  }

  fn measure(self, gate_level: F64, guess: Sides) -> Cycle fails Unresolvable {
    run = @repeating_run(gate_level, guess)
    run.readings.cycle(@oscillator, gate_level, @alternates(gate_level, run))
  }
}
