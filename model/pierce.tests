import math { tau }
import ./samples {
  Board, amplifier_along, amplifier_through, between, inverter_board, is_close, linear, moderate,
  nominal, quartz, quartz_board, room, strong_watch_board,
}

fn lossless_board(amplifier: Amplifier) -> Board { quartz_board(amplifier).with_feedback(1e15) }

test "it runs at the load resonance, or at the crystal's own parallel one with a huge amplifier" {
  (transconductance, load) = each((1e-6, 14.1224e-12), (1e3, 2e-12))
  series = 1.0 / (0.02 * 4.95e-15).sqrt()
  frequency = quartz_board(linear(transconductance)).oscillator(room).frequency
  expect is_close(frequency / tau, 16e6, 1e-3)
  expect is_close(frequency / series - 1.0, 4.95e-15 / (2.0 * load), 1e-3)
}

test "a crystal resonates with a coil, even one that's too large for quick corrections" {
  henries = each(1e-5, 0.019, 5.0)
  frequency = resonance(quartz, tau * 16e6, tried => tried * henries)
  expect is_close(frequency, 1.0 / ((0.02 + henries) * 4.95e-15).sqrt(), 1e-7)
}

test "a square-law transistor is biased where it takes its source's current" {
  amplifier = amplifier_along(voltage => 1e-3 * max(voltage - 0.5, 0.0).powi(2) - 250e-6)
  biased = quartz_board(amplifier).oscillator(room)
  expect biased.bias.is_near(1.0, 1e-9)
  expect is_close(biased.transconductance(), 1e-3, 1e-3)
  expect quartz_board(amplifier).oscillator(Corner { ..room, supply: 2.4 }).bias.is_near(0.8, 1e-9)
}

test "the output resistance pulls the bias toward half the supply" {
  amplifier = Amplifier { ..amplifier_through([(0.0, -1e-3), (3.0, 2e-3)]), output_resistance: 1e3 }
  expect quartz_board(amplifier).oscillator(room).bias.is_near(1.25, 1e-12)
}

// The formula is from Vittoz, Degrauwe and Bitz, "High-performance crystal oscillator circuits".
test "the loop gain of a lossless circuit is the textbook's" {
  gm = each(1e-5, 1e-3, 2e-2, 10.0)
  tested = lossless_board(linear(gm)).oscillator(room)
  (c1, c2, c3) = (22e-12, 27e-12, 2e-12)
  resistance =
    gm * c1 * c2 / ((gm * c3).powi(2) + (tested.frequency * (c1 * c2 + c2 * c3 + c3 * c1)).powi(2))

  expect is_close(tested.loop_gain(), resistance / 40.0, 1e-6)
}

test "each resistor costs loop gain" {
  lossless = lossless_board(linear(1e-3)).oscillator(room).loop_gain()
  loaded = Amplifier { ..linear(1e-3), output_resistance: 1e4 }
  expect quartz_board(linear(1e-3)).oscillator(room).loop_gain() < lossless - 0.005
  expect lossless_board(loaded).oscillator(room).loop_gain() < lossless - 0.1
}

test "an amplifier with a dead zone at its bias point has no gain" {
  dead = quartz_board(amplifier_through([(0.0, -1.0), (1.0, 0.0), (2.0, 0.0), (3.0, 1.0)]))
    .oscillator(room)
  expect dead.transconductance() == 0.0
  expect dead.loop_gain() < 0.0
}

test "a series resistor costs gain, and costs more with more capacitance at the pin" {
  (ohms, pin, loop_gain) = each(
    (0.0, 4e-12, 4.793),
    (1e3, 4e-12, 4.097),
    (2.2e3, 4e-12, 2.738),
    (4.7e3, 4e-12, 0.985),
    (4.7e3, 1e-12, 3.848),
  )

  expect is_close(
    inverter_board(moderate).damped(ohms, pin).oscillator(nominal).loop_gain(),
    loop_gain,
    5e-3,
  )
}

test "a series resistor gives gain to a board that has too much transconductance" {
  expect is_close(strong_watch_board().oscillator(nominal).loop_gain(), -5.54, 5e-3)
  expect is_close(strong_watch_board().damped(1e6).oscillator(nominal).loop_gain(), 7.704, 5e-3)
}

test "a jumper leaves the gain and the frequency as they are, and no resistor moves the bias" {
  tested = each(inverter_board(moderate), strong_watch_board())
  (direct, jumper) =
    (tested.oscillator(nominal), tested.damped(each(5e-324, 1e-9)).oscillator(nominal))
  expect is_close(jumper.loop_gain(), direct.loop_gain(), 1e-9)
  expect is_close(jumper.frequency, direct.frequency, 1e-12)

  damped = tested.damped(1e6).oscillator(nominal)
  expect damped.bias == direct.bias
}

test "a resistor that's as good as an open circuit leaves too little gain, and doesn't overflow" {
  tested = each(inverter_board(moderate), strong_watch_board()).damped(each(1e12, F64.max_value()))
  expect tested.oscillator(nominal).loop_gain() < 1.0
}

// Returns the determinant of the whole circuit's node equations, crystal and all, at a complex
// frequency. The nodes are the gate, the drain and the crystal's side of the series resistor.
fn Oscillator.determinant(self, s: Complex) -> Complex {
  arm = s * @crystal.inductance + real(@crystal.resistance) + real(1.0) / (s * @crystal.capacitance)
  across = real(1.0) / arm + s * @crystal.shunt_capacitance
  (feedback, series) =
    (real(1.0 / @circuit.feedback_resistance), real(1.0 / @circuit.series_resistance))
  pin = s * @circuit.pin_capacitance + real(@output_conductance)

  (a, b, c) = (s * @circuit.gate_capacitance + feedback + across, -feedback, -across)
  (d, e, f) = (real(@transconductance()) - feedback, pin + feedback + series, -series)
  (g, h, i) = (-across, -series, s * @circuit.terminal_capacitance() + series + across)
  (a * (e * i - f * h) - b * (d * i - f * g) + c * (d * h - e * g)) * arm
}

// Returns the noise's relative growth per second, which is the real part of the circuit's pole.
fn Oscillator.free_growth(self) -> F64 {
  var pole = Complex { re: 0.0, im: 1.0 / (@crystal.inductance * @crystal.capacitance).sqrt() }
  for _ in 0..20 {
    (here, step) = (@determinant(pole), pole * 1e-6)
    pole -= here * step / (@determinant(pole + step) - here)
  }

  pole.re
}

test "the gain says whether the noise grows in any quartz circuit, and how fast" (picks: [u8; 9]) {
  frequency = tau * between(32e3, 50e6, picks[0])
  (gate, drain) = (between(5e-12, 50e-12, picks[1]), between(5e-12, 50e-12, picks[2]))
  shunt = between(1e-12, 7e-12, picks[3])
  (capacitance, gate_ohms) = (shunt / 250.0, 1.0 / (frequency * gate))
  crystal = Crystal {
    ..quartz,
    resistance: 1.0 / (frequency * capacitance * between(1e4, 1e6, picks[4])),
    inductance: 1.0 / (frequency * frequency * capacitance),
    capacitance,
    shunt_capacitance: shunt,
  }

  circuit = Circuit {
    gate_capacitance: gate,
    drain_capacitance: drain,
    feedback_resistance: gate_ohms * between(3.0, 1e4, picks[5]),
    series_resistance: gate_ohms * between(1e-3, 1.0, picks[6]),
    pin_capacitance: 4e-12,
  }

  amplifier = Amplifier {
    ..linear(between(0.03, 100.0, picks[7]) / gate_ohms),
    output_resistance: gate_ohms * between(0.5, 1e3, picks[8]),
  }

  tested = Board { circuit, crystal, amplifier }.oscillator(room)
  growth = (tested.loop_gain() - 1.0) * crystal.resistance / (2.0 * crystal.inductance)
  expect is_close(growth, tested.free_growth(), 0.01)
}
