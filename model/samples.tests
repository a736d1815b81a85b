// The corners, parts and boards that the tests share.

import ./curve { Curve }
import ./parts { Amplifier, Circuit, Corner, Crystal, CurvePoint, NotNegative, Positive }
import ./pierce { Oscillator }

pub const room = Corner { supply: 3.0, temperature: 26.85 }  // That's 300 K.
pub const nominal = Corner { supply: 3.3, temperature: 25.0 }
pub const hot = Corner { supply: 3.0, temperature: 125.0 }
pub const cold = Corner { supply: 3.6, temperature: -40.0 }

pub fn at_supply(supply: F64) -> Corner { Corner { supply, temperature: 25.0 } }

pub const quartz_circuit = Circuit {
  gate_capacitance: 22e-12,
  drain_capacitance: 27e-12,
  feedback_resistance: 1e6,
}

// A 16 MHz crystal.
pub const quartz = Crystal {
  resistance: 40.0,
  inductance: 0.02,
  capacitance: 4.95e-15,
  shunt_capacitance: 2e-12,
  max_drive_level: 100e-6,
}

pub const watch_circuit = Circuit {
  gate_capacitance: 12e-12,
  drain_capacitance: 12e-12,
  feedback_resistance: 25e6,
}

// A 32.768 kHz crystal.
pub const watch_quartz = Crystal {
  resistance: 70e3,
  inductance: 7863.5,
  capacitance: 3e-15,
  shunt_capacitance: 0.9e-12,
  max_drive_level: 0.5e-6,
}

// So many ohms that they make no difference.
const open_circuit = 1e15

pub fn amplifier_through(points: [(F64, F64)]) -> Amplifier {
  Amplifier {
    curve: points.map(((voltage, current)) => CurvePoint { voltage, current }),
    measured_at: room,
    supply_exponent: 2.0,
    temperature_exponent: -1.5,
    output_resistance: open_circuit,
  }
}

pub fn linear(transconductance: F64) -> Amplifier {
  amplifier_through([(0.0, -1.5 * transconductance), (3.0, 1.5 * transconductance)])
}

// Samples a current curve every 10 mV, from ground to the supply that it's measured at.
pub fn amplifier_along(
  current: fn(F64) -> F64,
  measured_at: Corner = room,
  output_resistance: Positive = open_circuit,
) -> Amplifier {
  steps = (100.0 * measured_at.supply).round().to_int() else panic("the supply is absurd")
  points = List.filled_by(steps + 1, i => (F64(i) / 100.0, current(F64(i) / 100.0)))
  Amplifier { ..amplifier_through(points), measured_at, output_resistance }
}

// An inverter that switches at half the supply, and saturates at `max_current`.
pub fn inverter(transconductance: F64, max_current: F64) -> Amplifier {
  amplifier_along(
    voltage => max_current * (transconductance * (voltage - 1.5) / max_current).tanh()
  )
}

// A bipolar transistor on a current source, swept with its current held to `max_current`.
pub fn bipolar(source_current: F64, max_current: F64) -> Amplifier {
  amplifier_along(voltage => min(source_current * ((voltage - 1.5) / 0.04).expm1(), max_current))
}

// Returns whether `actual` is off by no more than a fraction `tolerance` of `expected`.
pub fn is_close(actual: F64, expected: F64, tolerance: F64) -> Bool {
  actual.is_near(expected, tolerance * expected.abs())
}

// Spreads a byte over a range, evenly on a logarithmic scale.
pub fn between(low: F64, high: F64, pick: u8) -> F64 { low * (high / low).pow(F64(pick) / 255.0) }

// A whole oscillator, as the lab describes one.
pub data Board { circuit: Circuit, crystal: Crystal, amplifier: Amplifier }

pub fn Board.oscillator(self, corner: Corner) -> Oscillator {
  Oscillator.new(@circuit, @crystal, @amplifier, Curve.new(@amplifier), corner)
}

pub fn Board.with_feedback(self, feedback_resistance: Positive) -> Board {
  Board { ..self, circuit: Circuit { ..@circuit, feedback_resistance } }
}

// Returns the board with a series resistor.
pub fn Board.damped(
  self,
  series_resistance: NotNegative,
  pin_capacitance: NotNegative = 4e-12,
) -> Board {
  Board { ..self, circuit: Circuit { ..@circuit, series_resistance, pin_capacitance } }
}

pub fn Board.kicked(self, kick: NotNegative) -> Board {
  Board { ..self, circuit: Circuit { ..@circuit, kick } }
}

// Returns the board with only the part of its sweep from one voltage to another.
pub fn Board.swept_between(self, first: F64, last: F64) -> Board {
  curve = @amplifier.curve.filter(point => first <= point.voltage <= last)
  Board { ..self, amplifier: Amplifier { ..@amplifier, curve } }
}

pub fn Board.smoothed(self, smoothing_width: NotNegative) -> Board {
  Board { ..self, amplifier: Amplifier { ..@amplifier, smoothing_width } }
}

pub fn Board.rated_for(self, max_drive_level: Positive) -> Board {
  Board { ..self, crystal: Crystal { ..@crystal, max_drive_level } }
}

pub fn quartz_board(amplifier: Amplifier) -> Board {
  Board { circuit: quartz_circuit, crystal: quartz, amplifier }
}

pub fn watch_board(amplifier: Amplifier) -> Board {
  Board { circuit: watch_circuit, crystal: watch_quartz, amplifier }
}

// A 16 MHz crystal on an inverter that's swept at 3.3 V.
pub fn inverter_board(current: fn(F64) -> F64) -> Board {
  Board {
    circuit: Circuit { ..quartz_circuit, drain_capacitance: 22e-12 },
    crystal: Crystal { ..quartz, resistance: 60.0, max_drive_level: 300e-6 },
    amplifier: amplifier_along(current, nominal, 50e3),
  }
}

// Currents for `inverter_board`. The first overdrives it at 3.3 V, and the second doesn't.
pub fn moderate(voltage: F64) -> F64 { 2e-3 * (voltage - 1.65).tanh() }
pub fn gentle(voltage: F64) -> F64 { 0.35e-3 * (2.0 * (voltage - 1.65)).tanh() }

// The gentle inverter, on a meter that reads to the nearest `digit` amps.
pub fn metered_board(digit: F64) -> Board {
  inverter_board(voltage => (gentle(voltage) / digit).round() * digit)
}

// It's dead at 2 V, squegs at 3 V and is overdriven at 5 V.
pub fn squegging_board() -> Board {
  Board {
    circuit: Circuit {
      gate_capacitance: 18e-12,
      drain_capacitance: 15e-12,
      feedback_resistance: 30e6,
    },
    crystal: Crystal { ..quartz, resistance: 68.0, shunt_capacitance: 1e-12 },
    amplifier: amplifier_along(
      voltage => min(100e-6 * ((voltage - 1.38) / 0.085).expm1(), 9e-3),
      at_supply(3.0),
      800.0,
    ),
  }
}

// It's dead at 0.1 V, starts at 0.5 V and rings at half the frequency at 3 V.
pub fn ringing_board() -> Board {
  Board {
    circuit: Circuit { ..watch_circuit, feedback_resistance: 3.3e6 },
    crystal: watch_quartz,
    amplifier: amplifier_along(
      voltage => min(0.6e-6 * ((voltage - 1.5) / 0.04).expm1(), 20e-6),
      at_supply(3.0),
      100e6,
    ),
  }
}

// A 16 MHz crystal on an inverter that's far too strong for it, as in the bench tool.
pub fn strong_inverter_board() -> Board {
  Board {
    circuit: Circuit { ..quartz_circuit, drain_capacitance: 22e-12, pin_capacitance: 4e-12 },
    crystal: Crystal { ..quartz, resistance: 30.0 },
    amplifier: amplifier_along(voltage => 12e-3 * ((voltage - 1.65) / 0.6).tanh(), nominal, 3e3),
  }
}

// A watch crystal on an inverter that has too much transconductance to start it at 3.3 V.
pub fn strong_watch_board() -> Board {
  Board {
    circuit: Circuit {
      gate_capacitance: 18e-12,
      drain_capacitance: 18e-12,
      feedback_resistance: 10e6,
      pin_capacitance: 4e-12,
    },
    crystal: Crystal { ..watch_quartz, resistance: 50e3, shunt_capacitance: 1.3e-12 },
    amplifier: amplifier_along(voltage => 100e-6 * (2.0 * (voltage - 1.65)).tanh(), nominal, 200e3),
  }
}

// A 1.5 MHz crystal on an inverter that runs on microamps.
pub fn frugal_board() -> Board {
  Board {
    circuit: Circuit {
      gate_capacitance: 11e-12,
      drain_capacitance: 11e-12,
      feedback_resistance: 2e6,
      pin_capacitance: 2.1e-12,
    },
    crystal: Crystal {
      ..quartz,
      resistance: 16.0,
      inductance: 1.632,
      capacitance: 6.9e-15,
      shunt_capacitance: 5.7e-12,
    },
    amplifier: amplifier_along(voltage => 6.2e-6 * ((voltage - 1.8) / 0.24).tanh(), nominal, 2.6e6),
  }
}

// A 4 MHz crystal on an inverter that switches below half the supply.
pub fn off_center_board() -> Board {
  Board {
    circuit: Circuit { ..quartz_circuit, gate_capacitance: 15e-12, drain_capacitance: 15e-12 },
    crystal: Crystal { ..quartz, inductance: 0.2, capacitance: 7.9e-15, shunt_capacitance: 3e-12 },
    amplifier: amplifier_along(voltage => 100e-6 * ((voltage - 1.5) / 0.25).tanh(), nominal, 1e6),
  }
}

// A 2 MHz crystal on an inverter that's strong enough to pull it almost to its parallel resonance.
pub fn pulled_board() -> Board {
  Board {
    circuit: Circuit { ..watch_circuit, feedback_resistance: 470e3, pin_capacitance: 4e-12 },
    crystal: Crystal { ..quartz, resistance: 50.0, inductance: 0.8, capacitance: 8e-15 },
    amplifier: amplifier_along(voltage => 5e-3 * ((voltage - 1.65) / 0.5).tanh(), nominal, 5e3),
  }
}

// A lone transistor whose bias is slow enough that a kick surges far past where it settles.
pub fn surging_board() -> Board {
  Board {
    circuit: Circuit {
      gate_capacitance: 18e-12,
      drain_capacitance: 15e-12,
      feedback_resistance: 17e6,
    },
    crystal: Crystal {
      ..quartz,
      resistance: 68.0,
      shunt_capacitance: 1e-12,
      max_drive_level: 10e-6,
    },
    amplifier: amplifier_along(
      voltage => min(100e-6 * ((voltage - 1.53) / 0.085).expm1(), 9e-3),
      nominal,
      800.0,
    ),
  }
}

// Returns a board, a corner for it, and the most current that its amplifier gives.
pub fn plausible_board(picks: [u8; 8]) -> (Board, Corner, F64) {
  circuit = Circuit {
    gate_capacitance: between(5e-12, 60e-12, picks[0]),
    drain_capacitance: between(5e-12, 60e-12, picks[1]),
    feedback_resistance: between(1e5, 1e8, picks[2]),
  }

  crystal = Crystal { ..quartz, resistance: between(5.0, 200.0, picks[3]) }
  max_current = between(2e-5, 2e-2, picks[4])
  amplifier = Amplifier {
    ..inverter(between(5e-4, 5e-2, picks[5]), max_current),
    output_resistance: between(1e3, 1e7, picks[6]),
  }

  corner = Corner { ..room, temperature: between(27.0, 150.0, picks[7]) }
  (Board { circuit, crystal, amplifier }, corner, max_current)
}
