//! The boards that are compared, ways to change them, and their amplifiers' curves as formulas.
use bench::Board;

/// The 16 MHz board with a fifth of the Q, so that its transient has a fifth of the cycles.
pub fn quick_board() -> Board {
    let mut board = Board::main_clock();
    board.crystal.inductance /= 5.0;
    board.crystal.capacitance *= 5.0;
    board
}

/// A board for `touchy_transistor`, whose low output resistance leaves the bias to the resistor.
pub fn touchy_board(feedback_resistance: f64) -> Board {
    let mut board = Board::main_clock();
    board.crystal.inductance /= 2.5;
    board.crystal.capacitance *= 2.5;
    board.crystal.resistance = 68.0;
    board.crystal.shunt_capacitance = 1e-12;
    board.circuit.gate_capacitance = 18e-12;
    board.circuit.drain_capacitance = 15e-12;
    board.circuit.feedback_resistance = feedback_resistance;
    board.amplifier.output_resistance = 800.0;
    board
}

/// A watch crystal on small capacitors, for a transistor with a high output resistance.
pub fn lightly_damped_board(feedback_resistance: f64) -> Board {
    let mut board = Board::watch_clock();
    board.crystal.resistance = 70e3;
    board.crystal.shunt_capacitance = 0.9e-12;
    board.circuit.gate_capacitance = 12e-12;
    board.circuit.drain_capacitance = 12e-12;
    board.circuit.feedback_resistance = feedback_resistance;
    board.amplifier.output_resistance = 100e6;
    board
}

/// Returns the board with a sweep of `curve` as its amplifier's.
pub fn swept(mut board: Board, curve: impl Fn(f64) -> f64) -> Board {
    for point in &mut board.amplifier.curve {
        point.current = curve(point.voltage);
    }
    board
}

pub fn damped(mut board: Board, series_resistance: f64, pin_capacitance: f64) -> Board {
    board.circuit.series_resistance = series_resistance;
    board.circuit.pin_capacitance = pin_capacitance;
    board
}

pub fn kicked(mut board: Board, kick: f64) -> Board {
    board.circuit.kick = kick;
    board
}

pub fn saturating(transconductance: f64, max_current: f64) -> impl Fn(f64) -> f64 {
    move |voltage| max_current * (transconductance * (voltage - 1.65) / max_current).tanh()
}

pub fn square_law(strength: f64, source_current: f64) -> impl Fn(f64) -> f64 {
    move |voltage| strength * (voltage - 0.6).max(0.0).powi(2) - source_current
}

pub fn bipolar(source_current: f64) -> impl Fn(f64) -> f64 {
    move |voltage| (source_current * ((voltage - 1.5) / 0.04).exp_m1()).min(20e-6)
}

/// Its gain rises with the amplitude, until the bias moves.
pub fn touchy_transistor(voltage: f64) -> f64 {
    (100e-6 * ((voltage - 1.53) / 0.085).exp_m1()).min(9e-3)
}
