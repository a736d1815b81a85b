//! A plain transient simulation, which steps the whole circuit through every cycle from the kick or
//! the noise on. It takes the amplifier as a formula, and uses none of the library's arithmetic.
use bench::{Board, NOMINAL};
use std::f64::consts::TAU;
use stet_startup::Corner;

const STEPS_PER_CYCLE: usize = 150;

/// The circuit at one instant, or how fast that's changing. The terminal is the crystal's side of any
/// series resistor.
#[derive(Clone, Copy)]
struct State {
    gate_charge: f64,
    terminal_charge: f64,
    motional_capacitor_voltage: f64,
    motional_current: f64,
    /// With no series resistor, this just follows the terminal.
    drain_voltage: f64,
}

impl State {
    /// Returns this state plus `factor` times another.
    fn plus(self, other: State, factor: f64) -> State {
        State {
            gate_charge: self.gate_charge + other.gate_charge * factor,
            terminal_charge: self.terminal_charge + other.terminal_charge * factor,
            motional_capacitor_voltage: self.motional_capacitor_voltage
                + other.motional_capacitor_voltage * factor,
            motional_current: self.motional_current + other.motional_current * factor,
            drain_voltage: self.drain_voltage + other.drain_voltage * factor,
        }
    }
}

/// What the circuit did in one cycle.
pub struct Cycle {
    pub time: f64,
    pub peak_current: f64,
    pub lowest_gate: f64,
    pub gate_swing: f64,
    pub drain_swing: f64,
}

fn swing<const STEPS: usize>(voltages: [f64; STEPS]) -> f64 {
    voltages.into_iter().fold(f64::MIN, f64::max) - voltages.into_iter().fold(f64::MAX, f64::min)
}

/// Returns each cycle from the kick on. `curve` is the nominal corner's, from ground to the supply.
pub fn transient(
    board: &Board,
    curve: impl Fn(f64) -> f64,
    corner: Corner,
    seconds: f64,
) -> Vec<Cycle> {
    transient_in_steps::<STEPS_PER_CYCLE>(board, curve, corner, seconds)
}

pub fn transient_in_steps<const STEPS: usize>(
    board: &Board,
    curve: impl Fn(f64) -> f64,
    corner: Corner,
    seconds: f64,
) -> Vec<Cycle> {
    let Board {
        circuit,
        crystal,
        amplifier,
    } = board;
    let is_damped = circuit.series_resistance > 0.0;
    let (c0, c1) = (crystal.shunt_capacitance, circuit.gate_capacitance);
    let c2 = if is_damped {
        circuit.drain_capacitance - circuit.pin_capacitance
    } else {
        circuit.drain_capacitance
    };
    let kelvin = corner.temperature + 273.15;
    let stretch = corner.supply / NOMINAL.supply;
    let shrink = 1.0 / stretch;
    let strength = stretch.powf(amplifier.supply_exponent)
        * (kelvin / 298.15).powf(amplifier.temperature_exponent);
    let sunk = |gate: f64, drain: f64| {
        strength * curve((gate * shrink).clamp(0.0, NOMINAL.supply))
            + (drain - corner.supply / 2.0) / amplifier.output_resistance
    };
    let (per_determinant, per_gate) = (1.0 / (c1 * c2 + c0 * (c1 + c2)), 1.0 / (c0 + c1));
    let voltages = |state: State| {
        let (q1, q2, drain) = (
            state.gate_charge,
            state.terminal_charge,
            state.drain_voltage,
        );
        let terminal = (c0 * q1 + (c0 + c1) * q2) * per_determinant;
        let drain = if is_damped { drain } else { terminal }.clamp(0.0, corner.supply);
        let terminal = if is_damped { terminal } else { drain };
        ((q1 + c0 * terminal) * per_gate, terminal, drain)
    };
    let slope = |state: State| {
        let (gate, terminal, drain) = voltages(state);
        let (capacitor, current) = (state.motional_capacitor_voltage, state.motional_current);
        let feedback = (gate - drain) / circuit.feedback_resistance;
        let output = feedback - sunk(gate, drain);
        let (series, drain_slope) = if is_damped {
            let series = (drain - terminal) / circuit.series_resistance;
            (series, (output - series) / circuit.pin_capacitance)
        } else {
            (output, 0.0)
        };
        let inductor = gate - terminal - capacitor - current * crystal.resistance;
        State {
            gate_charge: -current - feedback,
            terminal_charge: current + series,
            motional_capacitor_voltage: current / crystal.capacitance,
            motional_current: inductor / crystal.inductance,
            drain_voltage: drain_slope,
        }
    };

    let bias = (0..1_000_000)
        .map(|i| corner.supply * f64::from(i) / 1e6)
        .find(|&voltage| sunk(voltage, voltage) >= 0.0)
        .unwrap();
    let noise = (2.0 * 1.380649e-23 * kelvin / crystal.inductance).sqrt();
    let mut state = State {
        gate_charge: c1 * bias,
        terminal_charge: c2 * bias,
        motional_capacitor_voltage: 0.0,
        motional_current: circuit.kick.max(noise),
        drain_voltage: bias,
    };

    let period = TAU * (crystal.inductance * crystal.capacitance).sqrt();
    let step = period / STEPS as f64;
    let mut cycles = Vec::new();
    for cycle in 0..(seconds / period) as usize {
        let mut peak_current = 0.0f64;
        let (mut gates, mut drains) = ([0.0; STEPS], [0.0; STEPS]);
        for i in 0..STEPS {
            let a = slope(state);
            let b = slope(state.plus(a, step / 2.0));
            let c = slope(state.plus(b, step / 2.0));
            let d = slope(state.plus(c, step));
            let sum = a.plus(b, 2.0).plus(c, 2.0).plus(d, 1.0);
            state = state.plus(sum, step / 6.0);

            // A rail takes whatever charge would push the drain past it.
            let (gate, terminal, drain) = voltages(state);
            state.terminal_charge = c2 * terminal + c0 * (terminal - gate);
            state.drain_voltage = drain;
            peak_current = peak_current.max(state.motional_current.abs());
            (gates[i], drains[i]) = (gate, drain);
        }
        cycles.push(Cycle {
            time: (cycle as f64 + 0.5) * period,
            peak_current,
            lowest_gate: gates.into_iter().fold(f64::MAX, f64::min),
            gate_swing: swing(gates),
            drain_swing: swing(drains),
        });
    }
    cycles
}

/// Returns whether the amplitude still varies fivefold in the second half of the cycles.
pub fn squegs(cycles: &[Cycle]) -> bool {
    let late = || cycles[cycles.len() / 2..].iter().map(|c| c.peak_current);
    late().fold(f64::MIN, f64::max) > 5.0 * late().fold(f64::MAX, f64::min)
}

/// Returns whether the gate's swing is ever large and small by turns, for a hundred cycles on end.
pub fn alternates(cycles: &[Cycle]) -> bool {
    let zigzags = |three: &[Cycle]| {
        let [a, b, c] = [0, 1, 2].map(|i| three[i].gate_swing);
        (b - a) * (b - c) > (1e-3 * b).powi(2)
    };
    cycles
        .chunks_exact(100)
        .any(|stretch| stretch.windows(3).all(zigzags))
}
