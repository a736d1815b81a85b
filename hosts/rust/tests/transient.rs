//! Compares the library with a plain transient simulation, which steps the whole circuit through
//! every cycle from the kick or the noise on. It takes the amplifier as a formula, and uses none of
//! the library's arithmetic.
use bench::{inverter, Board, NOMINAL};
use std::f64::consts::TAU;
use stet_startup::stet::block_on;
use stet_startup::{Corner, CurvePoint, Limits, Outcome, Reason, Report, Startup};

const STEPS_PER_CYCLE: usize = 150;

/// The charges on the gate and the crystal's other terminal, the motional capacitor's voltage, the
/// current, and the drain's voltage if a series resistor parts it from that terminal.
type State = [f64; 5];

fn moved(state: State, slope: State, seconds: f64) -> State {
    std::array::from_fn(|i| state[i] + slope[i] * seconds)
}

/// What the circuit did in one cycle.
struct Cycle {
    time: f64,
    peak_current: f64,
    lowest_gate: f64,
    gate_swing: f64,
    drain_swing: f64,
}

fn swing<const STEPS: usize>(voltages: [f64; STEPS]) -> f64 {
    voltages.into_iter().fold(f64::MIN, f64::max) - voltages.into_iter().fold(f64::MAX, f64::min)
}

/// Returns each cycle from the kick on. `curve` is the nominal corner's, from ground to the supply.
fn transient(
    board: &Board,
    curve: impl Fn(f64) -> f64,
    corner: Corner,
    seconds: f64,
) -> Vec<Cycle> {
    transient_in_steps::<STEPS_PER_CYCLE>(board, curve, corner, seconds)
}

fn transient_in_steps<const STEPS: usize>(
    board: &Board,
    curve: impl Fn(f64) -> f64,
    corner: Corner,
    seconds: f64,
) -> Vec<Cycle> {
    let Board {
        circuit,
        crystal,
        amplifier,
    } = board;
    let is_damped = circuit.series_resistance > 0.0;
    let (c0, c1) = (crystal.shunt_capacitance, circuit.gate_capacitance);
    let c2 = if is_damped {
        circuit.drain_capacitance - circuit.pin_capacitance
    } else {
        circuit.drain_capacitance
    };
    let kelvin = corner.temperature + 273.15;
    let stretch = corner.supply / NOMINAL.supply;
    let shrink = 1.0 / stretch;
    let strength = stretch.powf(amplifier.supply_exponent)
        * (kelvin / 298.15).powf(amplifier.temperature_exponent);
    let sunk = |gate: f64, drain: f64| {
        strength * curve((gate * shrink).clamp(0.0, NOMINAL.supply))
            + (drain - corner.supply / 2.0) / amplifier.output_resistance
    };
    let (per_determinant, per_gate) = (1.0 / (c1 * c2 + c0 * (c1 + c2)), 1.0 / (c0 + c1));
    let voltages = |[q1, q2, .., drain]: State| {
        let terminal = (c0 * q1 + (c0 + c1) * q2) * per_determinant;
        let drain = if is_damped { drain } else { terminal }.clamp(0.0, corner.supply);
        let terminal = if is_damped { terminal } else { drain };
        ((q1 + c0 * terminal) * per_gate, terminal, drain)
    };
    let slope = |state: State| {
        let ((gate, terminal, drain), [_, _, capacitor, current, _]) = (voltages(state), state);
        let feedback = (gate - drain) / circuit.feedback_resistance;
        let output = feedback - sunk(gate, drain);
        let (series, drain_slope) = if is_damped {
            let series = (drain - terminal) / circuit.series_resistance;
            (series, (output - series) / circuit.pin_capacitance)
        } else {
            (output, 0.0)
        };
        let inductor = gate - terminal - capacitor - current * crystal.resistance;
        [
            -current - feedback,
            current + series,
            current / crystal.capacitance,
            inductor / crystal.inductance,
            drain_slope,
        ]
    };

    let bias = (0..1_000_000)
        .map(|i| corner.supply * f64::from(i) / 1e6)
        .find(|&voltage| sunk(voltage, voltage) >= 0.0)
        .unwrap();
    let noise = (2.0 * 1.380649e-23 * kelvin / crystal.inductance).sqrt();
    let mut state = [c1 * bias, c2 * bias, 0.0, circuit.kick.max(noise), bias];

    let period = TAU * (crystal.inductance * crystal.capacitance).sqrt();
    let step = period / STEPS as f64;
    let mut cycles = Vec::new();
    for cycle in 0..(seconds / period) as usize {
        let mut peak_current = 0.0f64;
        let (mut gates, mut drains) = ([0.0; STEPS], [0.0; STEPS]);
        for i in 0..STEPS {
            let a = slope(state);
            let b = slope(moved(state, a, step / 2.0));
            let c = slope(moved(state, b, step / 2.0));
            let d = slope(moved(state, c, step));
            let mean = std::array::from_fn(|i| (a[i] + 2.0 * b[i] + 2.0 * c[i] + d[i]) / 6.0);
            state = moved(state, mean, step);

            // A rail takes whatever charge would push the drain past it.
            let (gate, terminal, drain) = voltages(state);
            state[1] = c2 * terminal + c0 * (terminal - gate);
            state[4] = drain;
            peak_current = peak_current.max(state[3].abs());
            (gates[i], drains[i]) = (gate, drain);
        }
        cycles.push(Cycle {
            time: (cycle as f64 + 0.5) * period,
            peak_current,
            lowest_gate: gates.into_iter().fold(f64::MAX, f64::min),
            gate_swing: swing(gates),
            drain_swing: swing(drains),
        });
    }
    cycles
}

#[track_caller]
fn assert_close(reported: f64, expected: f64, tolerance: f64) {
    assert!(
        (reported / expected - 1.0).abs() < tolerance,
        "{reported}, not {expected}"
    );
}

/// Returns the board with a sweep of `curve` as its amplifier's.
fn swept(mut board: Board, curve: impl Fn(f64) -> f64) -> Board {
    for point in &mut board.amplifier.curve {
        point.current = curve(point.voltage);
    }
    board
}

fn report_at(board: &Board, corner: Corner) -> Report {
    let Outcome::Reported(report) = block_on(board.simulate(&[corner])).unwrap().remove(0) else {
        panic!("it's inconclusive");
    };
    report
}

fn seconds_to_start(report: &Report) -> f64 {
    let Startup::StartsAfter(time) = report.startup else {
        panic!("it didn't start: {report:?}");
    };
    time
}

/// Expects the library to agree with a transient that's long enough to settle from a small start.
fn compare(board: Board, curve: impl Fn(f64) -> f64, corner: Corner) {
    let board = swept(board, &curve);
    let report = report_at(&board, corner);
    let bias_lag = board.circuit.feedback_resistance * board.circuit.gate_capacitance;
    let seconds = 3.0 * seconds_to_start(&report) + 6.0 * bias_lag;
    assert_agree(&report, &transient(&board, curve, corner, seconds));
}

/// Expects the library's start-up time to be within 0.5% of the transient's, its amplitude 0.1% and
/// its swings 0.2%.
fn assert_agree(report: &Report, cycles: &[Cycle]) {
    let time = seconds_to_start(report);
    let settled = cycles.last().unwrap();
    let has_started = |cycle: &&Cycle| cycle.peak_current >= 0.9 * settled.peak_current;
    assert_close(time, cycles.iter().find(has_started).unwrap().time, 5e-3);
    assert_close(report.settled_amplitude, settled.peak_current, 1e-3);
    assert_close(report.gate_swing, settled.gate_swing, 2e-3);
    assert_close(report.drain_swing, settled.drain_swing, 2e-3);
}

/// Returns why the board's nominal corner is inconclusive, if it is.
fn why_inconclusive(board: &Board) -> Option<Reason> {
    match block_on(board.simulate(&[NOMINAL])).unwrap().remove(0) {
        Outcome::Reported(_) => None,
        Outcome::Inconclusive(inconclusive) => Some(inconclusive.reason),
    }
}

fn saturating(transconductance: f64, max_current: f64) -> impl Fn(f64) -> f64 {
    move |voltage| max_current * (transconductance * (voltage - 1.65) / max_current).tanh()
}

fn square_law(strength: f64, source_current: f64) -> impl Fn(f64) -> f64 {
    move |voltage| strength * (voltage - 0.6).max(0.0).powi(2) - source_current
}

/// The 16 MHz board with a fifth of the Q, so that its transient has a fifth of the cycles.
fn quick_board() -> Board {
    let mut board = Board::main_clock();
    board.crystal.inductance /= 5.0;
    board.crystal.capacitance *= 5.0;
    board
}

#[test]
fn a_watch_crystal_at_its_real_q() {
    compare(Board::watch_clock(), saturating(6e-6, 0.6e-6), NOMINAL);
}

#[test]
fn a_weak_inverter_at_a_cold_low_corner() {
    let corner = Corner {
        supply: 2.7,
        temperature: -40.0,
    };
    compare(quick_board(), saturating(0.7e-3, 0.35e-3), corner);
}

#[test]
fn an_amplifier_with_its_own_exponents_at_a_hot_high_corner() {
    let mut board = quick_board();
    board.amplifier.supply_exponent = 0.8;
    board.amplifier.temperature_exponent = 1.0;
    let corner = Corner {
        supply: 4.2,
        temperature: 105.0,
    };
    compare(board, saturating(0.7e-3, 0.2e-3), corner);
}

#[test]
fn a_strong_inverter_that_clips_at_both_rails() {
    let mut board = Board::main_clock();
    board.amplifier = inverter(15e-3, 8e-3, 2e3);
    compare(board, saturating(15e-3, 8e-3), NOMINAL);
}

#[test]
fn a_transistor_on_a_current_source_whose_bias_shifts() {
    let mut board = quick_board();
    board.circuit.drain_capacitance = 33e-12;
    compare(board, square_law(5e-3, 200e-6), NOMINAL);
}

#[test]
fn a_sweep_has_to_cover_where_the_gate_settles_once_its_bias_has_shifted() {
    let curve = |voltage: f64| (100e-6 * ((voltage - 1.5) / 0.04).exp_m1()).min(20e-3);
    let board = swept(quick_board(), curve);
    let settled = transient(&board, curve, NOMINAL, 5e-3).pop().unwrap();
    let (low, high) = (
        settled.lowest_gate,
        settled.lowest_gate + settled.gate_swing,
    );
    assert!(1.5 - low > 2.0 * (high - 1.5));

    for (first, last, reason) in [
        (low - 0.02, high + 0.02, None),
        (low + 0.01, 3.3, Some(Reason::SweepTooShort)),
        (0.0, high - 0.01, Some(Reason::SweepTooShort)),
    ] {
        let mut cut = board.clone();
        let points = &mut cut.amplifier.curve;
        points.retain(|point| (first..=last).contains(&point.voltage));
        assert_eq!(why_inconclusive(&cut), reason, "{first} to {last}");
    }
}

#[test]
fn a_bipolar_transistor_whose_lagging_bias_holds_it_back() {
    // With a bias that kept up, this would start in 3.16 ms, and not 3.94.
    let mut board = Board::main_clock();
    board.crystal.resistance = 30.0;
    board.circuit.feedback_resistance = 100e6;
    board.amplifier.output_resistance = 1e6;
    let curve = |voltage: f64| (100e-6 * ((voltage - 0.7) / 0.04).exp_m1()).min(20e-3);
    compare(board, curve, NOMINAL);
}

#[test]
fn a_transistor_whose_lagging_bias_makes_it_overshoot() {
    // With a bias that kept up, this would start 8% later.
    let mut board = Board::main_clock();
    board.crystal.resistance = 55.0;
    board.crystal.inductance /= 1.6;
    board.crystal.capacitance *= 1.6;
    board.circuit.gate_capacitance = 37e-12;
    board.circuit.drain_capacitance = 11e-12;
    board.circuit.feedback_resistance = 31e6;
    board.amplifier.output_resistance = 23e3;
    compare(board, square_law(4.3e-3, 330e-6), NOMINAL);
}

#[test]
fn a_transistor_whose_bias_only_just_keeps_up_or_only_just_lags() {
    for feedback_resistance in [0.2e6, 0.4e6, 1.5e6] {
        let mut board = quick_board();
        board.circuit.feedback_resistance = feedback_resistance;
        compare(board, square_law(2e-3, 250e-6), NOMINAL);
    }
}

/// A board for `touchy_transistor`, whose low output resistance leaves the bias to the resistor.
fn touchy_board(feedback_resistance: f64) -> Board {
    let mut board = Board::main_clock();
    board.crystal.inductance /= 2.5;
    board.crystal.capacitance *= 2.5;
    board.crystal.resistance = 68.0;
    board.crystal.shunt_capacitance = 1e-12;
    board.circuit.gate_capacitance = 18e-12;
    board.circuit.drain_capacitance = 15e-12;
    board.circuit.feedback_resistance = feedback_resistance;
    board.amplifier.output_resistance = 800.0;
    board
}

/// Its gain rises with the amplitude, until the bias moves.
fn touchy_transistor(voltage: f64) -> f64 {
    (100e-6 * ((voltage - 1.53) / 0.085).exp_m1()).min(9e-3)
}

#[test]
fn a_touchy_transistor_with_a_quick_bias_or_one_that_rings() {
    for feedback_resistance in [1e6, 6.6e6] {
        compare(
            touchy_board(feedback_resistance),
            touchy_transistor,
            NOMINAL,
        );
    }
}

/// Returns whether the amplitude still varies fivefold in the second half of the cycles.
fn surges(cycles: &[Cycle]) -> bool {
    let late = || cycles[cycles.len() / 2..].iter().map(|c| c.peak_current);
    late().fold(f64::MIN, f64::max) > 5.0 * late().fold(f64::MAX, f64::min)
}

#[test]
fn a_touchy_transistor_with_a_slightly_slower_bias_never_settles() {
    let board = swept(touchy_board(8e6), touchy_transistor);
    let cycles = transient(&board, touchy_transistor, NOMINAL, 20e-3);
    assert!(surges(&cycles));
    assert_eq!(why_inconclusive(&board), Some(Reason::Squegs));
}

/// A watch crystal on small capacitors, for a transistor with a high output resistance.
fn lightly_damped_board(feedback_resistance: f64) -> Board {
    let mut board = Board::watch_clock();
    board.crystal.resistance = 70e3;
    board.crystal.shunt_capacitance = 0.9e-12;
    board.circuit.gate_capacitance = 12e-12;
    board.circuit.drain_capacitance = 12e-12;
    board.circuit.feedback_resistance = feedback_resistance;
    board.amplifier.output_resistance = 100e6;
    board
}

fn bipolar(source_current: f64) -> impl Fn(f64) -> f64 {
    move |voltage| (source_current * ((voltage - 1.5) / 0.04).exp_m1()).min(20e-6)
}

#[test]
fn a_bias_loop_that_rings_at_half_the_frequency_gets_no_wrong_amplitude() {
    compare_unless_it_alternates(lightly_damped_board(3.3e6), bipolar(0.6e-6));
}

/// Returns whether the gate's swing is ever large and small by turns, for a hundred cycles on end.
fn alternates(cycles: &[Cycle]) -> bool {
    let zigzags = |three: &[Cycle]| {
        let [a, b, c] = [0, 1, 2].map(|i| three[i].gate_swing);
        (b - a) * (b - c) > (1e-3 * b).powi(2)
    };
    cycles
        .chunks_exact(100)
        .any(|stretch| stretch.windows(3).all(zigzags))
}

/// Expects the transient's numbers, or else a subharmonic that the transient has too.
fn compare_unless_it_alternates(board: Board, curve: impl Fn(f64) -> f64) {
    if let Some(reason) = why_inconclusive(&swept(board.clone(), &curve)) {
        assert_eq!(reason, Reason::Subharmonic);
        assert!(alternates(&transient(&board, curve, NOMINAL, 1.0)));
    } else {
        compare(board, curve, NOMINAL);
    }
}

#[test]
fn a_board_gets_its_own_numbers_or_none_however_quick_its_bias_loop() {
    // The loop's own frequency runs from a fifth of the crystal's to about two thirds.
    for step in 0..8 {
        let board = lightly_damped_board(25e6 * 0.75f64.powi(step));
        compare_unless_it_alternates(board.clone(), bipolar(0.3e-6));
        compare_unless_it_alternates(board, square_law(30e-6, 0.8e-6));
    }
}

fn damped(mut board: Board, series_resistance: f64, pin_capacitance: f64) -> Board {
    board.circuit.series_resistance = series_resistance;
    board.circuit.pin_capacitance = pin_capacitance;
    board
}

#[test]
fn an_inverter_that_clips_behind_a_series_resistor() {
    for (resistance, pin) in [(150.0, 4e-12), (2.2e3, 4e-12), (330.0, 18e-12)] {
        let mut board = damped(quick_board(), resistance, pin);
        board.amplifier.output_resistance = 10e3;
        compare(board, saturating(3e-3, 2e-3), NOMINAL);
    }
}

#[test]
#[ignore = "slow/transients.sh runs it"]
fn a_watch_crystal_behind_a_series_resistor_whose_drain_stays_off_the_rails() {
    let board = damped(Board::watch_clock(), 330e3, 4e-12);
    compare(board, saturating(6e-6, 0.6e-6), NOMINAL);
}

#[test]
fn a_transistor_behind_a_series_resistor_whose_bias_keeps_up_or_lags() {
    for feedback_resistance in [0.1e6, 10e6] {
        let mut board = damped(quick_board(), 1e3, 3e-12);
        board.circuit.feedback_resistance = feedback_resistance;
        compare(board, square_law(5e-3, 400e-6), NOMINAL);
    }
}

#[test]
#[ignore = "slow/transients.sh runs it"]
fn a_series_resistor_stops_a_board_from_squegging_unless_its_bias_is_slower_still() {
    let board = |feedback_resistance| damped(touchy_board(feedback_resistance), 100.0, 4e-12);
    compare(board(8e6), touchy_transistor, NOMINAL);

    let slower = swept(board(12e6), touchy_transistor);
    assert!(surges(&transient(
        &slower,
        touchy_transistor,
        NOMINAL,
        20e-3
    )));
    assert_eq!(why_inconclusive(&slower), Some(Reason::Squegs));
}

#[test]
fn a_board_rings_behind_a_small_series_resistor() {
    let board = swept(
        damped(lightly_damped_board(3.3e6), 330e3, 4e-12),
        bipolar(0.6e-6),
    );
    assert_eq!(why_inconclusive(&board), Some(Reason::Subharmonic));
    assert!(alternates(&transient(
        &board,
        bipolar(0.6e-6),
        NOMINAL,
        1.0
    )));
}

#[test]
#[ignore = "slow/transients.sh runs it"]
fn a_large_series_resistor_stops_that_ringing() {
    // The bias loop resonates near the crystal, so the gain is touchy. A sweep in steps of 10 mV
    // would put it out by 2.6%.
    let mut board = damped(lightly_damped_board(3.3e6), 1e6, 4e-12);
    let point = |step| CurvePoint {
        voltage: f64::from(step) / 1000.0,
        current: 0.0,
    };
    board.amplifier.curve = (0..=3300).map(point).collect();
    compare(board, bipolar(0.6e-6), NOMINAL);
}

#[test]
fn a_strong_amplifier_pulls_the_frequency_less_as_the_amplitude_grows() {
    // The feedback resistor takes most of what the amplifier gives, so the rest depends on the
    // frequency.
    for series_resistance in [0.0, 330.0] {
        let mut board = damped(quick_board(), series_resistance, 6e-12);
        board.circuit.gate_capacitance = 12e-12;
        board.circuit.drain_capacitance = 12e-12;
        board.circuit.feedback_resistance = 12e3;
        let curve = saturating(15e-3, 4e-3);
        let board = swept(board, &curve);

        // The edges are so sharp that the usual steps put the transient's amplitude out by 0.1%.
        let cycles = transient_in_steps::<300>(&board, curve, NOMINAL, 2e-3);
        assert_agree(&report_at(&board, NOMINAL), &cycles);
    }
}

fn kicked(mut board: Board, kick: f64) -> Board {
    board.circuit.kick = kick;
    board
}

#[test]
fn a_kicked_inverter_with_a_series_resistor_or_none() {
    for resistance in [0.0, 2.2e3] {
        let board = kicked(damped(quick_board(), resistance, 4e-12), 10e-6);
        compare(board, saturating(2e-3, 2e-3), NOMINAL);
    }
}

#[test]
fn a_large_kick_finds_the_bias_at_rest() {
    // This is 80% of the settled amplitude. With a bias that kept up, it would start 5% sooner.
    let mut board = kicked(quick_board(), 1.6e-3);
    board.circuit.feedback_resistance = 0.2e6;
    let curve = square_law(2e-3, 250e-6);
    let board = swept(board, &curve);
    let cycles = transient(&board, curve, NOMINAL, 2e-3);
    assert_agree(&report_at(&board, NOMINAL), &cycles);
}

#[test]
fn a_kick_far_over_the_settled_amplitude_dies_away_to_it() {
    for feedback_resistance in [0.2e6, 10e6] {
        let mut board = kicked(quick_board(), 20e-3);
        board.circuit.feedback_resistance = feedback_resistance;
        let curve = square_law(2e-3, 250e-6);
        let board = swept(board, &curve);
        let report = report_at(&board, NOMINAL);
        let settled = transient(&board, curve, NOMINAL, 3e-3).pop().unwrap();
        assert_eq!(report.startup, Startup::StartsAfter(0.0));
        assert_close(report.settled_amplitude, settled.peak_current, 1e-3);
    }
}

#[test]
fn a_board_rings_on_its_way_down_from_a_large_kick_but_not_a_smaller_one() {
    for (kick, reason) in [(1e-6, None), (7e-6, Some(Reason::Subharmonic))] {
        let board = swept(kicked(lightly_damped_board(4.7e6), kick), bipolar(0.2e-6));
        let cycles = transient(&board, bipolar(0.2e-6), NOMINAL, 1.0);
        assert_eq!(alternates(&cycles), reason.is_some());
        assert_eq!(why_inconclusive(&board), reason);
    }
}

/// Returns whether the board's own resistor is chosen for a crystal that's rated for `watts`.
fn passes_at_rating(board: &Board, watts: f64) -> bool {
    let mut board = board.clone();
    board.crystal.max_drive_level = watts;
    let limits = Limits {
        least_loop_gain: 1.0,
        deadline: 1.0,
        least_drain_swing: 0.0,
    };
    let own = [board.circuit.series_resistance];
    let choice = block_on(board.choose(&[NOMINAL], &own, limits)).unwrap();
    choice.chosen.is_some()
}

#[test]
fn a_board_passes_exactly_when_its_whole_transient_is_within_the_rating() {
    // The bias keeps up, lags or rings, and the kick is under the settled amplitude or over it.
    for series_resistance in [0.0, 100.0] {
        for feedback_resistance in [0.3e6, 1e6, 6e6] {
            let board = damped(touchy_board(feedback_resistance), series_resistance, 4e-12);
            let board = swept(board, touchy_transistor);
            let settled = report_at(&board, NOMINAL).settled_amplitude;
            for share in [0.6, 0.89, 0.95, 1.0, 1.5, 4.0] {
                let board = kicked(board.clone(), share * settled);
                let cycles = transient(&board, touchy_transistor, NOMINAL, 0.7e-3);
                let peaks = cycles.iter().map(|cycle| cycle.peak_current);
                let watts = peaks.fold(settled, f64::max).powi(2) * board.crystal.resistance / 2.0;
                let circuit = &board.circuit;
                assert!(passes_at_rating(&board, 1.01 * watts), "{circuit:?}");
                assert!(!passes_at_rating(&board, 0.99 * watts), "{circuit:?}");
            }
        }
    }
}
