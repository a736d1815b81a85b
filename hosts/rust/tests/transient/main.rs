//! Compares the library with a plain transient simulation of the same boards.
mod boards;
mod checks;
mod simulator;

use bench::{inverter, Board, NOMINAL};
use boards::{
    bipolar, damped, kicked, lightly_damped_board, quick_board, saturating, square_law, swept,
    touchy_board, touchy_transistor,
};
use checks::{
    assert_agree, assert_close, compare, compare_unless_it_alternates, passes_at_rating, report_at,
    why_inconclusive,
};
use simulator::{alternates, squegs, transient, transient_in_steps};
use stet_startup::{Corner, CurvePoint, Reason, Startup};

// Starts from the noise, mostly with no series resistor.

#[test]
fn a_watch_crystal_at_its_real_q() {
    compare(Board::watch_clock(), saturating(6e-6, 0.6e-6), NOMINAL);
}

#[test]
fn a_weak_inverter_at_a_cold_low_corner() {
    let corner = Corner {
        supply: 2.7,
        temperature: -40.0,
    };
    compare(quick_board(), saturating(0.7e-3, 0.35e-3), corner);
}

#[test]
fn an_amplifier_with_its_own_exponents_at_a_hot_high_corner() {
    let mut board = quick_board();
    board.amplifier.supply_exponent = 0.8;
    board.amplifier.temperature_exponent = 1.0;
    let corner = Corner {
        supply: 4.2,
        temperature: 105.0,
    };
    compare(board, saturating(0.7e-3, 0.2e-3), corner);
}

#[test]
fn a_strong_inverter_that_clips_at_both_rails() {
    let mut board = Board::main_clock();
    board.amplifier = inverter(15e-3, 8e-3, 2e3);
    compare(board, saturating(15e-3, 8e-3), NOMINAL);
}

#[test]
fn a_transistor_on_a_current_source_whose_bias_shifts() {
    let mut board = quick_board();
    board.circuit.drain_capacitance = 33e-12;
    compare(board, square_law(5e-3, 200e-6), NOMINAL);
}

#[test]
fn a_sweep_has_to_cover_where_the_gate_settles_once_its_bias_has_shifted() {
    let curve = |voltage: f64| (100e-6 * ((voltage - 1.5) / 0.04).exp_m1()).min(20e-3);
    let board = swept(quick_board(), curve);
    let settled = transient(&board, curve, NOMINAL, 5e-3).pop().unwrap();
    let (low, high) = (
        settled.lowest_gate,
        settled.lowest_gate + settled.gate_swing,
    );
    assert!(1.5 - low > 2.0 * (high - 1.5));

    for (first, last, reason) in [
        (low - 0.02, high + 0.02, None),
        (low + 0.01, 3.3, Some(Reason::SweepTooShort)),
        (0.0, high - 0.01, Some(Reason::SweepTooShort)),
    ] {
        let mut cut = board.clone();
        let points = &mut cut.amplifier.curve;
        points.retain(|point| (first..=last).contains(&point.voltage));
        assert_eq!(why_inconclusive(&cut), reason, "{first} to {last}");
    }
}

#[test]
fn a_bipolar_transistor_whose_lagging_bias_holds_it_back() {
    // With a bias that kept up, this would start in 3.16 ms, and not 3.94.
    let mut board = Board::main_clock();
    board.crystal.resistance = 30.0;
    board.circuit.feedback_resistance = 100e6;
    board.amplifier.output_resistance = 1e6;
    let curve = |voltage: f64| (100e-6 * ((voltage - 0.7) / 0.04).exp_m1()).min(20e-3);
    compare(board, curve, NOMINAL);
}

#[test]
fn a_transistor_whose_lagging_bias_makes_it_overshoot() {
    // With a bias that kept up, this would start 8% later.
    let mut board = Board::main_clock();
    board.crystal.resistance = 55.0;
    board.crystal.inductance /= 1.6;
    board.crystal.capacitance *= 1.6;
    board.circuit.gate_capacitance = 37e-12;
    board.circuit.drain_capacitance = 11e-12;
    board.circuit.feedback_resistance = 31e6;
    board.amplifier.output_resistance = 23e3;
    compare(board, square_law(4.3e-3, 330e-6), NOMINAL);
}

#[test]
fn a_transistor_whose_bias_only_just_keeps_up_or_only_just_lags() {
    for feedback_resistance in [0.2e6, 0.4e6, 1.5e6] {
        let mut board = quick_board();
        board.circuit.feedback_resistance = feedback_resistance;
        compare(board, square_law(2e-3, 250e-6), NOMINAL);
    }
}

#[test]
fn a_touchy_transistor_with_a_quick_bias_or_one_that_rings() {
    for feedback_resistance in [1e6, 6.6e6] {
        compare(
            touchy_board(feedback_resistance),
            touchy_transistor,
            NOMINAL,
        );
    }
}

#[test]
fn a_touchy_transistor_with_a_slightly_slower_bias_never_settles() {
    let board = swept(touchy_board(8e6), touchy_transistor);
    let cycles = transient(&board, touchy_transistor, NOMINAL, 20e-3);
    assert!(squegs(&cycles));
    assert_eq!(why_inconclusive(&board), Some(Reason::Squegs));
}

#[test]
fn a_bias_loop_that_rings_at_half_the_frequency_gets_no_wrong_amplitude() {
    compare_unless_it_alternates(lightly_damped_board(3.3e6), bipolar(0.6e-6));
}

#[test]
fn a_board_gets_its_own_numbers_or_none_however_quick_its_bias_loop() {
    // The loop's own frequency runs from a fifth of the crystal's to about two thirds.
    for step in 0..8 {
        let board = lightly_damped_board(25e6 * 0.75f64.powi(step));
        compare_unless_it_alternates(board.clone(), bipolar(0.3e-6));
        compare_unless_it_alternates(board, square_law(30e-6, 0.8e-6));
    }
}

#[test]
fn a_strong_amplifier_pulls_the_frequency_less_as_the_amplitude_grows() {
    // The feedback resistor takes most of what the amplifier gives, so the rest depends on the
    // frequency.
    for series_resistance in [0.0, 330.0] {
        let mut board = damped(quick_board(), series_resistance, 6e-12);
        board.circuit.gate_capacitance = 12e-12;
        board.circuit.drain_capacitance = 12e-12;
        board.circuit.feedback_resistance = 12e3;
        let curve = saturating(15e-3, 4e-3);
        let board = swept(board, &curve);

        // The edges are so sharp that the usual steps put the transient's amplitude out by 0.1%.
        let cycles = transient_in_steps::<300>(&board, curve, NOMINAL, 2e-3);
        assert_agree(&report_at(&board, NOMINAL), &cycles);
    }
}

// Starts behind a series resistor.

#[test]
fn an_inverter_that_clips_behind_a_series_resistor() {
    for (resistance, pin) in [(150.0, 4e-12), (2.2e3, 4e-12), (330.0, 18e-12)] {
        let mut board = damped(quick_board(), resistance, pin);
        board.amplifier.output_resistance = 10e3;
        compare(board, saturating(3e-3, 2e-3), NOMINAL);
    }
}

#[test]
#[ignore = "slow/transients.sh runs it"]
fn a_watch_crystal_behind_a_series_resistor_whose_drain_stays_off_the_rails() {
    let board = damped(Board::watch_clock(), 330e3, 4e-12);
    compare(board, saturating(6e-6, 0.6e-6), NOMINAL);
}

#[test]
fn a_transistor_behind_a_series_resistor_whose_bias_keeps_up_or_lags() {
    for feedback_resistance in [0.1e6, 10e6] {
        let mut board = damped(quick_board(), 1e3, 3e-12);
        board.circuit.feedback_resistance = feedback_resistance;
        compare(board, square_law(5e-3, 400e-6), NOMINAL);
    }
}

#[test]
#[ignore = "slow/transients.sh runs it"]
fn a_series_resistor_stops_a_board_from_squegging_unless_its_bias_is_slower_still() {
    let board = |feedback_resistance| damped(touchy_board(feedback_resistance), 100.0, 4e-12);
    compare(board(8e6), touchy_transistor, NOMINAL);

    let slower = swept(board(12e6), touchy_transistor);
    assert!(squegs(&transient(
        &slower,
        touchy_transistor,
        NOMINAL,
        20e-3
    )));
    assert_eq!(why_inconclusive(&slower), Some(Reason::Squegs));
}

#[test]
fn a_board_rings_behind_a_small_series_resistor() {
    let board = swept(
        damped(lightly_damped_board(3.3e6), 330e3, 4e-12),
        bipolar(0.6e-6),
    );
    assert_eq!(why_inconclusive(&board), Some(Reason::Subharmonic));
    assert!(alternates(&transient(
        &board,
        bipolar(0.6e-6),
        NOMINAL,
        1.0
    )));
}

#[test]
#[ignore = "slow/transients.sh runs it"]
fn a_large_series_resistor_stops_that_ringing() {
    // The bias loop resonates near the crystal, so the gain is touchy. A sweep in steps of 10 mV
    // would put it out by 2.6%.
    let mut board = damped(lightly_damped_board(3.3e6), 1e6, 4e-12);
    let point = |step| CurvePoint {
        voltage: f64::from(step) / 1000.0,
        current: 0.0,
    };
    board.amplifier.curve = (0..=3300).map(point).collect();
    compare(board, bipolar(0.6e-6), NOMINAL);
}

// Starts from a kick.

#[test]
fn a_kicked_inverter_with_a_series_resistor_or_none() {
    for resistance in [0.0, 2.2e3] {
        let board = kicked(damped(quick_board(), resistance, 4e-12), 10e-6);
        compare(board, saturating(2e-3, 2e-3), NOMINAL);
    }
}

#[test]
fn a_large_kick_finds_the_bias_at_rest() {
    // This is 80% of the settled amplitude. With a bias that kept up, it would start 5% sooner.
    let mut board = kicked(quick_board(), 1.6e-3);
    board.circuit.feedback_resistance = 0.2e6;
    let curve = square_law(2e-3, 250e-6);
    let board = swept(board, &curve);
    let cycles = transient(&board, curve, NOMINAL, 2e-3);
    assert_agree(&report_at(&board, NOMINAL), &cycles);
}

#[test]
fn a_kick_far_over_the_settled_amplitude_dies_away_to_it() {
    for feedback_resistance in [0.2e6, 10e6] {
        let mut board = kicked(quick_board(), 20e-3);
        board.circuit.feedback_resistance = feedback_resistance;
        let curve = square_law(2e-3, 250e-6);
        let board = swept(board, &curve);
        let report = report_at(&board, NOMINAL);
        let settled = transient(&board, curve, NOMINAL, 3e-3).pop().unwrap();
        assert_eq!(report.startup, Startup::StartsAfter(0.0));
        assert_close(report.settled_amplitude, settled.peak_current, 1e-3);
    }
}

#[test]
fn a_board_rings_on_its_way_down_from_a_large_kick_but_not_a_smaller_one() {
    for (kick, reason) in [(1e-6, None), (7e-6, Some(Reason::Subharmonic))] {
        let board = swept(kicked(lightly_damped_board(4.7e6), kick), bipolar(0.2e-6));
        let cycles = transient(&board, bipolar(0.2e-6), NOMINAL, 1.0);
        assert_eq!(alternates(&cycles), reason.is_some());
        assert_eq!(why_inconclusive(&board), reason);
    }
}

#[test]
fn a_board_passes_exactly_when_its_whole_transient_is_within_the_rating() {
    // The bias keeps up, lags or rings, and the kick is under the settled amplitude or over it.
    for series_resistance in [0.0, 100.0] {
        for feedback_resistance in [0.3e6, 1e6, 6e6] {
            let board = damped(touchy_board(feedback_resistance), series_resistance, 4e-12);
            let board = swept(board, touchy_transistor);
            let settled = report_at(&board, NOMINAL).settled_amplitude;
            for share in [0.6, 0.89, 0.95, 1.0, 1.5, 4.0] {
                let board = kicked(board.clone(), share * settled);
                let cycles = transient(&board, touchy_transistor, NOMINAL, 0.7e-3);
                let peaks = cycles.iter().map(|cycle| cycle.peak_current);
                let watts = peaks.fold(settled, f64::max).powi(2) * board.crystal.resistance / 2.0;
                let circuit = &board.circuit;
                assert!(passes_at_rating(&board, 1.01 * watts), "{circuit:?}");
                assert!(!passes_at_rating(&board, 0.99 * watts), "{circuit:?}");
            }
        }
    }
}
