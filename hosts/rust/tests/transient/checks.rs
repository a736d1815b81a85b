//! Asks the library about a board, and compares its answers with a transient's.
use crate::boards::swept;
use crate::simulator::{alternates, transient, Cycle};
use bench::{Board, NOMINAL};
use stet_startup::stet::block_on;
use stet_startup::{Corner, Limits, Outcome, Reason, Report, Startup};

pub fn report_at(board: &Board, corner: Corner) -> Report {
    let Outcome::Reported(report) = block_on(board.simulate(&[corner])).unwrap().remove(0) else {
        panic!("it's inconclusive");
    };
    report
}

fn seconds_to_start(report: &Report) -> f64 {
    let Startup::StartsAfter(time) = report.startup else {
        panic!("it didn't start: {report:?}");
    };
    time
}

/// Returns why the board's nominal corner is inconclusive, if it is.
pub fn why_inconclusive(board: &Board) -> Option<Reason> {
    match block_on(board.simulate(&[NOMINAL])).unwrap().remove(0) {
        Outcome::Reported(_) => None,
        Outcome::Inconclusive(inconclusive) => Some(inconclusive.reason),
    }
}

/// Returns whether the board's own resistor is chosen for a crystal that's rated for `watts`.
pub fn passes_at_rating(board: &Board, watts: f64) -> bool {
    let mut board = board.clone();
    board.crystal.max_drive_level = watts;
    let limits = Limits {
        least_loop_gain: 1.0,
        deadline: 1.0,
        least_drain_swing: 0.0,
    };
    let own = [board.circuit.series_resistance];
    let choice = block_on(board.choose(&[NOMINAL], &own, limits)).unwrap();
    choice.chosen.is_some()
}

#[track_caller]
pub fn assert_close(reported: f64, expected: f64, tolerance: f64) {
    assert!(
        (reported / expected - 1.0).abs() < tolerance,
        "{reported}, not {expected}"
    );
}

/// Expects the library's start-up time to be within 0.5% of the transient's, its amplitude 0.1% and
/// its swings 0.2%.
pub fn assert_agree(report: &Report, cycles: &[Cycle]) {
    let time = seconds_to_start(report);
    let settled = cycles.last().unwrap();
    let has_started = |cycle: &&Cycle| cycle.peak_current >= 0.9 * settled.peak_current;
    assert_close(time, cycles.iter().find(has_started).unwrap().time, 5e-3);
    assert_close(report.settled_amplitude, settled.peak_current, 1e-3);
    assert_close(report.gate_swing, settled.gate_swing, 2e-3);
    assert_close(report.drain_swing, settled.drain_swing, 2e-3);
}

/// Expects the library to agree with a transient that's long enough to settle from a small start.
pub fn compare(board: Board, curve: impl Fn(f64) -> f64, corner: Corner) {
    let board = swept(board, &curve);
    let report = report_at(&board, corner);
    let bias_lag = board.circuit.feedback_resistance * board.circuit.gate_capacitance;
    let seconds = 3.0 * seconds_to_start(&report) + 6.0 * bias_lag;
    assert_agree(&report, &transient(&board, curve, corner, seconds));
}

/// Expects the transient's numbers, or else a subharmonic that the transient has too.
pub fn compare_unless_it_alternates(board: Board, curve: impl Fn(f64) -> f64) {
    if let Some(reason) = why_inconclusive(&swept(board.clone(), &curve)) {
        assert_eq!(reason, Reason::Subharmonic);
        assert!(alternates(&transient(&board, curve, NOMINAL, 1.0)));
    } else {
        compare(board, curve, NOMINAL);
    }
}
