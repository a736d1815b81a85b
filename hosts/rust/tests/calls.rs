//! Tests what a Rust caller sees of the library.
use bench::{grid, row, Board, NOMINAL};
use std::{
    future::Future,
    task::{Context, Waker},
    thread,
};
use stet_startup::stet::{block_on, Error, ErrorKind};
use stet_startup::{BadCurve, Corner, Outcome, Problem, Startup};

#[test]
fn a_sweep_finds_the_corners_that_never_start_and_those_that_overdrive() {
    let corners = grid(&[3.6, 1.8], &[-40.0, 125.0]);
    let outcomes = block_on(Board::main_clock().simulate(&corners)).unwrap();
    let rows: Vec<_> = outcomes.iter().map(row).collect();
    assert_eq!(
        rows,
        [
            " 3.6   -40   2.63       7.67 ms  4393.1 uA   578.99 uW   578.99 uW  OVERDRIVEN",
            " 3.6   125   1.15      67.98 ms  1091.7 uA    35.75 uW    35.75 uW",
            " 1.8   -40   1.29      35.18 ms   776.7 uA    18.10 uW    18.10 uW",
            " 1.8   125   0.54  never starts",
        ]
    );
}

#[test]
fn an_inconclusive_corner_keeps_its_row_and_says_what_to_try() {
    let corners = grid(&[2.0, 3.0, 5.0], &[25.0]);
    let outcomes = block_on(Board::slow_bias().simulate(&corners)).unwrap();
    let rows: Vec<_> = outcomes.iter().map(row).collect();
    assert_eq!(
        rows,
        [
            " 2.0    25   0.33  never starts",
            " 3.0    25   1.67  INCONCLUSIVE: it squegs, so try a smaller feedback resistor",
            " 5.0    25   3.93       2.91 ms  1987.8 uA   134.35 uW   167.33 uW  OVERDRIVEN",
        ]
    );
}

#[test]
fn a_kick_changes_only_the_time_and_the_peak_in_a_row() {
    let row_with = |kick| row(&block_on(Board::burst_clock(kick).simulate(&[NOMINAL])).unwrap()[0]);
    assert_eq!(
        [0.0, 1e-6, 100e-6, 10e-3].map(row_with),
        [
            " 3.3    25   2.74       6.15 ms  2479.7 uA   184.47 uW   184.47 uW",
            " 3.3    25   2.74       3.33 ms  2479.7 uA   184.47 uW   184.47 uW",
            " 3.3    25   2.74       1.56 ms  2479.7 uA   184.47 uW   184.47 uW",
            " 3.3    25   2.74       0.00 ms  2479.7 uA   184.47 uW  3000.00 uW",
        ]
    );
}

#[test]
fn thousands_of_corners_keep_their_order() {
    let supply = |i| if i % 2500 == 0 { 3.3 } else { 1.0 };
    let corners: Vec<_> = (0..10_000)
        .map(|i| Corner {
            supply: supply(i),
            temperature: f64::from(i) / 200.0,
        })
        .collect();
    let outcomes = block_on(Board::main_clock().simulate(&corners)).unwrap();
    assert_eq!(outcomes.len(), corners.len());
    for (outcome, corner) in outcomes.iter().zip(&corners) {
        let Outcome::Reported(report) = outcome else {
            panic!("it's inconclusive: {outcome:?}");
        };
        assert_eq!(report.corner, *corner);
        assert_eq!(report.startup == Startup::NeverStarts, corner.supply == 1.0);
    }
}

#[test]
fn calls_on_several_threads_give_the_same_reports_as_one_call() {
    let (board, corners) = (Board::watch_clock(), grid(&[1.8, 3.3], &[0.0, 70.0]));
    let together = block_on(board.simulate(&corners)).unwrap();
    thread::scope(|scope| {
        for (corner, expected) in corners.chunks(1).zip(together.chunks(1)) {
            let board = &board;
            scope.spawn(move || assert_eq!(block_on(board.simulate(corner)).unwrap(), expected));
        }
    });
}

#[test]
fn a_long_call_yields_to_the_executor_and_can_be_dropped() {
    let (board, corners) = (Board::main_clock(), [NOMINAL; 100]);
    let mut call = Box::pin(board.simulate(&corners));
    let mut context = Context::from_waker(Waker::noop());
    assert!(call.as_mut().poll(&mut context).is_pending());
    drop(call);
    assert_eq!(block_on(board.simulate(&[NOMINAL])).unwrap().len(), 1);
}

#[test]
fn a_bad_curve_arrives_as_a_problem() {
    let mut board = Board::main_clock();
    board.amplifier.curve.swap(7, 8);
    let Err(Error::Failed(problem)) = block_on(board.simulate(&[NOMINAL])) else {
        panic!("the curve was accepted");
    };
    assert_eq!(problem, Problem::BadCurve(BadCurve::VoltageNotRising(8)));
    assert_eq!(
        problem.to_string(),
        "the curve's voltage doesn't rise at index 8"
    );
}

#[test]
fn an_impossible_number_is_rejected() {
    let spoilers: [fn(&mut Board, &mut Corner); 21] = [
        |board, _| board.crystal.resistance = 0.0,
        |board, _| board.crystal.max_drive_level = f64::NAN,
        |board, _| board.circuit.feedback_resistance = f64::INFINITY,
        |board, _| board.circuit.series_resistance = -1.0,
        |board, _| board.circuit.series_resistance = f64::INFINITY,
        |board, _| board.circuit.series_resistance = f64::NAN,
        |board, _| board.circuit.pin_capacitance = -1e-12,
        |board, _| board.circuit.pin_capacitance = f64::INFINITY,
        |board, _| board.circuit.pin_capacitance = f64::NAN,
        |board, _| board.circuit.pin_capacitance = board.circuit.drain_capacitance,
        |board, _| board.circuit.pin_capacitance = 2.0 * board.circuit.drain_capacitance,
        |board, _| {
            board.circuit.series_resistance = 0.01;
            board.circuit.pin_capacitance = 0.0;
        },
        |board, _| board.circuit.kick = -1e-6,
        |board, _| board.circuit.kick = f64::INFINITY,
        |board, _| board.circuit.kick = f64::NAN,
        |board, _| board.amplifier.curve[3].current = f64::NAN,
        |board, _| board.amplifier.smoothing_width = -0.1,
        |board, _| board.amplifier.smoothing_width = f64::INFINITY,
        |board, _| board.amplifier.smoothing_width = f64::NAN,
        |_, corner| corner.supply = -3.3,
        |_, corner| corner.temperature = -273.15,
    ];
    for spoil in spoilers {
        let (mut board, mut corner) = (Board::main_clock(), NOMINAL);
        spoil(&mut board, &mut corner);
        let result = block_on(board.simulate(&[corner]));
        assert!(matches!(result, Err(Error::Call(e)) if e.kind == ErrorKind::InvalidArgument));
    }
}
