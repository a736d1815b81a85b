//! Tests what a Rust caller sees of a damping resistor, and of choosing one.
use bench::{choice_rows, Board, HOT_AND_COLD, LIMITS, NOMINAL, STOCK};
use std::{
    future::Future,
    task::{Context, Waker},
    thread,
};
use stet_startup::stet::{block_on, Error, ErrorKind};
use stet_startup::{ChoiceProblem, Corner, Limits, Outcome, Startup, TrialCorner};

fn rows(board: &Board, resistances: &[f64], limits: Limits) -> Vec<String> {
    let choice = block_on(board.choose(&HOT_AND_COLD, resistances, limits)).unwrap();
    choice_rows(&choice, &HOT_AND_COLD)
}

#[test]
fn a_choice_says_why_each_other_resistor_lost() {
    assert_eq!(
        rows(&Board::strong_inverter(), &STOCK, LIMITS),
        [
            "    22000 ohms  fails: at 3 V and 125 C, too little gain",
            "     4700 ohms  fails: at 3.6 V and -40 C, overdriven",
            "    10000 ohms  CHOSEN, with a headroom of 1.657",
            "     6800 ohms  passes, but with less headroom: 1.071",
        ]
    );
}

#[test]
fn a_trial_lists_every_fault_and_none_may_pass() {
    let limits = Limits {
        deadline: 3e-3,
        least_drain_swing: 3.2,
        ..LIMITS
    };
    assert_eq!(
        rows(&Board::strong_inverter(), &[22e3, 1e6], limits),
        [
            "    22000 ohms  fails: at 3 V and 125 C, too little gain and starts late and too little swing; at 3.6 V and -40 C, starts late",
            "  1000000 ohms  fails: at 3 V and 125 C, doesn't start; at 3.6 V and -40 C, doesn't start",
            "No resistor passes.",
        ]
    );
}

#[test]
fn a_kick_in_the_wrong_units_surges() {
    let mut board = Board::strong_inverter();
    board.circuit.kick = 10e-3;
    assert_eq!(
        rows(&board, &[4.7e3, 10e3], LIMITS),
        [
            "     4700 ohms  fails: at 3 V and 125 C, surges; at 3.6 V and -40 C, overdriven",
            "    10000 ohms  fails: at 3 V and 125 C, surges; at 3.6 V and -40 C, surges",
            "No resistor passes.",
        ]
    );
}

#[test]
fn an_undecided_trial_says_what_to_try_and_a_tie_says_so() {
    let mut board = Board::strong_inverter();
    board
        .amplifier
        .curve
        .retain(|point| (0.9..=2.4).contains(&point.voltage));
    let short = "the sweep is too short, so try one from ground to the supply";
    assert_eq!(
        rows(&board, &[6.8e3, 10e3, 10e3], LIMITS),
        [
            &format!(
                "     6800 ohms  undecided: at 3 V and 125 C, {short}; at 3.6 V and -40 C, {short}"
            ),
            "    10000 ohms  CHOSEN, with a headroom of 1.657",
            "    10000 ohms  passes, but only ties with an earlier one: 1.657",
        ]
    );
}

#[test]
fn a_corner_that_is_too_extreme_is_named_with_its_trial() {
    let corners = [
        HOT_AND_COLD[0],
        Corner {
            supply: 1e200,
            ..NOMINAL
        },
    ];
    let result = block_on(Board::strong_inverter().choose(&corners, &[10e3, 6.8e3], LIMITS));
    let Err(Error::Failed(problem)) = result else {
        panic!("it didn't fail")
    };
    assert_eq!(
        problem,
        ChoiceProblem::Unresolvable(TrialCorner {
            trial: 0,
            corner: 1
        })
    );
}

struct Request {
    board: Board,
    corners: Vec<Corner>,
    resistances: Vec<f64>,
    limits: Limits,
}

#[test]
fn an_impossible_request_is_rejected() {
    let spoilers: [fn(&mut Request); 18] = [
        |it| it.corners.clear(),
        |it| it.resistances[3] = -1.0,
        |it| it.resistances[3] = f64::INFINITY,
        |it| it.resistances[3] = f64::NAN,
        |it| it.limits.least_loop_gain = 0.9,
        |it| it.limits.least_loop_gain = f64::INFINITY,
        |it| it.limits.least_loop_gain = f64::NAN,
        |it| it.limits.deadline = 0.0,
        |it| it.limits.deadline = f64::INFINITY,
        |it| it.limits.deadline = f64::NAN,
        |it| it.limits.least_drain_swing = -1.0,
        |it| it.limits.least_drain_swing = f64::INFINITY,
        |it| it.limits.least_drain_swing = f64::NAN,
        |it| it.board.circuit.pin_capacitance = 22e-12,
        |it| it.board.circuit.pin_capacitance = 0.0,
        |it| it.board.circuit.kick = -1e-6,
        |it| it.board.circuit.kick = f64::INFINITY,
        |it| it.board.circuit.kick = f64::NAN,
    ];
    for spoil in spoilers {
        let mut it = Request {
            board: Board::strong_inverter(),
            corners: HOT_AND_COLD.to_vec(),
            resistances: STOCK.to_vec(),
            limits: LIMITS,
        };
        spoil(&mut it);
        let result = block_on(it.board.choose(&it.corners, &it.resistances, it.limits));
        assert!(matches!(result, Err(Error::Call(e)) if e.kind == ErrorKind::InvalidArgument));
    }
}

#[test]
fn a_pin_capacitance_of_zero_is_accepted_where_there_is_no_resistor() {
    let mut board = Board::strong_inverter();
    board.circuit.pin_capacitance = 0.0;
    let outcomes = block_on(board.simulate(&[NOMINAL])).unwrap();
    let limits = Limits {
        least_loop_gain: 1.0,
        least_drain_swing: 0.0,
        ..LIMITS
    };
    let choice = block_on(board.choose(&[NOMINAL], &[0.0], limits)).unwrap();
    assert_eq!(choice.trials[0].outcomes, outcomes);
}

#[test]
fn any_resistor_and_pin_capacitance_give_a_start_or_too_little_gain() {
    let resistances = [5e-324, 1e-6, 1.0, 1e3, 1e5, 1e9, f64::MAX];
    for pin_capacitance in [5e-324, 1e-15, 21.999_999e-12] {
        let mut board = Board::strong_inverter();
        board.circuit.pin_capacitance = pin_capacitance;
        let choice = block_on(board.choose(&[NOMINAL], &resistances, LIMITS)).unwrap();
        for trial in choice.trials {
            let Outcome::Reported(report) = &trial.outcomes[0] else {
                panic!("it's inconclusive: {trial:?}")
            };
            assert_eq!(
                matches!(report.startup, Startup::StartsAfter(_)),
                report.loop_gain >= 1.0
            );
        }
    }
}

#[test]
fn choices_on_several_threads_agree_while_another_is_dropped() {
    let board = Board::strong_inverter();
    let choose = || board.choose(&HOT_AND_COLD, &STOCK[2..], LIMITS);
    let expected = block_on(choose()).unwrap();
    thread::scope(|scope| {
        for _ in 0..2 {
            scope.spawn(|| assert_eq!(block_on(choose()).unwrap(), expected));
        }
        let mut context = Context::from_waker(Waker::noop());
        assert!(Box::pin(choose()).as_mut().poll(&mut context).is_pending());
    });
}
