//! A small bench tool, which has a few boards, prints a table of their corners, and chooses a damping
//! resistor.
use stet_startup::{
    choose_resistor, simulate_corners, stet, Amplifier, Choice, ChoiceProblem, Circuit, Corner,
    Crystal, CurvePoint, Fault, FaultyCorner, Limits, Outcome, Problem, Report, Startup, Trial,
    Verdict,
};

#[derive(Clone)]
pub struct Board {
    pub circuit: Circuit,
    pub crystal: Crystal,
    pub amplifier: Amplifier,
}

impl Board {
    /// A microcontroller's 16 MHz clock.
    pub fn main_clock() -> Board {
        Board {
            circuit: Circuit {
                gate_capacitance: 22e-12,
                drain_capacitance: 22e-12,
                feedback_resistance: 1e6,
                series_resistance: 0.0,
                pin_capacitance: 4e-12,
                kick: 0.0,
            },
            crystal: Crystal {
                resistance: 60.0,
                inductance: 0.02,
                capacitance: 4.95e-15,
                shunt_capacitance: 2e-12,
                max_drive_level: 300e-6,
            },
            amplifier: inverter(0.7e-3, 0.35e-3, 50e3),
        }
    }

    /// A 16 MHz crystal on an inverter that overdrives it, unless it has a series resistor.
    pub fn strong_inverter() -> Board {
        let mut board = Board::main_clock();
        board.crystal.resistance = 30.0;
        board.crystal.max_drive_level = 100e-6;
        board.amplifier = inverter(20e-3, 12e-3, 3e3);
        board
    }

    /// A 16 MHz crystal behind 2.2 kΩ, on a chip whose burst at power-on leaves `kick` amps in it.
    pub fn burst_clock(kick: f64) -> Board {
        let mut board = Board::main_clock();
        board.circuit.series_resistance = 2.2e3;
        board.circuit.kick = kick;
        board.amplifier = inverter(2e-3, 2e-3, 50e3);
        board
    }

    /// A 32.768 kHz watch crystal on a low-power amplifier.
    pub fn watch_clock() -> Board {
        Board {
            circuit: Circuit {
                gate_capacitance: 18e-12,
                drain_capacitance: 18e-12,
                feedback_resistance: 25e6,
                series_resistance: 0.0,
                pin_capacitance: 4e-12,
                kick: 0.0,
            },
            crystal: Crystal {
                resistance: 50e3,
                inductance: 7863.5,
                capacitance: 3e-15,
                shunt_capacitance: 1.3e-12,
                max_drive_level: 0.5e-6,
            },
            amplifier: inverter(6e-6, 0.6e-6, 20e6),
        }
    }

    /// A 16 MHz crystal on one transistor, with a feedback resistor that's too large for it.
    pub fn slow_bias() -> Board {
        let point = |step| {
            let voltage = f64::from(step) / 100.0;
            let current = (100e-6 * ((voltage - 1.38) / 0.085).exp_m1()).min(9e-3);
            CurvePoint { voltage, current }
        };
        let Board {
            crystal, amplifier, ..
        } = Board::main_clock();
        Board {
            circuit: Circuit {
                gate_capacitance: 18e-12,
                drain_capacitance: 15e-12,
                feedback_resistance: 30e6,
                series_resistance: 0.0,
                pin_capacitance: 4e-12,
                kick: 0.0,
            },
            crystal: Crystal {
                resistance: 68.0,
                shunt_capacitance: 1e-12,
                max_drive_level: 100e-6,
                ..crystal
            },
            amplifier: Amplifier {
                curve: (0..=300).map(point).collect(),
                measured_at: Corner {
                    supply: 3.0,
                    ..NOMINAL
                },
                output_resistance: 800.0,
                ..amplifier
            },
        }
    }

    pub async fn simulate(&self, corners: &[Corner]) -> Result<Vec<Outcome>, stet::Error<Problem>> {
        simulate_corners(&self.circuit, &self.crystal, &self.amplifier, corners).await
    }

    pub async fn choose(
        &self,
        corners: &[Corner],
        resistances: &[f64],
        limits: Limits,
    ) -> Result<Choice, stet::Error<ChoiceProblem>> {
        let Board {
            circuit,
            crystal,
            amplifier,
        } = self;
        choose_resistor(circuit, crystal, amplifier, corners, resistances, &limits).await
    }
}

pub const NOMINAL: Corner = Corner {
    supply: 3.3,
    temperature: 25.0,
};

pub const HOT_AND_COLD: [Corner; 2] = [
    Corner {
        supply: 3.0,
        temperature: 125.0,
    },
    Corner {
        supply: 3.6,
        temperature: -40.0,
    },
];

/// The ohms of the resistors that the lab stocks.
pub const STOCK: [f64; 4] = [22e3, 4.7e3, 10e3, 6.8e3];

pub const LIMITS: Limits = Limits {
    least_loop_gain: 5.0,
    deadline: 10e-3,
    least_drain_swing: 3.0,
};

/// Stands in for a curve tracer's sweep of a CMOS inverter, in steps of 10 mV.
pub fn inverter(transconductance: f64, max_current: f64, output_resistance: f64) -> Amplifier {
    let point = |step| {
        let voltage = f64::from(step) / 100.0;
        let linear = transconductance * (voltage - NOMINAL.supply / 2.0);
        let current = max_current * (linear / max_current).tanh();
        CurvePoint { voltage, current }
    };
    Amplifier {
        curve: (0..=330).map(point).collect(),
        measured_at: NOMINAL,
        supply_exponent: 2.0,
        temperature_exponent: -1.5,
        output_resistance,
        smoothing_width: 0.0,
    }
}

/// Returns each supply at each temperature.
pub fn grid(supplies: &[f64], temperatures: &[f64]) -> Vec<Corner> {
    let at_supply = |&supply| {
        temperatures.iter().map(move |&temperature| Corner {
            supply,
            temperature,
        })
    };
    supplies.iter().flat_map(at_supply).collect()
}

pub const HEADING: &str = "   V     C   gain      start-up  amplitude       drive        peak";

pub fn row(outcome: &Outcome) -> String {
    let (corner, loop_gain, verdict) = match outcome {
        Outcome::Reported(report) => (report.corner, report.loop_gain, verdict(report)),
        Outcome::Inconclusive(inconclusive) => (
            inconclusive.corner,
            inconclusive.loop_gain,
            format!(" INCONCLUSIVE: {}", inconclusive.reason),
        ),
    };
    let Corner {
        supply,
        temperature,
    } = corner;
    format!("{supply:4.1} {temperature:5.0} {loop_gain:6.2} {verdict}")
}

fn verdict(report: &Report) -> String {
    match report.startup {
        Startup::NeverStarts => " never starts".to_string(),
        Startup::Stalls => "       stalls".to_string(),
        Startup::StartsAfter(seconds) => format!(
            "{:10.2} ms {:7.1} uA {:8.2} uW {:8.2} uW{}",
            seconds * 1e3,
            report.settled_amplitude * 1e6,
            report.drive_level * 1e6,
            report.peak_drive_level * 1e6,
            if report.is_overdriven {
                "  OVERDRIVEN"
            } else {
                ""
            },
        ),
    }
}

/// Returns a line for each trial, which says that it was chosen or why it lost.
pub fn choice_rows(choice: &Choice, corners: &[Corner]) -> Vec<String> {
    let best = choice.chosen.map(|index| &choice.trials[index].verdict);
    let row = |(index, trial): (usize, &Trial)| {
        let why = match &trial.verdict {
            Verdict::Passed(headroom) if choice.chosen == Some(index) => {
                format!("CHOSEN, with a headroom of {headroom:.3}")
            }
            tied @ Verdict::Passed(headroom) if best == Some(tied) => {
                format!("passes, but only ties with an earlier one: {headroom:.3}")
            }
            Verdict::Passed(headroom) => format!("passes, but with less headroom: {headroom:.3}"),
            Verdict::Undecided => format!("undecided: {}", reasons(&trial.outcomes)),
            Verdict::Failed(faulty) => format!("fails: {}", faults(faulty, corners)),
        };
        format!("{:9} ohms  {why}", trial.resistance)
    };
    let mut rows: Vec<_> = choice.trials.iter().enumerate().map(row).collect();
    if choice.chosen.is_none() {
        rows.push("No resistor passes.".to_string());
    }
    rows
}

fn faults(faulty: &[FaultyCorner], corners: &[Corner]) -> String {
    let describe = |corner: &FaultyCorner| {
        let faults: Vec<_> = corner.faults.iter().map(Fault::to_string).collect();
        format!("{}, {}", place(corners[corner.index]), faults.join(" and "))
    };
    faulty.iter().map(describe).collect::<Vec<_>>().join("; ")
}

fn reasons(outcomes: &[Outcome]) -> String {
    let describe = |outcome: &Outcome| match outcome {
        Outcome::Reported(_) => None,
        Outcome::Inconclusive(it) => Some(format!("{}, {}", place(it.corner), it.reason)),
    };
    let reasons: Vec<_> = outcomes.iter().filter_map(describe).collect();
    reasons.join("; ")
}

fn place(corner: Corner) -> String {
    format!("at {} V and {} C", corner.supply, corner.temperature)
}
