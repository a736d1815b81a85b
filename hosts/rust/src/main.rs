use bench::{choice_rows, grid, row, Board, HEADING, HOT_AND_COLD, LIMITS, STOCK};
use stet_startup::stet;

fn main() -> Result<(), Box<dyn std::error::Error>> {
    let corners = grid(&[1.8, 3.3, 3.6], &[-40.0, 25.0, 125.0]);
    let supplies = grid(&[2.0, 3.0, 5.0], &[25.0]);
    let nominal = grid(&[3.3], &[25.0]);
    for (name, board, corners) in [
        ("16 MHz", Board::main_clock(), &corners),
        ("32.768 kHz", Board::watch_clock(), &corners),
        ("16 MHz, slow bias", Board::slow_bias(), &supplies),
        ("16 MHz, no kick", Board::burst_clock(0.0), &nominal),
        ("16 MHz, 100 uA kick", Board::burst_clock(100e-6), &nominal),
        ("16 MHz, 10 mA kick", Board::burst_clock(10e-3), &nominal),
    ] {
        println!("{name}\n{HEADING}");
        for outcome in stet::block_on(board.simulate(corners))? {
            println!("{}", row(&outcome));
        }
    }

    for (name, kick) in [("no kick", 0.0), ("10 mA kick", 10e-3)] {
        println!("16 MHz, strong inverter, {name}: which damping resistor?");
        let mut board = Board::strong_inverter();
        board.circuit.kick = kick;
        let choice = stet::block_on(board.choose(&HOT_AND_COLD, &STOCK, LIMITS))?;
        for row in choice_rows(&choice, &HOT_AND_COLD) {
            println!("{row}");
        }
    }
    Ok(())
}
