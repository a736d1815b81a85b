use bench::{grid, row, Board, HEADING};
use stet_startup::stet;

fn main() -> Result<(), Box<dyn std::error::Error>> {
    let corners = grid(&[1.8, 3.3, 3.6], &[-40.0, 25.0, 125.0]);
    for (name, board) in [
        ("16 MHz", Board::main_clock()),
        ("32.768 kHz", Board::watch_clock()),
    ] {
        println!("{name}\n{HEADING}");
        for report in stet::block_on(board.simulate(&corners))? {
            println!("{}", row(&report));
        }
    }
    Ok(())
}
