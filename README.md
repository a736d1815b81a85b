# Startup Time Simulator

A library for a Rust bench tool. Give it a Pierce oscillator's parts and some corners of supply
voltage and temperature. For each corner it reports the start-up time, the settled amplitude, the
power in the crystal, and whether that's over the crystal's rating.

## Using it

    stet release --lib rust startup.stet -o dist/rust
    cargo run --release --manifest-path hosts/rust/Cargo.toml

That builds the crate and runs the small bench tool in hosts/rust. For your own tool, add
`stet_startup = { path = "dist/rust" }` to its dependencies:

```rust
use stet_startup::*;

fn main() -> Result<(), Box<dyn std::error::Error>> {
    let circuit = Circuit {
        gate_capacitance: 22e-12,
        drain_capacitance: 22e-12,
        feedback_resistance: 1e6,
        series_resistance: 0.0,
        pin_capacitance: 4e-12,
    };
    let crystal = Crystal {
        resistance: 60.0,
        inductance: 0.02,
        capacitance: 4.95e-15,
        shunt_capacitance: 2e-12,
        max_drive_level: 300e-6,
    };
    let nominal = Corner { supply: 3.3, temperature: 25.0 };

    // The amps that the output sinks at each input voltage, while it's held at half the supply.
    // Sweep from ground to the supply if you can. This one stops short, which costs it a corner.
    let sweep = [(0.4, -3.5e-4), (1.15, -2.7e-4), (1.65, 0.0), (2.15, 2.7e-4), (2.9, 3.5e-4)];
    let amplifier = Amplifier {
        curve: sweep.map(|(voltage, current)| CurvePoint { voltage, current }).to_vec(),
        measured_at: nominal,
        supply_exponent: 2.0,
        temperature_exponent: -1.5,
        output_resistance: 50e3,
        smoothing_width: 0.0,
    };
    let corners = [
        nominal,
        Corner { supply: 1.8, temperature: 125.0 },
        Corner { supply: 3.6, temperature: -40.0 },
    ];

    // In async code, await the call. Dropping its future cancels it.
    for outcome in stet::block_on(simulate_corners(&circuit, &crystal, &amplifier, &corners))? {
        match outcome {
            Outcome::Reported(report) => match report.startup {
                Startup::StartsAfter(seconds) => println!(
                    "starts in {seconds:.4} s, {:.1e} W, overdriven: {}",
                    report.drive_level, report.is_overdriven
                ),
                Startup::NeverStarts | Startup::Stalls => println!("doesn't start"),
            },
            Outcome::Inconclusive(Inconclusive { reason, .. }) => println!("inconclusive: {reason}"),
        }
    }
    Ok(())
}
```

That prints:

    starts in 0.0363 s, 1.4e-4 W, overdriven: false
    doesn't start
    inconclusive: the sweep is too short, so try one from ground to the supply

Units are SI, with temperatures in Celsius. The amplitude is the crystal's peak current, and a report
also has the loop gain, the pins' swings and the envelope to plot. `cargo doc` describes each field.

A corner whose start-up can't be worked out is *inconclusive*. It keeps its place, and gives its
transconductance, its loop gain and a `Reason`, which prints what to try. It has no time, amplitude,
swings, drive level or overdrive flag, so it can't be read as safe.

| Reason | What happens | What to try |
|-|-|-|
| `Squegs` | The amplitude keeps surging and collapsing | A smaller feedback resistor |
| `Subharmonic` | The cycles are large and small by turns | A larger feedback resistor |
| `SweepTooShort` | The settled gate voltage goes past a short end of the sweep | A sweep from ground to the supply |

An end of the sweep is *short* if it stops more than a twentieth of the supply before its rail. The
first two reasons come before the third, and a corner with a gain below one never starts, however
short its sweep is. If you know that your curve is level beyond its ends, as with just two knees, say
so by adding points at the rails. Add one just inside each knee as well, or the knees are rounded
off, which raises the transconductance midway between them by half.

The whole call fails only for bad input, for numbers too extreme to simulate, or if it's canceled.

A corner takes about a quarter of a second to simulate, however slowly it starts, or a second or two
if its amplifier is very strong. The corners' tasks take turns on the thread that polls the call, so
to use several cores, make a call on each.

## Smoothing a rough sweep

The gain comes from the curve's slope at the bias point, so a meter's last digit can make a dead
corner start, or a good one never start. To prevent that, set the amplifier's `smoothing_width`, in
volts of the sweep as measured. Each point's current becomes that of the weighted least-squares line
through the points nearer than the width, each weighted by one minus its distance over the width. A
width of zero changes nothing, and nor does one that's no more than the sweep's step.

- **Make it wide enough** to span several points, and ten or more of the meter's last digits. In the
  middle of an even sweep, errors of up to E amps move the slope by about 2E over the width at most.
  A 0.7 mS inverter that's read to 10 uA needs about 0.1 V.
- **Keep it well under the width of the curve's bend,** or it changes the curve's shape. That lowers
  an inverter's gain: the bench tool's 16 MHz board has 1.65, but 1.64 with a width of 0.1 V and 1.42
  with 0.5 V. Its drive level falls too, which can hide an overdrive. On a lone transistor's curve,
  which bends upward, it raises the gain: the slow-bias board is dead at 2 V, with 0.33, but a width
  of 0.2 V gives it 1.14, and it seems to start.
- **To check a width,** try half and twice as much. If the gain keeps moving, sweep with a finer meter.

Smoothing is done once in a call, before the first pause at which it can be canceled. Its time goes as
the number of points times the number within the width. With 0.1 V, that's milliseconds for a sweep
in steps of 1 mV, and 4 s for one of 100,000 points.

## The model

The envelope starts from the crystal's thermal noise. At each amplitude on the way up, the library
simulates the cycle that repeats there, and the power that this puts into the crystal says how fast
the amplitude grows. That takes in harmonics, the shift of the bias and the output's clipping at the
rails. If the feedback resistor is too large for the bias to keep up, the envelope is traced again,
with the gate's charge stepped through time beside the amplitude. Compared with a real board:

- The supply and the bias are steady from time zero, and there's no power-on transient to help.
- A corner doesn't change the crystal or the passive parts, so give the worst-case crystal resistance.
- The crystal is taken to have a high Q, and to run at its load resonance. The amplifier really pulls
  it a little from that, which usually puts the amplitude out by a thousandth or so. With a Q of
  10,000 or less, as in a ceramic resonator, the amplitude can be out by 2% and the time by 8%.
- The drive level is the settled one. A lagging bias can make the power overshoot that briefly, by
  40% or more, and that isn't flagged.
- The input has no protection diodes. If `gate_swing` is over the supply, a real chip would clamp it,
  and the drive level is likely to be overstated.
- The transconductance is the curve's slope right at the bias point, so sweep in steps that are well
  under the width of the curve's bend, and smooth the sweep if it's rough.
- The curve is level beyond its ends. A gate may swing past an end that's within a twentieth of the
  supply of its rail, or past a short one on its way to settling, and that isn't flagged.

## What's proved

Whenever `simulate_corners` succeeds:

- There's one outcome for each corner, in the order given, and every number in it is finite.
- The curve's voltages rise, each by more than rounding.
- A corner is reported as never starting exactly when its computed loop gain is below one, and it
  then has no time.
- A start-up time is the earliest instant among the envelope's samples at which it has reached ninety
  percent of the settled amplitude. It isn't negative.
- The drive level is half the settled amplitude squared times the crystal's resistance, and the
  overdrive flag is set exactly when that exceeds the rating.
- The transconductance and the loop gain are the model's for your parts at that corner, with your
  curve's points smoothed, and then rescaled by your own exponents. A width of zero leaves the points
  as they are. The swings are those of that model's cycle at the settled amplitude.
- If a corner starts, its envelope begins at that corner's noise, at time zero. Its simulated cycle
  grows there and at 99% of the settled amplitude, and doesn't grow at the settled amplitude, which
  has passed the test for squegging. None of those three cycles failed the test for a subharmonic.
- If a corner starts, the gate in its settled cycle doesn't pass a short end of your sweep, as
  rescaled for that corner.
- A corner is reported as stalling only if its simulated cycle stops growing at some amplitude from
  the noise's own up to a ninth above it.
- An inconclusive corner's loop gain isn't below one. `Squegs` is given only if the test for
  squegging failed during the call, or following a lagging bias did, and `Subharmonic` only if a
  cycle failed the test for that. `SweepTooShort` is given only if that corner's gate passes a short
  end at an amplitude where its cycle stops growing.

Whenever it fails:

- It's for a bad curve, for numbers that are too extreme or because it was canceled.
- A curve that's refused for too few points, or for a fault at an index, really has that fault: in its
  voltages as given, or in its currents once they're smoothed.
- It's `Unresolvable` only if a number overflowed or vanished, or a cycle's count of steps was
  refused, which no count up to 100,000 is. It's `Canceled` only if a pause between cycles failed.
- A corner that it names is one of yours, and never one with a finite transconductance and a finite
  loop gain below one.

The proofs stop at the model. They say which of its functions each number comes from, and not that
those functions are right. They also rely on things that are checked on every call: your numbers are
in range, the computed ones stay finite, the envelope's time never runs backward, and one of its
samples does reach ninety percent.

## What's only tested

- **The physics:** the curve between its points, the bias point, the noise, the loop gain, the cycle,
  the tests for squegging and for a subharmonic, and the time of each sample after the first. Most
  are compared with closed forms. Twelve whole start-ups, with and without a lagging bias, are
  compared with a plain cycle-by-cycle transient, and agree to 0.5% in time, 0.1% in amplitude and
  0.2% in each swing. Seventeen more, with small feedback resistors, either agree as well or have a
  subharmonic in both. One board squegs in both, and settles in both with a slightly smaller feedback
  resistor. Nothing has been compared with a real board.
- **The smoothing,** which is compared with a slow least-squares fit on uneven sweeps, and held to the
  bound above on drawn patterns of errors.
- That a sensible board with enough gain gets a time, and not an error or a stall, however far its
  sweep goes beyond the currents that it can use.
- That a cycle's lowest and highest gate voltages are the transient's, and that squegging and a
  subharmonic come before a short sweep.
- That a corner gets exactly what it would get alone, and that if several are too extreme, the
  first of them is named.
- That the settled amplitude is the lowest one, and exact to better than the 1% above.
- That every other bad curve is refused, and that one with a bias point isn't refused for lacking it.

test/hosts.sh runs the Rust tests.
