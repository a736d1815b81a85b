# Startup Time Simulator

A library for a Rust bench tool. Give it a Pierce oscillator's parts and some corners of supply
voltage and temperature. For each corner it reports the start-up time, the settled amplitude, the
power in the crystal, whether that's over the crystal's rating, and the peak power on the way there. It
can also choose a damping resistor for a board that overdrives its crystal.

## Using it

    stet release --lib rust startup.stet -o dist/rust
    cargo run --release --manifest-path hosts/rust/Cargo.toml

That builds the crate and runs the small bench tool in hosts/rust. For your own tool, add
`stet_startup = { path = "dist/rust" }` to its dependencies:

```rust
use stet_startup::*;

fn main() -> Result<(), Box<dyn std::error::Error>> {
    let circuit = Circuit {
        gate_capacitance: 22e-12,
        drain_capacitance: 22e-12,
        feedback_resistance: 1e6,
        series_resistance: 0.0,
        pin_capacitance: 4e-12,
        kick: 0.0,
    };
    let crystal = Crystal {
        resistance: 60.0,
        inductance: 0.02,
        capacitance: 4.95e-15,
        shunt_capacitance: 2e-12,
        max_drive_level: 300e-6,
    };
    let nominal = Corner { supply: 3.3, temperature: 25.0 };

    // The amps that the output sinks at each input voltage, while it's held at half the supply.
    // Sweep from ground to the supply if you can. This one stops short, which costs it a corner.
    let sweep = [(0.4, -3.5e-4), (1.15, -2.7e-4), (1.65, 0.0), (2.15, 2.7e-4), (2.9, 3.5e-4)];
    let amplifier = Amplifier {
        curve: sweep.map(|(voltage, current)| CurvePoint { voltage, current }).to_vec(),
        measured_at: nominal,
        supply_exponent: 2.0,
        temperature_exponent: -1.5,
        output_resistance: 50e3,
        smoothing_width: 0.0,
    };
    let corners = [
        nominal,
        Corner { supply: 1.8, temperature: 125.0 },
        Corner { supply: 3.6, temperature: -40.0 },
    ];

    // In async code, await the call. Dropping its future cancels it.
    for outcome in stet::block_on(simulate_corners(&circuit, &crystal, &amplifier, &corners))? {
        match outcome {
            Outcome::Reported(report) => match report.startup {
                Startup::StartsAfter(seconds) => println!(
                    "starts in {seconds:.4} s, {:.1e} W, overdriven: {}",
                    report.drive_level, report.is_overdriven
                ),
                Startup::NeverStarts | Startup::Stalls => println!("doesn't start"),
            },
            Outcome::Inconclusive(Inconclusive { reason, .. }) => println!("inconclusive: {reason}"),
        }
    }
    Ok(())
}
```

That prints:

    starts in 0.0363 s, 1.4e-4 W, overdriven: false
    doesn't start
    inconclusive: the sweep is too short, so try one from ground to the supply

Units are SI, with temperatures in Celsius. The amplitude is the crystal's peak current, and a report
also has the loop gain, the pins' swings and the envelope to plot. `cargo doc` describes each field.

The *drive level* and the overdrive flag go by the settled amplitude. The `peak_drive_level` is the
highest power in the crystal from time zero until the corner has settled. It counts the kick's own
power, the settled drive level, and any surge after the envelope's last sample, which is where that
first reaches 99%. A slow bias can make it many times the drive level, so compare it with the rating
too, as a choice does. It's zero for a corner that doesn't start, whatever the kick.

A corner whose start-up can't be worked out is *inconclusive*. It keeps its place, and gives its
transconductance, its loop gain and a `Reason`, which prints what to try. It has no time, amplitude,
swings, drive level, peak or overdrive flag, so it can't be read as safe.

| Reason | What happens | What to try |
|-|-|-|
| `Squegs` | The amplitude keeps surging and collapsing | A smaller feedback resistor |
| `Subharmonic` | The cycles are large and small by turns | A larger feedback resistor |
| `SweepTooShort` | The settled gate voltage goes past a short end of the sweep | A sweep from ground to the supply |

Real ringing on the way up makes a corner inconclusive, however faint it is, and even if the board
would pass through it and settle.

An end of the sweep is *short* if it stops more than a twentieth of the supply before its rail. The
first two reasons come before the third, and a corner with a gain below one never starts, however
short its sweep is. If you know that your curve is level beyond its ends, as with just two knees, say
so by adding points at the rails. Add one just inside each knee as well, or the knees are rounded
off, which raises the transconductance midway between them by half.

The whole call fails only for bad input, for numbers too extreme to simulate, or if it's canceled.

A corner takes about a quarter of a second to simulate, however slowly it starts, and however small
its series resistor is. One on the very edge of squegging, or with a very strong amplifier, can take
a few seconds. A curve that leaps a thousandfold between two points can take tens of seconds, or be
refused as too extreme. The corners' tasks take turns on the thread that polls the call, so to use
several cores, make a call on each.

## A kick at power-on

If your chip injects a burst at power-on, set the circuit's `kick` to the peak amps that this leaves in
the crystal's motional arm. Zero means none, and one that's negative or not finite is refused. Each
corner starts from the kick or its own thermal noise, whichever is larger, and the time counts from
there, so it leaves out the burst itself. This is the bench tool's `Board::burst_clock`:

```rust
for kick in [0.0, 1e-6, 100e-6] {
    let circuit = Circuit { kick, ..circuit };
    let outcomes = stet::block_on(simulate_corners(&circuit, &crystal, &amplifier, &[nominal]))?;
    println!("{}", bench::row(&outcomes[0]));
}
```

That prints the supply, the temperature, the gain, the time, the amplitude, the drive level and the
peak drive level:

     3.3    25   2.74       6.15 ms  2479.7 uA   184.47 uW   184.47 uW
     3.3    25   2.74       3.33 ms  2479.7 uA   184.47 uW   184.47 uW
     3.3    25   2.74       1.56 ms  2479.7 uA   184.47 uW   184.47 uW

- A kick that's at ninety percent of the settled amplitude or more gives a time of zero, so check its
  units if you see that. The time is the first instant at ninety percent, even if the amplitude then
  collapses for a while. From 99% up, the kick is the envelope's only sample.
- The kick's own power counts toward the peak, and not toward the drive level or the overdrive flag.
- A corner with a gain below one never starts, whatever the kick, even if a large one could keep the
  real board going.
- A few boards can settle at more than one amplitude, or ring only on their way up. A large kick can
  carry those to another outcome, so try a weaker burst as well.

## Choosing a damping resistor

A circuit's `series_resistance` goes between the drain, which is the amplifier's output, and the
crystal. Zero means none. Its `pin_capacitance` is the part of the drain capacitance that stays on
the amplifier's side, and the rest goes from the crystal's side to ground.

                  +------ feedback ------+
                  |                      |
        gate -----+----- amplifier ------+----- drain, with the pin capacitance
                  |                      |
                  |               series resistor
                  |                      |
                  +------ crystal -------+----- the rest of the drain capacitance

The pin capacitance has to be below the drain capacitance, and above zero if there's a resistor.
Measure it with care: behind 4.7 kΩ, one board has a gain of 3.85 with 1 pF, and never starts with
4 pF. With no resistor, it changes nothing.

`choose_resistor` tries each resistance that you stock, in place of the circuit's own. Every trial
has the circuit's kick. This is for the bench tool's `Board::strong_inverter()`:

```rust
let corners = [
    Corner { supply: 3.0, temperature: 125.0 },
    Corner { supply: 3.6, temperature: -40.0 },
];
let stock = [22e3, 4.7e3, 10e3, 6.8e3];
let limits = Limits { least_loop_gain: 5.0, deadline: 10e-3, least_drain_swing: 3.0 };

let call = choose_resistor(&circuit, &crystal, &amplifier, &corners, &stock, &limits);
let choice = stet::block_on(call)?;
for trial in &choice.trials {
    match &trial.verdict {
        Verdict::Passed(headroom) => println!("{}: headroom {headroom:.3}", trial.resistance),
        Verdict::Undecided => println!("{}: a corner is inconclusive", trial.resistance),
        Verdict::Failed(faulty) => {
            for FaultyCorner { index, faults } in faulty {
                println!("{}: corner {index} has {faults:?}", trial.resistance);
            }
        }
    }
}
match choice.chosen {
    Some(index) => println!("fit {} ohms", choice.trials[index].resistance),
    None => println!("no resistor passes"),
}
```

That prints:

    22000: corner 0 has [TooLittleGain]
    4700: corner 1 has [Overdriven]
    10000: headroom 1.657
    6800: headroom 1.071
    fit 10000 ohms

So 22 kΩ leaves too little gain when hot, 4.7 kΩ still overdrives the crystal when cold, and 6.8 kΩ
passes but has less headroom. Each trial also has its corners' `outcomes`, for the numbers.

| A corner that | Has these faults |
|-|-|
| Never starts, or stalls | `DoesNotStart` |
| Starts | Each that applies of `TooLittleGain`, `Late`, `TooLittleSwing`, `Overdriven` and `Surges` |
| Is inconclusive | `TooLittleGain`, if that applies |

A corner *surges* if it isn't overdriven, but its peak drive level is over the rating. A peak that's at
the rating or under it is no fault, and costs no headroom.

Meeting a limit exactly is no fault. A trial *fails* if any corner has a fault. Otherwise it's
*undecided* if any corner is inconclusive, and otherwise it *passes*. Its *headroom* is then the
smaller of its lowest gain over the least gain, and the rating over its highest drive level. The
passing trial with the most headroom is chosen, or the earliest in a tie. If none passes, there's no
choice, which isn't an error.

The call refuses no corners, a least gain below one, a deadline that isn't above zero, and a negative
least swing or resistance. It fails with a `ChoiceProblem` for a bad curve, if it's canceled, or for
numbers too extreme to simulate, where it names the first such trial and its first such corner.

## Smoothing a rough sweep

The gain comes from the curve's slope at the bias point, so a meter's last digit can make a dead
corner start, or a good one never start. To prevent that, set the amplifier's `smoothing_width`, in
volts of the sweep as measured. Each point's current becomes that of the weighted least-squares line
through the points nearer than the width, each weighted by one minus its distance over the width. A
width of zero changes nothing, and nor does one that's no more than the sweep's step.
Neither a rough sweep nor too wide a smoothing is flagged.

- **Make it wide enough** to span several points, and ten or more of the meter's last digits. In the
  middle of an even sweep, errors of up to E amps move the slope by about 2E over the width at most.
  A 0.7 mS inverter that's read to 10 uA needs about 0.1 V.
- **Keep it well under the width of the curve's bend,** or it changes the curve's shape. That lowers
  an inverter's gain: the bench tool's 16 MHz board has 1.65, but 1.64 with a width of 0.1 V and 1.42
  with 0.5 V. Its drive level falls too, which can hide an overdrive. On a lone transistor's curve,
  which bends upward, it raises the gain: the slow-bias board is dead at 2 V, with 0.33, but a width
  of 0.2 V gives it 1.14, and it seems to start.
- **To check a width,** try half and twice as much. If the gain keeps moving, sweep with a finer meter.

Smoothing is done once in a call, before the first pause at which it can be canceled. Its time goes as
the number of points times the number within the width. With 0.1 V, that's milliseconds for a sweep
in steps of 1 mV, and 4 s for one of 100,000 points.

## The model

The envelope starts from the kick or thermal noise. At each amplitude on the way up, the library
simulates the cycle that repeats there, and the power that this puts into the crystal says how fast
the amplitude grows. That takes in harmonics, the shift of the bias and the output's clipping at the
rails. The gain and each cycle are taken at the frequency that the circuit pulls the crystal to, which
changes with the amplitude. If the feedback resistor is too large for the bias to keep up, the envelope
is traced again, with the gate's charge stepped through time beside the amplitude. A quicker bias is
stepped like that just after a kick, to find the peak. Compared with a real board:

- The supply and the bias are steady from time zero, and there's no power-on transient to help but
  the kick. The rest of the circuit is at rest then, however large that is.
- A kick over half the settled amplitude leaves so short a time that it can be out by 1%, or by
  several just under ninety percent. An absurd one, such as 1,000 A, can make a lagging bias seem to squeg.
- A corner doesn't change the crystal or the passive parts, so give the worst-case crystal resistance.
- The crystal is taken to have a high Q, and a motional capacitance far below its shunt. At a tenth of
  the shunt, as in a ceramic resonator, the time is usually good to 2%, but can be out by 10% or more.
- Only the drain is held between the rails, and not the crystal's side of a series resistor.
- A cycle is stepped one way with a resistor and another way without. Each is usually good to 0.1%,
  but an amplifier with many times the transconductance that it needs makes sharp edges. At 16 MHz and
  0.1 S, the time and the drive level can be out by 0.3% with a small resistor, and 2% with none, so
  a jumper can seem to move them that much. With several siemens, either can be out by far more.
- The input has no protection diodes. If `gate_swing` is over the supply, a real chip would clamp it,
  and the drive level is likely to be overstated.
- The transconductance is the curve's slope right at the bias point, so sweep in steps that are well
  under the width of the curve's bend, and smooth the sweep if it's rough.
- The curve is level beyond its ends. A gate may swing past an end that's within a twentieth of the
  supply of its rail, or past a short one on its way to settling, and that isn't flagged. So a surge
  past a short end can have too low a peak. To avoid that, sweep from ground to the supply.
- A very strong amplifier with a staircase sweep may still be wrongly said to ring.

## What's proved

Whenever `simulate_corners` succeeds:

- There's one outcome for each corner, in the order given, and every number in it is finite.
- Your curve's voltages rise, each by more than rounding. No other curve is accepted.
- A corner is reported as never starting exactly when its computed loop gain is below one, and it
  then has no time.
- A start-up time is the earliest instant among the envelope's samples at which it has reached ninety
  percent of the settled amplitude. It isn't negative.
- The drive level is half the settled amplitude squared times the crystal's resistance, and the
  overdrive flag is set exactly when that exceeds the rating.
- The peak drive level is never below the drive level, or the power at any of the envelope's samples.
  It's zero for a corner that doesn't start.
- The transconductance and the loop gain are the model's for your parts at that corner, with your
  curve's points smoothed, and then rescaled by your own exponents. A width of zero leaves the points
  as they are. The swings are those of that model's cycle at the settled amplitude.
- If a corner starts, its envelope begins at the larger of the kick and that corner's noise, at time
  zero. No other corner has an envelope. The noise is under ninety percent of the settled amplitude.
- If a corner starts, its settled amplitude is one where growth ends: the simulated cycle doesn't grow
  there, and does grow somewhere in the tenth below. The settled cycle passes the test for a subharmonic.
- Such a corner also grows, and passes that test, at its first sample and at 99% of its settled
  amplitude, unless the kick is already at 99% or more.
- If a corner starts, the gate in its settled cycle doesn't pass a short end of your sweep, as
  rescaled for that corner.
- A corner is reported as stalling only if its simulated cycle doesn't grow at the noise's amplitude,
  or at one that's at most a ninth larger.
- An inconclusive corner's loop gain isn't below one.
- `SweepTooShort` is given only if that corner's gate passes a short end at an amplitude where its
  growth ends.
- `Squegs` or `Subharmonic` is given only if a test for it failed somewhere in the call.

Whenever it fails:

- It's for a bad curve, for numbers that are too extreme or because it was canceled.
- A curve that's refused for too few points, or for a fault at an index, really has that fault: in its
  voltages as given, or in its currents once they're smoothed.
- It's `Unresolvable` only if, somewhere in the call, a number overflowed or vanished, or a cycle
  needed over 100,000 steps.
- It's `Canceled` only if one of its checks for canceling said so.
- A corner that it names is one of yours, and never one with a finite transconductance and a finite
  loop gain below one.

Whenever `choose_resistor` succeeds:

- There's one trial for each resistance, in the order given, with an outcome for each corner, in order.
- Those outcomes are the model's for your parts with that resistor and your kick, and keep the rules
  above for the gain, the first sample, the time, the drive level, the peak and the overdrive flag.
- Each verdict is the one that its outcomes call for. A failed trial lists exactly its faulty corners,
  in order, each with exactly its faults, and a headroom is the smaller of the two ratios.
- A resistor is chosen exactly when some trial passes. No passing trial has more headroom than it, and
  no earlier one has as much.
- With the chosen resistor, every corner is reported as starting by the deadline, with at least the
  least gain and swing. Its drive level, its reported peak and the power at each of its samples are all
  within the rating.

Whenever it fails, the first four rules above for a failure hold, and a trial and a corner that it
names are among yours.

The proofs stop at the model, and don't say that its physics is right. They also leave these to tests:

- **That a time is right.** It's proved to be read correctly from the envelope, and compared correctly
  with the deadline. The envelope's samples after the first aren't proved to follow from your circuit.
- **That a peak is right.** It's proved to cover the samples and the settled amplitude. Finding a surge
  between the samples or after the last, and not overstating it, is only tested.
- **That the gain is below one exactly when the circuit dies away from the noise.**
- **That a corner that squegs gets no time,** nor one that rings between its first sample and 99%, or
  on its way down from a kick.
- **That a corner that's said to ring really does,** and that the right corner is blamed for squegging,
  a subharmonic or extreme numbers.

The proofs rely on things that are checked on every call: your numbers are in range, the computed ones
stay finite, the envelope's time never runs backward, none of its samples is negative, and one of them
does reach ninety percent.

## What's only tested

- **The physics:** the curve between its points, the bias point, the noise, the loop gain, the cycle,
  the tests for squegging and for a subharmonic, and the time of each sample after the first. Most
  are compared with closed forms. Twelve whole start-ups, with and without a lagging bias, are
  compared with a plain cycle-by-cycle transient, and agree to 0.5% in time, 0.1% in amplitude and
  0.2% in each swing. Seventeen more, with small feedback resistors, either agree as well or have a
  subharmonic in both. One board squegs in both, and settles in both with a slightly smaller feedback
  resistor. Nothing has been compared with a real board.
- **The series resistor's physics.** Its small-signal gain is compared with a tiny cycle's, from a
  jumper up. Eight start-ups with a resistor agree with the transient as closely as those above, and
  one board squegs in both, and one rings in both.
- **The kick's physics.** Three kicked start-ups agree with the transient as closely as those above,
  two kicks die away to its settled amplitude, and one rings on its way down in both.
- **The frequency.** On drawn quartz boards, the gain gives the growth of the whole circuit's pole, to
  1%. Two start-ups whose amplifier pulls the frequency hard agree with the transient.
- **The peak,** which agrees with the transient to 1% on 36 kicked start-ups of one transistor, with
  and without a resistor, and with a quick or a slow bias.
- **That a steady cycle isn't said to ring** where its drain just touches a rail, on drawn boards, or on
  two rough sweeps. A jumper doesn't move the feedback resistance at which one board stops ringing.
- That a kick that's no more than the noise changes nothing, to the last bit, and that a larger one
  doesn't stop or delay a plausible inverter, or move its drive level.
- That a trial's outcomes are, to the last bit, those of `simulate_corners` with that resistor. Both
  calls run the same code for them. Also that the first extreme trial is the one that's named.
- That with no resistor, the pin capacitance changes nothing. The time that a corner takes was only
  measured by hand.
- **The smoothing,** which is compared with a slow least-squares fit on uneven sweeps, and held to the
  bound above on drawn patterns of errors.
- That a sensible board with enough gain gets a time, and not an error or a stall, however far its
  sweep goes beyond the currents that it can use.
- That a cycle's lowest and highest gate voltages are the transient's, and that squegging and a
  subharmonic come before a short sweep.
- That a corner gets exactly what it would get alone, and that if several are too extreme, the
  first of them is named.
- That the settled amplitude is the first that the envelope comes to, and more exact than is proved.
- That every other bad curve is refused, and that one with a bias point isn't refused for lacking it.

test/hosts.sh runs the Rust tests, and slow/transients.sh runs three that take too long for the gate.
