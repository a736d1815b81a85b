# Startup Time Simulator

This library tells a lab whether a Pierce crystal oscillator will start reliably on every board. A Rust
program gives it the oscillator's parts and some corners of supply voltage and temperature. For each
corner, it reports how long the oscillator takes to start, and whether it overdrives the crystal. It
can also choose a damping resistor for a board that does.

## Getting started

These commands build the crate, and run the small bench tool in hosts/rust:

    stet release --lib rust startup.stet -o dist/rust
    cargo run --release --manifest-path hosts/rust/Cargo.toml

For your own tool, add `stet_startup = { path = "dist/rust" }` to its dependencies. `cargo doc` describes
every field. Units are SI, except that temperatures are in Celsius.

## Simulating corners

This program simulates a 16 MHz crystal on a strong inverter, when it's hot and when it's cold:

```rust
use stet_startup::*;

fn show(outcome: &Outcome) {
    match outcome {
        Outcome::Reported(report) => match report.startup {
            Startup::StartsAfter(seconds) => println!(
                "starts in {:.2} ms, settles at {:.0} uW, overdriven: {}",
                seconds * 1e3,
                report.drive_level * 1e6,
                report.is_overdriven
            ),
            Startup::NeverStarts | Startup::Stalls => println!("doesn't start"),
        },
        Outcome::Inconclusive(Inconclusive { reason, .. }) => println!("inconclusive: {reason}"),
    }
}

fn main() -> Result<(), Box<dyn std::error::Error>> {
    let circuit = Circuit {
        gate_capacitance: 22e-12,
        drain_capacitance: 22e-12,
        feedback_resistance: 1e6,
        series_resistance: 0.0,
        pin_capacitance: 4e-12,
        kick: 0.0,
    };
    let crystal = Crystal {
        resistance: 30.0,
        inductance: 0.02,
        capacitance: 4.95e-15,
        shunt_capacitance: 2e-12,
        max_drive_level: 100e-6,
    };

    // The curve is the amps that the output sinks at each input voltage, while it's held at half
    // the supply. This formula stands in for a measured sweep from ground to the supply.
    let curve = (0..=330)
        .map(|step| f64::from(step) / 100.0)
        .map(|voltage| CurvePoint { voltage, current: 12e-3 * ((voltage - 1.65) / 0.6).tanh() })
        .collect();
    let amplifier = Amplifier {
        curve,
        measured_at: Corner { supply: 3.3, temperature: 25.0 },
        supply_exponent: 2.0,
        temperature_exponent: -1.5,
        output_resistance: 3e3,
        smoothing_width: 0.0,
    };
    let corners = [
        Corner { supply: 3.0, temperature: 125.0 },
        Corner { supply: 3.6, temperature: -40.0 },
    ];

    // In async code, await the call. Dropping its future cancels it.
    let outcomes = stet::block_on(simulate_corners(&circuit, &crystal, &amplifier, &corners))?;
    outcomes.iter().for_each(show);
    Ok(())
}
```

It prints an outcome for each corner, in the order given:

```text
starts in 1.19 ms, settles at 1028 uW, overdriven: true
starts in 1.90 ms, settles at 1695 uW, overdriven: true
```

The *envelope* is the crystal's peak current over time, and a report has its samples to plot. The
start-up time is the first instant at which it reaches ninety percent of its settled amplitude. A corner
*never starts* if its loop gain is below one, and *stalls* if it has the gain but doesn't get clear of
the noise.

The *drive level* is the power in the crystal once it has settled, and the corner is *overdriven* if
that exceeds the rating. The *peak drive level* is the highest power from time zero until then. A slow
bias can make it many times the drive level, so compare it with the rating too.

A corner whose start-up can't be worked out is *inconclusive*. It has a loop gain, but no time, drive
level or overdrive flag that could be read as safe. It gives one of these reasons:

| Reason | What happens | What to try |
|-|-|-|
| `Squegs` | The amplitude keeps swelling and collapsing. | Use a smaller feedback resistor. |
| `Subharmonic` | It *rings*, with cycles that are large and small by turns. | Use a larger feedback resistor. |
| `SweepTooShort` | The settled gate voltage passes a short end of the sweep. | Sweep from ground to the supply. |

An end of the sweep is *short* if it stops more than a twentieth of the supply before its rail. A whole
call fails only for bad input, for numbers that are too extreme to simulate, or if it's canceled.

## Choosing a damping resistor

That board overdrives its crystal, so it needs a `series_resistance` between the amplifier's output and
the crystal. The `pin_capacitance` is the part of the drain capacitance that stays on the amplifier's
side. It changes nothing without a resistor, but with one, a few picofarads can decide whether the
board starts, so measure it with care.

                  +------ feedback ------+
                  |                      |
        gate -----+----- amplifier ------+----- drain, with the pin capacitance
                  |                      |
                  |               series resistor
                  |                      |
                  +------ crystal -------+----- the rest of the drain capacitance

`choose_resistor` runs a *trial* of each resistance that you stock, in place of the circuit's own. Add
this to the end of `main`, before its `Ok(())`:

```rust
let stock = [22e3, 4.7e3, 10e3, 6.8e3];
let limits = Limits { least_loop_gain: 5.0, deadline: 10e-3, least_drain_swing: 3.0 };
let call = choose_resistor(&circuit, &crystal, &amplifier, &corners, &stock, &limits);
let choice = stet::block_on(call)?;
for trial in &choice.trials {
    match &trial.verdict {
        Verdict::Passed(headroom) => println!("{}: headroom {headroom:.3}", trial.resistance),
        Verdict::Undecided => println!("{}: a corner is inconclusive", trial.resistance),
        Verdict::Failed(faulty) => {
            for FaultyCorner { index, faults } in faulty {
                println!("{}: corner {index} has {faults:?}", trial.resistance);
            }
        }
    }
}
match choice.chosen {
    Some(index) => println!("fit {} ohms", choice.trials[index].resistance),
    None => println!("no resistor passes"),
}
```

It shows that 22 kΩ leaves too little gain when hot, and that 4.7 kΩ still overdrives when cold:

```text
22000: corner 0 has [TooLittleGain]
4700: corner 1 has [Overdriven]
10000: headroom 1.657
6800: headroom 1.071
fit 10000 ohms
```

A corner that starts has each fault that applies of `TooLittleGain`, `Late`, `TooLittleSwing`,
`Overdriven` and `Surges`, in that order. It *surges* if it isn't overdriven, but its peak is over the
rating. Meeting a limit or the rating exactly is no fault. A corner that never starts or stalls has only
`DoesNotStart`, and an inconclusive one can have only `TooLittleGain`.

A trial *fails* if any corner has a fault. Otherwise it's *undecided* if any corner is inconclusive, and
otherwise it *passes*. Its *headroom* is then the smaller of its lowest gain over the least gain, and
the rating over its highest drive level. The passing trial with the most headroom is chosen, or the
earliest in a tie. If none passes, there's no choice, which isn't an error.

## Adding a kick at power-on

If your chip injects a burst at power-on, set the circuit's `kick` to the peak amps that this leaves in
the crystal. Each corner, in a trial too, then starts from the kick or its own thermal noise, whichever
is larger. Add this to the end of `main`, to try the hot corner with the chosen resistor:

```rust
for kick in [0.0, 10e-6] {
    let kicked = Circuit { series_resistance: 10e3, kick, ..circuit };
    show(&stet::block_on(simulate_corners(&kicked, &crystal, &amplifier, &corners[..1]))?[0]);
}
```

The kick shortens the start:

```text
starts in 3.94 ms, settles at 39 uW, overdriven: false
starts in 2.36 ms, settles at 39 uW, overdriven: false
```

The kick's own power counts toward the peak, and not toward the drive level. A kick of ninety percent
of the settled amplitude or more gives a time of zero, so check its units if you see that.

## Smoothing a rough sweep

The gain comes from the curve's slope at the bias point, so a meter's last digit can make a dead corner
start, or a good one never start. To prevent that, set the amplifier's `smoothing_width`, in volts of
the sweep as measured. Each point is then fitted to those nearer than the width, so zero changes nothing.

Make the width span several points, and ten or more of the meter's last digits. A 0.7 mS inverter that's
read to 10 µA needs about 0.1 V. Keep it well under the width of the curve's bend. To check a width, try
half and twice as much, and if the gain keeps moving, sweep with a finer meter.

## Limits

At each amplitude, the library simulates the cycle that repeats there, and the power that this puts into
the crystal says how fast the amplitude grows. That takes in harmonics, clipping at the rails, a bias
that shifts or lags, and the circuit's pull on the frequency. Nothing has been compared with a real board.

**The sweep**
- Only the settled swing makes a sweep too short. The curve is taken to be level beyond its ends, so a
  surge past a short end isn't flagged, and can have too low a peak, which a choice may then pass. One
  board's peak of 50 µW reads as 33 µW. To avoid that, sweep from ground to the supply.
- A rough sweep isn't flagged, and nor is a coarse one, so sweep in steps that are well under the width
  of the curve's bend. A sharp knee is rounded off, unless there's a point just inside it.
- Too wide a smoothing isn't flagged. It lowers an inverter's gain and drive level, which can hide an
  overdrive. It raises a lone transistor's gain, which can make a dead corner seem to start.
- A very strong amplifier with a staircase sweep may still be wrongly said to ring.

**The circuit**
- The supply is steady from time zero, and nothing but the kick helps the start.
- A corner doesn't change the crystal or the passive parts, so give the worst-case crystal resistance.
- The input has no protection diodes. If `gate_swing` is over the supply, a real chip would clamp it,
  and the drive level is likely to be overstated.
- Only the drain is held between the rails, and not the crystal's side of a series resistor.
- Ringing makes a corner inconclusive however faint it is, even if the board would go on to settle.

**The kick**
- The burst itself isn't simulated or timed, and the rest of the circuit is at rest when it ends.
- A corner with a gain below one never starts, even if a large kick could keep the real board going.
- A few boards can settle at more than one amplitude, or ring only on their way up. A large kick can
  carry those to another outcome, so try a weaker one as well.
- A kick over half the settled amplitude leaves so short a time that it can be out by 1%, or by several
  just under ninety percent. An absurd one, such as 1,000 A, can make a lagging bias seem to squeg.

**Accuracy and speed**
- The crystal is taken to have a high Q, and a motional capacitance far below its shunt. At a tenth of
  the shunt, as in a ceramic resonator, the time is usually good to 2%, but can be out by 10% or more.
- A cycle is usually good to 0.1%, but a very strong amplifier makes sharp edges. At 16 MHz and 0.1 S,
  the time and the drive level can be out by 0.3% with a small resistor, and by 2% with none. With
  several siemens, either can be out by far more.
- A corner takes about a quarter of a second, however slowly it starts. One on the edge of squegging, or
  with a very strong amplifier, can take a few seconds. A curve that leaps a thousandfold between two
  points can take tens of seconds, or be refused as too extreme.
- Smoothing by 0.1 V takes milliseconds for a sweep in steps of 1 mV, but 4 s for one of 100,000 points,
  and the call can't be canceled during it.
- The corners take turns on the thread that polls the call. To use several cores, make a call on each.

## What's proved

The proofs are about the library's model of your circuit, and don't say that its physics is right.
Whenever either call succeeds, these hold of its outcomes:

- There's one for each corner, in the order given, and every number in it is finite.
- Its gain and its swings are the model's for your parts at that corner, with your curve's points
  smoothed and rescaled, and with the trial's resistor if it's in a trial.
- A corner is reported as never starting exactly when its computed loop gain is below one, and it then
  has no time.
- If a corner starts, its envelope begins at the larger of the kick and the noise. Its time is the
  earliest among the envelope's samples at ninety percent of the settled amplitude or more.
- Its settled amplitude is clear of the noise, and is one where growth ends. The cycle there passes the
  test for ringing, and its gate doesn't pass a short end of your sweep.
- The drive level is half the settled amplitude squared times the crystal's resistance, and the
  overdrive flag is set exactly when that exceeds the rating.
- The peak is never below the drive level, or the power at any of the envelope's samples. It's zero
  for a corner that doesn't start.
- A corner stalls only if its growth ends at the noise, or at most a ninth above it. Its sweep is too
  short only if its gate passes a short end at an amplitude where growth ends.

Whenever `choose_resistor` succeeds, these hold as well:

- There's one trial for each resistance, in the order given. Its verdict and its headroom follow from
  its outcomes as described above, and a failed one lists exactly its faulty corners, in order, each
  with exactly its faults.
- A resistor is chosen exactly when some trial passes, and it's the earliest with the most headroom.
- With that resistor, every corner is reported as starting within your limits. Its drive level, its
  reported peak and the power at each of its samples are all within the rating.

Whenever a call fails, a trial or a corner that it names is one of yours. A curve that's refused for too
few points, or for a fault at an index, really has that fault. A call is `Unresolvable` only if a number
overflowed or vanished somewhere in it, or a cycle needed over 100,000 steps, and it's `Canceled` only
if a check for that said so.

Some things are checked on every call instead: your numbers are in range, the computed ones stay finite,
and the envelope never runs backward, is never negative and does reach ninety percent.

## What's only tested

- **The times, amplitudes and swings are right.** Over twenty start-ups, with and without a resistor, a
  kick or a lagging bias, are compared with a plain cycle-by-cycle transient. They agree to 0.5% in time,
  0.1% in amplitude and 0.2% in each swing. Most parts of the model are also compared with closed forms.
- **The gain is below one exactly when the circuit dies away.** On drawn quartz boards, it gives the
  growth of the whole circuit's pole, to 1%.
- **The peak finds any surge between the samples or after them,** and doesn't overstate it. It agrees
  with the transient to 1% on 36 kicked start-ups of one transistor.
- **A corner is said to squeg or ring exactly when it does.** Boards on both sides of each are compared
  with the transient. It's proved only that `simulate_corners` gives neither reason unless a test for it
  failed somewhere in the call.
- **The settled amplitude is the first that the envelope comes to.**
- **Each corner gets exactly what it would get alone,** in a trial too. If several are too extreme, the
  first is named.
- **A sensible board with enough gain gets a time,** and not an error or a stall. A kick doesn't stop or
  delay a plausible inverter, or move its drive level.
- **Some inputs change nothing at all.** These are a kick that's no more than the noise, and the pin
  capacitance when there's no resistor.
- **The smoothing is right.** It's compared with a slow least-squares fit.
- **Bad curves are refused, and good ones aren't refused for lacking a bias point.**

The speeds were only measured by hand. `stet prove --thorough` checks the proofs, and
`stet test --thorough --scripts` runs the tests, including the examples above. slow/transients.sh runs
three more transients. AGENTS.md says where the code is, and NOTES.md has the finer rules.
