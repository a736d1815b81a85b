# Reviews

## 2027-01-07, at 19d12d1

One bug, which is rare, and withholds an answer rather than giving an unsafe one.

Below, a circuit is its gate capacitance, drain capacitance, feedback resistance and pin capacitance,
and a crystal is its R, L, C, shunt and rating. Each curve is measured at 3.3 V and 25 °C, every 10 mV
from ground to the supply, with exponents of 2 and −1.5 and no smoothing. That's also the corner, and
there's no kick or series resistor, unless one is given.

### Bug: a jumper can make a steady board seem to ring at half the frequency

| | A 1.5 MHz board | A 4 MHz board |
|-|-|-|
| Circuit | 11 pF, 11 pF, 2 MΩ, 2.1 pF | 15 pF, 15 pF, 1 MΩ, 4 pF |
| Series resistor | 0.02 Ω | 0.05 Ω |
| Crystal | 16 Ω, 1.632 H, 6.9 fF, 5.7 pF, 100 µW | 40 Ω, 0.2 H, 7.9 fF, 3 pF, 100 µW |
| Curve | 6.2 µA × tanh((V − 1.8) / 0.24) | 100 µA × tanh((V − 1.5) / 0.25) |
| Output resistance | 2.6 MΩ | 1 MΩ |
| Corner | 3.3 V, 25 °C | 2.7 V, 102 °C |
| **Right answer** | Starts in 128.1 ms, at 0.988 µW | Starts in 9.62 ms, at 11.1 µW |
| **The program** | Inconclusive: `Subharmonic` | Inconclusive: `Subharmonic` |

README.md says that `Subharmonic` means cycles that are large and small by turns, and that a jumper
moves the numbers by 2% at most. The right answers are the program's own with no resistor. The first
board also gets 128.1 ms with 1 Ω, and 128.2 ms with 10 Ω, but `Subharmonic` with each of seven values
from 0.001 to 0.5 Ω. A cycle-by-cycle transient of it, without the jumper, starts in 128.1 ms and never
alternates. With the jumper, neither board is inconclusive one degree hotter or colder.

It can cost a choice. For the first board, among just 0.02 Ω, with a least gain of 5, a deadline of
1 s and a least swing of 3 V, the jumper should be chosen. Its trial is undecided, and there's no choice.

It struck 3 of 498 corners of the first board (the others are 3 V at 117 °C, and 3.6 V at −18 °C), and
1 of 1,162 of the second. I never saw it with 1 Ω or more, nor on the bench tool's boards.

### For the owner to decide

README.md or NOTES.md names each of these gaps, so they aren't counted as bugs, but they could hurt.

1. **Should a brief overdrive be flagged, and is a time of zero right when the amplitude then
   collapses?** Take 18 pF, 15 pF, 17 MΩ, 4 pF; a crystal of 68 Ω, 20 mH, 4.95 fF, 1 pF, 10 µW; a curve
   of 100 µA × (exp((V − 1.53) / 0.085) − 1), up to 9 mA; and an output resistance of 800 Ω. A kick of
   0.45 mA is under both the rating and the settled amplitude, and the report is 0 s, 7.1 µW and not
   overdriven. The transient surges to 53 µW, five times the rating, and falls to a third of its settled
   amplitude. It doesn't stay above ninety percent until 2.4 ms. README.md's "40% or more" is what this
   board does with no kick, and hardly prepares a reader for that.
2. **Should a kick whose own power is over the rating be flagged or refused?** For
   `Board::strong_inverter()`, with README.md's choice but a deadline of 1 ms, every resistor is late
   with a kick of 10 µA. With 10 mA typed in its place, 10 kΩ passes and is chosen, though that kick is
   1,500 µW in a 100 µW crystal.
3. **Should "never starts" stand when the kick would start the board?** Give `Board::main_clock()` a
   curve of 2 mA × (max(V − 1.62, 0)² − max(1.68 − V, 0)²) and a kick of 1 mA. Its gain is 0.53, so it
   never starts and isn't overdriven, as the spec says. The transient starts in 0.75 ms, and puts
   1,113 µW into the 300 µW crystal. A choice would still fail it.
4. **Should too wide a smoothing be flagged?** `Board::slow_bias()` at 2 V has a gain of 0.33. With a
   width of 0.2 V, it's reported as starting in 53 ms, with no warning.

### What I tried

All of it went through the Rust crate, from a caller that isn't committed.

- About 3,500 random boards, from 32 kHz to 50 MHz, with five shapes of curve, with and without a
  resistor and a kick. Some 1,650 that start were compared with a transient, to 3% in time and 1.5% in
  amplitude. Nine differed, and in each of those my transient had stopped before it settled.
- About 3,300 more, with one thing changed at a time: kicks around 90% and 100% of the settled amplitude
  and up to 30 times it, a jumper, a noisy sweep, and a gain just over one. That found the bug. There was
  no panic, no error but for a noisy curve, and no call over 3 s.
- Small resistors on 4,700 boards at 16 MHz, and at every degree from −40 to 125 °C on seven boards.
- Thirteen of the inputs, each in wrong units from 1e-300 to 1e290 times too large; amplifiers of up to
  3 S; a sweep of a million points; and a choice with ties, −0, 5e-324 and 1e300 Ω. None went wrong.
- A sweep that's cut ever shorter, with a slow bias. It gave the whole sweep's numbers, or none.
- An absurd kick. 100,000 A makes the board in the first question "squeg", as README.md warns.
