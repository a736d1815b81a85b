# Reviews

Both bugs below have since been fixed, and the owner has settled each question. README.md says what
holds today.

## 2027-01-07, at 19d12d1

One bug, which is rare, and withholds an answer rather than giving an unsafe one.

Below, a circuit is its gate capacitance, drain capacitance, feedback resistance and pin capacitance,
and a crystal is its R, L, C, shunt and rating. Each curve is measured at 3.3 V and 25 °C, every 10 mV
from ground to the supply, with exponents of 2 and −1.5 and no smoothing. That's also the corner, and
there's no kick or series resistor, unless one is given.

### Bug: a jumper can make a steady board seem to ring at half the frequency

| | A 1.5 MHz board | A 4 MHz board |
|-|-|-|
| Circuit | 11 pF, 11 pF, 2 MΩ, 2.1 pF | 15 pF, 15 pF, 1 MΩ, 4 pF |
| Series resistor | 0.02 Ω | 0.05 Ω |
| Crystal | 16 Ω, 1.632 H, 6.9 fF, 5.7 pF, 100 µW | 40 Ω, 0.2 H, 7.9 fF, 3 pF, 100 µW |
| Curve | 6.2 µA × tanh((V − 1.8) / 0.24) | 100 µA × tanh((V − 1.5) / 0.25) |
| Output resistance | 2.6 MΩ | 1 MΩ |
| Corner | 3.3 V, 25 °C | 2.7 V, 102 °C |
| **Right answer** | Starts in 128.1 ms, at 0.988 µW | Starts in 9.62 ms, at 11.1 µW |
| **The program** | Inconclusive: `Subharmonic` | Inconclusive: `Subharmonic` |

README.md says that `Subharmonic` means cycles that are large and small by turns, and that a jumper
moves the numbers by 2% at most. The right answers are the program's own with no resistor. The first
board also gets 128.1 ms with 1 Ω, and 128.2 ms with 10 Ω, but `Subharmonic` with each of seven values
from 0.001 to 0.5 Ω. A cycle-by-cycle transient of it, without the jumper, starts in 128.1 ms and never
alternates. With the jumper, neither board is inconclusive one degree hotter or colder.

It can cost a choice. For the first board, among just 0.02 Ω, with a least gain of 5, a deadline of
1 s and a least swing of 3 V, the jumper should be chosen. Its trial is undecided, and there's no choice.

It struck 3 of 498 corners of the first board (the others are 3 V at 117 °C, and 3.6 V at −18 °C), and
1 of 1,162 of the second. I never saw it with 1 Ω or more, nor on the bench tool's boards.

### For the owner to decide

README.md or NOTES.md names each of these gaps, so they aren't counted as bugs, but they could hurt.

1. **Should a brief overdrive be flagged, and is a time of zero right when the amplitude then
   collapses?** Take 18 pF, 15 pF, 17 MΩ, 4 pF; a crystal of 68 Ω, 20 mH, 4.95 fF, 1 pF, 10 µW; a curve
   of 100 µA × (exp((V − 1.53) / 0.085) − 1), up to 9 mA; and an output resistance of 800 Ω. A kick of
   0.45 mA is under both the rating and the settled amplitude, and the report is 0 s, 7.1 µW and not
   overdriven. The transient surges to 53 µW, five times the rating, and falls to a third of its settled
   amplitude. It doesn't stay above ninety percent until 2.4 ms. README.md's "40% or more" is what this
   board does with no kick, and hardly prepares a reader for that.
2. **Should a kick whose own power is over the rating be flagged or refused?** For
   `Board::strong_inverter()`, with README.md's choice but a deadline of 1 ms, every resistor is late
   with a kick of 10 µA. With 10 mA typed in its place, 10 kΩ passes and is chosen, though that kick is
   1,500 µW in a 100 µW crystal.
3. **Should "never starts" stand when the kick would start the board?** Give `Board::main_clock()` a
   curve of 2 mA × (max(V − 1.62, 0)² − max(1.68 − V, 0)²) and a kick of 1 mA. Its gain is 0.53, so it
   never starts and isn't overdriven, as the spec says. The transient starts in 0.75 ms, and puts
   1,113 µW into the 300 µW crystal. A choice would still fail it.
4. **Should too wide a smoothing be flagged?** `Board::slow_bias()` at 2 V has a gain of 0.33. With a
   width of 0.2 V, it's reported as starting in 53 ms, with no warning.

### What I tried

All of it went through the Rust crate, from a caller that isn't committed.

- About 3,500 random boards, from 32 kHz to 50 MHz, with five shapes of curve, with and without a
  resistor and a kick. Some 1,650 that start were compared with a transient, to 3% in time and 1.5% in
  amplitude. Nine differed, and in each of those my transient had stopped before it settled.
- About 3,300 more, with one thing changed at a time: kicks around 90% and 100% of the settled amplitude
  and up to 30 times it, a jumper, a noisy sweep, and a gain just over one. That found the bug. There was
  no panic, no error but for a noisy curve, and no call over 3 s.
- Small resistors on 4,700 boards at 16 MHz, and at every degree from −40 to 125 °C on seven boards.
- Thirteen of the inputs, each in wrong units from 1e-300 to 1e290 times too large; amplifiers of up to
  3 S; a sweep of a million points; and a choice with ties, −0, 5e-324 and 1e300 Ω. None went wrong.
- A sweep that's cut ever shorter, with a slow bias. It gave the whole sweep's numbers, or none.
- An absurd kick. 100,000 A makes the board in the first question "squeg", as README.md warns.

## 2027-01-07, at 3505b4d, a second look

One more bug. It's rare too, and in every case that I saw, it makes a board look worse than it is.
Boards and curves are written as above.

### Bug: a 2 MHz crystal on a strong inverter gets far too long a time, or "never starts"

The circuit is 12 pF, 12 pF, 470 kΩ, 4 pF. The crystal is 50 Ω, 0.8 H, 8 fF, 2 pF, 100 µW, which has a
Q of 200,000. The curve is 5 mA × tanh((V − 1.65) / 0.5), with an output resistance of 5 kΩ, which is
the bench tool's `inverter(0.01, 0.005, 5e3)`.

| Series resistor | Right answer | The program |
|-|-|-|
| 220 Ω | A gain of 1.50, and starts in 0.851 s | 1.365, and 1.164 s |
| 180 Ω | A gain of 1.22, and starts in 1.92 s | 1.082, and 5.09 s |
| 160 Ω | A gain of 1.08, so it grows from the noise | 0.940, and `NeverStarts` |

The right times are from a cycle-by-cycle transient of the same circuit, with the same curve between
its points, from the noise until it settled. Its amplitudes are the program's, to 0.1%, and with 220 Ω,
steps of under half the length gave the same growth. With 160 Ω, I ran just the first second, in which
the noise grew 11.5 times. Solving for the small-signal circuit's pole gives the same gains, to 0.01.

Rule 5 in NOTES.md says that the time is that of the circuit described. README.md does say that the
crystal is taken to run at its load resonance, but it warns only of 8% in the time, and only with a Q of
10,000 or less. These times are out by 37% and 166%, at twenty times that Q, with no warning.

It can cost a choice. Among just 220 Ω, with a least gain of 1, a deadline of 1 s and a least swing of
3 V, that resistor should be chosen. It fails as `Late`, and there's no choice.

Three random boards, from 8 to 29 MHz and each with a Q over 15,000, were also late, by 5% to 15%. They
had unusual crystals, and feedback resistors of 24 kΩ or less.

### For the owner to decide

README.md or NOTES.md names both of these gaps, so they aren't counted as bugs.

1. **Should a rough sweep with no smoothing be flagged?** It can make a board look better, as well as
   worse. Give `Board::slow_bias()` a feedback resistor of 10 MΩ, at 3 V, and it has a gain of 1.67 and
   starts in 12.4 ms. Swept every 1 mV, with up to 0.3 µA of noise, and read to 1 µA, it got 2.2 and
   8.6 ms. `Board::main_clock()`, swept so, never starts. A width of 0.03 V mends both.
2. **Should a faint ring on the way up cost a corner its answer?** One random 455 kHz board, with a gain
   of 100 and no series resistor, is `Subharmonic` from 20 to 85 °C. Held at a twelfth of its settled
   amplitude, it does alternate, by under 1% of the drain's swing. But its transient goes straight
   through that, and starts cleanly in 6.7 ms.

### What I tried

All of it went through the released Rust crate, from callers that aren't committed. Only the first two
found anything.

- 3,100 random boards with supplies from 1.2 to 12 V, other exponents, six shapes of curve, and sweeps
  that are coarse, uneven or past the rails. Most had a very small or very large feedback resistor.
  About 1,050 that start were compared with a transient, to 3% in time and 2% in amplitude and swings.
  So were ten inconclusive ones: the nine that squeg do so in both, and the tenth is question 2.
- The small-signal pole of 166,000 boards with ordinary quartz, against the gain at load resonance, with
  the extremes then run through the library. 99% agree to 0.6%. The gain at load resonance was never
  over 0.4% too high. The three where it was lowest, by about a tenth, ran at 1 to 2.2 MHz.
- The edge of squegging, beside a transient, with and without a resistor. Feedback of up to 1e15 Ω.
- Sweeps with a meter's errors, merged from a coarse and a fine one, taken twice, or at random voltages,
  with and without smoothing. None was refused or slow.
- The async calls: 1,000 dropped unfinished, 3,000 begun at once, three run by turns, one polled from a
  new thread each time, 20,000 short-lived threads, and a 32 KB stack. No answer changed, and neither
  dropped calls nor threads leaked. On the boards that I timed, no poll took over 14 ms, and no drop 5 ms.
- A million dead corners, and a million resistances, each in under 2 s. 200,000 refused calls leaked nothing.
