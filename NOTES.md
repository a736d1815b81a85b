# Notes

## Open questions
- **Which circuit?** SPEC.md names none. This is a Pierce oscillator: an inverting amplifier with
  the crystal and a feedback resistor across it, and a capacitor from each side to ground. It has no
  series resistor to limit the drive.
- **How does a corner change the circuit?** SPEC.md doesn't say. Here it rescales the amplifier's
  curve, moves the supply rail and sets the thermal noise. The crystal, the passive parts and
  the amplifier's output resistance stay as given, so give the crystal's worst-case resistance.
- **What if the loop gain isn't below one, but the noise still doesn't grow?** That happens at a
  gain of one, or within rounding of it. Such a corner is reported as stalling, and gets no time.
- **What if a corner starts, but never settles?** With a slow enough bias, the amplitude surges and
  collapses again and again (it squegs). There's no settled amplitude, and a report with no drive
  level would look safe, so by rule 5 the whole call fails with `never_settles`, and names that
  corner. An outcome of its own would keep the other corners' reports, if you'd rather have that.
- **What if a corner rings at half the crystal's frequency?** With a small feedback resistor and a
  lopsided amplifier, the cycles can be large and small by turns (a subharmonic). That isn't
  simulated, and the amplitude can be a fifth of what a repeating cycle would give, so by rule 5 the
  whole call fails with `subharmonic`. It does so even if the ringing would pass on the way up and
  barely change the time. Simulating it would give those boards a report, at some cost in time.
- **Should a sweep that stops short be refused?** The curve is taken to be level beyond its ends. A
  sweep of only 50 mV each side of the bias gave 0.21 mW for a board that takes 1.56 mW, so it passed
  a rating of 0.3 mW. The call could fail when the gate swings past an end that's inside the rails,
  but that would also refuse a curve that's given by just its two knees.
- **Should a noisy sweep be smoothed?** It's taken at its word. Steps of 1 mV, read to 1 uA, made a
  board with a gain of 1.65 never start. Noise of 1% made one settle at under a hundredth of its
  amplitude. Smoothing needs a width, which the caller would have to give.
- **Should an overshoot count as overdrive?** The flag follows the settled drive level, as SPEC.md
  says. With a lagging bias, the power can briefly be 40% or more above that.
- **Do ceramic resonators, or a chip's input diodes, matter?** Neither is modeled closely. README.md
  says how far out that can put a report.

## Rules that must always hold
1. A corner whose small-signal loop gain is below one is reported as never starting, and never gets
   a time. No other corner is reported as never starting.
2. The start-up time is the first simulated instant at which the envelope reaches ninety percent of
   its settled amplitude.
3. The overdrive flag is set exactly when the computed drive level exceeds the stated rating.
4. I get one result for each corner, in the order I gave them, whichever finishes first.
5. The time and the amplitude are those of the circuit that I described. If they can't be worked
   out, I get an error, and never a NaN or a half-finished run that looks like a pass.

## Other rules
- The loop gain is the negative resistance that the crystal's motional arm sees, over the arm's own
  resistance. So it falls again when the transconductance is far too high, and it can be negative.
- At another corner, the curve's voltages scale with the supply. Its currents scale with the supply
  and the absolute temperature, each to a power that the caller gives.
- The curve is a smooth line through its points that never overshoots them, and is level beyond them.
- A curve is refused unless it has two points or more, its voltages rise, and its current rises
  through zero just once, between ground and the supply that it was measured at. Other dips are fine.
- Two voltages count as the same, so they don't rise, if they're within a ten-millionth of the supply
  that they were measured at, or of the sweep's width if that's less.
- A number that isn't finite is refused. So is a part's value, a rating or a supply that isn't above
  zero, and a temperature that isn't above absolute zero.
- A corner that doesn't start has no amplitude and no drive level, so it's never overdriven.
- A corner also stalls if the noise is already at ninety percent of the amplitude it would settle at.
- If the circuit could settle at several amplitudes, the lowest is reported, as long as the band
  above it that dies away is wider than a step of the simulation, which is 8% of the amplitude.
  The steps are doublings for as long as the growth rate stays within 0.1% of the noise's.
- If a lagging bias carries the amplitude on to a higher one, or it's still ringing after 3,000 steps,
  the corner counts as never settling.
- With a lagging bias, the envelope may dip on its way up. It still ends where it first reaches 99%.
- If a corner's numbers overflow, or its circuit is so fast that a cycle would need over 100,000
  steps, the whole call fails, and names that corner. Only the part of the curve whose currents the
  circuit could use counts toward that.
- The same input always gives the same reports, since the kick is the noise's mean energy, not a draw.
- If several corners fail, the first of them in the order given is named.
- No corners give no reports.
