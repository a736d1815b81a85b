# Notes

## Open questions
- **Which circuit?** SPEC.md names none. This is a Pierce oscillator: an inverting amplifier with
  the crystal and a feedback resistor across it, and a capacitor from each side to ground. It has no
  series resistor to limit the drive.
- **How does a corner change the circuit?** SPEC.md doesn't say. Here it rescales the amplifier's
  curve, moves the supply rail and sets the thermal noise. The crystal and the passive parts stay as
  given, so give the crystal's worst-case resistance.
- **What if the loop gain isn't below one, but the noise still doesn't grow?** That happens at a
  gain of one, or within rounding of it. Such a corner is reported as stalling, and gets no time.

## Rules that must always hold
1. A corner whose small-signal loop gain is below one is reported as never starting, and never gets
   a time. No other corner is reported as never starting.
2. The start-up time is the first simulated instant at which the envelope reaches ninety percent of
   its settled amplitude.
3. The overdrive flag is set exactly when the computed drive level exceeds the stated rating.
4. I get one result for each corner, in the order I gave them, whichever finishes first.
5. The time and the amplitude are those of the circuit that I described. If they can't be worked
   out, I get an error, and never a NaN or a half-finished run that looks like a pass.
