# Notes

## Rules that must always hold
1. A corner is reported as never starting, and gets no time, exactly when its small-signal loop gain is
   below one, which is when its circuit dies away from the noise.
2. The start-up time is the first simulated instant at which the envelope reaches ninety percent of
   its settled amplitude.
3. The overdrive flag is set exactly when the computed drive level exceeds the stated rating.
4. I get one result for each corner, in the order I gave them, whichever finishes first. It's exactly
   the one that I'd get by simulating that corner alone, with the trial's resistor if it's in a trial.
5. The time and the amplitude are those of the circuit that I described. If they can't be worked
   out, the corner is inconclusive or I get an error, and never a NaN or a half-finished run that
   looks like a pass.
6. An inconclusive corner can't be read as safe: it has no time, amplitude, swings, drive level, peak
   or overdrive flag.
7. No time or drive level comes from a settled swing past a short end of the sweep.
8. I'm told that a corner rings only if it does. README.md's limits give the one known exception.
9. A corner's envelope, where it has one, begins at the larger of the kick and the noise, at time zero,
   so a kick that's no more than the noise changes nothing.
10. A starting corner's peak is never below its settled drive level, or the power at any sample of its
    envelope.
11. A resistor is chosen only if, with it, every corner starts within my limits, none is inconclusive,
    and no drive level or peak is over the rating. No passing trial has more headroom.

## Other rules

### Input
- A number that isn't finite is refused. So is a part's value, a rating or a supply that isn't above
  zero, and a temperature that isn't above absolute zero. A series resistance, a pin capacitance, a kick
  and a smoothing width may be zero, which means none, but not negative.
- The pin capacitance has to be below the drain capacitance, and above zero if there's a resistor.
- A curve is refused unless it has two points or more, its voltages rise, and its current rises
  through zero just once, between ground and the supply that it was measured at. Other dips are fine.
  The voltages are checked as given, and the currents once they're smoothed, which mustn't overflow.
- Of several faults in a curve, the first is named. But with a smoothing width, a fault in the
  voltages comes before any in the currents, since it leaves nothing sound to smooth.
- Two voltages count as the same, so they don't rise, if they're within a ten-millionth of the supply
  that they were measured at, or of the sweep's width if that's less.
- Simulating no corners gives no outcomes.

### The curve
- A point's smoothed current is that of the weighted least-squares line through the points nearer than
  the width, each weighted by one minus its distance over the width. In the middle of an even sweep,
  errors of up to E amps then move the slope by about 2E over the width at most.
- The curve is a smooth line through its points that never overshoots them.
- At another corner, its voltages scale with the supply. Its currents scale with the supply and the
  absolute temperature, each to a power that the caller gives. The corner also moves the supply rail
  and sets the noise, but doesn't change the output resistance.
- An end of the sweep is short only if it misses the limit by more than a ten-millionth of the supply,
  so 0.165 V of 3.3 V isn't short.
- A corner that never starts, stalls, squegs or rings is reported so, however short its sweep is.

### A corner's outcome
- The loop gain is the negative resistance that the crystal's motional arm sees, over the arm's own
  resistance. So it falls again when the transconductance is far too high, and it can be negative.
- The same input always gives the same reports, since the noise is its mean energy, not a draw.
- A corner that doesn't start has no envelope. Its amplitude, swings and drive levels are zero, whatever
  its kick.
- A corner whose loop gain isn't below one stalls if nothing from the noise up to the kick grows, or the
  noise is already at ninety percent of the amplitude that it would settle at.
- An envelope ends where it first reaches 99%, so a kick at or above that is its only sample.
- With a lagging bias, the envelope may dip on its way up. A collapse after it has reached ninety
  percent doesn't change its time.
- A kick that doesn't grow dies away to the first amplitude below it that holds, and settles there.
- If the circuit could settle at several amplitudes, the first that the envelope comes to is reported,
  as long as the band beyond it is wider than a step of the simulation, which is 8% of the amplitude.
  The steps are factors of two for as long as the growth rate stays within 0.1% of the first sample's, and
  on the way up, only if that's as close to the noise's.
- If a lagging bias carries the amplitude on to another one, or it hasn't come to rest after 3,000 steps,
  the corner counts as squegging. Two like surges of over a tenth show that sooner.
- Ringing counts on the way up, once settled and on the way down from a kick, but not at amplitudes that
  the kick skips.
- A corner is too extreme if its numbers overflow, or it has no series resistor and is so fast that a
  cycle would need over 100,000 steps. Only the part of the curve whose currents the circuit could use
  counts toward that.
- A tiny series resistor is neither slow nor too extreme. Apart from the slow boards among README.md's
  limits, a corner with a resistor takes about a second at most.

### Choosing a resistor
- A choice is refused if it has no corners, a least gain below one, a deadline that isn't above zero, or
  a negative least swing or resistance.
- A pin capacitance of zero is refused if any resistance to try is above zero. The circuit also has
  to be valid as it's given, though its own resistance isn't tried.
- No resistances give no trials and no choice, but a bad curve is still refused.
- If several trials are too extreme, the first is named, with its first such corner.
