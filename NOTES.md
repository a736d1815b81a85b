# Notes

## Rules that must always hold
1. A corner is reported as never starting, and gets no time, exactly when its small-signal loop gain is
   below one, which is when its circuit dies away from the noise.
2. The start-up time is the first simulated instant at which the envelope reaches ninety percent of
   its settled amplitude.
3. The overdrive flag is set exactly when the computed drive level exceeds the stated rating.
4. I get one result for each corner, in the order I gave them, whichever finishes first. It's exactly
   the one that I'd get by simulating that corner alone, with the trial's resistor if it's in a trial.
5. The time and the amplitude are those of the circuit that I described. If they can't be worked
   out, the corner is inconclusive or I get an error, and never a NaN or a half-finished run that
   looks like a pass.
6. An inconclusive corner can't be read as safe: it has no time, amplitude, swings, drive level, peak
   or overdrive flag.
7. No time or drive level comes from a settled swing past a short end of the sweep.
8. I'm told that a corner rings only if it does. README.md's limits give the one known exception.
9. A corner's envelope, where it has one, begins at the larger of the kick and the noise, at time zero,
   so a kick that's no more than the noise changes nothing.
10. A starting corner's peak is never below its settled drive level, or the power at any sample of its
    envelope.
11. A resistor is chosen only if, with it, every corner starts within my limits, none is inconclusive,
    and no drive level or peak is over the rating. No passing trial has more headroom.

## Other rules
- The kick is the peak current in the motional arm at time zero, and zero means none. It's the same at
  every corner and in every trial, and isn't added to the noise. A negative one is refused.
- The burst isn't simulated, and the rest of the circuit is at rest at time zero.
- A kick at ninety percent of the settled amplitude or more gives a time of zero, even if the amplitude
  then collapses for a while.
- No kick starts a corner whose loop gain is below one.
- A kick that doesn't grow dies away to the first amplitude below it that holds, and settles there.
- An envelope ends where it first reaches 99%, so a kick at or above that is its only sample.
- The series resistor goes from the drain to the crystal. The pin capacitance is the part of the drain
  capacitance on the amplifier's side of it, and the rest goes from the crystal's side to ground.
- The feedback resistor is straight across the amplifier. Only the drain is held between the rails,
  and the drain swing is measured there.
- A series resistance or a pin capacitance is refused if it's negative. So is a pin capacitance that
  isn't below the drain capacitance, or that's zero with a resistance above zero.
- A corner with a resistor takes about a second at most. A tiny one is neither slow nor too extreme.
  But any curve that leaps a thousandfold between two points can take tens of seconds, or be refused
  as too extreme.
- The loop gain is the negative resistance that the crystal's motional arm sees, over the arm's own
  resistance. So it falls again when the transconductance is far too high, and it can be negative.
- The gain and the time are taken at the frequency that the circuit really runs at. The amplifier and the
  resistors pull that from the load resonance, by an amount that changes with the amplitude.
- At another corner, the curve's voltages scale with the supply. Its currents scale with the supply
  and the absolute temperature, each to a power that the caller gives. The corner also moves the
  supply rail and sets the noise. The crystal, the passive parts and the output resistance stay.
- The curve is a smooth line through its points that never overshoots them, and is level beyond them.
- A curve is refused unless it has two points or more, its voltages rise, and its current rises
  through zero just once, between ground and the supply that it was measured at. Other dips are fine.
  The voltages are checked as given, and the currents once they're smoothed.
- Of several faults in a curve, the first is named. But with a smoothing width, a fault in the
  voltages comes before any in the currents, since it leaves nothing sound to smooth.
- A curve is also refused if its currents are so large that smoothing them overflows.
- Two voltages count as the same, so they don't rise, if they're within a ten-millionth of the supply
  that they were measured at, or of the sweep's width if that's less.
- An end of the sweep is short only if it misses the limit by more than a ten-millionth of the supply,
  so 0.165 V of 3.3 V isn't short.
- A corner that stalls does so however short its sweep is.
- A number that isn't finite is refused. So is a part's value, a rating or a supply that isn't above
  zero, a temperature that isn't above absolute zero, and a negative smoothing width.
- A corner that doesn't start has an amplitude, a drive level and a peak of zero, whatever its kick, so
  it's never overdriven.
- A corner whose loop gain isn't below one stalls, and gets no time, if nothing from the noise up to
  the kick grows, or the noise is already at ninety percent of the amplitude that it would settle at.
- A corner that rings at half the frequency is inconclusive, however faintly, and even if that would
  pass on the way up, or on the way down from a kick. Ringing at amplitudes that the kick skips
  doesn't count.
- If the circuit could settle at several amplitudes, the first that the envelope comes to is reported,
  as long as the band beyond it is wider than a step of the simulation, which is 8% of the amplitude.
  The steps are factors of two for as long as the growth rate stays within 0.1% of the first sample's, and
  on the way up, only if that's as close to the noise's.
- If a lagging bias carries the amplitude on to another one, or it's still ringing after 3,000 steps,
  the corner counts as squegging. Two like surges of over a tenth show that sooner.
- With a lagging bias, the envelope may dip on its way up.
- If a corner's numbers overflow, or it has no series resistor and is so fast that a cycle would need
  over 100,000 steps, the whole call fails, and names that corner. Only the part of the curve whose
  currents the circuit could use counts toward that.
- The same input always gives the same reports, since the noise is its mean energy, not a draw.
- If several corners are too extreme, the first of them in the order given is named.
- No corners give no outcomes.

## Rules for choosing a resistor
- Each resistance replaces the circuit's own in one trial, and the trials come in the order given.
- A corner that never starts or stalls has one fault: it doesn't start. One that starts has each of
  these that applies, in this order: too little gain, late, too little drain swing, overdriven, surges.
  It surges if its peak is over the rating and it isn't overdriven. An inconclusive corner can only have
  too little gain. Meeting a limit or the rating exactly is no fault.
- A trial fails if any corner has a fault, and lists each such corner, in order, with all its faults.
  Otherwise it's undecided if any corner is inconclusive, and otherwise it passes.
- A passing trial's headroom is the smaller of its lowest gain over the least gain, and the rating over
  its highest drive level. The one with the most is chosen, and the earliest in a tie.
- If no trial passes, or there are no resistances, there's no choice, which isn't an error.
- No corners are refused. So is a least gain below one, a deadline that isn't above zero, a negative
  least swing or resistance, and a bad curve, even with no resistances.
- A pin capacitance of zero is refused if any resistance to try is above zero. The circuit also has
  to be valid as it's given, though its own resistance isn't tried.
- Canceling fails the whole call. So do numbers that are too extreme, and the first such trial and
  its first such corner are named.
