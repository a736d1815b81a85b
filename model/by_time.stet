// Traces an envelope through time, with a bias that takes time to follow the amplitude. Each
// function is given the envelope for a bias that keeps up, which says where it begins and where it
// settles.

import ./envelope { Envelope, Sample, begins_with, last_fractions, record, started_fraction }
import ./lag { Jacobian, LagState, Stepper }
import ./roots { Unresolvable }

// A bias keeps up if the amplitude's logarithm moves by less than the first of these in its time
// constant, and its lag changes the growth near the end by less than the second. The start-up time
// is then within about 0.3%.
const max_growth_in_lag = 0.1
const max_lag_effect = 0.02

// With a lagging bias, an envelope has settled once its LagState is this small. Most take about a
// hundred steps to get there, and one that rings takes some thirty more each time.
const settled_size = 1e-3
const max_lagging_steps = 3000

// A bias that keeps up has left its resting level behind after this many of its time constants.
const catching_up = 10.0

// A surge whose logarithm peaks above the first of these, and within the second as a fraction of
// the last surge's, would take many times those steps to die away. So there's no need to take them.
const large_surge = 0.1
const same_surge = 1e-3

// The amplitude doesn't come to rest where its growth is zero.
pub data Unsteady {}

// Returns whether a bias with this time constant is quick enough to follow the envelope.
pub fn bias_keeps_up(
  envelope: Envelope,
  time_constant: F64,
  at_rest: Jacobian,
  noise: F64,
) -> Bool {
  // A kick shortens the start, but not the error that a lag makes near its end. So the limits
  // shrink with the share of the climb that's left, unless there's no time to get wrong.
  (start, started) = (envelope.samples[0].amplitude, started_fraction * envelope.settled_amplitude)
  share = if noise < start < started {
    (started / start).ln() / (started / noise).ln()
  } else {
    1.0
  }

  for i in 1..envelope.samples.size {
    (from, to) = (envelope.samples[i - 1], envelope.samples[i])
    rate = (to.amplitude / from.amplitude).ln() / (to.time - from.time)
    if rate * time_constant > share * max_growth_in_lag { return false }
  }

  at_rest.lag_effect() <= share * max_lag_effect
}

// Returns the envelope from `start` again, with a gate that starts at `level` and takes time to
// move. The amplitude may dip on the way up, and overshoot, so it's followed until it has come to
// rest.
pub fn with_lag<E>(
  envelope: Envelope,
  start: F64,
  level: F64,
  slope: fn(LagState) -> LagState fails E,
) -> Envelope fails E | Unresolvable | Unsteady {
  claim if succeeds {
    identical(result.settled_amplitude, envelope.settled_amplitude)
  }

  claim if succeeds { begins_with(result.samples, start) }

  settled = envelope.settled_amplitude
  first = LagState { amplitude: (start / settled).ln(), level }
  var stepper = Stepper.new(first, slope)
  var samples = List<Sample>(), surges = Surges {}, highest = 0.0
  var marks_passed = last_fractions.count(fraction => fraction * settled <= start)
  record(edit samples, 0.0, start)
  for _ in 0..max_lagging_steps {
    step = stepper.advance(slope) else continue
    if surges.repeat_after(stepper.state) { break }
    highest = max(highest, step.highest())

    while last_fractions.get(marks_passed) is some(fraction) {
      // A kick that's within rounding of a mark can have the mark's own logarithm.
      time = if fraction.ln() <= first.amplitude {
        0.0
      } else {
        step.time_of(fraction.ln()) else break
      }

      record(edit samples, time, fraction * settled)
      marks_passed += 1
    }

    if marks_passed < last_fractions.size {
      record(edit samples, stepper.time, stepper.state.amplitude.exp() * settled)
    } else if stepper.state.size() < settled_size {
      return Envelope.new(samples, settled, surge: highest.exp() * settled)
    }
  }

  fail Unsteady {}
}

// Returns the same samples, with any surge that comes before a quick bias has caught up. However
// quick it is, a kick finds the gate at its resting `level`.
pub fn with_first_surge<E>(
  envelope: Envelope,
  level: F64,
  time_constant: F64,
  slope: fn(LagState) -> LagState fails E,
) -> Envelope fails E | Unsteady {
  claim if succeeds {
    identical(result.samples, envelope.samples)
      and identical(result.settled_amplitude, envelope.settled_amplitude)
  }

  first = LagState {
    amplitude: (envelope.samples[0].amplitude / envelope.settled_amplitude).ln(),
    level,
  }

  var stepper = Stepper.new(first, slope), highest = 0.0
  for _ in 0..max_lagging_steps {
    step = stepper.advance(slope) else continue
    has_caught_up = stepper.time > catching_up * time_constant and step.highest() <= highest
    highest = max(highest, step.highest())
    if has_caught_up or stepper.state.size() < settled_size {
      return Envelope.new(
        envelope.samples,
        envelope.settled_amplitude,
        surge: highest.exp() * envelope.settled_amplitude,
      )
    }
  }

  fail Unsteady {}
}

// The peaks of the amplitude's logarithm in its latest two surges above the settled amplitude.
type Surges { last_peak: F64 = 0.0, peak: F64 = 0.0 }

// Takes in the next state, and returns whether it ends a large surge that was just like the last.
fn Surges.repeat_after(edit self, state: LagState) -> Bool {
  @peak = max(@peak, state.amplitude)
  if state.amplitude > 0.0 or @peak == 0.0 { return false }

  is_repeat = @peak > large_surge and @peak.is_near(@last_peak, same_surge * @peak)
  (@last_peak, @peak) = (@peak, 0.0)
  is_repeat
}
