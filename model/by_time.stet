// Traces an envelope through time, with a bias that takes time to follow the amplitude. Each
// function is given the envelope for a bias that keeps up, which says where it begins and where it
// settles.

import ./envelope { Envelope, Sample, begins_with, last_fractions, record, started_fraction }
import ./lag { Jacobian, LagState, Step, Stepper }
import ./reason { Reason }
import ./roots { Unresolvable }

// A bias keeps up if the amplitude's logarithm moves by less than the first of these in its time
// constant, and its lag changes the growth near the end by less than the second. The start-up time
// is then within about 0.3%.
const max_growth_in_lag = 0.1
const max_lag_effect = 0.02

// With a lagging bias, an envelope has settled once its LagState is this small. Most take about a
// hundred steps to get there, and one that rings takes some thirty more each time.
const settled_size = 1e-3
const max_lagging_steps = 3000

// A bias that keeps up has left its resting level behind after this many of its time constants.
const catching_up = 10.0

// A surge whose logarithm peaks above the first of these, and within the second as a fraction of
// the last surge's, would take many times those steps to die away, so it counts as squegging.
const large_surge = 0.1
const same_surge = 1e-3

// How an oscillator's bias follows its amplitude.
pub data Bias {
  // In seconds.
  time_constant: F64,
  // The gate's level at time zero, as a LagState measures it.
  resting_level: F64,
  // How the level and the amplitude react to each other once they've settled.
  at_rest: Jacobian,
}

// Returns the envelope with whatever the bias's lag adds to it. Any amplitude from `unsustainable`
// up can only die away.
pub fn with_bias<E>(
  take envelope: Envelope,
  bias: Bias,
  noise: F64,
  unsustainable: F64,
  slope: fn(LagState) -> LagState fails E,
) -> Envelope fails E | Unresolvable | Reason {
  if not bias_keeps_up(envelope, bias.time_constant, bias.at_rest, noise) {
    return with_lag(envelope, bias.resting_level, slope)
  }

  // Only a kick can get ahead of a quick bias, since the resting level already suits the noise. But
  // an unsustainable one dies away wherever the bias is, so it's its own peak.
  can_surge = noise < envelope.start() < unsustainable
  if not can_surge { return envelope }
  with_first_surge(envelope, bias.resting_level, bias.time_constant, slope)
}

// Returns whether a bias with this time constant is quick enough to follow the envelope.
fn bias_keeps_up(envelope: Envelope, time_constant: F64, at_rest: Jacobian, noise: F64) -> Bool {
  // A kick shortens the start, but not the error that a lag makes near its end. So the limits
  // shrink with the share of the climb that's left, unless there's no time to get wrong.
  (start, started) = (envelope.start(), started_fraction * envelope.settled_amplitude)
  share = if noise < start < started {
    (started / start).ln() / (started / noise).ln()
  } else {
    1.0
  }

  for i in 1..envelope.samples.size {
    (from, to) = (envelope.samples[i - 1], envelope.samples[i])
    rate = (to.amplitude / from.amplitude).ln() / (to.time - from.time)
    if rate * time_constant > share * max_growth_in_lag { return false }
  }

  at_rest.lag_effect() <= share * max_lag_effect
}

// Traces the envelope again, with a gate that starts at `level` and takes time to move. The
// amplitude may dip on the way up, and surge, so it's followed until it has come to rest.
fn with_lag<E>(envelope: Envelope, level: F64, slope: fn(LagState) -> LagState fails E) -> Envelope
    fails E | Unresolvable | Reason {
  claim if succeeds {
    identical(result.settled_amplitude, envelope.settled_amplitude)
  }

  claim if succeeds { begins_with(result.samples, envelope.samples[0].amplitude) }

  (start, settled) = (envelope.start(), envelope.settled_amplitude)
  var course = Course.new(envelope, level, slope), detector = SquegDetector {}
  var marks_passed = last_fractions.count(fraction => fraction * settled <= start)
  var samples = List<Sample>()
  record(edit samples, 0.0, start)
  loop {
    step = course.advance(slope)
    if detector.is_tripped_by(course.stepper.state) { fail Reason.squegs }

    while last_fractions.get(marks_passed) is some(fraction) {
      // A kick that's within rounding of a mark can have the mark's own logarithm.
      time = if fraction.ln() <= (start / settled).ln() {
        0.0
      } else {
        step.time_of(fraction.ln()) else break
      }

      record(edit samples, time, fraction * settled)
      marks_passed += 1
    }

    if marks_passed < last_fractions.size {
      record(edit samples, course.stepper.time, course.amplitude())
    } else if course.is_at_rest() {
      return Envelope.new(samples, settled).with_surge(course.surge())
    }
  }
}

// Returns the same samples, with any surge that comes before a quick bias has caught up. However
// quick it is, a kick finds the gate at its resting `level`.
fn with_first_surge<E>(
  take envelope: Envelope,
  level: F64,
  time_constant: F64,
  slope: fn(LagState) -> LagState fails E,
) -> Envelope fails E | Reason {
  claim if succeeds {
    identical(result.samples, envelope.samples)
      and identical(result.settled_amplitude, envelope.settled_amplitude)
  }

  var course = Course.new(envelope, level, slope)
  loop {
    highest_before = course.highest
    step = course.advance(slope)
    has_caught_up =
      course.stepper.time > catching_up * time_constant and step.highest() <= highest_before
    if has_caught_up or course.is_at_rest() { return envelope.with_surge(course.surge()) }
  }
}

// An amplitude and a gate level, on their way from an envelope's first sample to where it settles.
type Course {
  stepper: Stepper,
  settled_amplitude: F64,
  // The highest that the amplitude's logarithm has been, or zero if it hasn't surged.
  highest: F64 = 0.0,
  tries_left: Size = max_lagging_steps,
}

fn Course.new<E>(envelope: Envelope, level: F64, slope: fn(LagState) -> LagState fails E) -> Course
    fails E {
  first = LagState { amplitude: (envelope.start() / envelope.settled_amplitude).ln(), level }
  Course { stepper: Stepper.new(first, slope), settled_amplitude: envelope.settled_amplitude }
}

// Takes the next step, or fails if the course has gone on too long without coming to rest.
fn Course.advance<E>(edit self, slope: fn(LagState) -> LagState fails E) -> Step fails E | Reason {
  while @tries_left > 0 {
    @tries_left -= 1
    step = @stepper.advance(slope) else continue
    @highest = max(@highest, step.highest())
    return step
  }

  fail Reason.squegs
}

fn Course.amplitude(self) -> F64 { @stepper.state.amplitude.exp() * @settled_amplitude }

// Returns the highest amplitude so far, or the settled one if that's higher.
fn Course.surge(self) -> F64 { @highest.exp() * @settled_amplitude }

fn Course.is_at_rest(self) -> Bool { @stepper.state.size() < settled_size }

// Tells squegging from a surge that dies away. It keeps the peaks of the amplitude's logarithm in
// its latest two surges.
type SquegDetector { last_peak: F64 = 0.0, peak: F64 = 0.0 }

// Takes in the next state, and returns whether it ends a large surge that was just like the last.
fn SquegDetector.is_tripped_by(edit self, state: LagState) -> Bool {
  @peak = max(@peak, state.amplitude)
  if state.amplitude > 0.0 or @peak == 0.0 { return false }

  is_repeat = @peak > large_surge and @peak.is_near(@last_peak, same_surge * @peak)
  (@last_peak, @peak) = (@peak, 0.0)
  is_repeat
}
