// Follows an envelope from a kick or the noise until it settles, given how fast each amplitude
// grows.
//
// It steps the amplitude and works out the time that each step takes, so a start that takes a
// minute costs no more than one that takes a millisecond, and there's no time at which to give up.
// That takes the bias to keep up with the amplitude. Where it can't, the envelope is traced again.

import ./lag { Jacobian, LagState, Stepper }
import ./roots { Point, Unresolvable, finite, has_fallen }

// An oscillator has started once it reaches this fraction of its settled amplitude.
const started_fraction = 0.9

// The last samples are at these fractions, so that one is exactly at the start-up time. They stop
// short of the settled amplitude, which takes forever to reach.
const last_fractions = [started_fraction, 0.93, 0.95, 0.97, 0.98, ended_fraction]
const ended_fraction = 0.99

// The amplitude takes coarse steps while its growth rate is this close to the start's, and then
// fine.
const linear_tolerance = 1e-3
const coarse_step = 2.0
const fine_step = 1.08

const settled_tolerance = 1e-7

// A bias keeps up if the amplitude's logarithm moves by less than the first of these in its time
// constant, and its lag changes the growth near the end by less than the second. The start-up time
// is then within about 0.3%.
const max_growth_in_lag = 0.1
const max_lag_effect = 0.02

// With a lagging bias, an envelope has settled once its LagState is this small. Most take about a
// hundred steps to get there, and one that rings takes some thirty more each time.
const settled_size = 1e-3
const max_lagging_steps = 3000

// A bias that keeps up has left its resting level behind after this many of its time constants.
const catching_up = 10.0

// A surge whose logarithm peaks above the first of these, and within the second as a fraction of
// the last surge's, would take many times those steps to die away. So there's no need to take them.
const large_surge = 0.1
const same_surge = 1e-3

// The amplitude doesn't come to rest where its growth is zero.
pub data Unsteady {}

// The envelope at one simulated instant.
pub data Sample {
  // The seconds since the first sample, which is the kick or the noise.
  time: F64,
  // The peak current in the crystal's motional arm, in amps.
  amplitude: F64,
}

pub type Envelope {
  pub readonly samples: List<Sample>,
  pub readonly settled_amplitude: F64,
  // The highest amplitude that the bias's lag carried it to, which may be after the last sample.
  surge: F64 = 0.0,
}
  claim runs_forward(@samples)
  claim @settled_amplitude > 0.0

// Each sample is finite and not negative, and no time is before an earlier sample's.
spec fn runs_forward(samples: [Sample]) -> Bool {
  every i in 0..samples.size {
    samples[i].time.is_finite()
      and samples[i].amplitude.is_finite()
      and samples[i].time >= 0.0
      and samples[i].amplitude >= 0.0
      and every j in 0..i { samples[j].time <= samples[i].time }
  }
}

// Whether the envelope has reached `level` at `time`, and at no simulated instant before that.
pub spec fn first_reaches(samples: [Sample], level: F64, time: F64) -> Bool {
  (any sample in samples { sample.time == time and sample.amplitude >= level })
    and every sample in samples {
      if sample.amplitude >= level { time <= sample.time }
    }
}

// Whether the envelope begins with the start, at time zero.
pub spec fn begins_with(samples: [Sample], start: F64) -> Bool {
  samples.size > 0 and samples[0].time == 0.0 and identical(samples[0].amplitude, start)
}

// Whether the noise is already at ninety percent of an amplitude, and not above it.
pub spec fn is_in_noise(amplitude: F64, noise: F64) -> Bool {
  opaque
  noise <= amplitude and 0.9 * amplitude <= noise
}

// These steps on floats are only found when they stand alone.
proof fn noise_is_in_noise(noise: F64) {
  require noise > 0.0
  claim is_in_noise(noise, noise)
}

proof fn steps_go_up(amplitude: F64) {
  require amplitude > 0.0
  claim amplitude <= amplitude * coarse_step and amplitude <= amplitude * fine_step
}

proof fn fractions_are_in_order(settled: F64) {
  require settled > 0.0
  claim 0.9 * settled <= 0.99 * settled and 0.99 * settled <= settled
}

proof fn steps_go_down(amplitude: F64) {
  require amplitude > 0.0
  claim amplitude * (1.0 / coarse_step) <= amplitude
  claim 0.9 * amplitude <= amplitude * (1.0 / fine_step) <= amplitude
}

proof fn tenths_keep_order(low: F64, high: F64) {
  require 0.0 < low <= high
  claim 0.9 * low <= 0.9 * high
}

// Whether an amplitude is within a tenth of the settled one, and not above it.
pub spec fn is_just_under(amplitude: F64, settled: F64) -> Bool {
  opaque
  0.9 * settled <= amplitude and amplitude <= settled
}

spec fn is_growing<E>(growth_rate: fn(F64) -> F64 fails E, amplitude: F64) -> Bool {
  growth_rate(amplitude) returns rate and rate > 0.0
}

spec fn stops_in_noise<E>(noise: F64, growth_rate: fn(F64) -> F64 fails E) -> Bool {
  any amplitude: F64 {
    is_in_noise(amplitude, noise) and has_fallen(growth_rate, amplitude)
  }
}

// Returns the time of the first sample that has reached ninety percent of the settled amplitude.
pub fn Envelope.startup_time(self) -> F64 {
  claim first_reaches(@samples, 0.9 * @settled_amplitude, result)
  claim result.is_finite() and result >= 0.0

  threshold = started_fraction * @settled_amplitude
  first = @samples.first_where(sample => sample.amplitude >= threshold)
    else panic("`trace` and `with_lag` put a sample at the threshold")
  first.time
}

// Returns the highest amplitude from time zero until it has settled.
pub fn Envelope.peak_amplitude(self) -> F64 {
  claim @settled_amplitude <= result
  claim every sample in @samples { 0.0 <= sample.amplitude <= result }

  var peak = if @surge > @settled_amplitude { @surge } else { @settled_amplitude }
  for sample in @samples { peak = max(peak, sample.amplitude) }
  peak
}

// Returns the envelope from `start`, which is the noise or a larger kick, or none if it doesn't
// settle clear of the noise. The `growth_rate` of an amplitude is its relative growth per second.
// It calls `pause` before it asks for each one, so that `growth_rate` needs no effects, and claims
// can call it.
pub fn trace<E>(
  noise: F64,
  start: F64,
  growth_rate: fn(F64) -> F64 fails E,
  pause: fn() fails E,
) -> Envelope? fails E | Unresolvable {
  require 0.0 < noise <= start

  claim if succeeds and result is some(envelope) {
    has_fallen(growth_rate, envelope.settled_amplitude)
  }

  claim if succeeds and result is some(envelope) {
    any amplitude: F64 {
      is_just_under(amplitude, envelope.settled_amplitude) and is_growing(growth_rate, amplitude)
    }
  }

  claim if succeeds and result is some(envelope) and start < 0.99 * envelope.settled_amplitude {
    growth_rate(start) > 0.0 and growth_rate(0.99 * envelope.settled_amplitude) > 0.0
  }

  claim if succeeds and result is some(envelope) {
    noise < 0.9 * envelope.settled_amplitude <= 0.99 * envelope.settled_amplitude
  }

  claim if succeeds and result is some(envelope) { begins_with(envelope.samples, start) }
  claim if succeeds and result is none { stops_in_noise(noise, growth_rate) }

  // In each Point, x is an amplitude and y is its growth rate. Those in `growing` are in order.
  var (growing, ceiling) = climb(noise, start, growth_rate, pause)
  if growing.is_empty() {
    (below, above) = descend(noise, ceiling, growth_rate, pause) else {
      proof noise_is_in_noise(noise)
      prove is_in_noise(noise, noise) and has_fallen(growth_rate, noise)
      prove stops_in_noise(noise, growth_rate)

      return none
    }

    growing.push(below)
    ceiling = above
  }

  loop {
    invariant has_fallen(growth_rate, ceiling.x)
    invariant growing.size > 0
    invariant every point in growing { noise <= point.x and is_growing(growth_rate, point.x) }
    invariant if growth_rate(start) > 0.0 {
      identical(growing[0].x, start) and every point in growing { start <= point.x }
    } else {
      ceiling.x <= start and every point in growing { 0.9 * ceiling.x <= point.x }
    }

    highest = growing[growing.size - 1]
    (_, settled) =
      roots.bracket(highest, ceiling, highest.x * settled_tolerance, growth_rate, pause)
    prove noise <= highest.x and highest.x <= settled and settled <= ceiling.x
    prove has_fallen(growth_rate, settled)
    proof fractions_are_in_order(settled)
    proof tenths_keep_order(settled, ceiling.x)
    if started_fraction * settled <= noise {
      prove is_in_noise(settled, noise)
      prove stops_in_noise(noise, growth_rate)

      return none
    }

    if ended_fraction * settled <= start {
      prove is_just_under(highest.x, settled) and is_growing(growth_rate, highest.x)
      return Envelope {
        samples: [Sample { time: 0.0, amplitude: start }],
        settled_amplitude: settled,
      }
    }

    tail = probe_tail(start, settled, growth_rate, pause)
    stuck = tail.first_where(point => point.y <= 0.0) else {
      prove is_just_under(0.99 * settled, settled) and is_growing(growth_rate, 0.99 * settled)
      growing.retain(point => point.x < tail[0].x)
      return Envelope { samples: timed(growing + tail), settled_amplitude: settled }
    }

    // The climb stepped over a narrow band that doesn't grow, and the envelope stops there instead.
    prove stuck.x > start
    ceiling = stuck
    growing.retain(point => point.x < ceiling.x)
  }
}

// Returns whether a bias with this time constant is quick enough to follow the envelope.
pub fn Envelope.is_followed_by(self, time_constant: F64, at_rest: Jacobian, noise: F64) -> Bool {
  // A kick shortens the start, but not the error that a lag makes near its end. So the limits
  // shrink with the share of the climb that's left, unless there's no time to get wrong.
  (start, started) = (@samples[0].amplitude, started_fraction * @settled_amplitude)
  share = if noise < start < started {
    (started / start).ln() / (started / noise).ln()
  } else {
    1.0
  }

  for i in 1..@samples.size {
    (from, to) = (@samples[i - 1], @samples[i])
    rate = (to.amplitude / from.amplitude).ln() / (to.time - from.time)
    if rate * time_constant > share * max_growth_in_lag { return false }
  }

  at_rest.lag_effect() <= share * max_lag_effect
}

// Returns the envelope from `start` again, with a gate that starts at `level` and takes time to
// move. The amplitude may dip on the way up, and overshoot, so it's followed until it has come to
// rest.
pub fn Envelope.with_lag<E>(
  self,
  start: F64,
  level: F64,
  slope: fn(LagState) -> LagState fails E,
) -> Envelope fails E | Unresolvable | Unsteady {
  claim if succeeds { identical(result.settled_amplitude, @settled_amplitude) }
  claim if succeeds { begins_with(result.samples, start) }

  settled = @settled_amplitude
  first = LagState { amplitude: (start / settled).ln(), level }
  var stepper = Stepper.new(first, slope)
  var samples = List<Sample>(), surges = Surges {}, highest = 0.0
  var marks_passed = last_fractions.count(fraction => fraction * settled <= start)
  record(edit samples, 0.0, start)
  for _ in 0..max_lagging_steps {
    step = stepper.advance(slope) else continue
    if surges.repeat_after(stepper.state) { break }
    highest = max(highest, step.highest())

    while last_fractions.get(marks_passed) is some(fraction) {
      // A kick that's within rounding of a mark can have the mark's own logarithm.
      time = if fraction.ln() <= first.amplitude {
        0.0
      } else {
        step.time_of(fraction.ln()) else break
      }

      record(edit samples, time, fraction * settled)
      marks_passed += 1
    }

    if marks_passed < last_fractions.size {
      record(edit samples, stepper.time, stepper.state.amplitude.exp() * settled)
    } else if stepper.state.size() < settled_size {
      return Envelope { samples, settled_amplitude: settled, surge: highest.exp() * settled }
    }
  }

  fail Unsteady {}
}

// Returns the same samples, with any surge that comes before a quick bias has caught up. However
// quick it is, a kick finds the gate at its resting `level`.
pub fn Envelope.with_first_surge<E>(
  take self,
  level: F64,
  time_constant: F64,
  slope: fn(LagState) -> LagState fails E,
) -> Envelope fails E | Unsteady {
  claim if succeeds {
    identical(result.samples, @samples) and identical(result.settled_amplitude, @settled_amplitude)
  }

  first = LagState { amplitude: (@samples[0].amplitude / @settled_amplitude).ln(), level }
  var stepper = Stepper.new(first, slope), highest = 0.0
  for _ in 0..max_lagging_steps {
    step = stepper.advance(slope) else continue
    has_caught_up = stepper.time > catching_up * time_constant and step.highest() <= highest
    highest = max(highest, step.highest())
    if has_caught_up or stepper.state.size() < settled_size {
      return Envelope { ..self, surge: highest.exp() * @settled_amplitude }
    }
  }

  fail Unsteady {}
}

// The peaks of the amplitude's logarithm in its latest two surges above the settled amplitude.
type Surges { last_peak: F64 = 0.0, peak: F64 = 0.0 }

// Takes in the next state, and returns whether it ends a large surge that was just like the last.
fn Surges.repeat_after(edit self, state: LagState) -> Bool {
  @peak = max(@peak, state.amplitude)
  if state.amplitude > 0.0 or @peak == 0.0 { return false }

  is_repeat = @peak > large_surge and @peak.is_near(@last_peak, same_surge * @peak)
  (@last_peak, @peak) = (@peak, 0.0)
  is_repeat
}

fn probe<E>(amplitude: F64, growth_rate: fn(F64) -> F64 fails E, pause: fn() fails E) -> Point
    fails E | Unresolvable {
  claim if succeeds { identical(result.x, amplitude) and result.x.is_finite() }
  claim if succeeds {
    identical(result.y, growth_rate(amplitude)) and result.y.is_finite()
  }

  pause()
  Point { x: finite(amplitude), y: finite(growth_rate(amplitude)) }
}

// Probes each of the last fractions of a settled amplitude that's above `start`.
fn probe_tail<E>(
  start: F64,
  settled: F64,
  growth_rate: fn(F64) -> F64 fails E,
  pause: fn() fails E,
) -> List<Point> fails E | Unresolvable {
  claim if succeeds and start < 0.99 * settled {
    result.size > 0 and identical(result[result.size - 1].x, 0.99 * settled)
  }

  claim if succeeds {
    every point in result { start < point.x }
  }

  claim if succeeds {
    every point in result {
      identical(point.y, growth_rate(point.x)) and point.y.is_finite()
    }
  }

  var tail = List<Point>()
  for fraction in last_fractions {
    invariant every point in tail { start < point.x }
    invariant every point in tail {
      identical(point.y, growth_rate(point.x)) and point.y.is_finite()
    }

    if start < fraction * settled { tail.push(probe(fraction * settled, growth_rate, pause)) }
  }

  tail
}

// Steps up from `start`. Returns the amplitudes that grow, and the first one that doesn't.
fn climb<E>(
  noise: F64,
  start: F64,
  growth_rate: fn(F64) -> F64 fails E,
  pause: fn() fails E,
) -> (List<Point>, Point) fails E | Unresolvable {
  require start > 0.0

  claim if succeeds {
    every point in result.0 { start <= point.x and is_growing(growth_rate, point.x) }
  }

  claim if succeeds { has_fallen(growth_rate, result.1.x) }
  claim if succeeds { growth_rate(start).is_finite() }
  claim if succeeds {
    if growth_rate(start) > 0.0 {
      result.0.size > 0 and identical(result.0[0].x, start)
    } else {
      result.0.is_empty() and identical(result.1.x, start)
    }
  }

  first = probe(start, growth_rate, pause)
  var growing = List<Point>(), point = first

  // A kick may be past the linear part, and then only by chance does twice as much grow as fast.
  var is_linear = start == noise or grows_like(probe(noise, growth_rate, pause), first)
  while point.y > 0.0 {
    invariant identical(point.y, growth_rate(point.x)) and point.y.is_finite()
    invariant start <= point.x and every earlier in growing { start <= earlier.x }
    invariant if growing.is_empty() {
      identical(point, first)
    } else {
      first.y > 0.0 and identical(growing[0].x, start)
    }

    growing.push(point)
    proof steps_go_up(point.x)
    if is_linear {
      far = probe(point.x * coarse_step, growth_rate, pause)
      is_linear = grows_like(far, first)
      if is_linear { point = far }
    }

    if not is_linear { point = probe(point.x * fine_step, growth_rate, pause) }
  }

  (growing, point)
}

// Steps down from an amplitude that doesn't grow. Returns the first one that does and the step
// above it, or none if it gets down to the noise without one.
fn descend<E>(
  noise: F64,
  first: Point,
  growth_rate: fn(F64) -> F64 fails E,
  pause: fn() fails E,
) -> (Point, Point)? fails E | Unresolvable {
  require 0.0 < noise <= first.x
  proved require has_fallen(growth_rate, first.x)

  claim if succeeds and result is none { has_fallen(growth_rate, noise) }
  claim if succeeds and result is some((below, above)) {
    is_growing(growth_rate, below.x) and has_fallen(growth_rate, above.x)
  }

  claim if succeeds and result is some((below, above)) {
    noise <= below.x and 0.9 * above.x <= below.x and above.x <= first.x
  }

  var point = first
  while noise < point.x * (1.0 / coarse_step) {
    invariant noise <= point.x <= first.x and has_fallen(growth_rate, point.x)

    proof steps_go_down(point.x)
    far = probe(point.x * (1.0 / coarse_step), growth_rate, pause)
    if not (far.y < 0.0 and grows_like(far, first)) { break }
    point = far
  }

  while noise < point.x {
    invariant noise <= point.x <= first.x and has_fallen(growth_rate, point.x)

    proof steps_go_down(point.x)
    below = probe(max(point.x * (1.0 / fine_step), noise), growth_rate, pause)
    if below.y > 0.0 { return (below, point) }
    point = below
  }

  none
}

fn grows_like(point: Point, first: Point) -> Bool {
  point.y.is_near(first.y, linear_tolerance * first.y.abs())
}

fn timed(points: [Point]) -> List<Sample> fails Unresolvable {
  claim if succeeds { runs_forward(result) }
  claim if succeeds and points.size > 0 { begins_with(result, points[0].x) }

  var samples = List<Sample>(), time = 0.0
  for i, point in points {
    if i > 0 { time += seconds_between(points[i - 1], point) }
    record(edit samples, time, point.x)
  }

  samples
}

fn record(edit samples: List<Sample>, time: F64, amplitude: F64) fails Unresolvable {
  require not (amplitude < 0.0)

  claim if runs_forward(old samples) { runs_forward(samples) }
  claim if succeeds {
    identical(samples, old samples + [Sample { time, amplitude }])
  }

  latest = samples.last()?.time else 0.0
  if finite(time) < latest { panic("each step takes time") }
  samples.push(Sample { time, amplitude: finite(amplitude) })
}

// This is exact if the growth rate is a straight line against the amplitude's logarithm, so it
// holds up near the settled amplitude, where the rate falls toward zero.
fn seconds_between(from: Point, to: Point) -> F64 {
  mean_rate = if to.y.is_near(from.y, 1e-6 * from.y) {
    (from.y + to.y) / 2.0
  } else {
    (to.y - from.y) / (to.y / from.y).ln()
  }

  (to.x / from.x).ln() / mean_rate
}
