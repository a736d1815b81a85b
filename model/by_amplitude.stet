// Traces an envelope from a kick or the noise until it settles, given how fast each amplitude
// grows.
//
// It steps the amplitude and works out the time that each step takes, so a start that takes a
// minute costs no more than one that takes a millisecond, and there's no time at which to give up.
// That takes the bias to keep up with the amplitude. Where it can't, by_time.stet traces it again.

part proofs/floats

import ./envelope {
  Envelope, Sample, begins_with, ended_fraction, last_fractions, record, runs_forward,
  started_fraction,
}
import ./roots { Point, Unresolvable, finite, has_fallen }

// The amplitude takes coarse steps while its growth rate is this close to the start's, and then
// fine.
const linear_tolerance = 1e-3
const coarse_step = 2.0
const fine_step = 1.08

const settled_tolerance = 1e-7

// Whether the noise is already at ninety percent of an amplitude, and not above it.
pub spec fn is_in_noise(amplitude: F64, noise: F64) -> Bool {
  opaque
  noise <= amplitude and 0.9 * amplitude <= noise
}

// Whether an amplitude is within a tenth of the settled one, and not above it.
pub spec fn is_just_under(amplitude: F64, settled: F64) -> Bool {
  opaque
  0.9 * settled <= amplitude and amplitude <= settled
}

spec fn is_growing<E>(growth_rate: fn(F64) -> F64 fails E, amplitude: F64) -> Bool {
  growth_rate(amplitude) returns rate and rate > 0.0
}

spec fn stops_in_noise<E>(noise: F64, growth_rate: fn(F64) -> F64 fails E) -> Bool {
  any amplitude: F64 {
    is_in_noise(amplitude, noise) and has_fallen(growth_rate, amplitude)
  }
}

// Returns the envelope from `start`, which is the noise or a larger kick, or none if it doesn't
// settle clear of the noise. The `growth_rate` of an amplitude is its relative growth per second.
// It calls `pause` before it asks for each one, so that `growth_rate` needs no effects, and claims
// can call it.
pub fn trace<E>(
  noise: F64,
  start: F64,
  growth_rate: fn(F64) -> F64 fails E,
  pause: fn() fails E,
) -> Envelope? fails E | Unresolvable {
  require 0.0 < noise <= start

  claim if succeeds and result is some(envelope) {
    has_fallen(growth_rate, envelope.settled_amplitude)
  }

  claim if succeeds and result is some(envelope) {
    any amplitude: F64 {
      is_just_under(amplitude, envelope.settled_amplitude) and is_growing(growth_rate, amplitude)
    }
  }

  claim if succeeds and result is some(envelope) and start < 0.99 * envelope.settled_amplitude {
    growth_rate(start) > 0.0 and growth_rate(0.99 * envelope.settled_amplitude) > 0.0
  }

  claim if succeeds and result is some(envelope) {
    noise < 0.9 * envelope.settled_amplitude <= 0.99 * envelope.settled_amplitude
  }

  claim if succeeds and result is some(envelope) { begins_with(envelope.samples, start) }
  claim if succeeds and result is none { stops_in_noise(noise, growth_rate) }

  // In each Point, x is an amplitude and y is its growth rate. Those in `growing` are in order.
  var (growing, ceiling) = climb(noise, start, growth_rate, pause)
  if growing.is_empty() {
    (below, above) = descend(noise, ceiling, growth_rate, pause) else {
      proof noise_is_in_noise(noise)
      prove is_in_noise(noise, noise) and has_fallen(growth_rate, noise)
      prove stops_in_noise(noise, growth_rate)

      return none
    }

    growing.push(below)
    ceiling = above
  }

  loop {
    invariant has_fallen(growth_rate, ceiling.x)
    invariant growing.size > 0
    invariant every point in growing { noise <= point.x and is_growing(growth_rate, point.x) }
    invariant if growth_rate(start) > 0.0 {
      identical(growing[0].x, start) and every point in growing { start <= point.x }
    } else {
      ceiling.x <= start and every point in growing { 0.9 * ceiling.x <= point.x }
    }

    highest = growing[growing.size - 1]
    (_, settled) =
      roots.bracket(highest, ceiling, highest.x * settled_tolerance, growth_rate, pause)
    prove noise <= highest.x and highest.x <= settled and settled <= ceiling.x
    prove has_fallen(growth_rate, settled)
    proof fractions_are_in_order(settled)
    proof tenths_keep_order(settled, ceiling.x)
    if started_fraction * settled <= noise {
      prove is_in_noise(settled, noise)
      prove stops_in_noise(noise, growth_rate)

      return none
    }

    if ended_fraction * settled <= start {
      prove is_just_under(highest.x, settled) and is_growing(growth_rate, highest.x)
      return Envelope.new([Sample { time: 0.0, amplitude: start }], settled)
    }

    tail = probe_tail(start, settled, growth_rate, pause)
    stuck = tail.first_where(point => point.y <= 0.0) else {
      prove is_just_under(0.99 * settled, settled) and is_growing(growth_rate, 0.99 * settled)
      growing.retain(point => point.x < tail[0].x)
      return Envelope.new(timed(growing + tail), settled)
    }

    // The climb stepped over a narrow band that doesn't grow, and the envelope stops there instead.
    prove stuck.x > start
    ceiling = stuck
    growing.retain(point => point.x < ceiling.x)
  }
}

fn probe<E>(amplitude: F64, growth_rate: fn(F64) -> F64 fails E, pause: fn() fails E) -> Point
    fails E | Unresolvable {
  claim if succeeds { identical(result.x, amplitude) and result.x.is_finite() }
  claim if succeeds {
    identical(result.y, growth_rate(amplitude)) and result.y.is_finite()
  }

  pause()
  Point { x: finite(amplitude), y: finite(growth_rate(amplitude)) }
}

// Probes each of the last fractions of a settled amplitude that's above `start`.
fn probe_tail<E>(
  start: F64,
  settled: F64,
  growth_rate: fn(F64) -> F64 fails E,
  pause: fn() fails E,
) -> List<Point> fails E | Unresolvable {
  claim if succeeds and start < 0.99 * settled {
    result.size > 0 and identical(result[result.size - 1].x, 0.99 * settled)
  }

  claim if succeeds {
    every point in result { start < point.x }
  }

  claim if succeeds {
    every point in result {
      identical(point.y, growth_rate(point.x)) and point.y.is_finite()
    }
  }

  var tail = List<Point>()
  for fraction in last_fractions {
    invariant every point in tail { start < point.x }
    invariant every point in tail {
      identical(point.y, growth_rate(point.x)) and point.y.is_finite()
    }

    if start < fraction * settled { tail.push(probe(fraction * settled, growth_rate, pause)) }
  }

  tail
}

// Steps up from `start`. Returns the amplitudes that grow, and the first one that doesn't.
fn climb<E>(
  noise: F64,
  start: F64,
  growth_rate: fn(F64) -> F64 fails E,
  pause: fn() fails E,
) -> (List<Point>, Point) fails E | Unresolvable {
  require start > 0.0

  claim if succeeds {
    every point in result.0 { start <= point.x and is_growing(growth_rate, point.x) }
  }

  claim if succeeds { has_fallen(growth_rate, result.1.x) }
  claim if succeeds { growth_rate(start).is_finite() }
  claim if succeeds {
    if growth_rate(start) > 0.0 {
      result.0.size > 0 and identical(result.0[0].x, start)
    } else {
      result.0.is_empty() and identical(result.1.x, start)
    }
  }

  first = probe(start, growth_rate, pause)
  var growing = List<Point>(), point = first

  // A kick may be past the linear part, and then only by chance does twice as much grow as fast.
  var is_linear = start == noise or grows_like(probe(noise, growth_rate, pause), first)
  while point.y > 0.0 {
    invariant identical(point.y, growth_rate(point.x)) and point.y.is_finite()
    invariant start <= point.x and every earlier in growing { start <= earlier.x }
    invariant if growing.is_empty() {
      identical(point, first)
    } else {
      first.y > 0.0 and identical(growing[0].x, start)
    }

    growing.push(point)
    proof steps_go_up(point.x)
    if is_linear {
      far = probe(point.x * coarse_step, growth_rate, pause)
      is_linear = grows_like(far, first)
      if is_linear { point = far }
    }

    if not is_linear { point = probe(point.x * fine_step, growth_rate, pause) }
  }

  (growing, point)
}

// Steps down from an amplitude that doesn't grow. Returns the first one that does and the step
// above it, or none if it gets down to the noise without one.
fn descend<E>(
  noise: F64,
  first: Point,
  growth_rate: fn(F64) -> F64 fails E,
  pause: fn() fails E,
) -> (Point, Point)? fails E | Unresolvable {
  require 0.0 < noise <= first.x
  proved require has_fallen(growth_rate, first.x)

  claim if succeeds and result is none { has_fallen(growth_rate, noise) }
  claim if succeeds and result is some((below, above)) {
    is_growing(growth_rate, below.x) and has_fallen(growth_rate, above.x)
  }

  claim if succeeds and result is some((below, above)) {
    noise <= below.x and 0.9 * above.x <= below.x and above.x <= first.x
  }

  var point = first
  while noise < point.x * (1.0 / coarse_step) {
    invariant noise <= point.x <= first.x and has_fallen(growth_rate, point.x)

    proof steps_go_down(point.x)
    far = probe(point.x * (1.0 / coarse_step), growth_rate, pause)
    if not (far.y < 0.0 and grows_like(far, first)) { break }
    point = far
  }

  while noise < point.x {
    invariant noise <= point.x <= first.x and has_fallen(growth_rate, point.x)

    proof steps_go_down(point.x)
    below = probe(max(point.x * (1.0 / fine_step), noise), growth_rate, pause)
    if below.y > 0.0 { return (below, point) }
    point = below
  }

  none
}

fn grows_like(point: Point, first: Point) -> Bool {
  point.y.is_near(first.y, linear_tolerance * first.y.abs())
}

fn timed(points: [Point]) -> List<Sample> fails Unresolvable {
  claim if succeeds { runs_forward(result) }
  claim if succeeds and points.size > 0 { begins_with(result, points[0].x) }

  var samples = List<Sample>(), time = 0.0
  for i, point in points {
    if i > 0 { time += seconds_between(points[i - 1], point) }
    record(edit samples, time, point.x)
  }

  samples
}

// This is exact if the growth rate is a straight line against the amplitude's logarithm, so it
// holds up near the settled amplitude, where the rate falls toward zero.
fn seconds_between(from: Point, to: Point) -> F64 {
  mean_rate = if to.y.is_near(from.y, 1e-6 * from.y) {
    (from.y + to.y) / 2.0
  } else {
    (to.y - from.y) / (to.y / from.y).ln()
  }

  (to.x / from.x).ln() / mean_rate
}
