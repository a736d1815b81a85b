import ./samples { is_close }

fn unpaused(noise: F64, growth_rate: fn(F64) -> F64) -> Envelope? {
  trace(noise, noise, growth_rate, () => {})
}

fn traced(noise: F64, growth_rate: fn(F64) -> F64) -> Envelope {
  unpaused(noise, growth_rate) else panic("it stalled")
}

test "a van der Pol oscillator's envelope matches its closed form" {
  (rate, settled) = (each(1e-3, 5e4), each(1e-6, 3e-3, 1.0))
  envelope = traced(1e-9, amplitude => rate * (1.0 - (amplitude / settled).powi(2)))
  expect is_close(envelope.settled_amplitude, settled, 1e-7)

  for sample in envelope.samples {
    expect is_close(
      sample.time,
      van_der_pol_time(1e-9 / settled, sample.amplitude / settled) / rate,
      1e-3,
    )
  }

  expect is_close(envelope.startup_time(), van_der_pol_time(1e-9 / settled, 0.9) / rate, 1e-3)
}

// Returns the time constants that it takes to grow from one fraction of its amplitude to another.
fn van_der_pol_time(from: F64, to: F64) -> F64 {
  (to / from).ln() + ((1.0 - from * from) / (1.0 - to * to)).ln() / 2.0
}

test "an envelope that hits a wall grows exponentially until it has started" {
  envelope = traced(1e-9, amplitude => min(100.0, 1e9 * (2e-3 - amplitude)))
  expect is_close(envelope.settled_amplitude, 2e-3, 1e-7)
  expect is_close(envelope.startup_time(), (1.8e-3 / 1e-9).ln() / 100.0, 1e-7)
}

test "an envelope settles at the first amplitude that doesn't grow" {
  envelope = traced(1e-9, amplitude => (1.0 - amplitude) * (2.0 - amplitude) * (9.0 - amplitude))
  expect is_close(envelope.settled_amplitude, 1.0, 1e-7)
}

test "it stops at a narrow band that doesn't grow, if a sample lands there" {
  center = each(0.9, 0.99)
  envelope =
    traced(1e-9, amplitude => min(1.0 - amplitude, 1e6 * ((amplitude - center).abs() - 1e-4)))
  expect is_close(envelope.settled_amplitude, center - 1e-4, 1e-6)
}

test "it never steps over a band that's wider than 8%, once the growth has begun to change" (
  place: u8,
) {
  low = 0.1 + F64(place) / 400.0
  envelope =
    traced(1e-9, amplitude => if low <= amplitude <= 1.081 * low { -1.0 } else { 1.0 - amplitude })
  expect is_close(envelope.settled_amplitude, low, 1e-6)
}

test "noise that dies, holds or barely grows has no envelope" {
  expect unpaused(1.0, _ => -1.0) is none
  expect unpaused(1.0, _ => 0.0) is none
  expect unpaused(1.0, amplitude => 1.1 - amplitude) is none
}

fn kicked(kick: F64, growth_rate: fn(F64) -> F64) -> Envelope {
  trace(1e-9, kick, growth_rate, () => {}) else panic("it stalled")
}

test "a kick of any size settles where the noise would, and has started if it's at 90%" {
  kick = each(2e-9, 0.5, 0.89, 0.91, 0.96, 0.995, 1.0, 1.01, 3.0, 1e100)
  envelope = kicked(kick, amplitude => max(1.0 - amplitude * amplitude, -5.0))
  expect is_close(envelope.settled_amplitude, 1.0, 1e-7)
  expect_van_der_pol_from(kick, envelope)
}

// Expects an envelope that settles at one, and whose small amplitudes grow at a rate of one.
fn expect_van_der_pol_from(kick: F64, envelope: Envelope) {
  expect envelope.samples[0] == Sample { time: 0.0, amplitude: kick }
  expect envelope.samples.last()?.amplitude == max(kick, 0.99 * envelope.settled_amplitude)
  expect is_close(envelope.startup_time(), van_der_pol_time(min(kick, 0.9), 0.9), 3e-3)
  for sample in envelope.samples[1..] {
    exact = 1.0 / (1.0 + (1.0 / (kick * kick) - 1.0) * (-2.0 * sample.time).exp()).sqrt()
    expect sample.amplitude > kick and is_close(sample.amplitude, exact, 1e-3)
  }
}

test "a kick settles at the first amplitude that it comes to, on its way up or down" {
  (kick, settled) = each((0.5, 1.0), (1.9, 1.0), (2.1, 9.0), (50.0, 9.0))
  envelope = kicked(kick, amplitude => (1.0 - amplitude) * (2.0 - amplitude) * (9.0 - amplitude))
  expect is_close(envelope.settled_amplitude, settled, 1e-7)
}

test "a kick starts what the noise can't, unless it dies back into the noise" {
  // Nothing grows between `lowest` and 5.
  (lowest, kick) = (each(0.5, 1.0, 1.1), each(1.05, 4.9, 5.1, 20.0))
  envelope = trace(
    1.0,
    kick,
    amplitude => (lowest - amplitude) * (5.0 - amplitude) * (9.0 - amplitude),
    () => {},
  )

  expect (envelope is none) == (kick < 5.0)
}

test "it doesn't step over a hump because a kick and its double happen to grow alike" {
  // From 1 to 2, the rate goes up to 2 and back, in straight lines against the logarithm.
  envelope = kicked(1.0, amplitude => 2.0 - (2.0 * amplitude.log2() - 1.0).abs())
  seconds = 2.0.ln() / 2.0 * (2.0.ln() + (1.0 / -(0.9.log2())).ln())
  expect is_close(envelope.startup_time(), seconds, 3e-3)
}

test "growth that never ends, or isn't a number, is unresolvable" {
  expect unpaused(1.0, _ => 1.0) fails Unresolvable {}
  expect unpaused(1.0, amplitude => (5.0 - amplitude).sqrt()) fails Unresolvable {}
}

fn van_der_pol(rate: F64) -> Envelope {
  traced(1e-9, amplitude => rate * (1.0 - amplitude * amplitude))
}

test "a bias keeps up only if it's far quicker than the fastest growth" {
  uncoupled = Jacobian.at_rest(state => -state)
  expect van_der_pol(1e3).is_followed_by(0.9e-4, uncoupled, 1e-9)
  expect not van_der_pol(1e3).is_followed_by(1.1e-4, uncoupled, 1e-9)

  // This one starts slowly, and is fastest when it's half grown.
  expect not traced(1e-9, amplitude => (1.0 + 1e4 * amplitude) * (1.0 - amplitude))
    .is_followed_by(1e-4, uncoupled, 1e-9)
}

test "a quick bias doesn't keep up if the growth depends on it strongly enough" {
  coupling = each(1e4, 3e4)
  at_rest = Jacobian.at_rest(state => LagState {
    amplitude: coupling * state.level,
    level: -1e6 * (state.amplitude + state.level),
  })

  expect van_der_pol(1e3).is_followed_by(1e-6, at_rest, 1e-9) == (coupling == 1e4)
}

test "a bias has to be quicker to keep up after a kick, unless that has already started" {
  (time_constant, coupling) = each((5e-5, 0.0), (1e-9, 1e4))
  at_rest = Jacobian.at_rest(state => LagState {
    amplitude: coupling * state.level,
    level: -1e6 * (state.amplitude + state.level),
  })

  (kick, keeps_up) = each((1e-8, true), (0.1, false), (0.95, true))
  envelope = kicked(kick, amplitude => 1e3 * (1.0 - amplitude * amplitude))
  expect envelope.is_followed_by(time_constant, at_rest, 1e-9) == keeps_up
}

test "a lag that the growth doesn't depend on changes nothing" {
  level_rate = each(1.0, 1e9)
  envelope = van_der_pol(1e3).with_lag(1e-9, 1.0, state => LagState {
    amplitude: 1e3 * (1.0 - (2.0 * state.amplitude).exp()),
    level: -state.level * level_rate,
  })

  expect envelope.samples[0] == Sample { time: 0.0, amplitude: 1e-9 }
  amplitudes = envelope.samples.map(sample => sample.amplitude)
  expect last_fractions.all(fraction => amplitudes.has(fraction * envelope.settled_amplitude))
  expect amplitudes.last() == 0.99 * envelope.settled_amplitude
  for sample in envelope.samples {
    expect is_close(sample.time, van_der_pol_time(1e-9, sample.amplitude) / 1e3, 1e-3)
  }
}

fn lagging_from(kick: F64, level: F64) -> Envelope {
  Envelope { samples: [], settled_amplitude: 1.0 }.with_lag(kick, level, state => LagState {
    amplitude: 1.0 - (2.0 * state.amplitude).exp(),
    level: -state.level,
  })
}

test "a lagging envelope comes to rest from a kick of any size, even one that's already at rest" {
  kick = each(0.5, 0.89, 0.9, 0.96, 0.99, 0.995, 1.0, 1.01, 3.0)
  expect_van_der_pol_from(kick, lagging_from(kick, each(0.0, 1.0)))
}

test "a lagging envelope doesn't miss a mark that its kick is within rounding of" {
  settled = 1.0 + F64(each(0..50)) / 50.0
  kick = (each(last_fractions) * settled).nextafter(0.0)
  envelope =
    Envelope { samples: [], settled_amplitude: settled }.with_lag(kick, 0.0, state => -state)
  expect envelope.startup_time() < 1e-9
}

test "an amplitude that has to wait for its bias starts when the bias gets there" {
  // The amplitude can't pass a wall, whose logarithm is the level.
  envelope = van_der_pol(1e6).with_lag(1e-9, -1.0, state => LagState {
    amplitude: 1e6 * (1.0 - (state.amplitude - state.level).exp()),
    level: -state.level,
  })

  expect is_close(envelope.startup_time(), -((1.0 / 0.9).ln().ln()), 2e-3)
}

test "an amplitude that overshoots, and comes to rest higher up, is unsteady" {
  // It would come to rest at a logarithm of 0, but the lag carries it past 0.2, and on to 1.
  expect van_der_pol(1.0).with_lag(0.5, 1.0, state => LagState {
    amplitude: state.level - state.amplitude * (state.amplitude - 0.2) * (state.amplitude - 1.0),
    level: -0.1 * state.level,
  }) fails Unsteady {}
}

// Rings around the settled amplitude. Its radius grows at the relative rate that `growth` gives.
fn ringing(state: LagState, growth: fn(F64) -> F64) -> LagState {
  LagState { amplitude: state.level, level: -state.amplitude } + state * growth(state.size())
}

test "an amplitude that surges the same way each time is unsteady after a few surges" {
  var slopes = 0
  expect van_der_pol(1.0).with_lag(0.3, 0.5, state => {
    slopes += 1
    ringing(state, radius => 1.0 - radius)
  }) fails Unsteady {}

  expect slopes < max_lagging_steps
}

test "an amplitude whose surges die away slowly still settles" {
  envelope = van_der_pol(1.0).with_lag(0.3, 0.5, state => ringing(state, _ => -0.01))
  expect envelope.startup_time() > 0.0
}

test "the peak of a ringing envelope is the top of its first surge" {
  // Its logarithm is exp(-t / 2) * sin(t), which is highest where tan(t) is 2.
  envelope = van_der_pol(1.0).with_lag(1.0, 1.0, state => ringing(state, _ => -0.5))
  time = 2.0.atan()
  expect is_close(envelope.peak_amplitude().ln(), (-time / 2.0).exp() * time.sin(), 2e-3)
}

test "a kick surges while a quick bias catches up, even if it dips first" {
  // The level is exp(-t). It adds -2 and then 3 to the logarithm, and nothing else moves that.
  kept_up = kicked(2.0, amplitude => 1.0 - amplitude)
  envelope = kept_up.with_first_surge(1.0, 1.0, state => LagState {
    amplitude: 3.0 * state.level - 4.0 * state.level * state.level,
    level: -state.level,
  })

  expect is_close(envelope.peak_amplitude(), 2.0 * 1.0.exp(), 2e-3)
  expect envelope.samples == kept_up.samples
}

test "it pauses before each growth rate, and stops as soon as a pause fails" {
  var rates = 0
  _ = trace(
    1e-9,
    1e-9,
    amplitude => {
      rates += 1
      1.0 - amplitude * amplitude
    },
    () => {},
  )

  var pauses = 0
  expect trace(
    1e-9,
    1e-9,
    amplitude => 1.0 - amplitude * amplitude,
    () => {
      pauses += 1
      if pauses == rates { fail NoAnswer {} }
    },
  ) fails NoAnswer {}
}
