import ./by_amplitude { expect_van_der_pol_from, kicked, traced, van_der_pol_time }
import ./samples { is_close }

fn van_der_pol(rate: F64) -> Envelope {
  traced(1e-9, amplitude => rate * (1.0 - amplitude * amplitude))
}

test "a bias keeps up only if it's far quicker than the fastest growth" {
  uncoupled = Jacobian.at_rest(state => -state)
  expect bias_keeps_up(van_der_pol(1e3), 0.9e-4, uncoupled, 1e-9)
  expect not bias_keeps_up(van_der_pol(1e3), 1.1e-4, uncoupled, 1e-9)

  // This one starts slowly, and is fastest when it's half grown.
  expect not bias_keeps_up(
    traced(1e-9, amplitude => (1.0 + 1e4 * amplitude) * (1.0 - amplitude)),
    1e-4,
    uncoupled,
    1e-9,
  )
}

test "a quick bias doesn't keep up if the growth depends on it strongly enough" {
  coupling = each(1e4, 3e4)
  at_rest = Jacobian.at_rest(state => LagState {
    amplitude: coupling * state.level,
    level: -1e6 * (state.amplitude + state.level),
  })

  expect bias_keeps_up(van_der_pol(1e3), 1e-6, at_rest, 1e-9) == (coupling == 1e4)
}

test "a bias has to be quicker to keep up after a kick, unless that has already started" {
  (time_constant, coupling) = each((5e-5, 0.0), (1e-9, 1e4))
  at_rest = Jacobian.at_rest(state => LagState {
    amplitude: coupling * state.level,
    level: -1e6 * (state.amplitude + state.level),
  })

  (kick, keeps_up) = each((1e-8, true), (0.1, false), (0.95, true))
  envelope = kicked(kick, amplitude => 1e3 * (1.0 - amplitude * amplitude))
  expect bias_keeps_up(envelope, time_constant, at_rest, 1e-9) == keeps_up
}

test "a lag that the growth doesn't depend on changes nothing" {
  level_rate = each(1.0, 1e9)
  envelope = with_lag(van_der_pol(1e3), 1.0, state => LagState {
    amplitude: 1e3 * (1.0 - (2.0 * state.amplitude).exp()),
    level: -state.level * level_rate,
  })

  expect envelope.samples[0] == Sample { time: 0.0, amplitude: 1e-9 }
  amplitudes = envelope.samples.map(sample => sample.amplitude)
  expect last_fractions.all(fraction => amplitudes.has(fraction * envelope.settled_amplitude))
  expect amplitudes.last() == 0.99 * envelope.settled_amplitude
  for sample in envelope.samples {
    expect is_close(sample.time, van_der_pol_time(1e-9, sample.amplitude) / 1e3, 1e-3)
  }
}

// Returns an envelope that says only where it begins and where it settles.
fn from_kick(kick: F64, settled: F64 = 1.0) -> Envelope {
  Envelope.new([Sample { time: 0.0, amplitude: kick }], settled)
}

fn lagging_from(kick: F64, level: F64) -> Envelope {
  with_lag(from_kick(kick), level, state => LagState {
    amplitude: 1.0 - (2.0 * state.amplitude).exp(),
    level: -state.level,
  })
}

test "a lagging envelope comes to rest from a kick of any size, even one that's already at rest" {
  kick = each(0.5, 0.89, 0.9, 0.96, 0.99, 0.995, 1.0, 1.01, 3.0)
  expect_van_der_pol_from(kick, lagging_from(kick, each(0.0, 1.0)))
}

test "a lagging envelope doesn't miss a mark that its kick is within rounding of" {
  settled = 1.0 + F64(each(0..50)) / 50.0
  kick = (each(last_fractions) * settled).nextafter(0.0)
  envelope = with_lag(from_kick(kick, settled), 0.0, state => -state)
  expect envelope.startup_time() < 1e-9
}

test "an amplitude that has to wait for its bias starts when the bias gets there" {
  // The amplitude can't pass a wall, whose logarithm is the level.
  envelope = with_lag(van_der_pol(1e6), -1.0, state => LagState {
    amplitude: 1e6 * (1.0 - (state.amplitude - state.level).exp()),
    level: -state.level,
  })

  expect is_close(envelope.startup_time(), -((1.0 / 0.9).ln().ln()), 2e-3)
}

test "an amplitude that overshoots, and comes to rest higher up, squegs" {
  // It would come to rest at a logarithm of 0, but the lag carries it past 0.2, and on to 1.
  expect with_lag(from_kick(0.5), 1.0, state => LagState {
    amplitude: state.level - state.amplitude * (state.amplitude - 0.2) * (state.amplitude - 1.0),
    level: -0.1 * state.level,
  }) fails Reason.squegs
}

// Rings around the settled amplitude. Its radius grows at the relative rate that `growth` gives.
fn ringing(state: LagState, growth: fn(F64) -> F64) -> LagState {
  LagState { amplitude: state.level, level: -state.amplitude } + state * growth(state.size())
}

test "an amplitude that surges the same way each time squegs after a few surges" {
  var slopes = 0
  expect with_lag(from_kick(0.3), 0.5, state => {
    slopes += 1
    ringing(state, radius => 1.0 - radius)
  }) fails Reason.squegs

  expect slopes < max_lagging_steps
}

test "an amplitude whose surges die away slowly still settles" {
  envelope = with_lag(from_kick(0.3), 0.5, state => ringing(state, _ => -0.01))
  expect envelope.startup_time() > 0.0
}

test "the peak of a ringing envelope is the top of its first surge" {
  // Its logarithm is exp(-t / 2) * sin(t), which is highest where tan(t) is 2.
  envelope = with_lag(from_kick(1.0), 1.0, state => ringing(state, _ => -0.5))
  time = 2.0.atan()
  expect is_close(envelope.peak_amplitude().ln(), (-time / 2.0).exp() * time.sin(), 2e-3)
}

test "a kick surges while a quick bias catches up, even if it dips first" {
  // The level is exp(-t). It adds -2 and then 3 to the logarithm, and nothing else moves that.
  kept_up = kicked(2.0, amplitude => 1.0 - amplitude)
  envelope = with_first_surge(kept_up, 1.0, 1.0, state => LagState {
    amplitude: 3.0 * state.level - 4.0 * state.level * state.level,
    level: -state.level,
  })

  expect is_close(envelope.peak_amplitude(), 2.0 * 1.0.exp(), 2e-3)
  expect envelope.samples == kept_up.samples
}
