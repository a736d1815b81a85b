import ./samples { is_close }

fn unpaused(noise: F64, growth_rate: fn(F64) -> F64) -> Envelope? {
  trace(noise, noise, growth_rate, () => {})
}

pub fn traced(noise: F64, growth_rate: fn(F64) -> F64) -> Envelope {
  unpaused(noise, growth_rate) else panic("it stalled")
}

pub fn kicked(kick: F64, growth_rate: fn(F64) -> F64) -> Envelope {
  trace(1e-9, kick, growth_rate, () => {}) else panic("it stalled")
}

// Returns the time constants that it takes to grow from one fraction of its amplitude to another.
pub fn van_der_pol_time(from: F64, to: F64) -> F64 {
  (to / from).ln() + ((1.0 - from * from) / (1.0 - to * to)).ln() / 2.0
}

// Expects an envelope that settles at one, and whose small amplitudes grow at a rate of one.
pub fn expect_van_der_pol_from(kick: F64, envelope: Envelope) {
  expect envelope.samples[0] == Sample { time: 0.0, amplitude: kick }
  expect envelope.samples.last()?.amplitude == max(kick, 0.99 * envelope.settled_amplitude)
  expect is_close(envelope.startup_time(), van_der_pol_time(min(kick, 0.9), 0.9), 3e-3)
  for sample in envelope.samples[1..] {
    exact = 1.0 / (1.0 + (1.0 / (kick * kick) - 1.0) * (-2.0 * sample.time).exp()).sqrt()
    expect sample.amplitude > kick and is_close(sample.amplitude, exact, 1e-3)
  }
}

test "a van der Pol oscillator's envelope matches its closed form" {
  (rate, settled) = (each(1e-3, 5e4), each(1e-6, 3e-3, 1.0))
  envelope = traced(1e-9, amplitude => rate * (1.0 - (amplitude / settled).powi(2)))
  expect is_close(envelope.settled_amplitude, settled, 1e-7)

  for sample in envelope.samples {
    expect is_close(
      sample.time,
      van_der_pol_time(1e-9 / settled, sample.amplitude / settled) / rate,
      1e-3,
    )
  }

  expect is_close(envelope.startup_time(), van_der_pol_time(1e-9 / settled, 0.9) / rate, 1e-3)
}

test "an envelope that hits a wall grows exponentially until it has started" {
  envelope = traced(1e-9, amplitude => min(100.0, 1e9 * (2e-3 - amplitude)))
  expect is_close(envelope.settled_amplitude, 2e-3, 1e-7)
  expect is_close(envelope.startup_time(), (1.8e-3 / 1e-9).ln() / 100.0, 1e-7)
}

test "an envelope settles at the first amplitude that doesn't grow" {
  envelope = traced(1e-9, amplitude => (1.0 - amplitude) * (2.0 - amplitude) * (9.0 - amplitude))
  expect is_close(envelope.settled_amplitude, 1.0, 1e-7)
}

test "it stops at a narrow band that doesn't grow, if a sample lands there" {
  center = each(0.9, 0.99)
  envelope =
    traced(1e-9, amplitude => min(1.0 - amplitude, 1e6 * ((amplitude - center).abs() - 1e-4)))
  expect is_close(envelope.settled_amplitude, center - 1e-4, 1e-6)
}

test "it never steps over a band that's wider than 8%, once the growth has begun to change" (
  place: u8,
) {
  low = 0.1 + F64(place) / 400.0
  envelope =
    traced(1e-9, amplitude => if low <= amplitude <= 1.081 * low { -1.0 } else { 1.0 - amplitude })
  expect is_close(envelope.settled_amplitude, low, 1e-6)
}

test "noise that dies, holds or barely grows has no envelope" {
  expect unpaused(1.0, _ => -1.0) is none
  expect unpaused(1.0, _ => 0.0) is none
  expect unpaused(1.0, amplitude => 1.1 - amplitude) is none
}

test "a kick of any size settles where the noise would, and has started if it's at 90%" {
  kick = each(2e-9, 0.5, 0.89, 0.91, 0.96, 0.995, 1.0, 1.01, 3.0, 1e100)
  envelope = kicked(kick, amplitude => max(1.0 - amplitude * amplitude, -5.0))
  expect is_close(envelope.settled_amplitude, 1.0, 1e-7)
  expect_van_der_pol_from(kick, envelope)
}

test "a kick settles at the first amplitude that it comes to, on its way up or down" {
  (kick, settled) = each((0.5, 1.0), (1.9, 1.0), (2.1, 9.0), (50.0, 9.0))
  envelope = kicked(kick, amplitude => (1.0 - amplitude) * (2.0 - amplitude) * (9.0 - amplitude))
  expect is_close(envelope.settled_amplitude, settled, 1e-7)
}

test "a kick starts what the noise can't, unless it dies back into the noise" {
  // Nothing grows between `lowest` and 5.
  (lowest, kick) = (each(0.5, 1.0, 1.1), each(1.05, 4.9, 5.1, 20.0))
  envelope = trace(
    1.0,
    kick,
    amplitude => (lowest - amplitude) * (5.0 - amplitude) * (9.0 - amplitude),
    () => {},
  )

  expect (envelope is none) == (kick < 5.0)
}

test "it doesn't step over a hump because a kick and its double happen to grow alike" {
  // From 1 to 2, the rate goes up to 2 and back, in straight lines against the logarithm.
  envelope = kicked(1.0, amplitude => 2.0 - (2.0 * amplitude.log2() - 1.0).abs())
  seconds = 2.0.ln() / 2.0 * (2.0.ln() + (1.0 / -(0.9.log2())).ln())
  expect is_close(envelope.startup_time(), seconds, 3e-3)
}

test "growth that never ends, or isn't a number, is unresolvable" {
  expect unpaused(1.0, _ => 1.0) fails Unresolvable {}
  expect unpaused(1.0, amplitude => (5.0 - amplitude).sqrt()) fails Unresolvable {}
}

test "it pauses before each growth rate, and stops as soon as a pause fails" {
  var rates = 0
  _ = trace(
    1e-9,
    1e-9,
    amplitude => {
      rates += 1
      1.0 - amplitude * amplitude
    },
    () => {},
  )

  var pauses = 0
  expect trace(
    1e-9,
    1e-9,
    amplitude => 1.0 - amplitude * amplitude,
    () => {
      pauses += 1
      if pauses == rates { fail NoAnswer {} }
    },
  ) fails NoAnswer {}
}
