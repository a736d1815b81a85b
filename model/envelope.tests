import ./samples { is_close }

fn traced(kick: F64, growth_rate: fn(F64) -> F64) -> Envelope {
  trace(kick, growth_rate) else panic("it stalled")
}

test "a van der Pol oscillator's envelope matches its closed form" {
  (rate, settled) = (each(1e-3, 5e4), each(1e-6, 3e-3, 1.0))
  envelope = traced(1e-9, amplitude => rate * (1.0 - (amplitude / settled).powi(2)))
  expect is_close(envelope.settled_amplitude, settled, 1e-7)

  for sample in envelope.samples {
    expect is_close(
      sample.time,
      van_der_pol_time(1e-9 / settled, sample.amplitude / settled) / rate,
      1e-3,
    )
  }

  expect is_close(envelope.startup_time(), van_der_pol_time(1e-9 / settled, 0.9) / rate, 1e-3)
}

// Returns the time constants that it takes to grow from one fraction of its amplitude to another.
fn van_der_pol_time(from: F64, to: F64) -> F64 {
  (to / from).ln() + ((1.0 - from * from) / (1.0 - to * to)).ln() / 2.0
}

test "an envelope that hits a wall grows exponentially until it has started" {
  envelope = traced(1e-9, amplitude => min(100.0, 1e9 * (2e-3 - amplitude)))
  expect is_close(envelope.settled_amplitude, 2e-3, 1e-7)
  expect is_close(envelope.startup_time(), (1.8e-3 / 1e-9).ln() / 100.0, 1e-7)
}

test "an envelope settles at the first amplitude that doesn't grow" {
  envelope = traced(1e-9, amplitude => (1.0 - amplitude) * (2.0 - amplitude) * (9.0 - amplitude))
  expect is_close(envelope.settled_amplitude, 1.0, 1e-7)
}

test "it stops at a narrow band that doesn't grow, if a sample lands there" {
  center = each(0.9, 0.99)
  envelope =
    traced(1e-9, amplitude => min(1.0 - amplitude, 1e6 * ((amplitude - center).abs() - 1e-4)))
  expect is_close(envelope.settled_amplitude, center - 1e-4, 1e-6)
}

test "a kick that dies, holds or barely grows has no envelope" {
  expect trace(1.0, _ => -1.0) is none
  expect trace(1.0, _ => 0.0) is none
  expect trace(1.0, amplitude => 1.1 - amplitude) is none
}

test "growth that never ends, or isn't a number, is unresolvable" {
  expect trace(1.0, _ => 1.0) fails Unresolvable {}
  expect trace(1.0, amplitude => (5.0 - amplitude).sqrt()) fails Unresolvable {}
}
