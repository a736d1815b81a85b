// An envelope is the crystal's amplitude over time, from a kick or the noise until it settles.
// by_amplitude.stet traces one for a bias that keeps up, and by_time.stet for a bias that lags.

import ./roots { Unresolvable, finite }

// An oscillator has started once it reaches this fraction of its settled amplitude.
pub const started_fraction = 0.9

// The last samples are at these fractions, so that one is exactly at the start-up time. They stop
// short of the settled amplitude, which takes forever to reach.
pub const last_fractions = [started_fraction, 0.93, 0.95, 0.97, 0.98, ended_fraction]
pub const ended_fraction = 0.99

// The envelope at one simulated instant.
pub data Sample {
  // The seconds since the first sample, which is the kick or the noise.
  time: F64,
  // The peak current in the crystal's motional arm, in amps.
  amplitude: F64,
}

pub type Envelope {
  pub readonly samples: List<Sample>,
  pub readonly settled_amplitude: F64,
  // The highest amplitude that the bias's lag carried it to, which may be after the last sample.
  surge: F64,
}
  claim @samples.size > 0 and runs_forward(@samples)
  claim @settled_amplitude > 0.0

// Each sample is finite and not negative, and no time is before an earlier sample's.
pub spec fn runs_forward(samples: [Sample]) -> Bool {
  every i in 0..samples.size {
    samples[i].time.is_finite()
      and samples[i].amplitude.is_finite()
      and samples[i].time >= 0.0
      and samples[i].amplitude >= 0.0
      and every j in 0..i { samples[j].time <= samples[i].time }
  }
}

// Whether the envelope has reached `level` at `time`, and at no simulated instant before that.
pub spec fn first_reaches(samples: [Sample], level: F64, time: F64) -> Bool {
  (any sample in samples { sample.time == time and sample.amplitude >= level })
    and every sample in samples {
      if sample.amplitude >= level { time <= sample.time }
    }
}

// Whether the envelope begins with the start, at time zero.
pub spec fn begins_with(samples: [Sample], start: F64) -> Bool {
  samples.size > 0 and samples[0].time == 0.0 and identical(samples[0].amplitude, start)
}

pub fn Envelope.new(take samples: List<Sample>, settled_amplitude: F64) -> Envelope {
  proved require samples.size > 0, runs_forward(samples), settled_amplitude > 0.0

  Envelope { samples, settled_amplitude, surge: 0.0 }
}

pub fn Envelope.with_surge(take self, surge: F64) -> Envelope { Envelope { ..self, surge } }

// Returns the amplitude that it begins with, which is the kick or the noise.
pub fn Envelope.start(self) -> F64 { @samples[0].amplitude }

// Returns the time of the first sample that has reached ninety percent of the settled amplitude.
pub fn Envelope.startup_time(self) -> F64 {
  claim first_reaches(@samples, 0.9 * @settled_amplitude, result)
  claim result.is_finite() and result >= 0.0

  threshold = started_fraction * @settled_amplitude
  first = @samples.first_where(sample => sample.amplitude >= threshold)
    else panic("each way of tracing puts a sample at the threshold")
  first.time
}

// Returns the highest amplitude from time zero until it has settled.
pub fn Envelope.peak_amplitude(self) -> F64 {
  claim @settled_amplitude <= result
  claim every sample in @samples { 0.0 <= sample.amplitude <= result }

  var peak = if @surge > @settled_amplitude { @surge } else { @settled_amplitude }
  for sample in @samples { peak = max(peak, sample.amplitude) }
  peak
}

// Adds a sample, which can't be before the last.
pub fn record(edit samples: List<Sample>, time: F64, amplitude: F64) fails Unresolvable {
  require not (amplitude < 0.0)

  claim if runs_forward(old samples) { runs_forward(samples) }
  claim if succeeds {
    identical(samples, old samples + [Sample { time, amplitude }])
  }

  latest = samples.last()?.time else 0.0
  if finite(time) < latest { panic("each step takes time") }
  samples.push(Sample { time, amplitude: finite(amplitude) })
}
