// Facts about floats, which the prover only finds when they stand alone.

part of by_amplitude

proof fn noise_is_in_noise(noise: F64) {
  require noise > 0.0
  claim is_in_noise(noise, noise)
}

proof fn steps_go_up(amplitude: F64) {
  require amplitude > 0.0
  claim amplitude <= amplitude * coarse_step and amplitude <= amplitude * fine_step
}

proof fn fractions_are_in_order(settled: F64) {
  require settled > 0.0
  claim 0.9 * settled <= 0.99 * settled and 0.99 * settled <= settled
}

proof fn steps_go_down(amplitude: F64) {
  require amplitude > 0.0
  claim amplitude * (1.0 / coarse_step) <= amplitude
  claim 0.9 * amplitude <= amplitude * (1.0 / fine_step) <= amplitude
}

proof fn tenths_keep_order(low: F64, high: F64) {
  require 0.0 < low <= high
  claim 0.9 * low <= 0.9 * high
}
