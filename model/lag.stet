// Steps an amplitude and the gate's charge through time together, for a bias that lags.
//
// Either can be thousands of times quicker than the other, so an explicit method would crawl. This
// is Shampine and Reichelt's Rosenbrock method, which MATLAB calls ode23s.

import ./roots { Point, Unresolvable }

// The most that a step may add to the error in either part of a LagState.
const step_tolerance = 1e-4

// No step more than doubles the amplitude, so that the envelope can be plotted.
const longest_move = 2.0.ln()

// How far a LagState is moved to find its derivatives. The slopes have noise of about 1e-7.
const nudge = 1e-4

const gamma = 1.0 / (2.0 + 2.0.sqrt())

// How far an oscillator is from settling, or how fast that changes.
pub data LagState {
  // The logarithm of the amplitude over the settled one.
  amplitude: F64,
  // The gate's level less the settled one, as a fraction of the settled swing.
  level: F64,
}

pub LagState is vector

pub fn LagState.size(self) -> F64 { @amplitude.hypot(@level) }

// How a LagState's slope changes with each of its parts.
pub type Jacobian { by_amplitude: LagState, by_level: LagState }

fn Jacobian.new<E>(
  state: LagState,
  here: LagState,
  slope: fn(LagState) -> LagState fails E,
) -> Jacobian fails E {
  Jacobian {
    by_amplitude: (slope(LagState { ..state, amplitude: state.amplitude + nudge }) - here) / nudge,
    by_level: (slope(LagState { ..state, level: state.level + nudge }) - here) / nudge,
  }
}

// Returns the Jacobian where the amplitude and the level have both settled.
pub fn Jacobian.at_rest<E>(slope: fn(LagState) -> LagState fails E) -> Jacobian fails E {
  rest = LagState { amplitude: 0.0, level: 0.0 }
  Jacobian.new(rest, slope(rest), slope)
}

// Returns whether a small disturbance dies away. It would if the bias kept up, so the trace
// decides.
pub fn Jacobian.is_stable(self) -> Bool { @by_amplitude.amplitude + @by_level.level < 0.0 }

// Returns the fraction by which the level's lag changes the amplitude's growth rate, if that's
// small.
pub fn Jacobian.lag_effect(self) -> F64 {
  (@by_level.amplitude / @by_level.level * @by_amplitude.level / @by_level.level).abs()
}

// Returns the x for which x - seconds * J * x is `right`.
fn Jacobian.solve(self, seconds: F64, right: LagState) -> LagState {
  (a, b) = (1.0 - seconds * @by_amplitude.amplitude, -seconds * @by_level.amplitude)
  (c, d) = (-seconds * @by_amplitude.level, 1.0 - seconds * @by_level.level)
  LagState {
    amplitude: d * right.amplitude - b * right.level,
    level: a * right.level - c * right.amplitude,
  } / (a * d - b * c)
}

// One step that was taken.
pub type Step { from: LagState, started: F64, seconds: F64, first: LagState, second: LagState }

// Returns the time within the step at which the amplitude rose to `mark`, if it did.
pub fn Step.time_of(self, mark: F64) -> F64? fails Unresolvable {
  (start, end) =
    (Point { x: 0.0, y: mark - @at(0.0).amplitude }, Point { x: 1.0, y: mark - @at(1.0).amplitude })
  if not (start.y > 0.0 and end.y <= 0.0) { return none }
  @started + @seconds * roots.zero_between(start, end, 1e-9, share => mark - @at(share).amplitude)
}

// Returns about the highest that the amplitude's logarithm gets once the step has begun.
pub fn Step.highest(self) -> F64 { max(@at(0.5).amplitude, @at(1.0).amplitude) }

// Returns the state after a share of the step.
fn Step.at(self, share: F64) -> LagState {
  weight = share * (1.0 - share) / (1.0 - 2.0 * gamma)
  @from + (@first * weight + @second * (share - weight)) * @seconds
}

// A state on its way through time.
pub type Stepper {
  pub readonly time: F64,
  pub readonly state: LagState,
  slope: LagState,
  next_seconds: F64,
}

pub fn Stepper.new<E>(state: LagState, slope: fn(LagState) -> LagState fails E) -> Stepper fails E {
  here = slope(state)

  // A kick can leave the amplitude still. Any first step will do then, since a long one is cut
  // down.
  next_seconds = if here.amplitude == 0.0 { 1.0 } else { 0.1 / here.amplitude.abs() }
  Stepper { time: 0.0, state, slope: here, next_seconds }
}

// Tries a step. If that turns out too long, it returns none, and tries a shorter one next time.
pub fn Stepper.advance<E>(edit self, slope: fn(LagState) -> LagState fails E) -> Step? fails E {
  seconds = min(@next_seconds, 0.9 * longest_move / @slope.amplitude.abs())
  @next_seconds = seconds / 4.0

  // A wild guess is turned down before it's simulated, since its numbers could overflow.
  jacobian = Jacobian.new(@state, @slope, slope)
  first = jacobian.solve(gamma * seconds, @slope)
  if not ((first * seconds).size() <= longest_move) { return none }

  halfway = slope(@state + first * (seconds / 2.0))
  second = jacobian.solve(gamma * seconds, halfway - first) + first
  if not ((second * seconds).size() <= longest_move) { return none }

  step = Step { from: @state, started: @time, seconds, first, second }
  last = slope(step.at(1.0))
  third = jacobian.solve(
    gamma * seconds,
    last - (second - halfway) * (6.0 + 2.0.sqrt()) - (first - @slope) * 2.0,
  )

  error = ((first - second * 2.0 + third) * (seconds / 6.0)).size() / step_tolerance
  if error.is_nan() { return none }
  @next_seconds = seconds * (0.8 / error.cbrt()).clamp(0.25, 4.0)
  if error > 1.0 { return none }

  (@time, @state, @slope) = (@time + seconds, step.at(1.0), last)
  step
}
