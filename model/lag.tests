import ./samples { is_close }

// Returns the steps that it takes to get past `seconds`, and where they end.
fn stepped(
  start: LagState,
  seconds: F64,
  slope: fn(LagState) -> LagState,
) -> (List<Step>, Stepper) {
  var stepper = Stepper.new(start, slope), steps = List<Step>()
  while stepper.time < seconds {
    if stepper.advance(slope) is some(step) { steps.push(step) }
  }

  (steps, stepper)
}

test "a spiral matches its closed form" {
  (_, stepper) = stepped(LagState { amplitude: 1.0, level: 0.0 }, 3.0, state => LagState {
    amplitude: -state.amplitude - 2.0 * state.level,
    level: 2.0 * state.amplitude - state.level,
  })

  angle = 2.0 * stepper.time
  expected = LagState { amplitude: angle.cos(), level: angle.sin() } * (-stepper.time).exp()
  expect (stepper.state - expected).size() < 1e-3
}

test "a part that's a billion times quicker than the other costs few steps" {
  // The amplitude is tied to the level, which decays in a second.
  (quick, _) = stepped(LagState { amplitude: -1.1, level: -1.0 }, 5.0, state => LagState {
    amplitude: 1e9 * (state.level - state.amplitude),
    level: -state.level,
  })

  expect quick.size < 100
  [time] = quick.filter_map(step => step.time_of(-0.1)) else panic("it rises through that once")
  expect is_close(time, 10.0.ln(), 2e-3)
}

test "no step more than doubles the amplitude, even where one step would be exact" {
  (steps, stepper) = stepped(LagState { amplitude: -20.0, level: 0.0 }, 2.0, _ => LagState {
    amplitude: 10.0,
    level: 0.0,
  })

  expect is_close(stepper.state.amplitude + 20.0, 10.0 * stepper.time, 1e-12)
  expect steps.all(step => step.seconds * 10.0 <= 2.0.ln())
}

test "a slope that isn't a number gives no step" {
  var stepper = Stepper.new(LagState { amplitude: -1.0, level: 0.0 }, _ => LagState {
    amplitude: 1.0,
    level: 0.0,
  })

  expect stepper.advance(_ => LagState { amplitude: F64.nan(), level: 0.0 }) is none
  expect stepper.time == 0.0 and stepper.state.amplitude == -1.0
}

test "a spiral is stable only if it winds inward" {
  gain = each(0.9, 1.1)
  at_rest = Jacobian.at_rest(state => LagState {
    amplitude: gain * state.amplitude + 5.0 * state.level,
    level: -state.amplitude - state.level,
  })

  expect at_rest.is_stable() == (gain < 1.0)
}
