import ./samples { amplifier_through, inverter, is_close, room }

fn curve_through(points: [(F64, F64)]) -> Curve { Curve.new(amplifier_through(points)) }

test "a curve that isn't an inverting amplifier's is refused" {
  expect curve_through([]) fails :too_few_points
  expect curve_through([(1.0, 0.0)]) fails :too_few_points
  expect curve_through([(0.0, -1.0), (2.0, 0.0), (2.0, 1.0)]) fails :voltage_not_rising(2)
  expect curve_through([(3.0, -1.0), (0.0, 1.0)]) fails :voltage_not_rising(1)
  expect curve_through([(0.0, 1.0), (3.0, -1.0)]) fails :falls_through_zero(1)
  expect curve_through([
    (0.0, -1.0),
    (1.0, 0.1),
    (2.0, -0.1),
    (3.0, 1.0),
  ]) fails :falls_through_zero(2)
  expect curve_through([(0.0, 0.0), (3.0, 1.0)]) fails :no_bias_point
  expect curve_through([(0.0, -1.0), (3.0, 0.0), (4.0, 1.0)]) fails :no_bias_point
}

test "a point that's repeated to within rounding is refused" {
  var amplifier = inverter(2e-3, 1e-3)
  index = each(1, 149, 150, 151, 170, 299)
  point = copy amplifier.curve[index]

  // These are the rounding of an F64, of nine digits and of an F32.
  amplifier.curve.insert(index + 1, CurvePoint {
    voltage: point.voltage * (1.0 + each(2.3e-16, 1e-9, 6e-8)),
    current: point.current + each(0.0, 1e-9, -1e-9),
  })

  expect Curve.new(amplifier) fails BadCurve.voltage_not_rising(index + 1)
}

test "a step of a microvolt isn't taken for rounding, however far off the last point is" {
  curve = curve_through([(0.0, -1.0), (1.5, -1.0), (1.500001, 1.0), (each(3.0, 1.1e6), 1.0)])
  expect curve.current(1.500001) == 1.0
}

test "two points make a line, which is level beyond them" {
  curve = curve_through([(1.0, -2.0), (2.0, 2.0)])
  expect [0.0, 1.0, 1.25, 2.0, 9.0].map(v => curve.current(v)) == [-2.0, -2.0, -1.0, 2.0, 2.0]
  expect [0.5, 1.25, 2.5].map(v => curve.transconductance(v)) == [0.0, 4.0, 0.0]
}

test "noise on the flat ends is accepted, and isn't made any worse" {
  noise = each(1e-15, 0.02)
  curve =
    curve_through([(0.0, -1.0), (1.0, -1.0 - noise), (2.0, 1.0), (2.5, 1.0 - noise), (3.0, 1.0)])
  for step in 0..=300 {
    expect -1.0 - noise <= curve.current(F64(step) / 100.0) <= 1.0
  }

  expect curve.transconductance(1.5) > 2.0
}

test "the transconductance is the slope of the curve that was sampled" {
  voltage = each(1.234, 1.5, 1.505, 1.9)
  slope = 2e-3 / (2.0 * (voltage - 1.5)).cosh().powi(2)
  expect is_close(Curve.new(inverter(2e-3, 1e-3)).transconductance(voltage), slope, 1e-3)
}

test "a rising curve goes through its points, and never falls between them" (
  steps: List<(u8, u8)>,
) {
  var points: List<(F64, F64)> = [(0.0, -1.0), (1.0, 1.0)]
  for (width, rise) in steps {
    (voltage, current) = points[points.size - 1]
    points.push((voltage + 1.0 + F64(width), current + F64(rise)))
  }

  curve = curve_through(points)
  for i in 1..points.size {
    (from, to) = (points[i - 1].0, points[i].0)
    expect curve.current(to) == points[i].1
    for tenth in 0..10 {
      voltage = from + (to - from) * F64(tenth) / 10.0
      expect curve.transconductance(voltage) >= -1e-12
      expect points[i - 1].1 <= curve.current(voltage) <= points[i].1
    }
  }
}

test "a voltage finds its knots, whether or not they're evenly spaced" (
  widths: List<u8>,
  is_even: Bool,
) {
  var points: List<(F64, F64)> = [(0.0, -1.0), (0.1, 1.0)]
  for width in widths {
    points.push((points[points.size - 1].0 + if is_even { 0.1 } else { 0.1 + F64(width) }, 1.0))
  }

  curve = curve_through(points)
  for (at, _) in points {
    for voltage in [-1e300, at - 0.05, at.nextafter(-1.0), at, at + 0.05, 1e300] {
      expect curve.knot_above(voltage) == points.count(point => point.0 <= voltage)
    }
  }
}

test "a corner stretches the voltages by the supply, and scales the currents by both exponents" {
  amplifier = inverter(2e-3, 1e-3)
  measured = Curve.new(amplifier)
  expect measured.at_corner(amplifier, room) == measured

  // Twice the supply gives 4 times the current, and 4 times the temperature an eighth of it.
  scaled = measured.at_corner(amplifier, Corner { supply: 6.0, temperature: 926.85 })
  expect is_close(scaled.current(3.41), measured.current(1.705) / 2.0, 1e-12)
  expect is_close(scaled.transconductance(3.41), measured.transconductance(1.705) / 4.0, 1e-12)
}

test "an end is short only if it stops more than a twentieth of the supply before its rail" {
  // In floats, several of these gaps come out a little over a twentieth.
  (supply, first, last) = each((1.8, 0.09, 1.71), (3.0, 0.15, 2.85), (3.3, 0.165, 3.135))
  (below, above) = (each(-1.0, 0.0, 1e-5), each(-1.0, 0.0, 1e-5))
  amplifier = Amplifier {
    ..amplifier_through([(first + below, -1.0), (last - above, 1.0)]),
    measured_at: Corner { ..room, supply },
  }

  curve =
    Curve.new(amplifier).at_corner(amplifier, Corner { ..room, supply: each(supply, 0.7, 5.0) })
  middle = (curve.knots[0].voltage + curve.knots[1].voltage) / 2.0
  expect curve.is_too_short_for(-99.0, middle) == (below > 0.0)
  expect curve.is_too_short_for(middle, 99.0) == (above > 0.0)

  // To reach an end isn't to pass it.
  expect not curve.is_too_short_for(curve.knots[0].voltage, curve.knots[1].voltage)
}

test "no pattern of errors moves a smoothed slope by over twice their size, divided by the width" (
  errors: [i8; 32],
  repeats: u8,
) {
  // Each error is up to 10 uA, and lasts for up to 16 points.
  var rough = Amplifier { ..inverter(7e-4, 3.5e-4), smoothing_width: 0.2 }
  clean = Curve.new(rough)
  for i, edit point in rough.curve {
    point.current += 10e-6 * F64(errors[i / (1 + Int(repeats) % 16) % 32]) / 128.0
  }

  curve = Curve.new(rough)
  for point in rough.curve[120..180] {
    slope = clean.transconductance(point.voltage)
    expect curve.transconductance(point.voltage).is_near(slope, 2.0 * 10e-6 / 0.2)
  }
}

// Returns a point's smoothed current the slow way, from the weighted means of all of the points.
fn plain_fit(points: [CurvePoint], at: CurvePoint, width: F64) -> F64 {
  near = points.filter(point => (point.voltage - at.voltage).abs() < width)
  if near.size <= 1 { return at.current }

  weighted = near.map(point => (1.0 - (point.voltage - at.voltage).abs() / width, point))
  total = weighted.sum(((weight, _)) => weight)
  voltage = weighted.sum(((weight, point)) => weight * point.voltage) / total
  current = weighted.sum(((weight, point)) => weight * point.current) / total
  slope = weighted.sum(
    ((weight, point)) => weight * (point.voltage - voltage) * (point.current - current)
  ) / weighted.sum(((weight, point)) => weight * (point.voltage - voltage).powi(2))
  current + slope * (at.voltage - voltage)
}

test "a curve goes through each point's weighted least-squares fit, however its points are spaced" (
  steps: List<(u8, u8)>,
  millivolts: u16,
) {
  // The first point is too far off to be smoothed, and the rest are too high to come near zero.
  var points: List<(F64, F64)> = [(0.0, -1.0), (100.0, 1000.0)]
  for (step, rise) in steps {
    points.push((points[points.size - 1].0 + (1.0 + F64(step)) / 100.0, 1000.0 + F64(rise)))
  }

  width = F64(millivolts) / 1e3
  amplifier = Amplifier {
    ..amplifier_through(points),
    measured_at: Corner { ..room, supply: 100.0 },
    smoothing_width: width,
  }

  curve = Curve.new(amplifier)
  for point in amplifier.curve {
    expect is_close(curve.current(point.voltage), plain_fit(amplifier.curve, point, width), 1e-12)
  }
}

test "voltages are checked as given, before any are smoothed" {
  // The current falls through zero before the first repeat, unless it's smoothed.
  var amplifier = inverter(7e-4, 3.5e-4)
  amplifier.curve[151].current = -1e-6
  for _ in 0..2 { amplifier.curve.insert(200, copy amplifier.curve[200]) }
  expect Curve.new(amplifier) fails :falls_through_zero(151)

  amplifier.smoothing_width = each(1e-3, 0.1, 10.0)
  expect Curve.new(amplifier) fails :voltage_not_rising(201)
}

test "currents are checked once they're smoothed" {
  // Each is accepted as measured. The line that fits the first falls, and the second's is too high.
  falling = amplifier_through([(0.0, -99.0), (1.0, 9.0), (1.1, 0.1), (1.2, 0.1), (3.0, 1.0)])
  raised = amplifier_through([(0.0, -0.1), (1.0, 9.0), (2.0, 9.0), (3.0, 9.0)])
  _ = [falling, raised].map(amplifier => Curve.new(amplifier))
  expect Curve.new(Amplifier { ..falling, smoothing_width: 0.5 }) fails :falls_through_zero(3)
  expect Curve.new(Amplifier { ..raised, smoothing_width: 10.0 }) fails :no_bias_point
}

test "currents that overflow as they're smoothed are refused" {
  amplifier = amplifier_through([(0.0, -1e308), (1.0, 1.0), (3.0, 1e308)])
  expect Curve.new(Amplifier { ..amplifier, smoothing_width: 9.0 }) fails :too_extreme_to_smooth(0)
}
