// Turns the points of an amplifier's current curve into a function with a continuous slope.

import extra/dual
import ./parts { Amplifier, Corner, CurvePoint }
import ./smoothing { smoothed_current }

// Two voltages are the same if they differ by no more than this share of the supply, or of the
// sweep if that's narrower. It covers the rounding of an F32. The slope between them would be
// noise, and would bend the curve on both sides.
const same_voltage_share = 1e-7

// What's wrong with a current curve. A number is the index of the point at fault.
pub type BadCurve =
  | too_few_points
  | voltage_not_rising(Size)
  | falls_through_zero(Size)
  | no_bias_point
  | too_extreme_to_smooth(Size)

pub BadCurve is Shown {
  fn text(self) -> Text {
    match self {
      :too_few_points => "the curve needs at least two points"
      :voltage_not_rising(index) => "the curve's voltage doesn't rise at index {index}"
      :falls_through_zero(index) => "the curve's current falls through zero at index {index}"
      :no_bias_point => "the curve's current doesn't cross zero between ground and the supply"
      :too_extreme_to_smooth(index) =>
        "the curve's current is too extreme to smooth at index {index}, so check the units"
    }
  }
}

// Cubics that are monotone between the points (PCHIP), and level beyond the first and the last.
// An ordinary spline would overshoot at a knee, and give the amplifier gain that it doesn't have.
pub type Curve {
  knots: List<Knot>,
  // Whether the sweep stopped well before ground, and well before the supply. Beyond such an end
  // the real curve is unknown, and taking it to be level would understate the drive level.
  starts_short: Bool,
  ends_short: Bool,
} where knots.size >= 2

data Knot { voltage: F64, current: F64, slope: F64 }

// Whether a point's voltage is above the one before, by more than rounding.
spec fn rises_at(amplifier: Amplifier, i: Int) -> Bool {
  points = amplifier.curve
  sweep = (points[points.size - 1].voltage - points[0].voltage).abs()
  points[i].voltage - points[i - 1].voltage > 1e-7 * min(amplifier.measured_at.supply, sweep)
}

// A point's current once it's smoothed.
spec fn current_at(amplifier: Amplifier, i: Int) -> F64 {
  smoothed_current(amplifier.curve, i, amplifier.smoothing_width)
}

// Whether the points really have the fault that's named. Only the curve through them can show that
// there's no bias point.
pub spec fn has_fault(amplifier: Amplifier, fault: BadCurve) -> Bool {
  points = amplifier.curve
  match fault {
    :too_few_points => points.size < 2
    :voltage_not_rising(i) => 0 < i < points.size and not rises_at(amplifier, i)
    :falls_through_zero(i) => 0 < i < points.size
      and current_at(amplifier, i - 1) >= 0.0
      and current_at(amplifier, i) <= 0.0
      and current_at(amplifier, i - 1) != current_at(amplifier, i)
    :too_extreme_to_smooth(i) => i < points.size and not current_at(amplifier, i).is_finite()
    :no_bias_point => points.size >= 2
  }
}

// Whether a gap between a sweep and a rail is over a twentieth of the supply, by more than
// rounding.
spec fn is_short(gap: F64, supply: F64) -> Bool { gap > supply / 20.0 + 1e-7 * supply }

spec fn Curve.has_ends_of(self, amplifier: Amplifier) -> Bool {
  supply = amplifier.measured_at.supply
  amplifier.curve.first() is some(first)
    and amplifier.curve.last() is some(last)
    and @starts_short == is_short(first.voltage, supply)
    and @ends_short == is_short(supply - last.voltage, supply)
}

// Whether the curve has a knot at each of the amplifier's smoothed points, and no others.
pub spec fn Curve.is_measured_by(self, amplifier: Amplifier) -> Bool {
  points = amplifier.curve
  @has_ends_of(amplifier) and @knots.size == points.size and every i in 0..points.size {
    identical(@knots[i].voltage, points[i].voltage)
      and identical(@knots[i].current, current_at(amplifier, i))
  }
}

// Whether the curve's knots are the smoothed points, rescaled for a corner by their own exponents.
pub spec fn Curve.is_rescaled(self, amplifier: Amplifier, corner: Corner) -> Bool {
  (points, measured_at) = (amplifier.curve, amplifier.measured_at)
  supply_ratio = corner.supply / measured_at.supply
  kelvin_ratio = (corner.temperature + 273.15) / (measured_at.temperature + 273.15)
  current_ratio =
    supply_ratio.pow(amplifier.supply_exponent) * kelvin_ratio.pow(amplifier.temperature_exponent)
  @has_ends_of(amplifier) and @knots.size == points.size and every i in 0..points.size {
    identical(@knots[i].voltage, points[i].voltage * supply_ratio)
      and identical(@knots[i].current, current_at(amplifier, i) * current_ratio)
  }
}

// Whether an input from `low` to `high` volts at a corner goes past a short end of the sweep.
pub spec fn passes_short_end(amplifier: Amplifier, corner: Corner, low: F64, high: F64) -> Bool {
  supply = amplifier.measured_at.supply
  ratio = corner.supply / supply
  amplifier.curve.first() is some(first)
    and amplifier.curve.last() is some(last)
    and ((is_short(first.voltage, supply) and low < first.voltage * ratio)
      or (is_short(supply - last.voltage, supply) and high > last.voltage * ratio))
}

// Returns the amplifier's curve at the corner where it was measured.
pub fn Curve.new(amplifier: Amplifier) -> Curve fails BadCurve {
  claim if succeeds { result.is_measured_by(amplifier) }
  claim if succeeds {
    every i in 1..amplifier.curve.size { rises_at(amplifier, i) }
  }

  claim if fails fault { has_fault(amplifier, fault) }

  if amplifier.curve.size < 2 { fail :too_few_points }

  // Smoothing needs every voltage in order. Without it, the first fault of either kind is named.
  if amplifier.smoothing_width > 0.0 {
    for i in 1..amplifier.curve.size { check_voltage(amplifier, i) }
  }

  points = smoothed_points(amplifier)
  for i in 1..points.size {
    check_voltage(amplifier, i)

    // That would give the circuit several bias points. Other dips are only a measurement's noise.
    (before, current) = (points[i - 1].current, points[i].current)
    if current < before and current <= 0.0 <= before { fail :falls_through_zero(i) }
  }

  knots = List.filled_by(points.size, i => Knot {
    voltage: points[i].voltage,
    current: points[i].current,
    slope: slope_at(points, i),
  })

  // A sweep that stops exactly at the limit isn't short, whichever way its voltage was rounded.
  supply = amplifier.measured_at.supply
  widest_gap = supply / 20.0 + same_voltage_share * supply
  curve = Curve {
    knots,
    starts_short: points[0].voltage > widest_gap,
    ends_short: supply - points[points.size - 1].voltage > widest_gap,
  }

  if curve.current(0.0) >= 0.0 or curve.current(supply) <= 0.0 { fail :no_bias_point }
  curve
}

// Fails unless a point's voltage is above the one before, by more than rounding.
fn check_voltage(amplifier: Amplifier, i: Size) fails BadCurve {
  points = amplifier.curve
  sweep = (points[points.size - 1].voltage - points[0].voltage).abs()
  rounding = same_voltage_share * min(amplifier.measured_at.supply, sweep)
  if points[i].voltage - points[i - 1].voltage <= rounding { fail :voltage_not_rising(i) }
}

fn smoothed_points(amplifier: Amplifier) -> List<CurvePoint> fails BadCurve {
  claim if succeeds {
    result.size == amplifier.curve.size and every i in 0..result.size {
      identical(result[i].voltage, amplifier.curve[i].voltage)
        and identical(result[i].current, current_at(amplifier, i))
    }
  }

  claim if fails fault { has_fault(amplifier, fault) }

  var points = List<CurvePoint>()
  for i, point in amplifier.curve {
    current = smoothed_current(amplifier.curve, i, amplifier.smoothing_width)
    if not current.is_finite() { fail :too_extreme_to_smooth(i) }
    points.push(CurvePoint { ..point, current })
  }

  points
}

fn chord_slope(from: CurvePoint, to: CurvePoint) -> F64 {
  (to.current - from.current) / (to.voltage - from.voltage)
}

// Returns a weighted harmonic mean of the chords on either side, which keeps the cubics monotone.
fn slope_at(points: [CurvePoint], i: Int) -> F64 {
  if i == 0 { return chord_slope(points[0], points[1]) }
  if i == points.size - 1 { return chord_slope(points[i - 1], points[i]) }

  (before, point, after) = (points[i - 1], points[i], points[i + 1])
  (left, right) = (chord_slope(before, point), chord_slope(point, after))
  if min(left, right) <= 0.0 <= max(left, right) { return 0.0 }

  left_share = (point.voltage - before.voltage) / (after.voltage - before.voltage)
  3.0 / ((2.0 - left_share) / left + (1.0 + left_share) / right)
}

// Returns what the amplifier's measured curve becomes at another corner.
pub fn Curve.at_corner(self, amplifier: Amplifier, corner: Corner) -> Curve {
  claim if @is_measured_by(amplifier) { result.is_rescaled(amplifier, corner) }

  stretch = corner.supply / amplifier.measured_at.supply
  warming = corner.kelvin() / amplifier.measured_at.kelvin()
  strength = stretch.pow(amplifier.supply_exponent) * warming.pow(amplifier.temperature_exponent)
  Curve {
    ..self,
    knots: @knots.map(knot => Knot {
      voltage: knot.voltage * stretch,
      current: knot.current * strength,
      slope: knot.slope * strength / stretch,
    }),
  }
}

// Returns whether an input from `low` to `high` volts goes past an end where the sweep stopped
// short.
pub fn Curve.is_too_short_for(self, low: F64, high: F64) -> Bool {
  (@starts_short and low < @knots[0].voltage)
    or (@ends_short and high > @knots[@knots.size - 1].voltage)
}

// Returns the current that the amplifier sinks at an input voltage.
pub fn Curve.current(self, voltage: F64) -> F64 {
  next = @knot_above(voltage)
  if next == 0 { return @knots[0].current }
  if next == @knots.size { return @knots[next - 1].current }
  cubic(@knots[next - 1], @knots[next], voltage)
}

// Returns the curve's slope at an input voltage, in siemens.
pub fn Curve.transconductance(self, voltage: F64) -> F64 {
  next = @knot_above(voltage)
  if next == 0 or next == @knots.size { return 0.0 }
  dual.derivative(input => cubic(@knots[next - 1], @knots[next], input), voltage)
}

// Returns both the current and the slope at an input voltage, for the cost of finding it once.
pub fn Curve.tangent(self, voltage: F64) -> (F64, F64) {
  next = @knot_above(voltage)
  if next == 0 or next == @knots.size { return (@current(voltage), 0.0) }
  [input] = dual.Dual.variables([voltage])
  current = cubic(@knots[next - 1], @knots[next], input)
  (current.v, current.d[0])
}

// Returns the index of the first knot that's above a voltage, or the number of knots if none is.
fn Curve.knot_above(self, voltage: F64) -> Int {
  // Most of a simulation's time goes here, and most sweeps are even, so a guess is usually right.
  (first, last) = (@knots[0].voltage, @knots[@knots.size - 1].voltage)
  knots_per_volt = F64(@knots.size - 1) / (last - first)
  guess = ((voltage - first) * knots_per_volt).to_int_clamped(0, @knots.size - 2) + 1
  if @knots[guess - 1].voltage <= voltage < @knots[guess].voltage { return guess }
  @knots.partition_point(knot => knot.voltage <= voltage)
}

// Returns the steepest slope from one point to the next, where the current is within `max_current`
// of zero. There the curve is never over 3 times as steep.
pub fn Curve.steepest_chord(self, max_current: F64) -> F64 {
  var steepest = 0.0
  for i in 1..@knots.size {
    (from, to) = (@knots[i - 1], @knots[i])
    if min(from.current, to.current) > max_current { continue }
    if max(from.current, to.current) < -max_current { continue }
    steepest = max(steepest, (to.current - from.current).abs() / (to.voltage - from.voltage))
  }

  steepest
}

// Evaluates the cubic that has each knot's current and slope.
fn cubic<T: Float>(from: Knot, to: Knot, voltage: T) -> T {
  width = to.voltage - from.voltage
  rise = to.current - from.current
  (first, last) = (from.slope * width, to.slope * width)
  t = (voltage - from.voltage) / width
  ((t * (first + last - 2.0 * rise) + (3.0 * rise - 2.0 * first - last)) * t + first) * t
    + from.current
}
