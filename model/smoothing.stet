// Takes a meter's noise out of a sweep, by fitting a line to the points around each one.

import ./parts { CurvePoint }

// Returns the value, at point `i`, of the weighted least-squares line through the points that are
// nearer to it than `width`. Their voltages have to rise, unless the width is zero.
pub fn smoothed_current(points: [CurvePoint], i: Int, width: F64) -> F64 {
  require 0 <= i < points.size

  claim terminates
  claim if width == 0.0 { identical(result, points[i].current) }

  here = points[i]
  var first = i, last = i
  while first > 0 and distance(here, points[first - 1]) < width { first -= 1 }
  while last + 1 < points.size and distance(here, points[last + 1]) < width { last += 1 }

  // A line through two points goes through both. Working that out could round a zero either way.
  if last - first < 2 { return here.current }

  // Measuring from this point keeps a level stretch exactly level, and measuring in units of the
  // farthest neighbor's distance keeps the squares from vanishing, however large the width is.
  reach = max(distance(here, points[first]), distance(here, points[last]))
  var total = 0.0, x_sum = 0.0, y_sum = 0.0, xx_sum = 0.0, xy_sum = 0.0
  for point in points[first..last + 1] {
    weight = 1.0 - distance(here, point) / width
    (x, y) = ((point.voltage - here.voltage) / reach, point.current - here.current)
    total += weight
    x_sum += weight * x
    y_sum += weight * y
    xx_sum += weight * x * x
    xy_sum += weight * x * y
  }

  here.current + (xx_sum * y_sum - x_sum * xy_sum) / (total * xx_sum - x_sum * x_sum)
}

fn distance(point: CurvePoint, other: CurvePoint) -> F64 { (other.voltage - point.voltage).abs() }
