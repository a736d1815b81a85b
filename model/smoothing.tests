fn smoothed(points: [(F64, F64)], width: F64) -> List<F64> {
  sweep = points.map(((voltage, current)) => CurvePoint { voltage, current })
  List.filled_by(sweep.size, i => smoothed_current(sweep, i, width))
}

test "a neighbor counts for one minus its distance over the width" {
  // The middle point's neighbors each count for half, and those at exactly the width for nothing.
  expect smoothed([(0.0, 9.0), (1.0, 0.0), (2.0, 4.0), (3.0, 0.0), (4.0, 9.0)], 2.0)[2] == 2.0
}

test "a point with no more than one neighbor keeps its current exactly" {
  points = [(0.0, -0.3), (0.07, 0.0), (1.0, 0.0), (1.03, 0.7), (3.0, 0.1)]
  expect smoothed(points, each(0.0, 1e-300, 0.1, 0.9)) == [-0.3, 0.0, 0.0, 0.7, 0.1]
}

test "a level stretch stays exactly level" {
  points = [0.0, 0.1, 0.3, 0.7].map(voltage => (voltage, 0.1))
  expect smoothed(points, 0.5) == [0.1, 0.1, 0.1, 0.1]
}

test "a width far beyond the sweep fits one line to all of it" {
  points = [(0.0, 0.0), (1.0, 3.0), (2.0, 0.0)]
  expect smoothed(points, each(1e20, F64.max_value())) == [1.0, 1.0, 1.0]
}
