// Finds where a continuous function falls through zero. The zero is always kept between two points,
// so kinks and flat stretches can slow the search but can't lead it astray.

// The circuit's numbers are too extreme to simulate.
pub data Unresolvable {}

pub fn finite(x: F64) -> F64 fails Unresolvable {
  claim fails == not x.is_finite()
  claim if succeeds { identical(result, x) }

  if not x.is_finite() { fail Unresolvable {} }
  x
}

// Returns a size that may have overflowed, or rounded to nothing.
pub fn positive(x: F64) -> F64 fails Unresolvable {
  claim fails == not (x.is_finite() and x > 0.0)
  claim if succeeds { identical(result, x) }

  if finite(x) <= 0.0 { fail Unresolvable {} }
  x
}

// A function's value `y` at `x`.
pub data Point { x: F64, y: F64 }

// Whether `f` has a value at `x`, and that isn't above zero.
pub spec fn has_fallen<E>(f: fn(F64) -> F64 fails E, x: F64) -> Bool { f(x) returns y and y <= 0.0 }

// Returns a zero of `f`, to within `tolerance`. It has to be above zero at `left`, and not at
// `right`.
pub fn zero_between<E>(left: Point, right: Point, tolerance: F64, f: fn(F64) -> F64 fails E) -> F64
    fails E | Unresolvable {
  (low, high) = bracket(left, right, tolerance, f, () => {
    // Without this, a caller's proof has to search for why this pause can't be what failed.
    claim succeeds
  })

  low + (high - low) / 2.0
}

// Closes in on that zero, and returns a place on each side of it. This is false position, with the
// Illinois rule. It calls `pause` before each call of `f`.
pub fn bracket<E>(
  left: Point,
  right: Point,
  tolerance: F64,
  f: fn(F64) -> F64 fails E,
  pause: fn() fails E,
) -> (F64, F64) fails E | Unresolvable {
  require left.x <= right.x, left.y > 0.0, right.y <= 0.0

  claim if succeeds { left.x <= result.1 <= right.x }
  claim if succeeds and has_fallen(f, right.x) { has_fallen(f, result.1) }

  var low = left, high = right, low_moved_last: Bool? = none
  loop {
    invariant left.x <= low.x <= high.x <= right.x
    invariant if has_fallen(f, right.x) { has_fallen(f, high.x) }

    width = finite(high.x - low.x)
    middle = low.x + width / 2.0
    if width <= tolerance or not (low.x < middle < high.x) { return (low.x, high.x) }

    // Staying clear of both ends lets the far end jump in once the near one is on the zero.
    offset = finite(width * (low.y / (low.y - high.y)))
    proposed = low.x + min(max(offset, tolerance / 2.0), width - tolerance / 2.0)
    x = if low.x < proposed < high.x { proposed } else { middle }
    pause()
    y = finite(f(x))
    if y == 0.0 { return (x, x) }

    if y > 0.0 {
      if low_moved_last == true { high.y /= 2.0 }
      low = Point { x, y }
    } else {
      if low_moved_last == false { low.y /= 2.0 }
      high = Point { x, y }
    }

    low_moved_last = y > 0.0
  }
}

// Returns a zero of a falling function, to within `tolerance`. It searches outward from `guess`, in
// strides that begin at `scale` and grow.
pub fn zero_near<E>(guess: F64, scale: F64, tolerance: F64, f: fn(F64) -> F64 fails E) -> F64
    fails E | Unresolvable {
  require scale > 0.0

  var near = Point { x: guess, y: finite(f(guess)) }
  var stride = if near.y > 0.0 { scale } else { -scale }
  loop {
    x = finite(near.x + stride)
    far = Point { x, y: finite(f(x)) }
    if near.y > 0.0 and far.y <= 0.0 { return zero_between(near, far, tolerance, f) }
    if near.y <= 0.0 and far.y > 0.0 { return zero_between(far, near, tolerance, f) }
    near = far
    stride *= 4.0
  }
}
