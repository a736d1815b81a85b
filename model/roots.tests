test "a zero is found on either side of the guess, however far" (zero: i32) {
  found = zero_near(0.0, 1e-3, 1e-6, x => (F64(zero) - x).cbrt())
  expect found.is_near(F64(zero), 1e-6)
}

test "a zero is found on a cliff between two plains" {
  expect zero_near(5.0, 1.0, 1e-12, x => 0.999 - (1e9 * (x - 0.3)).tanh()).is_near(0.3, 1e-8)
}

test "with no tolerance, the search ends when the floats run out" {
  expect zero_near(1.0, 1.0, 0.0, x => 2.0 - x * x).is_near(2.0.sqrt(), 5e-16)
}

test "a line takes only a few calls" {
  var calls = 0
  _ = zero_near(0.0, 1.0, 1e-9, x => {
    calls += 1
    0.7 - 3.0 * x
  })

  expect calls <= 4
}

test "a function that has no zero, or isn't a number, is unresolvable" {
  level = each(1.0, -1.0, F64.nan())
  expect zero_near(0.0, 1.0, 1e-9, _ => level) fails Unresolvable {}
}
