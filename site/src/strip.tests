fn after_minutes(minutes: Int, start: Moisture, air: Moisture, thickness: Thickness) -> Moisture {
  var moisture = start
  for _ in 0..minutes / step_minutes { moisture = soak(moisture, air, thickness) }
  moisture
}

expect soak(0, soaked, 1) == 12_500
expect soak(soaked, 0, 2) == 96_875
expect lag_minutes(1) == 40 and lag_minutes(5) == 1000

test "a strip is about two thirds of the way to the air after its lag" (thickness: Thickness) {
  lag = lag_minutes(thickness)
  expect 63 * percent <= after_minutes(lag, 0, soaked, thickness) <= 66 * percent
  expect 34 * percent <= after_minutes(lag, soaked, 0, thickness) <= 37 * percent
}

test "even the thickest strip catches up with steady air" (start: Moisture, air: Moisture) {
  expect after_minutes(7 * 24 * 60, start, air, thickest) == air
}

expect Strip { segment: Segment {} }.curl() == 52 * degree
expect Strip { segment: Segment {}, moisture: 79 * percent }.curl() == 0
expect Strip { segment: Segment {}, moisture: soaked }.curl() == -28 * degree
expect Strip { segment: Segment { swells: :underside }, moisture: soaked }.curl() == 28 * degree
