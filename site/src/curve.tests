const corner: List<Point> = [point(0.0, 0.0), point(30.0, 0.0), point(30.0, 10.0)]

expect length(corner) == 40.0
expect path_data(corner) == "M0 0L30 0L30 10"
expect path_data([point(1.26, 2.0)]) == "M1.3 2L1.3 2"

test "samples are evenly spaced, however the points were" {
  expect path_data(resample(corner, 5)) == "M0 0L10 0L20 0L30 0L30 10"
}

test "a dot can be resampled" {
  dot = point(4.0, 5.0)
  expect resample([dot], 3) == [dot, dot, dot]
  expect resample([dot, dot], 3) == [dot, dot, dot]
}

test "samples lie on the line" (steps: List<(u8, u8)>, extra: u8) {
  points = corner + steps.map(((x, y)) => point(F64(x), F64(y)))
  samples = resample(points, 2 + Int(extra))
  expect samples.size == 2 + Int(extra) and samples.last() == points.last()
  expect samples.all(sample => distance_to(points, sample) < 1e-6)
}

test "distance is measured to a segment's side, or else to its end" {
  expect distance_to(corner, point(15.0, -7.0)) == 7.0
  expect distance_to(corner, point(-3.0, 4.0)) == 5.0
  expect distance_to([point(0.0, 0.0)], point(3.0, 4.0)) == 5.0
}

expect encloses(corner, point(25.0, 4.0)) and not encloses(corner, point(5.0, 4.0))
