import ./curve { distance, distance_to, point, resample }

test "corners are matched, though one line reaches its corner much sooner" {
  early = [point(0.0, 0.0), point(80.0, 0.0), point(80.0, 120.0)]
  late = resample([point(0.0, 0.0), point(100.0, 0.0), point(100.0, 100.0)], 41)
  matched = follow(resample(early, 41), late)
  expect distance(matched[20], early[1]) < 5.0
  expect matched[0] == early[0] and matched[40] == early[2]
  expect matched.all(p => distance_to(early, p) < 1e-6)
}
