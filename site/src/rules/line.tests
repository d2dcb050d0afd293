import ./helpers { equator, line_a, line_of, meters_per_degree }

test "distances are great-circle" {
  expect line_a().distances.map(distance => distance.to_fixed(2)) == ["0.00", "500.09", "800.31"]
  expect line_a().length == 800
  expect line_of([(10.0, 60.0), (10.01, 60.0)]).length == 556

  // Over the pole it's 22,239 m, and around it would be half as far again.
  expect line_of([(-90.0, 89.9), (90.0, 89.9)]).length == 22_239
}

fn eastward(meters: F64) -> Line { line_of([(0.0, 0.0), (meters / meters_per_degree, 0.0)]) }

test "a line is from 1 m to 100 km long, to the nearest meter" {
  expect eastward(0.49) fails Refusal.too_short
  expect eastward(0.51).length == 1
  expect eastward(100_000.49).length == 100_000
  expect eastward(100_000.51) fails Refusal.too_long
}

test "a line has at most 10,000 points, and a shared one counts once" {
  points = line_of(equator(10_000)).points
  expect joined([copy points[..5001], copy points[5000..]]).length == 88_947
  expect line_of(equator(10_001)) fails Refusal.too_many_points
}

test "the middle of a part may be between two meters, or at one of her points" {
  expect line_a().middle_of(200, 220).text() == "-1.95000, 30.06189"
  expect line_a().middle_of(0, 3).text() == "-1.95000, 30.06001"
  expect line_a().middle_of(400, 600).text() == "-1.95000, 30.06450"
  expect line_a().middle_of(799, 800).text() == "-1.94731, 30.06450"
  expect eastward(0.51).middle_of(0, 1).text() == "0.00000, 0.00000"
}

test "a place that's just south or west of zero has no minus sign" {
  expect Place { longitude: -0.000_001, latitude: -0.000_001 }.text() == "0.00000, 0.00000"
}
