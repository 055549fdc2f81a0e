fn degrees(latitude: F64, longitude: F64) -> Position {
  from_degrees(latitude, longitude) else panic("the test's degrees are in range")
}

test "a hundredth of a degree has its surveyed length" {
  expect meters_between(degrees(0.0, 0.0), degrees(0.0, 0.01)).round() == 1113.0
  expect meters_between(degrees(0.0, 0.0), degrees(0.01, 0.0)).round() == 1106.0
  expect meters_between(degrees(60.0, 10.0), degrees(60.0, 10.01)).round() == 558.0
  expect meters_between(degrees(0.0, 179.995), degrees(0.0, -179.995)).round() == 1113.0
}

test "degrees that are out of range are refused" {
  expect from_degrees(each(90.1, -91.0, F64.infinity(), F64.infinity() * 0.0), 0.0) is none
  expect from_degrees(0.0, each(180.1, -181.0)) is none
}

test "the nearest point of a line is never past its ends" {
  (start, end) = (vec3(0.0, 0.0, 0.0), vec3(8.0, 0.0, 0.0))
  expect nearest_fraction(start, end, vec3(2.0, 5.0, 0.0)) == 0.25
  expect nearest_fraction(start, end, vec3(-2.0, 5.0, 0.0)) == 0.0
  expect nearest_fraction(start, end, vec3(9.0, 5.0, 0.0)) == 1.0
  expect nearest_fraction(start, start, end) == 0.0
}
