fn meters(from: (Latitude, Longitude), to: (Latitude, Longitude)) -> Text {
  a = Position { latitude: from.0, longitude: from.1 }
  b = Position { latitude: to.0, longitude: to.1 }
  meters_between(a, b).to_fixed(0)
}

test "a thousandth of a degree is 111 meters, and half that eastward at 60 degrees" {
  expect meters((47.6, -122.3), (47.601, -122.3)) == "111"
  expect meters((0.0, 10.0), (0.0, 10.001)) == "111"
  expect meters((-60.0, 10.0), (-60.0, 10.001)) == "56"
}

test "distances cross the date line and the poles" {
  expect meters((0.0, 179.9995), (0.0, -179.9995)) == "111"
  expect meters((89.9995, 0.0), (89.9995, 180.0)) == "111"
  expect meters((12.0, 0.0), (-12.0, 180.0)) == "20015114"
}

test "a distance is always a number, and is the same both ways" (a: Position, b: Position) {
  expect 0.0 <= meters_between(a, b) < 20_015_115.0
  expect meters_between(a, b) == meters_between(b, a)
  expect meters_between(a, a) == 0.0
}
