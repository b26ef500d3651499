test "a degree of latitude is 111.2 km" {
  expect Point.at(80.0, 10.0).distance(Point.at(81.0, 10.0)).is_near(111_194.9, 0.1)
}

test "east and north point east and north" {
  start = Point.at(60.0, 30.0)
  east = start.moved(start.east() * 1000.0)
  north = start.moved(start.north() * 1000.0)
  expect east.lon.is_near(30.017986, 1e-6) and east.lat.is_near(60.0, 1e-5)
  expect north.lat.is_near(60.008993, 1e-6) and north.lon.is_near(30.0, 1e-9)
}

test "a step over the pole comes down the opposite meridian" {
  start = Point.at(89.995, 30.0)
  end = start.moved(start.north() * 1111.949)
  expect end.lat.is_near(89.995, 1e-7) and end.lon.is_near(-150.0, 1e-6)
}

test "a step over the date line is as long as any other" {
  start = Point.at(75.0, 179.99)
  end = start.moved(start.east() * 1000.0)
  expect end.lon.is_near(-179.97525, 1e-5)
  expect start.distance(end).is_near(1000.0, 0.001)
}

test "both ways to count longitude name the same meridians" {
  expect [180.0, -180.0, 360.0, 190.0, -190.0].map(lon => standard_longitude(lon))
    == [-180.0, -180.0, 0.0, -170.0, 170.0]
}

test "from anywhere, a step goes as far as it's asked to" (
  lat: Latitude,
  lon: Longitude,
  east: i8,
  north: i8,
) {
  start = Point.at(lat, lon)
  step = (start.east() * F64(east) + start.north() * F64(north)) * 20.0
  end = start.moved(step)
  expect start.distance(end).is_near(step.length(), 0.001)
  expect Point.at(end.lat, end.lon).distance(end) < 0.001
  expect -180.0 <= end.lon < 180.0

  // The proof that a move never jumps starts from this, which depends on `sin` and `cos`.
  expect (start.up.length_squared() - 1.0).abs() <= 1e-14
}
