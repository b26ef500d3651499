// Each pair is a longitude and a latitude.
fn parts_of(stops: [(Degrees, Degrees)]) -> List<List<(Degrees, Degrees)>> {
  through(stops.map(((lon, lat)) => Vertex { lon, lat }))
    .map(line => line.map(vertex => (vertex.lon, vertex.lat)))
}

test "a line that doesn't cross the date line has just its stops, even over the pole" {
  expect parts_of([(-1, 80), (1, 81), (1, 81)]) == [[(-1, 80), (1, 81), (1, 81)]]
  expect parts_of([(100.001, 89.9), (-79.999, 89.9)]) == [[(100.001, 89.9), (-79.999, 89.9)]]
  expect parts_of([(0, 89.9), (-180, 89.9)]) == [[(0, 89.9), (-180, 89.9)]]
}

test "a line is cut each time that it crosses the date line" {
  expect parts_of([(179.9, 75), (-179.7, 75.4), (179.7, 75.6)]) == [
    [(179.9, 75), (180, 75.102)],
    [(-180, 75.102), (-179.7, 75.4), (-180, 75.501)],
    [(180, 75.501), (179.7, 75.6)],
  ]
}

// The straight way between them is 0.1° × cos 80° from the pole.
test "a cut beside the pole is on the straight way between the stops" {
  expect parts_of([(100, 89.9), (-100, 89.9)])
    == [[(100, 89.9), (180, 89.983)], [(-180, 89.983), (-100, 89.9)]]
  expect parts_of([(100, 90), (-100, 90)]) == [[(100, 90), (180, 90)], [(-180, 90), (-100, 90)]]
}

test "a line that starts, ends or turns back on the date line isn't cut" {
  expect parts_of([(-180, 80), (179, 81)]) == [[(180, 80), (179, 81)]]
  expect parts_of([(179, 80), (-180, 81)]) == [[(179, 80), (180, 81)]]
  expect parts_of([(179, 80), (-180, 81), (-180, 82), (179, 83)])
    == [[(179, 80), (180, 81), (180, 82), (179, 83)]]
  expect parts_of([(-179, 80), (-180, 81), (-179, 82)]) == [[(-179, 80), (-180, 81), (-179, 82)]]
}

test "a line that leaves the date line by its other side is cut at that stop" {
  expect parts_of([(179, 80), (-180, 81), (-179, 82)])
    == [[(179, 80), (180, 81)], [(-180, 81), (-179, 82)]]
  expect parts_of([(-180, 80), (-180, 81), (179, 82)])
    == [[(-180, 80), (-180, 81)], [(180, 81), (179, 82)]]
}

fn metres_along(line: [Vertex]) -> F64 {
  var metres = 0.0
  for i in 1..line.size { metres += line[i - 1].place().distance(line[i].place()) }
  metres
}

fn expect_unbroken(stops: [Vertex]) {
  parts = through(stops)
  var passed = 0, metres = 0.0
  for i, line in parts {
    expect line.size >= 2
    for k, vertex in line {
      if k > 0 { expect (vertex.lon - line[k - 1].lon).abs() <= 180 }
      if stops.get(passed) is some(stop) and stop.place().distance(vertex.place()) < 1e-6 {
        passed += 1
      }
    }

    metres += metres_along(line)
    if i == 0 { continue }
    end = parts[i - 1][parts[i - 1].size - 1]
    expect end.lon.abs() == 180 and line[0] == Vertex { ..end, lon: -end.lon }
  }

  expect passed == stops.size

  // A cut is no detour, but rounding moves it by up to 56 m, there and back.
  expect (metres - metres_along(stops)).abs() <= 112.0 * F64(parts.size - 1) + 0.001
}

test "a line passes through any stops in order, with no jump or detour" (stops: List<Vertex>) {
  if stops.size >= 2 { expect_unbroken(stops) }
}

test "so does one whose stops are on or beside the poles and the date line" {
  lons: List<Degrees> = [-180, -179.999, -90, -0.001, 0, 0.001, 90.001, 179.999]
  lats: List<Degrees> = [-90, 0, 89.999, 90]
  stops = lons.flat_map(lon => lats.map(lat => Vertex { lon, lat }))
  for first in stops {
    for second in stops {
      for third in stops { expect_unbroken([first, second, third]) }
    }
  }
}
