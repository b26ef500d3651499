import ./fixtures { spaced }
import ./sphere { Latitude, Longitude }

fn region_of(places: [Point]) -> Region { Region.around(places) else panic("there are places") }

test "trials on both sides of the date line are centred on it" {
  region = region_of([Point.at(75.0, 179.9), Point.at(75.0, -179.9)])
  expect (region.centre.lat, region.centre.lon, region.radius_90) == (75.0, -180.0, 29)
}

test "trials all round the pole are centred on it" {
  region = region_of(spaced(0.0, 30.0, 12).map(lon => Point.at(89.9, lon)))
  expect (region.centre.lat, region.radius_50, region.radius_90) == (90.0, 112, 112)
}

test "the circles leave out the farthest half and the farthest tenth" {
  offsets = [0.0, 0.1, -0.1, 0.2, -0.2, 0.3, -0.3, 0.4, 0.5, -0.9]
  region = region_of(offsets.map(offset => Point.at(80.0 + offset, 0.0)))
  expect (region.radius_50, region.radius_90) == (223, 556)
  expect Region.around([]) is none
}

test "rounding moves a place by less than 80 m" (lat: Latitude, lon: Longitude) {
  expect rounded(Point.at(lat, lon)).distance(Point.at(lat, lon)) < 80.0
}

test "a circle holds its share of any places, measured in metres" (
  given: List<(Latitude, Longitude)>,
) {
  places = given.map(((lat, lon)) => Point.at(lat, lon))
  region = Region.around(places) else return
  for (percent, radius) in [(50, region.radius_50), (90, region.radius_90)] {
    inside = places.count(place => place.distance(region.centre) <= 100.0 * F64(radius) + 1e-6)
    expect 100 * inside >= percent * places.size
  }
}
