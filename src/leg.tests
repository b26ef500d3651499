import ./fixtures { leg_between }
import ./sphere { Latitude, Longitude }

fn bounds_between(from: (F64, F64), to: (F64, F64)) -> Bounds {
  leg_between(Point.at(from.0, from.1), Point.at(to.0, to.1)).bounds()
}

test "a leg over the date line has a narrow box, whichever way it goes" {
  expected = Bounds { west: 179.9, east: -179.9, south: 70.0, north: 71.0 }
  expect bounds_between((70.0, 179.9), (71.0, -179.9)) == expected
  expect bounds_between((71.0, -179.9), (70.0, 179.9)) == expected
}

test "a leg that passes a pole goes nearer to it than its ends are" {
  expect bounds_between((89.99, 180.0), (89.99, 0.0)).north.is_near(90.0, 1e-12)
  expect bounds_between((89.99, 60.0), (89.99, -60.0)).north.is_near(89.995, 1e-9)
  expect bounds_between((-89.99, 60.0), (-89.99, -60.0)).south.is_near(-89.995, 1e-9)
}

test "a leg that goes nowhere has a box of no size" {
  expect bounds_between((80.0, 5.0), (80.0, 5.0))
    == Bounds { west: 5.0, east: 5.0, south: 80.0, north: 80.0 }
}

// A leg is from 0.01 mm to 1,800 km long, and its start is drawn up to 10,000 times nearer to a
// pole.
type Scale = Int where -5 <= it <= 4
type Nearness = Int where 0 <= it <= 4

test "a leg keeps its pace, stays in its box, and reaches the box's top and bottom" (
  lat: Latitude,
  nearness: Nearness,
  lon: Longitude,
  heading: (i8, i8),
  scale: Scale,
) {
  pole = if lat < 0.0 { -90.0 } else { 90.0 }
  from = Point.at(pole - (pole - lat) / 10.0.powi(nearness), lon)
  to = from.moved((from.east() * F64(heading.0) + from.north() * F64(heading.1)) * 10.0.powi(scale))
  leg = leg_between(from, to)
  (bounds, length) = (leg.bounds(), from.distance(to))
  places = List.filled_by(101, i => leg.place_at(leg.start + 36s * i))
  for i, place in places {
    expect from.distance(place).is_near(length * F64(i) / 100.0, length / 500.0 + 1e-6)
    expect bounds.south - 1e-11 <= place.lat <= bounds.north + 1e-11

    // Within a millimetre of a pole, rounding decides the longitude.
    if place.lat.abs() < 90.0 - 1e-8 {
      width = (bounds.east - bounds.west).floor_mod(360.0)
      expect width <= 180.0 and (place.lon - bounds.west + 1e-6).floor_mod(360.0) <= width + 2e-6
    }
  }

  slack = (length / 100.0 / sphere.earth_radius).to_degrees() + 1e-11
  expect places.any(place => place.lat >= bounds.north - slack)
  expect places.any(place => place.lat <= bounds.south + slack)
}
