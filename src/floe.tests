import ./sphere { Latitude, Longitude }

const usual = Floe { thickness: 2.0, air_drag: 0.0015, water_drag: 0.005 }

// Returns the drift under a 10 m/s wind toward the north: its speed, and its angle to the right.
fn wind_drift(lat: Latitude) -> (F64, F64) {
  place = Point.at(lat, 40.0)
  velocity = usual.velocity(place, place.north() * 10.0, Vector.zero())
  (velocity.length(), velocity.dot(place.east()).atan2(velocity.dot(place.north())).to_degrees())
}

test "Arctic ice moves at about 2% of the wind and to its right, as Nansen saw" {
  (speed, angle) = wind_drift(85.0)
  expect 0.18 < speed < 0.20 and 14.0 < angle < 17.0
}

test "ice turns left in the south, and not at all on the equator" {
  expect wind_drift(-85.0).1.is_near(-wind_drift(85.0).1, 1e-9)
  expect wind_drift(0.0).1.is_near(0.0, 1e-9)
}

test "in a calm the ice goes with the current" {
  place = Point.at(each(90.0, 70.0, 0.0), 0.0)
  expect usual.velocity(place, Vector.zero(), place.east() * 0.1) == place.east() * 0.1
}

test "the three forces balance" (
  lat: Latitude,
  lon: Longitude,
  wind_parts: (i8, i8),
  current_parts: (i8, i8),
  decimetres: u8,
) {
  place = Point.at(lat, lon)
  wind = (place.east() * F64(wind_parts.0) + place.north() * F64(wind_parts.1)) / 4.0
  current = (place.east() * F64(current_parts.0) + place.north() * F64(current_parts.1)) / 100.0
  thickness = F64(decimetres) / 10.0
  slip = Floe { ..usual, thickness }.velocity(place, wind, current) - current

  air = wind * (1.3 * 0.0015 * wind.length())
  water = -slip * (1026.0 * 0.005 * slip.length())
  coriolis = slip.cross(place.up) * (910.0 * thickness * 1.45842e-4 * lat.to_radians().sin())
  expect (air + water + coriolis).length() < 1e-9
}
