// Places on a spherical Earth. Motion is worked out with vectors whose origin is the Earth's
// centre, so the poles and the date line are places like any other.
import vectors { Vec3, vec3 }

part proofs/sphere

pub const earth_radius = 6_371_000.0  // metres

// The x axis points to 0°N 0°E, y to 0°N 90°E, and z to the North Pole.
pub type Vector = Vec3<F64>

pub type Latitude = F64 where -90.0 <= it <= 90.0, "must be from -90 to 90"

// Files count longitude from -180 or from 0, and both are accepted.
pub type Longitude = F64 where -360.0 <= it <= 360.0, "must be from -360 to 360"

// `up` is the unit vector to the point. `lat` and `lon` are the same place in degrees, for looking
// it up in grids and polygons. `lon` is at least -180 and below 180.
pub type Point { pub readonly up: Vector, pub readonly lat: F64, pub readonly lon: F64 }

// Returns the same meridian as a number that's at least -180 and below 180.
pub fn standard_longitude(lon: Longitude) -> F64 {
  if lon >= 180.0 { lon - 360.0 } else if lon < -180.0 { lon + 360.0 } else { lon }
}

pub fn Point.at(lat: Latitude, lon: Longitude) -> Point {
  (phi, lambda) = (lat.to_radians(), lon.to_radians())
  up = vec3(phi.cos() * lambda.cos(), phi.cos() * lambda.sin(), phi.sin())
  Point { up, lat, lon: standard_longitude(lon) }
}

// Returns the point that a vector from the Earth's centre aims at, or none if the vector is zero.
pub fn Point.toward(direction: Vector) -> Point? {
  up = try direction.normalize()

  // asin(z) would lose half of its digits near a pole.
  lat = up.z.atan2((up.x * up.x + up.y * up.y).sqrt()).to_degrees()
  Point { up, lat, lon: standard_longitude(up.y.atan2(up.x).to_degrees()) }
}

// At a pole, east and north are those of the meridian `lon`, as they are in weather data.
pub fn Point.east(self) -> Vector {
  lambda = @lon.to_radians()
  vec3(-lambda.sin(), lambda.cos(), 0.0)
}

pub fn Point.north(self) -> Vector { @up.cross(@east()) }

// Returns the part of a vector that lies along the surface here.
pub fn Point.horizontal(self, vector: Vector) -> Vector { vector - @up * vector.dot(@up) }

// Moves along a great circle by the horizontal part of `metres`. It falls short by a part in ten
// million over 3 km, and never goes too far.
pub fn Point.moved(self, metres: Vector) -> Point {
  // There's no place from which a move jumps.
  claim if is_unit(@up) and is_within(metres, 1e6) {
    is_unit(result.up) and is_in_reach(self, result, metres)
  }

  proof if is_unit(@up) and is_within(metres, 1e6) { move_is_short(self, metres) }
  Point.toward(@up + @horizontal(metres) / earth_radius)
    else panic("a finite step along the surface can't reach the Earth's centre")
}

// Returns the length of the great circle to another point, in metres.
pub fn Point.distance(self, other: Point) -> F64 {
  @up.cross(other.up).length().atan2(@up.dot(other.up)) * earth_radius
}

pub spec fn is_within(vector: Vector, limit: F64) -> Bool {
  vector.x.abs() <= limit and vector.y.abs() <= limit and vector.z.abs() <= limit
}

pub spec fn is_unit(vector: Vector) -> Bool {
  is_within(vector, 1.01) and (vector.length_squared() - 1.0).abs() <= 1e-14
}

// The straight line between the points is no longer than `metres`. It allows 100 m² for rounding,
// which is 10 m on a move of nothing, and 5 cm on one of a kilometre.
pub spec fn is_in_reach(from: Point, to: Point, metres: Vector) -> Bool {
  (to.up - from.up).length_squared() * (earth_radius * earth_radius)
    <= metres.length_squared() + 100.0
}
