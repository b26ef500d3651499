// Small worlds for the tests of several modules.
import time
import ./areas { Area }
import ./buoy { Buoy }
import ./field { Field, Sample }
import ./leg { Leg }
import ./polygon { Polygon, Position }
import ./ship { Ship, Zone }
import ./sphere { Latitude, Longitude, Point, Vector }

pub fn moment(text: Str) -> Moment { time.parse(text) else panic("a test's time is valid") }

// Returns `count` numbers, `step` apart.
pub fn spaced(first: F64, step: F64, count: Size) -> List<F64> {
  List.filled_by(count, i => first + step * F64(i))
}

pub fn samples(lats: [F64], lons: [F64], at: Moment?, flow: fn(Point) -> Vector?) -> List<Sample> {
  var all = List<Sample>()
  for lat in lats {
    for lon in lons {
      place = Point.at(lat, lon)
      var sample = Sample { time: at, lat, lon, reading: :blank }
      if flow(place) is some(v) {
        sample.reading = :given((v.dot(place.east()), v.dot(place.north())))
      }

      all.push(sample)
    }
  }

  all
}

// Returns a steady field over everything north of 70°N.
pub fn arctic(flow: fn(Point) -> Vector?) -> Field {
  Field(samples(spaced(70.0, 2.0, 11), spaced(-180.0, 10.0, 36), none, flow))
}

// Each corner is a longitude and a latitude.
pub fn polygon(corners: [(F64, F64)]) -> Polygon {
  Polygon { rings: [corners.map(((lon, lat)) => Position { lon, lat })] }
}

pub fn box(west: F64, east: F64, south: F64, north: F64) -> Polygon {
  polygon([(west, south), (east, south), (east, north), (west, north), (west, south)])
}

pub fn date(text: Str) -> time.Date { time.Date.parse(text) else panic("a test's date is valid") }

// Returns a buoy with the usual errors, last heard from at noon on 1 August 2027.
pub fn buoy_at(lat: Latitude, lon: Longitude) -> Buoy {
  Buoy { time: time.Timestamp.of(moment("2027-08-01T12:00:00Z")), lat, lon }
}

// Returns a buoy whose trials are all alike.
pub fn exact_buoy_at(lat: Latitude, lon: Longitude) -> Buoy {
  Buoy {
    ..buoy_at(lat, lon),
    floe_spread: 0.0,
    position_error_km: 0.0,
    wind_error: 0.0,
    current_error: 0.0,
  }
}

// Returns the flow of a globe that spins about `axis`, at `speed` m/s on that axis's equator.
pub fn spin(axis: Vector, speed: F64, place: Point) -> Vector { axis.cross(place.up) * speed }

// Returns that many dates from 1 August 2027.
pub fn august(days: Size) -> List<time.Date> {
  List.filled_by(days, day => time.date(moment("2027-08-01T00:00:00Z") + 24h * day))
}

pub fn calm() -> Field { arctic(_ => Vector.zero()) }

// Returns a calm from 79°N to 81°N and from 9°W to 9°E, which lasts from `start` to `end`.
pub fn calm_between(start: Moment, end: Moment) -> Field {
  Field([start, end].flat_map(at => samples([79.0, 81.0], [-9.0, 9.0], at, _ => Vector.zero())))
}

pub fn zones(from: time.Date, to: time.Date, polygons: [Polygon]) -> List<Zone> {
  polygons.map(shape => Zone { from, to, area: Area(shape) })
}

// Returns a ship that can reach one area for the whole of 2027.
pub fn ship_in(area: Polygon) -> Ship {
  Ship(zones(date("2027-01-01"), date("2027-12-31"), [area]))
}

// Returns a leg that takes the hour after noon on 1 August 2027.
pub fn leg_between(from: Point, to: Point) -> Leg {
  start = moment("2027-08-01T12:00:00Z")
  Leg { from, to, start, end: start + 1h }
}
