import vectors { vec3 }
import ./fixtures { arctic, moment, samples, spaced }

const any_time = Moment.epoch()

fn eastward(lats: [F64], lons: [F64], at: Moment? = none, speed: F64 = 1.0) -> List<Sample> {
  samples(lats, lons, at, place => place.east() * speed)
}

fn Field.has_data(self, lat: Latitude, lon: Longitude, at: Moment = any_time) -> Bool {
  @velocity(Point.at(lat, lon), at) is not none
}

fn refusal(given: [Sample]) -> Text {
  _ = Field(given) catch problem { return problem.message }
  "accepted"
}

test "velocity is blended in latitude, longitude and time" {
  (first, last) = (moment("2027-01-01T00:00:00Z"), moment("2027-01-02T00:00:00Z"))
  var given = eastward([70.0, 71.0], [0.0, 1.0], first, speed: 0.0)
  given += samples([70.0, 71.0], [0.0, 1.0], last, p => p.east() * (p.lat - 70.0 + 4.0 * p.lon))
  field = Field(given.reversed())
  place = Point.at(70.25, 0.75)
  velocity = field.velocity(place, first + 6h) else panic("it's inside")
  expect velocity.dot(place.east()).is_near((0.25 + 3.0) / 4.0, 1e-3)
  expect field.end() == last
  expect field.has_data(70.0, 1.0, each(first, last))
  expect not field.has_data(70.5, 0.5, each(first - 1ms, last + 1ms))
}

test "a grid over the date line ends at its own edges, however it's numbered" {
  field = Field(eastward([70.0, 75.0], [170.0, each(180.0, -180.0), each(190.0, -170.0)]))
  expect [170.0, 179.9, 180.0, -179.9, -170.0].all(lon => field.has_data(72.0, lon))
  expect not [169.9, -169.9, 0.0].any(lon => field.has_data(72.0, lon))
  expect not [69.9, 75.1].any(lat => field.has_data(lat, 180.0))
}

test "a stream over the pole is the same all round it, with or without a row at 90°N" {
  stream = vec3(0.3, -0.4, 0.0)
  lats = spaced(each(86.0, 85.5), 1.0, 5)
  lons = spaced(each(-180.0, 0.0), 30.0, each(12, 13))
  field = Field(samples(lats, lons, none, _ => stream))
  for lat in [90.0, 89.999, 89.7, 89.2] {
    for lon in [-180.0, -0.1, 44.0, 179.9] {
      place = Point.at(lat, lon)
      velocity = field.velocity(place, any_time) else panic("the pole is covered")
      expect (velocity - place.horizontal(stream)).length() < 0.001
    }
  }
}

test "the pole isn't made up from a distant row or a part of a circle" {
  expect not Field(eastward([80.0, 85.0], spaced(0.0, 30.0, 12))).has_data(85.1, 10.0)
  expect not Field(eastward([88.5, 89.5], spaced(0.0, 30.0, 6))).has_data(89.6, 10.0)
  expect Field(eastward([-89.5, -88.5], spaced(0.0, 30.0, 12))).has_data(-90.0, 10.0)
}

test "one blank in the last row leaves the pole without data" {
  lats = spaced(each(88.0, 87.5), 1.0, 3)
  field = Field(samples(lats, spaced(0.0, 30.0, 12), none, place => {
    if place.lat == lats[2] and place.lon == 30.0 { none } else { vec3(0.3, 0.0, 0.0) }
  }))

  expect not field.has_data(each(90.0, 89.9), -150.0) and field.has_data(89.0, -150.0)
}

// A row at 90°N is one place, but a file may well give it a different velocity for each longitude.
test "the velocity doesn't jump at the pole or the date line, whatever the grid holds" (
  speeds: [(i8, i8); 12],
  has_pole_row: Bool,
  lon: Longitude,
) {
  lats = spaced(if has_pole_row { 88.0 } else { 87.5 }, 1.0, 3)
  var given = eastward(lats, spaced(-180.0, 90.0, 4))
  for i, (east, north) in speeds { given[i].reading = :given((F64(east), F64(north))) }
  field = Field(given)
  pairs = [
    (Point.at(90.0, 0.0), Point.at(89.999999, lon)),
    (Point.at(88.7, 179.999999), Point.at(88.7, -179.999999)),
  ]
  for (first, second) in pairs {
    here = field.velocity(first, any_time) else panic("the grid is full")
    there = field.velocity(second, any_time) else panic("the grid is full")
    expect (here - there).length() < 0.001 and here.dot(first.up).abs() < 1e-9
  }
}

test "a blank point takes the four cells around it out of the data" {
  field = arctic(place => if place.lat == 80.0 and place.lon == 0.0 { none } else { place.east() })
  expect not field.has_data(each(78.1, 81.9), each(-9.9, 9.9))
  expect field.has_data(each(78.0, 82.0), 0.0) and field.has_data(80.0, each(-10.0, 10.0))
}

fn assumed_still(sample: Sample) -> Sample { Sample { ..sample, reading: :assumed((0.0, 0.0)) } }

// Returns still water that circles the North Pole, and is only assumed where `is_blank` says.
fn still_cap(lats: [F64], is_blank: fn(Sample) -> Bool) -> Field {
  Field(eastward(lats, spaced(0.0, 30.0, 12), speed: 0.0)
    .map(sample => if is_blank(sample) { assumed_still(sample) } else { sample }))
}

test "the pole's mean gives no data to a cell that has none of its own" {
  lats = spaced(each(88.0, 87.5), 1.0, 3)
  expect not still_cap(lats, sample => sample.lat > 88.2).has_data(each(89.7, 90.0), 45.0)

  // The pole itself is a corner of the cells that have data, whatever its longitude.
  field = still_cap(lats, sample => sample.lon <= 60.0)
  expect not field.has_data(89.7, each(15.0, 30.0, 45.0))
  expect field.has_data(89.7, each(0.0, 60.0, 75.0)) and field.has_data(90.0, 45.0)
}

test "a repeated point has a number if either of its rows does" {
  blanks = eastward([70.0, 71.0], [179.0, 180.0], speed: 0.0).map(sample => assumed_still(sample))
  zero = eastward([70.0], [-180.0], speed: 0.0)
  expect not Field(blanks + blanks).has_data(70.5, 179.5)
  expect Field(each(blanks + zero, zero + blanks)).has_data(70.5, 179.5)
}

type Third = Int where 0 <= it <= 2
type Twelfth = Int where 0 <= it <= 11
type Half = Int where -1 <= it <= 5

// The box's sides, and the places that are tried in it, are on the grid's lines and between them.
test "a box is covered exactly if there's a velocity all through it" (
  blanks: List<(Third, Third, Twelfth)>,
  is_global: Bool,
  seam: Twelfth,
  times: (Half, Half),
  lats: (Half, Half),
  west: u8,
  width: Twelfth,
) {
  lons = spaced(30.0 * F64(seam) - 330.0, 30.0, if is_global { 12 } else { 11 })
  var given = [0, 1, 2].flat_map(n => eastward([70.0, 72.0, 74.0], lons, any_time + 2h * n))
  for (frame, row, column) in blanks.first_items(3) {
    given[(frame * 3 + row) * lons.size + column % lons.size].reading = :blank
  }

  field = Field(given)
  moments =
    List.filled_by((times.1 - times.0).abs() + 1, i => any_time + 1h * (min(times.0, times.1) + i))
  parallels = spaced(70.0 + F64(min(lats.0, lats.1)), 1.0, (lats.1 - lats.0).abs() + 1)
  meridians = List.filled_by(width + 1, i => F64((Int(west) + i) % 24 * 15 - 180))
  bounds = Bounds {
    west: meridians[0],
    east: meridians[width],
    south: parallels[0],
    north: parallels[parallels.size - 1],
  }

  expect field.covers(bounds, moments[0], moments[moments.size - 1])
    == moments.all(at => parallels.all(lat => meridians.all(lon => field.has_data(lat, lon, at))))
}

test "what isn't a whole grid is refused" {
  whole = eastward([70.0, 71.0], [0.0, 1.0])
  expect refusal(whole + whole) == "accepted"
  expect refusal([]).contains("at least two latitudes")
  expect refusal(whole[1..]).contains("a row for every")
  expect refusal(whole[1..] + whole[1..]).contains("a row for every")
  expect refusal(whole + eastward([70.0], [1.0], speed: 2.0))
    == "two rows disagree about lat 70, lon 1"
  expect refusal(whole + eastward([70.0], [1.0], any_time)).contains("some rows have a time")
  expect refusal(eastward([70.0, 71.0, 73.0], [0.0, 1.0])).contains("latitudes skip from 71 to 73")
  expect refusal(eastward([70.0, 71.0], [-9.0, -8.0, -6.0])).contains("skip from -8 to -6")
  expect refusal([0, 1, 3].flat_map(n => eastward([70.0, 71.0], [0.0, 1.0], any_time + 1h * n)))
    .contains("times skip from 1970-01-01T01:00:00Z to 1970-01-01T03:00:00Z")
}

test "one time in the middle of a long gap doesn't hide it" {
  hours = [0, 6, 12, 252, 492, 498, 504]
  expect refusal(hours.flat_map(n => eastward([70.0, 71.0], [0.0, 1.0], any_time + 1h * n)))
    .contains("times skip from 1970-01-01T12:00:00Z to 1970-01-11T12:00:00Z")
}

test "a wide grid with few columns doesn't reach round the far side of the globe" {
  expect not Field(eastward([70.0, 85.0], [-75.0, 75.0])).has_data(80.0, 180.0)
  expect not Field(eastward([70.0, 85.0], [-110.0, 0.0, 110.0])).has_data(80.0, 180.0)
}

test "a grid that could be either half of the globe is refused" {
  expect refusal(eastward([70.0, 85.0], [0.0, 180.0])).contains("needs a third between them")
}

type Degree = Int where -180 <= it < 180
type Spacing = Int where 1 <= it <= 179
type Columns = Int where 0 <= it <= 3

// The grid is a few columns short of the most that fit.
test "an even grid has data beyond its last column only if there's no room for another" (
  first: Degree,
  spacing: Spacing,
  fewer: Columns,
) {
  columns = max(359 / spacing + 1 - fewer, 2)
  lons = List.filled_by(columns, i => F64((first + spacing * i) % 360))
  field = Field(eastward([70.0, 85.0], lons))
  is_global = columns * spacing >= 360
  expect field.has_data(80.0, lons[0] + 0.5) and field.has_data(80.0, lons[columns - 1] - 0.5)
  expect field.has_data(80.0, lons[columns - 1] + 0.5) == is_global
  expect field.has_data(90.0, 0.0) == is_global
}

test "a grid circles the globe even if its longitudes were rounded" {
  (columns, places) = each((7, 0), (16, 0), (512, 1), (4320, 2))
  lons = spaced(0.0, 360.0 / F64(columns), columns).map(lon => lon.round_to(places))
  expect Field(eastward([70.0, 85.0], lons)).has_data(90.0, 0.0)
}
