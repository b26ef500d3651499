import math
import vectors { vec3 }
import ./buoy { Buoy }
import ./coast { Land }
import ./fixtures {
  arctic, august, box, buoy_at, calm, calm_between, exact_buoy_at, moment, samples, spaced, spin,
}
import ./polygon { Polygon }
import ./sphere { Vector }

fn carried_by(currents: Field, lands: [Land] = []) -> World {
  World { winds: calm(), currents, coast: Coast(lands) }
}

fn World.track_of(self, buoy: Buoy, days: Size, seed: Int = 1, year: PastYear? = none) -> Track {
  @follow(Trial(buoy, seed, 0), buoy.time.moment(), august(days), year)
}

// It runs up the date line, over the pole and down the prime meridian, at 43.2 km a day.
fn transpolar_stream() -> Field { arctic(place => spin(vec3(0.0, 1.0, 0.0), 0.5, place)) }

test "a track straight over the pole keeps to its great circle and its pace" {
  track = carried_by(transpolar_stream()).track_of(exact_buoy_at(89.0, each(180.0, -180.0)), 8)
  expect track.afloat.size == 8
  for day, place in track.afloat {
    past_pole = (43_200.0 * F64(day) / sphere.earth_radius).to_degrees() - 1.0
    expected = Point.at(90.0 - past_pole.abs(), if past_pole < 0.0 { 180.0 } else { 0.0 })
    expect place.distance(expected) < 100.0
  }
}

test "a track that circles the pole crosses the date line and keeps its latitude" {
  currents = arctic(place => spin(vec3(0.0, 0.0, 1.0), 20.0, place))
  track = carried_by(currents).track_of(exact_buoy_at(89.0, 170.0), 25)
  expect track.afloat.size == 25
  for day, place in track.afloat {
    lon = 170.0 + (20.0 * 86_400.0 * F64(day) / sphere.earth_radius).to_degrees()

    // Blending between meridians 10° apart slows the flow by a quarter of a percent.
    expect place.distance(Point.at(89.0, lon.floor_mod(360.0))) <= 100.0 * F64(day) + 0.01
    expect place.lat.is_near(89.0, 0.001)
  }
}

test "no track near the pole or the date line jumps" (north: u8, lon: sphere.Longitude, seed: Int) {
  // The wind moves the ice some 0.1 m/s, the current 0.5, and the errors hardly 0.3 more.
  winds = arctic(place => spin(vec3(1.0, 0.0, 0.0), 5.0, place))
  world = World { ..carried_by(transpolar_stream()), winds }
  track = world.track_of(buoy_at(90.0 - F64(north) / 200.0, lon), 4, seed)
  expect track.afloat.size == 4
  for day in 1..4 {
    expect track.afloat[day - 1].distance(track.afloat[day]) < 86_400.0
  }
}

type Crossing = pole(metres_off: i8) | date_line(lat: u8)

// The flows are known exactly everywhere, so each step's way and length are too. The trial's errors
// are held still, and the track is aimed to make its crossing in the third step.
test "each step over the pole or the date line goes where the forces send it" (
  crossing: Crossing,
  heading: u8,
  minutes_early: u8,
  seed: Int,
) {
  target = match crossing {
    :pole(metres) => Point.at(90.0, 0.0).moved(vec3(0.6, 0.8, 0.0) * F64(metres))
    :date_line(lat) => Point.at(75.0 + F64(lat) / 17.0, 180.0)
  }

  axis = Point.at(0.0, F64(heading) * 1.4).up
  world = World {
    ..carried_by(arctic(place => spin(axis, 0.5, place))),
    winds: arctic(place => spin(vec3(1.0, 0.0, 0.0), 5.0, place)),
  }

  buoy = buoy_at(60.0, 0.0)  // Where the trial set out long ago mustn't matter.
  trial = Trial(buoy, seed, 0)
  lead = 2h + 1m * (Int(minutes_early) % 60)
  start = target.moved(exact_velocity(trial, axis, target) * -lead.float_seconds())
  var here = world.in_forecast().sound(start, buoy.time.moment()) else panic("it's in the Arctic")
  for _ in 0..5 {
    :afloat(next) = world.step(trial, here, 1h, none) else panic("nothing is in the way")
    expected = here.place.moved(exact_velocity(trial, axis, here.place) * 3600.0)
    expect next.place.distance(expected) < 1.0
    here = next
  }
}

fn exact_velocity(trial: Trial, axis: Vector, place: Point) -> Vector {
  trial.velocity(place, spin(vec3(1.0, 0.0, 0.0), 5.0, place), spin(axis, 0.5, place))
}

test "a track over the date line is the same as one over any other meridian" {
  world = World {
    ..carried_by(arctic(place => place.east() * 0.3)),
    winds: arctic(place => place.north() * 6.0),
  }

  lat = each(75.0, 89.9)
  crossing = world.track_of(exact_buoy_at(lat, 179.5), 4)
  other = world.track_of(exact_buoy_at(lat, 49.5), 4)
  expect crossing.afloat.size == 4 and crossing.afloat.any(place => place.lon < 0.0)
  for day, place in crossing.afloat {
    expect place.distance(Point.at(other.afloat[day].lat, other.afloat[day].lon + 130.0)) < 1.0
  }
}

test "wind blows the buoy along, and to its right" {
  world = World { ..carried_by(calm()), winds: arctic(place => place.north() * 10.0) }
  end = world.track_of(exact_buoy_at(80.0, 0.0), 2).afloat[1]
  expect end.lat.is_near(80.143, 0.002) and end.lon.is_near(0.23, 0.01)
}

test "the first day is reached in short steps from a fix at any time" {
  buoy = exact_buoy_at(85.0, 0.0)
  launched = buoy.time.moment() - 100m
  track = carried_by(transpolar_stream()).follow(Trial(buoy, 1, 0), launched, august(1), none)
  expect track.afloat[0].distance(Point.at(85.0, 0.0)).is_near(3000.0, 1.0)
}

// The surge peaks at 0.5 m/s, and is gone an hour before and after. Steps of an hour add that up
// exactly, and longer ones miss it or make too much of it.
test "a surge at any hour of the day carries the buoy as far as it should" {
  (buoy, peak) = (exact_buoy_at(80.0, 0.0), each(1..24))
  currents = Field(
    List
      .filled_by(25, hour => {
        speed = if hour == peak { 0.5 } else { 0.0 }
        samples(
          [79.0, 81.0],
          [-1.0, 0.0, 1.0],
          buoy.time.moment() + 1h * hour,
          p => p.north() * speed,
        )
      })
      .flat_map(frame => frame)
  )

  end = carried_by(currents).track_of(buoy, 2).afloat[1]
  expect end.distance(Point.at(80.0, 0.0)).is_near(1800.0, 0.5)
}

test "a spit a metre wide stops a track that moves 1.8 km a step" {
  spit = Land { name: "Spit", polygons: [box(-5.0, 5.0, 84.0, 84.00001)] }
  track = carried_by(transpolar_stream(), [spit]).track_of(exact_buoy_at(85.0, 0.0), 6)
  expect track.afloat.size == 3
  expect track.state(each(3, 4, 5)) == :grounded(0)
}

fn lands_of(polygons: [Polygon]) -> List<Land> { [Land { name: "Land", polygons: copy polygons }] }

// The step over the pole runs from 320 m short of it to 1,480 m past it. The smaller cap is 1 cm
// wide.
test "a track over the pole grounds on land there, however small" {
  cap = box(-180.0, 180.0, each(89.9985, 89.99999995), 90.0)
  world = carried_by(transpolar_stream(), lands_of([cap]))
  expect world.track_of(exact_buoy_at(89.9, 180.0), 2).state(1) == :grounded(0)
}

test "a track over the pole passes between lands that are on either side of it" {
  lands = lands_of([box(80.0, 100.0, 89.99, 89.999), box(-100.0, -80.0, 89.99, 89.999)])
  buoy = exact_buoy_at(89.9, 180.0)
  expect carried_by(transpolar_stream(), lands).track_of(buoy, 2)
    == carried_by(transpolar_stream()).track_of(buoy, 2)
}

// The step runs from 85°N to 84.9838°N, and the data ends before its middle or after it.
test "of land and the data's edge in one step, a track ends at the one that it comes to first" {
  edge = each(84.995, 84.988)
  currents = Field(samples([edge, 86.0], [-1.0, 1.0], none, place => place.north() * -0.5))
  is_land_first = each(true, false)
  shoreline = if is_land_first { edge + 0.0001 } else { edge - 0.0001 }
  world = carried_by(currents, lands_of([box(-5.0, 5.0, 84.0, shoreline)]))
  expect world.track_of(exact_buoy_at(85.0, 0.0), 2).state(1)
    == if is_land_first { :grounded(0) } else { :outside }
}

test "a trial that starts on land is grounded, and one that starts off the grid is outside" {
  world = carried_by(calm(), [Land { name: "Isle", polygons: [box(-5.0, 5.0, 84.0, 86.0)] }])
  expect world.track_of(buoy_at(85.0, 0.0), 2).state(0) == :grounded(0)
  expect world.track_of(buoy_at(60.0, 0.0), 2).state(0) == :outside
}

test "a track that crosses a blank between two noons stays outside" {
  lats = spaced(84.0, 0.05, 21)
  currents = Field(samples(lats, [-1.0, 1.0], none, place => {
    if place.lat.is_near(84.8, 0.001) { none } else { place.north() * -0.5 }
  }))

  track = carried_by(currents).track_of(exact_buoy_at(85.0, 0.0), 3)
  expect track.afloat.size == 1
  expect track.state(each(1, 2)) == :outside
}

// The first step ends at 84.9838°N, and the blank's cells are from 84.990 to 84.994.
test "a track is outside if only the middle of a step lacks data" {
  currents = Field(samples(spaced(84.5, 0.002, 252), [-1.0, 1.0], none, place => {
    if place.lat.is_near(84.992, 0.0001) { none } else { place.north() * -0.5 }
  }))

  expect carried_by(currents).track_of(exact_buoy_at(85.0, 0.0), 2).state(1) == :outside
}

// Returns a world with a current to the north-east, in which one grid is blank at 85°N 0°E. That
// takes out the cells from 84.9°N to 85.1°N, and from 1°W to 1°E.
fn one_blank(is_in_winds: Bool) -> World {
  grid = Field(samples(spaced(84.0, 0.1, 21), spaced(-10.0, 1.0, 21), none, place => {
    if place.lat.is_near(85.0, 0.001) and place.lon == 0.0 { return none }
    if is_in_winds { Vector.zero() } else { (place.east() + place.north()) * 0.3 }
  }))

  if not is_in_winds { return carried_by(grid) }
  World { ..carried_by(arctic(place => (place.east() + place.north()) * 0.3)), winds: grid }
}

// From these three longitudes, the track is in the blank for 440 m, for 70 m, and misses it by 15
// m.
test "a track that cuts the corner of a blank cell is outside, and one that just misses it isn't" {
  world = one_blank(each(true, false))
  expect world.track_of(exact_buoy_at(84.86, each(0.52, 0.547)), 2).state(1) == :outside
  expect world.track_of(exact_buoy_at(84.86, 0.554), 2).state(1) is :drifting(_)
}

// The wind blows toward `heading`, over still water. The cell from 84.9°N to 85.1°N and from 1°W to
// 1°E has a rock at each corner, where the currents are blank.
fn among_rocks(heading: (F64, F64)) -> World {
  rocks = [-1.0, 1.0].flat_map(lon => {
    [84.9, 85.1].map(lat => box(lon - 1e-5, lon + 1e-5, lat - 1e-6, lat + 1e-6))
  })

  coast = Coast(lands_of(rocks))
  var currents = samples([84.7, 84.9, 85.1, 85.3], spaced(-5.0, 2.0, 6), none, place => {
    if coast.shore_at(place) is none { Vector.zero() } else { none }
  })

  coast.still_currents_on_land(edit currents)
  winds = arctic(place => place.east() * heading.0 + place.north() * heading.1)
  World { winds, currents: Field(currents), coast }
}

fn thin_buoy_at(lat: F64, lon: F64) -> Buoy {
  Buoy { ..exact_buoy_at(lat, lon), ice_thickness_m: 0.0 }
}

// A step is 1 km long. The first track is in the cell for 40 m, and the second misses it by 20 m.
test "a track that cuts the corner of a cell with no currents is outside" {
  world = among_rocks((10.0, 10.0))
  expect world.track_of(thin_buoy_at(84.89, 0.8845), 2).state(1) == :outside
  expect world.track_of(thin_buoy_at(84.89, 0.8905), 2).state(1) is :drifting(_)
}

test "a track can run along the side of a cell with no currents" {
  world = among_rocks((0.0, 10.0))
  expect world.track_of(thin_buoy_at(84.91, 1.0), 2).state(1) is :drifting(_)
  expect world.track_of(thin_buoy_at(84.91, 0.9999), 2).state(0) == :outside
}

test "a track is outside if the data is blank for a few minutes of a step" {
  buoy = exact_buoy_at(80.0, 0.0)
  blank = each(3, 9)
  frames = List.filled_by(13, i => {
    at = buoy.time.moment() - 1h + 5m * i
    samples([79.0, 81.0], [-9.0, 9.0], at, _ => if i == blank { none } else { Vector.zero() })
  })

  world = carried_by(Field(frames.flat_map(frame => frame)))
  expect world.follow(Trial(buoy, 1, 0), buoy.time.moment() - 1h, august(1), none).state(0)
    == :outside
}

test "a track is outside once either grid's times run out" {
  start = buoy_at(80.0, 0.0).time.moment()
  frames = [start, start + 48h]
  brief = Field(frames.flat_map(at => samples([79.0, 81.0], [-9.0, 9.0], at, _ => Vector.zero())))
  world = if each(true, false) {
    carried_by(brief)
  } else {
    World { ..carried_by(calm()), winds: brief }
  }

  track = world.track_of(buoy_at(80.0, 0.0), 5)
  expect track.state(2) is :drifting(_) and track.state(3) == :outside
}

// Returns the standard deviation in each direction, in metres, after drifting in a dead calm.
fn scatter(buoy: Buoy, days: Size) -> F64 {
  (world, fix) = (carried_by(calm()), Point.at(buoy.lat, buoy.lon))
  ends = List.filled_by(400, seed => world.track_of(buoy, days + 1, seed).afloat[days])
  (math.sum_of(ends, end => end.distance(fix).powi(2)) / 800.0).sqrt()
}

test "errors in the grids spread the tracks as theory says, at the pole as elsewhere" {
  exact = exact_buoy_at(each(90.0, 80.0), 180.0)

  // After one memory T, Taylor's formula gives σ T √(2/e). An error that never faded would give σ
  // T.
  expect scatter(Buoy { ..exact, current_error: 0.02 }, 10).is_near(14_820.0, 1000.0)

  // Thin ice moves at 1.95% of the wind, and one day is half of that error's memory.
  expect scatter(Buoy { ..exact, wind_error: 2.0, ice_thickness_m: 0.0 }, 1).is_near(3110.0, 200.0)
}

test "a track crosses the date line and the pole in a sea that's a hole in the land" {
  sea = fixtures.polygon(spaced(-180.0, 30.0, 12).map(lon => (lon, 75.0)))
  lands = lands_of([Polygon { rings: box(-180.0, 180.0, -90.0, 90.0).rings + sea.rings }])
  (currents, buoy) = if each(true, false) {
    (arctic(place => place.east() * 0.3), exact_buoy_at(85.0, 179.0))
  } else {
    (transpolar_stream(), exact_buoy_at(90.0, 0.0))
  }

  expect carried_by(currents, lands).track_of(buoy, 2).state(1) is :drifting(_)
}

const fix_time = moment("2027-08-01T12:00:00Z")
const twelve_years = 24h * 4383

fn year_of(take winds: Field, handover: Moment) -> PastYear {
  PastYear { number: 2015, handover, begins: handover - twelve_years, winds: Frozen.of(winds) }
}

// Returns a wind about 80°N 0°E that blows north, and goes from one speed to another.
fn changing_wind(start: Moment, end: Moment, speeds: (F64, F64)) -> Field {
  Field([(start, speeds.0), (end, speeds.1)].flat_map(((at, speed)) => {
    samples(spaced(79.0, 0.1, 21), [-9.0, 0.0, 9.0], at, place => place.north() * speed)
  }))
}

// The wind blows north ever harder, from an hour before the fix until the handover.
fn rising_until(handover: Moment, lands: [Polygon] = []) -> World {
  World {
    ..carried_by(calm(), lands_of(lands)),
    winds: changing_wind(fix_time - 1h, handover, (2.0, 12.0)),
  }
}

type Minutes = Int where 0 <= it <= 2880

// Thin ice goes straight downwind, at this share of the wind's speed.
const windage = (1.3 * 0.0015 / (1026.0 * 0.005)).sqrt()

// A second's error in the handover would be 30 cm or more.
test "the winds change at the very moment of the handover, and then run on hour for hour" (
  minutes: Minutes,
) {
  handover = fix_time + 1m * minutes
  world = World {
    ..carried_by(calm()),
    winds: changing_wind(fix_time - 1h, handover, (10.0, 10.0)),
  }

  begins = handover - twelve_years
  year = year_of(changing_wind(begins - 48h, begins + 48h, (0.0, -12.0)), handover)
  (first, rest) = (60.0 * F64(minutes), 60.0 * F64(2880 - minutes))
  metres = windage * (10.0 * first - (6.0 + 3.0 * rest / 172_800.0) * rest)
  expected = Point.at(80.0 + (metres / sphere.earth_radius).to_degrees(), 0.0)
  expect world.track_of(thin_buoy_at(80.0, 0.0), 3, 1, year).afloat[2].distance(expected) < 0.1
}

test "a trial has the errors that it would have had with no handover" (
  minutes: Minutes,
  seed: Int,
) {
  (buoy, handover) = (buoy_at(80.0, 0.0), fix_time + 1m * minutes)
  world = World { ..carried_by(calm()), winds: calm_between(fix_time, handover) }
  end = world.track_of(buoy, 4, seed, year_of(calm(), handover)).afloat[3]
  expect end.distance(carried_by(calm()).track_of(buoy, 4, seed).afloat[3]) < 0.01
}

// The trial may meet land to its north-east or the edge of the currents, and the past winds blow
// it back from both.
test "past winds change nothing up to the handover, and bring back no trial" (
  minutes: Minutes,
  seed: Int,
) {
  (buoy, handover) = (buoy_at(80.0, 0.0), fix_time + 24h + 1m * minutes)
  world = World {
    ..rising_until(handover, [box(0.2, 5.0, 80.1, 81.0)]),
    currents: Field(samples([78.0, 80.15], [-9.0, 9.0], none, _ => Vector.zero())),
  }

  without = world.track_of(buoy, 5, seed)
  track = world.track_of(buoy, 5, seed, year_of(arctic(place => place.north() * -9.0), handover))
  for day, date in august(5) {
    if noon(date) > handover { break }
    expect track.state(day) == without.state(day)
    if without.state(day) is not :drifting(_) { expect track == without }
  }

  if without.shore is not none { expect track == without }
}

test "in the step that has the handover, a trial grounds on just the shores that it would have" {
  (buoy, handover) = (buoy_at(80.0, 0.0), fix_time + each(10m, 30m, 50m, 60m, 80m))

  // This finds the farthest shore that the trial gets to without past winds, to a millimetre.
  var reached = Trial(buoy, 1, 0).start.lat, missed = 80.1
  while missed - reached > 1e-8 {
    lat = (reached + missed) / 2.0
    track = rising_until(handover, [box(-5.0, 5.0, lat, 81.0)]).track_of(buoy, 2)
    if track.shore is none { missed = lat } else { reached = lat }
  }

  year = year_of(arctic(place => place.north() * -20.0), handover)
  nearer = rising_until(handover, [box(-5.0, 5.0, reached - 1e-8, 81.0)])
  farther = rising_until(handover, [box(-5.0, 5.0, missed, 81.0)])
  expect nearer.track_of(buoy, 2, 1, year).state(1) == :grounded(0)
  expect farther.track_of(buoy, 2, 1, year).state(1) is :drifting(_)
}

test "past winds don't fill a gap in the forecast's, even in its last minute" {
  handover = fix_time + each(20m, 40m, 60m)
  frames = List.filled_by(61, i => {
    samples([79.0, 81.0], [-9.0, 9.0], handover - 1m * i, _ => if i == 0 {
      none
    } else {
      Vector.zero()
    })
  })

  world = World { ..carried_by(calm()), winds: Field(frames.flat_map(frame => frame)) }
  expect world.track_of(buoy_at(80.0, 0.0), 2, 1, year_of(calm(), handover)).state(1) == :outside
}

test "a blank in a past year only matters after the handover" {
  handover = fix_time + 23h + each(20m, 60m)
  blank = each(-1, 0, 1, 5)
  frames = List.filled_by(13, i => {
    at = handover - twelve_years + 5m * (i - 2)
    samples([79.0, 81.0], [-9.0, 9.0], at, _ => if i - 2 == blank { none } else { Vector.zero() })
  })

  year = year_of(Field(frames.flat_map(frame => frame)), handover)
  track = rising_until(handover).track_of(buoy_at(80.0, 0.0), 2, 1, year)
  expect (track.state(1) is :outside) == (blank >= 0 and handover < fix_time + 24h)
}

test "with no winds of its own, a world has the past year's from the fix, and this year's currents" {
  world = World { ..carried_by(calm_between(fix_time, fix_time + 24h)), winds: none }
  buoy = buoy_at(80.0, 0.0)
  expect world.track_of(buoy, 3, 1, year_of(calm(), fix_time)).afloat.size == 2
  expect world.track_of(buoy, 3, 1, year_of(arctic(_ => none), fix_time)).state(0) == :outside
}
