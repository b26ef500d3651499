// Winds or currents on a grid of latitudes, longitudes and times.
//
// Velocities are kept and blended as 3D vectors. Blending their east and north parts would go wrong
// near a pole, where those directions differ greatly from one grid point to the next.
import time
import ./axis { Axis, Between, Interval }
import ./leg { Bounds }
import ./problem { Problem }
import ./sphere { Latitude, Longitude, Point, Vector }

const ticks_per_degree = 1_000_000
const full_circle = 360 * ticks_per_degree
const pole = 90 * ticks_per_degree

// One grid point at one time. A steady field's samples have no time. `velocity` is toward the east
// and the north in m/s, or none where the grid is blank.
pub data Sample { time: Moment?, lat: Latitude, lon: Longitude, velocity: (F64, F64)? }

// `times` are in milliseconds, and none if the field is steady. `nodes` is ordered by time, then
// latitude, then longitude. A grid that circles the globe has one more tick in `lons` than it has
// `columns`, and that tick stands for the first column. `has_blanks` saves searching a full grid
// for them at every step.
pub type Field {
  times: Axis?,
  lats: Axis,
  lons: Axis,
  columns: Int,
  nodes: List<Vector?>,
  has_blanks: Bool = true,
}
  claim @has_blanks or every node in @nodes { node is not none }

fn to_ticks(degrees: F64) -> Int {
  (degrees * F64(ticks_per_degree)).round().to_int() else panic("an angle is finite")
}

fn to_degrees(ticks: Int) -> F64 { F64(ticks) / F64(ticks_per_degree) }

fn longitude_text(ticks: Int) -> Text {
  "{to_degrees((ticks + full_circle / 2).floor_mod(full_circle) - full_circle / 2)}"
}

fn time_text(ms: Int) -> Text { "{time.Timestamp.of(Moment.from_ms(ms))}" }

fn gap_problem(axis_name: Str, from: Str, to: Str) -> Problem {
  Problem { message: "the {axis_name} skip from {from} to {to}. Use blank rows for missing data" }
}

// The samples may come in any order, but there has to be one for each time, latitude and longitude.
pub fn Field.new(samples: [Sample]) -> Field {
  var field = Field.blank(samples)
  var is_given = List.filled(field.nodes.size, false)
  for sample in samples {
    place = Point.at(sample.lat, sample.lon)
    (frame, row, column) = field.locate(place, sample.time else Moment.epoch())
      else panic("the axes were made from the samples")
    at = field.index(frame.below, row.below, column.below)
    velocity = sample.velocity.map(((east, north)) => place.east() * east + place.north() * north)

    // Many grids repeat a meridian, as -180 and 180.
    if is_given[at] and not is_same_velocity(field.nodes[at], velocity) {
      fail Problem { message: "two rows disagree about lat {sample.lat}, lon {sample.lon}" }
    }

    field.nodes[at] = velocity
    is_given[at] = true
  }

  if is_given.has(false) { fail incomplete() }
  field.close_poles()
  field.has_blanks = field.nodes.any(node => node is none)
  field
}

fn is_same_velocity(first: Vector?, second: Vector?) -> Bool {
  if first is some(a) and second is some(b) { (a - b).length() < 1e-6 } else { first == second }
}

fn incomplete() -> Problem {
  Problem { message: "the grid needs a row for every time, latitude and longitude that it names" }
}

// Returns a field with the samples' axes and no data.
fn Field.blank(samples: [Sample]) -> Field {
  var times = Set<Int>(), lats = Set<Int>(), lons = Set<Int>()
  for sample in samples {
    if sample.time is some(moment) { times.add(moment.ms()) }
    lats.add(to_ticks(sample.lat))
    lons.add(to_ticks(sphere.standard_longitude(sample.lon)).floor_mod(full_circle))
  }

  if lats.size < 2 or lons.size < 2 {
    fail Problem { message: "a grid needs at least two latitudes and two longitudes" }
  }

  if lons.size == 2 and lons.any(lon => lons.has(lon + full_circle / 2)) {
    fail Problem { message: "a grid with two opposite longitudes needs a third between them" }
  }

  if times.size > 0 and samples.any(sample => sample.time is none) {
    fail Problem { message: "some rows have a time and some don't" }
  }

  // This is checked before allocating, since n scattered points would ask for n³ nodes.
  frames = max(times.size, 1)
  if frames > samples.size / lats.size / lons.size { fail incomplete() }

  time_axis = Axis(times) catch gap {
    fail gap_problem("times", time_text(gap.from), time_text(gap.to))
  }

  lat_axis = Axis(lats) catch gap {
    fail gap_problem("latitudes", "{to_degrees(gap.from)}", "{to_degrees(gap.to)}")
  }

  lon_axis = Axis.around(lons, full_circle) catch gap {
    fail gap_problem("longitudes", longitude_text(gap.from), longitude_text(gap.to))
  }

  Field {
    times: if times.size > 0 { time_axis } else { none },
    lats: lat_axis,
    lons: lon_axis,
    columns: lons.size,
    nodes: List<Vector?>.filled(frames * lats.size * lons.size, none),
  }
}

// If the grid circles the globe and reaches to less than one row from a pole, this gives that pole
// one velocity: the mean of the nearest row. The field is then continuous across the pole.
fn Field.close_poles(edit self) {
  if @lons.ticks.size == @columns { return }

  given = copy @lats.ticks
  @lats.extend_if_near(pole)
  @lats.extend_if_near(-pole)
  var nodes = List<Vector?>()
  for frame in @nodes.chunks(given.size * @columns) {
    for lat in @lats.ticks {
      nearest = min(given.partition_point(tick => tick < lat), given.size - 1)
      row = frame[nearest * @columns..(nearest + 1) * @columns]
      if lat.abs() == pole { nodes.grow_by(@columns, mean(row)) } else { nodes.extend(row) }
    }
  }

  @nodes = nodes
}

fn mean(row: [Vector?]) -> Vector? {
  var total = Vector.zero()
  for node in row { total += try node }
  total / F64(row.size)
}

fn Field.index(self, frame: Int, row: Int, column: Int) -> Int {
  (frame * @lats.ticks.size + row) * @columns + if column == @columns { 0 } else { column }
}

fn Field.node(self, frame: Int, row: Int, column: Int) -> Vector? {
  @nodes[@index(frame, row, column)]
}

fn Field.locate(self, place: Point, moment: Moment) -> (Between, Between, Between)? {
  frame = match @times {
    some(times) => try times.locate(moment.ms())
    none => Between { below: 0, above: 0, fraction: 0.0 }
  }

  (frame, try @lats.locate(to_ticks(place.lat)), try @lons.locate(@unrolled(place.lon)))
}

// Returns a longitude in ticks, within the one turn that begins at the grid's first column.
fn Field.unrolled(self, lon: F64) -> Int {
  seam = @lons.ticks[0]
  seam + (to_ticks(lon) - seam).floor_mod(full_circle)
}

// Returns the horizontal velocity, or none outside the data: beyond the grid's edges or its times,
// or in a cell that has a blank corner. Nothing is ever extrapolated.
pub fn Field.velocity(self, place: Point, moment: Moment) -> Vector? {
  (frame, row, column) = try @locate(place, moment)
  blended = blend(frame, f => blend(row, r => blend(column, c => @node(f, r, c))))
  place.horizontal(try blended)
}

fn blend(between: Between, value_at: fn(Int) -> Vector?) -> Vector? {
  (try value_at(between.below)).mix(try value_at(between.above), between.fraction)
}

// Whether there's a velocity everywhere in the box, at every moment from `start` to `end`.
pub fn Field.covers(self, bounds: Bounds, start: Moment, end: Moment) -> Bool {
  claim if result {
    every place: Point, moment: Moment {
      if @velocity(place, moment) returns none {
        not (start <= moment <= end and is_in(bounds, place))
      }
    }
  }

  times = Interval { low: start.ms(), high: end.ms() }
  lats = Interval { low: to_ticks(bounds.south), high: to_ticks(bounds.north) }
  (west, east, seam) = (@unrolled(bounds.west), @unrolled(bounds.east), @lons.ticks[0])
  if west <= east {
    return @is_filled(times, lats, Interval { low: west, high: east })
  }

  @is_filled(times, lats, Interval { low: west, high: seam + full_circle })
    and @is_filled(times, lats, Interval { low: seam, high: east })
}

// Places are compared to a millionth of a degree, as they are when they're looked up.
pub spec fn is_in(bounds: Bounds, place: Point) -> Bool {
  (west, lon, east) = (to_ticks(bounds.west), to_ticks(place.lon), to_ticks(bounds.east))
  to_ticks(bounds.south) <= to_ticks(place.lat) <= to_ticks(bounds.north)
    and (lon - west).floor_mod(full_circle) <= (east - west).floor_mod(full_circle)
}

fn Field.is_filled(self, times: Interval, lats: Interval, lons: Interval) -> Bool {
  claim if result {
    every place: Point, moment: Moment {
      if @velocity(place, moment) returns none {
        not (times.has(moment.ms())
          and lats.has(to_ticks(place.lat))
          and lons.has(@unrolled(place.lon)))
      }
    }
  }

  if not ((@times?.holds(times) else true) and @lats.holds(lats) and @lons.holds(lons)) {
    return false
  }

  if not @has_blanks { return true }

  frames = @times?.span(times) else Interval { low: 0, high: 0 }
  (rows, columns) = (@lats.span(lats), @lons.span(lons))
  if @has_blank_in(frames, rows, columns) { return false }

  prove every place: Point, moment: Moment {
    if @velocity(place, moment) returns none {
      not (times.has(moment.ms())
        and lats.has(to_ticks(place.lat))
        and lons.has(@unrolled(place.lon)))
    }
  } by {
    if @velocity(place, moment) returns none
        and times.has(moment.ms())
        and lats.has(to_ticks(place.lat))
        and lons.has(@unrolled(place.lon)) {
      prove @locate(place, moment) is not none
      if @locate(place, moment) is some((frame, row, column)) {
        prove frames.has(frame.below) and frames.has(frame.above)
      }
    }
  }

  true
}

fn Field.has_blank_in(self, frames: Interval, rows: Interval, columns: Interval) -> Bool {
  claim result or every f: Int, r: Int, c: Int {
    if frames.has(f) and rows.has(r) and columns.has(c) { @node(f, r, c) is not none }
  }

  for frame in frames.low..frames.high + 1 {
    invariant every f: Int, r: Int, c: Int {
      if frames.low <= f < frame and rows.has(r) and columns.has(c) { @node(f, r, c) is not none }
    }

    for row in rows.low..rows.high + 1 {
      invariant every r: Int, c: Int {
        if rows.low <= r < row and columns.has(c) { @node(frame, r, c) is not none }
      }

      for column in columns.low..columns.high + 1 {
        invariant every c: Int {
          if columns.low <= c < column { @node(frame, row, c) is not none }
        }

        if @node(frame, row, column) is none { return true }
      }
    }
  }

  false
}

// Returns the time of the last data, or none if the field is steady.
pub fn Field.end(self) -> Moment? { Moment.from_ms(try (try @times).ticks.last()) }
