// Winds or currents on a grid of latitudes, longitudes and times.
//
// Velocities are kept and blended as 3D vectors. Blending their east and north parts would go wrong
// near a pole, where those directions differ greatly from one grid point to the next.
import time
import ./axis { Axis, Between, Interval, ends_of }
import ./leg { Bounds }
import ./problem { Problem }
import ./reading { Reading }
import ./sphere { Latitude, Longitude, Point, Vector }

const ticks_per_degree = 1_000_000
const full_circle = 360 * ticks_per_degree
const pole = 90 * ticks_per_degree

// One grid point at one time, as a file gives it. A steady field's samples have no time. The
// reading is toward the east and the north, in m/s.
pub data Sample { time: Moment?, lat: Latitude, lon: Longitude, reading: Reading<(F64, F64)> }

// Where a moment and a place lie on each axis.
data Location { time: Between, lat: Between, lon: Between }

// A time and a place, in half steps along each axis. If it's odd in both latitude and longitude
// it's a cell, and otherwise it's a side or a corner of one.
data Site { half_frame: Int, half_row: Int, half_column: Int }

fn Location.site(self) -> Site {
  Site { half_frame: @time.half_step(), half_row: @lat.half_step(), half_column: @lon.half_step() }
}

fn Site.is_cell(self) -> Bool { @half_row % 2 == 1 and @half_column % 2 == 1 }

// `times` are in milliseconds, and none if the field is steady. A `frame`, a `row` and a `column`
// are always indexes into `times`, `lats` and `lons`, and `nodes` is ordered by them in turn. A
// grid that circles the globe has one more tick in `lons` than `column_count`, and that tick stands
// for the first column. `is_all_given` saves searching a full grid for a lack of data at every
// step.
pub type Field {
  times: Axis?,
  lats: Axis,
  lons: Axis,
  column_count: Int,
  nodes: List<Reading<Vector>>,
  is_all_given: Bool = false,
}
  claim not @is_all_given or every node in @nodes { node is :given(_) }

fn to_ticks(degrees: F64) -> Int {
  (degrees * F64(ticks_per_degree)).round().to_int() else panic("an angle is finite")
}

fn to_degrees(ticks: Int) -> F64 { F64(ticks) / F64(ticks_per_degree) }

fn longitude_text(ticks: Int) -> Text {
  "{to_degrees((ticks + full_circle / 2).floor_mod(full_circle) - full_circle / 2)}"
}

fn time_text(ms: Int) -> Text { "{time.Timestamp.of(Moment.from_ms(ms))}" }

fn gap_problem(axis_name: Str, from: Str, to: Str) -> Problem {
  Problem { message: "the {axis_name} skip from {from} to {to}. Use blank rows for missing data" }
}

// The samples may come in any order, but there has to be one for each time, latitude and longitude.
pub fn Field.new(samples: [Sample]) -> Field {
  var field = Field.with_axes_of(samples)
  var has_sample = List.filled(field.nodes.size, false)
  for sample in samples {
    place = Point.at(sample.lat, sample.lon)
    location = field.locate(place, sample.time else Moment.epoch())
      else panic("the axes were made from the samples")
    at = field.index(location.time.below, location.lat.below, location.lon.below)
    node = sample.reading.map(((east, north)) => place.east() * east + place.north() * north)

    // Many grids repeat a meridian, as -180 and 180. A point is given if any of its rows is.
    if has_sample[at] and not is_same_velocity(field.nodes[at].velocity(), node.velocity()) {
      fail Problem { message: "two rows disagree about lat {sample.lat}, lon {sample.lon}" }
    }

    field.nodes[at] = if field.nodes[at] is :given(_) and node is :assumed(same) {
      :given(same)
    } else {
      node
    }

    has_sample[at] = true
  }

  if has_sample.has(false) { fail incomplete() }
  field.close_poles()
  field.is_all_given = field.nodes.all(node => node is :given(_))
  field
}

fn is_same_velocity(first: Vector?, second: Vector?) -> Bool {
  if first is some(a) and second is some(b) { (a - b).length() < 1e-6 } else { first == second }
}

fn incomplete() -> Problem {
  Problem { message: "the grid needs a row for every time, latitude and longitude that it names" }
}

// Returns a field with the samples' axes and no data.
fn Field.with_axes_of(samples: [Sample]) -> Field {
  var times = Set<Int>(), lats = Set<Int>(), lons = Set<Int>()
  for sample in samples {
    if sample.time is some(moment) { times.add(moment.ms()) }
    lats.add(to_ticks(sample.lat))
    lons.add(to_ticks(sphere.standard_longitude(sample.lon)).floor_mod(full_circle))
  }

  if lats.size < 2 or lons.size < 2 {
    fail Problem { message: "a grid needs at least two latitudes and two longitudes" }
  }

  if lons.size == 2 and lons.any(lon => lons.has(lon + full_circle / 2)) {
    fail Problem { message: "a grid with two opposite longitudes needs a third between them" }
  }

  if times.size > 0 and samples.any(sample => sample.time is none) {
    fail Problem { message: "some rows have a time and some don't" }
  }

  // This is checked before allocating, since n scattered points would ask for n³ nodes.
  frame_count = max(times.size, 1)
  if frame_count > samples.size / lats.size / lons.size { fail incomplete() }

  time_axis = Axis(times) catch gap {
    fail gap_problem("times", time_text(gap.from), time_text(gap.to))
  }

  lat_axis = Axis(lats) catch gap {
    fail gap_problem("latitudes", "{to_degrees(gap.from)}", "{to_degrees(gap.to)}")
  }

  lon_axis = Axis.around(lons, full_circle) catch gap {
    fail gap_problem("longitudes", longitude_text(gap.from), longitude_text(gap.to))
  }

  Field {
    times: if times.size > 0 { time_axis } else { none },
    lats: lat_axis,
    lons: lon_axis,
    column_count: lons.size,
    nodes: List<Reading<Vector>>.filled(frame_count * lats.size * lons.size, :blank),
  }
}

// If the grid circles the globe and reaches to less than one row from a pole, this gives that pole
// one velocity: the mean of the nearest row. The field is then continuous across the pole.
fn Field.close_poles(edit self) {
  if @lons.ticks.size == @column_count { return }

  lats_in_file = copy @lats.ticks
  @lats.extend_if_near(pole)
  @lats.extend_if_near(-pole)
  var nodes = List<Reading<Vector>>()
  for at_one_time in @nodes.chunks(lats_in_file.size * @column_count) {
    for lat in @lats.ticks {
      row = min(lats_in_file.partition_point(tick => tick < lat), lats_in_file.size - 1)
      nearest = at_one_time[row * @column_count..(row + 1) * @column_count]
      if lat.abs() == pole { nodes.append(at_pole(nearest)) } else { nodes.extend(nearest) }
    }
  }

  @nodes = nodes
}

// Returns the nearest row's mean for each column. It's given only in a column where the row was,
// and is blank if any of the row is.
fn at_pole(nearest: [Reading<Vector>]) -> List<Reading<Vector>> {
  var total = Vector.zero()
  for node in nearest {
    total += node.velocity() else return List.filled(nearest.size, :blank)
  }

  nearest.map(node => node.map(_ => total / F64(nearest.size)))
}

fn Field.index(self, frame: Int, row: Int, column: Int) -> Int {
  (frame * @lats.ticks.size + row) * @column_count
    + if column == @column_count { 0 } else { column }
}

fn Field.node(self, frame: Int, row: Int, column: Int) -> Reading<Vector> {
  @nodes[@index(frame, row, column)]
}

fn Field.locate(self, place: Point, moment: Moment) -> Location? {
  Location {
    time: match @times {
      some(times) => try times.locate(moment.ms())
      none => Between { below: 0, above: 0, fraction: 0.0 }
    },
    lat: try @lats.locate(to_ticks(place.lat)),
    lon: try @lons.locate(@unrolled(place.lon)),
  }
}

// Returns a longitude in ticks, within the one turn that begins at the grid's first column.
fn Field.unrolled(self, lon: F64) -> Int {
  seam = @lons.ticks[0]
  seam + (to_ticks(lon) - seam).floor_mod(full_circle)
}

// Returns the horizontal velocity, or none outside the data: beyond the grid's edges or its times,
// in a cell that has a blank corner, or in one that has no given corner. Nothing is ever
// extrapolated.
pub fn Field.velocity(self, place: Point, moment: Moment) -> Vector? {
  // Inside a cell, there's a velocity only if one was given for a corner, at both of the times.
  claim if result is not none and @locate(place, moment) is some(found) {
    found.lat.below == found.lat.above
      or found.lon.below == found.lon.above
      or (@has_given_corner(found.time.below, found) and @has_given_corner(found.time.above, found))
  }

  at = try @locate(place, moment)
  if not @is_all_given and @is_in_empty_cell(at.site()) { return none }
  blended = blend(at.time, frame => {
    blend(at.lat, row => blend(at.lon, column => @node(frame, row, column).velocity()))
  })

  place.horizontal(try blended)
}

spec fn Field.has_given_corner(self, frame: Int, at: Location) -> Bool {
  @node(frame, at.lat.below, at.lon.below) is :given(_)
    or @node(frame, at.lat.below, at.lon.above) is :given(_)
    or @node(frame, at.lat.above, at.lon.below) is :given(_)
    or @node(frame, at.lat.above, at.lon.above) is :given(_)
}

fn blend(between: Between, value_at: fn(Int) -> Vector?) -> Vector? {
  (try value_at(between.below)).mix(try value_at(between.above), between.fraction)
}

// Whether there's a velocity everywhere in the box, at every moment from `start` to `end`.
pub fn Field.covers(self, bounds: Bounds, start: Moment, end: Moment) -> Bool {
  claim if result {
    every place: Point, moment: Moment {
      if @velocity(place, moment) returns none {
        not (start <= moment <= end and is_in(bounds, place))
      }
    }
  }

  times = Interval { low: start.ms(), high: end.ms() }
  lats = Interval { low: to_ticks(bounds.south), high: to_ticks(bounds.north) }
  (west, east, seam) = (@unrolled(bounds.west), @unrolled(bounds.east), @lons.ticks[0])
  if west <= east {
    return @is_filled(times, lats, Interval { low: west, high: east })
  }

  @is_filled(times, lats, Interval { low: west, high: seam + full_circle })
    and @is_filled(times, lats, Interval { low: seam, high: east })
}

// Places are compared to a millionth of a degree, as they are when they're looked up.
pub spec fn is_in(bounds: Bounds, place: Point) -> Bool {
  (west, lon, east) = (to_ticks(bounds.west), to_ticks(place.lon), to_ticks(bounds.east))
  to_ticks(bounds.south) <= to_ticks(place.lat) <= to_ticks(bounds.north)
    and (lon - west).floor_mod(full_circle) <= (east - west).floor_mod(full_circle)
}

fn Field.is_filled(self, times: Interval, lats: Interval, lons: Interval) -> Bool {
  claim if result {
    every place: Point, moment: Moment {
      if @velocity(place, moment) returns none {
        not (times.has(moment.ms())
          and lats.has(to_ticks(place.lat))
          and lons.has(@unrolled(place.lon)))
      }
    }
  }

  if not ((@times?.holds(times) else true) and @lats.holds(lats) and @lons.holds(lons)) {
    return false
  }

  if @is_all_given { return true }

  half_frames = @times?.half_steps(times) else Interval { low: 0, high: 0 }
  (half_rows, half_columns) = (@lats.half_steps(lats), @lons.half_steps(lons))
  if @lacks_data_in(half_frames, half_rows, half_columns) { return false }

  prove every place: Point, moment: Moment {
    if @velocity(place, moment) returns none {
      not (times.has(moment.ms())
        and lats.has(to_ticks(place.lat))
        and lons.has(@unrolled(place.lon)))
    }
  } by {
    if @velocity(place, moment) returns none
        and times.has(moment.ms())
        and lats.has(to_ticks(place.lat))
        and lons.has(@unrolled(place.lon)) {
      prove @locate(place, moment) is not none
      if @locate(place, moment) is some(at) {
        Site { half_frame, half_row, half_column } = at.site()
        prove half_frames.has(half_frame)
          and half_rows.has(half_row)
          and half_columns.has(half_column)
        prove @has_data_at(half_frame, half_row, half_column)
        prove not @is_in_empty_cell(at.site())
        prove ends_of(half_frame) == [at.time.below, at.time.above]
        prove ends_of(half_row) == [at.lat.below, at.lat.above]
        prove ends_of(half_column) == [at.lon.below, at.lon.above]
      }
    }
  }

  true
}

fn Field.lacks_data_in(
  self,
  half_frames: Interval,
  half_rows: Interval,
  half_columns: Interval,
) -> Bool {
  claim result or every f: Int, r: Int, c: Int {
    if half_frames.has(f) and half_rows.has(r) and half_columns.has(c) { @has_data_at(f, r, c) }
  }

  for half_frame in half_frames.low..half_frames.high + 1 {
    invariant every f: Int, r: Int, c: Int {
      if half_frames.low <= f < half_frame and half_rows.has(r) and half_columns.has(c) {
        @has_data_at(f, r, c)
      }
    }

    for half_row in half_rows.low..half_rows.high + 1 {
      invariant every r: Int, c: Int {
        if half_rows.low <= r < half_row and half_columns.has(c) { @has_data_at(half_frame, r, c) }
      }

      for half_column in half_columns.low..half_columns.high + 1 {
        invariant every c: Int {
          if half_columns.low <= c < half_column { @has_data_at(half_frame, half_row, c) }
        }

        site = Site { half_frame, half_row, half_column }
        if @has_blank_corner(site) or @is_in_empty_cell(site) { return true }
      }
    }
  }

  false
}

spec fn Field.has_data_at(self, half_frame: Int, half_row: Int, half_column: Int) -> Bool {
  not @is_in_empty_cell(Site { half_frame, half_row, half_column })
    and every frame in ends_of(half_frame) {
      every row in ends_of(half_row) {
        every column in ends_of(half_column) { @node(frame, row, column) is not :blank }
      }
    }
}

// Whether one of the site's corners is blank, at one or the other of its times.
fn Field.has_blank_corner(self, site: Site) -> Bool {
  ends_of(site.half_frame).any(frame => @any_corner(frame, site, node => node is :blank))
}

// Whether none of the site's corners was given a velocity, at one or the other of its times.
fn Field.is_empty(self, site: Site) -> Bool {
  not ends_of(site.half_frame).all(frame => @any_corner(frame, site, node => node is :given(_)))
}

fn Field.any_corner(self, frame: Int, site: Site, matches: fn(Reading<Vector>) -> Bool) -> Bool {
  (rows, columns) = (ends_of(site.half_row), ends_of(site.half_column))
  rows.any(row => columns.any(column => matches(@node(frame, row, column))))
}

// An empty cell's sides and corners are in it, unless they're shared with a cell that has data.
fn Field.is_in_empty_cell(self, site: Site) -> Bool {
  if not @is_empty(site) { return false }
  if site.is_cell() { return true }
  cells = @cells_around(site)
  cells.any(cell => @is_empty(cell))
    and cells.all(cell => @is_empty(cell) or @has_blank_corner(cell))
}

// Returns the cells that share a side or a corner. A pole is a corner of every cell beside it.
fn Field.cells_around(self, site: Site) -> List<Site> {
  (last_half_row, last_half_column) = (2 * (@lats.ticks.size - 1), 2 * (@lons.ticks.size - 1))
  is_pole = site.half_row % 2 == 0 and @lats.ticks[site.half_row / 2].abs() == pole
  (west, east) = if is_pole {
    (0, last_half_column)
  } else {
    (site.half_column - 1, site.half_column + 1)
  }

  var cells = List<Site>()
  for half_row in max(site.half_row - 1, 0)..=min(site.half_row + 1, last_half_row) {
    for unwrapped in west..=east {
      // Only a grid that circles the globe has a cell between its last column and its first.
      near = Site { ..site, half_row, half_column: unwrapped.floor_mod(2 * @column_count) }
      if near.is_cell() and near.half_column < last_half_column { cells.push(near) }
    }
  }

  cells
}

// Returns the time of the first data, or none if the field is steady.
pub fn Field.start(self) -> Moment? { Moment.from_ms(try (try @times).ticks.first()) }

// Returns the time of the last data, or none if the field is steady.
pub fn Field.end(self) -> Moment? { Moment.from_ms(try (try @times).ticks.last()) }
