// Winds or currents on a grid of latitudes, longitudes and times.
//
// Velocities are kept and blended as 3D vectors. Blending their east and north parts would go wrong
// near a pole, where those directions differ greatly from one grid point to the next.
import time
import ./axis { Axis, Between, Interval, ends_of }
import ./leg { Bounds }
import ./problem { Problem }
import ./reading { Reading }
import ./sphere { Latitude, Longitude, Point, Vector }

const ticks_per_degree = 1_000_000
const full_circle = 360 * ticks_per_degree
const pole = 90 * ticks_per_degree

// One grid point at one time, as a file gives it. A steady field's samples have no time. The
// reading is toward the east and the north, in m/s.
pub data Sample { time: Moment?, lat: Latitude, lon: Longitude, reading: Reading<(F64, F64)> }

// A time and a place, in half steps along each axis. With an odd row and column it's a cell, and
// otherwise it's a side or a corner of one.
data Site { frame: Int, row: Int, column: Int }

// `times` are in milliseconds, and none if the field is steady. `nodes` is ordered by time, then
// latitude, then longitude. A grid that circles the globe has one more tick in `lons` than it has
// `columns`, and that tick stands for the first column. `has_blanks` saves searching a full grid
// for blank or assumed nodes at every step.
pub type Field {
  times: Axis?,
  lats: Axis,
  lons: Axis,
  columns: Int,
  nodes: List<Reading<Vector>>,
  has_blanks: Bool = true,
}
  claim @has_blanks or every node in @nodes { node is :given(_) }

fn to_ticks(degrees: F64) -> Int {
  (degrees * F64(ticks_per_degree)).round().to_int() else panic("an angle is finite")
}

fn to_degrees(ticks: Int) -> F64 { F64(ticks) / F64(ticks_per_degree) }

fn longitude_text(ticks: Int) -> Text {
  "{to_degrees((ticks + full_circle / 2).floor_mod(full_circle) - full_circle / 2)}"
}

fn time_text(ms: Int) -> Text { "{time.Timestamp.of(Moment.from_ms(ms))}" }

fn gap_problem(axis_name: Str, from: Str, to: Str) -> Problem {
  Problem { message: "the {axis_name} skip from {from} to {to}. Use blank rows for missing data" }
}

// The samples may come in any order, but there has to be one for each time, latitude and longitude.
pub fn Field.new(samples: [Sample]) -> Field {
  var field = Field.blank(samples)
  var has_row = List.filled(field.nodes.size, false)
  for sample in samples {
    place = Point.at(sample.lat, sample.lon)
    (frame, row, column) = field.locate(place, sample.time else Moment.epoch())
      else panic("the axes were made from the samples")
    at = field.index(frame.below, row.below, column.below)
    node = sample.reading.map(((east, north)) => place.east() * east + place.north() * north)

    // Many grids repeat a meridian, as -180 and 180. A point is given if any of its rows is.
    if has_row[at] and not is_same_velocity(field.nodes[at].velocity(), node.velocity()) {
      fail Problem { message: "two rows disagree about lat {sample.lat}, lon {sample.lon}" }
    }

    field.nodes[at] = if field.nodes[at] is :given(_) and node is :assumed(same) {
      :given(same)
    } else {
      node
    }

    has_row[at] = true
  }

  if has_row.has(false) { fail incomplete() }
  field.close_poles()
  field.has_blanks = field.nodes.any(node => node is not :given(_))
  field
}

fn is_same_velocity(first: Vector?, second: Vector?) -> Bool {
  if first is some(a) and second is some(b) { (a - b).length() < 1e-6 } else { first == second }
}

fn incomplete() -> Problem {
  Problem { message: "the grid needs a row for every time, latitude and longitude that it names" }
}

// Returns a field with the samples' axes and no data.
fn Field.blank(samples: [Sample]) -> Field {
  var times = Set<Int>(), lats = Set<Int>(), lons = Set<Int>()
  for sample in samples {
    if sample.time is some(moment) { times.add(moment.ms()) }
    lats.add(to_ticks(sample.lat))
    lons.add(to_ticks(sphere.standard_longitude(sample.lon)).floor_mod(full_circle))
  }

  if lats.size < 2 or lons.size < 2 {
    fail Problem { message: "a grid needs at least two latitudes and two longitudes" }
  }

  if lons.size == 2 and lons.any(lon => lons.has(lon + full_circle / 2)) {
    fail Problem { message: "a grid with two opposite longitudes needs a third between them" }
  }

  if times.size > 0 and samples.any(sample => sample.time is none) {
    fail Problem { message: "some rows have a time and some don't" }
  }

  // This is checked before allocating, since n scattered points would ask for n³ nodes.
  frames = max(times.size, 1)
  if frames > samples.size / lats.size / lons.size { fail incomplete() }

  time_axis = Axis(times) catch gap {
    fail gap_problem("times", time_text(gap.from), time_text(gap.to))
  }

  lat_axis = Axis(lats) catch gap {
    fail gap_problem("latitudes", "{to_degrees(gap.from)}", "{to_degrees(gap.to)}")
  }

  lon_axis = Axis.around(lons, full_circle) catch gap {
    fail gap_problem("longitudes", longitude_text(gap.from), longitude_text(gap.to))
  }

  Field {
    times: if times.size > 0 { time_axis } else { none },
    lats: lat_axis,
    lons: lon_axis,
    columns: lons.size,
    nodes: List<Reading<Vector>>.filled(frames * lats.size * lons.size, :blank),
  }
}

// If the grid circles the globe and reaches to less than one row from a pole, this gives that pole
// one velocity: the mean of the nearest row. The field is then continuous across the pole.
fn Field.close_poles(edit self) {
  if @lons.ticks.size == @columns { return }

  given = copy @lats.ticks
  @lats.extend_if_near(pole)
  @lats.extend_if_near(-pole)
  var nodes = List<Reading<Vector>>()
  for frame in @nodes.chunks(given.size * @columns) {
    for lat in @lats.ticks {
      nearest = min(given.partition_point(tick => tick < lat), given.size - 1)
      row = frame[nearest * @columns..(nearest + 1) * @columns]
      if lat.abs() == pole { nodes.append(at_pole(row)) } else { nodes.extend(row) }
    }
  }

  @nodes = nodes
}

// Returns the row's mean for each column. It's given only in a column where the row was, and is
// blank if any of the row is.
fn at_pole(row: [Reading<Vector>]) -> List<Reading<Vector>> {
  var total = Vector.zero()
  for node in row {
    total += node.velocity() else return List.filled(row.size, :blank)
  }

  row.map(node => node.map(_ => total / F64(row.size)))
}

fn Field.index(self, frame: Int, row: Int, column: Int) -> Int {
  (frame * @lats.ticks.size + row) * @columns + if column == @columns { 0 } else { column }
}

fn Field.node(self, frame: Int, row: Int, column: Int) -> Reading<Vector> {
  @nodes[@index(frame, row, column)]
}

fn Field.locate(self, place: Point, moment: Moment) -> (Between, Between, Between)? {
  frame = match @times {
    some(times) => try times.locate(moment.ms())
    none => Between { below: 0, above: 0, fraction: 0.0 }
  }

  (frame, try @lats.locate(to_ticks(place.lat)), try @lons.locate(@unrolled(place.lon)))
}

// Returns a longitude in ticks, within the one turn that begins at the grid's first column.
fn Field.unrolled(self, lon: F64) -> Int {
  seam = @lons.ticks[0]
  seam + (to_ticks(lon) - seam).floor_mod(full_circle)
}

// Returns the horizontal velocity, or none outside the data: beyond the grid's edges or its times,
// in a cell that has a blank corner, or in one that has no given corner. Nothing is ever
// extrapolated.
pub fn Field.velocity(self, place: Point, moment: Moment) -> Vector? {
  // Inside a cell, there's a velocity only if one was given for a corner, at both of the times.
  claim if result is not none and @locate(place, moment) is some((frame, row, column)) {
    row.below == row.above
      or column.below == column.above
      or (@has_given_corner(frame.below, row, column)
        and @has_given_corner(frame.above, row, column))
  }

  (frame, row, column) = try @locate(place, moment)
  site = Site { frame: frame.half_step(), row: row.half_step(), column: column.half_step() }
  if @has_blanks and @is_in_empty_cell(site) { return none }
  blended = blend(frame, f => blend(row, r => blend(column, c => @node(f, r, c).velocity())))
  place.horizontal(try blended)
}

spec fn Field.has_given_corner(self, frame: Int, row: Between, column: Between) -> Bool {
  @node(frame, row.below, column.below) is :given(_)
    or @node(frame, row.below, column.above) is :given(_)
    or @node(frame, row.above, column.below) is :given(_)
    or @node(frame, row.above, column.above) is :given(_)
}

fn blend(between: Between, value_at: fn(Int) -> Vector?) -> Vector? {
  (try value_at(between.below)).mix(try value_at(between.above), between.fraction)
}

// Whether there's a velocity everywhere in the box, at every moment from `start` to `end`.
pub fn Field.covers(self, bounds: Bounds, start: Moment, end: Moment) -> Bool {
  claim if result {
    every place: Point, moment: Moment {
      if @velocity(place, moment) returns none {
        not (start <= moment <= end and is_in(bounds, place))
      }
    }
  }

  times = Interval { low: start.ms(), high: end.ms() }
  lats = Interval { low: to_ticks(bounds.south), high: to_ticks(bounds.north) }
  (west, east, seam) = (@unrolled(bounds.west), @unrolled(bounds.east), @lons.ticks[0])
  if west <= east {
    return @is_filled(times, lats, Interval { low: west, high: east })
  }

  @is_filled(times, lats, Interval { low: west, high: seam + full_circle })
    and @is_filled(times, lats, Interval { low: seam, high: east })
}

// Places are compared to a millionth of a degree, as they are when they're looked up.
pub spec fn is_in(bounds: Bounds, place: Point) -> Bool {
  (west, lon, east) = (to_ticks(bounds.west), to_ticks(place.lon), to_ticks(bounds.east))
  to_ticks(bounds.south) <= to_ticks(place.lat) <= to_ticks(bounds.north)
    and (lon - west).floor_mod(full_circle) <= (east - west).floor_mod(full_circle)
}

fn Field.is_filled(self, times: Interval, lats: Interval, lons: Interval) -> Bool {
  claim if result {
    every place: Point, moment: Moment {
      if @velocity(place, moment) returns none {
        not (times.has(moment.ms())
          and lats.has(to_ticks(place.lat))
          and lons.has(@unrolled(place.lon)))
      }
    }
  }

  if not ((@times?.holds(times) else true) and @lats.holds(lats) and @lons.holds(lons)) {
    return false
  }

  if not @has_blanks { return true }

  frames = @times?.half_steps(times) else Interval { low: 0, high: 0 }
  (rows, columns) = (@lats.half_steps(lats), @lons.half_steps(lons))
  if @lacks_data_in(frames, rows, columns) { return false }

  prove every place: Point, moment: Moment {
    if @velocity(place, moment) returns none {
      not (times.has(moment.ms())
        and lats.has(to_ticks(place.lat))
        and lons.has(@unrolled(place.lon)))
    }
  } by {
    if @velocity(place, moment) returns none
        and times.has(moment.ms())
        and lats.has(to_ticks(place.lat))
        and lons.has(@unrolled(place.lon)) {
      prove @locate(place, moment) is not none
      if @locate(place, moment) is some((frame, row, column)) {
        (f, r, c) = (frame.half_step(), row.half_step(), column.half_step())
        prove frames.has(f) and rows.has(r) and columns.has(c)
        prove @has_data_at(f, r, c)
        prove not @is_in_empty_cell(Site { frame: f, row: r, column: c })
        prove ends_of(f) == [frame.below, frame.above]
        prove ends_of(r) == [row.below, row.above]
        prove ends_of(c) == [column.below, column.above]
      }
    }
  }

  true
}

// The times and places are in half steps.
fn Field.lacks_data_in(self, frames: Interval, rows: Interval, columns: Interval) -> Bool {
  claim result or every f: Int, r: Int, c: Int {
    if frames.has(f) and rows.has(r) and columns.has(c) { @has_data_at(f, r, c) }
  }

  for frame in frames.low..frames.high + 1 {
    invariant every f: Int, r: Int, c: Int {
      if frames.low <= f < frame and rows.has(r) and columns.has(c) { @has_data_at(f, r, c) }
    }

    for row in rows.low..rows.high + 1 {
      invariant every r: Int, c: Int {
        if rows.low <= r < row and columns.has(c) { @has_data_at(frame, r, c) }
      }

      for column in columns.low..columns.high + 1 {
        invariant every c: Int {
          if columns.low <= c < column { @has_data_at(frame, row, c) }
        }

        site = Site { frame, row, column }
        if @has_blank(site) or @is_in_empty_cell(site) { return true }
      }
    }
  }

  false
}

spec fn Field.has_data_at(self, frame: Int, row: Int, column: Int) -> Bool {
  not @is_in_empty_cell(Site { frame, row, column }) and every f in ends_of(frame) {
    every r in ends_of(row) {
      every c in ends_of(column) { @node(f, r, c) is not :blank }
    }
  }
}

fn Field.has_blank(self, site: Site) -> Bool {
  (rows, columns) = (ends_of(site.row), ends_of(site.column))
  ends_of(site.frame).any(f => rows.any(r => columns.any(c => @node(f, r, c) is :blank)))
}

// Whether none of the site's corners was given a velocity, at one or the other of its times.
fn Field.is_empty(self, site: Site) -> Bool {
  (rows, columns) = (ends_of(site.row), ends_of(site.column))
  not ends_of(site.frame).all(f => rows.any(r => columns.any(c => @node(f, r, c) is :given(_))))
}

// An empty cell's sides and corners are in it, unless they're shared with a cell that has data.
fn Field.is_in_empty_cell(self, site: Site) -> Bool {
  if not @is_empty(site) { return false }
  if site.row % 2 == 1 and site.column % 2 == 1 { return true }
  cells = @cells_around(site)
  cells.any(cell => @is_empty(cell)) and cells.all(cell => @is_empty(cell) or @has_blank(cell))
}

// Returns the cells that share a side or a corner. A pole is a corner of every cell beside it.
fn Field.cells_around(self, site: Site) -> List<Site> {
  (last_row, last_column) = (2 * (@lats.ticks.size - 1), 2 * (@lons.ticks.size - 1))
  is_pole = site.row % 2 == 0 and @lats.ticks[site.row / 2].abs() == pole
  (west, east) = if is_pole { (0, last_column) } else { (site.column - 1, site.column + 1) }
  var cells = List<Site>()
  for row in max(site.row - 1, 0)..=min(site.row + 1, last_row) {
    for unwrapped in west..=east {
      // Only a grid that circles the globe has a cell between its last column and its first.
      column = unwrapped.floor_mod(2 * @columns)
      if row % 2 == 1 and column % 2 == 1 and column < last_column {
        cells.push(Site { frame: site.frame, row, column })
      }
    }
  }

  cells
}

// Returns the time of the first data, or none if the field is steady.
pub fn Field.start(self) -> Moment? { Moment.from_ms(try (try @times).ticks.first()) }

// Returns the time of the last data, or none if the field is steady.
pub fn Field.end(self) -> Moment? { Moment.from_ms(try (try @times).ticks.last()) }
