// Winds or currents on a grid of latitudes, longitudes and times. This file finds a place in the
// grid and blends the velocities around it. field/build.stet makes a grid or refuses it, and
// field/coverage.stet decides where it has data.
//
// Velocities are kept and blended as 3D vectors. Blending their east and north parts would go wrong
// near a pole, where those directions differ greatly from one grid point to the next.
import time
import ./axis { Axis, Between, Interval, ends_of }
import ./bounds { Bounds }
import ./problem { Problem }
import ./reading { Reading }
import ./sphere { Latitude, Longitude, Point, Vector }

part field/build, field/coverage

const ticks_per_degree = 1_000_000
const full_circle = 360 * ticks_per_degree
const pole = 90 * ticks_per_degree

// Where a moment and a place lie on each axis.
data Location { time: Between, lat: Between, lon: Between }

// `times` are in milliseconds, and none if the field is steady. A `frame`, a `row` and a `column`
// are always indexes into `times`, `lats` and `lons`, and `nodes` is ordered by them in turn. A
// grid that circles the globe has one more tick in `lons` than `column_count`, and that tick stands
// for the first column. `is_all_given` saves searching a full grid for a lack of data at every
// step.
pub type Field {
  times: Axis?,
  lats: Axis,
  lons: Axis,
  column_count: Int,
  nodes: List<Reading<Vector>>,
  is_all_given: Bool = false,
}
  claim not @is_all_given or every node in @nodes { node is :given(_) }

fn to_ticks(degrees: F64) -> Int {
  (degrees * F64(ticks_per_degree)).round().to_int() else panic("an angle is finite")
}

fn Field.index(self, frame: Int, row: Int, column: Int) -> Int {
  (frame * @lats.ticks.size + row) * @column_count
    + if column == @column_count { 0 } else { column }
}

fn Field.node(self, frame: Int, row: Int, column: Int) -> Reading<Vector> {
  @nodes[@index(frame, row, column)]
}

fn Field.locate(self, place: Point, moment: Moment) -> Location? {
  Location {
    time: match @times {
      some(times) => try times.locate(moment.ms())
      none => Between { below: 0, above: 0, fraction: 0.0 }
    },
    lat: try @lats.locate(to_ticks(place.lat)),
    lon: try @lons.locate(@unrolled(place.lon)),
  }
}

// Returns a longitude in ticks, within the one turn that begins at the grid's first column.
fn Field.unrolled(self, lon: F64) -> Int {
  seam = @lons.ticks[0]
  seam + (to_ticks(lon) - seam).floor_mod(full_circle)
}

// Returns the horizontal velocity, or none outside the data: beyond the grid's edges or its times,
// in a cell that has a blank corner, or in one that has no given corner. Nothing is ever
// extrapolated.
pub fn Field.velocity(self, place: Point, moment: Moment) -> Vector? {
  // Inside a cell, there's a velocity only if one was given for a corner, at both of the times.
  claim if result is not none and @locate(place, moment) is some(found) {
    found.lat.below == found.lat.above
      or found.lon.below == found.lon.above
      or (@has_given_corner(found.time.below, found) and @has_given_corner(found.time.above, found))
  }

  at = try @locate(place, moment)
  if not @is_all_given and @is_in_empty_cell(at.site()) { return none }
  blended = blend(at.time, frame => {
    blend(at.lat, row => blend(at.lon, column => @node(frame, row, column).velocity()))
  })

  place.horizontal(try blended)
}

spec fn Field.has_given_corner(self, frame: Int, at: Location) -> Bool {
  @node(frame, at.lat.below, at.lon.below) is :given(_)
    or @node(frame, at.lat.below, at.lon.above) is :given(_)
    or @node(frame, at.lat.above, at.lon.below) is :given(_)
    or @node(frame, at.lat.above, at.lon.above) is :given(_)
}

fn blend(between: Between, value_at: fn(Int) -> Vector?) -> Vector? {
  (try value_at(between.below)).mix(try value_at(between.above), between.fraction)
}

// Returns the time of the first data, or none if the field is steady.
pub fn Field.start(self) -> Moment? { Moment.from_ms(try (try @times).ticks.first()) }

// Returns the time of the last data, or none if the field is steady.
pub fn Field.end(self) -> Moment? { Moment.from_ms(try (try @times).ticks.last()) }
