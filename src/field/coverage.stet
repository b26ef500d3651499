// Decides where a field has data.
part of field

// A time and a place, in half steps along each axis. If it's odd in both latitude and longitude
// it's a cell, and otherwise it's a side or a corner of one.
data Site { half_frame: Int, half_row: Int, half_column: Int }

fn Location.site(self) -> Site {
  Site { half_frame: @time.half_step(), half_row: @lat.half_step(), half_column: @lon.half_step() }
}

fn Site.is_cell(self) -> Bool { @half_row % 2 == 1 and @half_column % 2 == 1 }

// Whether there's a velocity everywhere in the box, at every moment from `start` to `end`.
pub fn Field.covers(self, bounds: Bounds, start: Moment, end: Moment) -> Bool {
  claim if result {
    every place: Point, moment: Moment {
      if @velocity(place, moment) returns none {
        not (start <= moment <= end and is_in(bounds, place))
      }
    }
  }

  times = Interval { low: start.ms(), high: end.ms() }
  lats = Interval { low: to_ticks(bounds.south), high: to_ticks(bounds.north) }
  (west, east, seam) = (@unrolled(bounds.west), @unrolled(bounds.east), @lons.ticks[0])
  if west <= east {
    return @is_filled(times, lats, Interval { low: west, high: east })
  }

  @is_filled(times, lats, Interval { low: west, high: seam + full_circle })
    and @is_filled(times, lats, Interval { low: seam, high: east })
}

// Places are compared to a millionth of a degree, as they are when they're looked up.
pub spec fn is_in(bounds: Bounds, place: Point) -> Bool {
  (west, lon, east) = (to_ticks(bounds.west), to_ticks(place.lon), to_ticks(bounds.east))
  to_ticks(bounds.south) <= to_ticks(place.lat) <= to_ticks(bounds.north)
    and (lon - west).floor_mod(full_circle) <= (east - west).floor_mod(full_circle)
}

fn Field.is_filled(self, times: Interval, lats: Interval, lons: Interval) -> Bool {
  claim if result {
    every place: Point, moment: Moment {
      if @velocity(place, moment) returns none {
        not (times.has(moment.ms())
          and lats.has(to_ticks(place.lat))
          and lons.has(@unrolled(place.lon)))
      }
    }
  }

  if not ((@times?.holds(times) else true) and @lats.holds(lats) and @lons.holds(lons)) {
    return false
  }

  if @is_all_given { return true }

  half_frames = @times?.half_steps(times) else Interval { low: 0, high: 0 }
  (half_rows, half_columns) = (@lats.half_steps(lats), @lons.half_steps(lons))
  if @lacks_data_in(half_frames, half_rows, half_columns) { return false }

  prove every place: Point, moment: Moment {
    if @velocity(place, moment) returns none {
      not (times.has(moment.ms())
        and lats.has(to_ticks(place.lat))
        and lons.has(@unrolled(place.lon)))
    }
  } by {
    if @velocity(place, moment) returns none
        and times.has(moment.ms())
        and lats.has(to_ticks(place.lat))
        and lons.has(@unrolled(place.lon)) {
      prove @locate(place, moment) is not none
      if @locate(place, moment) is some(at) {
        (half_frame, half_row, half_column) =
          (at.time.half_step(), at.lat.half_step(), at.lon.half_step())
        prove half_frames.has(half_frame)
          and half_rows.has(half_row)
          and half_columns.has(half_column)
        prove @has_data_at(half_frame, half_row, half_column)
        prove not @is_in_empty_cell(at.site())
        prove ends_of(half_frame) == [at.time.below, at.time.above]
        prove ends_of(half_row) == [at.lat.below, at.lat.above]
        prove ends_of(half_column) == [at.lon.below, at.lon.above]
      }
    }
  }

  true
}

fn Field.lacks_data_in(
  self,
  half_frames: Interval,
  half_rows: Interval,
  half_columns: Interval,
) -> Bool {
  claim result or every f: Int, r: Int, c: Int {
    if half_frames.has(f) and half_rows.has(r) and half_columns.has(c) { @has_data_at(f, r, c) }
  }

  for half_frame in half_frames.low..half_frames.high + 1 {
    invariant every f: Int, r: Int, c: Int {
      if half_frames.low <= f < half_frame and half_rows.has(r) and half_columns.has(c) {
        @has_data_at(f, r, c)
      }
    }

    for half_row in half_rows.low..half_rows.high + 1 {
      invariant every r: Int, c: Int {
        if half_rows.low <= r < half_row and half_columns.has(c) { @has_data_at(half_frame, r, c) }
      }

      for half_column in half_columns.low..half_columns.high + 1 {
        invariant every c: Int {
          if half_columns.low <= c < half_column { @has_data_at(half_frame, half_row, c) }
        }

        site = Site { half_frame, half_row, half_column }
        if @has_blank_corner(site) or @is_in_empty_cell(site) { return true }
      }
    }
  }

  false
}

spec fn Field.has_data_at(self, half_frame: Int, half_row: Int, half_column: Int) -> Bool {
  opaque

  not @is_in_empty_cell(Site { half_frame, half_row, half_column })
    and every frame in ends_of(half_frame) {
      every row in ends_of(half_row) {
        every column in ends_of(half_column) { @node(frame, row, column) is not :blank }
      }
    }
}

// Whether one of the site's corners is blank, at one or the other of its times.
fn Field.has_blank_corner(self, site: Site) -> Bool {
  ends_of(site.half_frame).any(frame => @any_corner(frame, site, node => node is :blank))
}

// Whether none of the site's corners was given a velocity, at one or the other of its times.
fn Field.is_empty(self, site: Site) -> Bool {
  not ends_of(site.half_frame).all(frame => @any_corner(frame, site, node => node is :given(_)))
}

fn Field.any_corner(self, frame: Int, site: Site, matches: fn(Reading<Vector>) -> Bool) -> Bool {
  (rows, columns) = (ends_of(site.half_row), ends_of(site.half_column))
  rows.any(row => columns.any(column => matches(@node(frame, row, column))))
}

// An empty cell's sides and corners are in it, unless they're shared with a cell that has data.
fn Field.is_in_empty_cell(self, site: Site) -> Bool {
  if not @is_empty(site) { return false }
  if site.is_cell() { return true }
  cells = @cells_around(site)
  cells.any(cell => @is_empty(cell))
    and cells.all(cell => @is_empty(cell) or @has_blank_corner(cell))
}

// Returns the cells that share a side or a corner. A pole is a corner of every cell beside it.
fn Field.cells_around(self, site: Site) -> List<Site> {
  (last_half_row, last_half_column) = (2 * (@lats.ticks.size - 1), 2 * (@lons.ticks.size - 1))
  is_pole = site.half_row % 2 == 0 and @lats.ticks[site.half_row / 2].abs() == pole
  (west, east) = if is_pole {
    (0, last_half_column)
  } else {
    (site.half_column - 1, site.half_column + 1)
  }

  var cells = List<Site>()
  for half_row in max(site.half_row - 1, 0)..=min(site.half_row + 1, last_half_row) {
    for unwrapped in west..=east {
      // Only a grid that circles the globe has a cell between its last column and its first.
      near = Site { ..site, half_row, half_column: unwrapped.floor_mod(2 * @column_count) }
      if near.is_cell() and near.half_column < last_half_column { cells.push(near) }
    }
  }

  cells
}
