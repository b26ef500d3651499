// Makes a field from a file's samples, or refuses them.
part of field

// One grid point at one time, as a file gives it. A steady field's samples have no time. The
// reading is toward the east and the north, in m/s.
pub data Sample { time: Moment?, lat: Latitude, lon: Longitude, reading: Reading<(F64, F64)> }

// The samples may come in any order, but there has to be one for each time, latitude and longitude.
pub fn Field.new(samples: [Sample]) -> Field {
  var field = Field.with_axes_of(samples)
  var has_sample = List.filled(field.nodes.size, false)
  for sample in samples {
    place = Point.at(sample.lat, sample.lon)
    location = field.locate(place, sample.time else Moment.epoch())
      else panic("the axes were made from the samples")
    at = field.index(location.time.below, location.lat.below, location.lon.below)
    node = sample.reading.map(((east, north)) => place.east() * east + place.north() * north)

    // Many grids repeat a meridian, as -180 and 180. A point is given if any of its rows is.
    if has_sample[at] and not is_same_velocity(field.nodes[at].velocity(), node.velocity()) {
      fail Problem { message: "two rows disagree about lat {sample.lat}, lon {sample.lon}" }
    }

    field.nodes[at] = if field.nodes[at] is :given(_) and node is :assumed(same) {
      :given(same)
    } else {
      node
    }

    has_sample[at] = true
  }

  if has_sample.has(false) { fail incomplete() }
  field.close_poles()
  field.is_all_given = field.nodes.all(node => node is :given(_))
  field
}

fn is_same_velocity(first: Vector?, second: Vector?) -> Bool {
  if first is some(a) and second is some(b) { (a - b).length() < 1e-6 } else { first == second }
}

fn incomplete() -> Problem {
  Problem { message: "the grid needs a row for every time, latitude and longitude that it names" }
}

// Returns a field with the samples' axes and no data.
fn Field.with_axes_of(samples: [Sample]) -> Field {
  var times = Set<Int>(), lats = Set<Int>(), lons = Set<Int>()
  for sample in samples {
    if sample.time is some(moment) { times.add(moment.ms()) }
    lats.add(to_ticks(sample.lat))
    lons.add(to_ticks(sphere.standard_longitude(sample.lon)).floor_mod(full_circle))
  }

  if lats.size < 2 or lons.size < 2 {
    fail Problem { message: "a grid needs at least two latitudes and two longitudes" }
  }

  if lons.size == 2 and lons.any(lon => lons.has(lon + full_circle / 2)) {
    fail Problem { message: "a grid with two opposite longitudes needs a third between them" }
  }

  if times.size > 0 and samples.any(sample => sample.time is none) {
    fail Problem { message: "some rows have a time and some don't" }
  }

  // This is checked before allocating, since n scattered points would ask for n³ nodes.
  frame_count = max(times.size, 1)
  if frame_count > samples.size / lats.size / lons.size { fail incomplete() }

  time_axis = Axis(times) catch gap {
    fail gap_problem("times", time_text(gap.from), time_text(gap.to))
  }

  lat_axis = Axis(lats) catch gap {
    fail gap_problem("latitudes", "{to_degrees(gap.from)}", "{to_degrees(gap.to)}")
  }

  lon_axis = Axis.around(lons, full_circle) catch gap {
    fail gap_problem("longitudes", longitude_text(gap.from), longitude_text(gap.to))
  }

  Field {
    times: if times.size > 0 { time_axis } else { none },
    lats: lat_axis,
    lons: lon_axis,
    column_count: lons.size,
    nodes: List<Reading<Vector>>.filled(frame_count * lats.size * lons.size, :blank),
  }
}

// If the grid circles the globe and reaches to less than one row from a pole, this gives that pole
// one velocity: the mean of the nearest row. The field is then continuous across the pole.
fn Field.close_poles(edit self) {
  proved require not @is_all_given

  if @lons.ticks.size == @column_count { return }

  lats_in_file = copy @lats.ticks
  @lats.extend_if_near(pole)
  @lats.extend_if_near(-pole)
  var nodes = List<Reading<Vector>>()
  for at_one_time in @nodes.chunks(lats_in_file.size * @column_count) {
    for lat in @lats.ticks {
      row = min(lats_in_file.partition_point(tick => tick < lat), lats_in_file.size - 1)
      nearest = at_one_time[row * @column_count..(row + 1) * @column_count]
      if lat.abs() == pole { nodes.append(at_pole(nearest)) } else { nodes.extend(nearest) }
    }
  }

  @nodes = nodes
}

// Returns the nearest row's mean for each column. It's given only in a column where the row was,
// and is blank if any of the row is.
fn at_pole(nearest: [Reading<Vector>]) -> List<Reading<Vector>> {
  var total = Vector.zero()
  for node in nearest {
    total += node.velocity() else return List.filled(nearest.size, :blank)
  }

  nearest.map(node => node.map(_ => total / F64(nearest.size)))
}

fn to_degrees(ticks: Int) -> F64 { F64(ticks) / F64(ticks_per_degree) }

fn longitude_text(ticks: Int) -> Text {
  "{to_degrees((ticks + full_circle / 2).floor_mod(full_circle) - full_circle / 2)}"
}

fn time_text(ms: Int) -> Text { "{time.Timestamp.of(Moment.from_ms(ms))}" }

fn gap_problem(axis_name: Str, from: Str, to: Str) -> Problem {
  Problem { message: "the {axis_name} skip from {from} to {to}. Use blank rows for missing data" }
}
