import ./field { Field }
import ./fixtures { box, samples }

fn collection(geometry: Str) -> Text {
  `{"features": [{"properties": null, "geometry": ` + geometry + "}]}"
}

fn refusal(source: Str) -> Text {
  _ = Land.parse_all(source) catch error { return "{error}" }
  "accepted"
}

test "each polygon has its feature's name" {
  coast = Coast(Land.parse_all(`
    {"type": "FeatureCollection", "features": [
      {"type": "Feature", "properties": {"name": "Twins"}, "geometry": {"type": "MultiPolygon",
        "coordinates": [[[[0, 80], [2, 80], [1, 82], [0, 80]]], [[[4, 80], [6, 80], [5, 82]]]]}},
      {"type": "Feature", "properties": null, "geometry": {"type": "Polygon",
        "coordinates": [[[8, 80, 0], [10, 80, 0], [9, 82, 0]]]}}]}
    `))
  names = [1.0, 3.0, 5.0, 9.0].map(lon => {
    if coast.shore_at(Point.at(81.0, lon)) is some(shore) { "{coast.name(shore)}" } else { "sea" }
  })

  expect names == ["Twins", "sea", "Twins", "unnamed land"]
}

test "what isn't a polygon on Earth is refused" {
  expect refusal(collection(`{"type": "LineString", "coordinates": [[0, 80], [1, 80]]}`))
    == `"features[0].geometry.type": must be Polygon or MultiPolygon`
  expect refusal(collection(`{"type": "Polygon", "coordinates": [[[80, 0], [80, 1], [80, 100]]]}`))
    == `"features[0].geometry.coordinates[0][2][1]": must be from -90 to 90`
  expect refusal(collection(`{"type": "Polygon", "coordinates": [[[0, 80], [1, 80]]]}`))
    .contains("coordinates[0]")
  expect refusal(`{"type": "Polygon"}`).contains("features")
}

test "a blank current is still water on land, and stays blank at sea" {
  coast = Coast([Land { name: "Isle", polygons: [box(-1.0, 1.5, 79.0, 81.0)] }])
  var currents = samples([80.0], [0.0, 1.0, 2.0], none, _ => none)
  currents[1].reading = :given((0.1, 0.2))
  coast.still_currents_on_land(edit currents)
  expect currents.map(sample => sample.reading)
    == [:assumed((0.0, 0.0)), :given((0.1, 0.2)), :blank]
}

type Quarter = Int where 0 <= it <= 3
type HalfStep = Int where 0 <= it <= 4

// Currents at three times, three latitudes and four longitudes, which may circle the globe. A point
// has a number, or is at sea, only where it has drawn a 3. The columns begin at `seam`.
data Survey {
  numbers: [[[Quarter; 4]; 3]; 3],
  sea: [[Quarter; 4]; 3],
  is_global: Bool,
  seam: Quarter,
}

// Times and places are counted in half steps of the grid, so the even ones are on its lines.
fn moment_at(t: Int) -> Moment { Moment.epoch() + 1h * t }

fn Survey.full_turn(self) -> Int {
  if @is_global { 8 } else { 12 }
}

fn Survey.place(self, y: Int, x: Int) -> Point {
  Point.at(70.0 + F64(y), F64((90 * @seam + 360 * x / @full_turn()) % 360))
}

fn Survey.field(self) -> Field {
  var currents = List<Sample>(), rocks = List<Polygon>()
  for row in 0..3 {
    for column in 0..4 {
      Point { lat, lon, .. } = @place(2 * row, 2 * column)
      if @sea[row][column] != 3 { rocks.push(box(lon - 1.0, lon + 1.0, lat - 0.1, lat + 0.1)) }
      for frame in 0..3 {
        has_number = @numbers[frame][row][column] == 3
        currents.push(Sample {
          time: moment_at(2 * frame),
          lat,
          lon,
          reading: if has_number { :given((0.0, 0.0)) } else { :blank },
        })
      }
    }
  }

  Coast([Land { name: "Rocks", polygons: rocks }]).still_currents_on_land(edit currents)
  Field(currents)
}

// Returns the grid's lines on each side of a half step, or the one that it's on twice.
fn lines_at(half: Int) -> [Int; 2] { [half / 2, (half + 1) / 2] }

fn Survey.is_all_blank(self, t: Int, y: Int, x: Int) -> Bool {
  lines_at(t).any(f => lines_at(y).all(r => lines_at(x).all(c => @numbers[f][r][c % 4] != 3)))
}

fn Survey.has_blank_at_sea(self, t: Int, y: Int, x: Int) -> Bool {
  lines_at(t).any(f => {
    lines_at(y).any(r => lines_at(x).any(c => @numbers[f][r][c % 4] != 3 and @sea[r][c % 4] == 3))
  })
}

// A slow model of where there's data. A cell is known by its middle.
fn Survey.has_data(self, t: Int, y: Int, x: Int) -> Bool {
  if not @is_global and x % 12 > 6 { return false }
  var cells = List<(Int, Int)>()
  for row in [1, 3] {
    for column in if @is_global { [1, 3, 5, 7][..] } else { [1, 3, 5][..] } {
      is_beside = (x - column + 1).floor_mod(@full_turn()) <= 2
      if (y - row).abs() <= 1 and is_beside { cells.push((row, column)) }
    }
  }

  if cells.any(((r, c)) => not @is_all_blank(t, r, c) and not @has_blank_at_sea(t, r, c)) {
    return true
  }

  not cells.any(((r, c)) => @is_all_blank(t, r, c)) and not @has_blank_at_sea(t, y, x)
}

test "there's no current in a cell that the file gives none for, but for a side that it shares" (
  survey: Survey,
) {
  field = survey.field()
  for t in 0..=4 {
    for y in 0..=4 {
      for x in 0..8 {
        velocity = field.velocity(survey.place(y, x), moment_at(t))
        expect (t, y, x, velocity is not none) == (t, y, x, survey.has_data(t, y, x))
      }
    }
  }
}

fn run_between(ends: (HalfStep, HalfStep)) -> List<Int> {
  List.filled_by((ends.1 - ends.0).abs() + 1, i => min(ends.0, ends.1) + i)
}

test "a step's box is covered exactly if all of it has currents from the file" (
  survey: Survey,
  boxes: [((HalfStep, HalfStep), (HalfStep, HalfStep), u8, Quarter); 8],
) {
  field = survey.field()
  for (times, lats, west, width) in boxes {
    (ts, ys, xs) =
      (run_between(times), run_between(lats), List.filled_by(width + 1, i => Int(west) % 8 + i))
    (low, high) = (survey.place(ys[0], xs[0]), survey.place(ys[ys.size - 1], xs[width]))
    bounds = Bounds { west: low.lon, east: high.lon, south: low.lat, north: high.lat }
    expect field.covers(bounds, moment_at(ts[0]), moment_at(ts[ts.size - 1]))
      == ts.all(t => ys.all(y => xs.all(x => survey.has_data(t, y, x))))
  }
}
