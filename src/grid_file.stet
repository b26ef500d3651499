// Reads a grid of winds or currents from CSV.
import csv
import time
import ./field { Sample }
import ./problem { Problem }
import ./reading { Reading }
import ./sphere { Latitude, Longitude }

// Nothing on Earth comes near these speeds, in m/s. A larger number is a fill value such as -9999,
// or is in the wrong unit. The names are what the archives call the columns `east` and `north`.
pub table Medium | top_speed: F64 | east_name: Str | north_name: Str {
  wind           | 150.0          | "u10"          | "v10"
  current        | 10.0           | "uo"           | "vo"
}

// A time with its zone, or as the archives write one in UTC: 2015-08-01 06:00:00, or 2015-08-01.
data GridTime { moment: Moment }

GridTime is Shown {
  fn text(self) -> Text { "{@moment}" }
}

GridTime is FromText {
  misfit = "must be a date and time, such as 2026-01-02T03:04:05Z"

  fn read(text: Str) -> GridTime? {
    if time.parse(text) is some(moment) { return GridTime { moment } }
    (date, clock) = text.cut(' ')
    time_of_day = clock else "00:00:00"
    if time_of_day.size != 8 { return none }
    GridTime { moment: try time.parse("{date}T{time_of_day}Z") }
  }
}

// The velocity's cells are text, since NaN is a common way to write a blank.
data Row { time: GridTime?, lat: Latitude, lon: Longitude, east: Text, north: Text }

Row is csv.Csv

pub fn parse(text: Str, medium: Medium) -> List<Sample> {
  read_rows(text, medium) catch e {
    fail match e {
      Problem(problem) => problem
      csv.ParseError(error) => Problem { message: "{error}" }
      csv.RecordError(error) => Problem { message: "{error}" }
    }
  }
}

fn read_rows(text: Str, medium: Medium) -> List<Sample> {
  var reader = csv.named_reader(text, ','), samples = List<Sample>()
  given: List<Text> = reader.names.map(name => name.trim())
  reader.rename_columns(name => {
    usual = usual_name(name.trim(), medium)
    if given.has(usual) { name } else { usual }
  })

  refuse_misnamed_times(reader.names.map(name => name.trim()))
  options = csv.RecordOptions { allow_missing: ["time"], trim_cells: true }
  while reader.next() {
    row = reader.decode<Row>(options)
    east = parse_speed(row.east, medium, reader.line)
    north = parse_speed(row.north, medium, reader.line)
    reading: Reading<(F64, F64)> = if east is some(u) and north is some(v) {
      :given((u, v))
    } else {
      :blank
    }

    samples.push(Sample { time: row.time?.moment, lat: row.lat, lon: row.lon, reading })
  }

  samples
}

// With no time column a grid is steady, so times that were ignored would let stale data pass for
// that of any day.
fn refuse_misnamed_times(names: [Str]) {
  if names.has("time") { return }
  for name in names {
    lower = name.lower_ascii()
    if lower.contains("time") or lower.contains("date") {
      fail Problem {
        message: "the column \"{name}\" may hold times. Name it time, or remove it if the grid is steady",
      }
    }
  }
}

// Returns our own name for a column that has one of the archives' names.
fn usual_name(name: Str, medium: Medium) -> Text {
  match name {
    "valid_time" => "time"
    "latitude" => "lat"
    "longitude" => "lon"
    _ if name == medium.east_name => "east"
    _ if name == medium.north_name => "north"
    else => name
  }
}

fn parse_speed(cell: Str, medium: Medium, line: Int) -> F64? {
  if cell.is_empty() or cell.equals_no_case_ascii("nan") { return none }
  if cell.to_float() is some(speed) and speed.abs() <= medium.top_speed { return speed }
  limit = medium.top_speed
  fail Problem {
    message: "line {line}: a {medium.name} must be blank, or from -{limit} to {limit} m/s",
  }
}
