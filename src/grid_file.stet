// Reads a grid of winds or currents from CSV.
import csv
import time
import ./field { Sample }
import ./problem { Problem }
import ./sphere { Latitude, Longitude }

// Nothing on Earth comes near these speeds, in m/s. A larger number is a fill value such as -9999,
// or is in the wrong unit.
pub table Medium | top_speed: F64 {
  wind           | 150.0
  current        | 10.0
}

// The velocity's cells are text, since NaN is a common way to write a blank.
data Row { time: time.Timestamp?, lat: Latitude, lon: Longitude, east: Text, north: Text }

Row is csv.Csv

pub fn parse(text: Str, medium: Medium) -> List<Sample> {
  read_rows(text, medium) catch e {
    fail match e {
      Problem(problem) => problem
      csv.ParseError(error) => Problem { message: "{error}" }
      csv.RecordError(error) => Problem { message: "{error}" }
    }
  }
}

fn read_rows(text: Str, medium: Medium) -> List<Sample> {
  var reader = csv.named_reader(text, ','), samples = List<Sample>()
  options = csv.RecordOptions { allow_missing: ["time"], trim_cells: true }
  while reader.next() {
    row = reader.decode<Row>(options)
    east = parse_speed(row.east, medium, reader.line)
    north = parse_speed(row.north, medium, reader.line)
    velocity = if east is some(u) and north is some(v) { (u, v) } else { none }
    samples.push(Sample { time: row.time?.moment(), lat: row.lat, lon: row.lon, velocity })
  }

  samples
}

fn parse_speed(cell: Str, medium: Medium, line: Int) -> F64? {
  if cell.is_empty() or cell.equals_no_case_ascii("nan") { return none }
  if cell.to_float() is some(speed) and speed.abs() <= medium.top_speed { return speed }
  limit = medium.top_speed
  fail Problem {
    message: "line {line}: a {medium.name} must be blank, or from -{limit} to {limit} m/s",
  }
}
