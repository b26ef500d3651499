// Lays a line on a map whose two edges are the date line. A mapping program joins longitudes as
// plain numbers, so it would draw a stretch from 179 to -179 right across the map.
import ./sphere { Point }

// It has as many decimals as the daily table.
pub type Degrees = Decimal(3)

// Unlike a Point, it can be on either edge of the map, at -180 or at 180.
pub data Vertex { lon: Degrees, lat: Degrees } where -180 <= lon <= 180, -90 <= lat <= 90

pub fn Vertex.at(place: Point) -> Vertex {
  Vertex { lon: degrees(place.lon), lat: degrees(place.lat) }
}

fn degrees(angle: F64) -> Degrees {
  Degrees.from_float(angle, :half_up) else panic("an angle is finite")
}

fn Vertex.place(self) -> Point { Point.at(F64(@lat), F64(@lon)) }

fn Vertex.is_on_edge(self) -> Bool { @lon == 180 or @lon == -180 }

// Returns the line through the stops, in parts that are cut where it crosses the date line, as
// GeoJSON asks (RFC 7946, 3.1.9).
pub fn through(stops: [Vertex]) -> List<List<Vertex>> {
  require stops.size >= 2

  // Each part is a line, and none of it is drawn the long way round the globe.
  claim every line in result { line.size >= 2 and has_no_jump(line) }

  // Off the date line, it has every stop in order, and nothing else.
  claim result.flat_map(line => off_date_line(line)) == off_date_line(stops)

  // A line that keeps clear of the date line is just its stops.
  claim if is_clear_of_date_line(stops) { result.size == 1 and result[0] == stops }

  var parts = List<List<Vertex>>(), current: List<Vertex> = [stops[0]]
  for i in 1..stops.size {
    invariant every line in parts { line.size >= 2 and has_no_jump(line) }
    invariant current.size >= min(i, 2) and has_no_jump(current)
    invariant parts.flat_map(line => off_date_line(line)) + off_date_line(current)
      == off_date_line(stops[..i])
    invariant if is_clear_of_date_line(stops) { parts.is_empty() and current == stops[..i] }

    from = current[current.size - 1]
    near_edge: Degrees = if from.lon > 0 { 180 } else { -180 }

    // Reaching the date line isn't yet crossing it.
    to = if stops[i].is_on_edge() { Vertex { ..stops[i], lon: near_edge } } else { stops[i] }
    if (to.lon - from.lon).abs() > 180 {
      lat = if from.is_on_edge() { from.lat } else { crossing_latitude(from.place(), to.place()) }
      if not from.is_on_edge() { current.push(Vertex { lon: near_edge, lat }) }

      // A line that starts on the date line may cross it at once, and one vertex isn't a part.
      if current.size >= 2 { parts.push(current) }
      current = [Vertex { lon: -near_edge, lat }]
    }

    current.push(to)
  }

  parts + [current]
}

// The places are on either side of the date line. This follows the great circle between them, since
// blending their latitudes would put a kink in a line that passes near the pole.
fn crossing_latitude(from: Point, to: Point) -> Degrees {
  crossing = Point.toward(from.up * to.up.y.abs() + to.up * from.up.y.abs())
    else panic("the places aren't on opposite meridians")
  degrees(crossing.lat)
}

spec fn has_no_jump(line: [Vertex]) -> Bool {
  every i in 1..line.size { -180 <= line[i].lon - line[i - 1].lon <= 180 }
}

spec fn is_clear_of_date_line(line: [Vertex]) -> Bool {
  has_no_jump(line) and every vertex in line { -180 < vertex.lon < 180 }
}

spec fn off_date_line(line: [Vertex]) -> List<Vertex> {
  line.filter(vertex => -180 < vertex.lon < 180)
}
