// A polygon as a file gives it, and the edges that it comes to on the flat map.
import vectors { vec2 }
import ./bounds { Corner }
import ./edge { Edge }
import ./sphere { Latitude, Longitude }

pub data Position { lon: Longitude, lat: Latitude }

// The first ring is the outer one, and any others are holes. A ring may wind either way, and
// needn't repeat its first position.
pub data Polygon { rings: List<List<Position>> }

// The edges of all of a polygon's rings. `circles_globe` is true if any of the rings does.
pub data Outline { edges: List<Edge>, circles_globe: Bool, holds_north_pole: Bool }

pub fn Polygon.outline(self) -> Outline {
  var outline = Outline { edges: [], circles_globe: false, holds_north_pole: false }
  for ring in @rings {
    edges = ring_edges(ring)
    if circles_globe(edges) {
      outline.circles_globe = true

      // A second ring round the pole is a hole, which takes it out again.
      if is_nearer_north_pole(edges) { outline.holds_north_pole = not outline.holds_north_pole }
    }

    outline.edges.append(edges)
  }

  for lon in @cuts() { close_cut(edit outline.edges, lon) }
  outline
}

fn ring_edges(positions: [Position]) -> List<Edge> {
  var ring = copy positions, edges = List<Edge>()
  ring.dedup()
  if ring.size > 1 and ring.first() == ring.last() { ring.truncate(ring.size - 1) }
  for i, from in ring {
    to = ring[(i + 1) % ring.size]
    (before, after) = (ring[(i + ring.size - 1) % ring.size], ring[(i + 2) % ring.size])
    (start, end) = (from.corner(), to.corner())
    written = to.lon - from.lon
    is_as_written = written.abs() == 180.0 or goes_all_round(before, from, to, after)
    turn = if is_as_written { written } else { edge.shorter_turn(start.x, end.x) }
    edge.each_piece(start, end, turn, piece => edges.push(piece))
  }

  edges
}

// From -180 to 180 is no distance, unless the ring would then double back along that meridian, as
// it would at a side of a box.
fn goes_all_round(before: Position, from: Position, to: Position, after: Position) -> Bool {
  if (to.lon - from.lon).abs() != 360.0 { return false }
  on_meridian = [before, from, to, after].filter(at => at.corner().x == from.corner().x)
  lats = on_meridian.map(at => at.lat)
  not lats.is_sorted() and not lats.reversed().is_sorted()
}

fn Position.corner(self) -> Corner { vec2(sphere.standard_longitude(@lon), @lat) }

fn circles_globe(edges: [Edge]) -> Bool { edges.sum(edge => edge.to.x - edge.from.x).abs() > 180.0 }

// A ring that goes round the globe encloses the pole that it's nearer to.
fn is_nearer_north_pole(edges: [Edge]) -> Bool {
  var turn = 0.0, weighted_lat = 0.0
  for edge in edges {
    turn += edge.to.x - edge.from.x
    weighted_lat += (edge.to.x - edge.from.x) * (edge.from.y + edge.to.y)
  }

  weighted_lat / turn >= 0.0
}

// Returns the meridians that the polygon writes in two ways, such as -180 and 180. It may have been
// cut along those, to lie flat on a map.
fn Polygon.cuts(self) -> List<F64> {
  var lons = @rings.flat_map(ring => ring.map(at => at.lon)).sorted()
  lons.dedup()
  lons
    .filter(lon => lons.get(lons.partition_point(other => other < lon + 360.0)) == lon + 360.0)
    .map(lon => sphere.standard_longitude(lon))
}

// Where the two sides of a cut meet, there's no border. What's left are the stretches that an odd
// number of edges cover, and those lie between the edges' sorted ends, taken in pairs.
fn close_cut(edit edges: List<Edge>, lon: F64) {
  sides = edges.filter(edge => edge.runs_along(lon))
  edges.retain(edge => not edge.runs_along(lon))
  var ends = List<F64>()
  for side in sides { ends.extend([side.from.y, side.to.y]) }
  ends.sort()
  for pair in ends.chunks(2) {
    if pair[0] < pair[1] {
      edges.push(Edge { from: vec2(lon, pair[0]), to: vec2(lon, pair[1]) })
    }
  }
}
