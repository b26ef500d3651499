// Polygons on the globe, indexed so that a detailed coastline is quick to search.
import vectors { vec2 }
import ./edge { Corner, Edge }
import ./leg { Bounds }
import ./sphere { Latitude, Longitude, Point }

pub data Position { lon: Longitude, lat: Latitude }

// The first ring is the outline, and any others are holes. A ring may wind either way, and needn't
// repeat its first position.
pub data Polygon { rings: List<List<Position>> }

// Polygons are known by their places in the list that `new` was given. They may overlap.
// `around_pole` lists a polygon once for each of its rings that circles the North Pole. `low` and
// `high` are the corners of a box that has every place that's in a polygon.
pub type Areas {
  borders: Tree,
  around_pole: List<Int>,
  pub readonly low: Corner,
  pub readonly high: Corner,
}

data Border { edge: Edge, polygon: Int }

// `low` and `high` are the corners of a box around every border in the tree.
type Tree { low: Corner, high: Corner, borders: List<Border> = [], branches: List<Tree> = [] }

const borders_per_leaf = 8

// A place within this many degrees of a border is on it, since 190.1 - 360 isn't quite -169.9.
const rounding = 1e-12

pub fn Areas.new(polygons: [Polygon]) -> Areas {
  var borders = List<Border>(), around_pole = List<Int>(), holds_pole = false
  for polygon, shape in polygons {
    var outline = List<Edge>()
    for ring in shape.rings {
      edges = ring_edges(ring)
      if circles_globe(edges) {
        holds_pole = true
        if is_nearer_north_pole(edges) { around_pole.push(polygon) }
      }

      outline.append(edges)
    }

    for lon in shape.cuts() { close_cut(edit outline, lon) }
    for edge in outline { borders.push(Border { edge, polygon }) }
  }

  tree = Tree.of(edit borders)
  margin: Corner = vec2(2.0 * rounding, if holds_pole { 180.0 } else { 2.0 * rounding })
  (low, high) = (tree.low - margin, tree.high + margin)
  Areas { borders: tree, around_pole, low, high }
}

fn ring_edges(positions: [Position]) -> List<Edge> {
  var ring = copy positions, edges = List<Edge>()
  ring.dedup()
  if ring.size > 1 and ring.first() == ring.last() { ring.truncate(ring.size - 1) }
  for i, from in ring {
    to = ring[(i + 1) % ring.size]
    (before, after) = (ring[(i + ring.size - 1) % ring.size], ring[(i + 2) % ring.size])
    (start, end) = (from.corner(), to.corner())
    written = to.lon - from.lon
    is_as_written = written.abs() == 180.0 or goes_all_round(before, from, to, after)
    turn = if is_as_written { written } else { edge.shorter_turn(start.x, end.x) }
    edge.each_piece(start, end, turn, piece => edges.push(piece))
  }

  edges
}

// From -180 to 180 is no distance, unless the ring would then double back along that meridian, as
// it would at a side of a box.
fn goes_all_round(before: Position, from: Position, to: Position, after: Position) -> Bool {
  if (to.lon - from.lon).abs() != 360.0 { return false }
  on_meridian = [before, from, to, after].filter(at => at.corner().x == from.corner().x)
  lats = on_meridian.map(at => at.lat)
  not lats.is_sorted() and not lats.reversed().is_sorted()
}

fn Position.corner(self) -> Corner { vec2(sphere.standard_longitude(@lon), @lat) }

fn circles_globe(edges: [Edge]) -> Bool { edges.sum(edge => edge.to.x - edge.from.x).abs() > 180.0 }

// A ring that goes round the globe encloses the pole that it's nearer to.
fn is_nearer_north_pole(edges: [Edge]) -> Bool {
  var turn = 0.0, weighted_lat = 0.0
  for edge in edges {
    turn += edge.to.x - edge.from.x
    weighted_lat += (edge.to.x - edge.from.x) * (edge.from.y + edge.to.y)
  }

  weighted_lat / turn >= 0.0
}

// Returns the meridians that the polygon writes in two ways, such as -180 and 180. It may have been
// cut along those, to lie flat on a map.
fn Polygon.cuts(self) -> List<F64> {
  var lons = @rings.flat_map(ring => ring.map(at => at.lon)).sorted()
  lons.dedup()
  lons
    .filter(lon => lons.get(lons.partition_point(other => other < lon + 360.0)) == lon + 360.0)
    .map(lon => sphere.standard_longitude(lon))
}

// Where the two sides of a cut meet, there's no border. What's left are the stretches that an odd
// number of edges cover, and those lie between the edges' sorted ends, taken in pairs.
fn close_cut(edit edges: List<Edge>, lon: F64) {
  sides = edges.filter(edge => edge.runs_along(lon))
  edges.retain(edge => not edge.runs_along(lon))
  var ends = List<F64>()
  for side in sides { ends.extend([side.from.y, side.to.y]) }
  ends.sort()
  for pair in ends.chunks(2) {
    if pair[0] < pair[1] {
      edges.push(Edge { from: vec2(lon, pair[0]), to: vec2(lon, pair[1]) })
    }
  }
}

fn Tree.of(edit borders: [Border]) -> Tree {
  var low: Corner = vec2(180.0, 90.0), high: Corner = vec2(-180.0, -90.0)
  for border in borders {
    low = low.min(border.edge.from).min(border.edge.to)
    high = high.max(border.edge.from).max(border.edge.to)
  }

  if borders.size <= borders_per_leaf { return Tree { low, high, borders: copy borders } }
  longer_side = (high - low).dominant_axis()
  borders.sort_by(border => (border.edge.from + border.edge.to).component(longer_side))
  half = borders.size / 2
  Tree { low, high, branches: [Tree.of(edit borders[..half]), Tree.of(edit borders[half..])] }
}

// Visits every border that enters the box from `low` to `high`, and some that are near it.
fn Tree.each_near(self, low: Corner, high: Corner, visit: fn(Border)) {
  if not edge.boxes_overlap(@low, @high, low, high) { return }
  for border in @borders { visit(border) }
  for branch in @branches { branch.each_near(low, high, visit) }
}

// Returns a polygon that the place is in, or on the border of.
pub fn Areas.polygon_at(self, place: Point) -> Int? {
  claim if result is not none { is_in_box(place, @low, @high) }

  if not is_in_box(place, @low, @high) { return none }
  near = Bounds {
    west: place.lon - rounding,
    east: place.lon + rounding,
    south: place.lat - rounding,
    north: place.lat + rounding,
  }

  @polygon_around(place) else @border_in(near)
}

pub fn is_in_box(place: Point, low: Corner, high: Corner) -> Bool {
  low.x <= place.lon <= high.x and low.y <= place.lat <= high.y
}

// Returns the first polygon that the place is in. A place on a border may count as in or out.
fn Areas.polygon_around(self, place: Point) -> Int? {
  // Coming south from the pole, each border leads into its polygon or out of it.
  corner = vec2(place.lon, place.lat)
  var crossed = copy @around_pole
  @borders.each_near(corner, vec2(place.lon, 90.0), border => {
    if border.edge.is_north_of(corner) { crossed.push(border.polygon) }
  })

  crossed.sort()
  for run in crossed.chunks_by(polygon => polygon) {
    if run.size % 2 == 1 { return run[0] }
  }

  none
}

// Returns the first polygon that has some of its border in the box.
pub fn Areas.border_in(self, bounds: Bounds) -> Int? {
  var first: Int? = none
  bounds.each_piece((low, high) => {
    @borders.each_near(low, high, border => {
      if border.edge.enters(low, high) and not border.edge.is_at_pole() {
        first = min(first else border.polygon, border.polygon)
      }
    })
  })

  first
}
