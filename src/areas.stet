// Polygons on the globe, indexed so that a detailed coastline is quick to search.
import vectors { vec2 }
import ./bounds { Bounds, Corner, Rectangle }
import ./edge { Edge }
import ./sphere { Latitude, Longitude, Point }

pub data Position { lon: Longitude, lat: Latitude }

// The first ring is the outline, and any others are holes. A ring may wind either way, and needn't
// repeat its first position.
pub data Polygon { rings: List<List<Position>> }

// Polygons are known by their places in the list that `new` was given. They may overlap.
// `around_pole` lists a polygon once for each of its rings that circles the North Pole. `box` has
// every place that's in a polygon.
pub type Areas { borders: Tree, around_pole: List<Int>, pub readonly box: Rectangle }

data Border { edge: Edge, polygon: Int }

// `box` is around every border in the tree.
type Tree { box: Rectangle, borders: List<Border> = [], branches: List<Tree> = [] }

const borders_per_leaf = 8

// A place within this many degrees of a border is on it, since 190.1 - 360 isn't quite -169.9.
const rounding = 1e-12

pub fn Areas.new(polygons: [Polygon]) -> Areas {
  var borders = List<Border>(), around_pole = List<Int>(), holds_pole = false
  for polygon, shape in polygons {
    var outline = List<Edge>()
    for ring in shape.rings {
      edges = ring_edges(ring)
      if circles_globe(edges) {
        holds_pole = true
        if is_nearer_north_pole(edges) { around_pole.push(polygon) }
      }

      outline.append(edges)
    }

    for lon in shape.cuts() { close_cut(edit outline, lon) }
    for edge in outline { borders.push(Border { edge, polygon }) }
  }

  tree = Tree.of(edit borders)

  // A ring that circles the globe holds every latitude from its edges to a pole. The margin is
  // doubled so that its own rounding can't leave out a place that's on a border.
  box = if holds_pole { tree.box.from_pole_to_pole() } else { tree.box }
  Areas { borders: tree, around_pole, box: box.widened(2.0 * rounding) }
}

fn ring_edges(positions: [Position]) -> List<Edge> {
  var ring = copy positions, edges = List<Edge>()
  ring.dedup()
  if ring.size > 1 and ring.first() == ring.last() { ring.truncate(ring.size - 1) }
  for i, from in ring {
    to = ring[(i + 1) % ring.size]
    (before, after) = (ring[(i + ring.size - 1) % ring.size], ring[(i + 2) % ring.size])
    (start, end) = (from.corner(), to.corner())
    written = to.lon - from.lon
    is_as_written = written.abs() == 180.0 or goes_all_round(before, from, to, after)
    turn = if is_as_written { written } else { edge.shorter_turn(start.x, end.x) }
    edge.each_piece(start, end, turn, piece => edges.push(piece))
  }

  edges
}

// From -180 to 180 is no distance, unless the ring would then double back along that meridian, as
// it would at a side of a box.
fn goes_all_round(before: Position, from: Position, to: Position, after: Position) -> Bool {
  if (to.lon - from.lon).abs() != 360.0 { return false }
  on_meridian = [before, from, to, after].filter(at => at.corner().x == from.corner().x)
  lats = on_meridian.map(at => at.lat)
  not lats.is_sorted() and not lats.reversed().is_sorted()
}

fn Position.corner(self) -> Corner { vec2(sphere.standard_longitude(@lon), @lat) }

fn circles_globe(edges: [Edge]) -> Bool { edges.sum(edge => edge.to.x - edge.from.x).abs() > 180.0 }

// A ring that goes round the globe encloses the pole that it's nearer to.
fn is_nearer_north_pole(edges: [Edge]) -> Bool {
  var turn = 0.0, weighted_lat = 0.0
  for edge in edges {
    turn += edge.to.x - edge.from.x
    weighted_lat += (edge.to.x - edge.from.x) * (edge.from.y + edge.to.y)
  }

  weighted_lat / turn >= 0.0
}

// Returns the meridians that the polygon writes in two ways, such as -180 and 180. It may have been
// cut along those, to lie flat on a map.
fn Polygon.cuts(self) -> List<F64> {
  var lons = @rings.flat_map(ring => ring.map(at => at.lon)).sorted()
  lons.dedup()
  lons
    .filter(lon => lons.get(lons.partition_point(other => other < lon + 360.0)) == lon + 360.0)
    .map(lon => sphere.standard_longitude(lon))
}

// Where the two sides of a cut meet, there's no border. What's left are the stretches that an odd
// number of edges cover, and those lie between the edges' sorted ends, taken in pairs.
fn close_cut(edit edges: List<Edge>, lon: F64) {
  sides = edges.filter(edge => edge.runs_along(lon))
  edges.retain(edge => not edge.runs_along(lon))
  var ends = List<F64>()
  for side in sides { ends.extend([side.from.y, side.to.y]) }
  ends.sort()
  for pair in ends.chunks(2) {
    if pair[0] < pair[1] {
      edges.push(Edge { from: vec2(lon, pair[0]), to: vec2(lon, pair[1]) })
    }
  }
}

fn Tree.of(edit borders: [Border]) -> Tree {
  var box = Rectangle.empty()
  for border in borders { box = box.joined(border.edge.box()) }
  if borders.size <= borders_per_leaf { return Tree { box, borders: copy borders } }
  longer_side = box.size().dominant_axis()
  borders.sort_by(border => (border.edge.from + border.edge.to).component(longer_side))
  half = borders.size / 2
  Tree { box, branches: [Tree.of(edit borders[..half]), Tree.of(edit borders[half..])] }
}

// Visits every border that enters the box, and some that are near it.
fn Tree.each_near(self, box: Rectangle, visit: fn(Border)) {
  if not @box.overlaps(box) { return }
  for border in @borders { visit(border) }
  for branch in @branches { branch.each_near(box, visit) }
}

// Returns a polygon that the place is in, or on the border of.
pub fn Areas.polygon_at(self, place: Point) -> Int? {
  claim if result is not none { @box.has(place) }

  if not @box.has(place) { return none }
  near = Bounds {
    west: place.lon - rounding,
    east: place.lon + rounding,
    south: place.lat - rounding,
    north: place.lat + rounding,
  }

  @polygon_around(place) else @border_in(near)
}

// Returns the first polygon that the place is in. A place on a border may count as in or out.
fn Areas.polygon_around(self, place: Point) -> Int? {
  // Coming south from the pole, each border leads into its polygon or out of it.
  corner = vec2(place.lon, place.lat)
  var crossed = copy @around_pole
  @borders.each_near(Rectangle.between(corner, vec2(place.lon, 90.0)), border => {
    if border.edge.is_north_of(corner) { crossed.push(border.polygon) }
  })

  crossed.sort()
  for run in crossed.chunks_by(polygon => polygon) {
    if run.size % 2 == 1 { return run[0] }
  }

  none
}

// Returns the first polygon that has some of its border in the box.
pub fn Areas.border_in(self, bounds: Bounds) -> Int? {
  var first: Int? = none
  bounds.each_piece(box => {
    @borders.each_near(box, border => {
      if border.edge.enters(box) and not border.edge.is_at_pole() {
        first = min(first else border.polygon, border.polygon)
      }
    })
  })

  first
}
