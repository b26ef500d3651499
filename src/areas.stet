// Says whether a place is in a polygon on the globe. An Area is one polygon, and Areas are many in
// one index, so that a detailed coastline is quick to search.
import vectors { vec2 }
import ./bounds { Bounds, Rectangle }
import ./box_tree { BoxTree }
import ./edge { Edge }
import ./polygon { Polygon }
import ./sphere { Point }

// A season's ice charts may have a million of these, so a small one keeps little but its edges.
pub type Area { edges: BoxTree<Edge>, circles_globe: Bool, holds_north_pole: Bool }

// Polygons are known by their places in the list that `new` was given. They may overlap.
// `around_pole` lists those that hold the North Pole. `box` has every place that's in a polygon.
pub type Areas { borders: BoxTree<Border>, around_pole: List<Int>, box: Rectangle }

data Border { edge: Edge, polygon: Int }

// A place within this many degrees of a border is on it, since 190.1 - 360 isn't quite -169.9.
const rounding = 1e-12

pub fn Area.new(polygon: Polygon) -> Area {
  var outline = polygon.outline()
  edges = BoxTree.of(edit outline.edges, edge => edge.box())
  Area { edges, circles_globe: outline.circles_globe, holds_north_pole: outline.holds_north_pole }
}

// Returns a box that has every place that's in the area.
pub fn Area.box(self) -> Rectangle { box_enclosed(@edges.box, @circles_globe) }

// A place on the border is in the area.
pub fn Area.has(self, place: Point) -> Bool {
  claim if result { @box().has(place) }

  if not @box().has(place) { return false }

  // Coming south from the pole, each edge leads into the polygon or out of it.
  var is_inside = @holds_north_pole
  @edges.each_near(line_north(place), edge => {
    if edge.is_north_of(place) { is_inside = not is_inside }
  })

  if is_inside { return true }
  var is_on_border = false
  within_rounding(place).each_piece(box => {
    @edges.each_near(box, edge => {
      if edge.is_border_in(box) { is_on_border = true }
    })
  })

  is_on_border
}

pub fn Areas.new(polygons: [Polygon]) -> Areas {
  var borders = List<Border>(), around_pole = List<Int>(), circles_globe = false
  for polygon, shape in polygons {
    outline = shape.outline()
    if outline.circles_globe { circles_globe = true }
    if outline.holds_north_pole { around_pole.push(polygon) }
    for edge in outline.edges { borders.push(Border { edge, polygon }) }
  }

  tree = BoxTree.of(edit borders, border => border.edge.box())
  box = box_enclosed(tree.box, circles_globe)
  Areas { borders: tree, around_pole, box }
}

// Returns a polygon that the place is in, or on the border of.
pub fn Areas.polygon_at(self, place: Point) -> Int? {
  claim if result is not none { @box.has(place) }

  if not @box.has(place) { return none }
  @polygon_around(place) else @border_in(within_rounding(place))
}

// Returns the first polygon that the place is in. A place on a border may count as in or out.
fn Areas.polygon_around(self, place: Point) -> Int? {
  // As in `Area.has`, it's inside those that are crossed an odd number of times.
  var crossed = copy @around_pole
  @borders.each_near(line_north(place), border => {
    if border.edge.is_north_of(place) { crossed.push(border.polygon) }
  })

  crossed.sort()
  for run in crossed.chunks_by(polygon => polygon) {
    if run.size % 2 == 1 { return run[0] }
  }

  none
}

// Returns the first polygon that has some of its border in the box.
pub fn Areas.border_in(self, bounds: Bounds) -> Int? {
  var first: Int? = none
  bounds.each_piece(box => {
    @borders.each_near(box, border => {
      if border.edge.is_border_in(box) { first = min(first else border.polygon, border.polygon) }
    })
  })

  first
}

// Returns a box that has every place that some edges enclose, given the box around the edges. A
// ring that circles the globe holds every latitude from its edges to a pole. The margin is doubled
// so that its own rounding can't leave out a place that's on a border.
fn box_enclosed(around_edges: Rectangle, circles_globe: Bool) -> Rectangle {
  box = if circles_globe { around_edges.from_pole_to_pole() } else { around_edges }
  box.widened(2.0 * rounding)
}

fn line_north(place: Point) -> Rectangle {
  Rectangle.between(vec2(place.lon, place.lat), vec2(place.lon, 90.0))
}

fn within_rounding(place: Point) -> Bounds {
  Bounds {
    west: place.lon - rounding,
    east: place.lon + rounding,
    south: place.lat - rounding,
    north: place.lat + rounding,
  }
}
