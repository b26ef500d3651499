// Polygons on the globe, indexed so that a detailed coastline is quick to search.
import vectors { vec2 }
import ./bounds { Bounds, Rectangle }
import ./edge { Edge }
import ./polygon { Polygon }
import ./sphere { Point }

// Polygons are known by their places in the list that `new` was given. They may overlap.
// `around_pole` lists those that hold the North Pole. `box` has
// every place that's in a polygon.
pub type Areas { borders: Tree, around_pole: List<Int>, pub readonly box: Rectangle }

data Border { edge: Edge, polygon: Int }

// `box` is around every border in the tree.
type Tree { box: Rectangle, borders: List<Border> = [], branches: List<Tree> = [] }

const borders_per_leaf = 8

// A place within this many degrees of a border is on it, since 190.1 - 360 isn't quite -169.9.
const rounding = 1e-12

pub fn Areas.new(polygons: [Polygon]) -> Areas {
  var borders = List<Border>(), around_pole = List<Int>(), holds_pole = false
  for polygon, shape in polygons {
    outline = shape.outline()
    if outline.circles_globe { holds_pole = true }
    if outline.holds_north_pole { around_pole.push(polygon) }
    for edge in outline.edges { borders.push(Border { edge, polygon }) }
  }

  tree = Tree.of(edit borders)

  // A ring that circles the globe holds every latitude from its edges to a pole. The margin is
  // doubled so that its own rounding can't leave out a place that's on a border.
  box = if holds_pole { tree.box.from_pole_to_pole() } else { tree.box }
  Areas { borders: tree, around_pole, box: box.widened(2.0 * rounding) }
}

fn Tree.of(edit borders: [Border]) -> Tree {
  var box = Rectangle.empty()
  for border in borders { box = box.joined(border.edge.box()) }
  if borders.size <= borders_per_leaf { return Tree { box, borders: copy borders } }
  longer_side = box.size().dominant_axis()
  borders.sort_by(border => (border.edge.from + border.edge.to).component(longer_side))
  half = borders.size / 2
  Tree { box, branches: [Tree.of(edit borders[..half]), Tree.of(edit borders[half..])] }
}

// Visits every border that enters the box, and some that are near it.
fn Tree.each_near(self, box: Rectangle, visit: fn(Border)) {
  if not @box.overlaps(box) { return }
  for border in @borders { visit(border) }
  for branch in @branches { branch.each_near(box, visit) }
}

// Returns a polygon that the place is in, or on the border of.
pub fn Areas.polygon_at(self, place: Point) -> Int? {
  claim if result is not none { @box.has(place) }

  if not @box.has(place) { return none }
  near = Bounds {
    west: place.lon - rounding,
    east: place.lon + rounding,
    south: place.lat - rounding,
    north: place.lat + rounding,
  }

  @polygon_around(place) else @border_in(near)
}

// Returns the first polygon that the place is in. A place on a border may count as in or out.
fn Areas.polygon_around(self, place: Point) -> Int? {
  // Coming south from the pole, each border leads into its polygon or out of it.
  corner = vec2(place.lon, place.lat)
  var crossed = copy @around_pole
  @borders.each_near(Rectangle.between(corner, vec2(place.lon, 90.0)), border => {
    if border.edge.is_north_of(corner) { crossed.push(border.polygon) }
  })

  crossed.sort()
  for run in crossed.chunks_by(polygon => polygon) {
    if run.size % 2 == 1 { return run[0] }
  }

  none
}

// Returns the first polygon that has some of its border in the box.
pub fn Areas.border_in(self, bounds: Bounds) -> Int? {
  var first: Int? = none
  bounds.each_piece(box => {
    @borders.each_near(box, border => {
      if border.edge.enters(box) and not border.edge.is_at_pole() {
        first = min(first else border.polygon, border.polygon)
      }
    })
  })

  first
}
