// Straight lines in longitude and latitude, which is how GeoJSON joins a polygon's corners.
import vectors { vec2 }
import ./bounds { Corner, Rectangle }
import ./sphere { Point }

// An edge never crosses the date line.
pub data Edge { from: Corner, to: Corner }

// Returns the degrees east from one longitude to another, going the shorter way round.
pub fn shorter_turn(from: F64, to: F64) -> F64 {
  turn = to - from
  if turn > 180.0 { turn - 360.0 } else if turn < -180.0 { turn + 360.0 } else { turn }
}

// Passes on the line that goes `turn` degrees east between two corners, in two pieces if it crosses
// the date line.
pub fn each_piece(from: Corner, to: Corner, turn: F64, visit: fn(Edge)) {
  if (from.x + turn - to.x).abs() < 180.0 { return visit(Edge { from, to }) }

  side = if from.x + turn > to.x { 180.0 } else { -180.0 }
  lat = if turn == 0.0 { from.y } else { from.y + (to.y - from.y) * (side - from.x) / turn }
  visit(Edge { from, to: vec2(side, lat) })
  visit(Edge { from: vec2(-side, lat), to })
}

// Whether a line due north from the place meets this edge. An edge includes its western end and
// not its eastern one, so a line through the end that two edges share is counted rightly.
pub fn Edge.is_north_of(self, place: Point) -> Bool {
  if (@from.x <= place.lon) == (@to.x <= place.lon) { return false }
  @from.y + (@to.y - @from.y) * (place.lon - @from.x) / (@to.x - @from.x) >= place.lat
}

pub fn Edge.box(self) -> Rectangle { Rectangle.between(@from, @to) }

pub fn Edge.is_border_in(self, box: Rectangle) -> Bool { @enters(box) and not @is_at_pole() }

// Whether any of this edge is in the box. Touching counts.
fn Edge.enters(self, box: Rectangle) -> Bool {
  if not @box().overlaps(box) { return false }
  corners = box.corners()
  corners.any(corner => @side(corner) >= 0.0) and corners.any(corner => @side(corner) <= 0.0)
}

// Whether this edge has some length, and all of it is on that meridian.
pub fn Edge.runs_along(self, lon: F64) -> Bool { @from.x == lon and @to.x == lon and @from != @to }

// The top or the bottom of a map is only a point on the globe, and divides nothing.
fn Edge.is_at_pole(self) -> Bool { @from.y == @to.y and @to.y.abs() == 90.0 }

// This is positive to the left of the edge, and negative to its right.
fn Edge.side(self, corner: Corner) -> F64 { (@to - @from).cross(corner - @from) }
