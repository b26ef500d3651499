// Straight lines in longitude and latitude, which is how GeoJSON joins a polygon's corners.
import vectors { Vec2, vec2 }

// x is a longitude from -180 to 180, and y is a latitude.
pub type Corner = Vec2<F64>

// An edge never crosses the date line.
pub data Edge { from: Corner, to: Corner }

// Returns the degrees east from one longitude to another, going the shorter way round.
pub fn shorter_turn(from: F64, to: F64) -> F64 {
  turn = to - from
  if turn > 180.0 { turn - 360.0 } else if turn < -180.0 { turn + 360.0 } else { turn }
}

// Passes on the line that goes `turn` degrees east between two corners, in two pieces if it crosses
// the date line.
pub fn each_piece(from: Corner, to: Corner, turn: F64, visit: fn(Edge)) {
  if (from.x + turn - to.x).abs() < 180.0 { return visit(Edge { from, to }) }

  side = if from.x + turn > to.x { 180.0 } else { -180.0 }
  lat = if turn == 0.0 { from.y } else { from.y + (to.y - from.y) * (side - from.x) / turn }
  visit(Edge { from, to: vec2(side, lat) })
  visit(Edge { from: vec2(-side, lat), to })
}

// Whether a line due north from the corner meets this edge. An edge includes its western end and
// not its eastern one, so a line through the end that two edges share is counted rightly.
pub fn Edge.is_north_of(self, corner: Corner) -> Bool {
  if (@from.x <= corner.x) == (@to.x <= corner.x) { return false }
  @from.y + (@to.y - @from.y) * (corner.x - @from.x) / (@to.x - @from.x) >= corner.y
}

// Returns how far along this edge it meets the other one, from 0 to 1. Touching counts.
pub fn Edge.meeting(self, other: Edge) -> F64? {
  // Each of the other edge's ends is tested by itself, so that two edges that share an end agree
  // about it, and nothing can slip between them.
  (first, second) = (@side(other.from), @side(other.to))
  (start, end) = (other.side(@from), other.side(@to))
  if first * second > 0.0 or start * end > 0.0 or start == end { return none }
  start / (start - end)
}

// This is positive to the left of the edge, and negative to its right.
fn Edge.side(self, corner: Corner) -> F64 { (@to - @from).cross(corner - @from) }
