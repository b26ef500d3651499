// Boxes of longitudes and latitudes, in degrees. A box includes its sides.
import vectors { Vec2, vec2 }
import ./sphere { Point }

// A place on the flat map: x is a longitude from -180 to 180, and y is a latitude.
pub type Corner = Vec2<F64>

// A box on the globe. It crosses the date line if `east` is below `west`.
pub data Bounds { west: F64, east: F64, south: F64, north: F64 }

// A box on the flat map, where polygons are kept. It never crosses the date line.
pub type Rectangle { west: F64, east: F64, south: F64, north: F64 }

// Lays the box on the map, in two pieces if it crosses the date line.
pub fn Bounds.each_piece(self, visit: fn(Rectangle)) {
  Bounds { west, east, south, north } = self
  if west <= east { return visit(Rectangle { west, east, south, north }) }
  visit(Rectangle { west, east: 180.0, south, north })
  visit(Rectangle { west: -180.0, east, south, north })
}

// It has no place in it, and joining it to another adds nothing.
pub fn Rectangle.empty() -> Rectangle {
  Rectangle { west: 180.0, east: -180.0, south: 90.0, north: -90.0 }
}

pub fn Rectangle.between(a: Corner, b: Corner) -> Rectangle {
  (low, high) = (a.min(b), a.max(b))
  Rectangle { west: low.x, east: high.x, south: low.y, north: high.y }
}

// Returns the smallest box that holds both. No side is ever NaN, but ignoring one saves proving
// that.
pub fn Rectangle.joined(self, other: Rectangle) -> Rectangle {
  Rectangle {
    west: @west.min_ignoring_nan(other.west),
    east: @east.max_ignoring_nan(other.east),
    south: @south.min_ignoring_nan(other.south),
    north: @north.max_ignoring_nan(other.north),
  }
}

pub fn Rectangle.widened(self, margin: F64) -> Rectangle {
  Rectangle {
    west: @west - margin,
    east: @east + margin,
    south: @south - margin,
    north: @north + margin,
  }
}

pub fn Rectangle.from_pole_to_pole(self) -> Rectangle {
  Rectangle { ..self, south: -90.0, north: 90.0 }
}

pub fn Rectangle.has(self, place: Point) -> Bool {
  @west <= place.lon <= @east and @south <= place.lat <= @north
}

pub fn Rectangle.overlaps(self, other: Rectangle) -> Bool {
  @west <= other.east and other.west <= @east and @south <= other.north and other.south <= @north
}

pub fn Rectangle.corners(self) -> [Corner; 4] {
  [vec2(@west, @south), vec2(@east, @north), vec2(@west, @north), vec2(@east, @south)]
}

pub fn Rectangle.centre(self) -> Corner { vec2(@west + @east, @south + @north) / 2.0 }

// Returns the width and the height.
pub fn Rectangle.size(self) -> Vec2<F64> { vec2(@east - @west, @north - @south) }
