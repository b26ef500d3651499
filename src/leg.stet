// The way that a buoy goes between two moments: along a great circle, at a steady pace.
//
// Grids and polygons are laid out in longitude and latitude, where a great circle isn't straight.
// Near a pole it's nothing like straight. So a leg is compared with them by the box around it, and
// where that's too coarse, by the boxes around its parts.
import ./bounds { Bounds }
import ./edge
import ./sphere { Point }

// It's shorter than half of the way round the globe.
pub data Leg { from: Point, to: Point, start: Moment, end: Moment }

// Returns the part of the leg that's between two of its moments.
pub fn Leg.part(self, start: Moment, end: Moment) -> Leg {
  Leg { from: @place_at(start), to: @place_at(end), start, end }
}

pub fn Leg.place_at(self, moment: Moment) -> Point {
  if moment <= @start { return @from }
  if moment >= @end { return @to }
  fraction = (moment - @start).float_seconds() / (@end - @start).float_seconds()
  Point.toward(@from.up.mix(@to.up, fraction)) else panic("a leg's ends aren't opposite")
}

// Returns the smallest box that holds the whole leg.
pub fn Leg.bounds(self) -> Bounds {
  var south = min(@from.lat, @to.lat), north = max(@from.lat, @to.lat)

  // A leg that turns from north to south, or from south to north, goes past both of its ends'
  // latitudes. Subtracting first keeps the digits of a very short leg's axis.
  axis = @from.up.cross(@to.up - @from.up)
  (first_rise, last_rise) = (axis.cross(@from.up).z, axis.cross(@to.up).z)
  if first_rise * last_rise < 0.0 {
    farthest = axis.xy().length().atan2(axis.z.abs()).to_degrees()
    if first_rise > 0.0 { north = max(north, farthest) } else { south = min(south, -farthest) }
  }

  // Along a great circle, the longitude only ever goes one way.
  is_eastward = edge.shorter_turn(@from.lon, @to.lon) >= 0.0
  (west, east) = if is_eastward { (@from.lon, @to.lon) } else { (@to.lon, @from.lon) }
  Bounds { west, east, south, north }
}
