import ./fixtures { box, leg_between, polygon, spaced }

// Polygons in one index, as the coast has them, and each by itself, as the ship has them.
data Shapes { together: Areas, apart: List<Area> }

fn Shapes.new(polygons: [Polygon]) -> Shapes {
  Shapes { together: Areas(polygons), apart: polygons.map(shape => Area(shape)) }
}

// Every place that a test asks about is put to both, and they have to agree.
fn Shapes.polygon_at(self, place: Point) -> Int? {
  found = @together.polygon_at(place)
  expect if found is some(i) {
    @apart[i].has(place)
  } else {
    not @apart.any(area => area.has(place))
  }

  found
}

fn Shapes.has(self, lat: F64, lon: F64) -> Bool { @polygon_at(Point.at(lat, lon)) is not none }

fn Shapes.border_in(self, bounds: Bounds) -> Int? { @together.border_in(bounds) }

test "a box over the date line holds the same places however it's written" {
  areas = Shapes(match each(0..3) {
    0 => [box(170.0, -170.0, 70.0, 75.0)]
    1 => [box(170.0, 190.0, 70.0, 75.0)]
    else => [box(170.0, 180.0, 70.0, 75.0), box(-180.0, -170.0, 70.0, 75.0)]
  })

  expect [171.0, 179.99, 180.0, -179.99, -171.0].all(lon => areas.has(72.0, lon))
  expect not [169.0, -169.0, 0.0].any(lon => areas.has(72.0, lon))
  expect not [69.0, 76.0, 90.0].any(lat => areas.has(lat, 180.0))
}

test "a cap holds the pole, whether it's written as a box or as a ring" {
  areas = Shapes([
    match each(0..4) {
      0 => box(-180.0, 180.0, 85.0, 90.0)
      1 => box(0.0, 360.0, 85.0, 90.0)
      2 => polygon(spaced(120.0, -120.0, 3).map(lon => (lon, 85.0)))
      else => polygon(spaced(-180.0, 90.0, 5).map(lon => (lon, 85.0)))
    },
  ])
  for lon in [-180.0, -90.0, 0.0, 17.0, 179.9] {
    expect areas.has(90.0, lon) and areas.has(85.1, lon) and not areas.has(84.9, lon)
  }
}

test "an edge that goes just half of the way round goes the way that it's written" {
  (eastern, western) =
    (Shapes([box(0.0, 180.0, 70.0, 75.0)]), Shapes([box(-180.0, 0.0, 70.0, 75.0)]))
  expect eastern.has(72.0, 90.0) and not eastern.has(72.0, -90.0)
  expect western.has(72.0, -90.0) and not western.has(72.0, 90.0)
}

test "a ring in the south holds the South Pole" {
  areas = Shapes([polygon(spaced(0.0, 90.0, 4).map(lon => (lon, -70.0)))])
  expect areas.has(-80.0, 10.0) and not areas.has(80.0, 10.0)
}

test "a second ring round the pole is a hole, which leaves a band" {
  side = each(1.0, -1.0)
  rings =
    [70.0, 80.0].flat_map(lat => polygon(spaced(0.0, 90.0, 4).map(lon => (lon, side * lat))).rings)
  areas = Shapes([Polygon { rings }])
  expect [65.0, 75.0, 85.0, 90.0].map(lat => areas.has(side * lat, 10.0))
    == [false, true, false, false]
}

test "a hole is outside, and an overlap is inside" {
  holed = Polygon { rings: box(0.0, 9.0, 70.0, 79.0).rings + box(3.0, 6.0, 73.0, 76.0).rings }
  areas = Shapes([holed, box(8.0, 12.0, 70.0, 79.0)])
  expect [1.0, 4.0, 8.5, 10.0].map(lon => areas.polygon_at(Point.at(74.0, lon))) == [0, none, 0, 1]
}

test "a border is found in a box that it enters or touches, and not in one that it only passes" {
  areas = Shapes([polygon([(178.0, 70.0), (-178.0, 70.0), (-178.0, 74.0)])])
  expect areas.border_in(Bounds { west: 179.9, east: -179.9, south: 72.05, north: 73.0 }) == 0
  expect areas.border_in(Bounds { west: 179.9, east: -179.9, south: 71.0, north: 71.95 }) == 0
  expect areas.border_in(Bounds { west: 178.0, east: 179.0, south: 71.0, north: 72.0 }) == 0
  expect areas.border_in(Bounds { west: 179.9, east: -179.9, south: 72.15, north: 73.0 }) is none
  expect areas.border_in(Bounds { west: 179.9, east: -179.9, south: 71.0, north: 71.85 }) is none
  expect Shapes([]).border_in(Bounds { west: 0.0, east: 9.0, south: 70.0, north: 80.0 }) is none
  expect not Shapes([]).has(70.0, 0.0)
}

type Tenths = Int where 0 <= it <= 200

// Boxes lie on whole tenths of a degree from 170°E, and the places that are tried lie between them.
test "many boxes around the date line match a plain search" (
  boxes: List<(Tenths, Tenths, Tenths, Tenths)>,
  from: (Tenths, Tenths),
  to: (Tenths, Tenths),
) {
  areas = Shapes(boxes.map(((a, b, c, d)) => box(lon_of(a), lon_of(b), lat_of(c), lat_of(d))))
  start = Point.at(lat_of(from.1) + 0.05, lon_of(from.0) + 0.05)
  end = Point.at(lat_of(to.1) + 0.05, lon_of(to.0) + 0.05)
  expect areas.polygon_at(start) == boxes.find_where(((a, b, c, d)) => {
    min(a, b) <= from.0 < max(a, b) and min(c, d) <= from.1 < max(c, d)
  })

  // There's no way into a box but over its border.
  if areas.polygon_at(start) != areas.polygon_at(end) {
    expect areas.border_in(leg_between(start, end).bounds()) is not none
  }
}

fn lon_of(tenths: Tenths) -> F64 { 170.0 + F64(tenths) / 10.0 }
fn lat_of(tenths: Tenths) -> F64 { 60.0 + F64(tenths) / 10.0 }

// Quarters of a degree are exact as floats, so a touch is a touch in both searches.
type Quarters = Int where 0 <= it <= 200

// The plain search asks whether each side and the box have a line between them, in whole numbers.
test "the borders of many triangles are found in a box as a plain search finds them" (
  triangles: List<[(Quarters, Quarters); 3]>,
  across: (Quarters, Quarters),
  up: (Quarters, Quarters),
) {
  areas = Shapes(
    triangles.map(corners => polygon(corners.map(((x, y)) => (exact_lon_of(x), F64(y) / 4.0))))
  )
  (west, east) = (min(across.0, across.1), max(across.0, across.1))
  (south, north) = (min(up.0, up.1), max(up.0, up.1))
  bounds = Bounds {
    west: exact_lon_of(west),
    east: exact_lon_of(east),
    south: F64(south) / 4.0,
    north: F64(north) / 4.0,
  }

  expect areas.border_in(bounds) == triangles.find_where(corners => {
    [(0, 1), (1, 2), (2, 0)].any(((i, j)) => {
      ((ax, ay), (bx, by)) = (corners[i], corners[j])
      sides = [(west, south), (west, north), (east, south), (east, north)].map(
        ((x, y)) => (bx - ax) * (y - ay) - (by - ay) * (x - ax)
      )
      is_apart = max(ax, bx) < west
        or min(ax, bx) > east
        or max(ay, by) < south
        or min(ay, by) > north
        or sides.all(side => side > 0)
        or sides.all(side => side < 0)
      not is_apart
    })
  })
}

// The place is moved a little off the corners' lattice, in a direction that no side can have.
test "a triangle over the date line holds a place if that's on the same side of all its edges" (
  corners: [(Quarters, Quarters); 3],
  place: (Quarters, Quarters),
) {
  areas = Shapes([polygon(corners.map(((x, y)) => (180.0 + exact_lon_of(x), F64(y) / 4.0)))])
  (x, y) = (F64(place.0) + 0.5, F64(place.1) + 0.5003)
  sides = [(0, 1), (1, 2), (2, 0)].map(((i, j)) => {
    ((ax, ay), (bx, by)) = (corners[i], corners[j])
    F64(bx - ax) * (y - F64(ay)) - F64(by - ay) * (x - F64(ax))
  })

  expect areas.has(y / 4.0, 155.0 + x / 4.0)
    == (sides.all(side => side > 0.0) or sides.all(side => side < 0.0))
}

fn exact_lon_of(quarters: Quarters) -> F64 { F64(quarters) / 4.0 - 25.0 }

test "land with a corner on the date line, given as both 180 and -180, doesn't take in the pole" {
  corners = [(170.0, 70.0), (180.0, 70.0), (-180.0, 70.0), (-180.0, 72.0), (-170.0, 75.0)]
  areas = Shapes([polygon(corners + [(170.0, 75.0)])])
  expect areas.has(71.0, 175.0) and not areas.has(85.0, 0.0)
}

type Rise = Int where 0 <= it <= 3
type Spelling = east | west | east_then_west | west_then_east

// Returns a line of steps from `west`, each 30° wide and that many degrees north of `lat`.
fn staircase(west: F64, lat: F64, rises: [Rise]) -> List<(F64, F64)> {
  var corners = List<(F64, F64)>()
  for i, rise in rises {
    for lon in spaced(west + 30.0 * F64(i), 30.0, 2) { corners.push((lon, lat + F64(rise))) }
  }

  corners
}

fn Spelling.lons(self) -> List<F64> {
  match self {
    :east => [180.0]
    :west => [-180.0]
    :east_then_west => [180.0, -180.0]
    :west_then_east => [-180.0, 180.0]
  }
}

// The shape is a cap, or a patch from 120°E to 120°W.
test "a shape holds the same places, however its corners on the date line are written" (
  is_cap: Bool,
  souths: [Rise; 12],
  norths: [Rise; 12],
  spellings: [Spelling; 24],
  is_reversed: Bool,
) {
  outline = if is_cap {
    staircase(0.0, 70.0, souths)
  } else {
    staircase(120.0, 70.0, souths[4..8]) + staircase(120.0, 75.0, norths[4..8]).reversed()
  }

  var corners = List<(F64, F64)>()
  for i, (lon, lat) in outline {
    if lon != 180.0 {
      corners.push((lon, lat))
    } else {
      corners.extend(spellings[i].lons().map(written => (written, lat)))
    }
  }

  if is_reversed { corners.reverse() }
  areas = Shapes([polygon(corners)])
  for column, lon in spaced(15.0, 30.0, 12) {
    for lat in spaced(69.5, 1.0, 11) {
      is_below_top = is_cap or (4 <= column < 8 and lat < 75.0 + F64(norths[column]))
      expect areas.has(lat, lon) == (lat > 70.0 + F64(souths[column]) and is_below_top)
    }
  }
}

type Sea = ring | cut_ring | patch | split_patch | notches

// The land is all of the map north of 60°N, but for a sea round the pole or over the date line. The
// boxes that are tried have their corners between the staircases' lines.
test "a border is found only where inside meets outside, wherever the map is cut" (
  sea: Sea,
  counts_from_0: Bool,
  souths: [Rise; 12],
  norths: [Rise; 12],
) {
  (low, high) = (staircase(-180.0, 70.0, souths), staircase(-180.0, 75.0, norths))
  (western, eastern) = (high[..4] + low[..4].reversed(), low[20..].reversed() + high[20..])
  cut = if counts_from_0 { 0.0 } else { -180.0 }
  map = box(cut, cut + 360.0, 60.0, 90.0).rings
  top: List<(F64, F64)> = [(180.0, 90.0), (-180.0, 90.0)]
  rings = match sea {
    :ring => map + polygon(low).rings
    :cut_ring => map + polygon(low + top).rings
    :patch => map + polygon(eastern + western).rings
    :split_patch => map + polygon(eastern).rings + polygon(western).rings
    :notches => polygon(eastern + top + western + [(-180.0, 60.0), (180.0, 60.0)]).rings
  }

  areas = Shapes([Polygon { rings }])
  for lon in spaced(-180.0, 30.0, 12) {
    (west, east) = (sphere.standard_longitude(lon - 15.0), lon + 15.0)
    for south in spaced(59.5, 1.0, 31) {
      north = min(south + 1.0, 90.0)
      inside = [south, north].sum(lat => [west, east].count(side => areas.has(lat, side)))
      expect (areas.border_in(Bounds { west, east, south, north }) == 0) == (0 < inside < 4)
    }
  }
}

// Tenths aren't exact as floats, and the place's longitude is written the other way.
test "a polygon holds every place on its border, whichever way that faces" (
  corners: [(Tenths, Tenths); 3],
  is_hole: Bool,
) {
  triangle = polygon(corners.map(((x, y)) => (lon_of(x), lat_of(y))))
  holed = Polygon { rings: box(160.0, 200.0, 50.0, 85.0).rings + triangle.rings }
  areas = Shapes([if is_hole { holed } else { triangle }])
  for (ax, ay) in corners {
    for (bx, by) in corners {
      expect areas.has(F64(1200 + ay + by) / 20.0, F64(ax + bx - 3800) / 20.0)
    }
  }
}
