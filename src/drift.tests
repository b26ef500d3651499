import ./coast { Land }
import ./fixtures { box, calm, leg_between, samples, spaced }
import ./polygon { Polygon }

fn coast_of(polygons: [Polygon]) -> Coast {
  Coast([Land { name: "Land", polygons: copy polygons }])
}

test "a leg meets the nearer of two thin islands, even over the date line" {
  islands = [box(179.998, 179.999, 70.0, 71.0), box(-179.999, -179.998, 70.0, 71.0)]
  (still, coast, no_coast) = (calm(), coast_of(islands), Coast([]))
  sea = Conditions { winds: :forecast(still), currents: still, coast }
  (west, east) = (Point.at(70.5, 179.99), Point.at(70.5, -179.99))
  expect sea.first_hazard(leg_between(west, east)) == :land(0)
  expect sea.first_hazard(leg_between(east, west)) == :land(1)
  expect sea.first_hazard(leg_between(Point.at(71.5, 179.99), Point.at(71.5, -179.99))) is none
  open_sea = Conditions { ..sea, coast: no_coast }
  expect open_sea.first_hazard(leg_between(west, east)) is none
}

type Row = Int where 2 <= it <= 4
type Column = Int where 0 <= it <= 11

// A patch of four cells, which is land or a blank, lies from 220 m to 1,100 m from the pole. The
// leg runs between any two places within 1,300 m of it, and is walked in 400 paces of under 7 m.
test "near the pole, a leg is stopped by a patch if a walk along it is, and only if that comes close" (
  is_land: Bool,
  row: Row,
  column: Column,
  ends: [(u8, u8); 2],
) {
  (lat, lon) = (90.0 - 0.002 * F64(row), 30.0 * F64(column) - 180.0)
  currents = Field(
    samples(spaced(89.986, 0.002, 7) + [90.0], spaced(-180.0, 30.0, 12), none, place => {
      if not is_land and place.distance(Point.at(lat, lon)) < 1.0 { none } else { Vector.zero() }
    })
  )

  patch = box(lon - 30.0, lon + 30.0, lat - 0.002, lat + 0.002)
  (winds, coast) = (calm(), coast_of(if is_land { [patch] } else { [] }))
  sea = Conditions { winds: :forecast(winds), currents, coast }
  [from, to] =
    ends.map(((out, round)) => Point.at(90.0 - F64(out) / 22_000.0, F64(round) * 1.4)) else return
  walk =
    List.filled_by(401, i => from.moved((to.up - from.up) * (F64(i) / 400.0 * sphere.earth_radius)))
  gaps = walk.map(place => {
    east = (place.lon - lon + 180.0).floor_mod(360.0) - 180.0
    place.distance(
      Point.at(place.lat.clamp(lat - 0.002, lat + 0.002), lon + east.clamp(-30.0, 30.0))
    )
  })

  // A trial that starts on land takes no step.
  if is_land and gaps[0] < 0.001 { return }
  match sea.first_hazard(leg_between(from, to)) {
    some(hazard) => {
      expect hazard == if is_land { :land(0) } else { :no_data }
      expect gaps.any(gap => gap < 7.0)
    }
    none => expect walk.all(
      place => coast.shore_at(place) is none and sea.sound(place, Moment.epoch()) is not none
    )
  }
}
