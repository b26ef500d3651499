// Where the ship can go, and when, indexed so that a season's ice charts are quick to search.
import time { Date }
import ./areas { Area }
import ./bounds { Rectangle }
import ./geojson
import ./sphere { Point }

// The ship can reach this area on each date from `from` to `to`, including both.
pub data Zone { from: Date, to: Date, area: Area }

// A tree of zones. `extent` is none if there are no zones at all.
pub type Ship { extent: Extent?, contents: Contents }
  claim takes_in(@extent, @zones())

type Contents = few(List<Zone>) | halves(Ship, Ship)

// The dates and the box that some zones lie within.
data Extent { from: Date, to: Date, box: Rectangle }

const zones_per_leaf = 8

// Each polygon is a zone of its own, so it makes no difference how they're gathered into features.
pub fn Zone.parse_all(source: [u8]) -> List<Zone> {
  by_feature = geojson.read_features(source, (properties, polygons) => {
    (from, to) = (properties.at("from").decode<Date>(), properties.at("to").decode<Date>())
    if to < from { fail properties.at("to").error("is before its from date") }
    polygons.map(polygon => Zone { from, to, area: Area(polygon) })
  })

  var zones = List<Zone>()
  for feature in take by_feature { zones.append(feature) }
  zones
}

// The tree's levels take turns to halve the zones by date, by longitude and by latitude.
pub fn Ship.new(take zones: List<Zone>, depth: Size = 0) -> Ship {
  claim is_permutation(result.zones(), old zones)

  extent = Extent.around(zones)
  if zones.size <= zones_per_leaf { return Ship { extent, contents: :few(zones) } }
  zones.sort_by(zone => match depth % 3 {
    0 => F64(zone.from.day_number() + zone.to.day_number())
    1 => zone.area.box().centre().x
    else => zone.area.box().centre().y
  })

  rest = zones.split_off(zones.size / 2)
  zones.shrink_to_fit()  // Or the first half would keep the room of the whole, at every level.
  Ship { extent, contents: :halves(Ship(zones, depth + 1), Ship(rest, depth + 1)) }
}

pub spec fn Ship.zones(self) -> [Zone] {
  match @contents {
    :few(zones) => zones
    :halves(first, second) => first.zones() + second.zones()
  }
}

// Returns the latest date that any area has, or none if there are no areas.
pub fn Ship.last_date(self) -> Date? { @extent?.to }

pub fn Ship.can_reach(self, date: Date, place: Point) -> Bool {
  // One and the same zone has to allow both the date and the place.
  claim result == any zone in @zones() { zone.from <= date <= zone.to and zone.area.has(place) }

  if not (@extent?.has(date, place) else false) { return false }
  match @contents {
    :few(zones) => zones.any(zone => zone.from <= date <= zone.to and zone.area.has(place))
    :halves(first, second) => first.can_reach(date, place) or second.can_reach(date, place)
  }
}

fn Zone.extent(self) -> Extent { Extent { from: @from, to: @to, box: @area.box() } }

fn Extent.around(zones: [Zone]) -> Extent? {
  claim takes_in(result, zones)

  var all = (try zones.first()).extent()
  for at, zone in zones {
    invariant takes_in(all, zones[..at])

    all = all.joined(zone.extent())
  }

  all
}

fn Extent.joined(self, other: Extent) -> Extent {
  claim every date: Date, place: Point {
    if @has(date, place) or other.has(date, place) { result.has(date, place) }
  }

  Extent { from: min(@from, other.from), to: max(@to, other.to), box: @box.joined(other.box) }
}

fn Extent.has(self, date: Date, place: Point) -> Bool { @from <= date <= @to and @box.has(place) }

spec fn takes_in(extent: Extent?, zones: [Zone]) -> Bool {
  every zone in zones {
    every date: Date, place: Point {
      if zone.extent().has(date, place) { extent is some(all) and all.has(date, place) }
    }
  }
}
