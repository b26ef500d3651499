// Where the ship can go, and when.
import time { Date }
import ./areas { Areas }
import ./geojson
import ./sphere { Point }

// The ship can reach these areas on each date from `from` to `to`, including both.
pub data Zone { from: Date, to: Date, areas: Areas }

pub data Ship { zones: List<Zone> }

// An empty MultiPolygon gives no zone, just as if its polygons had been written as a feature each.
pub fn Zone.parse_all(source: [u8]) -> List<Zone> {
  by_feature = geojson.read_features(source, (properties, polygons) => {
    (from, to) = (properties.at("from").decode<Date>(), properties.at("to").decode<Date>())
    if to < from { fail properties.at("to").error("is before its from date") }
    if polygons.is_empty() { none } else { some(Zone { from, to, areas: Areas(polygons) }) }
  })

  by_feature.filter_map(zone => zone)
}

// Returns the latest date that any area has, or none if there are no areas.
pub fn Ship.last_date(self) -> Date? { @zones.map(zone => zone.to).max() }

pub fn Ship.can_reach(self, date: Date, place: Point) -> Bool {
  // One and the same zone has to allow both the date and the place.
  claim result == any zone in @zones {
    zone.from <= date <= zone.to and zone.areas.polygon_at(place) is not none
  }

  @zones.any(zone => zone.from <= date <= zone.to and zone.areas.polygon_at(place) is not none)
}
