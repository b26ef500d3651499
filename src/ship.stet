// Where the ship can go, and when.
import time { Date }
import ./areas { Areas }
import ./geojson
import ./sphere { Point }

// The ship can reach these areas on each date from `from` to `to`, including both.
pub data Zone { from: Date, to: Date, areas: Areas }

pub data Ship { zones: List<Zone> }

pub fn Zone.parse_all(source: [u8]) -> List<Zone> {
  geojson.read_features(source, (properties, polygons) => {
    (from, to) = (properties.at("from").decode<Date>(), properties.at("to").decode<Date>())
    if to < from { fail properties.at("to").error("is before its from date") }
    Zone { from, to, areas: Areas(polygons) }
  })
}

pub fn Ship.can_reach(self, date: Date, place: Point) -> Bool {
  // One and the same zone has to allow both the date and the place.
  claim result == any zone in @zones {
    zone.from <= date <= zone.to and zone.areas.polygon_at(place) is not none
  }

  @zones.any(zone => zone.from <= date <= zone.to and zone.areas.polygon_at(place) is not none)
}
