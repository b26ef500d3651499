// The land that a buoy can ground on.
import ./areas { Areas }
import ./bounds { Bounds }
import ./field { Sample }
import ./geojson
import ./polygon { Polygon }
import ./sphere { Point }

// A shore is known by its polygon's number, and `names` has the name of each.
pub type Coast { land: Areas, names: List<Text> }

pub data Land { name: Text, polygons: List<Polygon> }

pub fn Coast.new(lands: [Land]) -> Coast {
  Coast {
    land: Areas(lands.flat_map(land => land.polygons)),
    names: lands.flat_map(land => List.filled(land.polygons.size, land.name)),
  }
}

pub fn Land.parse_all(source: [u8]) -> List<Land> {
  geojson.read_features(source, (properties, polygons) => {
    Land { name: properties.at("name").as_text() else "unnamed land", polygons }
  })
}

pub fn Coast.name(self, shore: Int) -> Str { @names[shore] }

// Returns the shore of the land that a place is on, or none at sea.
pub fn Coast.shore_at(self, place: Point) -> Int? { @land.polygon_at(place) }

// Returns a shore that has some of its coastline in the box.
pub fn Coast.shore_in(self, bounds: Bounds) -> Int? { @land.border_in(bounds) }

// Ocean models leave land blank. Left so, the sea along every coast would be outside the data, and
// trials would end there when they should have gone on to ground. The still water is marked as
// assumed, so that it can't make data of a cell that has no other.
pub fn Coast.still_currents_on_land(self, edit currents: [Sample]) {
  for edit sample in currents {
    if sample.reading is :blank and @shore_at(Point.at(sample.lat, sample.lon)) is not none {
      sample.reading = :assumed((0.0, 0.0))
    }
  }
}
