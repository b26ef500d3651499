// Reads the polygons of a GeoJSON FeatureCollection.
import json { Node }
import ./polygon { Polygon, Position }
import ./sphere { Latitude, Longitude }

// Calls `read` with each feature's properties and polygons. Any other geometry is refused, since
// skipping it would lose a coast without a word.
pub fn read_features<T: Owned>(
  source: [u8],
  read: fn(Node, List<Polygon>) -> T fails json.Error,
) -> List<T> {
  document = json.parse(source)
  document.at("features").list(feature => {
    read(feature.at("properties"), read_polygons(feature.at("geometry")))
  })
}

fn read_polygons(geometry: Node) -> List<Polygon> {
  coordinates = geometry.at("coordinates")
  match geometry.at("type").text() {
    "Polygon" => [read_polygon(coordinates)]
    "MultiPolygon" => coordinates.list(polygon => read_polygon(polygon))
    else => fail geometry.at("type").error("must be Polygon or MultiPolygon")
  }
}

fn read_polygon(rings: Node) -> Polygon {
  Polygon {
    rings: rings.list(min_items: 1, ring => ring.list(min_items: 3, at => read_position(at))),
  }
}

// A third number, the height, is ignored.
fn read_position(position: Node) -> Position {
  Position { lon: position.item(0).decode<Longitude>(), lat: position.item(1).decode<Latitude>() }
}
