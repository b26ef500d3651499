import ./fixtures { box, samples }

fn collection(geometry: Str) -> Text {
  `{"features": [{"properties": null, "geometry": ` + geometry + "}]}"
}

fn refusal(source: Str) -> Text {
  _ = Coast.parse(source) catch error { return "{error}" }
  "accepted"
}

test "each polygon has its feature's name" {
  coast = Coast.parse(`
    {"type": "FeatureCollection", "features": [
      {"type": "Feature", "properties": {"name": "Twins"}, "geometry": {"type": "MultiPolygon",
        "coordinates": [[[[0, 80], [2, 80], [1, 82], [0, 80]]], [[[4, 80], [6, 80], [5, 82]]]]}},
      {"type": "Feature", "properties": null, "geometry": {"type": "Polygon",
        "coordinates": [[[8, 80, 0], [10, 80, 0], [9, 82, 0]]]}}]}
    `)
  names = [1.0, 3.0, 5.0, 9.0].map(lon => {
    if coast.shore_at(Point.at(81.0, lon)) is some(shore) { "{coast.name(shore)}" } else { "sea" }
  })

  expect names == ["Twins", "sea", "Twins", "unnamed land"]
}

test "what isn't a polygon on Earth is refused" {
  expect refusal(collection(`{"type": "LineString", "coordinates": [[0, 80], [1, 80]]}`))
    == `"features[0].geometry.type": must be Polygon or MultiPolygon`
  expect refusal(collection(`{"type": "Polygon", "coordinates": [[[80, 0], [80, 1], [80, 100]]]}`))
    == `"features[0].geometry.coordinates[0][2][1]": must be from -90 to 90`
  expect refusal(collection(`{"type": "Polygon", "coordinates": [[[0, 80], [1, 80]]]}`))
    .contains("coordinates[0]")
  expect refusal(`{"type": "Polygon"}`).contains("features")
}

test "a blank current is still water on land, and stays blank at sea" {
  coast = Coast([Land { name: "Isle", polygons: [box(-1.0, 1.5, 79.0, 81.0)] }])
  var currents = samples([80.0], [0.0, 1.0, 2.0], none, _ => none)
  currents[1].velocity = (0.1, 0.2)
  coast.still_currents_on_land(edit currents)
  expect currents.map(sample => sample.velocity) == [(0.0, 0.0), (0.1, 0.2), none]
}
