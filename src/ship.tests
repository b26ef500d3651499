import json
import ./fixtures { date }

const plan = `
  {"features": [
    {"properties": {"from": "2027-08-01", "to": "2027-08-03"},
      "geometry": {"type": "Polygon", "coordinates": [[[0, 80], [9, 80], [9, 82], [0, 82]]]}},
    {"properties": {"from": "2027-08-03", "to": "2027-08-03"},
      "geometry": {"type": "Polygon", "coordinates": [[[0, 82], [9, 82], [9, 84], [0, 84]]]}}]}
  `

fn parse(source: Str) -> Ship { Ship { zones: Zone.parse_all(source) } }

test "an area is in reach from its first date to its last, and on no other" {
  ship = parse(plan)
  dates = date("2027-07-31").through(date("2027-08-04"))
  expect dates.map(on => ship.can_reach(on, Point.at(81.0, 5.0)))
    == [false, true, true, true, false]
  expect dates.map(on => ship.can_reach(on, Point.at(83.0, 5.0)))
    == [false, false, false, true, false]
  expect not dates.any(on => ship.can_reach(on, Point.at(85.0, 5.0)))
}

test "every part of an area is in reach, but not a hole in one" {
  ship = parse(`
    {"features": [{"properties": {"from": "2027-08-01", "to": "2027-08-01"},
      "geometry": {"type": "MultiPolygon", "coordinates": [
        [[[0, 80], [9, 80], [9, 82], [0, 82]]],
        [[[20, 80], [29, 80], [29, 82], [20, 82]], [[24, 80.5], [26, 80.5], [25, 81.5]]]]}},
      {"properties": {"from": "2027-08-01", "to": "2027-08-01"},
      "geometry": {"type": "Polygon", "coordinates":
        [[[40, 80], [49, 80], [49, 82], [40, 82]], [[44, 80.5], [46, 80.5], [45, 81.5]]]}}]}
    `)
  expect [5.0, 15.0, 21.0, 25.0, 41.0, 45.0].map(
    lon => ship.can_reach(date("2027-08-01"), Point.at(81.0, lon))
  ) == [true, false, true, false, true, false]
}

test "a feature with no polygons doesn't lengthen the ship's dates" {
  empty = `
    {"properties": {"from": "2027-08-09", "to": "2027-08-09"},
      "geometry": {"type": "MultiPolygon", "coordinates": []}}
    `
  expect parse(plan.replace("}}]}", "}}, {empty}]}")).last_date() == date("2027-08-03")
  expect parse("\{\"features\": [{empty}]}").last_date() is none
}

test "an area needs its dates, in order" {
  expect Zone.parse_all(plan.replace("08-01", each("08-32", "8-1"))) fails json.Error {
    path: "features[0].properties.from",
    ..,
  }

  expect Zone.parse_all(plan.replace(`"to"`, `"until"`)) fails json.Error {
    path: "features[0].properties.to",
    ..,
  }

  expect Zone.parse_all(plan.replace("08-01", "08-04")) fails json.Error {
    path: "features[0].properties.to",
    ..,
  }
}
