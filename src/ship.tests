import json
import ./fixtures { date }

const plan = `
  {"features": [
    {"properties": {"from": "2027-08-01", "to": "2027-08-03"},
      "geometry": {"type": "Polygon", "coordinates": [[[0, 80], [9, 80], [9, 82], [0, 82]]]}},
    {"properties": {"from": "2027-08-03", "to": "2027-08-03"},
      "geometry": {"type": "Polygon", "coordinates": [[[0, 82], [9, 82], [9, 84], [0, 84]]]}}]}
  `

test "an area is in reach from its first date to its last, and on no other" {
  ship = Ship.parse(plan)
  dates = date("2027-07-31").through(date("2027-08-04"))
  expect dates.map(on => ship.can_reach(on, Point.at(81.0, 5.0)))
    == [false, true, true, true, false]
  expect dates.map(on => ship.can_reach(on, Point.at(83.0, 5.0)))
    == [false, false, false, true, false]
  expect not dates.any(on => ship.can_reach(on, Point.at(85.0, 5.0)))
}

test "an area needs its dates, in order" {
  expect Ship.parse(plan.replace("08-01", each("08-32", "8-1"))) fails json.Error {
    path: "features[0].properties.from",
    ..,
  }

  expect Ship.parse(plan.replace(`"to"`, `"until"`)) fails json.Error {
    path: "features[0].properties.to",
    ..,
  }

  expect Ship.parse(plan.replace("08-01", "08-04")) fails json.Error {
    path: "features[0].properties.to",
    ..,
  }
}
