import json
import ./fixtures { date }

const plan = `
  {"features": [
    {"properties": {"from": "2027-08-01", "to": "2027-08-03"},
      "geometry": {"type": "Polygon", "coordinates": [[[0, 80], [9, 80], [9, 82], [0, 82]]]}},
    {"properties": {"from": "2027-08-03", "to": "2027-08-03"},
      "geometry": {"type": "Polygon", "coordinates": [[[0, 82], [9, 82], [9, 84], [0, 84]]]}}]}
  `

fn parse(source: Str) -> Ship { Ship(Zone.parse_all(source)) }

test "an area is in reach from its first date to its last, and on no other" {
  ship = parse(plan)
  dates = date("2027-07-31").through(date("2027-08-04"))
  expect dates.map(on => ship.can_reach(on, Point.at(81.0, 5.0)))
    == [false, true, true, true, false]
  expect dates.map(on => ship.can_reach(on, Point.at(83.0, 5.0)))
    == [false, false, false, true, false]
  expect not dates.any(on => ship.can_reach(on, Point.at(85.0, 5.0)))
}

test "every part of an area is in reach, but not a hole in one" {
  ship = parse(`
    {"features": [{"properties": {"from": "2027-08-01", "to": "2027-08-01"},
      "geometry": {"type": "MultiPolygon", "coordinates": [
        [[[0, 80], [9, 80], [9, 82], [0, 82]]],
        [[[20, 80], [29, 80], [29, 82], [20, 82]], [[24, 80.5], [26, 80.5], [25, 81.5]]]]}},
      {"properties": {"from": "2027-08-01", "to": "2027-08-01"},
      "geometry": {"type": "Polygon", "coordinates":
        [[[40, 80], [49, 80], [49, 82], [40, 82]], [[44, 80.5], [46, 80.5], [45, 81.5]]]}}]}
    `)
  expect [5.0, 15.0, 21.0, 25.0, 41.0, 45.0].map(
    lon => ship.can_reach(date("2027-08-01"), Point.at(81.0, lon))
  ) == [true, false, true, false, true, false]
}

test "a feature with no polygons doesn't lengthen the ship's dates" {
  empty = `
    {"properties": {"from": "2027-08-09", "to": "2027-08-09"},
      "geometry": {"type": "MultiPolygon", "coordinates": []}}
    `
  expect parse(plan.replace("}}]}", "}}, {empty}]}")).last_date() == date("2027-08-03")
  expect parse("\{\"features\": [{empty}]}").last_date() is none
}

test "an area needs its dates, in order" {
  expect Zone.parse_all(plan.replace("08-01", each("08-32", "8-1"))) fails json.Error {
    path: "features[0].properties.from",
    ..,
  }

  expect Zone.parse_all(plan.replace(`"to"`, `"until"`)) fails json.Error {
    path: "features[0].properties.to",
    ..,
  }

  expect Zone.parse_all(plan.replace("08-01", "08-04")) fails json.Error {
    path: "features[0].properties.to",
    ..,
  }
}

type Line = Int where 0 <= it <= 5
type Day = Int where 1 <= it <= 4

// Lines are 5° apart from 170°E, and 2° apart from 80°N, so a cell may cross the date line or reach
// the pole.
data Cell { lons: (Line, Line), lats: (Line, Line) }
data Visit { days: (Day, Day), cells: List<Cell> }

fn is_between(value: Int, ends: (Int, Int)) -> Bool {
  min(ends.0, ends.1) <= value <= max(ends.0, ends.1)
}

fn feature(first: Int, last: Int, cells: [Cell]) -> Text {
  polygons = cells.map(cell => {
    (west, east) = (170 + 5 * cell.lons.0, 170 + 5 * cell.lons.1)
    (south, north) = (80 + 2 * cell.lats.0, 80 + 2 * cell.lats.1)
    "[[[{west}, {south}], [{east}, {south}], [{east}, {north}], [{west}, {north}]]]"
  })

  dates = "\"from\": \"2027-08-0{first}\", \"to\": \"2027-08-0{last}\""
  geometry = "\"type\": \"MultiPolygon\", \"coordinates\": [{polygons.join(", ")}]"
  "\{\"properties\": \{{dates}}, \"geometry\": \{{geometry}}}"
}

// The places are on the lines, and halfway between them.
test "the ship reaches just its cells on their days, however they're split into features" (
  visits: List<Visit>,
  splits_days: Bool,
  splits_cells: Bool,
) {
  var features = List<Text>()
  for visit in visits {
    (first, last) = (min(visit.days.0, visit.days.1), max(visit.days.0, visit.days.1))
    spans = if splits_days {
      List.filled_by(last - first + 1, i => (first + i, first + i))
    } else {
      [(first, last)]
    }

    for (from, to) in spans {
      if splits_cells {
        for cell in visit.cells { features.push(feature(from, to, [cell])) }
      } else {
        features.push(feature(from, to, visit.cells))
      }
    }
  }

  ship = parse("\{\"features\": [{features.join(", ")}]}")
  days =
    visits.filter(visit => not visit.cells.is_empty()).map(visit => max(visit.days.0, visit.days.1))
  expect ship.last_date()?.day == days.max()
  for day in 1..=5 {
    cells = visits.filter(visit => is_between(day, visit.days)).flat_map(visit => visit.cells)
    for x in -1..=11 {
      for y in -1..10 {
        expect ship.can_reach(date("2027-08-0{day}"), Point.at(80.0 + F64(y), 170.0 + 2.5 * F64(x)))
          == cells.any(cell => {
            is_between(x, (2 * cell.lons.0, 2 * cell.lons.1))
              and is_between(y, (2 * cell.lats.0, 2 * cell.lats.1))
          })
      }
    }
  }
}
