import ./coast { Coast }
import ./fixtures { august, buoy_at }
import ./report
import ./ship { Ship }
import ./sphere { Latitude, Longitude, Point }
import ./track { Track }

// A trial has a place for each day that it lasts.
type Places = List<(Latitude, Longitude)> where it.size <= 4
type Trials = List<Places> where it.size >= 1

fn forecast_of(trials: Trials) -> Forecast {
  tracks = trials.map(places => Track { afloat: places.map(((lat, lon)) => Point.at(lat, lon)) })
  Forecast { dates: august(4), tracks, ship: Ship([]) }
}

test "a track that crosses the date line is still one feature, in parts" {
  expect write(forecast_of([[(75.0, 179.9), (75.4, 180.3)]])).lines()[1] == `
    {"type":"Feature","properties":{"name":"track"},"geometry":{"type":"MultiLineString","coordinates":[[[179.900,75.000],[180.000,75.102]],[[-180.000,75.102],[-179.700,75.400]]]}},
    `
}

fn expect_same_as_report(trials: Trials) {
  forecast = forecast_of(trials)
  rows = report.write(forecast, buoy_at(80.0, 0.0), 1, Coast([]), 1)
    .lines()[4..8]
    .map(line => line.words().map(word => "{word}"))
    .filter(cells => cells[5] != "0")
  text = write(forecast)
  lines = text.lines()
  tracks = if rows.size >= 2 { 1 } else { 0 }
  expect json.parse(text).at("features").items().count() == tracks + rows.size
  expect lines.size == 2 + tracks + rows.size and not text.has(' ')

  // The track may have the date line as 180.000, where the table has -180.000.
  var ahead = lines[1].replace("[180.000,", "[-180.000,")
  for i, cells in rows {
    [date, lat, lon, km_50, km_90, drifting, ..] = cells else panic("a row has those cells")
    point = lines[1 + tracks + i]
    expect point.contains(
      "\"date\":\"{date}\",\"km_50\":{km_50},\"km_90\":{km_90},\"drifting\":{drifting}}"
    )
    expect point.contains("\"Point\",\"coordinates\":[{lon},{lat}]")
    if tracks == 0 { continue }
    ahead = ahead.cut_text("[{lon},{lat}]").1 else panic("the track misses a centre")
  }
}

test "each point has its row's figures, and the track has the centres in order" (trials: Trials) {
  expect_same_as_report(trials)
}

test "a centre that rounds to 0, the pole or the date line is written as in the table" {
  lat = each(-0.0004, 2.6745, 89.9996)
  lon = each(-0.0004, -0.0005, 179.9996, -179.9996)
  expect_same_as_report([[(80.0, 179.0), (lat, lon), (80.0, -179.0)]])
}
