// What --chart prints.
import server/scenarios { CommandResult }
import ./scene {
  Grid, Scene, collection, exact_buoy, land, refusal, ship_area, steady, summer, unchanging,
}

with scenarios

const sea = Grid { lats: [70.0, 78.0], lons: [-20, 30] }

// One wind blows a buoy over still, open water until `end`.
fn blown_from(lat: F64, lon: F64, wind: Str, end: Str = "2027-08-09T00:00") -> Scene {
  Scene {
    buoy: exact_buoy(lat, lon, "2027-08-01T06:00"),
    winds: unchanging(wind, ["2027-08-01T00:00", end], sea),
    currents: steady("0,0", sea),
    ship: collection([ship_area("2027-08-03", "2027-08-04", (-10.0, 20.0, 72.0, 76.0))]),
  }
}

const bjornoya = collection([land("Bjornoya", (18.7, 19.3, 74.35, 74.5))])

test "a chart has the track, and then a point for each day" {
  expected = `
    {"type":"FeatureCollection","features":[
    {"type":"Feature","properties":{"name":"track"},"geometry":{"type":"LineString","coordinates":[[10.012,74.971],[9.974,74.847],[9.937,74.722]]}},
    {"type":"Feature","properties":{"date":"2027-08-01","km_50":0.1,"km_90":0.1,"drifting":2},"geometry":{"type":"Point","coordinates":[10.012,74.971]}},
    {"type":"Feature","properties":{"date":"2027-08-02","km_50":0.1,"km_90":0.1,"drifting":2},"geometry":{"type":"Point","coordinates":[9.974,74.847]}},
    {"type":"Feature","properties":{"date":"2027-08-03","km_50":0.1,"km_90":0.1,"drifting":2},"geometry":{"type":"Point","coordinates":[9.937,74.722]}}
    ]}

    `
  scene = blown_from(75.0022, 10.0214, "2,-9")
  expect scene.run("--days 3 --trials 2 --chart") == CommandResult { stdout: expected }
}

test "a chart's longitudes count from -180, so its track is whole at Greenwich" {
  expected = `
    {"type":"FeatureCollection","features":[
    {"type":"Feature","properties":{"name":"track"},"geometry":{"type":"LineString","coordinates":[[-0.292,74.981],[-0.034,74.887],[0.223,74.792],[0.478,74.698]]}},
    {"type":"Feature","properties":{"date":"2027-08-01","km_50":0.1,"km_90":0.1,"drifting":1},"geometry":{"type":"Point","coordinates":[-0.292,74.981]}},
    {"type":"Feature","properties":{"date":"2027-08-02","km_50":0.1,"km_90":0.1,"drifting":1},"geometry":{"type":"Point","coordinates":[-0.034,74.887]}},
    {"type":"Feature","properties":{"date":"2027-08-03","km_50":0.1,"km_90":0.1,"drifting":1},"geometry":{"type":"Point","coordinates":[0.223,74.792]}},
    {"type":"Feature","properties":{"date":"2027-08-04","km_50":0.1,"km_90":0.1,"drifting":1},"geometry":{"type":"Point","coordinates":[0.478,74.698]}}
    ]}

    `
  scene = blown_from(75.0044, 359.6428, "7,-5")
  expect scene.run("--days 4 --trials 1 --chart") == CommandResult { stdout: expected }
}

test "a day with no drifting trial has no point" {
  expected = `
    {"type":"FeatureCollection","features":[
    {"type":"Feature","properties":{"name":"track"},"geometry":{"type":"LineString","coordinates":[[19.041,74.818],[19.121,74.682],[19.200,74.547]]}},
    {"type":"Feature","properties":{"date":"2027-08-01","km_50":0.1,"km_90":0.1,"drifting":3},"geometry":{"type":"Point","coordinates":[19.041,74.818]}},
    {"type":"Feature","properties":{"date":"2027-08-02","km_50":0.1,"km_90":0.1,"drifting":3},"geometry":{"type":"Point","coordinates":[19.121,74.682]}},
    {"type":"Feature","properties":{"date":"2027-08-03","km_50":0.1,"km_90":0.1,"drifting":3},"geometry":{"type":"Point","coordinates":[19.200,74.547]}}
    ]}

    `
  scene = Scene { ..blown_from(74.8522, 19.0214, "4,-9"), coast: bjornoya }
  expect scene.run("--days 5 --trials 3 --chart") == CommandResult { stdout: expected }
}

test "a chart with one centre has no track" {
  expected = `
    {"type":"FeatureCollection","features":[
    {"type":"Feature","properties":{"date":"2027-08-01","km_50":0.1,"km_90":0.1,"drifting":1},"geometry":{"type":"Point","coordinates":[10.001,74.970]}}
    ]}

    `
  scene = blown_from(75.0011, 10.0107, "2,-9", end: "2027-08-02T00:00")
  expect scene.run("--days 3 --trials 1 --chart") == CommandResult { stdout: expected }
}

test "a chart with no centre is empty" {
  expected = `
    {"type":"FeatureCollection","features":[
    ]}

    `
  scene = Scene { ..blown_from(74.4011, 19.0107, "2,-9"), coast: bjornoya }
  expect scene.run("--days 2 --trials 1 --chart") == CommandResult { stdout: expected }
}

const three_years = Scene {
  ..blown_from(75.0044, 10.0428, "1,-7", end: "2027-08-02T12:00"),
  past_winds: [summer(2015, "2,-10", sea), summer(2016, "0,-6", sea), summer(2017, "4,-2", sea)],
}

test "a chart covers all the past years together" {
  expected = `
    {"type":"FeatureCollection","features":[
    {"type":"Feature","properties":{"name":"track"},"geometry":{"type":"LineString","coordinates":[[10.021,74.982],[9.933,74.890],[9.909,74.797],[9.885,74.703]]}},
    {"type":"Feature","properties":{"date":"2027-08-01","km_50":0.1,"km_90":0.1,"drifting":7},"geometry":{"type":"Point","coordinates":[10.021,74.982]}},
    {"type":"Feature","properties":{"date":"2027-08-02","km_50":0.1,"km_90":0.1,"drifting":7},"geometry":{"type":"Point","coordinates":[9.933,74.890]}},
    {"type":"Feature","properties":{"date":"2027-08-03","km_50":5.1,"km_90":6.2,"drifting":7},"geometry":{"type":"Point","coordinates":[9.909,74.797]}},
    {"type":"Feature","properties":{"date":"2027-08-04","km_50":10.0,"km_90":12.5,"drifting":7},"geometry":{"type":"Point","coordinates":[9.885,74.703]}}
    ]}

    `
  expect three_years.run("--days 4 --trials 7 --chart") == CommandResult { stdout: expected }
}

test "input that's refused gives no chart" {
  expect three_years.run("--days 4 --trials 2 --chart")
    == refusal("--trials must be at least 3, which is one for each past year")

  // The chart doesn't show the ship's areas, but their file still has to be good.
  bad_ship = Scene { ..three_years, ship: "[", past_winds: [] }
  refused = bad_ship.run()
  expect refused.exit_code == 2 and bad_ship.run("--chart") == refused
}

test "a chart's track is cut where the buoy crosses the date line" {
  expected = `
    {"type":"FeatureCollection","features":[
    {"type":"Feature","properties":{"name":"track"},"geometry":{"type":"MultiLineString","coordinates":[[[179.345,75.003],[179.881,75.010],[180.000,75.011]],[[-180.000,75.011],[-179.583,75.016],[-179.046,75.023]]]}},
    {"type":"Feature","properties":{"date":"2027-08-01","km_50":0.1,"km_90":0.1,"drifting":1},"geometry":{"type":"Point","coordinates":[179.345,75.003]}},
    {"type":"Feature","properties":{"date":"2027-08-02","km_50":0.1,"km_90":0.1,"drifting":1},"geometry":{"type":"Point","coordinates":[179.881,75.010]}},
    {"type":"Feature","properties":{"date":"2027-08-03","km_50":0.1,"km_90":0.1,"drifting":1},"geometry":{"type":"Point","coordinates":[-179.583,75.016]}},
    {"type":"Feature","properties":{"date":"2027-08-04","km_50":0.1,"km_90":0.1,"drifting":1},"geometry":{"type":"Point","coordinates":[-179.046,75.023]}}
    ]}

    `
  grid = Grid { lats: [72.0, 78.0], lons: [170, 190] }
  scene = Scene {
    buoy: exact_buoy(75.0011, 179.2107, "2027-08-01T06:00"),
    winds: steady("9,3", grid),
    currents: steady("0,0", grid),
  }

  expect scene.run("--days 4 --trials 1 --chart") == CommandResult { stdout: expected }
}
