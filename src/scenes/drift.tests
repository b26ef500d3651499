// Where a buoy drifts, how its track ends, and how long the forecast lasts.
import server/scenarios { CommandResult }
import ./scene { Grid, Scene, collection, exact_buoy, land, refusal, ship_area, unchanging }

with scenarios

fn calm_until(end: Str) -> Text {
  unchanging("0,0", ["2027-08-01T00:00", end], Grid { lats: [80.0, 86.0], lons: [179, -179] })
}

// It runs south at 0.3885° a day, and is blank at 83°N.
const south_current = `
  lat,lon,east,north
  85,179.9,0,-0.5
  85,180.1,0,-0.5
  84,179.9,0,-0.5
  84,180.1,0,-0.5
  83,179.9,,
  83,180.1,,
  `

// A current carries the buoy down the date line, through the ship's area and toward an island.
const date_line = Scene {
  buoy: exact_buoy(85.0, 180.0, "2027-08-01T12:00"),
  winds: calm_until("2027-08-05T00:00"),
  currents: south_current,
  coast: collection([land("Isle", (170.0, -170.0, 82.0, 83.9))]),
  ship: collection([ship_area("2027-08-03", "2027-08-09", (170.0, -170.0, 80.0, 84.7))]),
}

test "a buoy drifts down the date line, past the ship and onto an island" {
  expected = """
    2 trials from lat 85, lon 180 at 2027-08-01T12:00:00Z, with seed 1.
    At 12:00 UTC, circles about each centre hold 50% and 90% of the drifting trials.

    date           lat       lon  50% km  90% km  drifting  grounded  outside  recoverable
    2027-08-01  85.000  -180.000     0.1     0.1         2         0        0            0
    2027-08-02  84.612  -180.000     0.1     0.1         2         0        0            0
    2027-08-03  84.223  -180.000     0.1     0.1         2         0        0            2
    2027-08-04       -         -       -       -         0         2        0            0

    Grounding risk by 2027-08-04: 100.0% (2 of 2)
      Isle  100.0%

    Best recovery window: 2027-08-03 to 2027-08-03
      In reach on at least one day: 100.0% (2 of 2)
      Best day: 2027-08-03, with 100.0% (2 of 2)
      That day, 90% of those are within 0.1 km of lat 84.223, lon -180.000.
    The forecast ends on 2027-08-04, but the ship's dates go on to 2027-08-09.

    """
  expect date_line.run("--trials 2") == CommandResult { stdout: expected }
}

test "where the blank is at sea, the buoy leaves the data and is out of the ship's count" {
  scene = Scene {
    ..date_line,
    coast: collection([]),
    ship: collection([ship_area("2027-08-04", "2027-08-09", (170.0, -170.0, 80.0, 84.7))]),
  }

  report = scene.run("--trials 2 --days 6").stdout
  expect report.lines()[9].words().list() == ["2027-08-06", "-", "-", "-", "-", "0", "0", "2", "0"]
  expect report.contains("Outside the data: 100.0% (2 of 2)")
  expect report.contains("No recovery window")
}

test "a buoy grounds on a southern shore that has the blank currents exactly on it" {
  grid = Grid { lats: [80.0, 87.0], lons: [179, -179] }
  scene = Scene {
    ..date_line,
    buoy: exact_buoy(85.0, 180.0, "2027-08-01T12:00", ice_thickness_m: 0.0),
    winds: unchanging("0,15", ["2027-08-01T00:00", "2027-08-05T00:00"], grid),
    currents: `
      lat,lon,east,north
      85,179.9,0,0.5
      85,180.1,0,0.5
      84,179.9,0,0.5
      84,180.1,0,0.5
      86,179.9,,
      86,180.1,,
      `,
    coast: collection([land("Isle", (170.0, -170.0, 86.0, 87.0))]),
  }

  expect scene.run("--trials 2").stdout.contains("by 2027-08-04: 100.0% (2 of 2)")
}

test "the same seed prints the same forecast, and another seed prints other days" {
  scene = Scene { ..date_line, buoy: `{"time": "2027-08-01T12:00:00Z", "lat": 84.9, "lon": 180}` }
  first = scene.run("--trials 9 --seed 5")
  expect first.exit_code == 0 and scene.run("--trials 9 --seed 5") == first
  expect scene.run("--trials 9 --seed 6").stdout.lines()[4] != first.stdout.lines()[4]
}

test "the window is as long as --window allows, which is 3 days unless it's given" {
  scene = Scene {
    ..date_line,
    currents: south_current.replace("-0.5", "0"),
    coast: collection([]),
    ship: collection([ship_area("2027-08-01", "2027-08-09", (170.0, -170.0, 80.0, 86.0))]),
  }

  (option, last) = each(("", "03"), (" --window 1", "01"), (" --window 4", "04"))
  expect scene.run("--trials 2{option}").stdout
    .contains("Best recovery window: 2027-08-01 to 2027-08-{last}\n")
}

test "the forecast ends with whichever grid ends first" {
  (short, long) = (calm_until("2027-08-03T00:00"), calm_until("2027-08-05T00:00"))
  (winds, currents) = each((short, long), (long, short))
  scene = Scene { ..date_line, winds, currents }
  expect scene.run("--trials 2").stdout.contains("Grounding risk by 2027-08-02")
}

test "grids that end before the fix are refused" {
  scene = Scene { ..date_line, buoy: exact_buoy(85.0, 180.0, "2028-08-01T12:00") }
  expect scene.run()
    == refusal("the grids end at 2027-08-05T00:00:00Z, before the first noon after the buoy's fix")
}

test "a buoy crosses a polar cap that's beyond the grids' last row" {
  expected = """
    1 trial from lat 89.5231, lon 160.2247 at 2027-08-01T15:30:00Z, with seed 1.
    At 12:00 UTC, circles about each centre hold 50% and 90% of the drifting trials.

    date           lat      lon  50% km  90% km  drifting  grounded  outside  recoverable
    2027-08-02  89.703  147.124     0.1     0.1         1         0        0            1
    2027-08-03  89.838   95.798     0.1     0.1         1         0        0            1
    2027-08-04  89.730   36.649     0.1     0.1         1         0        0            1
    2027-08-05  89.522   19.725     0.1     0.1         1         0        0            0

    Grounding risk by 2027-08-05: 0.0% (0 of 1)

    Best recovery window: 2027-08-02 to 2027-08-04
      In reach on at least one day: 100.0% (1 of 1)
      Best day: 2027-08-02, with 100.0% (1 of 1)
      That day, 90% of those are within 0.1 km of lat 89.703, lon 147.124.

    """
  lons = List.filled_by(12, i => 30 * i)

  // At each of those longitudes, these are the east and north parts of a stream toward 0°E.
  parts = [0.0, -0.15, -0.26, -0.3, -0.26, -0.15, 0.0, 0.15, 0.26, 0.3, 0.26, 0.15]
  var currents = "lat,lon,east,north\n"
  for lat in [88.5, 89.5] {
    for i, lon in lons { currents += "{lat},{lon},{parts[i]},{parts[(i + 3) % 12]}\n" }
  }

  scene = Scene {
    buoy: exact_buoy(89.5231, 160.2247, "2027-08-01T15:30"),
    winds: unchanging("0,0", ["2027-08-01T00:00", "2027-08-06T00:00"], Grid {
      lats: [88.5, 89.5],
      lons,
    }),
    currents,
    ship: collection([ship_area("2027-08-02", "2027-08-05", (-180.0, 180.0, 89.7, 90.0))]),
  }

  expect scene.run("--trials 1") == CommandResult { stdout: expected }
}
