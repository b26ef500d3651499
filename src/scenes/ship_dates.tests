// What the report says when the ship's last date isn't one of the forecast's.
import server/scenarios { CommandResult }
import ./north_wind { north_wind, north_wind_start, open_water }
import ./scene { Scene, collection, exact_buoy, steady, summer, unchanging }

with scenarios

test "the report says if the ship's dates go on after the forecast" {
  rest = """
    2027-08-02  80.841  9.928     0.1     0.1         1         0        0            0
    2027-08-03  80.713  9.863     0.1     0.1         1         0        0            0

    Grounding risk by 2027-08-03: 0.0% (0 of 1)

    No recovery window: no drifting trial comes within the ship's reach.
    The forecast ends on 2027-08-03, but the ship's dates go on to 2027-09-02.

    """
  scene = Scene {
    ..north_wind,
    ship: collection([
      open_water("2027-08-20", "2027-08-27"),
      open_water("2027-08-28", "2027-09-02"),
      open_water("2027-08-10", "2027-08-13"),
    ]),
  }

  expect scene.run("--days 3 --trials 1") == CommandResult { stdout: north_wind_start + rest }
}

test "the ship's later dates are told after the window, and before the years" {
  expected = """
    2 trials from lat 81.0022, lon 10.0214 at 2027-08-01T06:00:00Z, with seed 1.
    Past winds take over at 2027-08-02T00:00:00Z.
    At 12:00 UTC, circles about each centre hold 50% and 90% of the drifting trials.

    date           lat     lon  50% km  90% km  drifting  grounded  outside  recoverable
    2027-08-01  80.970  10.005     0.1     0.1         2         0        0            0
    2027-08-02  80.861  10.213     5.7     5.7         2         0        0            0
    2027-08-03  80.772  10.691    17.1    17.1         2         0        0            2
    2027-08-04  80.683  11.162    28.7    28.7         2         0        0            2

    Grounding risk by 2027-08-04: 0.0% (0 of 2)

    Best recovery window: 2027-08-03 to 2027-08-04
      In reach on at least one day: 100.0% (2 of 2)
      Best day: 2027-08-03, with 100.0% (2 of 2)
      That day, 90% of those are within 17.1 km of lat 80.772, lon 10.691.
    The forecast ends on 2027-08-04, but the ship's dates go on to 2027-08-05.

    year  trials  grounded  outside  in window  any day
    2015       1         0        0          1        1
    2016       1         0        0          1        1

    """
  scene = Scene {
    buoy: exact_buoy(81.0022, 10.0214, "2027-08-01T06:00"),
    winds: unchanging("2,-9", ["2027-08-01T00:00", "2027-08-02T00:00"]),
    currents: steady("0,0"),
    ship: collection([open_water("2027-08-03", "2027-08-05")]),
    past_winds: [summer(2015, "2,-10"), summer(2016, "12,0")],
  }

  expect scene.run("--days 4 --trials 2") == CommandResult { stdout: expected }
}

test "the report says if the ship's dates end before the forecast" {
  rest = """
    2027-08-02  80.841  9.928     0.1     0.1         1         0        0            0

    Grounding risk by 2027-08-02: 0.0% (0 of 1)

    No recovery window: no drifting trial comes within the ship's reach.
    The ship's dates end on 2026-09-02, before the forecast begins.

    """
  scene = Scene { ..north_wind, ship: collection([open_water("2026-08-20", "2026-09-02")]) }
  expect scene.run("--days 2 --trials 1") == CommandResult { stdout: north_wind_start + rest }
}

test "a hole is out of reach, and an empty MultiPolygon doesn't count toward the last date" {
  expected = """
    1 trial from lat 81.0011, lon 10.0107 at 2027-08-01T06:00:00Z, with seed 1.
    At 12:00 UTC, circles about each centre hold 50% and 90% of the drifting trials.

    date           lat    lon  50% km  90% km  drifting  grounded  outside  recoverable
    2027-08-01  80.969  9.994     0.1     0.1         1         0        0            0
    2027-08-02  80.841  9.928     0.1     0.1         1         0        0            1
    2027-08-03  80.713  9.863     0.1     0.1         1         0        0            0
    2027-08-04  80.585  9.799     0.1     0.1         1         0        0            1

    Grounding risk by 2027-08-04: 0.0% (0 of 1)

    Best recovery window: 2027-08-02 to 2027-08-04
      In reach on at least one day: 100.0% (1 of 1)
      Best day: 2027-08-02, with 100.0% (1 of 1)
      That day, 90% of those are within 0.1 km of lat 80.841, lon 9.928.

    """
  holed = `
    {"properties": {"from": "2027-08-02", "to": "2027-08-04"},
      "geometry": {"type": "Polygon", "coordinates": [
        [[0, 79], [20, 79], [20, 82], [0, 82], [0, 79]],
        [[9, 80.65], [11, 80.65], [11, 80.78], [9, 80.78], [9, 80.65]]]}}
    `
  empty = `
    {"properties": {"from": "2027-08-20", "to": "2027-08-25"},
      "geometry": {"type": "MultiPolygon", "coordinates": []}}
    `
  scene = Scene { ..north_wind, winds: steady("2,-9"), ship: collection([holed, empty]) }
  expect scene.run("--days 4 --trials 1") == CommandResult { stdout: expected }
}
