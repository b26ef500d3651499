// Which grids are read, and which are refused.
import server/scenarios { CommandResult }
import ./north_wind { north_wind, north_wind_start, open_water }
import ./scene { Grid, Scene, collection, exact_buoy, refusal, steady, unchanging }

with scenarios

fn midnights_in_august(days: [Int]) -> List<Text> {
  days.map(day => "2027-08-{day.zero_pad(2)}T00:00")
}

test "currents whose times are under another name are refused" {
  name = each("date", "Time")
  currents = "{name},lat,lon,east,north\n" + Grid {}.rows("2019-01-01,", "0.1,0")
  expect Scene { ..north_wind, currents }.run("--days 3 --trials 1") == refusal(
    "currents: the column \"{name}\" may hold times. Name it time, or remove it if the grid is steady"
  )
}

test "a steady grid may have another column, and times may get coarser" {
  rest = """
    2027-08-02  80.841  9.928     0.1     0.1         1         0        0            1
    2027-08-03  80.713  9.863     0.1     0.1         1         0        0            1

    Grounding risk by 2027-08-03: 0.0% (0 of 1)

    Best recovery window: 2027-08-02 to 2027-08-03
      In reach on at least one day: 100.0% (1 of 1)
      Best day: 2027-08-02, with 100.0% (1 of 1)
      That day, 90% of those are within 0.1 km of lat 80.841, lon 9.928.

    """
  scene = Scene {
    ..north_wind,
    winds: unchanging("2,-9", midnights_in_august([1, 2, 3, 4, 6, 8])),
    currents: "depth,lat,lon,east,north\n" + Grid {}.rows("0.5,", "0,0"),
    ship: collection([open_water("2027-08-02", "2027-08-03")]),
  }

  expect scene.run("--days 3 --trials 1") == CommandResult { stdout: north_wind_start + rest }
}

test "winds that skip a day are still refused once more days are dropped" {
  times = midnights_in_august([1, 2, 3, 4, 6, 8, 9, 11, 13][..each(7, 9)])
  scene = Scene { ..north_wind, winds: unchanging("2,-9", times) }
  expect scene.run("--days 3 --trials 1") == refusal(
    "winds: the times skip from 2027-08-04T00:00:00Z to 2027-08-06T00:00:00Z. Use blank rows for missing data"
  )
}

test "a circle of longitudes may have one short step" {
  expected = """
    1 trial from lat 81.0022, lon -3.5786 at 2027-08-01T06:00:00Z, with seed 1.
    At 12:00 UTC, circles about each centre hold 50% and 90% of the drifting trials.

    date           lat     lon  50% km  90% km  drifting  grounded  outside  recoverable
    2027-08-01  81.004  -3.283     0.1     0.1         1         0        0            0
    2027-08-02  81.010  -2.098     0.1     0.1         1         0        0            0
    2027-08-03  81.016  -0.913     0.1     0.1         1         0        0            0
    2027-08-04  81.022   0.273     0.1     0.1         1         0        0            0
    2027-08-05  81.029   1.459     0.1     0.1         1         0        0            0

    Grounding risk by 2027-08-05: 0.0% (0 of 1)

    No recovery window: no drifting trial comes within the ship's reach.

    """
  scene = Scene {
    buoy: exact_buoy(81.0022, -3.5786, "2027-08-01T06:00"),
    winds: steady("12,3", Grid { lons: List.filled_by(52, i => 7 * i) }),
    currents: steady("0,0"),
  }

  expect scene.run_exactly("--days 1 {scene.file_options()} --days 5 --trials 1")
    == CommandResult { stdout: expected }
}

test "a run of wide spacings that goes round past the first column is refused" {
  lons = List.filled_by(36, i => 10 * i).filter(lon => lon != 10 and lon != 350)
  scene = Scene { ..north_wind, winds: steady("2,-9", Grid { lons }) }
  expect scene.run("--days 4 --trials 1")
    == refusal("winds: the longitudes skip from -20 to 0. Use blank rows for missing data")
}

test "a fill value is refused by its line" {
  scene = Scene { ..north_wind, winds: steady("2,-9").replace("84,-10,2,-9", "84,-10,-9999,-9999") }
  expect scene.run("--days 4 --trials 1")
    == refusal("winds: line 4: a wind must be blank, or from -150 to 150 m/s")
}
