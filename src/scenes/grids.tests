// Which grids are read, and which are refused.
import server/scenarios { CommandResult }
import ./north_wind { north_wind, north_wind_start, open_water }
import ./scene { Grid, Scene, collection, refusal, unchanging }

with scenarios

fn midnights_in_august(days: [Int]) -> List<Text> {
  days.map(day => "2027-08-{day.zero_pad(2)}T00:00")
}

test "currents whose times are under another name are refused" {
  name = each("date", "Time")
  currents = "{name},lat,lon,east,north\n" + Grid {}.rows("2019-01-01,", "0.1,0")
  expect Scene { ..north_wind, currents }.run("--days 3 --trials 1") == refusal(
    "currents: the column \"{name}\" may hold times. Name it time, or remove it if the grid is steady"
  )
}

test "a steady grid may have another column, and times may get coarser" {
  rest = """
    2027-08-02  80.841  9.928     0.1     0.1         1         0        0            1
    2027-08-03  80.713  9.863     0.1     0.1         1         0        0            1

    Grounding risk by 2027-08-03: 0.0% (0 of 1)

    Best recovery window: 2027-08-02 to 2027-08-03
      In reach on at least one day: 100.0% (1 of 1)
      Best day: 2027-08-02, with 100.0% (1 of 1)
      That day, 90% of those are within 0.1 km of lat 80.841, lon 9.928.

    """
  scene = Scene {
    ..north_wind,
    winds: unchanging("2,-9", midnights_in_august([1, 2, 3, 4, 6, 8])),
    currents: "depth,lat,lon,east,north\n" + Grid {}.rows("0.5,", "0,0"),
    ship: collection([open_water("2027-08-02", "2027-08-03")]),
  }

  expect scene.run("--days 3 --trials 1") == CommandResult { stdout: north_wind_start + rest }
}

test "winds that skip a day are still refused once more days are dropped" {
  times = midnights_in_august([1, 2, 3, 4, 6, 8, 9, 11, 13][..each(7, 9)])
  scene = Scene { ..north_wind, winds: unchanging("2,-9", times) }
  expect scene.run("--days 3 --trials 1") == refusal(
    "winds: the times skip from 2027-08-04T00:00:00Z to 2027-08-06T00:00:00Z. Use blank rows for missing data"
  )
}
