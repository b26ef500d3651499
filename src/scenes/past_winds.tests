// Past years' winds, which take over where the wind forecast ends.
import server/scenarios { CommandResult }
import ./scene {
  Grid, Scene, changing, collection, exact_buoy, land, refusal, ship_area, steady, summer,
  unchanging,
}

with scenarios

// A west wind blows over still, open water, and its forecast ends a day after the fix.
const short_forecast = Scene {
  buoy: exact_buoy(81.0011, 10.0107, "2027-08-01T12:00"),
  winds: unchanging("6,0", ["2027-08-01T00:00", "2027-08-02T12:00"]),
  currents: steady("0,0"),
}

const three_years_of_west_wind = unchanging("6,0", ["2011-01-01T00:00", "2014-01-01T00:00"])

test "past winds that are like the forecast's give the report of a longer forecast" {
  buoy = `{"time": "2027-08-01T06:25:00Z", "lat": 81.1, "lon": 10.1}`
  longer = Scene {
    ..short_forecast,
    buoy,
    winds: unchanging("6,0", ["2027-08-01T00:00", "2027-08-09T00:00"]),
  }

  expected = longer.run("--days 5 --trials 9").stdout
    .replace("\nAt 12:00", "\nPast winds take over at 2027-08-02T12:00:00Z.\nAt 12:00")
  expect expected.contains("Grounding risk by 2027-08-05")
  scene = Scene { ..short_forecast, buoy, past_winds: [("past", three_years_of_west_wind)] }
  expect scene.run("--days 5 --trials 9").stdout.starts_with(expected)
}

test "a year that two files give is refused" {
  two_years = unchanging("0,5", ["2014-01-01T00:00", "2016-01-01T00:00"])
  scene = Scene { ..short_forecast, past_winds: [summer(2015, "2,-10"), ("b.csv", two_years)] }
  expect scene.run("--days 4 --trials 4") == refusal("2015.csv and b.csv both give the year 2015")
}

test "a past file that gives no year, or is steady, is refused" {
  short = unchanging("0,5", ["2016-07-01T00:00", "2016-08-04T06:00"])
  no_year = Scene { ..short_forecast, past_winds: [summer(2015, "2,-10"), ("short.csv", short)] }
  expect no_year.run("--days 4 --trials 4") == refusal(
    "short.csv: no year in it has the winds to stand for 2027-08-02T12:00:00Z to 2027-08-04T12:00:00Z"
  )
  no_times = Scene { ..short_forecast, past_winds: [("steady.csv", steady("0,0"))] }
  expect no_times.run("--days 4")
    == refusal("steady.csv: past winds need times, and these are steady")
}

test "there have to be winds, and past winds need --days and a trial for each year" {
  no_winds = Scene { ..short_forecast, winds: none }
  expect no_winds.run("--days 4") == refusal("--winds or --past-winds is needed")
  scene = Scene { ..short_forecast, past_winds: [("past", three_years_of_west_wind)] }
  expect scene.run() == refusal("--past-winds needs --days")
  expect scene.run("--days 4 --trials 2")
    == refusal("--trials must be at least 3, which is one for each past year")
}

test "past winds can't take over from winds that are steady or end before the fix" {
  endless = Scene { ..short_forecast, winds: steady("0,0"), past_winds: [summer(2015, "2,-10")] }
  expect endless.run("--days 4")
    == refusal("--winds is steady, so past winds would never take over")
  stale = Scene { ..endless, winds: unchanging("6,0", ["2027-08-01T00:00", "2027-08-01T11:00"]) }
  expect stale.run("--days 4")
    == refusal("--winds ends at 2027-08-01T11:00:00Z, before the buoy's fix")
}

test "trials are dealt to the years in turn, whatever the order of the files" {
  expected = """
    7 trials from lat 81.0011, lon 10.0107 at 2027-08-01T12:00:00Z, with seed 1.
    Past winds take over at 2027-08-02T12:00:00Z.
    At 12:00 UTC, circles about each centre hold 50% and 90% of the drifting trials.

    date           lat     lon  50% km  90% km  drifting  grounded  outside  recoverable
    2027-08-01  81.001  10.011     0.1     0.1         7         0        0            0
    2027-08-02  80.965  10.474     0.1     0.1         7         0        0            0
    2027-08-03  80.909  10.447     9.6    16.8         7         0        0            2
    2027-08-04  80.853  10.418    19.2    33.5         7         0        0            0
    2027-08-05  80.797  10.388    28.8    50.3         7         0        0            3
    2027-08-06  80.740  10.357    38.3    67.1         7         0        0            2

    Grounding risk by 2027-08-06: 0.0% (0 of 7)

    Best recovery window: 2027-08-05 to 2027-08-06
      In reach on at least one day: 71.4% (5 of 7)
      Best day: 2027-08-05, with 42.9% (3 of 7)
      That day, 90% of those are within 0.1 km of lat 80.539, lon 10.278.

    year  trials  grounded  outside  in window  any day
    2015       3         0        0          3        3
    2016       2         0        0          2        2
    2019       2         0        0          0        2

    """
  scene = Scene {
    ..short_forecast,
    ship: collection([
      ship_area("2027-08-03", "2027-08-03", (0.0, 20.0, 81.05, 82.0)),
      ship_area("2027-08-05", "2027-08-06", (0.0, 20.0, 80.45, 80.7)),
    ]),
    past_winds: [
      summer(2019, "0,7"),
      summer(2015, "2,-10"),
      summer(2016, "0,-6", Grid { lats: [79.0, 83.0] }),
    ],
  }

  expect scene.run("--days 6 --trials 7 --window 2") == CommandResult { stdout: expected }
}

test "a long file gives each year that it has enough of" {
  expected = """
    3 trials from lat 81.0011, lon 10.0107 at 2027-08-01T12:00:00Z, with seed 1.
    Past winds take over at 2027-08-02T12:00:00Z.
    At 12:00 UTC, circles about each centre hold 50% and 90% of the drifting trials.

    date           lat     lon  50% km  90% km  drifting  grounded  outside  recoverable
    2027-08-01  81.001  10.011     0.1     0.1         3         0        0            0
    2027-08-02  80.965  10.474     0.1     0.1         3         0        0            0
    2027-08-03  80.899  10.296     9.1    18.1         3         0        0            0
    2027-08-04  80.834  10.116    18.2    36.3         3         0        0            0

    Grounding risk by 2027-08-04: 0.0% (0 of 3)

    No recovery window: no drifting trial comes within the ship's reach.

    year  trials  grounded  outside  in window  any day
    2014       2         0        0          0        0
    2015       1         0        0          0        0

    """
  long = changing([
    ("2013-08-04T00:00", "0,0"),
    ("2014-08-04T00:00", "-5,-9"),
    ("2015-08-04T00:00", "8,3"),
    ("2016-08-04T00:00", "0,9"),
  ])
  scene = Scene { ..short_forecast, past_winds: [("long.csv", long)] }
  expect scene.run("--days 4 --trials 3") == CommandResult { stdout: expected }
}

test "without --winds, the past years begin at the fix, even on 29 February" {
  expected = """
    2 trials from lat 81.0011, lon 179.0107 at 2028-02-29T06:00:00Z, with seed 1.
    Past winds take over at 2028-02-29T06:00:00Z.
    At 12:00 UTC, circles about each centre hold 50% and 90% of the drifting trials.

    date           lat       lon  50% km  90% km  drifting  grounded  outside  recoverable
    2028-02-29  80.992   179.210     0.2     0.2         2         0        0            0
    2028-03-01  80.952  -179.790     0.5     0.5         2         0        0            2
    2028-03-02  80.881  -178.740     0.5     0.5         2         0        0            0

    Grounding risk by 2028-03-02: 0.0% (0 of 2)

    Best recovery window: 2028-03-01 to 2028-03-01
      In reach on at least one day: 100.0% (2 of 2)
      Best day: 2028-03-01, with 100.0% (2 of 2)
      That day, 90% of those are within 0.5 km of lat 80.952, lon -179.790.

    year  trials  grounded  outside  in window  any day
    2015       1         0        0          1        1
    2016       1         0        0          1        1

    """
  grid = Grid { lons: [170, 190] }
  scene = Scene {
    buoy: exact_buoy(81.0011, 179.0107, "2028-02-29T06:00"),
    winds: none,
    currents: steady("0,0", grid),
    ship: collection([ship_area("2028-03-01", "2028-03-02", (175.0, 181.0, 80.0, 82.0))]),
    past_winds: [2015, 2016].map(year => {
      winds = changing(
        [
          ("{year}-02-26T06:00", "0,0"),
          ("{year}-03-01T06:00", "12,0"),
          ("{year}-03-04T06:00", "12,-9"),
        ],
        grid,
      )
      ("{year}.csv", winds)
    }),
  }

  expect scene.run("--days 3 --trials 2") == CommandResult { stdout: expected }
}

test "each past year has its own extent, and the forecast's doesn't add to it" {
  expected = """
    3 trials from lat 81.0022, lon 10.0214 at 2027-08-01T12:00:00Z, with seed 1.
    Past winds take over at 2027-08-02T12:00:00Z.
    At 12:00 UTC, circles about each centre hold 50% and 90% of the drifting trials.

    date           lat     lon  50% km  90% km  drifting  grounded  outside  recoverable
    2027-08-01  81.002  10.021     0.1     0.1         3         0        0            0
    2027-08-02  80.883   9.781     0.1     0.1         3         0        0            3
    2027-08-03  80.782  10.172    13.4    13.4         2         0        1            0
    2027-08-04  80.554   9.301     0.1     0.1         1         1        1            0

    Grounding risk by 2027-08-04: 33.3% (1 of 3)
      Kvitoya  33.3%
    Outside the data: 33.3% (1 of 3)
      Their fate is unknown, so the grounding risk could be as high as 66.7%.

    Best recovery window: 2027-08-02 to 2027-08-02
      In reach on at least one day: 100.0% (3 of 3)
      Best day: 2027-08-02, with 100.0% (3 of 3)
      That day, 90% of those are within 0.1 km of lat 80.883, lon 9.781.
      In reach in the window, but outside the data later: 33.3% (1 of 3)

    year  trials  grounded  outside  in window  any day
    2015       1         1        0          1        1
    2016       1         0        1          1        1
    2017       1         0        0          1        1

    """
  scene = Scene {
    buoy: exact_buoy(81.0022, 10.0214, "2027-08-01T12:00"),
    winds: unchanging("0,-9", ["2027-08-01T00:00", "2027-08-02T12:00"], Grid {
      lats: [80.7, 82.0],
    }),
    currents: steady("0,0"),
    coast: collection([land("Kvitoya", (11.5, 15.0, 80.75, 81.5))]),
    ship: collection([ship_area("2027-08-02", "2027-08-02", (0.0, 20.0, 79.0, 82.0))]),
    past_winds: [
      summer(2015, "12,0"),
      summer(2016, "0,-9", Grid { lats: [78.0, 80.0] }),
      summer(2017, "0,-12", Grid { lats: [78.0, 80.95] }),
    ],
  }

  expect scene.run("--days 4 --trials 3") == CommandResult { stdout: expected }
}

test "each trial keeps its own start, floe and errors in its year" {
  expected = """
    14 trials from lat 81.1, lon 10.1 at 2027-08-01T06:00:00Z, with seed 1.
    Past winds take over at 2027-08-03T00:00:00Z.
    At 12:00 UTC, circles about each centre hold 50% and 90% of the drifting trials.

    date           lat    lon  50% km  90% km  drifting  grounded  outside  recoverable
    2027-08-01  81.107  9.986    13.5    23.8        14         0        0            0
    2027-08-02  81.012  9.757    19.0    29.4        14         0        0            0
    2027-08-03  80.911  9.567    21.6    36.3        14         0        0            0
    2027-08-04  80.836  9.631    23.1    30.0        12         2        0            0
    2027-08-05  80.751  9.688    25.4    40.5         9         5        0            2

    Grounding risk by 2027-08-05: 35.7% (5 of 14)
      Kvitoya  35.7%

    Best recovery window: 2027-08-05 to 2027-08-05
      In reach on at least one day: 14.3% (2 of 14)
      Best day: 2027-08-05, with 14.3% (2 of 14)
      That day, 90% of those are within 6.4 km of lat 80.548, lon 9.722.

    year  trials  grounded  outside  in window  any day
    2011       5         2        0          2        2
    2012       5         1        0          0        0
    2013       4         2        0          0        0

    """
  scene = Scene {
    buoy: `{"time": "2027-08-01T06:00:00Z", "lat": 81.1, "lon": 10.1, "position_error_km": 15}`,
    winds: unchanging("1,-8", ["2027-08-01T00:00", "2027-08-03T00:00"]),
    currents: steady("0,0", Grid { lats: [80.3, 84.0] }),
    coast: collection([land("Kvitoya", (5.0, 9.0, 80.0, 80.75))]),
    ship: collection([ship_area("2027-08-03", "2027-08-05", (0.0, 20.0, 79.0, 80.6))]),
    past_winds: [("decade.csv", unchanging("1,-8", ["2011-01-01T00:00", "2014-01-01T00:00"]))],
  }

  expect scene.run("--days 5 --trials 14 --window 1") == CommandResult { stdout: expected }
}

test "the archives' files are read, and a handover may be within an hour" {
  expected = """
    1 trial from lat 81.0033, lon 10.0321 at 2027-08-01T12:00:00Z, with seed 1.
    Past winds take over at 2027-08-02T00:20:00Z.
    At 12:00 UTC, circles about each centre hold 50% and 90% of the drifting trials.

    date           lat     lon  50% km  90% km  drifting  grounded  outside  recoverable
    2027-08-01  81.003  10.032     0.1     0.1         1         0        0            0
    2027-08-02  80.998  10.257     0.1     0.1         1         0        0            0
    2027-08-03  81.206  10.745     0.1     0.1         1         0        0            0

    Grounding risk by 2027-08-03: 0.0% (0 of 1)

    No recovery window: no drifting trial comes within the ship's reach.

    year  trials  grounded  outside  in window  any day
    2015       1         0        0          0        0

    """
  (grid, header) = (Grid {}, "valid_time,latitude,longitude,u10,v10\n")
  era = header + grid.rows("2015-07-01,", "0,15") + grid.rows("2015-10-01,", "0,15")
  scene = Scene {
    buoy: exact_buoy(81.0033, 10.0321, "2027-08-01T12:00"),
    winds: header
      + grid.rows("2027-08-01 00:00:00,", "0,-15")
      + grid.rows("2027-08-02 00:20:00,", "0,-15"),
    currents: "latitude,longitude,uo,vo\n" + grid.rows("", "0.05,0"),
    past_winds: [("era.csv", era)],
  }

  expect scene.run("--days 3 --trials 1") == CommandResult { stdout: expected }
}

test "a trial that's in reach before it meets a blank in its year is counted as leaving" {
  expected = """
    2 trials from lat 81.0022, lon 10.0214 at 2027-08-01T06:00:00Z, with seed 1.
    Past winds take over at 2027-08-02T00:40:00Z.
    At 12:00 UTC, circles about each centre hold 50% and 90% of the drifting trials.

    date           lat     lon  50% km  90% km  drifting  grounded  outside  recoverable
    2027-08-01  80.970  10.005     0.1     0.1         2         0        0            0
    2027-08-02  80.831   9.943     0.1     0.1         2         0        0            2
    2027-08-03  80.680   9.888     0.1     0.1         1         0        1            1
    2027-08-04  80.529   9.833     0.1     0.1         1         0        1            1

    Grounding risk by 2027-08-04: 0.0% (0 of 2)
    Outside the data: 50.0% (1 of 2)
      Their fate is unknown, so the grounding risk could be as high as 50.0%.

    Best recovery window: 2027-08-02 to 2027-08-04
      In reach on at least one day: 100.0% (2 of 2)
      Best day: 2027-08-02, with 100.0% (2 of 2)
      That day, 90% of those are within 0.1 km of lat 80.831, lon 9.943.
      In reach in the window, but outside the data later: 50.0% (1 of 2)

    year  trials  grounded  outside  in window  any day
    2015       1         0        0          1        1
    2016       1         0        1          1        1

    """
  grid = Grid { lats: [80.0, 80.35, 80.7, 81.05, 81.4], lons: [5, 15] }
  (name, whole) = summer(2016, "2,-10", grid)
  scene = Scene {
    buoy: exact_buoy(81.0022, 10.0214, "2027-08-01T06:00"),
    winds: unchanging("2,-9", ["2027-08-01T00:00", "2027-08-02T00:40"]),
    currents: steady("0,0"),
    ship: collection([ship_area("2027-08-02", "2027-08-04", (0.0, 20.0, 79.0, 82.0))]),
    past_winds: [
      summer(2015, "2,-10", grid),
      (name, whole.replace(",80.35,15,2,-10", ",80.35,15,,")),
    ],
  }

  expect scene.run("--days 4 --trials 2") == CommandResult { stdout: expected }
}
