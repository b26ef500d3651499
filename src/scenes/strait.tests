// A cell for which the file gives no currents, as in a strait between two columns of the grid.
import server/scenarios { CommandResult }
import ./scene { Grid, Scene, collection, exact_buoy, land, ship_area, steady }

with scenarios

// The cell from 80°N to 81°N and from 0°E to 2°E has four blank corners.
const strait_currents = `
  lat,lon,east,north
  79,-2,0,-0.2
  79,0,0,-0.2
  79,2,0,-0.2
  79,4,0,-0.2
  80,-2,,
  80,0,,
  80,2,,
  80,4,,
  81,-2,,
  81,0,,
  81,2,,
  81,4,,
  82,-2,0,-0.2
  82,0,0,-0.2
  82,2,0,-0.2
  82,4,0,-0.2
  `

// The wind blows a buoy south along 1°E, toward a strait that runs through that cell.
const strait = Scene {
  buoy: exact_buoy(81.25, 1.0, "2027-08-01T12:00", ice_thickness_m: 0.0),
  winds: steady("0,-10", Grid { lats: [79.0, 82.0], lons: [-2, 4] }),
  currents: strait_currents,
  coast: collection([land("West", (-5.0, 0.3, 79.5, 81.5)), land("East", (1.7, 7.0, 79.5, 81.5))]),
  ship: collection([ship_area("2027-08-01", "2027-08-05", (-2.0, 4.0, 79.0, 81.0))]),
}

fn expect_after_two_days(scene: Scene, rest: Str) {
  start = """
    1 trial from lat 81.25, lon 1 at 2027-08-01T12:00:00Z, with seed 1.
    At 12:00 UTC, circles about each centre hold 50% and 90% of the drifting trials.

    date           lat    lon  50% km  90% km  drifting  grounded  outside  recoverable
    2027-08-01  81.250  1.000     0.0     0.0         1         0        0            0
    2027-08-02  81.074  1.000     0.1     0.1         1         0        0            0

    """
  expect scene.run("--days 4 --trials 1") == CommandResult { stdout: start + rest }
}

test "a buoy that starts in a strait with no currents is outside the data" {
  expected = """
    1 trial from lat 80.5, lon 1 at 2027-08-01T12:00:00Z, with seed 1.
    At 12:00 UTC, circles about each centre hold 50% and 90% of the drifting trials.

    date        lat  lon  50% km  90% km  drifting  grounded  outside  recoverable
    2027-08-01    -    -       -       -         0         0        1            0
    2027-08-02    -    -       -       -         0         0        1            0
    2027-08-03    -    -       -       -         0         0        1            0

    Grounding risk by 2027-08-03: 0.0% (0 of 1)
    Outside the data: 100.0% (1 of 1)
      Their fate is unknown, so the grounding risk could be as high as 100.0%.

    No recovery window: no drifting trial comes within the ship's reach.
    The forecast ends on 2027-08-03, but the ship's dates go on to 2027-08-05.

    """
  scene = Scene { ..strait, buoy: exact_buoy(80.5, 1.0, "2027-08-01T12:00"), winds: steady("0,0") }
  expect scene.run("--days 3 --trials 1") == CommandResult { stdout: expected }
}

test "a buoy that's blown into a strait with no currents leaves the data" {
  rest = """
    2027-08-03       -      -       -       -         0         0        1            0
    2027-08-04       -      -       -       -         0         0        1            0

    Grounding risk by 2027-08-04: 0.0% (0 of 1)
    Outside the data: 100.0% (1 of 1)
      Their fate is unknown, so the grounding risk could be as high as 100.0%.

    No recovery window: no drifting trial comes within the ship's reach.
    The forecast ends on 2027-08-04, but the ship's dates go on to 2027-08-05.

    """
  expect_after_two_days(strait, rest)
}

test "a strait is inside the data if one corner has a number, even 0" {
  rest = """
    2027-08-03  80.920  1.000     0.1     0.1         1         0        0            1
    2027-08-04  80.769  1.000     0.1     0.1         1         0        0            1

    Grounding risk by 2027-08-04: 0.0% (0 of 1)

    Best recovery window: 2027-08-03 to 2027-08-04
      In reach on at least one day: 100.0% (1 of 1)
      Best day: 2027-08-03, with 100.0% (1 of 1)
      That day, 90% of those are within 0.1 km of lat 80.920, lon 1.000.
    The forecast ends on 2027-08-04, but the ship's dates go on to 2027-08-05.

    """
  scene = Scene { ..strait, currents: strait_currents.replace("80,2,,", "80,2,0,0") }
  expect_after_two_days(scene, rest)
}

test "a buoy grounds on a shore that's the side of a cell with no currents" {
  rest = """
    2027-08-03       -      -       -       -         0         1        0            0
    2027-08-04       -      -       -       -         0         1        0            0

    Grounding risk by 2027-08-04: 100.0% (1 of 1)
      Mainland  100.0%

    No recovery window: no drifting trial comes within the ship's reach.
    The forecast ends on 2027-08-04, but the ship's dates go on to 2027-08-05.

    """
  scene = Scene { ..strait, coast: collection([land("Mainland", (-5.0, 7.0, 79.5, 81.0))]) }
  expect_after_two_days(scene, rest)
}
