// The place that the report tells the ship to steer for.
import server/scenarios { CommandResult }
import ./scene { Grid, Scene, Sides, collection, land, ship_area, steady }

with scenarios

fn on_first_day(sides: Sides) -> Text { ship_area("2027-08-01", "2027-08-01", sides) }

// Ten trials lie scattered about 81°N 0°E. The ship's areas and the land only change how many are
// recoverable, and the last line's circle.
fn expect_circle(areas: [Text], lands: [Text], recoverable: Int, circle: Str, after: Str = "") {
  dead_calm = steady("0,0", Grid { lats: [70.0, 88.0], lons: [-60, 0, 60] })
  scene = Scene {
    buoy: `
      {"time": "2027-08-01T12:00:00Z", "lat": 81, "lon": 0, "floe_spread": 0,
       "position_error_km": 60, "wind_error": 0, "current_error": 0}
      `,
    winds: dead_calm,
    currents: dead_calm,
    coast: collection(lands),
    ship: collection(areas),
  }

  share = "{10 * recoverable}.0% ({recoverable} of 10)"
  expected = """
    10 trials from lat 81, lon 0 at 2027-08-01T12:00:00Z, with seed 1.
    At 12:00 UTC, circles about each centre hold 50% and 90% of the drifting trials.

    date           lat    lon  50% km  90% km  drifting  grounded  outside  recoverable
    2027-08-01  81.047  0.010    44.8    96.6        10         0        0{"{recoverable}".pad_start(13)}

    Grounding risk by 2027-08-01: 0.0% (0 of 10)

    Best recovery window: 2027-08-01 to 2027-08-01
      In reach on at least one day: {share}
      Best day: 2027-08-01, with {share}
      That day, 90% of those are within {circle}.

    """
  expect scene.run("--days 1 --trials 10") == CommandResult { stdout: expected + after }
}

test "the ship is sent into a tongue of ice only on a day when it can go there" {
  sides = [on_first_day((-10.0, -2.0, 80.0, 82.0)), on_first_day((2.0, 10.0, 80.0, 82.0))]
  middle = (-1.0, 1.0, 80.9, 81.1)
  expect_circle(sides + [on_first_day(middle)], [], 6, "138.6 km of lat 81.057, lon 0.061")
  expect_circle(sides, [], 6, "164.3 km of lat 81.201, lon -2.399")
  next_day = ship_area("2027-08-02", "2027-08-02", middle)
  warning = "The forecast ends on 2027-08-01, but the ship's dates go on to 2027-08-02.\n"
  expect_circle(sides + [next_day], [], 6, "164.3 km of lat 81.201, lon -2.399", warning)
}

test "the ship isn't sent onto an island" {
  area = on_first_day((-10.0, 10.0, 80.0, 82.0))
  islet = land("Islet", (-1.0, 1.0, 81.02, 81.12))
  expect_circle([area], [islet], 10, "98.9 km of lat 81.217, lon -0.451")
}
