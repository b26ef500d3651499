// The plainest scene, which the tests of several files start from.
import ./scene { Scene, exact_buoy, ship_area, steady, unchanging }

// A north wind blows for eight days over still, open water.
pub const north_wind = Scene {
  buoy: exact_buoy(81.0011, 10.0107, "2027-08-01T06:00"),
  winds: unchanging("2,-9", ["2027-08-01T00:00", "2027-08-09T00:00"]),
  currents: steady("0,0"),
}

// Its report begins like this for one trial.
pub const north_wind_start = """
  1 trial from lat 81.0011, lon 10.0107 at 2027-08-01T06:00:00Z, with seed 1.
  At 12:00 UTC, circles about each centre hold 50% and 90% of the drifting trials.

  date           lat    lon  50% km  90% km  drifting  grounded  outside  recoverable
  2027-08-01  80.969  9.994     0.1     0.1         1         0        0            0

  """

// Returns a ship's area that has the whole of its drift in it.
pub fn open_water(from: Str, to: Str) -> Text { ship_area(from, to, (0.0, 20.0, 79.0, 82.0)) }
