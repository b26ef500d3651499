import ./coast { Land }
import ./fixtures { august, box, ship_in }
import ./sphere { Point }
import ./track { Track }

// Each track goes along 10°E, through these latitudes.
fn track(lats: [F64], shore: Int? = none) -> Track {
  Track { afloat: lats.map(lat => Point.at(lat, 10.0)), shore }
}

fn report_of(tracks: [Track], stay: Size) -> Text {
  isle = box(0.0, 1.0, 70.0, 71.0)
  coast =
    Coast([Land { name: "Rock", polygons: [isle] }, Land { name: "Twins", polygons: [isle, isle] }])
  ship = ship_in(box(0.0, 20.0, 70.0, 80.5))
  write(Forecast { dates: august(3), tracks: copy tracks, ship }, coast, stay)
}

test "a report has the days, the risks and the window" {
  tracks = [
    track([81.0, 81.0, 80.0]),
    track([81.0, 80.2]),
    track([81.0, 80.0], shore: 1),
    track([81.0], shore: 2),
    track([81.0], shore: 0),
  ]
  expect report_of(tracks, 2) == """
    At 12:00 UTC, circles about each centre hold 50% and 90% of the drifting trials.

    date           lat     lon  50% km  90% km  drifting  grounded  outside  recoverable
    2027-08-01  81.000  10.000     0.0     0.0         5         0        0            0
    2027-08-02  80.400  10.000    44.5    66.8         3         2        0            2
    2027-08-03  80.000  10.000     0.0     0.0         1         3        1            1

    Grounding risk by 2027-08-03: 60.0% (3 of 5)
      Twins  40.0%
      Rock   20.0%
    Outside the data: 20.0% (1 of 5)
      Their fate is unknown, so the grounding risk could be as high as 80.0%.

    Best recovery window: 2027-08-02 to 2027-08-03
      In reach on at least one day: 60.0% (3 of 5)
      Best day: 2027-08-02, with 40.0% (2 of 5)
      That day, 90% of those are within 11.2 km of lat 80.100, lon 10.000.
      In reach in the window, but outside the data later: 20.0% (1 of 5)

    """
}

test "with nothing afloat there's no region and no window" {
  report = report_of([track([])], 3)
  expect report.lines()[3].words().list() == ["2027-08-01", "-", "-", "-", "-", "0", "0", "1", "0"]
  expect report.ends_with("No recovery window: no drifting trial comes within the ship's reach.\n")
}

test "a small risk isn't rounded away" {
  expect [0, 1, 10, 9990, 9999, 10_000].map(count => percent(count, 10_000))
    == ["0.0%", "<0.1%", "0.1%", "99.9%", ">99.9%", "100.0%"]
}
