import ./coast { Coast, Land }
import ./field { Field }
import ./fixtures {
  arctic, august, box, buoy_at, calm, exact_buoy_at, moment, samples, ship_in, spaced,
}
import ./sphere { Point }

// A current runs south from the buoy to the grid's edge at 84°N. An island blocks its eastern half,
// and the ship can go everywhere, even over the island and beyond the grid.
fn run_south(trials: Size, seed: Int) -> Forecast {
  world = World {
    winds: calm(),
    currents: Field(samples([84.0, 86.0], spaced(-20.0, 5.0, 9), none, p => p.north() * -0.5)),
    coast: Coast([Land { name: "Isle", polygons: [box(0.0, 15.0, 84.4, 84.5)] }]),
  }

  ship = ship_in(box(-180.0, 180.0, 60.0, 90.0))
  Forecast.launch(world, buoy_at(85.0, 0.0), ship, august(6), trials, seed)
}

test "trials that ground or leave the data aren't recoverable, even where the ship can go" {
  forecast = run_south(40, 1)
  expect forecast.counts(0) == Counts { drifting: 40, grounded: 0, outside: 0, recoverable: 40 }
  last = forecast.counts(5)
  expect (last.drifting, last.recoverable, last.grounded + last.outside) == (0, 0, 40)
  expect last.grounded >= 10 and last.outside >= 10
  expect forecast.best_window(2) == Window { first: 0, last: 1, reached: 40 }
  expect forecast.search_region(5) is none and forecast.recovery_region(5, Coast([])) is none
}

test "a seed repeats its tracks, however many trials there are, and another seed doesn't" {
  expect run_south(3, 7).tracks == run_south(5, 7).tracks[..3]
  expect run_south(3, 7).tracks.all(track => not run_south(3, 8).tracks.has(track))
}

test "no two trials take the same track" {
  starts = run_south(20, 1).tracks.map(track => track.afloat[0])
  expect starts.all(start => starts.count(other => other == start) == 1)
}

test "the trials set out at the time of the fix" {
  world = World { winds: calm(), currents: arctic(p => p.north() * 0.5), coast: Coast([]) }
  buoy = Buoy {
    ..exact_buoy_at(80.0, 0.0),
    time: time.Timestamp.of(moment("2027-08-01T09:30:00Z")),
  }

  forecast = Forecast.launch(world, buoy, Ship([]), august(1), 1, 1)
  expect forecast.tracks[0].afloat[0].distance(Point.at(80.0, 0.0)).is_near(4500.0, 1.0)
}

test "the search region is of the drifting trials, and the recovery region of those in reach" {
  (west, east) = (Point.at(80.0, -10.0), Point.at(80.0, 10.0))
  tracks = [
    Track { afloat: [west, west] },
    Track { afloat: [east, east] },
    Track { afloat: [east], shore: 0 },
    Track { afloat: [east] },
  ]
  forecast = Forecast {
    dates: august(2),
    tracks: copy tracks,
    ship: ship_in(box(0.0, 20.0, 70.0, 85.0)),
  }

  expect forecast.counts(1) == Counts { drifting: 2, grounded: 1, outside: 1, recoverable: 1 }
  expect forecast.search_region(1)?.centre.lon == 0.0
  expect forecast.recovery_region(1, Coast([]))
    == Region { centre: east, radius_50: 0, radius_90: 0 }
}

test "the best day is the first with the most in reach, and only the window's trials leave later" {
  (inside, beyond) = (Point.at(80.0, 10.0), Point.at(80.0, -10.0))
  tracks: List<Track> = [
    Track { afloat: [inside] },
    Track { afloat: [beyond, inside, inside], shore: 0 },
    Track { afloat: [beyond, inside, inside, beyond] },
    Track { afloat: [beyond] },
  ]
  forecast = Forecast { dates: august(4), tracks, ship: ship_in(box(0.0, 20.0, 70.0, 85.0)) }
  expect forecast.recovery(3, Coast([])) == Recovery {
    window: Window { first: 0, last: 2, reached: 3 },
    best_day: 1,
    on_best_day: 2,
    region: Region { centre: inside, radius_50: 0, radius_90: 0 },
    leaving_later: 1,
  }
}
