import ./coast { Land }
import ./fixtures { august, box, ship_in }
import ./sphere { Point }
import ./track { Track }

// Each track goes along 10°E, through these latitudes.
fn track(lats: [F64], shore: Int? = none) -> Track {
  Track { afloat: lats.map(lat => Point.at(lat, 10.0)), shore }
}

fn report_of(tracks: [Track], stay: Size) -> Text {
  isle = box(0.0, 1.0, 70.0, 71.0)
  coast =
    Coast([Land { name: "Rock", polygons: [isle] }, Land { name: "Twins", polygons: [isle, isle] }])
  ship = ship_in(box(0.0, 20.0, 70.0, 80.5))
  write(Forecast { dates: august(3), tracks: copy tracks, ship }, coast, stay)
}

test "a report has the days, the risks and the window" {
  tracks = [
    track([81.0, 81.0, 80.0]),
    track([81.0, 80.2]),
    track([81.0, 80.0], shore: 1),
    track([81.0], shore: 2),
    track([81.0], shore: 0),
  ]
  expect report_of(tracks, 2) == """
    At 12:00 UTC, circles about each centre hold 50% and 90% of the drifting trials.

    date           lat     lon  50% km  90% km  drifting  grounded  outside  recoverable
    2027-08-01  81.000  10.000     0.0     0.0         5         0        0            0
    2027-08-02  80.400  10.000    44.5    66.8         3         2        0            2
    2027-08-03  80.000  10.000     0.0     0.0         1         3        1            1

    Grounding risk by 2027-08-03: 60.0% (3 of 5)
      Twins  40.0%
      Rock   20.0%
    Outside the data: 20.0% (1 of 5)
      Their fate is unknown, so the grounding risk could be as high as 80.0%.

    Best recovery window: 2027-08-02 to 2027-08-03
      In reach on at least one day: 60.0% (3 of 5)
      Best day: 2027-08-02, with 40.0% (2 of 5)
      That day, 90% of those are within 11.2 km of lat 80.100, lon 10.000.
      In reach in the window, but outside the data later: 20.0% (1 of 5)

    """
}

// A trial has a place for each day that it lasts, and is in the ship's reach at 0 to 4.
type Northing = Int where 0 <= it <= 9
type Northings = List<Northing> where it.size <= 3
type Fates = List<(Northings, Bool)> where 1 <= it.size <= 12
type Stay = Int where 1 <= it <= 3

fn lat_of(northing: Northing) -> F64 { 80.05 + F64(northing) / 10.0 }

fn number(text: Str) -> F64 {
  text.trim_chars(ascii_set(",.")).to_float() else panic("it's a number")
}

fn holds_share(northings: [Northing], lat: Str, lon: Str, km: Str, share: Int) -> Bool {
  centre = Point.at(number(lat), number(lon))
  inside =
    northings.count(n => Point.at(lat_of(n), 10.0).distance(centre) <= number(km) * 1000.0 + 1e-6)
  100 * inside >= share * northings.size
}

test "what's printed is true of the tracks" (fates: Fates, stay: Stay) {
  tracks = fates.map(
    ((path, is_grounded)) => track(path.map(n => lat_of(n)), if is_grounded { 0 } else { none })
  )
  lines = report_of(tracks, stay).lines().map(line => line.words().list().map(word => "{word}"))
  for day in 0..3 {
    cells = lines[3 + day]
    afloat = fates.filter_map(((path, _)) => path.get(day))
    grounded = fates.count(((path, is_grounded)) => is_grounded and path.size <= day)
    counts = [afloat.size, grounded, fates.size - afloat.size - grounded, afloat.count(n => n <= 4)]
    expect cells[5..] == counts.map(count => "{count}")
    if afloat.is_empty() { continue }
    expect holds_share(afloat, cells[1], cells[2], cells[3], 50)
    expect holds_share(afloat, cells[1], cells[2], cells[4], 90)
  }

  if reached(fates, 0, 2).is_empty() { return }
  at = lines.find_where(words => words.has("window:")) else panic("there's a window")
  (first, last) = (day_of(lines[at][3]), day_of(lines[at][5]))
  in_reach = reached(fates, first, last)
  expect last - first < stay and lines[at + 1].has("({in_reach.size}")
  expect [0, 1, 2].all(start => reached(fates, start, start + stay - 1).size <= in_reach.size)

  // The best day is the first of the window's days that has the most trials in reach.
  best = day_of(lines[at + 2][2])
  for day in first..=last {
    (here, most) = (reached(fates, day, day).size, reached(fates, best, best).size)
    expect first <= best <= last and if day < best { here < most } else { here <= most }
  }

  circle = lines[at + 3]
  expect holds_share(
    reached(fates, best, best).map(((path, _)) => path[best]),
    circle[11],
    circle[13],
    circle[7],
    90,
  )
  leaving = in_reach.count(((path, is_grounded)) => path.size < 3 and not is_grounded)
  expect if leaving == 0 { lines.size == at + 4 } else { lines[at + 4].has("({leaving}") }
}

fn reached(fates: Fates, first: Int, last: Int) -> List<(Northings, Bool)> {
  fates.filter(
    ((path, _)) => [0, 1, 2].any(day => first <= day <= last and path.get(day) is some(0..=4))
  )
}

fn day_of(date: Str) -> Int {
  august(3).find_where(day => date.starts_with("{day}")) else panic("it's a date")
}

test "with nothing afloat there's no region and no window" {
  report = report_of([track([])], 3)
  expect report.lines()[3].words().list() == ["2027-08-01", "-", "-", "-", "-", "0", "0", "1", "0"]
  expect report.ends_with("No recovery window: no drifting trial comes within the ship's reach.\n")
}

test "a small risk isn't rounded away" {
  expect [0, 1, 10, 9990, 9999, 10_000].map(count => percent(count, 10_000))
    == ["0.0%", "<0.1%", "0.1%", "99.9%", ">99.9%", "100.0%"]
}
