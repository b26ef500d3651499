import time
import ./coast { Land }
import ./fixtures { august, box, buoy_at, calm_between, zones }
import ./past { PastYear }
import ./polygon { Polygon }
import ./ship { Ship }
import ./sphere { Point, Vector }
import ./track { Track }

// Each track goes along 10°E, through these latitudes.
fn track(lats: [F64], shore: Int? = none) -> Track {
  Track { afloat: lats.map(lat => Point.at(lat, 10.0)), shore }
}

fn written(forecast: Forecast, coast: Coast, stay: Size) -> Text {
  write(forecast, buoy_at(81.0, 10.0), 7, coast, stay)
}

fn report_of(tracks: [Track], stay: Size, take years: List<PastYear> = []) -> Text {
  isle = box(0.0, 1.0, 70.0, 71.0)
  coast =
    Coast([Land { name: "Rock", polygons: [isle] }, Land { name: "Twins", polygons: [isle, isle] }])
  dates = august(3)
  ship = Ship(zones(dates[0], dates[2], [box(0.0, 20.0, 70.0, 80.5)]))

  written(Forecast { dates, tracks: copy tracks, ship, years }, coast, stay)
}

test "a report has the days, the risks and the window" {
  tracks = [
    track([81.0, 81.0, 80.0]),
    track([81.0, 80.2]),
    track([81.0, 80.0], shore: 1),
    track([81.0], shore: 2),
    track([81.0], shore: 0),
  ]
  expect report_of(tracks, 2) == """
    5 trials from lat 81, lon 10 at 2027-08-01T12:00:00Z, with seed 7.
    At 12:00 UTC, circles about each centre hold 50% and 90% of the drifting trials.

    date           lat     lon  50% km  90% km  drifting  grounded  outside  recoverable
    2027-08-01  81.000  10.000     0.0     0.0         5         0        0            0
    2027-08-02  80.400  10.000    44.5    66.8         3         2        0            2
    2027-08-03  80.000  10.000     0.0     0.0         1         3        1            1

    Grounding risk by 2027-08-03: 60.0% (3 of 5)
      Twins  40.0%
      Rock   20.0%
    Outside the data: 20.0% (1 of 5)
      Their fate is unknown, so the grounding risk could be as high as 80.0%.

    Best recovery window: 2027-08-02 to 2027-08-03
      In reach on at least one day: 60.0% (3 of 5)
      Best day: 2027-08-02, with 40.0% (2 of 5)
      That day, 90% of those are within 11.2 km of lat 80.100, lon 10.000.
      In reach in the window, but outside the data later: 20.0% (1 of 5)

    """
}

// A trial has a place for each day that it lasts, and is in the ship's reach at 0 to 4.
type Northing = Int where 0 <= it <= 9
type Northings = List<Northing> where it.size <= 3
type Fates = List<(Northings, Bool)> where 1 <= it.size <= 12
type Stay = Int where 1 <= it <= 3

fn lat_of(northing: Northing) -> F64 { 80.05 + F64(northing) / 10.0 }

fn number(text: Str) -> F64 {
  text.trim_chars(ascii_set(",.")).to_float() else panic("it's a number")
}

fn holds_share(northings: [Northing], lat: Str, lon: Str, km: Str, share: Int) -> Bool {
  centre = Point.at(number(lat), number(lon))
  inside =
    northings.count(n => Point.at(lat_of(n), 10.0).distance(centre) <= number(km) * 1000.0 + 1e-6)
  100 * inside >= share * northings.size
}

fn tracks_of(fates: Fates) -> List<Track> {
  fates.map(
    ((path, is_grounded)) => track(path.map(n => lat_of(n)), if is_grounded { 0 } else { none })
  )
}

test "what's printed is true of the tracks" (fates: Fates, stay: Stay) {
  tracks = tracks_of(fates)
  lines = report_of(tracks, stay).lines().map(line => line.words().list().map(word => "{word}"))
  for day in 0..3 {
    cells = lines[4 + day]
    afloat = fates.filter_map(((path, _)) => path.get(day))
    grounded = fates.count(((path, is_grounded)) => is_grounded and path.size <= day)
    counts = [afloat.size, grounded, fates.size - afloat.size - grounded, afloat.count(n => n <= 4)]
    expect cells[5..] == counts.map(count => "{count}")
    if afloat.is_empty() { continue }
    expect holds_share(afloat, cells[1], cells[2], cells[3], 50)
    expect holds_share(afloat, cells[1], cells[2], cells[4], 90)
  }

  if reached(fates, 0, 2).is_empty() { return }
  at = lines.find_where(words => words.has("window:")) else panic("there's a window")
  (first, last) = (day_of(lines[at][3]), day_of(lines[at][5]))
  in_reach = reached(fates, first, last)
  expect last - first < stay and lines[at + 1].has("({in_reach.size}")
  expect [0, 1, 2].all(start => reached(fates, start, start + stay - 1).size <= in_reach.size)

  // The best day is the first of the window's days that has the most trials in reach.
  best = day_of(lines[at + 2][2])
  for day in first..=last {
    (here, most) = (reached(fates, day, day).size, reached(fates, best, best).size)
    expect first <= best <= last and if day < best { here < most } else { here <= most }
  }

  circle = lines[at + 3]
  expect holds_share(
    reached(fates, best, best).map(((path, _)) => path[best]),
    circle[11],
    circle[13],
    circle[7],
    90,
  )
  leaving = in_reach.count(((path, is_grounded)) => path.size < 3 and not is_grounded)
  expect if leaving == 0 { lines.size == at + 4 } else { lines[at + 4].has("({leaving}") }
}

// Days count from 1 August, so the forecast has 0 to 2.
type ShipDay = Int where -3 <= it <= 5

fn date_of(day: ShipDay) -> time.Date { time.date(august(1)[0].start_of_day() + 24h * day) }

test "the report ends by saying so exactly when the ship's last day isn't in the table" (
  fates: Fates,
  visits: List<(ShipDay, ShipDay)>,
) {
  isle = box(0.0, 1.0, 70.0, 71.0)
  ship = Ship(visits.flat_map(((a, b)) => {
    zones(date_of(min(a, b)), date_of(max(a, b)), [box(0.0, 20.0, 70.0, 80.5)])
  }))

  forecast = Forecast { dates: august(3), tracks: tracks_of(fates), ship }
  lines = written(forecast, Coast([Land { name: "Rock", polygons: [isle] }]), 2).lines()
  window = lines.find_where(line => line.contains("recovery window")) else panic("it's always told")
  after = lines[window + 1..].filter(line => not line.starts_with("  ")).join("\n")
  expect lines.last() == after or after == ""
  expect after == match visits.map(((a, b)) => max(a, b)).max() {
    some(day) if day > 2 =>
      "The forecast ends on 2027-08-03, but the ship's dates go on to 2027-08-0{day + 1}."
    some(day) if day < 0 =>
      "The ship's dates end on 2027-07-{32 + day}, before the forecast begins."
    else => ""
  }
}

type YearCount = Int where 1 <= it <= 4

test "each year's row is true of its own tracks, and the rest is as without years" (
  fates: Fates,
  stay: Stay,
  count: YearCount,
) {
  tracks = tracks_of(fates)
  at = Moment.epoch()
  winds = Frozen.of(calm_between(at, at))
  years =
    List.filled_by(count, i => PastYear { number: 1950 + 2 * i, handover: at, begins: at, winds })
  plain = report_of(tracks, stay)
  report = report_of(tracks, stay, years)
  opening = plain.replace("\nAt 12:00", "\nPast winds take over at 1970-01-01T00:00:00Z.\nAt 12:00")
  expect opening != plain
  rows = (try report.strip_prefix("{opening}\n")).lines()
  expect rows.size == 1 + count

  (first, last) = match plain.cut_text("Best recovery window: ").1 {
    some(dates) => (day_of(dates), day_of(dates[14..]))
    none => (0, -1)
  }

  var hands = List.filled(count, List<(Northings, Bool)>())
  for round in fates.chunks(count) {
    for i, fate in round { hands[i].push(fate) }
  }

  for i, hand in hands {
    expected = [
      1950 + 2 * i,
      hand.size,
      hand.count(((path, is_grounded)) => path.size < 3 and is_grounded),
      hand.count(((path, is_grounded)) => path.size < 3 and not is_grounded),
      reached(hand, first, last).size,
      reached(hand, 0, 2).size,
    ]
    expect rows[1 + i].words().filter_map(word => word.to_int()) == expected
  }
}

fn reached(fates: [(Northings, Bool)], first: Int, last: Int) -> List<(Northings, Bool)> {
  fates.filter(
    ((path, _)) => [0, 1, 2].any(day => first <= day <= last and path.get(day) is some(0..=4))
  )
}

fn day_of(date: Str) -> Int {
  august(3).find_where(day => date.starts_with("{day}")) else panic("it's a date")
}

type Square = open | open_another_day | ice | island

// Nine squares, in three rows from the south-west. Each is 1° high and 4° wide.
data IceMap { squares: [Square; 9], is_on_date_line: Bool, is_at_pole: Bool }

fn IceMap.west(self) -> F64 {
  if @is_on_date_line { 174.0 } else { -6.0 }
}

fn IceMap.south(self) -> F64 {
  if @is_at_pole { 87.0 } else { 80.0 }
}

fn IceMap.areas(self, kinds: [Square]) -> List<Polygon> {
  List.filled_by(9, i => i).filter(i => kinds.has(@squares[i])).map(i => {
    (west, south) = (@west() + 4.0 * F64(i % 3), @south() + F64(i / 3))
    box(west, west + 4.0, south, south + 1.0)
  })
}

fn IceMap.has(self, kind: Square, place: Point) -> Bool {
  (x, y) = ((place.lon - @west()).floor_mod(360.0) / 4.0, place.lat - @south())
  List.filled_by(9, i => i).any(i => {
    @squares[i] == kind and 0.0 <= x - F64(i % 3) <= 1.0 and 0.0 <= y - F64(i / 3) <= 1.0
  })
}

fn IceMap.is_open_water(self, place: Point) -> Bool {
  @has(:open, place) and not @has(:island, place)
}

// Returns the words of the line that has the circle, for trials that are at these places on the
// second day. The ship's areas take in the islands.
fn IceMap.circle(self, places: [Point]) -> List<Text> {
  dates = august(2)
  first_day = zones(dates[0], dates[0], @areas([:open_another_day]))
  ship = Ship(first_day + zones(dates[1], dates[1], @areas([:open, :island])))
  tracks = places.map(place => Track { afloat: [Point.at(70.0, 0.0), place] })
  coast = Coast([Land { name: "Isle", polygons: @areas([:island]) }])
  report = written(Forecast { dates, tracks, ship }, coast, 2)
  line = report.lines().first_where(each => each.contains("That day")) else panic("it has a circle")
  line.words().map(word => "{word}")
}

fn as_printed(place: Point) -> Point {
  Point.at(number(place.lat.to_fixed(3)), number(place.lon.to_fixed(3)))
}

test "the ship is sent to water that it can reach, whatever the ice and the land" (
  ice: IceMap,
  spots: [(u8, u8); 16],
) {
  afloat = spots
    .map(((x, y)) => Point.at(ice.south() + F64(y) / 85.0, ice.west() + 4.0 * F64(x) / 85.0))
    .filter(place => not ice.has(:island, place))
  in_reach = afloat.filter(place => ice.is_open_water(place))
  if in_reach.is_empty() { return }
  words = ice.circle(afloat)
  centre = Point.at(number(words[11]), number(words[13]))
  expect ice.is_open_water(centre) or in_reach.any(place => place.distance(centre) < 100.0)

  var total = Vector.zero()
  for place in in_reach { total += place.up }
  mean = as_printed(Point.toward(total) else panic("they're all in the north"))
  nearest = in_reach.sorted_by(place => mean.distance(place))[0]
  expect centre == if ice.is_open_water(mean) { mean } else { as_printed(nearest) }

  radius = number(words[7]) * 1000.0
  expect 10 * in_reach.count(place => place.distance(centre) <= radius + 1e-6) >= 9 * in_reach.size
  expect 10 * in_reach.count(place => place.distance(centre) < radius - 100.0) < 9 * in_reach.size
}

test "of two trials that are as near to the mean, the ship is sent to the one launched first" {
  ice = IceMap {
    squares: [:open, :ice, :open, :ice, :ice, :ice, :ice, :ice, :ice],
    is_on_date_line: false,
    is_at_pole: false,
  }

  lon = each(4.0, -4.0)
  expect number(ice.circle([Point.at(80.5, lon), Point.at(80.5, -lon)])[13]) == lon
}

// The mean is at 0.0004°E, which is printed as 0.
test "it's the mean as printed that has to be in the ship's areas and off the land" {
  tracks = [-1.0, 1.0008].map(lon => Track { afloat: [Point.at(80.0, lon)] })
  sides = [box(-2.0, -0.5, 79.0, 81.0), box(0.5, 2.0, 79.0, 81.0)]
  (middle, lands, lon) = each(
    (box(-0.5, 0.0002, 79.0, 81.0), 0, "0.000"),
    (box(0.0002, 0.5, 79.0, 81.0), 0, "-1.000"),
    (box(-0.5, 0.5, 79.0, 81.0), 1, "-1.000"),
  )
  dates = august(1)
  ship = Ship(zones(dates[0], dates[0], sides + [middle]))
  coast =
    Coast([Land { name: "Rock", polygons: List.filled(lands, box(-0.1, 0.0002, 79.0, 81.0)) }])
  expect written(Forecast { dates, tracks, ship }, coast, 1).ends_with(", lon {lon}.\n")
}

test "with nothing afloat there's no region and no window" {
  report = report_of([track([])], 3)
  expect report.lines()[4].words().list() == ["2027-08-01", "-", "-", "-", "-", "0", "0", "1", "0"]
  expect report.ends_with("No recovery window: no drifting trial comes within the ship's reach.\n")
}

test "a small risk isn't rounded away" {
  expect [0, 1, 10, 9990, 9999, 10_000].map(count => percent(count, 10_000))
    == ["0.0%", "<0.1%", "0.1%", "99.9%", ">99.9%", "100.0%"]
}
