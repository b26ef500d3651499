// Options that are missing, wrong or repeated, and the files that they name.
import server/scenarios { CommandResult }
import ./north_wind { north_wind, open_water }
import ./scene {
  File, Scene, Sides, collection, exact_buoy, land, refusal, ship_area, steady, summer, unchanging,
}

with scenarios

test "a bad file is named, with what's wrong in it" {
  too_fast = Scene { ..north_wind, currents: steady("0,-50") }
  expect too_fast.run()
    == refusal("currents: line 2: a current must be blank, or from -10 to 10 m/s")
  off_the_globe = Scene { ..too_fast, buoy: exact_buoy(95.0, 180.0, "2027-08-01T12:00") }
  expect off_the_globe.run() == refusal(`buoy: "lat": must be from -90 to 90`)
  expect too_fast.run_exactly(too_fast.file_options().replace("--buoy buoy", "--buoy x"))
    == refusal(`"x": no such file or folder`)
}

test "a count has to be at least 1" {
  result = north_wind.run("--{each("days", "window", "trials")} 0")
  expect result.exit_code == 2 and result.stderr.contains("must be at least 1")
}

test "there has to be a coast and a ship's file" {
  name = each("coast", "ship")
  result = north_wind.run_exactly(north_wind.file_options().replace(" --{name} {name}", ""))
  expect result.exit_code == 2 and result.stderr.contains("--{name} is needed")
}

test "a second buoy, winds or currents is refused" {
  name = each("buoy", "winds", "currents")
  expect north_wind.run("--days 3 --trials 1 --{name}{each(" ", "=")}{name}")
    == refusal("--{name} can only be given once")
}

test "a second number overrides the first" {
  last = "--days 2 --trials 2 --window 2 --seed 2"
  expected = north_wind.run(last)
  expect expected.exit_code == 0
  expect north_wind.run("--days 1 --trials 1 --window 1 --seed 1 {last}") == expected
}

// The options come from the help, so that one that's added later is tried too.
test "a bad file is never passed over for a good one, whatever its option" {
  scene = Scene { ..north_wind, past_winds: [summer(2015, "2,-10")], other_files: [("bad", "[")] }
  good = "{scene.file_options()} --days 1 --trials 1"
  expect scene.run_exactly(good).exit_code == 0

  help = scene.run_exactly("--help").stdout
  takes_file = help.lines().filter(line => line.contains(" PATH "))
  expect takes_file.size >= 6
  for line in takes_file {
    option = line.words().list()[0]
    for command in ["{option} bad {good}", "{good} {option} bad"] {
      result = scene.run_exactly(command)
      expect result.exit_code == 2 and result.stdout.is_empty()
      blamed = if line.contains("can be repeated") { "bad:" } else { option }
      expect result.stderr.starts_with("buoy-drift: {blamed} ")
    }
  }
}

test "a second coast and a second ship's file add to the first" {
  expected = """
    3 trials from lat 81.0011, lon 10.0107 at 2027-08-01T06:00:00Z, with seed 1.
    Past winds take over at 2027-08-02T00:00:00Z.
    At 12:00 UTC, circles about each centre hold 50% and 90% of the drifting trials.

    date           lat     lon  50% km  90% km  drifting  grounded  outside  recoverable
    2027-08-01  80.969   9.994     0.1     0.1         3         0        0            0
    2027-08-02  80.851  10.111     3.8     7.6         3         0        0            3
    2027-08-03  80.745  10.406    11.5    22.8         3         0        0            3
    2027-08-04       -       -       -       -         0         3        0            0
    2027-08-05       -       -       -       -         0         3        0            0
    2027-08-06       -       -       -       -         0         3        0            0

    Grounding risk by 2027-08-06: 100.0% (3 of 3)
      Kvitoya   66.7%
      Victoria  33.3%

    Best recovery window: 2027-08-02 to 2027-08-03
      In reach on at least one day: 100.0% (3 of 3)
      Best day: 2027-08-02, with 100.0% (3 of 3)
      That day, 90% of those are within 7.6 km of lat 80.851, lon 10.111.

    year  trials  grounded  outside  in window  any day
    2015       2         2        0          2        2
    2016       1         1        0          1        1

    """
  scene = Scene {
    ..north_wind,
    winds: unchanging("2,-9", ["2027-08-01T00:00", "2027-08-02T00:00"]),
    coast: collection([land("Kvitoya", (5.0, 11.0, 80.0, 80.6))]),
    ship: collection([open_water("2027-08-03", "2027-08-03")]),
    past_winds: [summer(2015, "2,-10"), summer(2016, "12,0")],
    other_files: [
      ("coast2", collection([land("Victoria", (12.0, 15.0, 80.5, 81.2))])),
      ("ship2", collection([open_water("2027-08-02", "2027-08-02")])),
    ],
  }

  expect scene.run("--coast coast2 --ship ship2 --days 6 --trials 3")
    == CommandResult { stdout: expected }
}

type Tenths = Int where 0 <= it <= 4

// A box is `south` tenths of a degree below 81°N, in the way of the north wind's drift.
data Patch { south: Tenths, is_wide: Bool, day: Tenths, begins_file: Bool }

type Patches = List<Patch> where it.size <= 4

fn Patch.sides(self) -> Sides {
  south = 80.9 - F64(@south) / 10.0
  (if @is_wide { 5.0 } else { 9.9 }, 15.0, south, south + 0.1)
}

// Deals the patches' features in order to files that are named for `option`.
fn split(option: Str, patches: [Patch], features: [Text]) -> List<File> {
  var groups: List<List<Text>> = [[]]
  for i, patch in patches {
    if patch.begins_file { groups.push([]) }
    groups[groups.size - 1].push(features[i])
  }

  List.filled_by(groups.size, i => ("{option}{i}", collection(groups[i])))
}

// A land is named for its place in the list, so that the report shows which came first.
test "several coasts and ship's files give the answer of one with all their features" (
  lands: Patches,
  areas: Patches,
) {
  set_time_limit(120s)
  land_features = List.filled_by(lands.size, i => land("Land {i}", lands[i].sides()))
  ship_features = areas.map(patch => {
    ship_area("2027-08-0{1 + patch.day}", "2027-08-0{2 + patch.day}", patch.sides())
  })

  (coasts, ships) = (split("coast", lands, land_features), split("ship", areas, ship_features))
  scene = Scene {
    ..north_wind,
    buoy: `{"time": "2027-08-01T06:00:00Z", "lat": 81.05, "lon": 10}`,
    coast: collection(land_features),
    ship: collection(ship_features),
    other_files: coasts + ships,
  }

  parts = coasts.map(((name, _)) => "--coast {name}") + ships.map(((name, _)) => "--ship {name}")
  rest = "--buoy buoy --winds winds --currents currents --days 4 --trials 3"
  whole = scene.run_exactly("{rest} --coast coast --ship ship")
  expect whole.exit_code == 0 and scene.run_exactly("{rest} {parts.join(" ")}") == whole
}

test "a second coast that isn't polygons is refused by its name" {
  line =
    `{"properties": {}, "geometry": {"type": "LineString", "coordinates": [[0, 80], [20, 80]]}}`
  scene = Scene { ..north_wind, other_files: [("more.geojson", collection([line]))] }
  expect scene.run("--days 4 --trials 1 --coast more.geojson")
    == refusal(`more.geojson: "features[0].geometry.type": must be Polygon or MultiPolygon`)
}
