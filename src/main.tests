// These tests run the real main on a simulated machine.
import server/scenarios { CommandResult, run_command, write_file }

// The tests in scenes/ reach main through this.
pub fn run_with_files(files: [(Text, Text)], arguments: Str) -> CommandResult {
  var result = CommandResult {}
  scenarios.run(main, autostart: false, () => {
    for (name, text) in files { write_file(name, text) }
    result = run_command(arguments)
  })

  result
}

const inputs = "--buoy buoy --winds winds --currents currents --coast coast --ship ship"

// With no errors, each trial follows the one track that can be worked out by hand.
const exact_buoy = `
  {"time": "2027-08-01T12:00:00Z", "lat": 85, "lon": 180, "floe_spread": 0,
   "position_error_km": 0, "wind_error": 0, "current_error": 0}
  `

const calm_winds = `
  time,lat,lon,east,north
  2027-08-01T00:00:00Z,80,179,0,0
  2027-08-01T00:00:00Z,80,-179,0,0
  2027-08-01T00:00:00Z,86,179,0,0
  2027-08-01T00:00:00Z,86,-179,0,0
  2027-08-05T00:00:00Z,80,179,0,0
  2027-08-05T00:00:00Z,80,-179,0,0
  2027-08-05T00:00:00Z,86,179,0,0
  2027-08-05T00:00:00Z,86,-179,0,0
  `

// It runs south at 0.3885° a day, and is blank at 83°N.
const south_current = `
  lat,lon,east,north
  85,179.9,0,-0.5
  85,180.1,0,-0.5
  84,179.9,0,-0.5
  84,180.1,0,-0.5
  83,179.9,,
  83,180.1,,
  `

const open_sea = `{"type": "FeatureCollection", "features": []}`

const island = `
  {"features": [{"properties": {"name": "Isle"}, "geometry": {"type": "Polygon",
    "coordinates": [[[170, 82], [-170, 82], [-170, 83.9], [170, 83.9], [170, 82]]]}}]}
  `

const ship_plan = `
  {"features": [{"properties": {"from": "2027-08-03", "to": "2027-08-09"}, "geometry": {
    "type": "Polygon", "coordinates": [[[170, 80], [-170, 80], [-170, 84.7], [170, 84.7]]]}}]}
  `

fn with_tool(scene: fn()) {
  files: [(Str, [u8]); 5] = [
    ("buoy", exact_buoy),
    ("winds", calm_winds),
    ("currents", south_current),
    ("coast", island),
    ("ship", ship_plan),
  ]
  scenarios.run(main, autostart: false, files: files, scene)
}

fn refusal(message: Str) -> CommandResult {
  CommandResult { exit_code: 2, stderr: "buoy-drift: {message}\n" }
}

test "a bad file is named, with what's wrong in it" with scenarios {
  with_tool(() => {
    write_file("currents", south_current.replace("-0.5", "-50"))
    expect run_command(inputs)
      == refusal("currents: line 2: a current must be blank, or from -10 to 10 m/s")
    write_file("buoy", exact_buoy.replace("85", "95"))
    expect run_command(inputs) == refusal(`buoy: "lat": must be from -90 to 90`)
    expect run_command(inputs.replace("--buoy buoy", "--buoy x"))
      == refusal(`"x": no such file or folder`)
  })
}

test "a count has to be at least 1" with scenarios {
  with_tool(() => {
    result = run_command("{inputs} --{each("days", "window", "trials")} 0")
    expect result.exit_code == 2 and result.stderr.contains("must be at least 1")
  })
}

// A box's sides are its west, east, south and north.
fn feature(properties: Str, sides: (F64, F64, F64, F64)) -> Text {
  (west, east, south, north) = sides
  ring = "[[{west}, {south}], [{east}, {south}], [{east}, {north}], [{west}, {north}]]"
  geometry = "\{\"type\": \"Polygon\", \"coordinates\": [{ring}]}"
  "\{\"properties\": \{{properties}}, \"geometry\": {geometry}}"
}

fn write_features(path: Str, features: [Text]) {
  write_file(path, "\{\"features\": [{features.join(", ")}]}")
}

// Returns the rows for a grid's four corners. `stamp` is a time and its comma, or is empty.
fn corners(
  stamp: Str,
  velocity: Str,
  lats: [F64; 2] = [78.0, 84.0],
  lons: [Int; 2] = [-10, 30],
) -> Text {
  var rows = ""
  for lat in lats {
    for lon in lons { rows += "{stamp}{lat},{lon},{velocity}\n" }
  }

  rows
}

// Each frame is a date and an hour, and the wind that's everywhere then.
fn write_winds(
  path: Str,
  frames: [(Str, Str)],
  lats: [F64; 2] = [78.0, 84.0],
  lons: [Int; 2] = [-10, 30],
) {
  rows = frames.map(((hour, wind)) => corners("{hour}:00:00Z,", wind, lats, lons))
  write_file(path, "time,lat,lon,east,north\n" + rows.join(""))
}

// Writes a file that's named for its year, and has one wind from July to September.
fn write_summer(year: Int, wind: Str, lats: [F64; 2] = [78.0, 84.0]) {
  write_winds("{year}.csv", [("{year}-07-01T00", wind), ("{year}-10-01T00", wind)], lats)
}

fn write_exact_buoy(lat: Str, lon: Str, hour: Str = "2027-08-01T12") {
  write_file(
    "buoy",
    exact_buoy.replace("85", lat).replace("180", lon).replace("2027-08-01T12", hour),
  )
}

// A west wind blows over still, open water, and its forecast ends a day after the fix.
fn with_short_forecast(scene: fn()) {
  with_tool(() => {
    write_exact_buoy("81.0011", "10.0107")
    write_winds("winds", [("2027-08-01T00", "6,0"), ("2027-08-02T12", "6,0")])
    write_file("currents", "lat,lon,east,north\n" + corners("", "0,0"))
    write_features("coast", [])
    write_features("ship", [])
    scene()
  })
}

// A north wind blows for eight days over still, open water.
fn with_north_wind(scene: fn()) {
  with_short_forecast(() => {
    write_exact_buoy("81.0011", "10.0107", "2027-08-01T06")
    write_winds("winds", [("2027-08-01T00", "2,-9"), ("2027-08-09T00", "2,-9")])
    scene()
  })
}

// Returns a ship's area that has the whole of that wind's drift in it.
fn open_water(from: Str, to: Str) -> Text {
  feature("\"from\": \"{from}\", \"to\": \"{to}\"", (0.0, 20.0, 79.0, 82.0))
}

test "a second coast and a second ship's file add to the first" with scenarios {
  expected = """
    3 trials from lat 81.0011, lon 10.0107 at 2027-08-01T06:00:00Z, with seed 1.
    Past winds take over at 2027-08-02T00:00:00Z.
    At 12:00 UTC, circles about each centre hold 50% and 90% of the drifting trials.

    date           lat     lon  50% km  90% km  drifting  grounded  outside  recoverable
    2027-08-01  80.969   9.994     0.1     0.1         3         0        0            0
    2027-08-02  80.851  10.111     3.8     7.6         3         0        0            3
    2027-08-03  80.745  10.406    11.5    22.8         3         0        0            3
    2027-08-04       -       -       -       -         0         3        0            0
    2027-08-05       -       -       -       -         0         3        0            0
    2027-08-06       -       -       -       -         0         3        0            0

    Grounding risk by 2027-08-06: 100.0% (3 of 3)
      Kvitoya   66.7%
      Victoria  33.3%

    Best recovery window: 2027-08-02 to 2027-08-03
      In reach on at least one day: 100.0% (3 of 3)
      Best day: 2027-08-02, with 100.0% (3 of 3)
      That day, 90% of those are within 7.6 km of lat 80.851, lon 10.111.

    year  trials  grounded  outside  in window  any day
    2015       2         2        0          2        2
    2016       1         1        0          1        1

    """
  with_north_wind(() => {
    write_winds("winds", [("2027-08-01T00", "2,-9"), ("2027-08-02T00", "2,-9")])
    write_summer(2015, "2,-10")
    write_summer(2016, "12,0")
    write_features("coast", [feature(`"name": "Kvitoya"`, (5.0, 11.0, 80.0, 80.6))])
    write_features("coast2", [feature(`"name": "Victoria"`, (12.0, 15.0, 80.5, 81.2))])
    write_features("ship", [open_water("2027-08-03", "2027-08-03")])
    write_features("ship2", [open_water("2027-08-02", "2027-08-02")])
    files = "--coast coast2 --ship ship2 --past-winds 2015.csv --past-winds 2016.csv"
    expect run_command("{inputs} {files} --days 6 --trials 3") == CommandResult { stdout: expected }
  })
}

test "a second buoy, winds or currents is refused" with scenarios {
  with_north_wind(() => {
    name = each("buoy", "winds", "currents")
    expect run_command("{inputs} --days 3 --trials 1 --{name}{each(" ", "=")}{name}")
      == refusal("--{name} can only be given once")
  })
}

test "a second number overrides the first" with scenarios {
  with_north_wind(() => {
    last = "--days 2 --trials 2 --window 2 --seed 2"
    expected = run_command("{inputs} {last}")
    expect expected.exit_code == 0
    expect run_command("{inputs} {last.replace("2", "1")} {last}") == expected
  })
}

test "there has to be a coast and a ship's file" with scenarios {
  with_north_wind(() => {
    name = each("coast", "ship")
    result = run_command(inputs.replace(" --{name} {name}", ""))
    expect result.exit_code == 2 and result.stderr.contains("--{name} is needed")
  })
}

// The options come from the help, so that one that's added later is tried too.
test "a bad file is never passed over for a good one, whatever its option" with scenarios {
  with_north_wind(() => {
    write_summer(2015, "2,-10")
    write_file("bad", "[")
    good = "{inputs} --past-winds 2015.csv --days 1 --trials 1"
    expect run_command(good).exit_code == 0

    help = run_command("--help").stdout
    takes_file = help.lines().filter(line => line.contains(" PATH "))
    expect takes_file.size >= 6
    for line in takes_file {
      option = line.words().list()[0]
      for command in ["{option} bad {good}", "{good} {option} bad"] {
        result = run_command(command)
        expect result.exit_code == 2 and result.stdout.is_empty()
        blamed = if line.contains("can be repeated") { "bad:" } else { option }
        expect result.stderr.starts_with("buoy-drift: {blamed} ")
      }
    }
  })
}

type Tenths = Int where 0 <= it <= 4

// A box is `south` tenths of a degree below 81°N, in the way of the north wind's drift.
data Patch { south: Tenths, is_wide: Bool, day: Tenths, begins_file: Bool }

type Patches = List<Patch> where it.size <= 4

// Writes the patches to one file, and also deals them in order to several. Returns the options for
// those. A land is named for its place in the list, so that the report shows which came first.
fn write_patches(option: Str, patches: [Patch], properties: fn(Int, Patch) -> Text) -> Text {
  var files: List<List<Text>> = [[]]
  for i, patch in patches {
    if patch.begins_file { files.push([]) }
    south = 80.9 - F64(patch.south) / 10.0
    sides = (if patch.is_wide { 5.0 } else { 9.9 }, 15.0, south, south + 0.1)
    files[files.size - 1].push(feature(properties(i, patch), sides))
  }

  write_features(option, files.flat_map(features => features))
  for i, features in files { write_features("{option}{i}", features) }
  List.filled_by(files.size, i => "--{option} {option}{i}").join(" ")
}

test "several coasts and ship's files give the answer of one with all their features" (
  lands: Patches,
  areas: Patches,
) with scenarios {
  set_time_limit(120s)
  with_north_wind(() => {
    write_file("buoy", `{"time": "2027-08-01T06:00:00Z", "lat": 81.05, "lon": 10}`)
    coasts = write_patches("coast", lands, (i, _) => "\"name\": \"Land {i}\"")
    ships = write_patches("ship", areas, (_, patch) => {
      "\"from\": \"2027-08-0{1 + patch.day}\", \"to\": \"2027-08-0{2 + patch.day}\""
    })

    rest = "--buoy buoy --winds winds --currents currents --days 4 --trials 3"
    whole = run_command("{rest} --coast coast --ship ship")
    expect whole.exit_code == 0 and run_command("{rest} {coasts} {ships}") == whole
  })
}
