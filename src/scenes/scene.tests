// The tests in this folder run the real main. Each says what it runs on with a Scene, and the
// functions here write the text of a Scene's files.
import server/scenarios { CommandResult }
import /src/main { run_with_files }

// A file's name and its text.
pub type File = (Text, Text)

// All the files on the machine. The first five are named for their fields.
pub data Scene {
  buoy: Text,
  winds: Text?,
  currents: Text,
  coast: Text = collection([]),
  ship: Text = collection([]),
  past_winds: List<File> = [],
  other_files: List<File> = [],
}

// Runs main with the scene's files and these further options.
pub fn Scene.run(self, options: Str = "") -> CommandResult {
  @run_exactly("{@file_options()} {options}")
}

// Each run has a new machine, so none can change what another runs on.
pub fn Scene.run_exactly(self, arguments: Str) -> CommandResult {
  run_with_files(@named_files() + @past_winds + @other_files, arguments)
}

// Returns an option for each file, apart from `other_files`.
pub fn Scene.file_options(self) -> Text {
  named = @named_files().map(((name, _)) => "--{name} {name}")
  past = @past_winds.map(((name, _)) => "--past-winds {name}")
  (named + past).join(" ")
}

fn Scene.named_files(self) -> List<File> {
  var files: List<File> = [("buoy", @buoy)]
  if @winds is some(winds) { files.push(("winds", winds)) }
  files.extend([("currents", @currents), ("coast", @coast), ("ship", @ship)])
  files
}

pub fn refusal(message: Str) -> CommandResult {
  CommandResult { exit_code: 2, stderr: "buoy-drift: {message}\n" }
}

// With no errors, each trial follows the one track that can be worked out by hand. Times here and
// below are in UTC, to the minute.
pub fn exact_buoy(lat: F64, lon: F64, time: Str, ice_thickness_m: F64? = none) -> Text {
  floe = if ice_thickness_m is some(metres) { "\"ice_thickness_m\": {metres}, " } else { "" }
  errors = `"floe_spread": 0, "position_error_km": 0, "wind_error": 0, "current_error": 0`
  "\{\"time\": \"{time}:00Z\", \"lat\": {lat}, \"lon\": {lon}, {floe}{errors}}"
}

// The points of a grid. A velocity is written as its two cells, such as "2,-9".
pub data Grid { lats: List<F64> = [78.0, 84.0], lons: List<Int> = [-10, 30] }

// Returns a row for each point. `stamp` is the cells that come first and their comma, or is empty.
pub fn Grid.rows(self, stamp: Str, velocity: Str) -> Text {
  var rows = ""
  for lat in @lats {
    for lon in @lons { rows += "{stamp}{lat},{lon},{velocity}\n" }
  }

  rows
}

// Returns a file with no times.
pub fn steady(velocity: Str, grid: Grid = Grid {}) -> Text {
  "lat,lon,east,north\n" + grid.rows("", velocity)
}

// Returns a file that has the one velocity at each of the times.
pub fn unchanging(velocity: Str, times: [Str], grid: Grid = Grid {}) -> Text {
  changing(times.map(time => (time, velocity)), grid)
}

// Each frame is a time, and the velocity that's everywhere then.
pub fn changing(frames: [(Str, Str)], grid: Grid = Grid {}) -> Text {
  rows = frames.map(((time, velocity)) => grid.rows("{time}:00Z,", velocity))
  "time,lat,lon,east,north\n" + rows.join("")
}

// Returns a file that's named for its year, and has one wind from July to September.
pub fn summer(year: Int, wind: Str, grid: Grid = Grid {}) -> File {
  ("{year}.csv", unchanging(wind, ["{year}-07-01T00:00", "{year}-10-01T00:00"], grid))
}

// A box's west, east, south and north.
pub type Sides = (F64, F64, F64, F64)

pub fn land(name: Str, sides: Sides) -> Text { feature("\"name\": \"{name}\"", sides) }

pub fn ship_area(from: Str, to: Str, sides: Sides) -> Text {
  feature("\"from\": \"{from}\", \"to\": \"{to}\"", sides)
}

fn feature(properties: Str, sides: Sides) -> Text {
  (west, east, south, north) = sides
  ring = "[[{west}, {south}], [{east}, {south}], [{east}, {north}], [{west}, {north}]]"
  geometry = "\{\"type\": \"Polygon\", \"coordinates\": [{ring}]}"
  "\{\"properties\": \{{properties}}, \"geometry\": {geometry}}"
}

// Returns a coast's or a ship's file.
pub fn collection(features: [Text]) -> Text { "\{\"features\": [{features.join(", ")}]}" }
