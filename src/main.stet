// The command: reads the files, runs the forecast and prints it.
import cli
import io
import json
import system
import ./buoy { Buoy }
import ./chart
import ./coast { Coast, Land }
import ./field { Field }
import ./forecast { Forecast }
import ./grid_file
import ./past { PastFile, PastYear }
import ./problem { Problem }
import ./report
import ./schedule { noon }
import ./ship { Ship, Zone }
import ./track { World }

type Count = Int where it >= 1
type Files = List<cli.File> where it.size >= 1

// Forecasts where an ice buoy will drift, and where and when a ship could recover it.
data Options {
  buoy: cli.File,              // the last position and its time, as JSON
  winds: cli.File?,            // a grid of winds at 10 m, as CSV
  past_winds: List<cli.File>,  // a grid of past years' winds, for after --winds ends
  currents: cli.File,          // a grid of currents under the ice, as CSV
  coast: Files,                // polygons of land, as GeoJSON
  ship: Files,                 // polygons that the ship can reach and their dates, as GeoJSON
  days: Count?,                // how many days to forecast, if not until the grids end
  window: Count = 3,           // the most days that the ship can spend searching
  trials: Count = 1000,        // how many drifts to launch
  seed: Int = 1,               // the same seed gives the same forecast
  chart: Bool,                 // print the track as GeoJSON, in place of the report
}

Options is cli.Cli

// An option that isn't a list would keep only its last file. The library's `reject_repeats` would
// also refuse a second --days or --seed, which may override the first.
fn refuse_second_files() {
  for option in ["--buoy", "--winds", "--currents"] {
    if Env.args().count(arg => arg.cut('=').0 == option) > 1 {
      fail Problem { message: "{option} can only be given once" }
    }
  }
}

// Reads a file and parses it, and names the file in any failure.
fn load<T: Owned>(file: cli.File, parse: fn(Str) -> T fails Problem | json.Error) -> T {
  text = io.read_text(file.path()) catch e { fail Problem { message: "{e}" } }
  parse(text) catch e {
    reason: Text = match e {
      Problem(problem) => problem.message
      json.Error(error) => "{error}"
    }

    fail Problem { message: "{file}: {reason}" }
  }
}

fn load_winds(file: cli.File) -> Field { load(file, text => Field(grid_file.parse(text, :wind))) }

// Reads any past winds, which take over from `winds`.
fn load_years(
  options: Options,
  winds: Field?,
  launched: Moment,
  last_noon: Moment,
) -> List<PastYear> {
  if options.past_winds.is_empty() { return [] }

  handover = past.handover(winds, launched)
  var files = List<PastFile>()
  for file in options.past_winds {
    files.push(PastFile { name: "{file}", winds: Frozen.of(load_winds(file)) })
  }

  years = past.years(files, handover, last_noon)
  if options.trials < years.size {
    fail Problem {
      message: "--trials must be at least {years.size}, which is one for each past year",
    }
  }

  years
}

// It can't read the clock, the environment or the system's random numbers, so only the files and
// the options decide a forecast.
fn run(options: Options) -> Text uses files.read {
  has_past_winds = not options.past_winds.is_empty()
  if options.winds is none and not has_past_winds {
    fail Problem { message: "--winds or --past-winds is needed" }
  }

  if has_past_winds and options.days is none {
    fail Problem { message: "--past-winds needs --days" }
  }

  buoy = load(options.buoy, text => Buoy.parse(text))
  ship = Ship(options.ship.flat_map(file => load(file, text => Zone.parse_all(text))))
  coast = Coast(options.coast.flat_map(file => load(file, text => Land.parse_all(text))))
  winds = if options.winds is some(file) { load_winds(file) } else { none }
  currents = load(options.currents, text => {
    var samples = grid_file.parse(text, :current)
    coast.still_currents_on_land(edit samples)
    Field(samples)
  })

  ends = [winds?.end(), currents.end()].filter_map(end => end)
  dates = schedule.dates(buoy.time.moment(), ends, options.days)
  years = load_years(options, winds, buoy.time.moment(), noon(dates[dates.size - 1]))
  world = World { winds, currents, coast }
  forecast = Forecast.launch(world, buoy, ship, dates, options.trials, options.seed, years)
  if options.chart { return chart.write(forecast) }
  report.write(forecast, buoy, options.seed, world.coast, options.window)
}

fn report_error(exit_code: u8, message: Str) -> u8 {
  io.report(exit_code, "buoy-drift: {system.unquoted_line(message)}")
}

fn main() -> u8 {
  options = cli.read<Options>("buoy-drift") catch e { return cli.report(e) }
  refuse_second_files() catch problem { return report_error(2, problem.message) }
  output = run(options) catch problem { return report_error(2, problem.message) }
  io.with_stdout(print => print(output)) catch e {
    return report_error(3, "the output is incomplete: {e.text()}")
  }

  0
}
